// A small puzzle and some live workers, for several modules' tests.
import ./crew { Live }
import ./family { Card, Family, WorkerId }
import ./game { Birth, Move, Puzzle }
import ./proc { Stat }

// 0 has the child 1, who has the child 2 after the first move. The targets are the shares for the
// nicenesses 0, 3 and 2.
pub fn puzzle() -> Puzzle {
  var founders = Family.new()
  founders.add_child(0)
  Puzzle {
    founders,
    births: [Birth { after_move: 1, parent: 1 }],
    hand: [
      Card { reach: :one, steps: 1 },
      Card { reach: :one, steps: 2 },
      Card { reach: :branch, steps: 4 },
    ],
    move_limit: 2,
    targets: [464, 239, 297],
  }
}

pub fn solution() -> List<Move> { [Move { card: 1, worker: 1 }, Move { card: 0, worker: 1 }] }

// How a worker spent a second.
pub data Busy { ticks: Size, niceness: Int = 0 }

// These workers have all said hello, with pids from 70 up, and have been measured for a second. One
// that's none has gone.
pub fn live_with(workers: [Busy?]) -> Live {
  var live = Live { cpu: 3 }
  for second in 0..=1 {
    var found = Map<WorkerId, Stat>()
    for id, worker in workers {
      live.pids[id] = 70 + id
      busy = worker else {
        live.lost.add(id)
        continue
      }

      ticks = second * busy.ticks
      found[id] = Stat { niceness: busy.niceness, ticks, start_time: 1, has_exited: false }
    }

    live.meter.record(1s * second, found)
  }

  live
}
