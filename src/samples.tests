// A small puzzle and some live workers, for several modules' tests.
import ./family { Card, Family, WorkerId }
import ./game { Birth, Move, Puzzle }
import ./live { Live }
import ./orders { Notice }
import ./proc { Stat }

// 0 has the child 1, who has the child 2 after the first move. The targets are the shares for the
// nicenesses 0, 3 and 2.
pub fn puzzle() -> Puzzle {
  var founders = Family.new()
  founders.add_child(0)
  Puzzle {
    founders,
    births: [Birth { after_move: 1, parent: 1 }],
    hand: [
      Card { reach: :one, steps: 1 },
      Card { reach: :one, steps: 2 },
      Card { reach: :branch, steps: 4 },
    ],
    move_limit: 2,
    targets: [464, 239, 297],
  }
}

pub fn solution() -> List<Move> { [Move { card: 1, worker: 1 }, Move { card: 0, worker: 1 }] }

// How a worker spent a second.
pub data Busy { ticks: Size, niceness: Int = 0 }

// The workers' pids go from 70 up.
pub fn hello(id: WorkerId) -> Notice { Notice { news: :hello, worker: id, pid: 70 + id } }

// These workers have all said hello, and have been measured for a second. One that's none has gone.
pub fn live_with(workers: [Busy?]) -> Live {
  var live = Live.new(3)
  for id in 0..workers.size { live.hear(hello(id)) }
  for second in 0..=1 {
    var found = Map<WorkerId, Stat?>()
    for id, worker in workers {
      found[id] = worker.map(busy => Stat {
        niceness: busy.niceness,
        ticks: second * busy.ticks,
        start_time: 1,
        has_exited: false,
      })
    }

    live.record(1s * second, found)
  }

  live
}
