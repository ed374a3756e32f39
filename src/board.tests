import ./proc { Stat }
import ./samples { Busy, live_with }

// The board, when the living workers have had these ticks in a second.
fn drawn(state: App, ticks: [u8], columns: Int = 78) -> Frame {
  var frame = Frame.new((columns, height(state))), workers = List<Busy?>()
  for id, worker in state.game.family.workers {
    workers.push(Busy { ticks: ticks[id], niceness: worker.niceness })
  }

  draw(edit frame, state, live_with(workers))
  frame
}

// The scale ends at 40%, so a cell is about 2.9%, and Ada's live bar is cut off.
test "a whole board, cell by cell" {
  var state = App.new(1, 5)
  state.choose_worker(1)
  state.play()
  state.ask_for_hint()
  expect drawn(state, [60, 25, 14, 1, 0]).text() == """
      Worker          Nice    Predicted over target          Live, from /proc
      Ada              0      ▄▄▄▄▄▄▄▄▄▄      27.5% → 23.1%  ▄▄▄▄▄▄▄▄▄▄▄▄▄▄  60.0%
      │                aim 0  ▀▀▀▀▀▀▀▀▀▀▀▀    33.9%          pid 70  nice 0
    ▸ ├ Bea            2 → 5  ▄▄▄▄▄▄▖         17.6% → 7.6%   ▄▄▄▄▄▄▄▄▄       25.0%
      │ │              aim 3  ▀▀▀▀▀▀▘         17.4% ✓        pid 71  nice 2
      │ └ Dot          0      ▄▄▄▄▄▄▄▄▄▄      27.5% → 23.1%  ▖                1.0%
      │   │            aim 6  ▀▀▀▘             9.0%          pid 73  nice 0
      │   └ Eli          → 0  born after move 2     → 23.1%
      │                aim 8  ▀▀               5.7%
      └ Cy             0      ▄▄▄▄▄▄▄▄▄▄      27.5% → 23.1%  ▄▄▄▄▄           14.0%
                       aim 0  ▀▀▀▀▀▀▀▀▀▀▀▀    33.9%          pid 72  nice 0
    """
}

// A bar as a player sees it, with the percentage after it in tenths.
data Bar { half_cells: Int, amount: Int, is_live: Bool }

fn bars_on(frame: Frame) -> List<Bar> {
  var bars = List<Bar>()
  for line in frame.text().lines() {
    words = line.words().list()
    var is_live = false
    for at, word in words {
      number = word.strip_suffix("%") else continue
      before = words[at - 1]
      if before == "→" { continue }  // A preview has no bar.
      bars.push(Bar {
        half_cells: 2 * (before.count("▄") + before.count("▀"))
          + before.count("▖")
          + before.count("▘"),
        amount: number.replace(".", "").to_int() else panic("{word} isn't a percentage"),
        is_live,
      })

      is_live = true
    }
  }

  bars
}

type EarlyLevel = Int where 1 <= it <= 9

test "every bar is as long as its percentage says, on one scale" (
  number: EarlyLevel,
  moves: List<u8>,
  ticks: [u8; 7],
  extra_columns: u8,
) {
  var state = App.new(1, number)
  for step in moves.first_items(5) {
    state.choose_worker(step)
    state.play()
  }

  bars = bars_on(drawn(state, ticks, 78 + Int(extra_columns)))
  living = state.game.family.size()
  measured = if ticks[..living].any(each => each > 0) { living } else { 0 }
  expect bars.size == state.game.puzzle.targets.size + living + measured

  largest = bars.filter(bar => not bar.is_live).map(bar => bar.amount).max() else panic("no bars")
  full_share = (F64(largest) / 100.0).ceil() * 100.0
  full_length = F64(2 * (14 + Int(extra_columns) / 2))
  for bar in bars {
    exact = F64(bar.amount) * full_length / full_share
    expect F64(bar.half_cells) == min(exact.ceil(), full_length)
  }
}

test "a predicted bar turns green just when it meets its target" {
  var state = App.new(1, 1)
  (card, color) = each((0, Color.cyan), (1, Color.green))
  state.choose_worker(1)
  if card == 1 { state.choose_card(1) }
  state.play()
  bars = drawn(state, [0, 0]).runs().flat_map(row => row.filter(run => run.text.contains("▄")))
  expect bars.size == 2 and bars.all(bar => bar.style.color == color)
}

type AnyWorker = Int where 0 <= it < max_workers
type Event = move | start(AnyWorker) | kill(AnyWorker)

// What Linux does: only a running parent can start a child, and a branch dies with its head.
type Processes { started: Set<WorkerId> = Set.of([0]), running: Set<WorkerId> = Set.of([0]) }

fn Processes.start(edit self, members: Family, id: WorkerId) {
  parent = members.workers.get(id)?.parent() else return
  if @started.has(id) or not @running.has(parent) { return }
  @started.add(id)
  @running.add(id)
}

fn Processes.kill(edit self, members: Family, victim: WorkerId) {
  @running.retain(id => id != victim and not members.workers[id].ancestors.has(victim))
}

fn Processes.as_seen(self) -> Live {
  var live = Live.new(3), found = Map<WorkerId, Stat?>()
  stat = Stat { niceness: 0, ticks: 0, start_time: 1, has_exited: false }
  for id in @started {
    live.hear(samples.hello(id))
    found[id] = if @running.has(id) { stat } else { none }
  }

  live.record(0s, found)
  live
}

test "whoever is killed, and whenever, the board says what became of each worker" (
  number: EarlyLevel,
  events: List<Event>,
) {
  var state = App.new(1, number), now = Processes {}
  for event in events {
    match event {
      :move => state.play()
      :start(id) => now.start(state.game.family, id)
      :kill(id) => now.kill(state.game.family, id)
    }
  }

  var in_the_end = copy now, frame = Frame.new((78, height(state)))
  for id in 0..state.game.family.size() { in_the_end.start(state.game.family, id) }
  draw(edit frame, state, now.as_seen())
  board = frame.text()
  for id in 0..state.game.family.size() {
    row = board.lines().first_where(line => line.words().has(name(id))) else panic("no row")
    expect row.contains("starting") == (in_the_end.started.has(id) and not now.started.has(id))
    expect row.contains("never started") == not in_the_end.started.has(id)
    expect row.contains("is gone") == (now.started.has(id) and not now.running.has(id))
    expect row.contains("measuring") == now.running.has(id)
  }
}
