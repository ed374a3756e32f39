// Plays the built program, and checks its real processes.
import exec
import tasks
import unix { Process, ProcessControl, SignalKind }
import /src/board
import /src/family { Card, WorkerId }
import ./machine { eventually, is_running, proc_file, program, stat_field, ticks }
import ./playing {
  Player, Stop, ada, bea, check_refused, cy, dot, last_cpu, live_percent, row_of, works_here,
}

// Most cases play seed 1's level 9, which is of the largest kind. Those that suspend it type this
// into a shell, since Linux only lets Ctrl-Z stop a program if there's one that could resume it.
const game_command = "unset HISTFILE; \"$PROGRAM\" --seed 1 --level 9\r"

// Which of these it says of a newborn depends on whether the kill came before the greeting.
fn is_shown_dead(screen: Str, id: WorkerId) -> Bool {
  row_of(screen, id) is some(row) and (row.contains("is gone") or row.contains("never started"))
}

fn wins_under_outside_load() {
  busy = exec.Start { input: :pipe, cpus: [last_cpu()], input_permit: exec.any_input() }
  :started(outsider) =
    exec.start("{program()} --worker 0", busy) else panic("the load didn't start")

  var player = Player.start(1, 9)
  player.solve()
  player.wait_for_live_shares()
  if ticks(Exec.pid(outsider)) == 0 { panic("there was no outside load") }
  _ = exec.stop(outsider, :kill, 1s)
}

fn a_living_family_is_replaced() {
  var player = Player.start(1, 9)
  files_at_first = machine.open_files(Exec.pid(player.child))
  player.solve()
  player.state.restart()
  player.replace_family("r")

  // This time nothing has been played, so the old workers would have done.
  player.replace_family("r")

  player.solve()
  player.state.next_level()
  player.replace_family("n")
  player.wait_for("the next level", screen => screen.contains("Level 10"))
  player.solve()
  eventually("the old workers' pipes are closed", () => {
    machine.open_files(Exec.pid(player.child)) <= files_at_first
  })
}

fn undoing_leads_back_to_the_start() {
  var player = Player.start(1, 9)
  player.solve()
  player.undo()
  player.wait_for_live_shares()

  // Someone else kills Bea, which the next undo mends.
  _ = ProcessControl.signal(player.pids()[1], :kill)
  player.sees("is gone")
  while player.state.can_undo() { player.undo() }

  // With nothing to take back, the workers stay.
  pids = player.pids()
  player.terminal.add("u")
  player.solve()
  if not pids.all(pid => player.pids().has(pid)) { panic("an idle u replaced a worker") }

  // All but the last of these families are killed while they're still being born.
  for _ in 0..3 { player.state.undo() }
  player.press("u\ru\ruuu", "3 moves left")
  player.check_family()
}

fn restarting_mends_a_broken_family() {
  var player = Player.start(1, 9)
  player.solve()
  old_pids = player.pids()

  // Someone else kills Bea, whose whole branch goes with her.
  _ = ProcessControl.signal(old_pids[1], :kill)
  player.wait_for(
    "five gone",
    screen => screen.count("is gone") == 5 and screen.contains("Solved!"),
  )

  player.state.restart()
  player.replace_family("r")
  if old_pids.any(pid => is_running(pid)) { panic("an old worker is still running") }
}

fn a_killed_branch_has_no_more_children() {
  var player = Player.start(1, 9)

  // Flo and Gus are due in Bea's branch, after the third and fourth moves.
  _ = ProcessControl.signal(player.pids()[1], :kill)
  player.wait_for("three gone", screen => screen.count("is gone") == 3)
  player.terminal.add("\r\r\r\r")
  player.wait_for("two who never started", screen => screen.count("never started") == 2)
}

// Plays the first move of seed 1's level 4, and returns Dot's pid as soon as she has one.
fn catch_dot(edit player: Player) -> Int {
  parent = player.pids()[1]
  earlier = machine.all_pids()
  player.play(Card { reach: :one, steps: 4 }, bea)
  machine.next_child(parent, earlier)
}

fn a_child_is_killed_at_birth() {
  var player = Player.start(1, 4)
  _ = ProcessControl.signal(catch_dot(edit player), :kill)
  player.wait_for("that only Dot is dead", screen => {
    is_shown_dead(screen, dot) and [ada, bea, cy].all(id => live_percent(screen, id) is not none)
  })

  player.play(Card { reach: :one, steps: 2 }, dot)
  player.wait_for("a win", screen => screen.contains("Solved!"))
  player.state.restart()
  player.replace_family("r")
  _ = catch_dot(edit player)
  player.check_family()
  player.wait_for("Dot's live bar", screen => live_percent(screen, dot) is not none)
}

// In seed 3's level 9, five workers are there at the start, and Flo and her child Gus come later.
fn only_the_branch_is_lost_at_birth(victim: WorkerId) {
  var player = Player.start(3, 9)
  everyone = player.state.level.solved_family()
  earlier = machine.all_pids()
  player.state.restart()
  player.terminal.add("r")
  for id in [bea, cy, dot] { player.play(Card { reach: :one, steps: id }, id) }
  player.play(Card { reach: :branch, steps: 1 }, bea)

  // A process of Stet's stands between the game and its first worker.
  tracker = machine.next_child(Exec.pid(player.child), earlier)
  var born = List<Int>()
  for worker in everyone.workers[..victim + 1] {
    parent = if worker.parent() is some(id) { born[id] } else { tracker }
    born.push(machine.next_child(parent, (copy earlier) + (copy born)))
  }

  _ = ProcessControl.signal(born[victim], :kill)
  player.wait_for("that just worker {victim}'s branch is dead", screen => {
    everyone.in_tree_order().all(id => {
      is_lost = id == victim or everyone.workers[id].ancestors.has(victim)
      if is_lost { is_shown_dead(screen, id) } else { live_percent(screen, id) is not none }
    })
  })
}

fn a_slow_child_is_waited_for() {
  var player = Player.start(1, 4)
  pid = catch_dot(edit player)
  deadline = Clock.monotonic() + 5s

  // Until its program is loaded, a child of Stet's undoes a stop.
  while not machine.is_worker(pid) and Clock.monotonic() < deadline {
    _ = ProcessControl.signal(pid, :stop)
  }

  _ = ProcessControl.signal(pid, :stop)
  player.wait_for("five seconds of waiting", screen => {
    if is_shown_dead(screen, dot) { panic("it gave up on Dot: {screen}") }
    Clock.monotonic() > deadline
  })

  _ = ProcessControl.signal(pid, :cont)
  player.check_family()
  player.wait_for("Dot at work", screen => {
    screen.contains("pid {pid}  nice 4") and live_percent(screen, dot) is not none
  })
}

fn an_undo_mends_a_niceness_raised_from_outside() {
  var player = Player.start(1, 4)
  if not works_here("renice -n 10 -p {player.pids()[1]}") { return }
  player.play_one(4, bea)
  player.wait_for("4 in the game and 10 on the live side", screen => {
    [bea, dot].all(id => nicenesses_shown(screen, id) == ("4", "10"))
  })

  player.state.undo()
  player.state.play()
  player.replace_family("u\r")
  if player.state.game.family.workers.map(worker => worker.niceness) != [0, 4, 0, 4] {
    panic("the workers were checked against another position")
  }
}

// A worker's niceness in the Nice column, and on the live side of the row below.
fn nicenesses_shown(screen: Str, id: WorkerId) -> (Str, Str)? {
  lines = screen.lines()
  at = try lines.find_where(line => line.words().has(board.name(id)))
  (
    try lines[at].cut_text(board.name(id)).1?.words().first(),
    try lines[at + 1].cut_text(" nice ").1,
  )
}

fn plays_only_where_moves_change_the_real_shares() {
  if not works_here("chrt --idle 0 true") { return }
  refusal = "it was started under a scheduling policy that ignores niceness, but has to start under the normal or batch policy"
  check_refused("chrt --idle 0 {exec.any_argument(program())} --seed 3 --level 9", refusal)
  if works_here("chrt --rr 1 true") {
    check_refused("chrt --rr 1 {exec.any_argument(program())} --seed 3 --level 9", refusal)
    check_refused("chrt --fifo 1 {exec.any_argument(program())} --seed 3 --level 9", refusal)
  }

  if Process.priority() is :ok(0) {
    check_refused(
      "nice -n 1 chrt --idle 0 {exec.any_argument(program())}",
      "it was started at 1, but has to start at niceness 0",
    )
  }

  help = exec.output("chrt --idle 0 {exec.any_argument(program())} --help")
  if not help.contains("--seed") { panic("its help was {help}") }

  var player =
    Player.start(1, 4, "chrt --batch 0 {exec.any_argument(program())} --seed 1 --level 4")
  player.solve()
  player.wait_for_live_shares()
}

// Root gives up the right to lower a niceness, if setpriv can arrange that. Nobody else has it.
fn plays_without_special_rights() {
  if not works_here("setpriv --bounding-set=-all --inh-caps=-all true") { return }

  var player =
    Player.start(1, 9, "setpriv --bounding-set=-all --inh-caps=-all sh -i", typed: game_command)
  status = proc_file(player.pids()[0], "status") else panic("the first worker is gone")
  if not status.contains("CapEff:\t0000000000000000") { panic("it still has special rights") }
  player.solve()
  player.undo()
  player.state.restart()
  player.replace_family("r")
}

fn check_resting(pids: [Int]) {
  eventually("the workers have stopped", () => pids.all(pid => stat_field(pid, 3) == "T"))
  before = pids.map(pid => ticks(pid))
  _ = tasks.sleep(500ms)
  if pids.map(pid => ticks(pid)) != before { panic("a worker ran while the game was suspended") }
}

fn workers_rest_while_suspended() {
  var player = Player.start(1, 9, "sh -i", typed: game_command)
  pids = player.pids()
  player.suspend()
  check_resting(pids)

  at_rest = pids.map(pid => ticks(pid))
  player.terminal.add("fg\r")
  for row, pid in pids {
    eventually("{pid} is busy again", () => ticks(pid) > at_rest[row])
  }

  player.check_family()
  if player.pids() != pids { panic("resuming replaced the workers") }
  player.solve()
}

// A stopped worker can't notice that its input has ended, so something else has to kill it.
fn nobody_outlives_a_suspended_game() {
  var player = Player.start(1, 9, "sh -i", typed: game_command)
  pids = player.pids()
  player.suspend()
  check_resting(pids)
  player.terminal.add("kill -9 %1\r")
  eventually("the resting workers are gone", () => not pids.any(pid => is_running(pid)))
}

type Job = foreground | suspended | background

fn the_shell_gets_its_screen_back(job: Job, signal: SignalKind) {
  var player = Player.start(1, 9, "sh -i", typed: game_command)
  pids = player.pids()

  // The game leads the terminal's foreground group.
  game = stat_field(Exec.pid(player.child), 8)?.to_int() else panic("the shell is gone")
  if job is not :foreground { player.suspend() }
  if job is :background {
    player.terminal.add("bg; echo answer $((7 * 7))\r")
    player.wait_for("that bg has run", screen => screen.contains("answer 49"))
    eventually("it's waiting for the terminal", () => stat_field(game, 3) == "T")
  }

  // A shell's `kill %1` also resumes the job, so that it can act on the signal.
  for each in [signal, :cont] { _ = ProcessControl.signal(game, each) }
  player.wait_for("its last words", screen => screen.contains("To carry on"))
  if not player.screen().contains("unset HISTFILE") or player.screen().contains("After You") {
    panic("{signal} to a {job} game spoiled the shell's screen")
  }

  if player.pane.frame(0).cursor is none { panic("{signal} to a {job} game hid the cursor") }
  eventually("everyone is gone", () => not (pids + [game]).any(pid => is_running(pid)))
}

fn nobody_outlives(how: Stop) {
  var player = Player.start(1, 9)
  player.solve()
  pids = player.pids()
  player.stop(how)
  eventually("the workers are gone after {how}", () => not pids.any(pid => is_running(pid)))
  player.check_ended(how)
}

fn main() {
  if playing.skip_if_unplayable() { return }

  wins_under_outside_load()
  plays_only_where_moves_change_the_real_shares()
  a_living_family_is_replaced()
  undoing_leads_back_to_the_start()
  restarting_mends_a_broken_family()
  a_killed_branch_has_no_more_children()
  a_child_is_killed_at_birth()
  for victim in 0..7 { only_the_branch_is_lost_at_birth(victim) }
  a_slow_child_is_waited_for()
  an_undo_mends_a_niceness_raised_from_outside()
  plays_without_special_rights()
  workers_rest_while_suspended()
  nobody_outlives_a_suspended_game()
  for how in playing.usual_stops + [:signal(:kill)] { nobody_outlives(how) }
  for job in Job.all {
    for signal in [SignalKind.term, :int, :hup] { the_shell_gets_its_screen_back(job, signal) }
  }
}
