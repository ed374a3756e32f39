// Plays the built program, PROGRAM, on a terminal of its own, and checks its real processes.
import exec
import io
import net
import tasks
import unix { Process, ProcessControl, SignalKind }
import extra/tui
import /src/app { App }
import /src/board
import /src/family { Card, Family, Steps, WorkerId }
import /src/levels { LevelNumber }
import ./machine {
  eventually, is_running, patience, proc_file, program, stat_field, ticks, workers_below,
}

// `child` is the game, or the shell that runs it. `state` follows the keys that are typed, and so
// says what the real processes should be.
type Player { child: exec.Child, terminal: net.ConnId, pane: tui.Pane, state: App }

// This keeps the games away from the progress of whoever runs the script.
fn state_home() -> exec.EnvVar { exec.EnvVar { name: "XDG_STATE_HOME", value: "state" } }

// Starts the largest kind of level.
fn Player.start() -> Player {
  Player.launch("{program()} --seed 1 --level 9", App.new(1, 9))
}

// Linux only lets Ctrl-Z stop a program if there's a shell that could resume it.
fn Player.start_in_shell(shell: exec.Command) -> Player {
  Player.launch(shell, App.new(1, 9), "unset HISTFILE; \"$PROGRAM\" --seed 1 --level 9\r")
}

fn Player.launch(command: exec.Command, take state: App, typed: Str = "") -> Player {
  var player = Player.spawn(command, state)
  player.terminal.add(typed)
  player.check_family()
  player
}

fn Player.spawn(command: exec.Command, take state: App) -> Player {
  options = exec.Start {
    input: :terminal,
    output: :terminal,
    error: :terminal,
    rows: 24,
    columns: 80,
    settings: [state_home()],
    input_permit: exec.any_input(),
  }

  :started(child) = exec.start(command, options) else panic("it didn't start")
  terminal = Exec.stream(child, :input) else panic("it has no terminal")
  Player { child, terminal, pane: tui.Pane.new(80, 24, 0), state }
}

fn Player.screen(self) -> Text { @pane.frame(0).text() }

fn Player.wait_for(edit self, what: Str, is_shown: fn(Str) -> Bool) {
  deadline = Clock.monotonic() + patience

  // A frame that's half drawn would have only some of the pids.
  while @pane.is_updating() or not is_shown(@screen()) {
    if Clock.monotonic() > deadline { panic("it didn't show {what}, but {@screen()}") }
    output = tasks.limit_waits(100ms, () => @terminal.next()) catch _ { none }
    if output is some(bytes) { _ = @pane.push(bytes) }
  }
}

fn Player.pids(self) -> List<Int> { pids_on(@screen()) }

// Checks that the real workers are the game's family, and that there are no others.
fn Player.check_family(edit self) {
  size = @state.game.family.size()
  @wait_for("{size} workers", screen => pids_on(screen).size == size)
  check_processes(@pids(), @state.game.family)
  found = workers_below(Exec.pid(@child))
  if found != @pids().sorted() { panic("it shows the workers {@pids()}, but has {found}") }
}

fn Player.play(edit self, card: Card, worker: WorkerId) {
  while @state.worker != worker {
    @state.choose_worker(1)
    @terminal.add("\x1b[B")
  }

  while @state.game.puzzle.hand[@state.card] != card {
    @state.choose_card(1)
    @terminal.add("\x1b[C")
  }

  @state.play()
  @terminal.add("\r")
}

// Types the level's known solution, and checks the processes after each move.
fn Player.solve(edit self) {
  for move in copy @state.level.solution {
    before = @pids()
    @play(@state.game.puzzle.hand[move.card], move.worker)
    @check_family()
    if not before.all(pid => @pids().has(pid)) { panic("a move replaced a worker") }
  }

  @wait_for("a win", screen => screen.contains("Solved!"))
}

fn Player.wait_for_live_shares(edit self) {
  level = copy @state.level
  @wait_for("live shares near the targets", screen => {
    level.solved_family().in_tree_order().all(id => {
      live_percent(screen, id) is some(live)
        and (live - F64(level.puzzle.targets[id]) / 10.0).abs() < 2.0
    })
  })
}

// Types keys that should replace every worker, with the family that `state` now has.
fn Player.replace_family(edit self, keys: Str) {
  old_pids = @pids()
  @terminal.add(keys)
  @wait_for("new workers", screen => {
    not pids_on(screen).is_empty() and not pids_on(screen).any(pid => old_pids.has(pid))
  })

  if old_pids.any(pid => is_running(pid)) { panic("an old worker is still running") }
  @check_family()
}

// The pids of running workers, from top to bottom.
fn pids_on(screen: Str) -> List<Int> {
  screen.lines().filter_map(line => {
    [pid, "nice", _] = (try line.cut_text("pid ").1).words().list() else return none
    pid.to_int()
  })
}

fn row_of(screen: Str, id: WorkerId) -> Text? {
  copy try screen.lines().first_where(each => each.words().has(board.name(id)))
}

// Which of these it says of a newborn depends on whether the kill came before the greeting.
fn is_shown_dead(screen: Str, id: WorkerId) -> Bool {
  row_of(screen, id) is some(row) and (row.contains("is gone") or row.contains("never started"))
}

fn live_percent(screen: Str, id: Size) -> F64? {
  line = try row_of(screen, id)
  (try (try (try line.words().last()).strip_suffix("%")).to_float())
}

fn last_cpu() -> Int { Process.cpus().last() else panic("there's no processor") }

fn check_processes(pids: [Int], expected: Family) {
  order = expected.in_tree_order()
  for row, id in order {
    pid = pids[row]
    worker = expected.workers[id]
    eventually("worker {id} has its niceness", () => stat_field(pid, 19) == "{worker.niceness}")
    if worker.parent() is some(parent) {
      parent_pid = pids[order.find(parent) else panic("a parent is in the family")]
      if stat_field(pid, 4) != "{parent_pid}" { panic("worker {id} has the wrong parent") }
    }

    status = proc_file(pid, "status") else panic("worker {id} is gone")
    if not status.contains("Cpus_allowed_list:\t{last_cpu()}\n") {
      panic("worker {id} isn't pinned")
    }
  }
}

fn wins_under_outside_load() {
  busy = exec.Start { input: :pipe, cpus: [last_cpu()], input_permit: exec.any_input() }
  :started(outsider) =
    exec.start("{program()} --worker 0", busy) else panic("the load didn't start")

  var player = Player.start()
  player.solve()
  player.wait_for_live_shares()
  if ticks(Exec.pid(outsider)) == 0 { panic("there was no outside load") }
  _ = exec.stop(outsider, :kill, 1s)
}

fn a_living_family_is_replaced() {
  var player = Player.start()
  files_at_first = machine.open_files(Exec.pid(player.child))
  player.solve()
  player.state.restart()
  player.replace_family("r")

  // This time nothing has been played, so the old workers would have done.
  player.replace_family("r")

  player.solve()
  player.state.next_level()
  player.replace_family("n")
  player.wait_for("the next level", screen => screen.contains("Level 10"))
  player.solve()
  eventually("the old workers' pipes are closed", () => {
    machine.open_files(Exec.pid(player.child)) <= files_at_first
  })
}

fn restarting_mends_a_broken_family() {
  var player = Player.start()
  player.solve()
  old_pids = player.pids()

  // Someone else kills Bea, whose whole branch goes with her.
  _ = ProcessControl.signal(old_pids[1], :kill)
  player.wait_for(
    "five gone",
    screen => screen.count("is gone") == 5 and screen.contains("Solved!"),
  )

  player.state.restart()
  player.replace_family("r")
  if old_pids.any(pid => is_running(pid)) { panic("an old worker is still running") }
}

fn a_killed_branch_has_no_more_children() {
  var player = Player.start()

  // Flo and Gus are due in Bea's branch, after the third and fourth moves.
  _ = ProcessControl.signal(player.pids()[1], :kill)
  player.wait_for("three gone", screen => screen.count("is gone") == 3)
  player.terminal.add("\r\r\r\r")
  player.wait_for("two who never started", screen => screen.count("never started") == 2)
}

const bea = 1
const cy = 2
const dot = 3
const flo = 5

// Plays the first move of seed 1's level 4, and returns Dot's pid as soon as she has one.
fn Player.catch_dot(edit self) -> Int {
  parent = @pids()[1]
  earlier = machine.all_pids()
  @play(Card { reach: :one, steps: 4 }, bea)
  machine.next_child(parent, earlier)
}

fn a_child_is_killed_at_birth() {
  var player = Player.launch("{program()} --seed 1 --level 4", App.new(1, 4))
  _ = ProcessControl.signal(player.catch_dot(), :kill)
  player.wait_for("that only Dot is dead", screen => {
    is_shown_dead(screen, dot) and [0, bea, cy].all(id => live_percent(screen, id) is not none)
  })

  player.play(Card { reach: :one, steps: 2 }, dot)
  player.wait_for("a win", screen => screen.contains("Solved!"))
  player.state.restart()
  player.replace_family("r")
  _ = player.catch_dot()
  player.check_family()
  player.wait_for("Dot's live bar", screen => live_percent(screen, dot) is not none)
}

// In seed 3's level 9, five workers are there at the start, and Flo and her child Gus come later.
fn only_the_branch_is_lost_at_birth(victim: WorkerId) {
  var player = Player.launch("{program()} --seed 3 --level 9", App.new(3, 9))
  everyone = player.state.level.solved_family()
  earlier = machine.all_pids()
  player.state.restart()
  player.terminal.add("r")
  for id in [bea, cy, dot] { player.play(Card { reach: :one, steps: id }, id) }
  player.play(Card { reach: :branch, steps: 1 }, bea)

  // A process of Stet's stands between the game and its first worker.
  tracker = machine.next_child(Exec.pid(player.child), earlier)
  var born = List<Int>()
  for worker in everyone.workers[..victim + 1] {
    parent = if worker.parent() is some(id) { born[id] } else { tracker }
    born.push(machine.next_child(parent, (copy earlier) + (copy born)))
  }

  _ = ProcessControl.signal(born[victim], :kill)
  player.wait_for("that just worker {victim}'s branch is dead", screen => {
    everyone.in_tree_order().all(id => {
      is_lost = id == victim or everyone.workers[id].ancestors.has(victim)
      if is_lost { is_shown_dead(screen, id) } else { live_percent(screen, id) is not none }
    })
  })
}

fn a_slow_child_is_waited_for() {
  var player = Player.launch("{program()} --seed 1 --level 4", App.new(1, 4))
  pid = player.catch_dot()
  deadline = Clock.monotonic() + 5s

  // Until its program is loaded, a child of Stet's undoes a stop.
  while not machine.is_worker(pid) and Clock.monotonic() < deadline {
    _ = ProcessControl.signal(pid, :stop)
  }

  _ = ProcessControl.signal(pid, :stop)
  player.wait_for("five seconds of waiting", screen => {
    if is_shown_dead(screen, dot) { panic("it gave up on Dot: {screen}") }
    Clock.monotonic() > deadline
  })

  _ = ProcessControl.signal(pid, :cont)
  player.check_family()
  player.wait_for("Dot at work", screen => {
    screen.contains("pid {pid}  nice 4") and live_percent(screen, dot) is not none
  })
}

fn works_here(command: exec.Command) -> Bool {
  probe = exec.run(command) catch _ { return false }
  probe.output_if_ok() is not none
}

fn check_refused(command: exec.Command, message: Str) {
  options = exec.Start {
    input: :terminal,
    output: :terminal,
    error: :pipe,
    rows: 24,
    columns: 80,
    settings: [state_home()],
    input_permit: exec.any_input(),
  }

  :started(child) = exec.start(command, options) else panic("it didn't start")
  terminal = Exec.stream(child, :input) else panic("it has no terminal")
  errors = Exec.stream(child, :error) else panic("the errors are a pipe")
  tasks.limit_waits(patience, () => {
    if terminal.next() is not none { panic("it used the screen, where it should say {message}") }
    said = (errors.next() else panic("it didn't say {message}")).utf8_lossy()
    if said != "after-you: {message}\n" { panic("it said {said}") }
    if exec.wait_for_end(child) is not :exited(1) { panic("it didn't exit with 1") }
  })
}

fn plays_only_where_moves_change_the_real_shares() {
  if not works_here("chrt --idle 0 true") { return }
  refusal = "it was started under a scheduling policy that ignores niceness, but has to start under the normal or batch policy"
  check_refused("chrt --idle 0 {exec.any_argument(program())} --seed 3 --level 9", refusal)
  if works_here("chrt --rr 1 true") {
    check_refused("chrt --rr 1 {exec.any_argument(program())} --seed 3 --level 9", refusal)
    check_refused("chrt --fifo 1 {exec.any_argument(program())} --seed 3 --level 9", refusal)
  }

  if Process.priority() is :ok(0) {
    check_refused(
      "nice -n 1 chrt --idle 0 {exec.any_argument(program())}",
      "it was started at 1, but has to start at niceness 0",
    )
  }

  help = exec.output("chrt --idle 0 {exec.any_argument(program())} --help")
  if not help.contains("--seed") { panic("its help was {help}") }

  var player =
    Player.launch("chrt --batch 0 {exec.any_argument(program())} --seed 1 --level 4", App.new(1, 4))
  player.solve()
  player.wait_for_live_shares()
}

// Root gives up the right to lower a niceness, if setpriv can arrange that. Nobody else has it.
fn plays_without_special_rights() {
  if not works_here("setpriv --bounding-set=-all --inh-caps=-all true") { return }

  var player = Player.start_in_shell("setpriv --bounding-set=-all --inh-caps=-all sh -i")
  status = proc_file(player.pids()[0], "status") else panic("the first worker is gone")
  if not status.contains("CapEff:\t0000000000000000") { panic("it still has special rights") }
  player.solve()
  player.state.restart()
  player.replace_family("r")
}

// Returns once the shell has the terminal back.
fn Player.suspend(edit self) {
  @terminal.add("\x1a")
  @wait_for("the shell", screen => not screen.contains("After You, Please"))
  @terminal.add("echo answer $((6 * 7))\r")
  @wait_for("the shell's answer", screen => screen.contains("answer 42"))
}

fn check_resting(pids: [Int]) {
  eventually("the workers have stopped", () => pids.all(pid => stat_field(pid, 3) == "T"))
  before = pids.map(pid => ticks(pid))
  _ = tasks.sleep(500ms)
  if pids.map(pid => ticks(pid)) != before { panic("a worker ran while the game was suspended") }
}

fn workers_rest_while_suspended() {
  var player = Player.start_in_shell("sh -i")
  pids = player.pids()
  player.suspend()
  check_resting(pids)

  at_rest = pids.map(pid => ticks(pid))
  player.terminal.add("fg\r")
  for row, pid in pids {
    eventually("{pid} is busy again", () => ticks(pid) > at_rest[row])
  }

  player.check_family()
  if player.pids() != pids { panic("resuming replaced the workers") }
  player.solve()
}

// A stopped worker can't notice that its input has ended, so something else has to kill it.
fn nobody_outlives_a_suspended_game() {
  var player = Player.start_in_shell("sh -i")
  pids = player.pids()
  player.suspend()
  check_resting(pids)
  player.terminal.add("kill -9 %1\r")
  eventually("the resting workers are gone", () => not pids.any(pid => is_running(pid)))
}

type Job = foreground | suspended | background

fn the_shell_gets_its_screen_back(job: Job, signal: SignalKind) {
  var player = Player.start_in_shell("sh -i")
  pids = player.pids()

  // The game leads the terminal's foreground group.
  game = stat_field(Exec.pid(player.child), 8)?.to_int() else panic("the shell is gone")
  if job is not :foreground { player.suspend() }
  if job is :background {
    player.terminal.add("bg; echo answer $((7 * 7))\r")
    player.wait_for("that bg has run", screen => screen.contains("answer 49"))
    eventually("it's waiting for the terminal", () => stat_field(game, 3) == "T")
  }

  // A shell's `kill %1` also resumes the job, so that it can act on the signal.
  for each in [signal, :cont] { _ = ProcessControl.signal(game, each) }
  player.wait_for("its last words", screen => screen.contains("To carry on"))
  if not player.screen().contains("unset HISTFILE") or player.screen().contains("After You") {
    panic("{signal} to a {job} game spoiled the shell's screen")
  }

  if player.pane.frame(0).cursor is none { panic("{signal} to a {job} game hid the cursor") }
  eventually("everyone is gone", () => not (pids + [game]).any(pid => is_running(pid)))
}

type Ending = quit | ctrl_c | terminated | killed | hung_up

fn nobody_outlives(ending: Ending) {
  var player = Player.start()
  player.solve()
  pids = player.pids()
  match ending {
    :quit => player.terminal.add("q")
    :ctrl_c => player.terminal.add("\x03")
    :terminated => _ = Exec.signal(player.child, :term, false)
    :killed => _ = Exec.signal(player.child, :kill, false)
    :hung_up => Net.close(player.terminal)
  }

  eventually("the workers are gone after {ending}", () => not pids.any(pid => is_running(pid)))
  if ending is :quit and exec.wait_for_end(player.child) is not :exited(0) {
    panic("it didn't end cleanly")
  }
}

fn forget_progress() { io.remove_tree("state") }

// Starts a game, which has to open this seed and level.
fn Player.opening(command: exec.Command, seed: u32, number: LevelNumber) -> Player {
  var player = Player.launch(command, App.new(seed, number))
  player.sees("Level {number}  seed {seed} ")
  player
}

fn Player.sees(edit self, text: Str) { @wait_for(text, screen => screen.contains(text)) }

fn Player.press(edit self, keys: Str, expected: Str) {
  @terminal.add(keys)
  @sees(expected)
}

fn Player.quit(edit self) {
  @press("q", "To carry on, pass --seed ")
  if exec.wait_for_end(@child) is not :exited(0) { panic("it didn't end cleanly") }
}

fn Player.kill(self) { _ = exec.stop(@child, :kill, 1s) }

fn Player.play_one(edit self, steps: Steps, worker: WorkerId) {
  @play(Card { reach: :one, steps }, worker)
}

// This and the long way are for seed 3's level 9.
fn Player.play_the_short_way(edit self) {
  @play_one(2, bea)
  @play_one(3, dot)
  @play(Card { reach: :branch, steps: 2 }, cy)
  @play(Card { reach: :branch, steps: 3 }, flo)
}

fn Player.play_the_long_way(edit self) {
  @play_one(3, dot)
  @play_one(2, cy)
  @play_one(1, bea)
  @play(Card { reach: :branch, steps: 1 }, bea)
  @play(Card { reach: :branch, steps: 3 }, flo)
}

fn stars_follow_par_and_hints() {
  forget_progress()
  var player = Player.opening("{program()} --seed 3 --level 9", 3, 9)
  player.sees("par 4  5 moves left")
  player.play_the_long_way()
  player.sees("You earned 2 stars")
  for (keys, earned) in [("r", "3 stars"), ("rhh", "1 star")] {
    player.state.restart()
    player.replace_family(keys)
    player.play_the_short_way()
    player.sees("You earned {earned}")
    player.sees("Best: 3 stars")
  }
}

fn what_was_shown_outlasts_a_kill() {
  forget_progress()
  var player = Player.opening("{program()} --seed 1 --level 4", 1, 4)
  player.press("h", "aim 4")
  player.kill()

  player = Player.opening("{program()}", 1, 4)
  player.sees("aim 4")
  player.play_one(4, bea)
  player.play_one(2, dot)
  player.sees("You earned 2 stars")
  player.kill()

  player = Player.opening("{program()}", 1, 5)
  if player.screen().contains("aim") { panic("level 5 has level 4's hint") }
  player.press("l", "Level 4  2 stars")
}

fn it_carries_on_where_it_left_off() {
  forget_progress()
  var player = Player.opening("{program()} --seed 1", 1, 1)
  player.play_one(4, bea)
  player.state.next_level()
  player.replace_family("n")
  player.play_one(1, 0)
  player.play_one(4, cy)
  player.terminal.add("l")
  for text in ["Level 1  3 stars", "▸ Level 2  3 stars", "Level 9  not won", "Total: 6 "] {
    player.sees(text)
  }

  player.press("l", "Solved!")
  player.state.open(1)
  player.replace_family("l\x1b[A\r")
  player.quit()
  player = Player.opening("{program()}", 1, 3)
  player.quit()

  // Every seed's first level has the same family.
  player = Player.launch("{program()} --new", App.new(1, 1))
  title = player.screen()
  [_, _, _, "Level", "1", "seed", digits, ..] = title.words().list() else panic("it's not level 1")
  seed = u32(digits.to_int() else panic("{digits} isn't a seed"))
  if seed == 1 { panic("--new took a seed that's been played") }
  player.quit()
  player = Player.opening("{program()} --level 6", seed, 6)
  player.quit()
  player = Player.opening("{program()} --seed 1", 1, 3)
  player.quit()
}

fn plays_without_saving() {
  var player = Player.opening("{program()} --seed 1", 1, 1)
  player.sees("Progress isn't being saved: ")
  player.play_one(4, bea)
  player.sees("You earned 3 stars")
  player.press("l", "Level 1  3 stars")
  player.sees("Progress isn't being saved: ")
  player.quit()
}

fn what_isnt_progress_is_left_untouched() {
  names = io.list_names("state/after-you")
  if names.is_empty() { panic("there's no progress to damage") }
  for name in names { io.save("state/after-you/{name}", "not progress") }
  plays_without_saving()
  if io.list_names("state/after-you") != names { panic("the folder has other files now") }
  for name in names {
    if io.read_text("state/after-you/{name}") != "not progress" { panic("{name} was changed") }
  }

  io.remove("state/after-you/progress.json")
  if works_here("mkfifo state/after-you/progress.json") { plays_without_saving() }

  forget_progress()
  io.save("state", "not a folder")
  plays_without_saving()
  if io.read_text("state") != "not a folder" { panic("the file was changed") }
  io.remove("state")
}

fn the_list_leaves_the_attempt_alone() {
  forget_progress()
  var player = Player.opening("{program()} --seed 1 --level 4", 1, 4)
  player.play_one(4, bea)
  player.check_family()
  pids = player.pids()
  player.press("l\x1b[Bhr", "▸ Level 5")
  player.press("l", "1 move left")
  screen = player.screen()
  if player.pids() != pids or screen.contains("aim") or not screen.contains("▸ ├ Bea") {
    panic("the attempt became {screen}")
  }

  player.play_one(2, dot)
  player.sees("You earned 3 stars")
}

fn two_games_keep_the_best_stars() {
  forget_progress()
  var first = Player.opening("{program()} --seed 3 --level 9", 3, 9)
  var second = Player.opening("{program()} --seed 3 --level 9", 3, 9)
  first.play_the_short_way()
  first.sees("You earned 3 stars")
  second.play_the_long_way()
  second.sees("You earned 2 stars")
  second.state.open(1)
  second.replace_family("l\x1b[B\r")
  second.play_one(4, bea)
  second.quit()
  first.quit()

  var next = Player.opening("{program()}", 3, 2)
  next.terminal.add("l")
  for text in ["Level 1  3 stars", "Level 9  3 stars", "Total: 6 "] { next.sees(text) }
}

fn another_games_hints_count() {
  forget_progress()
  var first = Player.opening("{program()} --seed 1 --level 4", 1, 4)
  var second = Player.opening("{program()} --seed 1 --level 4", 1, 4)
  first.press("hh", "From the start")
  second.play_one(4, bea)
  second.play_one(2, dot)
  second.sees("You earned 1 star")
}

fn only_play_makes_the_folder() {
  forget_progress()
  check_exit("{program()} --new --seed 1", 2)
  check_exit("{program()} --help", 0)
  check_exit("{program()}", 1)
  if Process.priority() is :ok(0) {
    check_refused(
      "nice -n 1 {exec.any_argument(program())}",
      "it was started at 1, but has to start at niceness 0",
    )
  }

  if io.exists("state") { panic("a run that didn't reach play made the folder") }
}

// Runs a command with no terminal.
fn check_exit(command: exec.Command, expected: Int) {
  options = exec.Start { output: :pipe, error: :pipe, settings: [state_home()] }
  :started(child) = exec.start(command, options) else panic("it didn't start")
  :exited(code) = exec.wait_for_end(child) else panic("it didn't exit")
  if code != expected { panic("it exited with {code}, and not {expected}") }
}

fn the_list_has_every_level_that_was_opened() {
  forget_progress()
  for number in 10..=40 {
    var brief = Player.spawn("{program()} --seed 1 --level {number}", App.new(1, number))
    brief.sees("Level {number} ")
    brief.kill()
  }

  var player = Player.opening("{program()} --level 4294967295", 1, 4294967295)
  player.press("l", "▸ Level 4294967295 ")
  for number in 1..=40 {
    player.sees("Total: 0 ")
    player.press("\x1b[B", "▸ Level {number} ")
  }

  player.press("\x1b[B", "▸ Level 4294967295 ")
}

fn main() {
  if Process.priority() is :ok(niceness) and niceness > 0 {
    return machine.skip("the game can't be played at niceness {niceness}")
  }

  if stat_field(Process.pid(), 41) is some(policy) and policy != "0" and policy != "3" {
    return machine.skip("the game can't be played under scheduling policy {policy}")
  }

  wins_under_outside_load()
  plays_only_where_moves_change_the_real_shares()
  a_living_family_is_replaced()
  restarting_mends_a_broken_family()
  a_killed_branch_has_no_more_children()
  a_child_is_killed_at_birth()
  for victim in 0..7 { only_the_branch_is_lost_at_birth(victim) }
  a_slow_child_is_waited_for()
  plays_without_special_rights()
  workers_rest_while_suspended()
  nobody_outlives_a_suspended_game()
  for ending in Ending.all { nobody_outlives(ending) }
  for job in Job.all {
    for signal in [SignalKind.term, :int, :hup] { the_shell_gets_its_screen_back(job, signal) }
  }

  stars_follow_par_and_hints()
  what_was_shown_outlasts_a_kill()
  it_carries_on_where_it_left_off()
  what_isnt_progress_is_left_untouched()
  the_list_leaves_the_attempt_alone()
  two_games_keep_the_best_stars()
  another_games_hints_count()
  only_play_makes_the_folder()
  the_list_has_every_level_that_was_opened()
}
