// How the scripts play the built program, PROGRAM, on a terminal of its own.
import exec
import io
import net
import tasks
import unix { Process, ProcessControl, SignalKind }
import extra/tui
import /src/app { App }
import /src/board
import /src/family { Card, Family, Steps, WorkerId }
import /src/game { Move }
import /src/levels { LevelNumber }
import ./keys
import ./machine { eventually, is_running, patience, proc_file, program, stat_field, workers_below }

// The workers, by the names that the board gives them.
pub const ada = 0
pub const bea = 1
pub const cy = 2
pub const dot = 3
pub const flo = 5

// `child` is the game, or the shell that runs it. `state` follows the keys that are typed, and so
// says what the real processes should be.
pub data Player { child: exec.Child, terminal: net.ConnId, pane: tui.Pane, state: App }

// This keeps the games away from the progress of whoever runs the script.
pub fn state_home() -> exec.EnvVar {
  exec.EnvVar { name: "XDG_STATE_HOME", value: "{machine.working_folder()}/state" }
}

pub const saved_file: Path = "state/after-you/progress.json"

pub fn forget_progress() { io.remove_tree("state") }

// How a game is usually started.
pub fn on_a_terminal() -> exec.Start {
  exec.Start {
    input: :terminal,
    output: :terminal,
    error: :terminal,
    rows: 24,
    columns: 80,
    settings: [state_home()],
    input_permit: exec.any_input(),
  }
}

// Starts a game, which has to open this seed and level, with all of its workers. With no command,
// it's given those as options. If the command is a shell, `typed` has to start the game.
pub fn Player.start(
  seed: u32,
  number: LevelNumber,
  command: exec.Command? = none,
  options: exec.Start? = none,
  typed: Str = "",
) -> Player {
  usual: exec.Command = "{program()} --seed {seed} --level {number}"
  var player = Player.spawn(command else usual, options else on_a_terminal(), App.new(seed, number))
  player.press(typed, "Level {number}  seed {seed} ")
  player.check_family()
  player
}

// Starts a command, and waits for nothing.
pub fn Player.spawn(
  command: exec.Command,
  options: exec.Start,
  take state: App = App.new(1, 1),
) -> Player {
  :started(child) = exec.start(command, options) else panic("it didn't start")
  terminal = Exec.stream(child, :input) else panic("it has no terminal")
  Player { child, terminal, pane: tui.Pane.new(80, 24, 0), state }
}

pub fn Player.screen(self) -> Text { @pane.frame(0).text() }

pub fn Player.wait_for(edit self, what: Str, is_shown: fn(Str) -> Bool) {
  deadline = Clock.monotonic() + patience

  // A frame that's half drawn would have only some of the pids.
  while @pane.is_updating() or not is_shown(@screen()) {
    if Clock.monotonic() > deadline { panic("it didn't show {what}, but {@screen()}") }
    output = tasks.limit_waits(100ms, () => @terminal.next()) catch _ { none }
    if output is some(bytes) { _ = @pane.push(bytes) }
  }
}

pub fn Player.sees(edit self, text: Str) { @wait_for(text, screen => screen.contains(text)) }

pub fn Player.press(edit self, typed: Str, expected: Str) {
  @terminal.add(typed)
  @sees(expected)
}

pub fn Player.pids(self) -> List<Int> { pids_on(@screen()) }

// Checks that the real workers are the game's family, and that there are no others.
pub fn Player.check_family(edit self) {
  size = @state.game.family.size()
  @wait_for("{size} workers", screen => pids_on(screen).size == size)
  check_processes(@pids(), @state.game.family)
  found = workers_below(Exec.pid(@child))
  if found != @pids().sorted() { panic("it shows the workers {@pids()}, but has {found}") }
}

pub fn Player.play(edit self, card: Card, worker: WorkerId) {
  position = @state.game.puzzle.hand.find(card) else panic("the level has no such card")
  @terminal.add(keys.make_move(edit @state, Move { card: position, worker }))
}

pub fn Player.play_one(edit self, steps: Steps, worker: WorkerId) {
  @play(Card { reach: :one, steps }, worker)
}

// Types the level's known solution, and checks the processes after each move.
pub fn Player.solve(edit self) {
  for move in copy @state.level.solution {
    before = @pids()
    @play(@state.game.puzzle.hand[move.card], move.worker)
    @check_family()
    if not before.all(pid => @pids().has(pid)) { panic("a move replaced a worker") }
  }

  @wait_for("a win", screen => screen.contains("Solved!"))
}

pub fn Player.wait_for_live_shares(edit self) {
  game = copy @state.game
  shares = if game.is_won() { copy game.puzzle.targets } else { game.family.shares() }
  @wait_for("live shares near {shares}", screen => {
    game.family.in_tree_order().all(id => {
      live_percent(screen, id) is some(live) and (live - F64(shares[id]) / 10.0).abs() < 2.0
    })
  })
}

// Types keys that should replace every worker, with the family that `state` now has.
pub fn Player.replace_family(edit self, typed: Str) {
  old_pids = @pids()
  @terminal.add(typed)
  @wait_for("new workers", screen => {
    not pids_on(screen).is_empty() and not pids_on(screen).any(pid => old_pids.has(pid))
  })

  if old_pids.any(pid => is_running(pid)) { panic("an old worker is still running") }
  @check_family()
}

pub fn Player.undo(edit self) {
  @state.undo()
  @replace_family("u")
}

// Returns once the shell has the terminal back.
pub fn Player.suspend(edit self) {
  @terminal.add(keys.ctrl_z)
  @wait_for("the shell", screen => not screen.contains("After You, Please"))
  @terminal.add("echo answer $((6 * 7))\r")
  @wait_for("the shell's answer", screen => screen.contains("answer 42"))
}

pub type Stop = key(Text) | signal(SignalKind) | closed_terminal

// q and Ctrl-C, the usual signals, and closing the window.
pub const usual_stops: List<Stop> = [
  :key("q"),
  :key(keys.ctrl_c),
  :signal(:term),
  :signal(:hup),
  :closed_terminal,
]

pub fn Player.stop(self, how: Stop) {
  match how {
    :key(key) => @terminal.add(key)
    :signal(signal) => _ = Exec.signal(@child, signal, false)
    :closed_terminal => Net.close(@terminal)
  }
}

// Waits for the game to exit, with the code or the signal that suits how it was stopped.
pub fn Player.check_ended(self, how: Stop) {
  ended = exec.wait_for_end(@child)
  is_right = match how {
    :key(key) => ended is :exited(code) and code == if key == "q" { 0 } else { 130 }
    :signal(signal) => ended is :killed(number) and number == signal.number
    :closed_terminal => ended is :killed(1)
  }

  if not is_right { panic("it didn't end as it should after {how}") }
}

pub fn Player.quit(edit self) {
  @press("q", "To carry on, pass --seed ")
  @check_ended(:key("q"))
}

pub fn Player.kill(self) { _ = exec.stop(@child, :kill, 1s) }

// The pids of running workers, from top to bottom.
fn pids_on(screen: Str) -> List<Int> {
  screen.lines().filter_map(line => {
    [pid, "nice", _] = (try line.cut_text("pid ").1).words().list() else return none
    pid.to_int()
  })
}

pub fn row_of(screen: Str, id: WorkerId) -> Text? {
  copy try screen.lines().first_where(each => each.words().has(board.name(id)))
}

pub fn live_percent(screen: Str, id: Size) -> F64? {
  line = try row_of(screen, id)
  (try (try (try line.words().last()).strip_suffix("%")).to_float())
}

pub fn last_cpu() -> Int { Process.cpus().last() else panic("there's no processor") }

// run.stet runs at the same time as the other scripts, and its workers have the last processor.
pub fn leave_the_last_processor() {
  cpus = Process.cpus()
  if cpus.size > 1 { _ = ProcessControl.set_affinity(cpus[..cpus.size - 1]) }
}

fn check_processes(pids: [Int], expected: Family) {
  order = expected.in_tree_order()
  for row, id in order {
    pid = pids[row]
    worker = expected.workers[id]
    eventually("worker {id} has its niceness", () => stat_field(pid, 19) == "{worker.niceness}")
    if worker.parent() is some(parent) {
      parent_pid = pids[order.find(parent) else panic("a parent is in the family")]
      if stat_field(pid, 4) != "{parent_pid}" { panic("worker {id} has the wrong parent") }
    }

    status = proc_file(pid, "status") else panic("worker {id} is gone")
    if not status.contains("Cpus_allowed_list:\t{last_cpu()}\n") {
      panic("worker {id} isn't pinned")
    }
  }
}

pub fn works_here(command: exec.Command) -> Bool {
  probe = exec.run(command) catch _ { return false }
  probe.output_if_ok() is not none
}

pub fn check_refused(command: exec.Command, message: Str) {
  Player { child, terminal, .. } =
    Player.spawn(command, exec.Start { ..on_a_terminal(), error: :pipe })
  errors = Exec.stream(child, :error) else panic("the errors are a pipe")
  tasks.limit_waits(patience, () => {
    if terminal.next() is not none { panic("it used the screen, where it should say {message}") }
    said = (errors.next() else panic("it didn't say {message}")).utf8_lossy()
    if said != "after-you: {message}\n" { panic("it said {said}") }
    if exec.wait_for_end(child) is not :exited(1) { panic("it didn't exit with 1") }
  })
}

// Marks the script as skipped if the game would refuse to start here.
pub fn skip_if_unplayable() -> Bool {
  if Process.priority() is :ok(niceness) and niceness > 0 {
    machine.skip("the game can't be played at niceness {niceness}")
    return true
  }

  if stat_field(Process.pid(), 41) is some(policy) and policy != "0" and policy != "3" {
    machine.skip("the game can't be played under scheduling policy {policy}")
    return true
  }

  false
}
