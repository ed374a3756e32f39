// Plays the built program, PROGRAM, on a terminal of its own, and checks its real processes.
import exec
import net
import tasks
import unix { Process, ProcessControl }
import extra/tui
import /src/app { App }
import /src/board
import /src/family { Family }
import ./machine { eventually, is_running, patience, proc_file, program, stat_field }

type Player { game: exec.Child, terminal: net.ConnId, pane: tui.Pane }

// Starts the largest kind of level.
fn Player.start() -> Player {
  options = exec.Start {
    input: :terminal,
    output: :terminal,
    rows: 24,
    columns: 80,
    input_permit: exec.any_input(),
  }

  :started(game) =
    exec.start("{program()} --seed 1 --level 9", options) else panic("it didn't start")
  terminal = Exec.stream(game, :input) else panic("it has no terminal")
  var player = Player { game, terminal, pane: tui.Pane.new(80, 24, 0) }
  player.wait_for("five workers", screen => pids_on(screen).size == 5)
  player
}

fn Player.screen(self) -> Text { @pane.frame(0).text() }

fn Player.wait_for(edit self, what: Str, is_shown: fn(Str) -> Bool) {
  deadline = Clock.monotonic() + patience
  while not is_shown(@screen()) {
    if Clock.monotonic() > deadline { panic("it didn't show {what}, but {@screen()}") }
    output = tasks.limit_waits(100ms, () => @terminal.next()) catch _ { none }
    if output is some(bytes) { _ = @pane.push(bytes) }
  }
}

// Types the level's known solution.
fn Player.solve(edit self) {
  var state = App.new(1, 9)
  for move in copy state.level.solution {
    while state.worker != move.worker {
      state.choose_worker(1)
      @terminal.add("\x1b[B")
    }

    while state.card != move.card {
      state.choose_card(1)
      @terminal.add("\x1b[C")
    }

    state.play()
    @terminal.add("\r")
  }

  @wait_for("a win", screen => screen.contains("Solved!") and pids_on(screen).size == 7)
}

// The pids of running workers, from top to bottom.
fn pids_on(screen: Str) -> List<Int> {
  screen.lines().filter_map(line => {
    [pid, "nice", _] = (try line.cut_text("pid ").1).words().list() else return none
    pid.to_int()
  })
}

fn live_percent(screen: Str, id: Size) -> F64? {
  line = try screen.lines().first_where(each => each.words().has(board.name(id)))
  (try (try (try line.words().last()).strip_suffix("%")).to_float())
}

fn check_processes(pids: [Int], expected: Family, cpu: Int) {
  order = expected.in_tree_order()
  for row, id in order {
    pid = pids[row]
    worker = expected.workers[id]
    eventually("worker {id} has its niceness", () => stat_field(pid, 19) == "{worker.niceness}")
    if worker.parent() is some(parent) {
      parent_pid = pids[order.find(parent) else panic("a parent is in the family")]
      if stat_field(pid, 4) != "{parent_pid}" { panic("worker {id} has the wrong parent") }
    }

    status = proc_file(pid, "status") else panic("worker {id} is gone")
    if not status.contains("Cpus_allowed_list:\t{cpu}\n") { panic("worker {id} isn't pinned") }
  }
}

fn wins_under_outside_load() {
  cpu = Process.cpus().last() else panic("there's no processor")
  busy = exec.Start { input: :pipe, cpus: [cpu], input_permit: exec.any_input() }
  :started(outsider) =
    exec.start("{program()} --worker 0", busy) else panic("the load didn't start")

  var player = Player.start()
  player.solve()
  level = App.new(1, 9).level
  check_processes(pids_on(player.screen()), level.solved_family(), cpu)
  player.wait_for("live shares near the targets", screen => {
    level.solved_family().in_tree_order().all(id => {
      live_percent(screen, id) is some(live)
        and (live - F64(level.puzzle.targets[id]) / 10.0).abs() < 2.0
    })
  })

  _ = exec.stop(outsider, :kill, 1s)
}

fn restarting_replaces_everyone() {
  var player = Player.start()
  player.solve()
  old_pids = pids_on(player.screen())

  // Someone else kills Bea, whose whole branch goes with her.
  _ = ProcessControl.signal(old_pids[1], :kill)
  player.wait_for(
    "five gone",
    screen => screen.count("is gone") == 5 and screen.contains("Solved!"),
  )

  player.terminal.add("r")
  player.wait_for(
    "new workers",
    screen => pids_on(screen).size == 5 and not pids_on(screen).any(pid => old_pids.has(pid)),
  )
  if old_pids.any(pid => is_running(pid)) { panic("an old worker is still running") }
  cpu = Process.cpus().last() else panic("there's no processor")
  check_processes(pids_on(player.screen()), App.new(1, 9).game.family, cpu)
}

type Ending = quit | ctrl_c | terminated | killed | hung_up

fn nobody_outlives(ending: Ending) {
  var player = Player.start()
  player.solve()
  pids = pids_on(player.screen())
  match ending {
    :quit => player.terminal.add("q")
    :ctrl_c => player.terminal.add("\x03")
    :terminated => _ = Exec.signal(player.game, :term, false)
    :killed => _ = Exec.signal(player.game, :kill, false)
    :hung_up => Net.close(player.terminal)
  }

  eventually("the workers are gone after {ending}", () => not pids.any(pid => is_running(pid)))
  if ending is :quit and exec.wait_for_end(player.game) is not :exited(0) {
    panic("it didn't end cleanly")
  }
}

fn main() {
  if Process.priority() is :ok(niceness) and niceness > 0 {
    return machine.skip("the game can't be played at niceness {niceness}")
  }

  wins_under_outside_load()
  restarting_replaces_everyone()
  for ending in Ending.all { nobody_outlives(ending) }
}
