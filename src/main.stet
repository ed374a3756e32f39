// after-you
//
// A puzzle game that's played on real busy processes.
import cli
import io
import screen_io { ScreenIo }
import sockets
import system
import tasks
import terminal
import unix { Process, ProcessControl }
import extra/term_ui as ui
import ./app { App }
import ./crew { Crew }
import ./levels { LevelNumber }
import ./policy
import ./stopping
import ./store { Saved, Store }
import ./view
import ./worker

// A process only ever changes its own niceness to one that's above what it has just read.
claim before ProcessControl.nice(niceness) {
  last Process.priority returned :ok(current) and niceness > current
}

// Only the store writes anything. Starting a program counts as a use of files too.
claim never uses files except [files.read, store.save, worker.start]

// A puzzle: reach the target processor shares, only by making processes more polite.
data Options {
  level: LevelNumber?,  // start at this level, and not where you left off
  seed: u32?,           // play the levels that this seed gives, and not those last opened
  new: Bool,            // play a random seed that you haven't played
  worker: u8?,          // be one of the workers (the game passes this to itself)
} where not (new and seed is not none), "--new can't be used with --seed"

Options is cli.Cli {}

// A random seed is short enough to pass on to a friend.
const random_seeds = 100_000

// How long the program has to finish after a signal such as SIGTERM.
const time_to_stop = 5s

fn carry_on(options: Options) -> App {
  // The screen says why if this fails, since the first sync reads it again.
  saved = store.load() catch _ { Saved.new() }
  chosen = if options.new { none } else { options.seed else saved.last_seed() }
  seed = chosen else saved.progress.unplayed_seed(u32(Random.below(random_seeds)))
  App.new(seed, options.level else saved.level_to_carry_on(seed), saved.progress)
}

fn play(edit state: App, edit workers: Crew, edit saves: Store) -> ui.Ending {
  // However play ends, there's one more save.
  claim after ui.run_without_undo(_, _) returned _ { Store.sync called }

  options = ui.Options { uses_mouse: false }
  ending = ui.run_without_undo(options, (edit provider) => with ui.View = edit provider {
    if state.needs_sync or (saves.trouble is not none and ui.every("save again", 1s)) {
      saves.sync(edit state)
    }

    workers.follow(state.attempt, state.game)
    if ui.every("measure", 250ms) {
      workers.listen()
      workers.measure(ui.elapsed())
    }

    view.show(edit state, workers.live, saves.trouble)
    if ui.is_pressed(:char('z'), mods: :ctrl) {
      workers.pause_while(() => { _ = ScreenIo.suspend() })

      // If a signal woke the game only to end it, the screen is still the shell's.
      if tasks.is_canceled() { ui.quit() } else { ui.repaint() }
    }
  })

  // While the game has the terminal, no key can cut this short, but a second SIGINT could.
  sockets.ignore_signals([:int], () => as_cleanup(() => saves.sync(edit state)))
  ending
}

fn report_trouble(saves: Store) {
  reason = saves.trouble else return
  Log.line("after-you: progress wasn't saved: {system.unquoted_line(reason)}")
}

// Takes over the terminal, plays until the game ends, and then puts the terminal back.
fn run_on_screen(edit state: App) -> ui.Ending {
  var workers = Crew.new(), saves = Store.new()
  (ending, received) = terminal.full_screen(time_to_stop, screen => with ScreenIo = screen.io() {
    with ScreenIo = stopping.ImpatientScreen {} {
      stopping.at_other_signals(() => play(edit state, edit workers, edit saves))
    }
  }) catch e {
    report_trouble(saves)
    fail e
  }

  // The workers can be slow to go, and Ctrl-C is a signal again, so this doesn't wait for them.
  report_trouble(saves)
  workers.dismiss()

  // If a signal stopped the program, it exits by that signal once main has returned.
  if received is some(signal) { Signals.exit_with_signal(signal) }
  ending
}

fn main() -> u8 {
  // Play only begins under Linux's normal (0) or batch (3) policy, or if the policy is unknown.
  claim before run_on_screen(_) {
    last policy.current returned found and found is none | some(0 | 3)
  }

  options = cli.read<Options>("after-you") catch e { return cli.report(e) }
  if options.worker is some(id) { return worker.run(id) }

  // An ordinary user can't take politeness back, even to start a level.
  if Process.priority() is :ok(niceness) and niceness > 0 {
    return io.report(1, "after-you: it was started at {niceness}, but has to start at niceness 0")
  }

  if policy.current() is some(current) and not policy.heeds_niceness(current) {
    return io.report(
      1,
      "after-you: it was started under a scheduling policy that ignores niceness, but has to start under the normal or batch policy",
    )
  }

  var state = carry_on(options)
  ending = run_on_screen(edit state) catch e {
    return io.report(1, "after-you: can't use the terminal: {e}")
  }

  number = if state.game.is_won() { state.level.next_number() } else { state.level.number }
  Console.print("To carry on, pass --seed {state.level.seed} --level {number}")

  match ending {
    :quit => 0
    :interrupted => 130  // as a shell reports Ctrl-C
  }
}
