// How play ends. The last save follows the loop of play, so every ending has to make that loop
// return. q and Ctrl-C are keys that do so. A signal would kill the game first, so it's caught, and
// cancels the loop instead. Rule 14 in NOTES.md gives the endings that still miss the save.
import screen_io { ScreenIo }
import sockets
import system
import tasks
import terminal
import unix { SignalKind }
import extra/term_ui as ui
import ./app { App }
import ./crew { Crew }
import ./play
import ./store { Store }

// How long the program has to finish after a signal such as SIGTERM.
const time_to_stop = 5s

// Every signal that can be caught and would end the program, but the four usual ones.
const rare_signals: List<SignalKind> = SignalKind.all.filter(signal => {
  signal.can_be_received
    and signal is not :winch | :chld | :cont | :tstp | :urg
    and signal is not :term | :int | :hup | :quit
})

pub type Outcome = played(ui.Ending) | no_terminal(LogLine)

// Takes over the terminal, plays, saves once more, and puts the terminal back. If a signal ended
// play, the program exits by it once main has returned.
pub fn play_to_the_end(edit state: App) -> Outcome {
  var workers = Crew.new(), saves = Store.new()
  (outcome, usual_signal) = {
    // `full_screen` cancels play at SIGTERM, SIGINT, SIGHUP and SIGQUIT, and `cancel_when` at the
    // rare signals.
    (ending, received) = terminal.full_screen(time_to_stop, screen => with ScreenIo = screen.io() {
      sockets.receive_signals(
        rare_signals,
        signals => tasks.cancel_when(
          () => play_then_save(edit state, edit workers, edit saves),
          () => if signals.next() is some(signal) { Signals.exit_with_signal(signal) },
        ),
      )
    })

    (Outcome.played(ending), received)
  } catch e {
    (Outcome.no_terminal("{e}"), none)
  }

  // This comes first, since the workers can be slow to go, and Ctrl-C is a signal again.
  if saves.failure is some(failure) {
    Log.line("after-you: progress wasn't saved: {system.unquoted_line(failure.reason())}")
  }

  workers.dismiss()
  if usual_signal is some(signal) { Signals.exit_with_signal(signal) }
  outcome
}

fn play_then_save(edit state: App, edit workers: Crew, edit saves: Store) -> ui.Ending {
  // Whenever the loop of play returns, one more save is tried.
  claim after ui.run_without_undo(_, _) returned _ { Store.sync called }

  ending = with ScreenIo = ImpatientScreen {} {
    play.until_stopped(edit state, edit workers, edit saves)
  }

  // As a cleanup, the save works even though play was canceled. While the game has the terminal, no
  // key can cut it short, but a second SIGINT could.
  sockets.ignore_signals([:int], () => as_cleanup(() => saves.sync(edit state)))
  ending
}

// How long a frame that's half drawn may take to finish, once play has been canceled.
const time_to_finish = 500ms

// A screen that lets canceled play return even if the terminal takes no output. The usual one would
// wait for the terminal until the signal's time was up, and the last save would never be made.
data ImpatientScreen {}

ImpatientScreen is ScreenIo {
  forward size, palette, is_full_screen, hold, release, read, wait_for_resize, suspend

  fn draw(self, text: Str) -> ScreenIo.draw {
    match Stdout.write_unbuffered(text, time_to_finish.ms()) {
      :canceled => :canceled
      :timed_out => :timed_out
      else => :done
    }
  }

  // Canceled play only has its last frame to finish and its modes to reset. Leaving the full screen
  // sees to both, after the save.
  fn write(self, text: Str) {
    if not tasks.is_canceled() { ScreenIo.write(text) }
  }
}
