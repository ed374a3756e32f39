// Lets play return, so that its last save is made, where the game would otherwise be killed.
import screen_io { ScreenIo }
import sockets
import tasks
import unix { SignalKind }

// Every signal that can be caught and would end the program, but those that `terminal.full_screen`
// catches.
const other_signals: List<SignalKind> = SignalKind.all.filter(signal => {
  signal.can_be_received
    and signal is not :winch | :chld | :cont | :tstp | :urg
    and signal is not :term | :int | :hup | :quit
})

// Cancels `play` at one of those signals. The program then exits by it, once main has returned.
pub fn at_other_signals<R: Owned>(play: fn() -> R) -> R {
  sockets.receive_signals(other_signals, signals => tasks.cancel_when(play, () => {
    if signals.next() is some(signal) { Signals.exit_with_signal(signal) }
  }))
}

// How long a frame that's half drawn may take to finish, once play has been canceled.
const time_to_finish = 500ms

// A screen that doesn't keep canceled play waiting for a terminal that takes no output.
pub data ImpatientScreen {}

pub ImpatientScreen is ScreenIo {
  forward size, palette, is_full_screen, hold, release, read, wait_for_resize, suspend

  fn draw(self, text: Str) -> ScreenIo.draw {
    match Stdout.write_unbuffered(text, time_to_finish.ms()) {
      :canceled => :canceled
      :timed_out => :timed_out
      else => :done
    }
  }

  // Canceled play only has its last frame to finish and its modes to reset. Leaving the full screen
  // sees to both, after the save.
  fn write(self, text: Str) {
    if not tasks.is_canceled() { ScreenIo.write(text) }
  }
}
