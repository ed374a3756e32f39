// Lets play return, so that its last save is made, where the game would otherwise be killed.
import sockets
import tasks
import unix { SignalKind }

// Every signal that can be caught and would end the program, but those that `terminal.full_screen`
// catches.
const other_signals: List<SignalKind> = SignalKind.all.filter(signal => {
  signal.can_be_received
    and signal is not :winch | :chld | :cont | :tstp | :urg
    and signal is not :term | :int | :hup | :quit
})

// Cancels `play` at one of those signals. The program then exits by it, once main has returned.
pub fn at_other_signals<R: Owned>(play: fn() -> R) -> R {
  sockets.receive_signals(other_signals, signals => tasks.cancel_when(play, () => {
    if signals.next() is some(signal) { Signals.exit_with_signal(signal) }
  }))
}
