// Lets a run choose where a signal stops it, so that it can always say what it has altered.
import sockets { SignalQueue, Signals }
import unix { SignalKind }

const requests_to_stop: List<SignalKind> = [:int, :term, :hup]

pub data Interrupted {}

pub Interrupted is Shown {
  fn text(self) -> LogLine { "it was interrupted" }
}

// Runs `work`, which returns the program's exit code. A signal is queued for it, and cancels any of
// its waits that's outside `tasks.uncanceled`. Only a second Ctrl-C ends the program at once.
pub fn holding_signals(work: fn(SignalQueue) -> u8) -> u8 {
  // This level is never released, so that no signal can replace the exit code at the last moment.
  _ = Signals.catch(requests_to_stop, mutes: true, ms: 0)
  (exit_code, received) = sockets.until_signal(
    requests_to_stop,
    forever,
    () => sockets.receive_signals(requests_to_stop, work),
  )

  if exit_code != 0 and received == :hup { Signals.exit_with_signal(:hup) }
  exit_code
}

pub fn stop_if_asked(signals: SignalQueue) {
  if signals.next(wait: 0s) is not none { fail Interrupted {} }
}
