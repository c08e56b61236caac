// Lets a run choose where a signal stops it, so that it can always say what it has altered.
import sockets { SignalQueue, Signals }
import tasks
import unix { SignalKind }

const requests_to_stop: List<SignalKind> = [:int, :term, :hup]

pub data Interrupted {}

pub Interrupted is Shown {
  fn text(self) -> LogLine { "it was interrupted" }
}

// Runs `work`, which returns the program's exit code, and queues signals for it. Only a second
// Ctrl-C ends the program at once.
pub fn holding_signals(work: fn(SignalQueue) -> u8) -> u8 {
  // This level is never released, so that no signal can replace the exit code at the last moment.
  outermost = Signals.catch(requests_to_stop, mutes: false, ms: forever.ms())
  exit_code = sockets.receive_signals(requests_to_stop, work)
  if exit_code != 0 and outermost is :held(level, _) and Signals.received(level, 0) is :ok(:hup) {
    Signals.exit_with_signal(:hup)
  }

  exit_code
}

// Runs `wait`, which may go on for good, and fails if a signal comes meanwhile. It's no use around
// a whole run, since it makes each read of a file much slower.
pub fn unless_interrupted<R, E>(signals: SignalQueue, wait: fn() -> R fails E) -> R {
  // A failure mustn't pass through `until_signal` after a signal, or the program would end by that.
  (outcome, received) = sockets.until_signal(requests_to_stop, forever, () => {
    if signals.next(wait: 0s) is not none { return none }
    some(wait()) catch e {
      if tasks.sleep(0s) is :woke { fail e } else { none }
    }
  })

  if received is not none { fail Interrupted {} }
  outcome else fail Interrupted {}
}

pub fn stop_if_asked(signals: SignalQueue) {
  if signals.next(wait: 0s) is not none { fail Interrupted {} }
}
