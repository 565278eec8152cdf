// The stop after a signal. The runner then takes no more steps, but it goes through the lines that
// were waiting, and writes a last report. This decides which of those lines are still obeyed.
import sockets
import tasks
import ./protocol { Request }

// Output that the screen isn't reading is given up within 7 s, so only a stalled log takes this
// long.
const time_to_exit = 8s

// That's enough for all the changes that can be waiting, unless the grid or the page is huge.
const time_for_changes = 250ms

// Returns the work's exit code. A signal cancels the work, and ends the program once that returns.
pub fn until_signal(work: concurrent fn() -> u8) -> u8 {
  (exit_code, received) = sockets.until_signal([:int, :term, :hup], time_to_exit, work)
  if received is some(signal) { Signals.exit_with_signal(signal) }
  exit_code
}

// This is for the runner's loop, which nothing else cancels. A signal only arrives at a wait.
pub fn has_signal_come() -> Bool { tasks.is_canceled() }

pub type Shutdown {
  time_left: Duration = time_for_changes,  // this only runs down after a signal
  first_skipped: MonotonicTime? = none,    // when the first change that got no time was read
}

pub fn Shutdown.new() -> Shutdown { Shutdown {} }

// Returns whether to obey the request. Before a signal, every one is.
pub fn Shutdown.admit(edit self, request: Request, read_at: MonotonicTime) -> Bool {
  match request {
    :budget(_) => true
    :report => not has_signal_come()  // The last report answers it.
    :change(_) if @time_left > 0ms => true
    :change(_) => {
      @first_skipped = @first_skipped else read_at
      false
    }
  }
}

pub fn Shutdown.note_change(edit self, started: MonotonicTime) {
  if has_signal_come() { @time_left -= Clock.monotonic() - started }
}

// A change that was skipped may have taken a blank tile away, so no later time is counted.
pub fn Shutdown.last_report_time(self) -> MonotonicTime { @first_skipped else Clock.monotonic() }
