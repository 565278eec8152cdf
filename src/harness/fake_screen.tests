// A screen that can stop reading the worker's output for a while.
import tasks

pub shared port ScreenPause = Pause { set, is_on }

const pause_changed = tasks.Notify.new()

pub data Pause { is_paused: Bool = false }

fn Pause.is_on(self) -> Bool { @is_paused }

fn Pause.set(edit self, is_paused: Bool) {
  @is_paused = is_paused
  pause_changed.wake_all()
}

// A pipe to the screen that's full for as long as the screen pauses.
pub data ScreenPipe {}

pub ScreenPipe is Stdout {
  fn write(self, data: [u8]) { Stdout.write(data) }
  fn flush(self) -> Stdout.flush { Stdout.flush() }

  fn write_unbuffered(self, data: [u8], more_ms: Int) -> Stdout.write_unbuffered {
    if not pause_changed.wait_until(forever, () => not ScreenPause.is_on()) { return :canceled }

    Stdout.write_unbuffered(data, more_ms)
  }
}
