// A decoding helper that can be slow, or break in each way that a real one might.
import io
import tasks

// Every helper that has been started, in order.
pub shared port Helpers = HelperLog { start, note_file, note_answer, lives }

pub data HelperLog { all: List<Life> = [] }
pub data Life { started: MonotonicTime, first_file: SentFile? = none, has_answered: Bool = false }
pub data SentFile { title: Text, at: MonotonicTime }

// Returns the helper's number.
fn HelperLog.start(edit self, now: MonotonicTime) -> Int {
  @all.push(Life { started: now })
  @all.size - 1
}

fn HelperLog.note_file(edit self, number: Int, take file: SentFile) {
  if @all[number].first_file is none { @all[number].first_file = file }
}

fn HelperLog.note_answer(edit self, number: Int) { @all[number].has_answered = true }
fn HelperLog.lives(self) -> List<Life> { @all }

// Fills the pixels with the file's first byte. A title's first word can make it do otherwise:
// - "heavy" takes 5 s.
// - "stuck" hangs, and "partial" does so after the `ok`.
// - "quit" ends it, and "babble" gets nonsense.
// - "final" is answered before it ends, and "twice" is answered twice.
// - "refused" gets `no`.
// With `at_160x45`, it takes every picture of that size to have that word.
fn fake_helper(start_up: Duration, time_per_picture: Duration, at_160x45: Str?) {
  number = Helpers.start(Clock.monotonic())
  ready = Clock.monotonic() + start_up
  var input = io.stdin()
  while input.read_line() is some(header) {
    [width, height, size] = header.words().filter_map(word => word.to_int()) else {
      panic("the header is three numbers")
    }

    _ = input.fill(size)
    title = input.buffered()[..size].utf8_lossy()
    _ = input.skip(size)

    // The worker can't tell that the start-up is only waited out here.
    Helpers.note_file(number, SentFile { title, at: Clock.monotonic() })
    if Clock.monotonic() < ready { _ = tasks.sleep(ready - Clock.monotonic()) }

    kind = if (width, height) == (160, 45) and at_160x45 is some(word) {
      word
    } else {
      title.cut('-').0
    }

    time = if kind == "heavy" { 5s } else { time_per_picture }
    if size > 0 and time > 0ms { _ = tasks.sleep(time) }

    match kind {
      "quit" => return
      "babble" => io.write_stdout("eh?")
      "partial" => io.write_stdout("ok\n")
      "stuck" => {}
      else => {
        answer = if size == 0 or kind == "refused" {
          "no\n"
        } else {
          "ok\n" + title[..1].repeat(width * height * 4)
        }

        Helpers.note_answer(number)
        io.write_stdout(answer.repeat(if kind == "twice" { 2 } else { 1 }))
        if kind == "final" { return }
      }
    }
  }
}

// "helper" takes no time. "helper-300" takes 300 ms for each picture and 80 ms to start, and
// "helper-300-1000" takes 1,000 ms to start. "helper-300.stuck" hangs on a picture of 160x45.
pub fn other_program(program: Str) -> u8 {
  (name, at_160x45) = program.cut('.')
  (picture_ms, start_up_ms) = match name.split('-').filter_map(word => word.to_int()) {
    [picture, start_up] => (picture, start_up)
    [picture] => (picture, 80)
    else => (0, 0)
  }

  fake_helper(1ms * start_up_ms, 1ms * picture_ms, at_160x45) catch _ { return 1 }
  0
}
