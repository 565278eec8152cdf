// A decoding helper that can be slow, or break in each way that a real one might.
import io
import tasks
import ../artwork { Dimensions }

// What a helper does with a picture. A title's first word can name one, as in "stuck-3".
pub type Behavior =
  | plain    // fills the pixels with the file's first byte, or answers `no` to an empty file
  | heavy    // takes 5 s
  | stuck    // hangs
  | partial  // hangs after the `ok`
  | quit     // ends
  | babble   // answers nonsense
  | final    // answers, and then ends
  | twice    // answers twice
  | refused  // answers `no`

pub data Helper {
  start_up: Duration = 0ms,
  per_picture: Duration = 0ms,
  by_size: Map<Dimensions, Behavior> = Map(),  // whatever the picture's title is
}

// What the next helper will be like, and every one that has been started, in order.
pub shared port Helpers = HelperLog { set_up, next, start, note_file, note_answer, lives }

pub data HelperLog { helper: Helper = Helper {}, all: List<Life> = [] }
pub data Life { started: MonotonicTime, first_file: SentFile? = none, has_answered: Bool = false }
pub data SentFile { title: Text, at: MonotonicTime }

fn HelperLog.set_up(edit self, take helper: Helper) { @helper = helper }
fn HelperLog.next(self) -> Helper { @helper }

// Returns the helper's number.
fn HelperLog.start(edit self, now: MonotonicTime) -> Int {
  @all.push(Life { started: now })
  @all.size - 1
}

fn HelperLog.note_file(edit self, number: Int, take file: SentFile) {
  if @all[number].first_file is none { @all[number].first_file = file }
}

fn HelperLog.note_answer(edit self, number: Int) { @all[number].has_answered = true }
fn HelperLog.lives(self) -> List<Life> { @all }

// For `scenarios.run`, to which the helper is the only other program.
pub fn helper_program(_name: Str) -> u8 {
  answer_requests(Helpers.next()) catch _ { return 1 }
  0
}

fn Helper.behavior(self, title: Str, width: Int, height: Int) -> Behavior {
  @by_size.get(Dimensions { width: u16(width), height: u16(height) })
    else Behavior.from_name(title.cut('-').0)
    else :plain
}

fn answer_requests(helper: Helper) {
  number = Helpers.start(Clock.monotonic())
  ready = Clock.monotonic() + helper.start_up
  var input = io.stdin()
  while input.read_line() is some(header) {
    [width, height, size] = header.words().filter_map(word => word.to_int()) else {
      panic("the header is three numbers")
    }

    _ = input.fill(size)
    title = input.buffered()[..size].utf8_lossy()
    _ = input.skip(size)

    // The worker can't tell that the start-up is only waited out here.
    Helpers.note_file(number, SentFile { title, at: Clock.monotonic() })
    if Clock.monotonic() < ready { _ = tasks.sleep(ready - Clock.monotonic()) }

    behavior = helper.behavior(title, width, height)
    time = if behavior is :heavy { 5s } else { helper.per_picture }
    if size > 0 and time > 0ms { _ = tasks.sleep(time) }

    match behavior {
      :quit => return
      :babble => io.write_stdout("eh?")
      :partial => io.write_stdout("ok\n")
      :stuck => {}
      :plain | :heavy | :final | :twice | :refused => {
        answer = if size == 0 or behavior is :refused {
          "no\n"
        } else {
          "ok\n" + title[..1].repeat(width * height * 4)
        }

        Helpers.note_answer(number)
        io.write_stdout(answer.repeat(if behavior is :twice { 2 } else { 1 }))
        if behavior is :final { return }
      }
    }
  }
}
