// What the other tasks have to tell the runner's loop. That loop may be waiting for the screen for
// any length of time, so a download or a decoding never waits here, since its time limit runs on.
import tasks
import ./abandon { Progress }
import ./artwork { File }
import ./fatal { Fatal }
import ./worker { News }

// No more input is read while this much is waiting. A line that hasn't been read is lost at a
// signal, so there has to be room for a budget behind 10,000 presses.
const max_lines = 20_000
const max_bytes = 4 << 20

pub type Message =
  | line(text: List<u8>, read_at: MonotonicTime)
  | news(File, News)
  | input_ended
  | fatal(Fatal)

pub shared port Inbox = Backlog { add, take_all, is_empty, has_room_for_line }

const changed = tasks.Notify.new()

// Only the latest progress of each download is kept, so the lanes limit how much news there is.
pub type Backlog {
  progress: Map<File, Progress> = Map(),
  others: List<Message> = [],
  lines: Size = 0,
  bytes: Size = 0,  // of those lines
}

pub fn Backlog.new() -> Backlog { Backlog {} }

fn Backlog.is_empty(self) -> Bool { @progress.is_empty() and @others.is_empty() }
fn Backlog.has_room_for_line(self) -> Bool { @lines < max_lines and @bytes < max_bytes }

fn Backlog.add(edit self, take message: Message) {
  if message is :line(text, _) {
    @lines += 1
    @bytes += text.size
  }

  if message is :news(file, :progress(progress)) {
    @progress[file] = progress
  } else {
    @others.push(message)
  }

  changed.wake_all()
}

// The progress comes first, since the others may say that its download has ended.
fn Backlog.take_all(edit self) -> List<Message> {
  var messages = @progress.map((file, progress) => Message.news(file, :progress(progress)))
  messages.append(replace(edit self, Backlog {}).others)
  changed.wake_all()
  messages
}

// A message is only dropped if its task is canceled: when the program is stopping, or when it's the
// progress of a download that has lost its permit.
pub fn send(take message: Message) {
  if not tasks.is_canceled() { Inbox.add(message) }
}

pub fn wait_for_message(time_limit: Duration) {
  _ = changed.wait_until(time_limit, () => not Inbox.is_empty())
}

pub fn wait_for_room() {
  _ = changed.wait_until(forever, () => Inbox.has_room_for_line())
}
