// The single decoding helper. It's sent "WIDTH HEIGHT SIZE\n" and a file of SIZE bytes, and answers
// with "ok\n" and the pixels, or with "no\n" if it can't read the file.
import cli
import error
import exec
import net
import tasks
import ./artwork { Dimensions }

type Running {
  _child: exec.Child,
  input: net.ConnId,
  output: net.ConnId,
  has_answered: Bool = false,
}

// The helper was killed to make way for another file, or because the task was canceled.
pub type Stopped {}

// Dropping this kills the helper.
pub type Decoder { program: cli.Setting, time_limit: Duration, running: Running? }

pub fn Decoder.start(program: cli.Setting, time_limit: Duration) -> Decoder {
  Decoder { program, time_limit, running: launch(program) }
}

fn launch(program: cli.Setting) -> Running {
  options = exec.Start {
    input: :pipe,
    output: :pipe,
    error: :inherit,
    group: :tree(0s),  // It may be a script, and what that starts has to end with it.
    input_permit: exec.any_input(),
  }

  child = match exec.start("{program.setting()}", options) {
    :started(started) => started
    :not_runnable => fail error.other("the decoder isn't a program")
    :failed(cause) => fail error.other("the decoder didn't start: {cause}")
  }

  input = Exec.stream(child, :input) else panic("the input is a pipe")
  output = Exec.stream(child, :output) else panic("the output is a pipe")
  Running { _child: child, input, output }
}

// Replaces a helper that was killed. If that fails, `decode` tries again and says why.
pub fn Decoder.warm_up(edit self) {
  if @running is none {
    @running = launch(@program) catch _ { return }
  }
}

// Fails with Stopped once `wait_for_stop` returns, unless this is the helper's first file.
pub fn Decoder.decode(
  edit self,
  contents: [u8],
  size: Dimensions,
  wait_for_stop: concurrent fn(),
) -> List<u8> {
  claim if succeeds { result.size == size.bytes() }

  if @running is some(idle) and Net.peek(idle.output) is not :quiet {
    Log.line("artwork: the decoder quit or wrote without being asked, so it's started again")
    @running = none
  }

  // A helper is only put back after a whole answer. Otherwise it's killed, and the next file gets a
  // new one, since a late answer would be taken for another title's picture.
  var running = @running.take() else launch(@program)
  pixels = tasks.cancel_when(
    () => {
      tasks.limit_waits(@time_limit, () => running.exchange(contents, size)) catch e {
        if tasks.is_canceled() { fail Stopped {} }
        fail e
      }
    },
    // One that hasn't answered may still be starting, and its replacement would be no quicker.
    () => if running.has_answered { wait_for_stop() } else { _ = tasks.sleep(forever) },
  )

  running.has_answered = true
  @running = running
  pixels else fail error.other("the decoder can't read it")
}

fn Running.exchange(self, contents: [u8], size: Dimensions) -> List<u8>? {
  claim if succeeds and result is some(pixels) { pixels.size == size.bytes() }

  @input.add("{size.width} {size.height} {contents.size}\n")
  @input.add(contents)
  match @read_exactly(3).utf8() {
    "ok\n" => @read_exactly(size.bytes())
    "no\n" => none
    else => fail error.other("the decoder's answer is malformed")
  }
}

fn Running.read_exactly(self, count: Size) -> List<u8> {
  claim if succeeds { result.size == count }

  var bytes = List<u8>()
  bytes.reserve(count)
  while bytes.size < count {
    match Net.read(@output, edit bytes, count - bytes.size) {
      :ok(_) => {}
      :closed | :malformed => fail error.other("the decoder quit")
      :timed_out | :canceled => fail error.other("the decoder didn't answer in time")
    }
  }

  if bytes.size > count { panic("a read gives no more than it's asked for") }
  bytes
}
