// Runs the tasks around the worker. One reads the input, one for each lane downloads, and one talks
// to the helper. They all report to one loop, which owns the worker and writes the output.
import cli
import error
import io
import queue
import system
import tasks
import ./artwork { File }
import ./decoder { Decoder, Stopped }
import ./fatal { Fatal }
import ./inbox { Backlog, Inbox, Message, send }
import ./painter { Drawing }
import ./protocol
import ./server { Server }
import ./shutdown { Shutdown, has_signal_come }
import ./transfers { Encoded }
import ./worker { Change, News, Step, Worker }

pub data Setup { server: Server, decoder: cli.Setting, decode_limit: Duration }

shared port Downloads = queue.Queue<File> { handle }
shared port Decodings = queue.Queue<Encoded> { handle }

fn downloads(take call: queue.Request<File>) -> queue.Response<File> { Downloads.handle(call) }

fn decodings(take call: queue.Request<Encoded>) -> queue.Response<Encoded> {
  Decodings.handle(call)
}

// A download or a decoding runs for as long as it has a permit, but a helper's first file goes on
// without one.
shared port Permits = PermitSet { grant, revoke, has }

const revoked = tasks.Notify.new()

type PermitSet { files: Set<File> = Set() }

fn PermitSet.grant(edit self, file: File) { @files.add(file) }
fn PermitSet.has(self, file: File) -> Bool { @files.has(file) }

fn PermitSet.revoke(edit self, file: File) {
  @files.swap_remove(file)
  revoked.wake_all()
}

// Works until the input has ended and the visible tiles are done, or a signal comes. Returns
// false if a line of input was refused.
pub fn run(take worker: Worker, setup: Setup) -> Bool {
  lanes = Int(worker.limits.lanes)
  var session = Session { worker }
  with Inbox = Backlog.new(),
      Downloads = queue.Queue<File>.new(lanes),
      Decodings = queue.Queue<Encoded>.new(1),
      Permits = PermitSet {} {
    tasks.cancel_when(
      () => session.coordinate(),
      () => {
        _ = tasks.all(
          read_input,
          () => tasks.each_index(lanes, _ => run_lane(setup.server)),
          () => run_decoder(setup),
        )
      },
    )
  }

  session.print_report(session.shutdown.last_report_time())
  not session.has_refused
}

fn read_input() {
  io.each_stdin_line(text => {
    send(:line(text, Clock.monotonic()))
    inbox.wait_for_room()
  }) catch e {
    return send(:fatal(Fatal { exit_code: 2, message: "can't read the input: {e}" }))
  }

  send(:input_ended)
}

fn wait_until_revoked(file: File) { _ = revoked.wait_until(forever, () => not Permits.has(file)) }

fn run_lane(server: Server) {
  while queue.pop(downloads) is :ok(file) {
    news = tasks.cancel_when(() => download(server, file), () => wait_until_revoked(file))
    finish(file, news)
  }
}

fn finish(file: File, take news: News) {
  Permits.revoke(file)
  send(:news(file, news))
}

fn download(server: Server, file: File) -> News {
  contents = server.download(file, progress => send(:news(file, :progress(progress)))) catch e {
    return failure(file.title, file.quality.name, "{e}")
  }

  :downloaded(Frozen.of(contents))
}

fn run_decoder(setup: Setup) {
  var helper = Decoder.start(setup.decoder, setup.decode_limit) catch e {
    return send(:fatal(Fatal { exit_code: 2, message: "{e}" }))
  }

  while queue.pop(decodings) is :ok(encoded) {
    file = encoded.picture.file()
    news = decode(edit helper, encoded)
    finish(file, news)
  }
}

// This takes the file, so that it's gone before its lane is used again.
fn decode(edit helper: Decoder, take encoded: Encoded) -> News {
  Encoded { picture, contents } = encoded
  size = picture.dimensions()
  pixels = helper.decode(contents.value, size, () => wait_until_revoked(picture.file())) catch e {
    match e {
      error.Error(reason) => return failure(picture.card.title, picture.label(), "{reason}")
      Stopped(_) => {
        // The next helper can start up while the visible title's file is still on its way.
        if not tasks.is_canceled() { helper.warm_up() }
        return :canceled
      }
    }
  }

  :decoded(Frozen.of(pixels))
}

fn failure(title: Str, quality: Str, reason: LogLine) -> News {
  if tasks.is_canceled() { return :canceled }

  Log.line("artwork: no {system.unquoted_line(quality)} picture for {title}: {reason}")
  :failed
}

type Session {
  worker: Worker,
  next_budget: Size? = none,  // the latest, if the worker hasn't been told of it yet
  line_number: Size = 0,
  has_refused: Bool = false,
  shutdown: Shutdown = Shutdown.new(),
}

fn Session.coordinate(edit self) {
  while not has_signal_come() {
    wake = @carry_out(@worker.step(Clock.monotonic()))
    if @worker.is_done() and wake is none { return }

    inbox.wait_for_message(wake.map(time => time - Clock.monotonic()) else forever)
    @catch_up()
  }

  // Lines may have come while the last write waited for the screen, and a report follows.
  @catch_up()
}

// Everything that has come is handled before the next step, so that it paints the newest layout.
// Only a report has a step taken sooner.
fn Session.catch_up(edit self) {
  for message in take Inbox.take_all() { @handle(message) }
  @apply_budget()
}

// Returns when the next step is due.
fn Session.carry_out(self, take step: Step) -> MonotonicTime? {
  for file in step.cancel { Permits.revoke(file) }
  for file in step.download {
    Permits.grant(file)
    if not queue.try_put(downloads, file) { panic("a download only starts in a free lane") }
  }

  if step.decode.take() is some(encoded) {
    Permits.grant(encoded.picture.file())
    if not queue.try_put(decodings, encoded) { panic("the helper gets one file at a time") }
  }

  print_drawing(step.drawing)
  step.wake
}

fn Session.handle(edit self, take message: Message) {
  match take message {
    :line(text, read_at) => @handle_line(text, read_at)
    :news(file, news) => @worker.note(file, news, Clock.monotonic())
    :input_ended => @worker.end_input()
    :fatal(fatal) => fail fatal
  }
}

fn Session.handle_line(edit self, text: [u8], read_at: MonotonicTime) {
  @line_number += 1
  parsed = protocol.parse(text, @worker.limits.shapes) catch e { return @refuse(e.message) }
  some(request) = take parsed else return
  if not @shutdown.admit(request, read_at) { return }

  match take request {
    :change(change) => @make_change(change, read_at)
    :budget(total) => @note_budget(total)
    :report => @answer_report(read_at)
  }
}

fn Session.make_change(edit self, take change: Change, read_at: MonotonicTime) {
  proved require change.has_only(@worker.limits.shapes)

  started = Clock.monotonic()
  @worker.change(change, read_at) catch e { @refuse(e.message) }

  // A long backlog mustn't use up the downloads' time, or hide a signal.
  _ = tasks.yield_now()
  @shutdown.note_change(started)
}

fn Session.note_budget(edit self, total: Size) {
  least = @worker.limits.minimum()
  if total < least {
    return @refuse("with these options, the budget has to be at least {least}")
  }

  @next_budget = total
}

// Of the budgets that came together, only the last frees anything.
fn Session.apply_budget(edit self) {
  total = @next_budget.take() else return
  print_drawing(@worker.set_budget(total, Clock.monotonic()))
}

fn Session.refuse(edit self, reason: LogLine) {
  Log.line("artwork: line {@line_number}: {reason}")
  @has_refused = true
}

// The step starts the downloads that the earlier lines call for. Blank time is only counted until
// the report was read, since the later lines take effect from when they were.
fn Session.answer_report(edit self, read_at: MonotonicTime) {
  @apply_budget()
  _ = @carry_out(@worker.step(Clock.monotonic()))
  @print_report(read_at)
}

fn Session.print_report(self, time: MonotonicTime) {
  as_cleanup(() => print(protocol.report_line(@worker.report(time))))
}

// A signal mustn't cut a line in two.
fn print_drawing(drawing: Drawing) { as_cleanup(() => protocol.write_drawing(drawing, print)) }

fn print(bytes: [u8]) {
  io.write_stdout(bytes) catch e { fail Fatal { exit_code: 3, message: "output was lost: {e}" } }
}
