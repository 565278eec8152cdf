import exec { FakeExec, FakeStreams, Script, ScriptStep, Scripts }
import system { FakeEnv }

with Env = FakeEnv { vars: Map(), arguments: ["--program", "helper"] },
  Exec, Scripts = FakeExec.new(),
  Net = FakeStreams.new()

const dot = Dimensions { width: 1, height: 1 }

data Named is cli.Cli { program: cli.Setting }

fn scripted(take steps: List<ScriptStep>) -> Decoder {
  Exec.register("helper", Script { steps })
  Decoder.start(cli.read<Named>("test").program, 1s)
}

fn never_stop() { _ = tasks.sleep(forever) }
fn stop_soon() { _ = tasks.sleep(100ms) }

test "one helper decodes file after file, even after one that it can't read" {
  var helper = scripted([
    :read_until("1 1 5\nfirst"),
    :stdout("ok\nAAAA"),
    :read_until("1 1 3\nbad"),
    :stdout("no\n"),
    :read_until("1 1 4\nlast"),
    :stdout("ok\nCC"),
    :sleep(10ms),
    :stdout("CC"),
  ])
  expect helper.decode("first", dot, never_stop) == "AAAA".bytes
  expect helper.decode("bad", dot, never_stop) fails
  expect helper.decode("last", dot, never_stop) == "CCCC".bytes
  expect Exec.calls.size == 1
}

test "a helper that's late, quits or talks nonsense is replaced" {
  var helper = scripted(match each(0..3) {
    0 => [:read_until("first"), :sleep(1500ms), :stdout("ok\nAAAA"), :read_to_end]
    1 => [:read_until("first"), :stdout("ok\nAA")]
    else => [:read_until("first"), :stdout("eh?ok\nAAAA"), :read_to_end]
  })

  expect helper.decode("first", dot, never_stop) fails

  Exec.register("helper", Script { steps: [:read_until("second"), :stdout("ok\nBBBB")] })
  expect helper.decode("second", dot, never_stop) == "BBBB".bytes
  expect Exec.calls.size == 2
}

test "a helper that's canceled is replaced before the next file comes" {
  var helper = scripted([:read_until("first"), :sleep(500ms), :stdout("ok\nAAAA"), :read_to_end])
  expect tasks.cancel_when(
    () => helper.decode("first", dot, never_stop),
    () => { _ = tasks.sleep(100ms) },
  ) fails

  Exec.register("helper", Script { steps: [:read_until("second"), :stdout("ok\nBBBB")] })
  helper.warm_up()
  expect Exec.calls.size == 2
  expect helper.decode("second", dot, never_stop) == "BBBB".bytes and Exec.calls.size == 2
}

// What a helper did with its last file, and whether it's kept after that.
table Past     | reply: Str     | is_kept: Bool {
  ok           | "ok\nAAAA"     | true
  no           | "no\n"         | true
  half_answer  | "ok\nAA"       | false
  silence      | ""             | false
  nonsense     | "eh?"          | false
  extra_answer | "ok\nAAAAno\n" | false
}

test "a file is only stopped if the helper that has it has answered before" {
  past = each(Past.all)
  slow_answer: List<ScriptStep> = [:read_until("slow"), :sleep(500ms), :stdout("ok\nBBBB")]
  var helper = scripted(
    [:read_until("first"), :stdout("no\n"), :read_until("second"), :stdout(past.reply)]
      + slow_answer
  )
  for file in ["first", "second"] {
    _ = helper.decode(file, dot, never_stop) catch _ {}
  }

  Exec.register("helper", Script { steps: slow_answer })
  if past.is_kept {
    expect helper.decode("slow", dot, stop_soon) fails Stopped {}
  }

  expect helper.decode("slow", dot, stop_soon) == "BBBB".bytes and Exec.calls.size == 2
}

test "a helper that has quit between two files doesn't fail the second" {
  var helper = scripted([:read_until("first"), :stdout("ok\nAAAA")])
  expect helper.decode("first", dot, never_stop) == "AAAA".bytes
  _ = tasks.sleep(1m)

  Exec.register("helper", Script { steps: [:read_until("second"), :stdout("ok\nBBBB")] })
  expect helper.decode("second", dot, never_stop) == "BBBB".bytes
}

test "a helper's second answer for one file isn't taken for the next file's" {
  var helper = scripted([:read_until("first"), :stdout("ok\nAAAAok\naaaa"), :read_to_end])
  expect helper.decode("first", dot, never_stop) == "AAAA".bytes

  Exec.register("helper", Script { steps: [:read_until("second"), :stdout("ok\nBBBB")] })
  expect helper.decode("second", dot, never_stop) == "BBBB".bytes
}

// A helper answers for some files, and then either writes more than it should or quits.
data Life { files: FileCount, surplus: Surplus? }
type FileCount = Int where 1 <= it <= 3
type Surplus = Text where not it.is_empty()

test "each file gets its own pixels, whatever a helper does after an answer" (lives: List<Life>) {
  var helper = scripted([]), first = 0
  for life in lives {
    files = List.filled_by(life.files, index => (first + index).zero_pad(4))
    first += life.files

    var steps = List<ScriptStep>()
    for file in files { steps.append([:read_until(file), :stdout("ok\n{file}")]) }
    if life.surplus is some(surplus) { steps.append([:stdout(surplus), :read_to_end]) }

    _ = tasks.sleep(1s)
    Exec.register("helper", Script { steps })
    for file in files { expect helper.decode(file, dot, never_stop) == file.bytes }
  }

  expect Exec.calls.size == 1 + lives.size
}
