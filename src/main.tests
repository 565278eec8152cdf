// These tests run the real main on a simulated machine, with a fake server and a fake helper.
import io
import server/scenarios {
  CommandResult, FakeResponse, HostProcess, PeerRequest, Peers, peer_address, run_command, set_peer,
  start_command, wait,
}

// A picture's file is its title, or nothing if the title is "broken". Titles that start with "slow"
// take 5 s, and others 100 ms.
shared type ArtServer { asked: List<Text> = [] }

ArtServer is Peers {
  fn respond(edit self, request: PeerRequest) -> FakeResponse {
    ["GET", quality, title] = request.route else panic("the worker only gets pictures")
    @asked.push("{title} {quality}")
    if title == "missing" { return FakeResponse { status: 404 } }

    delay_ms = if title.starts_with("slow") { 5000 } else { 100 }
    FakeResponse { body: if title == "broken" { "" } else { title }, delay_ms }
  }
}

with Peers = ArtServer {}

// Fills the pixels with the file's first byte.
fn fake_helper() {
  var input = io.stdin()
  while input.read_line() is some(header) {
    [width, height, size] = header.words().filter_map(word => word.to_int()) else {
      panic("the header is three numbers")
    }

    if size == 0 {
      io.write_stdout("no\n")
    } else {
      _ = input.fill(size)
      first = input.buffered()[0]
      _ = input.skip(size)
      io.write_stdout(concat(["ok\n", List.filled(width * height * 4, first)]))
    }
  }
}

fn other_program(_name: Str) -> u8 {
  fake_helper() catch _ { return 1 }
  0
}

fn with_tool(scene: fn()) {
  scenarios.run(main, autostart: false, other_programs: other_program, scene)
}

fn arguments(more: Str) -> Text {
  "--server {peer_address("art")} --decoder helper --small 1x1 --sharp 2x1 {more}"
}

fn lines_of(output: Str, word: Str) -> List<Text> {
  output.lines().filter(line => line.starts_with(word)).map(line => copy line)
}

test "a title in two rows is fetched once, small and then sharp" with scenarios {
  with_tool(() => {
    result = run_command(arguments(""), input: "row 0 alien\nrow 1 alien\n")
    expect result.exit_code == 0 and result.stderr == ""
    expect result.stdout.starts_with("""
      load alien small 1 1 YWFhYQ==
      paint 0 0 alien small
      paint 1 0 alien small
      load alien sharp 2 1 YWFhYWFhYWE=
      paint 0 0 alien sharp
      paint 1 0 alien sharp
      report shown=2 late=2 blank_ms=
      """)
    expect Peers.asked == ["alien small", "alien sharp"]
  })
}

test "a refused line or a bad picture is reported, and the rest goes on" with scenarios {
  with_tool(() => {
    result = run_command(arguments(""), input: "jump\nrow 5 x\nrow 0 missing broken alien\n")
    expect result.exit_code == 1
    expect result.stderr.contains("line 1: expected row")
    expect result.stderr.contains("line 2: a new row has to come right after the last one")
    expect result.stderr.contains("no small picture for missing")
    expect result.stderr.contains("no small picture for broken: the decoder can't read it")
    expect lines_of(result.stdout, "paint") == ["paint 0 2 alien small", "paint 0 2 alien sharp"]
    expect result.stdout.contains(" failed=2 ")
  })
}

test "a bad option is refused" with scenarios {
  with_tool(() => {
    stderr = "artwork: with these options, --budget has to be at least 2097240\n"
    expect run_command(arguments("--budget 2097239")) == CommandResult { exit_code: 2, stderr }
    expect run_command("--server art --decoder helper").exit_code == 2
    expect run_command("--server http://art --decoder helper --small 0x9").exit_code == 2
  })
}
