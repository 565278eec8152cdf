// Runs the real main on a simulated machine, with the fakes in harness/. This file starts it, and
// tests how it begins and ends. Each other topic has a file in scenes/.
import server/scenarios {
  CommandResult, HostProcess, Peers, peer_address, run_command, start_command, wait,
}
import ./harness/fake_helper { Helper, HelperLog, Helpers, helper_program }
import ./harness/fake_screen { ScreenPipe }
import ./harness/fake_servers { ArtServer, piecewise_url, serve_dripping, serve_in_two_parts }
import ./harness/output { wait_for_line }

with Peers = ArtServer {}, Helpers = HelperLog {}

// With these, a small picture takes 4 bytes and a sharp one 8, so a `load` line is short.
pub const tiny = "--small 1x1 --sharp 2x1"

pub const mixed =
  "--columns 4 --rows 5 --shape banner:1:2:160x45:1280x360 " + "--shape poster:8:2:40x60:160x240"

pub const typical_helper = Helper { per_picture: 10ms }

pub fn slow_helper(per_picture: Duration) -> Helper { Helper { start_up: 80ms, per_picture } }

pub fn with_tool(scene: fn()) {
  scenarios.run(main, autostart: false, other_programs: helper_program, scene)
}

pub fn with_two_part_server(scene: fn()) {
  scenarios.run(
    main,
    autostart: false,
    other_programs: helper_program,
    beside: () => serve_in_two_parts() catch e { panic("the server broke: {e}") },
    scene,
  )
}

pub fn with_pausing_screen(scene: fn(HostProcess)) {
  scenarios.run(
    () => with Stdout = ScreenPipe {} { main() },
    autostart: false,
    other_programs: helper_program,
    beside: serve_dripping,
    () => scene(start_worker("{tiny} --max-file 100", typical_helper, piecewise_url)),
  )
}

// The server is ArtServer, unless another URL is given.
fn command_line(options: Str, server: Str? = none) -> Text {
  "--server {server else peer_address("art")} --decoder helper {options}"
}

pub fn run_worker(options: Str, input: Str = "", helper: Helper = Helper {}) -> CommandResult {
  Helpers.set_up(helper)
  run_command(command_line(options), input: input)
}

pub fn start_worker(options: Str, helper: Helper = Helper {}, server: Str? = none) -> HostProcess {
  Helpers.set_up(helper)
  start_command(command_line(options, server))
}

// The same, with a server that answers in 60 ms.
pub fn start_typical(options: Str = "", helper: Helper = typical_helper) -> HostProcess {
  Peers.delay_ms = 60
  start_worker(options, helper)
}

test "a title in two rows is fetched once, small and then sharp" with scenarios {
  with_tool(() => {
    result = run_worker(tiny, "row 0 alien\nrow 1 alien\n")
    expect result.exit_code == 0 and result.stderr == ""
    expect result.stdout.starts_with("""
      load alien small 1 1 YWFhYQ==
      paint 0 0 alien small
      paint 1 0 alien small
      load alien sharp 2 1 YWFhYWFhYWE=
      paint 0 0 alien sharp
      paint 1 0 alien sharp
      report shown=2 late=2 blank_ms=
      """)
    expect Peers.asked == ["alien small", "alien sharp"]
  })
}

// The budget only has room for one small picture.
test "a tile that gets another title is cleared before its picture is freed" with scenarios {
  with_tool(() => {
    worker = start_worker("{tiny} --columns 1 --rows 1 --downloads 1 --max-file 10 --budget 30")
    worker.type_text("row 0 a\n")
    wait_for_line(worker, "paint 0 0 a small")
    worker.type_text("row 0 b\n")
    wait_for_line(worker, "paint 0 0 b small")
    expect worker.stdout().lines() == [
      "load a small 1 1 YWFhYQ==",
      "paint 0 0 a small",
      "clear 0 0",
      "free a small",
      "load b small 1 1 YmJiYg==",
      "paint 0 0 b small",
    ]
  })
}

test "a signal stops the downloads, and the report is still written" with scenarios {
  with_tool(() => {
    worker = start_worker(tiny)
    worker.type_text("row 0 slow\n")
    wait(1s)
    worker.signal(:term)
    expect worker.wait_for_exit(1s) == 143
    expect worker.stdout().starts_with("report shown=1 late=1 ") and worker.stderr() == ""
  })
}

test "the worker stops if the screen goes away" with scenarios {
  with_tool(() => {
    worker = start_worker(tiny)
    worker.close_output()
    worker.type_text("row 0 alien\n")
    expect worker.wait_for_exit(1s) == 3
  })
}
