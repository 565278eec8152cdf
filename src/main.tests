// Runs the real main on a simulated machine, with the fakes in harness/. This file starts it, and
// tests how it begins and ends. Each other topic has a file in scenes/.
import random
import sim
import server/scenarios {
  CommandResult, HostProcess, Peers, peer_address, run_command, set_peer, start_command, wait,
}
import ./harness/fake_helper { Behavior, Helper, HelperLog, Helpers, helper_program }
import ./harness/fake_screen { Pause, ScreenPause, ScreenPipe }
import ./harness/fake_servers { ArtServer, piecewise_url, serve_dripping, serve_in_two_parts }
import ./harness/output {
  check_picture_bytes, commands, count_in, last_report, lines_of, wait_for_line,
}
import ./harness/viewer {
  TimedLine, answer_to, finish_with, get_first_answer, grid, hold, numbered_row, random_line,
  random_pause, row_line, type_lines,
}

with Peers = ArtServer {}, Helpers = HelperLog {}, ScreenPause = Pause {}

// With these, a small picture takes 4 bytes and a sharp one 8, so a `load` line is short.
pub const tiny = "--small 1x1 --sharp 2x1"

pub const mixed =
  "--columns 4 --rows 5 --shape banner:1:2:160x45:1280x360 " + "--shape poster:8:2:40x60:160x240"

pub const typical_helper = Helper { per_picture: 10ms }

pub fn slow_helper(per_picture: Duration) -> Helper { Helper { start_up: 80ms, per_picture } }

pub fn with_tool(scene: fn()) {
  scenarios.run(main, autostart: false, other_programs: helper_program, scene)
}

pub fn with_two_part_server(scene: fn()) {
  scenarios.run(
    main,
    autostart: false,
    other_programs: helper_program,
    beside: () => serve_in_two_parts() catch e { panic("the server broke: {e}") },
    scene,
  )
}

pub fn with_pausing_screen(scene: fn(HostProcess)) {
  scenarios.run(
    () => with Stdout = ScreenPipe {} { main() },
    autostart: false,
    other_programs: helper_program,
    beside: serve_dripping,
    () => scene(start_worker("{tiny} --max-file 100", typical_helper, piecewise_url)),
  )
}

// The server is ArtServer, unless another URL is given.
fn command_line(options: Str, server: Str? = none) -> Text {
  "--server {server else peer_address("art")} --decoder helper {options}"
}

pub fn run_worker(options: Str, input: Str = "", helper: Helper = Helper {}) -> CommandResult {
  Helpers.set_up(helper)
  run_command(command_line(options), input: input)
}

pub fn start_worker(options: Str, helper: Helper = Helper {}, server: Str? = none) -> HostProcess {
  Helpers.set_up(helper)
  start_command(command_line(options, server))
}

// The same, with a server that answers in 60 ms.
pub fn start_typical(options: Str = "", helper: Helper = typical_helper) -> HostProcess {
  Peers.delay_ms = 60
  start_worker(options, helper)
}

// Most of these decode as usual, and the rest try each thing that the fake helper can do.
fn random_row(edit rng: random.Rng, row: Int) -> Text {
  kinds = ["heavy", "stuck", "partial", "quit", "babble", "final", "twice", "broken"]
  titles = List.filled_by(30, column => {
    kind = kinds.get(rng.below(3 * kinds.size)) else "plain"
    if kind == "broken" { "broken" } else { "{kind}-{row}-{column}" }
  })

  row_line(row, titles)
}

fn play_random_viewer(worker: HostProcess, edit rng: random.Rng) {
  for row in 0..4 { worker.type_text(random_row(edit rng, row)) }
  for _ in 0..8 {
    row = rng.below(4)
    match rng.below(6) {
      0 => worker.type_text("focus {row} {rng.below(30)}\n")
      1 => worker.type_text(random_row(edit rng, row))
      else => hold(worker, ["right", "left", "down", "up"][row], 50ms * (1 + rng.below(15)))
    }

    wait(1ms * (1 + rng.below(700)))
  }
}

const alien_in_three_shapes = "row 0:banner alien\nrow 1:poster alien\nrow 2 alien\n"

// A typical helper, which does this with every small banner.
fn helper_for_banners(behavior: Behavior) -> Helper {
  small_banner = Dimensions { width: 160, height: 45 }
  Helper { ..typical_helper, by_size: Map.of_pairs([(small_banner, behavior)]) }
}

// The viewer goes on while the screen pauses, which is often for longer than --timeout.
fn play_through_pauses(worker: HostProcess, edit rng: random.Rng) {
  for _ in 0..3 {
    type_lines(worker, List.filled_by(rng.below(10), _ => random_line(edit rng)))
    ScreenPause.set(true)
    type_lines(worker, List.filled_by(rng.below(100), _ => random_line(edit rng)))
    wait(1s * (1 + rng.below(20)))
    ScreenPause.set(false)
  }
}

test "a title in two rows is fetched once, small and then sharp" with scenarios {
  with_tool(() => {
    result = run_worker(tiny, "row 0 alien\nrow 1 alien\n")
    expect result.exit_code == 0 and result.stderr == ""
    expect result.stdout.starts_with("""
      load alien small 1 1 YWFhYQ==
      paint 0 0 alien small
      paint 1 0 alien small
      load alien sharp 2 1 YWFhYWFhYWE=
      paint 0 0 alien sharp
      paint 1 0 alien sharp
      report shown=2 late=2 blank_ms=
      """)
    expect Peers.asked == ["alien small", "alien sharp"]
  })
}

// The budget only has room for one small picture.
test "a tile that gets another title is cleared before its picture is freed" with scenarios {
  with_tool(() => {
    worker = start_worker("{tiny} --columns 1 --rows 1 --downloads 1 --max-file 10 --budget 30")
    worker.type_text("row 0 a\n")
    wait_for_line(worker, "paint 0 0 a small")
    worker.type_text("row 0 b\n")
    wait_for_line(worker, "paint 0 0 b small")
    expect worker.stdout().lines() == [
      "load a small 1 1 YWFhYQ==",
      "paint 0 0 a small",
      "clear 0 0",
      "free a small",
      "load b small 1 1 YmJiYg==",
      "paint 0 0 b small",
    ]
  })
}

test "a tile gets its picture once the server is back" with scenarios {
  with_tool(() => {
    worker = start_worker(tiny)
    set_peer("art", :status(503))
    worker.type_text("row 0 alien\n")
    wait(2500ms)
    worker.type_text("report\n")
    set_peer("art", :ok)
    wait_for_line(worker, "paint 0 0 alien sharp")
    expect worker.stdout().starts_with("report shown=1 late=1 blank_ms=2")
    expect worker.stdout().contains(" downloads=2 canceled=0 spared=0 failed=2 ")
  })
}

// Each of the eight is due again, even after the longest delay, before the others have timed out.
test "pictures that keep timing out don't keep a later tile blank" with scenarios {
  with_tool(() => {
    worker = start_worker("{tiny} --columns 9 --downloads 1")
    worker.type_text(numbered_row(0, "hung", 9).replace("hung-8", "alien"))
    wait(8 * 10s)
    wait_for_line(worker, "paint 0 8 alien small")
  })
}

test "a download that takes too long fails" with scenarios {
  with_tool(() => {
    result = run_worker("{tiny} --timeout 1s", "row 0 slow\n")
    expect result.exit_code == 0
      and result.stdout.contains(" downloads=1 canceled=0 spared=0 failed=1 ")
    expect result.stderr.lines().size == 1
  })
}

test "a file that's over its share of the budget fails" with scenarios {
  with_tool(() => {
    result = run_worker("{tiny} --max-file 5", "row 0 alien brazil\n")
    expect lines_of(result.stdout, "paint") == ["paint 0 0 alien small", "paint 0 0 alien sharp"]
    expect result.exit_code == 0 and result.stderr.contains("no small picture for brazil")
  })
}

test "a decoding that takes too long fails, and isn't taken for a cancel" with scenarios {
  with_tool(() => {
    result = run_worker("{tiny} --timeout 1s", "row 0 alien\n", slow_helper(2s))
    expect result.stdout.contains(" downloads=1 canceled=0 spared=0 failed=1 ")
    expect result.exit_code == 0 and result.stderr.contains("the decoder didn't answer in time")
  })
}

test "a signal stops the downloads, and the report is still written" with scenarios {
  with_tool(() => {
    worker = start_worker(tiny)
    worker.type_text("row 0 slow\n")
    wait(1s)
    worker.signal(:term)
    expect worker.wait_for_exit(1s) == 143
    expect worker.stdout().starts_with("report shown=1 late=1 ") and worker.stderr() == ""
  })
}

test "the worker stops if the screen goes away" with scenarios {
  with_tool(() => {
    worker = start_worker(tiny)
    worker.close_output()
    worker.type_text("row 0 alien\n")
    expect worker.wait_for_exit(1s) == 3
  })
}

test "whatever the server does, a tile only gets its own title's pixels" with scenarios {
  with_tool(() => {
    _ = peer_address("art")  // This makes the fake server.
    set_peer("art", :flaky(30))
    input = "row 0 a b c\nrow 1 c a\nright\nrow 0 c b a\n"
    result = simulate(only: [], () => run_worker("{tiny} --columns 2", input))
    expect result.exit_code == 0

    loads = [
      "load a small 1 1 YWFhYQ==",
      "load b small 1 1 YmJiYg==",
      "load c small 1 1 Y2NjYw==",
      "load a sharp 2 1 YWFhYWFhYWE=",
      "load b sharp 2 1 YmJiYmJiYmI=",
      "load c sharp 2 1 Y2NjY2NjY2M=",
    ]
    expect lines_of(result.stdout, "load").all(line => loads.has(line))
    tiles = ["paint 0 1 b", "paint 0 2 a", "paint 1 0 c", "paint 1 1 a"]
    expect lines_of(result.stdout, "paint").all(line => tiles.has(line.cut_last(' ').0))
  })
}

test "a helper that's slow to start comes up while a button is held" with scenarios {
  (start_up, time, fewest_paints) = each((1s, 5s, 50), (3s, 10s, 80))
  with_tool(() => {
    worker = start_typical(helper: Helper { ..typical_helper, start_up })
    worker.type_text(numbered_row(0, "t", 300))
    hold(worker, "right", time)
    expect Helpers.lives().size == 1
    expect lines_of(worker.stdout(), "paint").size >= fewest_paints
  })
}

test "a replacement helper that's slow to start comes up while a button is held" with scenarios {
  with_tool(() => {
    worker = start_typical(helper: Helper { ..typical_helper, start_up: 1s })
    for line in grid(100, 20) { worker.type_text(line.replace("t10-0", "heavy")) }
    wait(2500ms)
    painted_before = lines_of(worker.stdout(), "paint").size
    hold(worker, "down", 5s, repeat: 100ms)
    expect Helpers.lives().size == 2
    expect lines_of(worker.stdout(), "paint").size - painted_before >= 140
  })
}

test "a helper that hangs only makes way if it has answered before" with scenarios {
  (stuck, more, earliest, latest, failed) =
    each((" t-1 ", "", 0ms, 800ms, 0), (" t-0 ", "--timeout 2s", 1200ms, 2300ms, 1))
  with_tool(() => {
    worker = start_typical("--columns 1 --rows 1 --downloads 1 {more}")
    worker.type_text(numbered_row(0, "t", 300).replace(stuck, " stuck "))
    wait(700ms)
    worker.type_text("focus 0 200\n")
    wait(earliest)
    expect not worker.stdout().contains("paint 0 200")
    wait(latest - earliest)
    expect worker.stdout().contains("paint 0 200 t-200 small")

    worker.close_input()
    expect worker.wait_for_exit(1s) == 0 and worker.stdout().contains(" failed={failed} ")
    expect Helpers.lives().size == 2
  })
}

test "a helper's first file is all that holds up the view, and a signal still stops it"
    with scenarios {
  with_tool(() => {
    worker = start_typical("--columns 3 --rows 1")
    worker.type_text("row 0 stuck\n")
    wait(100ms)
    worker.type_text("row 0 a slow1 slow2\n")
    wait(100ms)
    worker.type_text("row 0 x y z\n")
    wait(300ms)
    expect Peers.asked.last_items(3).sorted() == ["x small", "y small", "z small"]

    worker.signal(:term)
    expect worker.wait_for_exit(10ms) == 143 and worker.stderr() == ""
    expect worker.stdout().contains(" downloads=7 canceled=3 spared=0 failed=0 ")
    expect Helpers.lives().size == 1
  })
}

test "each helper gives a first answer, unless it breaks or runs out of time" (seed: u64)
    with scenarios {
  var rng = random.new(seed)
  with_tool(() => {
    options = "{tiny} --timeout 2s --columns 2 --rows 2 --downloads {1 + rng.below(4)}"
    helper = Helper { per_picture: 1ms * rng.below(300), start_up: 1ms * rng.below(2200) }
    worker = start_worker(options, helper)
    play_random_viewer(worker, edit rng)
    worker.close_input()
    expect worker.wait_for_exit(1m) == 0

    lives = Helpers.lives()
    for index, life in lives {
      if life.has_answered { continue }

      // Only the last can have had no file.
      expect life.first_file is not none or index == lives.size - 1
      file = life.first_file else continue
      replaced = lives.get(index + 1)?.started else Clock.monotonic()
      expect file.title.cut('-').0 is "quit" | "babble" or replaced - file.at >= 2s

      // Its picture has failed, even if it was abandoned.
      title = if file.title.is_empty() { "broken" } else { file.title }
      expect worker.stderr().contains(" picture for {title}: ")
    }
  })
}

test "a mixed page gets sharp, and scrolls by its rows' heights" with scenarios {
  with_tool(() => {
    worker = start_typical(mixed)
    var page = ""
    for row, shape in ["banner", "poster", "", "poster", ""] {
      page.add(numbered_row(row, "t{row}", 40, shape))
    }

    worker.type_text(page)
    wait(3s)
    sharp = lines_of(worker.stdout(), "paint").filter(line => line.contains(" sharp"))
    expect List.filled_by(5, row => sharp.count(line => line.starts_with("paint {row} ")))
      == [1, 8, 4, 0, 0]

    _ = finish_with(worker, "report\n" + "down\nreport\n".repeat(3))
    expect lines_of(worker.stdout(), "report").map(report => count_in(report, "shown"))
      == [13, 21, 25, 25, 25]
    expect lines_of(worker.stdout(), "clear") == ["clear 0 0"]
  })
}

test "a tile that changes shape is cleared, and its files are downloaded again" with scenarios {
  with_tool(() => {
    worker = start_typical(mixed)
    worker.type_text("row 0 alien\n")
    wait_for_line(worker, "paint 0 0 alien sharp")
    report = finish_with(worker, "row 0:poster alien\n")
    expect commands(worker)[4..] == [
      "clear 0 0",
      "load alien small:poster 40 60",
      "paint 0 0 alien small:poster",
      "load alien sharp:poster 160 240",
      "paint 0 0 alien sharp:poster",
      report,
    ]
    expect ["shown", "downloads", "picture_bytes"].map(name => count_in(report, name))
      == [2, 4, 408000]
  })
}

test "a sharp banner that can't fit isn't fetched, and doesn't hold up a poster" with scenarios {
  with_tool(() => {
    worker = start_typical("{mixed} --budget 6167552")
    report = finish_with(worker, "row 0:banner alien\nrow 1:poster brazil\n")
    expect lines_of(worker.stdout(), "paint").sorted() == [
      "paint 0 0 alien small:banner",
      "paint 1 0 brazil sharp:poster",
      "paint 1 0 brazil small:poster",
    ]
    expect lines_of(worker.stdout(), "free") == []
    expect count_in(report, "downloads") == 3 and count_in(report, "picture_bytes") == 192000
  })
}

test "one download serves all of a title's shapes" with scenarios {
  more = each("", "--downloads 1")
  with_tool(() => {
    worker = start_typical("{mixed} {more}")
    report = finish_with(worker, alien_in_three_shapes)
    expect Peers.asked == ["alien small", "alien sharp"]
    expect commands(worker).filter(line => line.starts_with("load")) == [
      "load alien small:banner 160 45",
      "load alien small:poster 40 60",
      "load alien small 80 45",
      "load alien sharp:banner 1280 360",
      "load alien sharp:poster 160 240",
      "load alien sharp 320 180",
    ]
    expect ["shown", "downloads", "picture_bytes"].map(name => count_in(report, name))
      == [3, 2, 2280000]
  })
}

test "a file that's missing fails once for all of its shapes" with scenarios {
  with_tool(() => {
    worker = start_typical(mixed)
    report = finish_with(worker, alien_in_three_shapes.replace("alien", "missing"))
    expect report.contains(" downloads=1 canceled=0 spared=0 failed=1 ")
  })
}

test "a failed decoding only fails its own shape's picture" with scenarios {
  with_tool(() => {
    worker = start_typical(mixed, helper_for_banners(:refused))
    report = finish_with(worker, alien_in_three_shapes)
    expect lines_of(worker.stdout(), "paint") == [
      "paint 1 0 alien small:poster",
      "paint 2 0 alien small",
      "paint 1 0 alien sharp:poster",
      "paint 2 0 alien sharp",
    ]
    expect report.ends_with(" downloads=2 canceled=0 spared=0 failed=1 picture_bytes=408000")
    expect worker.stderr().contains("no small:banner picture for alien: ")
  })
}

test "a banner that hangs makes way for its title's other shape, which keeps the file"
    with scenarios {
  with_tool(() => {
    worker = start_typical(mixed, helper_for_banners(:stuck))
    get_first_answer(worker)
    worker.type_text("row 0:banner alien\nrow 1 alien\n")
    wait(500ms)
    worker.type_text("remove 0\n")
    wait(800ms)
    expect commands(worker).has("paint 0 0 alien small")
    expect finish_with(worker, "").contains(" canceled=0 spared=0 failed=0 ")
    expect Peers.asked.count(file => file == "alien small") == 1
  })
}

test "a download that comes in many pieces doesn't fail while the screen pauses" with scenarios {
  with_pausing_screen(worker => {
    worker.type_text("row 0 a b c\n")
    worker.close_input()
    wait_for_line(worker, "paint 0 0 a small")
    ScreenPause.set(true)
    wait(12s)
    ScreenPause.set(false)
    expect worker.wait_for_exit(5s) == 0 and worker.stderr() == ""
    expect worker.stdout().ends_with(" downloads=6 canceled=0 spared=0 failed=0 picture_bytes=36\n")
  })
}

test "a download behind many lines only fails in a pause if it's really too late" with scenarios {
  (title, counts) = each(("z", "failed=0 picture_bytes=24"), ("hung", "failed=1 picture_bytes=12"))
  with_pausing_screen(worker => {
    ScreenPause.set(true)
    worker.type_text("row 0 a {title}\n")
    wait(1s)
    worker.type_text("left\n".repeat(70))
    worker.close_input()
    wait(11s)
    ScreenPause.set(false)
    expect worker.wait_for_exit(15s) == 0 and worker.stdout().ends_with(" {counts}\n")
  })
}

test "no picture fails for a pause, whenever it comes and however long it is" (seed: u64)
    with scenarios {
  var rng = random.new(seed)
  with_pausing_screen(worker => {
    play_through_pauses(worker, edit rng)
    worker.close_input()
    expect worker.wait_for_exit(10s) is some(0 | 1)
    for report in lines_of(worker.stdout(), "report") { expect count_in(report, "failed") == 0 }
  })
}

// The signal may find the worker waiting to write a step, a report or an earlier budget's frees.
test "the report after a signal obeys the last budget, whatever was waiting" (seed: u64)
    with scenarios {
  sim.set_max_delay(0ms)  // Otherwise each write takes a few ms.
  work_bytes = 4 * 100 + 2 * 8
  var rng = random.new(seed)
  with_pausing_screen(worker => {
    worker.type_text(numbered_row(0, "a", 6) + numbered_row(1, "b", 6))
    wait(1ms * (1 + rng.below(4000)))
    ScreenPause.set(true)
    var budget = 0
    for _ in 0..=rng.below(3) {
      type_lines(worker, List.filled_by(rng.below(5), _ => random_line(edit rng)))
      budget = work_bytes + 18 * 4 + rng.below(30)
      worker.type_text("left\n".repeat([0, 70, 500][rng.below(3)]) + "budget {budget}\n")
      wait(1s)
    }

    worker.signal(:term)
    wait(500ms)
    ScreenPause.set(false)
    expect worker.wait_for_exit(1ms) == 143
    check_picture_bytes(worker.stdout())
    expect count_in(last_report(worker), "picture_bytes") + work_bytes <= budget
  })
}

// Row 1 only ever has a title whose picture is loaded, so it's blank for just as long as it's there
// during the pause.
test "blank time stops at the line that takes a tile away, or asks for the report" (
  seed: u64,
  is_signaled: Bool,
) with scenarios {
  var rng = random.new(seed), lines = List<TimedLine>(), is_there = false
  var blank = 0ms, blank_at_reports = List<Duration>()
  for _ in 0..rng.below(30) {
    text = ["row 1 a", "row 1", "report"][rng.below(3)]
    pause = random_pause(edit rng) * 10
    lines.push(TimedLine { text, pause })
    if text == "report" { blank_at_reports.push(blank) } else { is_there = text == "row 1 a" }
    if is_there { blank += pause }
  }

  // After a signal, only the last report is written.
  if is_signaled { blank_at_reports.clear() }
  blank_at_reports.push(if is_there { blank + 5s } else { blank })
  sim.set_max_delay(0ms)
  with_pausing_screen(worker => {
    _ = answer_to(worker, "row 0 a\n", 2s)
    ScreenPause.set(true)
    _ = answer_to(worker, "report\n")
    type_lines(worker, lines)
    wait(4s)
    if is_signaled { worker.signal(:term) } else { worker.close_input() }
    wait(1s)
    ScreenPause.set(false)
    expect worker.wait_for_exit(1s) == if is_signaled { 143 } else { 0 }

    counted = lines_of(worker.stdout(), "report").map(report => count_in(report, "blank_ms"))
    expect counted[1..].map(ms => 1ms * (ms - counted[0])) == blank_at_reports
  })
}
