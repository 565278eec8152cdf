// Runs the real main on a simulated machine, with the fakes in harness/. This file starts it, and
// tests how it begins and ends. Each other topic has a file in scenes/.
import random
import sim
import server/scenarios {
  CommandResult, HostProcess, Peers, becomes_true, peer_address, run_command, set_peer,
  start_command, wait,
}
import ./harness/fake_helper { Behavior, Helper, HelperLog, Helpers, helper_program }
import ./harness/fake_screen { Pause, ScreenPause, ScreenPipe }
import ./harness/fake_servers { ArtServer, piecewise_url, serve_dripping, serve_in_two_parts }
import ./harness/output {
  check_picture_bytes, commands, count_in, last_report, lines_of, wait_for_line,
}
import ./harness/viewer {
  TimedLine, answer_to, finish_with, get_first_answer, grid, hold, numbered_row, random_line,
  random_pause, row_line, type_lines,
}

with Peers = ArtServer {}, Helpers = HelperLog {}, ScreenPause = Pause {}

// With these, a small picture takes 4 bytes and a sharp one 8, so a `load` line is short.
pub const tiny = "--small 1x1 --sharp 2x1"

pub const mixed =
  "--columns 4 --rows 5 --shape banner:1:2:160x45:1280x360 " + "--shape poster:8:2:40x60:160x240"

pub const typical_helper = Helper { per_picture: 10ms }

pub fn slow_helper(per_picture: Duration) -> Helper { Helper { start_up: 80ms, per_picture } }

pub fn with_tool(scene: fn()) {
  scenarios.run(main, autostart: false, other_programs: helper_program, scene)
}

pub fn with_pausing_screen(scene: fn(HostProcess)) {
  scenarios.run(
    () => with Stdout = ScreenPipe {} { main() },
    autostart: false,
    other_programs: helper_program,
    beside: serve_dripping,
    () => scene(start_worker("{tiny} --max-file 100", typical_helper, piecewise_url)),
  )
}

// The server is ArtServer, unless another URL is given.
fn command_line(options: Str, server: Str? = none) -> Text {
  "--server {server else peer_address("art")} --decoder helper {options}"
}

pub fn run_worker(options: Str, input: Str = "", helper: Helper = Helper {}) -> CommandResult {
  Helpers.set_up(helper)
  run_command(command_line(options), input: input)
}

pub fn start_worker(options: Str, helper: Helper = Helper {}, server: Str? = none) -> HostProcess {
  Helpers.set_up(helper)
  start_command(command_line(options, server))
}

// The same, with a server that answers in 60 ms.
pub fn start_typical(options: Str = "", helper: Helper = typical_helper) -> HostProcess {
  Peers.delay_ms = 60
  start_worker(options, helper)
}

// Lays out one row, and jumps to its title 200 after a pause. Returns how long it then takes until
// a visible tile is painted.
fn time_to_paint_after_jump(options: Str, helper: Helper, pause: Duration) -> Duration {
  worker = start_worker("{tiny} {options}", helper)
  get_first_answer(worker)
  worker.type_text(numbered_row(0, "t", 300))
  if pause > 0ms { wait(pause) }

  worker.type_text("focus 0 200\n")
  jumped = Clock.monotonic()
  while not worker.stdout().contains("paint 0 20") and Clock.monotonic() - jumped < 20s {
    wait(5ms)
  }

  time = Clock.monotonic() - jumped

  worker.close_input()
  expect worker.wait_for_exit(1m) == 0 and worker.stderr() == ""
  expect lines_of(worker.stdout(), "paint 0 20").size == 12
  time
}

// The small paints that fill the two rows below this one, in reading order.
fn paints_below(row: Int) -> List<Text> {
  [row + 1, row + 2].flat_map(below => {
    List.filled_by(6, column => "paint {below} {column} t{below}-{column} small")
  })
}

fn painted_below(worker: HostProcess, row: Int) -> List<Text> {
  lines_of(worker.stdout(), "paint").filter(line => {
    line.starts_with("paint {row + 1} ") or line.starts_with("paint {row + 2} ")
  })
}

// Most of these decode as usual, and the rest try each thing that the fake helper can do.
fn random_row(edit rng: random.Rng, row: Int) -> Text {
  kinds = ["heavy", "stuck", "partial", "quit", "babble", "final", "twice", "broken"]
  titles = List.filled_by(30, column => {
    kind = kinds.get(rng.below(3 * kinds.size)) else "plain"
    if kind == "broken" { "broken" } else { "{kind}-{row}-{column}" }
  })

  row_line(row, titles)
}

fn play_random_viewer(worker: HostProcess, edit rng: random.Rng) {
  for row in 0..4 { worker.type_text(random_row(edit rng, row)) }
  for _ in 0..8 {
    row = rng.below(4)
    match rng.below(6) {
      0 => worker.type_text("focus {row} {rng.below(30)}\n")
      1 => worker.type_text(random_row(edit rng, row))
      else => hold(worker, ["right", "left", "down", "up"][row], 50ms * (1 + rng.below(15)))
    }

    wait(1ms * (1 + rng.below(700)))
  }
}

const alien_in_three_shapes = "row 0:banner alien\nrow 1:poster alien\nrow 2 alien\n"

// A typical helper, which does this with every small banner.
fn helper_for_banners(behavior: Behavior) -> Helper {
  small_banner = Dimensions { width: 160, height: 45 }
  Helper { ..typical_helper, by_size: Map.of_pairs([(small_banner, behavior)]) }
}

// Row 3 is just below the screen. This returns as the second press brings a-7 into view.
fn press_twice_above(row_3: Str) -> HostProcess {
  worker = start_typical()
  worker.type_text(
    numbered_row(0, "a", 20) + numbered_row(1, "b", 20) + numbered_row(2, "c", 20) + row_3
  )
  wait(2s)
  worker.type_text("right\n")
  wait(500ms)
  worker.type_text("right\n")
  worker
}

// Shows three rows, the last of which has titles of this kind. Returns the lines that would put a
// new row above them, from the top down.
fn show_three_rows(worker: HostProcess, kind: Str) -> List<Text> {
  worker.type_text(numbered_row(0, "a", 6) + numbered_row(1, "b", 6) + numbered_row(2, kind, 6))
  wait(1s)
  [
    numbered_row(0, "new", 6),
    numbered_row(1, "a", 6),
    numbered_row(2, "b", 6),
    numbered_row(3, kind, 6),
  ]
}

fn expect_new_row_painted(worker: HostProcess) {
  lines = commands(worker)
  for column in 0..6 { expect lines.has("paint 0 {column} new-{column} small") }
}

// The viewer goes on while the screen pauses, which is often for longer than --timeout.
fn play_through_pauses(worker: HostProcess, edit rng: random.Rng) {
  for _ in 0..3 {
    type_lines(worker, List.filled_by(rng.below(10), _ => random_line(edit rng)))
    ScreenPause.set(true)
    type_lines(worker, List.filled_by(rng.below(100), _ => random_line(edit rng)))
    wait(1s * (1 + rng.below(20)))
    ScreenPause.set(false)
  }
}

test "a title in two rows is fetched once, small and then sharp" with scenarios {
  with_tool(() => {
    result = run_worker(tiny, "row 0 alien\nrow 1 alien\n")
    expect result.exit_code == 0 and result.stderr == ""
    expect result.stdout.starts_with("""
      load alien small 1 1 YWFhYQ==
      paint 0 0 alien small
      paint 1 0 alien small
      load alien sharp 2 1 YWFhYWFhYWE=
      paint 0 0 alien sharp
      paint 1 0 alien sharp
      report shown=2 late=2 blank_ms=
      """)
    expect Peers.asked == ["alien small", "alien sharp"]
  })
}

// The budget only has room for one small picture.
test "a tile that gets another title is cleared before its picture is freed" with scenarios {
  with_tool(() => {
    worker = start_worker("{tiny} --columns 1 --rows 1 --downloads 1 --max-file 10 --budget 30")
    worker.type_text("row 0 a\n")
    wait_for_line(worker, "paint 0 0 a small")
    worker.type_text("row 0 b\n")
    wait_for_line(worker, "paint 0 0 b small")
    expect worker.stdout().lines() == [
      "load a small 1 1 YWFhYQ==",
      "paint 0 0 a small",
      "clear 0 0",
      "free a small",
      "load b small 1 1 YmJiYg==",
      "paint 0 0 b small",
    ]
  })
}

test "slow downloads give up their lanes when the viewer leaves" with scenarios {
  with_tool(() => {
    worker = start_worker("{tiny} --columns 2 --rows 1 --downloads 2")
    worker.type_text("row 0 slow1 slow2 c d e f g h\n")
    wait(200ms)
    worker.type_text("focus 0 6\n")
    wait_for_line(worker, "paint 0 7 h sharp")

    worker.close_input()
    expect worker.wait_for_exit(1s) == 0
    expect worker.stdout().contains(" canceled=2 spared=0 failed=0 ") and worker.stderr() == ""
    expect not worker.stdout().contains("slow")
  })
}

// With pauses, that row's downloads are canceled at first, and started again at rest.
test "a slow row that was left doesn't hold up the view after a turn" with scenarios {
  (has_pauses, paint) = each((false, "paint 1 2 f small"), (true, "paint 1 3 g small"))
  with_tool(() => {
    worker = start_worker("{tiny} --columns 2 --rows 1 --downloads 2")
    worker.type_text("row 0 slow1 slow2\nrow 1 d e f g h\n")
    wait(200ms)
    worker.type_text("down\n")
    if has_pauses {
      wait(700ms)
      worker.type_text("right\n")
      wait(700ms)
    }

    worker.type_text("right\n")
    wait(100ms + 200ms)
    expect worker.stdout().lines().has(paint)
  })
}

test "files that were left waiting for a slow helper don't hold up the view" with scenarios {
  with_tool(() => {
    helper = slow_helper(300ms)
    fresh = time_to_paint_after_jump("", helper, 0ms)
    expect 400ms <= fresh <= 420ms
    expect time_to_paint_after_jump("", helper, 115ms) - fresh <= 200ms
  })
}

// The jump comes while the first title is downloading, or at some point in its decoding. With one
// download, the wait is the whole 200 ms, and the paint is only looked for every 5 ms.
test "an abandoned decoding doesn't hold up the view, however slow it is" with scenarios {
  (options, helper) = (each("", "--downloads 1"), slow_helper(each(150ms, 300ms, 2s)))
  pause = each(50ms, 115ms, 390ms, 450ms)
  with_tool(() => {
    fresh = time_to_paint_after_jump(options, helper, 0ms)
    expect time_to_paint_after_jump(options, helper, pause) - fresh <= 200ms + 5ms
  })
}

// The helper would answer for "a" at about 400 ms, and is stopped 200 ms after the jump.
test "a helper that's stopped just as it answers gives no title another's pixels" with scenarios {
  pause = 1ms * each(100, 195, 199, 200, 201, 202, 205, 210)
  with_tool(() => {
    // This makes the fake server, which has to be listening before tasks are reordered.
    _ = peer_address("art")
    wait(1ms)
    simulate(only: [], () => {
      worker = start_worker("{tiny} --columns 1", slow_helper(300ms))
      get_first_answer(worker)
      worker.type_text("row 0 a b c d e f\n")
      wait(pause)
      worker.type_text("focus 0 5\n")
      worker.close_input()
      expect worker.wait_for_exit(1m) == 0 and worker.stderr() == ""

      loads = lines_of(worker.stdout(), "load")[2..].filter(line => {
        line != "load a small 1 1 YWFhYQ==" and line != "load b small 1 1 YmJiYg=="
      })

      expect loads == ["load f small 1 1 ZmZmZg==", "load f sharp 2 1 ZmZmZmZmZmY="]
    })
  })
}

test "a tile gets its picture once the server is back" with scenarios {
  with_tool(() => {
    worker = start_worker(tiny)
    set_peer("art", :status(503))
    worker.type_text("row 0 alien\n")
    wait(2500ms)
    worker.type_text("report\n")
    set_peer("art", :ok)
    wait_for_line(worker, "paint 0 0 alien sharp")
    expect worker.stdout().starts_with("report shown=1 late=1 blank_ms=2")
    expect worker.stdout().contains(" downloads=2 canceled=0 spared=0 failed=2 ")
  })
}

// Each of the eight is due again, even after the longest delay, before the others have timed out.
test "pictures that keep timing out don't keep a later tile blank" with scenarios {
  with_tool(() => {
    worker = start_worker("{tiny} --columns 9 --downloads 1")
    worker.type_text(numbered_row(0, "hung", 9).replace("hung-8", "alien"))
    wait(8 * 10s)
    wait_for_line(worker, "paint 0 8 alien small")
  })
}

test "a download that takes too long fails" with scenarios {
  with_tool(() => {
    result = run_worker("{tiny} --timeout 1s", "row 0 slow\n")
    expect result.exit_code == 0
      and result.stdout.contains(" downloads=1 canceled=0 spared=0 failed=1 ")
    expect result.stderr.lines().size == 1
  })
}

test "a file that's over its share of the budget fails" with scenarios {
  with_tool(() => {
    result = run_worker("{tiny} --max-file 5", "row 0 alien brazil\n")
    expect lines_of(result.stdout, "paint") == ["paint 0 0 alien small", "paint 0 0 alien sharp"]
    expect result.exit_code == 0 and result.stderr.contains("no small picture for brazil")
  })
}

test "a decoding that takes too long fails, and isn't taken for a cancel" with scenarios {
  with_tool(() => {
    result = run_worker("{tiny} --timeout 1s", "row 0 alien\n", slow_helper(2s))
    expect result.stdout.contains(" downloads=1 canceled=0 spared=0 failed=1 ")
    expect result.exit_code == 0 and result.stderr.contains("the decoder didn't answer in time")
  })
}

test "a signal stops the downloads, and the report is still written" with scenarios {
  with_tool(() => {
    worker = start_worker(tiny)
    worker.type_text("row 0 slow\n")
    wait(1s)
    worker.signal(:term)
    expect worker.wait_for_exit(1s) == 143
    expect worker.stdout().starts_with("report shown=1 late=1 ") and worker.stderr() == ""
  })
}

test "the worker stops if the screen goes away" with scenarios {
  with_tool(() => {
    worker = start_worker(tiny)
    worker.close_output()
    worker.type_text("row 0 alien\n")
    expect worker.wait_for_exit(1s) == 3
  })
}

test "whatever the server does, a tile only gets its own title's pixels" with scenarios {
  with_tool(() => {
    _ = peer_address("art")  // This makes the fake server.
    set_peer("art", :flaky(30))
    input = "row 0 a b c\nrow 1 c a\nright\nrow 0 c b a\n"
    result = simulate(only: [], () => run_worker("{tiny} --columns 2", input))
    expect result.exit_code == 0

    loads = [
      "load a small 1 1 YWFhYQ==",
      "load b small 1 1 YmJiYg==",
      "load c small 1 1 Y2NjYw==",
      "load a sharp 2 1 YWFhYWFhYWE=",
      "load b sharp 2 1 YmJiYmJiYmI=",
      "load c sharp 2 1 Y2NjY2NjY2M=",
    ]
    expect lines_of(result.stdout, "load").all(line => loads.has(line))
    tiles = ["paint 0 1 b", "paint 0 2 a", "paint 1 0 c", "paint 1 1 a"]
    expect lines_of(result.stdout, "paint").all(line => tiles.has(line.cut_last(' ').0))
  })
}

test "a viewer who flies past 300 titles sees no blank tile after the first screen" with scenarios {
  with_tool(() => {
    worker = start_worker("{tiny} --rows 1")
    worker.type_text(numbered_row(0, "t", 400))
    wait(2s)
    for _ in 0..300 {
      worker.type_text("right\n")
      wait(50ms)
    }

    worker.close_input()
    expect worker.wait_for_exit(5s) == 0
    expect worker.stdout().contains("report shown=306 late=6 ")
  })
}

test "the rows that stand still are painted while the first one flies by" with scenarios {
  (delay_ms, limit) = each((300, 1500ms), (150, 900ms))
  with_tool(() => {
    Peers.delay_ms = delay_ms
    worker = start_worker(tiny)
    worker.type_text(grid(10, 300).join(""))
    hold(worker, "right", limit)
    expect painted_below(worker, 0).sorted() == paints_below(0)
  })
}

test "the rows that stand still are painted in a flight that follows a jump" with scenarios {
  (column, button) = each((0, "right"), (200, "left"))
  with_tool(() => {
    Peers.delay_ms = 200
    worker = start_worker(tiny)
    worker.type_text(grid(10, 300).join(""))
    wait(5s)
    worker.type_text("focus 5 {column}\n")
    wait(50ms)
    hold(worker, button, 1250ms)
    expect painted_below(worker, 5).sorted() == paints_below(5)
  })
}

test "with one download, the rows that stand still are painted in reading order" with scenarios {
  with_tool(() => {
    worker = start_worker("{tiny} --downloads 1")
    worker.type_text(grid(10, 300).join(""))
    hold(worker, "right", 1800ms)
    expect painted_below(worker, 0) == paints_below(0)
  })
}

test "a missing picture holds up neither the rows that stand still nor the flight" with scenarios {
  with_tool(() => {
    Peers.delay_ms = 300
    worker = start_worker(tiny)
    worker.type_text(grid(10, 300).join("").replace(" t1-0 ", " missing "))
    hold(worker, "right", 1500ms)
    expect painted_below(worker, 0).sorted() == paints_below(0)[1..]

    painted_so_far = lines_of(worker.stdout(), "paint 0 ").size
    hold(worker, "right", 3500ms)
    expect lines_of(worker.stdout(), "paint 0 ").size > painted_so_far
  })
}

// The first screen's 18 tiles are always late. At 200 ms, it takes all four downloads to keep up
// with the presses. At 300 ms they can't, and the limit is what was measured with all four at work.
test "once the screen is filled, the rows that stand still cost a flight nothing" with scenarios {
  (delay_ms, most_late) = each((200, 18), (300, 49))
  with_tool(() => {
    Peers.delay_ms = delay_ms
    worker = start_worker(tiny)
    worker.type_text(grid(10, 300).join(""))
    wait(5s)
    hold(worker, "right", 5s)
    worker.close_input()
    expect worker.wait_for_exit(5s) == 0

    (_, some(counts)) = worker.stdout().cut_text("report shown=118 late=") else panic("no report")
    late = counts.cut(' ').0.to_int() else panic("a count is a number")
    expect late <= most_late
  })
}

test "README.md's flight has only the first screen's tiles late" with scenarios {
  with_tool(() => {
    worker = start_worker(tiny)
    for row in 0..5 {
      titles = List.filled_by(400, column => "title-{row * 100 + column}")
      worker.type_text(row_line(row, titles))
    }

    wait(1s)
    hold(worker, "right", 15s)
    worker.close_input()
    expect worker.wait_for_exit(5s) == 0
    expect worker.stdout().contains("report shown=318 late=18 ")
  })
}

test "a helper that's slow to start comes up while a button is held" with scenarios {
  (start_up, time, fewest_paints) = each((1s, 5s, 50), (3s, 10s, 80))
  with_tool(() => {
    worker = start_typical(helper: Helper { ..typical_helper, start_up })
    worker.type_text(numbered_row(0, "t", 300))
    hold(worker, "right", time)
    expect Helpers.lives().size == 1
    expect lines_of(worker.stdout(), "paint").size >= fewest_paints
  })
}

test "a replacement helper that's slow to start comes up while a button is held" with scenarios {
  with_tool(() => {
    worker = start_typical(helper: Helper { ..typical_helper, start_up: 1s })
    for line in grid(100, 20) { worker.type_text(line.replace("t10-0", "heavy")) }
    wait(2500ms)
    painted_before = lines_of(worker.stdout(), "paint").size
    hold(worker, "down", 5s, repeat: 100ms)
    expect Helpers.lives().size == 2
    expect lines_of(worker.stdout(), "paint").size - painted_before >= 140
  })
}

test "a helper that hangs only makes way if it has answered before" with scenarios {
  (stuck, more, earliest, latest, failed) =
    each((" t-1 ", "", 0ms, 800ms, 0), (" t-0 ", "--timeout 2s", 1200ms, 2300ms, 1))
  with_tool(() => {
    worker = start_typical("--columns 1 --rows 1 --downloads 1 {more}")
    worker.type_text(numbered_row(0, "t", 300).replace(stuck, " stuck "))
    wait(700ms)
    worker.type_text("focus 0 200\n")
    wait(earliest)
    expect not worker.stdout().contains("paint 0 200")
    wait(latest - earliest)
    expect worker.stdout().contains("paint 0 200 t-200 small")

    worker.close_input()
    expect worker.wait_for_exit(1s) == 0 and worker.stdout().contains(" failed={failed} ")
    expect Helpers.lives().size == 2
  })
}

test "a helper's first file is all that holds up the view, and a signal still stops it"
    with scenarios {
  with_tool(() => {
    worker = start_typical("--columns 3 --rows 1")
    worker.type_text("row 0 stuck\n")
    wait(100ms)
    worker.type_text("row 0 a slow1 slow2\n")
    wait(100ms)
    worker.type_text("row 0 x y z\n")
    wait(300ms)
    expect Peers.asked.last_items(3).sorted() == ["x small", "y small", "z small"]

    worker.signal(:term)
    expect worker.wait_for_exit(10ms) == 143 and worker.stderr() == ""
    expect worker.stdout().contains(" downloads=7 canceled=3 spared=0 failed=0 ")
    expect Helpers.lives().size == 1
  })
}

test "each helper gives a first answer, unless it breaks or runs out of time" (seed: u64)
    with scenarios {
  var rng = random.new(seed)
  with_tool(() => {
    options = "{tiny} --timeout 2s --columns 2 --rows 2 --downloads {1 + rng.below(4)}"
    helper = Helper { per_picture: 1ms * rng.below(300), start_up: 1ms * rng.below(2200) }
    worker = start_worker(options, helper)
    play_random_viewer(worker, edit rng)
    worker.close_input()
    expect worker.wait_for_exit(1m) == 0

    lives = Helpers.lives()
    for index, life in lives {
      if life.has_answered { continue }

      // Only the last can have had no file.
      expect life.first_file is not none or index == lives.size - 1
      file = life.first_file else continue
      replaced = lives.get(index + 1)?.started else Clock.monotonic()
      expect file.title.cut('-').0 is "quit" | "babble" or replaced - file.at >= 2s

      // Its picture has failed, even if it was abandoned.
      title = if file.title.is_empty() { "broken" } else { file.title }
      expect worker.stderr().contains(" picture for {title}: ")
    }
  })
}

test "a download that's nearly done is finished after the viewer has left" with scenarios {
  scenarios.run(
    main,
    autostart: false,
    other_programs: helper_program,
    beside: () => serve_in_two_parts() catch e { panic("the server broke: {e}") },
    () => {
      worker = start_worker("--small 1x1 --columns 1 --downloads 1", server: piecewise_url)
      worker.type_text("row 0 a b c d e f\n")
      wait(450ms)
      worker.type_text("focus 0 5\n")
      wait_for_line(worker, "load a small 1 1 YWFhYQ==")
      worker.type_text("report\n")
      expect becomes_true(1s, () => worker.stdout().contains(" canceled=0 spared=1 "))
    },
  )
}

test "a mixed page gets sharp, and scrolls by its rows' heights" with scenarios {
  with_tool(() => {
    worker = start_typical(mixed)
    var page = ""
    for row, shape in ["banner", "poster", "", "poster", ""] {
      page.add(numbered_row(row, "t{row}", 40, shape))
    }

    worker.type_text(page)
    wait(3s)
    sharp = lines_of(worker.stdout(), "paint").filter(line => line.contains(" sharp"))
    expect List.filled_by(5, row => sharp.count(line => line.starts_with("paint {row} ")))
      == [1, 8, 4, 0, 0]

    _ = finish_with(worker, "report\n" + "down\nreport\n".repeat(3))
    expect lines_of(worker.stdout(), "report").map(report => count_in(report, "shown"))
      == [13, 21, 25, 25, 25]
    expect lines_of(worker.stdout(), "clear") == ["clear 0 0"]
  })
}

test "a tile that changes shape is cleared, and its files are downloaded again" with scenarios {
  with_tool(() => {
    worker = start_typical(mixed)
    worker.type_text("row 0 alien\n")
    wait_for_line(worker, "paint 0 0 alien sharp")
    report = finish_with(worker, "row 0:poster alien\n")
    expect commands(worker)[4..] == [
      "clear 0 0",
      "load alien small:poster 40 60",
      "paint 0 0 alien small:poster",
      "load alien sharp:poster 160 240",
      "paint 0 0 alien sharp:poster",
      report,
    ]
    expect ["shown", "downloads", "picture_bytes"].map(name => count_in(report, name))
      == [2, 4, 408000]
  })
}

test "a sharp banner that can't fit isn't fetched, and doesn't hold up a poster" with scenarios {
  with_tool(() => {
    worker = start_typical("{mixed} --budget 6167552")
    report = finish_with(worker, "row 0:banner alien\nrow 1:poster brazil\n")
    expect lines_of(worker.stdout(), "paint").sorted() == [
      "paint 0 0 alien small:banner",
      "paint 1 0 brazil sharp:poster",
      "paint 1 0 brazil small:poster",
    ]
    expect lines_of(worker.stdout(), "free") == []
    expect count_in(report, "downloads") == 3 and count_in(report, "picture_bytes") == 192000
  })
}

test "one download serves all of a title's shapes" with scenarios {
  more = each("", "--downloads 1")
  with_tool(() => {
    worker = start_typical("{mixed} {more}")
    report = finish_with(worker, alien_in_three_shapes)
    expect Peers.asked == ["alien small", "alien sharp"]
    expect commands(worker).filter(line => line.starts_with("load")) == [
      "load alien small:banner 160 45",
      "load alien small:poster 40 60",
      "load alien small 80 45",
      "load alien sharp:banner 1280 360",
      "load alien sharp:poster 160 240",
      "load alien sharp 320 180",
    ]
    expect ["shown", "downloads", "picture_bytes"].map(name => count_in(report, name))
      == [3, 2, 2280000]
  })
}

test "a file that's missing fails once for all of its shapes" with scenarios {
  with_tool(() => {
    worker = start_typical(mixed)
    report = finish_with(worker, alien_in_three_shapes.replace("alien", "missing"))
    expect report.contains(" downloads=1 canceled=0 spared=0 failed=1 ")
  })
}

test "a failed decoding only fails its own shape's picture" with scenarios {
  with_tool(() => {
    worker = start_typical(mixed, helper_for_banners(:refused))
    report = finish_with(worker, alien_in_three_shapes)
    expect lines_of(worker.stdout(), "paint") == [
      "paint 1 0 alien small:poster",
      "paint 2 0 alien small",
      "paint 1 0 alien sharp:poster",
      "paint 2 0 alien sharp",
    ]
    expect report.ends_with(" downloads=2 canceled=0 spared=0 failed=1 picture_bytes=408000")
    expect worker.stderr().contains("no small:banner picture for alien: ")
  })
}

test "a banner that hangs makes way for its title's other shape, which keeps the file"
    with scenarios {
  with_tool(() => {
    worker = start_typical(mixed, helper_for_banners(:stuck))
    get_first_answer(worker)
    worker.type_text("row 0:banner alien\nrow 1 alien\n")
    wait(500ms)
    worker.type_text("remove 0\n")
    wait(800ms)
    expect commands(worker).has("paint 0 0 alien small")
    expect finish_with(worker, "").contains(" canceled=0 spared=0 failed=0 ")
    expect Peers.asked.count(file => file == "alien small") == 1
  })
}

test "a row that's only predicted gives its downloads to a blank tile" with scenarios {
  with_tool(() => {
    worker = press_twice_above(numbered_row(3, "hung", 20))
    wait(500ms)
    expect commands(worker).has("paint 0 7 a-7 small")
  })
}

test "a predicted picture that hangs the helper gives way to a blank tile" with scenarios {
  with_tool(() => {
    worker = press_twice_above(numbered_row(3, "d", 20).replace("d-0", "stuck"))
    wait(700ms)
    expect commands(worker).has("paint 0 7 a-7 small")
  })
}

test "a predicted title that gave way hasn't failed, and is fetched again" with scenarios {
  with_tool(() => {
    worker = press_twice_above(numbered_row(3, "tardy", 20))
    wait(500ms)
    expect commands(worker).has("paint 0 7 a-7 small")
    wait(9500ms)
    for column in 0..6 {
      expect commands(worker).has("load tardy-{column} small 80 45")
    }

    expect count_in(finish_with(worker, ""), "failed") == 0
  })
}

test "a row that was pushed off the screen doesn't hold up the one added at the top"
    with scenarios {
  (kind, limit) = each(("hung", 600ms), ("stuck", 800ms))
  with_tool(() => {
    worker = start_typical()
    worker.type_text(show_three_rows(worker, kind).join(""))
    wait(limit)
    expect_new_row_painted(worker)
  })
}

test "a row added at the top is painted in time, however its lines are ordered and split" (
  seed: u64,
) with scenarios {
  var rng = random.new(seed)
  (kind, limit) = [("hung", 600ms), ("stuck", 800ms)][rng.below(2)]
  with_tool(() => {
    worker = start_typical(tiny)
    var lines = show_three_rows(worker, kind)
    rng.shuffle(edit lines)
    type_lines(worker, lines.map(line => TimedLine {
      text: line.trim(),
      pause: random_pause(edit rng),
    }))

    wait(limit)
    expect_new_row_painted(worker)
  })
}

// Each count is what was measured with predicted titles that never give way.
test "giving way costs a viewer who browses by single presses little blank time" with scenarios {
  quick = Helper { start_up: 50ms, per_picture: 10ms }
  slow = Helper { start_up: 300ms, per_picture: 120ms }
  (buttons, gap, delay_ms, helper, measured_ms) = each(
    ("right", 500ms, 60, quick, 4_096),
    ("down", 500ms, 300, quick, 31_906),
    ("right", 350ms, 800, quick, 45_556),
    ("right right right down", 400ms, 400, slow, 42_358),
  )
  with_tool(() => {
    Peers.delay_ms = delay_ms
    worker = start_worker(tiny, helper)
    for line in grid(35, 40) { worker.type_text(line) }
    wait(1ms * (5 * delay_ms + 100))
    keys = buttons.words().list()
    type_lines(worker, List.filled_by(30, press => TimedLine {
      text: keys[press % keys.size],
      pause: gap,
    }))

    expect count_in(finish_with(worker, "", time_limit: 1m), "blank_ms") <= measured_ms * 105 / 100
  })
}

test "a download that comes in many pieces doesn't fail while the screen pauses" with scenarios {
  with_pausing_screen(worker => {
    worker.type_text("row 0 a b c\n")
    worker.close_input()
    wait_for_line(worker, "paint 0 0 a small")
    ScreenPause.set(true)
    wait(12s)
    ScreenPause.set(false)
    expect worker.wait_for_exit(5s) == 0 and worker.stderr() == ""
    expect worker.stdout().ends_with(" downloads=6 canceled=0 spared=0 failed=0 picture_bytes=36\n")
  })
}

test "a download behind many lines only fails in a pause if it's really too late" with scenarios {
  (title, counts) = each(("z", "failed=0 picture_bytes=24"), ("hung", "failed=1 picture_bytes=12"))
  with_pausing_screen(worker => {
    ScreenPause.set(true)
    worker.type_text("row 0 a {title}\n")
    wait(1s)
    worker.type_text("left\n".repeat(70))
    worker.close_input()
    wait(11s)
    ScreenPause.set(false)
    expect worker.wait_for_exit(15s) == 0 and worker.stdout().ends_with(" {counts}\n")
  })
}

test "no picture fails for a pause, whenever it comes and however long it is" (seed: u64)
    with scenarios {
  var rng = random.new(seed)
  with_pausing_screen(worker => {
    play_through_pauses(worker, edit rng)
    worker.close_input()
    expect worker.wait_for_exit(10s) is some(0 | 1)
    for report in lines_of(worker.stdout(), "report") { expect count_in(report, "failed") == 0 }
  })
}

// The signal may find the worker waiting to write a step, a report or an earlier budget's frees.
test "the report after a signal obeys the last budget, whatever was waiting" (seed: u64)
    with scenarios {
  sim.set_max_delay(0ms)  // Otherwise each write takes a few ms.
  work_bytes = 4 * 100 + 2 * 8
  var rng = random.new(seed)
  with_pausing_screen(worker => {
    worker.type_text(numbered_row(0, "a", 6) + numbered_row(1, "b", 6))
    wait(1ms * (1 + rng.below(4000)))
    ScreenPause.set(true)
    var budget = 0
    for _ in 0..=rng.below(3) {
      type_lines(worker, List.filled_by(rng.below(5), _ => random_line(edit rng)))
      budget = work_bytes + 18 * 4 + rng.below(30)
      worker.type_text("left\n".repeat([0, 70, 500][rng.below(3)]) + "budget {budget}\n")
      wait(1s)
    }

    worker.signal(:term)
    wait(500ms)
    ScreenPause.set(false)
    expect worker.wait_for_exit(1ms) == 143
    check_picture_bytes(worker.stdout())
    expect count_in(last_report(worker), "picture_bytes") + work_bytes <= budget
  })
}

// Row 1 only ever has a title whose picture is loaded, so it's blank for just as long as it's there
// during the pause.
test "blank time stops at the line that takes a tile away, or asks for the report" (
  seed: u64,
  is_signaled: Bool,
) with scenarios {
  var rng = random.new(seed), lines = List<TimedLine>(), is_there = false
  var blank = 0ms, blank_at_reports = List<Duration>()
  for _ in 0..rng.below(30) {
    text = ["row 1 a", "row 1", "report"][rng.below(3)]
    pause = random_pause(edit rng) * 10
    lines.push(TimedLine { text, pause })
    if text == "report" { blank_at_reports.push(blank) } else { is_there = text == "row 1 a" }
    if is_there { blank += pause }
  }

  // After a signal, only the last report is written.
  if is_signaled { blank_at_reports.clear() }
  blank_at_reports.push(if is_there { blank + 5s } else { blank })
  sim.set_max_delay(0ms)
  with_pausing_screen(worker => {
    _ = answer_to(worker, "row 0 a\n", 2s)
    ScreenPause.set(true)
    _ = answer_to(worker, "report\n")
    type_lines(worker, lines)
    wait(4s)
    if is_signaled { worker.signal(:term) } else { worker.close_input() }
    wait(1s)
    ScreenPause.set(false)
    expect worker.wait_for_exit(1s) == if is_signaled { 143 } else { 0 }

    counted = lines_of(worker.stdout(), "report").map(report => count_in(report, "blank_ms"))
    expect counted[1..].map(ms => 1ms * (ms - counted[0])) == blank_at_reports
  })
}
