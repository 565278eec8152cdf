// The screen stops reading the output for a while.
import random
import sim
import server/scenarios { HostProcess, Peers, wait }
import ../harness/fake_helper { HelperLog, Helpers }
import ../harness/fake_screen { Pause, ScreenPause }
import ../harness/fake_servers { ArtServer }
import ../harness/output { check_picture_bytes, count_in, last_report, lines_of, wait_for_line }
import ../harness/viewer {
  TimedLine, answer_to, numbered_row, random_line, random_pause, type_lines,
}
import ../main { with_pausing_screen }

with Peers = ArtServer {}, Helpers = HelperLog {}, ScreenPause = Pause {}

// The viewer goes on while the screen pauses, which is often for longer than --timeout.
fn play_through_pauses(worker: HostProcess, edit rng: random.Rng) {
  for _ in 0..3 {
    type_lines(worker, List.filled_by(rng.below(10), _ => random_line(edit rng)))
    ScreenPause.set(true)
    type_lines(worker, List.filled_by(rng.below(100), _ => random_line(edit rng)))
    wait(1s * (1 + rng.below(20)))
    ScreenPause.set(false)
  }
}

test "a download that comes in many pieces doesn't fail while the screen pauses" with scenarios {
  with_pausing_screen(worker => {
    worker.type_text("row 0 a b c\n")
    worker.close_input()
    wait_for_line(worker, "paint 0 0 a small")
    ScreenPause.set(true)
    wait(12s)
    ScreenPause.set(false)
    expect worker.wait_for_exit(5s) == 0 and worker.stderr() == ""
    expect worker.stdout().ends_with(" downloads=6 canceled=0 spared=0 failed=0 picture_bytes=36\n")
  })
}

test "a download behind many lines only fails in a pause if it's really too late" with scenarios {
  (title, counts) = each(("z", "failed=0 picture_bytes=24"), ("hung", "failed=1 picture_bytes=12"))
  with_pausing_screen(worker => {
    ScreenPause.set(true)
    worker.type_text("row 0 a {title}\n")
    wait(1s)
    worker.type_text("left\n".repeat(70))
    worker.close_input()
    wait(11s)
    ScreenPause.set(false)
    expect worker.wait_for_exit(15s) == 0 and worker.stdout().ends_with(" {counts}\n")
  })
}

test "no picture fails for a pause, whenever it comes and however long it is" (seed: u64)
    with scenarios {
  var rng = random.new(seed)
  with_pausing_screen(worker => {
    play_through_pauses(worker, edit rng)
    worker.close_input()
    expect worker.wait_for_exit(10s) is some(0 | 1)
    for report in lines_of(worker.stdout(), "report") { expect count_in(report, "failed") == 0 }
  })
}

// The signal may find the worker waiting to write a step, a report or an earlier budget's frees.
test "the report after a signal obeys the last budget, whatever was waiting" (seed: u64)
    with scenarios {
  sim.set_max_delay(0ms)  // Otherwise each write takes a few ms.
  work_bytes = 4 * 100 + 2 * 8
  var rng = random.new(seed)
  with_pausing_screen(worker => {
    worker.type_text(numbered_row(0, "a", 6) + numbered_row(1, "b", 6))
    wait(1ms * (1 + rng.below(4000)))
    ScreenPause.set(true)
    var budget = 0
    for _ in 0..=rng.below(3) {
      type_lines(worker, List.filled_by(rng.below(5), _ => random_line(edit rng)))
      budget = work_bytes + 18 * 4 + rng.below(30)
      worker.type_text("left\n".repeat([0, 70, 500][rng.below(3)]) + "budget {budget}\n")
      wait(1s)
    }

    worker.signal(:term)
    wait(500ms)
    ScreenPause.set(false)
    expect worker.wait_for_exit(1ms) == 143
    check_picture_bytes(worker.stdout())
    expect count_in(last_report(worker), "picture_bytes") + work_bytes <= budget
  })
}

// Row 1 only ever has a title whose picture is loaded, so it's blank for just as long as it's there
// during the pause.
test "blank time stops at the line that takes a tile away, or asks for the report" (
  seed: u64,
  is_signaled: Bool,
) with scenarios {
  var rng = random.new(seed), lines = List<TimedLine>(), is_there = false
  var blank = 0ms, blank_at_reports = List<Duration>()
  for _ in 0..rng.below(30) {
    text = ["row 1 a", "row 1", "report"][rng.below(3)]
    pause = random_pause(edit rng) * 10
    lines.push(TimedLine { text, pause })
    if text == "report" { blank_at_reports.push(blank) } else { is_there = text == "row 1 a" }
    if is_there { blank += pause }
  }

  // After a signal, only the last report is written.
  if is_signaled { blank_at_reports.clear() }
  blank_at_reports.push(if is_there { blank + 5s } else { blank })
  sim.set_max_delay(0ms)
  with_pausing_screen(worker => {
    _ = answer_to(worker, "row 0 a\n", 2s)
    ScreenPause.set(true)
    _ = answer_to(worker, "report\n")
    type_lines(worker, lines)
    wait(4s)
    if is_signaled { worker.signal(:term) } else { worker.close_input() }
    wait(1s)
    ScreenPause.set(false)
    expect worker.wait_for_exit(1s) == if is_signaled { 143 } else { 0 }

    counted = lines_of(worker.stdout(), "report").map(report => count_in(report, "blank_ms"))
    expect counted[1..].map(ms => 1ms * (ms - counted[0])) == blank_at_reports
  })
}
