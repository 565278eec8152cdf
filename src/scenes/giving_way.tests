// A predicted title gives way to a blank tile.
import random
import server/scenarios { HostProcess, Peers, wait }
import ../harness/fake_helper { Helper, HelperLog, Helpers }
import ../harness/fake_servers { ArtServer }
import ../harness/output { commands, count_in }
import ../harness/viewer { TimedLine, finish_with, grid, numbered_row, random_pause, type_lines }
import ../main { start_typical, start_worker, tiny, with_tool }

with Peers = ArtServer {}, Helpers = HelperLog {}

// Row 3 is just below the screen. This returns as the second press brings a-7 into view.
fn press_twice_above(row_3: Str) -> HostProcess {
  worker = start_typical()
  worker.type_text(
    numbered_row(0, "a", 20) + numbered_row(1, "b", 20) + numbered_row(2, "c", 20) + row_3
  )
  wait(2s)
  worker.type_text("right\n")
  wait(500ms)
  worker.type_text("right\n")
  worker
}

// Shows three rows, the last of which has titles of this kind. Returns the lines that would put a
// new row above them, from the top down.
fn show_three_rows(worker: HostProcess, kind: Str) -> List<Text> {
  worker.type_text(numbered_row(0, "a", 6) + numbered_row(1, "b", 6) + numbered_row(2, kind, 6))
  wait(1s)
  [
    numbered_row(0, "new", 6),
    numbered_row(1, "a", 6),
    numbered_row(2, "b", 6),
    numbered_row(3, kind, 6),
  ]
}

fn expect_new_row_painted(worker: HostProcess) {
  lines = commands(worker)
  for column in 0..6 { expect lines.has("paint 0 {column} new-{column} small") }
}

test "a row that's only predicted gives its downloads to a blank tile" with scenarios {
  with_tool(() => {
    worker = press_twice_above(numbered_row(3, "hung", 20))
    wait(500ms)
    expect commands(worker).has("paint 0 7 a-7 small")
  })
}

test "a predicted picture that hangs the helper gives way to a blank tile" with scenarios {
  with_tool(() => {
    worker = press_twice_above(numbered_row(3, "d", 20).replace("d-0", "stuck"))
    wait(700ms)
    expect commands(worker).has("paint 0 7 a-7 small")
  })
}

test "a predicted title that gave way hasn't failed, and is fetched again" with scenarios {
  with_tool(() => {
    worker = press_twice_above(numbered_row(3, "tardy", 20))
    wait(500ms)
    expect commands(worker).has("paint 0 7 a-7 small")
    wait(9500ms)
    for column in 0..6 {
      expect commands(worker).has("load tardy-{column} small 80 45")
    }

    expect count_in(finish_with(worker, ""), "failed") == 0
  })
}

test "a row that was pushed off the screen doesn't hold up the one added at the top"
    with scenarios {
  (kind, limit) = each(("hung", 600ms), ("stuck", 800ms))
  with_tool(() => {
    worker = start_typical()
    worker.type_text(show_three_rows(worker, kind).join(""))
    wait(limit)
    expect_new_row_painted(worker)
  })
}

test "a row added at the top is painted in time, however its lines are ordered and split" (
  seed: u64,
) with scenarios {
  var rng = random.new(seed)
  (kind, limit) = [("hung", 600ms), ("stuck", 800ms)][rng.below(2)]
  with_tool(() => {
    worker = start_typical(tiny)
    var lines = show_three_rows(worker, kind)
    rng.shuffle(edit lines)
    type_lines(worker, lines.map(line => TimedLine {
      text: line.trim(),
      pause: random_pause(edit rng),
    }))

    wait(limit)
    expect_new_row_painted(worker)
  })
}

// Each count is what was measured with predicted titles that never give way.
test "giving way costs a viewer who browses by single presses little blank time" with scenarios {
  quick = Helper { start_up: 50ms, per_picture: 10ms }
  slow = Helper { start_up: 300ms, per_picture: 120ms }
  (buttons, gap, delay_ms, helper, measured_ms) = each(
    ("right", 500ms, 60, quick, 4_096),
    ("down", 500ms, 300, quick, 31_906),
    ("right", 350ms, 800, quick, 45_556),
    ("right right right down", 400ms, 400, slow, 42_358),
  )
  with_tool(() => {
    Peers.delay_ms = delay_ms
    worker = start_worker(tiny, helper)
    for line in grid(35, 40) { worker.type_text(line) }
    wait(1ms * (5 * delay_ms + 100))
    keys = buttons.words().list()
    type_lines(worker, List.filled_by(30, press => TimedLine {
      text: keys[press % keys.size],
      pause: gap,
    }))

    expect count_in(finish_with(worker, "", time_limit: 1m), "blank_ms") <= measured_ms * 105 / 100
  })
}
