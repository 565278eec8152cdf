// A title that the viewer has left doesn't hold up those in view.
import server/scenarios { Peers, becomes_true, peer_address, wait }
import ../harness/fake_helper { Helper, HelperLog, Helpers }
import ../harness/fake_servers { ArtServer, piecewise_url }
import ../harness/output { lines_of, wait_for_line }
import ../harness/viewer { get_first_answer, numbered_row }
import ../main { slow_helper, start_worker, tiny, with_tool, with_two_part_server }

with Peers = ArtServer {}, Helpers = HelperLog {}

// Lays out one row, and jumps to its title 200 after a pause. Returns how long it then takes until
// a visible tile is painted.
fn time_to_paint_after_jump(options: Str, helper: Helper, pause: Duration) -> Duration {
  worker = start_worker("{tiny} {options}", helper)
  get_first_answer(worker)
  worker.type_text(numbered_row(0, "t", 300))
  if pause > 0ms { wait(pause) }

  worker.type_text("focus 0 200\n")
  jumped = Clock.monotonic()
  while not worker.stdout().contains("paint 0 20") and Clock.monotonic() - jumped < 20s {
    wait(5ms)
  }

  time = Clock.monotonic() - jumped

  worker.close_input()
  expect worker.wait_for_exit(1m) == 0 and worker.stderr() == ""
  expect lines_of(worker.stdout(), "paint 0 20").size == 12
  time
}

test "slow downloads give up their lanes when the viewer leaves" with scenarios {
  with_tool(() => {
    worker = start_worker("{tiny} --columns 2 --rows 1 --downloads 2")
    worker.type_text("row 0 slow1 slow2 c d e f g h\n")
    wait(200ms)
    worker.type_text("focus 0 6\n")
    wait_for_line(worker, "paint 0 7 h sharp")

    worker.close_input()
    expect worker.wait_for_exit(1s) == 0
    expect worker.stdout().contains(" canceled=2 spared=0 failed=0 ") and worker.stderr() == ""
    expect not worker.stdout().contains("slow")
  })
}

// With pauses, that row's downloads are canceled at first, and started again at rest.
test "a slow row that was left doesn't hold up the view after a turn" with scenarios {
  (has_pauses, paint) = each((false, "paint 1 2 f small"), (true, "paint 1 3 g small"))
  with_tool(() => {
    worker = start_worker("{tiny} --columns 2 --rows 1 --downloads 2")
    worker.type_text("row 0 slow1 slow2\nrow 1 d e f g h\n")
    wait(200ms)
    worker.type_text("down\n")
    if has_pauses {
      wait(700ms)
      worker.type_text("right\n")
      wait(700ms)
    }

    worker.type_text("right\n")
    wait(100ms + 200ms)
    expect worker.stdout().lines().has(paint)
  })
}

test "a download that's nearly done is finished after the viewer has left" with scenarios {
  with_two_part_server(() => {
    worker = start_worker("--small 1x1 --columns 1 --downloads 1", server: piecewise_url)
    worker.type_text("row 0 a b c d e f\n")
    wait(450ms)
    worker.type_text("focus 0 5\n")
    wait_for_line(worker, "load a small 1 1 YWFhYQ==")
    worker.type_text("report\n")
    expect becomes_true(1s, () => worker.stdout().contains(" canceled=0 spared=1 "))
  })
}

test "files that were left waiting for a slow helper don't hold up the view" with scenarios {
  with_tool(() => {
    helper = slow_helper(300ms)
    fresh = time_to_paint_after_jump("", helper, 0ms)
    expect 400ms <= fresh <= 420ms
    expect time_to_paint_after_jump("", helper, 115ms) - fresh <= 200ms
  })
}

// The jump comes while the first title is downloading, or at some point in its decoding. With one
// download, the wait is the whole 200 ms, and the paint is only looked for every 5 ms.
test "an abandoned decoding doesn't hold up the view, however slow it is" with scenarios {
  (options, helper) = (each("", "--downloads 1"), slow_helper(each(150ms, 300ms, 2s)))
  pause = each(50ms, 115ms, 390ms, 450ms)
  with_tool(() => {
    fresh = time_to_paint_after_jump(options, helper, 0ms)
    expect time_to_paint_after_jump(options, helper, pause) - fresh <= 200ms + 5ms
  })
}

// The helper would answer for "a" at about 400 ms, and is stopped 200 ms after the jump.
test "a helper that's stopped just as it answers gives no title another's pixels" with scenarios {
  pause = 1ms * each(100, 195, 199, 200, 201, 202, 205, 210)
  with_tool(() => {
    // This makes the fake server, which has to be listening before tasks are reordered.
    _ = peer_address("art")
    wait(1ms)
    simulate(only: [], () => {
      worker = start_worker("{tiny} --columns 1", slow_helper(300ms))
      get_first_answer(worker)
      worker.type_text("row 0 a b c d e f\n")
      wait(pause)
      worker.type_text("focus 0 5\n")
      worker.close_input()
      expect worker.wait_for_exit(1m) == 0 and worker.stderr() == ""

      loads = lines_of(worker.stdout(), "load")[2..].filter(line => {
        line != "load a small 1 1 YWFhYQ==" and line != "load b small 1 1 YmJiYg=="
      })

      expect loads == ["load f small 1 1 ZmZmZg==", "load f sharp 2 1 ZmZmZmZmZmY="]
    })
  })
}
