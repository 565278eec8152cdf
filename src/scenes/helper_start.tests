// A helper gets to give its first answer, however the viewer moves.
import random
import server/scenarios { HostProcess, Peers, wait }
import ../harness/fake_helper { Helper, HelperLog, Helpers }
import ../harness/fake_servers { ArtServer }
import ../harness/output { lines_of }
import ../harness/viewer { grid, hold, numbered_row, row_line }
import ../main { start_typical, start_worker, tiny, typical_helper, with_tool }

with Peers = ArtServer {}, Helpers = HelperLog {}

// Most of these decode as usual, and the rest try each thing that the fake helper can do.
fn random_row(edit rng: random.Rng, row: Int) -> Text {
  kinds = ["heavy", "stuck", "partial", "quit", "babble", "final", "twice", "broken"]
  titles = List.filled_by(30, column => {
    kind = kinds.get(rng.below(3 * kinds.size)) else "plain"
    if kind == "broken" { "broken" } else { "{kind}-{row}-{column}" }
  })

  row_line(row, titles)
}

fn play_random_viewer(worker: HostProcess, edit rng: random.Rng) {
  for row in 0..4 { worker.type_text(random_row(edit rng, row)) }
  for _ in 0..8 {
    row = rng.below(4)
    match rng.below(6) {
      0 => worker.type_text("focus {row} {rng.below(30)}\n")
      1 => worker.type_text(random_row(edit rng, row))
      else => hold(worker, ["right", "left", "down", "up"][row], 50ms * (1 + rng.below(15)))
    }

    wait(1ms * (1 + rng.below(700)))
  }
}

test "a helper that's slow to start comes up while a button is held" with scenarios {
  (start_up, time, fewest_paints) = each((1s, 5s, 50), (3s, 10s, 80))
  with_tool(() => {
    worker = start_typical(helper: Helper { ..typical_helper, start_up })
    worker.type_text(numbered_row(0, "t", 300))
    hold(worker, "right", time)
    expect Helpers.lives().size == 1
    expect lines_of(worker.stdout(), "paint").size >= fewest_paints
  })
}

test "a replacement helper that's slow to start comes up while a button is held" with scenarios {
  with_tool(() => {
    worker = start_typical(helper: Helper { ..typical_helper, start_up: 1s })
    for line in grid(100, 20) { worker.type_text(line.replace("t10-0", "heavy")) }
    wait(2500ms)
    painted_before = lines_of(worker.stdout(), "paint").size
    hold(worker, "down", 5s, repeat: 100ms)
    expect Helpers.lives().size == 2
    expect lines_of(worker.stdout(), "paint").size - painted_before >= 140
  })
}

test "a helper that hangs only makes way if it has answered before" with scenarios {
  (stuck, more, earliest, latest, failed) =
    each((" t-1 ", "", 0ms, 800ms, 0), (" t-0 ", "--timeout 2s", 1200ms, 2300ms, 1))
  with_tool(() => {
    worker = start_typical("--columns 1 --rows 1 --downloads 1 {more}")
    worker.type_text(numbered_row(0, "t", 300).replace(stuck, " stuck "))
    wait(700ms)
    worker.type_text("focus 0 200\n")
    wait(earliest)
    expect not worker.stdout().contains("paint 0 200")
    wait(latest - earliest)
    expect worker.stdout().contains("paint 0 200 t-200 small")

    worker.close_input()
    expect worker.wait_for_exit(1s) == 0 and worker.stdout().contains(" failed={failed} ")
    expect Helpers.lives().size == 2
  })
}

test "a helper's first file is all that holds up the view, and a signal still stops it"
    with scenarios {
  with_tool(() => {
    worker = start_typical("--columns 3 --rows 1")
    worker.type_text("row 0 stuck\n")
    wait(100ms)
    worker.type_text("row 0 a slow1 slow2\n")
    wait(100ms)
    worker.type_text("row 0 x y z\n")
    wait(300ms)
    expect Peers.asked.last_items(3).sorted() == ["x small", "y small", "z small"]

    worker.signal(:term)
    expect worker.wait_for_exit(10ms) == 143 and worker.stderr() == ""
    expect worker.stdout().contains(" downloads=7 canceled=3 spared=0 failed=0 ")
    expect Helpers.lives().size == 1
  })
}

test "each helper gives a first answer, unless it breaks or runs out of time" (seed: u64)
    with scenarios {
  var rng = random.new(seed)
  with_tool(() => {
    options = "{tiny} --timeout 2s --columns 2 --rows 2 --downloads {1 + rng.below(4)}"
    helper = Helper { per_picture: 1ms * rng.below(300), start_up: 1ms * rng.below(2200) }
    worker = start_worker(options, helper)
    play_random_viewer(worker, edit rng)
    worker.close_input()
    expect worker.wait_for_exit(1m) == 0

    lives = Helpers.lives()
    for index, life in lives {
      if life.has_answered { continue }

      // Only the last can have had no file.
      expect life.first_file is not none or index == lives.size - 1
      file = life.first_file else continue
      replaced = lives.get(index + 1)?.started else Clock.monotonic()
      expect file.title.cut('-').0 is "quit" | "babble" or replaced - file.at >= 2s

      // Its picture has failed, even if it was abandoned.
      title = if file.title.is_empty() { "broken" } else { file.title }
      expect worker.stderr().contains(" picture for {title}: ")
    }
  })
}
