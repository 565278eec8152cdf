// A page has rows of several shapes, which share their titles' files.
import server/scenarios { Peers, wait }
import ../artwork { Dimensions }
import ../harness/fake_helper { Behavior, Helper, HelperLog, Helpers }
import ../harness/fake_servers { ArtServer }
import ../harness/output { commands, count_in, lines_of, wait_for_line }
import ../harness/viewer { finish_with, get_first_answer, numbered_row }
import ../main { mixed, start_typical, typical_helper, with_tool }

with Peers = ArtServer {}, Helpers = HelperLog {}

const alien_in_three_shapes = "row 0:banner alien\nrow 1:poster alien\nrow 2 alien\n"

// A typical helper, which does this with every small banner.
fn helper_for_banners(behavior: Behavior) -> Helper {
  small_banner = Dimensions { width: 160, height: 45 }
  Helper { ..typical_helper, by_size: Map.of_pairs([(small_banner, behavior)]) }
}

test "a mixed page gets sharp, and scrolls by its rows' heights" with scenarios {
  with_tool(() => {
    worker = start_typical(mixed)
    var page = ""
    for row, shape in ["banner", "poster", "", "poster", ""] {
      page.add(numbered_row(row, "t{row}", 40, shape))
    }

    worker.type_text(page)
    wait(3s)
    sharp = lines_of(worker.stdout(), "paint").filter(line => line.contains(" sharp"))
    expect List.filled_by(5, row => sharp.count(line => line.starts_with("paint {row} ")))
      == [1, 8, 4, 0, 0]

    _ = finish_with(worker, "report\n" + "down\nreport\n".repeat(3))
    expect lines_of(worker.stdout(), "report").map(report => count_in(report, "shown"))
      == [13, 21, 25, 25, 25]
    expect lines_of(worker.stdout(), "clear") == ["clear 0 0"]
  })
}

test "a tile that changes shape is cleared, and its files are downloaded again" with scenarios {
  with_tool(() => {
    worker = start_typical(mixed)
    worker.type_text("row 0 alien\n")
    wait_for_line(worker, "paint 0 0 alien sharp")
    report = finish_with(worker, "row 0:poster alien\n")
    expect commands(worker)[4..] == [
      "clear 0 0",
      "load alien small:poster 40 60",
      "paint 0 0 alien small:poster",
      "load alien sharp:poster 160 240",
      "paint 0 0 alien sharp:poster",
      report,
    ]
    expect ["shown", "downloads", "picture_bytes"].map(name => count_in(report, name))
      == [2, 4, 408000]
  })
}

test "a sharp banner that can't fit isn't fetched, and doesn't hold up a poster" with scenarios {
  with_tool(() => {
    worker = start_typical("{mixed} --budget 6167552")
    report = finish_with(worker, "row 0:banner alien\nrow 1:poster brazil\n")
    expect lines_of(worker.stdout(), "paint").sorted() == [
      "paint 0 0 alien small:banner",
      "paint 1 0 brazil sharp:poster",
      "paint 1 0 brazil small:poster",
    ]
    expect lines_of(worker.stdout(), "free") == []
    expect count_in(report, "downloads") == 3 and count_in(report, "picture_bytes") == 192000
  })
}

test "one download serves all of a title's shapes" with scenarios {
  more = each("", "--downloads 1")
  with_tool(() => {
    worker = start_typical("{mixed} {more}")
    report = finish_with(worker, alien_in_three_shapes)
    expect Peers.asked == ["alien small", "alien sharp"]
    expect commands(worker).filter(line => line.starts_with("load")) == [
      "load alien small:banner 160 45",
      "load alien small:poster 40 60",
      "load alien small 80 45",
      "load alien sharp:banner 1280 360",
      "load alien sharp:poster 160 240",
      "load alien sharp 320 180",
    ]
    expect ["shown", "downloads", "picture_bytes"].map(name => count_in(report, name))
      == [3, 2, 2280000]
  })
}

test "a file that's missing fails once for all of its shapes" with scenarios {
  with_tool(() => {
    worker = start_typical(mixed)
    report = finish_with(worker, alien_in_three_shapes.replace("alien", "missing"))
    expect report.contains(" downloads=1 canceled=0 spared=0 failed=1 ")
  })
}

test "a failed decoding only fails its own shape's picture" with scenarios {
  with_tool(() => {
    worker = start_typical(mixed, helper_for_banners(:refused))
    report = finish_with(worker, alien_in_three_shapes)
    expect lines_of(worker.stdout(), "paint") == [
      "paint 1 0 alien small:poster",
      "paint 2 0 alien small",
      "paint 1 0 alien sharp:poster",
      "paint 2 0 alien sharp",
    ]
    expect report.ends_with(" downloads=2 canceled=0 spared=0 failed=1 picture_bytes=408000")
    expect worker.stderr().contains("no small:banner picture for alien: ")
  })
}

test "a banner that hangs makes way for its title's other shape, which keeps the file"
    with scenarios {
  with_tool(() => {
    worker = start_typical(mixed, helper_for_banners(:stuck))
    get_first_answer(worker)
    worker.type_text("row 0:banner alien\nrow 1 alien\n")
    wait(500ms)
    worker.type_text("remove 0\n")
    wait(800ms)
    expect commands(worker).has("paint 0 0 alien small")
    expect finish_with(worker, "").contains(" canceled=0 spared=0 failed=0 ")
    expect Peers.asked.count(file => file == "alien small") == 1
  })
}
