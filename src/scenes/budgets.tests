// A `budget` line frees pictures, or has more of them fetched.
import server/scenarios { HostProcess, Peers, wait }
import ../harness/fake_helper { HelperLog, Helpers }
import ../harness/fake_servers { ArtServer }
import ../harness/output { commands, count_in, wait_for_line }
import ../harness/viewer { answer_to, finish_with, numbered_row }
import ../main { mixed, start_typical, start_worker, tiny, with_tool }

with Peers = ArtServer {}, Helpers = HelperLog {}

// Both are sharp, and together they need a budget of 3,047,552.
fn showing_b_after_a() -> HostProcess {
  worker = start_typical("--columns 1 --rows 1")
  for title in ["a", "b"] {
    worker.type_text("row 0 {title}\n")
    wait_for_line(worker, "paint 0 0 {title} sharp")
  }

  worker
}

// Holds `right` and lets go, with these lines after each press and while the viewer comes to rest.
// Returns the files that were asked for by 320 ms after the last press.
fn asked_in_flight(lines: Str) -> List<Text> {
  Peers.asked = []
  worker = start_worker("{tiny} --columns 2 --rows 2 --downloads 6")
  _ = answer_to(worker, numbered_row(0, "hung", 50) + "row 1 a\n", 50ms)
  for _ in 0..10 { _ = answer_to(worker, "right\n{lines}", 50ms) }
  wait(200ms)
  _ = answer_to(worker, lines, 70ms)
  asked = Peers.asked.sorted()
  _ = finish_with(worker, "remove 0\n")
  asked
}

test "a higher budget fetches what had no room, without a press" with scenarios {
  with_tool(() => {
    worker = start_typical("--budget 2820000")
    _ = answer_to(worker, "row 0 a b c\n", 1s)
    expect answer_to(worker, "report\n") == ["report 43200"]

    lines = answer_to(worker, "budget 16777216\n", 1s)
    expect lines.filter(line => not line.starts_with("load ")).sorted()
      == ["paint 0 0 a sharp", "paint 0 1 b sharp", "paint 0 2 c sharp"]

    report = finish_with(worker, "")
    expect count_in(report, "shown") == 3 and count_in(report, "picture_bytes") == 734400
  })
}

test "a lower budget frees its pictures between the reports around it" with scenarios {
  later = each("", "budget 16777216\n")
  with_tool(() => {
    expect answer_to(showing_b_after_a(), "report\nbudget 2802752\nreport\n{later}")
      == ["report 489600", "free a sharp", "free a small", "report 244800"]
  })
}

test "a lower budget at the end of the input frees before the last report" with scenarios {
  with_tool(() => {
    worker = showing_b_after_a()
    report = finish_with(worker, "budget 2572352")
    expect commands(worker).last_items(5)
      == ["paint 0 0 b small", "free a sharp", "free a small", "free b sharp", report]
    expect count_in(report, "picture_bytes") == 14400
  })
}

test "a budget that just fits frees nothing, and a byte less frees one picture" with scenarios {
  with_tool(() => {
    worker = showing_b_after_a()
    expect answer_to(worker, "budget 3047552\nreport\n") == ["report 489600"]
    expect answer_to(worker, "budget 3047551\n") == ["free a sharp"]
    expect answer_to(worker, "report\n") == ["report 259200"]
  })
}

test "of the budgets in one write, only the last frees anything" with scenarios {
  with_tool(() => {
    expect answer_to(showing_b_after_a(), "budget 2572352\nbudget 3047551\n") == ["free a sharp"]
  })
}

test "a budget that could leave a tile blank is refused, and changes nothing" with scenarios {
  with_tool(() => {
    worker = showing_b_after_a()
    expect answer_to(worker, "budget 2572351\nreport\n") == ["report 489600"]
    expect worker.stderr()
      .contains("line 3: with these options, the budget has to be at least 2572352")
    expect answer_to(worker, "budget 3047551\nbudget 0\n") == ["free a sharp"]
    worker.close_input()
    expect worker.wait_for_exit(1s) == 1
  })
}

test "a lower budget frees a sharp banner, and stops there" with scenarios {
  with_tool(() => {
    worker = start_typical(mixed)
    worker.type_text("row 0:banner alien\n")
    wait_for_line(worker, "paint 0 0 alien sharp:banner")
    worker.type_text("row 0:poster brazil\n")
    wait_for_line(worker, "paint 0 0 brazil sharp:poster")
    expect answer_to(worker, "budget 6200000\nreport\n")
      == ["free alien sharp:banner", "report 192000"]
  })
}

test "sharp pictures on their way that no longer fit aren't loaded" with scenarios {
  with_tool(() => {
    Peers.sharp_delay_ms = 1000
    worker = start_typical()
    _ = answer_to(worker, "row 0 a b c\n", 500ms)
    expect answer_to(worker, "budget 2820000\n", 3s) == []
    expect finish_with(worker, "")
      .ends_with(" downloads=5 canceled=0 spared=0 failed=0 picture_bytes=43200")
  })
}

test "a budget line neither ends a held button nor delays sharp pictures" with scenarios {
  with_tool(() => {
    usual = asked_in_flight("")
    expect usual.has("a sharp") and asked_in_flight("budget 8000000\n") == usual
  })
}
