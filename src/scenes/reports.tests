// A report takes in the lines before it, and none after it.
import random
import server/scenarios { Peers }
import ../harness/fake_helper { HelperLog, Helpers }
import ../harness/fake_servers { ArtServer }
import ../harness/output { check_picture_bytes, count_in, empty_report, lines_of }
import ../harness/viewer { TimedLine, random_line, type_lines }
import ../main { run_worker, start_worker, tiny, with_tool }

with Peers = ArtServer {}, Helpers = HelperLog {}

// The budget only has room for a few pictures, so that some are freed.
fn output_for(lines: [TimedLine]) -> Text {
  worker = start_worker("{tiny} --columns 2 --rows 1 --max-file 10 --budget 80 --timeout 1s")
  type_lines(worker, lines)
  worker.close_input()
  expect worker.wait_for_exit(5s) is some(0 | 1)
  worker.stdout()
}

test "each report is written, beside lines that show nothing or are refused" with scenarios {
  (input, reports, exit_code, error) = each(
    ("report\nrow 0\nreport\nreport\nremove 0\nreport\n", 5, 0, ""),
    ("report\nreport now\nreport", 3, 1, "expected"),
    ("report\nrow 1 alien\nreport\n", 3, 1, "row"),
    ("row 0\nrow 1\ndown\nright\nright\n", 1, 0, ""),
  )
  with_tool(() => {
    result = run_worker("{tiny} --timeout 1h", input)
    expect result.stdout == empty_report.repeat(reports)
    expect result.exit_code == exit_code and result.stderr.contains(error)
  })
}

test "a report leaves out the later lines of the same write" with scenarios {
  with_tool(() => {
    input = "report\nrow 0 a b c d e f g h\nreport\nright\nright\nreport\n"
    result = run_worker(tiny, input)
    reports = lines_of(result.stdout, "report")
    expect reports.map(report => count_in(report, "shown")) == [0, 6, 8, 8]
    expect result.stdout.starts_with(empty_report) and count_in(reports[1], "downloads") == 4
  })
}

test "a report is what it would be if no line came after it" (seed: u64) with scenarios {
  var rng = random.new(seed)
  before = List.filled_by(rng.below(30), _ => random_line(edit rng))
  after = List.filled_by(rng.below(30), _ => random_line(edit rng))
  asked = before + [TimedLine { text: "report", pause: 0ms }]
  with_tool(() => {
    index = before.count(line => line.text == "report")
    at_end = lines_of(output_for(before), "report")[index]
    output = output_for(asked + after)
    expect count_in(lines_of(output, "report")[index], "shown") == count_in(at_end, "shown")
    check_picture_bytes(output)

    // An answer takes a few ms more or less in each run. Without any, two runs count the same.
    Peers.delay_ms = 3_600_000
    alone = lines_of(output_for(asked), "report")[index]
    expect lines_of(output_for(asked + after), "report")[index] == alone
  })
}

test "each report is within the last budget before it" (seed: u64) with scenarios {
  work_bytes = 4 * 10 + 2 * 8
  var rng = random.new(seed), lines = List<TimedLine>(), budget = 80, budgets = List<Int>()
  for _ in 0..60 {
    line = random_line(edit rng)
    lines.push(line)
    if line.text == "report" { budgets.push(budget) }
    if rng.below(5) == 0 {
      budget = work_bytes + 8 + rng.below(30)
      lines.push(TimedLine { ..random_line(edit rng), text: "budget {budget}" })
    }
  }

  budgets.push(budget)
  with_tool(() => {
    output = output_for(lines)
    check_picture_bytes(output)
    reports = lines_of(output, "report")
    expect reports.size == budgets.size
    for index, report in reports {
      expect count_in(report, "picture_bytes") + work_bytes <= budgets[index]
    }
  })
}
