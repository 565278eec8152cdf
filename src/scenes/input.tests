// Which lines are accepted, and what becomes of the others.
import server/scenarios { CommandResult, Peers }
import ../harness/fake_helper { HelperLog, Helpers }
import ../harness/fake_servers { ArtServer }
import ../harness/output { empty_report, lines_of }
import ../main { mixed, run_worker, tiny, with_tool }

with Peers = ArtServer {}, Helpers = HelperLog {}

test "blank lines, spare spaces and CR LF are accepted" with scenarios {
  with_tool(() => {
    expect run_worker("", "focus 0 0\r\n\r\n   \n  row   0 \r\nreport\r\n")
      == CommandResult { stdout: empty_report.repeat(2) }
  })
}

test "a refused line is logged with its reason, and a number that counts blank lines"
    with scenarios {
  (input, reports, error) =
    each(("\n\nsideways\nreport\n", 2, "line 3"), ("row 0\nremove -1\nremove 0\n", 1, "number"))
  with_tool(() => {
    result = run_worker("", input)
    expect result.stdout == empty_report.repeat(reports)
    expect result.exit_code == 1 and result.stderr.contains(error)
  })
}

test "a refused line or a bad picture is reported, and the rest goes on" with scenarios {
  with_tool(() => {
    result = run_worker(tiny, "jump\nrow 5 x\nrow 0 missing broken alien\n")
    expect result.exit_code == 1
    expect result.stderr.contains("line 1: expected row")
    expect result.stderr.contains("line 2: a new row has to come right after the last one")
    expect result.stderr.contains("no small picture for missing")
    expect result.stderr.contains("no small picture for broken: the decoder can't read it")
    expect lines_of(result.stdout, "paint") == ["paint 0 2 alien small", "paint 0 2 alien sharp"]
    expect result.stdout.contains(" failed=2 ")
  })
}

test "a row can have a declared shape, and a line with any other is refused" with scenarios {
  with_tool(() => {
    input = "row 0:banner\nrow 1:poster\nrow 2\nrow 0:poster\nrow 1\ndown\nremove 0\nreport\n"
    expect run_worker("{mixed} --budget 6167552", input)
      == CommandResult { stdout: empty_report.repeat(2) }
    expect run_worker("--shape banner:1:4:160x45:1280x360 --rows 4", "row 0:banner\n")
      == CommandResult { stdout: empty_report }

    refused = run_worker(mixed, "row 0:square alien\nrow 0: alien\nreport\n")
    expect refused.exit_code == 1 and refused.stdout == empty_report.repeat(2)
    expect refused.stderr.count("shape") == 2
  })
}

test "a budget line has no answer, and a bad one is refused" with scenarios {
  mixed_input = "row 0:banner\nrow 1:poster\nbudget 7000000\ndown\nreport\n"
    + "budget 16777216\nremove 0\nreport\n"
  larger_small = "--max-file 1000 --small 4x4 --sharp 2x2 --columns 2 --rows 1"
  (options, input, reports, exit_code, error) = each(
    ("", "budget 8000000\nreport\nbudget 8000000\nbudget 64000000", 2, 0, ""),
    (mixed, mixed_input, 3, 0, ""),
    ("", "budget 8000000\nbudget\nreport\n", 2, 1, "line 2"),
    ("", "budget 8000000\nreport\nbudget 8MB\n", 2, 1, "line 3"),
    ("", "budget 9000000\nbudget 8000000 now\n", 1, 1, "line 2"),
    ("", "budget 9000000\nbudget 99999999999999999999\nreport\n", 2, 1, "line 2"),
    (mixed, "budget 6167552\nbudget 72057594037927936\n", 1, 0, ""),
    (mixed, "budget 6167551\nbudget 6167552\n", 1, 1, "line 1"),
    (larger_small, "budget 04256\nreport\nbudget 4255\n", 2, 1, "4256"),
  )
  with_tool(() => {
    result = run_worker(options, input)
    expect result.stdout == empty_report.repeat(reports)
    expect result.exit_code == exit_code and result.stderr.contains(error)
  })
}

test "a button that's held over no titles fetches nothing" with scenarios {
  with_tool(() => {
    expect run_worker(tiny, "right\nright\nright\n") == CommandResult { stdout: empty_report }

    input = "row 0\nrow 1\nrow 2\nright\nright\ndown\nleft\nleft\nreport\n"
    expect run_worker(tiny, input) == CommandResult { stdout: empty_report.repeat(2) }

    refused = run_worker(tiny, "row 0\nrow 1\nright\nfocus 1 1\nright\n")
    expect refused.exit_code == 1
      and refused.stdout == empty_report
      and refused.stderr.contains("tile")
  })
}
