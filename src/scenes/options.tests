// Which options are refused.
import server/scenarios { CommandResult, Peers, run_command }
import ../harness/fake_helper { HelperLog, Helpers }
import ../harness/fake_servers { ArtServer }
import ../harness/output { empty_report }
import ../main { mixed, run_worker, tiny, with_tool }

with Peers = ArtServer {}, Helpers = HelperLog {}

test "a bad option is refused" with scenarios {
  with_tool(() => {
    stderr = "artwork: with these options, --budget has to be at least 2097240\n"
    expect run_worker("{tiny} --budget 2097239") == CommandResult { exit_code: 2, stderr }
    expect run_command("--server art --decoder helper").exit_code == 2
    expect run_command("--server http://art --decoder helper --small 0x9").exit_code == 2
  })
}

test "a timeout of 0, or a server that isn't a URL, is refused by its option's name"
    with scenarios {
  (options, name) =
    each(("--server http://art --timeout 0s", "--timeout"), ("--server art", "--server"))
  with_tool(() => {
    result = run_command("{options} --decoder helper")
    expect result.exit_code == 2 and result.stdout == "" and result.stderr.contains(name)
  })
}

test "the least budget follows the options" with scenarios {
  with_tool(() => {
    result = run_command("--server http://art --decoder helper --downloads 1 --budget 1244287")
    stderr = "artwork: with these options, --budget has to be at least 1244288\n"
    expect result == CommandResult { exit_code: 2, stderr }
  })
}

test "the least budget takes in every shape, and the plain one" with scenarios {
  (options, least) = each((mixed, 6167552), ("--shape icon:12:3:8x8:16x16 --downloads 1", 1244288))
  with_tool(() => {
    stderr = "artwork: with these options, --budget has to be at least {least}\n"
    expect run_worker("{options} --budget {least - 1}") == CommandResult { exit_code: 2, stderr }
    expect run_worker("{options} --budget {least}") == CommandResult { stdout: empty_report }
  })
}

test "a bad shape or a repeated name is refused" with scenarios {
  options = each(
    "--shape banner:1:4:160x45:1280x360",
    "{mixed} --shape poster:6:1:40x60:160x240",
    "--shape poster:0:2:40x60:160x240",
    "--shape poster:8:0:40x60:160x240",
    "--shape Poster:8:2:40x60:160x240",
    "--shape :8:2:40x60:160x240",
    "--shape poster:8:2:40x0:160x240",
    "--shape poster:8:2:40x60",
    "--shape poster:8:2:40x60:160x240:",
  )
  with_tool(() => {
    result = run_worker(options)
    expect result.exit_code == 2 and result.stdout == "" and result.stderr.contains("--shape")
  })
}

test "a shape can have up to 65,535 columns" with scenarios {
  with_tool(() => {
    stderr = "artwork: with these options, --budget has to be at least 3344372\n"
    expect run_worker("--shape wide:65535:1:1x1:1x1 --budget 3344371")
      == CommandResult { exit_code: 2, stderr }

    result = run_worker("--shape wide:65536:1:1x1:1x1")
    expect result.exit_code == 2 and result.stdout == "" and result.stderr.contains("--shape")
  })
}
