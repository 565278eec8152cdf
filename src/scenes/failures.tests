// Downloads and decodings fail, and are tried again.
import server/scenarios { Peers, peer_address, set_peer, wait }
import ../harness/fake_helper { HelperLog, Helpers }
import ../harness/fake_servers { ArtServer }
import ../harness/output { lines_of, wait_for_line }
import ../harness/viewer { numbered_row }
import ../main { run_worker, slow_helper, start_worker, tiny, with_tool }

with Peers = ArtServer {}, Helpers = HelperLog {}

test "a download that takes too long fails" with scenarios {
  with_tool(() => {
    result = run_worker("{tiny} --timeout 1s", "row 0 slow\n")
    expect result.exit_code == 0
      and result.stdout.contains(" downloads=1 canceled=0 spared=0 failed=1 ")
    expect result.stderr.lines().size == 1
  })
}

test "a file that's over its share of the budget fails" with scenarios {
  with_tool(() => {
    result = run_worker("{tiny} --max-file 5", "row 0 alien brazil\n")
    expect lines_of(result.stdout, "paint") == ["paint 0 0 alien small", "paint 0 0 alien sharp"]
    expect result.exit_code == 0 and result.stderr.contains("no small picture for brazil")
  })
}

test "a decoding that takes too long fails, and isn't taken for a cancel" with scenarios {
  with_tool(() => {
    result = run_worker("{tiny} --timeout 1s", "row 0 alien\n", slow_helper(2s))
    expect result.stdout.contains(" downloads=1 canceled=0 spared=0 failed=1 ")
    expect result.exit_code == 0 and result.stderr.contains("the decoder didn't answer in time")
  })
}

test "a tile gets its picture once the server is back" with scenarios {
  with_tool(() => {
    worker = start_worker(tiny)
    set_peer("art", :status(503))
    worker.type_text("row 0 alien\n")
    wait(2500ms)
    worker.type_text("report\n")
    set_peer("art", :ok)
    wait_for_line(worker, "paint 0 0 alien sharp")
    expect worker.stdout().starts_with("report shown=1 late=1 blank_ms=2")
    expect worker.stdout().contains(" downloads=2 canceled=0 spared=0 failed=2 ")
  })
}

// Each of the eight is due again, even after the longest delay, before the others have timed out.
test "pictures that keep timing out don't keep a later tile blank" with scenarios {
  with_tool(() => {
    worker = start_worker("{tiny} --columns 9 --downloads 1")
    worker.type_text(numbered_row(0, "hung", 9).replace("hung-8", "alien"))
    wait(8 * 10s)
    wait_for_line(worker, "paint 0 8 alien small")
  })
}

test "whatever the server does, a tile only gets its own title's pixels" with scenarios {
  with_tool(() => {
    _ = peer_address("art")  // This makes the fake server.
    set_peer("art", :flaky(30))
    input = "row 0 a b c\nrow 1 c a\nright\nrow 0 c b a\n"
    result = simulate(only: [], () => run_worker("{tiny} --columns 2", input))
    expect result.exit_code == 0

    loads = [
      "load a small 1 1 YWFhYQ==",
      "load b small 1 1 YmJiYg==",
      "load c small 1 1 Y2NjYw==",
      "load a sharp 2 1 YWFhYWFhYWE=",
      "load b sharp 2 1 YmJiYmJiYmI=",
      "load c sharp 2 1 Y2NjY2NjY2M=",
    ]
    expect lines_of(result.stdout, "load").all(line => loads.has(line))
    tiles = ["paint 0 1 b", "paint 0 2 a", "paint 1 0 c", "paint 1 1 a"]
    expect lines_of(result.stdout, "paint").all(line => tiles.has(line.cut_last(' ').0))
  })
}
