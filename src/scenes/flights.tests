// A viewer holds a button, and flies along a row.
import server/scenarios { HostProcess, Peers, wait }
import ../harness/fake_helper { HelperLog, Helpers }
import ../harness/fake_servers { ArtServer }
import ../harness/output { lines_of }
import ../harness/viewer { grid, hold, numbered_row, row_line }
import ../main { start_worker, tiny, with_tool }

with Peers = ArtServer {}, Helpers = HelperLog {}

// The small paints that fill the two rows below this one, in reading order.
fn paints_below(row: Int) -> List<Text> {
  [row + 1, row + 2].flat_map(below => {
    List.filled_by(6, column => "paint {below} {column} t{below}-{column} small")
  })
}

fn painted_below(worker: HostProcess, row: Int) -> List<Text> {
  lines_of(worker.stdout(), "paint").filter(line => {
    line.starts_with("paint {row + 1} ") or line.starts_with("paint {row + 2} ")
  })
}

test "a viewer who flies past 300 titles sees no blank tile after the first screen" with scenarios {
  with_tool(() => {
    worker = start_worker("{tiny} --rows 1")
    worker.type_text(numbered_row(0, "t", 400))
    wait(2s)
    for _ in 0..300 {
      worker.type_text("right\n")
      wait(50ms)
    }

    worker.close_input()
    expect worker.wait_for_exit(5s) == 0
    expect worker.stdout().contains("report shown=306 late=6 ")
  })
}

test "README.md's flight has only the first screen's tiles late" with scenarios {
  with_tool(() => {
    worker = start_worker(tiny)
    for row in 0..5 {
      titles = List.filled_by(400, column => "title-{row * 100 + column}")
      worker.type_text(row_line(row, titles))
    }

    wait(1s)
    hold(worker, "right", 15s)
    worker.close_input()
    expect worker.wait_for_exit(5s) == 0
    expect worker.stdout().contains("report shown=318 late=18 ")
  })
}

test "the rows that stand still are painted while the first one flies by" with scenarios {
  (delay_ms, limit) = each((300, 1500ms), (150, 900ms))
  with_tool(() => {
    Peers.delay_ms = delay_ms
    worker = start_worker(tiny)
    worker.type_text(grid(10, 300).join(""))
    hold(worker, "right", limit)
    expect painted_below(worker, 0).sorted() == paints_below(0)
  })
}

test "the rows that stand still are painted in a flight that follows a jump" with scenarios {
  (column, button) = each((0, "right"), (200, "left"))
  with_tool(() => {
    Peers.delay_ms = 200
    worker = start_worker(tiny)
    worker.type_text(grid(10, 300).join(""))
    wait(5s)
    worker.type_text("focus 5 {column}\n")
    wait(50ms)
    hold(worker, button, 1250ms)
    expect painted_below(worker, 5).sorted() == paints_below(5)
  })
}

test "with one download, the rows that stand still are painted in reading order" with scenarios {
  with_tool(() => {
    worker = start_worker("{tiny} --downloads 1")
    worker.type_text(grid(10, 300).join(""))
    hold(worker, "right", 1800ms)
    expect painted_below(worker, 0) == paints_below(0)
  })
}

test "a missing picture holds up neither the rows that stand still nor the flight" with scenarios {
  with_tool(() => {
    Peers.delay_ms = 300
    worker = start_worker(tiny)
    worker.type_text(grid(10, 300).join("").replace(" t1-0 ", " missing "))
    hold(worker, "right", 1500ms)
    expect painted_below(worker, 0).sorted() == paints_below(0)[1..]

    painted_so_far = lines_of(worker.stdout(), "paint 0 ").size
    hold(worker, "right", 3500ms)
    expect lines_of(worker.stdout(), "paint 0 ").size > painted_so_far
  })
}

// The first screen's 18 tiles are always late. At 200 ms, it takes all four downloads to keep up
// with the presses. At 300 ms they can't, and the limit is what was measured with all four at work.
test "once the screen is filled, the rows that stand still cost a flight nothing" with scenarios {
  (delay_ms, most_late) = each((200, 18), (300, 49))
  with_tool(() => {
    Peers.delay_ms = delay_ms
    worker = start_worker(tiny)
    worker.type_text(grid(10, 300).join(""))
    wait(5s)
    hold(worker, "right", 5s)
    worker.close_input()
    expect worker.wait_for_exit(5s) == 0

    (_, some(counts)) = worker.stdout().cut_text("report shown=118 late=") else panic("no report")
    late = counts.cut(' ').0.to_int() else panic("a count is a number")
    expect late <= most_late
  })
}
