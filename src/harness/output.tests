// Reads what the worker has written.
import server/scenarios { HostProcess, becomes_true }

pub const empty_report = "report shown=0 late=0 blank_ms=0 longest_blank_ms=0 "
  + "downloads=0 canceled=0 spared=0 failed=0 picture_bytes=0\n"

pub fn lines_of(output: Str, word: Str) -> List<Text> {
  output.lines().filter(line => line.starts_with(word)).map(line => copy line)
}

// Returns the lines without the loads' pixels, which can take megabytes.
pub fn commands(worker: HostProcess) -> List<Text> {
  worker.stdout().lines().map(line => {
    if line.starts_with("load ") { copy line.cut_last(' ').0 } else { copy line }
  })
}

pub fn last_report(worker: HostProcess) -> Text {
  lines_of(worker.stdout(), "report").last() else panic("there's a report at the end")
}

pub fn count_in(report: Str, name: Str) -> Int {
  (_, some(rest)) = report.cut_text(" {name}=") else panic("a report has every count")
  rest.cut(' ').0.to_int() else panic("a count is a number")
}

pub fn check_picture_bytes(output: Str) {
  var bytes = 0
  for line in output.lines() {
    match line.words().list() {
      ["load", _, quality, ..] => bytes += if quality == "small" { 4 } else { 8 }
      ["free", _, quality] => bytes -= if quality == "small" { 4 } else { 8 }
      ["report", ..] => expect count_in(line, "picture_bytes") == bytes
      else => {}
    }
  }
}

pub fn wait_for_line(worker: HostProcess, line: Str) {
  expect becomes_true(1s, () => worker.stdout().lines().has(line))
}
