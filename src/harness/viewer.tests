// Sends the worker rows, presses and random lines.
import random
import server/scenarios { HostProcess, becomes_true, wait }
import ./output { commands, count_in, last_report }

// `shape` is a declared shape's name, or nothing for a plain row.
pub fn row_line(row: Int, titles: [Text], shape: Str = "") -> Text {
  suffix = if shape.is_empty() { "" } else { ":{shape}" }
  "row {row}{suffix} {titles.join(" ")}\n"
}

// The titles are NAME-0, NAME-1 and so on.
pub fn numbered_row(row: Int, name: Str, count: Size, shape: Str = "") -> Text {
  row_line(row, List.filled_by(count, column => "{name}-{column}"), shape)
}

// Returns a line for each row. Each title is named after its tile, as tROW-COLUMN.
pub fn grid(rows: Size, columns: Size) -> List<Text> {
  List.filled_by(rows, row => numbered_row(row, "t{row}", columns))
}

// Presses a button again and again, beginning now.
pub fn hold(worker: HostProcess, button: Str, time: Duration, repeat: Duration = 50ms) {
  for _ in 0..time / repeat {
    worker.type_text("{button}\n")
    wait(repeat)
  }
}

// Rule 7 only applies to a helper that has answered.
pub fn get_first_answer(worker: HostProcess) {
  worker.type_text("row 0 first\n")
  expect becomes_true(5s, () => worker.stdout().contains("paint 0 0 first sharp"))
}

// Sends the input in one write, and returns the lines that come in that time. Of a report's counts,
// only the last is kept.
pub fn answer_to(worker: HostProcess, input: Str, time: Duration = 200ms) -> List<Text> {
  earlier = commands(worker).size
  worker.type_text(input)
  wait(time)
  commands(worker)[earlier..].map(line => {
    if line.starts_with("report ") { "report {count_in(line, "picture_bytes")}" } else { line }
  })
}

// Sends the last lines, and returns the final report.
pub fn finish_with(worker: HostProcess, input: Str, time_limit: Duration = 5s) -> Text {
  worker.type_text(input)
  worker.close_input()
  expect worker.wait_for_exit(time_limit) == 0
  last_report(worker)
}

// A line that has no pause after it is in the same write as the next.
pub data TimedLine { text: Text, pause: Duration }

pub fn random_line(edit rng: random.Rng) -> TimedLine {
  text = match rng.below(8) {
    0..=1 => "report"
    2..=3 => "row {rng.below(2)} {List.filled_by(rng.below(8), _ => "t{rng.below(12)}").join(" ")}"
    4 => ["remove 0", "focus 0 4"][rng.below(2)]
    else => ["right", "left", "down", "up"][rng.below(4)]
  }

  TimedLine { text, pause: random_pause(edit rng) }
}

pub fn random_pause(edit rng: random.Rng) -> Duration {
  if rng.below(4) == 0 { 1ms * rng.below(400) } else { 0ms }
}

pub fn type_lines(worker: HostProcess, lines: [TimedLine]) {
  var write = ""
  for line in lines {
    write.add("{line.text}\n")
    if line.pause == 0ms { continue }

    worker.type_text(replace(edit write, ""))
    wait(line.pause)
  }

  worker.type_text(write)
}
