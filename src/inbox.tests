import ./helpers { at, small_file }

fn progress_of(title: Str, received: u32) -> Message {
  :news(small_file(title), :progress(Progress { received }))
}

test "only a download's latest progress is kept, and it comes before the download's end" {
  line = Message.line([], at(0s))
  end = Message.news(small_file("a"), :failed)
  var backlog = Backlog.new()
  for message in [progress_of("a", 1), line, progress_of("a", 2), end, progress_of("b", 1)] {
    backlog.add(message)
  }

  expect backlog.take_all() == [progress_of("a", 2), progress_of("b", 1), line, end]
  expect backlog.is_empty()
}

test "there's room for 20,000 lines, or for 4 MiB of them" {
  (bytes, most) = each((0, 20_000), (5, 20_000), (1 << 20, 4), (5 << 20, 1))
  var backlog = Backlog.new()
  while backlog.has_room_for_line() { backlog.add(:line(List.filled(bytes, u8(0)), at(0s))) }
  expect backlog.take_all().size == most and backlog.has_room_for_line()
}
