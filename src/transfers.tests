import ./helpers { at, sharp, sharp_file, small, small_file }

fn bytes(text: Str) -> Buffer { Frozen.of(copy text.bytes) }

fn started(lanes: Size, pictures: [Picture]) -> Transfers {
  var transfers = Transfers.new(lanes)
  for picture in pictures {
    if transfers.can_start(picture) { transfers.start(picture, at(0ms)) }
  }

  transfers
}

test "a picture gets one lane, and sharp pictures get half of them" {
  asked = [sharp("a"), sharp("a"), sharp("b"), sharp("c"), small("d"), small("e"), small("f")]
  expect started(4, asked).active.keys()
    == [sharp_file("a"), sharp_file("b"), small_file("d"), small_file("e")]
  expect started(1, asked).active.keys() == [sharp_file("a")]
}

test "a canceled download keeps its lane until it has ended" {
  var transfers = started(1, [small("a")])
  transfers.cancel([small_file("a")])
  expect not transfers.can_start(small("a")) and not transfers.can_start(small("b"))
  transfers.end(small_file("a"))
  expect transfers.can_start(small("a"))
}

test "the helper gets one file at a time, and the most wanted first" {
  var transfers = started(4, [small("gone"), sharp("a"), small("b")])
  wanted = [small("b"), sharp("a")]
  expect transfers.start_decoding(wanted, Retries.new(), at(0ms)) is none
  for file in transfers.active.keys() { transfers.note_downloaded(file, bytes(file.title)) }

  for picture in [small("b"), sharp("a"), small("gone")] {
    expect transfers.start_decoding(wanted, Retries.new(), at(0ms))
      == Encoded { picture, contents: bytes(picture.card.title) }
    expect transfers.start_decoding(wanted, Retries.new(), at(0ms)) is none
      and transfers.returned() is none
    transfers.note_returned(picture.file(), :decoded(bytes("pixels")))
    expect transfers.start_decoding(wanted, Retries.new(), at(0ms)) is none
    expect transfers.returned()?.picture == picture
    expect transfers.returned()?.stage
      == :returned(bytes(picture.card.title), :decoded(bytes("pixels")))
    transfers.end(picture.file())
  }
}
