import ./helpers { at, sharp, small }

fn bytes(text: Str) -> Buffer { Frozen.of(copy text.bytes) }

fn started(lanes: Size, pictures: [Picture]) -> Transfers {
  var transfers = Transfers.new(lanes)
  for picture in pictures {
    if transfers.can_start(picture) { transfers.start(picture, at(0ms)) }
  }

  transfers
}

test "a picture gets one lane, and sharp pictures get half of them" {
  asked = [sharp("a"), sharp("a"), sharp("b"), sharp("c"), small("d"), small("e"), small("f")]
  expect started(4, asked).active.keys() == [sharp("a"), sharp("b"), small("d"), small("e")]
  expect started(1, asked).active.keys() == [sharp("a")]
}

test "a canceled download keeps its lane until it has ended" {
  var transfers = started(1, [small("a")])
  transfers.cancel([small("a")])
  expect not transfers.can_start(small("a")) and not transfers.can_start(small("b"))
  expect transfers.end(small("a"), at(30ms)) == 30ms
  expect transfers.can_start(small("a"))
}

test "the helper gets one file at a time, and the most wanted first" {
  var transfers = started(4, [small("gone"), sharp("a"), small("b")])
  wanted = [small("b"), sharp("a")]
  expect transfers.start_decoding(wanted) is none
  for picture in transfers.active.keys() {
    transfers.note_downloaded(picture, bytes(picture.card.title))
  }

  for picture in [small("b"), sharp("a"), small("gone")] {
    expect transfers.start_decoding(wanted) == Encoded { picture, file: bytes(picture.card.title) }
    expect transfers.start_decoding(wanted) is none and transfers.decoded() is none
    transfers.note_decoded(picture, bytes("pixels"))
    expect transfers.start_decoding(wanted) is none
    expect transfers.decoded() == Loaded { picture, pixels: bytes("pixels") }
    _ = transfers.end(picture, at(1ms))
  }
}
