// The words of the refusals, which an app may show as they are.

import melody { NameProblem }
import ./helpers { from_hex }
import ./samples { four_notes_guide }

test "a misnamed frame's refusal says which frame, and why" {
  messages = NameProblem.all.map(problem => "{melody.InvalidTrack.misnamed(7, problem)}")
  expect messages == [
    "frame 7 is named as a breath or a gap, but it's voiced",
    "frame 7 is named as a breath or a gap, but it's outside the track",
    "frame 7 is in a silence that's named as both a breath and a gap",
    "frame 7 is named as a gap, but a silence at either end of the track is a breath",
  ]
}

fn decode_refusal(guide: [u8]) -> Text? {
  _ = melody.decode(guide) catch problem { return "{problem}" }
  none
}

test "a damaged guide's refusal says what's wrong with it" {
  guide = four_notes_guide()
  expect decode_refusal(from_hex("03")) == "this isn't a guide of version 1 or 2: it begins with 3"
  expect decode_refusal(from_hex("018000"))
    == "the guide has an impossible value in its first 3 bytes"
  expect decode_refusal(guide[..guide.size - 1]) == "the guide is cut short"
  expect decode_refusal(guide + [0]) == "there's more data after the end of the guide"
}

fn move_refusal(cents: Int) -> Text? {
  outline = melody.decode(four_notes_guide())
  _ = outline.transposed(cents) catch problem { return "{problem}" }
  none
}

test "a move's refusal gives the range that a melody has to stay in" {
  expect move_refusal(8001) == "the melody would go below 8.2 Hz or above 33 kHz"
  expect move_refusal(8000) is none
}

fn cut_refusal(start: Int, end: Int) -> Text? {
  _ = melody.cut_frames(four_notes_guide(), start, end) catch problem { return "{problem}" }
  none
}

test "a cut's refusal says what's wrong with its start" {
  expect cut_refusal(-1, 5) == "the start is negative"
  expect cut_refusal(5, 5) == "the start isn't before the end"
  expect cut_refusal(200, 201) == "the start is at or beyond the passage's end"
}
