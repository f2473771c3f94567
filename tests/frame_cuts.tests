import melody { Breathing, Part, Pitch, Track, View }
import random
import ./samples { early_mark_guide, four_notes_guide, from_hex }

// A tracker that takes a frame after every `samples`, of `rate` in a second.
data Tracker { samples: Int, rate: Int }

// Cuts a guide at times in the recording, as an app that knows its tracker's true step would.
fn Tracker.cut(self, guide: [u8], start_ms: Int, end_ms: Int) -> Part {
  start = start_ms * @rate / (1000 * @samples)
  end = (end_ms * @rate).ceil_div(1000 * @samples)
  melody.cut_frames(guide, start, end)
}

// Its frames of 5,333.3 microseconds are given as 5,333. A phrase begins an hour in, at 675,000.
fn hour_long_guide() -> List<u8> { from_hex("01d357900a58a0a002936e00000a4cbf40fbe0") }

test "a phrase that's an hour in is cut with its start and its mark" {
  part = Tracker { samples: 256, rate: 48_000 }.cut(hour_long_guide(), 3_600_000, 3_604_000)
  expect part == Part { guide: from_hex("01d3579aeeb0040bd6"), start: 675_000, end: 675_750 }

  outline = melody.decode(part.guide)
  expect outline.segments.map(segment => segment.shape) == [:hold(5695)] and outline.marks == [0]
}

test "a cut by time goes by the frame time that the guide has" {
  part = melody.cut(hour_long_guide(), 3_600_000, 3_604_000)
  expect (part.start, part.end - 1) == (675_042, 675_792)
}

test "a part has just the frames that overlap its time in the recording, with any tracker" (
  seed: u32,
) {
  var rng = random.new(seed)
  samples = rng.between(64, 1024)
  rate = [8000, 16_000, 22_050, 44_100, 48_000][rng.below(5)]
  frame_micros = (samples * 1_000_000 + rate / 2) / rate

  // An edge in a breath doesn't move.
  pitches = List<Pitch?>.filled(20_000, none)
  guide = melody.encode(Track { frame_micros, pitches }, 25)
  half_ms = 10_000 * samples * 1000 / rate
  start_ms = rng.below(half_ms)
  end_ms = start_ms + rng.between(1, half_ms)
  part = Tracker { samples, rate }.cut(guide, start_ms, end_ms)

  // These are in thousandths of a sample.
  (start, end, step) = (start_ms * rate, end_ms * rate, samples * 1000)
  expect part.start * step <= start < (part.start + 1) * step
  expect (part.end - 1) * step < end <= part.end * step
}

test "the end frame isn't included, and one beyond the passage is the passage's end" {
  expect melody.cut_frames(four_notes_guide(), 120, each(200, 9999, Int.max_value()))
    == Part { guide: from_hex("02471082142c012f002bc8fab80642"), start: 120, end: 200 }
}

test "a start frame inside a gap takes in the gap and one voiced frame" {
  expect melody.cut_frames(four_notes_guide(), 50, 70)
    == Part { guide: from_hex("0247108206a31115600c8c"), start: 44, end: 70 }
}

test "all of the frames are the guide's own bytes" {
  expect melody.cut_frames(four_notes_guide(), 0, 200)
    == Part { guide: four_notes_guide(), start: 0, end: 200 }
}

test "frames are refused for the first reason that applies, as times are" {
  expect melody.cut_frames(four_notes_guide()[..23], -1, 50) fails :truncated
  expect melody.cut_frames(
    four_notes_guide(),
    each(-1, Int.min_value()),
    each(50, -5),
  ) fails :negative_start
  expect melody.cut_frames(four_notes_guide(), each(30, 70, 250), 30) fails :start_not_before_end
  expect melody.cut_frames(four_notes_guide(), 200, 250) fails :start_outside

  empty = melody.encode(Track { frame_micros: 10_000, pitches: [] }, 0)
  expect melody.cut_frames(empty, 0, 1) fails :start_outside
}

test "a part can be cut again, and gives the bytes that the whole guide would" {
  part = melody.cut_frames(four_notes_guide(), 30, 170)
  expect (part.start, part.end - 1) == (30, 184)

  guide = from_hex("0247108215ad31888a5e01910814401f4c")
  expect melody.cut_frames(part.guide, 20, 100) == Part { guide, start: 14, end: 100 }
  expect melody.cut_frames(four_notes_guide(), 50, 130) == Part { guide, start: 44, end: 130 }
}

test "a part that begins at a phrase's first frame leaves out an early mark" {
  part = melody.cut_frames(early_mark_guide(), 150, 250)
  expect part.guide == from_hex("014710e61922358640") and melody.decode(part.guide).marks == []
}

test "a part that begins in the breath keeps an early mark, and its stretch shows it" {
  part = melody.cut_frames(early_mark_guide(), 140, 250)
  expect part.guide == from_hex("014710e61bac24451ac320")

  outline = melody.decode(part.guide)
  stretches = outline.stretches()
  expect outline.marks == [9]
  expect stretches.map(stretch => (stretch.start, stretch.end - 1)) == [(10, 109)]
  expect View.of_stretch(stretches[0], 100, 201).draw(outline).marks == [0]
}
