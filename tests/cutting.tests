// Cutting a part out of a guide. tests/cutting_model.tests also compares both cuts with a model.

import codec
import melody { Breathing, Glide, Part, Pitch, Range, Shape, Stretch, Track, View, Waver }
import random
import ./helpers { from_hex }
import ./samples { early_mark_guide, four_notes, four_notes_guide }

// A guide at a tolerance of 25 cents, with marks at 0, 80 and 260:
//   frames   0 to  49  a hold at 5695
//           50 to  79  a breath
//           80 to 120  a glide from 5780 to 6120
//          121 to 126  a gap
//          127 to 226  a waver of 5 Hz, 102 cents to each side of 6120
//          227 to 259  a breath
//          260 to 299  a hold at 5695
fn every_shape_guide() -> List<u8> { from_hex("024710e64b3c02a1b44e612c602cbcdc6ba300509782e4") }

// The first and the last of the whole guide's frames that a part has.
fn frames(part: Part) -> (Int, Int) { (part.start, part.end - 1) }

// Each segment's shape, with its first and its last frame.
fn shapes(part: Part) -> List<(Shape, Int, Int)> {
  melody.decode(part.guide).segments
    .map(segment => (segment.shape, Int(segment.start), segment.end - 1))
}

// ## By time

test "a part is a guide of its own, counted from 0" {
  part = melody.cut(four_notes_guide(), 1200, each(2000, 9999))
  expect frames(part) == (120, 199)
  expect shapes(part) == [(:hold(6400), 0, 39), (:gap, 40, 63), (:hold(6200), 64, 79)]
  expect melody.decode(part.guide).marks == [0]
  expect codec.hex(part.guide) == "02471082142c012f002bc8fab80642"
}

test "a part has the frames that overlap its time, even inside a hold" {
  part = melody.cut(four_notes_guide(), 205, 701)
  expect frames(part) == (20, 70)
  expect shapes(part) == [(:hold(5700), 0, 24), (:gap, 25, 34), (:hold(5900), 35, 50)]
  expect melody.decode(part.guide).marks == []
}

test "a part keeps a mark at its very end, and is of version 1 if it has no gap" {
  part = melody.cut(four_notes_guide(), 800, 1200)
  expect frames(part) == (80, 119)
  expect shapes(part) == [(:hold(5900), 0, 14), (:breath, 15, 39)]
  expect melody.decode(part.guide).marks == [40]
  expect codec.hex(part.guide) == "014710820a2ca15803221000"
}

test "a part may be just some of a breath" {
  part = melody.cut(four_notes_guide(), 1000, 1100)
  outline = melody.decode(part.guide)
  expect shapes(part) == [(:breath, 0, 9)] and outline.marks == [] and outline.stretches() == []
}

test "the whole passage is the guide's own bytes" {
  expect melody.cut(four_notes_guide(), 0, each(1991, 2000, Int.max_value()))
    == Part { guide: four_notes_guide(), start: 0, end: 200 }
  expect melody.cut(every_shape_guide(), 0, 3000)
    == Part { guide: every_shape_guide(), start: 0, end: 300 }
}

test "a start that's negative, not before the end or outside the passage is refused" {
  expect melody.cut(four_notes_guide(), -1, 500) fails :negative_start
  expect melody.cut(four_notes_guide(), each(300, 700), 300) fails :start_not_before_end
  expect melody.cut(four_notes_guide(), 2000, 2500) fails :start_outside

  empty = melody.encode(Track { frame_micros: 10_000, pitches: [] }, 0)
  expect melody.cut(empty, 0, 10) fails :start_outside
}

test "a damaged guide is refused, whatever the times" {
  expect melody.cut(four_notes_guide()[..23], each(-1, 0), 2000) fails :truncated
}

test "a frame needn't last a whole number of milliseconds" {
  guide = melody.encode(Track { frame_micros: 11_610, pitches: List<Pitch?>.filled(100, 5700) }, 0)
  part = melody.cut(guide, 100, 500)
  expect frames(part) == (8, 43) and shapes(part) == [(:hold(5700), 0, 35)]
  expect melody.decode(part.guide).frame_micros == 11_610
  expect frames(melody.cut(guide, 1160, 2000)) == (99, 99)
  expect melody.cut(guide, 1161, 2000) fails :start_outside
}

test "a part keeps the tolerance, and whole glides and wavers" {
  part = melody.cut(every_shape_guide(), 700, 2400)
  expect frames(part) == (70, 239)
  expect shapes(part) == [
    (:breath, 0, 9),
    (:glide(Glide { first: 5780, last: 6120 }), 10, 50),
    (:gap, 51, 56),
    (:waver(Waver { center: 6120, depth: 102, rate: 20, phase: 0 }), 57, 156),
    (:breath, 157, 169),
  ]

  outline = melody.decode(part.guide)
  expect outline.tolerance == 25 and outline.marks == [10]
  expect outline.stretches()
    == [Stretch { start: 10, end: 157, range: Range { low: 5780, high: 6222 } }]
}

// ## How an edge moves

test "a time inside a gap takes in the gap and one voiced frame, and shows no breath" {
  part = melody.cut(four_notes_guide(), each(450, 500, 540), each(541, 550))
  expect frames(part) == (44, 55)
  expect shapes(part) == [(:hold(5700), 0, 0), (:gap, 1, 10), (:hold(5900), 11, 11)]
}

test "a time that only touches a gap leaves it out" {
  expect frames(melody.cut(four_notes_guide(), 550, 1600)) == (55, 159)
}

test "a part keeps repeated marks, and those on the frames that it grew by" {
  track = Track { ..four_notes(), marks: [43, 44, 50, 50, 56, 57] }
  part = melody.cut(melody.encode(track, 0, Breathing { shortest_ms: 250 }), 500, 510)
  expect melody.decode(part.guide).marks == [0, 6, 6, 12]
}

test "a glide that would have to be rounded is kept whole" {
  part = melody.cut(every_shape_guide(), 810, 1200)
  expect frames(part) == (80, 120)
  expect shapes(part) == [(:glide(Glide { first: 5780, last: 6120 }), 0, 40)]
}

test "a waver keeps its start if its phase would have to be rounded, but can end anywhere" {
  part = melody.cut(every_shape_guide(), 1280, 1500)
  expect frames(part) == (127, 149)
  expect shapes(part) == [(:waver(Waver { center: 6120, depth: 102, rate: 20, phase: 0 }), 0, 22)]
}

test "a glide is cut at the nearest frames that are on whole steps" {
  part = melody.cut(every_shape_guide(), each(900, 910), each(1000, 1010))
  expect frames(part) == (90, 100)
  expect shapes(part) == [(:glide(Glide { first: 5865, last: 5950 }), 0, 10)]
}

test "a waver begins at the nearest frame that has a phase of its own" {
  part = melody.cut(every_shape_guide(), each(1520, 1530, 1560), 2000)
  expect frames(part) == (152, 199)
  expect shapes(part) == [(:waver(Waver { center: 6120, depth: 102, rate: 20, phase: 2 }), 0, 47)]
}

test "one frame of a glide is a hold" {
  part = melody.cut(every_shape_guide(), 1230, 1240)
  expect frames(part) == (120, 127) and shapes(part)[..2] == [(:hold(6120), 0, 0), (:gap, 1, 6)]
}

test "a part is within the tolerance of a teacher who was at the very edge of it" {
  drawn = melody.decode(every_shape_guide())
  pitches = List<Pitch?>.filled_by(300, frame => (try drawn.pitch_at(frame)) + [25, -25][frame % 2])
  guide = melody.encode(Track { frame_micros: 10_000, pitches }, 25, Breathing { shortest_ms: 250 })
  expect melody.decode(guide).segments.has(drawn.segments[2])

  for start in 0..300 {
    part = melody.cut(guide, 10 * start, 10 * start + 175)
    outline = melody.decode(part.guide)
    for frame, pitch in pitches[part.start..part.end] {
      sung = pitch else continue
      expect outline.pitch_at(frame) is some(shown) and (shown - sung).abs() <= 25
    }
  }
}

test "at a tolerance of 0 or 1, a glide can be cut at any frame" {
  pitches = List<Pitch?>.filled_by(41, frame => 5700 + (277 * frame + 20) / 40)
  guide = melody.encode(Track { frame_micros: 10_000, pitches }, each(0, 1))
  whole = melody.decode(guide)
  expect whole.segments.size == 1

  for start in 0..20 {
    part = melody.cut(guide, 10 * start, 10 * start + 220)
    outline = melody.decode(part.guide)
    expect frames(part) == (start, start + 21)
    expect every frame in 0..22 { outline.pitch_at(frame) == whole.pitch_at(start + frame) }
  }
}

// ## By frames

test "the end frame isn't included, and one beyond the passage is the passage's end" {
  expect melody.cut_frames(four_notes_guide(), 120, each(200, 9999, Int.max_value()))
    == Part { guide: from_hex("02471082142c012f002bc8fab80642"), start: 120, end: 200 }
}

test "a start frame inside a gap takes in the gap and one voiced frame" {
  expect melody.cut_frames(four_notes_guide(), 50, 70)
    == Part { guide: from_hex("0247108206a31115600c8c"), start: 44, end: 70 }
}

test "all of the frames are the guide's own bytes" {
  expect melody.cut_frames(four_notes_guide(), 0, 200)
    == Part { guide: four_notes_guide(), start: 0, end: 200 }
}

test "frames are refused for the first reason that applies, as times are" {
  expect melody.cut_frames(four_notes_guide()[..23], -1, 50) fails :truncated
  expect melody.cut_frames(
    four_notes_guide(),
    each(-1, Int.min_value()),
    each(50, -5),
  ) fails :negative_start
  expect melody.cut_frames(four_notes_guide(), each(30, 70, 250), 30) fails :start_not_before_end
  expect melody.cut_frames(four_notes_guide(), 200, 250) fails :start_outside

  empty = melody.encode(Track { frame_micros: 10_000, pitches: [] }, 0)
  expect melody.cut_frames(empty, 0, 1) fails :start_outside
}

test "a part can be cut again, and gives the bytes that the whole guide would" {
  part = melody.cut_frames(four_notes_guide(), 30, 170)
  expect frames(part) == (30, 184)

  guide = from_hex("0247108215ad31888a5e01910814401f4c")
  expect melody.cut_frames(part.guide, 20, 100) == Part { guide, start: 14, end: 100 }
  expect melody.cut_frames(four_notes_guide(), 50, 130) == Part { guide, start: 44, end: 130 }
}

test "a part that begins at a phrase's first frame leaves out an early mark" {
  part = melody.cut_frames(early_mark_guide(), 150, 250)
  expect part.guide == from_hex("014710e61922358640") and melody.decode(part.guide).marks == []
}

test "a part that begins in the breath keeps an early mark, and its stretch shows it" {
  part = melody.cut_frames(early_mark_guide(), 140, 250)
  expect part.guide == from_hex("014710e61bac24451ac320")

  outline = melody.decode(part.guide)
  stretches = outline.stretches()
  expect outline.marks == [9]
  expect stretches.map(stretch => (stretch.start, stretch.end - 1)) == [(10, 109)]
  expect View.of_stretch(stretches[0], 100, 201).draw(outline).marks == [0]
}

// ## When times drift

// A tracker that takes a frame after every `samples`, of `rate` in a second.
data Tracker { samples: Int, rate: Int }

// Cuts a guide at times in the recording, as an app that knows its tracker's true step would.
fn Tracker.cut(self, guide: [u8], start_ms: Int, end_ms: Int) -> Part {
  start = start_ms * @rate / (1000 * @samples)
  end = (end_ms * @rate).ceil_div(1000 * @samples)
  melody.cut_frames(guide, start, end)
}

// Its frames of 5,333.3 microseconds are given as 5,333. A phrase begins an hour in, at 675,000.
fn hour_long_guide() -> List<u8> { from_hex("01d357900a58a0a002936e00000a4cbf40fbe0") }

test "a phrase that's an hour in is cut with its start and its mark" {
  part = Tracker { samples: 256, rate: 48_000 }.cut(hour_long_guide(), 3_600_000, 3_604_000)
  expect part == Part { guide: from_hex("01d3579aeeb0040bd6"), start: 675_000, end: 675_750 }

  outline = melody.decode(part.guide)
  expect outline.segments.map(segment => segment.shape) == [:hold(5695)] and outline.marks == [0]
}

test "a cut by time goes by the frame time that the guide has" {
  part = melody.cut(hour_long_guide(), 3_600_000, 3_604_000)
  expect frames(part) == (675_042, 675_792)
}

test "a part has just the frames that overlap its time in the recording, with any tracker" (
  seed: u32,
) {
  var rng = random.new(seed)
  samples = rng.between(64, 1024)
  rate = [8000, 16_000, 22_050, 44_100, 48_000][rng.below(5)]
  frame_micros = (samples * 1_000_000 + rate / 2) / rate

  // An edge in a breath doesn't move.
  pitches = List<Pitch?>.filled(20_000, none)
  guide = melody.encode(Track { frame_micros, pitches }, 25)
  half_ms = 10_000 * samples * 1000 / rate
  start_ms = rng.below(half_ms)
  end_ms = start_ms + rng.between(1, half_ms)
  part = Tracker { samples, rate }.cut(guide, start_ms, end_ms)

  // These are in thousandths of a sample.
  (start, end, step) = (start_ms * rate, end_ms * rate, samples * 1000)
  expect part.start * step <= start < (part.start + 1) * step
  expect (part.end - 1) * step < end <= part.end * step
}
