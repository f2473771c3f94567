// Compares both cuts with a slow, plain search for a part's frames, written from README.md and
// NOTES.md. It takes its curves from the model, and only the whole guide's outline from the
// package.

import melody { Breathing, Glide, Outline, Part, Pitch, Segment, Shape, Track, Waver }
import random { Rng }
import ./model { Model }

data Whole { model: Model, outline: Outline }

fn Whole.segment_at(self, frame: Int) -> Segment {
  @outline.segments.first_where(segment => frame < segment.end) else panic("it's in the passage")
}

// The start and the end of the frames that overlap a time.
fn Whole.overlapping(self, start_ms: Int, end_ms: Int) -> (Int, Int) {
  micros = @outline.frame_micros
  frames = List
    .filled_by(@outline.frame_count, frame => Int(frame))
    .filter(frame => frame * micros < end_ms * 1000 and start_ms * 1000 < (frame + 1) * micros)
  (frames[0], frames[0] + frames.size)
}

fn Whole.grown(self, wanted: (Int, Int)) -> (Int, Int) {
  var start = wanted.0, end = wanted.1
  while @segment_at(start).shape is :gap { start -= 1 }
  while @segment_at(end - 1).shape is :gap { end += 1 }
  if @model.tolerance <= 1 { return (start, end) }

  (first, last) = (@segment_at(start), @segment_at(end - 1))
  (
    @fewest_frames(first, start, min(end, first.end)).0,
    @fewest_frames(last, max(start, last.start), end).1,
  )
}

fn Whole.fewest_frames(self, segment: Segment, start: Int, end: Int) -> (Int, Int) {
  pitches = @model.curve(segment)
  for length in 1..pitches.size {
    for from in segment.start..=segment.end - length {
      if from <= start
          and end <= from + length
          and @can_draw(pitches[from - segment.start..][..length], segment.shape) {
        return (from, from + length)
      }
    }
  }

  (segment.start, segment.end)
}

// Whether a silence, a line between whole steps or this waver at some phase has these pitches.
fn Whole.can_draw(self, pitches: [Int?], original: Shape) -> Bool {
  var shapes: List<Shape> = [:breath]
  step = 2 * @model.tolerance / 3 + 1
  if pitches[0] is some(first) and pitches[pitches.size - 1] is some(last) {
    shapes.push(:glide(Glide { first: first / step * step, last: last / step * step }))
  }

  if original is :waver(waver) {
    for phase in 0..8 { shapes.push(:waver(Waver { ..waver, phase })) }
  }

  shapes.any(shape => @model.curve(Segment { start: 0, end: pitches.size, shape }) == pitches)
}

// Each frame's pitch, and whether it's in a breath.
fn Whole.frames_of(self, outline: Outline) -> List<(Int?, Bool)> {
  outline.segments.flat_map(
    segment => @model.curve(segment).map(pitch => (pitch, segment.shape is :breath))
  )
}

fn Whole.expect_shown_by(self, part: Part) {
  shown = melody.decode(part.guide)
  expect (shown.frame_micros, shown.tolerance) == (@outline.frame_micros, @outline.tolerance)
  expect @frames_of(shown) == @frames_of(@outline)[part.start..part.end]
  expect shown.marks.map(mark => mark + part.start)
    == @outline.marks.map(mark => Int(mark)).filter(mark => part.start <= mark <= part.end)
}

// Makes up a few holds, glides, wavers and silences.
fn made_up(edit rng: Rng) -> Model {
  frame_micros = [700, 10_000, 11_610, 25_000][rng.below(4)]
  var plain = Model {
    track: Track { frame_micros, pitches: [] },
    tolerance: [0, 1, 2, 10, 25, 50][rng.below(6)],
    breathing: Breathing { shortest_ms: 6 * frame_micros / 1000 },
  }

  for _ in 0..rng.between(1, 5) {
    pitch = rng.between(5000, 7000)
    depth = 12 + 5 * plain.tolerance
    shape: Shape = match rng.below(3) {
      0 => :hold(pitch)
      1 => :glide(Glide { first: pitch, last: pitch + rng.between(-400, 400) })
      else => :waver(Waver { center: pitch, depth, rate: rng.between(24, 39), phase: rng.below(8) })
    }

    curve = plain.curve(Segment { start: 0, end: rng.between(1, 45), shape })
    plain.track.pitches.append(curve.map(cents => Pitch.of(try cents)))
    plain.track.marks.push(rng.below(plain.track.pitches.size + 1))
    if rng.chance(0.6) { plain.track.pitches.grow_by(rng.between(1, 9), none) }
  }

  plain
}

test "a part has the frames that the model says, and shows just what the guide does there" {
  var exact = 0, grown = 0, in_gap = 0, in_waver = 0
  for seed in 0..200 {
    var rng = random.new(seed)
    plain = made_up(edit rng)
    guide = melody.encode(plain.track, plain.tolerance, plain.breathing)
    whole = Whole { model: plain, outline: melody.decode(guide) }
    passage_ms = (plain.track.pitches.size * plain.track.frame_micros).ceil_div(1000)
    expect melody.cut(guide, 0, passage_ms).guide == guide

    for _ in 0..10 {
      start_ms = rng.below(passage_ms)
      end_ms = start_ms + rng.between(1, passage_ms.ceil_div(2))
      part = melody.cut(guide, start_ms, end_ms)
      wanted = whole.overlapping(start_ms, end_ms)
      expected = whole.grown(wanted)
      expect (Int(part.start), Int(part.end)) == expected
      whole.expect_shown_by(part)
      expect melody.cut_frames(guide, wanted.0, wanted.1) == part

      if expected == wanted { exact += 1 } else { grown += 1 }
      if whole.segment_at(wanted.0).shape is :gap { in_gap += 1 }
      if whole.segment_at(wanted.0).shape is :waver(_) { in_waver += 1 }
    }
  }

  expect exact >= 400 and grown >= 400 and in_gap >= 20 and in_waver >= 100
}
