// Cuts a segment short without changing any pitch that it draws.
//
// A guide's pitch may already be a full tolerance from the teacher's, in either direction, and the
// track is gone. So a piece keeps more frames than were asked for, sooner than move by a cent.

import ./candidates { max_piece_frames }
import ./division
import ./format { Step }
import ./segment { FrameMicros, Glide, Segment, Shape, Waver }
import ./timing { Span }

// Returns segments that the format can store, and that have at least the wanted frames.
pub fn trimmed(
  segment: Segment,
  wanted: Span,
  frame_micros: FrameMicros,
  step: Step,
) -> List<Segment> {
  require segment.start <= wanted.start, wanted.end <= segment.end

  single = shortened(segment, wanted, frame_micros, step)
  has_extra = single.start < wanted.start or single.end > wanted.end
  if has_extra and step == 1 and wanted.end - wanted.start <= max_piece_frames {
    divided(segment, wanted, frame_micros)
  } else {
    [single]
  }
}

// Returns pieces that draw just these frames, in steps of one cent.
fn divided(piece: Segment, frames: Span, frame_micros: FrameMicros) -> List<Segment> {
  require piece.start <= frames.start, frames.end <= piece.end

  pitches =
    List.filled_by(frames.end - frames.start, t => piece.pitch_at(frames.start + t, frame_micros))
  division.divide(pitches, frame_micros, tolerance: 0).map(segment => segment.shifted(frames.start))
}

// Returns the shortest single segment that has the wanted frames, and that the format can store.
fn shortened(segment: Segment, wanted: Span, frame_micros: FrameMicros, step: Step) -> Segment {
  require segment.start <= wanted.start, wanted.end <= segment.end

  longest = clipped(segment, wanted)

  // A few bytes can describe a piece of billions of frames, which would take too long to compare.
  for length in wanted.end - wanted.start..min(longest.end - longest.start, max_piece_frames + 1) {
    for start in max(longest.start, wanted.end - length)..=min(wanted.start, longest.end - length) {
      frames = Span { start, end: start + length }
      if redrawn(segment, frames, frame_micros, step) is some(piece) { return piece }
    }
  }

  longest
}

// Drops the unwanted frames that can go with no change to the segment's shape.
fn clipped(segment: Segment, wanted: Span) -> Segment {
  match segment.shape {
    :breath | :gap | :hold(_) => Segment { ..segment, start: wanted.start, end: wanted.end }
    :waver(_) => Segment { ..segment, end: wanted.end }
    :glide(_) => segment
  }
}

// Returns a piece that draws just these frames of another, if the format has one.
fn redrawn(piece: Segment, frames: Span, frame_micros: FrameMicros, step: Step) -> Segment? {
  (start, end) = (frames.start, frames.end)
  if piece.shape is :waver(waver) {
    for phase in 0..8 {
      rephased = Segment { start, end, shape: :waver(Waver { ..waver, phase }) }
      if agrees_with(rephased, piece, frame_micros) { return rephased }
    }
  }

  first = try piece.pitch_at(start, frame_micros)
  last = try piece.pitch_at(end - 1, frame_micros)
  if first % step != 0 or last % step != 0 { return none }

  shape: Shape = if first == last { :hold(first) } else { :glide(Glide { first, last }) }
  line = Segment { start, end, shape }
  if agrees_with(line, piece, frame_micros) { line } else { none }
}

// Whether each frame of `inner` is in `outer`, and has the same pitch there.
fn agrees_with(inner: Segment, outer: Segment, frame_micros: FrameMicros) -> Bool {
  outer.start <= inner.start and inner.end <= outer.end and every frame in inner.start..inner.end {
    inner.pitch_at(frame, frame_micros) == outer.pitch_at(frame, frame_micros)
  }
}
