// Cuts a segment short without changing any pitch that it draws.
//
// A guide's pitch may already be a full tolerance from the teacher's, in either direction, and the
// track is gone. So a piece keeps more frames than were asked for, sooner than move by a cent.

import ./candidates { max_piece_frames }
import ./division
import ./format { Step, is_storable }
import ./segment { FrameMicros, Glide, Segment, Shape, Span, Waver }

// Returns segments that the format can store, and that have at least the wanted frames.
pub fn trimmed(
  segment: Segment,
  wanted: Span,
  frame_micros: FrameMicros,
  step: Step,
) -> List<Segment> {
  require segment.start <= wanted.start, wanted.end <= segment.end
  proved require is_storable(segment.without_gap().shape, step)

  claim are_consecutive(result)
  claim every kept in result { is_cut_from(kept, segment, frame_micros, step) }
  claim is_start_in(segment, wanted.start, result[0].start, step)
  claim is_end_in(segment, wanted.end, result[result.size - 1].end, step)
  claim result.size == 1 or not segment.shape.is_silent()
  claim if wanted.start == segment.start and wanted.end == segment.end { result == [segment] }

  single = shortened(segment, wanted, frame_micros, step)
  has_extra = single.start < wanted.start or single.end > wanted.end
  if has_extra and step == 1 and wanted.end - wanted.start <= max_piece_frames {
    divided(segment, wanted, frame_micros)
  } else {
    [single]
  }
}

// Returns pieces that draw just these frames, in steps of one cent.
fn divided(piece: Segment, frames: Span, frame_micros: FrameMicros) -> List<Segment> {
  require piece.start <= frames.start, frames.end <= piece.end
  proved require not piece.shape.is_silent()

  claim are_consecutive(result),
    result[0].start == frames.start,
    result[result.size - 1].end == frames.end
  claim every kept in result { is_cut_from(kept, piece, frame_micros, 1) }

  pitches =
    List.filled_by(frames.end - frames.start, t => piece.pitch_at(frames.start + t, frame_micros))
  segments = division.divide(pitches, frame_micros, tolerance: 0)
  prove every segment in segments {
    is_cut_from(segment.shifted(frames.start), piece, frame_micros, 1)
  } by {
    prove segment.end <= pitches.size, not segment.shape.is_silent(), is_storable(segment.shape, 1)
    prove every t in segment.start..segment.end { segment.pitch_at(t, frame_micros) == pitches[t] }
    shifted_is_cut_from(segment, piece, frames.start, frame_micros)
  }

  segments.map(segment => segment.shifted(frames.start))
}

// A segment that draws a piece's pitches from `start` on is cut from it, once it's moved there.
proof fn shifted_is_cut_from(segment: Segment, piece: Segment, start: Int, micros: FrameMicros) {
  require piece.start <= start, start + segment.end <= piece.end
  require not piece.shape.is_silent(), not segment.shape.is_silent(), is_storable(segment.shape, 1)
  require every t in segment.start..segment.end {
    segment.pitch_at(t, micros) == piece.pitch_at(start + t, micros)
  }

  spec kept = segment.shifted(start)

  claim is_cut_from(kept, piece, micros, 1)
}

// Returns the shortest single segment that has the wanted frames, and that the format can store.
fn shortened(segment: Segment, wanted: Span, frame_micros: FrameMicros, step: Step) -> Segment {
  require segment.start <= wanted.start, wanted.end <= segment.end
  proved require is_storable(segment.without_gap().shape, step)

  claim is_cut_from(result, segment, frame_micros, step)
  claim result.start <= wanted.start, result.end >= wanted.end
  claim result.start == wanted.start or segment.shape is :glide(_) | :waver(_)
  claim result.end == wanted.end or segment.shape is :glide(_)
  claim if wanted.start == segment.start and wanted.end == segment.end { result == segment }

  longest = clipped(segment, wanted)

  // A few bytes can describe a piece of billions of frames, which would take too long to compare.
  for length in wanted.end - wanted.start..min(longest.end - longest.start, max_piece_frames + 1) {
    for start in max(longest.start, wanted.end - length)..=min(wanted.start, longest.end - length) {
      frames = Span { start, end: start + length }
      if redrawn(segment, frames, frame_micros, step) is some(piece) { return piece }
    }
  }

  longest
}

// Drops the unwanted frames that can go with no change to the segment's shape.
fn clipped(segment: Segment, wanted: Span) -> Segment {
  match segment.shape {
    :breath | :gap | :hold(_) => Segment { ..segment, start: wanted.start, end: wanted.end }
    :waver(_) => Segment { ..segment, end: wanted.end }
    :glide(_) => segment
  }
}

// Returns a piece that draws just these frames of another, if the format has one.
fn redrawn(piece: Segment, frames: Span, frame_micros: FrameMicros, step: Step) -> Segment? {
  require piece.start <= frames.start, frames.end <= piece.end
  proved require is_storable(piece.without_gap().shape, step)

  claim if result is some(kept) {
    kept.start == frames.start
      and kept.end == frames.end
      and is_cut_from(kept, piece, frame_micros, step)
  }

  (start, end) = (frames.start, frames.end)
  if piece.shape is :waver(waver) {
    for phase in 0..8 {
      rephased = Segment { start, end, shape: :waver(Waver { ..waver, phase }) }
      if agrees_with(rephased, piece, frame_micros) { return rephased }
    }
  }

  first = try piece.pitch_at(start, frame_micros)
  last = try piece.pitch_at(end - 1, frame_micros)
  if first % step != 0 or last % step != 0 { return none }

  shape: Shape = if first == last { :hold(first) } else { :glide(Glide { first, last }) }
  line = Segment { start, end, shape }
  if agrees_with(line, piece, frame_micros) { line } else { none }
}

// Whether each frame of `inner` is in `outer`, and has the same pitch there.
fn agrees_with(inner: Segment, outer: Segment, frame_micros: FrameMicros) -> Bool {
  outer.start <= inner.start and inner.end <= outer.end and every frame in inner.start..inner.end {
    inner.pitch_at(frame, frame_micros) == outer.pitch_at(frame, frame_micros)
  }
}

// ## What a trimmed segment has to be

// Whether there's at least one segment, and each begins where the one before it ends.
pub spec fn are_consecutive(segments: [Segment]) -> Bool {
  segments.size > 0 and every i in 1..segments.size { segments[i - 1].end == segments[i].start }
}

// Whether `kept` can be stored, and shows some of the original's frames just as they were.
pub spec fn is_cut_from(
  kept: Segment,
  original: Segment,
  frame_micros: FrameMicros,
  step: Step,
) -> Bool {
  original.start <= kept.start
    and kept.end <= original.end
    and is_storable(kept.without_gap().shape, step)
    and (kept.shape is :breath) == (original.shape is :breath)
    and (kept.shape is :gap) == (original.shape is :gap)
    and every frame in kept.start..kept.end {
      kept.pitch_at(frame, frame_micros) == original.pitch_at(frame, frame_micros)
    }
}

// Whether `start` is the wanted one, or an earlier frame of the same glide or waver.
pub spec fn is_start_in(segment: Segment, wanted: Int, start: Int, step: Step) -> Bool {
  start == wanted
    or (segment.shape is :glide(_) | :waver(_)
      and may_grow(segment, step)
      and segment.start <= start < wanted)
}

// Whether `end` is the wanted one, or a later one in the same glide.
pub spec fn is_end_in(segment: Segment, wanted: Int, end: Int, step: Step) -> Bool {
  end == wanted
    or (segment.shape is :glide(_) and may_grow(segment, step) and wanted < end <= segment.end)
}

// Whether a part may keep more of this piece than was asked for. A step is one cent at a tolerance
// of 0 or 1. Every pitch can then be stored, so the wanted frames are divided afresh and nothing
// grows. The exception is a piece of over 1,024 frames, which is longer than `encode` writes, and
// could take too long to divide.
spec fn may_grow(piece: Segment, step: Step) -> Bool { step > 1 or piece.end - piece.start > 1024 }
