// A passage as a student's phone holds it.

must not panic

part stretches, proofs/outline, proofs/stretches

import ./segment {
  Frame, FrameMicros, OutOfRange, Pitch, Range, Segment, is_moved_pitch, is_moved_range,
  is_moved_shape, max_frames,
}

// How many cents a drawn pitch may be from the measured one, in either direction.
pub type Tolerance = Int where 0 <= it <= 1200

pub type Outline {
  pub readonly frame_micros: FrameMicros,
  pub readonly tolerance: Tolerance,
  pub readonly frame_count: Frame,
  pub readonly segments: List<Segment>,
  pub readonly marks: List<Frame>,
}
  claim covers(@segments, @frame_count)
  claim gaps_are_between_pieces(@segments)
  claim are_marks(@marks, @frame_count)

// Whether each of the frames is in exactly one segment, and the segments are in order.
pub spec fn covers(segments: [Segment], frame_count: Int) -> Bool {
  (segments.last()?.end else 0) == frame_count
    and (segments.first()?.start else 0) == 0
    and every i in 1..segments.size { segments[i - 1].end == segments[i].start }
}

pub proof fn segments_are_in_order(segments: [Segment], frame_count: Int) {
  require covers(segments, frame_count)

  claim every j in 0..segments.size {
    every i in 0..j { segments[i].end <= segments[j].start }
  }

  claim every segment in segments { segment.end <= frame_count }
}

// Whether no gap is at either end, or beside another silence.
pub spec fn gaps_are_between_pieces(segments: [Segment]) -> Bool {
  every i in 0..segments.size {
    if segments[i].shape is :gap {
      0 < i < segments.size - 1
        and not segments[i - 1].shape.is_silent()
        and not segments[i + 1].shape.is_silent()
    }
  }
}

// The same segments, with every silence a breath.
pub spec fn without_gaps(segments: [Segment]) -> [Segment] {
  segments.map(segment => segment.without_gap())
}

pub spec fn has_gaps(segments: [Segment]) -> Bool {
  any segment in segments { segment.shape is :gap }
}

pub spec fn silence_count(segments: [Segment]) -> Int {
  segments.count(segment => segment.shape.is_silent())
}

// Whether the marks are in order, and none is past the end of the passage.
pub spec fn are_marks(marks: [Frame], frame_count: Int) -> Bool {
  marks.is_sorted() and every mark in marks { mark <= frame_count }
}

pub fn assemble(
  frame_micros: FrameMicros,
  tolerance: Tolerance,
  frame_count: Frame,
  take segments: List<Segment>,
  take marks: List<Frame>,
) -> Outline {
  proved require covers(segments, frame_count), are_marks(marks, frame_count)
  proved require gaps_are_between_pieces(segments)

  Outline { frame_micros, tolerance, frame_count, segments, marks }
}

// Returns the position in `segments` of the one that has this frame, or none outside the passage.
pub fn Outline.find_segment(self, frame: Int) -> Size? {
  claim (result is not none) == (0 <= frame < @frame_count)
  claim if result is some(i) {
    i < @segments.size and @segments[i].start <= frame < @segments[i].end
  }

  if frame < 0 or frame >= @frame_count { return none }
  var low = 0, high = @segments.size - 1
  while low < high {
    middle = (low + high) / 2
    if frame < @segments[middle].end { high = middle } else { low = middle + 1 }
  }

  low
}

// Returns the pitch that's drawn at a frame, or none in a silence or outside the passage.
pub fn Outline.pitch_at(self, frame: Int) -> Pitch? {
  claim if not (0 <= frame < @frame_count) { result is none }
  claim every segment in @segments {
    if segment.start <= frame < segment.end { result == segment.pitch_at(frame, @frame_micros) }
  }

  @segments[try @find_segment(frame)].pitch_at(frame, @frame_micros)
}

// Returns the pitches that the melody stays between, or none if it has no voiced frame.
pub fn Outline.range(self) -> Range? {
  claim (result is none) == every segment in @segments { segment.shape.is_silent() }
  claim if result is some(range) { is_range_of(range, @segments) }
  claim every frame in 0..@frame_count {
    if @pitch_at(frame) is some(pitch) { result is some(range) and range.has(pitch) }
  }

  range_of(@segments)
}

fn range_of(segments: [Segment]) -> Range? {
  claim (result is none) == every segment in segments { segment.shape.is_silent() }
  claim if result is some(range) { is_range_of(range, segments) }

  var found: Range? = none
  for segment in segments {
    range = segment.shape.range() else continue
    so_far = found else range
    found = Range { low: min(so_far.low, range.low), high: max(so_far.high, range.high) }
  }

  found
}

// Whether this is the narrowest range that takes in every piece's.
spec fn is_range_of(range: Range, segments: [Segment]) -> Bool {
  (every segment in segments {
    if segment.shape.range() is some(own) { range.has(own.low) and range.has(own.high) }
  })
    and (any segment in segments { segment.shape.range()?.low == range.low })
    and (any segment in segments { segment.shape.range()?.high == range.high })
}

// Returns the same melody, higher by this many cents, or lower if that's negative.
pub fn Outline.transposed(self, cents: Int) -> Outline fails OutOfRange {
  claim fails == (@range() is some(range) and not range.can_move(cents))
  claim if succeeds { is_transposition(result, self, cents) }

  segments = @segments.map(segment => Segment { ..segment, shape: segment.shape.transposed(cents) })
  prove every i in 0..segments.size {
    is_moved(segments[i], @segments[i], cents, @frame_micros)
  } by {
    segment_is_moved(segments[i], @segments[i], cents, @frame_micros)
  }

  proof segments_keep_their_places(segments, self, cents)
  proof whole_range_is_moved(segments, @segments, cents)
  moved = Outline { ..self, segments }
  prove every frame in 0..@frame_count {
    is_moved_pitch(moved.pitch_at(frame), @pitch_at(frame), cents)
  }

  moved
}

// Returns the same melody, moved so that the middle of its range is at the middle of a student's
// voice.
pub fn Outline.centered_on(self, middle: Pitch) -> Outline fails OutOfRange {
  spec cents = if @range() is some(sung) { middle - (sung.low + sung.high) / 2 } else { 0 }

  claim fails == (@range() is some(sung) and not sung.can_move(cents))
  claim if succeeds { is_transposition(result, self, cents) }

  // The student has to reach as far up as down, to within a cent.
  claim if succeeds and result.range() is some(moved) {
    0 <= (moved.high - middle) - (middle - moved.low) <= 1
  }

  range = @range() else return self
  @transposed(middle - (range.low + range.high) / 2)
}

// Whether every pitch is higher by `cents`, and all else is the same.
pub spec fn is_transposition(moved: Outline, original: Outline, cents: Int) -> Bool {
  moved.frame_count == original.frame_count
    and moved.frame_micros == original.frame_micros
    and moved.tolerance == original.tolerance
    and moved.marks == original.marks
    and are_moved(moved.segments, original.segments, cents, original.frame_micros)
    and (every frame in 0..original.frame_count {
      is_moved_pitch(moved.pitch_at(frame), original.pitch_at(frame), cents)
    })
    and is_moved_range(moved.range(), original.range(), cents)
}

pub spec fn are_moved(
  moved: [Segment],
  original: [Segment],
  cents: Int,
  frame_micros: FrameMicros,
) -> Bool {
  moved.size == original.size
    and every i in 0..original.size { is_moved(moved[i], original[i], cents, frame_micros) }
}

// Whether a segment has the same frames as the original, and each of them is higher by `cents`.
pub spec fn is_moved(
  moved: Segment,
  original: Segment,
  cents: Int,
  frame_micros: FrameMicros,
) -> Bool {
  moved.start == original.start
    and moved.end == original.end
    and is_moved_shape(moved.shape, original.shape, cents)
    and every frame in original.start..original.end {
      is_moved_pitch(
        moved.pitch_at(frame, frame_micros),
        original.pitch_at(frame, frame_micros),
        cents,
      )
    }
}
