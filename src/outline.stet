// A passage as a student's phone holds it.

must not panic

import ./segment { Frame, FrameMicros, OutOfRange, Pitch, Range, Segment, max_frames }

// How many cents a drawn pitch may be from the measured one, in either direction.
pub type Tolerance = Int where 0 <= it <= 1200

pub type Outline {
  pub readonly frame_micros: FrameMicros,
  pub readonly tolerance: Tolerance,
  pub readonly frame_count: Frame,
  pub readonly segments: List<Segment>,
  pub readonly marks: List<Frame>,
}
  claim covers(@segments, @frame_count)
  claim are_marks(@marks, @frame_count)

// Whether each of the frames is in exactly one segment, and the segments are in order.
pub spec fn covers(segments: [Segment], frame_count: Int) -> Bool {
  (segments.last()?.end else 0) == frame_count
    and (segments.first()?.start else 0) == 0
    and every i in 1..segments.size { segments[i - 1].end == segments[i].start }
}

// Whether the marks are in order, and none is past the end of the passage.
pub spec fn are_marks(marks: [Frame], frame_count: Int) -> Bool {
  marks.is_sorted() and every mark in marks { mark <= frame_count }
}

pub fn assemble(
  frame_micros: FrameMicros,
  tolerance: Tolerance,
  frame_count: Frame,
  take segments: List<Segment>,
  take marks: List<Frame>,
) -> Outline {
  proved require covers(segments, frame_count), are_marks(marks, frame_count)

  Outline { frame_micros, tolerance, frame_count, segments, marks }
}

// Returns the position in `segments` of the one that has this frame, or none outside the passage.
pub fn Outline.find_segment(self, frame: Int) -> Size? {
  claim (result is not none) == (0 <= frame < @frame_count)
  claim if result is some(i) {
    i < @segments.size and @segments[i].start <= frame < @segments[i].end
  }

  if frame < 0 or frame >= @frame_count { return none }
  var low = 0, high = @segments.size - 1
  while low < high {
    middle = (low + high) / 2
    if frame < @segments[middle].end { high = middle } else { low = middle + 1 }
  }

  low
}

// Returns the pitch that's drawn at a frame, or none in a breath or outside the passage.
pub fn Outline.pitch_at(self, frame: Int) -> Pitch? {
  @segments[try @find_segment(frame)].pitch_at(frame, @frame_micros)
}

// Returns the pitches that the melody stays between, or none if it has no voiced frame.
pub fn Outline.range(self) -> Range? {
  var found: Range? = none
  for segment in @segments {
    range = segment.shape.range() else continue
    so_far = found else range
    found = Range { low: min(so_far.low, range.low), high: max(so_far.high, range.high) }
  }

  found
}

// Returns the same melody, higher by this many cents, or lower if that's negative.
pub fn Outline.transposed(self, cents: Int) -> Outline fails OutOfRange {
  claim if succeeds {
    result.frame_count == @frame_count
      and result.frame_micros == @frame_micros
      and result.marks == @marks
  }

  claim if succeeds {
    result.segments.size == @segments.size and every i in 0..@segments.size {
      is_moved(result.segments[i], @segments[i], cents, @frame_micros)
    }
  }

  segments = @segments.map(segment => Segment { ..segment, shape: segment.shape.transposed(cents) })
  Outline { ..self, segments }
}

// Returns the same melody, moved so that the middle of its range is at the middle of a student's
// voice.
pub fn Outline.centered_on(self, middle: Pitch) -> Outline fails OutOfRange {
  range = @range() else return self
  @transposed(middle - (range.low + range.high) / 2)
}

// Whether a segment has the same frames as the original, and each of them is higher by `cents`.
spec fn is_moved(moved: Segment, original: Segment, cents: Int, frame_micros: FrameMicros) -> Bool {
  moved.start == original.start
    and moved.end == original.end
    and every frame in original.start..original.end {
      match original.pitch_at(frame, frame_micros) {
        some(before) =>
          moved.pitch_at(frame, frame_micros) is some(after) and after == before + cents
        none => moved.pitch_at(frame, frame_micros) is none
      }
    }
}
