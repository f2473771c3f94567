// Stores a voice's pitch contour as holds, glides and wavers, small enough to send to students as a
// practice guide. `encode` turns a measured track into bytes, and `decode` turns those into an
// outline.

pub module

import ./src/division
import ./src/drawing
import ./src/format
import ./src/outline
import ./src/sampling
import ./src/segment { max_frames }
import ./src/track

// What a teacher records.
pub type Track = track.Track
pub type InvalidTrack = track.InvalidTrack
pub type Pitch = segment.Pitch
pub type Frame = segment.Frame
pub type FrameMicros = segment.FrameMicros
pub type Tolerance = outline.Tolerance

// What a student receives.
pub type Outline = outline.Outline
pub type Damaged = format.Damaged
pub type Segment = segment.Segment
pub type Shape = segment.Shape
pub type Glide = segment.Glide
pub type Waver = segment.Waver
pub type Rate = segment.Rate
pub type Phase = segment.Phase
pub type Range = segment.Range
pub type OutOfRange = segment.OutOfRange

// What a phone draws.
pub type View = drawing.View
pub type Pixels = sampling.Pixels
pub type Picture = drawing.Picture
pub type Stroke = drawing.Stroke
pub type Point = drawing.Point
pub type Band = drawing.Band
pub type Bridge = drawing.Bridge

// Returns a guide that keeps every voiced frame within `tolerance` cents, in the fewest bits that
// the candidate pieces allow. README.md lists those.
pub fn encode(measured: Track, tolerance: Tolerance) -> List<u8> fails InvalidTrack {
  claim never panics
  claim terminates
  claim fails
    == (measured.pitches.size > 1 << 32
      or measured.marks.size > 1 << 32
      or any mark in measured.marks { mark < 0 or mark > measured.pitches.size })
  claim if succeeds { is_faithful(decode(result), measured, tolerance) }
  claim if succeeds { is_made_of_candidates(decode(result), measured, tolerance) }
  claim if succeeds {
    every other: Outline {
      if is_made_of_candidates(other, measured, tolerance) {
        format.guide_bits(decode(result)) <= format.guide_bits(other)
      }
    }
  }

  // No shorter file would do for a student, however it was made.
  claim if succeeds {
    every file: List<u8> {
      if decode(file) returns other and is_made_of_candidates(other, measured, tolerance) {
        result.size <= file.size
      }
    }
  }

  marks = sorted_marks(measured)
  segments = division.divide(measured.pitches, measured.frame_micros, tolerance)
  divided =
    outline.assemble(measured.frame_micros, tolerance, measured.pitches.size, segments, marks)
  proof passes_the_check(divided, measured, tolerance)
  guide = format.write(divided)
  prove decode(guide) == divided

  // This is proved never to panic. It costs little, and doesn't rest on the prover.
  if not is_guide_to(guide, measured, tolerance) { panic("the guide doesn't match its track") }

  guide
}

// Reads a guide that `encode` wrote. Its time and memory are in proportion to the guide's size.
pub fn decode(guide: [u8]) -> Outline fails Damaged {
  claim never panics
  claim terminates
  claim if succeeds { result.segments.size + result.marks.size <= 2 * guide.size }
  claim if succeeds { format.is_guide(guide, result) }
  claim every written: Outline {
    if format.is_guide(guide, written) { succeeds and result == written }
  }

  format.read(guide)
}

// Returns the pitch that's nearest to a frequency, or none if that's outside Pitch's range.
pub fn pitch_of(hertz: F64) -> Pitch? { track.pitch_of(hertz) }

fn sorted_marks(measured: Track) -> List<Frame> fails InvalidTrack {
  claim if succeeds { result.map(mark => Int(mark)) == measured.marks.sorted() }

  if max(measured.pitches.size, measured.marks.size) > max_frames { fail InvalidTrack.too_long }

  var marks = List<Frame>()
  for mark in measured.marks {
    if mark < 0 or mark > measured.pitches.size { fail InvalidTrack.mark_outside(mark) }
    marks.push(mark)
  }

  marks.sort()
  marks
}

// Reads the guide as a student's phone would, and compares it with the track at every frame.
fn is_guide_to(guide: [u8], measured: Track, tolerance: Tolerance) -> Bool {
  claim if result { is_faithful(decode(guide), measured, tolerance) }

  received = decode(guide) catch _ { return false }
  received.frame_micros == measured.frame_micros
    and received.tolerance == tolerance
    and received.frame_count == measured.pitches.size
    and received.marks.map(mark => Int(mark)) == measured.marks.sorted()
    and received.segments.all(part => follows(part, measured, tolerance))
}

fn follows(part: Segment, measured: Track, tolerance: Tolerance) -> Bool {
  part.end <= measured.pitches.size and every frame in part.start..part.end {
    match (part.pitch_at(frame, measured.frame_micros), measured.pitches[frame]) {
      (some(drawn), some(sung)) => (drawn - sung).abs() <= tolerance
      (none, none) => true
      else => false
    }
  }
}

spec fn is_faithful(received: Outline, measured: Track, tolerance: Int) -> Bool {
  received.frame_count == measured.pitches.size
    and received.frame_micros == measured.frame_micros
    and keeps_pitches(received, measured.pitches, tolerance)
    and keeps_breaths(received, measured.pitches)
    and is_permutation(received.marks.map(mark => Int(mark)), measured.marks)
}

// Whether an outline is one of those that the search chooses from.
spec fn is_made_of_candidates(other: Outline, measured: Track, tolerance: Tolerance) -> Bool {
  other.frame_micros == measured.frame_micros
    and other.tolerance == tolerance
    and other.marks.map(mark => Int(mark)) == measured.marks.sorted()
    and division.is_division(other.segments, measured.pitches, measured.frame_micros, tolerance)
}

proof fn passes_the_check(divided: Outline, measured: Track, tolerance: Tolerance) {
  require is_made_of_candidates(divided, measured, tolerance)

  claim every part in divided.segments {
    follows(part, measured, tolerance)
      and format.is_storable(part.shape, format.step_for(tolerance))
  }
}

// Each voiced frame is drawn within the tolerance, and nothing is drawn at any other.
spec fn keeps_pitches(received: Outline, pitches: [Pitch?], tolerance: Int) -> Bool {
  every frame in 0..pitches.size {
    match pitches[frame] {
      some(sung) =>
        received.pitch_at(frame) is some(drawn) and sung - tolerance <= drawn <= sung + tolerance
      none => received.pitch_at(frame) is none
    }
  }
}

// No piece has an unvoiced frame, and no breath has a voiced one.
spec fn keeps_breaths(received: Outline, pitches: [Pitch?]) -> Bool {
  every part in received.segments {
    every frame in part.start..part.end {
      frame < pitches.size and (part.shape is :breath) == (pitches[frame] is none)
    }
  }
}
