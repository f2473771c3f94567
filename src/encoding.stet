// Turns a track into the outline that `encode` writes, and checks a guide against its track.

part proofs/encoding

import ./breathing { Breathing, is_silence }
import ./division
import ./format
import ./outline { Outline, Tolerance, without_gaps }
import ./segment { Frame, Pitch, Segment, max_frames }
import ./track { InvalidTrack, Track }

// Returns the outline that takes the fewest bits, with the breaths and gaps that the teacher chose.
pub fn shortest_outline(measured: Track, tolerance: Tolerance, breathing: Breathing) -> Outline
    fails InvalidTrack {
  claim if succeeds {
    format.can_write(result)
      and is_made_of_candidates(result, measured, tolerance)
      and keeps_breaths(result.segments, measured, breathing)
      and every segment in result.segments { follows(segment, measured, tolerance) }
  }

  claim if succeeds {
    every other: Outline {
      if is_made_of_candidates(other, measured, tolerance)
          and keeps_breaths(other.segments, measured, breathing) {
        format.guide_bits(result) <= format.guide_bits(other)
      }
    }
  }

  marks = sorted_marks(measured)
  if breathing.first_misnamed(measured.pitches) is some((frame, problem)) {
    fail InvalidTrack.misnamed(frame, problem)
  }

  // The search takes every silence for a breath, so the teacher's choices can't change a piece.
  plain = division.divide(measured.pitches, measured.frame_micros, tolerance)
  segments = breathing.applied_to(plain, measured.pitches.size, measured.frame_micros)
  proof division_has_no_gaps(plain, measured, tolerance)
  proof choices_are_kept(segments, measured, tolerance, breathing)
  divided =
    outline.assemble(measured.frame_micros, tolerance, measured.pitches.size, segments, marks)
  proof passes_the_check(divided, measured, tolerance)
  prove every other: Outline {
    if is_made_of_candidates(other, measured, tolerance)
        and keeps_breaths(other.segments, measured, breathing) {
      format.guide_bits(divided) <= format.guide_bits(other)
    }
  } by {
    guide_is_no_longer(divided, other, measured, tolerance, breathing)
  }

  divided
}

fn sorted_marks(measured: Track) -> List<Frame> fails InvalidTrack {
  claim fails
    == (max(measured.pitches.size, measured.marks.size) > max_frames
      or any mark in measured.marks { mark < 0 or mark > measured.pitches.size })
  claim never fails :misnamed(_, _)
  claim if succeeds { result.map(mark => Int(mark)) == measured.marks.sorted() }
  claim if succeeds { outline.are_marks(result, measured.pitches.size) }

  if max(measured.pitches.size, measured.marks.size) > max_frames { fail InvalidTrack.too_long }

  var marks = List<Frame>()
  for mark in measured.marks {
    if mark < 0 or mark > measured.pitches.size { fail InvalidTrack.mark_outside(mark) }
    marks.push(mark)
  }

  prove marks.map(mark => Int(mark)) == measured.marks
  marks.sort()
  marks
}

// Reads the guide as a student's phone would, and compares it with the track at every frame.
pub fn is_guide_to(guide: [u8], measured: Track, tolerance: Tolerance) -> Bool {
  claim if result { is_faithful(format.read(guide), measured, tolerance) }

  received = format.read(guide) catch _ { return false }
  proof check_covers_every_frame(received, measured, tolerance)
  received.frame_micros == measured.frame_micros
    and received.tolerance == tolerance
    and received.frame_count == measured.pitches.size
    and received.marks.map(mark => Int(mark)) == measured.marks.sorted()
    and received.segments.all(segment => follows(segment, measured, tolerance))
}

fn follows(segment: Segment, measured: Track, tolerance: Tolerance) -> Bool {
  segment.end <= measured.pitches.size and every frame in segment.start..segment.end {
    match (segment.pitch_at(frame, measured.frame_micros), measured.pitches[frame]) {
      (some(drawn), some(sung)) => (drawn - sung).abs() <= tolerance
      (none, none) => true
      else => false
    }
  }
}

// ## What a guide has to be

pub spec fn is_faithful(received: Outline, measured: Track, tolerance: Int) -> Bool {
  received.frame_count == measured.pitches.size
    and received.frame_micros == measured.frame_micros
    and keeps_pitches(received, measured.pitches, tolerance)
    and keeps_silences(received, measured.pitches)
    and is_permutation(received.marks.map(mark => Int(mark)), measured.marks)
}

// Each voiced frame is drawn within the tolerance, and nothing is drawn at any other.
pub spec fn keeps_pitches(received: Outline, pitches: [Pitch?], tolerance: Int) -> Bool {
  every frame in 0..pitches.size {
    match pitches[frame] {
      some(sung) =>
        received.pitch_at(frame) is some(drawn) and sung - tolerance <= drawn <= sung + tolerance
      none => received.pitch_at(frame) is none
    }
  }
}

// No piece has an unvoiced frame, and no silence has a voiced one.
spec fn keeps_silences(received: Outline, pitches: [Pitch?]) -> Bool {
  every segment in received.segments {
    every frame in segment.start..segment.end {
      frame < pitches.size and segment.shape.is_silent() == (pitches[frame] is none)
    }
  }
}

// Each breath and each gap is a whole silence of the track, and of the kind that the teacher chose.
pub spec fn keeps_breaths(segments: [Segment], measured: Track, breathing: Breathing) -> Bool {
  every segment in segments {
    if segment.shape.is_silent() {
      is_silence(measured.pitches, segment.start, segment.end)
        and (segment.shape is :breath)
          == breathing.is_breath(segment, measured.pitches.size, measured.frame_micros)
    }
  }
}

// Whether an outline is one of those that the search chooses from.
pub spec fn is_made_of_candidates(other: Outline, measured: Track, tolerance: Tolerance) -> Bool {
  other.frame_micros == measured.frame_micros
    and other.tolerance == tolerance
    and other.marks.map(mark => Int(mark)) == measured.marks.sorted()
    and division.is_division(
      without_gaps(other.segments),
      measured.pitches,
      measured.frame_micros,
      tolerance,
    )
}
