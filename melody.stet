// Stores a voice's pitch contour as holds, glides and wavers, small enough to send to students as a
// practice guide. `encode` turns a measured track into bytes, and `decode` turns those into an
// outline. `cut` and `cut_frames` make a guide to just some of a passage, and `pitch_of` turns a
// frequency into a pitch. An app's other calls are methods of Track, Outline and View.
//
// A function's claims, at the top of its body, are what it's proved to do.

pub module

part src/theorems/guides

import ./src/breathing
import ./src/cutting
import ./src/division
import ./src/drawing
import ./src/encoding { is_faithful, is_made_of_candidates, keeps_breaths, keeps_pitches }
import ./src/format
import ./src/outline { without_gaps }
import ./src/sampling
import ./src/segment
import ./src/timing
import ./src/track

// What a teacher records.
pub type Track = track.Track
pub type InvalidTrack = track.InvalidTrack
pub type NoteMillis = track.NoteMillis
pub type Breathing = breathing.Breathing
pub type BreathMillis = breathing.BreathMillis
pub type NameProblem = breathing.NameProblem
pub type Pitch = segment.Pitch
pub type Frame = segment.Frame
pub type FrameMicros = segment.FrameMicros
pub type Tolerance = outline.Tolerance

// What a teacher cuts out.
pub type Part = cutting.Part
pub type InvalidTimes = timing.InvalidTimes

// What a student receives.
pub type Outline = outline.Outline
pub type Stretch = outline.Stretch
pub type Damaged = format.Damaged
pub type Segment = segment.Segment
pub type Shape = segment.Shape
pub type Glide = segment.Glide
pub type Waver = segment.Waver
pub type Rate = segment.Rate
pub type Phase = segment.Phase
pub type Range = segment.Range
pub type OutOfRange = segment.OutOfRange

// What a phone draws.
pub type View = drawing.View
pub type Pixels = sampling.Pixels
pub type Picture = drawing.Picture
pub type Stroke = drawing.Stroke
pub type Point = drawing.Point
pub type Band = drawing.Band
pub type Bridge = drawing.Bridge

// Returns a guide that keeps every voiced frame within `tolerance` cents, in the fewest bits that
// the candidate pieces allow. README.md lists those. Every silence is a breath, unless `breathing`
// says otherwise.
pub fn encode(
  measured: Track,
  tolerance: Tolerance,
  breathing: Breathing = Breathing {},
) -> List<u8> fails InvalidTrack {
  claim never panics
  claim terminates

  // It refuses a track that's too long, a mark outside it and a misnamed frame, and nothing else.
  claim fails
    == (measured.pitches.size > 1 << 32
      or measured.marks.size > 1 << 32
      or (any mark in measured.marks { mark < 0 or mark > measured.pitches.size })
      or not breathing.is_valid_for(measured.pitches))
  claim if fails :misnamed(frame, problem) {
    breathing.is_first_misnamed(frame, problem, measured.pitches)
  }

  // The guide has the teacher's pitches, silences and marks, and the breaths that were chosen.
  claim if succeeds { is_faithful(decode(result), measured, tolerance) }
  claim if succeeds { keeps_breaths(decode(result).segments, measured, breathing) }

  // Its pieces are candidates, and no other choice of them takes fewer bits.
  claim if succeeds { is_made_of_candidates(decode(result), measured, tolerance) }
  claim if succeeds {
    every other: Outline {
      if is_made_of_candidates(other, measured, tolerance)
          and keeps_breaths(other.segments, measured, breathing) {
        format.guide_bits(decode(result)) <= format.guide_bits(other)
      }
    }
  }

  // The pieces don't depend on `breathing`.
  claim if succeeds {
    without_gaps(decode(result).segments)
      == division.divide(measured.pitches, measured.frame_micros, tolerance)
  }

  // No shorter file would do for a student, however it was made.
  claim if succeeds {
    every file: List<u8> {
      if decode(file) returns other
          and is_made_of_candidates(other, measured, tolerance)
          and keeps_breaths(other.segments, measured, breathing) {
        result.size <= file.size
      }
    }
  }

  shortest = encoding.shortest_outline(measured, tolerance, breathing)
  guide = format.write(shortest)

  // This is proved never to panic. It costs little, and doesn't rest on the prover.
  if not encoding.is_guide_to(guide, measured, tolerance) {
    panic("the guide doesn't match its track")
  }

  guide
}

// Reads a guide that `encode` wrote. Its time and memory are in proportion to the guide's size.
pub fn decode(guide: [u8]) -> Outline fails Damaged {
  claim never panics
  claim terminates
  claim if succeeds { result.segments.size + result.marks.size <= 2 * guide.size }

  // It accepts exactly the bytes that src/layout.stet describes.
  claim if succeeds { format.is_guide(guide, result) }
  claim every written: Outline {
    if format.is_guide(guide, written) { succeeds and result == written }
  }

  format.read(guide)
}

// Returns a guide to the frames that overlap a time in the recording, with exactly their pitches. A
// time inside a gap, a glide or a waver may add frames, so cut the recording by the part's own.
pub fn cut(guide: [u8], start_ms: Int, end_ms: Int) -> Part fails Damaged | InvalidTimes {
  claim never panics
  claim terminates

  // It refuses only a damaged guide, and a start that's outside the passage or not before the end.
  claim succeeds
    == (decode(guide) returns passage
      and 0 <= start_ms < end_ms
      and start_ms * 1000 < passage.frame_count * passage.frame_micros)

  // The part opens, and shows just what the whole guide does at its frames.
  claim if succeeds {
    decode(result.guide) returns shown
      and cutting.shows(shown, decode(guide), result.start, result.end)
  }

  // It has every frame that overlaps the time, and others only where an edge has to move.
  claim if succeeds {
    cutting.is_part_for_ms(result, decode(guide), start_ms, end_ms)
  }

  // Asking for the whole passage gives back the guide's own bytes.
  claim if succeeds
      and start_ms == 0
      and end_ms * 1000 >= decode(guide).frame_count * decode(guide).frame_micros {
    result.guide == guide
  }

  whole = decode(guide)
  proof format.guide_can_be_written(guide, whole)
  cutting.part_of(whole, timing.span_from_ms(whole, start_ms, end_ms))
}

// Returns a guide to the frames in `start..end`, which may grow as `cut`'s do. Times drift if the
// tracker's true step isn't a whole number of microseconds, and frames don't.
pub fn cut_frames(guide: [u8], start: Int, end: Int) -> Part fails Damaged | InvalidTimes {
  claim never panics
  claim terminates

  // It refuses only a damaged guide, and a start that's outside the passage or not before the end.
  claim succeeds == (decode(guide) returns passage and 0 <= start < min(end, passage.frame_count))

  // The part opens, and shows just what the whole guide does at its frames.
  claim if succeeds {
    decode(result.guide) returns shown
      and cutting.shows(shown, decode(guide), result.start, result.end)
  }

  // It has every frame that was asked for, and others only where an edge has to move.
  claim if succeeds {
    cutting.is_part_for_frames(result, decode(guide), start, min(end, decode(guide).frame_count))
  }

  // Asking for the whole passage gives back the guide's own bytes.
  claim if succeeds and start == 0 and end >= decode(guide).frame_count { result.guide == guide }

  whole = decode(guide)
  proof format.guide_can_be_written(guide, whole)
  cutting.part_of(whole, timing.span_from_frames(whole, start, end))
}

// Returns the pitch that's nearest to a frequency, or none if that's outside Pitch's range.
pub fn pitch_of(hertz: F64) -> Pitch? { track.pitch_of(hertz) }
