// Cuts some frames out of an outline, as an outline of their own.

import ./format { step_for }
import ./outline { Outline, assemble }
import ./segment { Frame, Segment }
import ./timing { Span }
import ./trimming { trimmed }

// `outline` shows these `frames` of the whole, counted from 0.
pub data Excerpt { outline: Outline, frames: Span }

// Returns the wanted frames, and any others that it takes to show them truly.
pub fn excerpt_of(whole: Outline, wanted: Span) -> Excerpt {
  kept = segments_in(whole, past_gaps(whole, wanted))
  (start, end) = (kept[0].start, kept[kept.size - 1].end)
  segments = kept.map(segment => segment.shifted(-start))
  marks = marks_in(whole.marks, Span { start, end })
  Excerpt {
    outline: assemble(whole.frame_micros, whole.tolerance, end - start, segments, marks),
    frames: Span { start, end },
  }
}

// Moves an edge that's in a gap out to the voiced frame beyond it. A guide can't begin or end with
// a gap, and a breath in its place would be one that the teacher didn't take.
fn past_gaps(whole: Outline, wanted: Span) -> Span {
  (first, last) = (segment_at(whole, wanted.start), segment_at(whole, wanted.end - 1))
  Span {
    start: if first.shape is :gap { first.start - 1 } else { wanted.start },
    end: if last.shape is :gap { last.end + 1 } else { wanted.end },
  }
}

fn segment_at(whole: Outline, frame: Frame) -> Segment {
  whole.segments[whole.find_segment(frame) else panic("a wanted frame is in the passage")]
}

// Returns the segments that have these frames, trimmed at each end.
fn segments_in(whole: Outline, frames: Span) -> List<Segment> {
  var kept = List<Segment>()
  for segment in whole.segments {
    (start, end) = (max(segment.start, frames.start), min(segment.end, frames.end))
    if start < end {
      kept.append(
        trimmed(segment, Span { start, end }, whole.frame_micros, step_for(whole.tolerance))
      )
    }
  }

  kept
}

fn marks_in(marks: [Frame], frames: Span) -> List<Frame> {
  var kept = List<Frame>()
  for mark in marks {
    if frames.start <= mark <= frames.end { kept.push(mark - frames.start) }
  }

  kept
}
