// Finds the frames that a cut asks for, by their numbers or by a time in the recording.

must not panic

import ./outline { Outline }
import ./segment { Span }

// Why a start and an end are refused, in milliseconds or in frames. `start_outside` is for a start
// that's at or beyond the passage's end.
pub type InvalidTimes = negative_start | start_not_before_end | start_outside

InvalidTimes is Shown {
  fn text(self) -> Text {
    match self {
      :negative_start => "the start is negative"
      :start_not_before_end => "the start isn't before the end"
      :start_outside => "the start is at or beyond the passage's end"
    }
  }
}

// Returns the passage's frames that overlap a time.
pub fn span_from_ms(outline: Outline, start_ms: Int, end_ms: Int) -> Span fails InvalidTimes {
  spec passage_micros = outline.frame_count * outline.frame_micros

  claim if start_ms < 0 {
    fails :negative_start
  } else if start_ms >= end_ms {
    fails :start_not_before_end
  } else if start_ms * 1000 >= passage_micros {
    fails :start_outside
  } else {
    succeeds
  }

  claim if succeeds {
    result.start == start_ms * 1000 / outline.frame_micros
      and result.end == min((end_ms * 1000).ceil_div(outline.frame_micros), outline.frame_count)
  }

  // A time may be any Int, so it's compared with this before it's turned into microseconds.
  passage_ms = (outline.frame_count * outline.frame_micros).ceil_div(1000)
  if start_ms < 0 { fail InvalidTimes.negative_start }
  if start_ms >= end_ms { fail InvalidTimes.start_not_before_end }
  if start_ms >= passage_ms { fail InvalidTimes.start_outside }

  start = start_ms * 1000 / outline.frame_micros
  if end_ms >= passage_ms { return Span { start, end: outline.frame_count } }
  Span { start, end: (end_ms * 1000).ceil_div(outline.frame_micros) }
}

// Returns the passage's frames in `start..end`.
pub fn span_from_frames(outline: Outline, start: Int, end: Int) -> Span fails InvalidTimes {
  claim if start < 0 {
    fails :negative_start
  } else if start >= end {
    fails :start_not_before_end
  } else if start >= outline.frame_count {
    fails :start_outside
  } else {
    succeeds and result.start == start and result.end == min(end, outline.frame_count)
  }

  if start < 0 { fail InvalidTimes.negative_start }
  if start >= end { fail InvalidTimes.start_not_before_end }
  if start >= outline.frame_count { fail InvalidTimes.start_outside }

  Span { start, end: min(end, outline.frame_count) }
}
