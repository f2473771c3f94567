// Cuts some frames out of an outline, as a guide of their own.

part proofs/cutting

import ./format { can_write, step_for }
import ./outline { Outline, are_marks, assemble, gaps_are_between_pieces, segments_are_in_order }
import ./segment { Frame, Segment, Span }
import ./trimming { is_cut_from, is_end_in, are_consecutive, is_start_in, trimmed }

// `guide` has the frames in `start..end` of the whole guide.
pub data Part { guide: List<u8>, start: Frame, end: Frame } where start < end

pub fn part_of(whole: Outline, wanted: Span) -> Part {
  require wanted.end <= whole.frame_count
  proved require can_write(whole)

  claim format.read(result.guide) returns shown and shows(shown, whole, result.start, result.end)
  claim is_part_for_frames(result, whole, wanted.start, wanted.end)
  claim every guide: List<u8> {
    if format.is_guide(guide, whole) and wanted.start == 0 and wanted.end == whole.frame_count {
      result.guide == guide
    }
  }

  excerpt = excerpt_of(whole, wanted)
  bytes = format.write(excerpt.outline)
  prove every guide: List<u8> {
    if format.is_guide(guide, whole) and excerpt.outline == whole { bytes == guide }
  } by {
    format.guide_is_unique(bytes, guide, whole)
  }

  Part { guide: bytes, start: excerpt.frames.start, end: excerpt.frames.end }
}

// `outline` shows these `frames` of the whole, counted from 0.
data Excerpt { outline: Outline, frames: Span }

// Returns the wanted frames, and any others that it takes to show them truly.
fn excerpt_of(whole: Outline, wanted: Span) -> Excerpt {
  require wanted.end <= whole.frame_count
  proved require can_write(whole)

  claim can_write(result.outline)
  claim shows(result.outline, whole, result.frames.start, result.frames.end)
  claim result.frames.start <= wanted.start, result.frames.end >= wanted.end
  claim is_start_for(whole, wanted.start, result.frames.start)
  claim is_end_for(whole, wanted.end, result.frames.end)
  claim if wanted.start == 0 and wanted.end == whole.frame_count { result.outline == whole }

  frames = past_gaps(whole, wanted)
  kept = segments_in(whole, frames)
  proof first_is_earliest(kept)
  proof ends_are_not_gaps(kept, whole, frames)
  (start, end) = (kept[0].start, kept[kept.size - 1].end)
  segments = kept.map(segment => segment.shifted(-start))
  marks = marks_in(whole.marks, Span { start, end })
  shown = assemble(whole.frame_micros, whole.tolerance, end - start, segments, marks)
  proof frames_are_kept(shown, kept, whole)
  Excerpt { outline: shown, frames: Span { start, end } }
}

// Moves an edge that's in a gap out to the voiced frame beyond it. A guide can't begin or end with
// a gap, and a breath in its place would be one that the teacher didn't take.
fn past_gaps(whole: Outline, wanted: Span) -> Span {
  require wanted.end <= whole.frame_count

  claim result.start <= wanted.start, wanted.end <= result.end <= whole.frame_count
  claim every segment in whole.segments {
    if segment.start <= wanted.start < segment.end {
      result.start == if segment.shape is :gap { segment.start - 1 } else { wanted.start }
    }
  }

  claim every segment in whole.segments {
    if segment.start < wanted.end <= segment.end {
      result.end == if segment.shape is :gap { segment.end + 1 } else { wanted.end }
    }
  }

  claim not is_gap_at(whole, result.start), not is_gap_at(whole, result.end - 1)

  proof segments_are_in_order(whole.segments, whole.frame_count)
  first = whole.segments[position_of(whole, wanted.start)]
  last = whole.segments[position_of(whole, wanted.end - 1)]
  Span {
    start: if first.shape is :gap { first.start - 1 } else { wanted.start },
    end: if last.shape is :gap { last.end + 1 } else { wanted.end },
  }
}

// Returns the position of the segment that has this frame.
fn position_of(whole: Outline, frame: Frame) -> Size {
  whole.find_segment(frame) else panic("a wanted frame is in the passage")
}

// Returns the segments that have these frames, trimmed at each end.
fn segments_in(whole: Outline, frames: Span) -> List<Segment> {
  require frames.end <= whole.frame_count
  proved require can_write(whole)

  claim are_consecutive(result),
    gaps_touch_no_silence(result),
    result[result.size - 1].end <= whole.frame_count
  claim every kept in result { is_from(kept, whole) }
  claim is_trimmed_start(whole, frames.start, result[0].start)
  claim is_trimmed_end(whole, frames.end, result[result.size - 1].end)
  claim if frames.start == 0 and frames.end == whole.frame_count { result == whole.segments }

  step = step_for(whole.tolerance)
  (first, last) = (position_of(whole, frames.start), position_of(whole, frames.end - 1))
  var kept = List<Segment>()
  proof segments_are_in_order(whole.segments, whole.frame_count)
  for i in first..last + 1 {
    invariant gaps_touch_no_silence(kept), every earlier in kept { is_from(earlier, whole) }
    invariant if frames.start == 0 and frames.end == whole.frame_count {
      kept == whole.segments[..i]
    }

    invariant if i == first {
      kept.is_empty()
    } else {
      are_consecutive(kept)
        and is_start_in(whole.segments[first], frames.start, kept[0].start, step)
        and is_cut_from(kept[kept.size - 1], whole.segments[i - 1], whole.frame_micros, step)
        and is_end_in(
          whole.segments[i - 1],
          min(whole.segments[i - 1].end, frames.end),
          kept[kept.size - 1].end,
          step,
        )
    }

    segment = whole.segments[i]
    wanted = Span { start: max(segment.start, frames.start), end: min(segment.end, frames.end) }
    added = trimmed(segment, wanted, whole.frame_micros, step)
    proof trimmed_segments_join(kept, added, whole, i)
    kept.append(added)
  }

  // The edges are those that were cut from the first segment and the last.
  prove are_consecutive(kept)
    and is_start_in(whole.segments[first], frames.start, kept[0].start, step)
    and is_end_in(whole.segments[last], frames.end, kept[kept.size - 1].end, step)
    and kept[kept.size - 1].end <= whole.segments[last].end <= whole.frame_count
  kept
}

fn marks_in(marks: [Frame], frames: Span) -> List<Frame> {
  proved require marks.is_sorted()

  claim are_marks_in(result, marks, frames.start, frames.end)
  claim are_marks(result, frames.end - frames.start), result.size <= marks.size

  var kept = List<Frame>()
  for mark in marks {
    if frames.start <= mark <= frames.end { kept.push(mark - frames.start) }
  }

  kept
}

// ## What a part has to be

// Whether `shown` is just what the whole has in `start..end`, counted from 0.
pub spec fn shows(shown: Outline, whole: Outline, start: Frame, end: Frame) -> Bool {
  end <= whole.frame_count
    and shown.frame_count == end - start
    and shown.frame_micros == whole.frame_micros
    and shown.tolerance == whole.tolerance
    and are_marks_in(shown.marks, whole.marks, start, end)
    and every frame in 0..shown.frame_count { shows_frame(shown, whole, start, frame) }
}

// A frame with no pitch that isn't in a breath is in a gap, so gaps are kept too.
spec fn shows_frame(shown: Outline, whole: Outline, start: Frame, frame: Frame) -> Bool {
  shown.pitch_at(frame) == whole.pitch_at(start + frame)
    and shown.is_breath_at(frame) == whole.is_breath_at(start + frame)
}

spec fn are_marks_in(kept: [Frame], marks: [Frame], start: Int, end: Int) -> Bool {
  kept.map(mark => start + mark)
    == marks.filter(mark => start <= mark <= end).map(mark => Int(mark))
}

// Whether this is a part for the frames that overlap a time.
pub spec fn is_part_for_ms(part: Part, whole: Outline, start_ms: Int, end_ms: Int) -> Bool {
  start = start_ms * 1000 / whole.frame_micros
  end = min((end_ms * 1000).ceil_div(whole.frame_micros), whole.frame_count)
  is_part_for_frames(part, whole, start, end)
}

// Whether a part has every frame in `start..end`, and others only where an edge has to move.
pub spec fn is_part_for_frames(part: Part, whole: Outline, start: Int, end: Int) -> Bool {
  part.start <= start
    and end <= part.end
    and is_start_for(whole, start, part.start)
    and is_end_for(whole, end, part.end)
}

// Whether a part that's wanted from one frame may begin at `start`.
spec fn is_start_for(whole: Outline, wanted: Int, start: Int) -> Bool {
  every segment in whole.segments {
    if segment.start <= wanted < segment.end {
      is_trimmed_start(whole, if segment.shape is :gap { segment.start - 1 } else { wanted }, start)
    }
  }
}

// Whether a part that's wanted up to one frame may stop at `end`.
spec fn is_end_for(whole: Outline, wanted: Int, end: Int) -> Bool {
  every segment in whole.segments {
    if segment.start < wanted <= segment.end {
      is_trimmed_end(whole, if segment.shape is :gap { segment.end + 1 } else { wanted }, end)
    }
  }
}

spec fn is_trimmed_start(whole: Outline, wanted: Int, start: Int) -> Bool {
  any segment in whole.segments {
    segment.start <= wanted < segment.end
      and is_start_in(segment, wanted, start, step_for(whole.tolerance))
  }
}

spec fn is_trimmed_end(whole: Outline, wanted: Int, end: Int) -> Bool {
  any segment in whole.segments {
    segment.start < wanted <= segment.end
      and is_end_in(segment, wanted, end, step_for(whole.tolerance))
  }
}
