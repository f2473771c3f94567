// Why the trimmed segments are an outline, and show what the whole does.

part of cutting

spec fn is_from(kept: Segment, whole: Outline) -> Bool {
  any original in whole.segments {
    is_cut_from(kept, original, whole.frame_micros, step_for(whole.tolerance))
  }
}

spec fn is_gap_at(whole: Outline, frame: Int) -> Bool {
  any segment in whole.segments {
    segment.shape is :gap and segment.start <= frame < segment.end
  }
}

spec fn gaps_touch_no_silence(segments: [Segment]) -> Bool {
  every i in 1..segments.size {
    not (segments[i - 1].shape is :gap and segments[i].shape.is_silent())
      and not (segments[i - 1].shape.is_silent() and segments[i].shape is :gap)
  }
}

// What's cut from the whole's segment `i` can follow what was kept up to there.
proof fn trimmed_segments_join(kept: [Segment], added: [Segment], whole: Outline, i: Size) {
  spec step = step_for(whole.tolerance)

  require i < whole.segments.size, gaps_touch_no_silence(kept), are_consecutive(added)
  require every piece in added {
    is_cut_from(piece, whole.segments[i], whole.frame_micros, step)
  }

  require added.size == 1 or not whole.segments[i].shape.is_silent()
  require if kept.size > 0 {
    i > 0
      and are_consecutive(kept)
      and is_cut_from(kept[kept.size - 1], whole.segments[i - 1], whole.frame_micros, step)
      and kept[kept.size - 1].end == added[0].start
  }

  claim are_consecutive(kept + added), gaps_touch_no_silence(kept + added)
  claim every piece in added { is_from(piece, whole) }
}

proof fn ends_are_not_gaps(kept: [Segment], whole: Outline, frames: Span) {
  require kept.size > 0, every segment in kept { is_from(segment, whole) }
  require is_trimmed_start(whole, frames.start, kept[0].start), not is_gap_at(whole, frames.start)
  require is_trimmed_end(whole, frames.end, kept[kept.size - 1].end),
    not is_gap_at(whole, frames.end - 1)

  claim kept[0].shape is not :gap, kept[kept.size - 1].shape is not :gap

  segments_are_in_order(whole.segments, whole.frame_count)
}

proof fn first_is_earliest(kept: [Segment]) {
  require are_consecutive(kept)

  claim every i in 0..kept.size { kept[0].start <= kept[i].start }
}

proof fn frames_are_kept(shown: Outline, kept: [Segment], whole: Outline) {
  require kept.size > 0, every segment in kept { is_from(segment, whole) }
  require shown.frame_micros == whole.frame_micros, shown.segments.size == kept.size
  require every i in 0..kept.size {
    kept[0].start <= kept[i].start and shown.segments[i] == kept[i].shifted(-kept[0].start)
  }

  claim every frame in 0..shown.frame_count { shows_frame(shown, whole, kept[0].start, frame) } by {
    if shown.find_segment(frame) is some(i) {
      frame_is_kept(shown, shown.segments[i], whole, kept[i], kept[0].start, frame)
    }
  }
}

proof fn frame_is_kept(
  shown: Outline,
  moved: Segment,
  whole: Outline,
  kept: Segment,
  start: Frame,
  frame: Frame,
) {
  require is_from(kept, whole), start <= kept.start, moved == kept.shifted(-start)
  require shown.frame_micros == whole.frame_micros,
    shown.segments.has(moved),
    moved.start <= frame < moved.end

  claim shows_frame(shown, whole, start, frame)

  segments_are_in_order(whole.segments, whole.frame_count)
  segments_are_in_order(shown.segments, shown.frame_count)
  prove whole.pitch_at(start + frame) == kept.pitch_at(start + frame, whole.frame_micros)
  prove shown.pitch_at(frame) == moved.pitch_at(frame, whole.frame_micros)
  prove whole.is_breath_at(start + frame) == (kept.shape is :breath)
  prove shown.is_breath_at(frame) == (kept.shape is :breath)
}
