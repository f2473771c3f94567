// Why the segments between two breaths are a stretch, why its range has all of its pitches, which
// marks are early for it, and why it's the same in any vocal range.

part of outline

proof fn segments_are_a_stretch(outline: Outline, first: Size, end: Size, stretch: Stretch) {
  spec segments = outline.segments

  require first < end <= segments.size
  require every i in first..end { segments[i].shape is not :breath }
  require first == 0 or segments[first - 1].shape is :breath
  require end == segments.size or segments[end].shape is :breath
  require stretch.start == segments[first].start, stretch.end == segments[end - 1].end
  require is_range_of(stretch.range, segments[first..end])

  claim outline.is_stretch(stretch)

  segments_are_in_order(segments, outline.frame_count)
  prove every i in 0..segments.size { stretch.holds(segments[i]) == (first <= i < end) }
  prove every frame in stretch.start..stretch.end { not outline.is_breath_at(frame) }
  prove is_range_of(stretch.range, segments.filter(segment => stretch.holds(segment)))
}

pub proof fn range_has_its_pitch(outline: Outline, stretch: Stretch, frame: Int) {
  require outline.is_stretch(stretch), stretch.has(frame)

  claim if outline.pitch_at(frame) is some(pitch) { stretch.range.has(pitch) }

  segments_are_in_order(outline.segments, outline.frame_count)
  if outline.find_segment(frame) is some(i) {
    // A segment that began before the stretch would be the breath that's there.
    prove if stretch.start > 0 and outline.segments[i].start < stretch.start {
      outline.segments[i].shape is :breath
    }
  }
}

// There's only breath between one stretch and the next, and before the first.
pub proof fn early_marks_follow_the_stretch_before(outline: Outline, i: Size) {
  spec stretches = outline.stretches()

  require i < stretches.size

  claim every mark: Frame {
    outline.is_early_mark(mark, stretches[i].start)
      == (mark < stretches[i].start and (i == 0 or mark > stretches[i - 1].end))
  }

  if i > 0 { prove not outline.is_breath_at(stretches[i - 1].end - 1) }
}

// ## Vocal ranges

// The breaths stay where they were, and so a stretch does.
pub proof fn stretch_is_moved(moved: Outline, original: Outline, cents: Int, frame: Int) {
  require is_transposition(moved, original, cents)

  claim (moved.stretch_at(frame) is none) == (original.stretch_at(frame) is none)
  claim if original.stretch_at(frame) is some(before) and moved.stretch_at(frame) is some(after) {
    after.start == before.start
      and after.end == before.end
      and is_moved_range(after.range, before.range, cents)
  }

  breaths_stay(moved, original, cents)
  if original.stretch_at(frame) is some(before) and moved.stretch_at(frame) is some(after) {
    prove after.start == before.start and after.end == before.end
    range_is_moved(moved.segments, original.segments, after, before, cents)
  }
}

proof fn breaths_stay(moved: Outline, original: Outline, cents: Int) {
  require are_moved(moved.segments, original.segments, cents, original.frame_micros)

  claim every frame: Int { moved.is_breath_at(frame) == original.is_breath_at(frame) }
}

pub proof fn early_marks_stay(moved: Outline, original: Outline, cents: Int, start: Frame) {
  require is_transposition(moved, original, cents)

  claim every mark: Frame {
    moved.is_early_mark(mark, start) == original.is_early_mark(mark, start)
  }

  breaths_stay(moved, original, cents)
}

proof fn range_is_moved(
  moved: [Segment],
  original: [Segment],
  after: Stretch,
  before: Stretch,
  cents: Int,
) {
  require moved.size == original.size,
    every i in 0..moved.size {
      after.holds(moved[i]) == before.holds(original[i])
        and is_moved_range(moved[i].shape.range(), original[i].shape.range(), cents)
    }

  require is_range_of(after.range, moved.filter(segment => after.holds(segment)))
  require is_range_of(before.range, original.filter(segment => before.holds(segment)))

  claim is_moved_range(after.range, before.range, cents)
}
