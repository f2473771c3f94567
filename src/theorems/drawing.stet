// What a student sees across several calls: a melody that fits its view, each mark in just one
// stretch, and the same picture in every vocal range.

part of drawing

// ## Pitches

// A rise in the voice is never drawn as a fall.
pub proof fn higher_is_never_lower(view: View, lower: Pitch, higher: Pitch) {
  require lower <= higher

  claim view.y(higher) <= view.y(lower)
}

// A student who practices a stretch sees all of its melody, and is never told to breathe in it.
pub proof fn stretch_fits_its_view(
  outline: Outline,
  stretch: Stretch,
  width: Pixels,
  height: Pixels,
) {
  require outline.is_stretch(stretch)

  spec view = View.of_stretch(stretch, width, height)

  claim view.draw(outline).breaths.is_empty()
  claim every frame in stretch.start..stretch.end {
    if outline.pitch_at(frame) is some(pitch) { 0 <= view.y(pitch) < height }
  }

  prove every segment in outline.segments {
    not (view.overlaps(segment) and segment.shape is :breath)
  } by {
    prove if view.overlaps(segment) and segment.shape is :breath {
      outline.is_breath_at(max(segment.start, stretch.start))
    }
  }

  prove every frame in stretch.start..stretch.end {
    if outline.pitch_at(frame) is some(pitch) { stretch.range.has(pitch) }
  } by {
    range_has_its_pitch(outline, stretch, frame)
  }
}

// ## Marks

// A stretch shows the marks from just after the very end of the one before, up to its own very end.
pub proof fn stretch_shows_its_marks(outline: Outline, i: Size, width: Pixels, height: Pixels) {
  spec stretches = outline.stretches()

  require i < stretches.size

  spec view = View.of_stretch(stretches[i], width, height)
  spec first = if i == 0 { 0 } else { stretches[i - 1].end + 1 }

  claim view.are_columns_of(
    view.draw(outline).marks,
    outline.marks.filter(mark => first <= mark <= stretches[i].end),
  )

  early_marks_follow_the_stretch_before(outline, i)
}

// A student who practices the first few stretches, or all of them, sees as many marks as the
// teacher made up to there.
pub proof fn no_mark_is_lost(outline: Outline, count: Size, width: Pixels, height: Pixels) {
  spec stretches = outline.stretches()

  require 0 < count <= stretches.size
  decreases count

  claim stretches[..count].sum(
    stretch => View.of_stretch(stretch, width, height).draw(outline).marks.size
  ) == outline.marks.count(mark => mark <= stretches[count - 1].end)

  stretch_shows_its_marks(outline, count - 1, width, height)
  if count > 1 {
    no_mark_is_lost(outline, count - 1, width, height)
    counts_add_up(outline.marks, stretches[count - 2].end, stretches[count - 1].end)
  }
}

// ## Vocal ranges

// A student sees the same picture in every vocal range, at any size, scroll and zoom.
pub proof fn picture_is_the_same(
  outline: Outline,
  cents: Int,
  width: Pixels,
  height: Pixels,
  start: Frame,
  end: Frame,
) {
  require start < end, outline.transposed(cents) succeeds

  spec moved = outline.transposed(cents)
  spec view = View { ..View.of(outline, width, height), start, end }
  spec moved_view = View { ..View.of(moved, width, height), start, end }

  claim is_same_picture(moved_view.draw(moved), view.draw(outline))

  moved_picture_is_the_same(Move { view, outline, moved_view, moved, cents })
}

// So does a student who fits one stretch on the screen.
pub proof fn stretch_is_the_same(
  outline: Outline,
  cents: Int,
  frame: Int,
  width: Pixels,
  height: Pixels,
) {
  require outline.transposed(cents) succeeds

  spec moved = outline.transposed(cents)

  claim (moved.stretch_at(frame) is none) == (outline.stretch_at(frame) is none)
  claim if outline.stretch_at(frame) is some(before) and moved.stretch_at(frame) is some(after) {
    after.start == before.start
      and after.end == before.end
      and is_moved_range(after.range, before.range, cents)
      and is_same_picture(
        View.of_stretch(after, width, height).draw(moved),
        View.of_stretch(before, width, height).draw(outline),
      )
  }

  stretch_is_moved(moved, outline, cents, frame)
  if outline.stretch_at(frame) is some(before) and moved.stretch_at(frame) is some(after) {
    view = View.of_stretch(before, width, height)
    moved_view = View.of_stretch(after, width, height)
    moved_picture_is_the_same(Move { view, outline, moved_view, moved, cents })
  }
}

spec fn is_same_picture(after: Picture, before: Picture) -> Bool {
  after.strokes.size == before.strokes.size
    and (every i in 0..before.strokes.size { after.strokes[i].points == before.strokes[i].points })
    and after.breaths == before.breaths
    and after.bridges == before.bridges
    and after.marks == before.marks
}
