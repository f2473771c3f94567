// Why drawing can skip the segments that are out of view, why a waver's line misses no rise or
// fall, why the stretches' marks add up to the passage's, and why a transposed outline has the same
// picture.

part of drawing

// ## Segments out of view

// The segments in `from..to` add nothing to a picture if none of them is in view.
proof fn none_is_shown(view: View, segments: [Segment], from: Size, to: Size) {
  require from <= to <= segments.size
  require every i in from..to { not view.overlaps(segments[i]) }
  decreases to

  claim view.pieces_in(segments[..to]) == view.pieces_in(segments[..from])
  claim view.breaths_in(segments[..to]) == view.breaths_in(segments[..from])
  claim view.gaps_in(segments[..to]) == view.gaps_in(segments[..from])

  if from < to { none_is_shown(view, segments, from, to - 1) }
}

// ## Wavers

proof fn waver_is_drawn_truly(
  view: View,
  points: [Point],
  piece: Segment,
  first: Frame,
  last: Frame,
  outline: Outline,
) {
  require piece.start <= first <= last < piece.end,
    piece.shape is :waver(_),
    outline.segments.has(piece)

  spec frames = sampling.frames_to_draw(piece, first, last, outline.frame_micros, view.axis())

  require points.size == frames.size
  require every i in 0..frames.size { view.is_at(points[i], frames[i], outline) }

  claim view.is_true_to(points, first, last, outline)

  prove every i in 0..frames.size { first <= frames[i] <= last }
  prove every frame in first..last + 1 { view.has_column_of(points, frame) } by {
    column_is_drawn(view, points, frames, frame)
  }

  if last - first < 1024 {
    prove every frame in first..last + 1 { view.reaches(points, frame, outline) } by {
      if piece.shape is :waver(waver) {
        wave = sampling.Wave.of(waver, piece.start, outline.frame_micros)
        prove every other in first..last + 1 {
          outline.pitch_at(other) is some(pitch) and pitch == waver.center + wave.height(other)
        }

        frame_is_reached(view, points, frames, frame, wave, waver.center, outline)
      }
    }
  }
}

proof fn column_is_drawn(view: View, points: [Point], frames: [Frame], frame: Frame) {
  require view.axis().shares_a_column(frame, frames), points.size == frames.size
  require every i in 0..frames.size { points[i].x == view.x(frames[i]) }

  claim view.has_column_of(points, frame)
}

proof fn frame_is_reached(
  view: View,
  points: [Point],
  frames: [Frame],
  frame: Frame,
  wave: sampling.Wave,
  center: Pitch,
  outline: Outline,
) {
  require wave.is_between(frame, frames, view.axis()), points.size == frames.size
  require outline.pitch_at(frame) is some(pitch) and pitch == center + wave.height(frame)
  require every i in 0..frames.size {
    wave.start <= frames[i]
      and view.is_at(points[i], frames[i], outline)
      and outline.pitch_at(frames[i]) is some(drawn)
      and drawn == center + wave.height(frames[i])
  }

  claim view.reaches(points, frame, outline)

  prove every a: Pitch {
    every b: Pitch {
      if a <= b { view.y(b) <= view.y(a) }
    }
  }
}

// ## Marks

proof fn counts_add_up(marks: [Frame], earlier: Int, later: Int) {
  require earlier <= later

  claim marks.count(mark => mark <= earlier)
      + marks.filter(mark => earlier + 1 <= mark <= later).size
    == marks.count(mark => mark <= later)
}

// ## Vocal ranges

// An outline in a view, and both of them moved by the same number of cents.
spec data Move { view: View, outline: Outline, moved_view: View, moved: Outline, cents: Int }

spec fn Move.is_valid(self) -> Bool {
  @moved_view == View { ..@view, range: @moved_view.range }
    and is_moved_range(@moved_view.range, @view.range, @cents)
    and is_transposition(@moved, @outline, @cents)
}

// An outline with no voiced frame has no range to move.
proof fn moved_picture_is_the_same(move: Move) {
  require move.moved_view == View { ..move.view, range: move.moved_view.range }
  require is_transposition(move.moved, move.outline, move.cents)
  require move.is_valid() or move.outline.range() is none

  spec before = move.view.draw(move.outline)
  spec after = move.moved_view.draw(move.moved)

  claim is_same_picture(after, before)

  shown_are_moved(move, move.moved.segments, move.outline.segments, move.outline.frame_micros)
  shown_marks_stay(move, move.outline.marks)
  prove after.marks == before.marks
  prove after.breaths == before.breaths
  prove every i in 0..before.bridges.size { after.bridges[i] == before.bridges[i] } by {
    moved_gap = move.moved_view.gaps_in(move.moved.segments)[i]
    gap = move.view.gaps_in(move.outline.segments)[i]
    bridges_are_the_same(move, after.bridges[i], before.bridges[i], moved_gap, gap)
  }

  prove every i in 0..before.strokes.size {
    after.strokes[i].points == before.strokes[i].points
  } by {
    moved_piece = move.moved_view.pieces_in(move.moved.segments)[i]
    piece = move.view.pieces_in(move.outline.segments)[i]
    strokes_are_the_same(move, after.strokes[i], before.strokes[i], moved_piece, piece)
  }
}

proof fn places_are_the_same(move: Move) {
  require move.is_valid()

  claim every frame: Frame { move.moved_view.x(frame) == move.view.x(frame) }
  claim every after: Pitch {
    every before: Pitch {
      if after == before + move.cents { move.moved_view.y(after) == move.view.y(before) }
    }
  }
}

// The two views show the same segments.
proof fn shown_are_moved(move: Move, after: [Segment], before: [Segment], micros: FrameMicros) {
  require move.moved_view.start == move.view.start, move.moved_view.end == move.view.end
  require are_moved(after, before, move.cents, micros)
  decreases before.size

  claim are_moved(move.moved_view.pieces_in(after), move.view.pieces_in(before), move.cents, micros)
  claim are_moved(
    move.moved_view.breaths_in(after),
    move.view.breaths_in(before),
    move.cents,
    micros,
  )

  claim are_moved(move.moved_view.gaps_in(after), move.view.gaps_in(before), move.cents, micros)

  last = before.size - 1
  if last >= 0 { shown_are_moved(move, after[..last], before[..last], micros) }
}

// They show the same marks too.
proof fn shown_marks_stay(move: Move, marks: [Frame]) {
  require move.moved_view == View { ..move.view, range: move.moved_view.range }
  require is_transposition(move.moved, move.outline, move.cents)
  decreases marks.size

  claim marks.filter(mark => move.moved_view.shows_mark(mark, move.moved))
    == marks.filter(mark => move.view.shows_mark(mark, move.outline))

  early_marks_stay(move.moved, move.outline, move.cents, move.view.start)
  if marks.size > 0 { shown_marks_stay(move, marks[..marks.size - 1]) }
}

proof fn traces_are_the_same(
  move: Move,
  moved_piece: Segment,
  piece: Segment,
  after: [Point],
  before: [Point],
  first: Frame,
  last: Frame,
) {
  require move.is_valid(), is_moved(moved_piece, piece, move.cents, move.outline.frame_micros)
  require move.moved_view.is_trace_of(after, moved_piece, first, last, move.moved)
  require move.view.is_trace_of(before, piece, first, last, move.outline)

  claim after == before

  places_are_the_same(move)
  frames = sampling.frames_to_draw(piece, first, last, move.outline.frame_micros, move.view.axis())
  prove frames == sampling.frames_to_draw(
    moved_piece,
    first,
    last,
    move.moved.frame_micros,
    move.moved_view.axis(),
  )
  prove every i in 0..before.size { after[i] == before[i] } by {
    prove move.view.is_at(before[i], frames[i], move.outline)
  }
}

proof fn strokes_are_the_same(
  move: Move,
  after: Stroke,
  before: Stroke,
  moved_piece: Segment,
  piece: Segment,
) {
  require move.is_valid(), move.view.overlaps(piece)
  require is_moved(moved_piece, piece, move.cents, move.outline.frame_micros)
  require move.moved_view.is_stroke_of(after, moved_piece, move.moved)
  require move.view.is_stroke_of(before, piece, move.outline)

  claim after.points == before.points

  (start, end) = (max(piece.start, move.view.start), min(piece.end, move.view.end))
  joints = Int(end < move.view.end and move.outline.pitch_at(end) is not none)
  places_are_the_same(move)
  moved_trace = after.points[..after.points.size - joints]
  own_trace = before.points[..before.points.size - joints]
  traces_are_the_same(move, moved_piece, piece, moved_trace, own_trace, start, end - 1)
}

proof fn bridges_are_the_same(
  move: Move,
  after: Bridge,
  before: Bridge,
  moved_gap: Segment,
  gap: Segment,
) {
  require move.is_valid() or move.outline.range() is none
  require moved_gap.start == gap.start, moved_gap.end == gap.end
  require move.moved_view.is_bridge_of(after, moved_gap, move.moved)
  require move.view.is_bridge_of(before, gap, move.outline)

  claim after == before

  prove move.view.is_at(before.to, gap.end, move.outline)

  places_are_the_same(move)
}
