// Why a transposed outline has the same picture.

part of drawing

// An outline in a view, and both of them moved by the same number of cents.
spec data Move { view: View, outline: Outline, moved_view: View, moved: Outline, cents: Int }

spec fn Move.is_valid(self) -> Bool {
  @moved_view == View { ..@view, range: @moved_view.range }
    and is_moved_range(@moved_view.range, @view.range, @cents)
    and is_transposition(@moved, @outline, @cents)
}

proof fn places_are_the_same(move: Move) {
  require move.is_valid()

  claim every frame: Frame { move.moved_view.x(frame) == move.view.x(frame) }
  claim every after: Pitch {
    every before: Pitch {
      if after == before + move.cents { move.moved_view.y(after) == move.view.y(before) }
    }
  }
}

// The two views show the same segments.
proof fn shown_are_moved(move: Move, after: [Segment], before: [Segment], micros: FrameMicros) {
  require move.moved_view.start == move.view.start, move.moved_view.end == move.view.end
  require are_moved(after, before, move.cents, micros)
  decreases before.size

  claim are_moved(move.moved_view.pieces_in(after), move.view.pieces_in(before), move.cents, micros)
  claim are_moved(
    move.moved_view.breaths_in(after),
    move.view.breaths_in(before),
    move.cents,
    micros,
  )

  last = before.size - 1
  if last >= 0 { shown_are_moved(move, after[..last], before[..last], micros) }
}

proof fn samples_are_the_same(
  move: Move,
  after: [Point],
  before: [Point],
  first: Frame,
  last: Frame,
) {
  require move.is_valid()
  require move.moved_view.are_samples(after, first, last, move.moved)
  require move.view.are_samples(before, first, last, move.outline)

  claim after == before

  places_are_the_same(move)
  prove every i in 0..before.size { after[i] == before[i] } by {
    frame = first + (i + 1) * move.view.frames_per_point()
    prove move.view.is_at(before[i], frame, move.outline)
  }
}

proof fn traces_are_the_same(
  move: Move,
  moved_shape: Shape,
  shape: Shape,
  after: [Point],
  before: [Point],
  first: Frame,
  last: Frame,
) {
  require move.is_valid(), is_moved_shape(moved_shape, shape, move.cents)
  require move.moved_view.is_trace_of(after, moved_shape, first, last, move.moved)
  require move.view.is_trace_of(before, shape, first, last, move.outline)

  claim after == before

  places_are_the_same(move)
  (moved_between, between) = (after[1..after.size - 1], before[1..before.size - 1])
  prove moved_between == between by {
    if shape is :waver(waver) and moved_shape is :waver(moved_waver) {
      pixels = move.view.pixels_per_cycle(waver, move.outline.frame_micros)
      prove move.moved_view.pixels_per_cycle(moved_waver, move.moved.frame_micros) == pixels
      if pixels >= 4 {
        samples_are_the_same(move, moved_between, between, first, last)
      }
    }
  }
}

proof fn strokes_are_the_same(
  move: Move,
  after: Stroke,
  before: Stroke,
  moved_piece: Segment,
  piece: Segment,
) {
  require move.is_valid(), move.view.overlaps(piece)
  require is_moved(moved_piece, piece, move.cents, move.outline.frame_micros)
  require move.moved_view.is_stroke_of(after, moved_piece, move.moved)
  require move.view.is_stroke_of(before, piece, move.outline)

  claim after.points == before.points

  (start, end) = (max(piece.start, move.view.start), min(piece.end, move.view.end))
  joints = Int(end < move.view.end and move.outline.pitch_at(end) is not none)
  prove (move.moved.pitch_at(end) is none) == (move.outline.pitch_at(end) is none)
  places_are_the_same(move)
  moved_trace = after.points[..after.points.size - joints]
  own_trace = before.points[..before.points.size - joints]
  traces_are_the_same(move, after.shape, before.shape, moved_trace, own_trace, start, end - 1)
}
