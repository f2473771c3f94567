// Turns an outline into lines for any canvas to draw. There's a limit to the work for each pixel,
// each segment in view or in the breath before it, and each of the outline's marks, however many
// frames there are.

must not panic

part proofs/drawing, theorems/drawing

import ./outline {
  Outline, Stretch, are_moved, range_has_its_pitch, is_moved, is_transposition, early_marks_stay,
  early_marks_follow_the_stretch_before, segments_are_in_order, stretch_is_moved,
}
import ./sampling { Axis, Pixels }
import ./segment {
  Frame, FrameMicros, Pitch, Range, Segment, Shape, is_moved_range, is_moved_shape, max_pitch,
}

// Shows the frames in `start..end` across `width` pixels, and `range` up `height` pixels, with
// `margin` cents to spare above and below it. The view can run past the end of the passage, and its
// margin past the ends of Pitch's range.
//
// A view of a stretch has its `stretch_start`. Unless it's scrolled away from there, its first
// column also has the stretch's early marks, which `Outline.stretch_marks` explains.
pub data View {
  start: Frame,
  end: Frame,
  range: Range,
  margin: Pitch = 0,
  width: Pixels,
  height: Pixels,
  stretch_start: Frame? = none,
} where start < end

// The origin is at the top left.
pub data Point { x: Int, y: Int }

// A line through two or more points, which draws one piece.
pub data Stroke { shape: Shape, points: List<Point> }

// The columns in `left..right`.
pub data Band { left: Int, right: Int }

// A line across a gap, from the voiced frame before it to the one after. Either end may be off the
// screen.
pub data Bridge { from: Point, to: Point }

// Each of `marks` is the x of a phrase mark.
pub data Picture {
  strokes: List<Stroke>,
  breaths: List<Band>,
  bridges: List<Bridge>,
  marks: List<Int>,
}

const usual_margin = 100

// Returns a view of the whole passage, with a semitone to spare above and below.
pub fn View.of(outline: Outline, width: Pixels, height: Pixels) -> View {
  claim result.start == 0 and result.end == max(outline.frame_count, 1)
  claim result.width == width and result.height == height and result.stretch_start is none

  // None of the melody is off the top or the bottom.
  claim every frame in 0..outline.frame_count {
    if outline.pitch_at(frame) is some(pitch) { 0 <= result.y(pitch) < height }
  }

  range = outline.range() else Range { low: 0, high: max_pitch }
  View { start: 0, end: max(outline.frame_count, 1), range, margin: usual_margin, width, height }
}

// Returns a view of just one stretch, with a semitone to spare above and below its own range.
pub fn View.of_stretch(stretch: Stretch, width: Pixels, height: Pixels) -> View {
  claim result.start == stretch.start and result.end == stretch.end
  claim result.range == stretch.range and result.margin == 100
  claim result.width == width and result.height == height and result.stretch_start == stretch.start

  View {
    start: stretch.start,
    end: stretch.end,
    range: stretch.range,
    margin: usual_margin,
    width,
    height,
    stretch_start: stretch.start,
  }
}

// Returns a stroke for each piece in view, a band for each breath, a bridge for each gap and a
// column for each mark.
pub fn View.draw(self, outline: Outline) -> Picture {
  claim never panics
  claim terminates
  claim @are_strokes_of(result.strokes, @pieces_in(outline.segments), outline)
  claim @are_bands_of(result.breaths, @breaths_in(outline.segments))
  claim @are_bridges_of(result.bridges, @gaps_in(outline.segments), outline)
  claim @are_columns_of(result.marks, @marks_in(outline))

  // A few bytes can describe a waver of billions of frames, which mustn't fill a phone's memory.
  claim every stroke in result.strokes { stroke.points.size <= 2 * @width + 3 }

  var strokes = List<Stroke>(), breaths = List<Band>(), bridges = List<Bridge>()
  first = outline.find_segment(@start) else outline.segments.size
  proof segments_are_in_order(outline.segments, outline.frame_count)
  proof none_is_shown(self, outline.segments, 0, first)
  for i in first..outline.segments.size {
    invariant @are_strokes_of(strokes, @pieces_in(outline.segments[..i]), outline)
    invariant @are_bands_of(breaths, @breaths_in(outline.segments[..i]))
    invariant @are_bridges_of(bridges, @gaps_in(outline.segments[..i]), outline)

    segment = outline.segments[i]
    start = max(segment.start, @start)
    end = min(segment.end, @end)
    if start >= end {
      proof none_is_shown(self, outline.segments, i, outline.segments.size)
      break
    }

    if segment.shape is :breath {
      // Even the shortest breath gets a column, or a student couldn't see it.
      breaths.push(Band { left: @x(start), right: max(@x(end), @x(start) + 1) })
    } else if segment.shape is :gap {
      bridges.push(@bridge(segment, outline))
    } else {
      strokes.push(@stroke(segment, start, end, outline))
    }
  }

  Picture { strokes, breaths, bridges, marks: @mark_columns(outline) }
}

// `start..end` has the piece's frames that are in view.
fn View.stroke(self, piece: Segment, start: Frame, end: Frame, outline: Outline) -> Stroke {
  require piece.start <= start < end <= piece.end, not piece.shape.is_silent()
  proved require outline.segments.has(piece)
  proved require start == max(piece.start, @start), end == min(piece.end, @end)

  claim @is_stroke_of(result, piece, outline), result.points.size <= 2 * @width + 3

  var points = @trace_piece(piece, start, end, outline)

  // The voice doesn't stop between two pieces, so neither does the line.
  if end < @end and outline.pitch_at(end) is some(next) { points.push(@point(end, next)) }
  Stroke { shape: piece.shape, points }
}

// Returns the points of a piece's frames in `start..end`.
fn View.trace_piece(
  self,
  piece: Segment,
  start: Frame,
  end: Frame,
  outline: Outline,
) -> List<Point> {
  require piece.start <= start < end <= piece.end, not piece.shape.is_silent()
  require @start <= start, end <= @end
  proved require outline.segments.has(piece)

  claim @is_trace_of(result, piece, start, end - 1, outline), result.size <= 2 * @width + 2

  frames = sampling.frames_to_draw(piece, start, end - 1, outline.frame_micros, @axis())
  prove every frame in frames {
    start <= frame < end and piece.pitch_at(frame, outline.frame_micros) is not none
  }

  points = frames.map(frame => {
    pitch =
      piece.pitch_at(frame, outline.frame_micros) else panic("a piece has a pitch at each frame")
    @point(frame, pitch)
  })

  prove every frame in start..end {
    outline.pitch_at(frame) == piece.pitch_at(frame, outline.frame_micros)
  }

  prove 0 <= @x(start), @x(end - 1) < @width
  prove every i in 0..frames.size { @is_at(points[i], frames[i], outline) }
  prove if piece.shape is :waver(_) { @is_true_to(points, start, end - 1, outline) } by {
    waver_is_drawn_truly(self, points, piece, start, end - 1, outline)
  }

  points
}

fn View.bridge(self, gap: Segment, outline: Outline) -> Bridge {
  proved require outline.segments.has(gap), gap.shape is :gap

  claim @is_bridge_of(result, gap, outline)

  before = outline.pitch_at(gap.start - 1) else panic("a gap comes after a piece")
  after = outline.pitch_at(gap.end) else panic("a gap comes before a piece")
  Bridge { from: @point(gap.start - 1, before), to: @point(gap.end, after) }
}

fn View.mark_columns(self, outline: Outline) -> List<Int> {
  claim @are_columns_of(result, @marks_in(outline))

  marks = if @stretch_start == @start {
    outline.stretch_marks(@start, @end)
  } else {
    outline.marks.filter(mark => @start <= mark <= @end)
  }

  marks.map(mark => @mark_column(mark))
}

// An early mark is drawn in the first column. One at the view's very end is drawn in the last, so
// that a mark at the end of a passage is seen.
fn View.mark_column(self, mark: Frame) -> Int {
  if mark < @start { return 0 }
  if mark == @end { return @width - 1 }
  @x(mark)
}

fn View.point(self, frame: Frame, pitch: Pitch) -> Point { Point { x: @x(frame), y: @y(pitch) } }

// Returns the column at which a frame begins.
pub fn View.x(self, frame: Frame) -> Int {
  claim if @start <= frame < @end { 0 <= result < @width }
  claim result * (@end - @start) <= (frame - @start) * @width < (result + 1) * (@end - @start)

  @axis().x(frame)
}

// Returns the row of a pitch. One that's beyond the margin is off the picture, for the canvas to
// clip.
pub fn View.y(self, pitch: Pitch) -> Int {
  claim (0 <= result < @height) == (@range.low - @margin <= pitch <= @range.high + @margin)

  // Each cent gets an equal share of the height, and is drawn at the middle of it.
  spec halves = 2 * ((@range.high + @margin) - (@range.low - @margin) + 1)
  spec halves_above = 2 * (@range.high + @margin - pitch) + 1

  claim result * halves <= halves_above * @height < (result + 1) * halves

  cents = @range.high - @range.low + 2 * @margin + 1
  ((2 * (@range.high + @margin - pitch) + 1) * @height).floor_div(2 * cents)
}

fn View.axis(self) -> Axis { Axis { start: @start, end: @end, width: @width } }

// ## What a picture has to show

spec fn View.pieces_in(self, segments: [Segment]) -> [Segment] {
  segments.filter(segment => @overlaps(segment) and not segment.shape.is_silent())
}

spec fn View.breaths_in(self, segments: [Segment]) -> [Segment] {
  segments.filter(segment => @overlaps(segment) and segment.shape is :breath)
}

spec fn View.gaps_in(self, segments: [Segment]) -> [Segment] {
  segments.filter(segment => @overlaps(segment) and segment.shape is :gap)
}

spec fn View.marks_in(self, outline: Outline) -> [Frame] {
  outline.marks.filter(mark => @shows_mark(mark, outline))
}

spec fn View.shows_mark(self, mark: Frame, outline: Outline) -> Bool {
  @start <= mark <= @end or (@stretch_start == @start and outline.is_early_mark(mark, @start))
}

spec fn View.overlaps(self, segment: Segment) -> Bool {
  segment.start < @end and @start < segment.end
}

spec fn View.are_bands_of(self, bands: [Band], breaths: [Segment]) -> Bool {
  bands.size == breaths.size and every i, band in bands {
    band.left == @x(max(breaths[i].start, @start))
      and band.right == max(@x(min(breaths[i].end, @end)), band.left + 1)
  }
}

spec fn View.are_bridges_of(self, bridges: [Bridge], gaps: [Segment], outline: Outline) -> Bool {
  bridges.size == gaps.size
    and every i in 0..gaps.size { @is_bridge_of(bridges[i], gaps[i], outline) }
}

spec fn View.is_bridge_of(self, bridge: Bridge, gap: Segment, outline: Outline) -> Bool {
  opaque

  @is_at(bridge.from, gap.start - 1, outline) and @is_at(bridge.to, gap.end, outline)
}

spec fn View.are_columns_of(self, columns: [Int], marks: [Frame]) -> Bool {
  columns.size == marks.size and every i, mark in marks {
    columns[i] == if mark < @start { 0 } else if mark == @end { @width - 1 } else { @x(mark) }
  }
}

spec fn View.are_strokes_of(self, strokes: [Stroke], pieces: [Segment], outline: Outline) -> Bool {
  strokes.size == pieces.size
    and every i in 0..pieces.size { @is_stroke_of(strokes[i], pieces[i], outline) }
}

// A stroke traces the frames of its piece that are in view. It goes on to the next frame if that's
// voiced and in view, and so never crosses a silence.
spec fn View.is_stroke_of(self, stroke: Stroke, piece: Segment, outline: Outline) -> Bool {
  opaque

  (start, end) = (max(piece.start, @start), min(piece.end, @end))
  is_joined = end < @end and outline.pitch_at(end) is not none
  own = stroke.points.size - Int(is_joined)
  stroke.shape == piece.shape
    and own >= 0
    and @is_trace_of(stroke.points[..own], piece, start, end - 1, outline)
    and (not is_joined or @is_at(stroke.points[own], end, outline))
}

// The points are on the outline, in order from one frame to another. A hold or a glide is a
// straight line between its ends, and a waver adds at most two points to a column.
spec fn View.is_trace_of(
  self,
  points: [Point],
  piece: Segment,
  first: Frame,
  last: Frame,
  outline: Outline,
) -> Bool {
  if not (piece.start <= first <= last < piece.end) { return false }

  frames = sampling.frames_to_draw(piece, first, last, outline.frame_micros, @axis())
  points.size == frames.size
    and (every i in 0..frames.size { @is_at(points[i], frames[i], outline) })
    and sampling.runs_from(frames, first, last)
    and if piece.shape is :waver(_) {
      @is_true_to(points, first, last, outline)
        and points.size <= 2 + 2 * (@x(last) - @x(first) + 1)
    } else {
      points.size == 2
    }
}

// A student sees no pitch that the outline doesn't have there, and no column is left empty. No rise
// or fall is missed in up to 1,024 frames, which is the most that `encode` gives a piece.
spec fn View.is_true_to(
  self,
  points: [Point],
  first: Frame,
  last: Frame,
  outline: Outline,
) -> Bool {
  opaque

  (every point in points {
    any frame in first..last + 1 { @is_at(point, frame, outline) }
  })
    and (every frame in first..last + 1 { @has_column_of(points, frame) })
    and (last - first >= 1024
      or every frame in first..last + 1 { @reaches(points, frame, outline) })
}

spec fn View.has_column_of(self, points: [Point], frame: Frame) -> Bool {
  any point in points { point.x == @x(frame) }
}

// Whether the points in a frame's column go as high as its pitch, and as low.
spec fn View.reaches(self, points: [Point], frame: Frame, outline: Outline) -> Bool {
  outline.pitch_at(frame) is some(pitch)
    and (any point in points { point.x == @x(frame) and point.y <= @y(pitch) })
    and (any point in points { point.x == @x(frame) and point.y >= @y(pitch) })
}

// Whether a point shows the outline's pitch at a frame.
spec fn View.is_at(self, point: Point, frame: Int, outline: Outline) -> Bool {
  0 <= frame < outline.frame_count
    and outline.pitch_at(frame) is some(pitch)
    and point.x == @x(frame)
    and point.y == @y(pitch)
}
