// Turns an outline into lines for any canvas to draw. The work depends on the number of pixels and
// of segments in view, and not on the number of frames.

must not panic

import ./outline { Outline }
import ./segment {
  Frame, FrameMicros, Pitch, Range, Segment, Shape, Waver, cycle_micros, max_pitch,
}

pub type Pixels = Int where 1 <= it <= 1 << 20

// Shows the frames in `start..end` across `width` pixels, and `range` up `height` pixels, with
// `margin` cents to spare above and below it. The view can run past the end of the passage, and its
// margin past the ends of Pitch's range.
pub data View {
  start: Frame,
  end: Frame,
  range: Range,
  margin: Pitch = 0,
  width: Pixels,
  height: Pixels,
} where start < end

// The origin is at the top left.
pub data Point { x: Int, y: Int }

// A line through two or more points, which draws one piece.
pub data Stroke { shape: Shape, points: List<Point> }

// The columns in `left..right`.
pub data Band { left: Int, right: Int }

// Each of `marks` is the x of a phrase mark.
pub data Picture { strokes: List<Stroke>, breaths: List<Band>, marks: List<Int> }

// Returns a view of the whole passage, with a semitone to spare above and below.
pub fn View.of(outline: Outline, width: Pixels, height: Pixels) -> View {
  claim result.start == 0 and result.end == max(outline.frame_count, 1)
  claim result.width == width and result.height == height

  // No part of the melody is off the top or the bottom.
  claim every frame in 0..outline.frame_count {
    if outline.pitch_at(frame) is some(pitch) { 0 <= result.y(pitch) < height }
  }

  range = outline.range() else Range { low: 0, high: max_pitch }
  View { start: 0, end: max(outline.frame_count, 1), range, margin: 100, width, height }
}

// Returns the column at which a frame begins.
pub fn View.x(self, frame: Frame) -> Int {
  claim if @start <= frame < @end { 0 <= result < @width }

  ((frame - @start) * @width).floor_div(@end - @start)
}

// Returns the row of a pitch. One that's beyond the margin is off the picture, for the canvas to
// clip.
pub fn View.y(self, pitch: Pitch) -> Int {
  claim (0 <= result < @height) == (@range.low - @margin <= pitch <= @range.high + @margin)

  // Each cent gets an equal share of the height, and is drawn at the middle of it.
  cents = @range.high - @range.low + 2 * @margin + 1
  ((2 * (@range.high + @margin - pitch) + 1) * @height).floor_div(2 * cents)
}

// A rise in the voice is never drawn as a fall.
pub proof fn higher_is_never_lower(view: View, lower: Pitch, higher: Pitch) {
  require lower <= higher

  claim view.y(higher) <= view.y(lower)
}

pub fn View.draw(self, outline: Outline) -> Picture {
  claim never panics
  claim terminates

  var strokes = List<Stroke>(), breaths = List<Band>()
  first = outline.find_segment(@start) else outline.segments.size
  for segment in outline.segments[first..] {
    start = max(segment.start, @start)
    end = min(segment.end, @end)
    if start >= end { break }

    if segment.shape is :breath {
      // Even the shortest breath gets a column, or a student couldn't see it.
      breaths.push(Band { left: @x(start), right: max(@x(end), @x(start) + 1) })
      continue
    }

    var points = @trace_piece(segment, start, end, outline.frame_micros)

    // The voice doesn't stop between two pieces, so neither does the line.
    if end < @end and outline.pitch_at(end) is some(next) { points.push(@point(end, next)) }
    strokes.push(Stroke { shape: segment.shape, points })
  }

  Picture { strokes, breaths, marks: @mark_columns(outline.marks) }
}

fn View.point(self, frame: Frame, pitch: Pitch) -> Point { Point { x: @x(frame), y: @y(pitch) } }

// Returns the points of a piece's frames in `start..end`.
fn View.trace_piece(
  self,
  piece: Segment,
  start: Frame,
  end: Frame,
  frame_micros: FrameMicros,
) -> List<Point> {
  require piece.start <= start < end <= piece.end, piece.shape is not :breath

  first = piece.pitch_at(start, frame_micros) else panic("a piece has a pitch at each frame")
  last = piece.pitch_at(end - 1, frame_micros) else panic("a piece has a pitch at each frame")
  var points: List<Point> = [@point(start, first)]
  if piece.shape is :waver(waver) {
    if @can_show_cycles(waver, frame_micros) {
      stride = max((@end - @start) / @width, 1)
      for frame in start + stride..end - 1 by stride {
        points.push(@point(frame, waver.pitch_at(frame - piece.start, frame_micros)))
      }
    } else {
      for x in @x(start) + 1..@x(end - 1) {
        pitch = if x % 2 == 0 { waver.center + waver.depth } else { waver.center - waver.depth }
        points.push(Point { x, y: @y(pitch) })
      }
    }
  }

  points.push(@point(end - 1, last))
  points
}

// With under four pixels to a cycle, samples of a waver could look like a slower one, or like a
// hold. It's then drawn as a zigzag of its full depth.
fn View.can_show_cycles(self, waver: Waver, frame_micros: FrameMicros) -> Bool {
  4 * (@end - @start) * frame_micros * waver.rate <= cycle_micros * @width
}

// A mark at the view's end is drawn in the last column, so that one at the end of a passage is
// seen.
fn View.mark_columns(self, marks: [Frame]) -> List<Int> {
  marks.filter(mark => @start <= mark <= @end).map(mark => min(@x(mark), @width - 1))
}
