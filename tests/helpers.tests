// The helpers that several files of tests share, here and in src/.

import codec
import melody { Frame, Outline, Picture, Segment, Shape }
import ../src/outline { assemble }

pub fn from_hex(digits: Str) -> List<u8> {
  codec.from_hex(digits) else panic("these are hex digits")
}

// Lays shapes end to end, with frames of 10 ms and a tolerance of 29 cents. It can make an outline
// that `encode` never would, such as one with breaths that touch.
pub fn outline_of(shapes: [Shape], frames_each: Size = 1, marks: [Frame] = []) -> Outline {
  segments = List.filled_by(shapes.size, i => Segment {
    start: i * frames_each,
    end: (i + 1) * frames_each,
    shape: shapes[i],
  })

  assemble(10_000, 29, shapes.size * frames_each, segments, marks)
}

// The x and the y of each stroke's points.
pub fn lines(picture: Picture) -> List<List<(Int, Int)>> {
  picture.strokes.map(stroke => stroke.points.map(point => (point.x, point.y)))
}
