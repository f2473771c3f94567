import melody { FrameMicros, Segment, Shape, Track, Waver }
import ./model { Model }

// The encoder and the decoder share their curves. So a change to one would leave every claim true,
// and yet move the guides that students already have.
fn expect_curve(shape: Shape, length: Size, frame_micros: FrameMicros) {
  segment = Segment { start: 7, end: 7 + length, shape }
  drawn =
    List.filled_by(length, t => segment.pitch_at(7 + t, frame_micros).map(pitch => Int(pitch)))
  expect drawn == Model { track: Track { frame_micros, pitches: [] }, tolerance: 0 }.curve(segment)
}

test "a segment has just the pitches that the format says" (
  shape: Shape,
  length: u8,
  frame_micros: FrameMicros,
) {
  expect_curve(shape, Int(length) + 1, frame_micros)
}

test "the deepest waver has just the pitches that the format says, at every angle" {
  waver = Waver { center: 7200, depth: 7200, rate: each(8, 39), phase: each(0..8) }
  expect_curve(:waver(waver), 2000, 400)
}
