fn drawn(shape: Shape, length: Frame, frame_micros: FrameMicros = 10_000) -> List<Pitch?> {
  segment = Segment { start: 7, end: 7 + length, shape }
  List.filled_by(length, i => segment.pitch_at(7 + i, frame_micros))
}

test "a silence has no pitch, and a hold has one" {
  expect drawn(each(Shape.breath, Shape.gap), 2) == [none, none]
  expect drawn(:hold(5700), 2) == [5700, 5700]
}

test "a glide is rounded to the nearest cent, and a half goes up" {
  expect drawn(:glide(Glide { first: 100, last: 110 }), 5) == [100, 103, 105, 108, 110]
  expect drawn(:glide(Glide { first: 110, last: 100 }), 5) == [110, 108, 105, 103, 100]
  expect drawn(:glide(Glide { first: 110, last: 100 }), 1) == [110]
}

test "a 5 Hz waver, at eight frames to a cycle" {
  rising = Waver { center: 500, depth: 100, rate: 20, phase: 0 }
  expect drawn(:waver(rising), 9, 25_000) == [500, 571, 600, 571, 500, 429, 400, 429, 500]
  expect drawn(:waver(Waver { ..rising, phase: 2 }), 3, 25_000) == [600, 571, 500]
}

test "a waver follows a true sine wave" (
  rate: Rate,
  phase: Phase,
  elapsed: u16,
  micros: FrameMicros,
) {
  cycles = F64(rate) / 4.0 * F64(elapsed) * F64(micros) / 1e6 + F64(phase) / 8.0
  exact = 6000.0 + 100.0 * (tau * cycles).sin()
  pitch = Waver { center: 6000, depth: 100, rate, phase }.pitch_at(elapsed, micros)

  // The angle is up to a 256th of a cycle behind, which is 2.46 cents here, and then it's rounded.
  expect (F64(pitch) - exact).abs() < 2.97
}

// The claims on ranges and on transposing share `Shape.range` with the code. If it were too wide, a
// melody would be off a student's center, or be refused where it has room.
test "a piece's range is just what it draws, given enough frames" (shape: Shape) {
  pitches = drawn(shape, 2000, 400).filter_map(pitch => pitch)
  expect shape.range()?.low == pitches.min() and shape.range()?.high == pitches.max()
}
