test "frequencies are rounded to the nearest cent" {
  track = Track.from_hertz(10_000, [440.0, 220.0, 261.63, 440.1, 440.2], marks: [2])
  expect track.pitches == [6900, 5700, 6000, 6900, 6901] and track.marks == [2]
}

test "each tracker's way of saying that there's no voice" {
  expect Track.from_hertz(10_000, [0.0, -220.0, 0.0 / 0.0]).pitches == [none, none, none]
}

test "a frequency that no voice has is refused" {
  expect Track.from_hertz(10_000, [8.176, 33_488.0]).pitches == [0, 14_400]
  expect Track.from_hertz(10_000, [
    220.0,
    each(8.17, 33_500.0, 1e-320, F64.infinity()),
  ]) fails :pitch_out_of_range(1)
}
