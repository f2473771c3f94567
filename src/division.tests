import ./segment { Glide, Shape, Waver }

fn shapes(pitches: [Pitch?], tolerance: Tolerance) -> List<(Int, Shape)> {
  divide(pitches, 10_000, tolerance).map(segment => (segment.end, segment.shape))
}

test "silence is a breath, and an empty track has nothing" {
  expect shapes([], 29) == []
  expect shapes([none, none], 29) == [(2, :breath)]
}

test "an unsteady note is one hold" {
  expect shapes([5700, 5725, 5675, 5710, 5690], 29) == [(5, :hold(5700))]
}

test "a steady rise is one glide" {
  pitches = List<Pitch?>.filled_by(41, i => 5700 + 10 * i)
  expect shapes(pitches, 0) == [(41, :glide(Glide { first: 5700, last: 6100 }))]
}

test "a breath of one frame splits a note" {
  expect shapes([none, 5700, 5700, none, 5700, none], 29)
    == [(1, :breath), (3, :hold(5700)), (4, :breath), (5, :hold(5700)), (6, :breath)]
}

test "a level is chosen for the sake of the piece after the breath" {
  // 5700 is closer to the first note, but 5720 suits both, and needs only one jump.
  expect shapes([5600, none, 5705, none, 5745], 29)[2..]
    == [(3, :hold(5720)), (4, :breath), (5, :hold(5720))]
}

test "of two levels that cost the same, the closer is chosen" {
  expect shapes([5905, 5905], 29) == [(2, :hold(5900))]
}

test "a note that's longer than a piece can be takes two" {
  expect shapes(List<Pitch?>.filled(1024, 5700), 29) == [(1024, :hold(5700))]
  expect shapes(List<Pitch?>.filled(1025, 5700), 29).size == 2
}

const vibrato = Waver { center: 6000, depth: 160, rate: 20, phase: 3 }

fn sung(waver: Waver, length: Size, frame_micros: FrameMicros = 10_000) -> List<Pitch?> {
  List.filled_by(length, elapsed => waver.pitch_at(elapsed, frame_micros))
}

fn has_waver(segments: [Segment]) -> Bool { segments.any(segment => segment.shape is :waver(_)) }

test "a vibrato is one waver" {
  expect shapes(sung(vibrato, 200), 29) == [(200, :waver(vibrato))]
}

test "a waver lasts at least two cycles" {
  expect has_waver(divide(sung(vibrato, 40), 10_000, 29))
  expect not has_waver(divide(sung(vibrato, 39), 10_000, 29))
}

test "a waver has at least four frames in a cycle" {
  expect has_waver(divide(sung(vibrato, 40, 50_000), 50_000, 29))

  // Some of a slightly faster one may pass for 5 Hz, but its own rate isn't a candidate.
  segments = divide(sung(Waver { ..vibrato, rate: 21 }, 40, 50_000), 50_000, 29)
  expect not segments.any(segment => segment.shape is :waver(waver) and waver.rate > 20)
}
