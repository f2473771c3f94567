import ./segment { Glide, Shape }

fn shapes(pitches: [Pitch?], tolerance: Tolerance) -> List<(Int, Shape)> {
  divide(pitches, 10_000, tolerance).map(segment => (segment.end, segment.shape))
}

test "silence is a breath, and an empty track has nothing" {
  expect shapes([], 29) == []
  expect shapes([none, none], 29) == [(2, :breath)]
}

test "an unsteady note is one hold" {
  expect shapes([5700, 5725, 5675, 5710, 5690], 29) == [(5, :hold(5700))]
}

test "a steady rise is one glide" {
  pitches = List<Pitch?>.filled_by(41, i => 5700 + 10 * i)
  expect shapes(pitches, 0) == [(41, :glide(Glide { first: 5700, last: 6100 }))]
}

test "a breath of one frame splits a note" {
  expect shapes([none, 5700, 5700, none, 5700, none], 29)
    == [(1, :breath), (3, :hold(5700)), (4, :breath), (5, :hold(5700)), (6, :breath)]
}

test "a level is chosen for the sake of the piece after the breath" {
  // 5700 is closer to the first note, but 5720 suits both, and needs only one jump.
  expect shapes([5600, none, 5705, none, 5745], 29)[2..]
    == [(3, :hold(5720)), (4, :breath), (5, :hold(5720))]
}

test "of two levels that cost the same, the closer is chosen" {
  expect shapes([5905, 5905], 29) == [(2, :hold(5900))]
}

test "a note that's longer than a piece can be takes two" {
  expect shapes(List<Pitch?>.filled(1024, 5700), 29) == [(1024, :hold(5700))]
  expect shapes(List<Pitch?>.filled(1025, 5700), 29).size == 2
}
