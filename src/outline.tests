import ./segment { Glide }

test "each frame has the pitch of its own segment" {
  segments: List<Segment> = [
    Segment { start: 0, end: 2, shape: :hold(5700) },
    Segment { start: 2, end: 3, shape: :breath },
    Segment { start: 3, end: 6, shape: :glide(Glide { first: 5800, last: 6000 }) },
    Segment { start: 6, end: 7, shape: :hold(6100) },
  ]

  outline = assemble(10_000, 25, 7, segments, [])
  expect List.filled_by(7, frame => outline.pitch_at(frame))
    == [5700, 5700, none, 5800, 5900, 6000, 6100]
  expect outline.pitch_at(each(-1, 7, Int.min_value(), Int.max_value())) is none
}

test "an empty outline has no pitches" {
  expect assemble(10_000, 25, 0, [], []).pitch_at(0) is none
}
