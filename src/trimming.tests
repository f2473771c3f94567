import ./segment { max_frames }

const waver = Waver { center: 6120, depth: 102, rate: 20, phase: 0 }

test "up to 1,024 frames can be cut from the longest waver" {
  longest = Segment { start: 0, end: max_frames, shape: :waver(waver) }
  expect trimmed(longest, Span { start: 5, end: 1029 }, 10_000, 17)
    == [Segment { start: 5, end: 1029, shape: :waver(Waver { ..waver, phase: 2 }) }]

  end = each(1030, max_frames - 1)
  expect trimmed(longest, Span { start: 5, end }, 10_000, 17) == [Segment { ..longest, end }]
}

test "the longest glide is kept whole, without comparing all its frames" {
  longest = Segment { start: 0, end: max_frames, shape: :glide(Glide { first: 0, last: 17 }) }
  wanted = Span { start: 1 << 31, end: each((1 << 31) + 1, max_frames - 1) }
  expect trimmed(longest, wanted, 10_000, 17) == [longest]
}

test "billions of frames aren't divided afresh, even in steps of one cent" {
  longest = Segment { start: 0, end: max_frames, shape: :glide(Glide { first: 0, last: 17 }) }
  expect trimmed(longest, Span { start: 1, end: max_frames }, 10_000, 1) == [longest]
}
