import ./segment { Glide, Shape, Waver }
import ../tests/helpers { outline_of }

test "each frame has the pitch of its own segment" {
  segments: List<Segment> = [
    Segment { start: 0, end: 2, shape: :hold(5700) },
    Segment { start: 2, end: 3, shape: :breath },
    Segment { start: 3, end: 6, shape: :glide(Glide { first: 5800, last: 6000 }) },
    Segment { start: 6, end: 7, shape: :hold(6100) },
  ]

  outline = assemble(10_000, 25, 7, segments, [])
  expect List.filled_by(7, frame => outline.pitch_at(frame))
    == [5700, 5700, none, 5800, 5900, 6000, 6100]
  expect outline.pitch_at(each(-1, 7, Int.min_value(), Int.max_value())) is none
}

test "an empty outline has no pitches" {
  expect assemble(10_000, 25, 0, [], []).pitch_at(0) is none
}

fn tune() -> Outline {
  shapes: List<Shape> = [
    :hold(5000),
    :breath,
    :glide(Glide { first: 5300, last: 4900 }),
    :waver(Waver { center: 5400, depth: 100, rate: 20, phase: 0 }),
  ]

  outline_of(shapes, frames_each: 30, marks: [0])
}

test "the range takes in a glide's ends and a waver's crests" {
  expect tune().range() == Range { low: 4900, high: 5500 }
  expect outline_of([:breath], frames_each: 30).range() is none
}

test "a melody moves to the middle of a student's voice" {
  expect tune().centered_on(6400).range() == Range { low: 6100, high: 6700 }
  expect outline_of([:breath], frames_each: 30).centered_on(6400).frame_count == 30
}

test "a melody can move to the ends of the pitch range, and no further" {
  expect tune().transposed(-4900).range() == Range { low: 0, high: 600 }
  expect tune().transposed(8900).range() == Range { low: 13_800, high: 14_400 }
  expect tune().transposed(each(-4901, 8901, Int.min_value(), Int.max_value())) fails OutOfRange {}
}

test "transposing moves every frame alike, and nothing else" {
  cents = each(-1201, 0, 7, 1200)
  original = tune()
  moved = original.transposed(cents)
  expect moved.marks == original.marks and moved.frame_count == 120
  for frame in 0..120 {
    expect moved.pitch_at(frame).map(pitch => pitch - cents)
      == original.pitch_at(frame).map(pitch => Int(pitch))
  }
}

test "a melody can be centered wherever it has room on both sides" {
  expect tune().centered_on(300).range() == Range { low: 0, high: 600 }
  expect tune().centered_on(14_100).range() == Range { low: 13_800, high: 14_400 }
  expect tune().centered_on(each(0, 299, 14_101, 14_400)) fails OutOfRange {}
}
