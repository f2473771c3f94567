import ./outline { assemble }
import ./segment { Frame, FrameMicros, Segment, max_frames }

fn passage(frames: Frame, frame_micros: FrameMicros) -> Outline {
  assemble(frame_micros, 0, frames, [Segment { start: 0, end: frames, shape: :breath }], [])
}

test "the start rounds down to a frame's edge, and the end rounds up" {
  expect span_from_ms(passage(200, 10_000), each(200, 205, 209), each(701, 710))
    == Span { start: 20, end: 71 }
}

test "an end beyond the passage is the passage's end" {
  expect span_from_ms(passage(200, 10_000), 1999, each(2000, 2001, Int.max_value()))
    == Span { start: 199, end: 200 }
  expect span_from_ms(passage(max_frames, 1_000_000), max_frames * 1000 - 1, Int.max_value())
    == Span { start: max_frames - 1, end: max_frames }
}

test "a passage may end partway through a millisecond" {
  short = passage(25, 100)
  expect span_from_ms(short, 1, 2) == Span { start: 10, end: 20 }
  expect span_from_ms(short, 2, 3) == Span { start: 20, end: 25 }
  expect span_from_ms(short, 3, 4) fails :start_outside
}

test "times are refused for the first reason that applies" {
  outline = passage(200, 10_000)
  expect span_from_ms(outline, each(-1, Int.min_value()), each(-5, 500)) fails :negative_start
  expect span_from_ms(
    outline,
    each(300, 3000, Int.max_value()),
    each(300, Int.min_value()),
  ) fails :start_not_before_end
  expect span_from_ms(
    outline,
    each(2000, Int.max_value() - 1),
    Int.max_value(),
  ) fails :start_outside
}
