import random
import ./segment { Segment }

// The quick tests that skip candidates are most likely to go wrong for a voice that's at the very
// edge of the tolerance, so each frame of this one is.
fn is_found(finder: Finder, shape: Shape, length: Length, seed: u32) -> Bool {
  var rng = random.new(seed)
  piece = Segment { start: 0, end: length, shape }
  targets = List.filled_by(length, frame => {
    drawn = piece.pitch_at(frame, finder.frame_micros) else panic("a piece has a pitch")
    finder.target(drawn + [-1, 1][rng.below(2)] * finder.tolerance)
  })

  var found = false
  finder.each(targets, candidate => {
    if candidate.shape == shape and candidate.length == length { found = true }
  })

  found
}

type Narrow = Int where 0 <= it <= 300

test "a glide that only just fits is found" (tolerance: Narrow, rise: i8, run: u8, seed: u32) {
  finder = Finder(10_000, tolerance)
  first = 7200 / finder.step * finder.step
  last = first + Int(rise) % 30 * finder.step
  shape: Shape = if first == last { :hold(first) } else { :glide(Glide { first, last }) }
  expect is_found(finder, shape, Int(run) + 2, seed)
}

test "a waver that only just fits is found, at every rate, phase and depth" {
  set_time_limit(120s)
  frame_micros = each(2902, 10_000, 25_000)
  tolerance = each(0, 25)
  finder = Finder(frame_micros, tolerance)
  center = 7200 / finder.step * finder.step
  for rate in 8..40 {
    for phase in 0..8 {
      depth = (2 + (rate + 5 * phase) % 16) * finder.step
      two_cycles = (8_000_000).ceil_div(frame_micros * rate)
      expect is_found(
        finder,
        :waver(Waver { center, depth, rate, phase }),
        two_cycles,
        u32(8 * rate + phase),
      )
    }
  }
}
