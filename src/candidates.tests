import random
import ./segment { Segment }

type Wanted { shape: Shape, length: Length, found: Candidate? = none }

Wanted is Visitor {
  spec fn accepts(self, _piece: Candidate) -> Bool { true }

  spec fn has_weighed(self, _piece: Candidate) -> Bool { true }

  fn visit(edit self, piece: Candidate) {
    if piece.shape == @shape and piece.length == @length { @found = piece }
  }
}

// The quick tests that skip candidates are most likely to go wrong for a voice that's at the very
// edge of the tolerance, so each frame of this one is.
fn is_found(finder: Finder, shape: Shape, length: Length, seed: u32) -> Bool {
  var rng = random.new(seed)
  piece = Segment { start: 0, end: length, shape }
  targets = List.filled_by(length, frame => {
    drawn = piece.pitch_at(frame, finder.frame_micros) else panic("a piece has a pitch")
    finder.target(drawn + [-1, 1][rng.below(2)] * finder.tolerance)
  })

  var wanted = Wanted { shape, length }
  finder.each(targets, edit wanted)
  candidate = wanted.found else return false

  // Eight more of a piece take as many bytes as one takes bits.
  written_bits = guide_size(finder, candidate, 9) - guide_size(finder, candidate, 1)
  expect candidate.bits + format.jump_bits(candidate.entry - candidate.exit) == written_bits
  true
}

// A long breath follows the pieces, so that the rest of the guide is the same size for any count.
fn guide_size(finder: Finder, piece: Candidate, count: Size) -> Size {
  var segments = List.filled_by(count, i => Segment {
    start: i * piece.length,
    end: (i + 1) * piece.length,
    shape: piece.shape,
  })

  segments.push(Segment { start: count * piece.length, end: 100_000, shape: :breath })
  format.write(outline.assemble(finder.frame_micros, finder.tolerance, 100_000, segments, [])).size
}

type Narrow = Int where 0 <= it <= 300

test "a glide that only just fits is found" (tolerance: Narrow, rise: i8, run: u8, seed: u32) {
  finder = Finder(10_000, tolerance)
  first = 7200 / finder.step * finder.step
  last = first + Int(rise) % 30 * finder.step
  shape: Shape = if first == last { :hold(first) } else { :glide(Glide { first, last }) }
  expect is_found(finder, shape, Int(run) + 2, seed)
}

test "a waver that only just fits is found, at every rate, phase and depth" {
  set_time_limit(120s)
  frame_micros = each(2902, 10_000, 25_000)
  tolerance = each(0, 25)
  finder = Finder(frame_micros, tolerance)
  center = 7200 / finder.step * finder.step
  for rate in 8..40 {
    for phase in 0..8 {
      depth = (2 + (rate + 5 * phase) % 16) * finder.step
      two_cycles = (8_000_000).ceil_div(frame_micros * rate)
      expect is_found(
        finder,
        :waver(Waver { center, depth, rate, phase }),
        two_cycles,
        u32(8 * rate + phase),
      )
    }
  }
}
