import melody { Outline, Pitch, Tolerance, Track }
import random
import ./model { Model }

// Encodes a track, and has the model confirm that the guide is faithful and that none is shorter.
fn expect_shortest(track: Track, tolerance: Tolerance) -> Outline {
  guide = melody.encode(track, tolerance)
  outline = melody.decode(guide)
  plain = Model { track, tolerance }
  bits = plain.checked_bits(outline.segments)
  expect bits == plain.fewest_bits()
  expect guide.size == (plain.header_bits() + bits).ceil_div(8)
  expect outline.marks.map(mark => Int(mark)) == track.marks.sorted()
  outline
}

test "any pitches at all" (pitches: List<Pitch?>, tolerance: Tolerance, marks: List<u8>) {
  inside = marks.map(mark => Int(mark) % (pitches.size + 1))
  _ = expect_shortest(Track { frame_micros: 10_000, pitches, marks: inside }, tolerance)
}

// Generated pitches are seldom close together, so this makes lines that only just fit, or don't.
test "notes and slides, with noise" (seed: u32) {
  var rng = random.new(seed)
  tolerance = [0, 1, 2, 3, 10, 25, 50][rng.below(7)]
  var pitches = List<Pitch?>(), pitch = [0, 5700, 14_400][rng.below(3)]
  while pitches.size < 40 {
    slope = rng.below(2) * rng.between(-tolerance - 2, tolerance + 2)
    noise = rng.below(tolerance + 2)
    for _ in 0..rng.between(1, 30) {
      pitch = (pitch + slope).clamp(0, 14_400)
      pitches.push((pitch + rng.between(-noise, noise)).clamp(0, 14_400))
    }

    if rng.chance(0.3) { pitches.grow_by(rng.between(1, 12), none) }
  }

  _ = expect_shortest(Track { frame_micros: 10_000, pitches }, tolerance)
}
