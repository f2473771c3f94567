import math { tau }
import melody { Outline, Pitch, Tolerance, Track }
import random
import ./model { Model }

// Encodes a track, and has the model confirm that the guide is faithful and that none is shorter.
fn expect_shortest(track: Track, tolerance: Tolerance) -> Outline {
  guide = melody.encode(track, tolerance)
  outline = melody.decode(guide)
  plain = Model { track, tolerance }
  bits = plain.checked_bits(outline.segments)
  expect bits == plain.fewest_bits()
  expect guide.size == (plain.header_bits() + bits).ceil_div(8)
  expect outline.marks.map(mark => Int(mark)) == track.marks.sorted()
  outline
}

// The same, and that each tie went to the closest piece.
fn expect_best(track: Track, tolerance: Tolerance) -> Outline {
  outline = expect_shortest(track, tolerance)
  Model { track, tolerance }.expect_closest(outline.segments)
  outline
}

test "any pitches at all" (pitches: List<Pitch?>, tolerance: Tolerance, marks: List<u8>) {
  inside = marks.map(mark => Int(mark) % (pitches.size + 1))
  _ = expect_best(Track { frame_micros: 10_000, pitches, marks: inside }, tolerance)
}

// Generated pitches are seldom close together, so this makes lines that only just fit, or don't.
test "notes and slides, with noise" (seed: u32) {
  var rng = random.new(seed)
  tolerance = [0, 1, 2, 3, 10, 25, 50][rng.below(7)]
  var pitches = List<Pitch?>(), pitch = [0, 5700, 14_400][rng.below(3)]
  while pitches.size < 40 {
    slope = rng.below(2) * rng.between(-tolerance - 2, tolerance + 2)
    noise = rng.below(tolerance + 2)
    for _ in 0..rng.between(1, 30) {
      pitch = (pitch + slope).clamp(0, 14_400)
      pitches.push((pitch + rng.between(-noise, noise)).clamp(0, 14_400))
    }

    if rng.chance(0.3) { pitches.grow_by(rng.between(1, 12), none) }
  }

  _ = expect_best(Track { frame_micros: 10_000, pitches }, tolerance)
}

// Some of these are too slow, fast, shallow or deep to be wavers, or reach the ends of the pitch
// range.
test "vibrato between two notes, with noise" {
  set_time_limit(120s)
  var wavers = 0
  for seed in 0..60 {
    var rng = random.new(seed)
    frame_micros = [11_610, 20_000, 25_000, 40_000, 125_000][rng.below(5)]
    tolerance = [1, 10, 25, 50, 300][rng.below(5)]
    depth = rng.between(tolerance, 13 * tolerance)
    center = [depth, 5700, 5700, 14_400 - depth][rng.below(4)]
    hertz = 1.8 + 8.2 * rng.float()
    phase = rng.float()
    noise = rng.below(tolerance / 2 + 1)

    var pitches = List<Pitch?>.filled(rng.below(4), center)
    for t in 0..rng.between(20, 45) {
      swing = F64(depth) * (tau * (phase + hertz * F64(t * frame_micros) / 1e6)).sin()
      pitch = F64(center + rng.between(-noise, noise)) + swing
      pitches.push(pitch.round().to_int_clamped(0, 14_400))
    }

    pitches.grow_by(rng.below(2), none)
    pitches.grow_by(rng.below(4), center)
    outline = expect_best(Track { frame_micros, pitches }, tolerance)
    wavers += outline.segments.count(segment => segment.shape is :waver(_))
  }

  // Without wavers, this test would show nothing about them.
  expect wavers >= 15
}

fn vibrato(hertz: F64, depth: Int, phase: F64, frames: Size) -> List<Int> {
  List.filled_by(frames, t => {
    pitch = 5700.0 + F64(depth) * (tau * (phase + hertz * F64(t) / 100.0)).sin()
    pitch.round().to_int() else panic("a sine is finite")
  })
}

fn with_noise(pitches: [Int], noise: Int, seed: Int) -> Track {
  var rng = random.new(seed)
  noisy = List<Pitch?>.filled_by(pitches.size, t => pitches[t] + rng.between(-noise, noise))
  Track { frame_micros: 10_000, pitches: noisy }
}

test "vibrato at 10 ms frames, from the slowest to the fastest" {
  set_time_limit(120s)
  hertz = each(2.0, 4.3, 5.5, 6.9, 9.75)
  (tolerance, depth) = each((10, 119), (25, 45), (25, 90), (50, 200))
  cycles = vibrato(hertz, depth, 0.375, (260.0 / hertz).to_int() else panic("a rate is positive"))
  outline = expect_best(with_noise([5400, 5500] + cycles + [5900], tolerance / 3, depth), tolerance)

  // Between two of the rates that a waver can have, a deep vibrato may drift out of the tolerance.
  may_drift = depth > 10 * tolerance and (4.0 * hertz).round() != 4.0 * hertz
  expect may_drift or outline.segments.any(segment => segment.shape is :waver(_))
}

test "a note that's about as long as a piece can be" {
  set_time_limit(120s)
  frames = each(1024, 1025)
  outline = expect_shortest(with_noise(List.filled(frames, 5700), 4, frames), 4)
  expect outline.segments.size == frames.ceil_div(1024)
}

test "a slide that's about as long as a piece can be" {
  set_time_limit(120s)
  frames = each(1024, 1025)
  outline = expect_shortest(with_noise(List.filled_by(frames, t => 4500 + 3 * t), 4, frames), 4)
  expect outline.segments.size == frames.ceil_div(1024)
}

test "a vibrato that's about as long as a piece can be" {
  set_time_limit(120s)
  frames = each(1024, 1025)
  outline = expect_shortest(with_noise(vibrato(5.25, 85, 0.0, frames), 15, frames), 25)
  expect outline.segments.size == frames.ceil_div(1024)
  expect outline.segments.any(segment => segment.shape is :waver(_))
}
