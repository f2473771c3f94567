// Makes up a recitation in the scale of maqam Bayati, as a tracker would measure it every 10 ms.

import math { tau }
import melody { Track }
import random { Rng }

const frame_micros = 10_000

// Cents above the tonic. The second note lies between a piano's keys.
const scale: List<F64> = [0.0, 150.0, 300.0, 500.0, 700.0, 800.0, 1000.0]
const tonic_hertz = 146.8

// Returns whole phrases that last at least this long.
pub fn make_up(seconds: Size, seed: Int) -> Track {
  var rng = random.new(seed), hertz = List<F64>(), marks = List<Int>()
  while hertz.size < seconds * 100 {
    marks.push(hertz.size)

    // A real voice drifts, and a tracker adds some noise of its own.
    var drift = 0.0
    for cents in phrase(edit rng) {
      drift = 0.95 * drift + 1.5 * rng.normal()
      hertz.push(tonic_hertz * (2.0).pow((cents + drift + 3.0 * rng.normal()) / 1200.0))
    }

    hertz.grow_by(rng.between(40, 80), 0.0)
  }

  Track.from_hertz(frame_micros, hertz, marks)
}

// A phrase climbs from the tonic, and comes back to end on a long note.
fn phrase(edit rng: Rng) -> List<F64> {
  var cents = List<F64>(), degree = 0
  for _ in 0..rng.between(2, 4) {
    degree = min(degree + rng.between(1, 2), scale.size - 1)
    sing(edit cents, scale[degree], rng.between(25, 90), edit rng)
  }

  while degree > 1 {
    degree -= 1
    sing(edit cents, scale[degree], rng.between(20, 80), edit rng)
  }

  sing(edit cents, 0.0, rng.between(90, 150), edit rng)
  cents
}

// Slides to a note and stays on it. Most long notes waver.
fn sing(edit cents: List<F64>, note: F64, frames: Size, edit rng: Rng) {
  before = cents.last() else -100.0
  slide = rng.between(8, 25)
  for t in 0..slide {
    cents.push(before + (note - before) * (1.0 - (tau / 2.0 * F64(t) / F64(slide)).cos()) / 2.0)
  }

  depth = if frames > 60 and rng.chance(0.7) { 45.0 + 45.0 * rng.float() } else { 0.0 }
  rate = 4.5 + 2.0 * rng.float()
  for t in 0..frames {
    cents.push(note + depth * (tau * rate * F64(t) / 100.0).sin())
  }
}
