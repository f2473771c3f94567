// Times an hour of a voice, and of tracks that are hard for the search, at 100 frames a second.

import math { tau }
import melody { Pitch, Tolerance, Track, View }
import random
import ../demo/recitation

const frames = 360_000

fn main() {
  recited = recitation.make_up(seconds: 3600, seed: 1)
  for tolerance in [10, 25, 50] { measure("a recitation", recited, tolerance) }

  var rng = random.new(1)
  measure("noise", track_of(_ => rng.between(3600, 8400)), 25)
  measure("one steady note", track_of(_ => 5700), 25)
  measure(
    "one endless waver",
    track_of(
      frame => (5700.0 + 60.0 * (tau * F64(frame) / 20.0).sin()).round().to_int()
        else panic("a sine is finite")
    ),
    25,
  )
}

fn track_of(pitch_at: fn(Int) -> Pitch) -> Track {
  Track { frame_micros: 10_000, pitches: List<Pitch?>.filled_by(frames, frame => pitch_at(frame)) }
}

fn measure(name: Str, track: Track, tolerance: Tolerance) {
  started = Clock.monotonic()
  guide = melody.encode(track, tolerance)
  encoded = Clock.monotonic()
  outline = melody.decode(guide)
  decoded = Clock.monotonic()
  picture = View { ..View.of(outline, width: 720, height: 360), end: 1000 }.draw(outline)
  drawn = Clock.monotonic()

  rate = F64(guide.size) * 100.0 / F64(track.pitches.size)
  Console.print("{name}, within {tolerance} cents: {rate.to_fixed(2)} bytes a second")
  Console.print(
    "  encode {encoded - started}, decode {decoded - encoded}, draw the {picture.strokes.size} pieces of 10 seconds {drawn - decoded}"
  )
}
