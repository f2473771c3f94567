// A passage that several files of tests share.

import melody { Breathing, Outline, Pitch, Track }

// Four notes, each after a silence of 50, 100, 250 or 240 ms.
pub fn track() -> Track {
  var pitches = List<Pitch?>()
  for (silent, voiced, pitch) in [(5, 40, 5700), (10, 40, 5900), (25, 40, 6400), (24, 16, 6200)] {
    pitches.grow_by(silent, none)
    pitches.grow_by(voiced, pitch)
  }

  Track { frame_micros: 10_000, pitches, marks: [5, 120] }
}

pub fn guide(breathing: Breathing) -> List<u8> { melody.encode(track(), 0, breathing) }

pub fn outline(shortest_ms: melody.BreathMillis) -> Outline {
  melody.decode(guide(Breathing { shortest_ms }))
}
