// The passages that several files of tests share. Frames are 10 ms, and "frames 5 to
// 44" includes both.

import melody { BreathMillis, Breathing, Outline, Pitch, Track }
import ./helpers { from_hex }

// Four notes, at frames 5 to 44, 55 to 94, 120 to 159 and 184 to 199. The silences before them last
// 50, 100, 250 and 240 ms.
pub fn four_notes() -> Track {
  var pitches = List<Pitch?>()
  for (silent, voiced, pitch) in [(5, 40, 5700), (10, 40, 5900), (25, 40, 6400), (24, 16, 6200)] {
    pitches.grow_by(silent, none)
    pitches.grow_by(voiced, pitch)
  }

  Track { frame_micros: 10_000, pitches, marks: [5, 120] }
}

pub fn encode_four_notes(breathing: Breathing) -> List<u8> {
  melody.encode(four_notes(), 0, breathing)
}

pub fn four_notes_outline(shortest_ms: BreathMillis) -> Outline {
  melody.decode(encode_four_notes(Breathing { shortest_ms }))
}

// With a shortest breath of 250 ms, the second silence and the fourth are gaps.
pub fn four_notes_guide() -> List<u8> {
  from_hex("02471082323416e6625f114bc03221025e00fa47d5c0320a")
}

test "the guide to the four notes has these very bytes" {
  expect encode_four_notes(Breathing { shortest_ms: 250 }) == four_notes_guide()
}

// Two holds at a tolerance of 25 cents, with a breath between them at frames 100 to 149. Its one
// mark was tapped a frame early, at 149.
pub fn early_mark_guide() -> List<u8> { from_hex("014710e63eae551ae1ca358640") }
