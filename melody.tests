import ./src/encoding { is_guide_to }

fn phrase() -> Track {
  Track { frame_micros: 10_000, pitches: [none, 5700, 5710, none, none, 6200], marks: [1, 5] }
}

test "a guide keeps the pitches, the breaths and the marks" {
  received = decode(encode(phrase(), 29))
  expect List.filled_by(6, frame => received.pitch_at(frame))
    == [none, 5700, 5700, none, none, 6200]
  expect received.marks == [1, 5] and received.frame_count == 6
}

test "marks can be unsorted, repeated, in a breath or at either end" {
  expect decode(encode(Track { ..phrase(), marks: [6, 3, 0, 3] }, 29)).marks == [0, 3, 3, 6]
}

test "a mark outside the track is refused, and named" {
  mark = each(-1, 7, Int.min_value(), Int.max_value())
  _ = encode(Track { ..phrase(), marks: [2, mark] }, 29) catch problem {
    expect problem == :mark_outside(mark)
    return
  }

  panic("the mark was accepted")
}

test "an empty track has a guide" {
  expect decode(encode(Track { frame_micros: 1, pitches: [], marks: [0] }, 0)).segments == []
}

test "the lowest and highest pitches have a guide at every tolerance" {
  pitches: List<Pitch?> = [0, 14_400, 14_400, 0, 0, 1, 14_399]
  for tolerance in 0..=1200 {
    expect decode(encode(Track { frame_micros: 10_000, pitches }, tolerance)).frame_count == 7
  }
}

test "the check on each guide notices every kind of difference" {
  guide = encode(phrase(), 29)
  expect is_guide_to(guide, Track { ..phrase(), pitches: [none, 5671, 5729, none, none, 6200] }, 29)
  expect not is_guide_to(guide[1..], phrase(), 29) and not is_guide_to(guide, phrase(), 30)

  other = each(
    Track { ..phrase(), pitches: [none, 5670, 5700, none, none, 6200] },
    Track { ..phrase(), pitches: [none, 5700, 5700, none, none, 6230] },
    Track { ..phrase(), pitches: [none, 5700, 5700, 5700, none, 6200] },
    Track { ..phrase(), pitches: [none, 5700, none, none, none, 6200] },
    Track { ..phrase(), pitches: [none, 5700, 5700, none, none] },
    Track { ..phrase(), marks: [1, 4] },
    Track { ..phrase(), marks: [1] },
    Track { ..phrase(), frame_micros: 10_001 },
  )

  expect not is_guide_to(guide, other, 29)
}

test "a guide with any one bit flipped is refused, or can be drawn" {
  slide = List<Pitch?>.filled_by(20, frame => 5700 + 20 * frame)
  wobble = List<Pitch?>.filled_by(60, frame => [6100, 6200, 6100, 6000][frame % 4])
  guide = encode(
    Track { frame_micros: 50_000, pitches: slide + phrase().pitches + wobble, marks: [0, 26] },
    29,
    each(Breathing {}, Breathing { gaps: [20] }),
  )
  expect decode(guide).segments.any(segment => segment.shape is :waver(_))

  var damaged = copy guide
  bit = each(0..8 * guide.size)
  damaged[bit / 8] ^= u8(1) << (bit % 8)
  received = decode(damaged) catch _ { return }
  picture = View.of(received, 100, 100).draw(received)
  expect picture.strokes.size + picture.breaths.size + picture.bridges.size
    == received.segments.size
}

test "every pitch is given to the frequencies within half a cent of it" {
  offset = each(-0.499, 0.0, 0.499)
  hertz = List.filled_by(14_401, cents => 440.0 * (2.0).pow((F64(cents - 6900) + offset) / 1200.0))
  pitches = List<Pitch?>.filled_by(14_401, cents => cents)
  expect hertz.map(pitch_of) == pitches
  expect Track.from_hertz(10_000, hertz).pitches == pitches
}

test "a frequency outside the range has no pitch" {
  expect pitch_of(each(0.0, -440.0, 8.17, 33_500.0, 0.0 / 0.0, F64.infinity())) is none
}
