import codec
import melody { Breathing, NameProblem, Outline, Pitch, Segment, Shape, Track }
import random { Rng }
import ./model { Model }
import ./samples { encode_four_notes, four_notes, four_notes_outline }

// The first and the last frame of each segment that has this shape.
fn frames_of(outline: Outline, shape: Shape) -> List<(Int, Int)> {
  outline.segments
    .filter(segment => segment.shape == shape)
    .map(segment => (Int(segment.start), segment.end - 1))
}

fn pieces(outline: Outline) -> List<Segment> {
  outline.segments.filter(segment => not segment.shape.is_silent())
}

test "a silence is a breath if it lasts long enough, or is at an end" {
  outline = four_notes_outline(250)
  expect frames_of(outline, :breath) == [(0, 4), (95, 119)]
  expect frames_of(outline, :gap) == [(45, 54), (160, 183)]
  expect outline.pitch_at(50) is none

  longer = four_notes_outline(each(251, 60_000))
  expect frames_of(longer, :breath) == [(0, 4)] and longer.marks == [5, 120]
}

test "a guide without gaps is of version 1, with these very bytes" {
  guide = each(melody.encode(four_notes(), 0), encode_four_notes(Breathing { shortest_ms: 100 }))
  expect codec.hex(guide) == "01471082323416e6625f114bc03221025e00fa47d5c03200"
  outline = melody.decode(guide)
  expect frames_of(outline, :breath).size == 4 and frames_of(outline, :gap) == []
}

test "a guide with gaps is little larger, and is refused if it's cut short" {
  guide = encode_four_notes(Breathing { shortest_ms: 250 })
  expect guide.size <= 27
  expect melody.decode(guide[..each(0..guide.size)]) fails :truncated
}

test "a name overrules a silence's length, and changes no piece" {
  outline = melody.decode(encode_four_notes(Breathing {
    shortest_ms: 250,
    breaths: [54, 45, 54],
    gaps: [119],
  }))

  expect frames_of(outline, :breath) == [(0, 4), (45, 54)]
  expect frames_of(outline, :gap) == [(95, 119), (160, 183)]
  expect pieces(outline).size == 4 and pieces(outline) == pieces(four_notes_outline(0))
}

fn refusal(track: Track, breathing: Breathing) -> melody.InvalidTrack? {
  _ = melody.encode(track, 0, breathing) catch problem { return problem }
  none
}

fn is_refused(breaths: [Int], gaps: [Int], frame: Int, problem: NameProblem) -> Bool {
  refusal(four_notes(), Breathing { breaths, gaps }) == :misnamed(frame, problem)
}

test "the lowest frame that can't be named is refused, with the reason" {
  expect is_refused(breaths: [44], gaps: [], 44, :voiced)
  expect is_refused(breaths: [], gaps: [200], 200, :outside)
  expect is_refused(breaths: [54], gaps: [45], 45, :both_ways)
  expect is_refused(breaths: [], gaps: [2], 2, :gap_at_end)
  expect is_refused(breaths: [200], gaps: [130], 130, :voiced)
  expect is_refused(
    breaths: [44, Int.max_value()],
    gaps: [Int.min_value()],
    Int.min_value(),
    :outside,
  )
}

test "an end silence that's named both ways is refused as that" {
  expect is_refused(breaths: [1], gaps: [2], 1, :both_ways)
  expect is_refused(breaths: [2], gaps: [1], 1, :both_ways)
}

test "a mark outside the track is refused before a name" {
  expect refusal(Track { ..four_notes(), marks: [201] }, Breathing { gaps: [2] })
    == :mark_outside(201)
}

test "a silence's length isn't rounded" {
  pitches: List<Pitch?> = [5700] + List<Pitch?>.filled(21, none) + [5900]
  (shortest_ms, shape) = each((243, Shape.breath), (244, Shape.gap))
  guide = melody.encode(Track { frame_micros: 11_610, pitches }, 0, Breathing { shortest_ms })
  expect frames_of(melody.decode(guide), shape) == [(1, 21)]
}

test "a silent track is one breath, and an empty one has none" {
  (frames, breaths) = each((3, 1), (0, 0))
  track = Track { frame_micros: 10_000, pitches: List<Pitch?>.filled(frames, none) }
  outline = melody.decode(melody.encode(track, 0, Breathing { shortest_ms: 250 }))
  expect outline.segments.size == breaths and frames_of(outline, :breath).size == breaths
}

test "a thousand breaths and a thousand gaps take a bit each" {
  var pitches = List<Pitch?>()
  for _ in 0..1000 {
    pitches.grow_by(20, 5700)
    pitches.grow_by(5, none)
    pitches.grow_by(20, 5900)
    pitches.grow_by(30, none)
  }

  track = Track { frame_micros: 10_000, pitches }
  expect melody.encode(track, 0).size == 8255
  guide = melody.encode(track, 0, Breathing { shortest_ms: 250 })
  outline = melody.decode(guide)
  expect guide.size <= 8508
  expect frames_of(outline, :breath).size == 1000 and frames_of(outline, :gap).size == 1000
  expect outline.stretches().size == 1000
}

// Makes up short notes and silences, with names that are mostly on silent frames.
fn made_up(edit rng: Rng) -> Model {
  var pitches = List<Pitch?>(), silent = List<Int>()
  for _ in 0..rng.below(9) {
    if rng.chance(0.8) { pitches.grow_by(rng.between(1, 3), rng.between(5600, 5900)) }
    for _ in 0..rng.below(5) {
      silent.push(pitches.size)
      pitches.push(none)
    }
  }

  var breathing = Breathing { shortest_ms: rng.below(6) }
  for _ in 0..rng.below(6) {
    anywhere = rng.between(-2, pitches.size + 1)
    frame = if rng.chance(0.9) { rng.choice(silent) else anywhere } else { anywhere }
    if rng.chance(0.5) { breathing.breaths.push(frame) } else { breathing.gaps.push(frame) }
  }

  frame_micros = [999, 1000, 1001][rng.below(3)]
  track = Track { frame_micros, pitches, marks: [rng.below(pitches.size + 1)] }
  Model { track, tolerance: 25, breathing }
}

test "breaths, gaps, stretches, sizes and refusals are as the model says" {
  var refused = 0, with_gaps = 0
  for seed in 0..2000 {
    var rng = random.new(seed)
    plain = made_up(edit rng)
    if plain.misnamed().min_by(found => found.0) is some((frame, problem)) {
      expect refusal(plain.track, plain.breathing) == :misnamed(frame, problem)
      refused += 1
      continue
    }

    guide = melody.encode(plain.track, 25, plain.breathing)
    outline = melody.decode(guide)
    for segment in outline.segments {
      kind: Shape? = if segment.shape.is_silent() { segment.shape } else { none }
      for frame in segment.start..segment.end { expect plain.kind_at(frame) == kind }
    }

    stretches = outline.stretches()
    expect stretches.map(stretch => (Int(stretch.start), Int(stretch.end))) == plain.stretches()
    for frame in -1..=outline.frame_count {
      expect outline.stretch_at(frame)
        == stretches.first_where(stretch => stretch.start <= frame < stretch.end)
    }

    expect guide.size == (plain.header_bits() + plain.fewest_bits() + plain.flag_bits()).ceil_div(8)

    unchosen = melody.encode(plain.track, 25)
    expect pieces(outline) == pieces(melody.decode(unchosen))
    expect outline.marks == melody.decode(unchosen).marks
    if plain.flag_bits() == 0 { expect guide == unchosen } else { with_gaps += 1 }
  }

  expect refused >= 400 and with_gaps >= 400
}
