import codec
import melody { Breathing, Outline, Pitch, Segment, Track }

// Two phrases, with one misheard frame in the middle of the 410 ms breath between them.
fn misheard_breath() -> Track {
  var pitches = List<Pitch?>.filled(100, 5700)
  pitches.grow_by(41, none)
  pitches.grow_by(100, 5900)
  pitches[120] = 5700
  Track { frame_micros: 10_000, pitches }
}

fn guide_to(track: Track) -> List<u8> { melody.encode(track, 25, Breathing { shortest_ms: 250 }) }

fn silences(outline: Outline) -> List<Segment> {
  outline.segments.filter(segment => segment.shape.is_silent())
}

test "a cleared track has the breath that a stray frame hid" {
  guide = guide_to(misheard_breath().cleared(each(30, 11)))
  expect codec.hex(guide) == "014710e63c6235c3046b0c80"

  outline = melody.decode(guide)
  expect silences(outline) == [Segment { start: 100, end: 141, shape: :breath }]
  expect outline.stretches().map(stretch => (stretch.start, stretch.end - 1))
    == [(0, 99), (141, 240)]
}

test "a run as long as the shortest note stays, and encoding clears nothing" {
  track = each(misheard_breath().cleared(10), misheard_breath().cleared(0), misheard_breath())
  expect codec.hex(guide_to(track)) == "024710e63c6235c6d88da35867"
}

fn short_runs() -> Track {
  pitches: List<Pitch?> = [5700, none, 5800, 5800, none, 5900, none, 6000, 6000, 6000, none, 6100]
  Track { frame_micros: 10_000, pitches, marks: [5] }
}

fn without(track: Track, frames: [Size]) -> Track {
  var rest = copy track
  for frame in frames { rest.pitches[frame] = none }
  rest
}

test "short runs go, but those at the ends stay, and so do the marks" {
  track = short_runs()
  expect track.cleared(30) == without(track, [2, 3, 5])
  expect track.cleared(each(31, 60_000)) == without(track, [2, 3, 5, 7, 8, 9])
}

test "a run's length isn't rounded" {
  track = Track { ..short_runs(), frame_micros: 11_610 }
  expect track.cleared(23) == without(track, [5])
  expect track.cleared(24) == without(track, [2, 3, 5])
}

test "a track that's empty, silent or all voiced has nothing to clear" {
  pitches = List<Pitch?>.filled(each(0, 1, 3), each<Pitch?>(none, 5700))
  track = Track { frame_micros: each(1, 1_000_000), pitches, marks: [7, -1] }
  expect track.cleared(60_000) == track
}

test "a stray frame can be named as a gap only once it's cleared" {
  breathing = Breathing { shortest_ms: 250, gaps: [120] }
  expect melody.encode(misheard_breath(), 25, breathing) fails :misnamed(120, :voiced)

  guide = melody.encode(misheard_breath().cleared(30), 25, breathing)
  expect codec.hex(guide) == "024710e63c6235c3046b0cc0"

  outline = melody.decode(guide)
  expect silences(outline) == [Segment { start: 100, end: 141, shape: :gap }]
  expect outline.stretches().map(stretch => (stretch.start, stretch.end - 1)) == [(0, 240)]
}

test "clearing can join a named gap to an end silence, and then it's refused" {
  track = Track { frame_micros: 10_000, pitches: [none, 5700, none, none, 5900, 5900, 5900] }
  breathing = Breathing { shortest_ms: 250, gaps: [2] }
  expect silences(melody.decode(melody.encode(track, 25, breathing)))
    == [Segment { start: 0, end: 1, shape: :breath }, Segment { start: 2, end: 4, shape: :gap }]
  expect melody.encode(track.cleared(30), 25, breathing) fails :misnamed(2, :gap_at_end)
}
