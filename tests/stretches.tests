// Where the stretches are, and their ranges. Their marks are in tests/stretch_marks.tests.

import melody { Breathing, Glide, Pitch, Range, Shape, Stretch, Track, Waver }
import ./helpers { outline_of }
import ./samples { encode_four_notes, four_notes_outline }

const first = Stretch { start: 5, end: 95, range: Range { low: 5700, high: 5900 } }
const second = Stretch { start: 120, end: 200, range: Range { low: 6200, high: 6400 } }

test "a stretch runs from one breath to the next, across any gaps" {
  expect four_notes_outline(250).stretches() == [first, second]
  expect four_notes_outline(251).stretches()
    == [Stretch { start: 5, end: 200, range: Range { low: 5700, high: 6400 } }]
  expect four_notes_outline(each(0, 100)).stretches().size == 4
}

test "a frame is in its own stretch, or in none" {
  outline = four_notes_outline(250)
  expect outline.stretch_at(each(5, 50, 94)) == first
  expect outline.stretch_at(each(120, 199)) == second
  expect [-1, 4, 95, 119, 200, Int.min_value(), Int.max_value()].all(
    frame => outline.stretch_at(frame) is none
  )
}

test "stretches follow the teacher's names" {
  guide = encode_four_notes(Breathing { shortest_ms: 250, breaths: [54, 45, 54], gaps: [119] })
  expect melody.decode(guide).stretches().map(stretch => (stretch.start, stretch.end - 1))
    == [(5, 44), (55, 199)]
}

test "a silent track and an empty one have no stretch" {
  track = Track { frame_micros: 10_000, pitches: List<Pitch?>.filled(each(3, 0), none) }
  outline = melody.decode(melody.encode(track, 0, Breathing { shortest_ms: 250 }))
  expect outline.stretches() == [] and outline.stretch_at(0) is none
}

test "a stretch's range takes in its own glides and crests, and no others" {
  shapes: List<Shape> = [
    :hold(5000),
    :breath,
    :glide(Glide { first: 5300, last: 4900 }),
    :waver(Waver { center: 5400, depth: 100, rate: 20, phase: 0 }),
  ]

  expect outline_of(shapes, frames_each: 30).stretches() == [
    Stretch { start: 0, end: 30, range: Range { low: 5000, high: 5000 } },
    Stretch { start: 60, end: 120, range: Range { low: 4900, high: 5500 } },
  ]
}

test "there's no stretch between breaths that touch" {
  outline = outline_of(
    [:breath, :breath, :hold(5000), :breath, :breath, :hold(5100), :breath, :breath],
    frames_each: 30,
  )
  expect outline.stretches().map(stretch => (stretch.start, stretch.end)) == [(60, 90), (150, 180)]
}
