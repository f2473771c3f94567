import math { tau }
import melody { Band, Picture, Pitch, Pixels, Point, Range, Track, View }
import ./helpers { lines }
import ./samples { four_notes_outline }

const tolerance = 25

// A second of vibrato at 5 Hz, and then silence to the end of the passage.
fn vibrato_in(seconds: Size) -> Track {
  var pitches = List<Pitch?>.filled_by(101, frame => {
    pitch = 5695.0 + 153.0 * (tau * (0.125 + F64(frame) / 20.0)).sin()
    pitch.round().to_int() else panic("a sine is finite")
  })

  pitches.grow_to(100 * seconds, none)
  Track { frame_micros: 10_000, pitches }
}

// Returns a view with a row for each cent, and the points that it draws.
fn drawn(track: Track, width: Pixels) -> (View, List<Point>) {
  outline = melody.decode(melody.encode(track, tolerance))
  whole = View.of(outline, width, height: 1)
  view = View { ..whole, height: whole.range.high - whole.range.low + 2 * whole.margin + 1 }
  (view, view.draw(outline).strokes.flat_map(stroke => stroke.points))
}

test "a vibrato is drawn as deep as it was sung, in a passage of any length" {
  track = vibrato_in(seconds: each(7, 36, 37, 300, 600, 1200))
  (view, points) = drawn(track, width: 720)
  for pitch in track.pitches.filter_map(pitch => pitch) {
    expect points.any(point => point.y <= view.y(pitch) + tolerance)
    expect points.any(point => point.y >= view.y(pitch) - tolerance)
  }
}

test "a vibrato's crest isn't drawn where its trough was sung" {
  track = vibrato_in(seconds: each(7, 36, 37, 60, 300))
  (view, points) = drawn(track, width: 720)
  for point in points {
    expect any frame in 0..101 {
      view.x(frame) == point.x
        and track.pitches[frame] is some(pitch)
        and (view.y(pitch) - point.y).abs() <= tolerance
    }
  }
}

fn bridges(picture: Picture) -> List<List<(Int, Int)>> {
  picture.bridges.map(bridge => [bridge.from, bridge.to].map(point => (point.x, point.y)))
}

test "a passage has bands for its breaths, and bridges for the gaps in view" {
  outline = four_notes_outline(250)
  view = View.of(outline, width: 200, height: 901)
  whole = view.draw(outline)
  expect whole.strokes.size == 4
  expect whole.breaths == [Band { left: 0, right: 5 }, Band { left: 95, right: 120 }]
  expect bridges(whole) == [[(44, 800), (55, 600)], [(159, 100), (184, 300)]]

  zoomed = View { ..view, start: 48, end: 52 }.draw(outline)
  expect zoomed.strokes == [] and zoomed.breaths == []
  expect bridges(zoomed) == [[(-200, 800), (350, 600)]]
  expect View { ..view, start: 5, end: 45 }.draw(outline).bridges == []
}

test "a stretch fills the screen, in any vocal range" {
  (cents, low, high) = each((0, 6200, 6400), (-700, 5500, 5700))
  outline = four_notes_outline(250).transposed(cents)
  stretch = outline.stretches()[1]
  expect stretch.range == Range { low, high }

  picture = View.of_stretch(stretch, width: 80, height: 401).draw(outline)
  expect lines(picture) == [[(0, 100), (39, 100)], [(64, 300), (79, 300)]]
  expect bridges(picture) == [[(39, 100), (64, 300)]]
  expect picture.marks == [0] and picture.breaths == []
}
