import math { tau }
import melody { Pitch, Pixels, Point, Track, View }

const tolerance = 25

// A second of vibrato at 5 Hz, and then silence to the end of the passage.
fn vibrato_in(seconds: Size) -> Track {
  var pitches = List<Pitch?>.filled_by(101, frame => {
    pitch = 5695.0 + 153.0 * (tau * (0.125 + F64(frame) / 20.0)).sin()
    pitch.round().to_int() else panic("a sine is finite")
  })

  pitches.grow_to(100 * seconds, none)
  Track { frame_micros: 10_000, pitches }
}

// Returns a view with a row for each cent, and the points that it draws.
fn drawn(track: Track, width: Pixels) -> (View, List<Point>) {
  outline = melody.decode(melody.encode(track, tolerance))
  whole = View.of(outline, width, height: 1)
  view = View { ..whole, height: whole.range.high - whole.range.low + 2 * whole.margin + 1 }
  (view, view.draw(outline).strokes.flat_map(stroke => stroke.points))
}

test "a vibrato is drawn as deep as it was sung, in a passage of any length" {
  track = vibrato_in(seconds: each(7, 36, 37, 300, 600, 1200))
  (view, points) = drawn(track, width: 720)
  for pitch in track.pitches.filter_map(pitch => pitch) {
    expect points.any(point => point.y <= view.y(pitch) + tolerance)
    expect points.any(point => point.y >= view.y(pitch) - tolerance)
  }
}

test "a vibrato's crest isn't drawn where its trough was sung" {
  track = vibrato_in(seconds: each(7, 36, 37, 60, 300))
  (view, points) = drawn(track, width: 720)
  for point in points {
    expect any frame in 0..101 {
      view.x(frame) == point.x
        and track.pitches[frame] is some(pitch)
        and (view.y(pitch) - point.y).abs() <= tolerance
    }
  }
}
