import random
import ./outline { assemble }
import ./segment { Glide, Phase, Rate, Waver, max_frames }
import ../tests/helpers { lines }

const vibrato = Waver { center: 5050, depth: 40, rate: 20, phase: 0 }

// Frames are 25 ms, so the waver has eight to a cycle.
fn tune() -> Outline {
  segments: List<Segment> = [
    Segment { start: 0, end: 4, shape: :hold(5000) },
    Segment { start: 4, end: 9, shape: :glide(Glide { first: 5020, last: 5100 }) },
    Segment { start: 9, end: 10, shape: :breath },
    Segment { start: 10, end: 26, shape: :waver(vibrato) },
  ]

  assemble(25_000, 10, 26, segments, [0, 10, 26])
}

// Ten pixels to a frame, and one to a cent.
const whole = View {
  start: 0,
  end: 26,
  range: Range { low: 5000, high: 5100 },
  width: 260,
  height: 101,
}

test "pieces are joined, except across a breath" {
  picture = whole.draw(tune())
  expect picture.strokes.size == 3
  expect lines(picture)[0] == [(0, 100), (30, 100), (40, 80)]
  expect lines(picture)[1] == [(40, 80), (80, 0)]
  expect lines(picture)[2][..4] == [(100, 50), (110, 22), (120, 10), (130, 22)]
  expect picture.strokes[2].points.size == 16
  expect picture.breaths == [Band { left: 90, right: 100 }] and picture.marks == [0, 100, 259]
}

test "a view of some of a passage cuts the pieces at its edges" {
  picture = View { ..whole, start: 6, end: 13, width: 70 }.draw(tune())
  expect lines(picture) == [[(0, 40), (20, 0)], [(40, 50), (50, 22), (60, 10)]]
  expect picture.marks == [40]
}

test "there's nothing to draw after the end, or in an empty outline" {
  nothing = Picture { strokes: [], breaths: [], bridges: [], marks: [] }
  expect View { ..whole, start: 27, end: 50 }.draw(tune()) == nothing
  empty = assemble(10_000, 10, 0, [], [])
  expect View.of(empty, 100, 100).draw(empty) == nothing
}

test "a short breath shows on a narrow screen" {
  expect View { ..whole, width: 5 }.draw(tune()).breaths == [Band { left: 1, right: 2 }]
}

test "the picture is the same in every vocal range" (width: u8, height: u8, middle: u8) {
  moved = tune().centered_on(3000 + 19 * Int(middle))
  original = View.of(tune(), Int(width) + 1, Int(height) + 1).draw(tune())
  picture = View.of(moved, Int(width) + 1, Int(height) + 1).draw(moved)
  expect lines(picture) == lines(original)
  expect picture.breaths == original.breaths and picture.marks == original.marks
}

// The same, but the teacher doesn't breathe in the silence.
fn tune_with_a_gap() -> Outline {
  var segments = copy tune().segments
  segments[2].shape = :gap
  assemble(25_000, 10, 26, segments, tune().marks)
}

test "a gap has a bridge and no band, and the pieces' lines don't change" {
  bridge = Bridge { from: Point { x: 80, y: 0 }, to: Point { x: 100, y: 50 } }
  expect whole.draw(tune_with_a_gap())
    == Picture { ..whole.draw(tune()), breaths: [], bridges: [bridge] }
  expect whole.draw(tune()).bridges == []
}

test "a gap has a bridge just when it's in view, even if the bridge's ends aren't" {
  inside = View { ..whole, start: 9, end: 10, width: 10 }.draw(tune_with_a_gap())
  expect inside.bridges == [Bridge { from: Point { x: -10, y: 0 }, to: Point { x: 10, y: 50 } }]
  expect inside.strokes == [] and inside.breaths == []
  expect each(View { ..whole, end: 9 }, View { ..whole, start: 10 }).draw(tune_with_a_gap()).bridges
    == []
}

test "a bridge is the same in every vocal range" {
  moved = tune_with_a_gap().transposed(each(-5000, 7, 9300))
  picture = View.of(moved, 260, 301).draw(moved)
  expect picture.bridges == [Bridge { from: Point { x: 80, y: 100 }, to: Point { x: 100, y: 150 } }]
  expect picture.breaths == []
}

test "the picture keeps its margin at the ends of the pitch range" {
  low = each(0, 1, 99, 5000, 14_001, 14_100)
  segments: List<Segment> = [
    Segment { start: 0, end: 5, shape: :hold(low) },
    Segment { start: 5, end: 10, shape: :hold(low + 300) },
  ]

  notes = assemble(10_000, 10, 10, segments, [])
  expect View.of(notes, 100, 100).draw(notes).strokes.map(stroke => stroke.points[0].y) == [79, 20]
}

test "every point is on the screen, from left to right" (start: u8, length: u8, width: u8) {
  first = Int(start) % 30
  view = View { ..View.of(tune(), Int(width) + 1, 50), start: first, end: first + length + 1 }
  points = view.draw(tune()).strokes.flat_map(stroke => stroke.points)
  expect points.all(point => 0 <= point.x < view.width and 0 <= point.y < 50)
  expect points.map(point => point.x).is_sorted()
}

test "the longest waver takes two points for each pixel, and keeps its depth" {
  endless = assemble(
    25_000,
    10,
    max_frames,
    [Segment { start: 0, end: max_frames, shape: :waver(vibrato) }],
    [],
  )
  points = View { ..whole, end: max_frames }.draw(endless).strokes[0].points
  expect points.size == 2 * 260 + 2 and extents(points).values() == List.filled(260, (10, 90))
}

test "a view that scrolls into a waver shows its curve from there" {
  picture = View { ..whole, start: 13, end: 18, width: 50 }.draw(tune())
  expect lines(picture) == [[(0, 22), (10, 50), (20, 78), (30, 90), (40, 78)]]
}

test "a waver with four columns a cycle keeps all its frames" {
  points = View { ..whole, start: 10, width: 8 }.draw(tune()).strokes[0].points
  expect points.map(point => point.x) == List.filled_by(16, frame => frame / 2)
  expect points.map(point => point.y)
    == List.filled_by(16, frame => [50, 22, 10, 22, 50, 78, 90, 78][frame % 8])
}

test "a waver with a column to a cycle has its crests and troughs in order, between its ends" {
  picture = View { ..whole, start: 10, width: 2 }.draw(tune())
  expect lines(picture)[0] == [(0, 50), (0, 10), (0, 90), (1, 10), (1, 90), (1, 78)]
}

// Returns the top and the bottom row of each column that has a point.
fn extents(points: [Point]) -> Map<Int, (Int, Int)> {
  var found = Map<Int, (Int, Int)>()
  for point in points {
    (top, bottom) = found.get(point.x) else (point.y, point.y)
    found[point.x] = (min(top, point.y), max(bottom, point.y))
  }

  found
}

// Half of these may be longer than a candidate, and the claims leave out how high and low those go.
test "each column of a waver spans what its frames do" (rate: Rate, phase: Phase, seed: u32) {
  var rng = random.new(seed)
  frame_micros = [1, 30, 200, 1000, 2902, 10_000, 25_000][rng.below(7)]
  end = 3 + rng.between(1, [1024, 20_000][rng.below(2)])
  waver = Waver { center: 7200, depth: rng.between(2, 300), rate, phase }
  segments: List<Segment> = [
    Segment { start: 0, end: 3, shape: :breath },
    Segment { start: 3, end, shape: :waver(waver) },
  ]

  sung = assemble(frame_micros, 25, end, segments, [])
  start = rng.below(end)
  fitted = View.of(sung, width: rng.between(1, [4, 720][rng.below(2)]), height: 1000)
  view = View { ..fitted, start, end: start + rng.between(1, 2 * end) }

  var every_frame = List<Point>()
  for frame in view.start..view.end {
    if sung.pitch_at(frame) is some(pitch) { every_frame.push(view.point(frame, pitch)) }
  }

  drawn = extents(view.draw(sung).strokes.flat_map(stroke => stroke.points))
  expect drawn.keys() == extents(every_frame).keys()

  // A phone can't visit billions of frames, so a crowded column may fall short by what the waver
  // moves in a 256th of a cycle.
  is_crowded = end - 3 > 1024 and view.end - view.start > 1024 * view.width
  slack = if is_crowded { 12 } else { 0 }
  for x, (top, bottom) in extents(every_frame) {
    expect top <= drawn[x].0 <= top + slack and bottom - slack <= drawn[x].1 <= bottom
  }
}
