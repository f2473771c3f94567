// Which marks a stretch's picture has, and in which columns.

import melody { Frame, Outline, Pixels, Shape, Track, View }
import ./helpers { from_hex, lines, outline_of }
import ./samples { early_mark_guide, four_notes }

// The columns of the marks in each stretch's picture.
fn columns(outline: Outline, width: Pixels) -> List<List<Int>> {
  outline.stretches().map(stretch => View.of_stretch(stretch, width, 100).draw(outline).marks)
}

test "a mark that's tapped while breathing in is at the start of the next stretch" {
  outline = melody.decode(early_mark_guide())
  expect outline.marks == [149]
  expect columns(outline, width: 100) == [[], [0]]
}

test "an early mark stays when its stretch is zoomed, and goes when it's scrolled" {
  outline = melody.decode(early_mark_guide())
  view = View.of_stretch(outline.stretches()[1], width: 100, height: 201)
  fitted = view.draw(outline)
  expect lines(fitted) == [[(0, 100), (99, 100)]] and fitted.marks == [0]

  zoomed = View { ..view, start: 150, end: 200 }.draw(outline)
  expect lines(zoomed) == [[(0, 100), (98, 100)]] and zoomed.marks == [0]

  scrolled = View { ..view, start: 151, end: 250 }.draw(outline)
  expect lines(scrolled) == [[(0, 100), (98, 100)]] and scrolled.marks == []
}

// The four notes, with marks at 0, 50, 95, 96, 119, 120 and 200. Their stretches are at 5 to 94 and
// 120 to 199.
fn marked_notes() -> Outline {
  melody.decode(from_hex("02471082321700994b6031780d40c4be229780644204bc01f48fab806414"))
}

test "a stretch has the marks before it, back to the very end of the one before" {
  expect columns(marked_notes(), width: 90) == [[0, 45, 89], [0, 0, 0, 89]]
}

test "the whole passage's picture has only the marks in view, even if it's scrolled to a stretch" {
  view = View { ..View.of(marked_notes(), 90, 100), start: 120, end: 200 }
  expect view.draw(marked_notes()).marks == [0, 89]
}

test "a stretch has the marks before it only while it's shown from its start" {
  view = View.of_stretch(marked_notes().stretches()[1], 90, 100)
  expect View { ..view, end: 130 }.draw(marked_notes()).marks == [0, 0, 0]
  expect View { ..view, start: 121 }.draw(marked_notes()).marks == [89]
  expect View { ..view, start: 110 }.draw(marked_notes()).marks == [9, 10, 89]
  expect View { ..view, start: 5, end: 95 }.draw(marked_notes()).marks == [45, 89]
}

test "a mark at the end of a stretch is in its last column" {
  outline = melody.decode(melody.encode(Track { ..four_notes(), marks: [45, 46] }, 0))
  expect View.of_stretch(outline.stretches()[0], 80, 401).draw(outline).marks == [79]
}

test "a stretch keeps its early mark in another vocal range" {
  outline = melody.decode(early_mark_guide()).transposed(-700)
  pictures = outline.stretches().map(stretch => View.of_stretch(stretch, 100, 201).draw(outline))
  expect pictures.map(lines) == [[[(0, 100), (99, 100)]], [[(0, 100), (99, 100)]]]
  expect pictures.map(picture => picture.marks) == [[], [0]]
}

test "a stretch has the marks in all of the breaths that touch before it, and none after its end" {
  shapes: List<Shape> = [
    :breath,
    :breath,
    :hold(5000),
    :breath,
    :hold(5000),
    :breath,
    :breath,
    :hold(5000),
    :breath,
    :breath,
  ]
  marked = outline_of(shapes, marks: List<Frame>.filled_by(11, frame => frame))
  expect columns(marked, width: 10) == [[0, 0, 0, 9], [0, 9], [0, 0, 9]]
}
