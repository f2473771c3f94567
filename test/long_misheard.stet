// Clears an hour's recitation that has a stray frame and an early mark in every breath, and then
// practices and cuts out each of its phrases.

import melody { Breathing, Track, View }
import ../demo/recitation

fn main() {
  sung = recitation.make_up(seconds: 3600, seed: 5)

  // Every breath is at least 40 frames.
  var heard = Track { ..sung, marks: sung.marks.map(mark => max(mark - 5, 0)) }
  for mark in sung.marks[1..] { heard.pitches[mark - 20] = 5700 }

  track = heard.cleared(shortest_note_ms: 30)
  if track.pitches != sung.pitches { panic("the cleared track isn't what was sung") }

  guide = melody.encode(track, 25, Breathing { shortest_ms: 250 })
  outline = melody.decode(guide)
  stretches = outline.stretches()
  if stretches.map(stretch => Int(stretch.start)) != sung.marks {
    panic("a phrase isn't one stretch")
  }

  for stretch in stretches {
    picture = View.of_stretch(stretch, width: 720, height: 360).draw(outline)
    if picture.marks != [0] { panic("a stretch doesn't begin with its mark") }

    part = melody.cut_frames(guide, stretch.start, stretch.end)
    if (part.start, part.end) != (stretch.start, stretch.end) { panic("a phrase's part has moved") }
  }

  if melody.cut_frames(guide, 0, Int.max_value()).guide != guide {
    panic("the whole passage has changed")
  }

  Console.print("{stretches.size} phrases in {guide.size} bytes")
}
