// Encodes an hour's recitation that has consonants, names every silent frame, and practices each
// stretch.

import melody { Breathing, Outline, View }
import ../demo/recitation

fn main() {
  // Every frame of each real breath is named, and so is every frame of each consonant.
  var track = recitation.make_up(seconds: 3600, seed: 3), named = Breathing {}
  for frame, pitch in track.pitches {
    if pitch is none { named.breaths.push(frame) }
  }

  var consonants = 0
  for start in 100..track.pitches.size - 100 by 150 {
    if track.pitches[start - 1..start + 9].any(pitch => pitch is none) { continue }
    consonants += 1
    for frame in start..start + 8 {
      track.pitches[frame] = none
      named.gaps.push(frame)
    }
  }

  guide = melody.encode(track, 25, Breathing { shortest_ms: 250 })
  if melody.encode(track, 25, named) != guide { panic("the names and the lengths disagree") }

  outline = melody.decode(guide)
  if outline.stretches().size != track.marks.size { panic("a phrase isn't one stretch") }
  if named.breaths.any(frame => outline.stretch_at(frame) is not none) { panic("a breath is lost") }
  if count_bridges(outline) != consonants { panic("a consonant hasn't just one bridge") }
  Console.print("{track.marks.size} stretches and {consonants} gaps in {guide.size} bytes")
}

fn count_bridges(outline: Outline) -> Int {
  outline.stretches().sum(stretch => {
    picture = View.of_stretch(stretch, width: 720, height: 360).draw(outline)
    if not picture.breaths.is_empty() { panic("a stretch shows a breath") }
    picture.bridges.size
  })
}
