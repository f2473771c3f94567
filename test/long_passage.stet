// Encodes an hour's recitation, and checks its size and every frame of it.

import melody { View }
import ../demo/recitation
import ./checks { check_each_frame }

fn main() {
  track = recitation.make_up(seconds: 3600, seed: 2)
  guide = melody.encode(track, 25)
  if guide.size * 100 > 6 * track.pitches.size { panic("the guide takes over 6 bytes a second") }

  outline = melody.decode(guide)
  check_each_frame(outline, track.pitches, tolerance: 25)

  picture = View.of(outline, width: 720, height: 360).draw(outline)
  if picture.marks.size != track.marks.size { panic("a phrase mark isn't drawn") }
  Console.print("{track.pitches.size} frames in {guide.size} bytes")
}
