// Encodes an hour's recitation, and checks its size and every frame of it.

import melody { View }
import ../demo/recitation

fn main() {
  track = recitation.make_up(seconds: 3600, seed: 2)
  guide = melody.encode(track, 25)
  if guide.size * 100 > 6 * track.pitches.size { panic("the guide takes over 6 bytes a second") }

  outline = melody.decode(guide)
  for frame, measured in track.pitches {
    is_kept = match (outline.pitch_at(frame), measured) {
      (some(drawn), some(sung)) => (drawn - sung).abs() <= 25
      (none, none) => true
      else => false
    }

    if not is_kept { panic("frame {frame} is drawn wrongly") }
  }

  picture = View.of(outline, width: 720, height: 360).draw(outline)
  if picture.marks.size != track.marks.size { panic("a phrase mark isn't drawn") }
  Console.print("{track.pitches.size} frames in {guide.size} bytes")
}
