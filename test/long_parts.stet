// Cuts parts of every size from an hour's recitation, and checks each frame against the track.

import melody { Part, Track }
import random
import ../demo/recitation
import ./checks { check_each_frame }

const cuts = 1000

fn main() {
  track = recitation.make_up(seconds: 3600, seed: 4)
  guide = melody.encode(track, 25)
  if melody.cut(guide, 0, Int.max_value()).guide != guide { panic("the whole passage has changed") }
  check(melody.cut(guide, 1234, 3_599_000), track)

  var rng = random.new(4), added = List<Int>()
  for _ in 0..cuts {
    (start, length) = (rng.below(350_000), rng.between(1, 6000))
    part = melody.cut(guide, 10 * start, 10 * (start + length))
    if part.start > start or part.end < start + length { panic("a wanted frame is missing") }
    check(part, track)
    added.push(part.end - part.start - length)
  }

  most = added.max() else panic("there was a cut")
  Console.print("parts grew by {added.sum() / cuts} frames on average, and by {most} at most")
}

fn check(part: Part, track: Track) {
  check_each_frame(melody.decode(part.guide), track.pitches[part.start..part.end], tolerance: 25)
}
