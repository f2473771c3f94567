// A passage as a pitch tracker measured it.

must not panic

import ./breathing { NameProblem }
import ./segment { FrameMicros, Pitch }

// `pitches` has one item for each frame, which is none where there's no voice. A mark is the frame
// at which a phrase begins, or the number of frames for one at the very end. Marks can be in any
// order.
pub data Track { frame_micros: FrameMicros, pitches: List<Pitch?>, marks: List<Int> = [] }

// Makes a track from frequencies, each rounded to the nearest cent. Trackers report an unvoiced
// frame as zero, a negative number or NaN, so all of those mean that.
pub fn Track.from_hertz(frame_micros: FrameMicros, hertz: [F64], marks: [Int] = []) -> Track
    fails InvalidTrack {
  claim fails == any frequency in hertz { frequency > 0.0 and pitch_of(frequency) is none }
  claim if succeeds {
    result.frame_micros == frame_micros and result.marks == marks
  }

  claim if succeeds {
    result.pitches.size == hertz.size and every frame, pitch in result.pitches {
      if hertz[frame] > 0.0 {
        pitch is not none and pitch == pitch_of(hertz[frame])
      } else {
        pitch is none
      }
    }
  }

  var pitches = List<Pitch?>()
  for frame, frequency in hertz {
    if frequency.is_nan() or frequency <= 0.0 {
      pitches.push(none)
    } else {
      pitches.push(pitch_of(frequency) else fail InvalidTrack.pitch_out_of_range(frame))
    }
  }

  Track { frame_micros, pitches, marks }
}

pub type NoteMillis = Int where 0 <= it <= 60_000

// Returns the same track without its stray runs, which are voiced for less than `shortest_note_ms`
// and have an unvoiced frame on each side. A true note that's so short goes too.
pub fn Track.cleared(self, shortest_note_ms: NoteMillis) -> Track {
  claim terminates
  claim result.frame_micros == @frame_micros, result.marks == @marks
  claim result.pitches.size == @pitches.size
  claim every frame, pitch in @pitches {
    result.pitches[frame] == if @is_stray_at(frame, shortest_note_ms) { none } else { pitch }
  }

  shortest_frames = (shortest_note_ms * 1000).ceil_div(@frame_micros)
  var pitches = copy @pitches

  // Where the latest run began. It's 0 for one that has no unvoiced frame before it.
  var start = 0
  for end, pitch in @pitches {
    invariant 0 <= start <= end, start == 0 or @pitches[start - 1] is none
    invariant every frame in start..end { @pitches[frame] is not none }
    invariant pitches.size == @pitches.size and every frame, heard in @pitches {
      pitches[frame]
        == if frame < start and @is_stray_at(frame, shortest_note_ms) { none } else { heard }
    }

    if pitch is not none { continue }
    if start > 0 and end - start < shortest_frames { pitches[start..end].fill(none) }
    start = end + 1
  }

  Track { frame_micros: @frame_micros, pitches, marks: @marks }
}

// A student never loses any of a note that the teacher held for long enough.
pub proof fn long_note_is_kept(track: Track, shortest_note_ms: NoteMillis, start: Size, end: Size) {
  require start < end <= track.pitches.size
  require every frame in start..end { track.pitches[frame] is not none }
  require (end - start) * track.frame_micros >= shortest_note_ms * 1000

  claim track.cleared(shortest_note_ms).pitches[start..end] == track.pitches[start..end]
}

// However many blips a tracker hears in a breath, they don't break it up.
pub proof fn silence_is_mended(
  track: Track,
  shortest_note_ms: NoteMillis,
  first: Size,
  last: Size,
) {
  require first <= last < track.pitches.size
  require track.pitches[first] is none, track.pitches[last] is none
  require every start in first..last {
    every end in start + 1..last + 1 {
      (end - start) * track.frame_micros < shortest_note_ms * 1000
        or any frame in start..end { track.pitches[frame] is none }
    }
  }

  claim every frame in first..last + 1 { track.cleared(shortest_note_ms).pitches[frame] is none }
}

spec fn Track.is_stray_at(self, frame: Int, shortest_note_ms: Int) -> Bool {
  any start in 0..frame + 1 {
    any end in frame + 1..@pitches.size { @is_stray_run(start, end, shortest_note_ms) }
  }
}

spec fn Track.is_stray_run(self, start: Int, end: Int, shortest_note_ms: Int) -> Bool {
  0 < start < end < @pitches.size
    and @pitches[start - 1] is none
    and @pitches[end] is none
    and (every frame in start..end { @pitches[frame] is not none })
    and (end - start) * @frame_micros < shortest_note_ms * 1000
}

// Returns the pitch that's nearest to a frequency, or none if that's outside Pitch's range.
pub fn pitch_of(hertz: F64) -> Pitch? {
  Pitch.of(try (6900.0 + 1200.0 * (hertz / 440.0).log2()).round().to_int())
}

// `pitch_out_of_range` and `misnamed` have the frame, and `mark_outside` has the mark. `too_long`
// is for more than 2^32 frames or marks.
pub type InvalidTrack =
  | pitch_out_of_range(Size)
  | mark_outside(Int)
  | too_long
  | misnamed(Int, NameProblem)

InvalidTrack is Shown {
  fn text(self) -> Text {
    match self {
      :pitch_out_of_range(frame) => "the pitch at frame {frame} isn't between 8.2 Hz and 33 kHz"
      :mark_outside(mark) => "the phrase mark at frame {mark} is outside the track"
      :too_long => "the track has more than 2^32 frames or marks"
      :misnamed(frame, :voiced) => "frame {frame} is named as a breath or a gap, but it's voiced"
      :misnamed(frame, :outside) =>
        "frame {frame} is named as a breath or a gap, but it's outside the track"
      :misnamed(frame, :both_ways) =>
        "frame {frame} is in a silence that's named as both a breath and a gap"
      :misnamed(frame, :gap_at_end) =>
        "frame {frame} is named as a gap, but a silence at either end of the track is a breath"
    }
  }
}
