// A passage as a pitch tracker measured it.

must not panic

import ./breathing { NameProblem }
import ./segment { FrameMicros, Pitch }

// `pitches` has one item for each frame, which is none where there's no voice. A mark is the frame
// at which a phrase begins, or the number of frames for one at the very end. Marks can be in any
// order.
pub data Track { frame_micros: FrameMicros, pitches: List<Pitch?>, marks: List<Int> = [] }

// Makes a track from frequencies, each rounded to the nearest cent. Trackers report an unvoiced
// frame as zero, a negative number or NaN, so all of those mean that.
pub fn Track.from_hertz(frame_micros: FrameMicros, hertz: [F64], marks: [Int] = []) -> Track
    fails InvalidTrack {
  claim fails == any frequency in hertz { frequency > 0.0 and pitch_of(frequency) is none }
  claim if succeeds {
    result.frame_micros == frame_micros and result.marks == marks
  }

  claim if succeeds {
    result.pitches.size == hertz.size and every frame, pitch in result.pitches {
      if hertz[frame] > 0.0 {
        pitch is not none and pitch == pitch_of(hertz[frame])
      } else {
        pitch is none
      }
    }
  }

  var pitches = List<Pitch?>()
  for frame, frequency in hertz {
    if frequency.is_nan() or frequency <= 0.0 {
      pitches.push(none)
    } else {
      pitches.push(pitch_of(frequency) else fail InvalidTrack.pitch_out_of_range(frame))
    }
  }

  Track { frame_micros, pitches, marks }
}

// Returns the pitch that's nearest to a frequency, or none if that's outside Pitch's range.
pub fn pitch_of(hertz: F64) -> Pitch? {
  Pitch.of(try (6900.0 + 1200.0 * (hertz / 440.0).log2()).round().to_int())
}

// `pitch_out_of_range` and `misnamed` have the frame, and `mark_outside` has the mark. `too_long`
// is for more than 2^32 frames or marks.
pub type InvalidTrack =
  | pitch_out_of_range(Size)
  | mark_outside(Int)
  | too_long
  | misnamed(Int, NameProblem)

InvalidTrack is Shown {
  fn text(self) -> Text {
    match self {
      :pitch_out_of_range(frame) => "the pitch at frame {frame} isn't between 8.2 Hz and 33 kHz"
      :mark_outside(mark) => "the phrase mark at frame {mark} is outside the track"
      :too_long => "the track has more than 2^32 frames or marks"
      :misnamed(frame, :voiced) => "frame {frame} is named as a breath or a gap, but it's voiced"
      :misnamed(frame, :outside) =>
        "frame {frame} is named as a breath or a gap, but it's outside the track"
      :misnamed(frame, :both_ways) =>
        "frame {frame} is in a silence that's named as both a breath and a gap"
      :misnamed(frame, :gap_at_end) =>
        "frame {frame} is named as a gap, but a silence at either end of the track is a breath"
    }
  }
}
