// A passage as a pitch tracker measured it.

must not panic

import ./segment { FrameMicros, Pitch }

// `pitches` has one item for each frame, which is none where there's no voice. A mark is the frame
// at which a phrase begins, or the number of frames for one at the very end. Marks can be in any
// order.
pub data Track { frame_micros: FrameMicros, pitches: List<Pitch?>, marks: List<Int> = [] }

// `mark_outside` has the mark. `too_long` is for more than 2^32 frames or marks.
pub type InvalidTrack = mark_outside(Int) | too_long

InvalidTrack is Shown {
  fn text(self) -> Text {
    match self {
      :mark_outside(mark) => "the phrase mark at frame {mark} is outside the track"
      :too_long => "the track has more than 2^32 frames or marks"
    }
  }
}
