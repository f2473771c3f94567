// A check that the scripts share. This file has no main, so it isn't run as one of them.

import melody { Outline, Pitch }

// Panics unless the outline is within the tolerance at each voiced frame, and silent at the others.
pub fn check_each_frame(outline: Outline, pitches: [Pitch?], tolerance: Int) {
  for frame, measured in pitches {
    is_kept = match (outline.pitch_at(frame), measured) {
      (some(drawn), some(sung)) => (drawn - sung).abs() <= tolerance
      (none, none) => true
      else => false
    }

    if not is_kept { panic("frame {frame} is drawn wrongly") }
  }
}
