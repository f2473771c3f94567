// Cuts a segment short without changing any pitch that it draws.
//
// A guide's pitch may already be a full tolerance from the teacher's, in either direction, and the
// track is gone. So a piece keeps more frames than were asked for, sooner than move by a cent.

import ./segment { Segment }
import ./timing { Span }

// Returns a segment that has at least the wanted frames, and that the format can store.
pub fn trimmed(segment: Segment, wanted: Span) -> Segment {
  require segment.start <= wanted.start, wanted.end <= segment.end

  match segment.shape {
    :breath | :gap | :hold(_) => Segment { ..segment, start: wanted.start, end: wanted.end }
    :waver(_) => Segment { ..segment, end: wanted.end }
    :glide(_) => segment
  }
}
