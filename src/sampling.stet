// Chooses the frames that a piece's line goes through, when there are more frames than pixels.

must not panic

part proofs/sampling

import ./segment {
  Frame, FrameMicros, Phase, Pitch, Rate, Segment, Waver, angle_at, cycle_micros, swing,
}

pub type Pixels = Int where 1 <= it <= 1 << 20

// Spreads the frames in `start..end` across `width` columns.
pub data Axis { start: Frame, end: Frame, width: Pixels } where start < end

pub fn Axis.x(self, frame: Frame) -> Int { ((frame - @start) * @width).floor_div(@end - @start) }

// Returns the first frame that's in a later column.
fn Axis.column_end(self, frame: Frame) -> Int {
  claim result > frame
  claim every later: Frame {
    if later >= result { @x(later) > @x(frame) } else if later >= frame { @x(later) == @x(frame) }
  } by {
    column_begins(self, @x(frame) + 1, later)
    prove if later >= frame { @x(later) >= @x(frame) }
  }

  @start + ((@x(frame) + 1) * (@end - @start)).ceil_div(@width)
}

// Evenly spaced frames could miss a waver's crests, and make it look shallower or slower than it
// is. So each column gets its lowest frame and its highest.
pub fn frames_to_draw(
  piece: Segment,
  first: Frame,
  last: Frame,
  frame_micros: FrameMicros,
  axis: Axis,
) -> List<Frame> {
  require piece.start <= first <= last < piece.end

  claim never panics
  claim terminates
  claim runs_from(result, first, last)
  claim if piece.shape is :waver(_) {
    every frame in first..last + 1 { axis.shares_a_column(frame, result) }
  }

  claim if piece.shape is :waver(waver) and last - first < most_visits {
    every frame in first..last + 1 {
      Wave.of(waver, piece.start, frame_micros).is_between(frame, result, axis)
    }
  }

  var frames: List<Frame> = [first]
  if piece.shape is :waver(waver) {
    frames.append(Wave.of(waver, piece.start, frame_micros).by_column(first + 1, last, axis))
  }

  frames.push(last)
  prove frames[0] == first, frames[frames.size - 1] == last
  prove if piece.shape is :waver(waver) {
    Wave.of(waver, piece.start, frame_micros).is_between(first, frames, axis)
      and Wave.of(waver, piece.start, frame_micros).is_between(last, frames, axis)
  }

  prove if piece.shape is :waver(waver) and last - first < most_visits {
    every frame in first + 1..last {
      Wave.of(waver, piece.start, frame_micros).is_between(frame, frames, axis)
    }
  }

  frames
}

pub spec fn runs_from(frames: [Frame], first: Frame, last: Frame) -> Bool {
  frames.size >= 2 and frames[0] == first and frames[frames.size - 1] == last and frames.is_sorted()
}

// A waver that begins at a frame. It has no center, so the same frames are chosen in every vocal
// range.
pub data Wave { start: Frame, depth: Pitch, rate: Rate, phase: Phase, frame_micros: FrameMicros }

pub fn Wave.of(waver: Waver, start: Frame, frame_micros: FrameMicros) -> Wave {
  Wave { start, depth: waver.depth, rate: waver.rate, phase: waver.phase, frame_micros }
}

pub fn Wave.height(self, frame: Frame) -> Int {
  require @start <= frame

  swing(@depth, angle_at(@rate, @phase, frame - @start, @frame_micros))
}

// Returns each column's lowest and highest frames in `start..end`, in order.
fn Wave.by_column(self, start: Frame, end: Frame, axis: Axis) -> List<Frame> {
  require @start <= start

  claim never panics
  claim terminates
  claim result.is_sorted() and every frame in result { start <= frame < end }
  claim result.size <= 2 * max(axis.x(end) - axis.x(start) + 1, 0)
  claim every frame in start..end { axis.shares_a_column(frame, result) }
  claim if end - start <= most_visits {
    every frame in start..end { @is_between(frame, result, axis) }
  }

  var frames = List<Frame>(), from = start
  while from < end {
    invariant start <= from,
      frames.is_sorted(),
      every frame in frames { start <= frame < min(from, end) }
    invariant frames.size <= 2 * (axis.x(from) - axis.x(start) + Int(from == end))

    // The columns so far have a frame each, and up to a limit, their lowest and highest.
    invariant every frame in start..from { axis.shares_a_column(frame, frames) }
    invariant if end - start <= most_visits {
      every frame in start..from { @is_between(frame, frames, axis) }
    }

    decreases end - from

    to = min(axis.column_end(from), end)
    (lowest, highest) = @extremes(from, to)
    frames.push(min(lowest, highest))
    if lowest != highest { frames.push(max(lowest, highest)) }

    proof column_is_shared(axis, from, to)
    prove if end - start <= most_visits {
      every frame in from..to { @is_between(frame, frames, axis) }
    }

    from = to
  }

  frames
}

pub spec fn Axis.shares_a_column(self, frame: Frame, chosen: [Frame]) -> Bool {
  any other in chosen { @x(other) == @x(frame) }
}

// Whether a frame's column has a chosen frame that's as low as it, and one that's as high.
pub spec fn Wave.is_between(self, frame: Frame, chosen: [Frame], axis: Axis) -> Bool {
  @start <= frame
    and (any low in chosen {
      @start <= low and axis.x(low) == axis.x(frame) and @height(low) <= @height(frame)
    })
    and (any high in chosen {
      @start <= high and axis.x(high) == axis.x(frame) and @height(high) >= @height(frame)
    })
}

// This is enough for every frame of a piece that `encode` writes.
const most_visits = 1024

// Returns the lowest and the highest frame in `start..end`. Another guide may have billions of
// frames there, and then the visits are spread over the first cycle or more.
fn Wave.extremes(self, start: Frame, end: Frame) -> (Frame, Frame) {
  require @start <= start < end

  claim start <= result.0 < end and start <= result.1 < end
  claim if end - start <= most_visits {
    every frame in start..end { @height(result.0) <= @height(frame) <= @height(result.1) }
  }

  cycle = cycle_micros.ceil_div(@frame_micros * @rate)
  stride = min(end - start, cycle).ceil_div(most_visits)
  var lowest = start, highest = start
  var least = @height(start), most = least
  for frame in start..min(end, start + most_visits * stride) by stride {
    invariant least == @height(lowest), most == @height(highest)
    invariant if stride == 1 {
      every seen in start..frame { least <= @height(seen) <= most }
    }

    height = @height(frame)
    if height < least { (lowest, least) = (frame, height) }
    if height > most { (highest, most) = (frame, height) }
  }

  (lowest, highest)
}
