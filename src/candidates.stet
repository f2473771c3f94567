// Lists the pieces that can begin at a frame and stay within the tolerance.

import ./format { Step, depth_count, frame_bits, least_depth, nearest_level, rise_bits, waver_bits }
import ./outline { Tolerance }
import ./segment { FrameMicros, Glide, Pitch, Rate, Shape, Waver, cycle_micros, max_pitch }

// This keeps the search's time in proportion to the track. A longer note takes several pieces.
pub const max_piece_frames = 1024

// A waver has to repeat itself to be called regular, and needs enough frames to show each cycle.
const least_cycles = 2
const least_frames_per_cycle = 4

pub type Length = Int where 1 <= it <= max_piece_frames

// A voiced frame. The levels in `lowest..=highest` are within the tolerance of its pitch.
pub data Target { pitch: Pitch, lowest: Pitch, highest: Pitch }

// A piece that fits. It jumps to the level `entry`, and the next piece jumps from `exit`. `bits`
// leaves out the jump, which depends on the piece before.
pub data Candidate { length: Length, shape: Shape, entry: Pitch, exit: Pitch, bits: Int }

pub type Finder {
  pub readonly frame_micros: FrameMicros,
  pub readonly tolerance: Tolerance,
  pub readonly step: Step,
}

pub fn Finder.new(frame_micros: FrameMicros, tolerance: Tolerance) -> Finder {
  Finder { frame_micros, tolerance, step: format.step_for(tolerance) }
}

pub fn Finder.target(self, pitch: Pitch) -> Target {
  // Every frame has a level, so every track has a division.
  claim result.lowest <= result.highest

  lowest = max(pitch - @tolerance, 0).ceil_div(@step)
  Target { pitch, lowest, highest: min(pitch + @tolerance, max_pitch) / @step }
}

// Visits each candidate that begins at the first of `ahead`, which runs up to the next breath.
pub inline fn Finder.each(self, ahead: [Target], visit: fn(Candidate)) {
  require ahead.size > 0

  reach = ahead.first_items(max_piece_frames)
  for entry in reach[0].lowest..=reach[0].highest { @each_line(reach, entry, visit) }
  for rate in 8..40 {
    if least_frames_per_cycle * @frame_micros * rate > cycle_micros { break }
    for phase in 0..8 {
      for steps in least_depth..least_depth + depth_count {
        @each_waver(reach, rate, phase, steps * @step, visit)
      }
    }
  }
}

// A number of half cents in a number of frames.
data Slope { rise: Int, run: Int }

fn Slope.is_below(self, other: Slope) -> Bool { @rise * other.run < other.rise * @run }

// Visits the holds and glides from one level. Each frame narrows the range of slopes that pass
// close enough to all the frames so far, so a line takes constant time to test, however long it is.
inline fn Finder.each_line(self, reach: [Target], entry: Pitch, visit: fn(Candidate)) {
  first = entry * @step
  visit(Candidate { length: 1, shape: :hold(first), entry, exit: entry, bits: frame_bits(1) })

  // A slope fits if it's at least `floor` and is below `ceiling`. Each of them is half a cent
  // beyond the tolerance, since a glide is rounded when it's drawn.
  var floor = Slope { rise: -1, run: 0 }, ceiling = Slope { rise: 1, run: 0 }
  margin = 2 * @tolerance + 1
  for run in 1..reach.size {
    target = reach[run]
    low = Slope { rise: 2 * (target.pitch - first) - margin, run }
    high = Slope { rise: 2 * (target.pitch - first) + margin, run }
    if floor.is_below(low) { floor = low }
    if high.is_below(ceiling) { ceiling = high }
    if not floor.is_below(ceiling) { return }

    length = run + 1
    for exit in target.lowest..=target.highest {
      last = exit * @step
      slope = Slope { rise: 2 * (last - first), run }
      if slope.is_below(floor) or not slope.is_below(ceiling) { continue }

      if exit == entry {
        visit(Candidate { length, shape: :hold(first), entry, exit, bits: frame_bits(length) })
      } else {
        bits = frame_bits(length) + rise_bits(exit - entry)
        visit(Candidate { length, shape: :glide(Glide { first, last }), entry, exit, bits })
      }
    }
  }
}

// Visits the wavers of one rate, phase and depth. Each frame narrows the range of their centers.
inline fn Finder.each_waver(
  self,
  reach: [Target],
  rate: Rate,
  phase: segment.Phase,
  depth: Pitch,
  visit: fn(Candidate),
) {
  least_length = (least_cycles * cycle_micros).ceil_div(@frame_micros * rate)
  var low: Int = depth, high = max_pitch - depth
  for elapsed, target in reach {
    swing = segment.swing(depth, segment.angle_at(rate, phase, elapsed, @frame_micros))
    low = max(low, target.pitch - swing - @tolerance)
    high = min(high, target.pitch - swing + @tolerance)
    if low > high { return }

    length = elapsed + 1
    if length < least_length { continue }
    for entry in low.ceil_div(@step)..=high / @step {
      center = entry * @step
      shape = Shape.waver(Waver { center, depth, rate, phase })
      exit = nearest_level(center + swing, @step)
      visit(Candidate { length, shape, entry, exit, bits: frame_bits(length) + waver_bits })
    }
  }
}
