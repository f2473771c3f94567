// Lists the pieces that can begin at a frame and stay within the tolerance.

import ./format { Step, frame_bits, rise_bits }
import ./outline { Tolerance }
import ./segment { Glide, Pitch, Shape, max_pitch }

// This keeps the search's time in proportion to the track. A longer note takes several pieces.
pub const max_piece_frames = 1024

pub type Length = Int where 1 <= it <= max_piece_frames

// A voiced frame. The levels in `lowest..=highest` are within the tolerance of its pitch.
pub data Target { pitch: Pitch, lowest: Pitch, highest: Pitch }

// A piece that fits. It jumps to the level `entry`, and the next piece jumps from `exit`. `bits`
// leaves out the jump, which depends on the piece before.
pub data Candidate { length: Length, shape: Shape, entry: Pitch, exit: Pitch, bits: Int }

pub type Finder { pub readonly tolerance: Tolerance, pub readonly step: Step }

pub fn Finder.new(tolerance: Tolerance) -> Finder {
  Finder { tolerance, step: format.step_for(tolerance) }
}

pub fn Finder.target(self, pitch: Pitch) -> Target {
  // Every frame has a level, so every track has a division.
  claim result.lowest <= result.highest

  lowest = max(pitch - @tolerance, 0).ceil_div(@step)
  Target { pitch, lowest, highest: min(pitch + @tolerance, max_pitch) / @step }
}

// Visits each candidate that begins at the first of `ahead`, which runs up to the next breath.
pub inline fn Finder.each(self, ahead: [Target], visit: fn(Candidate)) {
  require ahead.size > 0

  reach = ahead.first_items(max_piece_frames)
  for entry in reach[0].lowest..=reach[0].highest { @each_line(reach, entry, visit) }
}

// A number of half cents in a number of frames.
data Slope { rise: Int, run: Int }

fn Slope.is_below(self, other: Slope) -> Bool { @rise * other.run < other.rise * @run }

// Visits the holds and glides from one level. Each frame narrows the range of slopes that pass
// close enough to all the frames so far, so a line takes constant time to test, however long it is.
inline fn Finder.each_line(self, reach: [Target], entry: Pitch, visit: fn(Candidate)) {
  first = entry * @step
  visit(Candidate { length: 1, shape: :hold(first), entry, exit: entry, bits: frame_bits(1) })

  // A slope fits if it's at least `floor` and is below `ceiling`. Each of them is half a cent
  // beyond the tolerance, since a glide is rounded when it's drawn.
  var floor = Slope { rise: -1, run: 0 }, ceiling = Slope { rise: 1, run: 0 }
  margin = 2 * @tolerance + 1
  for run in 1..reach.size {
    target = reach[run]
    low = Slope { rise: 2 * (target.pitch - first) - margin, run }
    high = Slope { rise: 2 * (target.pitch - first) + margin, run }
    if floor.is_below(low) { floor = low }
    if high.is_below(ceiling) { ceiling = high }
    if not floor.is_below(ceiling) { return }

    length = run + 1
    for exit in target.lowest..=target.highest {
      last = exit * @step
      slope = Slope { rise: 2 * (last - first), run }
      if slope.is_below(floor) or not slope.is_below(ceiling) { continue }

      if exit == entry {
        visit(Candidate { length, shape: :hold(first), entry, exit, bits: frame_bits(length) })
      } else {
        bits = frame_bits(length) + rise_bits(exit - entry)
        visit(Candidate { length, shape: :glide(Glide { first, last }), entry, exit, bits })
      }
    }
  }
}
