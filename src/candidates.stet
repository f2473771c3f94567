// Lists the pieces that can begin at a frame and stay within the tolerance.

import ./format { Step, depth_count, frame_bits, least_depth, nearest_level, rise_bits, waver_bits }
import ./outline { Tolerance }
import ./segment {
  FrameMicros, Glide, Phase, Pitch, Rate, Shape, Waver, angle_at, cycle_micros, max_pitch, swing,
}

// This keeps the search's time in proportion to the track. A longer note takes several pieces.
pub const max_piece_frames = 1024

// A waver has to repeat itself to be called regular, and needs enough frames to show each cycle.
const least_cycles = 2
const least_frames_per_cycle = 4

pub type Length = Int where 1 <= it <= max_piece_frames

// A voiced frame. The levels in `lowest..=highest` are within the tolerance of its pitch.
pub data Target { pitch: Pitch, lowest: Pitch, highest: Pitch }

// A piece that fits. It jumps to the level `entry`, and the next piece jumps from `exit`. `bits`
// leaves out the jump, which depends on the piece before.
pub data Candidate { length: Length, shape: Shape, entry: Pitch, exit: Pitch, bits: Int }

pub type Finder {
  pub readonly frame_micros: FrameMicros,
  pub readonly tolerance: Tolerance,
  pub readonly step: Step,
  forms: List<Form>,
}
  claim @step == format.step_for(@tolerance)

pub fn Finder.new(frame_micros: FrameMicros, tolerance: Tolerance) -> Finder {
  var forms = List<Form>()
  for rate in 8..40 {
    for phase in 0..8 {
      if Form.of(rate, phase, frame_micros, tolerance) is some(form) { forms.push(form) }
    }
  }

  Finder { frame_micros, tolerance, step: format.step_for(tolerance), forms }
}

pub fn Finder.target(self, pitch: Pitch) -> Target {
  // Every frame has a level, so every track has a division.
  claim result.lowest <= result.highest

  lowest = max(pitch - @tolerance, 0).ceil_div(@step)
  Target { pitch, lowest, highest: min(pitch + @tolerance, max_pitch) / @step }
}

// Visits each candidate that begins at the first of `ahead`, which runs up to the next breath.
pub inline fn Finder.each(self, ahead: [Target], visit: fn(Candidate)) {
  require ahead.size > 0

  reach = ahead.first_items(max_piece_frames)
  for entry in reach[0].lowest..=reach[0].highest { @each_line(reach, entry, visit) }
  for form in @forms {
    if form.least_length > reach.size { continue }

    (narrowest, widest) = form.gaps(frame => reach[frame].pitch)
    for i, limits in form.gap_limits {
      if narrowest < limits.least { break }
      if widest <= limits.most { @each_waver(reach, form, (least_depth + i) * @step, visit) }
    }
  }
}

// A number of half cents in a number of frames.
data Slope { rise: Int, run: Int }

fn Slope.is_below(self, other: Slope) -> Bool { @rise * other.run < other.rise * @run }

// Visits the holds and glides from one level. Each frame narrows the range of slopes that pass
// close enough to all the frames so far, so a line takes constant time to test, however long it is.
inline fn Finder.each_line(self, reach: [Target], entry: Pitch, visit: fn(Candidate)) {
  first = entry * @step
  visit(Candidate { length: 1, shape: :hold(first), entry, exit: entry, bits: frame_bits(1) })

  // A slope fits if it's at least `floor` and is below `ceiling`. Each of them is half a cent
  // beyond the tolerance, since a glide is rounded when it's drawn.
  var floor = Slope { rise: -1, run: 0 }, ceiling = Slope { rise: 1, run: 0 }
  margin = 2 * @tolerance + 1
  for run in 1..reach.size {
    target = reach[run]
    low = Slope { rise: 2 * (target.pitch - first) - margin, run }
    high = Slope { rise: 2 * (target.pitch - first) + margin, run }
    if floor.is_below(low) { floor = low }
    if high.is_below(ceiling) { ceiling = high }
    if not floor.is_below(ceiling) { return }

    length = run + 1
    for exit in target.lowest..=target.highest {
      last = exit * @step
      slope = Slope { rise: 2 * (last - first), run }
      if slope.is_below(floor) or not slope.is_below(ceiling) { continue }

      if exit == entry {
        visit(Candidate { length, shape: :hold(first), entry, exit, bits: frame_bits(length) })
      } else {
        bits = frame_bits(length) + rise_bits(exit - entry)
        visit(Candidate { length, shape: :glide(Glide { first, last }), entry, exit, bits })
      }
    }
  }
}

// Visits the wavers of one rate, phase and depth. Each frame narrows the range of their centers.
inline fn Finder.each_waver(self, reach: [Target], form: Form, depth: Pitch, visit: fn(Candidate)) {
  var low: Int = depth, high = max_pitch - depth
  for elapsed, target in reach {
    offset = swing(depth, angle_at(form.rate, form.phase, elapsed, @frame_micros))
    low = max(low, target.pitch - offset - @tolerance)
    high = min(high, target.pitch - offset + @tolerance)
    if low > high { return }

    length = elapsed + 1
    if length < form.least_length { continue }
    for entry in low.ceil_div(@step)..=high / @step {
      center = entry * @step
      shape = Shape.waver(Waver { center, depth, rate: form.rate, phase: form.phase })
      exit = nearest_level(center + offset, @step)
      visit(Candidate { length, shape, entry, exit, bits: frame_bits(length) + waver_bits })
    }
  }
}

// A waver's rate and phase, with a quick test that rules out most of its depths at most frames. A
// voice can only follow a waver if the gaps between its crests and its troughs are about the
// waver's.
data Form {
  rate: Rate,
  phase: Phase,
  least_length: Length,
  crests: [u16; least_cycles],  // These are frames, one in each of the first cycles.
  troughs: [u16; least_cycles],
  gap_limits: [GapLimits; depth_count],  // These are for each depth, and rise with it.
}

data GapLimits { least: i32, most: i32 }

// Returns none if no waver of this rate is a candidate, because it's too fast or too slow for the
// frames.
fn Form.of(rate: Rate, phase: Phase, frame_micros: FrameMicros, tolerance: Tolerance) -> Form? {
  if least_frames_per_cycle * frame_micros * rate > cycle_micros { return none }
  least_length = try Length.of((least_cycles * cycle_micros).ceil_div(frame_micros * rate))

  heights = List.filled_by(
    least_length,
    frame => swing(max_pitch, angle_at(rate, phase, frame, frame_micros)),
  )
  var form = Form {
    rate,
    phase,
    least_length,
    crests: [0; least_cycles],
    troughs: [0; least_cycles],
    gap_limits: [GapLimits { least: 0, most: 0 }; depth_count],
  }

  for cycle in 0..least_cycles {
    start = cycle * least_length / least_cycles
    part = heights[start..(cycle + 1) * least_length / least_cycles]
    form.crests[cycle] =
      u16(start + (part.find_max_by(height => height) else panic("a cycle has frames")))
    form.troughs[cycle] =
      u16(start + (part.find_min_by(height => height) else panic("a cycle has frames")))
  }

  for i in 0..depth_count {
    depth = (least_depth + i) * format.step_for(tolerance)
    (narrowest, widest) =
      form.gaps(frame => swing(depth, angle_at(rate, phase, frame, frame_micros)))
    form.gap_limits[i] = GapLimits {
      least: i32(narrowest - 2 * tolerance),
      most: i32(widest + 2 * tolerance),
    }
  }

  form
}

// Returns the narrowest and the widest gap between a curve's heights at a crest and at a trough.
inline fn Form.gaps(self, height_at: fn(Int) -> Int) -> (Int, Int) {
  (a, b) = (height_at(@crests[0]), height_at(@crests[1]))
  (c, d) = (height_at(@troughs[0]), height_at(@troughs[1]))
  (min(a, b) - max(c, d), max(a, b) - min(c, d))
}
