// Lists the pieces that can begin at a frame and stay within the tolerance.

part proofs/candidates

import ./format {
  Step, depth_count, entry_level, frame_bits, is_storable, least_depth, nearest_level, rise_bits,
  waver_bits,
}
import ./outline { Tolerance }
import ./segment {
  Frame, FrameMicros, Glide, Phase, Pitch, Range, Rate, Shape, Waver, angle_at, cycle_micros,
  max_pitch, swing,
}

// This keeps the search's time in proportion to the track. A longer note takes several pieces.
pub const max_piece_frames = 1024

// A waver has to repeat itself to be called regular, and needs enough frames to show each cycle.
const least_cycles = 2
const least_frames_per_cycle = 4

pub type Length = Int where 1 <= it <= max_piece_frames

// A voiced frame. The levels in `lowest..=highest` are within the tolerance of its pitch.
pub data Target { pitch: Pitch, lowest: Pitch, highest: Pitch }

// A piece that fits. It jumps to the level `entry`, and the next piece jumps from `exit`. `bits`
// leaves out the jump, which depends on the piece before.
pub data Candidate { length: Length, shape: Shape, entry: Pitch, exit: Pitch, bits: Int }

pub type Finder {
  pub readonly frame_micros: FrameMicros,
  pub readonly tolerance: Tolerance,
  pub readonly step: Step,
  forms: List<Form>,
}
  claim @step == format.step_for(@tolerance)
  claim every form in @forms { form.is_valid(@frame_micros, @tolerance) }
  claim has_forms_below(@forms, @frame_micros, 40, 0)

pub fn Finder.new(frame_micros: FrameMicros, tolerance: Tolerance) -> Finder {
  claim result.frame_micros == frame_micros, result.tolerance == tolerance

  var forms = List<Form>()
  for rate in 8..40 {
    invariant every form in forms { form.is_valid(frame_micros, tolerance) }

    for phase in 0..8 {
      invariant has_forms_below(forms, frame_micros, rate, phase)

      if Form.of(rate, phase, frame_micros, tolerance) is some(form) { forms.push(form) }
    }
  }

  Finder { frame_micros, tolerance, step: format.step_for(tolerance), forms }
}

pub fn Finder.target(self, pitch: Pitch) -> Target {
  claim result.pitch == pitch, @is_target(result)

  // Every frame has a level, so every track has a division.
  claim result.lowest <= result.highest

  lowest = max(pitch - @tolerance, 0).ceil_div(@step)
  Target { pitch, lowest, highest: min(pitch + @tolerance, max_pitch) / @step }
}

pub spec fn Finder.is_target(self, target: Target) -> Bool {
  opaque

  target.lowest == max(target.pitch - @tolerance, 0).ceil_div(@step)
    and target.highest == min(target.pitch + @tolerance, max_pitch) / @step
}

// README.md's list of the candidates, apart from how close they stay to the voice. Its numbers are
// written out, so that it doesn't follow a change to the search's constants.
pub spec fn is_candidate(shape: Shape, length: Int, frame_micros: FrameMicros, step: Step) -> Bool {
  1 <= length <= 1024 and is_storable(shape, step) and match shape {
    :breath | :gap => false
    :hold(_) => true
    :glide(_) => length >= 2
    :waver(waver) => is_regular(waver.rate, length, frame_micros)
  }
}

// Whether a cycle has four frames, and the waver has two cycles. A rate is in quarters of a hertz.
spec fn is_regular(rate: Rate, length: Int, frame_micros: FrameMicros) -> Bool {
  4 * (frame_micros * rate) <= 4_000_000 and length * (frame_micros * rate) >= 2 * 4_000_000
}

// Whether a piece is a candidate that fits the first frames of `ahead`, with the right levels and
// bits.
pub spec fn Finder.fits(self, piece: Candidate, ahead: [Target]) -> Bool {
  opaque

  is_candidate(piece.shape, piece.length, @frame_micros, @step)
    and piece.length <= ahead.size
    and (every t in 0..piece.length { @is_near(@drawn(piece, t), ahead[t]) })
    and entry_level(piece.shape, @step) == Int(piece.entry)
    and piece.exit == nearest_level(@drawn(piece, piece.length - 1), @step)
    and piece.bits
      == frame_bits(piece.length) + parameter_bits(piece.shape, piece.entry, piece.exit)
}

spec fn parameter_bits(shape: Shape, entry: Pitch, exit: Pitch) -> Int {
  match shape {
    :glide(_) if exit != entry => rise_bits(exit - entry)
    :waver(_) => waver_bits
    else => 0
  }
}

pub spec fn Finder.is_near(self, pitch: Int, target: Target) -> Bool {
  target.pitch - @tolerance <= pitch <= target.pitch + @tolerance
}

pub spec fn Finder.drawn(self, piece: Candidate, elapsed: Frame) -> Pitch {
  require elapsed < piece.length

  match piece.shape {
    :breath | :gap => 0
    :hold(pitch) => pitch
    :glide(glide) => glide.pitch_at(elapsed, piece.length)
    :waver(waver) => waver.pitch_at(elapsed, @frame_micros)
  }
}

// Receives candidates one at a time. Unlike a closure, it can say which ones it has weighed.
pub trait Visitor {
  spec accepts(self, piece: Candidate) -> Bool
  spec has_weighed(self, piece: Candidate) -> Bool
  visit(edit self, piece: Candidate)
    proved require @accepts(piece)
    claim @has_weighed(piece)
    claim every other: Candidate { @accepts(other) == (old self).accepts(other) }
    claim every other: Candidate {
      if (old self).has_weighed(other) { @has_weighed(other) }
    }
}

// Visits each candidate that begins at the first of `ahead`, which runs up to the next silence.
pub fn Finder.each<V: Visitor>(self, ahead: [Target], edit visitor: V) {
  require ahead.size > 0
  proved require @can_visit(ahead, visitor)

  claim every piece: Candidate {
    if @fits(piece, ahead) { visitor.has_weighed(piece) }
  }

  @each_straight(ahead, edit visitor)
  @each_wavering(ahead, edit visitor)
}

pub spec fn Finder.can_visit<V: Visitor>(self, ahead: [Target], visitor: V) -> Bool {
  (every target in ahead { @is_target(target) }) and every piece: Candidate {
    if @fits(piece, ahead) { visitor.accepts(piece) }
  }
}

inline fn Finder.each_straight<V: Visitor>(self, ahead: [Target], edit visitor: V) {
  require ahead.size > 0
  proved require @can_visit(ahead, visitor)

  claim goes_on_from(visitor, old visitor)
  claim every piece: Candidate {
    if @fits(piece, ahead) and piece.shape is not :waver(_) { visitor.has_weighed(piece) }
  }

  prove every piece: Candidate {
    if @fits(piece, ahead) and piece.shape is not :waver(_) { ahead[0].has(piece.entry) }
  } by {
    line_is_described(self, piece, ahead)
  }

  for entry in ahead[0].lowest..ahead[0].highest + 1 {
    invariant every piece: Candidate {
      if @fits_line(piece, ahead) and piece.entry < entry { visitor.has_weighed(piece) }
    }

    @each_line(ahead, entry, edit visitor)
  }
}

type HalfCents = Int where -4 * max_pitch <= it <= 4 * max_pitch
type Run = Int where 0 <= it < max_piece_frames

// A number of half cents in a number of frames. With no frames, it's straight up or down.
data Slope { rise: HalfCents, run: Run }

fn Slope.is_below(self, other: Slope) -> Bool { @rise * other.run < other.rise * @run }

// The slopes that are at least `floor`, and are below `ceiling`.
data Slopes { floor: Slope, ceiling: Slope }

fn Slopes.has(self, slope: Slope) -> Bool {
  not slope.is_below(@floor) and slope.is_below(@ceiling)
}

inline fn Slopes.narrow(edit self, other: Slopes) {
  proved require @is_valid(), other.floor.run > 0, other.ceiling.run > 0

  claim @floor.run > 0, @ceiling.run > 0
  claim every slope: Slope {
    if slope.run > 0 { @has(slope) == ((old self).has(slope) and other.has(slope)) }
  }

  if @floor.is_below(other.floor) { @floor = other.floor }
  if other.ceiling.is_below(@ceiling) { @ceiling = other.ceiling }
}

// Returns the slopes of the lines from `first` that are close enough to a target after `run`
// frames. They go half a cent beyond the tolerance, since a glide is rounded when it's drawn.
fn Finder.slopes_to(self, first: Pitch, target: Target, run: Run) -> Slopes {
  (rise, margin) = (2 * (target.pitch - first), 2 * @tolerance + 1)
  Slopes { floor: Slope { rise: rise - margin, run }, ceiling: Slope { rise: rise + margin, run } }
}

// Visits the holds and glides from one level. Each frame narrows the range of slopes that pass
// close enough to all the frames so far, so a line takes constant time to test, however long it is.
inline fn Finder.each_line<V: Visitor>(self, ahead: [Target], entry: Pitch, edit visitor: V) {
  require ahead.size > 0
  proved require @can_visit(ahead, visitor), ahead[0].has(entry)

  claim goes_on_from(visitor, old visitor)
  claim every piece: Candidate {
    if @fits_line(piece, ahead) and piece.entry == entry { visitor.has_weighed(piece) }
  }

  proof level_is_near(self, ahead[0], entry)
  first = entry * @step
  visitor.visit(@line(entry, entry, 1))

  var slopes = Slopes { floor: Slope { rise: -1, run: 0 }, ceiling: Slope { rise: 1, run: 0 } }
  for run in 1..min(ahead.size, max_piece_frames) {
    // These are exactly the slopes that fit the frames so far.
    invariant @are_slopes_of(slopes, first, ahead, run)
    invariant every piece: Candidate {
      if @fits_line(piece, ahead) and piece.entry == entry and piece.length <= run {
        visitor.has_weighed(piece)
      }
    }

    slopes.narrow(@slopes_to(first, ahead[run], run))
    prove @are_slopes_of(slopes, first, ahead, run + 1)
    if not slopes.floor.is_below(slopes.ceiling) {
      proof no_longer_line_fits(self, ahead, entry, slopes, run)
      return
    }

    @each_exit(ahead, entry, run, slopes, edit visitor)
  }
}

// Visits the holds and glides from one level that end `run` frames later.
inline fn Finder.each_exit<V: Visitor>(
  self,
  ahead: [Target],
  entry: Pitch,
  run: Run,
  slopes: Slopes,
  edit visitor: V,
) {
  require 0 < run < ahead.size, entry * @step <= max_pitch
  proved require @can_visit(ahead, visitor), ahead[0].has(entry)
  proved require @are_slopes_of(slopes, entry * @step, ahead, run + 1)

  claim goes_on_from(visitor, old visitor)
  claim every piece: Candidate {
    if @fits_line(piece, ahead) and piece.entry == entry and piece.length == run + 1 {
      visitor.has_weighed(piece)
    }
  }

  prove every piece: Candidate {
    if @fits_line(piece, ahead) and piece.entry == entry and piece.length == run + 1 {
      ahead[run].has(piece.exit)
        and piece.exit * @step <= max_pitch
        and piece == @line(entry, piece.exit, run + 1)
    }
  } by {
    line_is_described(self, piece, ahead)
  }

  for exit in ahead[run].lowest..ahead[run].highest + 1 {
    invariant goes_on_from(visitor, old visitor)
    invariant every piece: Candidate {
      if @fits_line(piece, ahead)
          and piece.entry == entry
          and piece.length == run + 1
          and piece.exit < exit {
        visitor.has_weighed(piece)
      }
    }

    proof level_is_near(self, ahead[run], exit)
    proof slopes_decide(self, ahead, entry, exit, run, slopes)
    if slopes.has(@slope(entry, exit, run)) { visitor.visit(@line(entry, exit, run + 1)) }
  }
}

inline fn Finder.slope(self, entry: Pitch, exit: Pitch, run: Run) -> Slope {
  require entry * @step <= max_pitch, exit * @step <= max_pitch

  Slope { rise: 2 * (exit * @step - entry * @step), run }
}

// Returns the hold or the glide between two levels.
inline fn Finder.line(self, entry: Pitch, exit: Pitch, length: Length) -> Candidate {
  require entry * @step <= max_pitch, exit * @step <= max_pitch

  (first, last) = (entry * @step, exit * @step)
  if exit == entry {
    Candidate { length, shape: :hold(first), entry, exit, bits: frame_bits(length) }
  } else {
    bits = frame_bits(length) + rise_bits(exit - entry)
    Candidate { length, shape: :glide(Glide { first, last }), entry, exit, bits }
  }
}

inline fn Finder.each_wavering<V: Visitor>(self, ahead: [Target], edit visitor: V) {
  proved require @can_visit(ahead, visitor)

  claim goes_on_from(visitor, old visitor)
  claim every piece: Candidate {
    if @fits(piece, ahead) and piece.shape is :waver(_) { visitor.has_weighed(piece) }
  } by {
    waver_has_a_form(self, piece, ahead)
  }

  for at, form in @forms {
    invariant every i in 0..at {
      every piece: Candidate {
        if @fits(piece, ahead) and @forms[i].matches(piece) { visitor.has_weighed(piece) }
      }
    }

    @each_depth(ahead, form, edit visitor)
  }
}

// Visits the wavers of one rate and phase.
inline fn Finder.each_depth<V: Visitor>(self, ahead: [Target], form: Form, edit visitor: V) {
  proved require @can_visit(ahead, visitor), form.is_valid(@frame_micros, @tolerance)

  claim goes_on_from(visitor, old visitor)
  claim every piece: Candidate {
    if @fits(piece, ahead) and form.matches(piece) { visitor.has_weighed(piece) }
  }

  prove every piece: Candidate {
    if @fits(piece, ahead) and form.matches(piece) { @passes_spreads(piece, form, ahead) }
  } by {
    waver_passes_spreads(self, piece, form, ahead)
  }

  if form.least_length > ahead.size { return }

  (narrowest, widest) = form.spreads(frame => ahead[frame].pitch)
  for i, limits in form.spread_limits {
    invariant every piece: Candidate {
      if @fits(piece, ahead) and form.matches(piece) and @depth_index(piece) < i {
        visitor.has_weighed(piece)
      }
    }

    if narrowest < limits.least { break }
    if widest <= limits.most {
      @each_waver(ahead, form, (least_depth + i) * @step, edit visitor)
    }
  }
}

// Visits the wavers of one rate, phase and depth. Each frame narrows the range of their centers.
inline fn Finder.each_waver<V: Visitor>(
  self,
  ahead: [Target],
  form: Form,
  depth: Pitch,
  edit visitor: V,
) {
  proved require @is_depth(depth)
  proved require @can_visit(ahead, visitor), form.is_valid(@frame_micros, @tolerance)

  claim goes_on_from(visitor, old visitor)
  claim every piece: Candidate {
    if @fits_waver(piece, ahead, form, depth) { visitor.has_weighed(piece) }
  }

  prove every piece: Candidate {
    if @fits_waver(piece, ahead, form, depth) {
      piece.length <= ahead.size
        and form.least_length <= piece.length
        and @is_center(piece.entry * @step, form, depth, ahead, piece.length)
    }
  } by {
    waver_is_described(self, piece, ahead, form, depth)
  }

  var low: Int = depth, high = max_pitch - depth
  for elapsed in 0..min(ahead.size, max_piece_frames) {
    invariant goes_on_from(visitor, old visitor), depth <= low, high <= max_pitch - depth
    invariant @are_centers(low, high, form, depth, ahead, elapsed)
    invariant every piece: Candidate {
      if @fits_waver(piece, ahead, form, depth) and piece.length <= elapsed {
        visitor.has_weighed(piece)
      }
    }

    offset = form.offset(depth, elapsed, @frame_micros)
    low = max(low, ahead[elapsed].pitch - offset - @tolerance)
    high = min(high, ahead[elapsed].pitch - offset + @tolerance)
    length = elapsed + 1
    prove @are_centers(low, high, form, depth, ahead, length)
    if low > high { return }

    if length >= form.least_length {
      @each_center(ahead, form, depth, length, Range { low, high }, edit visitor)
    }
  }
}

// Visits the wavers of one rate, phase, depth and length.
inline fn Finder.each_center<V: Visitor>(
  self,
  _ahead: [Target],
  form: Form,
  depth: Pitch,
  length: Length,
  centers: Range,
  edit visitor: V,
) {
  require depth <= centers.low, centers.high <= max_pitch - depth
  proved require @can_visit(_ahead, visitor), form.is_valid(@frame_micros, @tolerance)
  proved require form.least_length <= length <= _ahead.size, @is_depth(depth)
  proved require @are_centers(centers.low, centers.high, form, depth, _ahead, length)

  claim goes_on_from(visitor, old visitor)
  claim every piece: Candidate {
    if @fits_waver(piece, _ahead, form, depth) and piece.length == length {
      visitor.has_weighed(piece)
    }
  }

  (lowest, highest) = (centers.low.ceil_div(@step), centers.high / @step)
  prove every piece: Candidate {
    if @fits_waver(piece, _ahead, form, depth) and piece.length == length {
      lowest <= piece.entry <= highest
        and depth <= piece.entry * @step <= max_pitch - depth
        and piece == @waver(piece.entry, form, depth, length)
    }
  } by {
    waver_is_described(self, piece, _ahead, form, depth)
  }

  for entry in lowest..highest + 1 {
    invariant every piece: Candidate {
      if @fits_waver(piece, _ahead, form, depth)
          and piece.length == length
          and piece.entry < entry {
        visitor.has_weighed(piece)
      }
    }

    proof waver_fits(self, _ahead, entry, form, depth, length)
    visitor.visit(@waver(entry, form, depth, length))
  }
}

inline fn Finder.waver(self, entry: Pitch, form: Form, depth: Pitch, length: Length) -> Candidate {
  require depth <= entry * @step <= max_pitch - depth

  waver = Waver { center: entry * @step, depth, rate: form.rate, phase: form.phase }
  exit = nearest_level(waver.pitch_at(length - 1, @frame_micros), @step)
  Candidate { length, shape: :waver(waver), entry, exit, bits: frame_bits(length) + waver_bits }
}

// A waver's rate and phase, with a quick test that rules out most of its depths at most frames. A
// spread is the height from a trough to a crest, and a voice can only follow a waver if its spreads
// are about the waver's.
data Form {
  rate: Rate,
  phase: Phase,
  least_length: Length,
  crests: Turns,
  troughs: Turns,
  spread_limits: [SpreadLimits; depth_count],  // These are for each depth, and rise with it.
}

// A frame in each of the first cycles.
type Turns = [u16; least_cycles]

data SpreadLimits { least: i32, most: i32 }

// Returns none if no waver of this rate is a candidate, because it's too fast or too slow for the
// frames.
fn Form.of(rate: Rate, phase: Phase, frame_micros: FrameMicros, tolerance: Tolerance) -> Form? {
  claim if is_regular(rate, max_piece_frames, frame_micros) { result is not none }
  claim if result is some(form) {
    form.rate == rate and form.phase == phase and form.is_valid(frame_micros, tolerance)
  }

  if least_frames_per_cycle * frame_micros * rate > cycle_micros { return none }
  least_length = try Length.of((least_cycles * cycle_micros).ceil_div(frame_micros * rate))
  (crests, troughs) = find_turns(rate, phase, frame_micros, least_length)
  var form = Form {
    rate,
    phase,
    least_length,
    crests,
    troughs,
    spread_limits: [SpreadLimits { least: 0, most: 0 }; depth_count],
  }

  form.spread_limits = form.find_spread_limits(frame_micros, tolerance)
  form
}

// Returns the frames of a waver's first crests, and of its first troughs.
fn find_turns(
  rate: Rate,
  phase: Phase,
  frame_micros: FrameMicros,
  least_length: Length,
) -> (Turns, Turns) {
  require least_length >= least_cycles

  claim every cycle in 0..least_cycles {
    result.0[cycle] < least_length and result.1[cycle] < least_length
  }

  heights = List.filled_by(
    least_length,
    frame => swing(max_pitch, angle_at(rate, phase, frame, frame_micros)),
  )
  var crests: Turns = [0; least_cycles], troughs: Turns = [0; least_cycles]
  for cycle in 0..least_cycles {
    start = cycle * least_length / least_cycles
    one_cycle = heights[start..(cycle + 1) * least_length / least_cycles]
    crests[cycle] =
      u16(start + (one_cycle.find_max_by(height => height) else panic("a cycle has frames")))
    troughs[cycle] =
      u16(start + (one_cycle.find_min_by(height => height) else panic("a cycle has frames")))
  }

  (crests, troughs)
}

fn Form.find_spread_limits(
  self,
  frame_micros: FrameMicros,
  tolerance: Tolerance,
) -> [SpreadLimits; depth_count] {
  claim @are_limits_from(0, result, frame_micros, tolerance)

  var limits = [SpreadLimits { least: 0, most: 0 }; depth_count], least = i32.max_value()
  for i in reverse 0..depth_count {
    invariant every j in i..depth_count { least <= limits[j].least }

    depth = (least_depth + i) * format.step_for(tolerance)
    (narrowest, widest) = @spreads(frame => @offset(depth, frame, frame_micros))

    // The search stops at the first limit that's too high, so no later one may be lower.
    least = min(least, i32(narrowest - 2 * tolerance))
    limits[i] = SpreadLimits { least, most: i32(widest + 2 * tolerance) }
  }

  limits
}

// Returns how many cents a waver of this form is above its center.
fn Form.offset(self, depth: Pitch, elapsed: Frame, frame_micros: FrameMicros) -> Int {
  swing(depth, angle_at(@rate, @phase, elapsed, frame_micros))
}

// Returns the narrowest and the widest of a curve's spreads, given its height at each frame.
inline fn Form.spreads(self, height_at: fn(u16) -> Int) -> (Int, Int) {
  (a, b) = (height_at(@crests[0]), height_at(@crests[1]))
  (c, d) = (height_at(@troughs[0]), height_at(@troughs[1]))
  (min(a, b) - max(c, d), max(a, b) - min(c, d))
}
