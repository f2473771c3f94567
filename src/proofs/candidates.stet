// Why the search for candidates finds all the pieces that fit, and no others.

part of candidates

// Whether a visitor takes the same pieces as it did, and has forgotten none.
spec fn goes_on_from<V: Visitor>(visitor: V, before: V) -> Bool {
  (every piece: Candidate { visitor.accepts(piece) == before.accepts(piece) })
    and every piece: Candidate {
      if before.has_weighed(piece) { visitor.has_weighed(piece) }
    }
}

// ## Levels

spec fn Target.has(self, level: Int) -> Bool { @lowest <= level <= @highest }

proof fn levels_between(low: Pitch, high: Pitch, step: Step, level: Int) {
  claim (low.ceil_div(step) <= level) == (low <= level * step)
  claim (level <= high / step) == (level * step <= high)
}

proof fn level_is_near(finder: Finder, target: Target, level: Pitch) {
  require finder.is_target(target)

  spec pitch = level * finder.step

  claim target.has(level) == (pitch <= max_pitch and finder.is_near(pitch, target))
}

proof fn level_is_exact(level: Pitch, step: Step) {
  require level * step <= max_pitch

  claim level * step / step == level,
    level * step % step == 0,
    nearest_level(level * step, step) == level
}

// ## Holds and glides

spec fn Finder.fits_line(self, piece: Candidate, ahead: [Target]) -> Bool {
  @fits(piece, ahead) and piece.shape is not :waver(_)
}

spec fn Slopes.is_valid(self) -> Bool {
  (@floor.run > 0 or @floor.rise < 0) and (@ceiling.run > 0 or @ceiling.rise > 0)
}

// Whether a line from `first` is close enough to the first `length` frames, apart from frame 0.
spec fn Finder.stays_near(self, slope: Slope, first: Pitch, ahead: [Target], length: Int) -> Bool {
  length <= min(ahead.size, max_piece_frames)
    and every t in 1..length { @slopes_to(first, ahead[t], t).has(slope) }
}

spec fn Finder.are_slopes_of(
  self,
  slopes: Slopes,
  first: Pitch,
  ahead: [Target],
  length: Int,
) -> Bool {
  every slope: Slope {
    if slope.run > 0 {
      slopes.has(slope) == @stays_near(slope, first, ahead, length)
    }
  }
}

proof fn slope_decides(
  finder: Finder,
  target: Target,
  entry: Pitch,
  exit: Pitch,
  run: Run,
  t: Run,
) {
  require entry * finder.step <= max_pitch, exit * finder.step <= max_pitch, 0 < t <= run

  claim finder.slopes_to(entry * finder.step, target, t).has(finder.slope(entry, exit, run))
    == finder.is_near(finder.drawn(finder.line(entry, exit, run + 1), t), target)

  glide_is_near(
    finder,
    target,
    Glide { first: entry * finder.step, last: exit * finder.step },
    run,
    t,
  )
}

proof fn glide_is_near(finder: Finder, target: Target, glide: Glide, run: Run, t: Run) {
  require 0 < t <= run

  spec slope = Slope { rise: 2 * (glide.last - glide.first), run }

  claim finder.slopes_to(glide.first, target, t).has(slope)
    == finder.is_near(glide.pitch_at(t, run + 1), target)

  floor_is_at_least(slope.rise * t + run, 2 * run, target.pitch - glide.first - finder.tolerance)
  floor_is_at_least(
    slope.rise * t + run,
    2 * run,
    target.pitch - glide.first + finder.tolerance + 1,
  )
}

proof fn floor_is_at_least(n: Int, divisor: Int, limit: Int) {
  require divisor > 0

  claim (n.floor_div(divisor) >= limit) == (n >= limit * divisor)
}

proof fn line_is_described(finder: Finder, piece: Candidate, ahead: [Target]) {
  require finder.fits_line(piece, ahead), every target in ahead { finder.is_target(target) }

  claim piece.entry * finder.step <= max_pitch
    and piece.exit * finder.step <= max_pitch
    and piece == finder.line(piece.entry, piece.exit, piece.length)
  claim piece.length <= ahead.size
    and ahead[0].has(piece.entry)
    and ahead[piece.length - 1].has(piece.exit)
  claim piece.length > 1 or piece.exit == piece.entry

  (first, last) = (finder.drawn(piece, 0), finder.drawn(piece, piece.length - 1))
  prove first == piece.entry * finder.step, last == last / finder.step * finder.step
  level_is_near(finder, ahead[0], piece.entry)
}

proof fn one_frame_fits(finder: Finder, ahead: [Target], entry: Pitch) {
  require ahead.size > 0 and ahead[0].has(entry), every target in ahead { finder.is_target(target) }

  claim entry * finder.step <= max_pitch
    and finder.fits(finder.line(entry, entry, 1), ahead)
    and every piece: Candidate {
      if finder.fits_line(piece, ahead) and piece.entry == entry and piece.length == 1 {
        piece == finder.line(entry, entry, 1)
      }
    }

  level_is_near(finder, ahead[0], entry)
}

proof fn line_fits(finder: Finder, ahead: [Target], entry: Pitch, exit: Pitch, run: Run) {
  require entry * finder.step <= max_pitch, exit * finder.step <= max_pitch
  require 0 < run < ahead.size and finder.is_target(ahead[0]) and ahead[0].has(entry)

  spec piece = finder.line(entry, exit, run + 1)
  spec slope = finder.slope(entry, exit, run)

  claim finder.fits(piece, ahead) == finder.stays_near(slope, entry * finder.step, ahead, run + 1)

  level_is_near(finder, ahead[0], entry)
  level_is_exact(entry, finder.step)
  prove every t in 1..run + 1 {
    finder.slopes_to(entry * finder.step, ahead[t], t).has(slope)
      == finder.is_near(finder.drawn(piece, t), ahead[t])
  } by {
    slope_decides(finder, ahead[t], entry, exit, run, t)
  }
}

proof fn slopes_decide(
  finder: Finder,
  ahead: [Target],
  entry: Pitch,
  exit: Pitch,
  run: Run,
  slopes: Slopes,
) {
  require entry * finder.step <= max_pitch, exit * finder.step <= max_pitch
  require 0 < run < ahead.size and finder.is_target(ahead[0]) and ahead[0].has(entry)
  require finder.are_slopes_of(slopes, entry * finder.step, ahead, run + 1)

  claim finder.fits(finder.line(entry, exit, run + 1), ahead)
    == slopes.has(finder.slope(entry, exit, run))

  line_fits(finder, ahead, entry, exit, run)
}

proof fn no_longer_line_fits(
  finder: Finder,
  ahead: [Target],
  entry: Pitch,
  slopes: Slopes,
  run: Run,
) {
  require entry * finder.step <= max_pitch, every target in ahead { finder.is_target(target) }
  require run > 0, finder.are_slopes_of(slopes, entry * finder.step, ahead, run + 1)
  require slopes.floor.run > 0, slopes.ceiling.run > 0, not slopes.floor.is_below(slopes.ceiling)

  claim every piece: Candidate {
    if finder.fits_line(piece, ahead) and piece.entry == entry { piece.length <= run }
  } by {
    line_is_described(finder, piece, ahead)
    line_fits(finder, ahead, entry, piece.exit, piece.length - 1)
  }
}

// ## Wavers

spec fn Form.is_valid(self, frame_micros: FrameMicros, tolerance: Tolerance) -> Bool {
  4 * (frame_micros * @rate) <= cycle_micros
    and @least_length == (2 * cycle_micros).ceil_div(frame_micros * @rate)
    and (every cycle in 0..least_cycles {
      @crests[cycle] < @least_length and @troughs[cycle] < @least_length
    })
    and @are_limits_from(0, @spread_limits, frame_micros, tolerance)
}

spec fn Form.are_limits_from(
  self,
  start: Int,
  limits: [SpreadLimits; depth_count],
  frame_micros: FrameMicros,
  tolerance: Tolerance,
) -> Bool {
  start >= 0 and every i in start..depth_count {
    are_limits(
      limits[i],
      @rate,
      @phase,
      @crests,
      @troughs,
      (least_depth + i) * format.step_for(tolerance),
      frame_micros,
      tolerance,
    ) and every j in i..depth_count { limits[i].least <= limits[j].least }
  }
}

// Whether the limits let through any voice that's within the tolerance at each crest and trough.
spec fn are_limits(
  limits: SpreadLimits,
  rate: Rate,
  phase: Phase,
  crests: Turns,
  troughs: Turns,
  depth: Int,
  frame_micros: FrameMicros,
  tolerance: Tolerance,
) -> Bool {
  opaque

  if not (0 <= depth <= max_pitch) { return false }

  a = swing(depth, angle_at(rate, phase, crests[0], frame_micros))
  b = swing(depth, angle_at(rate, phase, crests[1], frame_micros))
  c = swing(depth, angle_at(rate, phase, troughs[0], frame_micros))
  d = swing(depth, angle_at(rate, phase, troughs[1], frame_micros))
  limits.least <= min(a, b) - max(c, d) - 2 * tolerance
    and max(a, b) - min(c, d) + 2 * tolerance <= limits.most
}

// Whether there's a form for each rate and phase that comes before these, and that a candidate can
// have.
spec fn has_forms_below(
  forms: [Form],
  frame_micros: FrameMicros,
  end_rate: Int,
  end_phase: Int,
) -> Bool {
  every rate: Rate {
    every phase: Phase {
      if (rate < end_rate or rate == end_rate and phase < end_phase)
          and is_regular(rate, max_piece_frames, frame_micros) {
        has_form(forms, rate, phase)
      }
    }
  }
}

spec fn has_form(forms: [Form], rate: Rate, phase: Phase) -> Bool {
  any form in forms { form.rate == rate and form.phase == phase }
}

spec fn Form.matches(self, piece: Candidate) -> Bool {
  piece.shape is :waver(waver) and waver.rate == @rate and waver.phase == @phase
}

spec fn depth_of(piece: Candidate) -> Pitch {
  if piece.shape is :waver(waver) { waver.depth } else { 0 }
}

spec fn Finder.depth_index(self, piece: Candidate) -> Int { depth_of(piece) / @step - least_depth }

spec fn Finder.fits_waver(
  self,
  piece: Candidate,
  ahead: [Target],
  form: Form,
  depth: Pitch,
) -> Bool {
  @fits(piece, ahead) and form.matches(piece) and depth_of(piece) == depth
}

spec fn Finder.is_center(
  self,
  center: Int,
  form: Form,
  depth: Pitch,
  ahead: [Target],
  length: Int,
) -> Bool {
  length <= min(ahead.size, max_piece_frames)
    and depth <= center <= max_pitch - depth
    and every t in 0..length {
      @is_near(center + form.offset(depth, t, @frame_micros), ahead[t])
    }
}

spec fn Finder.are_centers(
  self,
  low: Int,
  high: Int,
  form: Form,
  depth: Pitch,
  ahead: [Target],
  length: Int,
) -> Bool {
  every center: Pitch {
    (low <= center <= high) == @is_center(center, form, depth, ahead, length)
  }
}

// Whether the quick test lets this piece's depth through.
spec fn Finder.passes_spreads(self, piece: Candidate, form: Form, ahead: [Target]) -> Bool {
  i = @depth_index(piece)
  if form.least_length > ahead.size or not (0 <= i < depth_count) { return false }
  if max(max(form.crests[0], form.crests[1]), max(form.troughs[0], form.troughs[1])) >= ahead.size {
    return false
  }

  (a, b) = (ahead[form.crests[0]].pitch, ahead[form.crests[1]].pitch)
  (c, d) = (ahead[form.troughs[0]].pitch, ahead[form.troughs[1]].pitch)
  depth_of(piece) == (least_depth + i) * @step
    and form.spread_limits[i].least <= min(a, b) - max(c, d)
    and max(a, b) - min(c, d) <= form.spread_limits[i].most
}

proof fn long_enough(form: Form, length: Int, frame_micros: FrameMicros, tolerance: Tolerance) {
  require form.is_valid(frame_micros, tolerance)

  claim is_regular(form.rate, length, frame_micros) == (length >= form.least_length)
}

proof fn waver_has_a_form(finder: Finder, piece: Candidate, ahead: [Target]) {
  require finder.fits(piece, ahead), piece.shape is :waver(_)

  claim any form in finder.forms { form.matches(piece) }

  if piece.shape is :waver(waver) { prove has_form(finder.forms, waver.rate, waver.phase) }
}

proof fn waver_is_described(
  finder: Finder,
  piece: Candidate,
  ahead: [Target],
  form: Form,
  depth: Pitch,
) {
  require finder.fits_waver(piece, ahead, form, depth),
    form.is_valid(finder.frame_micros, finder.tolerance)

  claim form.least_length <= piece.length
  claim finder.is_center(piece.entry * finder.step, form, depth, ahead, piece.length)
    and piece == finder.waver(piece.entry, form, depth, piece.length)

  unfold finder.fits(piece, ahead)
}

proof fn waver_passes_spreads(finder: Finder, piece: Candidate, form: Form, ahead: [Target]) {
  require finder.fits(piece, ahead),
    form.matches(piece),
    form.is_valid(finder.frame_micros, finder.tolerance)

  claim finder.passes_spreads(piece, form, ahead)

  (depth, i) = (depth_of(piece), finder.depth_index(piece))

  waver_is_described(finder, piece, ahead, form, depth)
}

proof fn waver_fits(
  finder: Finder,
  ahead: [Target],
  entry: Pitch,
  form: Form,
  depth: Pitch,
  length: Length,
) {
  require form.is_valid(finder.frame_micros, finder.tolerance),
    form.least_length <= length,
    finder.is_depth(depth)
  require finder.is_center(entry * finder.step, form, depth, ahead, length)

  spec piece = finder.waver(entry, form, depth, length)

  claim finder.fits(piece, ahead)

  level_is_exact(entry, finder.step)
  long_enough(form, length, finder.frame_micros, finder.tolerance)
}

spec fn Finder.is_depth(self, depth: Pitch) -> Bool {
  depth % @step == 0 and 2 <= depth / @step <= 17
}

// ## For the division

// The candidate that has this shape and length.
pub spec fn Finder.priced(self, shape: Shape, length: Length) -> Candidate {
  entry = entry_level(shape, @step) else 0
  bare = Candidate { length, shape, entry, exit: 0, bits: 0 }
  exit = nearest_level(@drawn(bare, length - 1), @step)
  Candidate { ..bare, exit, bits: frame_bits(length) + parameter_bits(shape, entry, exit) }
}

pub proof fn price_is_right(
  finder: Finder,
  piece: Candidate,
  ahead: [Target],
  segment: segment.Segment,
  level: Pitch,
) {
  require finder.fits(piece, ahead),
    segment.shape == piece.shape,
    segment.end - segment.start == piece.length

  claim format.segment_bits(segment, level, finder.step)
    == format.jump_bits(piece.entry - level) + piece.bits

  if piece.shape is :glide(glide) { level_is_exact(glide.last / finder.step, finder.step) }
}

pub proof fn a_hold_fits(finder: Finder, ahead: [Target]) {
  require ahead.size > 0, every target in ahead { finder.is_target(target) }

  claim any piece: Candidate { finder.fits(piece, ahead) }

  one_frame_fits(finder, ahead, ahead[0].lowest)
}

pub proof fn entry_is_near(finder: Finder, piece: Candidate, ahead: [Target]) {
  require finder.fits(piece, ahead), ahead.size > 0 and finder.is_target(ahead[0])

  claim ahead[0].lowest - 17 <= piece.entry <= ahead[0].lowest + 2 + 17

  (first, step) = (finder.drawn(piece, 0), finder.step)
  prove (piece.entry - 17) * step <= first <= (piece.entry + 17) * step
  low = max(ahead[0].pitch - finder.tolerance, 0)
  levels_between(low, low, step, ahead[0].lowest)
}
