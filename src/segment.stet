// The segments that an outline is made of, and the pitch that each one draws at each of its frames.
//
// Drawing uses only whole numbers, so every phone gets exactly the pitches that the encoder
// checked.

must not panic

import math { tau }

pub const max_pitch = 14_400
pub const max_frames = 1 << 32

// Cents above MIDI note 0, so 6900 is 440 Hz. The range is from about 8 Hz to 33 kHz.
pub type Pitch = Int where 0 <= it <= max_pitch

// A frame's number, or a count of frames.
pub type Frame = Int where 0 <= it <= max_frames

// The frames in `start..end`.
pub data Span { start: Frame, end: Frame } where start < end

// The time from one frame to the next, in microseconds.
pub type FrameMicros = Int where 1 <= it <= 1_000_000

// A waver's speed in quarters of a hertz, from 2 Hz to 9.75 Hz.
pub type Rate = Int where 8 <= it < 40

// Where a waver begins, in eighths of a cycle. At 0 it rises from its center, and 2 is its crest.
pub type Phase = Int where 0 <= it < 8

// A straight line from the pitch of its first frame to that of its last.
pub data Glide { first: Pitch, last: Pitch }

// A sine wave that goes `depth` cents to each side of its center.
pub data Waver { center: Pitch, depth: Pitch, rate: Rate, phase: Phase }
  where depth <= center <= max_pitch - depth

// A gap is a silence in which the teacher doesn't breathe, such as a voiceless consonant.
pub type Shape = breath | gap | hold(Pitch) | glide(Glide) | waver(Waver)

pub fn Shape.is_silent(self) -> Bool { self is :breath | :gap }

// The frames in `start..end`. A segment that isn't silent is called a piece.
pub data Segment { start: Frame, end: Frame, shape: Shape } where start < end

// Returns a breath in place of a gap, and any other segment as it is.
pub fn Segment.without_gap(self) -> Segment {
  if @shape is :gap { Segment { ..self, shape: :breath } } else { self }
}

// Returns the same segment, later by this many frames, or earlier if that's negative.
pub fn Segment.shifted(self, frames: Int) -> Segment {
  require -@start <= frames <= max_frames - @end

  Segment { ..self, start: @start + frames, end: @end + frames }
}

// Returns none in a silence.
pub fn Segment.pitch_at(self, frame: Frame, frame_micros: FrameMicros) -> Pitch? {
  require @start <= frame < @end

  claim (result is none) == @shape.is_silent()
  claim if result is some(pitch) { @shape.range() is some(range) and range.has(pitch) }

  elapsed = frame - @start
  match @shape {
    :breath | :gap => none
    :hold(pitch) => pitch
    :glide(glide) => glide.pitch_at(elapsed, @end - @start)
    :waver(waver) => waver.pitch_at(elapsed, frame_micros)
  }
}

// The pitches from `low` to `high`, including both.
pub data Range { low: Pitch, high: Pitch } where low <= high

pub spec fn Range.has(self, pitch: Int) -> Bool { @low <= pitch <= @high }

// Whether both ends would still be pitches if they were higher by `cents`.
pub spec fn Range.can_move(self, cents: Int) -> Bool {
  @low + cents >= 0 and @high + cents <= max_pitch
}

// Whether both ends are higher by `cents`, or there's no range before or after.
pub spec fn is_moved_range(moved: Range?, original: Range?, cents: Int) -> Bool {
  match original {
    some(before) =>
      moved is some(after) and after.low == before.low + cents and after.high == before.high + cents
    none => moved is none
  }
}

// Whether a shape's range is higher by `cents`, a waver keeps its rate and its phase, and a silence
// keeps its kind.
pub spec fn is_moved_shape(moved: Shape, original: Shape, cents: Int) -> Bool {
  is_moved_range(moved.range(), original.range(), cents) and match original {
    :breath | :gap => moved == original
    :waver(before) =>
      moved is :waver(after) and after.rate == before.rate and after.phase == before.phase
    else => moved is not :waver(_)
  }
}

// Whether a pitch is higher by `cents`, or there's no voice before or after.
pub spec fn is_moved_pitch(moved: Pitch?, original: Pitch?, cents: Int) -> Bool {
  match original {
    some(before) => moved is some(after) and after == before + cents
    none => moved is none
  }
}

// Returns the pitches that a piece stays between, or none for a silence.
pub fn Shape.range(self) -> Range? {
  match self {
    :breath | :gap => none
    :hold(pitch) => Range { low: pitch, high: pitch }
    :glide(glide) => Range { low: min(glide.first, glide.last), high: max(glide.first, glide.last) }
    :waver(waver) => Range { low: waver.center - waver.depth, high: waver.center + waver.depth }
  }
}

// A transposition would take the melody outside Pitch's range.
pub data OutOfRange {}

OutOfRange is Shown {
  fn text(self) -> Text { "the melody would go below 8.2 Hz or above 33 kHz" }
}

pub fn Shape.transposed(self, cents: Int) -> Shape fails OutOfRange {
  claim fails == (@range() is some(range) and not range.can_move(cents))
  claim if succeeds { is_moved_shape(result, self, cents) }

  if @range() is some(range) and not (-range.low <= cents <= max_pitch - range.high) {
    fail OutOfRange {}
  }

  match self {
    :breath | :gap => self
    :hold(pitch) => :hold(pitch + cents)
    :glide(glide) => :glide(Glide { first: glide.first + cents, last: glide.last + cents })
    :waver(waver) => :waver(Waver { ..waver, center: waver.center + cents })
  }
}

// Rounds to the nearest cent, and a half goes up.
pub fn Glide.pitch_at(self, elapsed: Frame, length: Frame) -> Pitch {
  require elapsed < length

  claim min(@first, @last) <= result <= max(@first, @last)
  claim if elapsed == 0 { result == @first } else if elapsed == length - 1 { result == @last }
  claim (2 * ((result - @first) * (length - 1) - (@last - @first) * elapsed)).abs() <= length - 1

  if elapsed == 0 { return @first }
  span = length - 1
  @first + (2 * (@last - @first) * elapsed + span).floor_div(2 * span)
}

pub fn Waver.pitch_at(self, elapsed: Frame, frame_micros: FrameMicros) -> Pitch {
  claim @center - @depth <= result <= @center + @depth

  @center + swing(@depth, angle_at(@rate, @phase, elapsed, frame_micros))
}

// A cycle at the rate r takes this many microseconds, divided by r.
pub const cycle_micros = 4_000_000

// Returns how far through its cycle a waver is, in 256ths, rounded down.
pub fn angle_at(rate: Rate, phase: Phase, elapsed: Frame, frame_micros: FrameMicros) -> u8 {
  u8.wrap(elapsed * frame_micros * rate / (cycle_micros / 256) + phase * 32)
}

// Returns how many cents a waver is above its center at an angle.
pub fn swing(depth: Pitch, angle: u8) -> Int {
  claim -depth <= result <= depth

  (depth * sines[angle] + sine_scale / 2).floor_div(sine_scale)
}

const sine_scale = 1 << 14

type Sine = Int where -sine_scale <= it <= sine_scale

const sines = sine_table() else panic("a sine is between -1 and 1")

fn sine_table() -> [Sine; 256]? {
  var values: [Sine; 256] = [0; 256]
  for angle, edit value in values {
    scaled = (tau * F64(angle) / 256.0).sin() * F64(sine_scale)
    value = try scaled.round().to_int(-sine_scale, sine_scale)
  }

  values
}
