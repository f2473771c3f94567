// A slow, plain model of what `encode` does with a track, for other tests to compare the package
// with. It gives each piece's curve, the fewest bits, the breaths and gaps, the stretches, and the
// named frames that are refused.
//
// It's written from FORMAT.md and README.md, and calls nothing of the package's, so that one slip
// can't change both.

import math { tau }
import melody { Breathing, NameProblem, Segment, Shape, Track }

pub data Model { track: Track, tolerance: Int, breathing: Breathing = Breathing {} }

// ## Curves and their bits

fn number_bits(value: Int, order: Int) -> Int {
  digits = (value + (1 << order)).to_radix(2).size
  digits + digits - (order + 1)
}

fn numbered(signed: Int) -> Int { 2 * signed.abs() - Int(signed < 0) }

fn rounded(numerator: Int, denominator: Int) -> Int {
  (2 * numerator + denominator).floor_div(2 * denominator)
}

const sines: List<Int> = List.filled_by(256, angle => {
  (16_384.0 * (tau * F64(angle) / 256.0).sin() + 0.5).floor().to_int() else panic("a sine is small")
})

fn Model.step(self) -> Int { (2 * @tolerance).floor_div(3) + 1 }

// A piece in cents. A hold is a line whose ends are equal.
type Piece = line(Int, Int) | wave(Wave)

data Wave { center: Int, depth: Int, rate: Int, phase: Int }

fn piece_of(shape: Shape) -> Piece? {
  match shape {
    :breath | :gap => none
    :hold(pitch) => :line(pitch, pitch)
    :glide(glide) => :line(glide.first, glide.last)
    :waver(waver) =>
      :wave(Wave { center: waver.center, depth: waver.depth, rate: waver.rate, phase: waver.phase })
  }
}

fn Model.draw(self, piece: Piece, t: Int, length: Int) -> Int {
  match piece {
    :line(first, last) => if length == 1 {
      first
    } else {
      first + rounded((last - first) * t, length - 1)
    }
    :wave(wave) => {
      angle = t * @track.frame_micros * wave.rate / 15_625 + 32 * wave.phase
      wave.center + rounded(wave.depth * sines[angle % 256], 16_384)
    }
  }
}

// The pitches that FORMAT.md gives a segment's frames.
pub fn Model.curve(self, segment: Segment) -> List<Int?> {
  length = segment.end - segment.start
  List.filled_by(length, t => piece_of(segment.shape).map(piece => @draw(piece, t, length)))
}

fn Model.piece_bits(self, piece: Piece, length: Int, level: Int) -> Int {
  (pitch, parameter_bits) = match piece {
    :line(first, last) if first == last => (first, 0)
    :line(first, last) => (first, number_bits(numbered((last - first) / @step()) - 1, 3))
    :wave(wave) => (wave.center, 4 + 5 + 3)
  }

  2
    + number_bits(length - 1, 3)
    + number_bits(numbered(pitch / @step() - level), 0)
    + parameter_bits
}

fn Model.level_after(self, piece: Piece, length: Int) -> Int {
  rounded(@draw(piece, length - 1, length), @step())
}

// ## The fewest bits
//
// This tries each candidate frame by frame, and goes forward where the real search goes backward.

// The whole numbers of steps that are within the tolerance of a pitch.
fn Model.near(self, pitch: Int) -> List<Int> {
  var found = List<Int>()
  for level in (pitch - @tolerance) / @step()..=(pitch + @tolerance) / @step() {
    cents = level * @step()
    if 0 <= cents <= 14_400 and (cents - pitch).abs() <= @tolerance { found.push(cents) }
  }

  found
}

// Every piece that fits at the start of these pitches, with its length.
fn Model.candidates(self, pitches: [Int]) -> List<(Piece, Int)> {
  var found = List<(Piece, Int)>()
  for length in 1..=pitches.size {
    for first in @near(pitches[0]) {
      for last in @near(pitches[length - 1]) {
        piece = Piece.line(first, last)
        fits = every t in 0..length { (@draw(piece, t, length) - pitches[t]).abs() <= @tolerance }
        if fits and (length > 1 or first == last) { found.push((piece, length)) }
      }
    }
  }

  for rate in 8..=39 {
    is_too_fast = 4 * @track.frame_micros * rate > 4 * 1_000_000
    if is_too_fast or @cycles(rate, pitches.size) < 2 { continue }
    for phase in 0..=7 {
      for steps in 2..=17 {
        found.append(@waves(pitches, Wave { center: 0, depth: steps * @step(), rate, phase }))
      }
    }
  }

  found
}

// Every piece that fits at the start of these pitches, and is `form` moved to some center.
fn Model.waves(self, pitches: [Int], form: Wave) -> List<(Piece, Int)> {
  var found = List<(Piece, Int)>()
  for center in @near(pitches[0] - @draw(:wave(form), 0, 1)) {
    if center - form.depth < 0 or center + form.depth > 14_400 { continue }
    piece = Piece.wave(Wave { ..form, center })
    for t, pitch in pitches {
      if (@draw(piece, t, t + 1) - pitch).abs() > @tolerance { break }
      if @cycles(form.rate, t + 1) >= 2 { found.push((piece, t + 1)) }
    }
  }

  found
}

// The whole cycles that a waver completes in this many frames.
fn Model.cycles(self, rate: Int, frames: Int) -> Int {
  frames * @track.frame_micros * rate / 4 / 1_000_000
}

// The fewest bits that the track's segments can take.
pub fn Model.fewest_bits(self) -> Int {
  pitches = @track.pitches[..]

  // For each frame, the fewest bits that reach it with each current level.
  var reached = List.filled(pitches.size + 1, Map<Int, Int>())
  reached[0][rounded(5700, @step())] = 0
  for start in 0..pitches.size {
    arrivals = copy reached[start]
    is_silent = pitches[start] is none
    run = pitches[start..].find_where(pitch => (pitch is none) != is_silent)
      else pitches.size - start
    if is_silent {
      for level, bits in arrivals {
        lower(edit reached[start + run], level, bits + 2 + number_bits(run - 1, 3))
      }

      continue
    }

    voiced = pitches[start..start + min(run, 1024)].filter_map(pitch => Int(try pitch))
    for (piece, length) in @candidates(voiced) {
      for level, bits in arrivals {
        total = bits + @piece_bits(piece, length, level)
        lower(edit reached[start + length], @level_after(piece, length), total)
      }
    }
  }

  reached[pitches.size].values().min() else panic("every track has a division")
}

fn lower(edit totals: Map<Int, Int>, level: Int, bits: Int) {
  totals[level] = min(bits, totals.get(level) else bits)
}

// Returns the bits that these segments take, having checked them against the track at every frame.
pub fn Model.checked_bits(self, segments: [Segment]) -> Int {
  var bits = 0, frame = 0, level = rounded(5700, @step())
  for segment in segments {
    expect segment.start == frame
    frame = segment.end
    measured = @track.pitches[segment.start..segment.end]
    piece = piece_of(segment.shape) else {
      expect measured.all(pitch => pitch is none)
      bits += 2 + number_bits(measured.size - 1, 3)
      continue
    }

    for t, pitch in measured {
      expect pitch is some(cents) and (@draw(piece, t, measured.size) - cents).abs() <= @tolerance
    }

    bits += @piece_bits(piece, measured.size, level)
    level = @level_after(piece, measured.size)
  }

  expect frame == @track.pitches.size
  bits
}

// Checks that no piece could give way to one with a lower mean square error, at no cost in bits.
pub fn Model.expect_closest(self, segments: [Segment]) {
  choices = List.filled_by(@track.pitches.size, start => {
    ahead = @track.pitches[start..].first_items(1024)
    run = ahead.find_where(pitch => pitch is none) else ahead.size
    @candidates(ahead[..run].filter_map(pitch => Int(try pitch)))
  })

  var known = Map<(Int, Int), Int>(), level = rounded(5700, @step())
  for segment in segments {
    chosen = piece_of(segment.shape) else continue
    (start, chosen_length) = (segment.start, segment.end - segment.start)
    fewest = @bits_from(start, level, choices, edit known)
    chosen_error = @square_error(chosen, start, chosen_length)
    for (piece, length) in choices[start] {
      rest = @bits_from(start + length, @level_after(piece, length), choices, edit known)
      if @piece_bits(piece, length, level) + rest == fewest {
        expect chosen_error * length <= @square_error(piece, start, length) * chosen_length
      }
    }

    level = @level_after(chosen, chosen_length)
  }
}

// The fewest bits for the pieces from `start` on. `choices` has the candidates at each frame.
fn Model.bits_from(
  self,
  start: Int,
  level: Int,
  choices: [List<(Piece, Int)>],
  edit known: Map<(Int, Int), Int>,
) -> Int {
  if start == choices.size { return 0 }
  if @track.pitches[start] is none { return @bits_from(start + 1, level, choices, edit known) }
  if known.get((start, level)) is some(bits) { return bits }

  var fewest = Int.max_value()
  for (piece, length) in choices[start] {
    rest = @bits_from(start + length, @level_after(piece, length), choices, edit known)
    fewest = min(fewest, @piece_bits(piece, length, level) + rest)
  }

  known[(start, level)] = fewest
  fewest
}

fn Model.square_error(self, piece: Piece, start: Int, length: Int) -> Int {
  var sum = 0
  for t, pitch in @track.pitches[start..start + length] {
    sum += (@draw(piece, t, length) - (pitch else panic("a piece's frames are voiced"))).pow(2)
  }

  sum
}

// The bits that come before the segments.
pub fn Model.header_bits(self) -> Int {
  var bits = 8 + number_bits(@track.frame_micros, 13) + number_bits(@tolerance, 5)
  bits += number_bits(@track.pitches.size, 11) + number_bits(@track.marks.size, 2)
  var previous = 0
  for mark in @track.marks.sorted() {
    bits += number_bits(mark - previous, 8)
    previous = mark
  }

  bits
}

// The bits that come after the segments.
pub fn Model.flag_bits(self) -> Int {
  var silences = 0, has_gap = false
  for frame in 0..@track.pitches.size {
    if @silence_at(frame).first() == frame { silences += 1 }
    if @kind_at(frame) == :gap { has_gap = true }
  }

  if has_gap { silences } else { 0 }
}

// ## Breaths, stretches and refusals

// The frames that no voiced frame separates from this one.
fn Model.silence_at(self, frame: Int) -> List<Int> {
  List.filled_by(@track.pitches.size, other => Int(other)).filter(other => {
    @track.pitches[min(frame, other)..max(frame, other) + 1].all(pitch => pitch is none)
  })
}

fn Model.is_at_an_end(self, silence: [Int]) -> Bool {
  silence.has(0) or silence.has(@track.pitches.size - 1)
}

// Whether a frame is in a breath or a gap, or none if it's voiced.
pub fn Model.kind_at(self, frame: Int) -> Shape? {
  silence = @silence_at(frame)
  if silence.is_empty() { return none }
  if @is_at_an_end(silence) { return :breath }
  if silence.any(other => @breathing.gaps.has(other)) { return :gap }
  if silence.any(other => @breathing.breaths.has(other)) { return :breath }
  if silence.size * @track.frame_micros / 1000 < @breathing.shortest_ms { :gap } else { :breath }
}

// The start and the end of each run of frames that aren't in a breath.
pub fn Model.stretches(self) -> List<(Int, Int)> {
  var found = List<(Int, Int)>(), start = 0
  for frame in 0..=@track.pitches.size {
    if frame == @track.pitches.size or @kind_at(frame) == :breath {
      if start < frame { found.push((start, frame)) }
      start = frame + 1
    }
  }

  found
}

// Every named frame that's refused, with the reason.
pub fn Model.misnamed(self) -> List<(Int, NameProblem)> {
  (@breathing.breaths + @breathing.gaps).filter_map(frame => (frame, try @problem_with(frame)))
}

fn Model.problem_with(self, frame: Int) -> NameProblem? {
  if frame < 0 or frame >= @track.pitches.size { return :outside }
  silence = @silence_at(frame)
  if silence.is_empty() { return :voiced }
  if not silence.any(other => @breathing.gaps.has(other)) { return none }
  if silence.any(other => @breathing.breaths.has(other)) { return :both_ways }
  if @is_at_an_end(silence) { :gap_at_end } else { none }
}
