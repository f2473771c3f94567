// The teacher's choice of which silences are breaths. The others are gaps.

must not panic

import ./outline { without_gaps }
import ./segment { FrameMicros, Pitch, Segment }

pub type BreathMillis = Int where 0 <= it <= 60_000

// A silence is a breath if it lasts at least `shortest_ms`. Any of its frames in `breaths` or
// `gaps` overrules that, but a silence at either end of the track is always a breath. The frames
// can be in any order, and may repeat.
pub data Breathing { shortest_ms: BreathMillis = 0, breaths: List<Int> = [], gaps: List<Int> = [] }

// Why a frame can't be named. `both_ways` and `gap_at_end` are about the silence that it's in.
pub type NameProblem = voiced | outside | both_ways | gap_at_end

// Returns the lowest named frame that has a problem.
pub fn Breathing.first_misnamed(self, pitches: [Pitch?]) -> (Int, NameProblem)? {
  claim (result is none) == @is_valid_for(pitches)
  claim if result is some((frame, problem)) { @is_first_misnamed(frame, problem, pitches) }

  (breaths, gaps) = (@breaths.sorted(), @gaps.sorted())
  var start: Size = 0, end: Size = 0
  named = (breaths + gaps).sorted()
  prove every frame: Int { named.has(frame) == (@breaths + @gaps).has(frame) }
  for i, frame in named {
    invariant every earlier in named[..i] { @problem_at(earlier, pitches) is none }
    invariant end == 0 or (i > 0 and start <= named[i - 1] and is_silence(pitches, start, end))

    prove if @problem_at(frame, pitches) is not none { not @is_valid_for(pitches) }
    prove every other in @breaths + @gaps { other >= frame or @problem_at(other, pitches) is none }
    if frame < 0 or frame >= pitches.size { return (frame, :outside) }
    if pitches[frame] is not none { return (frame, :voiced) }

    // Each silence is measured once, however many of its frames are named.
    if frame >= end { (start, end) = silence_around(pitches, frame) }
    prove silence_around(pitches, frame) == (start, end)
    prove is_named(gaps, start, end) == is_named(@gaps, start, end)
    prove is_named(breaths, start, end) == is_named(@breaths, start, end)
    if has_between(gaps, start, end) {
      if has_between(breaths, start, end) { return (frame, :both_ways) }
      if start == 0 or end == pitches.size { return (frame, :gap_at_end) }
    }
  }

  none
}

// Returns the same segments, with a gap for each silence that isn't to be a breath.
pub fn Breathing.applied_to(
  self,
  segments: [Segment],
  frame_count: Size,
  frame_micros: FrameMicros,
) -> List<Segment> {
  claim without_gaps(result) == without_gaps(segments)
  claim every segment in result {
    if segment.shape.is_silent() {
      (segment.shape is :breath) == @is_breath(segment, frame_count, frame_micros)
    }
  }

  (breaths, gaps) = (@breaths.sorted(), @gaps.sorted())
  segments.map(segment => {
    if not segment.shape.is_silent() { return segment }

    (start, end) = (segment.start, segment.end)
    is_long = (end - start) * frame_micros >= @shortest_ms * 1000
    is_breath = start == 0
      or end == frame_count
      or has_between(breaths, start, end)
      or (is_long and not has_between(gaps, start, end))
    Segment { start, end, shape: if is_breath { :breath } else { :gap } }
  })
}

fn has_between(sorted: [Int], start: Int, end: Int) -> Bool {
  proved require sorted.is_sorted()

  claim result == is_named(sorted, start, end)

  sorted.get(sorted.partition_point(frame => frame < start)) is some(next) and next < end
}

// Returns the start and the end of the silence that has this frame.
fn silence_around(pitches: [Pitch?], frame: Size) -> (Size, Size) {
  require frame < pitches.size and pitches[frame] is none

  claim result.0 <= frame < result.1 and is_silence(pitches, result.0, result.1)

  var start = frame, end = frame + 1
  while start > 0 and pitches[start - 1] is none { start -= 1 }
  while end < pitches.size and pitches[end] is none { end += 1 }
  (start, end)
}

// ## The rules, for claims to use

// Whether `start..end` is a whole run of unvoiced frames.
pub spec fn is_silence(pitches: [Pitch?], start: Int, end: Int) -> Bool {
  0 <= start < end <= pitches.size
    and (every frame in start..end { pitches[frame] is none })
    and (start == 0 or pitches[start - 1] is not none)
    and (end == pitches.size or pitches[end] is not none)
}

spec fn is_named(frames: [Int], start: Int, end: Int) -> Bool {
  any frame in frames { start <= frame < end }
}

pub spec fn Breathing.is_breath(
  self,
  silence: Segment,
  frame_count: Int,
  frame_micros: Int,
) -> Bool {
  (start, end) = (silence.start, silence.end)
  if start == 0 or end == frame_count { return true }
  if is_named(@breaths, start, end) { return true }
  if is_named(@gaps, start, end) { return false }
  (end - start) * frame_micros >= @shortest_ms * 1000
}

pub spec fn Breathing.is_valid_for(self, pitches: [Pitch?]) -> Bool {
  every frame in @breaths + @gaps { @problem_at(frame, pitches) is none }
}

pub spec fn Breathing.is_first_misnamed(
  self,
  frame: Int,
  problem: NameProblem,
  pitches: [Pitch?],
) -> Bool {
  (@breaths + @gaps).has(frame)
    and @problem_at(frame, pitches) == problem
    and every other in @breaths + @gaps { other >= frame or @problem_at(other, pitches) is none }
}

spec fn Breathing.problem_at(self, frame: Int, pitches: [Pitch?]) -> NameProblem? {
  if not (0 <= frame < pitches.size) { return :outside }
  if pitches[frame] is not none { return :voiced }

  (start, end) = silence_around(pitches, frame)
  if is_named(@breaths, start, end) and is_named(@gaps, start, end) { return :both_ways }
  if is_named(@gaps, start, end) and (start == 0 or end == pitches.size) { return :gap_at_end }
  none
}
