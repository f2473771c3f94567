// Divides a pitch track into the segments that take the fewest bits, by dynamic programming.
//
// A piece's bits depend on the level that the one before it ended at. So the search goes backward
// through the frames, and finds the fewest bits for the rest of the track from each frame and each
// such level. It then goes forward, and picks pieces that keep to those totals.
//
// Every silence is a breath here. Gaps are told from breaths afterward.

part proofs/division

import ./candidates { Candidate, Finder, Target, Visitor, is_candidate }
import ./format {
  Grid, current_level, depth_count, frame_bits, jump_bits, least_depth, level_after, nearest_level,
  opening_pitch, segment_bits, segments_bits, step_for,
}
import ./outline { Tolerance, covers }
import ./segment { Frame, FrameMicros, Pitch, Range, Segment, max_frames, max_pitch }

// The pitches within the tolerance of a frame span less than three steps, so a piece that ends
// there has one of four neighboring levels. Each has its total at `level % exit_count`.
const exit_count = 4

type Totals = [Int; exit_count]

// A piece enters at one of its first frame's three levels, or a waver up to its depth away from
// those.
const deepest = least_depth + depth_count - 1
const entry_count = 3 + 2 * deepest

const unreachable = 1 << 62

type Search { finder: Finder, pitches: [Pitch?], targets: List<Target> }
  claim @pitches.size <= max_frames
  claim are_targets(@targets, @pitches, @finder)

pub fn divide(pitches: [Pitch?], frame_micros: FrameMicros, tolerance: Tolerance) -> List<Segment> {
  require pitches.size <= max_frames

  spec grid = Grid { frame_micros, step: step_for(tolerance) }

  claim is_division(result, pitches, frame_micros, tolerance)
  claim every other: List<Segment> {
    if is_division(other, pitches, frame_micros, tolerance) {
      segments_bits(result, grid) <= segments_bits(other, grid)
    }
  }

  finder = Finder(frame_micros, tolerance)
  targets = targets_of(pitches, finder)
  search = Search { finder, pitches, targets }
  remaining = search.find_totals()
  prove every other: List<Segment> {
    if is_division(other, pitches, frame_micros, tolerance) {
      search.fewest_bits(remaining) <= segments_bits(other, grid)
    }
  } by {
    none_is_shorter(search, remaining, other, pitches.size)
  }

  search.choose_segments(remaining)
}

// Whether these segments divide a track into whole breaths, and candidates that fit the voice.
pub spec fn is_division(
  segments: [Segment],
  pitches: [Pitch?],
  frame_micros: FrameMicros,
  tolerance: Tolerance,
) -> Bool {
  covers(segments, pitches.size)
    and every segment in segments { is_allowed(segment, pitches, frame_micros, tolerance) }
}

// Whether a division may have this segment.
pub spec fn is_allowed(
  segment: Segment,
  pitches: [Pitch?],
  frame_micros: FrameMicros,
  tolerance: Tolerance,
) -> Bool {
  opaque

  (start, end) = (segment.start, segment.end)
  if end > pitches.size { return false }
  if segment.shape is :breath {
    return (every frame in start..end { pitches[frame] is none })
      and (end == pitches.size or pitches[end] is not none)
  }

  is_candidate(segment.shape, end - start, frame_micros, step_for(tolerance))
    and every frame in start..end {
      pitches[frame] is some(sung)
        and segment.pitch_at(frame, frame_micros) is some(drawn)
        and sung - tolerance <= drawn <= sung + tolerance
    }
}

// A breath doesn't change the level, so its frames repeat the target before it.
fn targets_of(pitches: [Pitch?], finder: Finder) -> List<Target> {
  claim are_targets(result, pitches, finder)

  var targets = List<Target>(), target = finder.target(opening_pitch)
  for frame, pitch in pitches {
    invariant finder.is_target(target), target.pitch == pitch_before(targets, frame)

    if pitch is some(sung) { target = finder.target(sung) }
    targets.push(target)
  }

  targets
}

fn pitch_before(targets: [Target], frame: Size) -> Pitch {
  require frame <= targets.size

  if frame == 0 { opening_pitch } else { targets[frame - 1].pitch }
}

// Returns the levels that a piece at this frame may have to jump from.
fn Search.levels_before(self, frame: Size) -> Range {
  require frame <= @targets.size

  claim result.high - result.low < exit_count

  before = pitch_before(@targets, frame)
  (low, high) = (max(before - @finder.tolerance, 0), min(before + @finder.tolerance, max_pitch))
  Range { low: nearest_level(low, @finder.step), high: nearest_level(high, @finder.step) }
}

// Returns the end of the breath, or of the voice between two breaths, that has this frame.
fn run_end(pitches: [Pitch?], start: Size) -> Size {
  require start < pitches.size

  claim is_run(pitches, start, result)

  for frame in start + 1..pitches.size {
    if (pitches[frame] is none) != (pitches[start] is none) { return frame }
  }

  pitches.size
}

// Returns the fewest bits for the rest of the track, with a row for each frame and one for the end.
fn Search.find_totals(self) -> List<Totals> {
  claim @is_solved_from(0, result)

  var remaining = List.filled(@pitches.size + 1, [0; exit_count])
  var end = @pitches.size
  for start in reverse 0..@pitches.size {
    // Each row so far has the least totals of any segment, given the rows after it.
    invariant @is_solved_from(start, remaining)
    invariant start == end == @pitches.size or is_run(@pitches, start, end)

    if (@pitches[start] is none) != (@pitches[end - 1] is none) { end = start + 1 }
    row = @totals_from(start, end, remaining[start + 1..])
    remaining[start] = row
  }

  remaining
}

// `later` has the rows after this one.
fn Search.totals_from(self, start: Size, end: Size, later: [Totals]) -> Totals {
  proved require start < @pitches.size and end == run_end(@pitches, start)
  proved require later.size == @pitches.size - start, are_small(later)

  claim @is_row(result, start, later), is_small(result, later.size + 1)

  levels = @levels_before(start)
  if @pitches[start] is not none { return @fork(start, end, later).totals(levels) }

  (after, bits) = (later[end - start - 1], frame_bits(end - start))
  [after[0] + bits, after[1] + bits, after[2] + bits, after[3] + bits]
}

// The choice of a piece at a voiced frame. `ahead` runs from there to the next breath, and `later`
// has the totals from each frame after it.
type Fork { finder: read Finder, ahead: [Target], later: [Totals] }

fn Search.fork(self, start: Size, end: Size, later: [Totals]) -> Fork {
  require start <= end <= @targets.size

  Fork { finder: @finder, ahead: @targets[start..end], later }
}

// The fewest bits for the rest of the track if this piece comes first, without its jump.
inline fn Fork.total_with(self, piece: Candidate) -> Int {
  proved require @is_valid(), @fits(piece)

  claim result == @rest_bits(piece), 0 <= result < unreachable

  piece.bits + @later[piece.length - 1][piece.exit % exit_count]
}

fn Fork.first_entry(self) -> Int {
  require @ahead.size > 0

  @ahead[0].lowest - deepest
}

// Pieces with the same entry have the same jump, so only the best of them is tried from each level.
type BestByEntry { fork: Fork, totals: [Int; entry_count] = [unreachable; entry_count] }
  claim @fork.is_valid() and @fork.are_reached(@totals)

BestByEntry is Visitor {
  spec fn accepts(self, piece: Candidate) -> Bool { @fork.fits(piece) }

  spec fn has_weighed(self, piece: Candidate) -> Bool { @fork.is_matched(piece, @totals) }

  fn visit(edit self, piece: Candidate) {
    proof entry_has_a_place(@fork, piece)
    place = piece.entry - @fork.first_entry()
    total = @fork.total_with(piece)
    prove @fork.is_reached(place, total)
    @totals[place] = min(@totals[place], total)
  }
}

fn Fork.totals(self, levels: Range) -> Totals {
  proved require @is_valid(), levels.high - levels.low < exit_count

  claim every level in levels.low..levels.high + 1 { @is_fewest(result[level % exit_count], level) }
  claim is_small(result, @later.size + 1)

  var best = BestByEntry { fork: self }
  @finder.each(@ahead, edit best)

  var totals = [0; exit_count]
  for level in levels.low..levels.high + 1 {
    totals[level % exit_count] = @fewest_from(level, best.totals)
  }

  totals
}

fn Fork.fewest_from(self, level: Pitch, by_entry: [Int; entry_count]) -> Int {
  proved require @is_valid() and @are_reached(by_entry)
  proved require every piece: Candidate {
    if @fits(piece) { @is_matched(piece, by_entry) }
  }

  claim @is_fewest(result, level), 0 <= result <= most_bits * (@later.size + 1)

  var fewest = unreachable
  for place, total in by_entry {
    invariant fewest == unreachable or @can_take(fewest, level)
    invariant every piece: Candidate {
      if @fits(piece) and @place_of(piece) < place { fewest <= @bits_with(piece, level) }
    }

    proof place_is_weighed(self, by_entry, place, level)
    if total != unreachable {
      fewest = min(fewest, jump_bits(@first_entry() + place - level) + total)
    }
  }

  proof some_piece_fits(self, fewest, level)
  fewest
}

fn Search.choose_segments(self, remaining: [Totals]) -> List<Segment> {
  proved require @is_solved_from(0, remaining)

  claim @is_start(result, @pitches.size), segments_bits(result, @grid()) <= @fewest_bits(remaining)

  var segments = List<Segment>(), start: Size = 0, end: Size = 0
  var level = nearest_level(opening_pitch, @finder.step)
  proof opening_level_is_possible(self)
  while start < @pitches.size {
    // The level is always one that the backward pass found a total for.
    invariant start <= @pitches.size
      and @is_start(segments, start)
      and @levels_before(start).has(level)
    invariant start == end or is_run(@pitches, start, end)
    invariant level == current_level(segments, @grid())
    invariant segments_bits(segments, @grid()) + remaining[start][level % exit_count]
      <= @fewest_bits(remaining)
    decreases @pitches.size - start

    if start == end { end = run_end(@pitches, start) }
    segment = @choose_segment(start, end, level, remaining)
    level = level_after(segment, @finder.frame_micros, @finder.step) else level
    segments.push(segment)
    start = segment.end
  }

  segments
}

fn Search.choose_segment(
  self,
  start: Size,
  end: Size,
  level: Pitch,
  remaining: [Totals],
) -> Segment {
  proved require start < @pitches.size
    and end == run_end(@pitches, start)
    and @levels_before(start).has(level)
  proved require @is_solved_from(0, remaining)

  claim result.start == start
    and result.end <= end
    and @allows(result)
    and @levels_before(result.end).has(@next_level(result, level))
    and @bits_through(result, level, remaining) <= remaining[start][level % exit_count]

  if @pitches[start] is none {
    breath = Segment { start, end, shape: :breath }
    proof breath_keeps_the_total(self, remaining, breath, level)
    return breath
  }

  fork = @fork(start, end, remaining[start + 1..])
  piece = fork.choose(level, remaining[start][level % exit_count])
  proof piece_is_allowed(self, remaining, start, piece, level)
  Segment { start, end: start + piece.length, shape: piece.shape }
}

// Of the pieces that lead to the fewest bits, keeps the one that's closest to the voice.
type Closest {
  fork: Fork,
  level: Pitch,
  fewest: Int,
  chosen: Candidate? = none,
  least_error: F64 = 0.0,
}
  claim @fork.is_valid()
  claim if @chosen is some(piece) {
    @fork.fits(piece) and @fork.bits_with(piece, @level) <= @fewest
  }

Closest is Visitor {
  spec fn accepts(self, piece: Candidate) -> Bool { @fork.fits(piece) }

  spec fn has_weighed(self, piece: Candidate) -> Bool {
    @chosen is not none or @fork.bits_with(piece, @level) > @fewest
  }

  fn visit(edit self, piece: Candidate) {
    if jump_bits(piece.entry - @level) + @fork.total_with(piece) > @fewest { return }
    error = @fork.mean_square_error(piece)
    if @chosen is none or error < @least_error { (@chosen, @least_error) = (piece, error) }
  }
}

fn Fork.choose(self, level: Pitch, fewest: Int) -> Candidate {
  proved require @is_valid(), @can_take(fewest, level)

  claim @fits(result), @bits_with(result, level) <= fewest

  var closest = Closest { fork: self, level, fewest }
  @finder.each(@ahead, edit closest)
  closest.chosen else panic("the backward pass got its total from one of these pieces")
}

fn Fork.mean_square_error(self, piece: Candidate) -> F64 {
  proved require @fits(piece)

  claim never panics

  segment = Segment { start: 0, end: piece.length, shape: piece.shape }
  var sum = 0
  for frame, target in @ahead[..piece.length] {
    drawn =
      segment.pitch_at(frame, @finder.frame_micros) else panic("a candidate is never a breath")
    sum += (drawn - target.pitch) * (drawn - target.pitch)
  }

  F64(sum) / F64(piece.length)
}
