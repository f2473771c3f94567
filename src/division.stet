// Divides a pitch track into the segments that take the fewest bits, by dynamic programming.
//
// A piece's bits depend on the level that the one before it ended at. So the search goes backward
// through the frames, and finds the fewest bits for the rest of the track from each frame and each
// such level. It then goes forward, and picks pieces that keep to those totals.

import ./candidates { Candidate, Finder, Target, Visitor }
import ./format { depth_count, frame_bits, jump_bits, least_depth, nearest_level, opening_pitch }
import ./outline { Tolerance, covers }
import ./segment { FrameMicros, Pitch, Segment, max_frames, max_pitch }

// The pitches within the tolerance of a frame span less than three steps, so a piece that ends
// there has one of four neighboring levels. Each has its total at `level % exit_count`.
const exit_count = 4

type Totals = [Int; exit_count]

// A piece enters at one of its first frame's three levels, or a waver up to its depth away from
// those.
const deepest = least_depth + depth_count - 1
const entry_count = 3 + 2 * deepest

const unreachable = 1 << 62

type Search {
  finder: Finder,
  targets: List<Target>,
  remaining: List<Totals>,  // This has a row for each frame, and a last one of zeros.
}
  claim every target in @targets { @finder.is_target(target) }

pub fn divide(pitches: [Pitch?], frame_micros: FrameMicros, tolerance: Tolerance) -> List<Segment> {
  require pitches.size <= max_frames

  claim covers(result, pitches.size)

  finder = Finder(frame_micros, tolerance)
  targets = targets_of(pitches, finder)
  remaining = List.filled(pitches.size + 1, [0; exit_count])
  var search = Search { finder, targets, remaining }

  var end = pitches.size
  for start in reverse 0..pitches.size {
    if (pitches[start] is none) != (pitches[end - 1] is none) { end = start + 1 }
    search.remaining[start] = if pitches[start] is none {
      search.totals_over_breath(start, end)
    } else {
      search.totals_from(start, end)
    }
  }

  search.choose_segments(pitches)
}

// A breath doesn't change the level, so its frames repeat the target before it.
fn targets_of(pitches: [Pitch?], finder: Finder) -> List<Target> {
  claim every target in result { finder.is_target(target) }

  var targets = List<Target>(), target = finder.target(opening_pitch)
  for pitch in pitches {
    if pitch is some(sung) { target = finder.target(sung) }
    targets.push(target)
  }

  targets
}

// Returns the end of the breath, or of the voice between two breaths, that has this frame.
fn run_end(pitches: [Pitch?], start: Size) -> Size {
  require start < pitches.size

  claim start < result <= pitches.size

  for frame in start + 1..pitches.size {
    if (pitches[frame] is none) != (pitches[start] is none) { return frame }
  }

  pitches.size
}

fn Search.totals_over_breath(self, start: Size, end: Size) -> Totals {
  var totals = @remaining[end]
  for edit total in totals { total += frame_bits(end - start) }
  totals
}

// The fewest bits from `start` to the end of the track if this piece comes first, without its jump.
fn Search.total_with(self, start: Size, piece: Candidate) -> Int {
  piece.bits + @remaining[start + piece.length][piece.exit % exit_count]
}

// Pieces with the same entry have the same jump, so only the best of them is tried from each level.
type BestByEntry {
  search: read Search,
  start: Size,
  end: Size,
  first_entry: Int,
  totals: [Int; entry_count],
}

BestByEntry is Visitor {
  spec fn accepts(self, piece: Candidate) -> Bool { true }

  spec fn has_weighed(self, piece: Candidate) -> Bool { true }

  fn visit(edit self, piece: Candidate) {
    total = @search.total_with(@start, piece)
    edit best = @totals[piece.entry - @first_entry]
    best = min(best, total)
  }
}

fn Search.totals_from(self, start: Size, end: Size) -> Totals {
  first_entry = @targets[start].lowest - deepest
  var by_entry = BestByEntry {
    search: self,
    start,
    end,
    first_entry,
    totals: [unreachable; entry_count],
  }

  @finder.each(@targets[start..end], edit by_entry)

  before = if start == 0 { opening_pitch } else { @targets[start - 1].pitch }
  lowest = nearest_level(max(before - @finder.tolerance, 0), @finder.step)
  highest = nearest_level(min(before + @finder.tolerance, max_pitch), @finder.step)
  var totals = [unreachable; exit_count]
  for i, total in by_entry.totals {
    if total == unreachable { continue }
    for level in lowest..=highest {
      edit best = totals[level % exit_count]
      best = min(best, jump_bits(first_entry + i - level) + total)
    }
  }

  totals
}

fn Search.choose_segments(self, pitches: [Pitch?]) -> List<Segment> {
  claim covers(result, pitches.size)

  var segments = List<Segment>(), start: Size = 0, end: Size = 0
  var level = nearest_level(opening_pitch, @finder.step)
  while start < pitches.size {
    if start == end { end = run_end(pitches, start) }
    if pitches[start] is none {
      segments.push(Segment { start, end, shape: :breath })
      start = end
    } else {
      piece = @choose_piece(start, end, level)
      if start + piece.length > end { panic("a piece ends by the next breath") }
      segments.push(Segment { start, end: start + piece.length, shape: piece.shape })
      level = piece.exit
      start += piece.length
    }
  }

  segments
}

// Of the pieces that lead to the fewest bits, keeps the one that's closest to the voice.
type Closest {
  search: read Search,
  start: Size,
  end: Size,
  level: Pitch,
  chosen: Candidate? = none,
  least_error: F64 = 0.0,
}

Closest is Visitor {
  spec fn accepts(self, piece: Candidate) -> Bool { true }

  spec fn has_weighed(self, piece: Candidate) -> Bool { true }

  fn visit(edit self, piece: Candidate) {
    fewest = @search.remaining[@start][@level % exit_count]
    if jump_bits(piece.entry - @level) + @search.total_with(@start, piece) > fewest { return }
    error = @search.mean_square_error(@start, piece)
    if @chosen is none or error < @least_error { (@chosen, @least_error) = (piece, error) }
  }
}

fn Search.choose_piece(self, start: Size, end: Size, level: Pitch) -> Candidate {
  var closest = Closest { search: self, start, end, level }
  @finder.each(@targets[start..end], edit closest)
  closest.chosen else panic("the backward pass got its total from one of these pieces")
}

fn Search.mean_square_error(self, start: Size, piece: Candidate) -> F64 {
  segment = Segment { start: 0, end: piece.length, shape: piece.shape }
  var sum = 0
  for frame, target in @targets[start..start + piece.length] {
    drawn =
      segment.pitch_at(frame, @finder.frame_micros) else panic("a candidate is never a breath")
    sum += (drawn - target.pitch) * (drawn - target.pitch)
  }

  F64(sum) / F64(piece.length)
}
