// Divides a pitch track into the segments that take the fewest bits, by dynamic programming.
//
// A piece's bits depend on the level that the one before it ended at. So the search goes backward
// through the voiced frames, and finds the fewest bits for the rest of the track from each frame
// and each such level. It then goes forward, and picks pieces that keep to those totals. Breaths
// take the same bits in every division, so neither pass counts them.

import ./candidates { Candidate, Finder, Target }
import ./format { depth_count, jump_bits, least_depth, nearest_level, opening_pitch }
import ./outline { Tolerance }
import ./segment { FrameMicros, Pitch, Segment, max_pitch }

// The pitches within the tolerance of a frame span less than three steps, so a piece that ends
// there has one of four neighboring levels. Each has its total at `level % exit_count`.
const exit_count = 4

type Totals = [Int; exit_count]

// A piece enters at one of its first frame's three levels, or a waver up to its depth away from
// those.
const deepest = least_depth + depth_count - 1
const entry_count = 3 + 2 * deepest

const unreachable = 1 << 62

// Voiced frames with no breath between them. They begin at `frame` in the track, and are
// `start..end` among the voiced frames.
data Stretch { frame: Size, start: Size, end: Size }

type Search {
  finder: Finder,
  targets: List<Target>,
  remaining: List<Totals>,  // This has a row for each target, and a last one of zeros.
}

pub fn divide(pitches: [Pitch?], frame_micros: FrameMicros, tolerance: Tolerance) -> List<Segment> {
  finder = Finder(frame_micros, tolerance)
  targets = pitches.filter_map(pitch => finder.target(try pitch))
  remaining = List.filled(targets.size + 1, [0; exit_count])
  var search = Search { finder, targets, remaining }

  stretches = find_stretches(pitches)
  for stretch in reverse stretches {
    for start in reverse stretch.start..stretch.end {
      search.remaining[start] = search.totals_from(start, stretch.end)
    }
  }

  search.choose_segments(stretches, pitches.size)
}

fn find_stretches(pitches: [Pitch?]) -> List<Stretch> {
  var stretches = List<Stretch>(), frame: Size = 0, start: Size = 0
  for run in pitches.chunks_by(pitch => pitch is none) {
    if run[0] is not none {
      stretches.push(Stretch { frame, start, end: start + run.size })
      start += run.size
    }

    frame += run.size
  }

  stretches
}

// The fewest bits from `start` to the end of the track if this piece comes first, without its jump.
fn Search.total_with(self, start: Size, piece: Candidate) -> Int {
  piece.bits + @remaining[start + piece.length][piece.exit % exit_count]
}

fn Search.totals_from(self, start: Size, end: Size) -> Totals {
  // Pieces with the same entry have the same jump, so only the best of them is tried from each
  // level.
  first_entry = @targets[start].lowest - deepest
  var by_entry = [unreachable; entry_count]
  @finder.each(@targets[start..end], piece => {
    edit best = by_entry[piece.entry - first_entry]
    best = min(best, @total_with(start, piece))
  })

  before = if start == 0 { opening_pitch } else { @targets[start - 1].pitch }
  lowest = nearest_level(max(before - @finder.tolerance, 0), @finder.step)
  highest = nearest_level(min(before + @finder.tolerance, max_pitch), @finder.step)
  var totals = [unreachable; exit_count]
  for i, total in by_entry {
    if total == unreachable { continue }
    for level in lowest..=highest {
      edit best = totals[level % exit_count]
      best = min(best, jump_bits(first_entry + i - level) + total)
    }
  }

  totals
}

fn Search.choose_segments(self, stretches: [Stretch], frame_count: Size) -> List<Segment> {
  var segments = List<Segment>()
  var level = nearest_level(opening_pitch, @finder.step)
  for stretch in stretches {
    breathe_until(edit segments, stretch.frame)
    var start = stretch.start
    while start < stretch.end {
      decreases stretch.end - start

      piece = @choose_piece(start, stretch.end, level)
      frame = stretch.frame + start - stretch.start
      segments.push(Segment { start: frame, end: frame + piece.length, shape: piece.shape })
      level = piece.exit
      start += piece.length
    }
  }

  breathe_until(edit segments, frame_count)
  segments
}

fn breathe_until(edit segments: List<Segment>, end: Size) {
  start = segments.last()?.end else 0
  if start < end { segments.push(Segment { start, end, shape: :breath }) }
}

// Of the pieces that lead to the fewest bits, returns the one that's closest to the voice.
fn Search.choose_piece(self, start: Size, end: Size, level: Pitch) -> Candidate {
  fewest = @remaining[start][level % exit_count]
  var chosen: Candidate? = none, least_error = F64.infinity()
  @finder.each(@targets[start..end], piece => {
    if jump_bits(piece.entry - level) + @total_with(start, piece) > fewest { return }
    error = @mean_square_error(start, piece)
    if error < least_error { (chosen, least_error) = (piece, error) }
  })

  chosen else panic("the backward pass got its total from one of these pieces")
}

fn Search.mean_square_error(self, start: Size, piece: Candidate) -> F64 {
  segment = Segment { start: 0, end: piece.length, shape: piece.shape }
  var sum = 0
  for frame, target in @targets[start..start + piece.length] {
    drawn =
      segment.pitch_at(frame, @finder.frame_micros) else panic("a candidate is never a breath")
    sum += (drawn - target.pitch) * (drawn - target.pitch)
  }

  F64(sum) / F64(piece.length)
}
