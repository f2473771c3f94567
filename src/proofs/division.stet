// Why no division has fewer bits than the one that the search finds.

part of division

// ## The track

spec fn are_targets(targets: [Target], pitches: [Pitch?], finder: Finder) -> Bool {
  targets.size == pitches.size and every frame in 0..targets.size {
    finder.is_target(targets[frame])
      and targets[frame].pitch
        == (pitches[frame] else if frame == 0 { opening_pitch } else { targets[frame - 1].pitch })
  }
}

// Whether `end` is where the breath or the voice that's at `start` ends.
spec fn is_run(pitches: [Pitch?], start: Int, end: Int) -> Bool {
  0 <= start < end <= pitches.size
    and (every frame in start..end { (pitches[frame] is none) == (pitches[start] is none) })
    and (end == pitches.size or (pitches[end] is none) != (pitches[start] is none))
}

// ## Totals stay far below `unreachable`

// No segment takes more than this.
const most_bits = 1000

spec fn is_small(row: Totals, frames: Int) -> Bool {
  every i in 0..exit_count { 0 <= row[i] <= most_bits * frames }
}

spec fn are_small(rows: [Totals]) -> Bool {
  every i in 0..rows.size { is_small(rows[i], rows.size - i) }
}

// ## The choice at one frame

spec fn Fork.is_valid(self) -> Bool {
  0 < @ahead.size <= @later.size <= max_frames
    and are_small(@later)
    and every target in @ahead { @finder.is_target(target) }
}

spec fn Fork.fits(self, piece: Candidate) -> Bool { @finder.fits(piece, @ahead) }

spec fn Fork.rest_bits(self, piece: Candidate) -> Int {
  if piece.length <= @later.size {
    piece.bits + @later[piece.length - 1][piece.exit % exit_count]
  } else {
    0
  }
}

spec fn Fork.bits_with(self, piece: Candidate, level: Pitch) -> Int {
  jump_bits(piece.entry - level) + @rest_bits(piece)
}

spec fn Fork.can_take(self, total: Int, level: Pitch) -> Bool {
  any piece: Candidate { @fits(piece) and @bits_with(piece, level) == total }
}

spec fn Fork.is_fewest(self, total: Int, level: Pitch) -> Bool {
  opaque

  @can_take(total, level) and every piece: Candidate {
    if @fits(piece) { total <= @bits_with(piece, level) }
  }
}

spec fn Fork.place_of(self, piece: Candidate) -> Int {
  if @ahead.size > 0 { piece.entry - (@ahead[0].lowest - deepest) } else { 0 }
}

spec fn Fork.is_reached(self, place: Int, total: Int) -> Bool {
  any piece: Candidate {
    @fits(piece) and @place_of(piece) == place and @rest_bits(piece) == total
  }
}

spec fn Fork.are_reached(self, by_entry: [Int; entry_count]) -> Bool {
  every place in 0..entry_count {
    by_entry[place] == unreachable or @is_reached(place, by_entry[place])
  }
}

// Whether a piece with the same entry is at least as good as this one.
spec fn Fork.is_matched(self, piece: Candidate, by_entry: [Int; entry_count]) -> Bool {
  0 <= @place_of(piece) < entry_count and by_entry[@place_of(piece)] <= @rest_bits(piece)
}

proof fn entry_has_a_place(fork: Fork, piece: Candidate) {
  require fork.is_valid(), fork.fits(piece)

  claim 0 <= fork.place_of(piece) < entry_count

  candidates.entry_is_near(fork.finder, piece, fork.ahead)
}

proof fn place_is_weighed(fork: Fork, by_entry: [Int; entry_count], place: Size, level: Pitch) {
  require fork.is_valid(), fork.are_reached(by_entry), place < entry_count
  require every piece: Candidate {
    if fork.fits(piece) { fork.is_matched(piece, by_entry) }
  }

  spec entry = fork.ahead[0].lowest - deepest + place
  spec total = by_entry[place]

  claim if total == unreachable {
    every piece: Candidate {
      if fork.fits(piece) { fork.place_of(piece) != place }
    }
  } else {
    0 <= entry <= max_pitch
      and 0 <= total < unreachable
      and fork.can_take(jump_bits(entry - level) + total, level)
  }

  prove every piece: Candidate {
    if fork.fits(piece) { 0 <= fork.rest_bits(piece) < unreachable }
  }
}

proof fn some_piece_fits(fork: Fork, fewest: Int, level: Pitch) {
  require fork.is_valid(), fewest == unreachable or fork.can_take(fewest, level)
  require every piece: Candidate {
    if fork.fits(piece) { fewest <= fork.bits_with(piece, level) }
  }

  claim fork.is_fewest(fewest, level), 0 <= fewest <= most_bits * (fork.later.size + 1)

  candidates.a_hold_fits(fork.finder, fork.ahead)
}

// ## The table of totals

spec fn Search.fork_at(self, start: Size, later: [Totals]) -> Fork {
  require start < @pitches.size, later.size <= max_frames

  @fork(start, run_end(@pitches, start), later)
}

spec fn Search.is_row(self, row: Totals, start: Int, later: [Totals]) -> Bool {
  opaque

  if not (0 <= start < @pitches.size and later.size == @pitches.size - start) { return false }

  (length, levels) = (run_end(@pitches, start) - start, @levels_before(start))
  if @pitches[start] is none {
    every i in 0..exit_count { row[i] == frame_bits(length) + later[length - 1][i] }
  } else {
    every level in levels.low..levels.high + 1 {
      @fork_at(start, later).is_fewest(row[level % exit_count], level)
    }
  }
}

spec fn Search.is_solved_from(self, start: Int, remaining: [Totals]) -> Bool {
  remaining.size == @pitches.size + 1
    and 0 <= start <= @pitches.size
    and (every i in 0..exit_count { remaining[@pitches.size][i] == 0 })
    and (every frame in start..remaining.size {
      is_small(remaining[frame], remaining.size - frame)
    })
    and every frame in start..@pitches.size {
      @is_row(remaining[frame], frame, remaining[frame + 1..])
    }
}

proof fn row_is_fewest(search: Search, remaining: [Totals], start: Size, level: Pitch) {
  require search.is_solved_from(0, remaining)
  require start < search.pitches.size
    and search.pitches[start] is not none
    and search.levels_before(start).has(level)

  spec fork = search.fork_at(start, remaining[start + 1..])
  spec total = remaining[start][level % exit_count]

  claim fork.is_valid(), fork.can_take(total, level)
  claim every piece: Candidate {
    if fork.fits(piece) { total <= fork.bits_with(piece, level) }
  }
}

// ## Divisions

spec fn Search.grid(self) -> Grid {
  Grid { frame_micros: @finder.frame_micros, step: @finder.step }
}

spec fn Search.allows(self, segment: Segment) -> Bool {
  is_allowed(segment, @pitches, @finder.frame_micros, @finder.tolerance)
}

// Whether these segments divide the frames before `end`.
spec fn Search.is_start(self, segments: [Segment], end: Int) -> Bool {
  covers(segments, end) and every segment in segments { @allows(segment) }
}

spec fn Search.fewest_bits(self, remaining: [Totals]) -> Int {
  require remaining.size > 0

  remaining[0][nearest_level(opening_pitch, @finder.step) % exit_count]
}

spec fn Search.next_level(self, segment: Segment, level: Pitch) -> Pitch {
  level_after(segment, @finder.frame_micros, @finder.step) else level
}

// The fewest bits for the rest of the track, if this segment comes first.
spec fn Search.bits_through(self, segment: Segment, level: Pitch, remaining: [Totals]) -> Int {
  require segment.end < remaining.size

  segment_bits(segment, level, @finder.step)
    + remaining[segment.end][@next_level(segment, level) % exit_count]
}

proof fn level_is_possible(search: Search, frame: Size, pitch: Pitch) {
  require frame <= search.targets.size
    and (pitch - pitch_before(search.targets, frame)).abs() <= search.finder.tolerance

  claim search.levels_before(frame).has(nearest_level(pitch, search.finder.step))
}

proof fn opening_level_is_possible(search: Search) {
  claim search.levels_before(0).has(nearest_level(opening_pitch, search.finder.step))
}

proof fn breath_keeps_the_total(
  search: Search,
  remaining: [Totals],
  breath: Segment,
  level: Pitch,
) {
  require search.is_solved_from(0, remaining), breath.shape is :breath
  require is_run(search.pitches, breath.start, breath.end)
    and search.pitches[breath.start] is none
    and search.levels_before(breath.start).has(level)

  claim search.allows(breath), search.levels_before(breath.end).has(level)
  claim search.bits_through(breath, level, remaining) == remaining[breath.start][level % exit_count]

  prove every frame in breath.start..breath.end {
    search.targets[frame].pitch == pitch_before(search.targets, breath.start)
  }
}

proof fn piece_is_allowed(
  search: Search,
  remaining: [Totals],
  start: Size,
  piece: Candidate,
  level: Pitch,
) {
  require remaining.size == search.pitches.size + 1,
    start < search.pitches.size and search.pitches[start] is not none
  require search.fork_at(start, remaining[start + 1..]).fits(piece)

  spec fork = search.fork_at(start, remaining[start + 1..])
  spec segment = Segment { start, end: start + piece.length, shape: piece.shape }

  claim start + piece.length <= run_end(search.pitches, start)
    and search.allows(segment)
    and search.levels_before(segment.end).has(search.next_level(segment, level))
    and search.bits_through(segment, level, remaining) == fork.bits_with(piece, level)

  finder = search.finder
  prove every frame in start..segment.end {
    search.pitches[frame] is some(sung)
      and segment.pitch_at(frame, finder.frame_micros) is some(drawn)
      and sung - finder.tolerance <= drawn <= sung + finder.tolerance
  }

  last = finder.drawn(piece, piece.length - 1)
  level_is_possible(search, segment.end, last)
  candidates.price_is_right(finder, piece, fork.ahead, segment, level)
}

proof fn no_segment_is_shorter(
  search: Search,
  remaining: [Totals],
  segment: Segment,
  level: Pitch,
) {
  require search.is_solved_from(0, remaining), search.allows(segment)
  require segment.end <= search.pitches.size and search.levels_before(segment.start).has(level)

  claim search.levels_before(segment.end).has(search.next_level(segment, level))
  claim remaining[segment.start][level % exit_count]
    <= search.bits_through(segment, level, remaining)

  (finder, start) = (search.finder, segment.start)
  if segment.shape is :breath {
    breath_keeps_the_total(search, remaining, segment, level)
  } else {
    allowed_piece_fits(search, segment)
    row_is_fewest(search, remaining, start, level)
    piece_is_allowed(
      search,
      remaining,
      start,
      finder.priced(segment.shape, segment.end - start),
      level,
    )
  }
}

proof fn allowed_piece_fits(search: Search, segment: Segment) {
  require search.allows(segment), segment.end <= search.pitches.size
  require is_candidate(
    segment.shape,
    segment.end - segment.start,
    search.finder.frame_micros,
    search.finder.step,
  )

  spec piece = search.finder.priced(segment.shape, segment.end - segment.start)
  spec ahead = search.targets[segment.start..run_end(search.pitches, segment.start)]

  claim search.finder.fits(piece, ahead)

  finder = search.finder
  unfold is_allowed(segment, search.pitches, finder.frame_micros, finder.tolerance)
  prove every t in 0..piece.length { finder.is_near(finder.drawn(piece, t), ahead[t]) }
}

proof fn none_is_shorter(search: Search, remaining: [Totals], segments: [Segment], end: Frame) {
  require search.is_solved_from(0, remaining),
    search.is_start(segments, end),
    end <= search.pitches.size
  decreases segments.size

  spec level = current_level(segments, search.grid())

  claim search.levels_before(end).has(level)
  claim search.fewest_bits(remaining)
    <= segments_bits(segments, search.grid()) + remaining[end][level % exit_count]

  if segments.last() is some(last) {
    earlier = segments[..segments.size - 1]
    none_is_shorter(search, remaining, earlier, last.start)
    no_segment_is_shorter(search, remaining, last, current_level(earlier, search.grid()))
  } else {
    opening_level_is_possible(search)
  }
}
