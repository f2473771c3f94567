// Why a guide passes its check, why the teacher's choices hold, and why they leave the guide as
// short as it can be.

part of encoding

proof fn passes_the_check(divided: Outline, measured: Track, tolerance: Tolerance) {
  require is_made_of_candidates(divided, measured, tolerance)

  claim every segment in divided.segments {
    follows(segment, measured, tolerance)
      and format.is_storable(segment.without_gap().shape, format.step_for(tolerance))
  }
}

proof fn check_covers_every_frame(received: Outline, measured: Track, tolerance: Tolerance) {
  claim if received.frame_micros == measured.frame_micros
      and received.frame_count == measured.pitches.size
      and every segment in received.segments { follows(segment, measured, tolerance) } {
    keeps_pitches(received, measured.pitches, tolerance)
      and keeps_silences(received, measured.pitches)
  }
}

// ## The teacher's choices hold

// What `is_division` says about voice and silence.
spec fn fits_the_silences(segments: [Segment], pitches: [Pitch?]) -> Bool {
  outline.covers(segments, pitches.size)
    and every segment in segments { fits_its_frames(segment, pitches) }
}

spec fn fits_its_frames(segment: Segment, pitches: [Pitch?]) -> Bool {
  segment.end <= pitches.size
    and (every frame in segment.start..segment.end {
      (pitches[frame] is none) == segment.shape.is_silent()
    })
    and (not segment.shape.is_silent()
      or segment.end == pitches.size
      or pitches[segment.end] is not none)
}

proof fn division_fits_the_silences(segments: [Segment], measured: Track, tolerance: Tolerance) {
  spec plain = without_gaps(segments)

  require division.is_division(plain, measured.pitches, measured.frame_micros, tolerance)

  claim fits_the_silences(segments, measured.pitches)

  prove every i in 0..segments.size { fits_its_frames(segments[i], measured.pitches) }
}

proof fn silences_are_whole(segments: [Segment], pitches: [Pitch?]) {
  require fits_the_silences(segments, pitches)

  claim every segment in segments {
    if segment.shape.is_silent() { is_silence(pitches, segment.start, segment.end) }
  }

  claim every i in 1..segments.size {
    not (segments[i - 1].shape.is_silent() and segments[i].shape.is_silent())
  }
}

proof fn choices_are_kept(
  segments: [Segment],
  measured: Track,
  tolerance: Tolerance,
  breathing: Breathing,
) {
  require division.is_division(
    without_gaps(segments),
    measured.pitches,
    measured.frame_micros,
    tolerance,
  )
  require every segment in segments {
    if segment.shape.is_silent() {
      (segment.shape is :breath)
        == breathing.is_breath(segment, measured.pitches.size, measured.frame_micros)
    }
  }

  claim outline.covers(segments, measured.pitches.size), outline.gaps_are_between_pieces(segments)
  claim keeps_breaths(segments, measured, breathing)

  division_fits_the_silences(segments, measured, tolerance)
  silences_are_whole(segments, measured.pitches)
}

proof fn division_has_no_gaps(segments: [Segment], measured: Track, tolerance: Tolerance) {
  require division.is_division(segments, measured.pitches, measured.frame_micros, tolerance)

  claim without_gaps(segments) == segments
}

pub proof fn gaps_change_no_pitch(one: Outline, another: Outline) {
  require without_gaps(one.segments) == without_gaps(another.segments)
  require one.frame_micros == another.frame_micros

  claim every frame in 0..one.frame_count { one.pitch_at(frame) == another.pitch_at(frame) } by {
    if one.find_segment(frame) is some(i) {
      prove one.segments[i].without_gap() == another.segments[i].without_gap()
    }
  }
}

pub proof fn named_breaths_are_kept(
  received: Outline,
  measured: Track,
  tolerance: Tolerance,
  breathing: Breathing,
) {
  require is_faithful(received, measured, tolerance), breathing.is_valid_for(measured.pitches)
  require keeps_breaths(received.segments, measured, breathing)

  claim every frame in breathing.breaths { received.is_breath_at(frame) }
}

// ## Every division has the same flags

// The number of silences that are over by the frame `end`.
spec fn silences_until(pitches: [Pitch?], end: Int) -> Int {
  if not (0 < end <= pitches.size) { return 0 }
  is_over = pitches[end - 1] is none and (end == pitches.size or pitches[end] is not none)
  silences_until(pitches, end - 1) + Int(is_over)
}

proof fn silences_are_counted(segments: [Segment], pitches: [Pitch?], end: Int) {
  require outline.covers(segments, end),
    every segment in segments { fits_its_frames(segment, pitches) }
  decreases segments.size

  claim outline.silence_count(segments) == silences_until(pitches, end)

  if segments.last() is some(last) {
    silences_are_counted(segments[..segments.size - 1], pitches, last.start)
  }
}

proof fn gap_is_shared(gap: Segment, other: Outline, measured: Track, breathing: Breathing) {
  require is_silence(measured.pitches, gap.start, gap.end)
  require not breathing.is_breath(gap, measured.pitches.size, measured.frame_micros)
  require fits_the_silences(other.segments, measured.pitches),
    keeps_breaths(other.segments, measured, breathing)

  claim outline.has_gaps(other.segments)

  if other.find_segment(gap.start) is some(i) {
    segment = other.segments[i]
    prove segment.shape.is_silent()
    prove segment.start == gap.start and segment.end == gap.end
    prove segment.shape is :gap
  }
}

proof fn flags_are_no_longer(
  chosen: Outline,
  other: Outline,
  measured: Track,
  tolerance: Tolerance,
  breathing: Breathing,
) {
  require is_made_of_candidates(chosen, measured, tolerance),
    keeps_breaths(chosen.segments, measured, breathing)
  require is_made_of_candidates(other, measured, tolerance),
    keeps_breaths(other.segments, measured, breathing)

  claim format.flags_bits(chosen.segments) <= format.flags_bits(other.segments)

  division_fits_the_silences(chosen.segments, measured, tolerance)
  division_fits_the_silences(other.segments, measured, tolerance)
  silences_are_counted(chosen.segments, measured.pitches, measured.pitches.size)
  silences_are_counted(other.segments, measured.pitches, measured.pitches.size)
  if chosen.segments.first_where(segment => segment.shape is :gap) is some(gap) {
    gap_is_shared(gap, other, measured, breathing)
  }
}

proof fn guide_is_no_longer(
  chosen: Outline,
  other: Outline,
  measured: Track,
  tolerance: Tolerance,
  breathing: Breathing,
) {
  require is_made_of_candidates(chosen, measured, tolerance),
    keeps_breaths(chosen.segments, measured, breathing)
  require is_made_of_candidates(other, measured, tolerance),
    keeps_breaths(other.segments, measured, breathing)
  require format.segments_bits(without_gaps(chosen.segments), format.grid_of(chosen))
    <= format.segments_bits(without_gaps(other.segments), format.grid_of(chosen))

  claim format.guide_bits(chosen) <= format.guide_bits(other)

  flags_are_no_longer(chosen, other, measured, tolerance, breathing)
  prove chosen.marks == other.marks, chosen.frame_count == other.frame_count
}
