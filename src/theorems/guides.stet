// What holds across several of melody.stet's calls: how the teacher's choices of breaths show in a
// guide, and what a student sees in a part.

part of melody

// Choosing breaths changes no pitch, piece or mark, and costs at most a bit for each silence.
pub proof fn choices_change_nothing_else(
  measured: Track,
  tolerance: Tolerance,
  one: Breathing,
  another: Breathing,
) {
  require encode(measured, tolerance, one) succeeds, encode(measured, tolerance, another) succeeds

  spec guide = encode(measured, tolerance, one)
  spec other_guide = encode(measured, tolerance, another)
  spec received = decode(guide)
  spec other = decode(other_guide)

  claim without_gaps(received.segments) == without_gaps(other.segments),
    received.marks == other.marks
  claim every frame in 0..measured.pitches.size {
    received.pitch_at(frame) == other.pitch_at(frame)
  }

  claim guide.size <= other_guide.size + outline.silence_count(received.segments).ceil_div(8)

  encoding.gaps_change_no_pitch(received, other)
}

// A student is never told to breathe where the teacher sang or named a gap, and never misses a
// breath that the teacher named.
pub proof fn names_are_obeyed(measured: Track, tolerance: Tolerance, breathing: Breathing) {
  require encode(measured, tolerance, breathing) succeeds

  spec received = decode(encode(measured, tolerance, breathing))

  claim every frame in breathing.breaths { received.is_breath_at(frame) }
  claim every frame in breathing.gaps { not received.is_breath_at(frame) }
  claim every frame, pitch in measured.pitches { pitch is none or not received.is_breath_at(frame) }

  encoding.named_breaths_are_kept(received, measured, tolerance, breathing)
}

// A cut by time gives the very same part as a cut by the frames that overlap that time.
pub proof fn both_cuts_agree(guide: [u8], start_ms: Int, end_ms: Int) {
  require cut(guide, start_ms, end_ms) succeeds

  spec wanted = timing.span_from_ms(decode(guide), start_ms, end_ms)

  claim cut_frames(guide, wanted.start, wanted.end) returns part
    and part == cut(guide, start_ms, end_ms)
}

// However a guide is cut, a student is never shown a wrong pitch, or told to breathe where the
// teacher sang or named a gap. `start` and `end` may be frames or milliseconds.
pub proof fn part_is_true_to_the_teacher(
  measured: Track,
  tolerance: Tolerance,
  breathing: Breathing,
  start: Int,
  end: Int,
  part: Part,
) {
  require encode(measured, tolerance, breathing) succeeds

  spec guide = encode(measured, tolerance, breathing)

  require (cut_frames(guide, start, end) returns by_frames and part == by_frames)
    or (cut(guide, start, end) returns by_time and part == by_time)

  spec received = decode(part.guide)

  claim keeps_pitches(received, measured.pitches[part.start..part.end], tolerance)
  claim every frame in part.start..part.end {
    if received.is_breath_at(frame - part.start) {
      measured.pitches[frame] is none and not breathing.gaps.has(frame)
    }
  }

  names_are_obeyed(measured, tolerance, breathing)
}
