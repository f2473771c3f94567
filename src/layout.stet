// FORMAT.md, for claims to use. Each `has_` function says that some bytes have certain fields of a
// guide at the bit position `at`, and each `_bits` function says how long those fields are.

part of format

// Whether the bytes are the guide to this outline, and nothing more.
pub spec fn is_guide(bytes: [u8], outline: Outline) -> Bool {
  opaque

  marks_at = header_bits(outline)
  segments_at = marks_at + marks_bits(outline.marks)
  plain = without_gaps(outline.segments)
  flags_at = segments_at + segments_bits(plain, grid_of(outline))
  has_header(bytes, outline)
    and has_marks(bytes, marks_at, outline.marks)
    and has_segments(bytes, segments_at, plain, grid_of(outline))
    and (not has_gaps(outline.segments) or has_flags(bytes, flags_at, outline.segments))
    and ends_at(bytes, guide_bits(outline))
}

// This leaves out the zeros that fill the last byte.
pub spec fn guide_bits(outline: Outline) -> Int {
  header_bits(outline)
    + marks_bits(outline.marks)
    + segments_bits(without_gaps(outline.segments), grid_of(outline))
    + flags_bits(outline.segments)
}

// ## Numbers

spec fn has_number(bytes: [u8], at: Int, number: Int, order: Order) -> Bool {
  opaque

  claim if result { 0 <= number <= max_frames }

  if not (0 <= number <= max_frames) { return false }

  biased = number + (1 << order)
  width = u64(biased).bit_width() - 1
  has_unary(bytes, at, width - order)
    and has_field(bytes, at + width - order + 1, biased - (1 << width), width)
}

// The same as `number_bits`, but with a value for any number.
spec fn code_bits(number: Int, order: Order) -> Int {
  opaque

  if 0 <= number <= max_frames { number_bits(number, order) } else { 0 }
}

spec fn numbered(signed: Int) -> Int {
  if signed < 0 { -2 * signed - 1 } else { 2 * signed }
}

// ## The header, up to the number of marks

spec fn has_header(bytes: [u8], outline: Outline) -> Bool {
  tolerance_at = 8 + code_bits(outline.frame_micros, frame_micros_order)
  frame_count_at = tolerance_at + code_bits(outline.tolerance, tolerance_order)
  mark_count_at = frame_count_at + code_bits(outline.frame_count, frame_count_order)
  has_field(bytes, 0, version_of(outline), 8)
    and has_number(bytes, 8, outline.frame_micros, frame_micros_order)
    and has_number(bytes, tolerance_at, outline.tolerance, tolerance_order)
    and has_number(bytes, frame_count_at, outline.frame_count, frame_count_order)
    and has_number(bytes, mark_count_at, outline.marks.size, mark_count_order)
}

spec fn version_of(outline: Outline) -> Int {
  if has_gaps(outline.segments) { 2 } else { 1 }
}

spec fn header_bits(outline: Outline) -> Int {
  8
    + code_bits(outline.frame_micros, frame_micros_order)
    + code_bits(outline.tolerance, tolerance_order)
    + code_bits(outline.frame_count, frame_count_order)
    + code_bits(outline.marks.size, mark_count_order)
}

// ## Marks

spec fn has_marks(bytes: [u8], at: Int, marks: [Frame]) -> Bool {
  every i in 0..marks.size {
    has_number(
      bytes,
      at + marks_bits(marks[..i]),
      marks[i] - (marks[..i].last() else 0),
      mark_distance_order,
    )
  }
}

spec fn marks_bits(marks: [Frame]) -> Int {
  last = marks.last() else return 0
  earlier = marks[..marks.size - 1]
  marks_bits(earlier) + code_bits(last - (earlier.last() else 0), mark_distance_order)
}

// ## Segments

// The units of a guide's frames and levels.
pub spec data Grid { frame_micros: FrameMicros, step: Step }

pub spec fn grid_of(outline: Outline) -> Grid {
  Grid { frame_micros: outline.frame_micros, step: step_for(outline.tolerance) }
}

spec fn has_segments(bytes: [u8], at: Int, segments: [Segment], grid: Grid) -> Bool {
  every i in 0..segments.size {
    has_segment(
      bytes,
      at + segments_bits(segments[..i], grid),
      segments[i],
      current_level(segments[..i], grid),
      grid.step,
    )
  }
}

pub spec fn segments_bits(segments: [Segment], grid: Grid) -> Int {
  last = segments.last() else return 0
  earlier = segments[..segments.size - 1]
  segments_bits(earlier, grid) + segment_bits(last, current_level(earlier, grid), grid.step)
}

// The level that a piece jumps from if it follows these segments.
pub spec fn current_level(segments: [Segment], grid: Grid) -> Pitch {
  last = segments.last() else return nearest_level(opening_pitch, grid.step)
  level_after(last, grid.frame_micros, grid.step)
    else current_level(segments[..segments.size - 1], grid)
}

spec fn has_segment(bytes: [u8], at: Int, segment: Segment, level: Pitch, step: Step) -> Bool {
  opaque

  length_code = segment.end - segment.start - 1
  has_field(bytes, at, kind_code(segment.shape), kind_width)
    and has_number(bytes, at + kind_width, length_code, length_order)
    and has_shape(
      bytes,
      at + kind_width + code_bits(length_code, length_order),
      segment.shape,
      level,
      step,
    )
}

pub spec fn segment_bits(segment: Segment, level: Pitch, step: Step) -> Int {
  opaque

  kind_width
    + code_bits(segment.end - segment.start - 1, length_order)
    + shape_bits(segment.shape, level, step)
}

spec fn has_shape(bytes: [u8], at: Int, shape: Shape, level: Pitch, step: Step) -> Bool {
  entry = entry_level(shape, step) else return is_storable(shape, step)
  jump = numbered(entry - level)
  rest_at = at + code_bits(jump, jump_order)
  is_storable(shape, step) and has_number(bytes, at, jump, jump_order) and match shape {
    :glide(glide) => has_number(bytes, rest_at, rise_code(glide, step), rise_order)
    :waver(waver) => has_field(bytes, rest_at, waver.depth / step - least_depth, depth_width)
      and has_field(bytes, rest_at + depth_width, waver.rate - least_rate, rate_width)
      and has_field(bytes, rest_at + depth_width + rate_width, waver.phase, phase_width)
    else => true
  }
}

spec fn shape_bits(shape: Shape, level: Pitch, step: Step) -> Int {
  entry = entry_level(shape, step) else return 0
  code_bits(numbered(entry - level), jump_order) + match shape {
    :glide(glide) => code_bits(rise_code(glide, step), rise_order)
    :waver(_) => depth_width + rate_width + phase_width
    else => 0
  }
}

// The level that a piece jumps to, or none for a silence.
pub spec fn entry_level(shape: Shape, step: Step) -> Int? {
  match shape {
    :breath | :gap => none
    :hold(pitch) => pitch / step
    :glide(glide) => glide.first / step
    :waver(waver) => waver.center / step
  }
}

spec fn rise_code(glide: Glide, step: Step) -> Int {
  numbered(glide.last / step - glide.first / step) - 1
}

// ## Flags

spec fn has_flags(bytes: [u8], at: Int, segments: [Segment]) -> Bool {
  every i in 0..segments.size {
    if segments[i].shape.is_silent() {
      has_field(bytes, at + silence_count(segments[..i]), Int(segments[i].shape is :gap), 1)
    }
  }
}

pub spec fn flags_bits(segments: [Segment]) -> Int {
  if has_gaps(segments) { silence_count(segments) } else { 0 }
}
