// Why an outline has only one guide: each field in turn fixes its own bits. There's a step for
// every field, though the prover can do without some, so that this reads beside layout.stet.

part of format

pub proof fn guide_is_unique(one: [u8], other: [u8], outline: Outline) {
  require is_guide(one, outline), is_guide(other, outline)

  claim one == other

  marks_at = header_bits(outline)
  segments_at = marks_at + marks_bits(outline.marks)
  plain = without_gaps(outline.segments)
  flags_at = segments_at + segments_bits(plain, grid_of(outline))
  headers_agree(one, other, outline)
  marks_agree(one, other, marks_at, outline.marks)
  segments_agree(one, other, segments_at, plain, grid_of(outline))
  if has_gaps(outline.segments) { flags_agree(one, other, flags_at, outline.segments) }
  bytes_agree(one, other, guide_bits(outline))
}

// Whether the bits before the position `end` are the same.
spec fn agree(one: [u8], other: [u8], end: Int) -> Bool {
  opaque

  every at in 0..end { bit_at(one, at) == bit_at(other, at) }
}

proof fn fields_agree(one: [u8], other: [u8], at: Int, width: Int) {
  require agree(one, other, at), number_at(one, at, width) == number_at(other, at, width)
  decreases width

  claim agree(one, other, at + width)

  if width > 0 { fields_agree(one, other, at, width - 1) }
}

proof fn numbers_agree(one: [u8], other: [u8], at: Int, number: Int, order: Order) {
  require agree(one, other, at),
    has_number(one, at, number, order),
    has_number(other, at, number, order)

  claim agree(one, other, at + code_bits(number, order))

  width = u64(number + (1 << order)).bit_width() - 1
  fields_agree(one, other, at + width - order + 1, width)
}

proof fn headers_agree(one: [u8], other: [u8], outline: Outline) {
  require has_header(one, outline), has_header(other, outline)

  claim agree(one, other, header_bits(outline))

  tolerance_at = 8 + code_bits(outline.frame_micros, frame_micros_order)
  frame_count_at = tolerance_at + code_bits(outline.tolerance, tolerance_order)
  mark_count_at = frame_count_at + code_bits(outline.frame_count, frame_count_order)
  fields_agree(one, other, 0, 8)
  numbers_agree(one, other, 8, outline.frame_micros, frame_micros_order)
  numbers_agree(one, other, tolerance_at, outline.tolerance, tolerance_order)
  numbers_agree(one, other, frame_count_at, outline.frame_count, frame_count_order)
  numbers_agree(one, other, mark_count_at, outline.marks.size, mark_count_order)
}

proof fn marks_agree(one: [u8], other: [u8], at: Int, marks: [Frame]) {
  require agree(one, other, at), has_marks(one, at, marks), has_marks(other, at, marks)

  claim agree(one, other, at + marks_bits(marks))

  if marks.last() is some(last) {
    earlier = marks[..marks.size - 1]
    marks_agree(one, other, at, earlier)
    numbers_agree(
      one,
      other,
      at + marks_bits(earlier),
      last - (earlier.last() else 0),
      mark_distance_order,
    )
  }
}

proof fn segments_agree(one: [u8], other: [u8], at: Int, segments: [Segment], grid: Grid) {
  require agree(one, other, at),
    has_segments(one, at, segments, grid),
    has_segments(other, at, segments, grid)

  claim agree(one, other, at + segments_bits(segments, grid))

  if segments.last() is some(last) {
    earlier = segments[..segments.size - 1]
    segments_agree(one, other, at, earlier, grid)
    last_at = at + segments_bits(earlier, grid)
    segment_agrees(one, other, last_at, last, current_level(earlier, grid), grid.step)
  }
}

proof fn segment_agrees(
  one: [u8],
  other: [u8],
  at: Int,
  segment: Segment,
  level: Pitch,
  step: Step,
) {
  require agree(one, other, at),
    has_segment(one, at, segment, level, step),
    has_segment(other, at, segment, level, step)

  claim agree(one, other, at + segment_bits(segment, level, step))

  length_code = segment.end - segment.start - 1
  shape_at = at + kind_width + code_bits(length_code, length_order)
  fields_agree(one, other, at, kind_width)
  numbers_agree(one, other, at + kind_width, length_code, length_order)
  shapes_agree(one, other, shape_at, segment.shape, level, step)
}

proof fn shapes_agree(one: [u8], other: [u8], at: Int, shape: Shape, level: Pitch, step: Step) {
  require agree(one, other, at),
    has_shape(one, at, shape, level, step),
    has_shape(other, at, shape, level, step)

  claim agree(one, other, at + shape_bits(shape, level, step))

  if entry_level(shape, step) is some(entry) {
    rest_at = at + code_bits(numbered(entry - level), jump_order)
    numbers_agree(one, other, at, numbered(entry - level), jump_order)
    if shape is :glide(glide) {
      numbers_agree(one, other, rest_at, rise_code(glide, step), rise_order)
    } else if shape is :waver(_) {
      fields_agree(one, other, rest_at, depth_width)
      fields_agree(one, other, rest_at + depth_width, rate_width)
      fields_agree(one, other, rest_at + depth_width + rate_width, phase_width)
    }
  }
}

proof fn flags_agree(one: [u8], other: [u8], at: Int, segments: [Segment]) {
  require agree(one, other, at), has_flags(one, at, segments), has_flags(other, at, segments)

  claim agree(one, other, at + silence_count(segments))

  if segments.last() is some(last) {
    earlier = segments[..segments.size - 1]
    flags_agree(one, other, at, earlier)
    if last.shape.is_silent() { fields_agree(one, other, at + silence_count(earlier), 1) }
  }
}

proof fn bytes_agree(one: [u8], other: [u8], end: Int) {
  require agree(one, other, end), ends_at(one, end), ends_at(other, end)

  claim one == other

  prove every i in 0..one.size { one[i] == other[i] } by {
    prove every place in 0..8 { Int(one[i] >> place) % 2 == Int(other[i] >> place) % 2 } by {
      prove bit_at(one, 8 * i + 7 - place) == bit_at(other, 8 * i + 7 - place)
    }
  }
}
