// Writes and reads a guide's bytes, and says how many bits each field takes. FORMAT.md describes
// them.

must only panic explicitly

part layout, proofs/format

import cursor/bits { bit_at, number_at }
import ./outline {
  Outline, Tolerance, are_marks, assemble, covers, gaps_are_between_pieces, has_gaps,
  segments_are_in_order, silence_count, without_gaps,
}
import ./segment { Frame, FrameMicros, Glide, Pitch, Segment, Shape, Waver, max_frames, max_pitch }
import ./stream { Reader, Width, Writer, ends_at, has_field, has_unary }

// A guide with gaps ends with a flag for each silence. It has a version of its own, or else it
// would pass for a guide without gaps if it were cut short there.
const plain_version = 1
const gaps_version = 2

const kind_width = 2
const depth_width = 4
const rate_width = 5
const phase_width = 3

// The orders of the Exp-Golomb codes. A higher order is shorter for large numbers.
type Order = Int where 0 <= it <= 13
const frame_micros_order = 13
const tolerance_order = 5
const frame_count_order = 11
const mark_count_order = 2
const mark_distance_order = 8
const length_order = 3
const jump_order = 0
const rise_order = 3

// The first piece jumps from the level that's nearest to this, which is 220 Hz.
pub const opening_pitch = 5700

// A waver's depth is one of this many whole numbers of steps, starting from `least_depth`.
pub const depth_count = 1 << depth_width
pub const least_depth = 2

const least_rate = 8

// Pitches are stored as levels, which are whole numbers of steps. This is a step's size in cents.
pub type Step = Int where 1 <= it <= 1200

pub fn step_for(tolerance: Tolerance) -> Step { tolerance * 2 / 3 + 1 }

pub fn nearest_level(pitch: Pitch, step: Step) -> Pitch {
  claim -step < 2 * (result * step - pitch) <= step

  (pitch + step / 2) / step
}

// The number of bits in a segment's kind and length, which is all that a silence has.
pub fn frame_bits(length: Frame) -> Int {
  require length > 0

  kind_width + number_bits(length - 1, length_order)
}

// The number of bits that a piece takes to begin this many levels above the last one's end.
pub fn jump_bits(jump: Change) -> Int { number_bits(zigzag(jump), jump_order) }

// The number of bits that a glide takes to say how many levels it rises.
pub fn rise_bits(rise: Change) -> Int {
  require rise != 0

  number_bits(zigzag(rise) - 1, rise_order)
}

// The number of bits that a waver takes for its depth, rate and phase.
pub const waver_bits = depth_width + rate_width + phase_width

// The prices above add up to what's written for a segment.
pub proof fn prices_are_right(segment: Segment, level: Pitch, step: Step) {
  require is_storable(segment.shape, step)

  claim segment_bits(segment, level, step)
    == frame_bits(segment.end - segment.start) + match segment.shape {
      :breath | :gap => 0
      :hold(pitch) => jump_bits(pitch / step - level)
      :glide(glide) =>
        jump_bits(glide.first / step - level) + rise_bits(glide.last / step - glide.first / step)
      :waver(waver) => jump_bits(waver.center / step - level) + waver_bits
    }
}

// The difference between two levels.
type Change = Int where -max_pitch <= it <= max_pitch

// Numbers 0, -1, 1, -2, 2… as 0, 1, 2, 3, 4…
fn zigzag(change: Change) -> Frame {
  claim from_zigzag(result) == change

  if change < 0 { -2 * change - 1 } else { 2 * change }
}

fn from_zigzag(code: Size) -> Int {
  if code % 2 == 1 { -(code + 1) / 2 } else { code / 2 }
}

fn number_bits(number: Frame, order: Order) -> Int {
  claim 1 <= result <= 65

  2 * u64(number + (1 << order)).bit_width() - 1 - order
}

// Whether the format has a way to write this shape. A gap is written as a breath, and then flagged.
pub spec fn is_storable(shape: Shape, step: Step) -> Bool {
  match shape {
    :breath => true
    :gap => false
    :hold(pitch) => pitch % step == 0
    :glide(glide) =>
      glide.first % step == 0 and glide.last % step == 0 and glide.first != glide.last
    :waver(waver) =>
      waver.center % step == 0 and waver.depth % step == 0 and 2 <= waver.depth / step <= 17
  }
}

pub spec fn can_write(outline: Outline) -> Bool {
  outline.marks.size <= max_frames
    and without_gaps(outline.segments)
      .all(segment => is_storable(segment.shape, step_for(outline.tolerance)))
}

pub fn write(outline: Outline) -> List<u8> {
  proved require can_write(outline)

  claim never panics
  claim is_guide(result, outline)
  claim result.size == guide_bits(outline).ceil_div(8)

  needs_flags = outline.segments.any(segment => segment.shape is :gap)
  plain = outline.segments.map(segment => segment.without_gap())
  var writer = Writer()
  put_header(edit writer, if needs_flags { gaps_version } else { plain_version }, outline)
  put_marks(edit writer, outline.marks)
  put_segments(edit writer, plain, outline.frame_micros, step_for(outline.tolerance))
  if needs_flags { put_flags(edit writer, outline.segments) }
  writer.finish()
}

// What's written reads back.
pub proof fn reads_back(outline: Outline) {
  require can_write(outline)

  claim read(write(outline)) == outline
}

// What's read can be written again.
pub proof fn guide_can_be_written(guide: [u8], outline: Outline) {
  require is_guide(guide, outline)

  claim can_write(outline)
}

fn put_header(edit writer: Writer, version: u8, outline: Outline) {
  require outline.marks.size <= max_frames, writer.position == 0
  proved require version == version_of(outline)

  claim writer.position == header_bits(outline)
  claim every guide: List<u8> {
    if writer.is_start_of(guide) { has_header(guide, outline) }
  }

  writer.put(version, 8)
  put_number(edit writer, outline.frame_micros, frame_micros_order)
  put_number(edit writer, outline.tolerance, tolerance_order)
  put_number(edit writer, outline.frame_count, frame_count_order)
  put_number(edit writer, outline.marks.size, mark_count_order)
}

fn put_marks(edit writer: Writer, marks: [Frame]) {
  proved require marks.is_sorted()

  spec at = old writer.position

  claim writer.position == at + marks_bits(marks)
  claim every guide: List<u8> {
    if writer.is_start_of(guide) {
      (old writer).is_start_of(guide) and has_marks(guide, at, marks)
    }
  }

  for i, mark in marks {
    put_number(edit writer, if i == 0 { mark } else { mark - marks[i - 1] }, mark_distance_order)
  }
}

fn put_segments(edit writer: Writer, segments: [Segment], frame_micros: FrameMicros, step: Step) {
  spec at = old writer.position
  spec grid = Grid { frame_micros, step }

  proved require every segment in segments { is_storable(segment.shape, step) }

  claim writer.position == at + segments_bits(segments, grid)
  claim every guide: List<u8> {
    if writer.is_start_of(guide) {
      (old writer).is_start_of(guide) and has_segments(guide, at, segments, grid)
    }
  }

  var level = nearest_level(opening_pitch, step)
  for i, segment in segments {
    invariant level == current_level(segments[..i], grid)

    put_segment(edit writer, segment, level, step)
    level = level_after(segment, frame_micros, step) else level
  }
}

fn put_flags(edit writer: Writer, segments: [Segment]) {
  spec at = old writer.position

  claim writer.position == at + silence_count(segments)
  claim every guide: List<u8> {
    if writer.is_start_of(guide) {
      (old writer).is_start_of(guide) and has_flags(guide, at, segments)
    }
  }

  for segment in segments {
    if segment.shape.is_silent() { writer.put(Int(segment.shape is :gap), 1) }
  }
}

// Returns the level that the next piece jumps from, or none for a silence, which doesn't change it.
pub fn level_after(segment: Segment, frame_micros: FrameMicros, step: Step) -> Pitch? {
  nearest_level(try segment.pitch_at(segment.end - 1, frame_micros), step)
}

table kind_code(shape: Shape) -> Int {
  :breath or :gap => 0
  :hold(_)        => 1
  :glide(_)       => 2
  :waver(_)       => 3
}

fn put_segment(edit writer: Writer, segment: Segment, level: Pitch, step: Step) {
  proved require is_storable(segment.shape, step)

  claim writer.position == old writer.position + segment_bits(segment, level, step)
  claim every guide: List<u8> {
    if writer.is_start_of(guide) {
      (old writer).is_start_of(guide)
        and has_segment(guide, old writer.position, segment, level, step)
    }
  }

  writer.put(kind_code(segment.shape), kind_width)
  put_number(edit writer, segment.end - segment.start - 1, length_order)
  put_shape(edit writer, segment.shape, level, step)
}

fn put_shape(edit writer: Writer, shape: Shape, level: Pitch, step: Step) {
  proved require is_storable(shape, step)

  claim writer.position == old writer.position + shape_bits(shape, level, step)
  claim every guide: List<u8> {
    if writer.is_start_of(guide) {
      (old writer).is_start_of(guide) and has_shape(guide, old writer.position, shape, level, step)
    }
  }

  match shape {
    :breath | :gap => {}
    :hold(pitch) => put_number(edit writer, zigzag(pitch / step - level), jump_order)
    :glide(glide) => {
      put_number(edit writer, zigzag(glide.first / step - level), jump_order)
      rise = glide.last / step - glide.first / step
      if rise == 0 { panic("a glide ends at another level than it began at") }
      put_number(edit writer, zigzag(rise) - 1, rise_order)
    }
    :waver(waver) => {
      put_number(edit writer, zigzag(waver.center / step - level), jump_order)
      depth_code = waver.depth / step - least_depth
      if not (0 <= depth_code < depth_count) { panic("a waver's depth fits its field") }
      writer.put(depth_code, depth_width)
      writer.put(waver.rate - least_rate, rate_width)
      writer.put(waver.phase, phase_width)
    }
  }
}

fn put_number(edit writer: Writer, number: Frame, order: Order) {
  claim writer.position == old writer.position + code_bits(number, order)
  claim every guide: List<u8> {
    if writer.is_start_of(guide) {
      (old writer).is_start_of(guide) and has_number(guide, old writer.position, number, order)
    }
  }

  biased = number + (1 << order)
  width = u64(biased).bit_width() - 1
  writer.put_unary(width - order)
  writer.put(biased - (1 << width), width)
}

// `out_of_range` says how many bytes had been read when the impossible value was found.
pub type Damaged = unknown_version(Int) | truncated | out_of_range(Size) | trailing_data

Damaged is Shown {
  fn text(self) -> Text {
    match self {
      :unknown_version(found) =>
        "this isn't a guide of version {plain_version} or {gaps_version}: it begins with {found}"
      :truncated => "the guide is cut short"
      :out_of_range(size) => "the guide has an impossible value in its first {size} bytes"
      :trailing_data => "there's more data after the end of the guide"
    }
  }
}

pub fn read(guide: [u8]) -> Outline fails Damaged {
  claim if succeeds {
    is_guide(guide, result) and guide.size == guide_bits(result).ceil_div(8)
  }

  claim every written: Outline {
    if is_guide(guide, written) { succeeds and result == written }
  }

  var reader = Reader(guide)
  version = read_field(edit reader, 8)
  if version != plain_version and version != gaps_version { fail Damaged.unknown_version(version) }

  frame_micros =
    FrameMicros.of(read_number(edit reader, frame_micros_order)) else fail out_of_range(reader)
  tolerance = Tolerance.of(read_number(edit reader, tolerance_order)) else fail out_of_range(reader)
  frame_count = read_number(edit reader, frame_count_order)
  mark_count = read_number(edit reader, mark_count_order)
  marks = read_marks(edit reader, mark_count, frame_count)
  var segments = read_segments(edit reader, frame_count, frame_micros, step_for(tolerance))
  prove every written: Outline {
    if is_guide(guide, written) {
      segments == without_gaps(written.segments) and version == version_of(written)
    }
  }

  if version == gaps_version { read_flags(edit reader, edit segments) }
  prove every written: Outline {
    if is_guide(guide, written) { segments == written.segments }
  }

  if not reader.is_at_end() { fail Damaged.trailing_data }

  assemble(frame_micros, tolerance, frame_count, segments, marks)
}

fn read_marks(edit reader: Reader, count: Frame, frame_count: Frame) -> List<Frame> fails Damaged {
  claim if succeeds { are_marks(result, frame_count) }
  claim if succeeds {
    4 * result.size + reader.remaining() <= old reader.remaining()
  }

  spec at = old reader.position

  claim if succeeds {
    result.size == count
      and has_marks(reader.bytes, at, result)
      and reader.position == at + marks_bits(result)
  }

  claim every written: List<Frame> {
    if written.size == count
        and are_marks(written, frame_count)
        and has_marks(reader.bytes, at, written) {
      succeeds and result == written
    }
  }

  var marks = List<Frame>()
  for i in 0..count {
    invariant has_marks(reader.bytes, at, marks), reader.position == at + marks_bits(marks)
    invariant every written: List<Frame> {
      if written.size == count
          and are_marks(written, frame_count)
          and has_marks(reader.bytes, at, written) {
        marks == written[..i]
      }
    }

    mark = (marks.last() else 0) + read_number(edit reader, mark_distance_order)
    if mark > frame_count { fail out_of_range(reader) }
    marks.push(mark)
  }

  marks
}

fn read_segments(
  edit reader: Reader,
  frame_count: Frame,
  frame_micros: FrameMicros,
  step: Step,
) -> List<Segment> fails Damaged {
  claim if succeeds { covers(result, frame_count) and not has_gaps(result) }
  claim if succeeds {
    4 * result.size + reader.remaining() <= old reader.remaining()
  }

  spec at = old reader.position
  spec grid = Grid { frame_micros, step }

  claim if succeeds {
    has_segments(reader.bytes, at, result, grid)
      and reader.position == at + segments_bits(result, grid)
  }

  claim every written: List<Segment> {
    if covers(written, frame_count) and has_segments(reader.bytes, at, written, grid) {
      succeeds and result == written
    }
  }

  var segments = List<Segment>(), start: Frame = 0
  var level = nearest_level(opening_pitch, step)
  while start < frame_count {
    invariant covers(segments, start), level == current_level(segments, grid)
    invariant reader.position == at + segments_bits(segments, grid)
    invariant every written: List<Segment> {
      if covers(written, frame_count) and has_segments(reader.bytes, at, written, grid) {
        segments.is_prefix_of(written)
      }
    }

    prove every written: List<Segment> {
      if covers(written, frame_count) and has_segments(reader.bytes, at, written, grid) {
        segments.size < written.size
          and written[segments.size].start == start
          and written[segments.size].end <= frame_count
          and has_segment(reader.bytes, reader.position, written[segments.size], level, step)
      }
    } by {
      segments_are_in_order(written, frame_count)
    }

    segment = read_segment(edit reader, start, frame_count, level, step)
    level = level_after(segment, frame_micros, step) else level
    segments.push(segment)
    start = segment.end
  }

  segments
}

fn read_segment(
  edit reader: Reader,
  start: Frame,
  frame_count: Frame,
  level: Pitch,
  step: Step,
) -> Segment fails Damaged {
  spec at = old reader.position

  claim if succeeds {
    result.start == start
      and result.end <= frame_count
      and result.shape is not :gap
      and reader.position >= at + 4
  }

  claim if succeeds {
    has_segment(reader.bytes, at, result, level, step)
      and reader.position == at + segment_bits(result, level, step)
  }

  claim every written: Segment {
    if written.start == start
        and written.end <= frame_count
        and has_segment(reader.bytes, at, written, level, step) {
      succeeds and result == written
    }
  }

  kind = read_field(edit reader, kind_width)
  end = start + 1 + read_number(edit reader, length_order)
  if end > frame_count { fail out_of_range(reader) }

  Segment { start, end, shape: read_shape(edit reader, kind, level, step) }
}

fn read_shape(edit reader: Reader, kind: Int, level: Pitch, step: Step) -> Shape fails Damaged {
  require 0 <= kind < 1 << kind_width

  spec at = old reader.position

  claim if succeeds {
    kind_code(result) == kind
      and has_shape(reader.bytes, at, result, level, step)
      and reader.position == at + shape_bits(result, level, step)
  }

  claim every written: Shape {
    if kind_code(written) == kind and has_shape(reader.bytes, at, written, level, step) {
      succeeds and result == written
    }
  }

  if kind == 0 { return :breath }

  jump = from_zigzag(read_number(edit reader, jump_order))
  pitch = Pitch.of((level + jump) * step) else fail out_of_range(reader)
  if kind == 1 { return :hold(pitch) }

  if kind == 2 {
    rise = from_zigzag(read_number(edit reader, rise_order) + 1)
    last = Pitch.of(pitch + rise * step) else fail out_of_range(reader)
    return :glide(Glide { first: pitch, last })
  }

  depth = (least_depth + read_field(edit reader, depth_width)) * step
  if depth > pitch or pitch + depth > max_pitch { fail out_of_range(reader) }
  rate = least_rate + read_field(edit reader, rate_width)
  :waver(Waver { center: pitch, depth, rate, phase: read_field(edit reader, phase_width) })
}

// Turns each breath that's flagged into a gap.
fn read_flags(edit reader: Reader, edit segments: List<Segment>) fails Damaged {
  proved require not has_gaps(segments)

  spec at = old reader.position

  claim if succeeds {
    without_gaps(segments) == old segments
      and has_gaps(segments)
      and gaps_are_between_pieces(segments)
  }

  claim if succeeds {
    has_flags(reader.bytes, at, segments) and reader.position == at + silence_count(segments)
  }

  claim every written: List<Segment> {
    if without_gaps(written) == old segments
        and has_gaps(written)
        and gaps_are_between_pieces(written)
        and has_flags(reader.bytes, at, written) {
      succeeds and segments == written
    }
  }

  for i in 0..segments.size {
    invariant without_gaps(segments) == old segments, gaps_are_between_pieces(segments)
    invariant every j in i..segments.size { segments[j].shape is not :gap }
    invariant has_flags(reader.bytes, at, segments[..i]),
      reader.position == at + silence_count(segments[..i])
    invariant every written: List<Segment> {
      if without_gaps(written) == old segments and has_flags(reader.bytes, at, written) {
        segments[..i] == written[..i]
      }
    }

    if segments[i].shape is :breath and read_field(edit reader, 1) == 1 {
      is_between_pieces = 0 < i < segments.size - 1
        and not segments[i - 1].shape.is_silent()
        and not segments[i + 1].shape.is_silent()
      if not is_between_pieces { fail out_of_range(reader) }
      segments[i].shape = :gap
    }
  }

  // Flags with no gap among them would be a second, longer way to write the same outline.
  if not segments.any(segment => segment.shape is :gap) { fail out_of_range(reader) }
}

fn read_number(edit reader: Reader, order: Order) -> Frame fails Damaged {
  spec at = old reader.position

  claim if succeeds {
    has_number(reader.bytes, at, result, order) and reader.position == at + code_bits(result, order)
  }

  claim every written: Frame {
    if has_number(reader.bytes, at, written, order) { succeeds and result == written }
  }

  zeros = reader.unary() else fail Damaged.truncated
  if zeros > 32 - order { fail out_of_range(reader) }

  width = zeros + order
  number = (1 << width) + read_field(edit reader, width) - (1 << order)
  Frame.of(number) else fail out_of_range(reader)
}

fn read_field(edit reader: Reader, width: Width) -> Int fails Damaged {
  claim if succeeds { 0 <= result < 1 << width }

  reader.field(width) else fail Damaged.truncated
}

fn out_of_range(reader: Reader) -> Damaged { :out_of_range(reader.position.ceil_div(8)) }
