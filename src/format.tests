import cursor/bits
import ../tests/helpers { outline_of }

// Packs a string of ones and zeros, ignoring spaces.
fn packed(digits: Str) -> List<u8> {
  var writer = bits.Writer.new()
  for digit in digits.bytes {
    if digit != ' ' { writer.put(Int(digit - '0'), 1) }
  }

  writer.finish()
}

// Version 1, frames of 10 ms and a tolerance of 29 cents, for which a step is 20.
const opening = "00000001 0 100011100010000 111101"

// Adds 100 frames and no marks.
const header = opening + "100001100100 100"

const sample: List<Segment> = [
  Segment { start: 0, end: 8, shape: :hold(5700) },
  Segment { start: 8, end: 20, shape: :glide(Glide { first: 5720, last: 5920 }) },
  Segment { start: 20, end: 34, shape: :breath },
  Segment {
    start: 34,
    end: 100,
    shape: :waver(Waver { center: 5900, depth: 60, rate: 22, phase: 2 }),
  },
]

test "the format, worked by hand" {
  guide = packed(
    // 100 frames
    opening
      + "100001100100"
      + "110 100010100 101010000"           // two marks, at 20 and 100
      + "01 1111 1"                         // a hold
      + "10 010011 011 011011"              // a glide, which jumps by 1 and rises by 10
      + "00 010101"                         // a breath
      + "11 0001001001 010 0001 01110 010"  // a waver, which jumps by -1
  )

  expect write(assemble(10_000, 29, 100, sample, [20, 100])) == guide
  outline = read(guide)
  expect outline.segments == sample and outline.marks == [20, 100]
  expect (outline.frame_micros, outline.tolerance, outline.frame_count) == (10_000, 29, 100)
}

test "a number reads back, and takes the bits that it's said to" (number: Frame, order: Order) {
  var writer = Writer()
  put_number(edit writer, number, order)
  bytes = writer.finish()
  var reader = Reader(bytes)
  expect read_number(edit reader, order) == number
  expect reader.position == number_bits(number, order)
}

test "the longest passage, as one breath" {
  breath = Segment { start: 0, end: max_frames, shape: :breath }
  outline = read(write(assemble(1, 0, max_frames, [breath], [max_frames])))
  expect outline.segments == [breath] and outline.marks == [max_frames]
}

test "a guide that's cut short anywhere is refused" {
  guide = write(assemble(10_000, 29, 100, sample, [20, 100]))
  expect read(guide[..each(0..guide.size)]) fails :truncated
}

test "another version, or more data, is refused" {
  expect read([3, 0, 0]) fails :unknown_version(3)
  expect read([0, 0, 0]) fails :unknown_version(0)
  expect read(packed(header + "00 0001101011")).segments.size == 1
  expect read(packed(header + "00 0001101011 1")) fails :trailing_data
  expect read(packed(header + "00 0001101011") + [0]) fails :trailing_data
}

test "an impossible value is refused" {
  digits = each(
    "00000001 10000000000000",                                    // frames that take no time
    "00000001 0 100011100010000 00000 10011010001",               // a tolerance of 1201
    opening + "0".repeat(40) + "1".repeat(60),                    // too many frames
    opening + "100001100100 101 101100101",                       // a mark at frame 101
    header + "00 0001101100",                                     // a breath of 101 frames
    header + "01 0001101011 0000000001000111100",                 // a hold at level -1
    header + "10 0001101011 1 0000001101101111",                  // a glide to level 721
    header + "11 0001101011 0000000001000111000 0000 00000 000",  // a waver around level 1
  )

  expect read(packed(digits)) fails :out_of_range(_)
}

test "a refusal says how many bytes it took to find an impossible value" {
  expect read(packed("00000001 10000000000000") + [0, 0]) fails :out_of_range(3)
  expect read(packed(header + "00 0001101100") + [0, 0]) fails :out_of_range(8)
}

// Version 2, with frames of 10 ms, a tolerance of 29 cents, five frames and no marks.
const gaps_header = "00000010 0 100011100010000 111101 100000000101 100"

// These last a frame each, and the note is at 5700 cents.
const silence = "00 1000"
const note = "01 1000 1"

test "a guide with a gap, worked by hand" {
  guide = packed(gaps_header + silence + note + silence + note + silence + "010")
  outline = outline_of([:breath, :hold(5700), :gap, :hold(5700), :breath])
  expect write(outline) == guide and read(guide) == outline
  expect read(guide + [0]) fails :trailing_data
}

test "a guide with gaps is refused if it's cut short anywhere, even just before its flags" {
  var shapes: List<Shape> = [:hold(5700), :gap, :hold(5700)]
  for _ in 0..each(0..20) { shapes.extend([:breath, :hold(5700)]) }
  guide = write(outline_of(shapes))
  expect read(guide) == outline_of(shapes)
  for size in 0..guide.size { expect read(guide[..size]) fails :truncated }
}

test "a gap at either end or beside another silence is refused, as are flags with no gap" {
  digits = each(
    silence + note + silence + note + silence + each("100", "001", "110", "011", "000"),
    note + silence + silence + note + note + each("10", "01", "11"),
    note.repeat(5),
  )

  expect read(packed(gaps_header + digits)) fails :out_of_range(_)
}

test "breaths may touch, in either version" {
  outline = outline_of([:breath, :breath, :hold(5700), each(Shape.breath, Shape.gap), :hold(5700)])
  expect read(write(outline)) == outline
}
