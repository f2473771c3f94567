// Writes and reads a string of bits, highest first. cursor/bits does that too, but doesn't claim
// what its writer writes, so nothing could be proved to read back from it.
//
// A writer claims that a value is in any bytes that begin with what it has written. A reader claims
// that if a value comes next, it returns that value and moves past it.

must not panic

import cursor/bits { bit_at, number_at }

pub type Width = Int where 0 <= it <= 32

// Whether the `width` bits from the position `at` are this value.
pub spec fn has_field(bytes: [u8], at: Int, value: Int, width: Int) -> Bool {
  at + width <= 8 * bytes.size and number_at(bytes, at, width) == value
}

// Whether the bits from the position `at` are this many zeros, and then a one.
pub spec fn has_unary(bytes: [u8], at: Int, zeros: Int) -> Bool {
  zeros >= 0 and are_zeros(bytes, at, at + zeros) and bit_at(bytes, at + zeros) == 1
}

// Whether all that's left from the position `at` is the zeros that fill a byte.
pub spec fn ends_at(bytes: [u8], at: Int) -> Bool {
  at <= 8 * bytes.size < at + 8 and are_zeros(bytes, at, 8 * bytes.size)
}

spec fn are_zeros(bytes: [u8], start: Int, end: Int) -> Bool {
  every at in start..end { bit_at(bytes, at) == 0 }
}

// `position` is how many bits have been written.
pub type Writer { bytes: List<u8>, pub readonly position: Size }
  claim ends_at(@bytes, @position)

pub fn Writer.new() -> Writer { Writer { bytes: [], position: 0 } }

pub spec fn Writer.is_start_of(self, whole: [u8]) -> Bool {
  @position <= 8 * whole.size
    and every at in 0..@position { bit_at(whole, at) == bit_at(@bytes, at) }
}

pub fn Writer.put(edit self, value: Size, width: Width) {
  require value < 1 << width

  claim @position == old @position + width
  claim every whole: List<u8> {
    if @is_start_of(whole) {
      (old self).is_start_of(whole) and has_field(whole, old @position, value, width)
    }
  }

  for place in reverse 0..width {
    invariant @position == old @position + width - place
    invariant every whole: List<u8> {
      if @is_start_of(whole) {
        (old self).is_start_of(whole)
          and number_at(whole, old @position, width - place) == value >> place
      }
    }

    prove value >> place == 2 * (value >> (place + 1)) + (value >> place) % 2
    @put_bit((value >> place) % 2 == 1)
  }
}

pub fn Writer.put_unary(edit self, zeros: Width) {
  claim @position == old @position + zeros + 1
  claim every whole: List<u8> {
    if @is_start_of(whole) {
      (old self).is_start_of(whole) and has_unary(whole, old @position, zeros)
    }
  }

  for done in 0..zeros {
    invariant @position == old @position + done
    invariant every whole: List<u8> {
      if @is_start_of(whole) {
        (old self).is_start_of(whole) and are_zeros(whole, old @position, @position)
      }
    }

    @put_bit(false)
  }

  @put_bit(true)
}

fn Writer.put_bit(edit self, is_one: Bool) {
  claim @position == old @position + 1
  claim every whole: List<u8> {
    if @is_start_of(whole) {
      (old self).is_start_of(whole) and bit_at(whole, old @position) == Int(is_one)
    }
  }

  if @position % 8 == 0 { push_zeros(edit @bytes) }
  if is_one { set_bit(edit @bytes, @position) }
  @position += 1
}

fn push_zeros(edit bytes: List<u8>) {
  claim bytes.size == old bytes.size + 1
  claim every at in 0..8 * bytes.size { bit_at(bytes, at) == bit_at(old bytes, at) }

  bytes.push(0)
}

fn set_bit(edit bytes: List<u8>, position: Size) {
  require position < 8 * bytes.size

  claim bytes.size == old bytes.size
  claim every at in 0..8 * bytes.size {
    bit_at(bytes, at) == if at == position { 1 } else { bit_at(old bytes, at) }
  } by {
    just_one_bit_is_set((old bytes)[position / 8], 7 - position % 8, 7 - at % 8)
  }

  bytes[position / 8] |= u8(1) << (7 - position % 8)
}

proof fn just_one_bit_is_set(byte: u8, chosen: Int, bit: Int) {
  require 0 <= chosen < 8, 0 <= bit < 8

  spec after = byte | (u8(1) << chosen)

  claim Int(after >> bit) % 2 == if bit == chosen { 1 } else { Int(byte >> bit) % 2 } by bits
}

// Returns what was written, with zeros to fill the last byte.
pub fn Writer.finish(take self) -> List<u8> {
  claim @is_start_of(result) and ends_at(result, @position)

  @bytes
}

// `position` is how many bits have been read.
pub type Reader { pub readonly bytes: [u8], pub readonly position: Size }
  where position <= 8 * bytes.size

pub fn Reader.new(bytes: [u8]) -> Reader { Reader { bytes, position: 0 } }

pub fn Reader.remaining(self) -> Int { 8 * @bytes.size - @position }

// Returns none if there aren't that many bits left.
pub fn Reader.field(edit self, width: Width) -> Size? {
  claim (result is none) == (width > (old self).remaining())
  claim if result is some(value) {
    value < 1 << width
      and has_field(@bytes, old @position, value, width)
      and @position == old @position + width
  }

  if width > @remaining() { return none }
  word = bits.peek_at(@bytes, @position)
  proof bits.top_bits_are_number(word, @bytes, @position, width)
  @position += width
  Int((word >> 1) >> (63 - width))
}

// Counts the zeros before the next one, and moves past them all. Returns none if there's no one.
pub fn Reader.unary(edit self) -> Size? {
  claim if result is some(zeros) {
    has_unary(@bytes, old @position, zeros) and @position == old @position + zeros + 1
  }

  claim every zeros: Size {
    if has_unary(@bytes, old @position, zeros) { result == zeros }
  }

  start = @position
  for at in start..8 * @bytes.size {
    if is_set(@bytes, at) {
      @position = at + 1
      return at - start
    }
  }

  none
}

pub fn Reader.is_at_end(self) -> Bool {
  claim result == ends_at(@bytes, @position)

  @remaining() < 8 and every at in @position..8 * @bytes.size { not is_set(@bytes, at) }
}

fn is_set(bytes: [u8], at: Size) -> Bool {
  require at < 8 * bytes.size

  claim Int(result) == bit_at(bytes, at)

  (bytes[at / 8] >> (7 - at % 8)) % 2 == 1
}
