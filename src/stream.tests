type Item = field(u32, Width) | unary(Width)

test "the bytes are those that cursor/bits writes, and they read back" (items: List<Item>) {
  var writer = Writer(), other = bits.Writer.new()
  for item in items {
    match item {
      :field(value, width) => {
        writer.put(Int(value) % (1 << width), width)
        other.put(value, width)
      }
      :unary(zeros) => {
        writer.put_unary(zeros)
        other.unary(u32(zeros))
      }
    }
  }

  written = writer.finish()
  expect written == other.finish()

  var reader = Reader(written)
  for item in items {
    match item {
      :field(value, width) => expect reader.field(width) == Int(value) % (1 << width)
      :unary(zeros) => expect reader.unary() == Size(zeros)
    }
  }

  expect reader.is_at_end() and reader.field(8) is none and reader.unary() is none
}
