// Why a column's frames are just those up to its `column_end`.

part of sampling

// A column begins at its share of the axis's frames, rounded up.
proof fn column_begins(axis: Axis, column: Int, frame: Frame) {
  spec length = axis.end - axis.start

  claim (axis.x(frame) >= column) == (frame >= axis.start + (column * length).ceil_div(axis.width))
}

proof fn column_is_shared(axis: Axis, from: Frame, to: Frame) {
  require to <= axis.column_end(from)

  claim every frame in from..to { axis.x(frame) == axis.x(from) } by {
    column_begins(axis, axis.x(from) + 1, frame)
    prove axis.x(frame) >= axis.x(from)
  }
}
