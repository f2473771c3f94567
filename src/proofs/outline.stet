// Why transposed segments are still an outline, with every pitch moved alike.

part of outline

proof fn segment_is_moved(moved: Segment, original: Segment, cents: Int, micros: FrameMicros) {
  require moved.start == original.start, moved.end == original.end
  require original.shape.transposed(cents) returns shape and moved.shape == shape

  claim is_moved(moved, original, cents, micros)

  prove every frame in original.start..original.end {
    is_moved_pitch(moved.pitch_at(frame, micros), original.pitch_at(frame, micros), cents)
  } by {
    (elapsed, length) = (frame - original.start, original.end - original.start)
    if original.shape is :glide(before) and moved.shape is :glide(after) {
      prove after.last - after.first == before.last - before.first
      prove after.pitch_at(elapsed, length) == before.pitch_at(elapsed, length) + cents
    }
  }
}

proof fn segments_keep_their_places(moved: [Segment], original: Outline, cents: Int) {
  require are_moved(moved, original.segments, cents, original.frame_micros)

  claim covers(moved, original.frame_count), gaps_are_between_pieces(moved)
}

proof fn whole_range_is_moved(moved: [Segment], original: [Segment], cents: Int) {
  require moved.size == original.size
  require every i in 0..moved.size {
    is_moved_range(moved[i].shape.range(), original[i].shape.range(), cents)
  }

  claim is_moved_range(range_of(moved), range_of(original), cents)
}
