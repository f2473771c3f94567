// Divides a passage at its breaths, so that a student can practice from one to the next.

part of outline

// The frames in `start..end`, from a breath or the passage's start to the next breath or the
// passage's end. `range` is that of its own pieces.
pub data Stretch { start: Frame, end: Frame, range: Range } where start < end

// Returns the stretches in order.
pub fn Outline.stretches(self) -> List<Stretch> {
  claim every stretch in result { @is_stretch(stretch) }

  // A frame outside a breath is in one stretch, and no frame is in two.
  claim every frame in 0..@frame_count {
    @is_breath_at(frame) or any stretch in result { stretch.has(frame) }
  }

  claim are_apart(result)

  var found = List<Stretch>()
  proof segments_are_in_order(@segments, @frame_count)
  for i, segment in @segments {
    invariant every stretch in found { @is_stretch(stretch) }
    invariant every frame in 0..max(found.last()?.end else 0, @segments[..i].last()?.end else 0) {
      @is_breath_at(frame) or any stretch in found { stretch.has(frame) }
    }

    if segment.shape is not :breath and segment.start >= (found.last()?.end else 0) {
      found.push(@stretch_around(i))
    }
  }

  found
}

// Returns the stretch that has this frame, or none in a breath or outside the passage.
pub fn Outline.stretch_at(self, frame: Int) -> Stretch? {
  claim (result is not none) == (0 <= frame < @frame_count and not @is_breath_at(frame))
  claim if result is some(stretch) { @is_stretch(stretch) and stretch.has(frame) }

  i = try @find_segment(frame)
  if @segments[i].shape is :breath { return none }
  @stretch_around(i)
}

// Returns the stretch that has the segment at this position.
fn Outline.stretch_around(self, i: Size) -> Stretch {
  require i < @segments.size and @segments[i].shape is not :breath

  claim @is_stretch(result), result.holds(@segments[i])

  var first = i, end = i + 1
  while first > 0 and @segments[first - 1].shape is not :breath { first -= 1 }
  while end < @segments.size and @segments[end].shape is not :breath { end += 1 }

  proof segments_are_in_order(@segments, @frame_count)
  range = range_of(@segments[first..end]) else panic("a stretch begins with a piece")
  stretch = Stretch { start: @segments[first].start, end: @segments[end - 1].end, range }
  proof segments_are_a_stretch(self, first, end, stretch)
  stretch
}

// Returns the marks of the stretch that begins at `start`, up to and including any at `end`.
//
// A teacher often taps a phrase's mark while breathing in. So a stretch also has the marks in the
// breath before it, which are called its early marks. The exception is a mark on the breath's first
// frame, when that's the very end of the previous stretch. It belongs to that stretch alone.
internal fn Outline.stretch_marks(self, start: Frame, end: Frame) -> List<Frame> {
  claim terminates
  claim result == @marks.filter(mark => start <= mark <= end or @is_early_mark(mark, start))

  breath_start = @start_of_breath_before(start)
  is_first_stretch = breath_start == 0
  @marks.filter(mark => if mark < start {
    mark > breath_start or is_first_stretch
  } else {
    mark <= end
  })
}

// Returns the first frame of the breath that ends at `end`, or `end` itself if there's none. A
// guide may have several breaths that touch, and here they count as one.
fn Outline.start_of_breath_before(self, end: Frame) -> Frame {
  claim terminates
  claim result <= end, not @is_breath_at(result - 1)
  claim every frame in result..end { @is_breath_at(frame) }

  var start = end
  while @find_segment(start - 1) is some(i) and @segments[i].shape is :breath {
    start = @segments[i].start
  }

  proof segments_are_in_order(@segments, @frame_count)
  start
}

// What's found at a frame is the stretch that's listed there.
pub proof fn found_stretch_is_listed(outline: Outline, frame: Int) {
  claim if outline.stretch_at(frame) is some(stretch) { outline.stretches().has(stretch) }
}

// ## What a stretch has to be

pub spec fn Stretch.has(self, frame: Int) -> Bool { @start <= frame < @end }

spec fn Stretch.holds(self, segment: Segment) -> Bool {
  @start <= segment.start and segment.end <= @end
}

pub spec fn Outline.is_breath_at(self, frame: Int) -> Bool {
  any segment in @segments {
    segment.shape is :breath and segment.start <= frame < segment.end
  }
}

pub spec fn Outline.is_stretch(self, stretch: Stretch) -> Bool {
  stretch.end <= @frame_count
    and (every frame in stretch.start..stretch.end { not @is_breath_at(frame) })
    and (stretch.start == 0 or @is_breath_at(stretch.start - 1))
    and (stretch.end == @frame_count or @is_breath_at(stretch.end))
    and is_range_of(stretch.range, @segments.filter(segment => stretch.holds(segment)))
}

// Whether there's only breath from a mark to a later `start`, and no stretch ends at the mark.
pub spec fn Outline.is_early_mark(self, mark: Int, start: Int) -> Bool {
  ends_a_stretch = mark > 0 and not @is_breath_at(mark - 1)
  mark < start and not ends_a_stretch and every frame in mark..start { @is_breath_at(frame) }
}

spec fn are_apart(stretches: [Stretch]) -> Bool {
  every j in 0..stretches.size {
    every i in 0..j { stretches[i].end < stretches[j].start }
  }
}
