// Placing a word's anchors in its reading. An anchor is a run of letters that has to appear there,
// and between each two anchors is a gap that the reading has to fill with something.
//
// There can be exponentially many placements, so they're never listed. Both passes here take time
// in proportion to the size of their input.

// Whether the anchors can start at `starts`. The first has to begin the reading and the last has to
// end it, so those are empty if the word has a gap there.
pub spec fn fits(anchors: [List<u8>], reading: [u8], starts: [Size]) -> Bool {
  starts.size == anchors.size
    and every i in 0..anchors.size { is_placed(anchors, reading, starts, i) }
}

spec fn is_placed(anchors: [List<u8>], reading: [u8], starts: [Size], i: Int) -> Bool {
  0 <= i < anchors.size
    and i < starts.size
    and appears_at(reading, anchors[i], starts[i])
    and (if i == 0 { starts[i] == 0 } else { starts[i - 1] + anchors[i - 1].size < starts[i] })
    and (i < anchors.size - 1 or starts[i] + anchors[i].size == reading.size)
}

pub spec fn is_only_fit(anchors: [List<u8>], reading: [u8], starts: [Size]) -> Bool {
  fits(anchors, reading, starts) and every other: List<Size> {
    if fits(anchors, reading, other) { other == starts }
  }
}

// How many ways there are to place the anchors. If there's just one, this says where each starts.
pub type Fit = nowhere | only(List<Size>) | several

pub fn find_fit(anchors: [List<u8>], reading: [u8]) -> Fit {
  require anchors.size > 0

  claim if result is :only(starts) { is_only_fit(anchors, reading, starts) }
  claim if result is not :only(_) {
    every starts: List<Size> { not is_only_fit(anchors, reading, starts) }
  }

  claim (result is :nowhere) == every starts: List<Size> { not fits(anchors, reading, starts) }

  starts = earliest_fit(anchors, reading) else return :nowhere

  // Any other fit puts some anchor later. The last anchor that it moves still has to end before the
  // one after it, which hasn't moved, so it's enough to try moving each anchor alone.
  for i in reverse 1..anchors.size - 1 {
    invariant every other: List<Size> {
      if fits(anchors, reading, other) {
        every j in i..anchors.size { other[j] == starts[j] }
      }
    }

    if find_between(reading, anchors[i], starts[i] + 1, starts[i + 1] - 1) is some(later) {
      prove fits(anchors, reading, starts.with_item_at(i, later))
      return :several
    }
  }

  :only(starts)
}

// Places each anchor as early as it can go, which leaves the most room for the rest.
fn earliest_fit(anchors: [List<u8>], reading: [u8]) -> List<Size>? {
  claim if result is some(starts) { fits(anchors, reading, starts) }
  claim every other: List<Size> {
    if fits(anchors, reading, other) {
      result is some(starts) and every i in 0..anchors.size { starts[i] <= other[i] }
    }
  }

  var starts = List<Size>(), free = 0
  for i, anchor in anchors {
    invariant free == if i == 0 { 0 } else { starts[i - 1] + anchors[i - 1].size + 1 }
    invariant every other: List<Size> {
      if fits(anchors, reading, other) {
        every j in 0..i { starts[j] <= other[j] }
      }
    }

    low = if i == anchors.size - 1 { max(free, reading.size - anchor.size) } else { free }
    high = if i == 0 { min(anchor.size, reading.size) } else { reading.size }
    start = try find_between(reading, anchor, low, high)
    starts.push(start)
    free = start + anchor.size + 1
  }

  starts
}

// Returns where `anchor` first appears within reading[low..high].
fn find_between(reading: [u8], anchor: [u8], low: Int, high: Int) -> Size? {
  require 0 <= low, high <= reading.size

  claim if result is some(at) {
    low <= at <= high - anchor.size and appears_at(reading, anchor, at)
  }

  claim every at in low..=high - anchor.size {
    if appears_at(reading, anchor, at) { result is some(first) and first <= at }
  }

  if low > high { return none }
  low + try reading[low..high].find_bytes(anchor)
}
