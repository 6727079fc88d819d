// Placing a word's anchors in its reading. An anchor is a run of letters that has to appear there,
// and between each two anchors is a gap that the reading has to fill with something.
//
// There can be exponentially many placements, so they're never listed. Both passes here take time
// in proportion to the size of their input.

// Returns where each anchor starts, if there's exactly one way to place them. The first anchor has
// to begin the reading and the last has to end it, so those are empty if the word has a gap there.
pub fn only_fit(anchors: [List<u8>], reading: [u8]) -> List<Size>? {
  require anchors.size > 0

  starts = try earliest_fit(anchors, reading)

  // Any other fit puts some anchor later. The last anchor that it moves still has to end before the
  // one after it, which hasn't moved, so it's enough to try moving each anchor alone.
  for i in reverse 1..anchors.size - 1 {
    if find_between(reading, anchors[i], starts[i] + 1, starts[i + 1] - 1) is not none {
      return none
    }
  }

  starts
}

// Places each anchor as early as it can go, which leaves the most room for the rest.
fn earliest_fit(anchors: [List<u8>], reading: [u8]) -> List<Size>? {
  var starts = List<Size>(), free = 0
  for i, anchor in anchors {
    low = if i == anchors.size - 1 { max(free, reading.size - anchor.size) } else { free }
    high = if i == 0 { min(anchor.size, reading.size) } else { reading.size }
    start = try find_between(reading, anchor, low, high)
    starts.push(start)
    free = start + anchor.size + 1
  }

  starts
}

// Returns where `anchor` first appears within reading[low..high].
fn find_between(reading: [u8], anchor: [u8], low: Int, high: Int) -> Size? {
  require 0 <= low, high <= reading.size

  if low > high { return none }
  low + try reading[low..high].find_bytes(anchor)
}
