// Finds which of many rectangles meet a band, which is a strip of the frame that's one tile high.

import masks
import ./lanes

// A rectangle's lines of pixels, which are small enough to be scanned in bulk.
pub data Lines { top: u16, bottom: u16 }

// Loops over the positions of those that meet the band whose first line is `y`. It has looked at
// the groups of 16 before `end`, and the last one's are `left`.
pub type InBand { pub readonly all: [Lines], y: u16, end: Size, left: u16 }
  claim every k in 0..16 {
    not lanes.has_bit(@left, k) or 0 <= @end - 16 + k < @all.size
  }

// Whether a position is still to come.
pub spec fn InBand.has(self, n: Int) -> Bool {
  if n >= @end {
    meets_band(@all, n, @y)
  } else {
    n >= @end - 16 and lanes.has_bit(@left, n - @end + 16)
  }
}

pub spec fn meets_band(all: [Lines], n: Int, y: u16) -> Bool {
  0 <= n < all.size and all[n].top < y / 8 * 8 + 8 and y < all[n].bottom
}

pub inline fn in_band(all: [Lines], y: u16) -> InBand {
  claim every n: Int { result.has(n) == meets_band(all, n, y) }

  InBand { all, y, end: 0, left: 0 }
}

pub InBand is Iterator {
  inline fn next(edit self) -> Int? {
    claim @all.size == old @all.size and if result is some(n) { 0 <= n < @all.size }

    // Each comes once, and none is passed over.
    claim every n: Int { (old self).has(n) == (@has(n) or result == n) }
    claim every n: Int { not @has(n) or (result is some(found) and found < n) }

    while @left == 0 {
      invariant every n: Int { (old self).has(n) == @has(n) }

      if @end >= @all.size { return none }
      (@left, @end) = (meeting_band(@all[@end..].first_items(16), @y), @end + 16)
    }

    k = @left.trailing_zeros()
    @left &= @left - 1
    @end - 16 + k
  }
}

inline fn meeting_band(group: [Lines], y: u16) -> u16 {
  require group.size <= 16

  claim every k in 0..16 { lanes.has_bit(result, k) == meets_band(group, k, y) }

  last = y | (lanes.tile_size - 1)
  if group.size == 16 {
    return masks.bitmask_x16(k => (group[k].top <= last) & (y < group[k].bottom))
  }

  var meeting: u16 = 0
  for k, lines in group {
    invariant every j in 0..16 {
      lanes.has_bit(meeting, j) == (j < k and group[j].top <= last and y < group[j].bottom)
    }

    meeting |= u16((lines.top <= last) & (y < lines.bottom)) << k
  }

  meeting
}
