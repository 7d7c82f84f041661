// Parts of the frame.

import ./bands { Lines }

// The pixels from `left` and `top`, up to but not including `right` and `bottom`.
pub data Rectangle { left: Int, top: Int, right: Int, bottom: Int }

pub fn Rectangle.is_empty(self) -> Bool { @left >= @right or @top >= @bottom }

pub fn Rectangle.has(self, x: Int, y: Int) -> Bool { @left <= x < @right and @top <= y < @bottom }

// Whether it's inside the largest frame.
pub spec fn Rectangle.fits(self) -> Bool {
  0 <= @left <= 65_535 and 0 <= @top <= 65_535 and 0 <= @right <= 65_535 and 0 <= @bottom <= 65_535
}

internal fn Rectangle.meets_rows(self, top: Int, bottom: Int) -> Bool {
  (@top < bottom) & (top < @bottom)
}

internal fn Rectangle.lines(self) -> Lines {
  proved require @fits()

  Lines { top: u16(@top), bottom: u16(@bottom) }
}

internal fn Rectangle.empty() -> Rectangle { Rectangle { left: 0, top: 0, right: 0, bottom: 0 } }

internal fn Rectangle.join(self, other: Rectangle) -> Rectangle {
  claim every x: Int {
    every y: Int { result.has(x, y) or not (@has(x, y) or other.has(x, y)) }
  }

  if @is_empty() { return other }
  if other.is_empty() { return self }
  Rectangle {
    left: min(@left, other.left),
    top: min(@top, other.top),
    right: max(@right, other.right),
    bottom: max(@bottom, other.bottom),
  }
}

internal fn Rectangle.overlap(self, other: Rectangle) -> Rectangle {
  claim every x: Int {
    every y: Int { result.has(x, y) == (@has(x, y) and other.has(x, y)) }
  }

  Rectangle {
    left: max(@left, other.left),
    top: max(@top, other.top),
    right: min(@right, other.right),
    bottom: min(@bottom, other.bottom),
  }
}
