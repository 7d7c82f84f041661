// Shows whether a change has moved a pixel.

import shadows { Frame }

// Returns the checksum of a frame, or of several if it's given that of the ones `before`.
pub fn checksum_of(frame: Frame, before: u32 = 0) -> u32 {
  var sum = before
  for pixel in frame.pixels { sum = sum *% 31 +% pixel }
  sum
}
