// A tile of the stencil buffer, which counts the shadows that each pixel is in.
//
// A pixel's count is one byte. A byte that wrapped would light a pixel that's in exactly 256
// shadows, so the few tiles that see more faces than a byte can count carry the bytes over into
// wide numbers.

import masks { Lane64 }
import ./lanes { has_lane }

const byte_limit = 127

// These are far more than memory has room for.
const most_at_eye = 1 << 40
const most_count = 1 << 62

// A ray enters a shadow volume through a front face, and leaves it through a back face.
pub table Facing | step: i8 {
  front          | 1
  back           | -1
}

pub type Stencil {
  bytes: [i8; 64],
  faces_since_carry: Int where 0 <= it <= byte_limit,
  // The part of the count that all pixels start with.
  around_eye: Int where -most_at_eye <= it <= most_at_eye,
  carried: Box<[Int; 64]>?,
}
  claim every k in 0..64 { -@faces_since_carry <= @bytes[k] <= @faces_since_carry }

pub spec fn Stencil.count(self, k: Lane64) -> Int {
  @around_eye + @bytes[k] + if @carried is some(wide) { wide[k] } else { 0 }
}

spec fn Stencil.has_room(self) -> Bool {
  every k in 0..64 { @count(k).abs() <= most_count }
}

pub fn Stencil.new() -> Stencil {
  claim result.around_eye == 0 and every k in 0..64 { result.count(k) == 0 }

  Stencil { bytes: [0; 64], faces_since_carry: 0, around_eye: 0, carried: none }
}

// Counts shadows that the eye is in, and so every ray starts in.
pub fn Stencil.start_inside(edit self, shadows: Int) {
  proved require (@around_eye + shadows).abs() <= most_at_eye
  claim every k in 0..64 { @count(k) == (old self).count(k) + shadows }

  @around_eye += shadows
}

// Counts a face at the pixels whose rays cross it.
pub inline fn Stencil.cross(edit self, pixels: u64, facing: Facing) {
  proved require @has_room()
  claim every k in 0..64 {
    @count(k) == (old self).count(k) + if has_lane(pixels, k) { facing.step } else { 0 }
  }

  if @faces_since_carry == byte_limit { @carry() }
  step = facing.step
  for k in 0..64 {
    @bytes[k] = @bytes[k] +% if has_lane(pixels, k) { step } else { 0 }
  }

  @faces_since_carry += 1
}

fn Stencil.carry(edit self) {
  proved require @has_room()
  claim @faces_since_carry == 0
  claim every k in 0..64 { @count(k) == (old self).count(k) }

  var wide = if @carried is some(before) { before.value } else { [0; 64] }
  for k in 0..64 { wide[k] += @bytes[k] }
  self = Stencil {
    bytes: [0; 64],
    faces_since_carry: 0,
    around_eye: @around_eye,
    carried: Box.of(wide),
  }
}

// Returns the pixels that are in no shadow.
pub inline fn Stencil.zeros(self) -> u64 {
  proved require @has_room()
  claim every k in 0..64 { has_lane(result, k) == (@count(k) == 0) }

  if @carried is some(wide) {
    return masks.bitmask_x64(k => @around_eye + wide[k] + @bytes[k] == 0)
  }

  balance = i8.of(-@around_eye) else return 0
  masks.bitmask_x64(k => @bytes[k] == balance)
}
