// Finds which side of a face's plane the eye is on, or that it's in the plane, 16 faces at a time.

import masks { Lane16 }
import vectors { Vec3 }
import ./exact
import ./lanes { each_bit }
import ./steps

// A face's height is `exact.close_volume` of its plane and the eye. One that's in neither mask has
// a height of 0, and no ray meets it. It's a triangle with no area, or a wall that's edge-on.
pub data Heights {
  values: [F64; 16],
  off_eye: u16,  // The faces whose planes miss the eye.
  // Those whose planes would pass through it but for the nudge. Floats can't divide by such a
  // height. But no ray meets the face unless the eye is on it, and then it's as near as can be.
  at_eye: u16,
}

// `vectors` gives the three vectors of a face's volume. Lanes that aren't `used` are in no mask.
pub inline fn Heights.new(
  used: u16,
  vectors: fn(Lane16) -> (Vec3<F64>, Vec3<F64>, Vec3<F64>),
) -> Heights {
  var values = [0.0; 16], errors = [0.0; 16]
  for k in 0..16 {
    (offset, u, v) = vectors(k)
    (values[k], errors[k]) = exact.estimate_volume(offset, u, v)
  }

  each_bit(used & ~masks.bitmask_x16(k => exact.is_close(values[k], errors[k])), k => {
    (offset, u, v) = vectors(k)
    values[k] = steps.volume(offset, u, v)
  })

  at_eye = used & masks.bitmask_x16(k => exact.is_a_hair(values[k]))
  Heights { values, off_eye: used & ~at_eye & masks.bitmask_x16(k => values[k] != 0.0), at_eye }
}
