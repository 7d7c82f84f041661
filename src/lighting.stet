// How much light falls on a tile.
//
// Each light's share is rounded to a whole number before it's added, because a sum of floats would
// depend on the order of the lights.

import masks { Lane64 }
import vectors { Vec3 }
import ./lanes { Lanes, has_lane }

// The amount of light that makes a white surface white.
pub const white = 65_536.0

// More light than this makes no difference.
const most = 1 << 30

type Amount = u32 where it <= most
type Part = Int where 0 <= it < 3

// A light's position from the eye and its falloff, in steps of the grid, and its color in amounts.
pub data Lamp { x: F32, y: F32, z: F32, per_reach_squared: F32, color: [F32; 3] }

pub fn Lamp.new(offset: Vec3<F64>, reach: F64, color: [F32; 3]) -> Lamp {
  Lamp {
    x: F32(offset.x),
    y: F32(offset.y),
    z: F32(offset.z),
    // Nothing counts as nearer than one step, so a shorter reach lights nothing.
    per_reach_squared: F32(1.0 / max(reach * reach, 1.0)),
    color: [color[0] * F32(white), color[1] * F32(white), color[2] * F32(white)],
  }
}

// The x, y and z of the spot that each pixel of a tile shows, and of the unit normal there.
pub data Patch { spots: [Lanes; 3], normals: [Lanes; 3] }

// A light, and the pixels of a tile that it isn't hidden from.
pub data Beam { lamp: Lamp, lit: u64 }

// Returns the part of a lamp's color that falls on pixel k. It fades smoothly to 0 at its reach.
inline fn Lamp.strength(self, patch: Patch, k: Lane64) -> F32 {
  (x, y, z) = (@x - patch.spots[0][k], @y - patch.spots[1][k], @z - patch.spots[2][k])
  distance_squared = x * x + y * y + z * z + 1.0
  height = x * patch.normals[0][k] + y * patch.normals[1][k] + z * patch.normals[2][k]
  fade = 1.0 - distance_squared * @per_reach_squared
  strength = height / distance_squared.sqrt() * fade * fade
  if (height > 0.0) & (fade > 0.0) { strength } else { 0.0 }
}

inline fn Beam.amount(self, patch: Patch, part: Part, k: Lane64) -> Amount {
  claim if not has_lane(@lit, k) { result == 0 }

  amount = u32((@lamp.strength(patch, k) * @lamp.color[part]).to_int_clamped(0, most))
  if has_lane(@lit, k) { amount } else { 0 }
}

inline fn Beam.add_to(self, edit totals: [[Amount; 64]; 3], patch: Patch) {
  claim every part in 0..3 {
    every k in 0..64 {
      totals[part][k] == min((old totals)[part][k] + @amount(patch, part, k), most)
    }
  }

  for k in 0..64 {
    invariant every part in 0..3 {
      every lane in 0..64 {
        totals[part][lane]
          == if lane < k {
            min((old totals)[part][lane] + @amount(patch, part, lane), most)
          } else {
            (old totals)[part][lane]
          }
      }
    }

    totals[0][k] = min(totals[0][k] + @amount(patch, 0, k), most)
    totals[1][k] = min(totals[1][k] + @amount(patch, 1, k), most)
    totals[2][k] = min(totals[2][k] + @amount(patch, 2, k), most)
  }
}

// Returns the red, green and blue light on each pixel.
pub inline fn total_light(patch: Patch, beams: [Beam]) -> [[Amount; 64]; 3] {
  claim every part in 0..3 {
    every k in 0..64 {
      result[part][k] == min(beams.sum(beam => beam.amount(patch, part, k)), most)
    }
  }

  var totals: [[Amount; 64]; 3] = [[0; 64]; 3]
  for beam in beams { beam.add_to(edit totals, patch) }

  totals
}

pub proof fn order_makes_no_difference(patch: Patch, a: [Beam], b: [Beam], part: Part, k: Lane64) {
  require is_permutation(a, b)

  claim total_light(patch, a)[part][k] == total_light(patch, b)[part][k]

  // Each total is a capped sum, and a sum is the same in any order.
  permutation_sum(a, b, beam => beam.amount(patch, part, k))
}
