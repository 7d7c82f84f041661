// How much light falls on a tile.
//
// Each light's share is rounded to a whole number before it's added, because a sum of floats would
// depend on the order of the lights.

import masks { Lane64 }
import vectors { Vec3 }
import ./exact { fused_dot }
import ./lanes { Lanes, greater, has_lane, lesser }

// The amount of light that makes a white surface white.
pub const white = 65_536.0

// More light than this makes no difference.
const most = 1 << 30

type Amount = u32 where it <= most
pub type Totals = [[Amount; 64]; 3]
pub type Channel = Int where 0 <= it < 3  // Red, green or blue.

// Written as `[[0; 64]; 3]`, this would be cleared by a call, which takes longer.
inline fn no_light() -> Totals {
  channel: [Amount; 64] = [0; 64]
  [channel, channel, channel]
}

// A light's position from the eye and its falloff, in steps of the grid, and its color in amounts.
pub data Lamp { at: Vec3<F64>, per_reach_squared: F32, color: [F32; 3], is_gloom: Bool }

pub fn Lamp.new(offset: Vec3<F64>, reach: F64, color: [F32; 3], is_gloom: Bool = false) -> Lamp {
  Lamp {
    at: offset,
    // Nothing counts as nearer than one step, so a shorter reach lights nothing.
    per_reach_squared: F32(1.0 / max(reach * reach, 1.0)),
    color: [color[0] * F32(white), color[1] * F32(white), color[2] * F32(white)],
    is_gloom,
  }
}

// A face's plane: its unit normal, on the side that the eye is on, and the eye's height over it.
pub data Facet { normal: Vec3<F64>, eye_height: F64 }

// Snapping a light and the face that it lies on can put them nearly this many steps apart.
pub const least_height = 2.0

// Returns a lamp's height over a face, or 0 if it's on or behind it. This is taken from the plane
// and not from a spot, whose rounding may be far more than the height.
pub inline fn Lamp.height_over(self, facet: Facet) -> F32 {
  height = fused_dot(facet.normal, @at) + facet.eye_height
  if height >= least_height { F32(height) } else { 0.0 }
}

// The x, y and z of the spot that each pixel of a tile shows.
pub type Spots = [Lanes; 3]

// A light, the pixels of a tile that it isn't hidden from, and its height over each pixel's face.
pub data Beam { lamp: Lamp, lit: u64, heights: Lanes }

// Returns a lamp's distance from the spot at pixel k, and how much of it has yet to fade there.
inline fn Lamp.bearing(self, spots: Spots, k: Lane64) -> (F32, F32) {
  (x, y, z) = (F32(@at.x) - spots[0][k], F32(@at.y) - spots[1][k], F32(@at.z) - spots[2][k])
  distance_squared = x * x + y * y + z * z + 1.0
  (distance_squared.sqrt(), 1.0 - distance_squared * @per_reach_squared)
}

// Returns the part of a lamp's color that falls on a spot. It fades smoothly to 0 at its reach.
// Rounding may put a spot nearer to the lamp than its face is.
inline fn strength(height: F32, distance: F32, fade: F32, is_lit: Bool) -> F32 {
  unhidden = lesser(height / distance, 1.0) * fade * fade
  if is_lit & (height > 0.0) & (fade > 0.0) { unhidden } else { 0.0 }
}

inline fn amount_of(strength: F32, color: F32) -> Amount {
  u32((strength * color).to_int_clamped(0, most))
}

inline fn Beam.amount(self, spots: Spots, channel: Channel, k: Lane64) -> Amount {
  claim if not has_lane(@lit, k) { result == 0 }

  // Nor does a light add anything past its reach, or behind the surface.
  claim if @heights[k] <= 0.0 or @lamp.bearing(spots, k).1 <= 0.0 { result == 0 }

  (distance, fade) = @lamp.bearing(spots, k)
  amount_of(strength(@heights[k], distance, fade, has_lane(@lit, k)), @lamp.color[channel])
}

inline fn Beam.add_to(self, edit totals: Totals, spots: Spots) {
  claim every channel in 0..3 {
    every k in 0..64 {
      totals[channel][k] == min((old totals)[channel][k] + @amount(spots, channel, k), most)
    }
  }

  // Each step is taken for all four rows before the next, so that none waits for a slow root.
  var distances = [[F32(0); 16]; 4], fades = [[F32(0); 16]; 4]
  for row in 0..4 {
    for k in 0..16 {
      (distances[row][k], fades[row][k]) = @lamp.bearing(spots, 16 * row + k)
    }
  }

  var strengths = [[F32(0); 16]; 4]
  for row in 0..4 {
    for k in 0..16 {
      strengths[row][k] = strength(
        @heights[16 * row + k],
        distances[row][k],
        fades[row][k],
        has_lane(@lit, 16 * row + k),
      )
    }
  }

  for row in 0..4 {
    for channel in 0..3 {
      color = @lamp.color[channel]
      for k in 0..16 {
        totals[channel][16 * row + k] =
          min(totals[channel][16 * row + k] + amount_of(strengths[row][k], color), most)
      }
    }
  }
}

// Returns the red, green and blue light on each pixel, where no gloom falls.
pub inline fn total_light(spots: Spots, beams: [Beam]) -> Totals {
  claim every channel in 0..3 {
    every k in 0..64 {
      result[channel][k] == min(beams.sum(beam => beam.amount(spots, channel, k)), most)
    }
  }

  var totals = no_light()
  for beam in beams { beam.add_to(edit totals, spots) }

  totals
}

// Glooms may take away more than the lights add. No ambient light can make up for more than this.
pub type Balance = i32 where -most <= it <= most

// Returns what a beam does to the light on a pixel.
spec fn Beam.effect(self, spots: Spots, channel: Channel, k: Lane64) -> Int {
  share = Int(@amount(spots, channel, k))
  if @lamp.is_gloom { -share } else { share }
}

inline fn Beam.add_or_take(self, edit sums: [[Int; 64]; 3], spots: Spots) {
  proved require every channel in 0..3 {
    every k in 0..64 { sums[channel][k].abs() <= 1 << 62 }
  }

  claim every channel in 0..3 {
    every k in 0..64 {
      sums[channel][k] == (old sums)[channel][k] + @effect(spots, channel, k)
    }
  }

  var shares = no_light()
  @add_to(edit shares, spots)
  for channel in 0..3 {
    for k in 0..64 {
      share = Int(shares[channel][k])
      sums[channel][k] += if @lamp.is_gloom { -share } else { share }
    }
  }
}

// Returns the lights' shares of each pixel, less the glooms'. Only the whole sum is held to `most`,
// so that a gloom cancels a light however bright the spot is.
pub inline fn net_light(spots: Spots, beams: [Beam]) -> [[Balance; 64]; 3] {
  claim every channel in 0..3 {
    every k in 0..64 {
      result[channel][k] == max(min(beams.sum(beam => beam.effect(spots, channel, k)), most), -most)
    }
  }

  if beams.size > 1 << 32 { panic("no memory holds so many beams") }
  var sums = [[0; 64]; 3]
  for n, beam in beams {
    invariant every channel in 0..3 {
      every k in 0..64 {
        sums[channel][k] == beams[..n].sum(each => each.effect(spots, channel, k))
          and sums[channel][k].abs() <= n * most
      }
    }

    beam.add_or_take(edit sums, spots)
  }

  var balances: [[Balance; 64]; 3] = [[0; 64]; 3]
  for channel in 0..3 {
    for k in 0..64 {
      balances[channel][k] = i32(sums[channel][k].clamp(-most, most))
    }
  }

  balances
}

// Wherever it's put among the others, a gloom leaves no more on a pixel than there was.
pub proof fn gloom_never_adds(
  spots: Spots,
  a: [Beam],
  gloom: Beam,
  b: [Beam],
  channel: Channel,
  k: Lane64,
) {
  require gloom.lamp.is_gloom, is_permutation(a + [gloom], b)

  claim if net_light(spots, a) returns before and net_light(spots, b) returns after {
    after[channel][k] <= before[channel][k]
  }

  // A sum is the same in any order, and the gloom's own term is never above zero.
  permutation_sum(a + [gloom], b, beam => beam.effect(spots, channel, k))
}

// Ordinary lights come to the same whichever way they're added up.
pub proof fn sums_agree_without_glooms(spots: Spots, beams: [Beam], channel: Channel, k: Lane64) {
  require every beam in beams { not beam.lamp.is_gloom }

  claim if net_light(spots, beams) returns net {
    Int(net[channel][k]) == total_light(spots, beams)[channel][k]
  }
}

// Returns all the light on a spot, with 1 for white.
pub inline fn with_ambient(total: i32, ambient: F32) -> F32 {
  F32(total).mul_add(F32(1.0 / white), ambient)
}

// The same where glooms fall, which take from the ambient light too, but never past zero.
pub inline fn light_left(balance: i32, ambient: F32) -> F32 {
  claim result >= 0.0

  greater(with_ambient(balance, ambient), 0.0)
}
