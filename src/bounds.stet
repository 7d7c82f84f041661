// Rough bounds, which rule out most pairs of a shadow and a tile before any wall is drawn.
//
// Each volume's count stands alone, so where a mesh can't shadow a tile, leaving out its walls and
// its count at the eye changes nothing. All lengths are in steps of the grid, from the eye.

import masks
import vectors { Vec3, vec3 }
import ./depth { DepthBand }
import ./lanes { Lanes, greater, lesser, tile_size }
import ./view { Ball, Rays, Rectangle, View }
import ./exact

// A box around a mesh, along three unit axes that are at right angles.
pub type Crate { axes: [Vec3<F64>; 3], middle: [F64; 3], half_size: [F64; 3] }

pub simd fn Crate.around(axes: [Vec3<F64>; 3], points: [Vec3<F64>]) -> Crate {
  require not points.is_empty()

  var lows = [[F64.infinity(); 8]; 3], highs = [[-F64.infinity(); 8]; 3], rest = [points[0]; 8]
  whole = points.size - points.size % 8
  for k, point in points[whole..] { rest[k] = point }
  for first in 0..points.size by 8 {
    group = if first < whole { points[first..][..8] } else { rest[..] }
    for i in 0..3 {
      for k in 0..8 {
        along = exact.fused_dot(axes[i], group[k])
        (lows[i][k], highs[i][k]) = (lesser(lows[i][k], along), greater(highs[i][k], along))
      }
    }
  }

  var crate = Crate { axes, middle: [0.0; 3], half_size: [0.0; 3] }
  for i in 0..3 {
    var low = lows[i][0], high = highs[i][0]
    for k in 1..8 {
      (low, high) = (lesser(low, lows[i][k]), greater(high, highs[i][k]))
    }

    crate.middle[i] = (low + high) / 2.0
    crate.half_size[i] = (high - low) / 2.0 + 1.0  // A step is more than any rounding here.
  }

  crate
}

pub inline fn Crate.center(self) -> Vec3<F64> {
  @axes[0] * @middle[0] + @axes[1] * @middle[1] + @axes[2] * @middle[2]
}

// Returns the pixels that the crate may cover.
pub fn Crate.rectangle(self, view: View) -> Rectangle { @swept(view, vec3(0.0, 0.0, 0.0), 1.0) }

// Returns the pixels that may show a spot in the crate's shadow, within a light's reach.
pub fn Crate.shadow_rectangle(self, view: View, reach: Ball) -> Rectangle {
  @swept(view, reach.center, @distance_to(reach.center) / max(reach.radius, 1.0))
}

// Returns the pixels that the crate may pass over as it's enlarged about a point, until its first
// size is `part` of its last. That may be 0, since a far corner only has to be in the right
// direction.
simd fn Crate.swept(self, view: View, from: Vec3<F64>, part: F64) -> Rectangle {
  (center, shift) = (@center(), from * (part - 1.0))
  (x, y, z) = (@axes[0] * @half_size[0], @axes[1] * @half_size[1], @axes[2] * @half_size[2])
  view.rectangle_of(k => {
    center + x * end_of(k, 1) + y * end_of(k, 2) + z * end_of(k, 4) + shift * F64(k / 8)
  })
}

inline fn end_of(corner: Int, axis_bit: Int) -> F64 {
  if corner & axis_bit == 0 { -1.0 } else { 1.0 }
}

// How far a point is past the face at one end of an axis, where `end` is 1 or -1.
fn Crate.past(self, point: Vec3<F64>, axis: Int, end: F64) -> F64 {
  end * (@axes[axis].dot(point) - @middle[axis]) - @half_size[axis]
}

pub inline fn Crate.distance_to(self, point: Vec3<F64>) -> F64 {
  var squared = 0.0
  for i in 0..3 {
    gap = greater((exact.fused_dot(@axes[i], point) - @middle[i]).abs() - @half_size[i], 0.0)
    squared += gap * gap
  }

  squared.sqrt()
}

pub inline fn Crate.meets(self, ball: Ball) -> Bool { @distance_to(ball.center) <= ball.radius }

// A plane with a unit normal. A shadow is all where normal · point <= limit.
pub data Fence { normal: Vec3<F32>, limit: F32 }

// Returns the planes around the crate's shadow. There are none if the light is inside it.
pub fn Crate.fences(self, light: Vec3<F64>) -> List<Fence> {
  var fences = List<Fence>()
  for i in 0..3 {
    for end in [-1.0, 1.0] {
      (outward, past) = (@axes[i] * end, @past(light, i, end))
      if past <= 0.0 { continue }
      fences.push(Fence { normal: outward.to_f32(), limit: F32(outward.dot(light) - past) })

      // The light is in front of this face, so its edge with any that it's behind is a silhouette.
      for j in [(i + 1) % 3, (i + 2) % 3] {
        for other_end in [-1.0, 1.0] {
          behind = -@past(light, j, other_end)
          if behind < 0.0 { continue }
          normal = (outward * behind + @axes[j] * (other_end * past)).normalize_or_zero()
          fences.push(Fence { normal: normal.to_f32(), limit: F32(normal.dot(light)) })
        }
      }
    }
  }

  fences
}

pub const run_size = 16

// For each of 16 tiles in a row, a ball around the spots that it shows.
pub type Run { x: [F32; 16], y: [F32; 16], z: [F32; 16], radius: [F32; 16], has_spots: u16 }

// A spot that's worked out in F32s can be off by a small part of its distance from the eye. This
// part is larger, even with the widest lens.
pub const margin = 1e-3

pub simd fn runs_of(band: DepthBand, rays: Rays) -> List<Run> {
  empty = Run { x: [0.0; 16], y: [0.0; 16], z: [0.0; 16], radius: [0.0; 16], has_spots: 0 }
  var runs = List.filled(band.runs.size, empty)
  half = F64(tile_size - 1) / 2.0
  half_diagonal = half * (rays.per_x + rays.per_y).length()
  for column in 0..band.runs.size * run_size {
    (least, most) =
      nearness_range(band.nearness(band.runs[column / run_size], column % run_size)) else continue
    (near, far) = (1.0 / F64(most), 1.0 / F64(least))
    ray = rays.at(F64(column * tile_size) + half, F64(band.y) + half)
    center = (ray * ((near + far) / 2.0)).to_f32()
    length = ray.length_squared().sqrt()
    radius = length * (far - near) / 2.0 + far * half_diagonal

    edit run = runs[column / run_size]
    k = column % run_size
    (run.x[k], run.y[k], run.z[k]) = (center.x, center.y, center.z)
    run.radius[k] = F32(radius + margin * far * (length + half_diagonal))
    run.has_spots |= u16(1) << k
  }

  runs
}

// Returns the least and the most nearness in a tile, apart from the background's.
inline fn nearness_range(nearness: Lanes) -> (F32, F32)? {
  var least = [F32.infinity(); 8], most = [F32(0); 8]
  for row in 0..8 {
    for k in 0..8 {
      value = nearness[row * 8 + k]
      least[k] = lesser(least[k], if value > 0.0 { value } else { F32.infinity() })
      most[k] = if most[k] > value { most[k] } else { value }
    }
  }

  var low = least[0], high = most[0]
  for k in 1..8 {
    (low, high) = (lesser(low, least[k]), if high > most[k] { high } else { most[k] })
  }

  if high > 0.0 { (low, high) } else { none }
}

// Returns the tiles that may show a spot inside a ball.
pub inline fn Run.meeting(self, ball: Ball) -> u16 {
  (center, radius) = (ball.center.to_f32(), F32(ball.radius))
  @has_spots & masks.bitmask_x16(k => {
    (x, y, z) = (@x[k] - center.x, @y[k] - center.y, @z[k] - center.z)
    x * x + y * y + z * z <= (@radius[k] + radius) * (@radius[k] + radius)
  })
}

// Returns those of the tiles in `among` that may show a spot inside all the fences.
pub inline fn Run.inside(self, fences: [Fence], among: u16) -> u16 {
  var inside = among
  for fence in fences {
    if inside == 0 { break }
    normal = fence.normal
    inside &= masks.bitmask_x16(k => {
      normal.x * @x[k] + normal.y * @y[k] + normal.z * @z[k] - @radius[k] <= fence.limit
    })
  }

  inside
}
