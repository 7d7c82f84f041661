// A shortcut for shading tiles that show one surface, with no edge of a shadow across them.
//
// There a pixel's level is a smooth function of its place, which a quadratic about the tile's
// middle follows closely. Each quadratic comes with a bound on how far it can be from what full
// shading gives, rounding and all. So it settles every pixel but the few within that bound of the
// next level, and those are left to be shaded in full.

import masks { Lane16 }
import vectors { Vec3 }
import ./depth { Run, run_width }
import ./lanes { Row, greater, half_tile, has_bit, lane_number, lane_x, lane_y, row_by, tile_size }
import ./lighting { Channel, Lamp, white }
import ./ray { Rays }
import ./scene { Paint }

// For each tile of a run, the terms of a quadratic in x and y, which are in pixels from its middle.
// It's within `error` of what it stands for, all over the tile.
pub data Curve {
  value: Row = [0.0; 16],
  x: Row = [0.0; 16],
  y: Row = [0.0; 16],
  xx: Row = [0.0; 16],
  xy: Row = [0.0; 16],
  yy: Row = [0.0; 16],
  error: Row = [0.0; 16],
}

// These return the most that some terms add up to within a tile.
inline fn most_linear(x: F32, y: F32) -> F32 { half_tile * (x.abs() + y.abs()) }

inline fn most_square(xx: F32, xy: F32, yy: F32) -> F32 {
  (half_tile * half_tile) * (xx.abs() + xy.abs() + yy.abs())
}

data Vectors { x: Row, y: Row, z: Row }

inline fn Vectors.at(self, k: Lane16) -> Vec3<F32> { Vec3 { x: @x[k], y: @y[k], z: @z[k] } }

inline fn vectors_by(value: fn(Lane16) -> Vec3<F32>) -> Vectors {
  Vectors { x: row_by(k => value(k).x), y: row_by(k => value(k).y), z: row_by(k => value(k).z) }
}

// The piece of a surface that each tile shows. The spot at x and y is
// `middle` + (x `across` + y `down`) / (1 + x `tilt_x` + y `tilt_y`).
pub type Ground {
  middle: Vectors,
  across: Vectors,
  down: Vectors,
  tilt_x: Row,
  tilt_y: Row,
  jitter: Row,  // The most that rounding moves a spot, here and in full shading together.
}

// This allows for 20 roundings. A spot takes about 7 in full shading, and 8 here.
const rounding: F32 = 1.2e-6

// The run's first pixel is at `x` and `y`.
pub inline fn Ground.new(run: Run, rays: Rays, x: Int, y: Int) -> Ground {
  first = rays.at(F64(x) + half_tile, F64(y) + half_tile).to_f32()
  (per_x, per_y) = (rays.per_x.to_f32(), rays.per_y.to_f32())
  longest =
    first.length_squared().sqrt() + F32(run_width + tile_size) * per_x.length_squared().sqrt()
  distance = row_by(k => 1.0 / run.slope(k).at(half_tile, half_tile))
  middle = vectors_by(k => (first + per_x * (F32(tile_size) * lane_number[k])) * distance[k])
  (tilt_x, tilt_y) =
    (row_by(k => run.per_x[k] * distance[k]), row_by(k => run.per_y[k] * distance[k]))
  Ground {
    middle,
    across: vectors_by(k => per_x * distance[k] - middle.at(k) * tilt_x[k]),
    down: vectors_by(k => per_y * distance[k] - middle.at(k) * tilt_y[k]),
    tilt_x,
    tilt_y,
    jitter: row_by(k => rounding * longest * distance[k]),
  }
}

// Returns the strength of a lamp that's `height` over the ground, and the tiles where its error
// holds.
//
// If the squared distance is (1 + d) times the middle's, the strength is a series in d, and d is a
// series in x and y. Both are cut off after their squares.
pub inline fn Ground.strength(self, lamp: Lamp, height: F32) -> (Curve, u16) {
  var curve = Curve {}, strain = [F32(0); 16]
  for k in 0..16 {
    (across, down, tilt_x, tilt_y) = (@across.at(k), @down.at(k), @tilt_x[k], @tilt_y[k])
    away = @middle.at(k) - lamp.at.to_f32()
    squared = away.length_squared() + 1.0
    per_squared = 1.0 / squared
    per_distance = per_squared.sqrt()
    (x, y) = (2.0 * per_squared * away.dot(across), 2.0 * per_squared * away.dot(down))
    (xx, yy) = (across.length_squared() * per_squared, down.length_squared() * per_squared)
    xy = 2.0 * across.dot(down) * per_squared

    (slant, t) = (height * per_distance, squared * lamp.per_reach_squared)
    first = slant * ((1.5 * t - 1.0) * t - 0.5)
    second = slant * ((0.375 * t + 0.25) * t + 0.375)
    third = slant * ((0.0625 * t + 0.125) * t + 0.3125)
    curve.value[k] = slant * (1.0 - t) * (1.0 - t)
    (curve.x[k], curve.y[k]) = (first * x, first * y)
    curve.xx[k] = first * (xx - x * tilt_x) + second * x * x
    curve.xy[k] = first * (xy - x * tilt_y - y * tilt_x) + 2.0 * second * x * y
    curve.yy[k] = first * (yy - y * tilt_y) + second * y * y

    // These bound the parts of d: what was cut off, all that isn't linear, and the whole.
    (tilt, linear, square) =
      (most_linear(tilt_x, tilt_y), most_linear(x, y), most_square(xx, xy, yy))
    cut_off = 1.25 * tilt * (linear * tilt + 2.0 * square)
    bent = square + linear * tilt + cut_off
    whole = linear + bent
    past_reach = greater(t * (1.0 + whole) - 1.0, 0.0)

    // Full shading holds the slant to 1, and within the tile it grows by less than this.
    past_upright = greater(slant * (1.0 + 0.6 * whole) - 1.0, 0.0)
    curve.error[k] = first.abs() * cut_off
      + second * (linear + whole) * bent
      + third * whole * whole * whole * (1.0 + 5.0 * whole)
      + 1.1 * slant * past_reach * past_reach
      + (3.0 * (@jitter[k] * per_distance + rounding) + past_upright) * greater(t * t, 1.0)
    strain[k] = greater(tilt, whole)
  }

  (curve, masks.bitmask_x16(k => strain[k] <= 0.125))
}

// Adds a lamp's share to the light on the tiles that are `lit`. Full shading rounds each share down
// to a whole amount.
pub inline fn Curve.add(edit self, strength: Curve, amount: F32, lit: u16) {
  (color, half_step) =
    (amount * F32(1.0 / white), if amount > 0.0 { F32(0.5 / white) } else { 0.0 })
  for k in 0..16 {
    is_lit = has_bit(lit, k)
    value = @value[k] + strength.value[k].mul_add(color, -half_step)
    error = strength.error[k].mul_add(color, value.abs().mul_add(F32.epsilon(), half_step))
    @value[k] = if is_lit { value } else { @value[k] }
    @x[k] = if is_lit { strength.x[k].mul_add(color, @x[k]) } else { @x[k] }
    @y[k] = if is_lit { strength.y[k].mul_add(color, @y[k]) } else { @y[k] }
    @xx[k] = if is_lit { strength.xx[k].mul_add(color, @xx[k]) } else { @xx[k] }
    @xy[k] = if is_lit { strength.xy[k].mul_add(color, @xy[k]) } else { @xy[k] }
    @yy[k] = if is_lit { strength.yy[k].mul_add(color, @yy[k]) } else { @yy[k] }
    @error[k] = if is_lit { @error[k] + error } else { @error[k] }
  }
}

// A curve of levels is in these parts of a level.
const parts_per_level = 65_536

// With a larger error than this, so many pixels would be left over that there'd be no gain.
const most_error: F32 = 0.06 * F32(parts_per_level)

// A surface that sends less is taken to send this much, so all of its tiny level may be error.
const least_sent: F32 = 1e-12

// Turns the light on a surface into its level, plus a half for rounding. Returns the tiles where
// it's worth using. If the surface sends (1 + u) times as much as at the middle, the root is a
// series in u.
pub inline fn Curve.reflect(edit self, ambient: F32, paint: Paint, channel: Channel) -> u16 {
  (color, glow) = (paint.color[channel], paint.glow[channel])
  var strain = [F32(0); 16]
  is_far_from_cap = masks.bitmask_x16(k => {
    @value[k] + most_linear(@x[k], @y[k]) + most_square(@xx[k], @xy[k], @yy[k]) + @error[k]
      < 16_000.0
  })

  for k in 0..16 {
    sent = greater(color * (@value[k] + ambient) + glow, least_sent)
    (level, scale) = (sent.sqrt() * F32(255 * parts_per_level), color / sent)
    linear = most_linear(@x[k], @y[k]) * scale
    bent = (most_square(@xx[k], @xy[k], @yy[k]) + @error[k]) * scale
    whole = linear + bent
    cut_off =
      0.5 * @error[k] * scale + 0.125 * (linear + whole) * bent + 0.13 * whole * whole * whole

    (x, y, half) = (@x[k] * scale, @y[k] * scale, 0.5 * level)
    @value[k] = level + F32(parts_per_level / 2)
    (@x[k], @y[k]) = (half * x, half * y)
    @xx[k] = half * (@xx[k] * scale - 0.25 * x * x)
    @xy[k] = half * (@xy[k] * scale - 0.5 * x * y)
    @yy[k] = half * (@yy[k] * scale - 0.25 * y * y)
    @error[k] = level * (if sent > least_sent { cut_off + rounding } else { 2.0 }) + 2.0
    strain[k] = whole
  }

  is_far_from_cap & masks.bitmask_x16(k => (strain[k] <= 0.25) & (@error[k] <= most_error))
}

// Returns a tile's pixels from its curves of levels, and the pixels that they leave unsettled.
pub inline fn pixels_of(curves: [Curve; 3], tile: Lane16) -> ([[u32; 16]; 4], u64) {
  error = greater(greater(curves[0].error[tile], curves[1].error[tile]), curves[2].error[tile])
  (red, green) = (curves[0].highest(tile, error), curves[1].highest(tile, error))
  blue = curves[2].highest(tile, error)
  margin = u32((2.0 * error).to_int_clamped(0, parts_per_level))
  var colors = [[u32(0); 16]; 4], unsettled: u64 = 0
  for row in 0..4 {
    (r, g, b) = (red[row], green[row], blue[row])
    for k in 0..16 {
      colors[row][k] = (r[k] & 0xff_0000) | ((g[k] >> 8) & 0xff00) | (b[k] >> 16)
    }

    close = masks.bitmask_x16(k => min(min(r[k] & 0xffff, g[k] & 0xffff), b[k] & 0xffff) <= margin)
    unsettled |= u64(close) << (16 * row)
  }

  (colors, unsettled)
}

// Returns the most that each pixel's level can be.
inline fn Curve.highest(self, tile: Lane16, error: F32) -> [[u32; 16]; 4] {
  xs = row_by(k => lane_x[k] - half_tile)
  base = row_by(k => @xx[tile].mul_add(xs[k], @x[tile]).mul_add(xs[k], @value[tile] + error))
  slope = row_by(k => @xy[tile].mul_add(xs[k], @y[tile]))
  var levels = [[u32(0); 16]; 4]
  for row in 0..4 {
    for k in 0..16 {
      y = lane_y[16 * row + k] - half_tile
      level = @yy[tile].mul_add(y, slope[k]).mul_add(y, base[k])
      levels[row][k] = u32(level.to_int_clamped(0, 256 * parts_per_level - 1))
    }
  }

  levels
}
