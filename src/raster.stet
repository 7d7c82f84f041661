// Finds which pixels a face covers, and how near it is at each, a tile of 8 by 8 at a time.
//
// A face is tested against the pixels' rays and is never projected, so nothing has to be clipped,
// even if it passes behind the eye or goes on forever. F32s decide each pixel that they safely can,
// and the few that are within rounding of an edge go to exact geometry.

import masks
import ./exact { Point, Vector }
import ./lanes { Lanes, lane_x, lane_y, lesser, tile_size }
import ./view { Rays, View, ray_length }

// A tile's top left pixel.
pub data Tile { x: Int, y: Int }

// Two vectors that span a plane. The first leads to a mesh's point, if the plane is an edge's.
data Span { through: Vector, along: Vector }

// A value that changes evenly across the screen, and is off by at most `error`.
data Ramp { at_origin: F64, per_x: F64, per_y: F64, error: F64 }

// Returns the volume between a span and each pixel's ray.
inline fn Span.ramp(self, rays: Rays) -> Ramp {
  (through, along) = (@through.floats(), @along.floats())
  normal = through.cross(along)
  Ramp {
    at_origin: normal.dot(rays.first),
    per_x: normal.dot(rays.per_x),
    per_y: normal.dot(rays.per_y),
    // The sizes of a ray's three terms add up to less than 8.
    error: 8.0 * exact.rounding * exact.size(through) * exact.size(along),
  }
}

inline fn Ramp.times(self, factor: F64) -> Ramp {
  Ramp {
    at_origin: @at_origin * factor,
    per_x: @per_x * factor,
    per_y: @per_y * factor,
    error: @error * factor.abs(),
  }
}

inline fn Ramp.at(self, tile: Tile) -> F64 {
  @at_origin + @per_x * F64(tile.x) + @per_y * F64(tile.y)
}

// The most that it changes within a tile.
inline fn Ramp.spread(self) -> F64 { F64(tile_size) * (@per_x.abs() + @per_y.abs()) }

// Its value at pixel k of a tile is off by at most this, times the largest value in the tile.
const lane_rounding = 1.0 / 4_194_304.0

inline fn Ramp.lanes(self, tile: Tile) -> Lanes {
  (start, per_x, per_y) = (F32(@at(tile)), F32(@per_x), F32(@per_y))
  var values = [F32(0); 64]
  for k in 0..64 { values[k] = start + (per_x * lane_x[k] + per_y * lane_y[k]) }
  values
}

inline fn Ramp.lane_error(self, tile: Tile) -> F64 {
  @error + lane_rounding * (@at(tile).abs() + @spread())
}

// Returns an edge's ramp, scaled so that a lane over 1 is surely inside it, and one under -1 is
// surely outside. That only depends on the error in tiles that the edge is close to.
inline fn Span.edge_ramp(self, rays: Rays) -> Ramp {
  ramp = @ramp(rays)
  ramp.times(1.0 / (ramp.error + 4.0 * lane_rounding * ramp.spread() + 1e-30))
}

// A flat shape with three edges, as the eye sees it.
pub type Face {
  // A ray is inside an edge if their volume is positive.
  edges: [Span; 3],
  edge_ramps: [Ramp; 3],
  // Its nearness is the volume of `plane` and a ray, divided by `height`.
  plane: Span,
  height: F64,
  nearness: Ramp,
}

// Returns none for a triangle that has no area.
pub inline fn Face.triangle(view: View, a: Point, b: Point, c: Point) -> Face? {
  plane = Span { through: b.minus(a), along: c.minus(a) }
  height = exact.close_volume(a.minus(view.eye), plane.through, plane.along)
  if height == 0.0 { return none }
  edges = [
    Span { through: a.minus(view.eye), along: b.minus(a) },
    Span { through: b.minus(view.eye), along: c.minus(b) },
    Span { through: c.minus(view.eye), along: a.minus(c) },
  ]

  Face.new(view, edges, height < 0.0, plane, height)
}

// Returns what an edge sweeps out as it's stretched away from a light forever, or none if that's
// edge-on. On the screen, it's part of the triangle whose third corner is opposite the light. The
// rest of that triangle is past the horizon, where the nearness is negative.
pub fn Face.wall(view: View, a: Point, b: Point, light: Point) -> Face? {
  to_light = light.minus(view.eye)
  plane = Span { through: a.minus(light), along: b.minus(a) }
  height = exact.close_volume(plane.through, plane.along, to_light)
  if height == 0.0 { return none }
  edges = [
    Span { through: a.minus(view.eye), along: b.minus(a) },
    Span { through: b.minus(view.eye), along: to_light.reversed() },
    Span { through: a.minus(view.eye), along: to_light },
  ]

  Face.new(view, edges, height > 0.0, plane, height)
}

inline fn Face.new(
  view: View,
  spans: [Span; 3],
  is_reversed: Bool,
  plane: Span,
  height: F64,
) -> Face {
  rays = view.rays()
  var edges = spans
  if is_reversed {
    for k in 0..3 { edges[k].along = edges[k].along.reversed() }
  }

  // Any height but the nudge's is at least 1. A plane that close is nearer than an F32 can say, so
  // its ramp has it a little farther off, and is unsure wherever the nudge may matter to the ray
  // too.
  is_at_eye = height.abs() < 0.5
  var nearness =
    plane.ramp(rays).times(1.0 / if is_at_eye { (1e-9).copysign(height) } else { height })
  if is_at_eye { nearness.error += 1.0 }
  Face {
    edges,
    edge_ramps: [edges[0].edge_ramp(rays), edges[1].edge_ramp(rays), edges[2].edge_ramp(rays)],
    plane,
    height,
    nearness,
  }
}

// Whether the eye is on the side from which the face's corners run clockwise. A wall's are the
// light, a and b.
pub fn Face.is_eye_behind(self) -> Bool { @height > 0.0 }

// Whether only the nudge keeps the eye off the face's plane.
fn Face.is_at_eye(self) -> Bool { @height.abs() < 0.5 }

// Returns the first and last-plus-one columns of tiles that the face may cover, in the row of tiles
// that starts at pixel row `y`. Only the pixels from `from_x` up to `to_x` are of interest.
pub inline fn Face.tile_columns(self, from_x: Int, to_x: Int, y: Int) -> (Int, Int) {
  var left = from_x, right = to_x
  if left / tile_size < (right - 1) / tile_size {
    for ramp in @edge_ramps {
      best_y = F64(if ramp.per_y > 0.0 { y + tile_size - 1 } else { y })
      room = ramp.at_origin + ramp.per_y * best_y + 2.0
      if ramp.per_x > 0.0 {
        left = max(left, (-room / ramp.per_x).to_int_clamped(0, 65_535))
      } else if ramp.per_x < 0.0 {
        right = min(right, (1.0 - room / ramp.per_x).to_int_clamped(0, 65_535))
      } else if room < 0.0 {
        right = 0
      }
    }
  }

  if left < right { (left / tile_size, (right + tile_size - 1) / tile_size) } else { (0, 0) }
}

// Whether the face covers a pixel. This is what `covered` has to agree with.
pub fn Face.covers(self, view: View, x: Int, y: Int) -> Bool {
  ray = view.exact_ray(x, y)
  @edges.all(edge => exact.orientation(edge.through, edge.along, ray) > 0)
}

// Returns the nearness of the face's plane at a pixel, to the last few bits.
pub fn Face.nearness_at(self, view: View, x: Int, y: Int) -> F64 {
  volume = exact.volume(@plane.through, @plane.along, view.exact_ray(x, y))
  min(volume / (@height * ray_length), nearest)
}

// Anything nearer is as good as at the eye. This leaves some room below the largest F32.
const nearest = 1e35

// Returns those of a tile's pixels in the mask `among` that the face covers.
inline fn Face.covered(self, view: View, tile: Tile, among: u64) -> u64 {
  if @edge_ramps.all(ramp => ramp.at(tile) - ramp.spread() > 1.0) { return among }
  (a, b, c) = (@edge_ramps[0].lanes(tile), @edge_ramps[1].lanes(tile), @edge_ramps[2].lanes(tile))
  var least = [F32(0); 64]
  for k in 0..64 { least[k] = lesser(lesser(a[k], b[k]), c[k]) }
  maybe = among & masks.bitmask_x64(k => least[k] >= -1.0)
  if maybe == 0 { return 0 }
  sure = among & masks.bitmask_x64(k => least[k] > 1.0)
  if sure == maybe { return sure }
  sure | keep_pixels(tile, maybe & ~sure, (_, x, y) => @covers(view, x, y))
}

// Returns the pixels of a mask that pass a test, which gets each one's lane, x and y.
inline fn keep_pixels(tile: Tile, mask: u64, test: fn(Int, Int, Int) -> Bool) -> u64 {
  var kept: u64 = 0, left = mask
  while left != 0 {
    k = masks.first_set_bit(left)
    if test(k, tile.x + k % tile_size, tile.y + k / tile_size) { kept |= u64(1) << k }
    left = masks.clear_first_set_bit(left)
  }

  kept
}

// A nearness in a depth buffer is off by at most this part of itself.
pub const depth_tolerance = 1.0 / 262_144.0

// One nearness has to be this many times another to be surely nearer.
pub const clearance = 1.0 + 4.0 * depth_tolerance

// Returns the least nearness that's within `depth_tolerance`, if it's stepped in F32s across a tile
// where none is larger than `largest`.
pub fn Face.least_trusted(self, largest: F64) -> F64 {
  if @is_at_eye() { return F64.infinity() }
  (@nearness.error + lane_rounding * largest) * (1.0 / depth_tolerance)
}

// Returns the pixels of a tile where the face is in front of the surface in a depth buffer. It has
// to be clear of it, so that a surface is never shadowed by a wall that only starts at its edge.
pub inline fn Face.in_front_of(self, view: View, tile: Tile, depths: Lanes) -> u64 {
  var gaps = @nearness.lanes(tile)
  for k in 0..64 { gaps[k] -= depths[k] * F32(clearance) }
  error = F32(@nearness.lane_error(tile))
  maybe = masks.bitmask_x64(k => gaps[k] >= -error)
  if maybe == 0 { return 0 }
  covered = @covered(view, tile, maybe)
  sure = covered & masks.bitmask_x64(k => gaps[k] > error)
  if sure == covered { return sure }
  sure | keep_pixels(
    tile,
    covered & ~sure,
    (k, x, y) => @nearness_at(view, x, y) > F64(depths[k] * F32(clearance)),
  )
}
