// Finds which pixels some faces cover, 16 faces at a time.
//
// A face is tested against the pixels' rays and is never projected, so nothing has to be clipped,
// even if it passes behind the eye or goes on forever. F32s decide each pixel that they safely can,
// and the few that are within rounding of an edge are left for exact geometry.

import masks { Lane16 }
import vectors { Vec3, vec3 }
import ./exact { close_cross, fused_dot }
import ./heights { Heights }
import ./lanes { Lanes, Row, greater, half_tile, lane_x, lane_y, lesser, row_by, tile_size }
import ./ray { Rays }
import ./rectangle { Rectangle }

// For each of 16 faces, a value that changes evenly across the screen.
pub data Ramps { at_origin: Row = [0.0; 16], per_x: Row = [0.0; 16], per_y: Row = [0.0; 16] }

// `x` and `y` are in pixels from the origin, here and below.
pub inline fn Ramps.at(self, face: Lane16, x: F32, y: F32) -> F32 {
  @per_x[face].mul_add(x, @per_y[face].mul_add(y, @at_origin[face]))
}

// Returns a face's largest value between two places on a line.
pub inline fn Ramps.most(self, face: Lane16, left: F32, right: F32, y: F32) -> F32 {
  @at(face, if @per_x[face] > 0.0 { right } else { left }, y)
}

// Returns a face's value at each pixel of the tile whose middle is at `x` and `y`.
pub inline fn Ramps.lanes(self, face: Lane16, x: F32, y: F32) -> Lanes {
  (at_origin, per_x, per_y) = (@at_origin[face], @per_x[face], @per_y[face])
  across = row_by(k => per_x.mul_add(x + (lane_x[k] - half_tile), at_origin))
  var values = [F32(0); 64]
  for row in 0..4 {
    for k in 0..16 {
      values[16 * row + k] = per_y.mul_add(y + (lane_y[16 * row + k] - half_tile), across[k])
    }
  }

  values
}

// The tile whose middle some ramps are measured from. It's close to their faces, to keep the
// rounding small.
pub data Origin { column: i16, line: i16 }

pub inline fn Origin.x_of(self, column: Int) -> F32 {
  proved require 0 <= column <= 65_535

  F32((column - Int(@column)) * tile_size)
}

pub inline fn Origin.y_of(self, top: u16) -> F32 { F32(Int(top) - Int(@line) * tile_size) }

// The rays from an origin, which are only used up to `x` and `y` pixels from it.
pub data Window { origin: Origin, rays: Rays, x: F32, y: F32 }

pub inline fn Window.around(bounds: Rectangle, rays: Rays) -> Window {
  proved require max(bounds.left.abs(), bounds.right.abs()) <= 100_000
  proved require max(bounds.top.abs(), bounds.bottom.abs()) <= 100_000

  origin = Origin {
    column: i16((bounds.left + bounds.right) / (2 * tile_size)),
    line: i16((bounds.top + bounds.bottom) / (2 * tile_size)),
  }

  (x, y) = (F64(Int(origin.column) * tile_size), F64(Int(origin.line) * tile_size))
  Window {
    origin,
    rays: Rays { ..rays, first: rays.at(x + half_tile, y + half_tile) },
    x: F32((bounds.right - bounds.left) / 2 + 2 * tile_size),
    y: F32((bounds.bottom - bounds.top) / 2 + 2 * tile_size),
  }
}

// Returns the most that F32s can put a ramp out by, in the window. It allows for 16 roundings, and
// the longest use of a ramp has 10.
pub inline fn Window.rounding(self, ramps: Ramps, face: Lane16) -> F32 {
  across = ramps.per_x[face].abs().mul_add(@x, ramps.at_origin[face].abs())
  ramps.per_y[face].abs().mul_add(@y, across) * (1.0 / 1_048_576.0)
}

// Returns the volume between each pixel's ray and each face's two vectors, and the most that it's
// out by.
pub inline fn Window.volumes(self, span: fn(Lane16) -> (Vec3<F64>, Vec3<F64>)) -> (Ramps, Row) {
  var ramps = Ramps {}, errors = [F32(0); 16]
  for k in 0..16 {
    (through, along) = span(k)
    normal = through.cross(along)
    ramps.at_origin[k] = F32(fused_dot(normal, @rays.first))
    ramps.per_x[k] = F32(fused_dot(normal, @rays.per_x))
    ramps.per_y[k] = F32(fused_dot(normal, @rays.per_y))
    errors[k] = F32(ray_error(through, along))
  }

  (ramps, row_by(k => errors[k] + @rounding(ramps, k) + 1e-30))
}

// Returns the most that F64s can put out the volume between two vectors and a ray. The sizes of a
// ray's three terms add up to less than 8.
pub inline fn ray_error(through: Vec3<F64>, along: Vec3<F64>) -> F64 {
  8.0 * exact.rounding * exact.size(through) * exact.size(along)
}

// The three edges of each of 16 faces. A ramp is positive inside its edge. If it's over 1 at the
// middle of a tile, all of the tile is inside, and if it's under -1, none is. At any one place,
// it's sure if it's that far from 0 once it's multiplied by the face's `sharpness`.
pub data Edges { origin: Origin, ramps: [Ramps; 3], sharpness: Row }

// `span` gives the two vectors of an edge of a face. A ray is inside if its volume with them has
// the face's sign.
pub inline fn Edges.new(
  window: Window,
  heights: Heights,
  signs: Row,
  span: fn(Int, Lane16) -> (Vec3<F64>, Vec3<F64>),
) -> Edges {
  if heights.at_eye == 0 {
    edges_along(window, signs, span)
  } else {
    edges_at_eye(window, signs, span)
  }
}

inline fn edges_along(
  window: Window,
  signs: Row,
  span: fn(Int, Lane16) -> (Vec3<F64>, Vec3<F64>),
) -> Edges {
  var blur = [F32(0); 16]
  ramps = [
    scaled(window.volumes(k => span(0, k)), signs, edit blur),
    scaled(window.volumes(k => span(1, k)), signs, edit blur),
    scaled(window.volumes(k => span(2, k)), signs, edit blur),
  ]

  Edges { origin: window.origin, ramps, sharpness: row_by(k => 1.0 / blur[k]) }
}

// The same, for faces whose planes may pass through the eye. So may an edge's line, and then its
// volume with every ray is 0 but for the nudge. The nudge's own direction stands in for the offset
// to such an edge, so that floats can still tell its sides apart.
simd fn edges_at_eye(
  window: Window,
  signs: Row,
  span: fn(Int, Lane16) -> (Vec3<F64>, Vec3<F64>),
) -> Edges {
  edges_along(window, signs, (edge, k) => {
    (through, along) = span(edge, k)
    nudge = if along.x == 0.0 and along.z == 0.0 {
      vec3(-1.0, 0.0, 0.0)
    } else {
      vec3(0.0, -1.0, 0.0)
    }

    (if close_cross(through, along) == vec3(0.0, 0.0, 0.0) { nudge } else { through }, along)
  })
}

// An edge that's level is given this slope, which is far less than its error, so that a line of
// tiles always crosses it somewhere.
const least_slope: F32 = 1e-20

inline fn scaled(volumes: (Ramps, Row), signs: Row, edit blur: Row) -> Ramps {
  (ramps, errors) = volumes
  var edge = Ramps {}
  for k in 0..16 {
    size = 1.0 / (ramps.per_x[k].abs() + ramps.per_y[k].abs()).mul_add(half_tile, errors[k])
    scale = size * signs[k]
    per_x = ramps.per_x[k] * scale
    edge.at_origin[k] = ramps.at_origin[k] * scale
    edge.per_x[k] = if per_x.abs() < least_slope { least_slope } else { per_x }
    edge.per_y[k] = ramps.per_y[k] * scale
    blur[k] = greater(blur[k], errors[k] * size)
  }

  edge
}

// Returns how far each pixel of a tile is inside a face. Over 1 is surely inside, and under -1 is
// surely outside.
pub inline fn Edges.insides(self, face: Lane16, x: F32, y: F32) -> Lanes {
  (a, b) = (@ramps[0].lanes(face, x, y), @ramps[1].lanes(face, x, y))
  (c, sharpness) = (@ramps[2].lanes(face, x, y), @sharpness[face])
  var insides = [F32(0); 64]
  for k in 0..64 { insides[k] = lesser(lesser(a[k], b[k]), c[k]) * sharpness }
  insides
}

// For each face, the `first` and `last` tiles in a line that it may touch, counted from the
// origin's column. It covers all of those from `first_whole` to `last_whole`.
pub data Reaches { first: Row, last: Row, first_whole: Row, last_whole: Row }

// Only the tiles from `first` to `last` are of interest.
pub inline fn Edges.reaches(self, y: F32, first: Row, last: Row) -> Reaches {
  var low = first, high = last
  var whole_low = row_by(k => first[k] - 1.0), whole_high = row_by(k => last[k] + 1.0)
  for edge in 0..3 {
    ramps = @ramps[edge]
    for k in 0..16 {
      value = ramps.per_y[k].mul_add(y, ramps.at_origin[k])
      tiles = (1.0 / F32(tile_size)) / ramps.per_x[k]
      (outer, inner) = ((-1.0 - value) * tiles, (1.0 - value) * tiles)
      low[k] = if tiles > 0.0 { greater(low[k], outer) } else { low[k] }
      high[k] = if tiles > 0.0 { high[k] } else { lesser(high[k], outer) }
      whole_low[k] = if tiles > 0.0 { greater(whole_low[k], inner) } else { whole_low[k] }
      whole_high[k] = if tiles > 0.0 { whole_high[k] } else { lesser(whole_high[k], inner) }
    }
  }

  Reaches {
    first: row_by(k => low[k].ceil()),
    last: row_by(k => high[k].floor()),
    first_whole: row_by(k => whole_low[k].floor() + 1.0),
    last_whole: row_by(k => whole_high[k].ceil() - 1.0),
  }
}
