// Gets triangles ready to be drawn, 16 at a time.

import masks { Lane16 }
import vectors { Vec3, vec3 }
import ./edges { Edges, Window, ray_error }
import ./exact { close_cross }
import ./footprint { Footprint }
import ./heights { Heights }
import ./lanes { Row, each_bit, first_bits, has_bit, lesser, row_by, tile_size }
import ./lighting { Facet }
import ./mesh { are_sound, has_corners_below }
import ./raster
import ./rectangle { Rectangle }
import ./view { View }

// The corners of 16 triangles, as offsets from the eye.
pub data Corners { a: [Vec3<F64>; 16], b: [Vec3<F64>; 16], c: [Vec3<F64>; 16] }

pub inline fn Corners.new() -> Corners {
  nowhere = [vec3(0.0, 0.0, 0.0); 16]
  Corners { a: nowhere, b: nowhere, c: nowhere }
}

// Fetches the corners of up to 16 triangles.
pub simd fn Corners.fetch(edit self, points: [Vec3<F64>], group: [[Int; 3]]) {
  proved require group.size <= 16
    and every corners in group { has_corners_below(corners, points.size) }

  for k, corners in group { @put(k, points, corners) }
}

// The same, for the triangles that have these numbers.
simd fn Corners.fetch_some(edit self, points: [Vec3<F64>], triangles: [[Int; 3]], numbers: [u32]) {
  proved require are_sound(triangles, points.size)
  proved require numbers.size <= 16 and every n in numbers { n < triangles.size }

  for k, n in numbers { @put(k, points, triangles[n]) }
}

inline fn Corners.put(edit self, k: Lane16, points: [Vec3<F64>], corners: [Int; 3]) {
  [a, b, c] = corners
  @a[k] = points[a]
  @b[k] = points[b]
  @c[k] = points[c]
}

// Up to 16 of a mesh's triangles, and the pixels that each may cover. A spare lane covers none.
pub data Sightings {
  triangles: [u32; 16] = [0; 16],
  left: [u16; 16] = [65_535; 16],
  top: [u16; 16] = [65_535; 16],
  right: [u16; 16] = [0; 16],
  bottom: [u16; 16] = [0; 16],
}

pub spec fn Sightings.are_among(self, triangles: Int) -> Bool {
  every n in @triangles { n < triangles }
}

pub inline fn Sightings.bounds(self) -> Rectangle {
  claim result.fits()
  claim every k in 0..16 {
    result.left <= @left[k]
      and result.top <= @top[k]
      and @right[k] <= result.right
      and @bottom[k] <= result.bottom
  }

  var left = u16.max_value(), top = u16.max_value(), right = u16(0), bottom = u16(0)
  for k in 0..16 {
    (left, top) = (min(left, @left[k]), min(top, @top[k]))
    (right, bottom) = (max(right, @right[k]), max(bottom, @bottom[k]))
  }

  Rectangle { left, top, right, bottom }
}

// Returns those of the `chosen` triangles that may cover a pixel.
pub simd fn sight(
  view: View,
  points: [Vec3<F64>],
  triangles: [[Int; 3]],
  chosen: [u32],
) -> List<Sightings> {
  proved require are_sound(triangles, points.size) and every n in chosen { n < triangles.size }
  claim every seen in result { seen.are_among(triangles.size) }

  var found = List<Sightings>(), count = 0, corners = Corners.new(), seen = Sightings {}
  found.reserve_exact(chosen.size.ceil_div(16))
  for numbers in chosen.chunks(16) {
    invariant count >= 0 and found.size == (count + 15) / 16
    invariant every made in found { made.are_among(triangles.size) }

    prove every n in numbers { n < triangles.size }
    corners.fetch_some(points, triangles, numbers)
    var is_ahead = [u16(0); 16]
    for k in 0..16 {
      (footprint, is_sure) = Footprint.ahead(view, corners.a[k], corners.b[k], corners.c[k])
      (seen.left[k], seen.top[k]) = (footprint.left, footprint.top)
      (seen.right[k], seen.bottom[k]) = (footprint.right, footprint.bottom)
      is_ahead[k] = u16(is_sure)
    }

    each_bit(first_bits(numbers.size) & masks.bitmask_x16(k => is_ahead[k] == 0), k => {
      ends = Footprint.of_point(view, corners.a[k]).join(Footprint.of_point(view, corners.b[k]))
      pixels = ends.join(Footprint.of_point(view, corners.c[k])).pixels() else Rectangle.empty()
      (seen.left[k], seen.top[k]) = (u16(pixels.left), u16(pixels.top))
      (seen.right[k], seen.bottom[k]) = (u16(pixels.right), u16(pixels.bottom))
    })

    showing =
      masks.bitmask_x16(k => (seen.left[k] < seen.right[k]) & (seen.top[k] < seen.bottom[k]))
    each_bit(first_bits(numbers.size) & showing, k => {
      invariant count >= 0 and found.size == (count + 15) / 16
      invariant every made in found { made.are_among(triangles.size) }

      prove k < numbers.size
      lane = count & 15
      if lane == 0 { found.push(Sightings {}) }
      edit last = found[count >> 4]
      last.triangles[lane] = numbers[k]
      (last.left[lane], last.top[lane]) = (seen.left[k], seen.top[k])
      (last.right[lane], last.bottom[lane]) = (seen.right[k], seen.bottom[k])
      count += 1
    })
  }

  found
}

// Each triangle's nearness across the screen, from the top left pixel. Within a tile, it's stepped
// from the tile's first pixel in F32s, which is close enough if it starts above `least_trusted`.
// For a triangle that touches the eye, that only goes for the pixels that are surely inside it.
pub data Depths {
  at_origin: [F64; 16] = [0.0; 16],
  per_x: [F64; 16] = [0.0; 16],
  per_y: [F64; 16] = [0.0; 16],
  least_trusted: Row = [0.0; 16],
  most: Row = [0.0; 16],  // No part of the triangle is nearer than this.
}

// Returns a triangle's nearness at a pixel.
pub inline fn Depths.at(self, face: Lane16, x: F64, y: F64) -> F64 {
  @at_origin[face] + @per_x[face] * x + @per_y[face] * y
}

// The planes of 16 triangles. `normals` has their x, y and z.
pub data Facets { normals: [[F64; 16]; 3] = [[0.0; 16]; 3], eye_heights: [F64; 16] = [0.0; 16] }

pub inline fn Facets.at(self, face: Lane16) -> Facet {
  Facet {
    normal: vec3(@normals[0][face], @normals[1][face], @normals[2][face]),
    eye_height: @eye_heights[face],
  }
}

pub data Batch {
  edges: Edges,
  depths: Depths,
  facets: Facets,
  seen: Sightings,
  showing: u16,  // The triangles that a ray may meet. The others are never drawn.
}

// Each batch has a box of its own, since the allocator reuses blocks of one size best.
pub simd fn batches_of(
  view: View,
  points: [Vec3<F64>],
  triangles: [[Int; 3]],
  sightings: [Sightings],
) -> List<Box<Batch>> {
  proved require are_sound(triangles, points.size)
  proved require every seen in sightings { seen.are_among(triangles.size) }
  claim result.size == sightings.size
    and every made in result { made.value.seen.are_among(triangles.size) }

  var batches = List<Box<Batch>>(), corners = Corners.new()
  batches.reserve_exact(sightings.size)
  for seen in sightings {
    corners.fetch_some(points, triangles, seen.triangles)
    batches.push(Box.of(Batch.new(view, corners, seen)))
  }

  batches
}

inline fn Batch.new(view: View, corners: Corners, seen: Sightings) -> Batch {
  claim result.seen.triangles == seen.triangles

  heights = Heights.new(first_bits(16), k => {
    (corners.a[k], corners.b[k] - corners.a[k], corners.c[k] - corners.a[k])
  })

  touching = if heights.at_eye == 0 { 0 } else { corners.touching_eye(heights.at_eye) }
  (signs, rays) = (row_by(k => if heights.values[k] < 0.0 { -1.0 } else { 1.0 }), view.rays())
  window = Window.around(seen.bounds(), rays)
  sides = Edges.new(window, heights, signs, (edge, k) => corners.span(edge, k))

  var depths = Depths {}, facets = Facets {}
  for k in 0..16 {
    (a, b, c) = (corners.a[k], corners.b[k], corners.c[k])
    normal = (b - a).cross(c - a)
    scale = if has_bit(heights.off_eye, k) { 1.0 / heights.values[k] } else { 0.0 }
    (per_x, per_y) = (normal.dot(rays.per_x) * scale, normal.dot(rays.per_y) * scale)
    depths.at_origin[k] = if has_bit(heights.at_eye, k) {
      raster.nearest
    } else {
      normal.dot(rays.first) * scale
    }

    (depths.per_x[k], depths.per_y[k]) = (per_x, per_y)
    spread = F64(tile_size) * (per_x.abs() + per_y.abs())
    error = ray_error(b - a, c - a) * scale.abs()
    depths.least_trusted[k] = F32(raster.least_trusted_start(spread, error))
    depths.most[k] = footprint.most_nearness(view, a, b, c)

    unit = close_cross(b - a, c - a).normalize_or_zero() * -F64(signs[k])
    (facets.normals[0][k], facets.normals[1][k], facets.normals[2][k]) = (unit.x, unit.y, unit.z)
    facets.eye_heights[k] = -exact.fused_dot(unit, a)
  }

  Batch { edges: sides, depths, facets, seen, showing: heights.off_eye | touching }
}

// Of some triangles whose planes the eye is in, returns those that it's on.
simd fn Corners.touching_eye(self, at_eye: u16) -> u16 {
  var touching = at_eye
  each_bit(at_eye, k => {
    (a, b, c) = (@a[k], @b[k], @c[k])
    normal = close_cross(b - a, c - a)
    if [(a, b), (b, c), (c, a)].any(((start, end)) => close_cross(start, end).dot(normal) < 0.0) {
      touching &= ~(1 << k)
    }
  })

  touching
}

// Returns the offset to the start of a triangle's edge, and the way along it.
inline fn Corners.span(self, edge: Int, k: Lane16) -> (Vec3<F64>, Vec3<F64>) {
  (a, b, c) = (@a[k], @b[k], @c[k])
  if edge == 0 { (a, b - a) } else if edge == 1 { (b, c - b) } else { (c, a - c) }
}
