// Finds the place on a texture that each pixel of a triangle shows.
//
// Like a face's edges, this goes by the pixels' rays and projects nothing, so it's right even if
// the triangle passes behind the eye. It's in F64s, since a texture may repeat billions of times.

import vectors { Vec2, Vec3, vec2 }
import ./batch { Sightings }
import ./exact { close_cross, fused_dot }
import ./lanes { lane_x, lane_y }
import ./mesh { Coordinates }
import ./ray { Rays }
import ./scene { Object }
import ./texture { Places }
import ./view { View }

// A vector's dot product with each pixel's ray.
data Ramp { at_origin: F64 = 0.0, per_x: F64 = 0.0, per_y: F64 = 0.0 }

inline fn Ramp.new(vector: Vec3<F64>, rays: Rays) -> Ramp {
  Ramp {
    at_origin: fused_dot(vector, rays.first),
    per_x: fused_dot(vector, rays.per_x),
    per_y: fused_dot(vector, rays.per_y),
  }
}

inline fn Ramp.at(self, x: F64, y: F64) -> F64 { @per_y.mul_add(y, @per_x.mul_add(x, @at_origin)) }

// A pixel's place is `u` and `v` over `weight` from `start`, which is the first corner's.
pub type Chart {
  start: Vec2<F64> = vec2(0.0, 0.0),
  u: Ramp = Ramp {},
  v: Ramp = Ramp {},
  weight: Ramp = Ramp {},
}

pub type Charts = [Chart; 16]

// Returns the charts of each batch of a textured object, whose points are offsets from the eye.
pub simd fn charts_of(
  view: View,
  points: [Vec3<F64>],
  object: Object,
  sightings: [Sightings],
) -> List<Charts> {
  proved require points.size == object.mesh.points().size
  proved require every seen in sightings { seen.are_among(object.mesh.welded().size) }

  coordinates = object.mesh.coordinates() else panic("a textured object's mesh has coordinates")
  var all = List<Charts>()
  all.reserve_exact(sightings.size)
  for seen in sightings {
    var charts = [Chart {}; 16]
    for k, n in seen.triangles {
      [a, b, c] = object.mesh.welded()[n]
      corners = [points[a], points[b], points[c]]
      charts[k] = Chart.new(view.rays(), corners, coordinates[n], object.repeat, object.shift)
    }

    all.push(charts)
  }

  all
}

inline fn Chart.new(
  rays: Rays,
  corners: [Vec3<F64>; 3],
  coordinates: Coordinates,
  repeat: Vec2<F64>,
  shift: Vec2<F64>,
) -> Chart {
  ([a, b, c], [first, second, third]) = (corners, coordinates)
  (to_b, to_c) = ((second - first).times(repeat), (third - first).times(repeat))

  // A corner's share of a spot goes by the volume between its ray and the opposite edge.
  (b_share, c_share) = (close_cross(c, a), close_cross(a, b))
  Chart {
    start: vec2(near_zero(first.x, repeat.x, shift.x), near_zero(first.y, repeat.y, shift.y)),
    u: Ramp.new(b_share * to_b.x + c_share * to_c.x, rays),
    v: Ramp.new(b_share * to_b.y + c_share * to_c.y, rays),
    weight: Ramp.new(close_cross(b - a, c - a), rays),
  }
}

// Returns coordinate × repeat + shift, less some whole textures, so that it keeps its finest bits.
inline fn near_zero(coordinate: F64, repeat: F64, shift: F64) -> F64 {
  coordinate.mul_add(repeat, -(coordinate * repeat).trunc()) + (shift - shift.trunc())
}

// Returns the places of two lines of a tile, whose first pixel is at `left` and `top`.
pub inline fn Chart.places(self, left: F64, top: F64) -> Places {
  var places = Places {}
  for k in 0..16 {
    (x, y) = (left + F64(lane_x[k]), top + F64(lane_y[k]))
    per_weight = 1.0 / @weight.at(x, y)
    (u, v) = (@u.at(x, y) * per_weight, @v.at(x, y) * per_weight)
    (places.u[k], places.v[k]) = (@start.x + u, @start.y + v)
    places.u_per_x[k] = F32(u.mul_add(-@weight.per_x, @u.per_x) * per_weight)
    places.v_per_x[k] = F32(v.mul_add(-@weight.per_x, @v.per_x) * per_weight)
    places.u_per_y[k] = F32(u.mul_add(-@weight.per_y, @u.per_y) * per_weight)
    places.v_per_y[k] = F32(v.mul_add(-@weight.per_y, @v.per_y) * per_weight)
  }

  places
}
