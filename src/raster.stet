// Says exactly whether a face covers a pixel, and how near it is there. It's asked about the few
// pixels that F32s can't decide.

import ./edges { ray_error }
import ./exact { Point, Vector }
import ./ray { ray_length }
import ./view { View }

// Two vectors that span a plane. The first leads to a mesh's point, if the plane is an edge's.
data Span { through: Vector, along: Vector }

// A flat shape with three edges, as the eye sees it.
pub type Face {
  // A ray is inside an edge if their volume has the sign `inside`.
  edges: [Span; 3],
  inside: Int,
  // Its nearness is the volume of `plane` and a ray, divided by `height`.
  plane: Span,
  height: F64,
}

// Returns none for a triangle that has no area.
pub fn Face.triangle(view: View, a: Point, b: Point, c: Point) -> Face? {
  plane = Span { through: b.minus(a), along: c.minus(a) }
  height = exact.close_volume(a.minus(view.eye), plane.through, plane.along)
  if height == 0.0 { return none }
  spans = [
    Span { through: a.minus(view.eye), along: b.minus(a) },
    Span { through: b.minus(view.eye), along: c.minus(b) },
    Span { through: c.minus(view.eye), along: a.minus(c) },
  ]

  Face { edges: spans, inside: if height > 0.0 { 1 } else { -1 }, plane, height }
}

// Returns what an edge sweeps out as it's stretched away from a light forever, or none if that's
// edge-on. On the screen, it's part of the triangle whose third corner is opposite the light. The
// rest of that triangle is past the horizon, where the nearness is negative.
pub fn Face.wall(view: View, a: Point, b: Point, light: Point) -> Face? {
  to_light = light.minus(view.eye)
  plane = Span { through: a.minus(light), along: b.minus(a) }
  height = exact.close_volume(plane.through, plane.along, to_light)
  if height == 0.0 { return none }
  spans = [
    Span { through: a.minus(view.eye), along: b.minus(a) },
    Span { through: b.minus(view.eye), along: to_light.reversed() },
    Span { through: a.minus(view.eye), along: to_light },
  ]

  Face { edges: spans, inside: if height > 0.0 { -1 } else { 1 }, plane, height }
}

// Whether only the nudge keeps the eye off the face's plane.
pub fn Face.is_at_eye(self) -> Bool { exact.is_a_hair(@height) }

pub fn Face.covers(self, view: View, x: Int, y: Int) -> Bool {
  ray = view.exact_ray(x, y)
  @edges.all(edge => ray.orientation(edge.through, edge.along) == @inside)
}

// Returns the nearness of the face's plane at a pixel, to the last few bits.
pub fn Face.nearness_at(self, view: View, x: Int, y: Int) -> F64 {
  volume = view.exact_ray(x, y).volume(@plane.through, @plane.along)
  min(volume / (@height * ray_length), nearest)
}

// Anything nearer is as good as at the eye. This leaves some room below the largest F32.
pub const nearest = 1e35

// A nearness in a depth buffer is off by at most this part of itself.
pub const depth_tolerance = 1.0 / 262_144.0

// One nearness has to be this many times another to be surely nearer. A wall has to be that clear
// of a surface to count, so that a surface is never shadowed by a wall that only starts at its
// edge.
pub const clearance = 1.0 + 4.0 * depth_tolerance

// Stepping across a tile in F32s puts a value out by at most this, times the largest in the tile.
const lane_rounding = 1.0 / 4_194_304.0

// Returns the least nearness that's within `depth_tolerance`, if it's stepped across a tile where
// none is larger than `largest`. None is, if only the nudge keeps the eye off the face's plane.
pub fn Face.least_trusted(self, largest: F64) -> F64 {
  if @is_at_eye() { return F64.infinity() }
  error = ray_error(@plane.through.floats(), @plane.along.floats()) * (1.0 / @height).abs()
  (error + lane_rounding * largest) * (1.0 / depth_tolerance)
}

// Returns the least nearness at a tile's first pixel for which all of the tile is trusted, if none
// of it is more than `spread` from that, and F64s put it out by `error`.
//
// `lane_rounding` is 1/16 of `depth_tolerance`, so by `Face.least_trusted` it takes
//   start - spread >= error / depth_tolerance + (start + spread) / 16.
// That holds if start is 17/15 of the sum below.
pub inline fn least_trusted_start(spread: F64, error: F64) -> F64 {
  factor = 1.14  // This is 17/15, with a little to spare for rounding.
  factor * (spread + error * (1.0 / depth_tolerance))
}
