// What the demo and the benchmarks build their rooms from.

import shadows { Color, Mesh, Object }
import vectors { Vec3, vec2, vec3 }
import extra/space { Quat }

// Turns an outline of (radius, height) points into a closed mesh, by joining both of its ends to
// the axis.
pub fn capped(outline: [(F64, F64)], sides: u16) -> Mesh {
  closed = [(0.0, outline[0].1)] + outline + [(0.0, outline[outline.size - 1].1)]
  shadows.lathe(closed.map(((radius, height)) => vec2(radius, height)), sides)
}

pub fn block(cube: Mesh, at: Vec3<F64>, scale: Vec3<F64>, color: Color) -> Object {
  Object { mesh: cube, at, scale, color }
}

pub fn about_y(angle: F64) -> Quat<F64> { Quat.from_rotation_vector(vec3(0.0, angle, 0.0)) }
