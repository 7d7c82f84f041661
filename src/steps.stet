// Exact geometry for offsets that are kept as floats, which suit vector code. Each has to lead from
// one point of the grid to another.

import vectors { Vec3 }
import ./exact { Difference, Vector }

pub fn vector_of(offset: Vec3<F64>) -> Vector {
  Vector { x: whole(offset.x), y: whole(offset.y), z: whole(offset.z) }
}

fn whole(steps: F64) -> Difference {
  steps.to_int(-(1 << 41), 1 << 41) else panic("an offset is no longer than the grid is wide")
}

pub fn volume(offset: Vec3<F64>, u: Vec3<F64>, v: Vec3<F64>) -> F64 {
  exact.volume(vector_of(offset), vector_of(u), vector_of(v))
}

pub fn orientation(offset: Vec3<F64>, u: Vec3<F64>, v: Vec3<F64>) -> Int {
  exact.orientation(vector_of(offset), vector_of(u), vector_of(v))
}
