// Casts sharp shadows from moving meshes, with no graphics card.

pub module

import vectors { Vec2 }
import ./src/mesh
import ./src/solids

pub type Mesh = mesh.Mesh
pub type MeshProblem = mesh.MeshProblem
pub type Edge = mesh.Edge

// Returns a cube with sides of 1, centered on the origin.
pub fn cube() -> Mesh { solids.cube() }

// Turns an outline of (radius, height) points about the y axis, in `sides` steps. The mesh is
// closed if the outline starts and ends on the axis, or ends where it started.
pub fn lathe(outline: [Vec2<F64>], sides: u16) -> Mesh fails MeshProblem {
  solids.lathe(outline, sides)
}
