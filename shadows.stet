// Casts sharp shadows from moving meshes, with no graphics card.

pub module

import vectors { Vec2 }
import ./src/frame
import ./src/mesh
import ./src/scene
import ./src/view
import ./src/solids

pub type Mesh = mesh.Mesh
pub type MeshProblem = mesh.MeshProblem
pub type Edge = mesh.Edge
pub type Color = scene.Color
pub type Object = scene.Object
pub type Light = scene.Light
pub type Scene = scene.Scene
pub type SceneProblem = scene.SceneProblem
pub type Camera = view.Camera
pub type CameraProblem = view.CameraProblem
pub type Frame = frame.Frame

// Draws a scene as the camera sees it.
pub fn render(world: Scene, camera: Camera) -> Frame fails SceneProblem {
  frame.render(world, camera)
}

pub fn rgb(red: F64, green: F64, blue: F64) -> Color { Color { red, green, blue } }

// Returns a cube with sides of 1, centered on the origin.
pub fn cube() -> Mesh { solids.cube() }

// Turns an outline of (radius, height) points about the y axis, in `sides` steps. The mesh is
// closed if the outline starts and ends on the axis, or ends where it started.
pub fn lathe(outline: [Vec2<F64>], sides: u16) -> Mesh fails MeshProblem {
  solids.lathe(outline, sides)
}
