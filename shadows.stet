// Casts sharp shadows from moving meshes, with no graphics card.

pub module

// Every index and sum is proved safe. The few `panic` calls say what is still assumed.
must only panic explicitly

import vectors { Vec2 }
import ./src/frame
import ./src/mesh
import ./src/rectangle
import ./src/scene
import ./src/source
import ./src/texture
import ./src/view
import ./src/solids

pub type Mesh = mesh.Mesh
pub type MeshProblem = mesh.MeshProblem
pub type Edge = mesh.Edge
pub type Texture = texture.Texture
pub type TextureProblem = texture.TextureProblem
pub type Color = scene.Color
pub type Object = scene.Object
pub type Light = scene.Light
pub type Scene = scene.Scene
pub type SceneProblem = scene.SceneProblem
pub type Camera = view.Camera
pub type CameraProblem = view.CameraProblem
pub type Frame = frame.Frame
pub type Rectangle = rectangle.Rectangle
pub type Coverage = source.Coverage

// Draws a scene as the camera sees it. `coverage` only changes how long that takes.
pub fn render(world: Scene, camera: Camera, coverage: Coverage = :light_rectangles) -> Frame
    fails SceneProblem {
  frame.render(world, camera, coverage)
}

// Returns a rectangle that has every pixel that a light can change. It's usually empty if the
// light's reach is out of view, but may not be if that's just past a corner of the frame.
pub fn light_rectangle(light: Light, camera: Camera) -> Rectangle fails SceneProblem {
  frame.light_rectangle(light, camera)
}

pub fn rgb(red: F64, green: F64, blue: F64) -> Color { Color { red, green, blue } }

// Returns a cube with sides of 1, centered on the origin. Each face shows the whole of a texture.
pub fn cube() -> Mesh { solids.cube() }

// Turns an outline of (radius, height) points about the y axis, in `sides` steps. The mesh is
// closed if the outline starts and ends on the axis, or ends where it started. An end that misses
// by less than a millionth of the greatest radius is moved there.
// A texture wraps once around it from +x, with its bottom edge at the outline's first point.
pub fn lathe(outline: [Vec2<F64>], sides: u16) -> Mesh fails MeshProblem {
  solids.lathe(outline, sides)
}
