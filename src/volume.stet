// A closed mesh's shadow volume, as walls that run from its silhouette edges away to infinity.
//
// A pixel's count is the number of times that the mesh's surface is crossed on the way from the
// light to the spot that the pixel shows, halved. It starts as the count at the eye, which is
// worked out exactly. From there to the spot, it only changes where the ray crosses a wall. The ray
// can't cross the mesh itself, as the spot is the nearest thing on it and there's no near plane to
// cut it short. So a volume needs no caps, and it makes no difference whether the eye is inside it.

import ./body { Body }
import ./bounds { Fence }
import ./exact { Point, orientation }
import ./raster { Face }
import ./stencil { Facing }
import ./view { Rectangle, View }

pub data Wall { face: Face, facing: Facing, bounds: Rectangle }

// `around_eye` is the count at the eye. The count is 0 outside `fences`, and outside `bounds` on
// the screen.
pub data Volume { around_eye: Int, walls: List<Wall>, fences: List<Fence>, bounds: Rectangle }

// Returns the walls that show in `rectangle`. If the mesh shuts the light away from the eye, by
// enclosing just one of them, it returns none, since nothing that the eye can see is lit.
pub fn Volume.cast(body: Body, light: Point, view: View, rectangle: Rectangle) -> Volume? {
  require body.object.mesh.is_closed()

  mesh = body.object.mesh

  // Which side of each triangle the light is on. A triangle with no area may take either, since its
  // walls cancel out.
  var sides = List<Bool>(), crossings = 0
  for triangle in 0..mesh.triangles().size {
    (a, b, c) = body.exact_corners(view, triangle)
    side = orientation(a.minus(light), b.minus(a), c.minus(a))
    sides.push(side > 0)
    if orientation(a.minus(view.eye), b.minus(a), c.minus(a)) != side {
      crossings += Int(is_on_line(a, b, c, view.eye, light))
    }
  }

  if crossings % 2 == 1 { return none }

  // At a silhouette, both triangles are on the same side of the plane through the edge and the
  // light.
  var walls = List<Wall>()
  for hinge in mesh.shape.hinges {
    if (sides[hinge.first] == sides[hinge.second]) != hinge.is_twisted { continue }
    corners = mesh.triangles()[hinge.second]
    (start, end) = (corners[hinge.corner], corners[(hinge.corner + 1) % 3])
    side = sides[hinge.second] == (start < end)
    (a, b) =
      (view.point_at(body.points[min(start, end)]), view.point_at(body.points[max(start, end)]))
    if Wall.stretch(a, b, side, light, view, rectangle) is some(wall) { walls.push(wall) }
  }

  var bounds = if crossings > 0 { rectangle } else { Rectangle.empty() }
  for wall in walls { bounds = bounds.join(wall.bounds) }
  fences = body.crate.fences(light.minus(view.eye).floats())
  Volume { around_eye: crossings / 2, walls, fences, bounds }
}

// Whether the line through the eye and the light passes through a triangle.
fn is_on_line(a: Point, b: Point, c: Point, eye: Point, light: Point) -> Bool {
  line = light.minus(eye)
  side = orientation(a.minus(eye), b.minus(a), line)
  orientation(b.minus(eye), c.minus(b), line) == side
    and orientation(c.minus(eye), a.minus(c), line) == side
}

// Returns the wall from an edge, with the shadow on its positive side or not, if any of it shows.
fn Wall.stretch(
  a: Point,
  b: Point,
  is_shadow_positive: Bool,
  light: Point,
  view: View,
  rectangle: Rectangle,
) -> Wall? {
  near_end =
    view.footprint(a.minus(view.eye).floats()).join(view.footprint(b.minus(view.eye).floats()))
  far_end = view.footprint(a.minus(light).floats()).join(view.footprint(b.minus(light).floats()))
  bounds = (try near_end.join(far_end).pixels()).overlap(rectangle)
  if bounds.is_empty() { return none }
  face = try Face.wall(view, a, b, light)
  Wall {
    face,
    facing: if face.is_eye_behind() == is_shadow_positive { :front } else { :back },
    bounds,
  }
}
