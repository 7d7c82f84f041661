// A closed mesh's shadow volume, as walls that run from its silhouette edges away to infinity.
//
// A pixel's count is the number of times that the mesh's surface is crossed on the way from the
// light to the spot that the pixel shows, halved. It starts as the count at the eye, which is
// worked out exactly. From there to the spot, it only changes where the ray crosses a wall. The ray
// can't cross the mesh itself, as the spot is the nearest thing on it and there's no near plane to
// cut it short. So a volume needs no caps, and it makes no difference whether the eye is inside it.

import vectors { Vec3 }
import ./bounds { Crate, Fence }
import ./exact { Point, Vector, orientation }
import ./mesh { Mesh }
import ./raster { Face }
import ./source { Source }
import ./stencil { Facing }
import ./view { Rectangle, View }

pub data Wall { face: Face, facing: Facing, bounds: Rectangle }

// `around_eye` is the count at the eye. The count is 0 outside `fences`, and outside `bounds` on
// the screen.
pub data Volume {
  source: Int,
  around_eye: Int,
  walls: List<Wall>,
  fences: List<Fence>,
  bounds: Rectangle,
}

// A light that a mesh may block, and the pixels where that may show.
pub data Cast { source: Int, light: Vec3<F64>, bounds: Rectangle }

pub simd fn casts_of(crate: Crate, view: View, sources: [Source]) -> List<Cast> {
  var casts = List<Cast>()
  for n, source in sources {
    if source.rectangle.is_empty() or not crate.meets(source.reach) { continue }
    bounds = crate.shadow_rectangle(view, source.reach).overlap(source.rectangle)
    if not bounds.is_empty() {
      casts.push(Cast { source: n, light: source.reach.center, bounds: bounds.in_whole_tiles() })
    }
  }

  casts
}

// In a triangle's sides, the eye has bit 0, and the lights have those from here on.
pub const first_light = 2

// An edge that's on the silhouettes from the `lights` that have a bit set. From those in
// `positive`, the shadow is on the positive side of the plane through the light, `low` and `high`.
data Rim { low: Int, high: Int, lights: u8, positive: u8 }

// A closed mesh's silhouettes from several lights.
pub type Outlines { points: [Vec3<F64>], triangles: [[Int; 3]], sides: [u8], rims: List<Rim> }

// A triangle with no area may take either side, since its walls cancel out.
pub fn Outlines.new(points: [Vec3<F64>], mesh: Mesh, sides: [u8]) -> Outlines {
  require mesh.is_closed()

  var rims = List<Rim>()
  for hinge in mesh.shape.hinges {
    // At a silhouette, both triangles are on the same side of the plane through the edge and the
    // light.
    side = sides[hinge.second]
    lights = (sides[hinge.first] ^ side ^ all_if(hinge.is_twisted)) >> first_light
    if lights == 0 { continue }
    corners = mesh.triangles()[hinge.second]
    (start, end) = (corners[hinge.corner], corners[(hinge.corner + 1) % 3])
    positive = (side ^ all_if(start > end)) >> first_light
    rims.push(Rim { low: min(start, end), high: max(start, end), lights, positive })
  }

  Outlines { points, triangles: mesh.triangles(), sides, rims }
}

inline fn all_if(is_so: Bool) -> u8 { 0 -% u8(is_so) }

// Returns the volume from the nth light. If the mesh shuts the light away from the eye, by
// enclosing just one of them, it returns none, since nothing that the eye can see is lit.
pub fn Outlines.stretch(self, n: Int, cast: Cast, crate: Crate, view: View) -> Volume? {
  fences = crate.fences(cast.light)
  crossings = if fences.any(fence => fence.limit < -1.0) { 0 } else { @crossings(n, cast.light) }
  if crossings % 2 == 1 { return none }

  var walls = List<Wall>()
  for rim in @rims {
    if (rim.lights >> n) & 1 == 0 { continue }
    (a, b) = (view.point_at(@points[rim.low]), view.point_at(@points[rim.high]))
    side = (rim.positive >> n) & 1 != 0
    if Wall.stretch(a, b, side, view.point_at(cast.light), view, cast.bounds) is some(wall) {
      walls.push(wall)
    }
  }

  Volume { source: cast.source, around_eye: crossings / 2, walls, fences, bounds: cast.bounds }
}

// Counts the triangles between the eye and the nth light.
fn Outlines.crossings(self, n: Int, light: Vec3<F64>) -> Int {
  var count = 0
  for triangle, side in @sides {
    if (side ^ (side >> (first_light + n))) & 1 == 0 { continue }
    [i, j, k] = @triangles[triangle]
    (a, b, c) = (@points[i], @points[j], @points[k])
    turn = exact.orientation_of(a, b - a, light)
    count += Int(
      exact.orientation_of(b, c - b, light) == turn
        and exact.orientation_of(c, a - c, light) == turn
    )
  }

  count
}

// Returns the wall from an edge, with the shadow on its positive side or not, if any of it shows.
fn Wall.stretch(
  a: Point,
  b: Point,
  is_shadow_positive: Bool,
  light: Point,
  view: View,
  rectangle: Rectangle,
) -> Wall? {
  near_end =
    view.footprint(a.minus(view.eye).floats()).join(view.footprint(b.minus(view.eye).floats()))
  far_end = view.footprint(a.minus(light).floats()).join(view.footprint(b.minus(light).floats()))
  bounds = (try near_end.join(far_end).pixels()).overlap(rectangle)
  if bounds.is_empty() { return none }
  face = try Face.wall(view, a, b, light)
  Wall {
    face,
    facing: if face.is_eye_behind() == is_shadow_positive { :front } else { :back },
    bounds,
  }
}
