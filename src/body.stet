// An object as it stands in one frame.

import vectors { Vec3 }
import extra/space { Affine, Mat3, Quat }
import ./batch { Batch }
import ./bounds { Crate }
import ./exact { Point }
import ./scene { Object }
import ./view { Rectangle, View }

// Some of a body's triangles, and the pixels that each batch, and all of them, may cover.
pub data Skin {
  batches: List<Batch> = [],
  bounds: List<Rectangle> = [],
  whole: Rectangle = Rectangle.empty(),
}

fn Skin.new(view: View, points: [Vec3<F64>], triangles: [[Int; 3]], chosen: [u32]) -> Skin {
  sightings = batch.sight(view, points, triangles, chosen)
  var skin = Skin {
    batches: batch.batches_of(view, points, triangles, sightings),
    bounds: sightings.map(seen => seen.bounds()),
  }

  for rectangle in skin.bounds { skin.whole = skin.whole.join(rectangle) }
  skin
}

// `points` are offsets from the eye, in whole steps of the grid. `backs` are the triangles that
// seem to face away. They're usually hidden, but a mesh may be open or pass through itself.
pub data Body {
  object: read Object,
  points: List<Vec3<F64>>,
  crate: Crate,
  fronts: Skin,
  backs: Skin,
}

// Returns none if one of the object's points is off the grid.
pub fn Body.place(object: Object, view: View) -> Body? {
  transform = Affine.from_scale_rotation_translation(object.scale, object.turn, object.at)
  var points = List<Vec3<F64>>()
  for point in object.mesh.points() {
    points.push((try Point.nearest(transform.transform_point(point))).minus(view.eye).floats())
  }

  triangles = object.mesh.triangles()
  var halves = [List<u32>(), List<u32>()], volume = 0.0
  for n, [a, b, c] in triangles {
    height = points[a].dot(points[b].cross(points[c]))
    halves[Int(height > 0.0)].push(u32(n))
    volume += height
  }

  // Any axes would do, and the object's own usually fit it best.
  axes = Mat3.from_quat(object.turn.normalize() else Quat<F64>.identity())
  crate = Crate.around([axes.x, axes.y, axes.z], points)
  fronts = Skin.new(view, points, triangles, halves[Int(volume < 0.0)])
  backs = Skin.new(view, points, triangles, halves[Int(volume >= 0.0)])
  Body { object, points, crate, fronts, backs }
}

pub inline fn Body.corners(self, triangle: Int) -> (Vec3<F64>, Vec3<F64>, Vec3<F64>) {
  [a, b, c] = @object.mesh.triangles()[triangle]
  (@points[a], @points[b], @points[c])
}

pub fn Body.exact_corners(self, view: View, triangle: Int) -> (Point, Point, Point) {
  (a, b, c) = @corners(triangle)
  (view.point_at(a), view.point_at(b), view.point_at(c))
}
