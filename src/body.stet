// An object as it stands in one frame.

import extra/space { Affine, Mat3, Quat }
import ./bounds { Crate }
import ./exact { Point }
import ./scene { Object }
import ./view { Rectangle, View }

// A triangle that may cover some pixels.
pub data Sighting { triangle: Int, bounds: Rectangle }

pub data Body { object: read Object, points: List<Point>, crate: Crate, sightings: List<Sighting> }

// Returns none if one of the object's points is off the grid.
pub fn Body.place(object: Object, view: View) -> Body? {
  transform = Affine.from_scale_rotation_translation(object.scale, object.turn, object.at)
  var points = List<Point>()
  for point in object.mesh.points() {
    points.push(try Point.nearest(transform.transform_point(point)))
  }

  footprints = points.map(point => view.footprint(point.minus(view.eye)))
  var sightings = List<Sighting>()
  for triangle, [a, b, c] in object.mesh.triangles() {
    pixels = footprints[a].join(footprints[b]).join(footprints[c]).pixels() else continue
    sightings.push(Sighting { triangle, bounds: pixels })
  }

  // Any axes would do, and the object's own usually fit it best.
  axes = Mat3.from_quat(object.turn.normalize() else Quat<F64>.identity())
  crate =
    Crate.around([axes.x, axes.y, axes.z], points.map(point => point.minus(view.eye).floats()))
  Body { object, points, crate, sightings }
}

pub inline fn Body.corners(self, triangle: Int) -> (Point, Point, Point) {
  [a, b, c] = @object.mesh.triangles()[triangle]
  (@points[a], @points[b], @points[c])
}
