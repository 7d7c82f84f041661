// An object as it stands in one frame.

import extra/space { Affine }
import ./exact { Point }
import ./scene { Object }
import ./view { Rectangle, View }

// A triangle that may cover some pixels.
pub data Sighting { triangle: Int, bounds: Rectangle }

pub data Body { object: read Object, points: List<Point>, sightings: List<Sighting> }

// Returns none if one of the object's points is off the grid.
pub fn Body.place(object: Object, view: View) -> Body? {
  transform = Affine.from_scale_rotation_translation(object.scale, object.turn, object.at)
  var points = List<Point>()
  for point in object.mesh.points() {
    points.push(try Point.nearest(transform.transform_point(point)))
  }

  footprints = points.map(point => view.footprint(point.minus(view.eye)))
  var sightings = List<Sighting>()
  for triangle, [a, b, c] in object.mesh.triangles() {
    bounds = footprints[a].join(footprints[b]).join(footprints[c]).pixels() else continue
    sightings.push(Sighting { triangle, bounds })
  }

  Body { object, points, sightings }
}

pub inline fn Body.corners(self, triangle: Int) -> (Point, Point, Point) {
  [a, b, c] = @object.mesh.triangles()[triangle]
  (@points[a], @points[b], @points[c])
}
