// An object as it stands in one frame.

import masks { Lane16 }
import vectors { Vec3, vec3 }
import extra/space { Affine, Mat3, Quat }
import ./bands { Lines }
import ./batch { Batch }
import ./bounds { Crate }
import ./chart { Charts }
import ./exact { Point }
import ./mesh { Mesh }
import ./raster { Face }
import ./rectangle { Rectangle }
import ./sides {
  eye_viewpoint, first_light, middle_viewpoint, most_viewpoints, side_from, sides_of, slots,
}
import ./walls { Walls }
import ./scene { Object }
import ./source { Source }
import ./view { View }
import ./volume { Cast, Volume }

// Some of a body's triangles, and the pixels that each batch, and all of them, may cover.
pub data Skin {
  batches: List<Box<Batch>> = [],
  charts: List<Charts> = [],  // There are none unless the object is textured.
  lines: List<Lines> = [],
  whole: Rectangle = Rectangle.empty(),
}

pub spec fn Skin.is_among(self, triangles: Int) -> Bool {
  @lines.size == @batches.size
    and @whole.fits()
    and every made in @batches { made.value.seen.are_among(triangles) }
}

simd fn Skin.new(view: View, points: [Vec3<F64>], object: Object, chosen: [u32]) -> Skin {
  proved require points.size == object.mesh.points().size
  proved require every n in chosen { n < object.mesh.welded().size }
  claim result.is_among(object.mesh.welded().size)

  triangles = object.mesh.welded()
  sightings = batch.sight(view, points, triangles, chosen)
  var skin = Skin { batches: batch.batches_of(view, points, triangles, sightings) }
  if object.is_textured() {
    skin.charts = chart.charts_of(view, points, object, sightings)
  }

  skin.lines.reserve_exact(sightings.size)
  for seen in sightings {
    pixels = seen.bounds()
    skin.lines.push(pixels.lines())
    skin.whole = skin.whole.join(pixels)
  }

  skin
}

pub data Body {
  object: read Object,
  turn: Quat<F64> = Quat<F64>.identity(),  // The object's, with a length of 1.
  fronts: Skin = Skin {},
  // The triangles that face away. They're usually hidden, but a mesh may be open or pass through
  // itself.
  backs: Skin = Skin {},
  volumes: List<Volume> = [],
  shut_away: List<Int> = [],  // The lights that it keeps from all that the eye can see.
}

pub spec fn Body.has_sound_skins(self) -> Bool {
  @fronts.is_among(@object.mesh.welded().size) and @backs.is_among(@object.mesh.welded().size)
}

// Whether each number in it names one of its mesh's triangles or points, or one of so many lights.
pub spec fn Body.is_sound(self, lights: Int) -> Bool {
  @has_sound_skins()
    and (every n in @shut_away { 0 <= n < lights })
    and every made in @volumes { made.cast.source < lights and made.cast.bounds.fits() }
}

// A body's mesh while it's being placed. `points` are offsets from the eye, in whole steps of the
// grid.
data Pose { mesh: read Mesh, points: [Vec3<F64>], crate: Crate }
  where points.size == mesh.points().size

// Returns none if one of the object's points is off the grid.
pub fn Body.place(object: Object, view: View, sources: [Source]) -> Body? {
  proved require every source in sources { source.rectangle.fits() }
  claim if result is some(made) { made.is_sound(sources.size) }

  // An open mesh casts no shadow.
  claim if result is some(made) and not (object.casts_shadow and object.mesh.is_closed()) {
    made.volumes.is_empty() and made.shut_away.is_empty()
  }

  turn = object.unit_turn()
  points = try snap_points(object, turn, view)
  if object.mesh.welded().is_empty() { return Body { object } }

  // Any axes at right angles would do, and the object's own usually fit it best.
  axes = Mat3.from_quat(turn)
  crate = Crate.around([axes.x, axes.y, axes.z], points)
  is_in_view = not crate.rectangle(view).is_empty()
  casts = if object.is_caster() { volume.casts_of(crate, view, sources) } else { List<Cast>() }
  if casts.is_empty() and not is_in_view { return Body { object } }

  pose = Pose { mesh: object.mesh, points, crate }
  var body = Body { object, turn }
  body.volumes.reserve_exact(casts.size)
  for first in 0..max(casts.size, 1) by slots {
    // A mesh that blocks no light gets no volume.
    invariant not casts.is_empty() or (body.volumes.is_empty() and body.shut_away.is_empty())

    some_casts = casts[first..].first_items(slots)
    var viewpoints = [vec3(0.0, 0.0, 0.0); most_viewpoints]
    viewpoints[middle_viewpoint] = view.onto_grid(crate.center())  // `hides_backs` needs this one.
    for slot, cast in some_casts { viewpoints[first_light + slot] = cast.light }
    (sides, size) =
      sides_of(points, object.mesh.welded(), viewpoints[..first_light + some_casts.size])
    if first == 0 and is_in_view {
      body.add_skins(pose, view, sides[..object.mesh.welded().size], size < 0.0)
    }

    body.add_volumes(pose, view, sides, some_casts, proof_only(sources.size))
  }

  body
}

inline fn transform_of(object: Object, turn: Quat<F64>) -> Affine<F64> {
  Affine.from_scale_rotation_translation(object.scale, turn, object.at)
}

simd fn snap_points(object: Object, turn: Quat<F64>, view: View) -> List<Vec3<F64>>? {
  claim if result is some(points) { points.size == object.mesh.points().size }

  transform = transform_of(object, turn)
  eye = view.eye.floats()
  var points = List<Vec3<F64>>(), faults = 0
  points.reserve_exact(object.mesh.points().size)
  for point in object.mesh.points() {
    steps = exact.nearest_steps(transform.transform_point(point))
    faults |= Int(not exact.is_on_grid(steps))
    points.push(steps - eye)
  }

  if faults == 0 { points } else { none }
}

fn Body.add_skins(edit self, pose: Pose, view: View, sides: [u8], is_inside_out: Bool) {
  proved require identical(pose.mesh, @object.mesh)
  proved require sides.size == pose.mesh.welded().size and @backs.is_among(sides.size)
  claim @fronts.is_among(sides.size) and @backs.is_among(sides.size)

  front = u8(is_inside_out)
  @fronts = Skin.new(view, pose.points, @object, triangles_on(sides, front))
  if pose.hides_backs(sides, front) { return }
  @backs = Skin.new(view, pose.points, @object, triangles_on(sides, front ^ 1))
}

// Whether every ray surely meets a front first. It does if it comes from outside a closed mesh that
// winds one way, and isn't inside out anywhere.
simd fn Pose.hides_backs(self, sides: [u8], front: u8) -> Bool {
  (mesh, crate) = (@mesh, @crate)
  if not mesh.is_closed() or crate.distance_to(vec3(0.0, 0.0, 0.0)) == 0.0 { return false }
  if mesh.shape.hinges.any(group => group.twisted != [0; 3]) { return false }

  // It's enough that all of it faces away from the middle of the crate.
  var strays: u8 = 0
  for side in sides { strays |= u8(side_from(middle_viewpoint, side) == front) }
  strays == 0 or crate.spine().fills(@points, mesh.welded(), if front == 0 { 1.0 } else { -1.0 })
}

// Returns the triangles that have the eye on one side.
inline fn triangles_on(sides: [u8], wanted: u8) -> List<u32> {
  proved require sides.size <= mesh.most_parts
  claim every n in result { n < sides.size }
  claim result.map(n => Int(n)) == range_list(0, sides.size).filter(n => sides[n] & 1 == wanted)

  var chosen = List.filled(sides.size, u32(0)), count = 0
  for n, side in sides {
    chosen[count] = u32(n)
    count += Int(side_from(eye_viewpoint, side) == wanted)
  }

  chosen.truncate(count)
  chosen
}

fn Body.add_volumes(
  edit self,
  pose: Pose,
  view: View,
  sides: [u8],
  casts: [Cast],
  lights: ProofOnly<Int>,
) {
  proved require @is_sound(lights)
  proved require sides.size == (pose.mesh.welded().size + 15) / 16 * 16
  proved require casts.size <= slots and (casts.is_empty() or pose.mesh.is_closed())
  proved require every cast in casts { cast.source < lights and cast.bounds.fits() }
  claim @is_sound(lights) and identical(@object, old @object)
  claim if casts.is_empty() { identical(self, old self) }

  if casts.is_empty() { return }
  outlines = volume.Outlines.new(pose.points, pose.mesh, sides)
  for slot, cast in casts {
    match outlines.stretch(slot, cast, pose.crate, view) {
      some(made) => @volumes.push(made)
      none => @shut_away.push(cast.source)
    }
  }
}

// So few points are needed for exact geometry that they're placed again, and not kept.
inline fn Body.exact_point(self, number: Int) -> Point {
  point = @object.mesh.points().get(number) else panic("a wall's ends are points of its mesh")
  Point.nearest(transform_of(@object, @turn).transform_point(point))
    else panic("a body's points are on the grid")
}

pub simd fn Body.exact_corners(self, triangle: Int) -> (Point, Point, Point) {
  proved require 0 <= triangle < @object.mesh.welded().size

  [a, b, c] = @object.mesh.welded()[triangle]
  (@exact_point(a), @exact_point(b), @exact_point(c))
}

pub data Shadow { bounds: Rectangle, volume: read Volume, body: read Body }

// Returns one of its walls, for exact geometry.
pub simd fn Shadow.face(self, view: View, some_walls: Walls, wall: Lane16) -> Face {
  (a, b) =
    (@body.exact_point(some_walls.rims.low[wall]), @body.exact_point(some_walls.rims.high[wall]))
  Face.wall(view, a, b, @volume.cast.position) else panic("a wall that's edge-on isn't counted")
}

// A light's shadows, and the lines of pixels that each may fall in.
pub data Shadows { all: List<Shadow> = [], lines: List<Lines> = [] }

pub spec fn Shadows.are_sound(self) -> Bool {
  @lines.size == @all.size and every shadow in @all { shadow.bounds.fits() }
}

// Returns the shadows from each light, or none for a light that's shut away.
pub fn shadows_of(bodies: [Body], lights: Size) -> List<Shadows?> {
  proved require every body in bodies { body.is_sound(lights) }
  claim result.size == lights and every cast in result {
    if cast is some(list) { list.are_sound() }
  }

  var found = List<Shadows?>.filled_by(lights, _ => Shadows {})
  for body in bodies {
    for source in body.shut_away { found[source] = none }
    for made in body.volumes {
      if edit found[made.cast.source] is some(list) {
        list.lines.push(made.cast.bounds.lines())
        list.all.push(Shadow { bounds: made.cast.bounds, volume: made, body })
      }
    }
  }

  found
}
