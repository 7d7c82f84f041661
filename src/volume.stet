// A closed mesh's shadow volume, as walls that run from its silhouette edges away to infinity.
//
// A pixel's count is the number of times that the mesh's surface is crossed on the way from the
// light to the spot that the pixel shows, halved. It starts as the count at the eye, which is
// worked out exactly. From there to the spot, it only changes where the ray crosses a wall. The ray
// can't cross the mesh itself, as the spot is the nearest thing on it and there's no near plane to
// cut it short. So a volume needs no caps, and it makes no difference whether the eye is inside it.
//
// The faces that the light lies on are left out. The rest may be crossed an odd number of times, so
// then the count isn't halved.

import masks
import vectors { Vec3, vec3 }
import ./ball { Ball }
import ./bounds { Crate, Fences }
import ./contact { Nook, Triangle }
import ./depth { run_width }
import ./edges { Origin, Window }
import ./exact { Point }
import ./lanes
import ./mesh { Mesh, are_sound, lanes_are_tidy, most_parts }
import ./rectangle { Rectangle }
import ./sides { Slot, eye_viewpoint, first_light, side_from }
import ./source { Source }
import ./view { View }
import ./walls { Rims, Walls }

pub data Volume {
  cast: Cast,
  around_eye: u32,  // The count at the eye.
  fences: Fences,   // The count is 0 outside these.
  origin: Origin,
  walls: List<Walls>,
  // Whether a wall is edge-on, or all but. The count may then change where no wall is seen to end.
  has_gaps: Bool,
  nook: Nook,
} where walls.size <= most_batches

// A mesh has no more hinges than fit in this many batches, so a count of walls fits in an i32.
pub const most_batches = 3 * most_parts / 16

// A light that a mesh may block, and the pixels where that may show.
pub data Cast {
  source: Size,
  position: Point,
  light: Vec3<F64>,  // Where the shadow is cast from.
  lamp: Vec3<F64>,   // Where the light really is.
  is_close: Bool,    // Whether the mesh may be within `contact.range`.
  bounds: Rectangle,
}

pub simd fn casts_of(crate: Crate, view: View, sources: [Source]) -> List<Cast> {
  proved require every source in sources { source.rectangle.fits() }
  claim every cast in result { cast.source < sources.size and cast.bounds.fits() }

  var casts = List<Cast>()
  for n, source in sources {
    if source.rectangle.is_empty() { continue }
    (position, light) = (source.position, source.reach.center)

    // A close mesh may move all of the light's shadows, even if its own is out of view.
    is_close = crate.meets(Ball { center: light, radius: contact.range })
    if not (is_close or crate.meets(source.reach)) { continue }
    bounds = if is_close {
      source.rectangle
    } else {
      crate.shadow_rectangle(view, source.reach).overlap(source.rectangle)
    }

    if not bounds.is_empty() {
      casts.push(Cast { source: n, position, light, lamp: source.lamp.at, is_close, bounds })
    }
  }

  casts
}

// An edge that's on the silhouettes from the `lights` that have a bit set. From those in
// `positive`, the shadow is on the positive side of the plane through the light, `low` and `high`.
data Rim { low: u32, high: u32, lights: u8, positive: u8 }

// The edge runs from `start` to `end` in a triangle that has these `sides`.
inline fn Rim.new(start: u32, end: u32, lights: u8, sides: u8) -> Rim {
  positive = (sides ^ all_if(start > end)) >> first_light
  Rim { low: min(start, end), high: max(start, end), lights, positive }
}

// A closed mesh's silhouettes from several lights.
pub type Outlines { points: [Vec3<F64>], triangles: [[Int; 3]], sides: [u8], rims: List<Rim> }
  claim are_sound(@triangles, @points.size) and @sides.size >= @triangles.size
  claim @rims.size <= 16 * most_batches
  claim every rim in @rims { rim.low < @points.size and rim.high < @points.size }

// A triangle with no area may take either side, since its walls cancel out.
pub simd fn Outlines.new(points: [Vec3<F64>], mesh: Mesh, sides: [u8]) -> Outlines {
  proved require mesh.is_closed() and points.size == mesh.points().size
  proved require sides.size == (mesh.welded().size + 15) / 16 * 16

  var rims = List<Rim>()
  rims.reserve(sides.size / 2)
  for n, group in mesh.shape.hinges {
    invariant rims.size <= 48 * n
    invariant every rim in rims { rim.low < points.size and rim.high < points.size }

    proof lanes_are_tidy(mesh.welded(), mesh.shape.hinges, n)
    own = sides[16 * n..][..16]
    var others = [[u8(0); 16]; 3]
    for k in 0..16 {
      (others[0][k], others[1][k], others[2][k]) =
        (sides[group.partners[0][k]], sides[group.partners[1][k]], sides[group.partners[2][k]])
    }

    prove every corner in 0..3 {
      every k in 0..16 { others[corner][k] == sides[group.partners[corner][k]] }
    }

    for corner in 0..3 {
      invariant rims.size <= 48 * n + 16 * corner
      invariant every rim in rims { rim.low < points.size and rim.high < points.size }

      // At a silhouette, both triangles are on the same side of the plane through the edge and the
      // light.
      var lights = [u8(0); 16]
      for k in 0..16 {
        lights[k] = (own[k] ^ others[corner][k] ^ all_if(lanes.has_bit(group.twisted[corner], k)))
          >> first_light
      }

      // A spare lane is its own partner, so it's never on a silhouette.
      prove every k in 0..16 { 16 * n + k < mesh.welded().size or lights[k] == 0 }
      outlined = masks.bitmask_x16(k => lights[k] != 0)
      for done, k in lanes.bits_of(outlined) {
        invariant done <= lanes.lanes_in(outlined).size
          and _rest.remaining() == lanes.lanes_in(outlined)[done..]
        invariant rims.size <= 48 * n + 16 * corner + done
        invariant every rim in rims { rim.low < points.size and rim.high < points.size }

        corners = mesh.welded()[16 * n + k]
        (start, end) = (u32(corners[corner]), u32(corners[(corner + 1) % 3]))
        rims.push(Rim.new(start, end, lights[k], own[k]))
      }
    }
  }

  Outlines { points, triangles: mesh.welded(), sides, rims }
}

inline fn all_if(is_so: Bool) -> u8 {
  if is_so { 255 } else { 0 }
}

// Returns the volume from the light in a slot. If the mesh shuts the light away from the eye, by
// enclosing just one of them, it returns none, since nothing that the eye can see is lit. A light
// that lies on the mesh is never shut away.
pub simd fn Outlines.stretch(self, slot: Slot, cast: Cast, crate: Crate, view: View) -> Volume? {
  proved require cast.bounds.fits()
  claim if result is some(made) { identical(made.cast, cast) }

  fences = Fences.new(crate, cast.light, view)
  in_line = if cast.is_close or fences.may_hold_eye() { @in_line(cast.light) } else { List<Int>() }
  var nook = Nook { faces: [], is_across: false }, bearers = List<Int>(), blockers = 0
  for number in in_line {
    face = @triangle(number)
    is_near = face.may_be_near(cast.lamp)
    is_bearer = is_near and face.bears(cast.lamp)
    if is_near { nook.faces.push(face) }
    if is_bearer { bearers.push(number) }
    sides = @sides[number]
    if side_from(eye_viewpoint, sides) == side_from(first_light + slot, sides) { continue }
    if face.is_between(vec3(0.0, 0.0, 0.0), cast.light) {
      nook.is_across = not nook.is_across
      blockers += Int(not is_bearer)
    }
  }

  if not bearers.is_empty() {
    return @without(bearers, slot).volume(slot, cast, fences, u32(blockers), nook, view)
  }

  if nook.is_across { return none }
  @volume(slot, cast, fences, u32(blockers / 2), nook, view)
}

simd fn Outlines.volume(
  self,
  slot: Slot,
  cast: Cast,
  fences: Fences,
  around_eye: u32,
  take nook: Nook,
  view: View,
) -> Volume {
  proved require cast.bounds.fits()
  claim identical(result.cast, cast)

  var chosen = List.filled(@rims.size, u32(0)), count: i32 = 0
  for number, rim in @rims {
    chosen[count] = u32(number)
    count += (rim.lights >> slot) & 1
  }

  // Walls are tried on whole runs of tiles, which may reach past the bounds.
  wider = Rectangle {
    ..cast.bounds,
    left: cast.bounds.left - run_width,
    right: cast.bounds.right + run_width,
  }

  window = Window.around(wider, view.rays())
  var made = List<Walls>(), has_gaps = false
  made.reserve_exact(count.ceil_div(16))
  for numbers in chosen[..count].chunks(16) {
    invariant made.size + _rest.remaining().size <= most_batches

    var rims = Rims { count: numbers.size }
    for k, number in numbers {
      rim = @rims[number]
      (rims.low[k], rims.high[k]) = (rim.low, rim.high)
      rims.positive |= u16((rim.positive >> slot) & 1) << k
    }

    some_walls = Walls.new(rims, @points, cast.light, window)
    if some_walls.has_gaps { has_gaps = true }
    made.push(some_walls)
  }

  Volume { cast, around_eye, fences, origin: window.origin, walls: made, has_gaps, nook }
}

inline fn Outlines.triangle(self, number: Int) -> Triangle {
  proved require 0 <= number < @triangles.size

  [i, j, k] = @triangles[number]
  Triangle { a: @points[i], b: @points[j], c: @points[k] }
}

// Returns the triangles that may be within `contact.range` of the line from the eye to a light.
simd fn Outlines.in_line(self, light: Vec3<F64>) -> List<Int> {
  claim result.size <= @triangles.size and every number in result { 0 <= number < @triangles.size }

  // Two planes meet along that line, and a triangle that's all well to one side of either isn't
  // near it. If the light is at the eye, any line will do.
  across = light.unit_perpendicular() else vec3(1.0, 0.0, 0.0)
  up = (light.normalize() else vec3(0.0, 0.0, 1.0)).cross(across)
  far = contact.range + 1.0
  var quarters = List<u8>(), found = List<Int>()
  quarters.reserve_exact(@points.size)
  for point in @points {
    (x, y) = (exact.fused_dot(across, point), exact.fused_dot(up, point))
    quarters.push(u8(x > far) | (u8(x < -far) << 1) | (u8(y > far) << 2) | (u8(y < -far) << 3))
  }

  for number, [i, j, k] in @triangles {
    if quarters[i] & quarters[j] & quarters[k] == 0 { found.push(number) }
  }

  found
}

// Returns one light's outline of all but some triangles, for a count that isn't halved.
// Each triangle that's kept gives each of its edges a wall, and those cancel in pairs except on the
// silhouette and around the holes. So an edge is only given any if both of its ends are on those.
fn Outlines.without(self, left_out: [Int], slot: Slot) -> Outlines {
  proved require every number in left_out { 0 <= number < @triangles.size }

  var is_kept = List.filled(@triangles.size, true), is_outer = List.filled(@points.size, false)
  for number in left_out {
    is_kept[number] = false
    for point in @triangles[number] { is_outer[point] = true }
  }

  for rim in @rims {
    if (rim.lights >> slot) & 1 == 1 { (is_outer[rim.low], is_outer[rim.high]) = (true, true) }
  }

  var rims = List<Rim>()
  for number, corners in @triangles {
    invariant rims.size <= 3 * number

    for corner in 0..3 {
      (start, end) = (corners[corner], corners[(corner + 1) % 3])
      if is_outer[start] and is_outer[end] and is_kept[number] {
        rims.push(Rim.new(u32(start), u32(end), u8(1) << slot, @sides[number]))
      }
    }
  }

  Outlines { points: @points, triangles: @triangles, sides: @sides, rims }
}
