// A closed mesh's shadow volume, as walls that run from its silhouette edges away to infinity.
//
// A pixel's count is the number of times that the mesh's surface is crossed on the way from the
// light to the spot that the pixel shows, halved. It starts as the count at the eye, which is
// worked out exactly. From there to the spot, it only changes where the ray crosses a wall. The ray
// can't cross the mesh itself, as the spot is the nearest thing on it and there's no near plane to
// cut it short. So a volume needs no caps, and it makes no difference whether the eye is inside it.

import masks
import vectors { Vec3 }
import ./bounds { Crate, Fences }
import ./depth { run_width }
import ./edges { Origin, Window }
import ./exact { Point }
import ./lanes
import ./steps
import ./mesh { Mesh, are_sound, lanes_are_tidy, most_parts }
import ./source { Source }
import ./view { Rectangle, View }
import ./walls { Rims, Walls }

pub data Volume {
  cast: Cast,
  around_eye: u32,  // The count at the eye.
  fences: Fences,   // The count is 0 outside these.
  origin: Origin,
  walls: List<Walls>,
  has_gaps: Bool,  // Whether a wall is left out for being edge-on.
} where walls.size <= most_batches

// A mesh has no more hinges than fit in this many batches, so a count of walls fits in an i32.
pub const most_batches = 3 * most_parts / 16

// A light that a mesh may block, and the pixels where that may show.
pub data Cast { source: Size, position: Point, light: Vec3<F64>, bounds: Rectangle }

pub simd fn casts_of(crate: Crate, view: View, sources: [Source]) -> List<Cast> {
  proved require every source in sources { source.rectangle.fits() }
  claim every cast in result { cast.source < sources.size and cast.bounds.fits() }

  var casts = List<Cast>()
  for n, source in sources {
    if source.rectangle.is_empty() or not crate.meets(source.reach) { continue }
    bounds = crate.shadow_rectangle(view, source.reach).overlap(source.rectangle)
    if not bounds.is_empty() {
      casts.push(Cast { source: n, position: source.position, light: source.reach.center, bounds })
    }
  }

  casts
}

// In a triangle's sides, the eye has bit 0, and the lights have those from here on.
pub const first_light = 2

// An edge that's on the silhouettes from the `lights` that have a bit set. From those in
// `positive`, the shadow is on the positive side of the plane through the light, `low` and `high`.
data Rim { low: u32, high: u32, lights: u8, positive: u8 }

// A closed mesh's silhouettes from several lights.
pub type Outlines { points: [Vec3<F64>], triangles: [[Int; 3]], sides: [u8], rims: List<Rim> }
  claim are_sound(@triangles, @points.size) and @sides.size >= @triangles.size
  claim @rims.size <= 16 * most_batches
  claim every rim in @rims { rim.low < @points.size and rim.high < @points.size }

// A light's place among those that share a pass.
pub type Turn = Int where 0 <= it < 8 - first_light

// A triangle with no area may take either side, since its walls cancel out.
pub simd fn Outlines.new(points: [Vec3<F64>], mesh: Mesh, sides: [u8]) -> Outlines {
  proved require mesh.is_closed() and points.size == mesh.points().size
  proved require sides.size == (mesh.triangles().size + 15) / 16 * 16

  var rims = List<Rim>()
  rims.reserve(sides.size / 2)
  for n, group in mesh.shape.hinges {
    invariant rims.size <= 48 * n
    invariant every rim in rims { rim.low < points.size and rim.high < points.size }

    proof lanes_are_tidy(mesh.triangles(), mesh.shape.hinges, n)
    own = sides[16 * n..][..16]
    var others = [[u8(0); 16]; 3]
    for k in 0..16 {
      (others[0][k], others[1][k], others[2][k]) =
        (sides[group.partners[0][k]], sides[group.partners[1][k]], sides[group.partners[2][k]])
    }

    prove every corner in 0..3 {
      every k in 0..16 { others[corner][k] == sides[group.partners[corner][k]] }
    }

    for corner in 0..3 {
      invariant rims.size <= 48 * n + 16 * corner
      invariant every rim in rims { rim.low < points.size and rim.high < points.size }

      // At a silhouette, both triangles are on the same side of the plane through the edge and the
      // light.
      var lights = [u8(0); 16]
      for k in 0..16 {
        lights[k] = (own[k] ^ others[corner][k] ^ all_if(lanes.has_bit(group.twisted[corner], k)))
          >> first_light
      }

      // A spare lane is its own partner, so it's never on a silhouette.
      prove every k in 0..16 { 16 * n + k < mesh.triangles().size or lights[k] == 0 }
      outlined = masks.bitmask_x16(k => lights[k] != 0)
      for done, k in lanes.bits_of(outlined) {
        invariant done <= lanes.lanes_in(outlined).size
          and _rest.remaining() == lanes.lanes_in(outlined)[done..]
        invariant rims.size <= 48 * n + 16 * corner + done
        invariant every rim in rims { rim.low < points.size and rim.high < points.size }

        corners = mesh.triangles()[16 * n + k]
        (start, end) = (u32(corners[corner]), u32(corners[(corner + 1) % 3]))
        positive = (own[k] ^ all_if(start > end)) >> first_light
        rims.push(Rim { low: min(start, end), high: max(start, end), lights: lights[k], positive })
      }
    }
  }

  Outlines { points, triangles: mesh.triangles(), sides, rims }
}

inline fn all_if(is_so: Bool) -> u8 {
  if is_so { 255 } else { 0 }
}

// Returns the volume from the nth light. If the mesh shuts the light away from the eye, by
// enclosing just one of them, it returns none, since nothing that the eye can see is lit.
pub simd fn Outlines.stretch(self, n: Turn, cast: Cast, crate: Crate, view: View) -> Volume? {
  proved require cast.bounds.fits()
  claim if result is some(made) { identical(made.cast, cast) }

  fences = Fences.new(crate, cast.light, view)
  crossings = if fences.may_hold_eye() { @crossings(n, cast.light) } else { 0 }
  if crossings % 2 == 1 { return none }

  var chosen = List.filled(@rims.size, u32(0)), count: i32 = 0
  for number, rim in @rims {
    chosen[count] = u32(number)
    count += (rim.lights >> n) & 1
  }

  // Walls are tried on whole runs of tiles, which may reach past the bounds.
  wider = Rectangle {
    ..cast.bounds,
    left: cast.bounds.left - run_width,
    right: cast.bounds.right + run_width,
  }

  window = Window.around(wider, view.rays())
  var made = List<Walls>(), has_gaps = false
  made.reserve_exact(count.ceil_div(16))
  for numbers in chosen[..count].chunks(16) {
    var rims = Rims { count: numbers.size }
    for k, number in numbers {
      rim = @rims[number]
      (rims.low[k], rims.high[k]) = (rim.low, rim.high)
      rims.positive |= u16((rim.positive >> n) & 1) << k
    }

    some_walls = Walls.new(rims, @points, cast.light, window)
    if some_walls.showing != lanes.first_bits(rims.count) { has_gaps = true }
    made.push(some_walls)
  }

  Volume {
    cast,
    around_eye: u32(crossings / 2),
    fences,
    origin: window.origin,
    walls: made,
    has_gaps,
  }
}

// Counts the triangles between the eye and the nth light.
simd fn Outlines.crossings(self, n: Turn, light: Vec3<F64>) -> Int {
  claim 0 <= result <= @triangles.size

  // Two planes meet along the line to the light, and a triangle that's all on one side of either
  // isn't on that line.
  across = light.unit_perpendicular() else return 0
  up = light.normalize_or_zero().cross(across)
  var quarters = List<u8>(), count = 0
  quarters.reserve_exact(@points.size)
  for point in @points {
    (x, y) = (exact.fused_dot(across, point), exact.fused_dot(up, point))
    quarters.push(u8(x > 1.0) | (u8(x < -1.0) << 1) | (u8(y > 1.0) << 2) | (u8(y < -1.0) << 3))
  }

  for triangle, [i, j, k] in @triangles {
    if quarters[i] & quarters[j] & quarters[k] != 0 { continue }
    if (@sides[triangle] ^ (@sides[triangle] >> (first_light + n))) & 1 == 0 { continue }
    (a, b, c) = (@points[i], @points[j], @points[k])
    turn = steps.orientation(a, b - a, light)
    count += Int(
      steps.orientation(b, c - b, light) == turn and steps.orientation(c, a - c, light) == turn
    )
  }

  count
}
