// The package's method, written plainly: every face is tried at every pixel, and nothing is
// skipped. The package has to give the same frame to the last bit.

import big { Integer }
import shadows { Camera, Color, Edge, Light, Object, Scene, Texture }
import vectors { Vec2, Vec3 }
import extra/space { Affine, Quat }
import /src/exact { Point, Vector, close_cross, fused_dot, orientation }
import /src/plane { Plane }
import /src/ray { Ray, Rays, ray_length }
import /src/view { View }

data Span { through: Vector, along: Vector }

// A ray is inside an edge if their volume has the sign `inside`.
data Face { edges: [Span; 3], inside: Int, plane: Span, height: F64 }

fn Face.covers(self, ray: Ray) -> Bool { @edges.all(edge => edge.side_of(ray) == @inside) }

// Whole numbers are slow, so floats answer where they're clear by hundreds of times their rounding.
fn Span.side_of(self, ray: Ray) -> Int {
  (a, b, c) = (@through.floats(), @along.floats(), ray.floats())
  volume = a.dot(b.cross(c))
  if volume * volume > 1e-24 * a.length_squared() * b.length_squared() * c.length_squared() {
    return if volume > 0.0 { 1 } else { -1 }
  }

  ray.orientation(@through, @along)
}

fn Face.nearness(self, ray: Ray) -> F64 {
  min(ray.volume(@plane.through, @plane.along) / (@height * ray_length), 1e35)
}

// A depth buffer's nearness is stepped in F32s from the corner of a tile of 8 by 8, unless that
// would lose too many bits.
fn Face.depth(self, view: View, x: Int, y: Int) -> F32 {
  (through, along, rays) = (@plane.through.floats(), @plane.along.floats(), view.rays())
  (normal, scale) = (through.cross(along), 1.0 / @height)
  (per_x, per_y) = (normal.dot(rays.per_x) * scale, normal.dot(rays.per_y) * scale)
  corner = normal.dot(rays.first) * scale + per_x * F64(x - x % 8) + per_y * F64(y - y % 8)
  stepped = F32(corner) + (F32(per_x) * F32(x % 8) + F32(per_y) * F32(y % 8))

  spread = 8.0 * (per_x.abs() + per_y.abs())
  error = 8.0 * exact.rounding * exact.size(through) * exact.size(along) * scale.abs()
  least = (error + (corner.abs() + spread) / 4_194_304.0) * 262_144.0
  is_trusted = @height.abs() >= 0.5 and (corner - spread >= least or F64(stepped) >= least)
  if is_trusted { stepped } else { F32(@nearness(view.exact_ray(x, y))) }
}

data Triangle { face: Face, plane: Plane, object: Int, number: Int }

// Only a turn's direction counts. This rounds just as the package does.
fn direction_of(turn: Quat<F64>) -> Quat<F64> {
  var parts = turn.parts
  if (parts.sum(part => part * part) - 1.0).abs() < 2e-15 { return turn }
  largest = parts.map(part => part.abs()).max() else panic("there are four")
  for edit part in parts { part /= largest }
  length = parts.sum(part => part * part).sqrt()
  for edit part in parts { part /= length }
  Quat { parts }
}

fn points_of(object: Object) -> List<Point> {
  transform =
    Affine.from_scale_rotation_translation(object.scale, direction_of(object.turn), object.at)
  object.mesh.points().map(point => {
    Point.nearest(transform.transform_point(point)) else panic("the scene was drawn")
  })
}

fn edges_of(a: Point, b: Point, c: Point, eye: Point) -> [Span; 3] {
  [
    Span { through: a.minus(eye), along: b.minus(a) },
    Span { through: b.minus(eye), along: c.minus(b) },
    Span { through: c.minus(eye), along: a.minus(c) },
  ]
}

fn triangles_of(scene: Scene, eye: Point) -> List<Triangle> {
  var triangles = List<Triangle>()
  for n, object in scene.objects {
    points = points_of(object)
    for number, [i, j, k] in object.mesh.triangles() {
      (a, b, c) = (points[i], points[j], points[k])
      plane = Span { through: b.minus(a), along: c.minus(a) }
      height = exact.close_volume(a.minus(eye), plane.through, plane.along)
      if height == 0.0 { continue }
      inside = if height > 0.0 { 1 } else { -1 }
      face = Face { edges: edges_of(a, b, c, eye), inside, plane, height }
      triangles.push(Triangle { face, plane: Plane.new(eye, a, b, c), object: n, number })
    }
  }

  triangles
}

fn dot(u: Vector, v: Vector) -> Integer {
  Integer.from_i128(i128(u.x) * v.x + i128(u.y) * v.y + i128(u.z) * v.z)
}

// Whether a light is less than two steps from a triangle's corner, edge or inside, in whole
// numbers.
fn lies_on(light: Point, a: Point, b: Point, c: Point) -> Bool {
  (u, v) = (b.minus(a), c.minus(a))
  height = exact.dot(exact.cross(u, v), light.minus(a))
  if F64(height).abs() > 3.0 * u.floats().length() * v.floats().length() { return false }

  var is_over = true
  for (start, end, other) in [(a, b, c), (b, c, a), (c, a, b)] {
    (along, offset, inward) = (end.minus(start), light.minus(start), other.minus(start))
    (length, passed) = (dot(along, along), dot(along, offset))
    excess = dot(offset, offset).sub_int(4)
    is_beside = passed.sign() > 0 and passed.compare(length) < 0
    if excess.sign() < 0 or (is_beside and excess.mul(length).compare(passed.pow(2)) < 0) {
      return true
    }

    is_over =
      is_over and length.mul(dot(offset, inward)).compare(passed.mul(dot(along, inward))) > 0
  }

  area = dot(u, u).mul(dot(v, v)).sub(dot(u, v).pow(2))
  is_over and Integer.from_i128(height).pow(2).compare(area.mul_int(4)) < 0
}

fn is_between(from: Point, to: Point, a: Point, b: Point, c: Point) -> Bool {
  plane = Span { through: b.minus(a), along: c.minus(a) }
  orientation(a.minus(from), plane.through, plane.along)
      != orientation(a.minus(to), plane.through, plane.along)
    and edges_of(a, b, c, from)
        .sum(edge => orientation(edge.through, edge.along, to.minus(from)))
        .abs()
      == 3
}

fn casters_of(scene: Scene) -> List<List<(Point, Point, Point)>> {
  scene.objects.filter(object => object.casts_shadow and object.mesh.is_closed()).map(object => {
    points = points_of(object)
    object.mesh.triangles().map(([i, j, k]) => (points[i], points[j], points[k]))
  })
}

// Returns where a light's shadows are cast from. If it lies on a face, other than exactly on one
// that's square to an axis, that's the middle of the spots around it that are in the open.
fn origin_of(light: Point, scene: Scene, eye: Point) -> Point {
  meshes = casters_of(scene)
  is_askew = meshes.any(mesh => mesh.any(((a, b, c)) => {
    is_flush =
      a.x == b.x == c.x == light.x or a.y == b.y == c.y == light.y or a.z == b.z == c.z == light.z
    not is_flush and lies_on(light, a, b, c)
  }))

  if not is_askew { return light }
  var open = List<Vec3<F64>>()
  for x in -54..=54 by 36 {
    for y in -54..=54 by 36 {
      for z in -54..=54 by 36 {
        offset = Vector { x, y, z }.floats()
        if open_spot(light, offset, meshes, eye) is not none { open.push(offset) }
      }
    }
  }

  total = Vec3 { x: open.sum(v => v.x), y: open.sum(v => v.y), z: open.sum(v => v.z) }
  open_spot(light, total.map(part => (part / F64(open.size)).round()), meshes, eye) else light
}

fn open_spot(
  light: Point,
  offset: Vec3<F64>,
  meshes: [List<(Point, Point, Point)>],
  eye: Point,
) -> Point? {
  spot = try Point.nearest((light.floats() + offset) * (1.0 / exact.steps_per_unit))
  for mesh in meshes {
    if mesh.count(((a, b, c)) => is_between(eye, spot, a, b, c)) % 2 == 1 { return none }
    if mesh.any(((a, b, c)) => is_between(light, spot, a, b, c) and not lies_on(light, a, b, c)) {
      return none
    }
  }

  spot
}

// `step` is what a ray's count of the faces between it and the light gains as it crosses the wall.
data Wall { face: Face, step: Int }

data Source { light: Light, offset: Vec3<F64>, around_eye: Int, walls: List<Wall> }

fn source_of(light: Light, scene: Scene, eye: Point) -> Source {
  lamp = Point.nearest(light.at) else panic("the scene was drawn")
  at = origin_of(lamp, scene, eye)
  var source = Source { light, offset: lamp.minus(eye).floats(), around_eye: 0, walls: [] }
  for object in scene.objects {
    if not (object.casts_shadow and object.mesh.is_closed()) { continue }
    points = points_of(object)

    // For each edge, how many more of its triangles are on the positive side of its wall.
    var balances = Map<Edge, Int>()
    for [i, j, k] in object.mesh.triangles() {
      (a, b, c) = (points[i], points[j], points[k])
      if lies_on(lamp, a, b, c) { continue }
      side = orientation(a.minus(at), b.minus(a), c.minus(a))
      for (start, end) in [(i, j), (j, k), (k, i)] {
        edge = Edge { low: min(start, end), high: max(start, end) }
        balances.get_or_insert(edge, 0) += if (side > 0) == (start < end) { 1 } else { -1 }
      }

      source.around_eye += Int(is_between(eye, at, a, b, c))
    }

    for edge, balance in balances {
      if balance == 0 { continue }
      face = stretch(points[edge.low], points[edge.high], at, eye) else continue
      source.walls.push(Wall { face, step: -face.inside * balance })
    }
  }

  source
}

fn stretch(a: Point, b: Point, light: Point, eye: Point) -> Face? {
  plane = Span { through: a.minus(light), along: b.minus(a) }
  height = exact.close_volume(plane.through, plane.along, light.minus(eye))
  if height == 0.0 { return none }
  edges = [
    Span { through: a.minus(eye), along: b.minus(a) },
    Span { through: b.minus(eye), along: eye.minus(light) },
    Span { through: a.minus(eye), along: light.minus(eye) },
  ]

  Face { edges, inside: if height > 0.0 { -1 } else { 1 }, plane, height }
}

fn Source.count(self, ray: Ray, depth: F32) -> Int {
  lifted = F64(depth * (1.0 + 1.0 / 65_536.0))
  @around_eye + @walls.sum(wall => {
    if wall.face.covers(ray) and wall.face.nearness(ray) > lifted { wall.step } else { 0 }
  })
}

fn Source.strength(self, spot: Vec3<F32>, corner: Vec3<F64>, normal: Vec3<F64>) -> F32 {
  (to, reach) = (@offset.to_f32() - spot, @light.reach * exact.steps_per_unit)
  distance_squared = to.x * to.x + to.y * to.y + to.z * to.z + 1.0
  height = exact.fused_dot(normal, @offset) - exact.fused_dot(normal, corner)
  fade = 1.0 - distance_squared * F32(1.0 / max(reach * reach, 1.0))
  if height < 2.0 or fade <= 0.0 { return 0.0 }
  min(F32(height) / distance_squared.sqrt(), 1.0) * fade * fade
}

fn parts(color: Color) -> [F32; 3] { [F32(color.red), F32(color.green), F32(color.blue)] }

fn encode(light: fn(Int) -> F32) -> u32 {
  var pixel: u32 = 0
  for part in 0..3 {
    pixel = (pixel << 8) | u32((min(light(part), 1.0).sqrt() * 255.0 + 0.5).to_int_clamped(0, 255))
  }

  pixel
}

// The u or the v of a pixel's place, and how fast it moves across and down the frame.
data Place { at: F64, per_x: F32, per_y: F32 }

// This rounds just as the package does.
fn Triangle.place(self, object: Object, axis: Int, rays: Rays, x: Int, y: Int) -> Place {
  coordinates = object.mesh.coordinates() else panic("the scene was drawn")
  (repeat, shift) = (object.repeat.component(axis), object.shift.component(axis))
  at_corners = coordinates[@number].map(pair => pair.component(axis))
  first = at_corners[0]
  start = first.mul_add(repeat, -(first * repeat).trunc()) + (shift - shift.trunc())

  // The place is `start`, plus the ray's dot product with `over`, divided by that with `under`.
  corners = @face.edges.map(edge => edge.through.floats())
  over = close_cross(corners[2], corners[0]) * ((at_corners[1] - first) * repeat)
    + close_cross(corners[0], corners[1]) * ((at_corners[2] - first) * repeat)
  under = close_cross(@face.plane.through.floats(), @face.plane.along.floats())
  scale = 1.0 / dot_with_ray(under, rays, x, y)
  moved = dot_with_ray(over, rays, x, y) * scale
  speeds = [rays.per_x, rays.per_y].map(step => {
    F32(moved.mul_add(-fused_dot(under, step), fused_dot(over, step)) * scale)
  })

  Place { at: start + moved, per_x: speeds[0], per_y: speeds[1] }
}

fn dot_with_ray(v: Vec3<F64>, rays: Rays, x: Int, y: Int) -> F64 {
  in_row = fused_dot(v, rays.per_x).mul_add(F64(x), fused_dot(v, rays.first))
  fused_dot(v, rays.per_y).mul_add(F64(y), in_row)
}

// Returns the first and last-plus-one row or column of the block that holds a place. What's left at
// the texture's edge belongs to the block before it.
fn Place.block(self, side: Int, size: Int) -> (Int, Int) {
  var start = ((@at - @at.floor()) * F64(size)).to_int_clamped(0, size - 1) / side * side
  if start > 0 and start + side > size { start -= side }
  (start, if size - (start + side) < side { size } else { start + side })
}

// Returns the average amount of the block that holds a place, rounded to the nearest level.
fn amount_at(texture: Texture, u: Place, v: Place, part: Int) -> F32 {
  (width, height) = (texture.width(), texture.height())
  across = Vec2 { x: u.per_x * F32(width), y: v.per_x * F32(height) }.length_squared()
  down = Vec2 { x: u.per_y * F32(width), y: v.per_y * F32(height) }.length_squared()
  limit = 2.25 * if across > down { across } else { down }
  var side = 4_096
  while side > 1 and F32(side * side) > limit { side /= 2 }

  ((left, right), (top, bottom)) = (u.block(side, width), v.block(side, height))
  var levels = List<Int>()
  for y in top..bottom {
    for x in left..right {
      levels.push(texture.texels()[y * width + x].be_bytes()[1 + part])
    }
  }

  level = (F64(levels.sum(n => n * n)) / F64(levels.size)).sqrt().round()
  F32(level * level) * F32(1.0 / (255.0 * 255.0))
}

data World { scene: read Scene, view: View, triangles: List<Triangle>, sources: List<Source> }

fn World.nearest(self, ray: Ray) -> Triangle? {
  var best: Triangle? = none
  for triangle in @triangles {
    if not triangle.face.covers(ray) { continue }
    if best is some(rival) and triangle.plane.compare(rival.plane, ray) is :farther { continue }
    best = triangle
  }

  best
}

fn World.pixel(self, x: Int, y: Int) -> u32 {
  (ray, rays) = (@view.exact_ray(x, y), @view.rays())
  triangle = @nearest(ray) else return encode(part => parts(@scene.background)[part])
  (face, object) = (triangle.face, @scene.objects[triangle.object])
  depth = face.depth(@view, x, y)
  corner = rays.at(F64(x - x % 8), F64(y - y % 8)).to_f32()
  heading = corner + rays.per_x.to_f32() * F32(x % 8) + rays.per_y.to_f32() * F32(y % 8)
  across = exact.close_cross(face.plane.through.floats(), face.plane.along.floats())
  normal = across.normalize_or_zero() * -face.height.sign()

  var totals = [0; 3]
  for source in @sources {
    strength = source.strength(heading * (1.0 / depth), face.edges[0].through.floats(), normal)
    if strength == 0.0 or source.count(ray, depth) != 0 { continue }
    for part, color in parts(source.light.color) {
      share = (strength * (color * 65_536.0)).to_int_clamped(0, 1 << 30)
      totals[part] += if source.light.is_gloom { -share } else { share }
    }
  }

  encode(part => {
    light = max(F32(min(totals[part], 1 << 30)) / 65_536.0 + parts(@scene.ambient)[part], 0.0)
    amounts = [object.texture, object.glow_texture].map(texture => {
      image = texture else return F32(1)
      (u, v) = (triangle.place(object, 0, rays, x, y), triangle.place(object, 1, rays, x, y))
      amount_at(image, u, v, part)
    })

    parts(object.color)[part] * amounts[0] * light + parts(object.glow)[part] * amounts[1]
  })
}

// Returns the pixels of a scene that the package doesn't refuse.
pub fn render(scene: Scene, camera: Camera) -> List<u32> {
  view = View.new(camera) catch _ { panic("the scene was drawn") }
  sources = scene.lights.map(light => source_of(light, scene, view.eye))
  world = World { scene, view, triangles: triangles_of(scene, view.eye), sources }
  List.filled_by(camera.width * camera.height, n => world.pixel(n % camera.width, n / camera.width))
}
