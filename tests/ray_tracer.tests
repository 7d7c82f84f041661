// A slow, plain ray tracer, which says what a frame should be. It uses none of the package's
// geometry.

import shadows { Camera, Color, Frame, Mesh, Object, Scene, Texture }
import vectors { Vec2, Vec3, vec2, vec3 }

type V = Vec3<F64>

data Triangle { a: V, b: V, c: V, object: Int, number: Int, casts_shadow: Bool }

// Ties are settled as if each mesh had moved down a little, and then less toward -x and -z.
const nudge = vec3(-1e-10, -1e-6, -1e-14)

// The corners of each of a mesh's triangles.
pub type Model = List<[V; 3]>

// A model is closed if each line between two different corners is the side of an even number of
// triangles.
pub fn is_closed(model: Model) -> Bool {
  var sides = List<(V, V)>()
  for [a, b, c] in model {
    if a != b and b != c and c != a { sides.extend([(a, b), (b, c), (c, a)]) }
  }

  sides.all(((a, b)) => sides.count(side => side == (a, b) or side == (b, a)) % 2 == 0)
}

fn triangles_of(scene: Scene, models: [Model]) -> List<Triangle> {
  var triangles = List<Triangle>()
  for n, object in scene.objects {
    casts_shadow = object.casts_shadow and is_closed(models[n])
    for number, corners in models[n] {
      placed = corners.map(p => object.turn.rotate(p.times(object.scale)) + object.at + nudge)
      triangles.push(Triangle {
        a: placed[0],
        b: placed[1],
        c: placed[2],
        object: n,
        number,
        casts_shadow,
      })
    }
  }

  triangles
}

// Returns how many times `direction` it is from `start` to the triangle.
fn Triangle.distance(self, start: V, direction: V) -> F64? {
  normal = (@b - @a).cross(@c - @a)
  distance = normal.dot(@a - start) / normal.dot(direction)
  if not (distance > 0.0 and distance.is_finite()) { return none }
  if @surrounds(start + direction * distance) { distance } else { none }
}

fn Triangle.sides(self) -> [(V, V); 3] { [(@a, @b), (@b, @c), (@c, @a)] }

// Whether a point is in the triangle, or straight above or below it.
fn Triangle.surrounds(self, point: V) -> Bool {
  normal = (@b - @a).cross(@c - @a)
  @sides().all(((p, q)) => (q - p).cross(point - p).dot(normal) >= 0.0)
}

// A light lies on a face if it's closer than this.
const two_steps = 2.0 / 1_048_576.0

fn Triangle.bears(self, light: V) -> Bool {
  point = light + nudge
  if (@b - @a).cross(@c - @a).normalize() is some(normal) and @surrounds(point) {
    return normal.dot(point - @a).abs() < two_steps
  }

  @sides().any(((p, q)) => {
    part = (point - p).dot(q - p) / (q - p).length_squared()
    (p.mix(q, part.clamp(0.0, 1.0)) - point).length() < two_steps
  })
}

// NOTES.md says that a spot is tested for shadow this part of the way back to the eye.
const lift = 1.0 / 65_536.0

// The shadow is cast as if the light had moved by `shift`.
fn is_hidden(triangles: [Triangle], light: V, shift: V, spot: V) -> Bool {
  triangles.any(
    triangle => triangle.casts_shadow
      and triangle.distance(spot, light + shift - spot) is some(d)
      and d < 1.0
      and not triangle.bears(light)
  )
}

fn parts(color: Color) -> V { vec3(color.red, color.green, color.blue) }

// Returns the direction from the eye through a point of the frame.
pub fn ray_through(camera: Camera, x: F64, y: F64) -> V {
  forward = (camera.target - camera.eye).normalize_or_zero()
  right = forward.cross(camera.up).normalize_or_zero()
  pixel = 2.0 * (camera.field_of_view.to_radians() / 2.0).tan() / F64(camera.height)
  forward
    + right * ((x - F64(camera.width) / 2.0) * pixel)
    + right.cross(forward) * ((F64(camera.height) / 2.0 - y) * pixel)
}

// The shadows of a light that lies on a face may be off by as much as one of these would cause.
const small_moves = List.filled_by(27, n => {
  vec3(F64(n % 3 - 1), F64(n / 3 % 3 - 1), F64(n / 9 - 1)).normalize_or_zero() * 1e-4
})

// Returns the light that may reach the eye through a point of the frame. There's only one answer,
// unless `may_move` lets in `small_moves`.
fn trace_ray(
  scene: Scene,
  triangles: [Triangle],
  camera: Camera,
  x: F64,
  y: F64,
  may_move: Bool,
) -> List<V> {
  ray = ray_through(camera, x, y)
  hits =
    triangles.filter_map(triangle => triangle.distance(camera.eye, ray).map(d => (d, triangle)))
  (distance, triangle) = hits.min_by(hit => hit.0) else return [parts(scene.background)]
  object = scene.objects[triangle.object]
  spot = camera.eye + ray * distance
  normal = (triangle.b - triangle.a).cross(triangle.c - triangle.a).normalize_or_zero()
  outward = if normal.dot(ray) < 0.0 { normal } else { -normal }

  // A surface that only the nudge keeps off the eye is in the same shadows as the eye.
  lifted = if distance < 1e-4 { camera.eye } else { camera.eye.mix(spot, 1.0 - lift) }
  var totals: List<V> = [parts(scene.ambient)]
  for light in scene.lights {
    to_light = light.at - spot
    if outward.dot(to_light + nudge) < two_steps { continue }  // It's on the face, or behind it.
    slant = outward.dot(to_light.normalize_or_zero())
    if to_light.length() >= light.reach { continue }
    shifts: List<V> = if may_move and triangles.any(face => face.bears(light.at)) {
      small_moves
    } else {
      [vec3(0.0, 0.0, 0.0)]
    }

    hidden = shifts.count(shift => is_hidden(triangles, light.at, shift, lifted))
    if hidden == shifts.size { continue }
    fade = 1.0 - (to_light.length() / light.reach).powi(2)
    share = parts(light.color) * (slant * fade * fade)
    lit = totals.map(total => if light.is_gloom { total - share } else { total + share })
    totals = if hidden == 0 { lit } else { totals + lit }
  }

  totals = totals.map(total => total.map(part => max(part, 0.0)))
  colors = triangle.tinted(object.color, object.texture, object, camera, x, y)
  glows = triangle.tinted(object.glow, object.glow_texture, object, camera, x, y)
  totals.flat_map(total => colors.flat_map(color => glows.map(glow => color.times(total) + glow)))
}

// Returns the place that a point of the frame shows, if the triangle's plane went on forever.
fn Triangle.place(self, object: Object, camera: Camera, x: F64, y: F64) -> Vec2<F64> {
  (normal, ray) = ((@b - @a).cross(@c - @a), ray_through(camera, x, y))
  spot = camera.eye + ray * (normal.dot(@a - camera.eye) / normal.dot(ray))
  [first, second, third] = (object.mesh.coordinates() else panic("it was drawn"))[@number]
  b_share = (spot - @a).cross(@c - @a).dot(normal) / normal.length_squared()
  c_share = (@b - @a).cross(spot - @a).dot(normal) / normal.length_squared()
  (first + (second - first) * b_share + (third - first) * c_share).times(object.repeat)
    + object.shift
}

// Returns what a color may be at a point of the frame. Near a change of side, there are two
// answers.
fn Triangle.tinted(
  self,
  color: Color,
  texture: Texture?,
  object: Object,
  camera: Camera,
  x: F64,
  y: F64,
) -> List<V> {
  image = texture else return [parts(color)]
  size = vec2(F64(image.width()), F64(image.height()))
  across = @place(object, camera, x + 5e-4, y) - @place(object, camera, x - 5e-4, y)
  down = @place(object, camera, x, y + 5e-4) - @place(object, camera, x, y - 5e-4)
  span = max(across.times(size).length(), down.times(size).length()) / 1e-3
  texel = @place(object, camera, x, y).times(size).map(n => n.floor())
  (column, row) =
    (texel.x.floor_mod(size.x).to_int_clamped(), texel.y.floor_mod(size.y).to_int_clamped())
  [0.99, 1.01].map(leeway => {
    var side = 1
    while F64(2 * side) <= 1.5 * span * leeway and side < 4_096 { side *= 2 }
    parts(color).times(block_amounts(image, column, row, side))
  })
}

// Returns the first and last-plus-one of the rows or columns that share a block with one. A block
// that the texture's edge would cut short is part of the one before it.
fn block_around(line: Int, side: Int, size: Int) -> (Int, Int) {
  var start = 0
  while start + side <= line and start + 2 * side <= size { start += side }
  (start, if start + 2 * side <= size { start + side } else { size })
}

fn block_amounts(texture: Texture, column: Int, row: Int, side: Int) -> V {
  (left, right) = block_around(column, side, texture.width())
  (top, bottom) = block_around(row, side, texture.height())
  var total = vec3(0.0, 0.0, 0.0), count = 0.0
  for y in top..bottom {
    for x in left..right {
      total = total + levels_of(texture.texels()[y * texture.width() + x]).map(n => n * n)
      count += 1.0
    }
  }

  total.map(part => ((part / count).sqrt().round() / 255.0).powi(2))
}

fn levels_of(pixel: u32) -> V {
  vec3(F64(pixel >> 16), F64((pixel >> 8) & 255), F64(pixel & 255))
}

fn shows(pixel: u32, light: V) -> Bool {
  (light.map(part => min(part, 1.0).sqrt() * 255.0) - levels_of(pixel)).max_abs_component() <= 1.0
}

// Where an edge is within a hundredth of a pixel of a pixel's middle, either side of it is right.
// The last four find what's on an edge that runs exactly through the middle, and is lifted out of a
// shadow that ends at that same edge.
const offsets = [
  (0.000_31, 0.000_17),
  (0.01, 0.003),
  (-0.003, 0.01),
  (-0.01, -0.003),
  (0.003, -0.01),
  (1e-5, 3e-6),
  (-3e-6, 1e-5),
  (-1e-5, -3e-6),
  (3e-6, -1e-5),
]

pub fn model_of(mesh: Mesh) -> Model {
  mesh.triangles().map(([a, b, c]) => [mesh.points()[a], mesh.points()[b], mesh.points()[c]])
}

// Returns the pixels of a frame that the ray tracer doesn't agree with.
pub fn wrong_pixels(
  frame: Frame,
  scene: Scene,
  camera: Camera,
  may_move: Bool = false,
) -> List<(Int, Int)> {
  wrong_pixels_for(
    scene.objects.map(object => model_of(object.mesh)),
    frame,
    scene,
    camera,
    may_move,
  )
}

// The same, with a model in place of each object's mesh, which it never looks at.
pub fn wrong_pixels_for(
  models: [Model],
  frame: Frame,
  scene: Scene,
  camera: Camera,
  may_move: Bool = false,
) -> List<(Int, Int)> {
  triangles = triangles_of(scene, models)
  var wrong = List<(Int, Int)>()
  for y in 0..camera.height {
    for x in 0..camera.width {
      // The lights are first tried where they are, which is much quicker.
      is_right = [false, may_move].any(is_moved => offsets.any(((right, down)) => {
        trace_ray(scene, triangles, camera, F64(x) + 0.5 + right, F64(y) + 0.5 + down, is_moved)
          .any(light => shows(frame.pixel(x, y), light))
      }))

      if not is_right { wrong.push((x, y)) }
    }
  }

  wrong
}
