// Scenes for the tests to draw.

import random
import random { Rng }
import shadows { Camera, Color, Light, Mesh, Object, Scene, Texture, rgb }
import vectors { Vec2, Vec3, vec2, vec3 }
import extra/space { Quat }

// A test gives its one seed to several helpers. If they all drew the same numbers, their choices
// would go together, and some mixes would never come up. So each has a stream of its own. Changing
// a salt changes the scenes of the tests that have fixed seeds.
pub table Stream | salt: Int {
  medley         | 1
  mounted        | 2
  textured       | 3
  glowing        | 4
  gloomy         | 5
  any_shot       | 6
  any_gloom      | 7
}

pub fn Stream.rng(self, seed: Int) -> Rng { random.new(seed ^ @salt) }

// A square with sides of 2, which is open.
pub fn sheet() -> Mesh {
  corners = [vec3(-1.0, 0.0, -1.0), vec3(1.0, 0.0, -1.0), vec3(1.0, 0.0, 1.0), vec3(-1.0, 0.0, 1.0)]
  Mesh.new(corners, [[0, 1, 2], [0, 2, 3]])
}

pub fn ground() -> Object { Object { mesh: sheet(), scale: vec3(20.0, 1.0, 20.0) } }

// A block that's 1 thick, with the middle of its top at the origin.
pub fn floor(side: F64) -> Object {
  Object { mesh: shadows.cube(), at: vec3(0.0, -0.5, 0.0), scale: vec3(side, 1.0, side) }
}

// Returns the points and the triangles for one mesh of cubes, with eight points for each.
pub fn cubes_at(middles: [Vec3<F64>]) -> (List<Vec3<F64>>, List<[Int; 3]>) {
  cube = shadows.cube()
  var points = List<Vec3<F64>>(), triangles = List<[Int; 3]>()
  for n, middle in middles {
    points.extend(cube.points().map(point => point + middle))
    triangles.extend(cube.triangles().map(([a, b, c]) => [a + 8 * n, b + 8 * n, c + 8 * n]))
  }

  (points, triangles)
}

fn between(edit rng: Rng, low: F64, high: F64) -> F64 { low + (high - low) * rng.float() }

pub fn any_spot(edit rng: Rng, span: F64) -> Vec3<F64> {
  vec3(between(edit rng, -span, span), between(edit rng, 0.1, span), between(edit rng, -span, span))
}

fn any_color(edit rng: Rng) -> Color {
  rgb(between(edit rng, 0.2, 1.0), between(edit rng, 0.2, 1.0), between(edit rng, 0.2, 1.0))
}

// A closed surface that may well pass through itself, and whose triangles wind both ways.
fn crumpled_ball(edit rng: Rng) -> Mesh {
  points = List.filled_by(5, _ => any_spot(edit rng, 1.0))
  Mesh.new(points, [[0, 1, 3], [1, 2, 3], [0, 2, 3], [0, 1, 4], [1, 2, 4], [0, 2, 4]])
}

fn any_object(edit rng: Rng) -> Object {
  mesh = match rng.below(6) {
    0 => sheet()
    1 => crumpled_ball(edit rng)
    2 => shadows.lathe([vec2(0.5, 0.0), vec2(1.0, 0.0), vec2(0.7, 0.4), vec2(0.5, 0.0)], 4)
    else => shadows.cube()
  }

  mirror = if rng.chance(0.3) { -1.0 } else { 1.0 }
  Object {
    mesh,
    at: any_spot(edit rng, 2.0),
    turn: Quat.from_rotation_vector(any_spot(edit rng, 3.0)),
    scale: vec3(between(edit rng, 0.3, 2.5) * mirror, between(edit rng, 0.3, 2.5), 1.0),
    color: any_color(edit rng),
    glow: if rng.chance(0.2) { rgb(0.1, 0.0, 0.2) } else { rgb(0.0, 0.0, 0.0) },
    casts_shadow: rng.chance(0.9),
  }
}

pub fn any_light(edit rng: Rng) -> Light {
  Light {
    at: any_spot(edit rng, 4.0),
    reach: between(edit rng, 1.0, 12.0),
    color: any_color(edit rng),
  }
}

// A few shapes that overlap, with a camera that may be among them or inside one.
pub fn jumble(seed: Int, width: Int, height: Int) -> (Scene, Camera) {
  var rng = random.new(seed), objects: List<Object> = [ground()]
  for _ in 0..rng.between(1, 4) { objects.push(any_object(edit rng)) }
  lights = List.filled_by(rng.between(1, 3), _ => any_light(edit rng))
  scene = Scene { objects, lights, ambient: rgb(0.05, 0.04, 0.03), background: rgb(0.0, 0.1, 0.3) }
  camera = Camera {
    eye: any_spot(edit rng, 4.0),
    target: any_spot(edit rng, 1.0),
    width,
    height,
    field_of_view: between(edit rng, 30.0, 120.0),
  }

  (scene, camera)
}

// Returns a corner of one of an object's triangles, the middle of an edge, or any other spot on it.
fn spot_on(object: Object, edit rng: Rng) -> Vec3<F64> {
  (points, triangles) = (object.mesh.points(), object.mesh.triangles())
  [a, b, c] = triangles[rng.below(triangles.size)]
  on_edge = points[a].mix(points[b], [0.0, 0.5, between(edit rng, 0.1, 0.9)][rng.below(3)])
  spot = on_edge.mix(points[c], [0.0, 1.0, between(edit rng, 0.1, 0.9)][rng.below(3)])
  turn = object.turn.normalize() else panic("no scene here has a turn of zero")
  turn.rotate(spot.times(object.scale)) + object.at
}

// Moves each light onto one of the objects, other than the first.
pub fn mounted(scene: Scene, seed: Int) -> Scene {
  var rng = Stream.mounted.rng(seed)
  lights = scene.lights.map(light => {
    Light { ..light, at: spot_on(scene.objects[rng.between(1, scene.objects.size - 1)], edit rng) }
  })

  Scene { ..scene, lights }
}

fn grid_spot(edit rng: Rng, span: Int) -> Vec3<F64> {
  vec3(F64(rng.between(-span, span)), F64(rng.between(-span, span)), F64(rng.between(-span, span)))
}

// Blocks that may touch or coincide, in a room, with the eye and a light on the same grid.
pub fn blocks(seed: Int) -> (Scene, Camera) {
  var rng = random.new(seed)
  var objects: List<Object> = [Object { mesh: shadows.cube(), scale: vec3(12.0, 12.0, 12.0) }]
  for _ in 0..rng.between(1, 3) {
    objects.push(Object { mesh: shadows.cube(), at: grid_spot(edit rng, 1) + vec3(0.5, 0.5, 0.5) })
  }

  light = Light { at: grid_spot(edit rng, 2), reach: 30.0 }
  eye = grid_spot(edit rng, 2)
  heading = [vec3(1.0, 0.0, 0.0), vec3(0.0, 0.0, -1.0), vec3(-1.0, 0.0, 1.0), vec3(-1.0, -1.0, 0.0)]
  camera = Camera {
    eye,
    target: eye + heading[rng.below(4)],
    width: 17,
    height: 15,
    field_of_view: 120.0,
  }

  (Scene { objects, lights: [light], ambient: rgb(0.0, 0.0, 0.1) }, camera)
}

// A mesh of blocks and some turned shapes, in a room. The eye and the lights are on the same coarse
// lattice as they are, so they're often level with faces, or right on an edge or a point.
pub fn lined_up(seed: Int, width: Int, height: Int) -> (Scene, Camera) {
  var rng = random.new(seed)
  (points, triangles) = cubes_at(List.filled_by(rng.between(1, 5), _ => {
    grid_spot(edit rng, 2).times(vec3(1.0, 0.0, 1.0)) + vec3(0.5, -0.5, 0.5)
  }))

  var objects: List<Object> = [
    Object { mesh: shadows.cube(), scale: vec3(12.0, 4.0, 12.0) },
    Object { mesh: Mesh.new(points, triangles), color: any_color(edit rng) },
  ]

  eye = level_spot(edit rng)
  for _ in 0..rng.below(3) {
    outline = [
      vec2(0.0, -1.0),
      vec2(1.0, -1.0),
      vec2(F64(rng.below(3)), F64(rng.between(-1, 1)) / 2.0),
      vec2(0.0, 0.0),
    ]
    objects.push(Object {
      mesh: shadows.lathe(outline, u16(rng.between(3, 12))),
      at: if rng.chance(0.5) { eye } else { level_spot(edit rng) },
      color: any_color(edit rng),
    })
  }

  lights = List.filled_by(rng.between(1, 2), _ => Light {
    ..any_light(edit rng),
    at: level_spot(edit rng),
  })

  var camera = Camera {
    eye,
    target: eye + grid_spot(edit rng, 2),
    width,
    height,
    field_of_view: 90.0,
  }

  if camera.target.xz() == eye.xz() { camera.target.z += 1.0 }
  if rng.chance(0.4) { camera.target.y = eye.y }
  if rng.chance(0.3) { camera.up = vec3(0.3, 1.0, 0.1) }
  (Scene { objects, lights, ambient: rgb(0.05, 0.05, 0.1) }, camera)
}

// It's usually level with the tops of those blocks.
fn level_spot(edit rng: Rng) -> Vec3<F64> {
  grid_spot(edit rng, 4).times(vec3(0.5, if rng.chance(0.7) { 0.0 } else { 0.25 }, 0.5))
}

// A turned shape whose outline may cross itself, so that part of it is inside out. Its triangles
// may be in any order, and wind either way.
fn any_vase(edit rng: Rng) -> Mesh {
  outline = List.filled_by(rng.between(1, 5), n => {
    vec2(between(edit rng, 0.2, 0.7), 0.3 * F64(n) + between(edit rng, -0.25, 0.25))
  })

  ends = (vec2(0.0, between(edit rng, -0.5, 0.3)), vec2(0.0, between(edit rng, 0.5, 1.8)))
  vase = shadows.lathe([ends.0] + outline + [ends.1], u16(rng.between(3, 14)))
  var triangles = copy vase.triangles()
  if rng.chance(0.3) { rng.shuffle(edit triangles) }
  flips = [0.0, 0.0, 0.5, 1.0][rng.below(4)]
  for edit corners in triangles {
    if rng.chance(flips) { corners.swap(0, 1) }
  }

  Mesh.new(vase.points(), triangles)
}

pub fn moved(scene: Scene, camera: Camera, scale: F64, offset: Vec3<F64>) -> (Scene, Camera) {
  objects = scene.objects.map(object => Object {
    ..object,
    at: object.at * scale + offset,
    scale: object.scale * scale,
  })

  lights = scene.lights.map(light => Light {
    ..light,
    at: light.at * scale + offset,
    reach: light.reach * scale,
  })

  lens = Camera {
    ..camera,
    eye: camera.eye * scale + offset,
    target: camera.target * scale + offset,
  }

  (Scene { ..scene, objects, lights }, lens)
}

// A jumble or some blocks, often with something unusual about its meshes, lights, lens or scale.
pub fn medley(seed: Int, width: Int, height: Int) -> (Scene, Camera) {
  var rng = Stream.medley.rng(seed)
  var (scene, camera) = if rng.chance(0.3) { blocks(seed) } else { jumble(seed, width, height) }
  (camera.width, camera.height) = (width, height)
  for _ in 0..rng.below(7) {
    (object, light) = (rng.below(scene.objects.size), rng.below(scene.lights.size))
    match rng.below(19) {
      0 => scene.objects.push(Object { ..scene.objects[object], color: any_color(edit rng) })
      1 => scene.objects[object].scale.y = [0.0, 1e-6, 1e-3][rng.below(3)]
      2 => scene.objects[object].turn = Quat { parts: [0.5, 0.0, rng.float(), 0.5] }
      3 => scene.lights[light].reach = F64.infinity()
      4 => scene.lights[light].color = rgb(10_000.0, 300.0, 0.001)
      5 => scene.lights[light].at = camera.eye
      6 => camera.field_of_view = [0.1, 5.0, 170.0, 179.0][rng.below(4)]
      7 => {
        for _ in 0..rng.below(40) {
          scene.lights.push(Light { ..any_light(edit rng), color: rgb(0.1, 0.05, 0.02) })
        }
      }
      8..=10 => scene.lights[light].at = spot_on(scene.objects[object], edit rng)
      else => scene.objects.push(Object { ..any_object(edit rng), mesh: any_vase(edit rng) })
    }
  }

  match rng.below(10) {
    0 => moved(scene, camera, 1.0, vec3(1e6, -1e6, 1e6))
    1 => moved(scene, camera, 8_192.0, vec3(0.0, 0.0, 0.0))
    2 => moved(scene, camera, 1.0 / F64(1 << rng.between(8, 20)), vec3(0.0, 0.0, 0.0))
    else => (scene, camera)
  }
}

fn any_brightness(edit rng: Rng) -> F64 {
  if rng.chance(0.15) { 0.0 } else { (10.0).pow(between(edit rng, -2.0, 0.5)) }
}

// A close view of a floor, over which the light changes slowly. Its colors may be very unequal.
pub fn close_up(seed: Int, width: Int, height: Int) -> (Scene, Camera) {
  var rng = random.new(seed)
  glare = [1.0, 1.0, 0.01, 3_000.0][rng.below(4)]
  lights = List.filled_by(rng.between(0, 5), _ => {
    parts = List.filled_by(3, _ => glare * any_brightness(edit rng))
    Light { ..any_light(edit rng), color: rgb(parts[0], parts[1], parts[2]) }
  })

  color = rgb(any_brightness(edit rng) / glare, any_brightness(edit rng) / glare, 0.5 / glare)
  painted = Object { ..ground(), color, glow: rgb(0.0, 0.1 * any_brightness(edit rng), 0.0) }
  ambient = rgb(0.02 * glare, 0.0, 0.1 * any_brightness(edit rng))
  camera = Camera {
    eye: any_spot(edit rng, 8.0),
    target: any_spot(edit rng, 3.0).times(vec3(1.0, 0.0, 1.0)),
    width,
    height,
    field_of_view: F64(height) * between(edit rng, 0.02, 0.1),
  }

  (Scene { objects: [painted], lights, ambient }, camera)
}

// Either kind, in a frame that's small enough for a test. A close-up's is wide enough for
// gradients.
pub fn medley_or_close_up(seed: Int, is_close_up: Bool) -> (Scene, Camera) {
  if is_close_up { close_up(seed, 69, 9) } else { medley(seed, 27, 17) }
}

fn any_texture(edit rng: Rng, is_white: Bool) -> Texture {
  (width, height) = (rng.between(1, 13), rng.between(1, 13))
  Texture.new(width, height, List.filled_by(width * height, _ => if is_white {
    0xffffff
  } else {
    u32(rng.below(1 << 24))
  }))
}

fn any_pair(edit rng: Rng, span: F64) -> Vec2<F64> {
  vec2(between(edit rng, -span, span), between(edit rng, -span, span))
}

// Gives most objects a texture for their color, their glow or both. Each mesh keeps its shape, but
// may get new coordinates.
pub fn textured(scene: Scene, seed: Int, is_white: Bool = false) -> Scene {
  var rng = Stream.textured.rng(seed), objects = scene.objects
  for edit object in objects {
    if object.mesh.coordinates() is none or rng.chance(0.3) {
      middle = any_pair(edit rng, [0.0, 65_000.0][rng.below(2)])
      coordinates = object.mesh.triangles().map(_ => {
        [middle + any_pair(edit rng, 1.0), middle + any_pair(edit rng, 1.0), middle]
      })

      object.mesh =
        Mesh.with_coordinates(object.mesh.points(), object.mesh.triangles(), coordinates)
    }

    if rng.chance(0.7) { object.texture = any_texture(edit rng, is_white) }
    if rng.chance(0.4) { object.glow_texture = any_texture(edit rng, is_white) }
    object.repeat = any_pair(edit rng, [1.0, 3.0, 20.0][rng.below(3)])
    object.shift = any_pair(edit rng, [1.0, 65_536.0][rng.below(2)])
  }

  Scene { ..scene, objects }
}

// Makes about half of the objects glow.
pub fn glowing(scene: Scene, seed: Int) -> Scene {
  var rng = Stream.glowing.rng(seed), objects = scene.objects
  for edit object in objects {
    if rng.chance(0.5) { object.glow = any_color(edit rng) }
  }

  Scene { ..scene, objects }
}

// Makes about half of the lights glooms, and often turns up the ambient light for them to take.
pub fn gloomy(scene: Scene, seed: Int) -> Scene {
  var rng = Stream.gloomy.rng(seed), lights = scene.lights
  for edit light in lights { light.is_gloom = rng.chance(0.5) }
  Scene {
    ..scene,
    lights,
    ambient: if rng.chance(0.6) { any_color(edit rng) } else { scene.ambient },
  }
}
