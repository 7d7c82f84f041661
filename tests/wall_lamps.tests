// Lights that lie on faces.

import random
import random { Rng }
import shadows { Camera, Frame, Light, Object, Scene, render }
import vectors { Vec3, vec3 }
import extra/space { Quat }
import /src/trials { any_direction }
import ./plain
import ./ray_tracer { wrong_pixels }
import ./scenes { floor }

// The middle pixel shows the origin.
const camera = Camera {
  eye: vec3(0.0, 2.0, 3.0),
  target: vec3(0.0, 0.0, 0.0),
  width: 101,
  height: 101,
}

fn block(at: Vec3<F64>, scale: Vec3<F64>) -> Object { Object { mesh: shadows.cube(), at, scale } }

fn ceiling() -> Object { block(vec3(0.0, 4.5, 0.0), vec3(10.0, 1.0, 10.0)) }

fn split_ceiling() -> List<Object> {
  [-2.5, 2.5].map(x => block(vec3(x, 4.5, 0.0), vec3(5.0, 1.0, 10.0)))
}

fn lit_from(at: Vec3<F64>, objects: [Object], lens: Camera = camera) -> Frame {
  render(Scene { objects, lights: [Light { at, reach: F64.infinity() }] }, lens)
}

fn has_level(frame: Frame, level: Int) -> Bool {
  frame.pixel(50, 50).be_bytes()[1..].all(part => (Int(part) - level).abs() <= 1)
}

test "a lamp on a ceiling lights the floor, even from a seam" {
  above = each([ceiling()], split_ceiling())
  expect has_level(lit_from(vec3(0.0, 4.0, 0.0), [floor(10.0)] + above), 255)
}

test "a torch shines from either wall, and from a corner" {
  walls = [-3.5, 3.5].map(x => block(vec3(x, 2.0, 0.0), vec3(1.0, 4.0, 10.0)))
  (x, y, level) = each((-3.0, 2.0, 190), (3.0, 2.0, 190), (3.0, 4.0, 228))
  expect has_level(lit_from(vec3(x, y, 0.0), [floor(10.0), ceiling()] + walls), level)
}

test "a lamp lights a room that's one mesh around the camera" {
  room = block(vec3(0.0, 2.0, 0.0), vec3(10.0, 4.0, 10.0))
  expect has_level(lit_from(vec3(0.0, 4.0, 0.0), [room]), 255)
}

// A slab that's turned by `a` about z, with the middle of its underside at `at`.
fn slope(a: F64, at: Vec3<F64>) -> Object {
  Object {
    ..block(at + vec3(-0.5 * a.sin(), 0.5 * a.cos(), 0.0), vec3(4.0, 1.0, 4.0)),
    turn: Quat.from_rotation_vector(vec3(0.0, 0.0, a)),
  }
}

test "a lamp shines from a sloping ceiling" {
  (a, at) = (each(0.1, 0.2, 0.3, 0.4, 0.5, 0.6), vec3(0.0, 4.0, 0.0))
  expect has_level(lit_from(at, [floor(10.0), slope(a, at)]), 255)
}

test "a lamp on a slope isn't moved out of a ceiling that it's only just inside" {
  at = vec3(0.0, 4.0 + each(2.0, 10.0, 30.0, 90.0) / 1_048_576.0, 0.0)
  expect lit_from(at, [floor(10.0), ceiling(), slope(0.1, at)]).pixels.all(pixel => pixel == 0)
}

test "a lamp on top of a ceiling, or inside it, leaves the room black" {
  above = each([ceiling()], split_ceiling())
  frame = lit_from(vec3(0.0, each(5.0, 4.001), 0.0), [floor(10.0)] + above)
  expect frame.pixels.all(pixel => pixel == 0)
}

test "a lamp shines both ways from a flat mesh, or from between blocks that meet at an edge" {
  flat = [block(vec3(0.0, 2.0, 0.0), vec3(0.0, 2.0, 2.0))]
  pair = [-0.5, 0.5].map(x => block(vec3(x, 2.0, x), vec3(1.0, 2.0, 1.0)))
  (objects, side) = (each(flat, pair), each(-2.0, 2.0))
  target = vec3(side, 0.0, -side)
  lens = Camera { eye: target + vec3(0.0, 1.0, 0.1), target, width: 1, height: 1 }
  expect lit_from(vec3(0.0, 2.0, 0.0), [floor(10.0)] + objects, lens).pixels == [0xc2c2c2]
}

test "lights on any faces, edges and corners look as they do to a ray tracer" (seed: Int) {
  set_time_limit(120s)
  (jumble, lens) = scenes.jumble(seed, 21, 15)
  scene = scenes.mounted(jumble, seed)
  expect wrong_pixels(render(scene, lens), scene, lens, may_move: true) == []
}

fn any_turn(edit rng: Rng) -> Quat<F64> {
  axis = [vec3(0.0, 0.0, 0.0), vec3(0.0, 1.0, 0.0), any_direction(edit rng)][rng.below(3)]
  Quat.from_rotation_vector(axis * (6.0 * rng.float()))
}

fn turned(objects: [Object], turn: Quat<F64>) -> List<Object> {
  objects.map(object => Object { ..object, at: turn.rotate(object.at), turn })
}

// Six blocks that overlap, and enclose the space from -2 to 2.
fn sealed_room(thickness: F64) -> List<Object> {
  [vec3(1.0, 0.0, 0.0), vec3(0.0, 1.0, 0.0), vec3(0.0, 0.0, 1.0)].flat_map(axis => {
    scale = axis.map(part => if part == 0.0 { 6.0 } else { thickness })
    [-1.0, 1.0].map(end => block(axis * (end * (2.0 + thickness / 2.0)), scale))
  })
}

// Returns a spot on the box from -2 to 2, which is often at an edge or a corner.
fn any_mount(edit rng: Rng) -> Vec3<F64> {
  var parts = List.filled_by(3, _ => [-2.0, 0.0, 2.0, 3.8 * rng.float() - 1.9][rng.below(4)])
  parts[rng.below(3)] = [-2.0, 2.0][rng.below(2)]
  vec3(parts[0], parts[1], parts[2])
}

fn any_lens(edit rng: Rng, distance: F64) -> Camera {
  eye = any_direction(edit rng) * distance
  Camera { eye, target: any_direction(edit rng), width: 24, height: 16, field_of_view: 120.0 }
}

test "a lamp anywhere on a room's walls lights all of the room, and nothing outside" (seed: Int) {
  set_time_limit(120s)
  var rng = random.new(seed)
  turn = any_turn(edit rng)
  room = turned(sealed_room([1e-5, 0.01, 1.0][rng.below(3)]), turn)
  (at, inside) = (turn.rotate(any_mount(edit rng)), any_lens(edit rng, 1.0))
  unshadowed = lit_from(at, room.map(wall => Object { ..wall, casts_shadow: false }), inside)
  expect lit_from(at, room, inside).pixels == unshadowed.pixels

  yard = block(vec3(0.0, 0.0, 0.0), vec3(20.0, 20.0, 20.0))
  expect lit_from(at, room + [yard], any_lens(edit rng, 6.0)).pixels.all(pixel => pixel == 0)
}

test "a lamp anywhere on a box lights all of its inside, to a camera that's there" (seed: Int) {
  var rng = random.new(seed)
  box = Object { ..block(vec3(0.0, 0.0, 0.0), vec3(4.0, 4.0, 4.0)), turn: any_turn(edit rng) }
  (at, inside) = (box.turn.rotate(any_mount(edit rng)), any_lens(edit rng, 1.0))
  unshadowed = lit_from(at, [Object { ..box, casts_shadow: false }], inside)
  expect lit_from(at, [box], inside).pixels == unshadowed.pixels
}

test "a lamp that's one step into a ceiling lies on it, and one that's two steps in doesn't" {
  (steps, level) = each((-2.0, 255), (-1.0, 255), (1.0, 255), (2.0, 0))
  at = vec3(0.0, 4.0 + steps / 1_048_576.0, each(0.0, 0.1))
  expect has_level(lit_from(at, [floor(10.0), ceiling()]), level)
}

// Snapping may sink the lamp into the wall, or part the partition from it, by a step or so. The
// camera looks closely at where the wall's plane meets a screen, past the end of the wall.
test "no thread of light gets along a lamp's wall, and past a partition that abuts it" (seed: Int) {
  var rng = random.new(seed)
  turn = any_turn(edit rng)
  wall = block(vec3(0.0, 0.0, -0.5), vec3(8.0, 4.0, 1.0))
  partition = block(vec3(1.0, 0.0, 1.0), vec3(0.2, 2.0, 2.0))
  screen = block(vec3(9.5, 0.0, 0.0), vec3(1.0, 4.0, 4.0))
  at = turn.rotate(vec3(-rng.float(), rng.float() - 0.5, 0.0))
  lens = Camera {
    eye: turn.rotate(vec3(8.99, 0.0, 0.0)),
    target: turn.rotate(vec3(9.0, 0.0, 0.0)),
    width: 40,
    height: 40,
    field_of_view: 0.2,
  }

  expect lit_from(at, turned([wall, partition, screen], turn), lens).pixels.count(p => p != 0) == 0
}

test "a lamp on a slope at the very end of the world is drawn" {
  wedge = shadows.Mesh.new(
    [vec3(-1.0, -1.0, -1.0), vec3(1.0, 1.0, -1.0), vec3(1.0, -1.0, 1.0), vec3(-1.0, 1.0, 1.0)],
    [[0, 1, 2], [0, 1, 3], [0, 2, 3], [1, 2, 3]],
  )

  far = vec3(1.0, 1.0, 1.0) * 1_048_576.0
  scene = Scene {
    objects: [Object { mesh: wedge, scale: far }],
    lights: [Light { at: each(-far, far.times(vec3(1.0, 0.0, 0.0))), reach: F64.infinity() }],
  }

  lens = Camera { ..camera, eye: far * each(0.1, 1.0), width: 9, height: 9 }
  expect render(scene, lens).pixels == plain.render(scene, lens)
}

test "a shadow whose rim is very sensitive to where the light is stays within what's allowed" {
  seed = each(2_162_688, 303_307, 353_960)
  (jumble, lens) = scenes.jumble(seed, 21, 15)
  scene = scenes.mounted(jumble, seed)
  expect wrong_pixels(render(scene, lens), scene, lens, may_move: true) == []
}

test "a wall lamp whose position went through an F32 can be shut in" {
  objects = [
    Object { ..floor(20.0), at: vec3(50.1, -0.5, 0.0) },
    block(vec3(49.6, 2.0, 0.0), vec3(1.0, 4.0, 20.0)),
  ]

  lens = Camera { ..camera, eye: vec3(54.1, 2.0, 3.0), target: vec3(54.1, 0.0, 0.0) }
  (x, color) = each((50.1, 0xc6c6c6), (50.101, 0xc6c6c6), (F64(F32(50.1)), 0))
  expect lit_from(vec3(x, 3.0, 0.0), objects, lens).pixel(50, 50) == color
}
