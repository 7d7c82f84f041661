// What a caller asks to have drawn.

import vectors { Vec2, Vec3, vec2, vec3 }
import extra/space { Quat }
import ./mesh { Mesh, is_in_range, is_modest }
import ./texture { Texture }
import ./view { CameraProblem }

// An amount of light, or the part of it that a surface reflects. White is 1 in each.
pub data Color { red: F64, green: F64, blue: F64 }

const black = Color { red: 0.0, green: 0.0, blue: 0.0 }
const white = Color { red: 1.0, green: 1.0, blue: 1.0 }

// Light is added up in whole numbers, which have room for this much.
const brightest = 10_000.0

fn Color.is_valid(self) -> Bool { [@red, @green, @blue].all(part => 0.0 <= part <= brightest) }

// A mesh in the world. It's scaled along its own axes, then turned, and then moved to `at`.
pub data Object {
  mesh: Mesh,
  at: Vec3<F64> = vec3(0.0, 0.0, 0.0),
  turn: Quat<F64> = Quat<F64>.identity(),  // Only its direction counts.
  scale: Vec3<F64> = vec3(1.0, 1.0, 1.0),
  color: Color = white,
  glow: Color = black,  // What it shows even in the dark, as a flame does. It lights nothing else.
  casts_shadow: Bool = true,  // An open mesh casts none, whatever this says.
  texture: Texture? = none,  // It multiplies `color`,
  glow_texture: Texture? = none,  // and this multiplies `glow`.
  // For both textures, the mesh's coordinates are multiplied by `repeat`, and then `shift` is
  // added.
  repeat: Vec2<F64> = vec2(1.0, 1.0),
  shift: Vec2<F64> = vec2(0.0, 0.0),
}

internal fn Object.is_textured(self) -> Bool { @texture is not none or @glow_texture is not none }

internal fn Object.is_caster(self) -> Bool { @casts_shadow and @mesh.is_closed() }

fn has_direction(turn: Quat<F64>) -> Bool {
  turn.parts.all(part => part.is_finite()) and turn.parts.any(part => part != 0.0)
}

// Returns its turn with a length of 1. One that's already within rounding of that is left alone.
internal fn Object.unit_turn(self) -> Quat<F64> {
  if (length_squared(@turn) - 1.0).abs() < 2e-15 { return @turn }

  // Its own square may be too large or too small for a float.
  [x, y, z, w] = @turn.parts
  scaled = divided(@turn, max(max(x.abs(), y.abs()), max(z.abs(), w.abs())))
  divided(scaled, length_squared(scaled).sqrt())
}

fn length_squared(turn: Quat<F64>) -> F64 { turn.parts.sum(part => part * part) }

fn divided(turn: Quat<F64>, divisor: F64) -> Quat<F64> {
  [x, y, z, w] = turn.parts
  Quat { parts: [x / divisor, y / divisor, z / divisor, w / divisor] }
}

// A point light, which fades smoothly to nothing at a distance of `reach`. That may be infinite.
pub data Light {
  at: Vec3<F64>,
  reach: F64,
  color: Color = white,
  is_gloom: Bool = false,  // A gloom takes away the light that it would otherwise add.
}

pub data Scene {
  objects: List<Object>,
  lights: List<Light> = [],
  ambient: Color = black,  // The light that reaches every surface, even in a shadow.
  background: Color = black,
}

// Each number is a position in the scene's list.
pub type SceneProblem =
  | bad_camera(CameraProblem)
  | too_many_pixels
  | bad_ambient_or_background
  | bad_object_color(Int)
  | bad_object_turn(Int)
  | object_off_the_grid(Int)
  | bad_light_color(Int)
  | bad_light_reach(Int)
  | light_off_the_grid(Int)
  | object_without_coordinates(Int)
  | bad_object_repeat(Int)
  | bad_object_shift(Int)

pub SceneProblem is Shown {
  fn text(self) -> Text {
    bad_color = "has a color with a part that isn't from 0 to 10,000"
    off_the_grid = "isn't within 1,048,576 units of the origin"
    out_of_range = "has a part that isn't from -65,536 to 65,536"
    match self {
      :bad_camera(problem) => "{problem}"
      :too_many_pixels => "the frame has more than 268,435,456 pixels"
      :bad_ambient_or_background => "the ambient light or the background {bad_color}"
      :bad_object_color(n) => "object {n} {bad_color}"
      :bad_object_turn(n) => "the turn of object {n} is all zeros, or has a part that isn't finite"
      :object_off_the_grid(n) => "a point of object {n} {off_the_grid}"
      :bad_light_color(n) => "light {n} {bad_color}"
      :bad_light_reach(n) => "the reach of light {n} isn't 0 or more"
      :light_off_the_grid(n) => "light {n} {off_the_grid}"
      :object_without_coordinates(n) => "object {n} has a texture, but its mesh has no coordinates"
      :bad_object_repeat(n) => "the repeat of object {n} {out_of_range}"
      :bad_object_shift(n) => "the shift of object {n} {out_of_range}"
    }
  }
}

pub spec fn Object.lacks_coordinates(self) -> Bool {
  @mesh.coordinates() is none and not (@texture is none and @glow_texture is none)
}

pub spec fn Object.has_good_textures(self) -> Bool {
  not @lacks_coordinates() and is_modest(@repeat) and is_modest(@shift)
}

// Checks all but the positions, which are checked as they are snapped to the grid.
internal fn Scene.check(self) fails SceneProblem {
  claim if succeeds {
    every object in @objects { has_direction(object.turn) and object.has_good_textures() }
  }

  claim if fails :object_without_coordinates(n) {
    0 <= n < @objects.size and @objects[n].lacks_coordinates()
  }

  claim if fails :bad_object_repeat(n) {
    0 <= n < @objects.size and not is_modest(@objects[n].repeat)
  }

  claim if fails :bad_object_shift(n) {
    0 <= n < @objects.size and not is_modest(@objects[n].shift)
  }

  if not (@ambient.is_valid() and @background.is_valid()) { fail :bad_ambient_or_background }
  for n, object in @objects {
    if not (object.color.is_valid() and object.glow.is_valid()) { fail :bad_object_color(n) }
    if not has_direction(object.turn) { fail :bad_object_turn(n) }
    if object.is_textured() and object.mesh.coordinates() is none {
      fail :object_without_coordinates(n)
    }

    if not is_in_range(object.repeat) { fail :bad_object_repeat(n) }
    if not is_in_range(object.shift) { fail :bad_object_shift(n) }
  }

  for n, light in @lights {
    if not light.color.is_valid() { fail :bad_light_color(n) }
    if not (light.reach >= 0.0) { fail :bad_light_reach(n) }
  }
}

internal fn Color.parts(self) -> [F32; 3] { [F32(@red), F32(@green), F32(@blue)] }

// A surface's colors, as shading uses them.
pub data Paint { color: [F32; 3], glow: [F32; 3] }

internal fn Object.paint(self) -> Paint { Paint { color: @color.parts(), glow: @glow.parts() } }
