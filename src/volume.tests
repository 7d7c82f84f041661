import random
import extra/space { Mat3, Quat }
import ./layers { Picks }
import ./scene { Light }
import ./trials { any_direction, any_size, flat_layers, snapped }

// A box is turned any way, and has a corner at `corner`.
fn any_crate(edit rng: random.Rng, corner: Vec3<F64>, size: F64) -> Crate {
  axes = Mat3.from_quat(Quat.from_rotation_vector(any_direction(edit rng) * F64(rng.below(3))))
  points = [
    corner,
    corner + any_direction(edit rng) * min(size * any_size(edit rng, 1e-6, 10.0), 1e11),
  ]
  Crate.around([axes.x, axes.y, axes.z], points.map(point => snapped(point).floats()))
}

test "a mesh with just a corner on a pixel's ray isn't left out" (seed: Int) {
  var rng = random.new(seed)
  lens = trials.any_view(edit rng)
  for _ in 0..20 {
    ((x, y), distance) = (trials.any_pixel(edit rng, lens), any_size(edit rng, 1.0, 5e11))
    expect any_crate(edit rng, trials.along(lens, x, y, distance), distance)
      .rectangle(lens)
      .has(x, y)
  }
}

test "a volume isn't left out at a spot that's only just in its shadow and its light's reach" (
  seed: Int,
) {
  set_time_limit(120s)
  var rng = random.new(seed)
  lens = trials.any_view(edit rng)
  for _ in 0..8 {
    ((x, y), distance) = (trials.any_pixel(edit rng, lens), any_size(edit rng, 1.0, 1e11))
    ray = lens.rays().at(F64(x), F64(y))
    nearness = F32(ray.length() / distance)
    spot = ray * (1.0 / F64(nearness))
    light = snapped(
      spot + any_direction(edit rng) * min(distance * any_size(edit rng, 1e-4, 1e3), 5e11)
    ).floats()
    reach = (light - spot).length()
    crate = any_crate(
      edit rng,
      light.mix(spot, [1.0, rng.float(), any_size(edit rng, 1e-9, 1.0)][rng.below(3)]),
      reach,
    )

    lamp = Light {
      at: light * (1.0 / exact.steps_per_unit),
      reach: if rng.chance(0.2) { F64.infinity() } else { reach / exact.steps_per_unit },
    }

    placed = Source.place(lamp, lens, :light_rectangles) else panic("it's on the grid")
    expect casts_of(crate, lens, [placed]) is [cast] and cast.bounds.has(x, y)

    tile = Picks { near: 1 << (x / 8 % 16), far: 0 }
    expect Fences.new(crate, light, lens)
        .holding(flat_layers(nearness), tile, x / run_width * run_width, y / 8 * 8)
      == tile
  }
}

test "a volume that has the eye in it is never taken not to" (seed: Int) {
  var rng = random.new(seed)
  lens = trials.any_view(edit rng)
  for _ in 0..20 {
    light = snapped(any_direction(edit rng) * any_size(edit rng, 1.0, 5e11)).floats()
    crate = any_crate(edit rng, light * [0.0, rng.float(), 1.0][rng.below(3)], light.length())
    expect Fences.new(crate, light, lens).may_hold_eye()
  }
}
