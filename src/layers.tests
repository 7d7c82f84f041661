import random
import ./lanes { has_lane, lane_x, lane_y }
import ./lighting { Beam }
import ./scene { Color, Light }
import ./source { Source }
import ./trials { any_direction, any_size }
import ./exact

// Returns the layers of a run where only the tile with pixel x and y shows anything.
fn layers_with(nearness: Lanes, rays: Rays, x: Int, y: Int) -> Layers {
  var made = trials.flat_layers(1.0)
  made.split(x / 8 % 16, nearness)
  made.aim(rays, x / run_width * run_width, y / 8 * 8)
  made
}

test "a pixel that a light only just reaches is in its rectangle, and in a layer that it meets" (
  seed: Int,
) {
  set_time_limit(120s)
  var rng = random.new(seed)
  lens = trials.any_view(edit rng)
  rays = lens.rays()
  for _ in 0..8 {
    (x, y) = trials.any_pixel(edit rng, lens)
    (lane, ray) = (y % 8 * 8 + x % 8, rays.at(F64(x), F64(y)))
    (distance, spread) = (any_size(edit rng, 1.0, 1e11), [0.0, 1e-3, 0.9][rng.below(3)])
    var nearness = [F32(0); 64]
    for edit one in nearness {
      one = F32(ray.length() / distance * (1.0 + spread * rng.float()))
    }

    // This is where full shading puts the spot. It's turned to face the light.
    corner = rays.at(F64(x - x % 8), F64(y - y % 8)).to_f32()
    spot = (corner + rays.per_x.to_f32() * lane_x[lane] + rays.per_y.to_f32() * lane_y[lane])
      * (1.0 / nearness[lane])
    aside =
      ray.cross([rays.per_x, rays.per_y, any_direction(edit rng)][rng.below(3)]).normalize_or_zero()
    way = [aside, ray.normalize_or_zero(), any_direction(edit rng)][rng.below(3)]
      * [-1.0, 1.0][rng.below(2)]
    reach = min(distance * any_size(edit rng, 1e-8, 1e3), 5e11)
    at = spot.to_f64() + way * (reach * (1.0 - any_size(edit rng, 1e-6, 0.5)))
    glare = Color { red: 10_000.0, green: 0.0, blue: 0.0 }
    light = Light {
      at: at * (1.0 / exact.steps_per_unit),
      reach: reach / exact.steps_per_unit,
      color: glare,
    }

    placed = Source.place(light, lens, :light_rectangles) else panic("it's on the grid")
    beam = Beam { lamp: placed.lamp, lit: 1, heights: [F32(reach); 64] }
    totals = lighting.total_light([[spot.x; 64], [spot.y; 64], [spot.z; 64]], [beam])
    if totals[0][0] == 0 { continue }

    spots = layers_with(nearness, rays, x, y)
    expect placed.rectangle.has(x, y)
    expect has_lane(
      spots.pixels(
        spots.meeting(placed.reach.center.to_f32(), F32(placed.reach.radius)),
        x / 8 % 16,
      ),
      lane,
    )
  }
}
