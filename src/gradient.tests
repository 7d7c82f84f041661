// Checks each curve against full shading, before rounding to a level can hide that it's out.

import random
import random { Rng }
import ./depth { Slope }
import ./lighting { Beam, Facet, Spots }
import ./trials { any_direction, any_size }

// A run of tiles that show one plane, whose first pixel is at `x` and `y`.
data Floor {
  run: Run,
  rays: Rays,
  x: Int,
  y: Int,
  facet: Facet,
  middle: Vec3<F64>,
  pixel_size: F64,
}

fn any_floor(edit rng: Rng) -> Floor {
  lens = trials.any_view(edit rng)
  (x, y) = (rng.below(lens.width) / run_width * run_width, rng.below(lens.height) / 8 * 8)
  rays = lens.rays()
  middle = rays.at(F64(x + 64), F64(y + 4)) * any_size(edit rng, 1e3, 1e12)
  heading = middle.normalize_or_zero()
  aside = heading.cross(any_direction(edit rng)).normalize_or_zero()
  normal = (aside * any_size(edit rng, 0.01, 100.0) - heading).normalize_or_zero()
  scale = 1.0 / normal.dot(middle)
  var run = Run {}
  for k in 0..16 {
    run.start[k] = F32(normal.dot(rays.at(F64(x + 8 * k), F64(y))) * scale)
    (run.per_x[k], run.per_y[k]) =
      (F32(normal.dot(rays.per_x) * scale), F32(normal.dot(rays.per_y) * scale))
  }

  pixel_size = middle.length() * rays.per_x.length() / rays.at(F64(x + 64), F64(y + 4)).length()

  // A lamp's height is taken from the true plane, so it may be more than its distance from a spot.
  slip = if rng.chance(0.2) { pixel_size * any_size(edit rng, 0.01, 500.0) } else { 0.0 }
  facet = Facet { normal, eye_height: slip - normal.dot(middle) }
  Floor { run, rays, x, y, facet, middle, pixel_size }
}

// The tiles that are well short of the horizon.
fn Floor.tiles(self) -> u16 {
  masks.bitmask_x16(k => @run.start[k] > 10.0 * (@run.per_x[k].abs() + @run.per_y[k].abs()))
}

fn Floor.spots(self, tile: Lane16) -> Spots {
  var spots = [[F32(0); 64]; 3]
  corner = @rays.at(F64(@x + 8 * tile), F64(@y)).to_f32()
  for k, nearness in @run.slope(tile).lanes() {
    spot = (corner + @rays.per_x.to_f32() * lane_x[k] + @rays.per_y.to_f32() * lane_y[k])
      * (1.0 / nearness)
    (spots[0][k], spots[1][k], spots[2][k]) = (spot.x, spot.y, spot.z)
  }

  spots
}

fn Floor.beam(self, lamp: Lamp) -> Beam {
  Beam { lamp, lit: u64.max_value(), heights: [lamp.height_over(@facet); 64] }
}

// It's from a few pixels to very far above the floor, and its reach often ends within the run.
fn any_lamp(edit rng: Rng, floor: Floor, color: [F32; 3]) -> Lamp {
  distance = floor.pixel_size
    * if rng.chance(0.6) { any_size(edit rng, 50.0, 500.0) } else { any_size(edit rng, 500.0, 1e7) }
  up = floor.facet.normal * any_size(edit rng, 0.01, 10.0)
  at = floor.middle + (up + any_direction(edit rng)).normalize_or_zero() * min(distance, 1e12)
  reach = [F64.infinity(), 1.0, 0.9 + 0.2 * rng.float(), any_size(edit rng, 0.5, 5.0)][rng.below(4)]
  Lamp.new(at, reach * (at - floor.middle).length(), color)
}

fn Curve.at(self, tile: Lane16, pixel: Int) -> F64 {
  (x, y) = (F64(lane_x[pixel]) - half_tile, F64(lane_y[pixel]) - half_tile)
  F64(@value[tile])
    + F64(@x[tile]) * x
    + F64(@y[tile]) * y
    + F64(@xx[tile]) * x * x
    + F64(@xy[tile]) * x * y
    + F64(@yy[tile]) * y * y
}

// Returns how many times its error a curve is out by, at worst.
fn Curve.excess(self, tile: Lane16, truth: fn(Int) -> F64) -> F64 {
  var worst = 0.0
  for k in 0..64 { worst = max(worst, (@at(tile, k) - truth(k)).abs()) }
  if worst == 0.0 { 0.0 } else { worst / F64(@error[tile]) }
}

test "a lamp's strength is within its curve's error" (seed: Int) {
  set_time_limit(120s)
  var rng = random.new(seed)
  for _ in 0..10 {
    floor = any_floor(edit rng)

    // This is so bright that rounding its share to a whole amount loses nothing.
    lamp = any_lamp(edit rng, floor, [8_192.0; 3])
    (curve, gentle) = Ground.new(floor.run, floor.rays, floor.x, floor.y)
      .strength(lamp, lamp.height_over(floor.facet))
    for tile in lanes.bits_of(gentle & floor.tiles() & 0x5555) {
      totals = lighting.total_light(floor.spots(tile), [floor.beam(lamp)])
      expect curve.excess(tile, k => F64(totals[0][k]) / (8_192.0 * white)) <= 1.0
    }
  }
}

test "a level is within its curve's error, and a pixel that's settled is right" (seed: Int) {
  set_time_limit(120s)
  var rng = random.new(seed)
  for _ in 0..10 {
    floor = any_floor(edit rng)
    glare = if rng.chance(0.2) { 10_000.0 } else { any_size(edit rng, 1e-4, 1e4) }
    lamps = List.filled_by(rng.between(0, 6), _ => any_lamp(edit rng, floor, [F32(glare); 3]))
    (color, ambient) =
      (F32(min(any_size(edit rng, 0.03, 1.0) / glare, 1e4)), F32(glare * rng.float().powi(8)))
    glow = F32(rng.float().powi(16))

    ground = Ground.new(floor.run, floor.rays, floor.x, floor.y)
    var curve = Curve {}, tiles = floor.tiles() & 0x1111
    for lamp in lamps {
      (strength, gentle) = ground.strength(lamp, lamp.height_over(floor.facet))
      curve.add(strength, lamp.color[0], tiles)
      tiles &= gentle
    }

    tiles &= curve.reflect(ambient, Paint { color: [color; 3], glow: [glow; 3] }, 0)
    for tile in lanes.bits_of(tiles) {
      totals = lighting.total_light(floor.spots(tile), lamps.map(lamp => floor.beam(lamp)))
      levels = List.filled_by(64, k => {
        light = F32(totals[0][k]) / F32(white) + ambient
        (color * light + glow).sqrt() * 255.0 + 0.5
      })

      expect curve.excess(tile, k => F64(levels[k]) * F64(parts_per_level)) <= 1.0
      (colors, unsettled) = pixels_of([curve; 3], tile)
      for k, level in levels {
        expect lanes.has_lane(unsettled, k)
          or colors[k / 16][k % 16] == 0x01_0101 * level.to_int_clamped(0, 255)
      }
    }
  }
}

test "the level of a surface that sends no light is within its error too" {
  var curve = Curve {}
  expect curve.reflect(0.0, Paint { color: [1.0; 3], glow: [0.0; 3] }, 0) == 0xffff
  expect curve.excess(0, _ => 0.5 * F64(parts_per_level)) <= 1.0
}

test "a level is within its error, wherever the light is within its own" (seed: Int) {
  var rng = random.new(seed), light = Curve {}
  for k in 0..16 {
    terms = List.filled_by(6, _ => F32(any_size(edit rng, 1e-9, 0.05) * F64(rng.between(-1, 1))))
    (light.value[k], light.x[k], light.y[k], light.error[k]) =
      (1.0, terms[0], terms[1], terms[2].abs())
    (light.xx[k], light.xy[k], light.yy[k]) = (0.2 * terms[3], 0.2 * terms[4], 0.2 * terms[5])
  }

  var curve = copy light
  color = F32(any_size(edit rng, 1e-13, 1.0))
  for tile in lanes.bits_of(curve.reflect(0.0, Paint { color: [color; 3], glow: [0.0; 3] }, 0)) {
    for slip in [-light.error[tile], light.error[tile]] {
      expect curve.excess(tile, k => {
        ((F64(color) * (light.at(tile, k) + F64(slip))).sqrt() * 255.0 + 0.5) * F64(parts_per_level)
      }) <= 1.0
    }
  }
}
