// Outlines whose ends only just miss the axis or each other, as those of sines and cosines do.

import math { pi, tau }
import random
import random { Rng }
import shadows { Camera, Light, Object, Scene, lathe, render }
import vectors { Vec2, vec2, vec3 }
import ./scenes

test "a ball that's lathed from a half circle casts a shadow" {
  outline = List.filled_by(17, n => vec2((pi * F64(n) / 16.0).sin(), -(pi * F64(n) / 16.0).cos()))
  ball = Object { mesh: lathe(outline, 16), at: vec3(0.0, 2.0, 0.0) }
  frame = render(
    Scene {
      objects: [scenes.floor(20.0), ball],
      lights: [Light { at: vec3(0.0, 6.0, 0.0), reach: F64.infinity() }],
    },
    Camera { eye: vec3(0.0, 1.0, 4.0), target: vec3(0.0, 0.0, 0.0), width: 101, height: 101 },
  )

  expect frame.open_objects == [] and frame.pixel(50, 50) == 0
}

test "a ring that's lathed from a whole circle is closed" {
  angles = List.filled_by(17, n => tau * F64(n) / 16.0)
  expect lathe(angles.map(a => vec2(2.0 + a.cos() / 2.0, a.sin() / 2.0)), 16).is_closed()
}

fn open_edges_at(scale: F64, outline: [(F64, F64)]) -> Int {
  lathe(outline.map(((radius, height)) => vec2(radius, height) * scale), 8).open_edges().size
}

test "an end is on the axis if it's within a millionth of the greatest radius" {
  (radius, open) = each((0.000_000_9, 0), (-0.000_000_9, 0), (0.000_002, 8))
  expect open_edges_at(each(1.0, 1_000.0, 0.001), [(0.0, -1.0), (1.0, 0.0), (radius, 1.0)]) == open
}

test "the last point is at the first if it's within a millionth of the greatest radius" {
  (height, open) = each((0.000_001_9, 0), (0.000_002_1, 16))
  outline = [(1.0, 0.0), (2.0, 0.0), (2.0, 1.0), (1.0, height)]
  expect open_edges_at(each(1.0, 1_000.0, 0.001), outline) == open
}

test "a last point that's near both the axis and the first point goes with the first" {
  ring = lathe([vec2(0.000_001_5, 0.0), vec2(1.0, 0.0), vec2(1.0, 1.0), vec2(0.000_000_8, 0.0)], 8)
  expect ring.is_closed() and ring.points()[24] == vec3(0.000_001_5, 0.0, 0.0)
}

// Returns an outline that's exactly closed, and its greatest distance from the axis. It's a ring's
// or a vase's, of any size, and may be on either side of the axis.
fn any_outline(edit rng: Rng, is_ring: Bool) -> (List<Vec2<F64>>, F64) {
  scale = (10.0).powi(rng.between(-290, 290))
  var outline = List.filled_by(rng.between(3, 6), _ => {
    vec2((0.1 + rng.float()) * [1.0, 1.0, -1.0][rng.below(3)], 9.0 * rng.float()) * scale
  })

  last = outline.size - 1
  if not is_ring or rng.chance(0.3) { outline[0].x = 0.0 }
  if is_ring { outline[last] = outline[0] } else { outline[last].x = 0.0 }
  (outline, outline.map(point => point.x.abs()).max() else panic("there are three or more"))
}

fn any_step(edit rng: Rng, length: F64) -> Vec2<F64> {
  angle = tau * rng.float()
  vec2(angle.cos(), angle.sin()) * length
}

test "an outline whose ends only just miss makes the same mesh as one whose ends don't" (
  seed: Int,
  is_ring: Bool,
) {
  var rng = random.new(seed)
  (exact, greatest) = any_outline(edit rng, is_ring)
  (last, miss) = (exact.size - 1, greatest * [1e-16, 1e-9, 0.99e-6][rng.below(3)])
  var rough = copy exact
  if rough[0].x == 0.0 { rough[0].x = any_step(edit rng, miss).x }
  if is_ring {
    rough[last] = rough[0] + any_step(edit rng, miss)
  } else {
    rough[last].x = any_step(edit rng, miss).x
  }

  sides = u16(rng.between(3, 9))
  (made, meant) = (lathe(rough, sides), lathe(exact, sides))
  expect made.is_closed() and made.points() == meant.points()
  expect made.triangles() == meant.triangles() and made.coordinates() == meant.coordinates()
}

test "an end that misses by more stays where it is, and so does any other point" (
  seed: Int,
  is_ring: Bool,
) {
  var rng = random.new(seed)
  var (outline, greatest) = any_outline(edit rng, is_ring)
  if outline[0].x == 0.0 { outline[0].x = greatest * 3e-6 }
  outline[outline.size - 1] = if is_ring {
    outline[0] + any_step(edit rng, greatest * 1.01e-6)
  } else {
    vec2(greatest * -1.01e-6, -greatest)
  }

  outline.insert(1, vec2(greatest * 1e-9, outline[0].y))
  outline.insert(outline.size - 1, outline[0] + any_step(edit rng, greatest * 1e-9))
  made = lathe(outline, 4)
  expect not made.is_closed()
  for n, point in outline { expect made.points()[4 * n].xy() == point }
}

test "a lathe with very few sides is still closed" {
  (sides, triangles) = each((0, 0), (1, 0), (2, 4), (3, 6))
  made = lathe([vec2(0.0, -1.0), vec2(1.0, 0.0), vec2(0.0, 1.0)], u16(sides))
  expect made.triangles().size == triangles and made.is_closed()
}
