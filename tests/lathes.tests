// Outlines whose ends only just miss the axis or each other, as those of sines and cosines do.

import math { pi, tau }
import shadows { Camera, Light, Object, Scene, lathe, render }
import vectors { vec2, vec3 }

test "a ball that's lathed from a half circle casts a shadow" {
  outline = List.filled_by(17, n => vec2((pi * F64(n) / 16.0).sin(), -(pi * F64(n) / 16.0).cos()))
  ball = Object { mesh: lathe(outline, 16), at: vec3(0.0, 2.0, 0.0) }
  floor = Object { mesh: shadows.cube(), at: vec3(0.0, -0.5, 0.0), scale: vec3(20.0, 1.0, 20.0) }
  frame = render(
    Scene {
      objects: [floor, ball],
      lights: [Light { at: vec3(0.0, 6.0, 0.0), reach: F64.infinity() }],
    },
    Camera { eye: vec3(0.0, 1.0, 4.0), target: vec3(0.0, 0.0, 0.0), width: 101, height: 101 },
  )

  expect frame.open_objects == [] and frame.pixel(50, 50) == 0
}

test "a ring that's lathed from a whole circle is closed" {
  angles = List.filled_by(17, n => tau * F64(n) / 16.0)
  expect lathe(angles.map(a => vec2(2.0 + a.cos() / 2.0, a.sin() / 2.0)), 16).is_closed()
}

fn open_edges_at(scale: F64, outline: [(F64, F64)]) -> Int {
  lathe(outline.map(((radius, height)) => vec2(radius, height) * scale), 8).open_edges().size
}

test "an end is on the axis if it's within a millionth of the greatest radius" {
  (radius, open) = each((0.000_000_9, 0), (-0.000_000_9, 0), (0.000_002, 8))
  expect open_edges_at(each(1.0, 1_000.0, 0.001), [(0.0, -1.0), (1.0, 0.0), (radius, 1.0)]) == open
}

test "the last point is at the first if it's within a millionth of the greatest radius" {
  (height, open) = each((0.000_001_9, 0), (0.000_002_1, 16))
  outline = [(1.0, 0.0), (2.0, 0.0), (2.0, 1.0), (1.0, height)]
  expect open_edges_at(each(1.0, 1_000.0, 0.001), outline) == open
}
