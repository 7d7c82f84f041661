import random
import vectors { vec2, vec3 }
import ./solids

// Tries a shape that's turned from (radius, height) points, and is 4 units high.
fn is_filled(outline: [(F64, F64)]) -> Bool {
  mesh = solids.lathe(outline.map(((radius, height)) => vec2(radius, height)), 12)
  points = mesh.points().map(point => exact.nearest_steps(point))
  half_length = 2.0 * exact.steps_per_unit
  upright = Spine { middle: vec3(0.0, half_length, 0.0), axis: vec3(0.0, 1.0, 0.0), half_length }
  [-1.0, 1.0].any(outward => upright.fills(points, mesh.triangles(), outward))
}

test "a pillar is filled from its spine, even with a square plinth and capital" {
  foot = [(0.0, 0.0), (0.6, 0.0), (0.6, 0.5), (0.4, each(0.5, 0.7))]
  expect is_filled(foot + [(0.4, 3.5), (0.6, 3.5), (0.6, 4.0), (0.0, 4.0)])
}

test "a shape whose outline crosses itself, or its axis, isn't" {
  expect not is_filled([(0.0, 0.0), (1.0, 0.0), (2.0, 2.0), (2.0, 1.0), (0.5, 4.0), (0.0, 4.0)])
  expect not is_filled([(0.0, 0.0), (1.0, 0.0), (-1.0, 3.0), (1.0, 4.0), (0.0, 4.0)])
}

test "a triangle that leans across the spine has one tetrahedron of each sign" {
  upright = Spine { middle: vec3(0.0, 0.0, 0.0), axis: vec3(0.0, 1.0, 0.0), half_length: 2_000.0 }
  points = [vec3(900.0, 0.0, -200.0), vec3(900.0, 0.0, 200.0), vec3(-500.0, 900.0, 0.0)]
  expect not upright.fills(points, [[0, 1, 2]], each(-1.0, 1.0))
}

test "a tetrahedron that's exactly flat is given no sign by rounding" (seed: Int) {
  var rng = random.new(seed)
  upright = Spine {
    middle: vec3(0.0, 0.0, 0.0),
    axis: vec3(0.0, 1.0, 0.0),
    half_length: F64(1 << 38),
  }

  apex = vec3(0.0, F64(2 << 30), 0.0)  // This is the place of all three corners.
  [u, v] = List.filled_by(
    2,
    _ => vec3(
      F64(rng.between(1, 1 << 29)),
      -F64(rng.between(1 << 20, 9 << 17)),
      F64(rng.between(1, 1 << 29)),
    ),
  ) else panic("there are two")
  points = [apex + u * 767.0, apex + v * 769.0, apex + u * 401.0 + v * 379.0]
  expect points.all(point => upright.place_of(point) == 2.0)
  expect not upright.fills(points, [[0, 1, 2]], each(-1.0, 1.0))
}
