import random

const far = 1 << 41

fn vector(x: Difference, y: Difference, z: Difference) -> Vector { Vector { x, y, z } }

test "a position snaps to the nearest step, out to the edge of the world" {
  expect Point.nearest(vec3(1.0, -0.000_001, 1_048_576.0))
    == Point { x: 1 << 20, y: -1, z: 1 << 40 }
  expect Point.nearest(vec3(0.0, each(1_048_577.0, -1e300, F64.nan()), 0.0)) is none
}

test "an eye that's exactly on a plane is above it, or else toward +x or +z" {
  (x, y, z) = (vector(1, 0, 0), vector(0, 1, 0), vector(0, 0, 1))
  expect orientation(x, z, x) == orientation(y.reversed(), z, x)
  expect orientation(y, y, z) == orientation(x.reversed(), y, z)
  expect orientation(x, x, y) == orientation(z.reversed(), x, y)
  expect orientation(y, x, x.reversed()) == 0
}

test "one step off a plane as large as the world is told from being on it" {
  (u, v) = (vector(far - 1, far - 3, 5), vector(-7, 11, far - 13))
  step = each(-1, 1)
  expect orientation(vector(u.x + step, u.y, u.z), u, v) == step
  expect volume(vector(u.x + step, u.y, u.z), u, v) * F64(step) > 0.0
}

type Half = Int where -(1 << 39) <= it <= 1 << 39
type Slip = Int where -1 <= it <= 1

test "the float shortcut agrees with whole numbers near a plane" (
  a: [Half; 3],
  b: [Half; 3],
  slip: [Slip; 3],
) {
  (u, v) = (vector(a[0], a[1], a[2]), vector(b[0], b[1], b[2]))
  offset = vector(u.x + v.x + slip[0], u.y + v.y + slip[1], u.z + v.z + slip[2])
  exactly = volume(offset, u, v)
  expect F64(orientation(offset, u, v)) == exactly.sign()
  expect (close_volume(offset, u, v) - exactly).abs() <= exactly.abs() / 268_435_456.0
}

test "a volume in floats is within its error, and to 28 bits if it's called close" (seed: Int) {
  var rng = random.new(seed)
  for _ in 0..100 {
    (u, v) = (any_vector(edit rng, 39), any_vector(edit rng, 39))
    slip = any_vector(edit rng, rng.between(0, 39))
    offset = vector(u.x + v.x + slip.x, u.y + v.y + slip.y, u.z + v.z + slip.z)
    exactly = F64(dot(cross(u, v), offset))
    (estimate, error) = estimate_volume(offset.floats(), u.floats(), v.floats())
    expect (estimate - exactly).abs() <= error
    expect not is_close(estimate, error) or (estimate / exactly - 1.0).abs() <= 1.0 / 268_435_456.0
  }
}

fn any_vector(edit rng: random.Rng, bits: Int) -> Vector {
  most = 1 << bits
  vector(rng.between(-most, most), rng.between(-most, most), rng.between(-most, most))
}

test "the cross product of two sides that are nearly parallel keeps its last few bits" (seed: Int) {
  var rng = random.new(seed)
  (x, y, z) = (rng.between(-far, far - 9), rng.between(-far, far - 9), rng.between(-far, far - 9))
  (u, v) = (vector(x, y, z), vector(x + rng.below(9), y + rng.below(9), z + rng.below(9)))
  found = close_cross(u.floats(), v.floats())
  for k, part in [found.x, found.y, found.z] {
    truth = F64(cross(u, v)[k])
    expect (part - truth).abs() <= 2.0 * F64.epsilon() * truth.abs()
  }
}
