import random

fn at(x: Int, y: Int, z: Int) -> Point { Point { x, y, z } }

const eye = at(0, 2, 0)

test "at a seam, the plane that a ray meets first is the nearer" {
  top = Plane.new(eye, at(0, 0, 0), at(2, 0, 0), at(2, 0, 1))
  side = Plane.new(eye, at(2, 0, 0), at(2, -1, 0), at(2, 0, 1))
  expect top.compare(side, Ray { x: 9, y: -10, z: 0 }) == :nearer
  expect top.compare(side, Ray { x: 11, y: -10, z: 0 }) == :farther

  // The nudge takes the top down, so a ray that's aimed at the seam meets the side's plane first.
  expect side.compare(top, Ray { x: 10, y: -10, z: 0 }) == :nearer
}

test "triangles in one plane are known to be, however they wind" {
  one = Plane.new(eye, at(0, 0, 0), at(3, 3, 0), at(0, 0, 1))
  other = Plane.new(eye, at(5, 5, 0), at(5, 5, 9), at(7, 7, 0))
  expect one.compare(other, Ray { x: 1, y: -1, z: 3 }) == :same_plane
}

fn wide(whole: i128) -> Wide { Wide { whole, parts: 0 } }

test "products are compared to the last of their 272 bits" {
  n = i128(1) << 124
  expect compare_products(n + 1, wide(n - 1), n, wide(n)) == -1
  expect compare_products(-n - 1, wide(n - 1), n, wide(-n)) == 1
  expect compare_products(n, wide(6), 2 * n, wide(3)) == 0
  expect compare_products(n, Wide { whole: n, parts: 1 }, n, wide(n)) == 1
}

test "products that floats round differently are still compared exactly" (seed: Int) {
  var rng = random.new(seed)
  [p, q, r, s] = List.filled_by(4, _ => i128(rng.between(1, 1 << 60))) else panic("there are four")
  for slip in [-1, 0, 1] {
    expect compare_products(p * q + slip, wide(r * s), p * r, wide(q * s)) == slip
  }
}
