import random
import ./trials { any_direction, any_size, snapped }

test "a viewpoint that's all but in a triangle's plane is put on the right side of it" (seed: Int) {
  var rng = random.new(seed)
  middle = any_direction(edit rng) * any_size(edit rng, 1.0, 1e11)
  [a, b, c] = List.filled_by(
    3,
    _ => snapped(middle + any_direction(edit rng) * any_size(edit rng, 1e3, 1e11)),
  ) else panic("there are three")
  (u, v) = (b.minus(a).floats(), c.minus(a).floats())
  viewpoints = List.filled_by(most_viewpoints, _ => {
    a.floats()
      + u * F64(rng.between(-2, 2))
      + v * F64(rng.between(-2, 2))
      + Vec3 { x: F64(rng.between(-1, 1)), y: 0.0, z: 0.0 }
  })

  (sides, _) = sides_of([a.floats(), b.floats(), c.floats()], [[0, 1, 2]], viewpoints)
  for n, from in viewpoints {
    expect ((sides[0] >> n) & 1 == 1)
      == (exact.orientation(a.minus(snapped(from)), b.minus(a), c.minus(a)) > 0)
  }
}
