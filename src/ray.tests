import random

// Each part is of any magnitude, or zero, so that there are ties.
fn any_vector(edit rng: random.Rng) -> Vector {
  [x, y, z] = List.filled_by(3, _ => {
    most = [0, 1, 1 << rng.below(41)][rng.below(3)]
    rng.between(-most, most)
  }) else panic("there are three")

  Vector { x, y, z }
}

test "a ray has the volumes of a vector that points the same way, however short it is" (seed: Int) {
  var rng = random.new(seed)
  for _ in 0..50 {
    (offset, u, v) = (any_vector(edit rng), any_vector(edit rng), any_vector(edit rng))
    expected = exact.volume(offset, u, v)
    expect Ray { x: v.x * parts_per_unit, y: v.y * parts_per_unit, z: v.z * parts_per_unit }.volume(
      offset, u,
    ) == expected

    scale = rng.between(1, parts_per_unit)
    short = Ray { x: v.x * scale, y: v.y * scale, z: v.z * scale }
    expect short.orientation(offset, u) == exact.orientation(offset, u, v)
    expect (short.volume(offset, u) * F64(parts_per_unit) / F64(scale) - expected).abs()
      <= 1e-15 * expected.abs()
  }
}
