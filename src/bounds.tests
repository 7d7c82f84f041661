import random

fn any_point(edit rng: random.Rng, span: F64) -> Vec3<F64> {
  vec3(rng.float() - 0.5, rng.float() - 0.5, rng.float() - 0.5) * span
}

const axes = [vec3(0.6, 0.8, 0.0), vec3(-0.8, 0.6, 0.0), vec3(0.0, 0.0, 1.0)]

fn Crate.fences(self, light: Vec3<F64>) -> List<Fence> {
  var found = List<Fence>()
  @each_fence(light, fence => found.push(fence))
  found
}

fn is_inside(fences: [Fence], point: Vec3<F64>) -> Bool {
  fences.all(fence => fence.normal.dot(point) <= fence.limit)
}

test "the fences hold all of a mesh's shadow" (seed: Int) {
  var rng = random.new(seed)
  points = List.filled_by(rng.between(1, 6), _ => any_point(edit rng, 1000.0))
  light = any_point(edit rng, 3000.0)
  fences = Crate.around(axes, points).fences(light)
  for point in points {
    for stretch in [1.0, 1.5, 100.0] { expect is_inside(fences, light.mix(point, stretch)) }
  }
}

test "the fences leave out what's beside a mesh or in front of it" {
  crate = Crate.around(axes, [vec3(-50.0, 0.0, -50.0), vec3(50.0, 0.0, 50.0)])
  fences = crate.fences(vec3(0.0, 0.0, 150.0))
  expect is_inside(fences, vec3(0.0, 0.0, -900.0))
  expect not is_inside(fences, each(vec3(0.0, 0.0, 60.0), vec3(200.0, 0.0, -60.0)))
}

test "a crate meets a ball that reaches its corner" {
  crate = Crate.around(axes, [vec3(0.0, 0.0, 0.0)])
  center = axes[0] * 31.0 + axes[2] * -41.0
  expect crate.meets(Ball { center, radius: 50.1 })
    and not crate.meets(Ball { center, radius: 49.9 })
}
