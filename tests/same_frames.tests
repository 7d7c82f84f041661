import shadows { render }
import ./plain
import ./scenes

test "a frame is the plain version's, to the last bit" (seed: Int) {
  set_time_limit(120s)
  (scene, camera) = scenes.medley(seed, 27, 17)
  expect render(scene, camera).pixels == plain.render(scene, camera)
}

test "so is one that's mostly shaded by gradients" (seed: Int) {
  set_time_limit(120s)
  (scene, camera) = scenes.close_up(seed, 69, 9)
  expect render(scene, camera).pixels == plain.render(scene, camera)
}
