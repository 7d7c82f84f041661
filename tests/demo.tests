import shadows { render }
import /demo/crypt { Crypt }
import ./ray_tracer { wrong_pixels }

test "the demo's meshes are all closed, and it looks as it does to a ray tracer" {
  set_time_limit(120s)
  seconds = each(0.0, 4.2)
  (scene, camera) = (Crypt.new(6).scene(seconds), crypt.camera(seconds, 32, 18))
  frame = render(scene, camera)
  expect frame.open_objects == []
  expect wrong_pixels(frame, scene, camera) == []
}
