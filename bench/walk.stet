// Times a walk through a hall, as 600 frames of 1920 by 1080. With `check` as its argument, it also
// prints a checksum of every pixel, which shows whether a change has moved one. With
// `textured`, every object has a texture, and with `gloom`, a cursed orb floats ahead.

import shadows
import ./checksum { checksum_of }
import ./hall { Hall }

const frames = 600

fn main() {
  is_checking = Env.args().any(word => word == "check")
  level = if Env.args().any(word => word == "textured") { Hall.textured() } else { Hall.new() }
  has_gloom = Env.args().any(word => word == "gloom")
  var posing = 0s, drawing = 0s, checksum: u32 = 0
  for n in 0..frames {
    seconds = hall.duration * F64(n) / F64(frames)
    start = Clock.monotonic()
    var scene = level.scene(seconds)
    if has_gloom { scene.lights.push(hall.orb(seconds)) }
    posed = Clock.monotonic()
    frame = shadows.render(scene, hall.camera(seconds, 1920, 1080))
    (posing, drawing) = (posing + (posed - start), drawing + (Clock.monotonic() - posed))
    if is_checking { checksum = checksum_of(frame, checksum) }
  }

  Log.line("a frame takes {per_frame(posing)} ms to pose and {per_frame(drawing)} ms to draw")
  if is_checking { Console.print(checksum.hex(8)) }
}

fn per_frame(total: Duration) -> F64 { (total.float_seconds() * 1000.0 / F64(frames)).round_to(2) }
