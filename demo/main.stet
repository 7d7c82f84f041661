// Writes pictures of a lantern-lit crypt to standard output, as PPM. With no argument it writes
// one. Given a count, it writes that many, 30 to the second, which a video player can read as a
// film.

import shadows
import ./crypt { Crypt }

fn main() -> u8 {
  count = match Env.args() {
    [] => 1
    [text] if text.to_int() is some(n) and n > 0 => n
    else => {
      Log.line("usage: demo [FRAMES] > crypt.ppm")
      return 2
    }
  }

  world = Crypt.new(32)
  for n in 0..count {
    seconds = F64(n) / 30.0
    frame = shadows.render(world.scene(seconds), crypt.camera(seconds, 1280, 720))
    Stdout.write(frame.ppm())
  }

  0
}
