// Compares the built package with the plain version, on frames that are too large for a test.

import parallel
import shadows { Camera, Scene }
import /bench/hall { Hall }
import /demo/crypt { Crypt }
import /tests/plain
import /tests/scenes

fn main() -> u8 {
  (level, painted, tomb) = (Hall.new(), Hall.textured(), Crypt.new(16))
  var shots = List<(Scene, Camera)>()
  for seconds in [0.5, 8.0, 14.5, 18.0] {
    shots.push((level.scene(seconds), hall.camera(seconds, 48, 27)))
    shots.push((painted.scene(seconds), hall.camera(seconds, 48, 27)))
    shots.push((tomb.scene(seconds), crypt.camera(seconds, 160, 90)))
  }

  for seed in 0..300 {
    shots.push(scenes.medley(seed, 120 + seed % 170, 40 + seed % 70))
  }

  // Now and then a scene is so small that each light is close to many meshes.
  for seed in 3_500..4_000 {
    (scene, camera) = scenes.medley(seed, 40, 24)
    shots.push((scenes.mounted(scene, seed), camera))
  }

  for seed in 0..200 { shots.push(scenes.close_up(seed, 500, 100)) }

  for seed in 300..500 {
    (scene, camera) = scenes.medley(seed, 120 + seed % 170, 40 + seed % 70)
    shots.push((scenes.textured(scenes.glowing(scene, seed), seed), camera))
  }

  for seed in 500..700 {
    (bare, camera) = scenes.medley(seed, 120 + seed % 170, 40 + seed % 70)
    scene = scenes.gloomy(scenes.glowing(bare, seed), seed)
    shots.push((if seed % 2 == 0 { scenes.textured(scene, seed) } else { scene }, camera))
  }

  // Here runs that a gloom falls on lie beside runs that are shaded by gradients.
  for seed in 200..300 {
    (scene, camera) = scenes.close_up(seed, 500, 100)
    shots.push((scenes.gloomy(scene, seed), camera))
  }

  for seed in 0..600 {
    (bare, camera) = scenes.lined_up(seed, 120 + seed % 37, 40 + seed % 31)
    shots.push((if seed % 5 == 0 { scenes.textured(bare, seed) } else { bare }, camera))
  }

  // These cameras need the finest rays.
  for seed in 0..40 {
    (bare, camera) = if seed % 4 < 2 {
      scenes.medley(seed, 9, 9)
    } else {
      scenes.lined_up(seed, 9, 9)
    }

    (width, height, field_of_view) = if seed % 2 == 0 {
      (1, 30_000, 0.1)
    } else {
      (15_000, 2, 170.0)
    }

    shots.push((scenes.textured(bare, seed), Camera { ..camera, width, height, field_of_view }))
  }

  verdicts = parallel.map(shots, ((scene, camera)) => {
    shadows.render(scene, camera).pixels == plain.render(scene, camera)
  })

  wrong = verdicts.find(false) else return 0
  Log.line("shot {wrong} differs from the plain version's")
  1
}
