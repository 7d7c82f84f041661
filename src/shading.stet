// The last pass, which turns surfaces and the light on them into pixels.

import ./depth { DepthBand }
import ./raster { lesser, tile_size }

// Shades a band into `pixels`, which holds its rows of the frame.
pub simd fn shade_band(band: DepthBand, ambient: [F32; 3], width: Int, edit pixels: [u32]) {
  for column, tile in band.tiles {
    var colors = [u32(0); 64]
    for k in 0..64 {
      surface = band.surfaces[tile.surfaces[k]]
      for part in 0..3 {
        colors[k] =
          (colors[k] << 8) | level(surface.color[part] * ambient[part] + surface.glow[part])
      }
    }

    x = column * tile_size
    count = min(tile_size, width - x)
    for row in 0..pixels.size / width {
      pixels[row * width + x..][..count].copy_from(colors[row * tile_size..][..count])
    }
  }
}

// Encodes an amount of light for a screen, with a gamma of 2.
inline fn level(light: F32) -> u32 {
  u32((lesser(light, 1.0).sqrt() * 255.0 + 0.5).to_int_clamped(0, 255))
}
