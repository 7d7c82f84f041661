// The last pass, which turns surfaces and the light on them into pixels.

import masks
import ./body { Body }
import ./depth { DepthBand, MixedTile }
import ./lighting { Beam, Lamp, Patch }
import ./counting { Exposure }
import ./lanes { Lanes, has_bit, lane_x, lane_y, lesser, tile_size }
import ./view { Rays, View }

// Shades a band into `pixels`, which holds its rows of the frame.
pub simd fn shade_band(
  view: View,
  band: DepthBand,
  bodies: [Body],
  exposures: [Exposure],
  ambient: [F32; 3],
  background: [F32; 3],
  edit pixels: [u32],
) {
  width = Int(view.width)
  var beams = List<Beam>()
  for column in 0..width.ceil_div(tile_size) {
    (run, place) = (band.runs[column / 16], column % 16)
    tile = if has_bit(run.mixed, place) {
      band.tiles[run.numbers[place]]
    } else {
      MixedTile { nearness: run.slope(place).lanes(), surfaces: [run.numbers[place]; 64] }
    }

    beams.clear()
    for exposure in exposures {
      if exposure.runs[column / 16].pixels[place] != 0 {
        beams.push(Beam { lamp: exposure.lamp, lit: exposure.runs[column / 16].pixels[place] })
      }
    }

    x = column * tile_size
    surfaces = spread_surfaces(tile, number => {
      if number == 0 {
        return Surface { normal: [0.0; 3], color: [0.0; 3], glow: background }
      }

      (source, k) = (band.source_of(number), number % 16)
      (normals, object) = (source.batch.normals, bodies[source.body].object)
      Surface {
        normal: [normals[0][k], normals[1][k], normals[2][k]],
        color: object.color.parts(),
        glow: object.glow.parts(),
      }
    })

    spots = spots_of(view.rays(), x, band.y, tile.nearness)
    totals = lighting.total_light(Patch { spots, normals: surfaces.normal }, beams)
    var colors = [u32(0); 64]
    for part in 0..3 {
      for k in 0..64 {
        light = F32(i32(totals[part][k])) * F32(1.0 / lighting.white) + ambient[part]
        colors[k] =
          (colors[k] << 8) | level(surfaces.color[part][k] * light + surfaces.glow[part][k])
      }
    }

    count = min(tile_size, width - x)
    for row in 0..pixels.size / width {
      (to, from) = (row * width + x, row * tile_size)
      if count == tile_size {
        // With a known size, this is one store and not a call.
        pixels[to..][..tile_size].copy_from(colors[from..][..tile_size])
      } else {
        pixels[to..][..count].copy_from(colors[from..][..count])
      }
    }
  }
}

// What shading needs to know of a triangle.
data Surface { normal: [F32; 3], color: [F32; 3], glow: [F32; 3] }

// Each pixel's Surface, laid out for vector code.
data SurfaceLanes { normal: [Lanes; 3], color: [Lanes; 3], glow: [Lanes; 3] }

inline fn spread_surfaces(tile: MixedTile, surface_of: fn(u32) -> Surface) -> SurfaceLanes {
  // A tile seldom shows more than a few surfaces, so each is spread over all of its pixels at once.
  first = surface_of(tile.surfaces[0])
  var spread = SurfaceLanes {
    normal: everywhere(first.normal),
    color: everywhere(first.color),
    glow: everywhere(first.glow),
  }

  var left = masks.bitmask_x64(k => tile.surfaces[k] != tile.surfaces[0])
  while left != 0 {
    number = tile.surfaces[masks.first_set_bit(left)]
    surface = surface_of(number)
    for part in 0..3 {
      (normal, color, glow) = (surface.normal[part], surface.color[part], surface.glow[part])
      for k in 0..64 {
        is_here = tile.surfaces[k] == number
        spread.normal[part][k] = if is_here { normal } else { spread.normal[part][k] }
        spread.color[part][k] = if is_here { color } else { spread.color[part][k] }
        spread.glow[part][k] = if is_here { glow } else { spread.glow[part][k] }
      }
    }

    left &= masks.bitmask_x64(k => tile.surfaces[k] != number)
  }

  spread
}

inline fn everywhere(parts: [F32; 3]) -> [Lanes; 3] {
  [[parts[0]; 64], [parts[1]; 64], [parts[2]; 64]]
}

// Returns the x, y and z of the spot that each pixel shows, from the eye. The background's are 0.
inline fn spots_of(rays: Rays, x: Int, y: Int, nearness: Lanes) -> [Lanes; 3] {
  first = rays.at(F64(x), F64(y)).to_f32()
  (per_x, per_y) = (rays.per_x.to_f32(), rays.per_y.to_f32())
  var spots = [[F32(0); 64]; 3]
  for k in 0..64 {
    distance = if nearness[k] > 0.0 { 1.0 / nearness[k] } else { 0.0 }
    spots[0][k] = (first.x + per_x.x * lane_x[k] + per_y.x * lane_y[k]) * distance
    spots[1][k] = (first.y + per_x.y * lane_x[k] + per_y.y * lane_y[k]) * distance
    spots[2][k] = (first.z + per_x.z * lane_x[k] + per_y.z * lane_y[k]) * distance
  }

  spots
}

// Encodes an amount of light for a screen, with a gamma of 2.
inline fn level(light: F32) -> u32 {
  u32((lesser(light, 1.0).sqrt() * 255.0 + 0.5).to_int_clamped(0, 255))
}
