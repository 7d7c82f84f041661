// The last pass, which turns surfaces and the light on them into pixels.

part glooms, smooth, tinting

import masks { Lane16, Lane64 }
import vectors { vec3 }
import ./chart { Chart }
import ./counting { Exposure }
import ./depth { DepthBand, MixedTile, Run, Slope, is_surface, run_size, run_width }
import ./gradient { Curve, Ground }
import ./lanes { Lanes, bits_of, has_bit, lane_x, lane_y, lesser, row_by, tile_size }
import ./lighting { Balance, Beam, Channel, Facet, Lamp, Spots }
import ./ray { Rays }
import ./scene { Object, Paint }
import ./texture
import ./view { View }

// Shades a band into `pixels`, which holds its rows of the frame.
pub simd fn shade_band(
  view: View,
  band: DepthBand,
  exposures: [Exposure],
  ambient: [F32; 3],
  background: read Paint,
  has_textures: Bool,
  edit pixels: [u32],
) {
  proved require band.runs.size == (view.width + run_width - 1) / run_width
  proved require every exposure in exposures { exposure.runs.size == band.runs.size }
  proved require pixels.size <= tile_size * view.width

  stage = Stage {
    band,
    exposures,
    rays: view.rays(),
    width: view.width,
    ambient,
    background,
    has_textures,
  }

  var easel = Box.of(Easel {})
  for run in 0..band.runs.size {
    room = min(stage.width - run * run_width, run_width)
    tiles = lanes.first_bits(room.ceil_div(tile_size))
    extras = stage.extras_in(run)

    // Gradients are only used for tiles that are all inside the frame, and never under a gloom.
    whole = if pixels.size == tile_size * Int(stage.width) {
      lanes.first_bits(room / tile_size)
    } else {
      0
    }

    smooth = if extras is :glooms { 0 } else { stage.smooth_tiles(run) & whole }
    done = if smooth.count_ones() < fewest_smooth {
      0
    } else {
      easel.shade_smoothly(stage, run, smooth, edit pixels)
    }

    if tiles != done {
      easel.shade_in_full(stage, run, tiles & ~done, extras, edit pixels)
    }
  }
}

data Stage {
  band: read DepthBand,
  exposures: [Exposure],
  rays: Rays,
  width: u16,
  ambient: [F32; 3],
  background: read Paint,
  has_textures: Bool,  // Whether any object has one. If not, no time is spent looking for them.
}

// Whether each list has a run of this number, which starts inside the frame.
spec fn Stage.has_run(self, number: Int) -> Bool {
  0 <= number < @band.runs.size
    and number * run_width < @width
    and every exposure in @exposures { number < exposure.runs.size }
}

// Whether some tiles of a run each have at least so many columns inside the frame.
spec fn Stage.has_tiles(self, number: Int, tiles: u16, columns: Int) -> Bool {
  every k in 0..16 {
    not has_bit(tiles, k) or number * run_width + k * tile_size + columns <= @width
  }
}

// What a run may show besides paint and light. One with glooms may have textures too.
type Extras = nothing | textures | glooms

inline fn Stage.extras_in(self, number: Int) -> Extras {
  proved require @has_run(number)

  if @is_gloomy(number) { :glooms } else if @has_textures { :textures } else { :nothing }
}

// Shades some tiles of a run pixel by pixel, with no gradients.
//
// Each kind of extras has a function with its own copy of `shade_tiles`, since the code for
// textures, and the wider sums for glooms, would slow that loop even where they aren't run.
inline fn Easel.shade_in_full(
  edit self,
  stage: Stage,
  number: Int,
  tiles: u16,
  extras: Extras,
  edit pixels: [u32],
) {
  proved require stage.has_run(number) and stage.has_tiles(number, tiles, 1)
  proved require pixels.size <= tile_size * stage.width

  match extras {
    :nothing => @shade_bare(stage, number, tiles, edit pixels)
    :textures => @shade_textured(stage, number, tiles, edit pixels)
    :glooms => @shade_gloomy(stage, number, tiles, edit pixels)
  }
}

simd fn Easel.shade_bare(edit self, stage: Stage, number: Int, tiles: u16, edit pixels: [u32]) {
  proved require stage.has_run(number) and stage.has_tiles(number, tiles, 1)
  proved require pixels.size <= tile_size * stage.width

  @shade_tiles(stage, number, tiles, :nothing, edit pixels)
}

simd fn Easel.shade_textured(edit self, stage: Stage, number: Int, tiles: u16, edit pixels: [u32]) {
  proved require stage.has_run(number) and stage.has_tiles(number, tiles, 1)
  proved require pixels.size <= tile_size * stage.width

  @shade_tiles(stage, number, tiles, :textures, edit pixels)
}

simd fn Easel.shade_gloomy(edit self, stage: Stage, number: Int, tiles: u16, edit pixels: [u32]) {
  proved require stage.has_run(number) and stage.has_tiles(number, tiles, 1)
  proved require pixels.size <= tile_size * stage.width

  @shade_tiles(stage, number, tiles, :glooms, edit pixels)
}

inline fn Easel.shade_tiles(
  edit self,
  stage: Stage,
  number: Int,
  tiles: u16,
  extras: Extras,
  edit pixels: [u32],
) {
  proved require stage.has_run(number) and stage.has_tiles(number, tiles, 1)
  proved require pixels.size <= tile_size * stage.width

  (band, run) = (stage.band, stage.band.runs[number])
  for place in bits_of(tiles) {
    is_mixed = has_bit(run.mixed, place)
    first = if is_mixed { band.tiles[run.numbers[place]].surfaces[0] } else { run.numbers[place] }
    surface = surface_of(band, first, stage.background)
    @cover_with(surface)
    @beams.clear()
    for exposure in stage.exposures {
      lit = exposure.runs[number].pixels[place]
      if lit != 0 { @add_beam(exposure.lamp, lit, surface) }
    }

    x = number * run_width + place * tile_size
    if not @beams.is_empty() {
      @place_spots(stage.rays, x, band.y, band.nearness(run, place))
    }

    if is_mixed {
      @spread_surfaces(band, band.tiles[run.numbers[place]], stage.background)
    }

    // The textured loop doesn't ask the stage, since that test would slow a frame by 6%.
    if extras is :textures or (extras is :glooms and stage.has_textures) {
      @add_textures(band, run, place, x)
    }

    colors = if extras is :glooms {
      @gloomy_colors(stage.ambient)
    } else {
      @lit_colors(stage.ambient)
    }

    store(colors, x, stage.width, edit pixels)
  }
}

inline fn flattened(colors: [[u32; 16]; 4]) -> [u32; 64] {
  var all = [u32(0); 64]
  for row in 0..4 {
    for k in 0..16 { all[16 * row + k] = colors[row][k] }
  }

  all
}

inline fn store(colors: [[u32; 16]; 4], x: Int, frame_width: u16, edit pixels: [u32]) {
  proved require 0 <= x < frame_width and pixels.size <= tile_size * frame_width

  width = Int(frame_width)

  // The frame is too large for the cache, and two tiles share each of its cache lines.
  for line in 0..4 {
    pixels.prefetch((line + (x & tile_size) / 2) * width + x + 4 * tile_size)
  }

  if x + tile_size <= width and pixels.size == tile_size * width {
    // With a known size, each line is one store and not a call.
    for line in 0..tile_size {
      for k in 0..tile_size {
        pixels[line * width + x + k] = colors[line / 2][line % 2 * tile_size + k]
      }
    }
  } else {
    all = flattened(colors)
    count = min(tile_size, width - x)
    for line in 0..pixels.size / width {
      pixels[line * width + x..][..count].copy_from(all[line * tile_size..][..count])
    }
  }
}

// What shading needs to know of a triangle. The background's body is -1.
data Surface { facet: Facet, body: Int, paint: read Paint }

inline fn surface_of(band: DepthBand, number: u32, background: read Paint) -> Surface {
  proved require is_surface(number, band.drawn.size)

  if number == 0 {
    facet = Facet { normal: vec3(0.0, 0.0, 0.0), eye_height: 0.0 }
    return Surface { facet, body: -1, paint: background }
  }

  source = band.source_of(number)
  Surface { facet: source.batch.facets.at(number % 16), body: source.body, paint: source.paint }
}

// What each pixel of the tile that's being shaded shows. Neighboring tiles mostly show the same, so
// it notes when all of its pixels have one paint.
data Easel {
  spots: Spots = [[0.0; 64]; 3],
  color: [Lanes; 3] = [[0.0; 64]; 3],
  glow: [Lanes; 3] = [[0.0; 64]; 3],
  only_body: Int? = none,
  beams: List<Beam> = [],
  // The pixels of a run that its gradients leave unsettled, as 64 times the tile plus the lane.
  leftovers: [u16; 1_088] = [0; 1_088],
}

inline fn Easel.add_beam(edit self, lamp: Lamp, lit: u64, surface: Surface) {
  @beams.push(Beam { lamp, lit, heights: [lamp.height_over(surface.facet); 64] })
}

inline fn Easel.cover_with(edit self, surface: Surface) {
  if @only_body == surface.body { return }
  fill(edit @color, surface.paint.color)
  fill(edit @glow, surface.paint.glow)
  @only_body = surface.body
}

inline fn fill(edit values: [Lanes; 3], parts: [F32; 3]) {
  for channel in 0..3 {
    for k in 0..64 { values[channel][k] = parts[channel] }
  }
}

// A tile seldom shows more than a few surfaces, so each is spread over all of its pixels at once.
// The paint and the beams start as those of its first pixel.
inline fn Easel.spread_surfaces(
  edit self,
  band: DepthBand,
  tile: MixedTile,
  background: read Paint,
) {
  proved require tile.is_among(band.drawn.size)

  first_body = @only_body
  var left = lanes.mask_of(k => tile.surfaces[k] != tile.surfaces[0])
  while left != 0 {
    number = tile.surfaces[masks.first_set_bit(left)]
    surface = surface_of(band, number, background)
    left &= lanes.mask_of(k => tile.surfaces[k] != number)
    for edit beam in @beams {
      spread(edit beam.heights, beam.lamp.height_over(surface.facet), tile, number)
    }

    if first_body == surface.body { continue }
    @only_body = none
    for channel in 0..3 {
      spread(edit @color[channel], surface.paint.color[channel], tile, number)
      spread(edit @glow[channel], surface.paint.glow[channel], tile, number)
    }
  }
}

inline fn spread(edit values: Lanes, value: F32, tile: MixedTile, number: u32) {
  for k in 0..64 {
    values[k] = if tile.surfaces[k] == number { value } else { values[k] }
  }
}

// Works out the spot that each pixel shows, from the eye. No light falls on the background's.
inline fn Easel.place_spots(edit self, rays: Rays, x: Int, y: Int, nearness: Lanes) {
  first = rays.at(F64(x), F64(y)).to_f32()
  (per_x, per_y) = (rays.per_x.to_f32(), rays.per_y.to_f32())
  var distances = [F32(0); 64]
  for k in 0..64 { distances[k] = 1.0 / nearness[k] }
  along_rays(edit @spots[0], first.x, per_x.x, per_y.x, distances)
  along_rays(edit @spots[1], first.y, per_x.y, per_y.y, distances)
  along_rays(edit @spots[2], first.z, per_x.z, per_y.z, distances)
}

inline fn along_rays(edit places: Lanes, first: F32, per_x: F32, per_y: F32, distances: Lanes) {
  across = row_by(k => first + per_x * lane_x[k])
  for row in 0..4 {
    for k in 0..16 {
      places[16 * row + k] = (across[k] + per_y * lane_y[16 * row + k]) * distances[16 * row + k]
    }
  }
}

// Returns the pixels of a tile on which no gloom falls.
inline fn Easel.lit_colors(self, ambient: [F32; 3]) -> [[u32; 16]; 4] {
  totals = lighting.total_light(@spots, @beams)
  @encode((channel, k) => lighting.with_ambient(i32(totals[channel][k]), ambient[channel]))
}

// Returns the tile's pixels, given the light on each.
inline fn Easel.encode(self, light_on: pure fn(Channel, Lane64) -> F32) -> [[u32; 16]; 4] {
  // With a gamma of 2, a level is a root. They're all started before any is used, since they're
  // slow.
  var roots = [[[F32(0); 16]; 3]; 4], colors = [[u32(0); 16]; 4]
  for row in 0..4 {
    for channel in 0..3 {
      for k in 0..16 {
        light = light_on(channel, 16 * row + k)
        roots[row][channel][k] =
          sent(@color[channel][16 * row + k], light, @glow[channel][16 * row + k]).sqrt()
      }
    }
  }

  for row in 0..4 {
    [red, green, blue] = roots[row]
    for k in 0..16 {
      colors[row][k] = (level(red[k]) << 16) | (level(green[k]) << 8) | level(blue[k])
    }
  }

  colors
}

// Returns the amount of light that a spot sends to the eye.
inline fn sent(color: F32, light: F32, glow: F32) -> F32 { color * light + glow }

inline fn level(root: F32) -> u32 { u32((root * 255.0 + 0.5).to_int_clamped(0, 255)) }
