// Shades runs of smooth tiles by their gradients, and then the pixels that those leave unsettled.

part of shading

// Fewer tiles than this are sooner shaded in full than by a gradient.
const fewest_smooth = 6

// Returns the tiles of a run that show one same surface, with no edge of a shadow. It's that of the
// first or the last such tile, whichever has more. A textured surface isn't smooth.
inline fn Stage.smooth_tiles(self, number: Int) -> u16 {
  proved require @has_run(number)
  claim result & @band.runs[number].mixed == 0

  run = @band.runs[number]
  var tiles = ~run.mixed
  for exposure in @exposures {
    invariant tiles & run.mixed == 0

    lit = exposure.runs[number].pixels
    tiles &= masks.bitmask_x16(k => (lit[k] == 0) | (lit[k] == u64.max_value()))
  }

  if tiles == 0 { return 0 }
  first = tiles & masks.bitmask_x16(k => run.numbers[k] == run.numbers[tiles.trailing_zeros()])
  last = tiles & masks.bitmask_x16(k => run.numbers[k] == run.numbers[15 - tiles.leading_zeros()])
  chosen = if first.count_ones() >= last.count_ones() { first } else { last }
  if @has_textures and is_textured(@band, run.numbers[chosen.trailing_zeros()]) {
    0
  } else {
    chosen
  }
}

// Shades those of some smooth tiles that a gradient suits, and returns them.
simd fn Easel.shade_smoothly(
  edit self,
  stage: Stage,
  number: Int,
  tiles: u16,
  edit pixels: [u32],
) -> u16 {
  proved require stage.has_run(number) and stage.has_tiles(number, tiles, tile_size)
  proved require tiles != 0 and tiles & stage.band.runs[number].mixed == 0
  proved require pixels.size == tile_size * stage.width

  (run, left) = (stage.band.runs[number], number * run_width)
  surface = surface_of(stage.band, run.numbers[tiles.trailing_zeros()], stage.background)
  var curves = [Curve {}; 3]
  suited = stage.fit(edit curves, number, tiles, surface)
  if suited.count_ones() < fewest_smooth / 2 { return 0 }

  var count = 0
  for done, tile in bits_of(suited) {
    invariant done <= lanes.lanes_in(suited).size
      and _rest.remaining() == lanes.lanes_in(suited)[done..]
    invariant 0 <= count <= 64 * done
      and every n in 0..count { stage.has_pixel(number, @leftovers[n]) }

    prove has_bit(suited, tile)
    prove has_bit(tiles, tile)
    (colors, unsettled) = gradient.pixels_of(curves, tile)
    store(colors, left + tile * tile_size, stage.width, edit pixels)
    list_places(edit @leftovers, count, tile, unsettled)
    count += unsettled.count_ones()
  }

  for first in 0..count by 64 {
    @shade_leftovers(stage, number, surface, first, min(count - first, 64), edit pixels)
  }

  suited
}

// Lists some of a tile's pixels from `start` on. They're written four at a time, since a branch for
// each would be hard to predict, so a few spare ones may follow.
inline fn list_places(edit places: [u16; 1_088], start: Int, tile: Lane16, pixels: u64) {
  proved require 0 <= start <= 960
  claim every n in 0..start { places[n] == (old places)[n] }
  claim every n in start..start + pixels.count_ones() { places[n] / 64 == tile }

  var at = start, left = pixels
  loop {
    invariant at >= start and at + left.count_ones() == start + pixels.count_ones()
    invariant every n in start..at { places[n] / 64 == tile }

    spec before = left
    for k, edit place in places[at..][..4] {
      invariant left.count_ones() == max(before.count_ones() - k, 0)

      place = u16(64 * tile + left.trailing_zeros() % 64)
      left &= left -% 1
    }

    at += 4
    if left == 0 { break }
  }
}

// Fits the red, green and blue levels of some smooth tiles, and returns those that fit well.
inline fn Stage.fit(
  self,
  edit curves: [Curve; 3],
  number: Int,
  tiles: u16,
  surface: Surface,
) -> u16 {
  proved require @has_run(number)
  claim result & ~tiles == 0

  ground = Ground.new(@band.runs[number], @rays, number * run_width, @band.y)
  var suited = tiles
  for exposure in @exposures {
    invariant suited & ~tiles == 0

    lit = suited & exposure.runs[number].open.near
    if lit == 0 { continue }
    (strength, gentle) = ground.strength(exposure.lamp, exposure.lamp.height_over(surface.facet))
    suited &= gentle | ~lit
    for channel in 0..3 {
      curves[channel].add(strength, exposure.lamp.color[channel], lit)
    }
  }

  if suited == 0 { return 0 }
  for channel in 0..3 {
    suited &= curves[channel].reflect(@ambient[channel], surface.paint, channel)
  }

  suited
}

spec fn Stage.has_pixel(self, number: Int, place: u16) -> Bool {
  place < 1_024 and number * run_width + (place / 64 + 1) * tile_size <= @width
}

// Shades up to 64 of a run's leftover pixels in full, as if they were one tile.
simd fn Easel.shade_leftovers(
  edit self,
  stage: Stage,
  number: Int,
  surface: Surface,
  first: Int,
  count: Int,
  edit pixels: [u32],
) {
  proved require stage.has_run(number) and pixels.size == tile_size * stage.width
  proved require 0 <= first <= 1_024 and 0 <= count <= 64
  proved require every n in first..first + count { stage.has_pixel(number, @leftovers[n]) }

  places = @leftovers[first..][..64]
  var tiles = [u32(0); 64], xs = [F32(0); 64], ys = [F32(0); 64], offsets = [u32(0); 64]
  for k in 0..64 {
    (tile, x, y) = (u32(places[k] / 64 % 16), u32(places[k] % 8), u32(places[k] / 8 % 8))
    (tiles[k], xs[k], ys[k]) = (tile, F32(x), F32(y))
    offsets[k] = y * stage.width + tile * tile_size + x
  }

  @scatter_spots(stage, number, tiles, xs, ys)
  @cover_with(surface)
  @beams.clear()
  for exposure in stage.exposures {
    open = u32(exposure.runs[number].open.near)
    if open == 0 { continue }
    @add_beam(exposure.lamp, lanes.mask_of(k => (open >> (tiles[k] % 16)) & 1 != 0), surface)
  }

  colors = flattened(@lit_colors(stage.ambient))
  edit part = pixels[number * run_width..]
  for k, offset in offsets[..count] { part[offset] = colors[k] }
}

// Does what `place_spots` does, for pixels that are each at an x and y in some plain tile of a run.
inline fn Easel.scatter_spots(
  edit self,
  stage: Stage,
  number: Int,
  tiles: [u32; 64],
  xs: Lanes,
  ys: Lanes,
) {
  proved require stage.has_run(number) and tiles[0] < 16

  (run, rays) = (stage.band.runs[number], stage.rays)
  (per_x, per_y) = (rays.per_x.to_f32(), rays.per_y.to_f32())
  (starts, slope) = (row_by(k => run.start[k]), run.slope(tiles[0]))
  var first_x = [F32(0); 16], first_y = [F32(0); 16], first_z = [F32(0); 16]
  for k in 0..16 {
    first = rays.at(F64(number * run_width) + F64(k * tile_size), F64(stage.band.y)).to_f32()
    (first_x[k], first_y[k], first_z[k]) = (first.x, first.y, first.z)
  }

  for row in 0..4 {
    (x, y) = (row_by(k => xs[16 * row + k]), row_by(k => ys[16 * row + k]))
    distances =
      row_by(k => 1.0 / Slope { ..slope, start: starts[tiles[16 * row + k] % 16] }.at(x[k], y[k]))
    for k in 0..16 {
      @spots[0][16 * row + k] =
        (first_x[tiles[16 * row + k] % 16] + per_x.x * x[k] + per_y.x * y[k]) * distances[k]
    }

    for k in 0..16 {
      @spots[1][16 * row + k] =
        (first_y[tiles[16 * row + k] % 16] + per_x.y * x[k] + per_y.y * y[k]) * distances[k]
    }

    for k in 0..16 {
      @spots[2][16 * row + k] =
        (first_z[tiles[16 * row + k] % 16] + per_x.z * x[k] + per_y.z * y[k]) * distances[k]
    }
  }
}
