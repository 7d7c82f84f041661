// Multiplies the paint of a tile's pixels by their textures.

part of shading

inline fn is_textured(band: DepthBand, surface: u32) -> Bool {
  proved require is_surface(surface, band.drawn.size)

  surface != 0 and band.source_of(surface).charts is not none
}

// Tints a tile of a run, whose first column is `x`.
simd fn Easel.add_textures(edit self, band: DepthBand, run: Run, place: Lane16, x: Int) {
  proved require run.is_among(band.tiles.size, band.drawn.size)

  (is_mixed, number) = (has_bit(run.mixed, place), run.numbers[place])
  surfaces = if is_mixed { band.tiles[number].surfaces } else { [number; 64] }
  var left = lanes.mask_of(k => surfaces[k] != 0)
  while left != 0 {
    surface = surfaces[masks.first_set_bit(left)]
    own = lanes.mask_of(k => surfaces[k] == surface)
    left &= ~own
    source = band.source_of(surface)
    if source.charts is some(charts) { @tint(source.object, charts[surface % 16], own, x, band.y) }
  }
}

inline fn Easel.tint(edit self, object: Object, chart: Chart, pixels: u64, x: Int, y: u16) {
  @only_body = none
  for row in 0..4 {
    here = u16.wrap(pixels >> (16 * row))
    if here == 0 { continue }
    places = chart.places(F64(x), F64(y + 2 * row))
    if object.texture is some(image) { multiply(edit @color, row, here, image.colors_at(places)) }
    if object.glow_texture is some(image) {
      multiply(edit @glow, row, here, image.colors_at(places))
    }
  }
}

type Quarter = Int where 0 <= it < 4

inline fn multiply(edit values: [Lanes; 3], row: Quarter, pixels: u16, colors: [u32; 16]) {
  for channel in 0..3 {
    for k in 0..16 {
      amount = texture.amount_of(colors[k] >> (16 - 8 * channel))
      values[channel][16 * row + k] *= if has_bit(pixels, k) { amount } else { 1.0 }
    }
  }
}
