// Multiplies the paint of a tile's pixels by their textures.

part of shading

inline fn is_textured(band: DepthBand, surface: u32) -> Bool {
  proved require is_surface(surface, band.drawn.size)

  surface != 0 and band.source_of(surface).batch.charts is not none
}

// Tints the pixels that show a surface, in the tile whose first column is `x`, if it's textured.
inline fn Easel.add_textures(edit self, band: DepthBand, surface: u32, pixels: u64, x: Int) {
  proved require is_surface(surface, band.drawn.size)

  if surface == 0 { return }
  source = band.source_of(surface)
  if source.batch.charts is some(charts) {
    @tint(source.object, charts.value[surface % 16], pixels, x, band.y)
  }
}

simd fn Easel.tint(edit self, object: Object, chart: Chart, pixels: u64, x: Int, y: u16) {
  @only_body = none
  for row in 0..4 {
    here = u16.wrap(pixels >> (16 * row))
    if here == 0 { continue }
    places = chart.places(F64(x), F64(y + 2 * row))
    if object.texture is some(image) { multiply(edit @color, row, here, image.colors_at(places)) }
    if object.glow_texture is some(image) {
      multiply(edit @glow, row, here, image.colors_at(places))
    }
  }
}

type Quarter = Int where 0 <= it < 4

inline fn multiply(edit values: [Lanes; 3], row: Quarter, pixels: u16, colors: [u32; 16]) {
  for part in 0..3 {
    for k in 0..16 {
      amount = texture.amount_of(colors[k] >> (16 - 8 * part))
      values[part][16 * row + k] *= if has_bit(pixels, k) { amount } else { 1.0 }
    }
  }
}
