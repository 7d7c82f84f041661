// Shades the runs on which a gloom falls. They're shaded in full, since a gradient can't follow the
// bend where the light runs out.

part of shading

inline fn Stage.is_gloomy(self, number: Int) -> Bool {
  proved require @has_run(number)

  @exposures.any(exposure => exposure.lamp.is_gloom and exposure.runs[number].open.tiles() != 0)
}

// This has its own copy of the loop too, so that other runs don't pay for its wider sums.
simd fn Easel.shade_with_glooms(
  edit self,
  stage: Stage,
  number: Int,
  tiles: u16,
  edit pixels: [u32],
) {
  proved require stage.has_run(number) and stage.has_tiles(number, tiles, 1)
  proved require pixels.size <= tile_size * stage.width

  @shade_tiles(stage, number, tiles, stage.has_textures, true, edit pixels)
}

inline fn Easel.gloomy_colors(self, ambient: [F32; 3]) -> [[u32; 16]; 4] {
  balances = lighting.net_light(@spots, @beams)
  @encode((part, row, k) => lighting.light_left(balances[part][row][k], ambient[part]))
}
