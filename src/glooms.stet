// The light in runs on which a gloom falls. They're shaded in full, since a gradient can't follow
// the bend where the light runs out.

part of shading

inline fn Stage.is_gloomy(self, number: Int) -> Bool {
  proved require @has_run(number)

  @exposures.any(exposure => exposure.lamp.is_gloom and exposure.runs[number].open.tiles() != 0)
}

inline fn Easel.gloomy_colors(self, ambient: [F32; 3]) -> [[u32; 16]; 4] {
  balances = lighting.net_light(@spots, @beams)
  @encode((channel, k) => lighting.light_left(balances[channel][k], ambient[channel]))
}

// However it's rounded, a spot with less light never sends more, nor less than its glow.
pub proof fn less_is_never_brighter(
  less: Balance,
  more: Balance,
  ambient: F32,
  color: F32,
  glow: F32,
) {
  require less <= more, 0.0 <= ambient <= 1e5, 0.0 <= color <= 1e5, 0.0 <= glow <= 1e5

  spec dim = lighting.light_left(less, ambient)
  spec bright = lighting.light_left(more, ambient)
  claim glow <= sent(color, dim, glow) <= sent(color, bright, glow)
}

// Where no gloom takes any, it makes no difference that the light is held to zero.
pub proof fn nothing_to_make_up(total: Balance, ambient: F32) {
  require total >= 0, 0.0 <= ambient <= 1e5
  claim lighting.light_left(total, ambient) == lighting.with_ambient(total, ambient)
}
