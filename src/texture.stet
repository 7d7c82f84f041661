// Textures, and the blocks of texels that stand in for them from far away.

import cpu/simd
import ./lanes { Row, greater }

pub type TextureProblem = bad_size | wrong_number_of_texels | bad_texel(Int)

pub TextureProblem is Shown {
  fn text(self) -> Text {
    match self {
      :bad_size => "the texture's width or height isn't from 1 to 4,096"
      :wrong_number_of_texels => "the number of texels isn't the texture's width times its height"
      :bad_texel(n) => "texel {n} is over 0xFFFFFF"
    }
  }
}

type Side = u32 where 1 <= it <= 4_096

// A row or a column of texels.
type Line = u32 where it < 4_096

// A block's side is 2 to this power. The largest holds all of any texture.
type Power = u32 where it <= most_power
const most_power = 12

// Returns how many blocks a side is cut into. What's left over belongs to the last, since a thin
// block of its own would never be averaged with anything, and would sparkle.
inline fn blocks_along(side: Side, power: Power) -> Side { max(side >> power, 1) }

// Returns the block along a side that holds a row or a column.
inline fn block_of(line: Line, side: Side, power: Power) -> u32 {
  min(line >> power, blocks_along(side, power) - 1)
}

// Returns the first row or column of a block along a side, and how many it has.
fn lines_of(block: u32, side: Side, power: Power) -> (Line, Side) {
  proved require block < blocks_along(side, power)
  claim result.0 + result.1 <= side

  // It has just the lines that it's shown for, and is only thin if the whole texture is.
  claim every line: Line {
    if line < side {
      (block_of(line, side, power) == block) == (result.0 <= line < result.0 + result.1)
    }
  }

  claim result.1 >= min(u32(1) << power, side)

  first = block << power
  (first, if block + 1 == blocks_along(side, power) { side - first } else { u32(1) << power })
}

// No texture has so many blocks as this.
type Start = u32 where it <= 1 << 28

// The colors of a texture's blocks. Those of each power are row by row from its place in `starts`,
// and the first are the texels themselves.
type Blocks { width: Side, height: Side, starts: [Start; 16], colors: List<u32> }
  claim @width * @height <= @colors.size
  claim every power in 0..=most_power {
    @starts[power] + count_of(@width, @height, u32(power)) <= @colors.size
  }

  // A white texture is white from any distance.
  claim if are_white(@colors[..@width * @height]) { are_white(@colors) }

spec fn count_of(width: Side, height: Side, power: Power) -> Int {
  blocks_along(width, power) * blocks_along(height, power)
}

spec fn are_white(colors: [u32]) -> Bool {
  every color in colors { color == 0xff_ffff }
}

// A picture that any number of objects can share. Copying one doesn't copy its texels.
pub type Texture { blocks: Frozen<Blocks> }

// Makes a texture from its texels, which are 0xRRGGBB, row by row from the top left.
pub fn Texture.new(width: Int, height: Int, texels: [u32]) -> Texture fails TextureProblem {
  spec has_good_size = 1 <= width <= 4_096 and 1 <= height <= 4_096
  claim succeeds
    == (has_good_size
      and texels.size == width * height
      and every texel in texels { texel <= 0xff_ffff })
  claim if succeeds {
    result.width() == width and result.height() == height and result.texels() == texels
  }

  claim if fails :bad_size { not has_good_size }
  claim if fails :wrong_number_of_texels { texels.size != width * height }
  claim if fails :bad_texel(n) {
    0 <= n < texels.size
      and texels[n] > 0xff_ffff
      and every texel in texels[..n] { texel <= 0xff_ffff }
  }

  if not (1 <= width <= 4_096 and 1 <= height <= 4_096) { fail :bad_size }
  if texels.size != width * height { fail :wrong_number_of_texels }
  if texels.find_where(texel => texel > 0xff_ffff) is some(bad) { fail :bad_texel(bad) }

  (wide, high) = (u32(width), u32(height))
  var starts: [Start; 16] = [0; 16], colors = copy texels
  for power in 1..=most_power {
    starts[power] = u32(colors.size)
    colors.append(averages(wide, high, texels, u32(power)))
  }

  Texture { blocks: Frozen.of(Blocks { width: wide, height: high, starts, colors }) }
}

pub fn Texture.width(self) -> Int { @blocks.width }

pub fn Texture.height(self) -> Int { @blocks.height }

pub fn Texture.texels(self) -> [u32] { @blocks.colors[..@blocks.width * @blocks.height] }

// Returns the colors of the blocks of one power. They're taken from the texels and not from smaller
// blocks, which have been rounded, and may differ in size.
fn averages(width: Side, height: Side, texels: [u32], power: Power) -> List<u32> {
  proved require texels.size == width * height
  claim result.size == count_of(width, height, power) and result.size <= 1 << 24
  claim if are_white(texels) { are_white(result) }

  columns = blocks_along(width, power)
  List.filled_by(columns * blocks_along(height, power), n => {
    (left, across) = lines_of(u32(n) % columns, width, power)
    (top, down) = lines_of(u32(n) / columns, height, power)
    average(texels[top * width + left..], width, across, down)
  })
}

// Returns the color of a block that starts at the first of some texels, whose rows are `width`
// long.
fn average(texels: [u32], width: Side, across: Side, down: Side) -> u32 {
  proved require (down - 1) * width + across <= texels.size
  claim if are_white(texels) { result == 0xff_ffff }

  var red = 0, green = 0, blue = 0
  for y in 0..down {
    for x, texel in texels[y * width..][..across] {
      invariant are_totals([red, green, blue], y * across + x, are_white(texels))

      red += square(texel >> 16)
      green += square(texel >> 8)
      blue += square(texel)
    }
  }

  count = across * down
  (nearest_level(red, count) << 16)
    | (nearest_level(green, count) << 8)
    | nearest_level(blue, count)
}

spec fn are_totals(totals: [Int; 3], count: Int, is_white: Bool) -> Bool {
  every total in totals {
    0 <= total <= 65_025 * count and (total == 65_025 * count or not is_white)
  }
}

// Returns the square of the level that's in the lowest byte.
inline fn square(levels: u32) -> u32 { (levels & 255) * (levels & 255) }

// Returns the root of the average of some squares, to the nearest whole number.
fn nearest_level(total: Int, count: Int) -> u32 {
  proved require 1 <= count <= 1 << 24 and 0 <= total <= 65_025 * count
  claim result <= 255 and (result == 255 or total < 65_025 * count)
  claim result == 0 or (2 * result - 1) * (2 * result - 1) * count <= 4 * total
  claim 4 * total < (2 * result + 1) * (2 * result + 1) * count

  u32(((4 * total / count).isqrt() + 1) / 2)
}

// The places of 16 pixels, in whole textures, and how fast they move across and down the frame.
pub data Places {
  u: [F64; 16] = [0.0; 16],
  v: [F64; 16] = [0.0; 16],
  u_per_x: Row = [0.0; 16],
  v_per_x: Row = [0.0; 16],
  u_per_y: Row = [0.0; 16],
  v_per_y: Row = [0.0; 16],
}

// Returns the color of the block that each pixel shows.
internal inline fn Texture.colors_at(self, places: Places) -> [u32; 16] {
  // No pixel of a white texture is any darker.
  claim if are_white(@texels()) {
    every color in result { color == 0xff_ffff }
  }

  simd.enable_gathers()
  (width, height, colors) = (@blocks.width, @blocks.height, @blocks.colors[..])
  (wide, high) = (F32(width), F32(height))
  var powers: [Power; 16] = [0; 16], xs: [Line; 16] = [0; 16], ys: [Line; 16] = [0; 16]
  for k in 0..16 {
    across = length_squared(places.u_per_x[k] * wide, places.v_per_x[k] * high)
    down = length_squared(places.u_per_y[k] * wide, places.v_per_y[k] * high)
    powers[k] = power_for(greater(across, down))
  }

  for k in 0..16 {
    (xs[k], ys[k]) = (texel_at(places.u[k], width), texel_at(places.v[k], height))
  }

  var numbers = [u32(0); 16], found = [u32(0); 16]
  for k in 0..16 { numbers[k] = @blocks.number_of(xs[k], ys[k], powers[k]) }
  for k in 0..16 { found[k] = colors[numbers[k]] }
  found
}

// Returns where in `colors` the block that holds a texel is.
inline fn Blocks.number_of(self, x: Line, y: Line, power: Power) -> u32 {
  proved require x < @width and y < @height
  claim result < @colors.size

  (column, row) = (block_of(x, @width, power), block_of(y, @height, power))
  @starts[power] + row * blocks_along(@width, power) + column
}

inline fn length_squared(x: F32, y: F32) -> F32 { x * x + y * y }

// Returns the largest power whose side is at most 1.5 times a span. That's half of the exponent of
// the square. A larger block than the largest would hold the same texels.
inline fn power_for(span_squared: F32) -> Power {
  exponent = max((2.25 * span_squared).bits() >> 23, 127) - 127
  min(exponent / 2, most_power)
}

// Returns the row or column that holds a place. Just before a whole number, the part that's left
// may round up to 1.
inline fn texel_at(place: F64, side: Side) -> Line {
  min(u32(((place - place.floor()) * F64(side)).to_int_clamped(0, 4_095)), side - 1)
}

// Returns the amount of the level that's in the lowest byte.
pub inline fn amount_of(levels: u32) -> F32 {
  claim if levels & 255 == 255 { result == 1.0 }

  F32(i32(square(levels))) * F32(1.0 / 65_025.0)
}
