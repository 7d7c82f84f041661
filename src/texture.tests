import random

fn Texture.colors_of(self, number: Int) -> List<u32> {
  power = u32(number)
  count = blocks_along(@blocks.width, power) * blocks_along(@blocks.height, power)
  copy @blocks.colors[@blocks.starts[power]..][..count]
}

test "a texture is refused for its size, its number of texels, or its first bad texel" {
  expect Texture.new(0, 1, []) fails :bad_size
  expect Texture.new(4_097, 1, List.filled(4_097, u32(0))) fails :bad_size
  expect Texture.new(1, each(-1, 4_097, Int.max_value()), [0]) fails :bad_size
  expect Texture.new(2, 2, List.filled(each(3, 5), u32(0))) fails :wrong_number_of_texels
  expect Texture.new(2, 2, [0xff0000, 0x00ff00, 0x1000000, 0x808080]) fails :bad_texel(2)
  expect Texture.new(3, 1, [0xffffff, 0xffffffff, 0x1000000]) fails :bad_texel(1)
}

test "a texture keeps its texels, and each side may be 4,096" {
  (width, height) = each((1, 1), (4_096, 1), (2, 4_096))
  texels = List.filled_by(width * height, n => u32(2_001 * n))
  texture = Texture.new(width, height, texels)
  expect (texture.width(), texture.height()) == (width, height) and texture.texels() == texels
}

test "a block that's larger or smaller than its side is the average of just the texels that it has" {
  texture = Texture.new(3, 1, [0xffffff, 0, 0xffffff])
  expect texture.colors_of(each(1, 2, 12)) == [0xd0d0d0]
}

test "a block that's halfway between two levels has the higher" {
  expect Texture.new(2, 2, [0x010300, 0, 0, 0]).colors_of(1) == [0x010200]
}

test "each block has the level that's nearest to its texels' average amount" (seed: Int) {
  var rng = random.new(seed)
  (width, height, power) = (rng.between(1, 19), rng.between(1, 19), rng.below(6))
  texels = List.filled_by(width * height, _ => u32(rng.below(1 << 24)))
  (columns, rows) = (max(width / (1 << power), 1), max(height / (1 << power), 1))
  var blocks = List.filled(columns * rows, List<u32>())
  for n, texel in texels {
    (column, row) = (min((n % width) >> power, columns - 1), min((n / width) >> power, rows - 1))
    blocks[row * columns + column].push(texel)
  }

  colors = Texture.new(width, height, texels).colors_of(power)
  expect colors.size == blocks.size
  for n, block in blocks {
    for shift in [0, 8, 16] {
      amount = block.sum(texel => (F64((texel >> shift) & 255) / 255.0).powi(2)) / F64(block.size)
      expect F64((colors[n] >> shift) & 255).is_near(255.0 * amount.sqrt(), 0.500_000_001)
    }
  }
}
