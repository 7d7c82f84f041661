test "a pixel in 256 shadows is dark, until it has left them all" {
  var stencil = Stencil.new()
  for _ in 0..256 { stencil.cross(0b110, :front) }
  expect stencil.zeros() == ~u64(0b110)
  for _ in 0..256 { stencil.cross(0b010, :back) }
  expect stencil.zeros() == ~u64(0b100)
}

test "a ray that starts in shadows has to leave as many" {
  shadows = each(1, 127, 128, 256)
  var stencil = Stencil.new()
  stencil.start_inside(shadows)
  for _ in 0..shadows {
    expect stencil.zeros() == 0
    stencil.cross(1 << 63, :back)
  }

  expect stencil.zeros() == 1 << 63
}
