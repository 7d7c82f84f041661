import vectors { vec3 }
import ./view { Camera }

// The frame has a middle row and column, so that rays run exactly along the grid's planes.
fn small_view() -> View {
  View.new(Camera {
    eye: vec3(0.0, 0.0, 0.0),
    target: vec3(0.0, 0.0, -1.0),
    width: 31,
    height: 15,
    field_of_view: 90.0,
  })
}

// With so few choices, corners often line up with each other, with the eye or with a pixel.
type Coarse = Int where -2 <= it <= 2
type Magnitude = Int where 0 <= it <= 38

fn point(at: [Coarse; 3], magnitude: Magnitude = 20) -> Point {
  Point { x: at[0] * (1 << magnitude), y: at[1] * (1 << magnitude), z: at[2] * (1 << magnitude) }
}

// Draws a face into an empty depth buffer, and returns the nearness at each pixel that it covers.
fn drawn(face: Face, view: View) -> Map<(Int, Int), F32> {
  var pixels = Map<(Int, Int), F32>()
  for y in 0..Int(view.height) by tile_size {
    (first, end) = face.tile_columns(0, view.width, y)
    for column in first..end {
      var depths = [F32(0); 64]
      mask = face.draw(view, Tile { x: column * tile_size, y }, edit depths, (_, _, _) => true)
      for k in 0..64 {
        if has_lane(mask, k) { pixels[(column * tile_size + k % 8, y + k / 8)] = depths[k] }
      }
    }
  }

  pixels
}

test "a triangle is drawn where it is" {
  view = small_view()
  face =
    Face.triangle(view, point([0, 0, -2]), point([2, 0, -2]), point([0, 2, -2])) else panic("flat")
  pixels = drawn(face, view)
  expect pixels.has((16, 5)) and not pixels.has((14, 5)) and not pixels.has((22, 1))
  expect face.normal() == vec3(0.0, 0.0, 1.0)
  position = view.rays().at(16.0, 5.0) * (1.0 / F64(pixels.get((16, 5)) else 0.0))
  expect (position.z / exact.steps_per_unit).is_near(-2.0, 1e-5)
}

test "tiles agree with exact geometry at every pixel" (
  corners: [[Coarse; 3]; 3],
  sizes: [Magnitude; 3],
) {
  view = small_view()
  (a, b, c) =
    (point(corners[0], sizes[0]), point(corners[1], sizes[1]), point(corners[2], sizes[2]))
  face = Face.triangle(view, a, b, c) else return
  footprint = view.footprint(a.minus(view.eye)).join(view.footprint(b.minus(view.eye)))
  bounds = footprint.join(view.footprint(c.minus(view.eye))).pixels()
  pixels = drawn(face, view)
  for y in 0..15 {
    for x in 0..31 {
      expect pixels.has((x, y)) == face.covers(view, x, y)
      nearness = pixels.get((x, y)) else continue
      expect bounds is some(rectangle) and rectangle.has(x, y)
      expect (F64(nearness) / face.nearness_at(view, x, y) - 1.0).abs() <= depth_tolerance
    }
  }
}

test "every ray crosses a closed surface as often as the others, give or take pairs" (
  at: [[Coarse; 3]; 4],
) {
  view = small_view()
  var crossings = Map<(Int, Int), Int>()
  for [a, b, c] in [[0, 1, 2], [0, 1, 3], [0, 2, 3], [1, 2, 3]] {
    face = Face.triangle(view, point(at[a]), point(at[b]), point(at[c])) else continue
    for pixel, _ in drawn(face, view) { crossings.increment(pixel) }
  }

  parity = (crossings.get((0, 0)) else 0) % 2
  for y in 0..15 {
    for x in 0..31 { expect (crossings.get((x, y)) else 0) % 2 == parity }
  }
}
