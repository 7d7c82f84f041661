import vectors { vec3 }
import ./exact { Point }
import ./footprint { Footprint }
import ./mesh { Mesh }
import ./raster { depth_tolerance }
import ./scene { Object }
import ./view { Camera }

// The frame has a middle row and column, so that rays run exactly along the grid's planes.
fn small_view() -> View {
  View.new(Camera {
    eye: vec3(0.0, 0.0, 0.0),
    target: vec3(0.0, 0.0, -1.0),
    width: 31,
    height: 15,
    field_of_view: 90.0,
  })
}

// With so few choices, corners often line up with each other, with the eye or with a pixel.
type Coarse = Int where -2 <= it <= 2
type Magnitude = Int where 0 <= it <= 38

fn point(at: [Coarse; 3], magnitude: Magnitude = 20) -> Point {
  Point { x: at[0] * (1 << magnitude), y: at[1] * (1 << magnitude), z: at[2] * (1 << magnitude) }
}

fn object_of(view: View, a: Point, b: Point, c: Point) -> Object {
  points = [a, b, c].map(corner => corner.minus(view.eye).floats() * (1.0 / exact.steps_per_unit))
  Object { mesh: Mesh.new(points, [[0, 1, 2]]) }
}

// Draws a triangle by itself, and returns the nearness at each pixel that it covers.
fn drawn(view: View, a: Point, b: Point, c: Point) -> Map<(Int, Int), F32> {
  object = object_of(view, a, b, c)
  bodies = [Body.place(object, view, []) else panic("it's on the grid")]
  var pixels = Map<(Int, Int), F32>()
  for y in 0..Int(view.height) by tile_size {
    band = draw_band(view, u16(y), entries_of(bodies), bodies)
    for column in 0..4 {
      for k, nearness in band.nearness(band.runs[0], column) {
        if nearness > 0.0 { pixels[(column * tile_size + k % 8, y + k / 8)] = nearness }
      }
    }
  }

  pixels
}

test "a triangle is drawn where it is" {
  view = small_view()
  (a, b, c) = (point([0, 0, -2]), point([2, 0, -2]), point([0, 2, -2]))
  pixels = drawn(view, a, b, c)
  expect pixels.has((16, 5)) and not pixels.has((14, 5)) and not pixels.has((22, 1))
  object = object_of(view, a, b, c)
  bodies = [Body.place(object, view, []) else panic("it's on the grid")]
  expect entries_of(bodies).skins[0].skin.batches[0].facets.at(0).normal == vec3(0.0, 0.0, 1.0)
  position = view.rays().at(16.0, 5.0) * (1.0 / F64(pixels.get((16, 5)) else 0.0))
  expect (position.z / exact.steps_per_unit).is_near(-2.0, 1e-5)
}

test "tiles agree with exact geometry at every pixel" (
  corners: [[Coarse; 3]; 3],
  sizes: [Magnitude; 3],
) {
  view = small_view()
  (a, b, c) =
    (point(corners[0], sizes[0]), point(corners[1], sizes[1]), point(corners[2], sizes[2]))
  face = Face.triangle(view, a, b, c) else return
  footprint = Footprint.of_point(view, a.minus(view.eye).floats())
    .join(Footprint.of_point(view, b.minus(view.eye).floats()))
  bounds = footprint.join(Footprint.of_point(view, c.minus(view.eye).floats())).pixels()
  pixels = drawn(view, a, b, c)
  for y in 0..15 {
    for x in 0..31 {
      expect pixels.has((x, y)) == face.covers(view, x, y)
      nearness = pixels.get((x, y)) else continue
      expect bounds is some(rectangle) and rectangle.has(x, y)
      expect (F64(nearness) / face.nearness_at(view, x, y) - 1.0).abs() <= depth_tolerance
    }
  }
}

test "every ray crosses a closed surface as often as the others, give or take pairs" (
  at: [[Coarse; 3]; 4],
) {
  view = small_view()
  var crossings = Map<(Int, Int), Int>()
  for [a, b, c] in [[0, 1, 2], [0, 1, 3], [0, 2, 3], [1, 2, 3]] {
    for pixel, _ in drawn(view, point(at[a]), point(at[b]), point(at[c])) {
      crossings.increment(pixel)
    }
  }

  parity = (crossings.get((0, 0)) else 0) % 2
  for y in 0..15 {
    for x in 0..31 { expect (crossings.get((x, y)) else 0) % 2 == parity }
  }
}
