// The first pass, which finds the nearest surface at each pixel.
//
// The frame is drawn in bands that are one tile high, so a band's buffers stay in the cache, and
// each core can take bands of its own.

import ./body { Body }
import ./plane { Order, Plane }
import ./raster { Face, Lanes, Tile, has_lane, tile_size }
import ./view { Rectangle, View }

// A triangle that may show in a band, from pixel column `left` up to `right`.
pub data Entry { body: u32, triangle: u32, left: u16, right: u16 }

// Returns each band's triangles, in the scene's order.
pub fn sort_into_bands(bodies: [Body], view: View) -> List<List<Entry>> {
  var bands = List.filled(Int(view.height).ceil_div(tile_size), List<Entry>())
  for n, body in bodies {
    for sighting in body.sightings {
      Rectangle { left, top, right, bottom } = sighting.bounds
      entry = Entry {
        body: u32(n),
        triangle: u32(sighting.triangle),
        left: u16(left),
        right: u16(right),
      }

      for band in top / tile_size..=(bottom - 1) / tile_size { bands[band].push(entry) }
    }
  }

  bands
}

// What shading needs to know of a triangle.
pub data Surface { normal: [F32; 3], color: [F32; 3], glow: [F32; 3] }

// Where nothing was drawn, the nearness is 0, and so is the surface's number.
pub data DepthTile { nearness: Lanes, surfaces: [u32; 64] }

pub data DepthBand { y: Int, tiles: List<DepthTile>, surfaces: List<Surface> }

// Draws a band's triangles. It draws both sides of each, since the counting of shadows relies on
// there being no mesh at all between the eye and what it sees.
pub simd fn draw_band(
  view: View,
  y: Int,
  entries: [Entry],
  bodies: [Body],
  background: [F32; 3],
) -> DepthBand {
  empty = DepthTile { nearness: [0.0; 64], surfaces: [0; 64] }
  var tiles = List.filled(Int(view.width).ceil_div(tile_size), empty)
  var surfaces: List<Surface> = [Surface { normal: [0.0; 3], color: [0.0; 3], glow: background }]
  var drawn = List<Entry>()  // The triangle of each surface but the background.
  for entry in entries {
    body = bodies[entry.body]
    (a, b, c) = body.corners(entry.triangle)
    face = Face.triangle(view, a, b, c) else continue
    (first, end) = face.tile_columns(entry.left, entry.right, y)
    number = u32(surfaces.size)
    var is_seen = false, in_same_plane: u32 = 0
    for column in first..end {
      edit tile = tiles[column]
      won = face.draw(view, Tile { x: column * tile_size, y }, edit tile.nearness, (k, x, row) => {
        // Of two triangles in one plane, the later one shows. They tie at every pixel, so that's
        // worth remembering.
        rival = tile.surfaces[k]
        if rival == in_same_plane { return true }
        order = compare(view, bodies, entry, drawn[rival - 1], x, row)
        if order is :same_plane { in_same_plane = rival }
        order is not :farther
      })

      if won == 0 { continue }
      is_seen = true
      for k in 0..64 {
        tile.surfaces[k] = if has_lane(won, k) { number } else { tile.surfaces[k] }
      }
    }

    if is_seen {
      drawn.push(entry)
      normal = face.normal().to_f32()
      surfaces.push(Surface {
        normal: [normal.x, normal.y, normal.z],
        color: body.object.color.parts(),
        glow: body.object.glow.parts(),
      })
    }
  }

  DepthBand { y, tiles, surfaces }
}

// Says which of two triangles that cover a pixel is nearer there.
fn compare(view: View, bodies: [Body], one: Entry, other: Entry, x: Int, y: Int) -> Order {
  plane_of(view, bodies, one).compare(plane_of(view, bodies, other), view.exact_ray(x, y))
}

fn plane_of(view: View, bodies: [Body], entry: Entry) -> Plane {
  (a, b, c) = bodies[entry.body].corners(entry.triangle)
  Plane.new(view.eye, a, b, c)
}
