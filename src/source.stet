// A light as it stands in one frame, and the pass that counts its shadows.

import parallel
import ./body { Body }
import ./depth { DepthBand }
import ./exact { Point }
import ./lighting { Lamp }
import ./raster { Tile, tile_size }
import ./scene { Light }
import ./shading { Exposure }
import ./stencil { Stencil }
import ./view { Ball, Rectangle, View }
import ./volume { Volume }

// Whether to skip the pixels that a light can't reach. The frame is the same either way.
pub type Coverage = light_rectangles | whole_frame

pub type Source { lamp: Lamp, pub readonly rectangle: Rectangle, volumes: List<Volume> }

// Returns none if the light is off the grid.
pub fn Source.place(light: Light, bodies: [Body], view: View, coverage: Coverage) -> Source? {
  position = try Point.nearest(light.at)
  (center, reach) = (position.minus(view.eye).floats(), light.reach * exact.steps_per_unit)
  radius = match coverage {
    :light_rectangles => reach + margin * (reach + center.length())
    :whole_frame => F64.infinity()
  }

  lamp = Lamp.new(center, reach, light.color.parts())
  rectangle = view.rectangle_around(Ball { center, radius })
  unseen = Source {
    lamp,
    rectangle: Rectangle { left: 0, top: 0, right: 0, bottom: 0 },
    volumes: [],
  }

  if rectangle.is_empty() { return unseen }
  casters = List.filled_by(bodies.size, n => n).filter(n => bodies[n].object.is_caster())
  var volumes = List<Volume>()
  for cast in take parallel.map(casters, n => Volume.cast(bodies[n], position, view, rectangle)) {
    volumes.push(cast else return unseen)
  }

  Source { lamp, rectangle, volumes }
}

// Lighting is worked out in F32s, which can misplace a spot by a small part of its distance from
// the eye. This part is larger, even with the widest lens, so what's skipped would have got no
// light.
const margin = 1e-3

// Finds the pixels of a band that the light isn't hidden from, or none if it's nowhere near.
pub simd fn Source.expose(self, view: View, band: DepthBand) -> Exposure? {
  if not @rectangle.meets_rows(band.y, band.y + tile_size) { return none }
  (first, end) = (@rectangle.left / tile_size, @rectangle.right.ceil_div(tile_size))
  var stencils = List.filled_by(end - first, _ => Stencil.new())
  for volume in @volumes {
    for edit stencil in stencils { stencil.start_inside(volume.around_eye) }
    for wall in volume.walls {
      if not wall.bounds.meets_rows(band.y, band.y + tile_size) { continue }
      (from, to) = wall.face.tile_columns(wall.bounds.left, wall.bounds.right, band.y)
      for column in from..to {
        tile = Tile { x: column * tile_size, y: band.y }
        crossed = wall.face.in_front_of(view, tile, band.tiles[column].nearness)
        if crossed != 0 { stencils[column - first].cross(crossed, wall.facing) }
      }
    }
  }

  var lit = List.filled(band.tiles.size, u64(0))
  for n, stencil in stencils { lit[first + n] = stencil.zeros() }
  Exposure { lamp: @lamp, lit }
}
