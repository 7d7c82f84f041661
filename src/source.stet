// A light as it stands in one frame.

import ./depth { DepthBand }
import ./exact { Point }
import ./lighting { Lamp }
import ./scene { Light }
import ./shading { Exposure }
import ./raster { tile_size }
import ./view { Ball, Rectangle, View }

// Whether to skip the pixels that a light can't reach. The frame is the same either way.
pub type Coverage = light_rectangles | whole_frame

pub type Source { lamp: Lamp, pub readonly rectangle: Rectangle }

// Returns none if the light is off the grid.
pub fn Source.place(light: Light, view: View, coverage: Coverage) -> Source? {
  position = try Point.nearest(light.at)
  (center, reach) = (position.minus(view.eye).floats(), light.reach * exact.steps_per_unit)
  radius = match coverage {
    :light_rectangles => reach + margin * (reach + center.length())
    :whole_frame => F64.infinity()
  }

  Source {
    lamp: Lamp.new(center, reach, light.color.parts()),
    rectangle: view.rectangle_around(Ball { center, radius }),
  }
}

// Lighting is worked out in F32s, which can misplace a spot by a small part of its distance from
// the eye. This part is larger, even with the widest lens, so what's skipped would have got no
// light.
const margin = 1e-3

// Finds the pixels of a band that the light isn't hidden from, or none if it's nowhere near.
pub fn Source.expose(self, band: DepthBand) -> Exposure? {
  if @rectangle.is_empty() or band.y >= @rectangle.bottom or band.y + tile_size <= @rectangle.top {
    return none
  }

  var lit = List.filled(band.tiles.size, u64(0))
  lit[@rectangle.left / tile_size..@rectangle.right.ceil_div(tile_size)].fill(u64.max_value())
  Exposure { lamp: @lamp, lit }
}
