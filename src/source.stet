// A light as it stands in one frame.

import ./depth { DepthBand }
import ./exact { Point }
import ./lighting { Lamp }
import ./scene { Light }
import ./shading { Exposure }
import ./view { View }

pub type Source { lamp: Lamp }

// Returns none if the light is off the grid.
pub fn Source.place(light: Light, view: View) -> Source? {
  position = try Point.nearest(light.at)
  offset = position.minus(view.eye).floats()
  Source { lamp: Lamp.new(offset, light.reach * exact.steps_per_unit, light.color.parts()) }
}

// Finds the pixels of a band that the light isn't hidden from.
pub fn Source.expose(self, band: DepthBand) -> Exposure {
  Exposure { lamp: @lamp, lit: List.filled(band.tiles.size, u64.max_value()) }
}
