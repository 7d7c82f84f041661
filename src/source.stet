// A light as it stands in one frame.

import ./exact { Point }
import ./layers { margin }
import ./lighting { Lamp }
import ./scene { Light }
import ./view { Ball, Rectangle, View }

// Whether to skip the pixels that a light can't reach. The frame is the same either way.
pub type Coverage = light_rectangles | whole_frame

pub data Source { lamp: Lamp, reach: Ball, rectangle: Rectangle }

// Returns none if the light is off the grid.
pub fn Source.place(light: Light, view: View, coverage: Coverage) -> Source? {
  position = try Point.nearest(light.at)
  (center, steps) = (position.minus(view.eye).floats(), light.reach * exact.steps_per_unit)
  radius = match coverage {
    :light_rectangles => steps + margin * (steps + center.length())
    :whole_frame => F64.infinity()
  }

  reach = Ball { center, radius }
  Source {
    lamp: Lamp.new(center, steps, light.color.parts()),
    reach,
    rectangle: view.rectangle_around(reach),
  }
}
