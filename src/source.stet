// A light as it stands in one frame.

import ./ball { Ball }
import ./exact { Point }
import ./layers { margin }
import ./lighting { Lamp }
import ./rectangle { Rectangle }
import ./scene { Light }
import ./view { View }

// Whether to skip the pixels that a light can't reach. The frame is the same either way.
pub type Coverage = light_rectangles | whole_frame

// Its shadows are cast from `position`, which is the center of `reach`. That's where the lamp is,
// unless it has been moved.
pub data Source { position: Point, lamp: Lamp, reach: Ball, rectangle: Rectangle }

pub fn is_on_grid(light: Light) -> Bool { Point.nearest(light.at) is not none }

pub fn Source.place(light: Light, view: View, coverage: Coverage) -> Source? {
  claim (result is not none) == is_on_grid(light)
  claim if result is some(placed) {
    placed.rectangle.fits() and placed.rectangle.right <= view.width
  }

  position = try Point.nearest(light.at)
  (center, steps) = (position.minus(view.eye).floats(), light.reach * exact.steps_per_unit)
  radius = match coverage {
    :light_rectangles => steps + margin * (steps + center.length())
    :whole_frame => F64.infinity()
  }

  reach = Ball { center, radius }
  Source {
    position,
    lamp: Lamp.new(center, steps, light.color.parts(), light.is_gloom),
    reach,
    rectangle: reach.rectangle(view),
  }
}

// Returns it with its shadows cast from another position.
pub fn Source.cast_from(self, position: Point, view: View) -> Source {
  claim result.rectangle == @rectangle

  center = position.minus(view.eye).floats()
  radius = @reach.radius + (center - @reach.center).length()
  Source { ..self, position, reach: Ball { center, radius } }
}

// Gradients add up their lights in floats. Their error bounds are meant to hide that, and with the
// lights in an order of their own, the caller's order can't show even if a bound is wrong.
pub fn in_fixed_order(lights: [Light]) -> List<Light> {
  claim is_permutation(result, lights) and result.sorted((a, b) => is_before(a, b))

  var sorted = copy lights
  sorted.sort_with((a, b) => is_before(a, b))
  sorted
}

fn is_before(a: Light, b: Light) -> Bool { bits_of(a) < bits_of(b) }

fn bits_of(light: Light) -> (u64, u64, u64, u64, u64, u64, u64, Bool) {
  Light { at, reach, color, is_gloom } = light
  (
    at.x.bits(),
    at.y.bits(),
    at.z.bits(),
    reach.bits(),
    color.red.bits(),
    color.green.bits(),
    color.blue.bits(),
    is_gloom,
  )
}

pub proof fn only_one_order(one: [Light], other: [Light]) {
  require is_permutation(one, other)
  claim identical(in_fixed_order(one), in_fixed_order(other))

  // Lights only tie if they're the same to the last bit, so there's just one sorted order.
  permutation_sorted(in_fixed_order(one), in_fixed_order(other), (a, b) => is_before(a, b))
}
