// A light as it stands in one frame, and the pass that counts its shadows.

import ./body { Shadow }
import ./bounds { Run, margin, run_size }
import ./depth { DepthBand }
import ./exact { Point }
import ./lighting { Lamp }
import ./lanes { tile_size }
import ./raster { Tile }
import ./scene { Light }
import ./shading { Exposure }
import ./stencil { Stencil }
import ./view { Ball, Rectangle, View }
import ./volume { Volume }

// Whether to skip the pixels that a light can't reach. The frame is the same either way.
pub type Coverage = light_rectangles | whole_frame

pub data Source { lamp: Lamp, reach: Ball, rectangle: Rectangle }

// Returns none if the light is off the grid.
pub fn Source.place(light: Light, view: View, coverage: Coverage) -> Source? {
  position = try Point.nearest(light.at)
  (center, steps) = (position.minus(view.eye).floats(), light.reach * exact.steps_per_unit)
  radius = match coverage {
    :light_rectangles => steps + margin * (steps + center.length())
    :whole_frame => F64.infinity()
  }

  reach = Ball { center, radius }
  Source {
    lamp: Lamp.new(center, steps, light.color.parts()),
    reach,
    rectangle: view.rectangle_around(reach),
  }
}

// Finds the pixels of a band that the light isn't hidden from, or none if it's nowhere near.
pub simd fn Source.expose(
  self,
  volumes: [Shadow],
  view: View,
  band: DepthBand,
  runs: [Run],
) -> Exposure? {
  if not @rectangle.meets_rows(band.y, band.y + tile_size) { return none }
  var reached = TileSet.new(runs.size), shaded = TileSet.new(runs.size)
  reached.choose(@rectangle, run => runs[run].meeting(@reach))
  if reached.is_empty() { return none }

  var stencils = List.filled_by(reached.end - reached.first, _ => Stencil.new())
  for shadow in volumes {
    volume = shadow.volume
    if not volume.bounds.meets_rows(band.y, band.y + tile_size) { continue }
    shaded.choose(volume.bounds, run => runs[run].inside(volume.fences, reached.runs[run]))
    if shaded.is_empty() { continue }
    if volume.around_eye > 0 {
      shaded.each(
        shaded.first,
        shaded.end,
        column => stencils[column - reached.first].start_inside(volume.around_eye),
      )
    }

    for wall in volume.walls {
      if not wall.bounds.meets_rows(band.y, band.y + tile_size) { continue }
      left = max(wall.bounds.left, shaded.first * tile_size)
      right = min(wall.bounds.right, shaded.end * tile_size)
      (first, end) = wall.face.tile_columns(left, right, band.y)
      shaded.each(first, end, column => {
        tile = Tile { x: column * tile_size, y: band.y }
        crossed = wall.face.in_front_of(
          view,
          tile,
          band.nearness(band.runs[column / run_size], column % run_size),
        )
        if crossed != 0 { stencils[column - reached.first].cross(crossed, wall.facing) }
      })
    }
  }

  var lit = List.filled(runs.size * run_size, u64(0))
  reached.each(reached.first, reached.end, column => {
    lit[column] = stencils[column - reached.first].zeros()
  })

  Exposure { lamp: @lamp, lit }
}

// Some of a band's tiles, as a bit for each. They're all in the columns from `first` up to `end`,
// and the bits of runs outside those mean nothing.
type TileSet { runs: List<u16>, first: Int, end: Int }

fn TileSet.new(runs: Size) -> TileSet {
  TileSet { runs: List.filled(runs, u16(0)), first: 0, end: 0 }
}

fn TileSet.is_empty(self) -> Bool { @first >= @end }

// Makes this the tiles in a rectangle's columns that `pick` returns for their run.
inline fn TileSet.choose(edit self, rectangle: Rectangle, pick: fn(Int) -> u16) {
  (left, right) = (rectangle.left / tile_size, rectangle.right.ceil_div(tile_size))
  (@first, @end) = (right, left)
  for run in left / run_size..right.ceil_div(run_size) {
    start = run * run_size
    in_rectangle = (u32(1) << min(right - start, run_size)) - (u32(1) << max(left - start, 0))
    picked = pick(run) & u16(in_rectangle)
    @runs[run] = picked
    if picked == 0 { continue }
    @first = min(@first, start + picked.trailing_zeros())
    @end = start + run_size - picked.leading_zeros()
  }
}

// Visits the set's tiles in some columns, which have to be among its own.
inline fn TileSet.each(self, first: Int, end: Int, visit: fn(Int)) {
  for column in first..end {
    if ((@runs[column / run_size] >> (column % run_size)) & 1) != 0 { visit(column) }
  }
}
