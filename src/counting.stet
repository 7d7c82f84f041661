// The second pass, which counts the walls in front of each pixel, to find where each light is
// hidden.
//
// A volume's count is never negative, so the counts of all volumes add up to zero just where each
// is zero. That lets each be counted by itself, and only at pixels that are still lit.

import masks { Lane16 }
import ./body { Shadow, Shadows }
import ./depth { DepthBand, run_size, run_width }
import ./lanes {
  Lanes, Row, each_bit, greater, has_bit, has_lane, keep_lanes, lane_number, lesser, row_by,
  tile_size,
}
import ./layers { Layer, Layers, Picks }
import ./lighting { Lamp }
import ./raster { Face, clearance }
import ./source { Source }
import ./stencil { Stencil }
import ./view { View, each_in_band }
import ./walls { Walls }

// The pixels of a run of tiles that a light isn't hidden from, and the layers that have any.
pub data LitRun { pixels: [u64; 16] = [0; 16], open: Picks = Picks { near: 0, far: 0 } }

pub data Exposure { lamp: Lamp, runs: List<LitRun> }

// Returns an exposure for each light that reaches some of a band.
pub simd fn expose(
  view: View,
  band: DepthBand,
  sources: [Source],
  shadows: [Shadows?],
) -> List<Exposure> {
  (top, bottom, spots) = (Int(band.y), Int(band.y) + tile_size, layers.layers_of(band, view.rays()))
  var exposures = List<Exposure>(), counter = Counter {}
  for n, source in sources {
    cast = shadows[n] else continue
    if not source.rectangle.meets_rows(top, bottom) { continue }
    (center, radius) = (source.reach.center.to_f32(), F32(source.reach.radius))
    var lit = List.filled(spots.size, LitRun {}), first = spots.size, end = 0
    for run in source.rectangle.left / run_width..source.rectangle.right.ceil_div(run_width) {
      open = spots[run].meeting(center, radius)
      if open.tiles() == 0 { continue }
      (first, end) = (min(first, run), run + 1)
      edit here = lit[run]
      here.open = open
      for k in 0..16 { here.pixels[k] = spots[run].pixels(open, k) }
    }

    if first >= end { continue }
    each_in_band(cast.lines, band.y, number => {
      shadow = cast.all[number]
      (left, right) = (shadow.bounds.left / run_width, shadow.bounds.right.ceil_div(run_width))
      for run in max(left, first)..min(right, end) {
        picks = shadow.volume.fences.holding(spots[run], lit[run].open, run * run_width, top)
        if picks.tiles() == 0 { continue }
        counter.darken(edit lit[run], Place { band, run, layers: spots[run], picks }, shadow, view)
      }
    })

    exposures.push(Exposure { lamp: source.lamp, runs: lit })
  }

  exposures
}

// The layers of a run that a volume may hold.
data Place { band: read DepthBand, run: Int, layers: read Layers, picks: Picks }

// For each tile of a run, the walls of a batch that may be in front of only part of it.
data Part { batch: Int, walls: [u16; 16] }

// What a volume's walls do to each tile of a run, taken whole.
data Survey {
  whole: [i32; 16] = [0; 16],   // The count of the walls that are in front of all of it.
  middle: [i32; 16] = [0; 16],  // The count at its middle, which is every pixel's unless it's cut.
  cut: u16 = 0,
}

// Scratch space for counting one volume in one run.
type Counter { parts: List<Part> = [] }

// Takes the pixels that are in a shadow out of `lit`.
simd fn Counter.darken(edit self, edit lit: LitRun, place: Place, shadow: Shadow, view: View) {
  (volume, spots, picks) = (shadow.volume, place.layers, place.picks)
  survey = @survey(place, shadow)
  dark =
    picks.tiles() & ~survey.cut & masks.bitmask_x16(k => survey.middle[k] != -volume.around_eye)
  if dark | survey.cut == 0 { return }

  var hidden = [u64(0); 16]
  for k in 0..16 {
    hidden[k] = if has_bit(dark | survey.cut, k) {
      lit.pixels[k] & spots.pixels(picks, k)
    } else {
      0
    }
  }

  if survey.cut != 0 { @count_pixels(edit hidden, survey, place, shadow, view) }
  for k in 0..16 { lit.pixels[k] &= ~hidden[k] }
  lit.open = Picks {
    near: masks.bitmask_x16(k => lit.pixels[k] & spots.near_pixels[k] != 0),
    far: masks.bitmask_x16(k => lit.pixels[k] & spots.far_pixels[k] != 0),
  }
}

// Counts the walls at each `hidden` pixel of the tiles that are cut, and drops those where it's 0.
inline fn Counter.count_pixels(
  edit self,
  edit hidden: [u64; 16],
  survey: Survey,
  place: Place,
  shadow: Shadow,
  view: View,
) {
  each_bit(survey.cut, tile => {
    (column, y) = (place.run * run_size + tile, Int(place.band.y))
    var depths = place.band.nearness(place.band.runs[place.run], tile), counts = Stencil.new()
    for k in 0..64 {
      depths[k] = if has_lane(hidden[tile], k) { depths[k] * F32(clearance) } else { out_of_reach }
    }

    counts.start_inside(shadow.volume.around_eye + survey.whole[tile])
    (middle_x, middle_y) = (shadow.volume.origin.x_of(column), shadow.volume.origin.y_of(y))
    for part in @parts {
      some_walls = shadow.volume.walls[part.batch]
      each_bit(part.walls[tile], wall => {
        var (crossed, unsure) = crossings(some_walls, wall, middle_x, middle_y, depths)
        if unsure != 0 {
          crossed |= exact_crossings(
            shadow,
            some_walls,
            wall,
            place,
            tile,
            view,
            unsure & hidden[tile],
          )
        }

        counts.cross(crossed, if has_bit(some_walls.fronts, wall) { :front } else { :back })
      })
    }

    hidden[tile] &= ~counts.zeros()
  })
}

// No wall is in front of a pixel that's given this nearness.
const out_of_reach: F32 = 1e38

// Tries a volume's walls on whole tiles, and lists those that cover part of one.
inline fn Counter.survey(edit self, place: Place, shadow: Shadow) -> Survey {
  (volume, spots, picks, tiles) = (shadow.volume, place.layers, place.picks, place.picks.tiles())
  depths = Layer {
    least: row_by(k => {
      if has_bit(picks.far, k) {
        spots.far.least[k]
      } else if has_bit(picks.near, k) {
        spots.near.least[k]
      } else {
        F32.infinity()
      }
    }),
    most: row_by(k => if has_bit(picks.near, k) { spots.near.most[k] } else { spots.far.most[k] }),
  }

  (left, y) = (volume.origin.x_of(place.run * run_size), volume.origin.y_of(place.band.y))
  xs = row_by(k => lane_number[k].mul_add(F32(tile_size), left))
  first = left + F32(tile_size * tiles.trailing_zeros())
  last = left + F32(tile_size * (15 - tiles.leading_zeros()))
  farthest = lanes.least(depths.least)

  var survey = Survey {}
  @parts.clear()
  for batch, some_walls in volume.walls {
    nearby = walls_between(some_walls, first, last, y, farthest)
    if nearby == 0 { continue }
    var part = Part { batch, walls: [0; 16] }
    each_bit(nearby, wall => {
      partly = survey.add(some_walls, wall, xs, y, depths, tiles)
      for k in 0..16 {
        part.walls[k] |= if has_bit(partly, k) { u16(1) << wall } else { 0 }
      }
    })

    @parts.push(part)
  }

  if volume.has_gaps { survey.cut = tiles }
  survey
}

// Returns the walls that may be nearer than `farthest` in a tile from `first` to `last`.
inline fn walls_between(some_walls: Walls, first: F32, last: F32, y: F32, farthest: F32) -> u16 {
  [a, b, c] = some_walls.edges.ramps
  some_walls.showing & masks.bitmask_x16(k => {
    inside = lesser(
      lesser(a.most(k, first, last, y), b.most(k, first, last, y)),
      c.most(k, first, last, y),
    )
    (inside >= -1.0)
      & (some_walls.nearness.most(k, first, last, y) + some_walls.slack[k] >= farthest)
  })
}

// Adds a wall, and returns the tiles that it may be in front of only part of.
//
// Where one wall ends at its side, another always starts. So if the walls are each clear in front
// of a tile or clear behind it, and none ends there at the mesh, the count is the same all over it.
inline fn Survey.add(
  edit self,
  some_walls: Walls,
  wall: Lane16,
  xs: Row,
  y: F32,
  depths: Layer,
  tiles: u16,
) -> u16 {
  [rim, one_side, other_side] = some_walls.edges.ramps
  (slack, sharpness) = (some_walls.slack[wall], some_walls.edges.sharpness[wall])
  past_rim = row_by(k => rim.at(wall, xs[k], y))
  inside = row_by(
    k => lesser(lesser(one_side.at(wall, xs[k], y), other_side.at(wall, xs[k], y)), past_rim[k])
  )
  nearness = row_by(k => some_walls.nearness.at(wall, xs[k], y))
  touched =
    tiles & masks.bitmask_x16(k => (inside[k] >= -1.0) & (nearness[k] + slack >= depths.least[k]))
  clear = masks.bitmask_x16(k => {
    (nearness[k] - slack > depths.most[k])
      & (lesser(past_rim[k], inside[k].abs() * sharpness) > 1.0)
  })

  whole = clear & masks.bitmask_x16(k => inside[k] > 1.0)
  at_middle = clear & masks.bitmask_x16(k => inside[k] > 0.0)

  // A count can't wrap, since it's no larger than the number of walls, which is an i32 too.
  step: i32 = if has_bit(some_walls.fronts, wall) { 1 } else { -1 }
  for k in 0..16 {
    @whole[k] = if has_bit(whole, k) { @whole[k] +% step } else { @whole[k] }
    @middle[k] = if has_bit(at_middle, k) { @middle[k] +% step } else { @middle[k] }
  }

  @cut |= touched & ~clear
  touched & ~whole
}

// Returns the pixels of a tile where a wall is surely in front of the depths, and those where F32s
// can't tell.
inline fn crossings(some_walls: Walls, wall: Lane16, x: F32, y: F32, depths: Lanes) -> (u64, u64) {
  (insides, nearness) =
    (some_walls.edges.insides(wall, x, y), some_walls.nearness.lanes(wall, x, y))
  var leads = [F32(0); 64]
  for k in 0..64 {
    leads[k] = lesser(insides[k], (nearness[k] - depths[k]) * some_walls.keenness[wall])
  }

  sure = lanes.mask_of(k => leads[k] > 1.0)
  (sure, lanes.mask_of(k => leads[k] >= -1.0) ^ sure)
}

fn exact_crossings(
  shadow: Shadow,
  some_walls: Walls,
  wall: Lane16,
  place: Place,
  tile: Lane16,
  view: View,
  among: u64,
) -> u64 {
  face = shadow.face(view, some_walls, wall)
  depths = place.band.nearness(place.band.runs[place.run], tile)
  keep_lanes(among, k => {
    (x, y) =
      (place.run * run_width + tile * tile_size + k % tile_size, place.band.y + k / tile_size)
    face.covers(view, x, y) and face.nearness_at(view, x, y) > F64(depths[k] * F32(clearance))
  })
}
