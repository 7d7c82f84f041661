// The second pass, which counts the walls in front of each pixel, to find where each light is
// hidden.
//
// A volume's count is never negative, so the counts of all volumes add up to zero just where each
// is zero. That lets each be counted by itself, and only at pixels that are still lit.

import masks { Lane16 }
import ./bands { in_band }
import ./body { Shadow, Shadows }
import ./depth { DepthBand, run_size, run_width }
import ./lanes {
  Lanes, Row, each_bit, greater, has_bit, has_lane, keep_lanes, lane_number, lesser, row_by,
  tile_size,
}
import ./layers { Layers, Picks }
import ./lighting { Lamp }
import ./raster { Face, clearance }
import ./source { Source }
import ./survey { PartialWalls, Survey, Sweep }
import ./view { View }
import ./walls { Walls }

// The pixels of a run of tiles that a light isn't hidden from, and the layers that have any.
pub data LitRun { pixels: [u64; 16] = [0; 16], open: Picks = Picks { near: 0, far: 0 } }

pub data Exposure { lamp: Lamp, runs: List<LitRun> }

// Returns an exposure for each light that reaches some of a band.
pub simd fn expose(
  view: View,
  band: DepthBand,
  sources: [Source],
  shadows: [Shadows?],
) -> List<Exposure> {
  proved require shadows.size == sources.size
  proved require every cast in shadows {
    if cast is some(list) { list.are_sound() }
  }

  proved require every source in sources {
    source.rectangle.fits() and source.rectangle.right <= run_width * band.runs.size
  }

  claim every exposure in result { exposure.runs.size == band.runs.size }

  (top, bottom, spots) = (Int(band.y), Int(band.y) + tile_size, layers.layers_of(band, view.rays()))
  var exposures = List<Exposure>(), counter = Counter {}
  for n, source in sources {
    cast = shadows[n] else continue
    if not source.rectangle.meets_rows(top, bottom) { continue }
    (center, radius) = (source.reach.center.to_f32(), F32(source.reach.radius))
    var lit = List.filled(spots.size, LitRun {}), first = spots.size, end = 0
    for run in source.rectangle.left / run_width..source.rectangle.right.ceil_div(run_width) {
      open = spots[run].meeting(center, radius)
      if open.tiles() == 0 { continue }
      (first, end) = (min(first, run), run + 1)
      edit here = lit[run]
      here.open = open
      for k in 0..16 { here.pixels[k] = spots[run].pixels(open, k) }
    }

    if first >= end { continue }
    for number in in_band(cast.lines, band.y) {
      shadow = cast.all[number]
      (left, right) = (shadow.bounds.left / run_width, shadow.bounds.right.ceil_div(run_width))
      for run in max(left, first)..min(right, end) {
        picks = shadow.volume.fences.holding(spots[run], lit[run].open, run * run_width, top)
        if picks.tiles() == 0 { continue }
        counter.darken(edit lit[run], Place { band, run, layers: spots[run], picks }, shadow, view)
      }
    }

    exposures.push(Exposure { lamp: source.lamp, runs: lit })
  }

  exposures
}

// The layers of a run that a volume may hold.
data Place { band: read DepthBand, run: Int, layers: read Layers, picks: Picks }
  where 0 <= run < band.runs.size

// Scratch space for counting one volume in one run.
type Counter { partials: List<PartialWalls> = [] }

// Takes the pixels that are in a shadow out of `lit`.
simd fn Counter.darken(edit self, edit lit: LitRun, place: Place, shadow: Shadow, view: View) {
  (volume, spots, picks) = (shadow.volume, place.layers, place.picks)
  sweep = Sweep.new(
    spots,
    picks,
    volume.origin.x_of(place.run * run_size),
    volume.origin.y_of(place.band.y),
  )
  survey = sweep.survey(volume, edit @partials)
  dark = picks.tiles()
    & ~survey.cut
    & masks.bitmask_x16(k => survey.middle[k] != -Int(volume.around_eye))
  if dark | survey.cut == 0 { return }

  var hidden = [u64(0); 16]
  for k in 0..16 {
    hidden[k] = if has_bit(dark | survey.cut, k) {
      lit.pixels[k] & spots.pixels(picks, k)
    } else {
      0
    }
  }

  if survey.cut != 0 { @count_pixels(edit hidden, survey, place, shadow, view) }
  for k in 0..16 { lit.pixels[k] &= ~hidden[k] }
  lit.open = Picks {
    near: masks.bitmask_x16(k => lit.pixels[k] & spots.near_pixels[k] != 0),
    far: masks.bitmask_x16(k => lit.pixels[k] & spots.far_pixels[k] != 0),
  }
}

// Counts the walls at each `hidden` pixel of the tiles that are cut, and drops those where it's 0.
inline fn Counter.count_pixels(
  edit self,
  edit hidden: [u64; 16],
  survey: Survey,
  place: Place,
  shadow: Shadow,
  view: View,
) {
  proved require every partial in @partials { partial.batch < shadow.volume.walls.size }

  each_bit(survey.cut, tile => {
    column = place.run * run_size + tile
    var depths = place.band.nearness(place.band.runs[place.run], tile)
    for k in 0..64 {
      depths[k] = if has_lane(hidden[tile], k) { depths[k] * F32(clearance) } else { out_of_reach }
    }

    (middle_x, middle_y) =
      (shadow.volume.origin.x_of(column), shadow.volume.origin.y_of(place.band.y))
    among = hidden[tile]
    hidden[tile] &= ~survey.zeros(shadow.volume, @partials, tile, (some_walls, wall) => {
      (crossed, unsure) = crossings(some_walls, wall, middle_x, middle_y, depths)
      if unsure == 0 { return crossed }
      crossed | exact_crossings(shadow, some_walls, wall, place, tile, view, unsure & among)
    })
  })
}

// No wall is in front of a pixel that's given this nearness.
const out_of_reach: F32 = 1e38

// Returns the pixels of a tile where a wall is surely in front of the depths, and those where F32s
// can't tell.
inline fn crossings(some_walls: Walls, wall: Lane16, x: F32, y: F32, depths: Lanes) -> (u64, u64) {
  (insides, nearness) =
    (some_walls.edges.insides(wall, x, y), some_walls.nearness.lanes(wall, x, y))
  var leads = [F32(0); 64]
  for k in 0..64 {
    leads[k] = lesser(insides[k], (nearness[k] - depths[k]) * some_walls.keenness[wall])
  }

  sure = lanes.mask_of(k => leads[k] > 1.0)
  (sure, lanes.mask_of(k => leads[k] >= -1.0) ^ sure)
}

fn exact_crossings(
  shadow: Shadow,
  some_walls: Walls,
  wall: Lane16,
  place: Place,
  tile: Lane16,
  view: View,
  among: u64,
) -> u64 {
  face = shadow.face(view, some_walls, wall)
  depths = place.band.nearness(place.band.runs[place.run], tile)
  keep_lanes(among, k => {
    (x, y) =
      (place.run * run_width + tile * tile_size + k % tile_size, place.band.y + k / tile_size)
    face.covers(view, x, y) and face.nearness_at(view, x, y) > F64(depths[k] * F32(clearance))
  })
}
