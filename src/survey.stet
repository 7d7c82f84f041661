// Counts a volume's walls for whole tiles, and finds the tiles that have to be counted by pixels.
//
// Where one wall ends at its side, another always starts. So if the walls are each clear in front
// of a tile or clear behind it, and none ends there at the mesh, the count is the same all over it.

import masks { Lane16, Lane64 }
import ./lanes { Row, bits_of, has_bit, has_lane, lane_number, lanes_in, lesser, row_by, tile_size }
import ./layers { Layer, Layers, Picks }
import ./stencil { Stencil }
import ./volume { Volume }
import ./walls { Walls }

// Some `tiles` of a run, with their middles at `xs` and `y`, and the depths of their spots.
// The walls are first tried on all of them together, from `first` to `last`.
pub data Sweep { tiles: u16, xs: Row, y: F32, depths: Layer, first: F32, last: F32, farthest: F32 }

// The middle of the run's first tile is at `left` and `y` from the volume's origin.
pub inline fn Sweep.new(spots: Layers, picks: Picks, left: F32, y: F32) -> Sweep {
  tiles = picks.tiles()
  depths = Layer {
    least: row_by(k => {
      if has_bit(picks.far, k) {
        spots.far.least[k]
      } else if has_bit(picks.near, k) {
        spots.near.least[k]
      } else {
        F32.infinity()
      }
    }),
    most: row_by(k => if has_bit(picks.near, k) { spots.near.most[k] } else { spots.far.most[k] }),
  }

  Sweep {
    tiles,
    xs: row_by(k => lane_number[k].mul_add(F32(tile_size), left)),
    y,
    depths,
    first: left + F32(tile_size * tiles.trailing_zeros()),
    last: left + F32(tile_size * (15 - tiles.leading_zeros())),
    farthest: lanes.least(depths.least),
  }
}

// Returns the walls that may be in front of some of the tiles.
pub inline fn Sweep.nearby(self, some_walls: Walls) -> u16 {
  [a, b, c] = some_walls.edges.ramps
  some_walls.showing & masks.bitmask_x16(k => {
    inside = lesser(
      lesser(a.most(k, @first, @last, @y), b.most(k, @first, @last, @y)),
      c.most(k, @first, @last, @y),
    )
    (inside >= -1.0)
      & (some_walls.nearness.most(k, @first, @last, @y) + some_walls.slack[k] >= @farthest)
  })
}

// What one wall does to each tile of a run.
pub data Verdict {
  whole: u16,      // It's in front of all of these,
  partly: u16,     // and may be in front of part of these.
  at_middle: u16,  // It's in front of the middles of these.
  cut: u16,        // The count may differ from pixel to pixel in these.
}

pub inline fn Sweep.judge(self, some_walls: Walls, wall: Lane16) -> Verdict {
  // No wall is counted both for a tile and for its pixels.
  claim result.whole & result.partly == 0

  [rim, one_side, other_side] = some_walls.edges.ramps
  (slack, sharpness) = (some_walls.slack[wall], some_walls.edges.sharpness[wall])
  past_rim = row_by(k => rim.at(wall, @xs[k], @y))
  inside = row_by(
    k => lesser(lesser(one_side.at(wall, @xs[k], @y), other_side.at(wall, @xs[k], @y)), past_rim[k])
  )
  nearness = row_by(k => some_walls.nearness.at(wall, @xs[k], @y))
  touched =
    @tiles & masks.bitmask_x16(k => (inside[k] >= -1.0) & (nearness[k] + slack >= @depths.least[k]))
  clear = masks.bitmask_x16(k => {
    (nearness[k] - slack > @depths.most[k])
      & (lesser(past_rim[k], inside[k].abs() * sharpness) > 1.0)
  })

  whole = clear & masks.bitmask_x16(k => inside[k] > 1.0)
  at_middle = clear & masks.bitmask_x16(k => inside[k] > 0.0)
  Verdict { whole, partly: touched & ~whole, at_middle, cut: touched & ~clear }
}

// What a volume's walls do to each tile of a run, taken whole.
pub data Survey {
  whole: [i32; 16] = [0; 16],   // The count of the walls that are in front of all of it.
  middle: [i32; 16] = [0; 16],  // The count at its middle, which is every pixel's unless it's cut.
  cut: u16 = 0,
}

// For each tile of a run, the walls of a batch that may be in front of only part of it.
pub data PartialWalls { batch: Size, walls: [u16; 16] }

// Returns what a ray's count gains if it crosses a wall.
pub spec fn step_at(some_walls: Walls, wall: Int, is_crossed: Bool) -> Int {
  if not (is_crossed and 0 <= wall < 16) {
    0
  } else if has_bit(some_walls.fronts, wall) {
    1
  } else {
    -1
  }
}

pub spec fn Sweep.verdict(self, some_walls: Walls, wall: Int) -> Verdict {
  opaque

  claim result.whole & result.partly == 0

  if 0 <= wall < 16 {
    @judge(some_walls, wall)
  } else {
    Verdict { whole: 0, partly: 0, at_middle: 0, cut: 0 }
  }
}

pub spec fn Sweep.tried(self, some_walls: Walls) -> [Int] { lanes_in(@nearby(some_walls)) }

// These return what some of a batch's walls add to the counts at a tile.
pub spec fn Sweep.whole_count(self, some_walls: Walls, among: [Int], tile: Lane16) -> Int {
  among.sum(wall => step_at(some_walls, wall, has_bit(@verdict(some_walls, wall).whole, tile)))
}

pub spec fn Sweep.middle_count(self, some_walls: Walls, among: [Int], tile: Lane16) -> Int {
  among.sum(wall => step_at(some_walls, wall, has_bit(@verdict(some_walls, wall).at_middle, tile)))
}

pub spec fn Sweep.cuts(self, some_walls: Walls, among: [Int], tile: Lane16) -> Bool {
  any wall in among { has_bit(@verdict(some_walls, wall).cut, tile) }
}

pub spec fn Sweep.is_listed(self, some_walls: Walls, among: [Int], partial: PartialWalls) -> Bool {
  every tile in 0..16 {
    every wall in 0..16 {
      has_bit(partial.walls[tile], wall)
        == (among.has(wall) and has_bit(@verdict(some_walls, wall).partly, tile))
    }
  }
}

// Tries a volume's walls on whole tiles, and lists those that may cover part of one in `partials`.
pub inline fn Sweep.survey(self, volume: Volume, edit partials: List<PartialWalls>) -> Survey {
  // The counts are exact, however many walls there are.
  claim every k in 0..16 {
    result.whole[k] == volume.walls.sum(batch => @whole_count(batch, @tried(batch), k))
      and result.middle[k] == volume.walls.sum(batch => @middle_count(batch, @tried(batch), k))
  }

  claim every k in 0..16 {
    has_bit(result.cut, k)
      == if volume.has_gaps {
        has_bit(@tiles, k)
      } else {
        any batch in volume.walls { @cuts(batch, @tried(batch), k) }
      }
  }

  // Each batch that's nearby is listed once, with just the walls that are left to be counted.
  claim partials.map(partial => partial.batch)
    == range_list(0, volume.walls.size).filter(n => @nearby(volume.walls[n]) != 0)
  claim every partial in partials {
    partial.batch < volume.walls.size
      and @is_listed(volume.walls[partial.batch], @tried(volume.walls[partial.batch]), partial)
  }

  var survey = Survey {}
  partials.clear()
  for n, some_walls in volume.walls {
    // A count is no larger than the number of walls so far, which is why it can't wrap.
    invariant survey.counts_at_most(16 * n)
    invariant every k in 0..16 {
      survey.whole[k] == volume.walls[..n].sum(batch => @whole_count(batch, @tried(batch), k))
        and survey.middle[k]
          == volume.walls[..n].sum(batch => @middle_count(batch, @tried(batch), k))
    }

    invariant every k in 0..16 {
      has_bit(survey.cut, k) == any batch in volume.walls[..n] { @cuts(batch, @tried(batch), k) }
    }

    invariant partials.map(partial => partial.batch)
      == range_list(0, n).filter(m => @nearby(volume.walls[m]) != 0)
    invariant every partial in partials {
      partial.batch < n
        and @is_listed(volume.walls[partial.batch], @tried(volume.walls[partial.batch]), partial)
    }

    nearby = @nearby(some_walls)
    if nearby != 0 { partials.push(survey.add_batch(self, some_walls, nearby, n)) }
  }

  if volume.has_gaps { survey.cut = @tiles }
  survey
}

spec fn Survey.counts_at_most(self, walls: Int) -> Bool {
  every k in 0..16 {
    -walls <= @whole[k] <= walls and -walls <= @middle[k] <= walls
  }
}

inline fn Survey.add_batch(
  edit self,
  sweep: Sweep,
  some_walls: Walls,
  nearby: u16,
  batch: Size,
) -> PartialWalls {
  proved require batch < volume.most_batches and @counts_at_most(16 * batch)
  spec among = lanes_in(nearby)
  claim @counts_at_most(16 * batch + 16)
  claim every k in 0..16 {
    @whole[k] == (old self).whole[k] + sweep.whole_count(some_walls, among, k)
  }

  claim every k in 0..16 {
    @middle[k] == (old self).middle[k] + sweep.middle_count(some_walls, among, k)
  }

  claim every k in 0..16 {
    has_bit(@cut, k) == (has_bit(old @cut, k) or sweep.cuts(some_walls, among, k))
  }

  claim result.batch == batch and sweep.is_listed(some_walls, among, result)

  var partial = PartialWalls { batch, walls: [0; 16] }
  for done, wall in bits_of(nearby) {
    invariant done <= among.size and _rest.remaining() == among[done..]
    invariant @counts_at_most(16 * batch + done)
    invariant every k in 0..16 {
      @whole[k] == (old self).whole[k] + sweep.whole_count(some_walls, among[..done], k)
    }

    invariant every k in 0..16 {
      @middle[k] == (old self).middle[k] + sweep.middle_count(some_walls, among[..done], k)
    }

    invariant every k in 0..16 {
      has_bit(@cut, k) == (has_bit(old @cut, k) or sweep.cuts(some_walls, among[..done], k))
    }

    invariant partial.batch == batch and sweep.is_listed(some_walls, among[..done], partial)

    verdict = sweep.judge(some_walls, wall)
    prove verdict == sweep.verdict(some_walls, wall)
    prove among[..done + 1] == among[..done] + [wall]
    @add(verdict, if has_bit(some_walls.fronts, wall) { 1 } else { -1 })
    partial.add(wall, verdict.partly)
  }

  partial
}

inline fn Survey.add(edit self, verdict: Verdict, step: i32) {
  proved require -1 <= step <= 1 and @counts_at_most(i32.max_value() - 1)
  claim every k in 0..16 {
    @whole[k] == (old self).whole[k] + (if has_bit(verdict.whole, k) { step } else { 0 })
      and @middle[k]
        == (old self).middle[k] + (if has_bit(verdict.at_middle, k) { step } else { 0 })
  }

  claim @cut == old @cut | verdict.cut

  for k in 0..16 {
    @whole[k] = if has_bit(verdict.whole, k) { @whole[k] +% step } else { @whole[k] }
    @middle[k] = if has_bit(verdict.at_middle, k) { @middle[k] +% step } else { @middle[k] }
  }

  @cut |= verdict.cut
}

inline fn PartialWalls.add(edit self, wall: Lane16, tiles: u16) {
  claim @batch == old @batch
  claim every tile in 0..16 {
    every other in 0..16 {
      has_bit(@walls[tile], other)
        == (has_bit((old self).walls[tile], other) or (other == wall and has_bit(tiles, tile)))
    }
  }

  for k in 0..16 {
    @walls[k] |= if has_bit(tiles, k) { u16(1) << wall } else { 0 }
  }
}

// Returns the pixels of a cut tile whose count is zero. `crossed` gives those that a wall is in
// front of.
pub inline fn Survey.zeros(
  self,
  volume: Volume,
  partials: [PartialWalls],
  tile: Lane16,
  crossed: pure fn(Walls, Lane16) -> u64,
) -> u64 {
  proved require every partial in partials { partial.batch < volume.walls.size }
  claim every k in 0..64 {
    has_lane(result, k)
      == (volume.around_eye
          + @whole[tile]
          + partials.sum(
            partial => pixel_count(
              volume.walls,
              partial.batch,
              lanes_in(partial.walls[tile]),
              k,
              crossed,
            )
          )
        == 0)
  }

  var counts = Stencil.new()
  counts.start_inside(Int(volume.around_eye) + @whole[tile])
  for n, partial in partials {
    invariant every k in 0..64 {
      counts.count(k)
        == volume.around_eye
          + @whole[tile]
          + partials[..n].sum(
            each => pixel_count(volume.walls, each.batch, lanes_in(each.walls[tile]), k, crossed)
          )
    }

    invariant every k in 0..64 { counts.count(k).abs() <= (1 << 33) + 16 * n }

    some_walls = volume.walls[partial.batch]
    spec before = counts
    spec among = lanes_in(partial.walls[tile])
    for done, wall in bits_of(partial.walls[tile]) {
      invariant done <= among.size and _rest.remaining() == among[done..]
      invariant every k in 0..64 {
        counts.count(k)
          == before.count(k) + pixel_count(volume.walls, partial.batch, among[..done], k, crossed)
      }

      invariant every k in 0..64 { counts.count(k).abs() <= (1 << 33) + 16 * n + done }

      prove among[..done + 1] == among[..done] + [wall]
      counts.cross(
        crossed(some_walls, wall),
        if has_bit(some_walls.fronts, wall) { :front } else { :back },
      )
    }
  }

  counts.zeros()
}

// Returns what some of a batch's walls add to the count at a pixel.
pub spec fn pixel_count(
  all: [Walls],
  batch: Int,
  among: [Int],
  pixel: Lane64,
  crossed: pure fn(Walls, Lane16) -> u64,
) -> Int {
  if not (0 <= batch < all.size) { return 0 }
  among.sum(
    wall => step_at(all[batch], wall, 0 <= wall < 16 and has_lane(crossed(all[batch], wall), pixel))
  )
}
