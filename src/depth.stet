// The first pass, which finds the nearest surface at each pixel.
//
// The frame is drawn in bands that are one tile high, so a band's buffers stay in the cache, and
// each core can take bands of its own. Ties are settled exactly, so the triangles may be drawn in
// any order.

import masks { Lane16 }
import ./bands { Lines, in_band }
import ./batch { Batch, Depths }
import ./body { Body, Skin }
import ./chart { Charts }
import ./lanes {
  Lanes, Row, each_bit, each_lane, greater, has_bit, has_lane, keep_lanes, lane_number, lane_x,
  lane_y, lesser, row_by, tile_size,
}
import ./plane { Order, Plane }
import ./raster { Face, clearance }
import ./scene { Object, Paint }
import ./view { View }

pub data Entry { body: Int, object: read Object, paint: Paint, skin: read Skin }

// Skins, and the lines of pixels that each may show in.
pub data Entries { skins: List<Entry> = [], lines: List<Lines> = [] }

pub spec fn Entries.are_of(self, bodies: [Body]) -> Bool {
  @lines.size == @skins.size and every entry in @skins {
    0 <= entry.body < bodies.size
      and entry.skin.is_among(bodies[entry.body].object.mesh.welded().size)
  }
}

// Returns the skins in the order to draw them. What looks largest comes first, and the backs come
// last, so that most hidden triangles are passed over.
pub fn entries_of(bodies: [Body]) -> Entries {
  proved require every body in bodies { body.has_sound_skins() }
  claim result.are_of(bodies)

  var order = List<(Int, Int)>(), entries = Entries {}
  for n, body in bodies {
    whole = body.fronts.whole.join(body.backs.whole)
    if not whole.is_empty() {
      order.push(((whole.left - whole.right) * (whole.bottom - whole.top), n))
    }
  }

  order.sort_by_int(place => place.0)
  for is_front in [true, false] {
    for (_, n) in order {
      skin = if is_front { bodies[n].fronts } else { bodies[n].backs }
      if skin.whole.is_empty() { continue }
      object = bodies[n].object
      entries.skins.push(Entry { body: n, object, paint: object.paint(), skin })
      entries.lines.push(skin.whole.lines())
    }
  }

  entries
}

// A flat surface's nearness at the first pixel of a tile, and how it changes from there.
pub data Slope { start: F32, per_x: F32, per_y: F32 }

pub inline fn Slope.at(self, x: F32, y: F32) -> F32 { @start + (@per_x * x + @per_y * y) }

pub inline fn Slope.lanes(self) -> Lanes {
  across = row_by(k => @per_x * lane_x[k])
  var nearness = [F32(0); 64]
  for row in 0..4 {
    for k in 0..16 {
      nearness[16 * row + k] = @start + (across[k] + @per_y * lane_y[16 * row + k])
    }
  }

  nearness
}

// A plain tile's spots are all within its bounds.
pub proof fn slope_is_bounded(slope: Slope, x: F32, y: F32) {
  require slope.start.abs() <= 1e36, slope.per_x.abs() <= 1e36, slope.per_y.abs() <= 1e36
  require 0.0 <= x <= 7.0, 0.0 <= y <= 7.0
  claim slope.least() <= slope.at(x, y) <= slope.most()

  prove lesser(slope.per_x * 7.0, 0.0) <= slope.per_x * x <= greater(slope.per_x * 7.0, 0.0)
  prove lesser(slope.per_y * 7.0, 0.0) <= slope.per_y * y <= greater(slope.per_y * 7.0, 0.0)
}

inline fn Slope.least(self) -> F32 {
  @start + (lesser(@per_x * 7.0, 0.0) + lesser(@per_y * 7.0, 0.0))
}

inline fn Slope.most(self) -> F32 {
  @start + (greater(@per_x * 7.0, 0.0) + greater(@per_y * 7.0, 0.0))
}

// A surface's number is 16 times its batch's place in the band, counting from 1, plus its lane.
// Where nothing was drawn, the nearness is 0, and so is the surface's number.
pub data MixedTile { nearness: Lanes, surfaces: [u32; 64] }

pub const run_size = 16
pub const run_width = run_size * tile_size

// A run of 16 tiles. Most tiles are *plain*: they show one surface, and are kept as just its number
// and its slope. The rest are `mixed`, and their number is their place in the band's list of those.
pub data Run {
  numbers: [u32; 16] = [0; 16],
  start: Row = [0.0; 16],
  per_x: Row = [0.0; 16],
  per_y: Row = [0.0; 16],
  least: Row = [0.0; 16],  // No pixel of the tile has less nearness than this,
  most: Row = [0.0; 16],   // or more than this.
  mixed: u16 = 0,
}

pub inline fn Run.slope(self, k: Lane16) -> Slope {
  Slope { start: @start[k], per_x: @per_x[k], per_y: @per_y[k] }
}

pub data Drawn {
  body: Int,
  object: read Object,
  paint: Paint,
  batch: read Batch,
  charts: read Charts?,
}

spec fn Drawn.is_of(self, bodies: [Body]) -> Bool {
  0 <= @body < bodies.size and @batch.seen.are_among(bodies[@body].object.mesh.welded().size)
}

// Whether a number is the background's, or a surface's in one of so many batches.
pub spec fn is_surface(number: u32, batches: Int) -> Bool {
  number == 0 or 1 <= number / 16 <= batches
}

// Whether each number in a run names one of so many mixed tiles, or else a surface. Nothing can be
// surely in front of all of a mixed tile.
pub spec fn Run.is_among(self, tiles: Int, batches: Int) -> Bool {
  every k in 0..16 {
    if has_bit(@mixed, k) {
      @numbers[k] < tiles and @most[k] == F32.infinity()
    } else {
      is_surface(@numbers[k], batches)
    }
  }
}

pub spec fn MixedTile.is_among(self, batches: Int) -> Bool {
  every number in @surfaces { is_surface(number, batches) }
}

pub type DepthBand {
  pub readonly y: u16,
  pub readonly runs: List<Run>,
  pub readonly tiles: List<MixedTile>,
  pub readonly drawn: List<Drawn>,
  // Two surfaces in one plane tie at every pixel, so the last such pair is worth remembering.
  in_one_plane: (u32, u32),
}
  claim @runs.size <= 512
  claim every run in @runs { run.is_among(@tiles.size, @drawn.size) }
  claim every tile in @tiles { tile.is_among(@drawn.size) }

spec fn DepthBand.is_of(self, bodies: [Body]) -> Bool {
  every one in @drawn { one.is_of(bodies) }
}

// Returns the batch of a surface that isn't the background.
pub inline fn DepthBand.source_of(self, surface: u32) -> read Drawn {
  proved require 1 <= surface / 16 <= @drawn.size

  @drawn[Int(surface / 16) - 1]
}

pub inline fn DepthBand.nearness(self, run: Run, k: Lane16) -> Lanes {
  proved require run.is_among(@tiles.size, @drawn.size)

  if has_bit(run.mixed, k) { @tiles[run.numbers[k]].nearness } else { run.slope(k).lanes() }
}

// Draws the band whose first line of pixels is `y`.
pub simd fn draw_band(view: View, y: u16, entries: Entries, bodies: [Body]) -> DepthBand {
  proved require entries.are_of(bodies)
  claim result.runs.size == (view.width + run_width - 1) / run_width and result.y == y

  runs = List.filled(Int(view.width).ceil_div(run_width), Run {})
  var band = DepthBand {
    y,
    runs,
    tiles: [],
    drawn: drawn_in(y, entries, proof_only(bodies)),
    in_one_plane: (0, 0),
  }

  band.tiles.reserve_exact(Int(view.width).ceil_div(tile_size))
  for n in 0..band.drawn.size {
    first_surface =
      u32.of(16 * (n + 1)) else panic("memory runs out before a band has 2^28 batches")
    band.draw(band.drawn[n].batch, first_surface, view, bodies)
  }

  band
}

inline fn drawn_in(y: u16, entries: Entries, bodies: ProofOnly<[Body]>) -> List<Drawn> {
  proved require entries.are_of(bodies)
  claim every one in result { one.is_of(bodies) }

  var drawn = List<Drawn>()
  drawn.reserve(64)
  for number in in_band(entries.lines, y) {
    invariant _rest.all.size == entries.skins.size and every one in drawn { one.is_of(bodies) }

    Entry { body, object, paint, skin } = entries.skins[number]
    for n in in_band(skin.lines, y) {
      drawn.push(Drawn {
        body,
        object,
        paint,
        batch: skin.batches[n].value,
        charts: skin.charts.get(n),
      })
    }
  }

  drawn
}

inline fn DepthBand.draw(edit self, batch: Batch, first_surface: u32, view: View, bodies: [Body]) {
  proved require @is_of(bodies)
    and first_surface % 16 == 0
    and 1 <= first_surface / 16 <= @drawn.size
  claim @runs.size == old @runs.size

  (seen, origin, top) = (batch.seen, batch.edges.origin, u32(@y))
  shift = F32(origin.column)
  reaches = batch.edges.reaches(
    origin.y_of(@y),
    row_by(k => F32(seen.left[k] / tile_size) - shift),
    row_by(k => F32((u32(seen.right[k]) + (tile_size - 1)) / tile_size) - (shift + 1.0)),
  )

  faces = batch.showing & masks.bitmask_x16(k => {
    (u32(seen.top[k]) < top + tile_size)
      & (u32(seen.bottom[k]) > top)
      & (reaches.first[k] <= reaches.last[k])
  })

  if faces == 0 { return }
  wide = faces & masks.bitmask_x16(k => reaches.first_whole[k] <= reaches.last_whole[k])
  first =
    lanes.least(row_by(k => if has_bit(faces, k) { reaches.first[k] } else { F32.infinity() }))
  last = lanes.most(row_by(k => if has_bit(faces, k) { reaches.last[k] } else { -F32.infinity() }))
  last_run = column_at(last + shift) / run_size
  if last_run >= @runs.size { panic("a face's tiles are inside the frame") }
  for run in column_at(first + shift) / run_size..=last_run {
    // For each face, the run's tiles that it has to be drawn in pixel by pixel.
    offset = F32(run * run_size) - shift
    var wanted = [u32(0); 16]
    for k in 0..16 {
      touched = tiles_between(reaches.first[k] - offset, reaches.last[k] - offset)
      wanted[k] = if has_bit(faces, k) { touched } else { 0 }
    }

    if wide != 0 {
      var wholes = [u32(0); 16]
      for k in 0..16 {
        invariant every some_tiles in wholes { some_tiles <= u16.max_value() }

        wholes[k] = tiles_between(reaches.first_whole[k] - offset, reaches.last_whole[k] - offset)
      }

      prove every some_tiles in wholes { some_tiles <= u16.max_value() }
      each_bit(wide & masks.bitmask_x16(k => wholes[k] != 0), face => {
        invariant every some_tiles in wanted { some_tiles <= u16.max_value() }

        settled = @runs[run].cover(u16(wholes[face]), run, @y, batch, face, first_surface)
        for k in 0..16 {
          wanted[k] &= ~if has_bit(1 << face, k) { u32(settled) } else { 0 }
        }
      })
    }

    var tiles: u32 = 0
    for k in 0..16 {
      invariant tiles <= u16.max_value()

      tiles |= wanted[k]
    }

    each_bit(u16(tiles), tile => {
      here = masks.bitmask_x16(k => wanted[k] & (1 << tile) != 0)
      doubtful = @draw_tile(run, tile, batch, here, first_surface)
      if doubtful == 0 { return }
      each_bit(doubtful, face => {
        invariant has_bit(@runs[run].mixed, tile)

        prove (first_surface | u32(face)) / 16 == first_surface / 16
        prove (run * run_size + tile) / run_size == run
          and (run * run_size + tile) % run_size == tile
        @draw_with_care(run * run_size + tile, first_surface | u32(face), view, bodies)
      })
    })
  }
}

inline fn column_at(place: F32) -> Int { place.to_int_clamped(0, 65_535) }

// Returns a mask of the tiles of a run from `first` to `last`, either of which may be outside it.
inline fn tiles_between(first: F32, last: F32) -> u32 {
  claim result <= u16.max_value()

  (start, end) = (first.to_int_clamped(0, run_size), (last + 1.0).to_int_clamped(0, run_size))
  (u32.max_value() <<% start) & ~(u32.max_value() <<% end)
}

// Draws a face that covers all of some tiles. Returns those where it's surely in front of all that
// was there, or surely behind, and leaves the others as they were.
inline fn Run.cover(
  edit self,
  tiles: u16,
  run: Int,
  y: u16,
  batch: Batch,
  face: Lane16,
  first_surface: u32,
) -> u16 {
  claim @mixed == old @mixed
  claim every k in 0..16 {
    (@numbers[k] == (old self).numbers[k] and identical(@most[k], (old self).most[k]))
      or (@numbers[k] == first_surface | u32(face) and (old self).most[k] != F32.infinity())
  }

  (depths, left) = (batch.depths, F64(run * run_size * tile_size))
  (per_x, per_y) = (F32(depths.per_x[face]), F32(depths.per_y[face]))
  starts = row_by(k => F32(depths.at(face, left + F64(tile_size * k), F64(y))))
  least = row_by(k => Slope { start: starts[k], per_x, per_y }.least())
  most = row_by(k => Slope { start: starts[k], per_x, per_y }.most())
  trusted = tiles & masks.bitmask_x16(k => starts[k] > depths.least_trusted[face])
  won = trusted & masks.bitmask_x16(k => least[k] > @most[k] * F32(clearance))
  lost = trusted & masks.bitmask_x16(k => most[k] * F32(clearance) < @least[k])
  for k in 0..16 {
    is_won = has_bit(won, k)
    @numbers[k] = if is_won { first_surface | u32(face) } else { @numbers[k] }
    @start[k] = if is_won { starts[k] } else { @start[k] }
    @per_x[k] = if is_won { per_x } else { @per_x[k] }
    @per_y[k] = if is_won { per_y } else { @per_y[k] }
    @least[k] = if is_won { least[k] } else { @least[k] }
    @most[k] = if is_won { most[k] } else { @most[k] }
  }

  won | lost
}

// Draws some faces at the pixels of a tile that they surely win. Returns the faces that may win
// others too, in which case the tile is left mixed.
inline fn DepthBand.draw_tile(
  edit self,
  run: Int,
  place: Lane16,
  batch: Batch,
  faces: u16,
  first_surface: u32,
) -> u16 {
  proved require 0 <= run < @runs.size
    and first_surface % 16 == 0
    and 1 <= first_surface / 16 <= @drawn.size
  claim @runs.size == old @runs.size and (result == 0 or has_bit(@runs[run].mixed, place))

  (depths, column) = (batch.depths, run * run_size + place)
  starts = row_by(k => F32(depths.at(k, F64(column * tile_size), F64(@y))))
  (per_x, per_y) = (row_by(k => F32(depths.per_x[k])), row_by(k => F32(depths.per_y[k])))
  trusted = masks.bitmask_x16(k => starts[k] > depths.least_trusted[k])
  most = row_by(k => {
    in_tile = Slope { start: starts[k], per_x: per_x[k], per_y: per_y[k] }.most()
    if has_bit(trusted, k) { lesser(in_tile, depths.most[k]) } else { depths.most[k] }
  })

  edit tiles = @runs[run]
  farthest = tiles.least[place]
  showing = faces & masks.bitmask_x16(k => most[k] * F32(clearance) >= farthest)
  if showing == 0 { return 0 }
  if not has_bit(tiles.mixed, place) {
    slot = u32.of(@tiles.size) else panic("a tile is only made mixed once")
    surface = replace(edit tiles.numbers[place], slot)
    @tiles.push(MixedTile { nearness: tiles.slope(place).lanes(), surfaces: [surface; 64] })
    tiles.most[place] = F32.infinity()
    tiles.mixed |= 1 << place
  }

  edit tile = @tiles[tiles.numbers[place]]
  (x, y) = (batch.edges.origin.x_of(column), batch.edges.origin.y_of(@y))
  keenness = row_by(k => F32(1.0 / (clearance - 1.0)) / most[k])
  var nearest = tile.nearness, surfaces = tile.surfaces, doubtful = showing & ~trusted
  each_bit(showing & trusted, face => {
    invariant every number in surfaces { is_surface(number, @drawn.size) }

    nearness = Slope { start: starts[face], per_x: per_x[face], per_y: per_y[face] }.lanes()
    (insides, scale) = (batch.edges.insides(face, x, y), keenness[face])

    // A lead of over 1 is a sure win, and one under -1 is a sure loss.
    var leads = [F32(0); 64]
    for k in 0..64 {
      lead = lesser(insides[k], (nearness[k] - nearest[k]) * scale)
      nearest[k] = if lead > 1.0 { nearness[k] } else { nearest[k] }
      surfaces[k] = if lead > 1.0 { first_surface | u32(face) } else { surfaces[k] }
      leads[k] = lead.abs()
    }

    closest = least_by_lane(leads)
    if masks.bitmask_x16(k => closest[k] <= 1.0) != 0 { doubtful |= 1 << face }
  })

  (tile.nearness, tile.surfaces) = (nearest, surfaces)
  tiles.least[place] = lanes.least(least_by_lane(nearest))
  doubtful
}

inline fn least_by_lane(values: Lanes) -> Row {
  row_by(k => lesser(lesser(values[k], values[16 + k]), lesser(values[32 + k], values[48 + k])))
}

// Draws a face in a mixed tile, with exact geometry wherever F32s can't decide.
simd fn DepthBand.draw_with_care(edit self, column: Int, surface: u32, view: View, bodies: [Body]) {
  proved require @is_of(bodies) and 1 <= surface / 16 <= @drawn.size
  proved require 0 <= column < run_size * @runs.size
    and has_bit(@runs[column / run_size].mixed, column % run_size)
  claim identical(@runs, old @runs)

  Drawn { body, batch, .. } = @source_of(surface)
  (lane, origin, x, y) = (Int(surface % 16), batch.edges.origin, column * tile_size, Int(@y))
  slot = @runs[column / run_size].numbers[column % run_size]
  var tile = @tiles[slot]
  insides = batch.edges.insides(lane, origin.x_of(column), origin.y_of(@y))
  maybe = lanes.mask_of(k => (insides[k] >= -1.0) & (tile.surfaces[k] != surface))
  if maybe == 0 { return }

  (a, b, c) = bodies[body].exact_corners(batch.seen.triangles[lane])
  face = Face.triangle(view, a, b, c) else panic("a triangle with no area isn't drawn")
  (covered, doubtful) = coverage(face, insides, maybe, x, y, view)
  nearness = mended_nearness(batch.depths, lane, face, doubtful, x, y, view)
  close = covered & lanes.mask_of(k => nearness[k] * F32(clearance) > tile.nearness[k])
  clear = close & lanes.mask_of(k => nearness[k] > tile.nearness[k] * F32(clearance))
  won = clear | @ties_won(surface, tile, close & ~clear, x, view, bodies)
  for k in 0..64 {
    tile.nearness[k] = if has_lane(won, k) { nearness[k] } else { tile.nearness[k] }
    tile.surfaces[k] = if has_lane(won, k) { surface } else { tile.surfaces[k] }
  }

  @tiles[slot] = tile
}

// Returns the pixels that a face covers, `among` those of the tile whose first is at `x` and `y`.
// It also returns those of them where its nearness is in doubt.
inline fn coverage(
  face: Face,
  insides: Lanes,
  among: u64,
  x: Int,
  y: Int,
  view: View,
) -> (u64, u64) {
  proved require 0 <= x <= 65_535 and 0 <= y <= 65_535

  inside = among & lanes.mask_of(k => insides[k] > 1.0)
  at_edges = keep_lanes(among & ~inside, k => face.covers(view, x + k % 8, y + k / 8))

  // A face that touches the eye is only in doubt at its edges.
  (inside | at_edges, if face.is_at_eye() { at_edges } else { inside | at_edges })
}

// Returns a face's nearness in that tile. If it's nearly edge-on, its smaller values have lost too
// many bits, so those that are `doubtful` are worked out again exactly.
inline fn mended_nearness(
  depths: Depths,
  lane: Lane16,
  face: Face,
  doubtful: u64,
  x: Int,
  y: Int,
  view: View,
) -> Lanes {
  proved require 0 <= x <= 65_535 and 0 <= y <= 65_535

  (start, per_x, per_y) = (depths.at(lane, F64(x), F64(y)), depths.per_x[lane], depths.per_y[lane])
  var nearness = Slope { start: F32(start), per_x: F32(per_x), per_y: F32(per_y) }.lanes()
  spread = F64(tile_size) * (per_x.abs() + per_y.abs())
  least = face.least_trusted(start.abs() + spread)
  if start - spread < least {
    each_lane(doubtful, k => {
      if F64(nearness[k]) < least {
        nearness[k] = F32(face.nearness_at(view, x + k % 8, y + k / 8))
      }
    })
  }

  nearness
}

// Returns the `ties` that a surface wins against what's in the tile whose first column is `x`.
inline fn DepthBand.ties_won(
  edit self,
  surface: u32,
  tile: MixedTile,
  ties: u64,
  x: Int,
  view: View,
  bodies: [Body],
) -> u64 {
  proved require @is_of(bodies) and 1 <= surface / 16 <= @drawn.size and tile.is_among(@drawn.size)
  proved require 0 <= x <= 65_535

  var won: u64 = 0, left = ties
  while left != 0 {
    k = masks.first_set_bit(left)
    rival = tile.surfaces[k]
    if rival == 0 { panic("the background ties with nothing") }
    (settled, is_won) = match @compare(surface, rival, x + k % 8, Int(@y) + k / 8, view, bodies) {
      :nearer => (u64(1) << k, true)
      :farther => (u64(1) << k, false)

      // Of two triangles in one plane, the later one shows, at all of their pixels.
      :same_plane => (
        left & lanes.mask_of(n => tile.surfaces[n] == rival),
        @triangle_of(surface) > @triangle_of(rival),
      )
    }

    if is_won { won |= settled }
    left &= ~settled
  }

  won
}

// Says which of two surfaces that cover a pixel is nearer there.
fn DepthBand.compare(
  edit self,
  one: u32,
  other: u32,
  x: Int,
  y: Int,
  view: View,
  bodies: [Body],
) -> Order {
  proved require @is_of(bodies) and 1 <= one / 16 <= @drawn.size and 1 <= other / 16 <= @drawn.size

  if @in_one_plane == (one, other) { return :same_plane }
  (mine, theirs) =
    (plane_of(view, bodies, @triangle_of(one)), plane_of(view, bodies, @triangle_of(other)))
  order = mine.compare(theirs, view.exact_ray(x, y))
  if order is :same_plane { @in_one_plane = (one, other) }
  order
}

// Returns the numbers of a surface's body and triangle.
fn DepthBand.triangle_of(self, surface: u32) -> (Int, Int) {
  proved require 1 <= surface / 16 <= @drawn.size

  source = @source_of(surface)
  (source.body, source.batch.seen.triangles[surface % 16])
}

fn plane_of(view: View, bodies: [Body], triangle: (Int, Int)) -> Plane {
  proved require 0 <= triangle.0 < bodies.size
    and 0 <= triangle.1 < bodies[triangle.0].object.mesh.welded().size

  (a, b, c) = bodies[triangle.0].exact_corners(triangle.1)
  Plane.new(view.eye, a, b, c)
}
