import random
import ./lanes { lane_x, lane_y }
import ./raster { Face, depth_tolerance }
import ./depth { Slope }
import ./trials { origin }

test "all that floats are sure of about a triangle is so" (seed: Int) {
  set_time_limit(120s)
  var rng = random.new(seed)
  lens = trials.any_view(edit rng)
  for n in 0..16 {
    (x, y) = trials.any_pixel(edit rng, lens)
    corners = if n < 12 {
      copy trials.any_triangle(edit rng, lens, x, y)[..]
    } else {
      trials.any_lined_up(edit rng).map(corner => trials.snapped(corner))
    }

    [a, b, c] = corners else panic("there are three")
    face = Face.triangle(lens, a, b, c) else continue
    pixels = trials.tile_around(lens, x, y)
    covered = pixels.filter(((_, at_x, at_y)) => face.covers(lens, at_x, at_y))

    points = [a, b, c].map(corner => corner.minus(origin).floats())
    sightings = sight(lens, points, [[0, 1, 2]], [0])
    bounds = sightings.first()?.bounds() else Rectangle.empty()
    expect covered.all(((_, at_x, at_y)) => bounds.has(at_x, at_y))
    if not pixels.any(((_, at_x, at_y)) => bounds.has(at_x, at_y)) { continue }

    Batch { edges, depths, showing, .. } = batches_of(lens, points, [[0, 1, 2]], sightings)[0].value
    expect has_bit(showing, 0) or covered.is_empty()
    (middle_x, middle_y) = (edges.origin.x_of(x / 8), edges.origin.y_of(u16(y / 8 * 8)))
    insides = edges.insides(0, middle_x, middle_y)
    for pixel in pixels {
      expect insides[pixel.0].abs() <= 1.0 or (insides[pixel.0] > 0.0) == covered.has(pixel)
    }

    tile = middle_x / 8.0
    reaches = edges.reaches(middle_y, [tile; 16], [tile; 16])
    expect covered.is_empty() or reaches.first[0] <= tile <= reaches.last[0]
    expect covered == pixels or not (reaches.first_whole[0] <= tile <= reaches.last_whole[0])

    start = depths.at(0, F64(x / 8 * 8), F64(y / 8 * 8))
    slope = Slope { start: F32(start), per_x: F32(depths.per_x[0]), per_y: F32(depths.per_y[0]) }
    least = face.least_trusted(start.abs() + 8.0 * (depths.per_x[0].abs() + depths.per_y[0].abs()))
    for (k, at_x, at_y) in covered {
      (stepped, exactly) = (F64(slope.at(lane_x[k], lane_y[k])), face.nearness_at(lens, at_x, at_y))
      expect exactly <= F64(depths.most[0]) * (1.0 + depth_tolerance)
      if face.is_at_eye() {
        expect F32(exactly) <= F32(stepped) and (insides[k] <= 1.0 or F32(exactly) == F32(stepped))
      } else {
        expect slope.start <= depths.least_trusted[0] or stepped >= least
      }

      expect stepped < least or (stepped / exactly - 1.0).abs() <= depth_tolerance
    }
  }
}

// Exact geometry is slow, so floats have to settle all but a thin line of pixels.
test "floats settle nearly all of a triangle's pixels, however it lines up with the eye" (
  seed: Int,
) {
  set_time_limit(120s)
  var rng = random.new(seed)
  lens = trials.skewed_view(edit rng)
  for _ in 0..12 {
    points = trials.any_lined_up(edit rng)
    sightings = sight(lens, points, [[0, 1, 2]], [0])
    [made] = batches_of(lens, points, [[0, 1, 2]], sightings) else continue
    Batch { edges, depths, showing, .. } = made.value
    if not has_bit(showing, 0) { continue }
    var doubtful = 0
    for (x, y) in trials.tiles_of(lens) {
      insides = edges.insides(0, edges.origin.x_of(x / 8), edges.origin.y_of(u16(y)))
      is_trusted = F32(depths.at(0, F64(x), F64(y))) > depths.least_trusted[0]
      is_whole = insides.all(inside => inside > 1.0)
      doubtful += if is_whole and not is_trusted {
        8
      } else {
        insides.count(inside => inside.abs() <= 1.0)
      }
    }

    expect doubtful <= 128
  }
}
