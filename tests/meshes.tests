// Meshes as an exporter might give them. The ray tracer gets the same corners that `Mesh.new` does,
// so it doesn't share a slip in welding them, or in finding whether they're closed.

import random
import random { Rng }
import shadows { Camera, Light, Mesh, Object, Scene, render, rgb }
import vectors { Vec3, vec3 }
import ./ray_tracer { Model, wrong_pixels_for }
import ./scenes

// Some tetrahedra that may share corners, edges or faces. A triangle may be missing, extra or
// folded up.
fn any_model(edit rng: Rng) -> Model {
  spots = List.filled_by(7, _ => scenes.any_spot(edit rng, 1.5))
  var model = Model()
  for _ in 0..rng.between(1, 7) {
    [a, b, c, d] = List.filled_by(4, _ => spots[rng.below(7)]) else panic("there are four")
    model.extend([[a, b, c], [a, b, d], [a, c, d], [b, c, d]])
  }

  rng.shuffle(edit model)
  match rng.below(6) {
    0 => _ = model.pop()
    1 => model.push([spots[0], spots[1], spots[2]])
    else => {}
  }

  model
}

// Corners at one position may share a point, or have points of their own.
fn mesh_of(model: Model, edit rng: Rng) -> Mesh {
  var points = List<Vec3<F64>>(), triangles = List<[Int; 3]>()
  splits = [0.0, 0.3, 1.0][rng.below(3)]
  for corners in model {
    var numbers = [0; 3]
    for n, corner in corners {
      if not points.has(corner) or rng.chance(splits) { points.push(corner) }
      numbers[n] = points.find_last_where(point => point == corner) else panic("it was added")
    }

    triangles.push(numbers)
  }

  Mesh.new(points, triangles)
}

test "an untidy mesh casts a shadow if it's closed, and is reported if it isn't" (seed: Int) {
  set_time_limit(120s)
  var rng = random.new(seed)
  models = [
    [[vec3(-30.0, 0.0, 9.0), vec3(30.0, 0.0, 9.0), vec3(0.0, 0.0, -30.0)]],
    any_model(edit rng),
  ]
  objects = models.map(model => Object { mesh: mesh_of(model, edit rng) })
  scene = Scene { objects, lights: [Light { at: vec3(0.3, 3.0, -2.5), reach: 20.0 }] }
  camera = Camera { eye: vec3(1.0, 5.0, 3.0), target: vec3(0.0, 0.0, 1.0), width: 21, height: 15 }
  frame = render(scene, camera)
  expect frame.open_objects == if ray_tracer.is_closed(models[1]) { [0] } else { [0, 1] }
  expect wrong_pixels_for(models, frame, scene, camera) == []
}

test "a lid that touched its chest lifts off it in the next pose" {
  up = vec3(0.0, 1.0, 0.0)
  (points, triangles) = scenes.cubes_at([vec3(0.0, 0.0, 0.0), up])
  pairs = shadows.cube().coordinates() else panic("the cube has them")
  shut = Mesh.with_coordinates(points, triangles, pairs + pairs)
  expect shut.is_closed() and shut.triangles() == triangles

  lifted = Mesh.with_coordinates(
    shut.points()[..8] + shut.points()[8..].map(point => point + up),
    shut.triangles(),
    shut.coordinates() else panic("it was made with them"),
  )

  scene = Scene { objects: [Object { mesh: lifted }], ambient: rgb(1.0, 1.0, 1.0) }
  camera = Camera { eye: vec3(0.0, 1.0, 5.0), target: up, width: 101, height: 101 }
  expect render(scene, camera).pixel(50, 50) == 0
}

test "a triangle that one pose folds up is missing from the next" {
  cube = shadows.cube()
  var points = copy cube.points()
  points[1] = points[0]
  folded = Mesh.new(points, cube.triangles())
  expect folded.is_closed() and folded.triangles().size == 10

  next = Mesh.new(cube.points(), folded.triangles())
  expect next.open_edges().map(edge => (edge.low, edge.high)).sorted()
    == [(0, 3), (0, 5), (1, 3), (1, 5)]
}
