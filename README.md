# shadows

Casts sharp shadows from moving meshes, with no graphics card. Give it triangle meshes, point lights
and a camera, and it returns the finished frame.

It draws the depths first. For each light it then stretches the silhouette edges away into shadow
volumes, counts their front and back faces in a byte for each pixel, and adds light where the count
is zero. Where a count is the same all over a tile of 8 by 8 pixels, it's only made once.

## Using it

Add it to your project with `stet add PATH/TO/THIS/FOLDER game/shadows`. A game's first build
against it takes a couple of minutes. This program writes a picture of a crate and its shadow:

```stet
import game/shadows { Camera, Light, Object, Scene, rgb }
import vectors { vec3 }

fn main() {
  cube = shadows.cube()  // Make each mesh once, and place it again in every frame.
  floor = Object { mesh: cube, at: vec3(0.0, -0.5, 0.0), scale: vec3(20.0, 1.0, 20.0) }
  crate = Object { mesh: cube, at: vec3(0.0, 0.5, 0.0), color: rgb(0.8, 0.5, 0.2) }
  lantern = Light { at: vec3(-2.0, 2.0, 1.5), reach: 9.0, color: rgb(1.5, 1.1, 0.6) }
  scene = Scene { objects: [floor, crate], lights: [lantern], ambient: rgb(0.02, 0.02, 0.04) }
  camera = Camera { eye: vec3(1.0, 3.0, 4.0), target: crate.at, width: 640, height: 360 }

  frame = shadows.render(scene, camera)
  for n in frame.open_objects { Log.line("object {n} has open edges, so it casts no shadow") }
  Stdout.write(frame.ppm())
}
```

| Name | What it is |
|-|-|
| `Mesh.new(points, triangles)` | A mesh of your own. `is_closed()` says whether it casts a shadow, and `open_edges()` says where it leaks. A mesh that bends has to be made again for each pose, and `triangles()` gives your triangles back with your own point numbers. A triangle with two corners at one position is dropped and doesn't come back, so keep your own lists if a pose may fold one up. |
| `Mesh.with_coordinates(points, triangles, coordinates)` | The same, with three `vec2(u, v)` for each triangle, so that it can be textured. `coordinates()` returns those of `triangles()`, to make the next pose with. |
| `Texture.new(width, height, texels)` | A picture of 1 to 4,096 texels each way, given as a frame's `pixels` are. It fails with a `TextureProblem` that names what's wrong. |
| `cube()`, `lathe(outline, sides)` | Ready-made meshes, with coordinates. A lathe makes balls, pillars, urns and rings. It's closed if its outline starts and ends on the axis, or ends where it started, to within a millionth of its greatest radius. |
| `Object` | A mesh with `at`, `turn` (a `Quat` from extra/space, of any length but 0), `scale`, `color`, `glow` and `casts_shadow`, and if you like a `texture`, a `glow_texture`, and their `repeat` and `shift`. |
| `Light` | A point `at` which light of some `color` starts, fading to nothing at its `reach`, which may be infinite. With `is_gloom: true`, it takes that light away instead. |
| `Scene` | `objects`, `lights`, and the `ambient` and `background` colors. |
| `Camera` | `eye`, `target`, `width` and `height`, and if you like `up` (+y) and an upright `field_of_view` (60 degrees). There's no near or far plane. |
| `render(scene, camera)` | Returns a `Frame`, or fails with a `SceneProblem` that names what's wrong. Pass `:whole_frame` as well to turn off the lights' rectangles. |
| `Frame` | `pixels` as 0xRRGGBB, row by row, `pixel(x, y)`, `ppm()`, and `open_objects`, which lists the objects with open meshes. |
| `light_rectangle(light, camera)` | The part of the frame that a light can change. |

Faces are matte and flat-shaded. Colors are amounts of light, with 1 for white, and pixels have a
gamma of 2. A lamp may be put right on a floor, a wall or a ceiling, at any slope. It lights the open
space beside it, adds nothing to the faces that it lies on, and doesn't shine through the wall.
NOTES.md has the finer rules.

## Textures

An object's `texture` multiplies its color, and its `glow_texture` multiplies its glow. Make each
texture once, and any number of objects can share it with no copying. This gives the floor bricks, and
the crate a glowing rune:

```stet
import game/shadows { Camera, Light, Object, Scene, Texture, rgb }
import vectors { vec2, vec3 }

fn main() {
  // Two courses of bricks, with dark mortar between them.
  bricks = Texture.new(32, 32, List.filled_by(32 * 32, n => {
    (x, y) = (n % 32, n / 32)
    if y % 16 < 2 or (x + y / 16 * 16) % 32 < 2 { 0x50_5050 } else { 0xd0_7858 }
  }))

  rune =
    Texture.new(5, 5, List.filled_by(25, n => if n is 7 | 11 | 13 | 17 { 0xff_ffff } else { 0 }))

  cube = shadows.cube()
  floor = Object {
    mesh: cube,
    at: vec3(0.0, -0.5, 0.0),
    scale: vec3(20.0, 1.0, 20.0),
    texture: bricks,
    repeat: vec2(30.0, 30.0),
  }

  crate = Object {
    mesh: cube,
    at: vec3(0.0, 0.5, 0.0),
    color: rgb(0.8, 0.5, 0.2),
    glow: rgb(0.1, 0.6, 1.0),
    glow_texture: rune,
  }

  lantern = Light { at: vec3(-2.0, 2.0, 1.5), reach: 9.0, color: rgb(1.5, 1.1, 0.6) }
  scene = Scene { objects: [floor, crate], lights: [lantern], ambient: rgb(0.02, 0.02, 0.04) }
  camera = Camera { eye: vec3(1.0, 3.0, 4.0), target: crate.at, width: 640, height: 360 }
  Stdout.write(shadows.render(scene, camera).ppm())
}
```

(0, 0) is a texture's top left corner and (1, 1) its bottom right, and it repeats forever. Each face of
the cube shows all of it, and it wraps once around a lathe. A mesh's coordinates are multiplied by the
object's `repeat`, and then its `shift` is added, so changing that in each frame makes water flow.

From near, a pixel shows one texel, with no blending. From far, it shows the average of a block of
them, so floors don't sparkle. A seam in the coordinates never opens a mesh, so a figure keeps its
shadow. A glow is black unless you set it, so a `glow_texture` needs a `glow` too.

## Glooms

A light that's marked as a gloom spreads darkness, as in
`Light { at: orb, reach: 6.0, color: rgb(0.9, 0.9, 0.9), is_gloom: true }`. It goes in the scene's
`lights` among the others, and takes away just what it would have added. So it fades in the same way,
and a closed mesh gives shelter from it, which means that the orb's own mesh needs
`casts_shadow: false`. It takes from the ambient light too, but never past zero, and red, green and blue
each go by themselves, so a red gloom leaves a white floor blue-green. Glows and the background aren't
dimmed, so runes still shine in it.

## Limits

- **A light that's inside a closed mesh is shut in,** unless it lies on a face, which means less than
  two steps of the grid from it, or about 0.000002. So give a flame or a lantern's glass
  `casts_shadow: false`.
- **An open mesh casts no shadow.** It's still drawn, is lit and receives shadows, so a floor can be two
  triangles.
- **Keep the camera within a few hundred units of what it shows.** A spot is tested for shadow 1/65,536
  of the way back to the eye. So a curb 0.2 high loses three quarters of its shadow from 10,000 units
  above, and all of it from 30,000.
- **Lift a rug off a ramp.** Faces that are flush and tilted may show through each other, and two that
  fill a 1080p frame take about 100 ms. Lift one by 1/5,000 of the camera's distance, which is 0.001
  from 5 units away, and 0.06 from 300.
- **Three exact alignments are known to be slow,** at 1080p:
  - With the eye on two faces that cross, such as a floor and the foot of a wall, a frame takes 40 to
    110 ms, against 0.5 ms a little way off.
  - With the eye on the middle of a floor of 600 wedges, and looking straight down, it takes 43 ms,
    against 11.
  - A lamp that lies on a mesh of 1,600 blocks takes 13 ms, against 3. That's 34 ms if the eye is level
    with it, and a row of pixels is exactly on the horizon, as it is in a level frame of odd height.
- **Let tilted walls overlap.** If they only abut, snapping may open a gap, and that lets a thread of
  light through.
- **Use only meshes that you trust.** Points that are crafted to share a hash make `Mesh.new` take
  quadratic time, which is 6 s for 80,000.
- **A frame has at most 268,435,456 pixels,** which take 1 GB, and at most 65,535 each way.
- **Make textures ahead of time.** One of 4,096 by 4,096 takes about 0.6 s, and keeps 90 MB.
- **Coordinates, repeats and shifts are from -65,536 to 65,536.**

## The demo

A caged lantern is carried around a tomb. With a number, it writes that many frames, one after
another, and 240 make a lap.

    stet build demo/main.stet -o tmp/demo
    tmp/demo > tmp/crypt.ppm

## Speed

These are the times for a frame on a shared 4-core Xeon with AVX-512, whose speed varies by a third
from hour to hour, and by more from day to day. With only AVX2, the walk takes about 30% longer.

| Scene | Triangles | Lights | Frame | 4 cores | 1 core |
|-|-:|-:|-|-:|-:|
| A walk through a hall | 80,004 | 13 | 1920 × 1080 | 3.5 ms | 11 ms |
| The same, with every object textured | 80,004 | 13 | 1920 × 1080 | 7.5 ms | 24 ms |
| The demo | 6,396 | 3 | 640 × 360 | 1 ms | 2 ms |
| The demo | 6,396 | 3 | 1280 × 720 | 1.5 ms | 5 ms |
| The demo | 6,396 | 3 | 1920 × 1080 | 2.5 ms | 8 ms |
| A field of 2,500 blocks | 30,012 | 16 | 1280 × 720 | 3.5 ms | 9 ms |
| The demo, cut into slivers | 108,540 | 3 | 1280 × 720 | 6 ms | 19 ms |

The walk is bench/walk.stet, and the rest are bench/main.stet. The walk's time includes making 12
bending meshes of 3,000 triangles again for each frame. Its memory peaks at about 27 MB, of which the
frame is 8. With the argument `textured`, it takes about 2.1 times as long, and peaks at about 39 MB.
With `gloom`, one gloom covers most of the view, and it takes about 1.6 times as long. Only the part of
a frame that a gloom falls on is slower to shade.

Short reaches and many small meshes are the quickest, since each mesh is only counted where its
shadow may fall. It also helps if a mesh is closed, winds one way, and lists neighboring triangles
together. A lamp on a face that isn't square to the axes has the meshes placed twice, which adds about
1 ms to the walk.

## What's proved

Three things that matter most are only tested: that shadows fall in the right places, that a light's
rectangle never changes a pixel, and that `render` accepts every good scene. These parts are proved:

- **The order of the lights.** If a scene is drawn with its lights and glooms in two orders, every pixel
  is the same.
- **Meshes.** `Mesh.new` always ends and never panics. It refuses a mesh only if it's too large, a point
  isn't finite or a corner names no point. It treats points at the same position as one, and drops only
  the triangles that have two corners at one position. It gives back the rest with the point numbers
  that they were given. The open edges are just those that an odd number of triangles have. In a closed
  mesh, each side of each triangle is paired with exactly one other along the same edge.
- **Poses.** If no triangle is dropped, a mesh gives back just the triangles and coordinates that it was
  made from. So a pose that's made from those is the one that your own lists would make.
- **Open meshes.** A frame lists just the objects whose meshes are open. None of those gets a shadow
  volume, or shuts a light in.
- **Coordinates.** `Mesh.with_coordinates` always ends, never panics, and gives the same points,
  triangles and open edges as `Mesh.new`. Each triangle that's kept has its own coordinates. It refuses
  just what `Mesh.new` does, and coordinates that are out of range or for the wrong number of triangles.
  Those two reasons are true, and the triangle that's named is the first bad one.
- **Textures.** `Texture.new` refuses just the bad textures, for a true reason, names the first bad
  texel, and keeps the texels as given. A white texture is exactly white from any distance. The rows and
  columns that are picked for a block are just those that look it up, and are fewer than its side only if
  the whole texture's are. A block's level is the rounded root of its average amount, with a half going
  up, but only that rounding is proved. Adding up its texels, choosing the block that a pixel shows, and
  that white textures leave a whole frame unchanged, are only tested.
- **Refusals.** No frame of more than 268,435,456 pixels is drawn or given memory, and no smaller one is
  refused for that. No scene is drawn that has a turn that's all zeros or isn't finite. Nor is one with
  a texture on a mesh with no coordinates, or with a bad repeat or shift, and those three reasons are
  true of the object that they name. That the other reasons are true is only tested, and so is refusing
  a bad color, reach, position or camera.
- **Glooms.** It's only tested that a gloom never brightens a pixel of the frame. What's proved is the
  sum for one spot: it's the lights' shares less the glooms', held to within 16,384 of zero. One more
  gloom never raises it, and with no glooms it's the ordinary sum. The light that's left is never below
  zero. A lower sum never sends more light to the eye, and never dims a glow. The steps around that sum
  are only tested: that a light marked `is_gloom` counts as a gloom at every pixel that it reaches, how
  large each share is, that other lights' shadows don't move, and turning light into a pixel.
- **Counts.** A count never wraps, however many shadows overlap. Each face of a shadow volume that's
  found to be in front of a pixel is counted once, and the counting finds just the pixels where the total
  is zero. Making those faces, finding which are in front, sharing one count over a tile, and darkening
  the pixels are only tested.
- **Sides.** The exact test of which side of a plane a point is on never overflows, gives the true
  answer, and settles ties as NOTES.md says. Two triangles that share an edge always agree on which side
  of it a ray passes. Quicker tests in floats settle most cases first, and those are only tested.
- **Skipped work.** A light's rectangle has each pixel whose row and column were both found to pass
  through its reach. Where a pixel is shaded with no shortcut, a light that was found to be hidden or out
  of reach adds nothing. Provided that no number is huge or NaN, a mesh's bounding box holds all of its
  points, and a tile that shows several faces has bounds that hold all of their depths. That what's
  skipped can't change a pixel is only tested.
- **Indexes and sums.** No index in the package's own code is out of range, and no sum overflows, other
  than at the checks below. That leaves out the libraries that it calls. `stet release shadows.stet`
  proves this, and the `stet prove` that CI runs doesn't.

## What's checked at run time

A failed check is a panic. No scene is known to fail one.

- `Frame.pixel` has to be given a pixel of the frame.
- There are 14 calls of `panic` in src/, and each names what it assumes. Most are facts about float
  geometry, such as that a triangle with no area isn't drawn. One is that at most 4,294,967,296 lights
  fall on a tile under a gloom, since more would take over a terabyte.

Running out of memory isn't covered. Nor is it proved that drawing always ends.

## What's only tested

- Frames match a plain ray tracer, on random scenes and on blocks that line up exactly with the eye
  and the light. That includes a camera inside a shadow or a mesh. The ray tracer works out for itself
  which meshes are closed, and one test gives it the raw corners of untidy ones.
- A lamp on any face, edge or corner matches the ray tracer too, which lets its shadows be cast from
  1/10,000 of a unit away. In a room that's turned any way, it lights all of the room and nothing
  outside.
- Textured frames match the ray tracer too, including a floor that passes behind the eye and runs to
  the horizon. White textures change no pixel, and the cube and the lathe have the right coordinates.
- Each pixel's ray is within 1/100 of a pixel of its center, with any lens and frame.
- Glooms match the ray tracer too, in the open or on a face. Adding one brightens no part of any pixel,
  and adding one along with the same ordinary light changes none.
- Frames match tests/plain.stet to the last bit, with textures and glooms or without. That's the same
  method with none of the shortcuts.
- So do frames where the eye, the lights and the meshes line up exactly. Floats settle nearly all of
  their pixels, and five at 1080p each take under five times as long as a frame that's just out of line.
- A face gets the share of a light that NOTES.md gives, even if the light is on it or nearly so.
- Whole frames are the same with and without the lights' rectangles.
- What's left out can't change a pixel: a mesh that's out of view, a back face, a volume, a wall, a
  tile, or what's outside a light's rectangle. Most of these are tried on spots that only just count.
- The error bounds on edges, depths, walls and gradients were worked out by hand. They're compared
  with exact geometry or full shading, on inputs that strain them. A few margins can still be taken
  out with no test failing, since no input has been found that needs them: most of those for corners
  beside the eye and for a box's rectangle in src/view.stet, the smallest in `Fences.new`, and the
  smaller terms in src/gradient.stet.
- A scene with bad numbers is refused for a reason that's true of it, and one with odd numbers is drawn.
  The lengths of a turn, of `up` and of the way to the target make no difference.
- `lathe` names the first bad point of its outline. Ends that only just miss the axis or each other make
  the same mesh as exact ones, and no other point moves.
