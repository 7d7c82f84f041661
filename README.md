# shadows

This Stet package draws 3D scenes with sharp shadows, for a game that can't count on a graphics card.
You give it triangle meshes, point lights and a camera, and it gives you back the pixels of a frame.
Anything may move from one frame to the next, and the shadows stay right when the camera is inside one.

It first finds the nearest surface at each pixel. For each light, it then stretches the outline of each
mesh away into a shadow, and counts how often the pixel's line of sight enters and leaves those. The
light is added wherever the count is zero.

## Your first picture

In an empty folder, make a program and add this package to it. Replace `PATH/TO/SHADOWS` with the folder
that this file is in.

```sh
stet new . tool empty
stet add PATH/TO/SHADOWS game/shadows
```

Replace src/main.stet with this program, which draws a crate and its shadow:

```stet
import game/shadows { Camera, Light, Object, Scene, rgb }
import vectors { vec3 }

fn main() {
  cube = shadows.cube()  // Make each mesh once, and place it again in every frame.
  floor = Object { mesh: cube, at: vec3(0.0, -0.5, 0.0), scale: vec3(20.0, 1.0, 20.0) }
  crate = Object { mesh: cube, at: vec3(0.0, 0.5, 0.0), color: rgb(0.8, 0.5, 0.2) }
  lantern = Light { at: vec3(-2.0, 2.0, 1.5), reach: 9.0, color: rgb(1.5, 1.1, 0.6) }
  scene = Scene { objects: [floor, crate], lights: [lantern], ambient: rgb(0.02, 0.02, 0.04) }
  camera = Camera { eye: vec3(1.0, 3.0, 4.0), target: crate.at, width: 640, height: 360 }

  frame = shadows.render(scene, camera)
  for n in frame.open_objects { Log.line("object {n} has open edges, so it casts no shadow") }
  Stdout.write(frame.ppm())
}
```

Then build it and run it. The first build may take a couple of minutes.

```sh
stet build
tmp/main > crate.ppm
```

crate.ppm is a picture in the PPM format, which GIMP and many other viewers can open. A game calls
`render` once for each frame, and copies `frame.pixels` to its window.

## What's in the package

| Name | What it does |
|-|-|
| `Mesh.new(points, triangles)` | It makes a mesh of your own. Only a closed mesh casts a shadow: `is_closed()` says whether it is, and `open_edges()` says where it leaks. |
| `Mesh.with_coordinates(points, triangles, coordinates)` | It makes a mesh that can be textured, with three `vec2(u, v)` for each triangle. |
| `cube()`, `lathe(outline, sides)` | These make meshes for you, with coordinates. A lathe makes balls, pillars, urns and rings. It's closed if its outline starts and ends on the axis, or ends where it started, to within a millionth of its greatest radius. |
| `Texture.new(width, height, texels)` | It makes a picture of 1 to 4,096 texels each way, which are given as a frame's `pixels` are. It fails with a `TextureProblem` that names what's wrong. |
| `Object` | It places a mesh by `at`, `turn` (a `Quat` from extra/space, of any length but 0) and `scale`. It has a `color`, a `glow` and `casts_shadow`, and may have a `texture`, a `glow_texture`, and their `repeat` and `shift`. |
| `Light` | It shines light of some `color` from the point `at`, and fades to nothing at its `reach`, which may be infinite. With `is_gloom: true`, it takes that light away instead. |
| `Scene` | It holds the `objects`, the `lights`, and the `ambient` and `background` colors. |
| `Camera` | It looks from `eye` toward `target`, and gives the frame's `width` and `height`. You may also set `up` (+y) and an upright `field_of_view` (60 degrees). There's no near or far plane. |
| `render(scene, camera)` | It returns a `Frame`, or fails with a `SceneProblem` that names what's wrong. Pass `:whole_frame` as well to turn off the lights' rectangles, which only changes the speed. |
| `Frame` | It has `pixels` as 0xRRGGBB, row by row, and `pixel(x, y)` and `ppm()` to read them. Its `open_objects` lists the objects whose meshes are open. |
| `light_rectangle(light, camera)` | It returns a rectangle that has every pixel that a light can change. That may not be empty for a light that's just out of view past a corner. |

Faces are matte and flat-shaded. Colors are amounts of light, with 1 for white, and pixels have a
gamma of 2. A lamp may be put right on a floor, a wall or a ceiling, at any slope. It lights the open
space beside it, adds nothing to the faces that it lies on, and doesn't shine through a wall that has
some thickness.

A mesh that bends has to be made again for each pose. Its `triangles()` gives your triangles back with
your own point numbers, and `coordinates()` gives the coordinates that go with them. A triangle with two
corners at one position is dropped and doesn't come back, so keep your own lists if a pose may fold one
up.

NOTES.md has the finer rules.

## Textures

An object's `texture` multiplies its color, and its `glow_texture` multiplies its glow. Make each
texture once, and any number of objects can share it with no copying. This gives the floor bricks, and
the crate a glowing rune:

```stet
import game/shadows { Camera, Light, Object, Scene, Texture, rgb }
import vectors { vec2, vec3 }

fn main() {
  // Two courses of bricks, with dark mortar between them.
  bricks = Texture.new(32, 32, List.filled_by(32 * 32, n => {
    (x, y) = (n % 32, n / 32)
    if y % 16 < 2 or (x + y / 16 * 16) % 32 < 2 { 0x50_5050 } else { 0xd0_7858 }
  }))

  rune =
    Texture.new(5, 5, List.filled_by(25, n => if n is 7 | 11 | 13 | 17 { 0xff_ffff } else { 0 }))

  cube = shadows.cube()
  floor = Object {
    mesh: cube,
    at: vec3(0.0, -0.5, 0.0),
    scale: vec3(20.0, 1.0, 20.0),
    texture: bricks,
    repeat: vec2(30.0, 30.0),
  }

  crate = Object {
    mesh: cube,
    at: vec3(0.0, 0.5, 0.0),
    color: rgb(0.8, 0.5, 0.2),
    glow: rgb(0.1, 0.6, 1.0),
    glow_texture: rune,
  }

  lantern = Light { at: vec3(-2.0, 2.0, 1.5), reach: 9.0, color: rgb(1.5, 1.1, 0.6) }
  scene = Scene { objects: [floor, crate], lights: [lantern], ambient: rgb(0.02, 0.02, 0.04) }
  camera = Camera { eye: vec3(1.0, 3.0, 4.0), target: crate.at, width: 640, height: 360 }
  Stdout.write(shadows.render(scene, camera).ppm())
}
```

(0, 0) is a texture's top left corner and (1, 1) its bottom right, and it repeats forever. Each face of
the cube shows all of it, and it wraps once around a lathe. A mesh's coordinates are multiplied by the
object's `repeat`, and then its `shift` is added, so changing that in each frame makes water flow.

From near, a pixel shows one texel, with no blending. From far, it shows the average of a block of
them, so floors don't sparkle. A seam in the coordinates never opens a mesh, so a figure keeps its
shadow. A glow is black unless you set it, so a `glow_texture` needs a `glow` too.

## Glooms

A light that's marked as a gloom spreads darkness, as in
`Light { at: orb, reach: 6.0, color: rgb(0.9, 0.9, 0.9), is_gloom: true }`. It goes in the scene's
`lights` among the others, and takes away just what it would have added. So it fades in the same way,
and a closed mesh gives shelter from it, which means that the orb's own mesh needs
`casts_shadow: false`. It takes from the ambient light too, but never past zero, and red, green and blue
each go by themselves, so a red gloom leaves a white floor blue-green. Glows and the background aren't
dimmed, so runes still shine in it.

## Limits

- **A light that's inside a closed mesh is shut in,** unless it lies on one of that mesh's faces, which
  means within about 0.000002 units of it. So give a flame or a lantern's glass `casts_shadow: false`.
- **Set a wall lamp a little out from its wall,** such as by 0.001, if its position went through an F32.
  That rounding can put it inside the wall, even 50 units from the origin, and then it's shut in.
- **A lamp on a wall with no thickness lights both sides.** If a house is one cube, a lamp on its wall
  lights both the room and the yard.
- **A very bright lamp can stripe a tilted floor that it lies on,** if the floor has many triangles. With
  a color of 100, the stripes reach level 6 out of 255.
- **A cube that's squashed flat shows its texture mirrored from behind.** Give a sign a little thickness,
  such as 0.001.
- **An open mesh casts no shadow.** It's still drawn, is lit and receives shadows, so a floor can be two
  triangles.
- **Keep the camera within a few hundred units of what it shows.** A spot is tested for shadow 1/65,536
  of the way back to the eye. So a curb 0.2 high loses three quarters of its shadow from 10,000 units
  above, and all of it from 30,000.
- **Lift a rug off a ramp.** Faces that are flush and tilted may show through each other, and two that
  fill a 1080p frame take about 100 ms. Lift one by 1/5,000 of the camera's distance, which is 0.001
  from 5 units away, and 0.06 from 300.
- **Three exact alignments are known to be slow,** at 1080p:
  - With the eye on two faces that cross, such as a floor and the foot of a wall, a frame takes 40 to
    110 ms, against 0.5 ms a little way off.
  - With the eye on the middle of a floor of 600 wedges, and looking straight down, it takes 43 ms,
    against 11.
  - A lamp that lies on a mesh of 1,600 blocks takes 13 ms, against 3. That's 34 ms if the eye is level
    with it, and a row of pixels is exactly on the horizon, as it is in a level frame of odd height.
- **Let tilted walls overlap.** Positions are rounded to about a millionth of a unit. If walls only abut,
  that may open a gap, which lets a thread of light through.
- **Use only meshes that you trust.** Points that are crafted to share a hash make `Mesh.new` take
  quadratic time, which is 6 s for 80,000.
- **A frame has at most 268,435,456 pixels,** which take 1 GB, and is 1 to 65,535 pixels each way.
- **Memory grows with lights times objects,** and no scene is refused for that. 1,000 lights of infinite
  reach over 2,000 cubes took 3.2 GB.
- **Make textures ahead of time.** One of 4,096 by 4,096 takes about 0.6 s, and keeps 90 MB.
- **Coordinates, repeats and shifts are from -65,536 to 65,536.**

## The demo

A caged lantern is carried around a tomb. With a number, it writes that many frames, one after
another, and 240 make a lap.

    stet build demo/main.stet -o tmp/demo
    tmp/demo > tmp/crypt.ppm

## Speed

These are the times for a frame on a shared 4-core Xeon with AVX-512, whose speed varies by a third
from hour to hour, and by more from day to day. With only AVX2, the walk takes about 30% longer.

| Scene | Triangles | Lights | Frame | 4 cores | 1 core |
|-|-:|-:|-|-:|-:|
| A walk through a hall | 80,004 | 13 | 1920 × 1080 | 3.5 ms | 11 ms |
| The same, with every object textured | 80,004 | 13 | 1920 × 1080 | 7.5 ms | 24 ms |
| The demo | 6,396 | 3 | 640 × 360 | 1 ms | 2 ms |
| The demo | 6,396 | 3 | 1280 × 720 | 1.5 ms | 5 ms |
| The demo | 6,396 | 3 | 1920 × 1080 | 2.5 ms | 8 ms |
| A field of 2,500 blocks | 30,012 | 16 | 1280 × 720 | 3.5 ms | 9 ms |
| The demo, cut into slivers | 108,540 | 3 | 1280 × 720 | 6 ms | 19 ms |

The walk is bench/walk.stet, and the rest are bench/main.stet. The walk's time includes making 12
bending meshes of 3,000 triangles again for each frame. Its memory peaks at about 27 MB, of which the
frame is 8. With the argument `textured`, it takes about 2.1 times as long, and peaks at about 39 MB.
With `gloom`, one gloom covers most of the view, and it takes about 1.4 times as long. Only the part of
a frame that a gloom falls on is slower to shade.

Short reaches and many small meshes are the quickest, since each mesh is only counted where its
shadow may fall. It also helps if a mesh is closed, winds one way, and lists neighboring triangles
together. A lamp on a face that isn't square to the axes has the meshes placed twice, which adds about
1 ms to the walk.

## What's proved

The compiler has proved these for every input:

- **The order of the lights** and glooms makes no difference to any pixel.
- **Making a mesh** from your lists always ends, never crashes, and refuses only bad lists. It drops
  only the triangles with two corners at one position, and gives back the rest with your own point
  numbers and coordinates.
- **A mesh's open edges** are just those that an odd number of its triangles have. A frame lists just
  the objects whose meshes are open, and those are given no shadow.
- **Making a texture** refuses just the bad ones, for a true reason, and keeps your texels as given.
- **A scene is never drawn** with too many pixels, a bad turn, repeat or shift, or a texture on a mesh
  with no coordinates.
- **Counting shadows** never overflows, however many overlap.
- **The exact test** of which side of an edge a pixel is on is always right, so two triangles that share
  the edge agree. Most pixels are settled by a quicker test first, and that one is only tested.
- **A gloom** never raises the sum of the light on one spot, and the light that's left is never below
  zero. The steps before and after that sum are only tested.
- **No index or sum** in the package's own code goes out of range, apart from the checks below.
  `stet release shadows.stet` proves this one, and the `stet prove` that CI runs doesn't.

## What's only tested

What you see in a frame is tested, and isn't proved. That includes:

- **Shadows fall in the right places.** Random scenes match a separate ray tracer, with textures, glooms,
  lamps on faces, and the camera inside a shadow or a mesh.
- **No shortcut changes a pixel,** and that includes a light's rectangle. Frames match a slow, plain
  version of the package to the last bit. The shortcuts rely on margins for rounding that were worked
  out by hand, and a few of those could be removed with no test failing.
- **Every good scene is drawn.** A bad color, reach, position or camera is refused, and the reason that's
  given is true.
- **A gloom never brightens a pixel,** and white textures change none.
- **Each pixel looks the right way,** and shows the right amount of light and the right texels.
- **The cube and the lathe** have the right shapes and coordinates.
- **A frame seldom stalls** when things line up exactly. The known exceptions are under Limits.

## What could still go wrong

`Frame.pixel` panics if it's given a pixel that's outside the frame. The package also checks 14 of its
own assumptions as it runs, mostly about rounding, and panics if one is false. No scene is known to do
that. It isn't proved that drawing always ends, or that the libraries it calls never panic, and running
out of memory isn't covered.
