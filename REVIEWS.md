# Reviews

## 2027-01-09, after glooms (bfaf6e8)

I found one slight bug, which a game is unlikely to meet. There was no panic, and no wrong shadow.

### What I tried

Everything went through a caller that added the package as README.md says.

- **9,100 random scenes against a ray tracer of my own,** on some 15,000 pixels of each. They had
  terrain, voxels, cups, rings, nested and mirrored shells, textures, glooms, lamps on faces and eyes on
  corners, in frames of up to 1920 by 1080, or 65,535 one way. 21 differed, each at a near tie, where my
  tracer's own answer changed with how it broke ties.
- **One change at a time,** to those and to 23,500 scenes with extreme colors, lenses or sizes. In
  those that weren't refused, `:whole_frame` and a black gloom changed no pixel, one more gloom
  brightened none, and a light changed none outside its rectangle.
- **45,000 shut rooms,** turned any way, with a lamp on a wall, an edge or a corner. No light got out,
  and nothing inside was left dark.
- **Large inputs:** a frame of 16,384 by 16,384 (0.6 s), a mesh of 2 million triangles, 44,000 objects,
  a mesh with 65,535 sides, and a texture of 4,095 by 2,049. No frame took over 10 s.
- Refusals, odd lathes, README.md's examples, and the demo on one core and on four.

### Bugs

**1. With a very narrow lens and a huge frame, a pixel shows the wrong texel.**

- **Input:** `cube()` at (0, 0, -100.5), with an ambient light of 1. Its texture is 1 by 4,096, with
  the even rows black and the odd rows white. The camera is at the origin and looks at the cube, with a
  field of view of 0.1 and a frame that's 1 wide and 65,000 high.
- **Right answer:** pixel (0, 768) is 0xFFFFFF. Its center shows row
  2,048 + (768.5 - 32,500) / 65,000 × 200 × tan 0.05° × 4,096 = 1,699.0086, which is odd. That's 0.79 of
  a pixel from the border, and NOTES.md only allows either answer within 1/100.
- **What it did:** 0x000000, and 290 pixels are wrong in all. At 16,384 high, 16 are, by up to 0.05 of
  a pixel. At 2,160, 4,320 and 8,192, none is.

### For the owner to decide

Each of these follows the written rules, but could hurt a game. The first three come with no warning.

1. **A wall lamp can go out from F32 rounding, only 100 units from the origin.** With a wall's face at
   x = 100.1, a lamp at `F64(F32(100.1))` is two steps inside it, and lights nothing. At 10.1 it works.
   Level files often hold F32s. Should "lies on a face" be looser, or a light that's shut in be reported?
2. **A lamp on a wall with no thickness lights both sides.** If a house is one cube of side 4, a lamp
   on its wall lights the ground outside, and the whole room too. README.md says that a lamp "doesn't
   shine through the wall", which needs a wall with two faces.
3. **A very bright lamp that lies on a tilted floor of many triangles puts stripes on it.** The floor
   was flat, closed, 20 by 20, and cut into 100 by 100 squares. With no other light, they reach level 6
   for a color of 100, and 60 for 10,000. There are none for a color of 1, or if the floor is a plain cube.
4. **The obvious ball casts no shadow.** A `lathe` of (sin a, -cos a), for a from 0 to π, ends at a
   radius of 1e-16, so it's open. It's listed in `open_objects`, but README.md offers the lathe for balls,
   and doesn't say that the ends need a radius of exactly 0.
5. **Memory grows with lights times objects, and nothing refuses that.** 1,000 lights of infinite
   reach over 2,000 cubes take 2.2 GB and 10 s at 1080p. NOTES.md leaves running out of memory outside
   its rules.
6. **Flush, tilted faces cost about 50 ms each** at 1080p, so 100 such layers take 5 s.
7. **A far camera loses shadows,** as README.md says. A curb 0.2 high has a quarter of its shadow from
   10,000 units above, and none from 30,000.
8. **A crafted mesh stalls `Mesh.new`,** for 4 s with 80,000 points. That matters if players share meshes.

Both open questions in NOTES.md behave as it says. I saw no thread of light between abutting walls, at
23 angles. `light_rectangle` may not be empty for a reach that's just out of view past a corner of the
frame, though its comment says that it is. That's harmless.

## 2027-01-09, a second look (d490f7a)

I found no new bug. The code hasn't changed since the review above, so its bug and its gaps still stand.

### What I tried

- **109,000 scenes of untidy closed meshes, full of ties:** tetrahedra that share edges or pass through
  each other, doubled triangles, dented and flattened cubes, and lathes that cross their axis. Eyes and
  lamps were on the same lattice, or a few steps off it. Most scenes were then turned, scaled by 0.000003
  to 100,000, or moved far out. None panicked, and each matched tests/plain.stet to the last bit.
  `:whole_frame` changed no pixel in the 99,000 where I tried it.
- **Some 39,000 of those against a ray tracer of my own.** 585 differed. In 577, a lamp lay on a face, so
  its shadows may be cast from a little way off, which my tracer doesn't do. That explained the ten that
  I looked into. The other eight were near ties, and exact arithmetic sided with the package in the four
  that I checked by it.
- **Other builds of a game.** A release, a `--dev` build and a `--no-avx512` build drew the same 1,500
  frames as a plain build, and so did JavaScript for 300. Wasm gave the same checksum for 100. This
  machine can't build for ARM, a Mac or Windows.
- **Rules 10 and 12, against the commits before textures and before glooms.** The walk has the same
  checksum in all three, and its time is within 2% of what it was before textures. Its memory is as
  README.md says.
- **Times, with one thing changed:** eyes and lamps on, beside and in line with faces, one mesh against
  20,000 objects, 1,000 cubes in one place, meshes shrunk onto a lamp, and eight lattices of a million
  points for `Mesh.new`. The slowest frame took 4.3 s, and is in 4 below.

### For the owner to decide

These follow NOTES.md, but could hurt a game, and none comes with a warning.

1. **README.md's way to make the next pose sticks together parts that touched in the last.** Make one
   mesh of two cubes with 8 points each, the second resting on the first, as a shut lid does. Raise the
   second's points by 1, and pass them to `Mesh.with_coordinates` with the mesh's `triangles()` and
   `coordinates()`. The lid stretches and doesn't lift, so the gap is solid: from (0, 1, 5), looking at
   (0, 1, 0), the middle pixel shows the mesh. With the game's own lists, it shows the background.
   `triangles()` gives [2, 10, 11] for [8, 10, 11], though its comment only speaks of dropping some.
   Should README.md say to keep your own lists?
2. **A floor can sparkle if its texture's size is just over a multiple of a block's.** README.md says
   that floors don't. Take a white tile of 100 by 100, with black grout in its last 4 rows and columns.
   The grout is a block of its own for sides of 8, 16 and 32, so it's never averaged, and a far floor is
   white with black specks. At 32 texels to a pixel, 8% of the pixels are 0x000000. With the same grout
   on a tile of 96 or 128, none is darker than 0xDFDFDF. Should README.md advise powers of two?
3. **A cube that's squashed flat shows its texture mirrored from one side.** With a scale of (2, 2, 0)
   and a texture that's red and then blue, blue is on the left from -z. With a thickness of 0.001, red is
   on the left from both sides. So a flat sign reads backward from behind, since the later of two faces
   in one plane shows.
4. **Two exact alignments make a frame 50 to 2,000 times slower,** at 1080p on four cores.
   - The eye is on a point where many triangles meet. At the middle of the top of a round floor from
     `lathe`, looking down at 45 degrees, a frame takes 0.5 s with 64 sides and 4.3 s with 600. From 0.01
     higher, it takes 2 ms.
   - The eye and a lantern are both level with many edges of one mesh. In a voxel level of 37,000
     triangles, with both at the height of some blocks' tops, a frame takes 0.37 s. With the eye 0.1
     lower and the lantern 0.2 lower, it takes 7 ms.
