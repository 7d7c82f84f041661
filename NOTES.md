# Notes

## Rules that must always hold
1. A spot is lit by a light only if no closed mesh is between them, and is in shadow only if one is.
   No cracks or specks show, however many shadows overlap. This is judged at a point that's 1/65,536
   of the way from the spot to the eye, and leaves out the faces that the light lies on.
2. Shadows stay correct when the camera is inside one.
3. A mesh with open edges is reported, and casts no shadow.
4. Limiting work to a light's screen rectangle never changes a pixel.
5. The order of the lights makes no difference.
6. A scene that can't be drawn is refused, and never crashes the game. A scene, a mesh or a texture is
   refused only for a reason that's true of it. A frame that's too large is refused, and running out of
   memory otherwise is outside this rule.
7. A light lies on a face if, once both are snapped, it's less than two steps of the grid from that
   triangle. It then lights the open space beside the mesh, whichever way the face is turned, and never
   passes through the mesh: no face blocks a light that lies on it, and every other face does. Its
   shadows may be cast from up to 1/10,000 of a unit away, out in the open, unless each face that it
   lies on is square to an axis, with the light exactly in its plane.
8. Textures change only color: never what's in front, where shadows fall, or which meshes are open.
   With all-white textures, a frame is exactly the untextured one.
9. Adding a gloom never makes any part of a pixel brighter.
10. Moving a mesh's points, and making it again from what it gives back, is the same as making it from
    the game's own lists, if no triangle was dropped.

## Other rules
These are the ones that neither SPEC.md nor README.md gives.

### Positions and ties
- Positions are snapped to a grid of 1/1,048,576 of a unit, and must be within 1,048,576 units of the
  origin. A gap that snapping opens between two meshes is real, and lets light through.
- An eye that's exactly on a face counts as just above it. On an upright face, it counts as just toward
  +x, or else +z. So does a light that's in a face's plane, but doesn't lie on it. A face that touches
  the eye is in the same shadows as the eye.
- Of two faces in exactly the same plane, the later object's shows.
- A frame where the eye, lights and meshes line up exactly should take under five times as long as one
  nearby. README.md's limits give the alignments that are known not to, or that come close.

### Refusals
- Each part of a color is from 0 to 10,000, and a reach is 0 or more. A turn's parts have to be finite.
- A field of view is from 0.1 to 179 degrees. Only the directions of a camera's target and `up` count,
  and they have to be at least a billionth of a radian out of line.
- The range of a coordinate, a repeat or a shift holds even for a triangle that's dropped, or an object
  with no texture.
- A position that's off the grid is the last fault of a scene to be named, and an object's comes before
  a light's.
- `light_rectangle` refuses the lights and cameras that `render` does, except for a frame that has too
  many pixels in all.
- A mesh has at most 536,870,912 points, and as many triangles.
- `lathe` names the first point that isn't finite by its place in the outline, from 0.

### Meshes
- An edge is open if an odd number of triangles have it. Winding doesn't matter, and points at exactly
  the same position before snapping are one point.
- Open edges are in no set order. Each names the first point at each end's position, and so do the
  corners of the cube and of a lathe.
- A lathe's first or last point is on the axis if it's nearer to it than a millionth of the outline's
  greatest distance from it. A last point that's nearer than that to the first, as they were given, goes
  wherever the first does, even if that's off the axis. The lathe is made as if it had been given so.

### Light
- A light's share is its color, times the cosine of its slant, times (1 - (distance / reach)²)².
  It's rounded down to a multiple of 1/65,536. Distances are rounded too, by a few millionths of the
  spot's distance from the eye, or more with the widest lenses. A light adds nothing to a face if it's
  behind it, or less than two steps of the grid in front.
- The light on a spot is the lights' shares less the glooms', held to at most 16,384, plus the ambient
  light. If that's below zero, it's zero. An object's color and texture multiply what's left.
- Each rule for a light's share, shadows, rectangle, order or refusal holds for a gloom too.

### Pixels and textures
- With any lens and frame, a pixel looks within 1/100 of a pixel of its center, from the snapped eye. An
  `up` that's within a millionth of a radian of the line of sight may also roll the frame by a hair.
- A pixel's place is the coordinates of the spot at its center, times the repeat, plus the shift.
  Coordinates run evenly over the snapped triangle, and a texture shows on both of its sides.
- A pixel's span is how fast its place moves, in texels per pixel, across or down the frame, whichever
  is faster. An object's two textures each have their own.
- A pixel shows the block of texels that holds its place, with no blending. A block's side is the
  largest power of two that's at most 1.5 times the span, or 1 if that's more. Blocks are cut from the
  texture's top left. Where its right or bottom edge would cut one short, what's left belongs to the
  block before it. A block's level is the rounded root of its texels' average amount, with a half going
  up.
- Within 1/100 of a pixel of a block's border, or 1% of a change of side, either answer is right. A
  place is rounded as if its spot had moved by about 1e-15 of the distance to its triangle's farthest
  corner, so a pixel has to be far wider than that.
- Each face of the cube shows its texture upright and unmirrored from outside. Up is -z on its top, and
  +z on its bottom.
- On a lathe, u is 0 at +x, 1/4 at -z, and 1 back at +x, even where the radius is negative. v falls from
  1 at the outline's first point to 0 at its last, in step with the length along it. A face that crosses
  the axis follows its positive side, so u is half a turn out on the rest.
