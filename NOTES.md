# Notes

## Open questions
- **Should a gap that snapping opens between two meshes let light through?** Tilted blocks that only
  abut, and don't share their corners, may be parted by a step. Here that's a real gap, so a lamp that's
  on their seam or in line with it can send a thread of light through. Overlapping them closes it.

## Rules that must always hold
1. A spot is lit by a light only if no closed mesh is between them, and is in shadow only if one is.
   No cracks or specks show, however many shadows overlap. This is judged at a point that's 1/65,536
   of the way from the spot to the eye, and leaves out the faces that the light lies on.
2. Shadows stay correct when the camera is inside one.
3. A mesh with open edges is reported, and casts no shadow.
4. Limiting work to a light's screen rectangle never changes a pixel.
5. The order of the lights makes no difference.
6. A scene that can't be drawn is refused with the reason, and never crashes the game. A frame that's
   too large is refused, and running out of memory otherwise is outside this rule.
7. A light that lies on a mesh lights the open space beside it, whichever way the face is turned, and
   never passes through the mesh.
8. A scene is refused only for a reason that's true of it.

## Other rules
- Positions are snapped to a grid of 1/1,048,576 of a unit, and must be within 1,048,576 units of the
  origin.
- A light lies on a face if, once both are snapped, it's less than two steps from that triangle. No
  face blocks a light that lies on it, and every other face does.
- Such a light's shadows may be cast from up to 1/10,000 of a unit away, out in the open. They aren't if
  each face that it lies on is square to an axis, with the light exactly in its plane.
- A light that's inside a closed mesh is shut in, unless it lies on one of that mesh's faces.
- An eye that's exactly on a face counts as just above it. On an upright face, it counts as just toward
  +x, or else +z. So does a light that's in a face's plane, but doesn't lie on it.
- Cameras are taken to be within a few hundred units of what they show, so that rule 1's shift toward
  the eye is small. A face that touches the eye is in the same shadows as the eye.
- Of two faces in exactly the same plane, the later object's shows. Snapping parts faces that are
  flush but tilted, so those may show through each other, and be slow.
- An open mesh is drawn, is lit and receives shadows.
- An edge is open if an odd number of triangles have it. Winding doesn't matter, points at exactly the
  same position before snapping are one point, and a triangle with two corners at one is dropped.
- A mesh has at most 536,870,912 points, and as many triangles. Its open edges are in no set order.
- Meshes are the game's own, so `Mesh.new` may be slow on points that are crafted to share a hash.
- `lathe` names the first point that isn't finite by its place in the outline, from 0.
- A frame is 1 to 65,535 pixels each way, and `render` refuses one of more than 268,435,456 in all.
  `light_rectangle` has only the first limit.
- A field of view is from 0.1 to 179 degrees. Only the directions of a camera's target and `up` count,
  and they have to be at least a billionth of a radian out of line.
- Only a turn's direction counts. One that's all zeros, or has a part that isn't finite, is refused.
- Each part of a color is from 0 to 10,000, and the light on a spot stops adding up at 16,384.
- A light's share is its color, times the cosine of its slant, times (1 - (distance / reach)²)².
  It's rounded down to a multiple of 1/65,536. Distances are rounded too, by a few millionths of the
  spot's distance from the eye, or more with the widest lenses.
- A light adds nothing to a face if it's behind it, or less than two steps of the grid in front.
