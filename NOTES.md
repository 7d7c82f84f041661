# Notes

## Open questions
- **What does a light inside a closed mesh do?** SPEC.md doesn't say. Here the mesh shuts it in, as a
  real box would. A lantern's glass should be an object that casts no shadow.
- **Is a mesh with open edges still drawn?** SPEC.md only says that it's reported and casts no shadow.
  Here it's drawn, is lit and receives shadows, so a floor can be two triangles.

## Rules that must always hold
1. A spot is lit by a light only if no closed mesh is between them, and is in shadow only if one is.
   No cracks or specks show, however many shadows overlap.
2. Shadows stay correct when the camera is inside one.
3. A mesh with open edges is reported, and casts no shadow.
4. Limiting work to a light's screen rectangle never changes a pixel.
5. The order of the lights makes no difference.
6. A scene that can't be drawn is refused with the reason, and never crashes the game.
