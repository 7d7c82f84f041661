# shadows

Casts sharp shadows from moving meshes, with no graphics card. SPEC.md says what it will do.
