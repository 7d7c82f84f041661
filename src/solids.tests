// Each corner of each triangle, with its coordinates.
fn corners_of(mesh: Mesh) -> List<(Vec3<F64>, Vec2<F64>)> {
  coordinates = mesh.coordinates() else panic("a ready-made mesh has them")
  List.filled_by(3 * mesh.triangles().size, n => {
    (mesh.points()[mesh.triangles()[n / 3][n % 3]], coordinates[n / 3][n % 3])
  })
}

test "each face of the cube has the whole texture, upright and unmirrored from outside" {
  corners = corners_of(cube())
  for face in corners.chunks(6) {
    outward = face[0].0 + face[2].0
    up = if outward.y == 0.0 { vec3(0.0, 1.0, 0.0) } else { vec3(0.0, 0.0, -outward.y) }
    for (point, pair) in face {
      expect pair == vec2(0.5 + point.dot(up.cross(outward)), 0.5 - point.dot(up))
    }
  }
}

test "a lathe's u is the way around from +x toward -z, and its v is the length that's left" {
  (radius, sides) = (each(3.0, -3.0), each(4, 5, 12))
  outline = [vec2(radius / 3.0, 0.0), vec2(radius, 0.0), vec2(radius, 0.0), vec2(radius, 6.0)]
  corners = corners_of(lathe(outline, u16(sides)))
  for (point, pair) in corners {
    expect point.xz().normalize_or_zero().dot(vec2((tau * pair.x).cos(), -(tau * pair.x).sin()))
      > 0.999_999
    expect pair.y == if point.y == 6.0 { 0.0 } else if point.length() > 2.0 { 0.75 } else { 1.0 }
    expect 0.0 <= pair.x <= 1.0 or (radius < 0.0 and sides == 5 and pair.x.is_near(-0.1, 1e-9))
  }

  // No face runs backward through the whole texture at the seam.
  for face in corners.chunks(6) {
    expect (face[0].1.x - face[2].1.x).is_near(1.0 / F64(sides), 1e-9)
  }
}

test "a lathe's face that crosses the axis follows its positive side" {
  (first, last) = each((2.0, -1.0), (-1.0, 2.0), (1.0, -2.0), (-2.0, 1.0))
  for (point, pair) in corners_of(lathe([vec2(first, 0.0), vec2(last, 1.0)], each(4, 5))) {
    radius = if point.y == 0.0 { first } else { last }
    around = vec2((tau * pair.x).cos(), -(tau * pair.x).sin())
    expect (point.xz() - around * radius).length() < 1e-9
  }
}

test "a lathe's v is the same at any scale" {
  scale = each(5e-324, 1e-200, 1e200, 4e307)
  outline = [vec2(1.0, -4.0), vec2(4.0, -4.0), vec2(4.0, 4.0), vec2(3.0, 4.0)]
  vs = parts_left(outline.map(point => point * scale))
  for n, v in [1.0, 0.75, 1.0 / 12.0, 0.0] { expect vs[n].is_near(v, 1e-12) }
}

test "an outline with no length makes no triangles" {
  expect lathe(List.filled(each(0..4), vec2(1.0, 2.0)), 5).coordinates() is some([])
}

test "a lathe's corners name the first point at their position, so its poses stay closed" {
  outline = each(
    [vec2(0.0, 0.0), vec2(1.0, 0.0), vec2(1.0, 1.0), vec2(0.0, 1.0)],
    [vec2(1.0, 0.0), vec2(2.0, 0.0), vec2(2.0, 1.0), vec2(1.0, 0.0)],
  )

  made = lathe(outline, 5)
  for triangle in made.triangles() {
    expect triangle.all(n => made.points().find(made.points()[n]) == n)
  }
}
