test "the wet cells make a disk, which stops short of every edge of the mesh" (side: Side) {
  mesh = Mesh { side }
  for along in 0..side {
    for cell in [along, along * side, along * side + side - 1, (side - 1) * side + along] {
      expect not mesh.is_wet(cell)
    }

    distance = mesh.center(along * side + along).length() + mesh.cell_width()
    if (distance - 1).abs() > 0.001 { expect mesh.is_wet(along * side + along) == (distance < 1) }
  }
}

test "a place is found in the cell whose middle it's nearest" {
  mesh = Mesh { side: 10 }
  expect mesh.cell_at(vec2(0.45, -0.95)) == 7 and mesh.cell_at(vec2(-9, 9)) == 90
  expect (mesh.center(7) - vec2(0.5, -0.9)).length() < 0.0001
  expect (mesh.edge(7, :down) - vec2(0.5, -0.8)).length() < 0.0001
}
