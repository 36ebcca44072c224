import shading { vec2 }

// The side of the dyes' mesh, where the dish has a square of this many of the page's pixels.
fn side_for(room: F32, pixel_ratio: Int) -> Int {
  Placement(vec2(2000, 2000), Vec2.zero(), vec2(room, room)).fine_mesh(2000 * pixel_ratio).side
}

test side_for {
  0, 1    => 96
  441, 1  => 200
  441, 3  => 300
  881, 1  => 400
  1900, 2 => 448
}
