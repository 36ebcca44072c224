import shading { vec3 }

test "milk with no dye is left white" {
  color = tint(Vec3.zero())
  expect min(color.r, min(color.g, color.b)) > 0.99
}

test "yellow and blue make green, and red and blue make purple" {
  (first, second) = (tint(vec3(0, 0.7, 0.7)), tint(vec3(0.7, 0, 0.7)))
  expect first.g > 4 * max(first.r, first.b)
  expect second.b > second.r > 4 * second.g
}

test "no mixture is black, or brighter than the milk" (r: u8, y: u8, b: u8) {
  color = tint(vec3(F32(r), F32(y), F32(b)) / 50)
  expect 0.2 < max(color.r, max(color.g, color.b)) <= 1
}
