import shading { vec2 }

fn run_for(edit touch: Touch, steps: Int) {
  for _ in 0..steps { touch.step() }
}

test "a quick dab stays down for a second, and is then lifted away" {
  var touch = Touch(:pointer(1), :swab, Vec2.zero())
  touch.let_go()
  run_for(edit touch, 55)
  expect touch.is_down() and touch.height() == 0
  run_for(edit touch, 15)
  expect not touch.is_down() and 0 < touch.height() < 1 and not touch.is_over()
  run_for(edit touch, 30)
  expect touch.is_over()
}

test "a tool stays down for as long as it's held" {
  var touch = Touch(:pointer(1), :toothpick, Vec2.zero())
  run_for(edit touch, 600)
  expect touch.is_down()
}

test "a flick is followed to its end, which is inside the dish" {
  var touch = Touch(:pointer(1), :toothpick, vec2(-0.5, 0))
  touch.move_to(vec2(40, 0))
  touch.let_go()
  while touch.is_down() { touch.step() }
  expect 0.88 < touch.at.x <= 0.9
}

test "a held dropper makes a wide drop, and a dragged one a thin line" {
  var touch = Touch(:pointer(1), :dropper(:red), vec2(-0.8, 0))
  run_for(edit touch, 600)
  expect touch.drop().radius == widest_drop
  touch.move_to(vec2(0.8, 0))
  run_for(edit touch, 20)
  expect touch.drop().radius < 0.05
}
