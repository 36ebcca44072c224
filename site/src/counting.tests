// How a dish counts its dabs, and remembers when its fat was full.
import shading { Vec2, vec2 }
import ./mesh { Mesh }
import ./tally { Tally }
import ./test_helpers/liquids { tiny }
import ./test_helpers/worlds { lone, pour, run_for, tap }
import ./tools { Tool }
import ./world { World }

test "a held swab counts one as it's pressed, and one more at 2 seconds and at 3" {
  set_time_limit(2m)
  var world = World(:cream, tiny)
  world.handle(:press(:keyboard, :swab, Vec2.zero()))
  for step in 0..190 {
    expect world.shown.dabs == if step < 120 { 1 } else if step < 180 { 2 } else { 3 }
    world.step()
  }
}

test "no other tool counts, and nor does a swab that's been let go but is still on its way" {
  set_time_limit(2m)
  var world = World(:cream, tiny)
  for hand, tool in [Tool.swab, :dropper(:red), :pepper, :boat, :toothpick] {
    world.handle(:press(:pointer(hand), tool, vec2(-0.9, 0)))
  }

  run_for(edit world, 1.9)
  world.handle(:move(:pointer(0), vec2(0.9, 0)))
  world.handle(:release(:pointer(0)))
  run_for(edit world, 0.3)
  expect world.touches[0].is_down() and world.shown.dabs == 1
}

test "a dish keeps the count at which it was first called full, even while it's set aside" {
  var world = World(:skim, tiny)
  full = Tally { bound: 97, fat: 100 }
  tap(edit world, :swab, 0, 0)
  world.note([Tally { bound: 96, fat: 100 }])
  expect lone(world).full_after is none
  for _ in 0..2 {
    tap(edit world, :swab, 0, 0)
    world.note([full])
    expect lone(world).full_after == 2
  }

  pour(edit world, :skim)
  expect world.shown.dabs == 0 and lone(world).full_after is none
  world.handle(:bring_back)
  world.note([full])
  expect world.shown.dabs == 3 and lone(world).full_after == 2
}
