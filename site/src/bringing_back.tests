// How the world sets a dish aside, and brings it back.
import shading { Vec2, vec2 }
import ./mesh { Mesh }
import ./show { Show }
import ./test_helpers/liquids { rough }
import ./test_helpers/worlds {
  are_twins, dyes_in, handle, lone, pour, run_for, soap_in, tally_in, tap,
}
import ./tools { Tool }
import ./world { World }

fn are_alike(a: World, b: World) -> Bool { are_twins(lone(a), lone(b)) }

test "a dish that's brought back goes on, step for step, like one that never left" {
  set_time_limit(5m)
  (seconds_away, side): (F32, Int) = each((5, 48), (0.2, 48), (0.2, 64))
  var world = World(:cream, rough)
  for k, tool in [Tool.dropper(:red), :dropper(:blue), :pepper, :boat, :swab] {
    tap(edit world, tool, F32(k) * 0.2 - 0.5, 0.1)
  }

  run_for(edit world, 2)
  var stayed = copy world
  world.handle(:pour(:skim), fine: Mesh { side })
  run_for(edit world, seconds_away)
  world.handle(:bring_back)
  expect world.is_own and world.set_aside is none and world.old_tray is none
  for _ in 0..20 {
    expect are_alike(world, stayed)
    world.step()
    stayed.step()
  }
}

fn red_drop_in_cream() -> World {
  var world = World(:cream, Mesh { side: 24 })
  tap(edit world, :dropper(:red), 0, 0)
  run_for(edit world, 0.5)
  world
}

test "the show's dishes never take the place of a person's" {
  set_time_limit(10m)
  original = red_drop_in_cream()
  var world = copy original, show = Show(1), pours = 0
  pour(edit world, :skim)
  pour(edit world, :cream)
  _ = show.stop()
  while pours < 2 {
    for input in show.step() {
      handle(edit world, input)
      if input is :pour(_) { pours += 1 }
    }

    world.step()
  }

  world.handle(:bring_back)
  expect are_alike(world, original) and tally_in(lone(world)).phase() == :clean
}

test "two dishes of a person's own change places, and nothing passes between them" {
  set_time_limit(2m)
  cream = red_drop_in_cream()
  var world = copy cream
  pour(edit world, :skim)
  tap(edit world, :dropper(:blue), 0, 0)
  run_for(edit world, 0.5)
  skim = copy world
  expect dyes_in(lone(cream)).map(units => units > 0) == [true, false, false]
  expect dyes_in(lone(skim)).map(units => units > 0) == [false, false, true]

  world.handle(:bring_back)
  expect are_alike(world, cream)
  world.handle(:bring_back)
  expect are_alike(world, skim)
  pour(edit world, :cream)
  world.handle(:bring_back)
  expect are_alike(world, skim) and world.set_aside is none
}

test "a swab that's down when the dish changes adds nothing more to either" {
  set_time_limit(2m)
  var world = red_drop_in_cream()
  pour(edit world, :skim)
  world.handle(:press(:keyboard, :swab, Vec2.zero()))
  run_for(edit world, 0.3)
  soap = soap_in(lone(world))

  world.handle(:bring_back)
  for k in 0..120 {
    world.handle(:move(:keyboard, vec2(F32(k) / 200, 0)))
    world.step()
  }

  expect lone(world).liquid.milk == :cream and soap_in(lone(world)) == 0
  world.handle(:release(:keyboard))
  world.handle(:bring_back)
  run_for(edit world, 1)
  expect soap_in(lone(world)) == soap > 0
}
