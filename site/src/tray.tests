// How the two dishes of a pair go on.
import shading { Vec2, vec2 }
import ./hand { Hand }
import ./test_helpers/liquids { rough, tiny }
import ./test_helpers/worlds {
  are_twins, dyes_in, flakes_in, lone, pour, run_for, soap_in, tally_each_dish, tap, watch_for,
}
import ./world { Input, World }

test "a drop in a pair puts exactly the same amount of red in each dish" {
  set_time_limit(2m)
  var world = World(:both, rough)
  tap(edit world, :dropper(:red), 0.5, 0)
  run_for(edit world, 1)
  [skim, cream] = world.shown.dishes[..] else panic("a pair has two dishes")
  expect (skim.liquid.milk, cream.liquid.milk) == (:skim, :cream)
  expect dyes_in(skim) == dyes_in(cream) and dyes_in(skim)[0] > 0
}

// Each input comes before the step that has its number.
fn every_tool() -> List<(Int, Input)> {
  (a, b) = (Hand.pointer(1), Hand.pointer(2))
  [
    (0, :press(a, :dropper(:red), vec2(0.3, 0))),
    (0, :release(a)),
    (0, :press(b, :dropper(:blue), vec2(-0.5, 0.4))),
    (5, :move(b, vec2(0.5, 0.4))),
    (10, :press(:keyboard, :pepper, vec2(0, -0.3))),
    (12, :release(:keyboard)),
    (20, :press(a, :boat, vec2(-0.5, -0.2))),
    (21, :press(a, :toothpick, vec2(0.3, -0.4))),
    (25, :move(a, vec2(0.3, 3))),
    (30, :release(b)),
    (40, :release(a)),
    (45, :press(b, :swab, vec2(-0.3, -0.1))),
    (45, :release(b)),
  ]
}

test "each dish of a pair goes on, step for step, as a lone dish of its milk would" {
  set_time_limit(10m)
  var worlds = MilkChoice.all.map(choice => World(choice, rough))
  for step in 0..45 + 5 * 60 {
    for edit world in worlds {
      for (due, input) in every_tool() {
        if due == step { world.handle(input) }
      }

      world.step()
    }

    pair = worlds[Int(MilkChoice.both)].shown
    for k in 0..2 {
      expect are_twins(pair.dishes[k], lone(worlds[k])) and pair.dabs == worlds[k].shown.dabs
    }
  }

  // They started alike, and have each ridden their own milk.
  (skim, cream) = (lone(worlds[0]), lone(worlds[1]))
  expect not skim.pepper.is_empty() and skim.pepper.flakes.items() != cream.pepper.flakes.items()
  expect skim.fleet.launched == 1 and skim.fleet.boats.items() != cream.fleet.boats.items()
}

test "a boat starts at the same place in both dishes of a pair, and points the same way" {
  var world = World(:both, tiny)
  tap(edit world, :boat, -0.5, 0.2)
  tap(edit world, :boat, 0, 1)
  [skim, cream] = world.shown.dishes.map(dish => {
    dish.fleet.boats.items().filter_map(slot => slot)
  }) else panic("a pair has two dishes")

  expect skim.map(boat => boat.at) == [vec2(-0.5, 0.2), vec2(0, 0.83)] and cream == skim
}

fn flake_counts(world: World) -> List<Int> { world.shown.dishes.map(dish => flakes_in(dish).size) }

test "each dish of a pair holds 1,200 flakes, and then each new one takes the oldest's place" {
  set_time_limit(20m)
  var world = World(:both, tiny)
  world.handle(:press(:pointer(1), :pepper, vec2(-0.5, 0)))
  for (steps, flakes) in [(300, 600), (300, 1200), (120, 1200)] {
    for _ in 0..steps { world.step() }
    expect flake_counts(world) == [flakes, flakes]
  }

  world.handle(:move(:pointer(1), vec2(0.5, 0)))
  for _ in 0..660 { world.step() }
  expect flake_counts(world) == [1200, 1200]
  expect world.shown.dishes.flat_map(flakes_in).all(at => at.x >= 0)
}

fn boat_at(dish: Dish) -> Vec2 { dish.fleet.boats.items()[0]?.at else panic("no boat") }

test "a swab resoaps a boat only in the dish where it touches it" {
  set_time_limit(10m)
  var world = World(:both, tiny)
  tap(edit world, :boat, -0.6, 0)
  while (boat_at(world.shown.dishes[0]) - boat_at(world.shown.dishes[1])).length() < 0.16 {
    world.step()
  }

  world.handle(:press(:keyboard, :swab, boat_at(world.shown.dishes[1])))
  world.step()
  soaps = world.shown.dishes.filter_map(dish => dish.fleet.boats.items()[0]?.soap)
  expect soaps[0] < 0.97 and soaps[1] > 0.99
}

fn full_afters(world: World) -> List<Size?> {
  world.shown.readings(tally_each_dish(world)).map(reading => reading.full_after)
}

test "a pair's skim milk is full after six dabs, when its cream has most of its fat left" {
  set_time_limit(40m)
  var world = World(:both, tiny)
  for _ in 0..6 {
    expect full_afters(world) == [none, none]
    tap(edit world, :swab, 0, 0)
    watch_for(edit world, 8)
  }

  expect full_afters(world) == [some(6), none]
  expect tally_each_dish(world).map(tally => tally.phase()) == [:spent, :caught]
  expect 78 <= tally_each_dish(world)[1].fat_left() <= 80

  tap(edit world, :swab, 0, 0)
  watch_for(edit world, 2)
  expect world.shown.readings(tally_each_dish(world)).map(reading => reading.dabs) == [7, 7]
  expect soap_in(world.shown.dishes[0]) == soap_in(world.shown.dishes[1])
  expect full_afters(world) == [some(6), none]
}

test "a pair is set aside and brought back as one, with its count" {
  set_time_limit(5m)
  var world = World(:both, rough)
  tap(edit world, :swab, 0, 0)
  run_for(edit world, 0.5)
  pair = copy world.shown
  pour(edit world, :cream)
  tap(edit world, :dropper(:blue), 0, 0)
  run_for(edit world, 0.5)
  world.handle(:bring_back)
  expect world.shown.choice == :both and world.shown.dabs == 1
  expect every k in 0..2 { are_twins(world.shown.dishes[k], pair.dishes[k]) }

  world.handle(:press(:pointer(1), :swab, Vec2.zero()))
  run_for(edit world, 0.5)
  world.handle(:bring_back)
  run_for(edit world, 3)
  expect dyes_in(lone(world))[2] > 0 and soap_in(lone(world)) == 0 and world.shown.dabs == 0
  world.handle(:release(:pointer(1)))
  world.handle(:bring_back)
  expect world.shown.dabs == 2
}

test "fresh milk covers the last picture only where there are as many dishes as before" {
  (earlier, later) = (each(MilkChoice.all), each(MilkChoice.all))
  var world = World(earlier, tiny)
  pour(edit world, later)
  expect (world.old_tray is not none) == ((earlier == :both) == (later == :both))
}
