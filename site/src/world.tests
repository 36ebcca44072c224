import random { Rng }
import shading { direction, vec2, vec3 }
import ./amounts { Cell }
import ./experiments { first_drops }
import ./test_helpers/liquids { dye_at, is_still, mean_distance, rough, tiny }
import ./test_helpers/worlds { dyes_in, flakes_in, lone, run_for, soap_in, tally_in, tap }

test "a drop of green is yellow and blue, and falls where it's aimed" {
  set_time_limit(2m)
  var world = World(:skim, rough)
  tap(edit world, :dropper(:green), 0.4, -0.2)
  run_for(edit world, 1)
  expect dye_at(lone(world).liquid.yellow, 0.4, -0.2).top > 0
    and dye_at(lone(world).liquid.blue, 0.4, -0.2).top > 0
  expect dye_at(lone(world).liquid.red, 0.4, -0.2) == Cell {}
  expect dye_at(lone(world).liquid.blue, -0.2, 0.4) == Cell {}
  expect world.touches.is_empty()
}

test "a tap keeps each tool down for its own number of steps, and it's gone 27 steps later" {
  set_time_limit(5m)
  (tool, last_down, gone_after, soap, flakes) = each(
    (Tool.swab, 60, 87, 42_340_800, 0),
    (Tool.dropper(:red), 17, 44, 0, 0),
    (Tool.pepper, 35, 62, 0, 70),
    (Tool.toothpick, 9, 36, 0, 0),
  )

  var world = World(:cream, tiny)
  tap(edit world, tool, 0, 0)
  for step in 1..=gone_after {
    earlier = soap_in(lone(world))
    world.step()
    expect world.touches.any(touch => touch.is_down()) == (step <= last_down)
    expect (soap_in(lone(world)) > earlier) == (tool is :swab and step <= last_down)
    expect world.touches.is_empty() == (step == gone_after)
  }

  expect soap_in(lone(world)) == soap and flakes_in(lone(world)).size == flakes
}

test "two hands each move and let go of their own tool" {
  set_time_limit(2m)
  var world = World(:skim, rough)
  world.handle(:press(:pointer(1), :dropper(:red), vec2(-0.5, 0)))
  world.handle(:press(:pointer(2), :dropper(:blue), vec2(0.5, 0)))
  world.handle(:move(:pointer(1), vec2(-0.5, 0.5)))
  world.handle(:release(:pointer(2)))
  run_for(edit world, 1)
  expect dye_at(lone(world).liquid.red, -0.5, 0.5).top > 0
    and dye_at(lone(world).liquid.blue, 0.5, 0).top > 0
  expect dye_at(lone(world).liquid.blue, -0.5, 0.5) == Cell {}
  expect world.touches.map(touch => touch.holder) == [some(Hand.pointer(1))]
}

test "a toothpick drags color along with it, and adds no soap" {
  set_time_limit(2m)
  var world = World(:skim, rough)
  tap(edit world, :dropper(:red), 0, 0)
  run_for(edit world, 0.5)
  expect dye_at(lone(world).liquid.red, 0.16, 0).top == 0

  world.handle(:press(:pointer(1), :toothpick, vec2(-0.2, 0)))
  for k in 0..60 {
    world.handle(:move(:pointer(1), vec2(F32(k) / 100 - 0.2, 0)))
    world.step()
  }

  expect dye_at(lone(world).liquid.red, 0.16, 0).top > 100_000
    and dye_at(lone(world).liquid.red, -0.16, 0).top < 10_000
  expect lone(world).liquid.soap.loose.items().all(cell => cell == Cell {})
}

test "pepper lies still until soap chases it, and stays in the dish" {
  set_time_limit(2m)
  var world = World(:skim, rough)
  tap(edit world, :pepper, 0.1, 0)
  tap(edit world, :pepper, 0, 2)
  run_for(edit world, 0.7)
  fallen = flakes_in(lone(world))
  run_for(edit world, 0.1)
  expect fallen.size > 100 and flakes_in(lone(world)) == fallen

  tap(edit world, :swab, 0.1, 0)
  run_for(edit world, 1.5)

  // The few that lay right under the swab are pulled every way at once, and are the last to leave.
  expect flakes_in(lone(world)).count(at => (at - vec2(0.1, 0)).length() < 0.26) < 10
  expect flakes_in(lone(world)).all(at => at.length() < 0.95)
}

// How much of the top layer's red is left after a dab, in a dish that was red all over.
fn red_on_top_after_a_dab(has_pepper: Bool) -> Int {
  // A flake is too small to scratch a rough mesh.
  var world = World(:skim, Mesh { side: 160 })
  world.shown.dishes[0].liquid.add_coloring(Spot { center: Vec2.zero(), radius: 2 }, vec3(1, 0, 0))
  if has_pepper { tap(edit world, :pepper, 0, 0) }
  tap(edit world, :swab, 0, 0)
  run_for(edit world, 1)
  lone(world).liquid.red.cells.items().sum(cell => Int(cell.top))
}

test "moving pepper scratches color out of the top layer" {
  set_time_limit(2m)
  expect red_on_top_after_a_dab(true) < red_on_top_after_a_dab(false) * 99 / 100
}

test "pouring starts again with clean milk, and nothing in it" {
  set_time_limit(2m)
  var world = World(:skim, rough)
  for tool in [Tool.swab, :dropper(:red), :pepper, :boat] { tap(edit world, tool, 0, 0) }
  run_for(edit world, 0.1)
  world.handle(:pour(:cream), fine: Mesh { side: 32 })
  expect world.old_tray?.tray.choice == MilkChoice.skim

  run_for(edit world, 1)
  expect lone(world).liquid.milk == :cream and world.old_tray is none
  expect lone(world).liquid.red.cells.items() == List.filled(32 * 32, Cell {})
  expect lone(world).liquid.soap.loose.items().all(cell => cell == Cell {})
  expect lone(world).pepper.is_empty() and lone(world).fleet.is_empty()
}

test "a second and a third drop in the same place add no dye" {
  set_time_limit(2m)
  var world = World(:cream, rough), reds = List<Int>()
  for _ in 0..3 {
    tap(edit world, :dropper(:red), 0.3, 0.1)
    run_for(edit world, 1)
    reds.push(dyes_in(lone(world))[0])
  }

  expect reds[0] > 0 and reds[0] == reds[1] == reds[2]
}

// The claims would hold if a swab or a boat added nothing, and they don't cover the gauge's count.
test "only a dropper changes how much dye there is, and only a swab or a boat how much soap" {
  set_time_limit(2m)
  var world = World(each(MilkChoice.skim, MilkChoice.cream), rough)
  for (coloring, place) in first_drops() { world.add_drop(coloring, place) }
  dyes = dyes_in(lone(world))
  tap(edit world, :swab, 0.1, 0)
  run_for(edit world, 1.1)

  soap = soap_in(lone(world))
  tap(edit world, :pepper, 0.3, 0.3)
  world.handle(:press(:pointer(2), :toothpick, vec2(-0.5, 0)))
  world.handle(:move(:pointer(2), vec2(5, 0)))
  run_for(edit world, 1)
  expect soap_in(lone(world)) == soap > 0

  tap(edit world, :boat, 0, 0.5)
  run_for(edit world, 0.5)
  expect soap_in(lone(world)) > soap and dyes_in(lone(world)) == dyes
}

// The surface isn't saturated, so the least unevenness would pull.
test "an evenly soaped dish, with its dye and pepper, stays still while the fat catches the soap" {
  set_time_limit(3m)
  var world = World(each(MilkChoice.skim, MilkChoice.cream), rough)
  world.add_drop(:red, vec2(0.3, 0))
  world.shown.dishes[0].liquid.add_soap(_ => 0.9)
  tap(edit world, :pepper, 0.7, 0)
  run_for(edit world, 0.7)
  (flakes, red) = (flakes_in(lone(world)), lone(world).liquid.red.cells.items().map(cell => cell))
  earlier = tally_in(lone(world))

  run_for(edit world, 0.8)
  expect tally_in(lone(world)).bound > earlier.bound
    and 0 < tally_in(lone(world)).surface < earlier.surface
  expect is_still(lone(world).liquid) and lone(world).liquid.red.cells.items() == red
  expect flakes.size > 50 and flakes_in(lone(world)) == flakes
}

// How fast the top layer is moving around a dab in the middle, half a second after it began.
fn burst_speed(edit world: World) -> F32 {
  tap(edit world, :swab, 0, 0)
  run_for(edit world, 0.5)
  var sum: F32 = 0
  for k in 0..12 {
    sum += lone(world).liquid.flow
      .velocity_at(direction(F32(k) * 0.52) * 0.15)
      .dot(direction(F32(k) * 0.52))
  }

  sum / 12
}

test "cream catches a flood of soap and bursts again, where skim milk is spent" {
  set_time_limit(5m)
  milk = each(MilkChoice.skim, MilkChoice.cream)
  var world = World(milk, rough)
  world.shown.dishes[0].liquid.add_soap(_ => 2.2)
  run_for(edit world, 8)
  match milk {
    :cream => expect burst_speed(edit world) > 0.2 and tally_in(lone(world)).phase() != :spent
    else => expect burst_speed(edit world).abs() < 0.03 and tally_in(lone(world)).phase() == :spent
  }
}

// Dabs the middle until the gauge says that the fat is full. Soap takes a while to reach the fat at
// the side of the dish, so someone who hurries gets a few more dabs in.
fn dabs_until_spent(edit world: World, seconds_apart: F32) -> Int {
  for dabs in 1..=10 {
    tap(edit world, :swab, 0, 0)
    run_for(edit world, seconds_apart)
    if tally_in(lone(world)).phase() == :spent { return dabs }
  }

  panic("the fat never filled")
}

test "skim milk is spent after six dabs" {
  set_time_limit(15m)
  var world = World(:skim, tiny)
  expect dabs_until_spent(edit world, 8) == 6
}

test "cream is spent after 31 dabs" {
  set_time_limit(10m)
  var world = World(:cream, tiny)

  // To keep this short, four hands make the first 28 together.
  for _ in 0..7 {
    for hand in 0..4 {
      world.handle(:press(:pointer(hand), :swab, Vec2.zero()))
      world.handle(:release(:pointer(hand)))
    }

    run_for(edit world, 1.05)
  }

  expect 28 + dabs_until_spent(edit world, 5) == 31
}

test "it takes 5 dabs to put in more soap than skim milk's fat can hold, and 30 for cream" {
  set_time_limit(2m)
  (milk, dabs) = each((MilkChoice.skim, 5), (MilkChoice.cream, 30))
  var world = World(milk, tiny)
  tap(edit world, :swab, 0, 0)
  run_for(edit world, 1.1)
  expect tally_in(lone(world)).fat / soap_in(lone(world)) + 1 == dabs
}

// Some of the places are outside the dish, where a pointer that's dragged can get to.
fn any_input(edit chance: Rng) -> Input {
  tools = [Tool.swab, :dropper(:green), :dropper(:red), :pepper, :boat, :toothpick]
  (hand, place) =
    (chance.below(5), vec2(F32(chance.float()), F32(chance.float())) * 3 - vec2(1.5, 1.5))
  match chance.below(4) {
    0 => :press(:pointer(hand), tools[chance.below(tools.size)], place)
    1 => :release(:pointer(hand))
    else => :move(:pointer(hand), place)
  }
}

// No claim covers the floats. Each comparison here is false of a NaN.
test "whatever five hands do, the milk stays smooth and all that floats stays in the dish" {
  set_time_limit(5m)
  (milk, seed) = each((MilkChoice.skim, 1), (MilkChoice.cream, 2))
  var world = World(milk, rough), chance = random.new(seed)
  for _ in 0..240 {
    world.handle(any_input(edit chance))
    world.step()
    expect flakes_in(lone(world)).all(at => at.length() < 0.95)
    for boat in lone(world).fleet.boats.items().filter_map(slot => slot) {
      expect boat.at.length() < 0.84 and boat.velocity.length() < 1.3 and boat.heading.abs() < 1000
    }
  }

  expect not lone(world).pepper.is_empty() and not lone(world).fleet.is_empty()
  for y in 0..128 {
    for x in 0..128 { expect lone(world).liquid.flow.slope_at(x, y).length() < 60 }
  }
}

test "ten swabs at once don't make the flow blow up" {
  set_time_limit(2m)
  var world = World(:skim, rough)
  for hand in 0..10 {
    world.handle(:press(:pointer(hand), :swab, direction(F32(hand) * 2.4) * (F32(hand) * 0.1)))
  }

  run_for(edit world, 2)
  for y in 0..128 {
    for x in 0..128 { expect lone(world).liquid.flow.slope_at(x, y).length() < 60 }
  }
}

// How far a dab in the middle has carried a drop that was beside it, after half a second.
fn distance_carried(fine: Mesh) -> F32 {
  var world = World(:skim, fine)
  world.add_drop(:red, vec2(0.13, 0))
  tap(edit world, :swab, 0, 0)
  run_for(edit world, 0.5)
  F32(mean_distance(lone(world).liquid.red)) - 0.13
}

test "a dab carries color as far in a laptop's window as in a small one" {
  set_time_limit(5m)
  expect 0.97 < distance_carried(Mesh { side: 320 }) / distance_carried(Mesh { side: 128 }) < 1.03
}
