import shading { Vec2, vec2 }
import ./dish { Dish }
import ./hand { Hand }
import ./mesh { Mesh }
import ./test_helpers/liquids { energy, is_still, rough, tiny }
import ./test_helpers/worlds { are_twins, dyes_in, lone, run_for, soap_in, tally_in }
import ./world { World }

fn start(edit world: World) -> Dotting {
  var dotting = Dotting()
  for input in dotting.start() { world.handle(input) }
  dotting
}

fn play(edit world: World, edit dotting: Dotting, steps: Int) {
  for _ in 0..steps {
    for input in dotting.step() { world.handle(input) }
    world.step()
  }
}

fn dot(edit world: World) {
  var dotting = start(edit world)
  play(edit world, edit dotting, 4 * 60)
}

// Whether each of the twenty places has just the dyes of its color on top.
fn has_twenty_drops(dish: Dish) -> Bool {
  liquid = dish.liquid
  first_drops().size == 20 and first_drops().all(((coloring, place)) => {
    cell = liquid.red.mesh.cell_at(place)
    (liquid.red.cells.items()[cell].top > 1_000_000) == (coloring is :red | :purple)
      and (liquid.yellow.cells.items()[cell].top > 1_000_000) == (coloring is :yellow | :green)
      and (liquid.blue.cells.items()[cell].top > 1_000_000)
        == (coloring is :green | :blue | :purple)
  })
}

test "twenty drops fall one at a time, from the middle outward, in about 3 seconds" {
  var dotting = Dotting(), falls = List<(Int, F32)>()
  expect not dotting.is_falling() and dotting.step().is_empty()
  var inputs = dotting.start()
  for step in 0..10 * 60 {
    for input in replace(edit inputs, []) + dotting.step() {
      if input is :press(_, _, place) { falls.push((step, place.length())) }
    }
  }

  expect falls.map(fall => fall.0) == List.filled_by(20, k => k * 9)
  expect every k in 1..20 { falls[k].1 > falls[k - 1].1 }
}

test "the drops are falling for as long as a dropper is in the milk" {
  set_time_limit(2m)
  var world = World(:cream, tiny)
  var dotting = start(edit world)
  while dotting.is_falling() {
    expect world.touches.any(touch => touch.is_down())
    play(edit world, edit dotting, 1)
  }

  world.step()
  expect not world.touches.any(touch => touch.is_down())
}

test "each drop is like one that's tapped, and the milk stays still and free of soap" {
  set_time_limit(5m)
  var dotted = World(:cream, rough), tapped = World(:cream, rough)
  dot(edit dotted)
  for (coloring, place) in first_drops() {
    worlds.tap(edit tapped, :dropper(coloring), place.x, place.y)
  }

  run_for(edit tapped, 1)
  expect are_twins(lone(dotted), lone(tapped)) and has_twenty_drops(lone(dotted))
  expect is_still(lone(dotted).liquid) and soap_in(lone(dotted)) == 0 and dotted.shown.dabs == 0
  expect dotted.is_own and dotted.touches.is_empty()
}

test "a pair gets the same drops at the same moments, and dotting it again adds no dye" {
  set_time_limit(10m)
  var world = World(:both, Mesh { side: 96 })
  var dotting = start(edit world)
  for _ in 0..4 * 60 {
    play(edit world, edit dotting, 1)
    expect dyes_in(world.shown.dishes[0]) == dyes_in(world.shown.dishes[1])
  }

  expect world.shown.dishes.all(has_twenty_drops)
  dyes = world.shown.dishes.map(dyes_in)
  dot(edit world)
  expect world.shown.dishes.map(dyes_in) == dyes
}

test "a dab among falling drops does just what it does in plain cream" {
  set_time_limit(5m)
  var dotted = World(:cream, rough), plain = World(:cream, rough)
  var dotting = start(edit dotted)
  worlds.tap(edit dotted, :swab, 0, 0)
  worlds.tap(edit plain, :swab, 0, 0)
  play(edit dotted, edit dotting, 4 * 60)
  for _ in 0..4 * 60 { plain.step() }

  (liquid, other) = (lone(dotted).liquid, lone(plain).liquid)
  expect dotted.shown.dabs == 1 and tally_in(lone(dotted)) == tally_in(lone(plain))
  expect liquid.soap.loose.items() == other.soap.loose.items()
  expect liquid.soap.bound.items() == other.soap.bound.items()
  expect energy(liquid) == energy(other) > 0 and dyes_in(lone(dotted)).all(units => units > 0)
}

test "falling drops don't take the tool out of anyone's hand" {
  set_time_limit(2m)
  var world = World(:cream, tiny)
  hands = [Hand.keyboard, :pointer(0), :pointer(1)]
  for hand in hands { world.handle(:press(hand, :toothpick, vec2(0.8, 0))) }
  dot(edit world)
  expect world.touches.map(touch => touch.holder) == hands.map(hand => some(hand))
}

test "once it's stopped no more drops fall, and it starts again from the middle" {
  var dotting = Dotting()
  first = dotting.start()
  for _ in 0..each(0, 9, 100) { _ = dotting.step() }
  dotting.stop()
  expect not dotting.is_falling()
  for _ in 0..4 * 60 { expect dotting.step().is_empty() }
  expect dotting.start() == first and dotting.is_falling()
}
