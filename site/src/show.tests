import ./hand { Hand }
import ./mesh { Mesh }
import ./test_helpers/liquids { mean_distance }
import ./test_helpers/worlds { dyes_in, pour, tally_each_dish }
import ./tools { Tool }
import ./world { World }

fn play(edit show: Show, seconds: Int) -> List<Input> {
  var inputs = List<Input>()
  for _ in 0..seconds * 60 { inputs.append(show.step()) }
  inputs
}

fn hands_still_pressed(inputs: [Input]) -> Set<Hand> {
  var pressed = Set<Hand>()
  for input in inputs {
    if input is :press(hand, _, _) { _ = pressed.add(hand) }
    if input is :release(hand) { _ = pressed.swap_remove(hand) }
  }

  pressed
}

test "the show uses both milks and every tool, and keeps its hands inside the dish" {
  var show = Show(each(1, 2, 3))
  inputs = play(edit show, 250)
  expect inputs.has(:pour(:skim)) and inputs.has(:pour(:cream))
  for tool in [Tool.swab, :dropper(:purple), :pepper, :boat, :toothpick] {
    expect inputs.any(input => input is :press(_, used, _) and used == tool)
  }

  for input in inputs {
    if input is :press(hand, _, place) | :move(hand, place) {
      expect hand is :show(_) and place.length() < 0.91
    }
  }
}

test "a show that's stopped lets go of everything, and starts again with fresh milk" {
  var show = Show(1)
  inputs = play(edit show, each(1, 9, 20, 46))
  expect hands_still_pressed(inputs + show.stop()).is_empty()
  expect show.step().first() is some(:pour(_))
}

test "the show dabs the first dish within a second" {
  var show = Show(1)
  inputs = play(edit show, 1)
  expect inputs[0] is :press(_, :swab, _) and hands_still_pressed(inputs).size == 1
}

test "in its turn the show pours a pair, and goes on dabbing after the skim milk is full" {
  set_time_limit(40m)
  var show = Show(1), world = World(:cream, Mesh { side: 24 })
  while not show.step().has(:pour(:both)) {}
  pour(edit world, :both)
  for step in 0..90 * 60 {
    inputs = show.step()
    if inputs.any(input => input is :pour(_)) { break }
    for input in inputs { world.handle(input) }
    world.step()
    if step % 12 == 0 { world.note(tally_each_dish(world)) }
  }

  [skim, cream] = world.shown.dishes[..] else panic("a pair has two dishes")
  expect dyes_in(skim).any(units => units > 0) and dyes_in(cream).any(units => units > 0)
  expect skim.full_after is some(dabs) and world.shown.dabs >= dabs + 5
  expect cream.full_after is none

  // Blue is only there for the last burst.
  expect mean_distance(skim.liquid.blue) < mean_distance(cream.liquid.blue) * 0.7
  pour(edit world, :skim)
  expect world.set_aside is none
}
