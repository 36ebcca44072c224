import ./hand { Hand }
import ./tools { Tool }

fn play(edit demo: Demo, seconds: Int) -> List<Input> {
  var inputs = List<Input>()
  for _ in 0..seconds * 60 { inputs.append(demo.step()) }
  inputs
}

fn hands_still_pressed(inputs: [Input]) -> Set<Hand> {
  var pressed = Set<Hand>()
  for input in inputs {
    if input is :press(hand, _, _) { _ = pressed.add(hand) }
    if input is :release(hand) { _ = pressed.swap_remove(hand) }
  }

  pressed
}

test "the demo uses both milks and every tool, and keeps its hands inside the dish" {
  var demo = Demo(each(1, 2, 3))
  inputs = play(edit demo, 250)
  expect inputs.has(:pour(:skim)) and inputs.has(:pour(:cream))
  for tool in [Tool.swab, :dropper(:purple), :pepper, :boat, :toothpick] {
    expect inputs.any(input => input is :press(_, used, _) and used == tool)
  }

  for input in inputs {
    if input is :press(hand, _, place) | :move(hand, place) {
      expect hand is :show(_) and place.length() < 0.91
    }
  }
}

test "a demo that's stopped lets go of everything, and starts again with fresh milk" {
  var demo = Demo(1)
  inputs = play(edit demo, each(1, 9, 20, 46))
  expect hands_still_pressed(inputs + demo.stop()).is_empty()
  expect demo.step().first() is some(:pour(_))
}

test "the demo dabs the first dish within a second" {
  var demo = Demo(1)
  inputs = play(edit demo, 1)
  expect inputs[0] is :press(_, :swab, _) and hands_still_pressed(inputs).size == 1
}
