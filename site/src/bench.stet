// What the experimenter has chosen and done, which the page's controls share with its main loop.
import shading { Vec2 }
import ./demo { Demo }
import ./hand { Hand }
import ./milk { Milk }
import ./paint/layers { Layer }
import ./paint/tabletop { dish_radius }
import ./tools { Tool }
import ./world { Input }

pub var tool = Tool.swab
pub var milk = Milk.cream
pub var layer = Layer.top
pub var is_demonstrating = true

var demo = Demo(Random.below(1_000_000))

// These wait here until the next step.
var inputs: List<Input> = []

pub fn pick_up(chosen: Tool) {
  take_over()
  @tool = chosen
}

pub fn look_at(chosen: Layer) { @layer = chosen }

pub fn pour(chosen: Milk) {
  take_over()
  @milk = chosen

  // Soap would show nothing in plain milk, so a fresh dish starts with a dropper.
  if @tool is not :dropper(_) { @tool = :dropper(:red) }
  @inputs.push(:pour(chosen))
}

pub fn press(hand: Hand, place: Vec2) {
  if place.length() > dish_radius { return }
  take_over()
  @inputs.push(:press(hand, @tool, place))
}

// Only a hand's latest place matters, so moves don't pile up while there are no frames.
pub fn move(hand: Hand, place: Vec2) {
  if @inputs.last() is some(:move(earlier, _)) and earlier == hand { _ = @inputs.pop() }
  @inputs.push(:move(hand, place))
}

pub fn release(hand: Hand) { @inputs.push(:release(hand)) }

// A touch that was made while there was no dish to see isn't meant for the one that comes next.
pub fn forget_touches() { @inputs.retain(input => input is :pour(_)) }

pub fn toggle_demo() {
  if @is_demonstrating { take_over() } else { @is_demonstrating = true }
}

fn take_over() {
  @is_demonstrating = false
  @inputs.append(@demo.stop())
}

// All that's been done since the last step, by a person or by the demo.
pub fn take_inputs() -> List<Input> {
  if @is_demonstrating { @inputs.append(@demo.step()) }
  for input in @inputs {
    if input is :pour(poured) { @milk = poured }
  }

  replace(edit @inputs, [])
}
