// What the experimenter has chosen and done, which the page's controls share with its main loop.
import shading { Vec2 }
import ./milk { Milk }
import ./paint/layers { Layer }
import ./paint/tabletop { dish_radius }
import ./tools { Tool }
import ./world { Input, World }

pub var tool = Tool.swab
pub var milk = Milk.cream
pub var layer = Layer.top

// These wait here until the next frame.
var inputs: List<Input> = []

pub fn pick_up(chosen: Tool) { @tool = chosen }

pub fn look_at(chosen: Layer) { @layer = chosen }

pub fn pour(chosen: Milk) {
  @milk = chosen
  @inputs.push(:pour(chosen))
}

pub fn press(hand: Int, place: Vec2) {
  if place.length() < dish_radius { @inputs.push(:press(hand, @tool, place)) }
}

// Only a hand's latest place matters, so moves don't pile up while there are no frames.
pub fn move(hand: Int, place: Vec2) {
  if @inputs.last() is some(:move(earlier, _)) and earlier == hand { _ = @inputs.pop() }
  @inputs.push(:move(hand, place))
}

pub fn release(hand: Int) { @inputs.push(:release(hand)) }

pub fn pass_inputs(edit world: World) {
  for input in replace(edit @inputs, []) { world.handle(input) }
}
