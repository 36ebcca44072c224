// What the experimenter has chosen and done, which the page's controls share with its main loop.
import shading { Vec2 }
import ./dotting { Dotting }
import ./hand { Hand }
import ./milk_choice { MilkChoice }
import ./outline { Outline }
import ./paint/layers { Layer }
import ./paint/tabletop { dish_radius }
import ./show { Show }
import ./tools { Tool }
import ./world { Input }

// The page opens on this. So does the next world, if a pair is lost with the GPU.
const opening_milk = MilkChoice.cream

pub var tool = Tool.swab
pub var layer = Layer.top
pub var is_show_running = true

var show = Show(Random.below(1_000_000))
var dotting = Dotting()

// These wait here until the next step.
var inputs: List<Input> = []

// How the world will stand once it has handled them.
var outline = Outline { choice: opening_milk }
var has_world = false

pub live milk_choice = @outline.choice
pub live can_bring_back = @has_world and @outline.set_aside is not none

fn send(input: Input) {
  // Drops that were meant for one tray never fall into the next.
  if input.changes_tray() { @dotting.stop() }
  @outline = @outline.after(input)
  @inputs.push(input)
}

pub fn pick_up(chosen: Tool) {
  take_over()
  @tool = chosen
}

pub fn look_at(chosen: Layer) { @layer = chosen }

pub fn pour(chosen: MilkChoice) {
  take_over()

  // Soap would show nothing in plain milk, so a fresh dish starts with a dropper.
  if @tool is not :dropper(_) { @tool = :dropper(:red) }
  send(:pour(chosen))
}

pub fn bring_back() {
  if not @can_bring_back { return }
  take_over()
  send(:bring_back)
}

// A dab comes next, so this picks up the swab.
pub fn dot() {
  if @dotting.is_falling() { return }
  pick_up(:swab)
  if not @has_world { return }
  for input in @dotting.start() { send(input) }
}

pub fn press(hand: Hand, place: Vec2) {
  if place.length() > dish_radius { return }
  take_over()
  send(:press(hand, @tool, place))
}

// Only a hand's latest place matters, so moves don't pile up while there are no frames.
pub fn move(hand: Hand, place: Vec2) {
  if @inputs.last() is some(:move(earlier, _)) and earlier == hand { _ = @inputs.pop() }
  send(:move(hand, place))
}

pub fn release(hand: Hand) { send(:release(hand)) }

// A touch that was made while there was no dish to see isn't meant for the one that comes next.
// Returns what that one has to be.
pub fn start_world() -> MilkChoice {
  first = opening_after(@milk_choice)
  (@outline, @has_world) = (Outline { choice: first }, true)
  for input in replace(edit @inputs, []) {
    if input is :pour(_) { send(input) }
  }

  first
}

pub fn lose_world() {
  @dotting.stop()
  (@outline, @has_world) = (Outline { choice: opening_after(@milk_choice) }, false)
}

// The opening dish is always a lone one.
fn opening_after(lost: MilkChoice) -> MilkChoice {
  if lost is :both { opening_milk } else { lost }
}

pub fn toggle_show() {
  if @is_show_running { take_over() } else { @is_show_running = true }
}

fn take_over() {
  @is_show_running = false
  for input in @show.stop() { send(input) }
}

// All that's been done since the last step, by a person or by the show.
pub fn take_inputs() -> List<Input> {
  if @is_show_running {
    for input in @show.step() { send(input) }
  }

  for input in @dotting.step() { send(input) }
  replace(edit @inputs, [])
}
