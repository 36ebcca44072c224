// Helpers for tests that play in a world with no page. Those whose names end with `_in` measure one
// dish, and `lone` gets that from a world.
import shading { Vec2, vec2 }
import ../dish { Dish }
import ../dye { Dye }
import ../liquid { step_seconds }
import ../milk_choice { MilkChoice }
import ../tally { Tally, count_rows }
import ../tools { Tool }
import ../world { Input, World }
import ./liquids { energy }

pub fn lone(world: World) -> read Dish {
  require world.shown.dishes.size == 1

  world.shown.dishes[0]
}

pub fn run_for(edit world: World, seconds: F32) {
  for _ in 0..(seconds / step_seconds).to_int_clamped() { world.step() }
}

pub fn tap(edit world: World, tool: Tool, x: F32, y: F32) {
  world.handle(:press(:pointer(1), tool, vec2(x, y)))
  world.handle(:release(:pointer(1)))
}

// Handles any input, as in a window that keeps its size.
pub fn handle(edit world: World, input: Input) {
  same_mesh = world.shown.dishes[0].liquid.red.mesh
  world.handle(input, fine: if input is :pour(_) { same_mesh } else { none })
}

pub fn pour(edit world: World, choice: MilkChoice) { handle(edit world, :pour(choice)) }

// Plays as the page does, which reads the gauge five times a second.
pub fn watch_for(edit world: World, seconds: Int) {
  for _ in 0..seconds * 5 {
    for _ in 0..12 { world.step() }
    world.note(tally_each_dish(world))
  }
}

pub fn tally_in(dish: Dish) -> Tally { Tally.of(count_rows(dish.liquid.soap).items()) }

pub fn tally_each_dish(world: World) -> List<Tally> { world.shown.dishes.map(tally_in) }

pub fn soap_in(dish: Dish) -> Int {
  tally = tally_in(dish)
  tally.surface + tally.below + tally.bound
}

fn amount(dye: Dye) -> Int { dye.cells.items().sum(cell => Int(cell.both())) }

pub fn dyes_in(dish: Dish) -> [Int; 3] {
  [amount(dish.liquid.red), amount(dish.liquid.yellow), amount(dish.liquid.blue)]
}

pub fn flakes_in(dish: Dish) -> List<Vec2> {
  dish.pepper.flakes.items().filter_map(slot => slot?.at)
}

pub fn are_twins(a: Dish, b: Dish) -> Bool {
  a.liquid.milk == b.liquid.milk
    and a.liquid.red.cells.items() == b.liquid.red.cells.items()
    and a.liquid.yellow.cells.items() == b.liquid.yellow.cells.items()
    and a.liquid.blue.cells.items() == b.liquid.blue.cells.items()
    and a.liquid.soap.loose.items() == b.liquid.soap.loose.items()
    and a.liquid.soap.bound.items() == b.liquid.soap.bound.items()
    and a.pepper.flakes.items() == b.pepper.flakes.items()
    and a.fleet.boats.items() == b.fleet.boats.items()
    and tally_in(a) == tally_in(b)
    and energy(a.liquid) == energy(b.liquid)
}
