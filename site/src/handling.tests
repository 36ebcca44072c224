// How several files of tests play in a world that has no page.
import shading { Vec2, vec2 }
import ./dish { step_seconds }
import ./dishful { Dishful }
import ./dye { Dye }
import ./probes { energy }
import ./tally { Tally, count_rows }
import ./tools { Tool }
import ./world { World }

pub fn lone(world: World) -> read Dishful {
  require world.shown.dishfuls.size == 1

  world.shown.dishfuls[0]
}

pub fn run_for(edit world: World, seconds: F32) {
  for _ in 0..(seconds / step_seconds).to_int_clamped() { world.step() }
}

pub fn tap(edit world: World, tool: Tool, x: F32, y: F32) {
  world.handle(:press(:pointer(1), tool, vec2(x, y)))
  world.handle(:release(:pointer(1)))
}

// Plays as the page does, which reads the gauge five times a second.
pub fn watch_for(edit world: World, seconds: Int) {
  for _ in 0..seconds * 5 {
    for _ in 0..12 { world.step() }
    world.note(tallies(world))
  }
}

pub fn tally_in(dishful: Dishful) -> Tally { Tally.of(count_rows(dishful.dish.soap).items()) }

pub fn tallies(world: World) -> List<Tally> { world.shown.dishfuls.map(tally_in) }

pub fn soap_tally(world: World) -> Tally { tally_in(lone(world)) }

pub fn soap_in(dishful: Dishful) -> Int {
  tally = tally_in(dishful)
  tally.surface + tally.below + tally.bound
}

pub fn soap_amount(world: World) -> Int { soap_in(lone(world)) }

fn amount(dye: Dye) -> Int { dye.cells.items().sum(cell => Int(cell.both())) }

pub fn dyes_in(dishful: Dishful) -> [Int; 3] {
  [amount(dishful.dish.red), amount(dishful.dish.yellow), amount(dishful.dish.blue)]
}

pub fn dye_amounts(world: World) -> [Int; 3] { dyes_in(lone(world)) }

pub fn flakes_in(dishful: Dishful) -> List<Vec2> {
  dishful.pepper.flakes.items().filter_map(slot => slot?.at)
}

pub fn are_twins(a: Dishful, b: Dishful) -> Bool {
  a.dish.milk == b.dish.milk
    and a.dish.red.cells.items() == b.dish.red.cells.items()
    and a.dish.yellow.cells.items() == b.dish.yellow.cells.items()
    and a.dish.blue.cells.items() == b.dish.blue.cells.items()
    and a.dish.soap.loose.items() == b.dish.soap.loose.items()
    and a.dish.soap.bound.items() == b.dish.soap.bound.items()
    and a.pepper.flakes.items() == b.pepper.flakes.items()
    and a.fleet.boats.items() == b.fleet.boats.items()
    and tally_in(a) == tally_in(b)
    and energy(a.dish) == energy(b.dish)
}
