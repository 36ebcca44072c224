// How several files of tests play in a world that has no page.
import shading { vec2 }
import ./dish { step_seconds }
import ./dishful { Dishful }
import ./dye { Dye }
import ./tally { Tally, count_rows }
import ./tools { Tool }
import ./world { World }

pub fn lone(world: World) -> read Dishful { world.shown.dishful }

pub fn run_for(edit world: World, seconds: F32) {
  for _ in 0..(seconds / step_seconds).to_int_clamped() { world.step() }
}

pub fn tap(edit world: World, tool: Tool, x: F32, y: F32) {
  world.handle(:press(:pointer(1), tool, vec2(x, y)))
  world.handle(:release(:pointer(1)))
}

pub fn soap_tally(world: World) -> Tally { Tally.of(count_rows(lone(world).dish.soap).items()) }

pub fn soap_amount(world: World) -> Int {
  tally = soap_tally(world)
  tally.surface + tally.below + tally.bound
}

fn amount(dye: Dye) -> Int { dye.cells.items().sum(cell => Int(cell.both())) }

pub fn dye_amounts(world: World) -> [Int; 3] {
  [amount(lone(world).dish.red), amount(lone(world).dish.yellow), amount(lone(world).dish.blue)]
}
