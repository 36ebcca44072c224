// All the soap in the dish. It's on the surface, below it or bound to fat, and other modules can
// only change it by these methods.
import gpu
import ./amounts { Amount, Cell, Share, capacity, portion, total, transfer }
import ./currents { Currents, Rise }
import ./mesh { Axis, Mesh }
import ./tension
import ./transport

must only panic explicitly

// `fat` is how much soap one cell's fat can bind. The rest are the shares of the loose soap that,
// in one step, go below the surface, come back up to it, and are caught by the fat.
pub data Chemistry { fat: Amount, sinking: Share, surfacing: Share, binding: Share }

// The top of each cell in `loose` is the surface. `ticks` counts the times that the soap has been
// carried, and `gained_at` has what that count was when each cell last got new soap.
pub type Soap {
  pub readonly mesh: Mesh,
  pub readonly chemistry: Chemistry,
  pub readonly loose: gpu.Buffer<Cell>,
  pub readonly bound: gpu.Buffer<Amount>,
  pub readonly ticks: Size = 0,
  pub readonly gained_at: gpu.Buffer<Size?>,
  spare: gpu.Buffer<Cell>,
} where loose.size == bound.size == gained_at.size == spare.size == mesh.size()
  // A type's own claim can't read a Buffer, so `new` starts these off and each method keeps them.
  claim every method {
    @fat_has_kept(old self) and (if old @fits_in_fat() { @fits_in_fat() })
  }
  claim every method {
    if old @is_quiet_for(0) { @is_quiet_for(0) }
  }

pub spec fn Soap.amount(self) -> Int { total(@loose.items()) + @bound.items().sum() }

pub spec fn Soap.is_inside(self) -> Bool {
  every k in 0..@mesh.size() {
    @mesh.is_wet(k) or (@loose.items()[k] == Cell {} and @bound.items()[k] == 0)
  }
}

pub spec fn Soap.fits_in_fat(self) -> Bool {
  every caught in @bound.items() { caught <= @chemistry.fat }
}

// Whether every wet cell has the same soap as the others, on the surface, below it and bound.
pub spec fn Soap.is_even(self) -> Bool {
  every j in 0..@mesh.size() {
    every k in 0..@mesh.size() {
      if @mesh.is_wet(j) and @mesh.is_wet(k) {
        @loose.items()[j] == @loose.items()[k] and @bound.items()[j] == @bound.items()[k]
      }
    }
  }
}

// Whether the fat is the same fat, and still has all that it had caught.
pub spec fn Soap.fat_has_kept(self, earlier: Soap) -> Bool {
  @mesh == earlier.mesh
    and @chemistry == earlier.chemistry
    and every k in 0..@mesh.size() { @bound.items()[k] >= earlier.bound.items()[k] }
}

// Whether the fat has caught more in each cell where it had room, and had soap below the surface.
pub spec fn Soap.fat_has_caught(self, earlier: Soap) -> Bool {
  @mesh == earlier.mesh and every k, caught in earlier.bound.items() {
    if earlier.loose.items()[k].below > 0 and caught < earlier.chemistry.fat {
      @bound.items()[k] > caught
    }
  }
}

// Whether the only change is that there may be more soap on the surface.
pub spec fn Soap.only_gained_on_top(self, earlier: Soap) -> Bool {
  @mesh == earlier.mesh
    and @bound.items() == earlier.bound.items()
    and every k, cell in earlier.loose.items() {
      @loose.items()[k].top >= cell.top and @loose.items()[k].below == cell.below
    }
}

// Whether no cell has had new soap for this many ticks.
pub spec fn Soap.is_quiet_for(self, ticks: Int) -> Bool {
  every gain in @gained_at.items() {
    if gain is some(tick) { @ticks - tick >= ticks }
  }
}

// Whether this many ticks have passed, and no gain has been noted unless there's more soap.
pub spec fn Soap.has_aged(self, earlier: Soap, ticks: Int) -> Bool {
  @ticks == earlier.ticks + ticks
    and (@amount() > earlier.amount() or @gained_at.items() == earlier.gained_at.items())
}

pub fn Soap.new(mesh: Mesh, chemistry: Chemistry) -> Soap {
  claim result.mesh == mesh and result.chemistry == chemistry and result.amount() == 0
  claim result.is_inside() and result.fits_in_fat() and result.is_quiet_for(0)

  clean = gpu.Buffer.filled(mesh.size(), Cell {})
  Soap {
    mesh,
    chemistry,
    loose: clean,
    bound: gpu.Buffer.filled(mesh.size(), 0),
    gained_at: gpu.Buffer.filled(mesh.size(), none),
    spare: clean,
  }
}

// Puts soap on the surface of each wet cell. This is the only way that any gets into the dish.
pub fn Soap.add(edit self, doses: gpu.Buffer<Amount>) {
  require doses.size == @mesh.size()
  claim @only_gained_on_top(old self) and @amount() >= old @amount() and @has_aged(old self, 0)
  claim if old @is_inside() { @is_inside() }
  claim every k, cell in old @loose.items() {
    @loose.items()[k].top
      == (if @mesh.is_wet(k) { min(cell.top + doses.items()[k], capacity) } else { cell.top })
  }

  (mesh, now) = (@mesh, @ticks)
  @loose.each_with(edit @gained_at, (k, edit cell, edit gained_at) => {
    before = cell.top
    if mesh.is_wet(k) { cell.top = min(cell.top + doses.items()[k], capacity) }
    if cell.top > before { gained_at = now }
  })
}

// Moves the loose soap with the milk, and lets it sink, come back up and be caught.
pub fn Soap.carry(edit self, currents: Currents) {
  proved require currents.mesh == @mesh
  claim @mesh == old @mesh
  claim @amount() == old @amount() and @has_aged(old self, 1)
  claim @fat_has_caught(old self)

  // In still milk, sinking and being caught can't make even soap uneven, and so start a pull.
  claim if old @is_even() and currents.are_still() { @is_even() }
  claim if old @is_inside() and currents.stay_inside() { @is_inside() }

  // The fat never lets go of soap, and never takes more than it can hold.
  claim every k, before in old @bound.items() {
    before <= @bound.items()[k] <= max(before, @chemistry.fat)
  }

  transport.drift(edit @loose, edit @spare, currents)
  react_everywhere(edit @loose, edit @bound, currents, @chemistry)
  @ticks += 1
}

fn react_everywhere(
  edit loose: gpu.Buffer<Cell>,
  edit bound: gpu.Buffer<Amount>,
  currents: Currents,
  chemistry: Chemistry,
) {
  require loose.size == currents.mesh.size(), bound.size == loose.size
  claim loose.size == old loose.size and bound.size == old bound.size
  claim total(loose.items()) + bound.items().sum()
    == total(old loose.items()) + (old bound.items()).sum()
  claim every k, before in old bound.items() {
    before <= bound.items()[k] <= max(before, chemistry.fat)
  }

  claim every k, cell in old loose.items() {
    if cell == Cell {} {
      loose.items()[k] == cell and bound.items()[k] == (old bound.items())[k]
    }
  }

  claim every k, caught in old bound.items() {
    if (old loose.items())[k].below > 0 and caught < chemistry.fat { bound.items()[k] > caught }
  }

  claim every k, cell in old loose.items() {
    (loose.items()[k], bound.items()[k])
      == reacted(cell, (old bound.items())[k], currents.rises.items()[k], chemistry)
  }

  loose.each_with(edit bound, (k, edit cell, edit caught) => {
    react(edit cell, edit caught, currents.rises.items()[k], chemistry)
  })
}

// What becomes of a cell depends on these alone, and not on where it is.
spec fn reacted(cell: Cell, bound: Amount, rise: Rise, chemistry: Chemistry) -> (Cell, Amount) {
  var after = cell, caught: Amount = bound
  react(edit after, edit caught, rise, chemistry)
  (after, caught)
}

fn react(edit cell: Cell, edit bound: Amount, rise: Rise, chemistry: Chemistry) {
  claim cell.both() + bound == old cell.both() + old bound

  // Fat that has room always catches some of the soap that's below the surface.
  claim if old cell.below > 0 and old bound < chemistry.fat { bound > old bound }

  // The extra unit in these two keeps the last traces from being rounded down and staying for ever.
  room = max(chemistry.fat - bound, 0)
  transfer(edit cell.below, edit bound, min(portion(cell.below, chemistry.binding) + 1, room))
  transfer(edit cell.top, edit cell.below, min(portion(cell.top, chemistry.sinking) + 1, cell.top))

  // Soap floats, so a current can bring it up but can't take it under.
  transfer(edit cell.below, edit cell.top, portion(cell.below, max(chemistry.surfacing, rise)))
}

// Whether new soap has gone into a cell less than this many ticks ago.
pub fn Soap.has_gained_within(self, cell: Size, ticks: Size) -> Bool {
  require cell < @mesh.size()

  @gained_at.items()[cell] is some(tick) and @ticks - tick < ticks
}

pub fn Soap.on_surface(self, cell: Int) -> Amount {
  claim if 0 <= cell < @mesh.size() { result == @loose.items()[cell].top }

  @loose.items().get(cell)?.top else 0
}

// How hard the surface is pulled from a cell toward the next one along an axis.
pub fn Soap.pull(self, cell: Int, axis: Axis) -> i32 {
  spec here = @on_surface(cell)
  spec there = @on_surface(cell + @mesh.stride(axis))
  claim if result > 0 { there < here }
  claim if result < 0 { here < there }
  claim if @mesh.is_open(cell, axis) and here != there and min(here, there) < tension.saturated {
    result != 0
  }

  if not @mesh.is_open(cell, axis) { return 0 }
  tension.pull(@on_surface(cell), @on_surface(cell + @mesh.stride(axis)))
}

pub proof fn even_soap_pulls_nowhere(soap: Soap, level: Amount, cell: Size, axis: Axis) {
  require every k in 0..soap.mesh.size() { not soap.mesh.is_wet(k) or soap.on_surface(k) == level }
  claim soap.pull(cell, axis) == 0
}
