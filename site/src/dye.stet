// One dye, in both layers of the whole dish. Other modules can only change it by these methods.
import gpu
import ./amounts { Cell, portion, total, transfer, whole }
import ./currents { Currents, Rise }
import ./mesh { Mesh }
import ./transport

must only panic explicitly

pub type Dye {
  pub readonly mesh: Mesh,
  pub readonly cells: gpu.Buffer<Cell>,
  spare: gpu.Buffer<Cell>,
} where cells.size == mesh.size() and spare.size == mesh.size()

pub spec fn Dye.amount(self) -> Int { total(@cells.items()) }

pub spec fn Dye.is_inside(self) -> Bool {
  every k, cell in @cells.items() { @mesh.is_wet(k) or cell == Cell {} }
}

// Whether every cell has at least as much as it had, in its two layers together.
pub spec fn Dye.has_lost_none(self, earlier: Dye) -> Bool {
  @mesh == earlier.mesh
    and every k, cell in earlier.cells.items() { @cells.items()[k].both() >= cell.both() }
}

pub fn Dye.new(mesh: Mesh) -> Dye {
  claim result.mesh == mesh and result.is_inside() and result.amount() == 0

  clean = gpu.Buffer.filled(mesh.size(), Cell {})
  Dye { mesh, cells: clean, spare: clean }
}

// Adds dye to each wet cell that has less than is wanted there.
pub fn Dye.top_up(edit self, wanted: gpu.Buffer<Cell>) {
  require wanted.size == @mesh.size()
  claim @mesh == old @mesh
  claim if old @is_inside() { @is_inside() }
  claim @has_lost_none(old self) and @amount() >= old @amount()
  claim every k, cell in old @cells.items() {
    if @mesh.is_wet(k) {
      @cells.items()[k].top == max(cell.top, wanted.items()[k].top)
        and @cells.items()[k].below == max(cell.below, wanted.items()[k].below)
    }
  }

  mesh = @mesh
  @cells.each((k, edit cell) => {
    if not mesh.is_wet(k) { return }
    least = wanted.items()[k]
    cell = Cell { top: max(cell.top, least.top), below: max(cell.below, least.below) }
  })
}

// Moves the dye with the milk: along both layers, and then up or down between them.
pub fn Dye.carry(edit self, currents: Currents) {
  proved require currents.mesh == @mesh
  claim @mesh == old @mesh
  claim @amount() == old @amount()
  claim if old @is_inside() and currents.stay_inside() { @is_inside() }

  transport.drift(edit @cells, edit @spare, currents)
  @cells.each((k, edit cell) => overturn(edit cell, currents.rises.items()[k]))
}

// Moves a share of each cell's top layer to the one below. The shares are plain numbers because a
// GPU can't scatter into a type that has a range.
pub fn Dye.push_under(edit self, shares: gpu.Buffer<i32>) {
  require shares.size == @mesh.size()
  claim @mesh == old @mesh
  claim @amount() == old @amount() and @has_lost_none(old self)
  claim if old @is_inside() { @is_inside() }

  @cells.each((k, edit cell) => overturn(edit cell, -shares.items()[k].clamp(0, whole)))
}

fn overturn(edit cell: Cell, rise: Rise) {
  if rise > 0 {
    transfer(edit cell.below, edit cell.top, portion(cell.below, rise))
  } else {
    transfer(edit cell.top, edit cell.below, portion(cell.top, -rise))
  }
}
