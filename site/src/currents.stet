// How far the milk moves in one step, in whole numbers.
import gpu
import ./amounts { whole }
import ./mesh { Axis, Mesh }

// The share of a cell's top layer that crosses an edge. It's negative if it goes left or up.
pub type Speed = i32 where -whole <= it <= whole

// The speeds through a cell's right and bottom edges.
pub data Current { across: Speed = 0, down: Speed = 0 }

pub type Currents { pub readonly mesh: Mesh, edges: gpu.Buffer<Current> }
  where edges.size == mesh.size()

pub fn Currents.new(mesh: Mesh) -> Currents {
  Currents { mesh, edges: gpu.Buffer.filled(mesh.size(), Current {}) }
}

// The speed from a cell toward the next one along an axis.
pub fn Currents.at(self, cell: Int, axis: Axis) -> Speed {
  if cell < 0 or cell >= @edges.size { return 0 }
  current = @edges.items()[cell]
  if axis is :across { current.across } else { current.down }
}

// Whether nothing flows through the side of the dish.
pub spec fn Currents.stay_inside(self) -> Bool {
  every cell in 0..@mesh.size() {
    every axis: Axis { @at(cell, axis) == 0 or @mesh.is_open(cell, axis) }
  }
}

// Takes each speed from `wanted`, apart from those that would go through the side of the dish.
pub fn Currents.set(edit self, wanted: pure fn(Int, Axis) -> Speed) {
  claim @stay_inside() and @mesh == old @mesh

  mesh = @mesh
  @edges.each((cell, edit current) => {
    current = Current {
      across: if mesh.is_open(cell, :across) { wanted(cell, :across) } else { 0 },
      down: if mesh.is_open(cell, :down) { wanted(cell, :down) } else { 0 },
    }
  })
}
