// How far the milk moves in one step, in whole numbers.
import gpu
import ./amounts { depth, whole }
import ./mesh { Axis, Mesh }

must only panic explicitly

// The share of a cell's top layer that crosses an edge. It's negative if it goes left or up.
pub type Speed = i32 where -whole <= it <= whole

// The speeds through a cell's right and bottom edges.
pub data Current { across: Speed = 0, down: Speed = 0 }

// The share of a cell's lower layer that comes up or, if it's negative, of its top that goes down.
pub type Rise = i32 where -whole <= it <= whole

pub type Currents {
  pub readonly mesh: Mesh,
  edges: gpu.Buffer<Current>,
  pub readonly rises: gpu.Buffer<Rise>,
} where edges.size == mesh.size() and rises.size == mesh.size()

pub fn Currents.new(mesh: Mesh) -> Currents {
  claim result.mesh == mesh and result.are_still()

  Currents {
    mesh,
    edges: gpu.Buffer.filled(mesh.size(), Current {}),
    rises: gpu.Buffer.filled(mesh.size(), 0),
  }
}

// The speed from a cell toward the next one along an axis.
pub fn Currents.at(self, cell: Int, axis: Axis) -> Speed { speed_at(@edges.items(), cell, axis) }

fn speed_at(edges: [Current], cell: Int, axis: Axis) -> Speed {
  current = edges.get(cell) else return 0
  if axis is :across { current.across } else { current.down }
}

// Whether nothing flows through the side of the dish.
pub spec fn Currents.stay_inside(self) -> Bool {
  every cell in 0..@mesh.size() {
    every axis: Axis { @at(cell, axis) == 0 or @mesh.is_open(cell, axis) }
  }
}

pub spec fn Currents.are_still(self) -> Bool {
  every cell in 0..@mesh.size() {
    @at(cell, :across) == 0 and @at(cell, :down) == 0 and @rises.items()[cell] == 0
  }
}

// Takes each speed from `wanted`, apart from those that would go through the side of the dish.
pub fn Currents.set(edit self, wanted: pure fn(Size, Axis) -> Speed) {
  claim @stay_inside() and @mesh == old @mesh

  // These are separate loops because a proof can't follow one that may work in floats.
  mesh = @mesh
  @edges.each((cell, edit current) => {
    current = Current { across: wanted(cell, :across), down: wanted(cell, :down) }
  })

  @edges.each((cell, edit current) => {
    if not mesh.is_open(cell, :across) { current.across = 0 }
    if not mesh.is_open(cell, :down) { current.down = 0 }
  })

  @rises.each((cell, edit rise) => { rise = rise_at(@edges.items(), mesh, cell) })
}

// Milk wells up to fill a cell whose top layer is leaving, and sinks where the top layer gathers.
fn rise_at(edges: [Current], mesh: Mesh, cell: Size) -> Rise {
  leaving = speed_at(edges, cell, :across) + speed_at(edges, cell, :down)
  entering = speed_at(edges, cell - 1, :across) + speed_at(edges, cell - mesh.side, :down)
  gap = leaving - entering
  if gap > 0 { gap * whole / (depth * whole + gap) } else { gap * whole / (whole - gap) }
}
