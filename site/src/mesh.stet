// A square mesh of cells that's laid over the round dish. Cells are numbered in rows from the top.
// A place in the dish is measured from its middle, in units of its radius, with y running down.
import shading { Vec2, vec2 }

pub type Side = Int where 8 <= it <= 512
pub type Axis = across | down

pub data Mesh { side: Side }

pub fn Mesh.size(self) -> Int { @side * @side }

// How much to add to a cell's number to reach the next cell along an axis.
pub fn Mesh.stride(self, axis: Axis) -> Int {
  if axis is :across { 1 } else { @side }
}

// Whether a cell holds milk. The outermost cells never do, so a row can't leak into the next one.
pub fn Mesh.is_wet(self, cell: Int) -> Bool {
  if cell < 0 or cell >= @size() { return false }

  // These are measured in half cells, so that the middle of a cell is a whole number.
  side = i32(@side)
  (x, y) = (2 * (i32(cell) % side) + 1 - side, 2 * (i32(cell) / side) + 1 - side)
  x * x + y * y < (side - 2) * (side - 2)
}

// Whether milk can pass between a cell and the next one along an axis.
pub fn Mesh.is_open(self, cell: Int, axis: Axis) -> Bool {
  @is_wet(cell) and @is_wet(cell + @stride(axis))
}

// Milk only passes, and the surface only pulls, between cells that really lie side by side.
pub proof fn open_edges_join_neighbors(mesh: Mesh, cell: Size, axis: Axis) {
  require mesh.is_open(cell, axis)

  spec (x, y) = (cell % mesh.side, cell / mesh.side)
  spec next = cell + mesh.stride(axis)
  claim (next % mesh.side, next / mesh.side)
    == if axis is :across { (x + 1, y) } else { (x, y + 1) }
}

pub fn Mesh.cell_width(self) -> F32 { 2 / F32(@side) }

pub fn Mesh.center(self, cell: Size) -> Vec2 {
  vec2(F32(cell % @side) + 0.5, F32(cell / @side) + 0.5) * @cell_width() - vec2(1, 1)
}

// The cell that a place is in, or the nearest one.
pub fn Mesh.cell_at(self, place: Vec2) -> Size {
  scaled = uv_of(place) * F32(@side)
  scaled.y.to_int_clamped(0, @side - 1) * @side + scaled.x.to_int_clamped(0, @side - 1)
}

// The middle of the edge between a cell and the next one along an axis.
pub fn Mesh.edge(self, cell: Size, axis: Axis) -> Vec2 {
  @center(cell) + axis.direction() * (@cell_width() / 2)
}

pub fn Axis.direction(self) -> Vec2 {
  if self is :across { vec2(1, 0) } else { vec2(0, 1) }
}

// Where a place is on a grid or a texture that covers the mesh.
pub fn uv_of(place: Vec2) -> Vec2 { (place + vec2(1, 1)) / 2 }

// Shortens a vector if it has to, as to keep a place inside the dish.
pub fn no_longer_than(vector: Vec2, limit: F32) -> Vec2 {
  vector * (limit / max(vector.length(), limit))
}
