// A square mesh of cells that's laid over the round dish. Cells are numbered in rows from the top.

pub type Side = Int where 8 <= it <= 512
pub type Axis = across | down

pub data Mesh { side: Side }

pub fn Mesh.size(self) -> Int { @side * @side }

// How much to add to a cell's number to reach the next cell along an axis.
pub fn Mesh.stride(self, axis: Axis) -> Int {
  if axis is :across { 1 } else { @side }
}

// Whether a cell holds milk. The outermost cells never do, so a row can't leak into the next one.
pub fn Mesh.is_wet(self, cell: Int) -> Bool {
  if cell < 0 or cell >= @size() { return false }

  // These are measured in half cells, so that the middle of a cell is a whole number.
  side = i32(@side)
  (x, y) = (2 * (i32(cell) % side) + 1 - side, 2 * (i32(cell) / side) + 1 - side)
  x * x + y * y < (side - 2) * (side - 2)
}

// Whether milk can pass between a cell and the next one along an axis.
pub fn Mesh.is_open(self, cell: Int, axis: Axis) -> Bool {
  @is_wet(cell) and @is_wet(cell + @stride(axis))
}
