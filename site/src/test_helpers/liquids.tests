// Helpers for tests of a liquid and its parts: meshes to try them on, and ways to measure them.
import shading { Vec2, vec2 }
import ../amounts { Cell }
import ../dye { Dye }
import ../flow { coarse }
import ../liquid { Liquid }
import ../mesh { Mesh }

// It's quick, and still fine enough to find a drop on.
pub const rough = Mesh { side: 48 }

// This is the smallest mesh, for a test that takes no notice of the dyes.
pub const tiny = Mesh { side: 8 }

// This one is for looking at single cells, around the one in column 8 of row 8.
pub const small = Mesh { side: 16 }
pub const middle = 136

pub fn dye_at(dye: Dye, x: F32, y: F32) -> Cell { dye.cells.items()[dye.mesh.cell_at(vec2(x, y))] }

// The mean of some measure of place, with each cell weighted by the dye in its top layer.
fn mean_on_top(dye: Dye, measure: fn(Vec2) -> F32) -> F64 {
  var moment = 0.0, on_top = 0.0
  for k, cell in dye.cells.items() {
    moment += F64(measure(dye.mesh.center(k))) * F64(cell.top)
    on_top += F64(cell.top)
  }

  moment / on_top
}

// How far to the right of the dish's middle a dye's top layer is, on average.
pub fn mean_x(dye: Dye) -> F64 { mean_on_top(dye, place => place.x) }

// How far from the middle it is, on average.
pub fn mean_distance(dye: Dye) -> F64 { mean_on_top(dye, place => place.length()) }

pub fn is_still(liquid: Liquid) -> Bool {
  every cell in 0..coarse.size() { liquid.flow.velocity_at(coarse.center(cell)).length() == 0 }
}

// How much motion the top layer has. Unlike its mean speed, this can't grow by spreading out.
pub fn energy(liquid: Liquid) -> F32 {
  var sum: F32 = 0
  for cell in 0..coarse.size() {
    sum += liquid.flow.velocity_at(coarse.center(cell)).length_squared()
  }

  sum
}
