// What several files of tests measure in a dish.
import ./flow { coarse }
import ./liquid { Liquid }

pub fn is_still(liquid: Liquid) -> Bool {
  every cell in 0..coarse.size() { liquid.flow.velocity_at(coarse.center(cell)).length() == 0 }
}

// How much motion the top layer has. Unlike its mean speed, this can't grow by spreading out.
pub fn energy(liquid: Liquid) -> F32 {
  var sum: F32 = 0
  for cell in 0..coarse.size() {
    sum += liquid.flow.velocity_at(coarse.center(cell)).length_squared()
  }

  sum
}
