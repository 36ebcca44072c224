// What several files of tests measure in a dish.
import ./dish { Dish }
import ./flow { coarse }

pub fn is_still(dish: Dish) -> Bool {
  every cell in 0..coarse.size() { dish.flow.velocity_at(coarse.center(cell)).length() == 0 }
}

// How much motion the top layer has. Unlike its mean speed, this can't grow by spreading out.
pub fn energy(dish: Dish) -> F32 {
  var sum: F32 = 0
  for cell in 0..coarse.size() {
    sum += dish.flow.velocity_at(coarse.center(cell)).length_squared()
  }

  sum
}
