// What several files of tests measure in a dish.
import ./dish { Dish }
import ./flow { coarse }

pub fn is_still(dish: Dish) -> Bool {
  every cell in 0..coarse.size() { dish.flow.velocity_at(coarse.center(cell)).length() == 0 }
}
