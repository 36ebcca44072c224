// The dish, and everything that's in it or touching it.
import shading { Vec2, direction, vec3 }
import ./dish { Dish, Spot }
import ./mesh { Mesh }
import ./milk { Milk }

pub type World { pub readonly dish: Dish }

pub fn World.new(milk: Milk, fine: Mesh) -> World {
  var dish = Dish.new(milk, fine)
  recipes = [vec3(1, 0, 0), vec3(0, 1, 0), vec3(0, 0, 1)]
  for k in 0..16 {
    center = direction(F32(k) * 2.4) * (0.15 * F32(k + 1).sqrt())
    dish.add_coloring(Spot { center, radius: 0.085 }, recipes[k % 3] * 1.6)
  }

  World { dish }
}

pub fn World.dab(edit self, at: Vec2) {
  tip = Spot { center: at, radius: 0.055 }
  @dish.add_soap(place => tip.cover(place) * 0.5)
}

pub fn World.step(edit self) { @dish.step() }
