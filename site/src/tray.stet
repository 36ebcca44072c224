// A lone dish or a pair, which is poured, set aside and brought back as one.
import shading { Vec2, Vec3 }
import ./dish { Dish }
import ./liquid { ticks_per_step }
import ./mesh { Mesh }
import ./milk { Milk }
import ./milk_choice { MilkChoice }
import ./spot { Spot }
import ./tally { Tally }
import ./tools { Tool }
import ./touch { Touch }

// Every touch goes into every dish, so one count of dabs does for them all.
pub data Tray { choice: MilkChoice, dishes: List<Dish>, dabs: Size = 0 }

// All that the page says of one dish.
pub data Reading { milk: Milk, tally: Tally = Tally {}, dabs: Size = 0, full_after: Size? = none }

pub spec fn Tray.is_sound(self) -> Bool {
  every dish in @dishes { dish.liquid.is_sound() }
}

pub spec fn Tray.is_fresh(self, choice: MilkChoice) -> Bool {
  @choice == choice
    and @dabs == 0
    and @dishes.map(dish => dish.liquid.milk) == choice.milks()
    and every dish in @dishes {
      dish.is_fresh() and dish.liquid.red.mesh == @dishes[0].liquid.red.mesh
    }
}

// Whether these are the same dishes as before, and their count hasn't fallen.
pub spec fn Tray.has_lasted(self, earlier: Tray) -> Bool {
  @choice == earlier.choice
    and @dishes.size == earlier.dishes.size
    and @dabs >= earlier.dabs
    and every k, before in earlier.dishes { @dishes[k].has_lasted(before) }
}

// Whether a swab has counted one, a boat has been launched in each dish, and nothing else has
// changed.
pub spec fn Tray.has_been_pressed(self, earlier: Tray, tool: Tool) -> Bool {
  @choice == earlier.choice
    and @dishes.size == earlier.dishes.size
    and @dabs == earlier.dabs + (if tool is :swab { 1 } else { 0 })
    and every k, before in earlier.dishes {
      identical(@dishes[k], Dish { ..before, fleet: @dishes[k].fleet })
        and if tool is :boat {
          @dishes[k].fleet.launched == before.fleet.launched + 1
        } else {
          identical(@dishes[k].fleet, before.fleet)
        }
    }
}

// Whether each dish, by itself, has kept its dyes and soap through a step with these touches.
pub spec fn Tray.has_stepped(self, earlier: Tray, touches: [Touch]) -> Bool {
  @dishes.size == earlier.dishes.size and every k, before in earlier.dishes {
    @dishes[k].has_conserved(before, touches)
      and @dishes[k].liquid.soap.fat_has_caught(before.liquid.soap)
      and @dishes[k].liquid.soap.has_aged(before.liquid.soap, ticks_per_step)
  }
}

// `fine` is the mesh for the dyes.
pub fn Tray.new(choice: MilkChoice, fine: Mesh) -> Tray {
  Tray { choice, dishes: choice.milks().map(milk => Dish(milk, fine)) }
}

pub fn Tray.add_coloring(edit self, spot: Spot, recipe: Vec3) {
  for edit dish in @dishes { dish.liquid.add_coloring(spot, recipe) }
}

// Does what a tool does at once. The rest comes in the steps for which it's down.
pub fn Tray.press(edit self, tool: Tool, place: Vec2) {
  claim @has_been_pressed(old self, tool)

  if tool is :swab { @dabs += 1 }
  if tool is :boat {
    for edit dish in @dishes { dish.fleet.launch(place) }
  }
}

pub fn Tray.step(edit self, touches: [Touch]) {
  // It's a fair test. Each dish takes one step of its own, from just where it was, with the same
  // touches as the other, and is left as that step left it.
  claim Dish.step.calls.size == @dishes.size
  claim before Dish.step(dish, given) {
    identical(given, touches) and identical(dish, (old @dishes)[Dish.step.calls.size])
  }

  claim every dish in @dishes {
    any Dish.step(stepped, _) returned _ { identical(stepped, dish) }
  }

  @dabs += touches.count(touch => touch.has_dabbed_again())
  for edit dish in @dishes { dish.step(touches) }
}

// Takes note of what the gauge says of each dish.
pub fn Tray.note(edit self, tallies: [Tally]) {
  for k, edit dish in @dishes {
    if tallies[k].phase() is :spent and dish.full_after is none { dish.full_after = @dabs }
  }
}

pub fn Tray.readings(self, tallies: [Tally]) -> List<Reading> {
  claim result.size == @dishes.size
  claim every k, reading in result {
    reading.dabs == @dabs
      and reading.milk == @dishes[k].liquid.milk
      and reading.full_after == @dishes[k].full_after
      and reading.tally == tallies[k]
  }

  List.filled_by(@dishes.size, k => Reading {
    milk: @dishes[k].liquid.milk,
    tally: tallies[k],
    dabs: @dabs,
    full_after: @dishes[k].full_after,
  })
}
