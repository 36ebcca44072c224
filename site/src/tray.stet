// A lone dish or a pair, which is poured, set aside and brought back as one.
import shading { Vec2, Vec3 }
import ./dish { ticks_per_step }
import ./dishful { Dishful }
import ./mesh { Mesh }
import ./milk { Milk }
import ./serving { Serving }
import ./spot { Spot }
import ./tally { Tally }
import ./tools { Tool }
import ./touch { Touch }

// Every touch goes into every dish, so one count of dabs does for them all.
pub data Tray { serving: Serving, dishfuls: List<Dishful>, dabs: Size = 0 }

// All that the page says of one dish.
pub data Reading { milk: Milk, tally: Tally = Tally {}, dabs: Size = 0, full_after: Size? = none }

pub spec fn Tray.is_sound(self) -> Bool {
  every dishful in @dishfuls { dishful.dish.is_sound() }
}

pub spec fn Tray.is_fresh(self, serving: Serving) -> Bool {
  @serving == serving
    and @dabs == 0
    and @dishfuls.map(dishful => dishful.dish.milk) == serving.milks()
    and every dishful in @dishfuls {
      dishful.is_fresh() and dishful.dish.red.mesh == @dishfuls[0].dish.red.mesh
    }
}

// Whether these are the same dishes as before, and their count hasn't fallen.
pub spec fn Tray.has_lasted(self, earlier: Tray) -> Bool {
  @serving == earlier.serving
    and @dishfuls.size == earlier.dishfuls.size
    and @dabs >= earlier.dabs
    and every k, before in earlier.dishfuls { @dishfuls[k].has_lasted(before) }
}

// Whether a swab has counted one, a boat has been launched in each dish, and nothing else has
// changed.
pub spec fn Tray.has_been_pressed(self, earlier: Tray, tool: Tool) -> Bool {
  @serving == earlier.serving
    and @dishfuls.size == earlier.dishfuls.size
    and @dabs == earlier.dabs + (if tool is :swab { 1 } else { 0 })
    and every k, before in earlier.dishfuls {
      identical(@dishfuls[k], Dishful { ..before, fleet: @dishfuls[k].fleet })
        and if tool is :boat {
          @dishfuls[k].fleet.launched == before.fleet.launched + 1
        } else {
          identical(@dishfuls[k].fleet, before.fleet)
        }
    }
}

// Whether each dish, by itself, has kept its dyes and soap through a step with these touches.
pub spec fn Tray.has_stepped(self, earlier: Tray, touches: [Touch]) -> Bool {
  @dishfuls.size == earlier.dishfuls.size and every k, before in earlier.dishfuls {
    @dishfuls[k].has_conserved(before, touches)
      and @dishfuls[k].dish.soap.fat_has_caught(before.dish.soap)
      and @dishfuls[k].dish.soap.has_aged(before.dish.soap, ticks_per_step)
  }
}

// `fine` is the mesh for the dyes.
pub fn Tray.new(serving: Serving, fine: Mesh) -> Tray {
  Tray { serving, dishfuls: serving.milks().map(milk => Dishful(milk, fine)) }
}

pub fn Tray.add_coloring(edit self, spot: Spot, recipe: Vec3) {
  for edit dishful in @dishfuls { dishful.dish.add_coloring(spot, recipe) }
}

// Does what a tool does at once. The rest comes in the steps for which it's down.
pub fn Tray.press(edit self, tool: Tool, place: Vec2) {
  claim @has_been_pressed(old self, tool)

  if tool is :swab { @dabs += 1 }
  if tool is :boat {
    for edit dishful in @dishfuls { dishful.fleet.launch(place) }
  }
}

pub fn Tray.step(edit self, touches: [Touch]) {
  // It's a fair test. Each dish takes one step of its own, from just where it was, with the same
  // touches as the other, and is left as that step left it.
  claim Dishful.step.calls.size == @dishfuls.size
  claim before Dishful.step(dishful, given) {
    identical(given, touches) and identical(dishful, (old @dishfuls)[Dishful.step.calls.size])
  }

  claim every dishful in @dishfuls {
    any Dishful.step(stepped, _) returned _ { identical(stepped, dishful) }
  }

  @dabs += touches.count(touch => touch.has_dabbed_again())
  for edit dishful in @dishfuls { dishful.step(touches) }
}

// Takes note of what the gauge says of each dish.
pub fn Tray.note(edit self, tallies: [Tally]) {
  for k, edit dishful in @dishfuls {
    if tallies[k].phase() is :spent and dishful.full_after is none { dishful.full_after = @dabs }
  }
}

pub fn Tray.readings(self, tallies: [Tally]) -> List<Reading> {
  claim result.size == @dishfuls.size
  claim every k, reading in result {
    reading.dabs == @dabs
      and reading.milk == @dishfuls[k].dish.milk
      and reading.full_after == @dishfuls[k].full_after
      and reading.tally == tallies[k]
  }

  List.filled_by(@dishfuls.size, k => Reading {
    milk: @dishfuls[k].dish.milk,
    tally: tallies[k],
    dabs: @dabs,
    full_after: @dishfuls[k].full_after,
  })
}
