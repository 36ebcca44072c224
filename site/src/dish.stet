// One dish: its liquid and all that floats on that, and what each tool does to them.
import ./boats { Fleet }
import ./flow { Paddle }
import ./liquid { Liquid, step_seconds, ticks_per_step }
import ./mesh { Mesh }
import ./milk { Milk }
import ./pepper { Pepper }
import ./substance { Substance }
import ./touch { Touch }

const swab_radius: F32 = 0.055
const toothpick_radius: F32 = 0.045

// How many times over a swab could saturate the surface under it, in a second.
const swab_soapiness: F32 = 45

// `full_after` is how many dabs there had been when the gauge first called the fat full.
pub data Dish { liquid: Liquid, pepper: Pepper, fleet: Fleet, full_after: Size? = none }

pub spec fn Dish.is_fresh(self) -> Bool {
  @liquid.is_clean() and @fleet.is_empty() and @full_after is none
}

// Whether no substance has been lost, and none has been gained without a source in the milk.
// A tool that has been lifted isn't one.
pub spec fn Dish.has_conserved(self, earlier: Dish, touches: [Touch]) -> Bool {
  every substance: Substance {
    substance.is_kept(earlier.liquid, @liquid, @has_source_of(substance, touches))
  }
}

spec fn Dish.has_source_of(self, substance: Substance, touches: [Touch]) -> Bool {
  (substance is :soap and not @fleet.is_empty())
    or any touch in touches { touch.is_down() and substance.is_carried_by(touch.tool) }
}

// Whether it's the same milk, its fat has kept what it caught, no boat has been launched, and any
// "Full after" is as it was.
pub spec fn Dish.has_lasted(self, earlier: Dish) -> Bool {
  @liquid.milk == earlier.liquid.milk
    and @liquid.soap.fat_has_kept(earlier.liquid.soap)
    and @fleet.launched == earlier.fleet.launched
    and (earlier.full_after is none or @full_after == earlier.full_after)
    and if earlier.liquid.is_sound() { @liquid.is_sound() }
}

// Whether the soap, the milk's motion and all that floats are exactly as they were.
spec fn Dish.differs_only_in_color(self, earlier: Dish) -> Bool {
  identical(@liquid.soap, earlier.liquid.soap)
    and identical(@liquid.flow, earlier.liquid.flow)
    and identical(@pepper, earlier.pepper)
    and identical(@fleet, earlier.fleet)
}

// `fine` is the mesh for the dyes.
pub fn Dish.new(milk: Milk, fine: Mesh) -> Dish {
  claim result.liquid.milk == milk and result.is_fresh() and result.liquid.is_sound()
  claim result.liquid.red.mesh == fine

  Dish { liquid: Liquid(milk, fine), pepper: Pepper(), fleet: Fleet() }
}

pub fn Dish.step(edit self, touches: [Touch]) {
  claim @has_conserved(old self, touches) and @has_lasted(old self)
  claim @liquid.soap.fat_has_caught(old @liquid.soap) and @full_after == old @full_after
  claim @liquid.soap.has_aged(old @liquid.soap, ticks_per_step)

  @use_tools(touches)
  @liquid.step()
  if not (@pepper.is_empty() and @fleet.is_empty()) { @move_floaters() }
}

fn Dish.use_tools(edit self, touches: [Touch]) {
  claim @has_conserved(old self, touches) and @has_lasted(old self)
  claim @liquid.soap.only_gained_on_top(old @liquid.soap)
    and @liquid.soap.has_aged(old @liquid.soap, 0)

  for touch in touches.filter(touch => touch.is_down()) {
    invariant @has_conserved(old self, touches) and @has_lasted(old self)
    invariant @liquid.soap.only_gained_on_top(old @liquid.soap)
    invariant @liquid.soap.has_aged(old @liquid.soap, 0)

    @apply(touch)
  }
}

fn Dish.move_floaters(edit self) {
  claim every substance: Substance {
    substance.is_kept(old @liquid, @liquid, substance is :soap and not old @fleet.is_empty())
  }

  claim @liquid.soap.has_aged(old @liquid.soap, 0)
  claim @has_lasted(old self)

  @pepper.step(@liquid.flow)
  if not @fleet.is_empty() {
    @fleet.step(@liquid)
    @liquid.add_soap(place => @fleet.leak_at(place))
    @liquid.stir(place => @fleet.paddle_at(place))
  }

  fine = @liquid.red.mesh
  var furrows = @fleet.furrows(fine)
  @pepper.scratch(edit furrows, fine)
  @liquid.plow(furrows)
}

fn Dish.apply(edit self, touch: Touch) {
  claim every substance: Substance {
    substance.is_kept(old @liquid, @liquid, substance.is_carried_by(touch.tool))
  }

  claim @liquid.soap.only_gained_on_top(old @liquid.soap)
    and @liquid.soap.has_aged(old @liquid.soap, 0)
  claim @has_lasted(old self)
  claim if touch.tool is :dropper(_) { @differs_only_in_color(old self) }

  match touch.tool {
    :swab => {
      tip = touch.tip(swab_radius)
      @liquid.add_soap(place => tip.cover(place) * swab_soapiness * step_seconds)
      @fleet.resoap(touch.at)
    }
    :dropper(coloring) => @liquid.add_coloring(touch.drop(), coloring.recipe)
    :pepper => @pepper.shake(touch.at)
    :boat => {}  // It was launched by the press itself.
    :toothpick => {
      (tip, velocity) = (touch.tip(toothpick_radius), touch.velocity)
      @liquid.stir(place => Paddle { velocity, grip: tip.cover(place) * 0.5 })
    }
  }
}
