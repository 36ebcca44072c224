// A dish and all that floats in it, which go away and come back together.
import ./boats { Fleet }
import ./dish { Dish, step_seconds, ticks_per_step }
import ./flow { Paddle }
import ./mesh { Mesh }
import ./milk { Milk }
import ./pepper { Pepper }
import ./substance { Substance }
import ./touch { Touch }

const swab_radius: F32 = 0.055
const toothpick_radius: F32 = 0.045

// How many times over a swab could saturate the surface under it, in a second.
const swab_soapiness: F32 = 45

// `full_after` is how many dabs there had been when the gauge first called the fat full.
pub data Dishful { dish: Dish, pepper: Pepper, fleet: Fleet, full_after: Size? = none }

pub spec fn Dishful.is_fresh(self) -> Bool {
  @dish.is_clean() and @fleet.is_empty() and @full_after is none
}

// Whether no substance has been lost, and none has been gained without a source in the milk.
// A tool that has been lifted isn't one.
pub spec fn Dishful.has_conserved(self, earlier: Dishful, touches: [Touch]) -> Bool {
  every substance: Substance {
    substance.is_kept(earlier.dish, @dish, @has_source_of(substance, touches))
  }
}

spec fn Dishful.has_source_of(self, substance: Substance, touches: [Touch]) -> Bool {
  (substance is :soap and not @fleet.is_empty())
    or any touch in touches { touch.is_down() and substance.is_carried_by(touch.tool) }
}

// Whether it's the same milk, its fat has kept what it caught, no boat has been launched, and any
// "Full after" is as it was.
pub spec fn Dishful.has_lasted(self, earlier: Dishful) -> Bool {
  @dish.milk == earlier.dish.milk
    and @dish.soap.fat_has_kept(earlier.dish.soap)
    and @fleet.launched == earlier.fleet.launched
    and (earlier.full_after is none or @full_after == earlier.full_after)
    and if earlier.dish.is_sound() { @dish.is_sound() }
}

// Whether the soap, the milk's motion and all that floats are exactly as they were.
spec fn Dishful.differs_only_in_color(self, earlier: Dishful) -> Bool {
  identical(@dish.soap, earlier.dish.soap)
    and identical(@dish.flow, earlier.dish.flow)
    and identical(@pepper, earlier.pepper)
    and identical(@fleet, earlier.fleet)
}

// `fine` is the mesh for the dyes.
pub fn Dishful.new(milk: Milk, fine: Mesh) -> Dishful {
  claim result.dish.milk == milk and result.is_fresh() and result.dish.is_sound()
  claim result.dish.red.mesh == fine

  Dishful { dish: Dish(milk, fine), pepper: Pepper(), fleet: Fleet() }
}

pub fn Dishful.step(edit self, touches: [Touch]) {
  claim @has_conserved(old self, touches) and @has_lasted(old self)
  claim @dish.soap.fat_has_caught(old @dish.soap) and @full_after == old @full_after
  claim @dish.soap.has_aged(old @dish.soap, ticks_per_step)

  @use_tools(touches)
  @dish.step()
  if not (@pepper.is_empty() and @fleet.is_empty()) { @move_floaters() }
}

fn Dishful.use_tools(edit self, touches: [Touch]) {
  claim @has_conserved(old self, touches) and @has_lasted(old self)
  claim @dish.soap.only_gained_on_top(old @dish.soap) and @dish.soap.has_aged(old @dish.soap, 0)

  for touch in touches.filter(touch => touch.is_down()) {
    invariant @has_conserved(old self, touches) and @has_lasted(old self)
    invariant @dish.soap.only_gained_on_top(old @dish.soap)
    invariant @dish.soap.has_aged(old @dish.soap, 0)

    @apply(touch)
  }
}

fn Dishful.move_floaters(edit self) {
  claim every substance: Substance {
    substance.is_kept(old @dish, @dish, substance is :soap and not old @fleet.is_empty())
  }

  claim @dish.soap.has_aged(old @dish.soap, 0)
  claim @has_lasted(old self)

  @pepper.step(@dish.flow)
  if not @fleet.is_empty() {
    @fleet.step(@dish)
    @dish.add_soap(place => @fleet.leak_at(place))
    @dish.stir(place => @fleet.paddle_at(place))
  }

  fine = @dish.red.mesh
  var furrows = @fleet.furrows(fine)
  @pepper.scratch(edit furrows, fine)
  @dish.plow(furrows)
}

fn Dishful.apply(edit self, touch: Touch) {
  claim every substance: Substance {
    substance.is_kept(old @dish, @dish, substance.is_carried_by(touch.tool))
  }

  claim @dish.soap.only_gained_on_top(old @dish.soap) and @dish.soap.has_aged(old @dish.soap, 0)
  claim @has_lasted(old self)
  claim if touch.tool is :dropper(_) { @differs_only_in_color(old self) }

  match touch.tool {
    :swab => {
      tip = touch.tip(swab_radius)
      @dish.add_soap(place => tip.cover(place) * swab_soapiness * step_seconds)
      @fleet.resoap(touch.at)
    }
    :dropper(coloring) => @dish.add_coloring(touch.drop(), coloring.recipe)
    :pepper => @pepper.shake(touch.at)
    :boat => {}  // It was launched by the press itself.
    :toothpick => {
      (tip, velocity) = (touch.tip(toothpick_radius), touch.velocity)
      @dish.stir(place => Paddle { velocity, grip: tip.cover(place) * 0.5 })
    }
  }
}
