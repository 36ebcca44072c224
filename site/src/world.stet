// The dish, and everything that's in it or touching it.
import shading { Vec2 }
import ./boats { Fleet }
import ./dish { Dish, step_seconds, ticks_per_step }
import ./flow { Paddle }
import ./hand { Hand }
import ./mesh { Mesh }
import ./milk { Milk }
import ./outline { Outline }
import ./pepper { Pepper }
import ./spot { Spot }
import ./substance { Substance }
import ./tools { Coloring, Tool }
import ./touch { Touch, usual_drop }

const pouring_seconds: F32 = 0.9
const swab_radius: F32 = 0.055
const toothpick_radius: F32 = 0.045

// How many times over a swab could saturate the surface under it, in a second.
const swab_soapiness: F32 = 45

// What an experimenter can do. Several hands can be at work at once.
pub type Input =
  | press(hand: Hand, tool: Tool, place: Vec2)
  | move(hand: Hand, place: Vec2)
  | release(hand: Hand)
  | pour(Milk)
  | bring_back

// The last dish stays in the picture for a moment, while fresh milk spreads over it.
pub type OldDish { pub readonly dish: Dish, pub readonly covered: F32 = 0.0 }

// A dish and all that floats in it, which go away and come back together.
pub data Dishful { dish: Dish, pepper: Pepper, fleet: Fleet }

// `is_own` says whether a person has pressed a tool in the dish. Only such a dish is ever set
// aside. `next_mesh` is the mesh that the next fresh dish will have for its dyes.
pub type World {
  pub readonly dish: Dish,
  pub readonly pepper: Pepper,
  pub readonly fleet: Fleet,
  pub readonly touches: List<Touch> = [],
  pub readonly old_dish: OldDish? = none,
  pub readonly is_own: Bool = false,
  pub readonly set_aside: Dishful? = none,
  pub next_mesh: Mesh,
}
  claim every method {
    if are_sound(old @dish, old @old_dish, old @set_aside) {
      are_sound(@dish, @old_dish, @set_aside)
    }
  }
  claim every method except [handle, pour, bring_back] { @dish.soap.fat_has_kept(old @dish.soap) }
  // No time passes for the dish that's set aside, and nothing gets into it or out of it.
  claim every method except [handle, pour, bring_back] {
    identical(@set_aside, old @set_aside)
      and @is_own == old @is_own
      and @dish.milk == old @dish.milk
  }

pub spec fn World.is_sound(self) -> Bool { are_sound(@dish, @old_dish, @set_aside) }

// The last dish counts too, for as long as it's in the picture, and so does one that may return.
spec fn are_sound(dish: Dish, old_dish: OldDish?, set_aside: Dishful?) -> Bool {
  dish.is_sound()
    and (if old_dish is some(last) { last.dish.is_sound() })
    and (if set_aside is some(kept) { kept.dish.is_sound() })
}

pub spec fn World.is_fresh(self, milk: Milk) -> Bool {
  @dish.milk == milk and @dish.is_clean() and @touches.is_empty() and @fleet.is_empty()
}

spec fn World.shows(self, dishful: Dishful) -> Bool {
  identical(dishful, Dishful { dish: @dish, pepper: @pepper, fleet: @fleet })
}

spec fn World.outline(self) -> Outline {
  Outline { milk: @dish.milk, is_own: @is_own, set_aside: @set_aside?.dish.milk }
}

// The tools that someone has put to the milk, and that haven't gone yet.
spec fn World.tools(self) -> [Tool] { @touches.map(touch => touch.tool) }

// Whether this tool is one of them.
pub spec fn World.is_using(self, tool: Tool) -> Bool {
  any touch in @touches { touch.tool == tool }
}

// Whether no substance has been lost, and none has been gained without a source in the milk.
// A tool that has been lifted isn't one.
pub spec fn World.has_conserved(self, earlier: World) -> Bool {
  every substance: Substance {
    substance.is_kept(earlier.dish, @dish, @has_source_of(substance))
  }
}

spec fn World.has_source_of(self, substance: Substance) -> Bool {
  (substance is :soap and not @fleet.is_empty())
    or any touch in @touches { touch.is_down() and substance.is_carried_by(touch.tool) }
}

pub fn World.new(milk: Milk, fine: Mesh) -> World {
  claim result.is_fresh(milk) and result.is_sound() and result.outline() == Outline { milk }

  World { dish: Dish(milk, fine), pepper: Pepper(), fleet: Fleet(), next_mesh: fine }
}

// Adds a whole drop at once, with no dropper.
pub fn World.add_drop(edit self, coloring: Coloring, place: Vec2) {
  @dish.add_coloring(Spot { center: place, radius: usual_drop }, coloring.recipe)
}

pub fn World.handle(edit self, input: Input) {
  // Only a change of dish does anything to the dish before the next step, and it removes every
  // tool.
  claim match (input, old @set_aside) {
    (:pour(milk), _) => @is_fresh(milk)
    (:bring_back, some(kept)) => @shows(kept) and @touches.is_empty() and @old_dish is none
    (:bring_back, none) => identical(self, old self)
    else => identical(@dish, old @dish)
  }

  // A person's dish is set aside whole when it makes way, and no other dish ever takes its place.
  spec is_returning = input is :bring_back and old @set_aside is not none
  claim if old @is_own and (input is :pour(_) or is_returning) {
    @set_aside is some(kept) and (old self).shows(kept)
  } else if is_returning {
    @set_aside is none
  } else {
    identical(@set_aside, old @set_aside)
  }

  // A picture is never lost to a dish that no person has touched.
  claim if old @set_aside is some(picture) and not old @is_own {
    @shows(picture) or identical(@set_aside, old @set_aside)
  }

  claim @is_own == match input {
    :press(:pointer(_) | :keyboard, _, _) => true
    :pour(_) => false
    else => old @is_own or is_returning
  }

  // The buttons can go by an outline that's been given the same inputs.
  claim @outline() == (old @outline()).after(input)

  // A press brings in just the tool or the boat that was pressed, and nothing else brings any.
  claim match input {
    :press(_, tool, _) => @tools() == old @tools() + [tool]
    :move(_, _) | :release(_) => @tools() == old @tools()
    :pour(_) | :bring_back => true
  }

  claim if input is :press(_, :boat, _) {
    @fleet.launched == old @fleet.launched + 1
  } else {
    input is :pour(_) | :bring_back or identical(@fleet, old @fleet)
  }

  match input {
    :press(hand, tool, place) => {
      // A browser doesn't always report the release of the last press.
      @handle_release(hand)
      @touches.push(Touch(hand, tool, place))
      if hand.is_a_persons() { @is_own = true }
      if tool is :boat { @fleet.launch(place) }
    }
    :move(hand, place) => {
      for edit touch in @touches {
        if touch.holder == hand { touch.move_to(place) }
      }
    }
    :release(hand) => @handle_release(hand)
    :pour(milk) => @pour(milk)
    :bring_back => @bring_back()
  }
}

fn World.pour(edit self, milk: Milk) {
  World { dish, pepper, fleet, is_own, set_aside, .. } = replace(edit self, World(milk, @next_mesh))
  @set_aside = if is_own { Dishful { dish, pepper, fleet } } else { set_aside }
  @old_dish = OldDish { dish }
}

fn World.bring_back(edit self) {
  kept = @set_aside.take() else return
  World { dish, pepper, fleet, is_own, .. } = replace(edit self, kept.into_world(@next_mesh))
  if is_own { @set_aside = Dishful { dish, pepper, fleet } }
}

fn Dishful.into_world(take self, next_mesh: Mesh) -> World {
  Dishful { dish, pepper, fleet } = take self
  World { dish, pepper, fleet, is_own: true, next_mesh }
}

fn World.handle_release(edit self, hand: Hand) {
  for edit touch in @touches {
    if touch.holder == hand { touch.let_go() }
  }
}

pub fn World.step(edit self) {
  claim @has_conserved(old self) and @dish.soap.fat_has_caught(old @dish.soap)
  claim @dish.soap.has_aged(old @dish.soap, ticks_per_step)
  claim every touch in @touches { old @is_using(touch.tool) }
  claim @fleet.launched == old @fleet.launched

  move_tools(edit @touches)
  @use_tools()
  @dish.step()
  if not (@pepper.is_empty() and @fleet.is_empty()) { @move_floaters() }
  @go_on_pouring()
}

fn move_tools(edit touches: List<Touch>) {
  claim every touch in touches {
    any earlier in old touches { earlier.tool == touch.tool }
  }

  for edit touch in touches { touch.step() }
  touches.retain(touch => not touch.is_over())
}

fn World.use_tools(edit self) {
  claim @has_conserved(old self) and @dish.soap.only_gained_on_top(old @dish.soap)
  claim @dish.soap.has_aged(old @dish.soap, 0)
  claim identical(@touches, old @touches) and @fleet.launched == old @fleet.launched

  for touch in @touches.filter(touch => touch.is_down()) {
    invariant @has_conserved(old self) and @dish.soap.only_gained_on_top(old @dish.soap)
    invariant @dish.soap.has_aged(old @dish.soap, 0)

    @apply(touch)
  }
}

fn World.go_on_pouring(edit self) {
  if edit @old_dish is some(last) { last.covered += step_seconds / pouring_seconds }
  if @old_dish is some(last) and last.covered >= 1 { @old_dish = none }
}

fn World.move_floaters(edit self) {
  claim every substance: Substance {
    substance.is_kept(old @dish, @dish, substance is :soap and not old @fleet.is_empty())
  }

  claim @dish.soap.has_aged(old @dish.soap, 0)
  claim identical(@touches, old @touches) and @fleet.launched == old @fleet.launched

  @pepper.step(@dish.flow)
  if not @fleet.is_empty() {
    @fleet.step(@dish)
    @dish.add_soap(place => @fleet.leak_at(place))
    @dish.stir(place => @fleet.paddle_at(place))
  }

  fine = @dish.red.mesh
  var furrows = @fleet.furrows(fine)
  @pepper.scratch(edit furrows, fine)
  @dish.plow(furrows)
}

fn World.apply(edit self, touch: Touch) {
  claim every substance: Substance {
    substance.is_kept(old @dish, @dish, substance.is_carried_by(touch.tool))
  }

  claim @dish.soap.only_gained_on_top(old @dish.soap) and @dish.soap.has_aged(old @dish.soap, 0)
  claim identical(@touches, old @touches) and @fleet.launched == old @fleet.launched

  match touch.tool {
    :swab => {
      tip = touch.tip(swab_radius)
      @dish.add_soap(place => tip.cover(place) * swab_soapiness * step_seconds)
      @fleet.resoap(touch.at)
    }
    :dropper(coloring) => @dish.add_coloring(touch.drop(), coloring.recipe)
    :pepper => @pepper.shake(touch.at)
    :boat => {}  // It was launched by the press itself.
    :toothpick => {
      (tip, velocity) = (touch.tip(toothpick_radius), touch.velocity)
      @dish.stir(place => Paddle { velocity, grip: tip.cover(place) * 0.5 })
    }
  }
}
