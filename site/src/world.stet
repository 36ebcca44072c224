// The dish, and everything that's in it or touching it.
import shading { Vec2 }
import ./dish { Dish, step_seconds, ticks_per_step }
import ./dishful { Dishful }
import ./hand { Hand }
import ./mesh { Mesh }
import ./milk { Milk }
import ./outline { Outline }
import ./spot { Spot }
import ./tally { Tally }
import ./tools { Coloring, Tool }
import ./touch { Touch, usual_drop }
import ./tray { Tray }

const pouring_seconds: F32 = 0.9

// What an experimenter can do. Several hands can be at work at once.
pub type Input =
  | press(hand: Hand, tool: Tool, place: Vec2)
  | move(hand: Hand, place: Vec2)
  | release(hand: Hand)
  | pour(Milk)
  | bring_back

// The last dish stays in the picture for a moment, while fresh milk spreads over it.
pub type OldDish { pub readonly dish: Dish, pub readonly covered: F32 = 0.0 }

// `is_own` says whether a person has pressed a tool in the dish. Only such a dish is ever set
// aside. `next_mesh` is the mesh that the next fresh dish will have for its dyes.
pub type World {
  pub readonly shown: Tray,
  pub readonly touches: List<Touch> = [],
  pub readonly old_dish: OldDish? = none,
  pub readonly is_own: Bool = false,
  pub readonly set_aside: Tray? = none,
  pub next_mesh: Mesh,
}
  claim every method {
    if are_sound(old @shown.dishful.dish, old @old_dish, old @set_aside) {
      are_sound(@shown.dishful.dish, @old_dish, @set_aside)
    }
  }
  claim every method except [handle, pour, bring_back] {
    @shown.dishful.dish.soap.fat_has_kept(old @shown.dishful.dish.soap)
  }
  // No time passes for the dish that's set aside, and nothing gets into it or out of it.
  claim every method except [handle, pour, bring_back] {
    identical(@set_aside, old @set_aside)
      and @is_own == old @is_own
      and @shown.dishful.dish.milk == old @shown.dishful.dish.milk
  }

pub spec fn World.is_sound(self) -> Bool { are_sound(@shown.dishful.dish, @old_dish, @set_aside) }

// The last dish counts too, for as long as it's in the picture, and so does one that may return.
spec fn are_sound(dish: Dish, old_dish: OldDish?, set_aside: Tray?) -> Bool {
  dish.is_sound()
    and (if old_dish is some(last) { last.dish.is_sound() })
    and (if set_aside is some(kept) { kept.dishful.dish.is_sound() })
}

pub spec fn World.is_fresh(self, milk: Milk) -> Bool {
  @shown.dishful.dish.milk == milk and @shown.dishful.is_fresh() and @touches.is_empty()
}

spec fn World.outline(self) -> Outline {
  Outline {
    milk: @shown.dishful.dish.milk,
    is_own: @is_own,
    set_aside: @set_aside?.dishful.dish.milk,
  }
}

// The tools that someone has put to the milk, and that haven't gone yet.
spec fn World.tools(self) -> [Tool] { @touches.map(touch => touch.tool) }

// Whether this tool is one of them.
pub spec fn World.is_using(self, tool: Tool) -> Bool {
  any touch in @touches { touch.tool == tool }
}

pub fn World.new(milk: Milk, fine: Mesh) -> World {
  claim result.is_fresh(milk) and result.is_sound() and result.outline() == Outline { milk }

  World { shown: Tray { dishful: Dishful(milk, fine) }, next_mesh: fine }
}

// Adds a whole drop at once, with no dropper.
pub fn World.add_drop(edit self, coloring: Coloring, place: Vec2) {
  @shown.dishful.dish.add_coloring(Spot { center: place, radius: usual_drop }, coloring.recipe)
}

pub fn World.handle(edit self, input: Input) {
  // Only a change of dish does anything to the dish before the next step, and it removes every
  // tool.
  claim match (input, old @set_aside) {
    (:pour(milk), _) => @is_fresh(milk)
    (:bring_back, some(kept)) =>
      identical(@shown, kept) and @touches.is_empty() and @old_dish is none
    (:bring_back, none) => identical(self, old self)
    else => identical(@shown.dishful.dish, old @shown.dishful.dish)
  }

  // A person's dish is set aside whole when it makes way, and no other dish ever takes its place.
  spec is_returning = input is :bring_back and old @set_aside is not none
  claim if old @is_own and (input is :pour(_) or is_returning) {
    @set_aside is some(kept) and identical(kept, old @shown)
  } else if is_returning {
    @set_aside is none
  } else {
    identical(@set_aside, old @set_aside)
  }

  // A picture is never lost to a dish that no person has touched.
  claim if old @set_aside is some(picture) and not old @is_own {
    identical(@shown, picture) or identical(@set_aside, old @set_aside)
  }

  claim @is_own == match input {
    :press(:pointer(_) | :keyboard, _, _) => true
    :pour(_) => false
    else => old @is_own or is_returning
  }

  // The buttons can go by an outline that's been given the same inputs.
  claim @outline() == (old @outline()).after(input)

  // A press brings in just the tool or the boat that was pressed, and nothing else brings any.
  claim match input {
    :press(_, tool, _) => @tools() == old @tools() + [tool]
    :move(_, _) | :release(_) => @tools() == old @tools()
    :pour(_) | :bring_back => true
  }

  claim if input is :press(_, :boat, _) {
    @shown.dishful.fleet.launched == old @shown.dishful.fleet.launched + 1
  } else {
    input is :pour(_) | :bring_back or identical(@shown.dishful.fleet, old @shown.dishful.fleet)
  }

  match input {
    :press(hand, tool, place) => {
      // A browser doesn't always report the release of the last press.
      @handle_release(hand)
      @touches.push(Touch(hand, tool, place))
      if hand.is_a_persons() { @is_own = true }
      if tool is :swab { @shown.dabs += 1 }
      if tool is :boat { @shown.dishful.fleet.launch(place) }
    }
    :move(hand, place) => {
      for edit touch in @touches {
        if touch.holder == hand { touch.move_to(place) }
      }
    }
    :release(hand) => @handle_release(hand)
    :pour(milk) => @pour(milk)
    :bring_back => @bring_back()
  }
}

fn World.pour(edit self, milk: Milk) {
  World { shown, is_own, set_aside, .. } = replace(edit self, World(milk, @next_mesh))
  @set_aside = if is_own { shown } else { set_aside }
  @old_dish = OldDish { dish: shown.dishful.dish }
}

fn World.bring_back(edit self) {
  kept = @set_aside.take() else return
  World { shown, is_own, .. } =
    replace(edit self, World { shown: kept, is_own: true, next_mesh: @next_mesh })
  if is_own { @set_aside = shown }
}

fn World.handle_release(edit self, hand: Hand) {
  for edit touch in @touches {
    if touch.holder == hand { touch.let_go() }
  }
}

pub fn World.step(edit self) {
  claim @shown.dishful.has_conserved(old @shown.dishful, @touches)
    and @shown.dishful.dish.soap.fat_has_caught(old @shown.dishful.dish.soap)
  claim @shown.dishful.dish.soap.has_aged(old @shown.dishful.dish.soap, ticks_per_step)
  claim every touch in @touches { old @is_using(touch.tool) }
  claim @shown.dishful.fleet.launched == old @shown.dishful.fleet.launched

  move_tools(edit @touches)
  @shown.dabs += @touches.count(touch => touch.has_dabbed_again())
  @shown.dishful.step(@touches)
  @go_on_pouring()
}

fn move_tools(edit touches: List<Touch>) {
  claim every touch in touches {
    any earlier in old touches { earlier.tool == touch.tool }
  }

  for edit touch in touches { touch.step() }
  touches.retain(touch => not touch.is_over())
}

// Takes note of what the gauge says of the dish that's shown.
pub fn World.note(edit self, tally: Tally) { @shown.note(tally) }

fn World.go_on_pouring(edit self) {
  if edit @old_dish is some(last) { last.covered += step_seconds / pouring_seconds }
  if @old_dish is some(last) and last.covered >= 1 { @old_dish = none }
}
