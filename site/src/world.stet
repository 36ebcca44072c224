// The tray that's shown, any that's set aside, and everything that's touching the milk.
import shading { Vec2 }
import ./dish { Dish }
import ./hand { Hand }
import ./liquid { step_seconds }
import ./mesh { Mesh }
import ./milk_choice { MilkChoice }
import ./outline { Outline }
import ./spot { Spot }
import ./tally { Tally }
import ./tools { Coloring, Tool }
import ./touch { Touch, usual_drop }
import ./tray { Tray }

const pouring_seconds: F32 = 0.9

// What an experimenter can do. Several hands can be at work at once.
pub type Input =
  | press(hand: Hand, tool: Tool, place: Vec2)
  | move(hand: Hand, place: Vec2)
  | release(hand: Hand)
  | pour(MilkChoice)
  | bring_back

// Whether it asks for another tray in place of the one that's shown.
pub fn Input.changes_tray(self) -> Bool { self is :pour(_) | :bring_back }

// The last tray stays in the picture for a moment, while fresh milk spreads over it.
pub type OldTray { pub readonly tray: Tray, pub readonly covered: F32 = 0.0 }

// `is_own` says whether a person has pressed a tool in the tray. Only such a tray is ever set
// aside. The two dishes of a pair have the touches in common.
pub type World {
  pub readonly shown: Tray,
  pub readonly touches: List<Touch> = [],
  pub readonly old_tray: OldTray? = none,
  pub readonly is_own: Bool = false,
  pub readonly set_aside: Tray? = none,
}
  claim every method {
    if are_sound(old @shown, old @old_tray, old @set_aside) {
      are_sound(@shown, @old_tray, @set_aside)
    }
  }
  claim every method except [handle, pour, bring_back] { @shown.has_lasted(old @shown) }
  // No time passes for the tray that's set aside, and nothing gets into it or out of it.
  claim every method except [handle, pour, bring_back] {
    identical(@set_aside, old @set_aside) and @is_own == old @is_own
  }

pub spec fn World.is_sound(self) -> Bool { are_sound(@shown, @old_tray, @set_aside) }

// The last tray counts too, for as long as it's in the picture, and so does one that may return.
spec fn are_sound(shown: Tray, old_tray: OldTray?, set_aside: Tray?) -> Bool {
  shown.is_sound()
    and (if old_tray is some(last) { last.tray.is_sound() })
    and (if set_aside is some(kept) { kept.is_sound() })
}

pub spec fn World.is_fresh(self, choice: MilkChoice) -> Bool {
  @shown.is_fresh(choice) and @touches.is_empty()
}

spec fn World.outline(self) -> Outline {
  Outline { choice: @shown.choice, is_own: @is_own, set_aside: @set_aside?.choice }
}

// The tools that someone has put to the milk, and that haven't gone yet.
spec fn World.tools(self) -> [Tool] { @touches.map(touch => touch.tool) }

// Whether this tool is one of them.
pub spec fn World.is_using(self, tool: Tool) -> Bool {
  any touch in @touches { touch.tool == tool }
}

pub fn World.new(choice: MilkChoice, fine: Mesh) -> World {
  claim result.is_fresh(choice) and result.is_sound() and result.outline() == Outline { choice }

  World { shown: Tray(choice, fine) }
}

// Adds a whole drop at once, with no dropper.
pub fn World.add_drop(edit self, coloring: Coloring, place: Vec2) {
  @shown.add_coloring(Spot { center: place, radius: usual_drop }, coloring.recipe)
}

// A pour comes with `fine`, which is the mesh for its fresh dishes' dyes.
pub fn World.handle(edit self, input: Input, fine: Mesh? = none) {
  proved require (fine is not none) == (input is :pour(_))

  // Only a change of tray does anything to the milk before the next step, and it removes every
  // tool.
  claim match (input, old @set_aside) {
    (:pour(choice), _) => @is_fresh(choice)
    (:bring_back, some(kept)) =>
      identical(@shown, kept) and @touches.is_empty() and @old_tray is none
    (:bring_back, none) => identical(self, old self)
    (:press(_, tool, _), _) => @shown.has_been_pressed(old @shown, tool)
    else => identical(@shown, old @shown)
  }

  // A person's tray is set aside whole when it makes way, and no other tray ever takes its place.
  spec is_returning = input is :bring_back and old @set_aside is not none
  claim if old @is_own and (input is :pour(_) or is_returning) {
    @set_aside is some(kept) and identical(kept, old @shown)
  } else if is_returning {
    @set_aside is none
  } else {
    identical(@set_aside, old @set_aside)
  }

  // A picture is never lost to a tray that no person has touched.
  claim if old @set_aside is some(picture) and not old @is_own {
    identical(@shown, picture) or identical(@set_aside, old @set_aside)
  }

  claim @is_own == match input {
    :press(:pointer(_) | :keyboard | :dotting, _, _) => true
    :pour(_) => false
    else => old @is_own or is_returning
  }

  // The buttons can go by an outline that's been given the same inputs.
  claim @outline() == (old @outline()).after(input)

  // A press brings in just the tool that was pressed, and nothing else brings any.
  claim match input {
    :press(_, tool, _) => @tools() == old @tools() + [tool]
    :move(_, _) | :release(_) => @tools() == old @tools()
    :pour(_) | :bring_back => true
  }

  match input {
    :press(hand, tool, place) => {
      // A browser doesn't always report the release of the last press.
      @handle_release(hand)
      @touches.push(Touch(hand, tool, place))
      if hand.is_a_persons() { @is_own = true }
      @shown.press(tool, place)
    }
    :move(hand, place) => {
      for edit touch in @touches {
        if touch.holder == hand { touch.move_to(place) }
      }
    }
    :release(hand) => @handle_release(hand)
    :pour(choice) => @pour(choice, fine else panic("a pour has no mesh"))
    :bring_back => @bring_back()
  }
}

fn World.pour(edit self, choice: MilkChoice, fine: Mesh) {
  World { shown, is_own, set_aside, .. } = replace(edit self, World(choice, fine))
  @set_aside = if is_own { shown } else { set_aside }

  // Where a pair takes the place of a lone dish, or the other way round, there's nothing to cover.
  if shown.dishes.size == @shown.dishes.size { @old_tray = OldTray { tray: shown } }
}

fn World.bring_back(edit self) {
  kept = @set_aside.take() else return
  World { shown, is_own, .. } = replace(edit self, World { shown: kept, is_own: true })
  if is_own { @set_aside = shown }
}

fn World.handle_release(edit self, hand: Hand) {
  for edit touch in @touches {
    if touch.holder == hand { touch.let_go() }
  }
}

pub fn World.step(edit self) {
  claim @shown.has_stepped(old @shown, @touches)
  claim every touch in @touches { old @is_using(touch.tool) }

  // A swab that's still held counts one more at 2 seconds, at 3, and so on.
  claim @shown.dabs
    == old @shown.dabs + @touches.count(touch => {
      touch.tool is :swab
        and touch.holder is not none
        and touch.steps >= 120
        and touch.steps % 60 == 0
    })

  move_tools(edit @touches)
  @shown.step(@touches)
  @go_on_pouring()
}

fn move_tools(edit touches: List<Touch>) {
  claim every touch in touches {
    any earlier in old touches { earlier.tool == touch.tool }
  }

  for edit touch in touches { touch.step() }
  touches.retain(touch => not touch.is_over())
}

// Takes note of what the gauge says of each dish that's shown.
pub fn World.note(edit self, tallies: [Tally]) {
  claim @shown.dabs == old @shown.dabs and identical(@touches, old @touches)
  claim every k, before in old @shown.dishes {
    spec is_first_time = before.full_after is none and tallies[k].phase() is :spent
    identical(
      @shown.dishes[k],
      if is_first_time { Dish { ..before, full_after: @shown.dabs } } else { before },
    )
  }

  @shown.note(tallies)
}

fn World.go_on_pouring(edit self) {
  if edit @old_tray is some(last) { last.covered += step_seconds / pouring_seconds }
  if @old_tray is some(last) and last.covered >= 1 { @old_tray = none }
}
