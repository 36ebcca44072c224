// The dish, and everything that's in it or touching it.
import shading { Vec2 }
import ./boats { Fleet }
import ./dish { Dish, step_seconds }
import ./flow { Paddle }
import ./mesh { Mesh }
import ./milk { Milk }
import ./pepper { Pepper }
import ./spot { Spot }
import ./tools { Coloring, Tool }
import ./touch { Touch, usual_drop }

const pouring_seconds: F32 = 0.9
const swab_radius: F32 = 0.055
const toothpick_radius: F32 = 0.045

// How many times over a swab could saturate the surface under it, in a second.
const swab_soapiness: F32 = 45

// What an experimenter can do. Several hands can be at work at once.
pub type Input =
  | press(hand: Int, tool: Tool, place: Vec2)
  | move(hand: Int, place: Vec2)
  | release(hand: Int)
  | pour(Milk)

// The last dish stays in the picture for a moment, while fresh milk spreads over it.
pub type OldDish { pub readonly dish: Dish, pub readonly covered: F32 = 0.0 }

// `next_mesh` is the mesh that the next dish will have for its dyes.
pub type World {
  pub readonly dish: Dish,
  pub readonly pepper: Pepper,
  pub readonly fleet: Fleet,
  pub readonly touches: List<Touch> = [],
  pub readonly old_dish: OldDish? = none,
  pub next_mesh: Mesh,
}

pub fn World.new(milk: Milk, fine: Mesh) -> World {
  World { dish: Dish(milk, fine), pepper: Pepper(), fleet: Fleet(), next_mesh: fine }
}

// Adds a whole drop at once, with no dropper.
pub fn World.add_drop(edit self, coloring: Coloring, place: Vec2) {
  @dish.add_coloring(Spot { center: place, radius: usual_drop }, coloring.recipe)
}

pub fn World.handle(edit self, input: Input) {
  match input {
    :press(hand, tool, place) => {
      // A browser doesn't always report the release of the last press.
      @handle_release(hand)
      @touches.push(Touch(hand, tool, place))
      if tool is :boat { @fleet.launch(place) }
    }
    :move(hand, place) => {
      for edit touch in @touches {
        if touch.holder == hand { touch.move_to(place) }
      }
    }
    :release(hand) => @handle_release(hand)
    :pour(milk) => {
      World { dish, .. } = replace(edit self, World(milk, @next_mesh))
      @old_dish = OldDish { dish }
    }
  }
}

fn World.handle_release(edit self, hand: Int) {
  for edit touch in @touches {
    if touch.holder == hand { touch.let_go() }
  }
}

pub fn World.step(edit self) {
  for edit touch in @touches { touch.step() }
  @touches.retain(touch => not touch.is_over())
  for touch in @touches.filter(touch => touch.is_down()) { @apply(touch) }
  @dish.step()
  if not (@pepper.is_empty() and @fleet.is_empty()) { @move_floaters() }
  @go_on_pouring()
}

fn World.go_on_pouring(edit self) {
  if edit @old_dish is some(last) { last.covered += step_seconds / pouring_seconds }
  if @old_dish is some(last) and last.covered >= 1 { @old_dish = none }
}

fn World.move_floaters(edit self) {
  @pepper.step(@dish.flow)
  @fleet.step(@dish)
  @dish.add_soap(place => @fleet.leak_at(place))
  @dish.stir(place => @fleet.paddle_at(place))

  fine = @dish.red.mesh
  var furrows = @fleet.furrows(fine)
  @pepper.scratch(edit furrows, fine)
  @dish.plow(furrows)
}

fn World.apply(edit self, touch: Touch) {
  match touch.tool {
    :swab => {
      tip = touch.tip(swab_radius)
      @dish.add_soap(place => tip.cover(place) * swab_soapiness * step_seconds)
      @fleet.resoap(touch.at)
    }
    :dropper(coloring) => @dish.add_coloring(touch.drop(), coloring.recipe)
    :pepper => @pepper.shake(touch.at)
    :boat => {}  // It was launched by the press itself.
    :toothpick => {
      (tip, velocity) = (touch.tip(toothpick_radius), touch.velocity)
      @dish.stir(place => Paddle { velocity, grip: tip.cover(place) * 0.5 })
    }
  }
}
