// The keyboard's shortcuts, and the ring with which it aims a tool.
import math { tau }
import shading { Vec2, direction, sqrt, vec2 }
import widgets/shortcuts { Command, Listener }
import ./bench
import ./help
import ./mesh { no_longer_than }
import ./milk_choice { MilkChoice }
import ./paint/layers { Layer }
import ./paint/tabletop { dish_radius }
import ./tools { Tool }
import ./touch { reach }

pub type Action =
  | pick_up(Tool)
  | dot
  | move_ring(Vec2)
  | use_in_ring
  | use_in_middle
  | use_anywhere
  | pour(MilkChoice)
  | bring_back
  | next_layer
  | toggle_show
  | explain

pub const commands: List<Command<Action>> = [
  Command { id: :pick_up(:swab), label: "Swab", keys: "s" },
  Command { id: :pick_up(:pepper), label: "Pepper", keys: "p" },
  Command { id: :pick_up(:boat), label: "Boat", keys: "b" },
  Command { id: :pick_up(:toothpick), label: "Toothpick", keys: "t" },
  Command { id: :pick_up(:dropper(:red)), label: "Red", keys: "1" },
  Command { id: :pick_up(:dropper(:yellow)), label: "Yellow", keys: "2" },
  Command { id: :pick_up(:dropper(:green)), label: "Green", keys: "3" },
  Command { id: :pick_up(:dropper(:blue)), label: "Blue", keys: "4" },
  Command { id: :pick_up(:dropper(:purple)), label: "Purple", keys: "5" },
  Command { id: :dot, label: "Dot it", keys: "o" },
  Command { id: :move_ring(vec2(-1, 0)), label: "Move the ring left", keys: "left" },
  Command { id: :move_ring(vec2(1, 0)), label: "Move the ring right", keys: "right" },
  Command { id: :move_ring(vec2(0, -1)), label: "Move the ring up", keys: "up" },
  Command { id: :move_ring(vec2(0, 1)), label: "Move the ring down", keys: "down" },
  Command { id: :use_in_ring, label: "Hold it in the ring", keys: "u" },
  Command { id: :use_in_middle, label: "Use it in the middle", keys: "m" },
  Command { id: :use_anywhere, label: "Use it anywhere", keys: "a" },
  Command { id: :pour(:skim), label: "Pour skim milk", keys: "k" },
  Command { id: :pour(:cream), label: "Pour cream", keys: "c" },
  Command { id: :pour(:both), label: "Pour both", keys: "v" },
  Command { id: :bring_back, label: "Bring it back", keys: "z" },
  Command { id: :next_layer, label: "Look at the next layer", keys: "l" },
  Command { id: :toggle_show, label: "Start or stop the show", keys: "d" },
  Command { id: :explain, label: "How it works", keys: "?" },
]

const ring_step: F32 = 0.05

var listener = Listener()

// Where the keyboard is aiming. There's no ring until a key asks for one.
var ring: Vec2? = none

// The code of the key that's holding a tool in the ring.
var holding_key: Text? = none

pub fn press(event: KeyEvent) {
  chosen = @listener.press(event, commands) else return
  if event.repeat and chosen is not :move_ring(_) { return }
  match chosen {
    :pick_up(tool) => bench.pick_up(tool)
    :dot => bench.dot()
    :move_ring(way) => move_ring(way * ring_step)
    :use_in_ring => hold_in_ring(event.code)
    :use_in_middle => tap(Vec2.zero())
    :use_anywhere => tap(direction(fraction() * tau) * (sqrt(fraction()) * 0.75))
    :pour(choice) => bench.pour(choice)
    :bring_back => bench.bring_back()
    :next_layer => bench.look_at(Layer.all[(Int(bench.layer) + 1) % Layer.all.size])
    :toggle_show => bench.toggle_show()
    :explain => help.open()
  }
}

pub fn release(event: KeyEvent) {
  if @holding_key == event.code { let_go() }
}

// A key that's let go in another window is never reported.
task let_go_on_leaving {
  loop {
    await Window.wait_for(["blur"])
    let_go()
  }
}

fn move_ring(by: Vec2) {
  place = no_longer_than((@ring else Vec2.zero()) + by, reach)
  @ring = place
  bench.move(:keyboard, place)
}

pub fn hide_ring() { @ring = none }

fn hold_in_ring(key: Str) {
  place = @ring else Vec2.zero()
  (@ring, @holding_key) = (place, key)
  bench.press(:keyboard, place)
}

fn let_go() {
  @holding_key = none
  bench.release(:keyboard)
}

fn tap(place: Vec2) {
  bench.press(:keyboard, place)
  let_go()
}

fn fraction() -> F32 { F32(Random.below(1000)) / 1000 }

// It's drawn in each dish's square.
pub view Ring() {
  if @ring is some(place) {
    percent = place / dish_radius * 50

    <div class="ring" style.translate="{percent.x}cqmin {percent.y}cqmin"></div>
  }
}
