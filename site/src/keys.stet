// The keyboard's shortcuts.
import math { tau }
import shading { Vec2, direction, sqrt }
import widgets/shortcuts { Command, Listener }
import ./bench
import ./help
import ./milk { Milk }
import ./paint/layers { Layer }
import ./tools { Tool }

pub type Action =
  | pick_up(Tool)
  | use_in_middle
  | use_anywhere
  | pour(Milk)
  | next_layer
  | toggle_demo
  | explain

pub const commands: List<Command<Action>> = [
  Command { id: :pick_up(:swab), label: "Swab", keys: "s" },
  Command { id: :pick_up(:pepper), label: "Pepper", keys: "p" },
  Command { id: :pick_up(:boat), label: "Boat", keys: "b" },
  Command { id: :pick_up(:toothpick), label: "Toothpick", keys: "t" },
  Command { id: :pick_up(:dropper(:red)), label: "Red", keys: "1" },
  Command { id: :pick_up(:dropper(:yellow)), label: "Yellow", keys: "2" },
  Command { id: :pick_up(:dropper(:green)), label: "Green", keys: "3" },
  Command { id: :pick_up(:dropper(:blue)), label: "Blue", keys: "4" },
  Command { id: :pick_up(:dropper(:purple)), label: "Purple", keys: "5" },
  Command { id: :use_in_middle, label: "Use it in the middle", keys: "m" },
  Command { id: :use_anywhere, label: "Use it anywhere", keys: "a" },
  Command { id: :pour(:skim), label: "Pour skim milk", keys: "k" },
  Command { id: :pour(:cream), label: "Pour cream", keys: "c" },
  Command { id: :next_layer, label: "Look at the next layer", keys: "l" },
  Command { id: :toggle_demo, label: "Start or stop the show", keys: "d" },
  Command { id: :explain, label: "How it works", keys: "?" },
]

// No pointer has this number, and nor does any of the demo's hands.
const keyboard_hand = -1

var listener = Listener()

pub fn press(event: KeyEvent) {
  chosen = @listener.press(event, commands) else return
  if event.repeat { return }
  match chosen {
    :pick_up(tool) => bench.pick_up(tool)
    :use_in_middle => tap(Vec2.zero())
    :use_anywhere => tap(direction(fraction() * tau) * (sqrt(fraction()) * 0.75))
    :pour(milk) => bench.pour(milk)
    :next_layer => bench.look_at(Layer.all[(Int(bench.layer) + 1) % Layer.all.size])
    :toggle_demo => bench.toggle_demo()
    :explain => help.open()
  }
}

fn tap(place: Vec2) {
  bench.press(keyboard_hand, place)
  bench.release(keyboard_hand)
}

fn fraction() -> F32 { F32(Random.below(1000)) / 1000 }
