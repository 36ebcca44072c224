// What the buttons need to know of the world. It only handles an input at its next step, so the
// page keeps an outline of how things will stand by then.
import ./milk { Milk }
import ./world { Input }

// `set_aside` is the milk of the dish that can be brought back.
pub data Outline { milk: Milk, is_own: Bool = false, set_aside: Milk? = none }

pub fn Outline.after(self, input: Input) -> Outline {
  match (input, @set_aside) {
    (:press(hand, _, _), _) if hand.is_a_persons() => Outline { ..self, is_own: true }
    (:pour(milk), _) => Outline { milk, set_aside: if @is_own { @milk } else { @set_aside } }
    (:bring_back, some(milk)) => Outline {
      milk,
      is_own: true,
      set_aside: if @is_own { @milk } else { none },
    }
    else => self
  }
}
