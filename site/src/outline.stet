// What the buttons need to know of the world. It only handles an input at its next step, so the
// page keeps an outline of how things will stand by then.
import ./serving { Serving }
import ./world { Input }

// `set_aside` is what can be brought back.
pub data Outline { serving: Serving, is_own: Bool = false, set_aside: Serving? = none }

pub fn Outline.after(self, input: Input) -> Outline {
  match (input, @set_aside) {
    (:press(hand, _, _), _) if hand.is_a_persons() => Outline { ..self, is_own: true }
    (:pour(serving), _) => Outline {
      serving,
      set_aside: if @is_own { @serving } else { @set_aside },
    }
    (:bring_back, some(serving)) => Outline {
      serving,
      is_own: true,
      set_aside: if @is_own { @serving } else { none },
    }
    else => self
  }
}
