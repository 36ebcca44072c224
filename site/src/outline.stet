// What the buttons need to know of the world. It only handles an input at its next step, so the
// page keeps an outline of how things will stand by then.
import ./milk_choice { MilkChoice }
import ./world { Input }

// `set_aside` is what can be brought back.
pub data Outline { choice: MilkChoice, is_own: Bool = false, set_aside: MilkChoice? = none }

pub fn Outline.after(self, input: Input) -> Outline {
  match (input, @set_aside) {
    (:press(hand, _, _), _) if hand.is_a_persons() => Outline { ..self, is_own: true }
    (:pour(choice), _) => Outline { choice, set_aside: if @is_own { @choice } else { @set_aside } }
    (:bring_back, some(choice)) => Outline {
      choice,
      is_own: true,
      set_aside: if @is_own { @choice } else { none },
    }
    else => self
  }
}
