// Taps the opening's drops into the milk one after another, in the same inputs that a hand makes.
import ./experiments { first_drops }
import ./world { Input }

// They're in order from the middle outward.
const drops = first_drops()

const steps_apart = 9

// A tapped drop swells for twice that long, so the last one is whole after this many.
const all_steps = (drops.size + 1) * steps_apart

// `steps` is how many have passed since the first drop.
pub type Dotting { steps: Size = all_steps }

// A swab would add soap and count a dab, and a toothpick or a boat would move the milk.
spec fn only_use_a_dropper(inputs: [Input]) -> Bool {
  every input in inputs {
    input is :press(:dotting, :dropper(_), _) | :release(:dotting)
  }
}

pub fn Dotting.new() -> Dotting { Dotting {} }

pub fn Dotting.is_falling(self) -> Bool { @steps < all_steps }

// The first drop doesn't wait for a step, so the dish is a person's own at once, as after a tap.
pub fn Dotting.start(edit self) -> List<Input> {
  claim only_use_a_dropper(result) and not result.is_empty() and @is_falling()

  @steps = 0
  tap(0)
}

// What the dropper does in the next step.
pub fn Dotting.step(edit self) -> List<Input> {
  claim only_use_a_dropper(result)
  claim if not old @is_falling() { result.is_empty() and not @is_falling() }

  if not @is_falling() { return [] }
  (drop, is_due) = (@steps / steps_apart, @steps % steps_apart == 0)
  @steps += 1
  if is_due and 0 < drop < drops.size { tap(drop) } else { [] }
}

// The drops that are still to come never fall.
pub fn Dotting.stop(edit self) {
  claim not @is_falling()

  @steps = all_steps
}

fn tap(drop: Size) -> List<Input> {
  (coloring, place) = drops[drop]
  [:press(:dotting, :dropper(coloring), place), :release(:dotting)]
}
