// Taps the opening's drops into the milk one after another, in the same inputs that a hand makes.
import ./experiments { first_drops }
import ./world { Input }

// They're in order from the middle outward.
const drops = first_drops()

const steps_apart = 9

// A tapped drop swells for twice that long, so the last one is whole after this many.
const all_steps = (drops.size + 1) * steps_apart

// `steps` is how many have passed since the first drop.
pub type Dotting { steps: Size = all_steps }

pub fn Dotting.new() -> Dotting { Dotting {} }

pub fn Dotting.is_falling(self) -> Bool { @steps < all_steps }

// The first drop doesn't wait for a step, so the dish is a person's own at once, as after a tap.
pub fn Dotting.start(edit self) -> List<Input> {
  @steps = 0
  tap(0)
}

// What the dropper does in the next step.
pub fn Dotting.step(edit self) -> List<Input> {
  if not @is_falling() { return [] }
  (drop, is_due) = (@steps / steps_apart, @steps % steps_apart == 0)
  @steps += 1
  if is_due and 0 < drop < drops.size { tap(drop) } else { [] }
}

// The drops that are still to come never fall.
pub fn Dotting.stop(edit self) { @steps = all_steps }

fn tap(drop: Size) -> List<Input> {
  (coloring, place) = drops[drop]
  [:press(:dotting, :dropper(coloring), place), :release(:dotting)]
}
