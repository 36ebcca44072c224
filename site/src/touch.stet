// One use of a tool, from when it comes down until it has been lifted away.
import shading { Vec2, saturate }
import ./hand { Hand }
import ./liquid { step_seconds }
import ./mesh { no_longer_than }
import ./spot { Spot }
import ./tools { Tool, dab_steps, least_steps }

// A tool can't get any nearer to the side of the dish than this.
pub const reach: F32 = 0.9

// A tool trails a fast pointer, so that it leaves an unbroken line.
const longest_move: F32 = 0.045

// A tool is out of sight this many steps after it has left the milk.
const lifting_steps = 27

const narrowest_drop: F32 = 0.045
pub const usual_drop: F32 = 0.085
const widest_drop: F32 = 0.2

// `holder` is the hand that's holding the tool, until it lets go. `steps` have passed since the
// tool reached the milk, and it has been on its way out for the last `lifted` of them.
pub type Touch {
  pub readonly tool: Tool,
  pub readonly holder: Hand?,
  pub readonly at: Vec2,
  pub readonly velocity: Vec2 = Vec2.zero(),
  pub readonly steps: Size = 0,
  aim: Vec2,
  lifted: Size = 0,
  drop_radius: F32 = 0.02,
}

pub fn Touch.new(holder: Hand, tool: Tool, place: Vec2) -> Touch {
  at = no_longer_than(place, reach)
  Touch { tool, holder, at, aim: at }
}

pub fn Touch.move_to(edit self, place: Vec2) { @aim = no_longer_than(place, reach) }

pub fn Touch.let_go(edit self) { @holder = none }

pub fn Touch.is_down(self) -> Bool { @lifted == 0 }

pub fn Touch.is_over(self) -> Bool { @lifted >= lifting_steps }

// Whether the last step has made a held swab worth another dab. Its press stood for the first.
pub fn Touch.has_dabbed_again(self) -> Bool {
  @tool is :swab and @holder is not none and @steps > dab_steps and @steps % dab_steps == 0
}

// It's 0.0 while the tool is in the milk, and 1.0 when it's out of sight.
pub fn Touch.height(self) -> F32 { saturate(F32(@lifted) / F32(lifting_steps)) }

// The part of the dish that a tip of this radius has just passed over.
pub fn Touch.tip(self, radius: F32) -> Spot {
  Spot { center: @at, radius, trail: @velocity * step_seconds }
}

// Where a dropper's coloring lands.
pub fn Touch.drop(self) -> Spot { @tip(@drop_radius) }

pub fn Touch.step(edit self) {
  claim @steps == old @steps + 1 and @tool == old @tool and @holder == old @holder

  move = no_longer_than((@aim - @at) * 0.4, longest_move)
  (@at, @velocity) = (@at + move, move / step_seconds)
  @steps += 1

  // A drop swells quickly and then slowly while the dropper is still, and thins when it's dragged.
  growth: F32 = if @drop_radius < usual_drop { 0.22 } else { 0.06 }
  thinning = min(move.length() * 0.6, max(@drop_radius - narrowest_drop, 0))
  @drop_radius = min(@drop_radius + growth * step_seconds - thinning, widest_drop)

  has_finished = @holder is none and @steps > least_steps(@tool) and move.length() < 0.004
  if has_finished { @lifted += 1 }
}
