// Turns the time between frames into steps, which are all the same length.
import ./liquid { step_seconds }

// A slow GPU gets slow motion, rather than ever more to do.
const most_unspent: F32 = 2.25 * step_seconds

// `last_frame` is in milliseconds, as a browser gives it, and `unspent` is in seconds. The head
// start lets a screen of 60 frames a second take one step in each, even if one comes a bit early.
pub type Pace { last_frame: F64, unspent: F32 = step_seconds / 4 }

pub fn Pace.new(first_frame: F64) -> Pace { Pace { last_frame: first_frame } }

// How many steps to take in a frame that comes at this time.
pub fn Pace.take_steps(edit self, now: F64) -> Size {
  @unspent = min(@unspent + F32(now - @last_frame) / 1000, most_unspent)
  @last_frame = now
  var steps: Size = 0
  while @unspent >= step_seconds {
    @unspent -= step_seconds
    steps += 1
  }

  steps
}
