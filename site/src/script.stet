// A plan of what some hands will do and when, in the same inputs that a person's hands make.
import shading { Vec2 }
import ./hand { Hand }
import ./liquid { step_seconds }
import ./milk_choice { MilkChoice }
import ./tools { Tool }
import ./world { Input }

// `time` is in seconds from the start.
pub data Cue { time: F32, input: Input }

// Only `wait` moves `now` on, so whatever is planned between two waits happens together.
pub type Script { cues: List<Cue> = [], pub readonly now: F32 = 0.0, hands_used: Int = 0 }

pub fn Script.new() -> Script { Script {} }

pub fn Script.wait(edit self, seconds: F32) { @now += seconds }

pub fn Script.pour(edit self, choice: MilkChoice) {
  @cues.push(Cue { time: @now, input: :pour(choice) })
  @wait(1.1)
}

pub fn Script.tap(edit self, tool: Tool, place: Vec2) { @hold(tool, place, 0) }

pub fn Script.hold(edit self, tool: Tool, place: Vec2, seconds: F32) {
  @drag(tool, seconds, _ => place)
}

// `path` gives the tool's place as its argument goes from 0.0 to 1.0.
pub fn Script.drag(edit self, tool: Tool, seconds: F32, path: fn(F32) -> Vec2) {
  hand = Hand.show(@hands_used)
  @hands_used += 1
  @cues.push(Cue { time: @now, input: :press(hand, tool, path(0)) })
  moves = (seconds / step_seconds).to_int_clamped()
  for move in 1..=moves {
    done = F32(move) / F32(moves)
    @cues.push(Cue { time: @now + seconds * done, input: :move(hand, path(done)) })
  }

  @cues.push(Cue { time: @now + seconds, input: :release(hand) })
}

// Removes the inputs that are due by this time, and returns them in the order they were planned.
pub fn Script.take_due(edit self, time: F32) -> List<Input> {
  due = @cues.filter(cue => cue.time <= time).map(cue => cue.input)
  @cues.retain(cue => cue.time > time)
  due
}

// Drops the rest of the plan, and returns the inputs that leave every hand empty.
pub fn Script.abandon(edit self) -> List<Input> {
  replace(edit @cues, []).map(cue => cue.input).filter(input => input is :release(_))
}
