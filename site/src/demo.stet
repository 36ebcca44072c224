// Plays one experiment after another, for as long as nobody else wants a turn.
import random { Rng }
import ./experiments
import ./liquid { step_seconds }
import ./script { Script }
import ./world { Input }

// `time` is how far into its script the demo is.
pub type Demo { chance: Rng, script: Script, time: F32 = 0.0, played: Size = 0 }

pub fn Demo.new(seed: Int) -> Demo {
  var chance = random.new(seed)
  script = experiments.opening(edit chance)
  Demo { chance, script }
}

// What the hands do in the next step.
pub fn Demo.step(edit self) -> List<Input> {
  if @time >= @script.now {
    @script = experiments.experiment(@played, edit @chance)
    (@time, @played) = (0, @played + 1)
  }

  @time += step_seconds
  @script.take_due(@time)
}

// Lets go of every tool. If the demo is stepped again, it starts a new experiment.
pub fn Demo.stop(edit self) -> List<Input> {
  @time = @script.now
  @script.abandon()
}
