// Plays one experiment after another, for as long as nobody else wants a turn.
import random { Rng }
import ./experiments
import ./liquid { step_seconds }
import ./script { Script }
import ./world { Input }

// `time` is how far into its script the show is.
pub type Show { chance: Rng, script: Script, time: F32 = 0.0, played: Size = 0 }

pub fn Show.new(seed: Int) -> Show {
  var chance = random.new(seed)
  script = experiments.opening(edit chance)
  Show { chance, script }
}

// What the hands do in the next step.
pub fn Show.step(edit self) -> List<Input> {
  if @time >= @script.now {
    @script = experiments.experiment(@played, edit @chance)
    (@time, @played) = (0, @played + 1)
  }

  @time += step_seconds
  @script.take_due(@time)
}

// Lets go of every tool. If the show is stepped again, it starts a new experiment.
pub fn Show.stop(edit self) -> List<Input> {
  @time = @script.now
  @script.abandon()
}
