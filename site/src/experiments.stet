// The experiments that the page shows by itself. Each begins with a design, and goes on from there.
import math { tau }
import random { Rng }
import shading { Vec2, direction, sin, sqrt, vec2 }
import ./script { Script }
import ./tools { Coloring }

const rainbow: [Coloring; 5] = [:red, :yellow, :green, :blue, :purple]

// Seeds that turn by this much each time pack evenly, as a sunflower's do.
const golden_angle: F32 = 2.39996

// The drops that are already in the dish when the page opens.
pub fn first_drops() -> List<(Coloring, Vec2)> {
  List.filled_by(
    20,
    k => (rainbow[k % 5], direction(F32(k) * golden_angle) * (0.135 * sqrt(F32(k) + 1.5))),
  )
}

pub fn opening(edit chance: Rng) -> Script {
  var script = Script.new()
  script.wait(0.8)
  script.hold(:swab, Vec2.zero(), 1.3)
  script.wait(7.5)
  carry_on(edit script, edit chance)
  script
}

pub type Design = rings | stripes | pinwheel | confetti

pub fn experiment(design: Design, edit chance: Rng) -> Script {
  var script = Script.new(), colors = rainbow
  chance.shuffle(edit colors)
  match design {
    :rings => rings(edit script)
    :stripes => stripes(edit script, fraction(edit chance) * tau)
    :pinwheel => pinwheel(edit script, colors)
    :confetti => confetti(edit script, colors, edit chance)
  }

  carry_on(edit script, edit chance)
  script
}

// A target, which a toothpick pulls into petals.
fn rings(edit script: Script) {
  script.pour(:skim)
  for k, coloring in rainbow {
    script.drag(
      :dropper(coloring),
      3,
      t => direction(t * tau + F32(k) * 1.26) * (0.16 + F32(k) * 0.115),
    )
  }

  script.wait(3.6)
  for k in 0..6 {
    script.drag(:toothpick, 1.6, t => direction(F32(k) * tau / 6) * (0.85 - t * 0.7))
  }

  script.wait(3)
  script.hold(:swab, Vec2.zero(), 1.2)
  script.wait(8)
}

// Bands of color, for boats to race across.
fn stripes(edit script: Script, angle: F32) {
  script.pour(:cream)
  for k in 0..10 {
    y = (F32(k) - 4.5) * 0.15
    half_width = sqrt(0.75 - y * y)
    script.drag(
      :dropper(rainbow[k % 5]),
      1.8,
      t => vec2((t * 2 - 1) * half_width, y + sin(t * tau) * 0.03).rotate(direction(angle)),
    )
    script.wait(0.3)
  }

  script.wait(2.2)
  for x in [-0.38, 0.0, 0.38] {
    script.tap(:boat, vec2(F32(x), 0.7).rotate(direction(angle)))
  }

  script.wait(9)
  script.hold(:swab, Vec2.zero(), 1.2)
  script.wait(8)
}

// Spiral arms, with three swabs whose bursts collide.
fn pinwheel(edit script: Script, colors: [Coloring]) {
  script.pour(:cream)
  for k, coloring in colors {
    script.drag(
      :dropper(coloring),
      2.2,
      t => direction(F32(k) * tau / 5 + t * 3.4) * (0.1 + t * 0.68),
    )
  }

  script.wait(3.2)
  for k in 0..3 { script.tap(:swab, direction(F32(k) * tau / 3) * 0.36) }
  script.wait(8)
}

// Drops all over, and the old trick of making pepper run away.
fn confetti(edit script: Script, colors: [Coloring], edit chance: Rng) {
  script.pour(:skim)
  for k in 0..24 {
    place = direction(F32(k) * golden_angle) * (0.145 * sqrt(F32(k) + 1))
    script.hold(:dropper(colors[k % colors.size]), place, fraction(edit chance) * 0.6)
    script.wait(0.16)
  }

  script.drag(:pepper, 1.6, t => direction(t * tau) * 0.35)
  script.wait(2.6)
  script.hold(:swab, Vec2.zero(), 1.2)
  script.wait(8)
}

// Fresh drops keep the dish bright for a few more bursts, and boats take turns with the swab.
fn carry_on(edit script: Script, edit chance: Rng) {
  angle = fraction(edit chance) * tau
  bloom(edit script, direction(angle) * 0.45, edit chance)
  for k in 0..2 { script.tap(:boat, direction(angle + 1 + F32(k) * 2.6) * 0.7) }
  script.wait(6)
  script.drag(:pepper, 0.9, t => direction(angle + 1.5 + t * 1.2) * 0.4)
  script.wait(1.2)
  bloom(edit script, direction(angle + 2.1) * 0.45, edit chance)
  bloom(edit script, direction(angle + 4.2) * 0.45, edit chance)
}

// A ring of drops in two colors, with a dab in the middle.
fn bloom(edit script: Script, center: Vec2, edit chance: Rng) {
  first = chance.below(rainbow.size)
  for k in 0..6 {
    script.tap(:dropper(rainbow[(first + k % 2) % 5]), center + direction(F32(k) * tau / 6) * 0.19)
    script.wait(0.22)
  }

  script.wait(0.6)
  script.tap(:swab, center)
  script.wait(6.5)
}

fn fraction(edit chance: Rng) -> F32 { F32(chance.float()) }
