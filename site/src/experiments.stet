// The experiments that the page shows by itself.
import math { tau }
import random { Rng }
import shading { Vec2, direction, sin, sqrt, vec2 }
import ./script { Script }
import ./tools { Coloring }

const rainbow: [Coloring; 5] = [:red, :yellow, :green, :blue, :purple]

// Each of these uses just two dyes, and so stays bright through any number of bursts.
const palettes: [[Coloring; 3]; 3] = [
  [:blue, :purple, :red],
  [:yellow, :green, :blue],
  [:red, :yellow, :yellow],
]

// The k-th of some places that pack as evenly as a sunflower's seeds.
fn seed_place(k: Int, spacing: F32) -> Vec2 {
  direction(F32(k) * 2.39996) * (spacing * sqrt(F32(k) + 1.5))
}

// The drops that are in the dish when the page opens. The colors make five arms, in rainbow order.
pub fn first_drops() -> List<(Coloring, Vec2)> {
  List.filled_by(20, k => (rainbow[k * 2 % 5], seed_place(k, 0.135)))
}

pub fn opening(edit chance: Rng) -> Script {
  var script = Script.new()
  script.wait(0.8)
  dab(edit script, Vec2.zero())
  angle = any_angle(edit chance)
  sail(edit script, angle)
  season(edit script, direction(angle) * 0.4)
  dab(edit script, direction(angle) * 0.4)
  dab(edit script, direction(angle) * -0.35)
  script
}

type Design = rings | pinwheel | stripes | confetti | side_by_side

// The designs take turns. So do the palettes, which some of them use.
pub fn experiment(number: Size, edit chance: Rng) -> Script {
  var script = Script.new()
  (palette, angle) = (palettes[number / 2 % palettes.size], any_angle(edit chance))
  match Design.all[number % Design.all.size] {
    :rings => rings(edit script, angle)
    :pinwheel => pinwheel(edit script, palette, angle)
    :stripes => stripes(edit script, angle)
    :confetti => confetti(edit script, palette, angle)
    :side_by_side => side_by_side(edit script, angle)
  }

  script
}

// A target, which toothpicks pull into petals.
fn rings(edit script: Script, angle: F32) {
  script.pour(:skim)
  for k, coloring in rainbow {
    radius = 0.16 + F32(k) * 0.135
    script.drag(:dropper(coloring), 3, t => around(angle, t + F32(k) / 5) * radius)
  }

  script.wait(3.6)
  for k in 0..6 {
    script.drag(:toothpick, 1.6, t => around(angle, F32(k) / 6) * (0.85 - t * 0.7))
  }

  script.wait(3)
  dab(edit script, Vec2.zero())
  sail(edit script, angle)
}

// Spiral arms, and three swabs whose bursts collide.
fn pinwheel(edit script: Script, palette: [Coloring; 3], angle: F32) {
  script.pour(:cream)
  for k, coloring in palette {
    script.drag(
      :dropper(coloring),
      2.4,
      t => around(angle, F32(k) / 3 + t * 0.7) * (0.1 + t * 0.65),
    )
  }

  script.wait(3.2)
  for k in 0..3 { script.tap(:swab, around(angle, F32(k) / 3 + 0.1) * 0.36) }
  script.wait(8)
  sail(edit script, angle)
  two_blooms(edit script, palette, angle)
}

// Bands of color, for boats to race across.
fn stripes(edit script: Script, angle: F32) {
  script.pour(:cream)
  for k in 0..10 {
    y = (F32(k) - 4.5) * 0.15
    half_width = sqrt(0.75 - y * y)
    script.drag(:dropper(rainbow[k % 5]), 1.8, t => {
      vec2((t * 2 - 1) * half_width, y + sin(t * tau) * 0.03).rotate(direction(angle))
    })

    script.wait(0.3)
  }

  script.wait(2.2)
  for k in -1..=1 {
    script.tap(:boat, vec2(F32(k) * 0.38, 0.7).rotate(direction(angle)))
  }

  script.wait(9)
  season(edit script, Vec2.zero())
  dab(edit script, Vec2.zero())
}

// Drops all over, and the old trick of making pepper run away.
fn confetti(edit script: Script, palette: [Coloring; 3], angle: F32) {
  script.pour(:skim)
  for k in 0..21 {
    script.tap(:dropper(palette[k % 3]), seed_place(k, 0.15).rotate(direction(angle)))
    script.wait(0.16)
  }

  season(edit script, Vec2.zero())
  dab(edit script, Vec2.zero())
  two_blooms(edit script, palette, angle)
  sail(edit script, angle)
}

// The same dab again and again in both milks, until well after the skim milk is spent. Pepper shows
// how far each burst goes. The milk is kept pale at first, so that the last bursts stand out in it.
fn side_by_side(edit script: Script, angle: F32) {
  script.pour(:both)
  for round in 1..=14 {
    if round is 1 | 4 | 8 { circle_the_middle(edit script, :yellow, angle) }
    if round == 12 { circle_the_middle(edit script, :red, angle) }
    if round == 14 { circle_the_middle(edit script, :blue, angle) }
    script.tap(:pepper, Vec2.zero())
    script.wait(1)
    script.tap(:swab, Vec2.zero())
    script.wait(3.5)
  }

  script.wait(3)
}

fn circle_the_middle(edit script: Script, coloring: Coloring, angle: F32) {
  for k in 0..5 {
    script.tap(:dropper(coloring), around(angle, F32(k) / 5) * 0.16)
  }
}

// ## Steps that the experiments share

fn dab(edit script: Script, place: Vec2) {
  script.hold(:swab, place, 1.2)
  script.wait(7.5)
}

fn sail(edit script: Script, angle: F32) {
  for k in 0..2 { script.tap(:boat, around(angle, F32(k) * 0.4) * 0.7) }
  script.wait(7)
}

fn season(edit script: Script, center: Vec2) {
  script.drag(:pepper, 1, t => center + around(0, t) * 0.25)
  script.wait(2)
}

fn two_blooms(edit script: Script, palette: [Coloring; 3], angle: F32) {
  bloom(edit script, direction(angle) * 0.45, palette[0])
  bloom(edit script, direction(angle) * -0.45, palette[2])
}

// A ring of fresh drops, with a dab in the middle.
fn bloom(edit script: Script, center: Vec2, coloring: Coloring) {
  for k in 0..5 {
    script.tap(:dropper(coloring), center + around(0, F32(k) / 5) * 0.2)
    script.wait(0.25)
  }

  script.wait(0.6)
  script.tap(:swab, center)
  script.wait(6.5)
}

// The direction that's this many whole turns on from an angle.
fn around(angle: F32, turns: F32) -> Vec2 { direction(angle + turns * tau) }

fn any_angle(edit chance: Rng) -> F32 { F32(chance.float()) * tau }
