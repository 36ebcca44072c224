// The color of milk that holds some red, yellow and blue dye.
import shading { Rgb, Vec3, black, exp, ln, srgb }

// How much of each kind of light a color takes out of white.
fn absorption(hex: u32) -> Rgb { srgb(hex).map(light => -ln(light)) }

const red = absorption(0xf52650)
const yellow = absorption(0xffd21e)
const blue = absorption(0x1e8cf0)

// Adding up the dyes' own absorptions makes dingy mixtures, so the even ones are chosen by eye. A
// curve from `a` to `b` that's bent toward this result passes through the mixture halfway along.
fn bend(a: Rgb, b: Rgb, mixture: u32) -> Rgb { absorption(mixture) * 2 - (a + b) / 2 }

const orange = bend(red, yellow, 0xff7a1e)
const green = bend(yellow, blue, 0x2cc45c)
const purple = bend(blue, red, 0x8a38dc)

// The share of each kind of light that gets through. A strength of 1.0 is a full color.
pub fn tint(strengths: Vec3) -> Rgb {
  // Squaring favors the strongest dye, so that a well-used dish keeps its hues.
  squares = strengths * strengths
  sum = squares.x + squares.y + squares.z + 1e-9
  (r, y, b) = (squares.x / sum, squares.y / sum, squares.z / sum)
  hue = red * (r * r)
    + yellow * (y * y)
    + blue * (b * b)
    + (orange * (r * y) + green * (y * b) + purple * (b * r)) * 2

  // Where all three meet they'd make brown, which is thinned to a pale vein.
  thinning = 1 - 0.78 * 27 * r * y * b
  thickness = 1.7 * (1 - exp(-0.8 * sum.pow(0.43))) * thinning
  (hue.max(black) * -thickness).map(exp)
}
