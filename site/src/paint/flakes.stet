// The flakes of pepper.
import graphics { RenderPass }
import shading { Quad, Rgba, Vec2, direction, noise, smoothstep, srgb, vec2 }
import ../pepper { Flake, Pepper }
import ./light { coverage }

const peppercorn = srgb(0x1c1512)
const husk = srgb(0x8a6a42)

pub fn draw(edit pass: RenderPass, pepper: Pepper, pixel_width: F32) {
  pass.draw_quads(
    pepper.flakes,
    :alpha,
    slot => match slot {
      some(flake) => Quad.square(flake.at, radius(flake) * 2 + pixel_width)
      none => Quad.square(Vec2.zero(), 0)
    },
    (pixel, slot) => color_at(try slot, pixel.position_2d(), pixel_width),
  )
}

// A flake that's still falling is nearer the viewer, and so looks larger.
fn radius(flake: Flake) -> F32 { flake.radius() * (1 + smoothstep(0.25, 0, flake.age)) }

fn color_at(flake: Flake, place: Vec2, pixel_width: F32) -> Rgba {
  on_flake = (place - flake.at).rotate(direction(flake.angle)) * vec2(0.8, 1.2) / radius(flake)
  chips = noise(on_flake * 1.3 + vec2(flake.shade * 90, 0))
  outside = (on_flake.length() - 0.55 - chips * 0.8) * radius(flake)
  color = peppercorn.mix(husk, flake.shade.powi(4) * chips * 1.4)
  color.with_alpha(coverage(outside, pixel_width * 0.8) * smoothstep(0, 0.15, flake.age))
}
