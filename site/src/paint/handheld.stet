// The tools that are being held over the dish. Each is made of a few rods with round ends.
import gpu
import graphics { RenderPass }
import shading {
  Quad, Rgb, Rgba, Vec2, gray, mix, noise, saturate, sin, smoothstep, sqrt, srgb, vec2,
}
import ../liquid { step_seconds }
import ../tools { Tool }
import ../touch { Touch }
import ./light { brightness, coverage, glint, shadow, shadow_direction }
import ./pigments

// The way from a tool's tip to the hand that holds it.
const toward_hand = vec2(0.8, -0.6)

type Finish = matte | glossy | fluffy

// A part of a tool. It starts and ends at these distances from the tip, with these radii.
data Part { span: (F32, F32), radii: (F32, F32), color: Rgb, finish: Finish = :matte }

fn parts(tool: Tool) -> List<Part> {
  match tool {
    :swab => [
      Part { span: (0.1, 0.5), radii: (0.012, 0.014), color: srgb(0xf7a8c4), finish: :glossy },
      Part { span: (0.58, 0.49), radii: (0.04, 0.02), color: srgb(0xf8f6f2), finish: :fluffy },
      Part { span: (0.01, 0.1), radii: (0.038, 0.018), color: srgb(0xf8f6f2), finish: :fluffy },
      Part { span: (0.005, 0.03), radii: (0.037, 0.033), color: srgb(0x5fdcb0), finish: :glossy },
    ]
    :dropper(coloring) => [
      Part { span: (0.02, 0.36), radii: (0.01, 0.032), color: srgb(0xdcebf0), finish: :glossy },
      Part {
        span: (0.02, 0.24),
        radii: (0.006, 0.018),
        color: pigments.tint(coloring.recipe),
        finish: :glossy,
      },
      Part {
        span: (0.37, 0.52),
        radii: (0.04, 0.056),
        color: pigments.tint(coloring.recipe) * 0.75,
        finish: :glossy,
      },
    ]
    :pepper => [
      Part { span: (0.15, 0.32), radii: (0.056, 0.078), color: srgb(0xc5d6dc), finish: :glossy },
      Part { span: (0.17, 0.315), radii: (0.044, 0.064), color: srgb(0x3c2e26), finish: :fluffy },
      Part { span: (0.07, 0.105), radii: (0.046, 0.056), color: srgb(0xa9b2bd), finish: :glossy },
    ]
    :boat => []
    :toothpick => [
      Part { span: (0, 0.12), radii: (0.003, 0.011), color: srgb(0xd9ac6c) },
      Part { span: (0.12, 0.44), radii: (0.011, 0.012), color: srgb(0xd9ac6c) },
      Part { span: (0.44, 0.56), radii: (0.012, 0.003), color: srgb(0xd9ac6c) },
    ]
  }
}

// A part in its place. `heights` says how far each end is above the milk.
data Rod { part: Part, from: Vec2, to: Vec2, heights: (F32, F32), opacity: F32 }

fn rods(touch: Touch) -> List<Rod> {
  lift = touch.height() * touch.height()
  seconds = F32(touch.steps) * step_seconds
  shaking = if touch.tool is :pepper { sin(seconds * 32) * 0.025 } else { 0 }
  tip = touch.at + toward_hand * (lift * 0.3 + shaking)
  parts(touch.tool).map(part => Rod {
    part,
    from: tip + toward_hand * part.span.0,
    to: tip + toward_hand * part.span.1,
    heights: (lift * 0.3 + part.span.0 * 0.3, lift * 0.3 + part.span.1 * 0.3),
    opacity: smoothstep(1, 0.35, lift),
  })
}

pub fn draw(edit pass: RenderPass, touches: [Touch], pixel_width: F32) {
  all = gpu.Buffer.of(touches.flat_map(rods))
  pass.draw_quads(
    all,
    :multiply,
    rod => rod.shadow().quad(0.04),
    (pixel, rod) => { rod.shadow().shade_at(pixel.position_2d()) },
  )
  pass.draw_quads(
    all,
    :alpha,
    rod => rod.quad(pixel_width + 0.004),
    (pixel, rod) => { rod.color_at(pixel.position_2d(), pixel_width) },
  )
}

fn Rod.shadow(self) -> Rod {
  Rod {
    ..self,
    from: @from + shadow_direction * (@heights.0 + 0.008),
    to: @to + shadow_direction * (@heights.1 + 0.008),
  }
}

fn Rod.quad(self, margin: F32) -> Quad {
  Quad.stroke(@from, @to, max(@part.radii.0, @part.radii.1) + margin)
}

// How far along the rod a place is, from 0.0 to 1.0, then the way out to it, and the radius there.
fn Rod.section(self, place: Vec2) -> (F32, Vec2, F32) {
  along = saturate((place - @from).dot(@to - @from) / (@to - @from).length_squared())
  (along, place - @from.mix(@to, along), mix(@part.radii.0, @part.radii.1, along))
}

// The higher a part is, the softer its shadow.
fn Rod.shade_at(self, place: Vec2) -> Rgba {
  (along, outward, radius) = @section(place)
  blur = min(0.008 + mix(@heights.0, @heights.1, along) * 0.12, 0.04)
  shadow(coverage(outward.length() - radius, blur) * @opacity * 0.6).opaque()
}

fn Rod.color_at(self, place: Vec2, pixel_width: F32) -> Rgba {
  (_, outward, radius) = @section(place)
  fibers = if @part.finish is :fluffy {
    noise((place - @from).rotate(toward_hand) * vec2(170, 60)) - 0.5
  } else {
    0
  }

  off_center = outward / radius
  slope = -off_center / sqrt(max(1 - off_center.length_squared(), 0.05))
  shine = if @part.finish is :glossy { glint(slope) * 0.7 } else { 0 }
  color = @part.color * (brightness(slope) * (0.95 + fibers * 0.14)) + gray(shine)
  color.with_alpha(coverage(outward.length() - radius - fibers * 0.004, pixel_width) * @opacity)
}
