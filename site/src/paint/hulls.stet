// The paper boats, seen from above: a pointed hull, with a peak of folded paper in its middle.
import graphics { RenderPass }
import shading { Quad, Rgb, Rgba, Vec2, abs, direction, gray, smoothstep, sqrt, srgb, vec2 }
import ../boats { Boat, Fleet, half_length }
import ./light { brightness, coverage, glint, shadow, shadow_direction }

const paper = srgb(0xfbfaf6)

// Each boat's peak is painted, so that it can be told from the others.
const paints = [srgb(0xff7a2e), srgb(0x3a5fd0), srgb(0x1fb8b0), srgb(0xff6fae), srgb(0x9a78f0)]
const soap_color = srgb(0x3fd8a0)

pub fn draw(edit pass: RenderPass, fleet: Fleet, pixel_width: F32) {
  pass.draw_quads(fleet.boats, :multiply, quad, (pixel, slot) => {
    shadow_at(try slot, pixel.position_2d())
  })

  pass.draw_quads(fleet.boats, :alpha, quad, (pixel, slot) => {
    color_at(try slot, pixel.position_2d(), pixel_width)
  })
}

fn quad(slot: Boat?) -> Quad {
  boat = slot else return Quad.square(Vec2.zero(), 0)
  Quad.square(boat.at, size(boat) * 1.5)
}

// A boat that's still being set down is nearer the viewer, and so looks larger.
fn size(boat: Boat) -> F32 { half_length * (1 + smoothstep(0.25, 0, boat.age) * 0.5) }

// A place on the boat, where the bow is at (1, 0) and the stern is at (-1, 0).
fn on_board(boat: Boat, place: Vec2) -> Vec2 {
  (place - boat.at).rotate(direction(-boat.heading)) / size(boat)
}

// The distance to the hull's outline, which is negative inside it.
fn outline(at: Vec2) -> F32 {
  max((abs(at.x) * 0.5 + abs(at.y) - 0.54) * 0.89, abs(at.y) - 0.4)
}

fn shadow_at(boat: Boat, place: Vec2) -> Rgba {
  cover = coverage(outline(on_board(boat, place - shadow_direction * 0.016)) - 0.05, 0.14)
  shadow(cover * 1.45 * smoothstep(0, 0.2, boat.age)).opaque()
}

fn color_at(boat: Boat, place: Vec2, pixel_width: F32) -> Rgba {
  (at, blur) = (on_board(boat, place), pixel_width / size(boat))
  forward = direction(boat.heading)
  hull = folds(at, forward, paints[boat.number % paints.size], blur)

  // The soap is a bead that shrinks as it washes off.
  bead_radius = 0.2 * sqrt(boat.soap) + 0.001
  on_bead = (at - vec2(-0.92, 0)) / bead_radius
  slope = -on_bead.rotate(forward) * 1.6
  bead = soap_color * brightness(slope) + gray(glint(slope) * 0.8)
  bead_cover = coverage((on_bead.length() - 1) * bead_radius, blur) * smoothstep(0, 0.02, boat.soap)

  cover = max(coverage(outline(at), blur), bead_cover)
  hull.mix(bead, bead_cover).with_alpha(cover * smoothstep(0, 0.1, boat.age))
}

// The sides slope down and inward from a bright edge, and the peak rises between them.
fn folds(at: Vec2, forward: Vec2, paint: Rgb, blur: F32) -> Rgb {
  outward = at.map(part => smoothstep(-blur, blur, part) * 2 - 1)
  from_peak = (abs(at.x) * 0.56 + abs(at.y) - 0.31) * 0.87
  peak = paint * brightness((outward * vec2(-0.55, -1)).rotate(forward))
  hollow = 0.7 + 0.25 * smoothstep(0, 0.2, from_peak)
  side = paper * (brightness((outward * vec2(0.4, 0.9)).rotate(forward)) * hollow)
  paper.mix(side.mix(peak, coverage(from_peak, blur)), coverage(outline(at) + 0.06, blur))
}
