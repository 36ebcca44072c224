// Draws the world, from the cloth upward.
import browser
import graphics { Frame }
import shading { Rgb, Rgba, Vec2, black, noise, smoothstep, sqrt, transparent, vec2 }
import ./paint/flakes
import ./paint/handheld
import ./paint/hulls
import ./paint/layers { Layer }
import ./paint/light { coverage, shadow }
import ./paint/surface { Surface }
import ./paint/tabletop { dish_radius, milk_radius }
import ./placement { Placement }
import ./tray { Tray }
import ./world { World }

// `placements` says where each dish stands.
pub fn draw(canvas: HTMLCanvasElement, world: World, placements: [Placement], layer: Layer) {
  // So the page has to prove this of every frame, from the first to the last.
  proved require world.is_sound()

  var frame = Frame.new(canvas)
  pixel_width = placements[0].camera().size.y / F32(frame.height)
  milks = surfaces(edit frame, world.shown, layer)
  old_milks = world.old_tray.map(last => (surfaces(edit frame, last.tray, layer), last.covered))
  frame.render_to_screen(black, (edit pass) => {
    for k, dish in world.shown.dishes {
      pass.camera = placements[k].camera()
      (milk, partner) =
        (milks[k], placements[k].place_of(placements[placements.size - 1 - k].center))
      if k == 0 {
        pass.fill(pixel => dish_on_table(milk, pixel.position_2d(), partner, pixel_width))
      } else {
        pass.fill_with_alpha(
          :alpha,
          pixel => dish_alone(milk, pixel.position_2d(), partner, pixel_width),
        )
      }

      if old_milks is some((old_surfaces, covered)) {
        surface = old_surfaces[k]
        pass.fill_with_alpha(
          :alpha,
          pixel => uncovered(surface, covered, pixel.position_2d(), pixel_width),
        )
      }

      flakes.draw(edit pass, dish.pepper, pixel_width)
      hulls.draw(edit pass, dish.fleet, pixel_width)
    }

    // The tools come last, since a handle may reach over the other dish.
    for placement in placements {
      pass.camera = placement.camera()
      handheld.draw(edit pass, world.touches, pixel_width)
    }
  })
}

fn surfaces(edit frame: Frame, tray: Tray, layer: Layer) -> List<Surface> {
  tray.dishes.map(dish => Surface.new(edit frame, dish.liquid, layer))
}

// A pair's second dish is set down on the cloth that was drawn with the first.
fn dish_alone(milk: Surface, place: Vec2, partner: Vec2, pixel_width: F32) -> Rgba {
  if place.length() > dish_radius + pixel_width { return transparent }
  dish_on_table(milk, place, partner, pixel_width).opaque()
}

// Most pixels are wholly milk or wholly table, and needn't work out the other.
fn dish_on_table(milk: Surface, place: Vec2, partner: Vec2, pixel_width: F32) -> Rgb {
  in_milk = coverage(place.length() - milk_radius, pixel_width)
  var color = black
  if in_milk > 0 { color += milk.color_at(place) * in_milk }
  if in_milk < 1 {
    color += tabletop.color_at(place, partner, pixel_width) * (1 - in_milk)
  }

  color
}

// Fresh milk spreads from the middle, and squeezes the old picture out against the side.
fn uncovered(old_milk: Surface, covered: F32, place: Vec2, pixel_width: F32) -> Rgba {
  (distance, outward) = (place.length(), place.normalize_or_zero())
  front = covered * (2 - covered) * (1 + noise(outward * 2 + vec2(covered * 2, 5)) * 0.2)
  cover = coverage(front - distance, 0.012) * coverage(distance - milk_radius, pixel_width)
  if cover == 0 { return transparent }
  source = outward * sqrt(max(distance * distance - front * front, 0))
  (old_milk.color_at(source) * shadow(smoothstep(0.06, 0, distance - front) * 0.4)).with_alpha(
    cover
  )
}
