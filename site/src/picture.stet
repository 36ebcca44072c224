// Draws the world, from the cloth upward.
import browser
import graphics { Frame }
import shading { Rgb, Rgba, Vec2, black, noise, smoothstep, sqrt, transparent, vec2 }
import ./paint/flakes
import ./paint/handheld
import ./paint/hulls
import ./paint/layers { Layer }
import ./paint/light { coverage, shadow }
import ./paint/surface { Surface }
import ./paint/tabletop { milk_radius }
import ./stage { Stage }
import ./world { World }

pub fn draw(canvas: HTMLCanvasElement, world: World, stage: Stage, layer: Layer) {
  // So the page has to prove this of every frame, from the first to the last.
  proved require world.is_sound()

  var frame = Frame.new(canvas)
  pixel_width = stage.camera().size.y / F32(frame.height)
  milk = Surface.new(edit frame, world.shown.dishfuls[0].dish, layer)
  old_milk = world.old_tray.map(
    last => (Surface.new(edit frame, last.tray.dishfuls[0].dish, layer), last.covered)
  )
  frame.render_to_screen(black, (edit pass) => {
    pass.camera = stage.camera()
    pass.fill(pixel => dish_on_table(milk, pixel.position_2d(), pixel_width))
    if old_milk is some((surface, covered)) {
      pass.fill_with_alpha(
        :alpha,
        pixel => uncovered(surface, covered, pixel.position_2d(), pixel_width),
      )
    }

    flakes.draw(edit pass, world.shown.dishfuls[0].pepper, pixel_width)
    hulls.draw(edit pass, world.shown.dishfuls[0].fleet, pixel_width)
    handheld.draw(edit pass, world.touches, pixel_width)
  })
}

// Most pixels are wholly milk or wholly table, and needn't work out the other.
fn dish_on_table(milk: Surface, place: Vec2, pixel_width: F32) -> Rgb {
  in_milk = coverage(place.length() - milk_radius, pixel_width)
  var color = black
  if in_milk > 0 { color += milk.color_at(place) * in_milk }
  if in_milk < 1 {
    color += tabletop.color_at(place, pixel_width) * (1 - in_milk)
  }

  color
}

// Fresh milk spreads from the middle, and squeezes the old picture out against the side.
fn uncovered(old_milk: Surface, covered: F32, place: Vec2, pixel_width: F32) -> Rgba {
  (distance, outward) = (place.length(), place.normalize_or_zero())
  front = covered * (2 - covered) * (1 + noise(outward * 2 + vec2(covered * 2, 5)) * 0.2)
  cover = coverage(front - distance, 0.012) * coverage(distance - milk_radius, pixel_width)
  if cover == 0 { return transparent }
  source = outward * sqrt(max(distance * distance - front * front, 0))
  (old_milk.color_at(source) * shadow(smoothstep(0.06, 0, distance - front) * 0.4)).with_alpha(
    cover
  )
}
