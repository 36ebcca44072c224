// Draws the world, from the cloth upward.
import browser
import graphics { Frame }
import shading { black }
import ./paint/flakes
import ./paint/handheld
import ./paint/hulls
import ./paint/layers { Layer }
import ./paint/light { coverage }
import ./paint/surface { Surface }
import ./paint/tabletop { milk_radius }
import ./stage { Stage }
import ./world { World }

pub fn draw(canvas: HTMLCanvasElement, world: World, stage: Stage, layer: Layer) {
  var frame = Frame.new(canvas)
  pixel_width = stage.camera().size.y / F32(frame.height)
  milk = Surface.new(edit frame, world.dish, layer)
  frame.render_to_screen(black, (edit pass) => {
    pass.camera = stage.camera()
    pass.fill(pixel => {
      place = pixel.position_2d()
      in_milk = coverage(place.length() - milk_radius, pixel_width)
      var color = black
      if in_milk > 0 { color += milk.color_at(place) * in_milk }
      if in_milk < 1 {
        color += tabletop.color_at(place, pixel_width) * (1 - in_milk)
      }

      color
    })

    flakes.draw(edit pass, world.pepper, pixel_width)
    hulls.draw(edit pass, world.fleet, pixel_width)
    handheld.draw(edit pass, world.touches, pixel_width)
  })
}
