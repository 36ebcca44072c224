// How many dishes the page makes room for, and where the style sheet has put them.
import browser
import page
import shading { Vec2, vec2 }
import ./mesh { Mesh }
import ./milk_choice { MilkChoice }
import ./placement { Placement }

var dishes_shown: Size = 1

// The dishes of a tray that's about to be poured, for the moment that it takes to measure them.
var dishes_on_trial: Size? = none

pub live dish_count = @dishes_on_trial else @dishes_shown
pub live is_pair = @dish_count > 1
pub live is_on_trial = @dishes_on_trial is not none

pub fn make_room_for(dishes: Size) { @dishes_shown = dishes }

pub fn placements() -> List<Placement> { List.filled_by(@dish_count, dish => placement(dish)) }

pub fn placement(dish: Size) -> Placement {
  window = page.rect("canvas") else panic("the page has no canvas")
  room = page.rect("#dish-{dish}") else panic("the page has no room for a dish")
  Placement(
    pixels(window.width, window.height),
    pixels(room.x, room.y),
    pixels(room.width, room.height),
  )
}

pub fn pixels(x: F64, y: F64) -> Vec2 { vec2(F32(x), F32(y)) }

// The mesh that suits the dyes of a dish as large as those that are laid out now.
pub fn fine_mesh(canvas: HTMLCanvasElement) -> Mesh { placement(0).fine_mesh(canvas.width) }

// A fresh dish's mesh goes by the size that it's about to have. So this tries out that layout,
// which the browser gets no chance to show, and then puts back the one that matches the picture.
pub fn mesh_for(choice: MilkChoice, canvas: HTMLCanvasElement) -> Mesh {
  @dishes_on_trial = choice.milks().size
  await next_draw()
  mesh = fine_mesh(canvas)
  @dishes_on_trial = none
  await next_draw()
  mesh
}
