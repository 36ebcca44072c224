// Where one dish stands in the window.
import shading { Camera2d, Vec2, clamp }
import ./mesh { Mesh }
import ./paint/tabletop { dish_radius }

// These are all in the page's pixels. `scale` is how many of them make one of the dish's units.
pub data Placement { window: Vec2, center: Vec2, scale: F32 }

// Fits the dish into the room that it has on the stage, which is what the cards leave free.
pub fn Placement.new(window: Vec2, corner: Vec2, room: Vec2) -> Placement {
  Placement {
    window,
    center: corner + room / 2,
    scale: max(min(room.x, room.y), 1) / 2 / dish_radius,
  }
}

pub fn Placement.place_of(self, pixel: Vec2) -> Vec2 { (pixel - @center) / @scale }

pub fn Placement.camera(self) -> Camera2d {
  Camera2d { top_left: @place_of(Vec2.zero()), size: @window / @scale }
}

// The dyes get a cell for every two of the page's pixels, so a small window has less to work out.
// They get half as many again on a screen that has finer pixels than the page.
pub fn Placement.fine_mesh(self, canvas_width: Int) -> Mesh {
  sharpness = clamp(F32(canvas_width) / max(@window.x, 1), 1, 1.5)
  Mesh { side: (@scale * sharpness).to_int_clamped(96, 448) }
}
