// Where the dish stands in the window.
import shading { Camera2d, Vec2 }
import ./mesh { Mesh }
import ./paint/tabletop { dish_radius }

// These are all in the page's pixels. `scale` is how many of them make one of the dish's units.
pub data Stage { window: Vec2, center: Vec2, scale: F32 }

// Fits the dish into the rectangle that the controls leave free.
pub fn Stage.new(window: Vec2, corner: Vec2, room: Vec2) -> Stage {
  Stage { window, center: corner + room / 2, scale: max(min(room.x, room.y), 1) / 2 / dish_radius }
}

pub fn Stage.place_of(self, pixel: Vec2) -> Vec2 { (pixel - @center) / @scale }

pub fn Stage.camera(self) -> Camera2d {
  Camera2d { top_left: @place_of(Vec2.zero()), size: @window / @scale }
}

// The dyes get a cell for every two pixels, so a small screen has less to work out.
pub fn Stage.fine_mesh(self) -> Mesh { Mesh { side: @scale.to_int_clamped(96, 448) } }
