// The milk: its dyes, its ripples and its shine.
import graphics { Frame, Texture }
import shading {
  Rgb, Rgba, Vec2, Vec3, exp, floor, gray, rgba, smoothstep, transparent, vec2, vec3,
}
import ../amounts { Cell, depth }
import ../dish { Dish, full_color }
import ../flow { coarse }
import ../mesh { uv_of }
import ./light { brightness, glint, shadow }
import ./pigments
import ./tabletop { milk_radius, wall_shadow }

// The dish's cells, copied into textures so that the GPU can blend between them. `dyes` has the
// strengths of red, yellow and blue, and `slopes` has the surface's slope as its red and green.
pub type Surface { dyes: Texture, slopes: Texture, milk_color: Rgb }

pub fn Surface.new(edit frame: Frame, dish: Dish) -> Surface {
  fine = dish.red.mesh
  dyes = frame.render_to_texture(fine.side, fine.side, transparent, (edit pass) => {
    pass.fill(pixel => {
      cell = fine.cell_at(pixel.uv * 2 - vec2(1, 1))
      Rgb.of(
        vec3(
          strength(dish.red.cells.items()[cell]),
          strength(dish.yellow.cells.items()[cell]),
          strength(dish.blue.cells.items()[cell]),
        )
      )
    })
  })

  slopes = frame.render_to_texture(coarse.side, coarse.side, transparent, (edit pass) => {
    pass.fill(pixel => Rgb.of(Vec3.of(dish.flow.slope_at(pixel.column(), pixel.row()), 0)))
  })

  Surface { dyes, slopes, milk_color: dish.milk.color() }
}

// Milk is nearly opaque, so only a hint of the lower layer shows through.
fn strength(cell: Cell) -> F32 {
  (F32(cell.top) + F32(cell.below) / F32(depth) * 0.025) / full_color
}

pub fn Surface.color_at(self, place: Vec2) -> Rgb {
  dyed = @milk_color * pigments.tint(smooth_sample(@dyes, uv_of(place)).xyz())

  // The milk climbs a little way up the side of the dish.
  meniscus = exp((place.length() - milk_radius) * 55)
  slope = smooth_sample(@slopes, uv_of(place)).rg() * 0.05 + place * (meniscus * 0.6)
  lit = dyed * brightness(slope) * shadow(wall_shadow(place) * 0.55 + meniscus * 0.12)
  lit + gray(glint(slope) * 0.3 + window(place + slope * 2.5) * 0.045)
}

// The reflection of a window with four panes.
fn window(place: Vec2) -> F32 {
  from_middle = (place - vec2(-0.42, -0.5)).rotate(vec2(0.82, 0.57)).abs()
  from_pane = (from_middle - vec2(0.11, 0.1)).abs() - vec2(0.095, 0.085)
  smoothstep(0.02, -0.02, max(from_pane.x, from_pane.y))
}

// A cubic blend of the sixteen nearest cells, made from four samples. A plain sample would show the
// cells as diamonds wherever an edge is sharp.
fn smooth_sample(texture: Texture, uv: Vec2) -> Rgba {
  side = F32(texture.width)
  (across, down) = (taps(uv.x * side), taps(uv.y * side))
  (left, right, top, bottom) = (across.x / side, across.y / side, down.x / side, down.y / side)
  upper = texture.sample(vec2(left, top)).mix(texture.sample(vec2(right, top)), across.z)
  lower = texture.sample(vec2(left, bottom)).mix(texture.sample(vec2(right, bottom)), across.z)
  upper.mix(lower, down.z)
}

// Two places to sample along one axis, in cells, and then the weight of the second.
fn taps(position: F32) -> Vec3 {
  start = floor(position - 0.5)
  t = position - 0.5 - start
  (first, second) = ((1 - t).powi(3) / 6, (3 * t.powi(3) - 6 * t * t + 4) / 6)
  (later_half, last) = (1 - first - second, t.powi(3) / 6)
  vec3(start - 0.5 + second / (first + second), start + 1.5 + last / later_half, later_half)
}
