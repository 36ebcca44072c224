// The milk: its colors, its ripples and its shine.
import graphics { Frame, Texture }
import shading { Rgb, Rgba, Vec2, Vec3, exp, floor, gray, smoothstep, transparent, vec2, vec3 }
import ../flow { coarse }
import ../liquid { Liquid }
import ../mesh { uv_of }
import ./layers { Layer }
import ./light { brightness, glint, shadow }
import ./tabletop { milk_radius, wall_shadow }

// `slopes` has the surface's slope as its red and green.
pub type Surface { layer: Layer, strengths: Texture, slopes: Texture, milk_color: Rgb }

pub fn Surface.new(edit frame: Frame, liquid: Liquid, layer: Layer) -> Surface {
  strengths = layer.render(edit frame, liquid)
  slopes = frame.render_to_texture(coarse.side, coarse.side, transparent, (edit pass) => {
    pass.fill(pixel => Rgb.of(Vec3.of(liquid.flow.slope_at(pixel.column(), pixel.row()), 0)))
  })

  Surface { layer, strengths, slopes, milk_color: liquid.milk.color() }
}

pub fn Surface.color_at(self, place: Vec2) -> Rgb {
  dyed = @layer.color(smooth_sample(@strengths, uv_of(place)).xyz(), @milk_color)

  // The milk climbs a little way up the side of the dish.
  meniscus = exp((place.length() - milk_radius) * 55)
  slope = smooth_sample(@slopes, uv_of(place)).rg() * 0.05 + place * (meniscus * 0.6)
  lit = dyed * brightness(slope) * shadow(wall_shadow(place) * 0.55 + meniscus * 0.12)
  lit + gray(glint(slope) * 0.3 + window(place + slope * 2.5) * 0.045)
}

// The reflection of a window with four panes.
fn window(place: Vec2) -> F32 {
  from_middle = (place - vec2(-0.42, -0.5)).rotate(vec2(0.82, 0.57)).abs()
  from_pane = (from_middle - vec2(0.11, 0.1)).abs() - vec2(0.095, 0.085)
  smoothstep(0.02, -0.02, max(from_pane.x, from_pane.y))
}

// A cubic blend of the sixteen nearest cells, made from four samples. A plain sample would show the
// cells as diamonds wherever an edge is sharp.
fn smooth_sample(texture: Texture, uv: Vec2) -> Rgba {
  side = F32(texture.width)
  (across, down) = (taps(uv.x * side), taps(uv.y * side))
  (left, right, top, bottom) = (across.x / side, across.y / side, down.x / side, down.y / side)
  upper = texture.sample(vec2(left, top)).mix(texture.sample(vec2(right, top)), across.z)
  lower = texture.sample(vec2(left, bottom)).mix(texture.sample(vec2(right, bottom)), across.z)
  upper.mix(lower, down.z)
}

// Two places to sample along one axis, in cells, and then the weight of the second.
fn taps(position: F32) -> Vec3 {
  start = floor(position - 0.5)
  t = position - 0.5 - start
  (first, second) = ((1 - t).powi(3) / 6, (3 * t.powi(3) - 6 * t * t + 4) / 6)
  (later_half, last) = (1 - first - second, t.powi(3) / 6)
  vec3(start - 0.5 + second / (first + second), start + 1.5 + last / later_half, later_half)
}
