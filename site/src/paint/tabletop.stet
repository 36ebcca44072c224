// The gingham cloth, and the enamel dish that stands on it.
import shading { Rgb, Vec2, abs, fract, gray, noise, sin, smoothstep, srgb, vec2 }
import ./light { brightness, coverage, glint, shadow, shadow_direction }

// The milk is drawn a little smaller than its mesh, which hides the mesh's jagged edge.
pub const milk_radius: F32 = 0.96
pub const dish_radius: F32 = 1.1
const rim_radius: F32 = 1.062

const dark_thread = srgb(0x17485a)
const light_thread = srgb(0x2f7886)
const enamel = srgb(0xd9e1e8)
const rim_enamel = srgb(0x24408e)

// `pixel_width` is in the dish's units, as `place` is. `partner` is the middle of a pair's other
// dish, and is zero for a lone one.
pub fn color_at(place: Vec2, partner: Vec2, pixel_width: F32) -> Rgb {
  distance = place.length()
  cloth = cloth_at(place - partner / 2, partner / 2, pixel_width)
  if distance > dish_radius + pixel_width { return cloth }
  cloth.mix(dish_at(place, pixel_width), coverage(distance - dish_radius, pixel_width))
}

// Here `place` is measured from the middle of the table, and a dish stands `apart` to each side.
fn cloth_at(place: Vec2, apart: Vec2, pixel_width: F32) -> Rgb {
  wrinkles = vec2(noise(place * 1.3), noise(place * 1.3 + vec2(9, 4)))
  on_cloth = place.rotate(vec2(0.978, 0.208)) + wrinkles * 0.025
  checks = (stripe(on_cloth.x) + stripe(on_cloth.y)) / 2

  // Threads that are finer than a pixel would only shimmer, so they fade out in a small window.
  slubs = noise(on_cloth * vec2(150, 14)) + noise(on_cloth * vec2(14, 150)) - 1
  weave = slubs * 0.2 + sin(on_cloth.x * 330) * sin(on_cloth.y * 330) * 0.1
  threads = 1 + weave * smoothstep(0.012, 0.005, pixel_width)

  daylight = 0.6 + 0.6 * smoothstep(3.2, 0, (place + shadow_direction * 0.9).length())
  cast = coverage(from_dishes(place - shadow_direction * 0.09, apart), 0.11)
  contact = coverage(from_dishes(place, apart), 0.05)
  dark_thread.mix(light_thread, checks)
    * (threads * daylight * (1 - cast * 0.68) * (1 - contact * 0.6))
}

fn from_dishes(place: Vec2, apart: Vec2) -> F32 {
  min((place - apart).length(), (place + apart).length()) - dish_radius
}

fn stripe(along: F32) -> F32 { smoothstep(0.235, 0.265, abs(fract(along * 2.6) - 0.5)) }

// The wall rises from the milk to a rolled rim.
fn dish_at(place: Vec2, pixel_width: F32) -> Rgb {
  (distance, outward) = (place.length(), place.normalize_or_zero())
  wall_slope = outward * (0.25 + 0.75 * smoothstep(rim_radius, milk_radius, distance))
  wall = enamel * brightness(wall_slope) * shadow(wall_shadow(place) * 0.5)
    + gray(glint(wall_slope) * 0.2)

  across_rim = (distance - rim_radius) / (dish_radius - rim_radius) * 2 - 1
  rim_slope = outward * (across_rim * -1.1)
  rim = rim_enamel * brightness(rim_slope) + gray(glint(rim_slope) * 0.55)
  rim.mix(wall, coverage(distance - rim_radius, pixel_width))
}

// How much the side of the dish shades a place inside it.
pub fn wall_shadow(place: Vec2) -> F32 {
  1 - coverage((place - shadow_direction * 0.075).length() - 1.0, 0.07)
}
