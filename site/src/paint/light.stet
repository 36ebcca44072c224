// The daylight that everything is drawn in, and a few helpers for cutting out shapes.
import shading { Rgb, Vec2, Vec3, rgb, saturate, smoothstep, vec2, vec3 }

// The window is beyond the top left corner, so shadows fall this way.
pub const shadow_direction = vec2(0.6, 0.8)

const toward_window = vec3(-0.42, -0.56, 0.714)

// Shadows are a little blue, since the sky still lights them.
pub const shade = rgb(0.6, 0.65, 0.76)

fn normal(slope: Vec2) -> Vec3 { Vec3.of(-slope, 1).normalize_or_zero() }

// How bright a matte surface is, compared with a level one. `slope` points uphill.
pub fn brightness(slope: Vec2) -> F32 {
  0.55 + 0.45 * saturate(normal(slope).dot(toward_window)) / toward_window.z
}

// How much of the window a glossy surface reflects, from 0.0 to 1.0.
pub fn glint(slope: Vec2) -> F32 {
  halfway = (toward_window + vec3(0, 0, 1)).normalize_or_zero()
  smoothstep(0.96, 0.998, normal(slope).dot(halfway))
}

// How much of a pixel a shape covers, from the distance to its outline, which is negative inside.
pub fn coverage(distance: F32, blur: F32) -> F32 { smoothstep(blur, -blur, distance) }

// A color that's multiplied over the picture, to put this much of it in shadow.
pub fn shadow(amount: F32) -> Rgb { rgb(1, 1, 1).mix(shade, amount) }
