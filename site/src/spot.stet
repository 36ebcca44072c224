// The shape of whatever touches the milk.
import shading { Vec2, saturate, smoothstep }

// A round patch of the dish, which is drawn out into a stroke if it has just moved by `trail`.
pub data Spot { center: Vec2, radius: F32, trail: Vec2 = Vec2.zero() }

// It's 1.0 over most of the spot, and fades to 0.0 at its edge.
pub fn Spot.cover(self, place: Vec2) -> F32 {
  back = saturate((@center - place).dot(@trail) / (@trail.length_squared() + 1e-9))
  smoothstep(@radius, @radius * 0.7, (place - @center + @trail * back).length())
}
