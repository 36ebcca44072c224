// The liquid in a dish: the milk, its motion, and the dyes and soap that are in it.
import gpu
import shading { Vec2, Vec3, noise, smoothstep, vec2 }
import ./amounts { Cell, depth, to_amount, to_share }
import ./currents { Currents }
import ./dye { Dye }
import ./flow { Flow, Paddle, coarse, moves_needed, tick_seconds, ticks_per_second }
import ./mesh { Mesh }
import ./milk { Milk }
import ./soap { Soap }
import ./spot { Spot }
import ./tension { saturated }

pub const ticks_per_step = 3
pub const steps_per_second = ticks_per_second / ticks_per_step
pub const step_seconds: F32 = tick_seconds * F32(ticks_per_step)

// The surface itself, with its soap and its fine pepper, goes this much faster than the top layer
// does.
pub const surface_slip: F32 = 1.5

// The amount of dye that gives a cell's top layer a full color.
pub const full_color: F32 = 1_000_000

pub type Liquid {
  pub readonly milk: Milk,
  pub readonly flow: Flow,
  pub readonly soap: Soap,
  pub readonly red: Dye,
  pub readonly yellow: Dye,
  pub readonly blue: Dye,
  soap_currents: Currents,
  dye_currents: Currents,
}
  claim @soap.mesh == coarse and @soap_currents.mesh == coarse
  claim @soap.chemistry == @milk.chemistry()
  claim @red.mesh == @dye_currents.mesh and @yellow.mesh == @red.mesh and @blue.mesh == @red.mesh
  claim every method {
    if old @is_sound() { @is_sound() }
  }
  claim every method { @milk == old @milk and @soap.fat_has_kept(old @soap) }

// `fine` is the mesh for the dyes.
pub fn Liquid.new(milk: Milk, fine: Mesh) -> Liquid {
  claim result.milk == milk and result.is_clean() and result.is_sound()
  claim result.red.mesh == fine

  Liquid {
    milk,
    flow: Flow.new(milk),
    soap: Soap.new(coarse, milk.chemistry()),
    red: Dye.new(fine),
    yellow: Dye.new(fine),
    blue: Dye.new(fine),
    soap_currents: Currents.new(coarse),
    dye_currents: Currents.new(fine),
  }
}

// Nothing is outside the dish, no cell's fat has more soap than it can hold, and no gain of soap is
// dated in the future.
pub spec fn Liquid.is_sound(self) -> Bool {
  @red.is_inside()
    and @yellow.is_inside()
    and @blue.is_inside()
    and @soap.is_inside()
    and @soap.fits_in_fat()
    and @soap.is_quiet_for(0)
}

pub spec fn Liquid.is_clean(self) -> Bool {
  @red.amount() == 0 and @yellow.amount() == 0 and @blue.amount() == 0 and @soap.amount() == 0
}

pub spec fn Liquid.has_same_dyes(self, other: Liquid) -> Bool {
  @red.amount() == other.red.amount()
    and @yellow.amount() == other.yellow.amount()
    and @blue.amount() == other.blue.amount()
}

pub fn Liquid.step(edit self) {
  claim @has_same_dyes(old self) and @soap.amount() == old @soap.amount()
  claim @soap.fat_has_caught(old @soap) and @soap.has_aged(old @soap, ticks_per_step)

  for _ in 0..ticks_per_step {
    @flow.tick(@soap)
    @flow.measure(edit @soap_currents, tick_seconds * surface_slip)
    @soap.carry(@soap_currents)
  }

  // A dye can only move one cell at a time, so on a fine mesh it needs several moves to keep up.
  moves = moves_needed(@red.mesh, step_seconds)
  @flow.measure(edit @dye_currents, step_seconds / F32(moves))
  for _ in 0..moves {
    @red.carry(@dye_currents)
    @yellow.carry(@dye_currents)
    @blue.carry(@dye_currents)
  }
}

// Whether no dye has been lost, and none has been gained that isn't in the recipe.
spec fn only_gained(dye: Dye, earlier: Dye, strength: F32) -> Bool {
  dye.has_lost_none(earlier)
    and if strength > 0 {
      dye.amount() >= earlier.amount()
    } else {
      dye.amount() == earlier.amount()
    }
}

// `recipe` has the strengths of red, yellow and blue.
pub fn Liquid.add_coloring(edit self, spot: Spot, recipe: Vec3) {
  claim identical(@soap, old @soap) and identical(@flow, old @flow)
  claim only_gained(@red, old @red, recipe.x)
  claim only_gained(@yellow, old @yellow, recipe.y)
  claim only_gained(@blue, old @blue, recipe.z)

  drip(edit @red, spot, recipe.x)
  drip(edit @yellow, spot, recipe.y)
  drip(edit @blue, spot, recipe.z)
}

// A drop pushes any dye that isn't in it under, so that it never lands muddy.
fn drip(edit dye: Dye, spot: Spot, strength: F32) {
  mesh = dye.mesh
  if strength > 0 { return stain(edit dye, spot, strength) }
  dye.push_under(
    gpu.Buffer<i32>.filled_by(mesh.size(), cell => to_share(spot.cover(mesh.center(cell)) * 0.5))
  )
}

// Coloring is heavier than milk, so most of a drop sinks, and spreads out of sight below. It sinks
// in uneven threads, which a burst later draws out into rays.
fn stain(edit dye: Dye, spot: Spot, strength: F32) {
  (mesh, sunken) = (dye.mesh, Spot { ..spot, radius: spot.radius * 1.35 })
  dye.top_up(gpu.Buffer.filled_by(mesh.size(), cell => {
    place = mesh.center(cell)
    threads = 0.15 + 2.6 * smoothstep(0.3, 0.75, noise(place.rotate(vec2(21, 13))))
    Cell {
      top: to_amount(spot.cover(place) * strength * full_color),
      below: to_amount(sunken.cover(place) * threads * strength * full_color * F32(depth)),
    }
  }))
}

// A `strength` of 1.0 is enough to saturate clean surface.
pub fn Liquid.add_soap(edit self, strength: pure fn(Vec2) -> F32) {
  claim @has_same_dyes(old self)
  claim @soap.only_gained_on_top(old @soap) and @soap.amount() >= old @soap.amount()
  claim @soap.has_aged(old @soap, 0)

  @soap.add(gpu.Buffer.filled_by(coarse.size(), cell => {
    to_amount(strength(coarse.center(cell)) * F32(saturated))
  }))
}

pub fn Liquid.stir(edit self, paddle_at: pure fn(Vec2) -> Paddle) {
  claim @has_same_dyes(old self) and identical(@soap, old @soap)

  @flow.stir(paddle_at)
}

// Pushes a share of each cell's top layer of dye under, which leaves the milk there white.
pub fn Liquid.plow(edit self, furrows: gpu.Buffer<i32>) {
  require furrows.size == @red.mesh.size()
  claim @has_same_dyes(old self) and identical(@soap, old @soap)

  @red.push_under(furrows)
  @yellow.push_under(furrows)
  @blue.push_under(furrows)
}
