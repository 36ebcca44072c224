// Flakes of pepper. Fine ones skate on the surface, ahead of the colors. Coarse ones wade, and the
// colors stream past them. Either way, a flake that moves scratches a white line.
import gpu
import math { tau }
import shading { Vec2, abs, direction, random, sqrt, vec2 }
import ./amounts { to_share }
import ./flow { Flow }
import ./liquid { step_seconds, surface_slip }
import ./mesh { Mesh, no_longer_than }
import ./spot { Spot }

// Once there are this many, each new flake takes the place of the oldest.
const most_flakes = 1200

const flakes_per_shake = 2
const scatter_radius: F32 = 0.33

// The speed of a coarse flake, as a share of the top layer's.
const wading_pace: F32 = 0.5

// `size` and `shade` run from 0.0 to 1.0. `slip` is its speed through the top layer.
pub data Flake { at: Vec2, size: F32, shade: F32, angle: F32, slip: F32 = 0.0, age: F32 = 0.0 }

pub fn Flake.radius(self) -> F32 { 0.0045 + @size * 0.008 }

// A place that no flake has taken yet is none.
pub type Pepper { pub readonly flakes: gpu.Buffer<Flake?>, shaken: Size = 0 }

pub fn Pepper.new() -> Pepper { Pepper { flakes: gpu.Buffer.filled(most_flakes, none) } }

pub fn Pepper.is_empty(self) -> Bool { @shaken == 0 }

// Lets a few flakes fall around a place.
pub fn Pepper.shake(edit self, over: Vec2) {
  for _ in 0..flakes_per_shake {
    seed = @shaken * 4
    angle = random(seed) * tau
    at = over + direction(angle) * (sqrt(random(seed + 1)) * scatter_radius)
    flake = Flake { at, size: random(seed + 2).powi(3), shade: random(seed + 3), angle }
    @flakes.write(@shaken % most_flakes, [some(Flake { ..flake, at: flake.kept_in_dish(at) })])
    @shaken += 1
  }
}

// Each flake stops at its own distance from the side, so that they gather in a band there.
fn Flake.kept_in_dish(self, place: Vec2) -> Vec2 { no_longer_than(place, 0.945 - @shade * 0.04) }

pub fn Pepper.step(edit self, flow: Flow) {
  @flakes.each((_, edit slot) => {
    if edit slot is some(flake) { flake.ride(flow) }
  })
}

fn Flake.is_coarse(self) -> Bool { @size > 0.5 }

fn Flake.ride(edit self, flow: Flow) {
  // No two flakes go at quite the same pace, which keeps them from all following one path.
  current = flow.velocity_at(@at)
  pace = (if @is_coarse() { wading_pace } else { surface_slip }) - @shade * 0.15
  @at = @kept_in_dish(@at + current * (pace * step_seconds))
  @slip = current.length() * abs(pace - 1)
  @angle += @slip * (@shade - 0.5) * 80 * step_seconds
  @age += step_seconds
}

// Deepens the furrows in the nine cells around each flake, by how fast it's cutting through them.
pub fn Pepper.scratch(self, edit furrows: gpu.Buffer<i32>, mesh: Mesh) {
  furrows.scatter(@flakes.size * 9, max, k => {
    flake = try @flakes.items()[k / 9]
    cell = mesh.cell_at(flake.at + vec2(F32(k % 3) - 1, F32(k / 3 % 3) - 1) * mesh.cell_width())
    blade = Spot { center: flake.at, radius: flake.radius() * 1.1 }
    (cell, to_share(blade.cover(mesh.center(cell)) * flake.slip * 9))
  })
}
