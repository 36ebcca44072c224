// Flakes of pepper. They ride on the surface, which outruns the dye beneath it, so each one that
// moves scratches a thin line through the colors.
import gpu
import math { tau }
import shading { Vec2, direction, random, sqrt }
import ./amounts { to_share }
import ./dish { step_seconds, surface_slip }
import ./flow { Flow }
import ./mesh { Mesh, no_longer_than }

// Once there are this many, each new flake takes the place of the oldest.
const most_flakes = 1200

const flakes_per_shake = 2
const scatter_radius: F32 = 0.33

// `size` and `shade` run from 0.0 to 1.0, and `age` is in seconds.
pub data Flake { at: Vec2, size: F32, shade: F32, angle: F32, speed: F32 = 0.0, age: F32 = 0.0 }

// A place that no flake has taken yet is none.
pub type Pepper { pub readonly flakes: gpu.Buffer<Flake?>, shaken: Size = 0 }

pub fn Pepper.new() -> Pepper { Pepper { flakes: gpu.Buffer.filled(most_flakes, none) } }

pub fn Pepper.is_empty(self) -> Bool { @shaken == 0 }

// Lets a few flakes fall around a place.
pub fn Pepper.shake(edit self, over: Vec2) {
  for _ in 0..flakes_per_shake {
    seed = @shaken * 4
    angle = random(seed) * tau
    at = over + direction(angle) * (sqrt(random(seed + 1)) * scatter_radius)
    flake = Flake { at, size: random(seed + 2).powi(3), shade: random(seed + 3), angle }
    @flakes.write(@shaken % most_flakes, [some(Flake { ..flake, at: flake.kept_in_dish(at) })])
    @shaken += 1
  }
}

// Each flake stops at its own distance from the side, so that they gather in a band there.
fn Flake.kept_in_dish(self, place: Vec2) -> Vec2 { no_longer_than(place, 0.945 - @shade * 0.04) }

pub fn Pepper.step(edit self, flow: Flow) {
  @flakes.each((_, edit slot) => {
    if edit slot is some(flake) { flake.ride(flow) }
  })
}

fn Flake.ride(edit self, flow: Flow) {
  // A large flake reaches down into slower milk, which keeps flakes from all following one path.
  velocity = flow.velocity_at(@at) * (surface_slip - @size * 0.15)
  next = @kept_in_dish(@at + velocity * step_seconds)
  @speed = (next - @at).length() / step_seconds
  @angle += @speed * (@shade - 0.5) * 40 * step_seconds
  (@at, @age) = (next, @age + step_seconds)
}

// Deepens the furrow under each flake, by how large it is and how many cells it's crossing.
pub fn Pepper.scratch(self, edit furrows: gpu.Buffer<i32>, mesh: Mesh) {
  furrows.scatter(@flakes.size, max, k => {
    flake = try @flakes.items()[k]
    cells_crossed = flake.speed * step_seconds / mesh.cell_width()
    (mesh.cell_at(flake.at), to_share(cells_crossed * flake.size * 3.5))
  })
}
