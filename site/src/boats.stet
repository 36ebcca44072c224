// Paper boats with soap on their sterns. The clean surface ahead pulls harder than the soapy
// surface behind, and that's all that drives them.
import gpu
import shading { Vec2, clamp, direction, noise, random, saturate, smoothstep, vec2 }
import ./amounts { to_share }
import ./flow { Paddle, coarse }
import ./liquid { Liquid, step_seconds }
import ./mesh { Mesh, no_longer_than }
import ./soap { Soap }
import ./spot { Spot }
import ./tension { pull, strongest_pull }

// Once there are this many, each new boat takes the place of the oldest.
const most_boats = 5

pub const half_length: F32 = 0.115

// A boat's middle stays this near the middle of the dish, so that its ends clear the side.
const range: F32 = 0.83

const seconds_of_soap: F32 = 22
const leak_rate: F32 = 0.45
const thrust: F32 = 10
const most_thrust: F32 = 1.3
const hull_drag: F32 = 2.2

// `soap` falls from 1.0 as it washes off. `number` counts the boats that were launched before.
pub data Boat {
  number: Size,
  at: Vec2,
  heading: F32,
  velocity: Vec2 = Vec2.zero(),
  soap: F32 = 1.0,
  age: F32 = 0.0,
}

// A place that no boat has taken yet is none.
pub type Fleet {
  pub readonly boats: gpu.Buffer<Boat?>,
  spare: gpu.Buffer<Boat?>,
  pub readonly launched: Size = 0,
}

pub fn Fleet.new() -> Fleet {
  empty = gpu.Buffer<Boat?>.filled(most_boats, none)
  Fleet { boats: empty, spare: empty }
}

pub fn Fleet.is_empty(self) -> Bool { @launched == 0 }

// A new boat points roughly across the dish, so that it has a long run.
pub fn Fleet.launch(edit self, place: Vec2) {
  heading = (-place.y).atan2(-place.x) + (random(@launched) - 0.5) * 1.2
  boat = Boat { number: @launched, at: no_longer_than(place, range), heading }
  @boats.write(@launched % most_boats, [some(boat)])
  @launched += 1
}

// Puts fresh soap on any boat that a swab is touching.
pub fn Fleet.resoap(edit self, swab: Vec2) {
  @boats.each((_, edit slot) => {
    if edit slot is some(boat) and (boat.at - swab).length() < half_length * 1.3 { boat.soap = 1 }
  })
}

pub fn Fleet.step(edit self, liquid: Liquid) {
  (flow, soap) = (liquid.flow, liquid.soap)
  @spare.each((k, edit slot) => {
    slot = @boats.items()[k]
    if edit slot is some(boat) {
      currents = (flow.velocity_at(boat.bow()), flow.velocity_at(boat.stern()))
      boat.sail(currents, boat.pull_ahead(soap), boat.crowding(@boats.items()))
    }
  })

  swap(edit @boats, edit @spare)
}

fn Boat.forward(self) -> Vec2 { direction(@heading) }
fn Boat.bow(self) -> Vec2 { @at + @forward() * half_length }
fn Boat.stern(self) -> Vec2 { @at - @forward() * half_length }

fn Boat.pull_ahead(self, soap: Soap) -> F32 {
  (behind, ahead) = (coarse.cell_at(@stern()), coarse.cell_at(@bow()))
  F32(pull(soap.on_surface(behind), soap.on_surface(ahead))) / F32(strongest_pull)
}

// The way to go to get clear of the side of the dish, and of the other boats.
fn Boat.crowding(self, fleet: [Boat?]) -> Vec2 {
  var away = -@at * smoothstep(range - 0.28, range, @at.length())
  for slot in fleet {
    other = slot else continue
    gap = @at - other.at
    away += gap.normalize_or_zero() * (2 * smoothstep(half_length * 2.6, half_length, gap.length()))
  }

  away
}

fn Boat.sail(edit self, currents: (Vec2, Vec2), pull_ahead: F32, crowding: Vec2) {
  (forward, (at_bow, at_stern)) = (@forward(), currents)

  // A hull slips easily through the milk along its length, and hardly at all sideways.
  slip = @velocity - (at_bow + at_stern) / 2
  sideways = forward.perpendicular() * slip.dot(forward.perpendicular())
  force = forward * clamp(pull_ahead * thrust, -most_thrust, most_thrust)
    - slip * hull_drag
    - sideways * 5
  @velocity += (force + @braking(crowding)) * step_seconds
  @at = no_longer_than(@at + @velocity * step_seconds, range)

  // Soap never washes off quite evenly, so a boat under way wanders from side to side.
  wandering = (noise(vec2(@age * 0.5, F32(@number % 100) * 7)) - 0.5) * 9
  steering = (wandering + turn_toward(forward, crowding) * 11) * slip.length()
  twist = forward.cross(at_bow - at_stern) / (2 * half_length)
  @heading += (steering + twist) * step_seconds
  @soap = max(@soap - step_seconds / seconds_of_soap, 0)
  @age += step_seconds
}

// Whatever is in the way only slows a boat that's closing on it. If it pushed one that lay still,
// an evenly soaped dish would start to move.
fn Boat.braking(self, crowding: Vec2) -> Vec2 {
  away = crowding.normalize_or_zero()
  to_stop = -@velocity.dot(away) / step_seconds
  away * clamp(to_stop, 0, crowding.length_squared() * 0.2)
}

// A boat that's heading straight at something still has to choose a side.
fn turn_toward(forward: Vec2, goal: Vec2) -> F32 {
  side: F32 = if forward.cross(goal) < 0 { -1 } else { 1 }
  side * (goal.length() - forward.dot(goal)) * 0.8
}

// How much soap washes off the sterns at a place in one step, as `Liquid.add_soap` takes it.
pub fn Fleet.leak_at(self, place: Vec2) -> F32 {
  var leak: F32 = 0
  for slot in @boats.items() {
    boat = slot else continue
    leak += Spot { center: boat.stern(), radius: 0.035 }.cover(place) * saturate(boat.soap * 6)
  }

  leak * leak_rate * step_seconds
}

// A hull drags a little milk along with it, and so draws one color out through the next.
pub fn Fleet.paddle_at(self, place: Vec2) -> Paddle {
  for slot in @boats.items() {
    boat = slot else continue
    grip = Spot { center: boat.at, radius: 0.04 }.cover(place) * 0.06
    if grip > 0 { return Paddle { velocity: boat.velocity, grip } }
  }

  Paddle {}
}

// The furrow that the keels cut in each cell in one step, as `Liquid.plow` takes it.
pub fn Fleet.furrows(self, mesh: Mesh) -> gpu.Buffer<i32> {
  gpu.Buffer<i32>.filled_by(mesh.size(), cell => {
    var depth: F32 = 0
    for slot in @boats.items() {
      boat = slot else continue

      // The cut reaches past the stern, or the milk that wells up there would fill it in again.
      wake = Spot { center: boat.at, radius: 0.019, trail: boat.forward() * (half_length * 1.85) }
      depth += wake.cover(mesh.center(cell)) * boat.velocity.length()
    }

    to_share(depth * 2.2)
  })
}
