// The motion of the top layer. Soap pulls it, it coasts, and drag brings it to rest. Speeds are in
// dish radii for each second.
import graphics { Grid }
import shading { Vec2, clamp, noise, vec2 }
import ./amounts { whole }
import ./currents { Currents }
import ./mesh { Axis, Mesh, no_longer_than, uv_of }
import ./milk { Milk }
import ./soap { Soap }
import ./tension { strongest_pull }

// The flow and the soap are smooth, so they need fewer cells than the dyes do.
pub const coarse = Mesh { side: 128 }

// With longer ticks, ripples would cross more than a cell in each, and the flow would blow up.
pub const ticks_per_second = 180
pub const tick_seconds: F32 = 1 / F32(ticks_per_second)

const soap_strength: F32 = 0.8
const top_speed: F32 = 0.9

// Where the top layer gathers, it heaps up and pushes back, until the heap has drained below. That
// push is what rolls the edge of a burst into curls.
const springiness: F32 = 0.6
const drain_rate: F32 = 5.0

// This resists sudden squeezing, which would otherwise ring from cell to cell.
const damping: F32 = 0.003

data Heap { height: F32 = 0.0, pressure: F32 = 0.0 }

// Each cell of `speeds` has the speed through its right edge as x, and through its bottom as y.
pub type Flow {
  milk: Milk,
  speeds: Grid<Vec2>,
  spare: Grid<Vec2>,
  heaps: Grid<Heap>,
  time: F32 = 0.0,
} where heaps.cells.size == coarse.size()

pub fn Flow.new(milk: Milk) -> Flow {
  still = Grid.filled(coarse.side, coarse.side, Vec2.zero())
  Flow { milk, speeds: still, spare: still, heaps: Grid.filled(coarse.side, coarse.side, Heap {}) }
}

pub fn Flow.velocity_at(self, place: Vec2) -> Vec2 { velocity_in(@speeds, place) }

// Which way the surface rises at a cell, and how steeply.
pub fn Flow.slope_at(self, x: Int, y: Int) -> Vec2 {
  across = @heaps.at(x +% 1, y).height - @heaps.at(x -% 1, y).height
  down = @heaps.at(x, y +% 1).height - @heaps.at(x, y -% 1).height
  vec2(across, down) / (2 * coarse.cell_width())
}

fn velocity_in(speeds: Grid<Vec2>, place: Vec2) -> Vec2 {
  vec2(speed_in(speeds, place, :across), speed_in(speeds, place, :down))
}

fn speed_in(speeds: Grid<Vec2>, place: Vec2, axis: Axis) -> F32 {
  uv = uv_of(place - axis.direction() * (coarse.cell_width() / 2))
  both = speeds.sample(uv, (a, b, t) => a.mix(b, t))
  if axis is :across { both.x } else { both.y }
}

pub fn Flow.tick(edit self, soap: Soap) {
  @time += tick_seconds
  @update_speeds(soap)
  @update_heaps()
}

fn Flow.update_speeds(edit self, soap: Soap) {
  (milk, time) = (@milk, @time)
  @spare.cells.each((cell, edit speed) => {
    grip = grip_at(coarse.center(cell), milk, time)
    speed = vec2(
      next_speed(@speeds, @heaps, cell, :across, push(soap, cell, :across, grip), milk),
      next_speed(@speeds, @heaps, cell, :down, push(soap, cell, :down, grip), milk),
    )
  })

  swap(edit @speeds, edit @spare)
}

fn Flow.update_heaps(edit self) {
  @heaps.update((x, y, edit heap) => {
    entering = @speeds.at(x -% 1, y).x + @speeds.at(x, y -% 1).y
    gathering = (entering - @speeds.at(x, y).x - @speeds.at(x, y).y) / coarse.cell_width()
    heap.height += (gathering - heap.height * drain_rate) * tick_seconds
    heap.pressure = heap.height * springiness + gathering * damping
  })
}

// Milk is never quite even, so the surface drags the top layer better in some patches than in
// others. The grip is always above zero, so it can't turn a pull around.
fn grip_at(place: Vec2, milk: Milk, time: F32) -> F32 {
  broad = noise(place.rotate(vec2(0.8, 0.6)) * milk.lumps + vec2(time * 0.25, 50))
  fine = noise(place * (milk.lumps * 1.7) + vec2(31, time * -0.25))
  max(broad + fine, 0.2)
}

fn push(soap: Soap, cell: Size, axis: Axis, grip: F32) -> F32 {
  F32(soap.pull(cell, axis)) / F32(strongest_pull) * grip * soap_strength
}

fn next_speed(
  speeds: Grid<Vec2>,
  heaps: Grid<Heap>,
  cell: Size,
  axis: Axis,
  push: F32,
  milk: Milk,
) -> F32 {
  require heaps.cells.size == coarse.size()

  if not coarse.is_open(cell, axis) { return 0 }

  // The milk that's at this edge now has brought its speed from a little way upstream.
  edge = coarse.edge(cell, axis)
  velocity = velocity_in(speeds, edge)
  coasting = speed_in(speeds, edge - velocity * tick_seconds, axis)
  shearing = lag_behind_neighbors(speeds, cell).dot(axis.direction())

  pressures = heaps.cells.items()
  squeeze = pressures[cell].pressure - pressures[cell + coarse.stride(axis)].pressure
  pushed =
    coasting + shearing * milk.thickness + (push + squeeze) / coarse.cell_width() * tick_seconds
  drag = milk.drag + velocity.length_squared() * 6
  clamp(pushed / (1 + drag * tick_seconds), -top_speed, top_speed)
}

fn lag_behind_neighbors(speeds: Grid<Vec2>, cell: Size) -> Vec2 {
  (x, y) = (cell % coarse.side, cell / coarse.side)
  around = speeds.at(x - 1, y) + speeds.at(x + 1, y) + speeds.at(x, y - 1) + speeds.at(x, y + 1)
  around / 4 - speeds.at(x, y)
}

// How many equal moves it takes to cover these seconds, if even the fastest milk is to cross no
// more than one cell in each.
pub fn moves_needed(mesh: Mesh, seconds: F32) -> Int {
  (top_speed * seconds / mesh.cell_width()).to_int_clamped(0, mesh.side) + 1
}

// Sets the currents to how far the milk goes in this many seconds.
pub fn Flow.measure(self, edit currents: Currents, seconds: F32) {
  // A current can only cross one cell, so in any longer the dye or soap would fall behind.
  proved require top_speed * seconds <= currents.mesh.cell_width()
  claim currents.stay_inside() and currents.mesh == old currents.mesh

  mesh = currents.mesh
  scale = seconds / mesh.cell_width() * F32(whole)
  currents.set((cell, axis) => {
    i32((speed_in(@speeds, mesh.edge(cell, axis), axis) * scale).to_int_clamped(-whole, whole))
  })
}

// Something that's dragged through the milk. A `grip` of 1.0 takes the milk along at its own speed.
pub data Paddle { velocity: Vec2 = Vec2.zero(), grip: F32 = 0.0 }

pub fn Flow.stir(edit self, paddle_at: pure fn(Vec2) -> Paddle) {
  @speeds.cells.each((cell, edit speed) => {
    paddle = paddle_at(coarse.center(cell))
    speed = speed.mix(no_longer_than(paddle.velocity, top_speed), paddle.grip)
  })
}
