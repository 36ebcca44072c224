// Carries a substance with the currents. The top layer follows them, and the layer below goes the
// other way, so just as much milk returns under each edge as crosses over it.
import gpu
import ./amounts { Amount, Cell, Share, capacity, depth, portion, total, whole }
import ./currents { Currents }
import ./mesh { Axis }

must only panic explicitly

// What crosses one edge in each layer. It's negative if it goes left or up.
data Crossing { top: i32 = 0, below: i32 = 0 }

// `spare` is only room to work in.
pub fn drift(edit cells: gpu.Buffer<Cell>, edit spare: gpu.Buffer<Cell>, currents: Currents) {
  require cells.size == currents.mesh.size(), spare.size == cells.size
  claim cells.size == old cells.size and spare.size == old spare.size
  claim total(cells.items()) == total(old cells.items())
  claim if currents.stay_inside() {
    every k, cell in cells.items() { currents.mesh.is_wet(k) or cell == (old cells.items())[k] }
  }

  claim if currents.are_still() { cells.items() == old cells.items() }

  // The layer below is too slow for a cell to be drained of all that it has.
  claim every k, cell in old cells.items() { cell.below == 0 or cells.items()[k].below > 0 }

  sweep(cells, edit spare, currents, :across)
  sweep(spare, edit cells, currents, :down)
}

fn sweep(before: gpu.Buffer<Cell>, edit after: gpu.Buffer<Cell>, currents: Currents, axis: Axis) {
  require before.size == currents.mesh.size(), after.size == before.size
  claim after.size == old after.size
  claim total(after.items()) == total(before.items())
  claim if currents.stay_inside() {
    every k, cell in after.items() { currents.mesh.is_wet(k) or cell == before.items()[k] }
  }

  claim every k, cell in before.items() { cell.below == 0 or after.items()[k].below > 0 }
  claim if currents.are_still() { after.items() == before.items() }

  after.each((k, edit cell) => { cell = swept(before.items(), currents, axis, k) })
  proof sweep_conserves(before.items(), after.items(), currents, axis)
}

fn swept(cells: [Cell], currents: Currents, axis: Axis, k: Int) -> Cell {
  require cells.size == currents.mesh.size(), 0 <= k < cells.size
  claim if cells[k].below > 0 { result.below > 0 }

  entering = crossing(cells, currents, axis, k - currents.mesh.stride(axis))
  leaving = crossing(cells, currents, axis, k)
  Cell {
    top: cells[k].top + entering.top - leaving.top,
    below: cells[k].below + entering.below - leaving.below,
  }
}

// What goes from cell k to the next one. Both cells ask this, so what one loses the other gains.
fn crossing(cells: [Cell], currents: Currents, axis: Axis, k: Int) -> Crossing {
  require cells.size == currents.mesh.size(), k < cells.size

  (speed, stride) = (currents.at(k, axis), currents.mesh.stride(axis))
  if speed == 0 or k + stride >= cells.size { return Crossing {} }

  // These four cells lie in a line, in the direction that the top layer is going.
  (source, step) = if speed > 0 { (k, stride) } else { (k + stride, -stride) }
  (behind, from) = (cells[(source - step).clamp(0, cells.size - 1)], cells[source])
  (to, beyond) = (cells[source + step], cells[(source + 2 * step).clamp(0, cells.size - 1)])

  // A cell can only give half through this edge if it may be drained through its other one too.
  speed_behind = currents.at(k - step, axis)
  is_parting = if speed > 0 { speed_behind < 0 } else { speed_behind > 0 }
  can_give = if is_parting { from.top / 2 } else { from.top }

  share = i32(speed.abs())
  top = min(carried(behind.top, from.top, to.top, share), can_give)
  below = min(carried(beyond.below, to.below, from.below, share / depth), to.below / 2)
  if speed > 0 { Crossing { top, below: -below } } else { Crossing { top: -top, below } }
}

// How much leaves with a share of a cell's milk. Taking an even share would soon blur the picture,
// so this estimates how strong the milk is near the edge, from the cells on both sides.
fn carried(behind: Amount, from: Amount, to: Amount, share: Share) -> Amount {
  claim result <= (capacity - to) / 2
  claim if share <= whole / depth and not (behind < from < to) { result * depth <= from }

  tilt = portion(half_slope(i32((from - behind).abs()), i32((to - from).abs())), whole - share)
  near_edge = if behind < from < to {
    from + tilt
  } else if behind > from > to {
    from - tilt
  } else {
    from
  }

  min(portion(near_edge, share), (capacity - to) / 2)
}

// This is Roe's "superbee" limiter, which keeps edges as sharp as they can be without ringing.
fn half_slope(a: Amount, b: Amount) -> Amount { min(min(a, b), max(a, b) / 2) }

// ## Why a sweep keeps the total

spec fn net(cells: [Cell], currents: Currents, axis: Axis, k: Int) -> Int {
  if cells.size != currents.mesh.size() or k < 0 or k >= cells.size { return 0 }
  crossing(cells, currents, axis, k).top + crossing(cells, currents, axis, k).below
}

// All that the cells before `end` pass on.
spec fn net_before(cells: [Cell], currents: Currents, axis: Axis, end: Int) -> Int {
  if end <= 0 { return 0 }
  net_before(cells, currents, axis, end - 1) + net(cells, currents, axis, end - 1)
}

proof fn sweep_conserves(before: [Cell], after: [Cell], currents: Currents, axis: Axis) {
  require before.size == currents.mesh.size(), after.size == before.size
  require every k in 0..before.size { after[k] == swept(before, currents, axis, k) }
  claim total(after) == total(before)

  spec stride = currents.mesh.stride(axis)
  prove every k in 0..before.size {
    after[k].both()
      == before[k].both() + net(before, currents, axis, k - stride) - net(before, currents, axis, k)
  }

  // The first n cells lose only what the last few of them pass on to later cells.
  prove every n in 0..=before.size {
    total(after[..n])
      == total(before[..n])
        + net_before(before, currents, axis, n - stride)
        - net_before(before, currents, axis, n)
  }

  // The very last cells have nothing after them, and so pass nothing on.
  prove every n in before.size - stride..=before.size {
    net_before(before, currents, axis, n)
      == net_before(before, currents, axis, before.size - stride)
  }
}
