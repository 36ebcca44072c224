// Where the dish's soap has got to, added up for the gauge.
import gpu
import ./amounts { capacity }
import ./flow { ticks_per_second }
import ./soap { Soap }

// Soap counts as new for this long after it has gone in.
const rush_ticks = 8 * ticks_per_second

// `fat` is how much soap all of the dish's fat can bind, including what it has already.
pub data Tally {
  surface: Int = 0,
  below: Int = 0,
  bound: Int = 0,
  fat: Int = 0,
  has_new_soap: Bool = false,
}

// How the experiment is going.
pub type Phase = clean | spreading | lingering | caught | spent

// The GPU adds up each row, so that only a little has to be read back from it.
pub fn count_rows(soap: Soap) -> gpu.Buffer<Tally> {
  spec loose = soap.loose.items()
  spec tally = Tally.of(result.items())
  claim tally.surface == loose.sum(cell => Int(cell.top))
  claim tally.below == loose.sum(cell => Int(cell.below))
  claim tally.bound == soap.bound.items().sum()

  // So the gauge can't say that less than none of the fat is left.
  claim if soap.is_inside() and soap.fits_in_fat() { 0 <= tally.bound <= tally.fat }

  // Nor can it announce a burst when there's been no new soap for 8 seconds.
  claim tally.has_new_soap == not soap.is_quiet_for(8 * ticks_per_second)

  side = soap.mesh.side
  rows = gpu.Buffer.filled_by(side, row => count_cells(soap, row * side, (row + 1) * side))
  prove every n in 0..=side {
    rows.items()[..n].sum(row => row.surface) == loose[..n * side].sum(cell => Int(cell.top))
  }

  prove every n in 0..=side {
    rows.items()[..n].sum(row => row.below) == loose[..n * side].sum(cell => Int(cell.below))
  }

  prove every n in 0..=side {
    rows.items()[..n].sum(row => row.bound) == soap.bound.items()[..n * side].sum()
  }

  prove every n in 0..=side {
    rows.items()[..n].any(row => row.has_new_soap) == has_new_soap(soap, 0, n * side)
  }

  // A sum of rows that each fit in their fat does too.
  proof if soap.is_inside() and soap.fits_in_fat() {
    sum_le(rows.items(), _ => 0, row => row.bound)
    sum_le(rows.items(), row => row.bound, row => row.fat)
  }

  rows
}

spec fn has_new_soap(soap: Soap, from: Int, to: Int) -> Bool {
  any k in 0..soap.mesh.size() { from <= k < to and soap.has_gained_within(k, rush_ticks) }
}

fn count_cells(soap: Soap, from: Int, to: Int) -> Tally {
  require 0 <= from <= to <= soap.mesh.size()
  claim result.surface == soap.loose.items()[from..to].sum(cell => Int(cell.top))
  claim result.below == soap.loose.items()[from..to].sum(cell => Int(cell.below))
  claim result.bound == soap.bound.items()[from..to].sum()
  claim if soap.is_inside() and soap.fits_in_fat() { 0 <= result.bound <= result.fat }
  claim result.has_new_soap == has_new_soap(soap, from, to)

  var tally = Tally {}
  for k in from..to {
    invariant 0 <= tally.fat <= (k - from) * capacity

    tally.surface +%= Int(soap.loose.items()[k].top)
    tally.below +%= Int(soap.loose.items()[k].below)
    tally.bound +%= Int(soap.bound.items()[k])
    if soap.mesh.is_wet(k) { tally.fat +%= Int(soap.chemistry.fat) }
    if soap.has_gained_within(k, rush_ticks) { tally.has_new_soap = true }
  }

  tally
}

pub fn Tally.of(rows: [Tally]) -> Tally {
  Tally {
    surface: rows.sum(row => row.surface),
    below: rows.sum(row => row.below),
    bound: rows.sum(row => row.bound),
    fat: rows.sum(row => row.fat),
    has_new_soap: rows.any(row => row.has_new_soap),
  }
}

fn Tally.all(self) -> Int { @surface + @below + @bound }

// Whether a percentage is within one point of a part's true share of the soap.
spec fn Tally.is_near(self, percentage: Int, part: Int) -> Bool {
  all = @surface + @below + @bound
  0 <= percentage <= 100 and (percentage * all - part * 100).abs() < all
}

// The percentages that are on the surface, below it and bound. Rounding the running totals makes
// them add up to 100.
pub fn Tally.percentages(self) -> (Int, Int, Int) {
  claim if @all() > 0 { result.0 + result.1 + result.2 == 100 }
  claim if @all() > 0 and min(@surface, min(@below, @bound)) >= 0 {
    @is_near(result.0, @surface) and @is_near(result.1, @below) and @is_near(result.2, @bound)
  }

  if @all() == 0 { return (0, 0, 0) }
  (surface, loose) = (percent(@surface, @all()), percent(@surface + @below, @all()))
  (surface, loose - surface, 100 - loose)
}

pub fn Tally.fat_left(self) -> Int {
  claim if 0 <= @bound <= @fat { 0 <= result <= 100 }
  claim if 0 <= @bound <= @fat { 2 * (result * @fat - (@fat - @bound) * 100).abs() <= @fat }

  if @fat == 0 { 100 } else { percent(@fat - @bound, @fat) }
}

fn percent(part: Int, all: Int) -> Int { (part * 100 + all / 2) / all }

// This much on the whole dish's surface is too little to move the milk noticeably.
const trace_of_soap = 2_000_000

pub fn Tally.phase(self) -> Phase {
  claim if result is :spreading { @has_new_soap }
  claim if result is :lingering { not @has_new_soap }

  if @all() == 0 { return :clean }
  if @fat_left() <= 3 { return :spent }
  if @surface <= trace_of_soap and @surface <= @bound / 10 { return :caught }
  if @has_new_soap { :spreading } else { :lingering }
}
