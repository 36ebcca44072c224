// Where the dish's soap has got to, added up for the gauge.
import gpu
import ./soap { Soap }

// `fat` is how much soap all of the dish's fat can bind, including what it has already.
pub data Tally { surface: Int = 0, below: Int = 0, bound: Int = 0, fat: Int = 0 }

// How the experiment is going.
pub type Phase = clean | spreading | caught | spent

// The GPU adds up each row, so that only a little has to be read back from it.
pub fn count_rows(soap: Soap) -> gpu.Buffer<Tally> {
  mesh = soap.mesh
  gpu.Buffer.filled_by(mesh.side, row => {
    var tally = Tally {}
    for cell in row * mesh.side..(row + 1) * mesh.side {
      tally.surface +%= Int(soap.loose.items()[cell].top)
      tally.below +%= Int(soap.loose.items()[cell].below)
      tally.bound +%= Int(soap.bound.items()[cell])
      if mesh.is_wet(cell) { tally.fat +%= Int(soap.chemistry.fat) }
    }

    tally
  })
}

pub fn Tally.of(rows: [Tally]) -> Tally {
  Tally {
    surface: rows.sum(row => row.surface),
    below: rows.sum(row => row.below),
    bound: rows.sum(row => row.bound),
    fat: rows.sum(row => row.fat),
  }
}

fn Tally.all(self) -> Int { @surface + @below + @bound }

// The percentages that are on the surface, below it and bound. Rounding the running totals makes
// them add up to 100.
pub fn Tally.percentages(self) -> (Int, Int, Int) {
  claim if @all() > 0 { result.0 + result.1 + result.2 == 100 }

  if @all() == 0 { return (0, 0, 0) }
  (surface, loose) = (percent(@surface, @all()), percent(@surface + @below, @all()))
  (surface, loose - surface, 100 - loose)
}

pub fn Tally.fat_left(self) -> Int {
  if @fat == 0 { 100 } else { percent(@fat - @bound, @fat) }
}

fn percent(part: Int, all: Int) -> Int { (part * 100 + all / 2) / all }

// This much on the whole dish's surface is too little to move the milk noticeably.
const trace_of_soap = 2_000_000

pub fn Tally.phase(self) -> Phase {
  if @all() == 0 { return :clean }
  if @fat_left() <= 3 { return :spent }
  if @surface > trace_of_soap or @surface > @bound / 10 { :spreading } else { :caught }
}
