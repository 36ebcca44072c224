import ./amounts { whole }
import ./test_helpers/liquids { middle, small }

// The top layer leaves the middle cell to the right, or with a negative speed it arrives there.
fn leaving_the_middle(speed: currents.Speed) -> Currents {
  var leaving = Currents.new(small)
  leaving.set((cell, axis) => if cell == middle and axis is :across { speed } else { 0 })
  leaving
}

test "a drop tops up each layer, and misses the cells outside the dish" {
  var dye = Dye.new(small)
  dye.top_up(gpu.Buffer.filled(small.size(), Cell { top: 50, below: 10 }))
  dye.top_up(gpu.Buffer.filled(small.size(), Cell { top: 20, below: 30 }))
  expect dye.cells.items()[middle] == Cell { top: 50, below: 30 }
  expect dye.cells.items()[0] == Cell {}
}

test "hidden dye comes up where the top layer leaves" {
  var dye = Dye.new(small)
  dye.top_up(gpu.Buffer.filled(small.size(), Cell { below: 3000 }))
  dye.carry(leaving_the_middle(whole * 3 / 8))

  // Three eighths of the top layer is replaced, by milk that holds 1000 for each layer's depth.
  expect (dye.cells.items()[middle].top - 375).abs() <= 1
  expect dye.cells.items()[middle + 1].top == 0
}

test "dye goes under where the top layer gathers" {
  var dye = Dye.new(small)
  dye.top_up(gpu.Buffer.filled(small.size(), Cell { top: 1000 }))
  dye.carry(leaving_the_middle(-whole / 4))
  expect (dye.cells.items()[middle].below - 250).abs() <= 1
}

test "evenly dyed milk stays even as it turns over" {
  var dye = Dye.new(small)
  dye.top_up(gpu.Buffer.filled(small.size(), Cell { top: 100_000, below: 300_000 }))
  for _ in 0..20 { dye.carry(leaving_the_middle(whole / 2)) }
  expect dye.cells.items()[middle..=middle + 1].all(cell => (cell.top - 100_000).abs() < 100)
}
