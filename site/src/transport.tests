import ./test_helpers/liquids { middle, small }

fn drifted(start: [Cell], currents: Currents, steps: Int = 1) -> List<Cell> {
  var cells = gpu.Buffer.of(start), spare = gpu.Buffer.of(start)
  for _ in 0..steps { drift(edit cells, edit spare, currents) }
  cells.items().map(cell => cell)
}

fn steady(across: currents.Speed, down: currents.Speed) -> Currents {
  var steady = Currents.new(small)
  steady.set((_, axis) => if axis is :across { across } else { down })
  steady
}

fn one_spot(cell: Cell) -> List<Cell> {
  List.filled_by(small.size(), k => if k == middle { cell } else { Cell {} })
}

test "the top layer goes with the current, and the one below comes back a third as fast" {
  spot = one_spot(Cell { top: 1200, below: 1200 })
  rightward = drifted(spot, steady(whole * 3 / 4, 0))
  expect rightward[middle - 1..=middle + 1]
    == [Cell { below: 300 }, Cell { top: 300, below: 900 }, Cell { top: 900 }]

  upward = drifted(spot, steady(0, -whole * 3 / 4))
  expect (upward[middle - 16], upward[middle + 16]) == (Cell { top: 900 }, Cell { below: 300 })
}

test "a stripe keeps sharp edges as it travels" {
  stripe = List.filled_by(small.size(), k => Cell { top: if 130 <= k < 134 { 1000 } else { 0 } })
  moved = drifted(stripe, steady(whole / 4, 0), steps: 20)

  // An even share from each cell would have left about 700 at the peak, and 200 two cells out.
  expect moved[136].top > 900 and moved[137].top > 900
  expect moved[133].top < 50 and moved[140].top < 50
}

test "a cell that's pulled both ways at full speed is shared out evenly" {
  var parting = Currents.new(small)
  parting.set((cell, axis) => if axis is :down {
    0
  } else if cell < middle {
    -whole
  } else {
    whole
  })

  moved = drifted(one_spot(Cell { top: 1000 }), parting)
  expect moved[middle - 1..=middle + 1].map(cell => cell.top) == [500, 0, 500]
}

test "a current piles things against the side of the dish, and not through it" {
  moved = drifted(one_spot(Cell { top: 1000 }), steady(whole, 0), steps: 40)
  expect moved[8 * 16 + 14].top == 1000 and not small.is_wet(8 * 16 + 15)
}

test "a full cell takes no more" {
  full = List.filled(small.size(), Cell { top: capacity, below: capacity })
  expect drifted(full, steady(whole, -whole)) == full
}
