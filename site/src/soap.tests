import ./amounts { whole }
import ./test_helpers/liquids { middle, small }

const brisk = Chemistry { fat: 1000, sinking: whole / 4, surfacing: whole / 8, binding: whole / 2 }

fn dabbed(amount: Amount) -> Soap {
  var soap = Soap.new(small, brisk)
  soap.add(gpu.Buffer.filled_by(small.size(), cell => if cell == middle { amount } else { 0 }))
  soap
}

fn stand(edit soap: Soap, steps: Int) {
  for _ in 0..steps { soap.carry(Currents.new(small)) }
}

test "soap lands on the surface, and only in the dish" {
  var soap = Soap.new(small, brisk)
  soap.add(gpu.Buffer.filled(small.size(), 70))
  soap.add(gpu.Buffer.filled(small.size(), 5))
  expect soap.loose.items()[middle] == Cell { top: 75 } and soap.loose.items()[0] == Cell {}
}

test "the surface pulls away from a dab in all four directions" {
  soap = dabbed(500)
  expect soap.pull(middle, :across) > 0 and soap.pull(middle - 1, :across) < 0
  expect soap.pull(middle, :down) > 0 and soap.pull(middle - 16, :down) < 0
  expect soap.pull(middle + 1, :across) == 0
}

test "soap has to sink before the fat can catch it" {
  var soap = dabbed(800)
  stand(edit soap, 1)
  expect soap.loose.items()[middle].below > 0 and soap.bound.items()[middle] == 0
}

test "the fat catches every last unit, and the surface is clean again" {
  var soap = dabbed(800)
  stand(edit soap, 100)
  expect soap.loose.items()[middle] == Cell {} and soap.bound.items()[middle] == 800
}

test "soap stays loose once the fat is full" {
  var soap = dabbed(5000)
  stand(edit soap, 100)
  expect soap.bound.items()[middle] == 1000 and soap.loose.items()[middle].both() == 4000
  expect soap.on_surface(middle) > 1000
}

test "milk that wells up brings soap with it" {
  var cell = Cell { below: 1000 }, bound: Amount = brisk.fat
  react(edit cell, edit bound, whole / 2, brisk)
  expect cell == Cell { top: 500, below: 500 }
}
