import ./amounts { whole }
import ./currents { Currents }
import ./mesh { Mesh }
import ./soap { Chemistry }

test "the tally finds all the soap, in each of its three places" {
  mesh = Mesh { side: 8 }
  var soap = Soap.new(mesh, Chemistry { fat: 10, sinking: whole / 2, surfacing: 0, binding: whole })
  soap.add(gpu.Buffer.filled(mesh.size(), 1000))
  for _ in 0..2 { soap.carry(Currents.new(mesh)) }

  // There are 32 wet cells. In each, 501 and then 250 have sunk, and the fat has taken 10.
  expect Tally.of(count_rows(soap).items()) == Tally {
    surface: 32 * 249,
    below: 32 * 741,
    bound: 32 * 10,
    fat: 32 * 10,
    has_new_soap: true,
  }
}

expect Tally { surface: 1, below: 1, bound: 1 }.percentages() == (33, 34, 33)
expect Tally { surface: 10, below: 30, bound: 160 }.percentages() == (5, 15, 80)
expect Tally {}.percentages() == (0, 0, 0)
expect Tally { bound: 30, fat: 200 }.fat_left() == 85

test "an experiment goes from clean, through bursts, to spent" {
  fat = 100_000_000
  (has_new_soap, loose) = each((true, Phase.spreading), (false, Phase.lingering))
  expect Tally { fat, has_new_soap }.phase() == :clean
  expect Tally { surface: 1000, fat, has_new_soap }.phase() == loose
  expect Tally { surface: 4000, bound: 5000, fat, has_new_soap }.phase() == loose
  expect Tally { surface: 9_000_000, bound: 50_000_000, fat, has_new_soap }.phase() == loose
  expect Tally { surface: 1000, bound: 50_000_000, fat, has_new_soap }.phase() == :caught
  expect Tally { surface: 9_000_000, bound: 99_000_000, fat, has_new_soap }.phase() == :spent
}
