import shading { direction, vec3 }
import ./test_helpers/liquids { dye_at, energy, mean_x, rough }

fn run_for(edit liquid: Liquid, seconds: F32) {
  for _ in 0..(seconds / step_seconds).to_int_clamped() { liquid.step() }
}

fn dab(edit liquid: Liquid, at: Vec2, seconds: F32) {
  tip = Spot { center: at, radius: 0.06 }
  for _ in 0..(seconds / step_seconds).to_int_clamped() {
    liquid.add_soap(place => tip.cover(place) * 0.5)
    liquid.step()
  }
}

test "without soap, a drop stays just as it fell" {
  var liquid = Liquid.new(:skim, rough)
  liquid.add_coloring(Spot { center: vec2(0.3, 0), radius: 0.2 }, vec3(1, 0, 0))
  as_it_fell = liquid.red.cells.items().map(cell => cell)
  run_for(edit liquid, 0.2)
  expect liquid.red.cells.items() == as_it_fell and as_it_fell.any(cell => cell.top > 0)
  expect liquid.blue.cells.items().all(cell => cell == Cell {})
}

test "a drop pushes another color under, and loses none of it" {
  var liquid = Liquid.new(:skim, rough)
  spot = Spot { center: vec2(0.3, 0), radius: 0.2 }
  liquid.add_coloring(spot, vec3(1, 0, 0))
  red_before = dye_at(liquid.red, 0.3, 0)
  for _ in 0..10 { liquid.add_coloring(spot, vec3(0, 0, 1)) }
  expect dye_at(liquid.red, 0.3, 0).top < red_before.top / 100
  expect dye_at(liquid.red, 0.3, 0).both() == red_before.both()
  expect dye_at(liquid.blue, 0.3, 0).top == red_before.top
}

test "a furrow pushes its share of all three dyes under, in its own cell alone" {
  var liquid = Liquid.new(:skim, rough)
  liquid.add_coloring(Spot { center: Vec2.zero(), radius: 2 }, vec3(1, 1, 1))
  cut = rough.cell_at(vec2(0.3, 0))
  liquid.plow(gpu.Buffer<i32>.filled_by(rough.size(), k => if k == cut {
    to_share(0.75)
  } else {
    0
  }))

  for cells in [liquid.red.cells, liquid.yellow.cells, liquid.blue.cells] {
    expect cells.items()[cut - 1..=cut + 1].map(cell => cell.top) == [1_000_000, 250_000, 1_000_000]
  }
}

test "a dose of soap lands where it's aimed, on top of what was there" {
  var liquid = Liquid.new(:skim, rough)
  liquid.add_soap(_ => 0.25)
  liquid.add_soap(place => if place.x > 0.5 and place.y < 0 { 1 } else { 0 })
  places = [vec2(0.7, -0.2), vec2(0.7, 0.2), vec2(-0.2, -0.7), vec2(0.9, -0.9)]
  expect places.map(place => liquid.soap.on_surface(coarse.cell_at(place)))
    == [40_960, 8192, 8192, 0]
}

test "a dab carries color outward on top, and brings it up from below nearer the middle" {
  set_time_limit(2m)
  var liquid = Liquid.new(:skim, rough)
  liquid.add_coloring(Spot { center: vec2(0.3, 0), radius: 0.1 }, vec3(0, 0, 1))
  expect dye_at(liquid.blue, 0.48, 0) == Cell {} and dye_at(liquid.blue, 0.14, 0) == Cell {}

  dab(edit liquid, Vec2.zero(), 1.5)
  expect dye_at(liquid.blue, 0.48, 0).top > 100_000
  expect dye_at(liquid.blue, 0.14, 0).below > 100_000 and dye_at(liquid.blue, 0.14, 0).top > 10_000
}

// Stirring bunches the soap up here and there, and the pulls that follow mustn't keep it going.
test "an evenly soaped dish that has been stirred slows down" {
  set_time_limit(3m)
  var liquid = Liquid.new(each(Milk.skim, Milk.cream), rough)
  liquid.add_soap(_ => 0.5)
  liquid.stir(place => Paddle {
    velocity: vec2(0.5, 0),
    grip: if place.length() < 0.4 { 1 } else { 0 },
  })

  at_first = energy(liquid)
  run_for(edit liquid, 1)
  later = energy(liquid)
  run_for(edit liquid, 1)
  expect 0 < energy(liquid) < later * 0.8 and later < at_first * 0.8
}

// On the finest mesh, the milk here goes nearly two cells in a step, so one move couldn't keep up.
test "every dye keeps pace with the milk, however fine its mesh is" {
  set_time_limit(3m)
  (side, speed) = each((96, 0.3), (320, 0.3), (321, 0.3), (448, 0.5))
  var liquid = Liquid.new(:skim, Mesh { side })
  liquid.add_coloring(Spot { center: Vec2.zero(), radius: 0.1 }, vec3(1, 1, 1))
  for _ in 0..6 {
    liquid.stir(_ => Paddle { velocity: vec2(F32(speed), 0), grip: 1 })
    liquid.step()
  }

  // Six steps take a tenth of a second, and drag takes a little off the milk's speed in each.
  for mean in [mean_x(liquid.red), mean_x(liquid.yellow), mean_x(liquid.blue)] {
    expect 0.95 < mean / (speed * 0.1) < 1
  }
}

// Each of the first three meshes is the finest for its number of moves in a step.
test "the dyes keep pace with the fastest milk" {
  set_time_limit(5m)
  (side, heading) = each((133, 0.0), (266, 3.14), (399, 0.8), (448, 0.0))
  var liquid = Liquid.new(:skim, Mesh { side }), milk_x: F32 = 0
  liquid.add_coloring(Spot { center: Vec2.zero(), radius: 0.1 }, vec3(1, 0, 0))
  for _ in 0..3 {
    liquid.stir(_ => Paddle { velocity: direction(F32(heading)) * 9, grip: 1 })
    liquid.step()
    milk_x += liquid.flow.velocity_at(Vec2.zero()).x * step_seconds
  }

  expect 0.98 < mean_x(liquid.red) / F64(milk_x) < 1.02
}

// With too long a tick, the flow rang from cell to cell, and bursts came out square.
test "a burst is smooth from one cell to the next" {
  set_time_limit(2m)
  milk = each(Milk.skim, Milk.cream)
  var liquid = Liquid.new(milk, rough)
  dab(edit liquid, Vec2.zero(), 1)
  soap = liquid.soap.loose.items()
  for k in 1..soap.size - 1 {
    expect soap[k].top < soap[k - 1].top + soap[k + 1].top + 1000
  }
}
