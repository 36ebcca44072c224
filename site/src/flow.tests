import gpu
import ./tension { saturated }

fn soaped(dose: pure fn(Vec2) -> Bool) -> Soap {
  var soap = Soap.new(coarse, Milk.skim.chemistry())
  soap.add(gpu.Buffer.filled_by(coarse.size(), cell => if dose(coarse.center(cell)) {
    saturated / 2
  } else {
    0
  }))

  soap
}

fn fastest(flow: Flow) -> F32 {
  flow.speeds.cells.items().map(speed => speed.length()).max() else 0
}

test "the top layer rushes away from a patch of soap" {
  soap = soaped(place => (place - vec2(0.3, -0.2)).length() < 0.1)
  var flow = Flow.new(:skim)
  for _ in 0..10 { flow.tick(soap) }
  for outward in [vec2(1, 0), vec2(-1, 0), vec2(0, 1), vec2(0, -1)] {
    expect flow.velocity_at(vec2(0.3, -0.2) + outward * 0.1).dot(outward) > 0.05
  }
}

test "an evenly soaped dish stays perfectly still" {
  soap = soaped(_ => true)
  var flow = Flow.new(:skim)
  for _ in 0..10 { flow.tick(soap) }
  expect fastest(flow) == 0
}

test "a current dies away once the soap is even" {
  set_time_limit(2m)
  var flow = Flow.new(:cream)
  (patchy, even) = (soaped(place => place.length() < 0.3), soaped(_ => true))
  for _ in 0..20 { flow.tick(patchy) }
  at_first = fastest(flow)
  for _ in 0..360 { flow.tick(even) }
  expect fastest(flow) < at_first / 10
}

test "the surface's grip never turns a pull around" (x: i8, y: i8, seconds: u16, milk: Milk) {
  expect grip_at(vec2(F32(x), F32(y)) / 128, milk, F32(seconds)) > 0
}
