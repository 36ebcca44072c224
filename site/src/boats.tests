import shading { vec3 }
import ./test_helpers/liquids { is_still }

fn first(fleet: Fleet) -> Boat { fleet.boats.items()[0] else panic("no boat was launched") }

fn sail_for(edit fleet: Fleet, edit liquid: Liquid, seconds: F32) {
  for _ in 0..(seconds / step_seconds).to_int_clamped() {
    liquid.add_soap(place => fleet.leak_at(place))
    liquid.stir(place => fleet.paddle_at(place))
    liquid.step()
    fleet.step(liquid)
    liquid.plow(fleet.furrows(liquid.red.mesh))
  }
}

fn clean_cream() -> Liquid { Liquid(:cream, Mesh { side: 96 }) }

test "a boat sails bow first, away from its own soap, and cuts a white trail" {
  set_time_limit(2m)
  var fleet = Fleet(), liquid = clean_cream()
  liquid.add_coloring(Spot { center: Vec2.zero(), radius: 2 }, vec3(1, 0, 0))
  fleet.launch(vec2(-0.5, 0))
  start = first(fleet)
  sail_for(edit fleet, edit liquid, 1.5)
  expect (first(fleet).at - start.at).dot(start.forward()) > 0.2
  expect first(fleet).soap < 1

  in_wake = liquid.red.mesh.cell_at(first(fleet).at - first(fleet).forward() * 0.05)
  expect liquid.red.cells.items()[in_wake].top < 500_000
}

// Boats used to be pushed away from the side and from each other, and then stirred the milk.
const crowded_places = [vec2(0.8, 0), vec2(-0.3, 0), vec2(-0.3, 0.15)]

fn places(fleet: Fleet) -> List<Vec2> { fleet.boats.items().filter_map(slot => slot?.at) }

test "a boat can't sail on a surface that's already saturated" {
  set_time_limit(2m)
  var fleet = Fleet(), liquid = clean_cream()
  liquid.add_soap(_ => 4)
  for place in crowded_places { fleet.launch(place) }
  sail_for(edit fleet, edit liquid, 0.5)
  expect places(fleet) == crowded_places and is_still(liquid)
}

test "boats that have no soap lie still on an even surface, clean or half saturated" {
  set_time_limit(2m)
  strength: F32 = each(0, 0.5)
  var fleet = Fleet(), liquid = clean_cream()
  liquid.add_soap(_ => strength)
  for number, at in crowded_places {
    fleet.boats.write(number, [some(Boat { number, at, heading: F32(number) * 2, soap: 0 })])
  }

  sail_for(edit fleet, edit liquid, 0.5)
  expect places(fleet) == crowded_places and is_still(liquid)
}

test "a boat that's coasting toward something is slowed, and one that's leaving isn't hurried" {
  boat = Boat { number: 0, at: vec2(0.8, 0), heading: 0, velocity: vec2(0.2, 0) }
  expect boat.braking(boat.crowding([])).x < -0.1
  leaving = Boat { ..boat, velocity: vec2(-0.2, 0) }
  expect leaving.braking(leaving.crowding([])).length() == 0
}

test "braking never speeds a boat up, however crowded it is" (speed: (i8, i8), crowd: (i8, i8)) {
  velocity = vec2(F32(speed.0), F32(speed.1)) / 400
  boat = Boat { number: 0, at: Vec2.zero(), heading: 0, velocity }
  braked = velocity + boat.braking(vec2(F32(crowd.0), F32(crowd.1)) / 16) * step_seconds
  expect braked.length() <= velocity.length() + 0.000001
}

test "a hard brake stops a slow boat, and doesn't throw it back" {
  boat = Boat { number: 0, at: Vec2.zero(), heading: 0, velocity: vec2(-0.01, 0) }
  expect (boat.velocity + boat.braking(vec2(6, 0)) * step_seconds).length() < 0.000001
}

test "a boat that has run out leaks nothing, until a swab touches it" {
  var fleet = Fleet()
  fleet.boats.write(0, [some(Boat { number: 0, at: Vec2.zero(), heading: 0, soap: 0 })])
  fleet.resoap(vec2(0.5, 0))
  expect fleet.leak_at(first(fleet).stern()) == 0
  fleet.resoap(vec2(-0.1, 0))
  expect fleet.leak_at(first(fleet).stern()) > 0 and fleet.leak_at(first(fleet).bow()) == 0
}

test "a sixth boat takes the place of the first" {
  var fleet = Fleet()
  for _ in 0..6 { fleet.launch(Vec2.zero()) }
  expect fleet.boats.items().filter_map(slot => slot?.number) == [5, 1, 2, 3, 4]
}

test "boats that are launched together move apart, and stay in the dish" {
  set_time_limit(2m)
  var fleet = Fleet(), liquid = clean_cream()
  fleet.launch(vec2(3, 0))
  fleet.launch(vec2(3, 0))
  sail_for(edit fleet, edit liquid, 2)
  [a, b] = places(fleet) else panic("a boat is missing")
  expect (a - b).length() > half_length and max(a.length(), b.length()) < 0.86
}
