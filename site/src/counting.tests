// How a dish counts its dabs, and remembers when its fat was full.
import shading { Vec2, vec2 }
import test_tabs { BrowserTab, becomes_true, css, wait }
import ./mesh { Mesh }
import ./tally { Tally }
import ./test_helpers/liquids { tiny }
import ./test_helpers/pages { counts, hold_in_milk, needs_no_scrolling, open_page, point, use }
import ./test_helpers/remarks { fat_is_full }
import ./test_helpers/worlds { lone, pour, run_for, tap }
import ./tools { Tool }
import ./world { World }

test "a held swab counts one as it's pressed, and one more at 2 seconds and at 3" {
  set_time_limit(2m)
  var world = World(:cream, tiny)
  world.handle(:press(:keyboard, :swab, Vec2.zero()))
  for step in 0..190 {
    expect world.shown.dabs == if step < 120 { 1 } else if step < 180 { 2 } else { 3 }
    world.step()
  }
}

test "no other tool counts, and nor does a swab that's been let go but is still on its way" {
  set_time_limit(2m)
  var world = World(:cream, tiny)
  for hand, tool in [Tool.swab, :dropper(:red), :pepper, :boat, :toothpick] {
    world.handle(:press(:pointer(hand), tool, vec2(-0.9, 0)))
  }

  run_for(edit world, 1.9)
  world.handle(:move(:pointer(0), vec2(0.9, 0)))
  world.handle(:release(:pointer(0)))
  run_for(edit world, 0.3)
  expect world.touches[0].is_down() and world.shown.dabs == 1
}

test "a dish keeps the count at which it was first called full, even while it's set aside" {
  var world = World(:skim, tiny)
  full = Tally { bound: 97, fat: 100 }
  tap(edit world, :swab, 0, 0)
  world.note([Tally { bound: 96, fat: 100 }])
  expect lone(world).full_after is none
  for _ in 0..2 {
    tap(edit world, :swab, 0, 0)
    world.note([full])
    expect lone(world).full_after == 2
  }

  pour(edit world, :skim)
  expect world.shown.dabs == 0 and lone(world).full_after is none
  world.handle(:bring_back)
  world.note([full])
  expect world.shown.dabs == 3 and lone(world).full_after == 2
}

fn next_count(tab: BrowserTab) -> List<Text> {
  wait(50ms)
  counts(tab)
}

test "the page counts taps, seconds and fingers, and the count goes with its dish" with test_tabs {
  set_time_limit(16m)
  tab = open_page()
  tab.click("Cream")
  expect next_count(tab) == ["Dabs: 0"]
  use(tab, "Swab", 0, 0)
  expect next_count(tab) == ["Dabs: 1"]
  point(tab, 0.3, 0)
  tab.pointer_down()
  wait(3500ms)
  tab.pointer_up()
  expect next_count(tab) == ["Dabs: 4"]

  for finger in [1, 2] { hold_in_milk(tab, F64(finger) - 1.5, 0, finger: finger) }
  for finger in [1, 2] { tab.finger_up(finger: finger) }
  expect next_count(tab) == ["Dabs: 6"]
  use(tab, "Boat", 0, 0.5)
  use(tab, "Red", 0, -0.5)
  use(tab, "Swab", -1, -1)
  expect next_count(tab) == ["Dabs: 6"]

  tab.click("Skim milk")
  expect next_count(tab) == ["Dabs: 0"]
  tab.press("z")
  expect next_count(tab) == ["Dabs: 6"]
}

test "a lone dish says when it was full, which moves nothing on a small phone" with test_tabs {
  set_time_limit(16m)
  tab = open_page(width: 320, height: 568)
  room = tab.bounding_box(css("#stage"))
  for key in ["k", "s"] { tab.press(key) }
  for _ in 0..16 { tab.press("a") }
  expect becomes_true(10s, () => { tab.is_visible(fat_is_full) })

  expect counts(tab) == ["Dabs: 16", "Full after 16 dabs"]
  expect tab.bounding_box(css("#stage")) == room and needs_no_scrolling(tab)
  tab.resize(568, 320)
  expect needs_no_scrolling(tab)
}
