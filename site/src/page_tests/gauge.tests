// What the gauge says on the page. Filling a dish is slow, so "Full after" is read in
// fitting.tests, which needs it too.
import test_tabs { BrowserTab, wait }
import ../test_helpers/pages { counts, gauge, hold_in_milk, open_dish, open_page, point, use }
import ../test_helpers/remarks { no_soap_yet, off_it_goes, rush_is_over }

with test_tabs

test "the gauge follows the soap from the surface to the fat" {
  set_time_limit(8m)
  tab = open_dish()
  expect gauge(tab) == [0, 0, 0, 100]
  expect tab.is_visible(no_soap_yet)

  use(tab, "Swab", 0, 0)
  wait(400ms)
  [surface, below, bound, _] = gauge(tab) else panic("the gauge has four figures")
  expect surface > 85 and below > bound and surface + below + bound == 100
  expect tab.is_visible(off_it_goes)

  wait(2500ms)
  [later_surface, later_below, later_bound, fat_left] =
    gauge(tab) else panic("the gauge has four figures")
  expect later_surface < 50 and later_bound > later_below and 95 <= fat_left < 100
}

test "the gauge says that the rush is over, 8 seconds after the swab has left" {
  set_time_limit(32m)
  tab = open_page()
  for key in ["k", "s", "m", "m", "m", "m", "m"] { tab.press(key) }

  // A dab lasts for a second.
  wait(8500ms)
  expect tab.is_visible(off_it_goes)
  wait(1s)
  expect tab.is_visible(rush_is_over)
}

fn next_count(tab: BrowserTab) -> List<Text> {
  wait(50ms)
  counts(tab)
}

test "the page counts taps, seconds and fingers, and the count goes with its dish" {
  set_time_limit(16m)
  tab = open_page()
  tab.click("Cream")
  expect next_count(tab) == ["Dabs: 0"]
  use(tab, "Swab", 0, 0)
  expect next_count(tab) == ["Dabs: 1"]
  point(tab, 0.3, 0)
  tab.pointer_down()
  wait(3500ms)
  tab.pointer_up()
  expect next_count(tab) == ["Dabs: 4"]

  for finger in [1, 2] { hold_in_milk(tab, F64(finger) - 1.5, 0, finger: finger) }
  for finger in [1, 2] { tab.finger_up(finger: finger) }
  expect next_count(tab) == ["Dabs: 6"]
  use(tab, "Boat", 0, 0.5)
  use(tab, "Red", 0, -0.5)
  use(tab, "Swab", -1, -1)
  expect next_count(tab) == ["Dabs: 6"]

  tab.click("Skim milk")
  expect next_count(tab) == ["Dabs: 0"]
  tab.press("z")
  expect next_count(tab) == ["Dabs: 6"]
}
