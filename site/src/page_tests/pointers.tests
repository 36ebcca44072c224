// How a mouse's and fingers' presses reach the milk, and how they end.
import test_tabs { css, wait }
import ../test_helpers/pages {
  counts, gauge, hold_in_milk, open_dish, open_page, point, slide_in_milk, use,
}
import ../test_helpers/pictures { is_milk, is_red, look, redraw }

with test_tabs

test "a tap on the dish's wall lands in the milk beside it" {
  set_time_limit(8m)
  tab = open_page()
  tab.click("Cream")
  wait(1s)
  use(tab, "Red", -1.05, 0)
  wait(1s)
  redraw(tab)
  expect is_red(look(tab, -0.9, 0)) and is_milk(look(tab, -0.75, 0))
}

test "the right button dabs nothing, and doesn't make the dish a person's own" {
  set_time_limit(8m)
  tab = open_page()
  for button in ["Cream", "Swab"] { tab.click(button) }
  tab.right_click(css("canvas"))
  wait(300ms)
  expect counts(tab) == ["Dabs: 0"] and gauge(tab) == [0, 0, 0, 100]
  tab.click("Skim milk")
  expect tab.is_disabled("Bring it back")

  // The left button does dab there.
  tab.click("Swab")
  tab.click(css("canvas"))
  wait(50ms)
  expect counts(tab) == ["Dabs: 1"]
}

// If the right button opens a menu while the left is held, Chromium never sends a pointerup.
test "a tool is put down however the browser ends the press" {
  set_time_limit(8m)
  ending = each("pointerup", "pointercancel", "lostpointercapture")
  tab = open_dish()
  tab.click("Red")
  point(tab, -0.2, 0.3)
  tab.pointer_down()
  tab.fire_event(css("canvas"), ending)
  point(tab, 0.2, 0.3)
  wait(800ms)
  redraw(tab)
  expect is_red(look(tab, -0.2, 0.3)) and is_milk(look(tab, 0.17, 0.33))
}

test "either of two fingers goes on drawing after the other has been lifted" {
  set_time_limit(8m)
  (lifted, drawing) = each((1, 2), (2, 1))
  tab = open_dish()
  tab.click("Red")
  for finger in [1, 2] {
    hold_in_milk(tab, -0.2, if finger == drawing { 0.4 } else { -0.4 }, finger: finger)
  }

  tab.finger_up(finger: lifted)
  slide_in_milk(tab, 0.2, 0.4, finger: drawing)
  wait(800ms)
  redraw(tab)
  expect is_red(look(tab, -0.2, -0.4)) and is_milk(look(tab, 0.1, -0.4))
  expect is_red(look(tab, -0.2, 0.4)) and is_red(look(tab, 0.1, 0.4))
}
