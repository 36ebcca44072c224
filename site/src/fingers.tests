// Fingers on the cards, while others are busy.
import test_tabs { BrowserTab, css, wait }
import ./viewer {
  count_near, counts, is_blue, is_milk, is_red, look, marked_milk, open_page, pixel_at, redraw,
}

with test_tabs

fn hold_in_milk(tab: BrowserTab, x: F64, y: F64, finger: Int = 1) {
  (across, down) = pixel_at(tab, x, y)
  tab.finger_down(css("canvas"), across, down, finger: finger)
}

fn hold(tab: BrowserTab, target: Str, finger: Int = 1) {
  box = tab.bounding_box(target)
  tab.finger_down(target, box.width / 2, box.height / 2, finger: finger)
}

// Slides a finger to this far from the middle of the target.
fn slide(tab: BrowserTab, target: Str, x: F64, y: F64, finger: Int = 1) {
  box = tab.bounding_box(target)
  tab.finger_move(target, box.width / 2 + x, box.height / 2 + y, finger: finger)
}

fn second_tap(tab: BrowserTab, button: Str) {
  hold(tab, button, finger: 2)
  tab.finger_up(finger: 2)
}

fn is_marked(tab: BrowserTab, button: Str) -> Bool {
  tab.attribute(button, "aria-pressed") == "true"
}

test "a second finger changes the view and the tool, and the first keeps its swab" {
  set_time_limit(16m)
  tab = open_page(has_touch: true)
  for button in ["Cream", "Swab"] { tab.tap(button) }
  hold_in_milk(tab, 0, 0)
  for button in ["Soap", "Blue"] { second_tap(tab, button) }
  expect is_marked(tab, "Soap") and is_marked(tab, "Blue")

  wait(2500ms)
  second_tap(tab, "Top")
  redraw(tab)
  expect counts(tab) == ["Dabs: 2"] and is_marked(tab, "Top")
  expect count_near(tab, 0, 0, is_blue) == 0 and count_near(tab, -0.7, 0, is_milk) == 144

  hold_in_milk(tab, -0.8, 0, finger: 2)
  tab.finger_up(finger: 2)
  wait(300ms)
  redraw(tab)
  expect count_near(tab, -0.8, 0, is_blue) > 0
}

test "a second finger brings a dish back, which takes the first one's swab away" {
  set_time_limit(16m)
  tab = open_page(has_touch: true)
  tab.tap("Cream")
  hold_in_milk(tab, 0.5, 0)
  tab.finger_up()
  wait(400ms)
  for button in ["Skim milk", "Swab"] { tab.tap(button) }
  hold_in_milk(tab, 0, 0)
  wait(500ms)
  second_tap(tab, "Bring it back")
  wait(3s)
  redraw(tab)
  expect marked_milk(tab) == ["Cream"] and is_red(look(tab, 0.5, 0)) and counts(tab) == ["Dabs: 0"]

  tab.finger_up()
  tab.tap("Bring it back")
  wait(50ms)
  expect marked_milk(tab) == ["Skim milk"] and counts(tab) == ["Dabs: 1"]
}

test "a finger that slides off a button presses nothing, and a lone tap acts once" {
  set_time_limit(8m)
  tab = open_page(has_touch: true)
  tab.tap("Cream")
  hold_in_milk(tab, 0, 0)
  hold(tab, "Skim milk", finger: 2)
  slide(tab, "Skim milk", 0, 120, finger: 2)
  tab.finger_up(finger: 2)
  expect marked_milk(tab) == ["Cream"]

  tab.finger_up()
  tab.tap("Show me")
  expect tab.is_visible("My turn")
}
