// "Bring it back" and its key, on the page.
import test_tabs { css, wait }
import ../test_helpers/pages { counts, gauge, marked_milk, open_page, point, press_times, use }
import ../test_helpers/pictures { is_blue, is_milk, is_red, look, redraw }
import ../test_helpers/remarks { no_soap_yet, off_it_goes }

with test_tabs

test "a wiped picture is brought back, and changes places with another of a person's own" {
  set_time_limit(16m)
  tab = open_page()
  tab.click("Cream")
  use(tab, "Red", 0.5, 0)
  wait(300ms)
  tab.click("Skim milk")
  use(tab, "Blue", -0.5, 0)
  wait(300ms)

  // The skim milk is still spreading.
  tab.press("z")
  redraw(tab)
  expect is_red(look(tab, 0.5, 0)) and is_milk(look(tab, -0.5, 0)) and marked_milk(tab) == ["Cream"]
  tab.press("z")
  redraw(tab)
  expect is_milk(look(tab, 0.5, 0)) and is_blue(look(tab, -0.5, 0))

  tab.click("Cream")
  tab.resize(760, 460)
  wait(50ms)
  tab.click("Bring it back")
  redraw(tab)
  expect is_milk(look(tab, 0.5, 0)) and is_blue(look(tab, -0.5, 0))
  expect marked_milk(tab) == ["Skim milk"] and tab.is_disabled("Bring it back")

  // The button had the focus when it was disabled, which mustn't stop the keys.
  tab.press("c")
  expect marked_milk(tab) == ["Cream"] and tab.is_enabled("Bring it back")
}

test "bringing a dish back stops the show, and leaves the tool and the view alone" {
  set_time_limit(8m)
  tab = open_page()
  for key in ["c", "m", "t", "l", "d"] { tab.press(key) }
  wait(50ms)
  expect marked_milk(tab) == ["Skim milk"] and tab.is_visible("My turn")

  tab.press("z")
  wait(50ms)
  expect tab.texts(css("[aria-pressed=true]")) == ["Toothpick", "Cream", "Under"]
  expect tab.is_visible("Show me") and tab.is_disabled("Bring it back")
}

test "the gauge follows a dish at once, and a swab that's held doesn't" {
  set_time_limit(8m)
  tab = open_page()
  for key in ["c", "m", "k", "s"] { tab.press(key) }
  point(tab, 0, 0)
  tab.pointer_down()
  wait(250ms)
  expect gauge(tab)[0] > 80

  tab.press("z")
  point(tab, 0.3, 0)
  for pause in [34ms, 250ms] {
    wait(pause)
    expect gauge(tab) == [0, 0, 0, 100]
    expect tab.is_visible(no_soap_yet)
  }

  tab.pointer_up()
  tab.press("z")
  wait(34ms)
  expect gauge(tab)[0] > 80
  expect tab.is_visible(off_it_goes)
}

test "a pour can be undone before the next frame" {
  set_time_limit(8m)
  tab = open_page()
  tab.press("m")
  wait(50ms)
  for key in ["k", "z"] { tab.press(key) }
  wait(34ms)
  expect marked_milk(tab) == ["Cream"] and gauge(tab)[0] > 80 and tab.is_disabled("Bring it back")
}

test "there's nothing to bring back until a person's dish is poured away, or after a lost GPU" {
  set_time_limit(8m)
  tab = open_page()
  tab.press("z")
  wait(34ms)
  expect tab.is_disabled("Bring it back") and tab.is_visible("My turn")
  press_times(tab, "d", 2)
  wait(34ms)
  expect marked_milk(tab) == ["Skim milk"] and tab.is_disabled("Bring it back")

  use(tab, "Red", 0, 0)
  tab.click("Cream")
  wait(34ms)
  expect tab.is_enabled("Bring it back")

  tab.lose_gpu(missing_for: 1s)
  wait(100ms)
  expect tab.is_disabled("Bring it back")
  for key in ["m", "k", "z"] { tab.press(key) }
  expect tab.is_disabled("Bring it back")
  wait(2100ms)
  expect marked_milk(tab) == ["Skim milk"] and tab.is_disabled("Bring it back")

  for key in ["m", "c"] { tab.press(key) }
  expect tab.is_enabled("Bring it back")
}

test "a pair comes back as it left, and a swab that's held doesn't follow it" {
  set_time_limit(16m)
  tab = open_page()
  for key in ["v", "s", "m"] { tab.press(key) }
  wait(300ms)
  for key in ["c", "4", "m"] { tab.press(key) }
  wait(400ms)
  tab.press("z")
  redraw(tab)
  expect marked_milk(tab) == ["Both"] and counts(tab) == ["Dabs: 1", "Dabs: 1"]
  expect is_milk(look(tab, -0.05, 0.03)) and is_milk(look(tab, -0.05, 0.03, dish: 1))

  tab.click("Swab")
  point(tab, 0, 0, dish: 1)
  tab.pointer_down()
  wait(500ms)
  tab.press("z")
  wait(3s)
  point(tab, 0.3, 0)
  redraw(tab)
  expect is_blue(look(tab, -0.05, 0.03)) and gauge(tab) == [0, 0, 0, 100]
  expect marked_milk(tab) == ["Cream"] and counts(tab) == ["Dabs: 0"]

  tab.pointer_up()
  tab.press("z")
  wait(50ms)
  expect counts(tab) == ["Dabs: 2", "Dabs: 2"]
}
