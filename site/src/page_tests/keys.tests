// The shortcuts, and the ring with which the keyboard aims.
import test_tabs { TestColor, css, open_tab, wait }
import ../keys
import ../test_helpers/pages {
  gauge, is_centered_on, is_marked, open_dish, open_page, pixel_at, point, press_times, tap,
}
import ../test_helpers/pictures { across_the_dish, is_milk, is_red, look, redraw }

with test_tabs

test "keys choose tools and views, and open the explanation" {
  tab = open_tab("/")
  for (key, label) in [("b", "Boat"), ("4", "Blue"), ("k", "Skim milk"), ("l", "Under")] {
    expect tab.attribute(label, "aria-pressed") == "false"
    tab.press(key)
    expect is_marked(tab, label)
  }

  expect tab.is_visible("Tap for a drop, or drag to draw a line.")
  tab.press("?")
  expect tab.is_visible("Why do the colors move?")
  expect tab.has_text(css(".help ul"), "Press \"Both\"") and tab.has_text(css(".help ul"), "dabs")
  tab.click("Close")
  expect not tab.is_visible("Why do the colors move?")
}

test "a key that's held down dabs once" {
  set_time_limit(8m)
  tab = open_page()
  tab.click("Skim milk")
  tab.click("Swab")
  tab.key_down("m")
  for _ in 0..15 { tab.key_repeat("m") }
  tab.key_up("m")
  wait(1500ms)
  expect 95 <= gauge(tab)[3] < 100
}

test "no shortcut's repeat changes what the page shows" {
  key = each(keys.commands.map(command => command.keys))
  tab = open_tab("/")
  tab.key_down(key)
  pressed = (tab.screen(), tab.texts(css("[aria-pressed=true]")))
  tab.key_repeat(key)
  expect (tab.screen(), tab.texts(css("[aria-pressed=true]"))) == pressed
}

test "the ring shows where the keyboard is aiming, stays in the dish and gives way to a pointer" {
  set_time_limit(8m)
  tab = open_page()
  expect tab.count(css(".ring")) == 0
  tab.key_down("up")
  for _ in 0..30 { tab.key_repeat("up") }
  tab.key_up("up")
  expect is_centered_on(tab.bounding_box(css(".ring")), pixel_at(tab, 0, -0.9))

  tap(tab, 0, 0)
  expect tab.count(css(".ring")) == 0
}

test "the keyboard can draw a line, which ends where its key is let go" {
  set_time_limit(8m)
  tab = open_dish()
  press_times(tab, "left", 6)
  press_times(tab, "down", 10)
  tab.key_down("u")
  press_times(tab, "right", 10)
  tab.key_up("u")
  press_times(tab, "up", 20)
  wait(1s)
  redraw(tab)
  expect is_red(look(tab, -0.25, 0.5)) and is_red(look(tab, 0.15, 0.5))
  expect is_milk(look(tab, 0, 0)) and is_milk(look(tab, 0.2, 0))
}

// Holds each tool for a moment at a place of its own, and drags it down across the first drops.
fn picture_after_every_tool(with_keys: Bool) -> List<TestColor> {
  tab = open_page()
  if with_keys { press_times(tab, "left", 12) }
  for k, tool in ["Green", "Toothpick", "Pepper", "Boat", "Swab"] {
    tab.click(tool)
    x = F64(k) * 0.3 - 0.6
    if with_keys {
      press_times(tab, "up", 4)
      tab.key_down("u")
      wait(200ms)
      press_times(tab, "down", 4)
      tab.key_up("u")
      press_times(tab, "right", 6)
    } else {
      point(tab, x, -0.2)
      tab.pointer_down()
      wait(200ms)
      point(tab, x, 0)
      tab.pointer_up()
    }
  }

  wait(300ms)
  redraw(tab)
  picture = across_the_dish(tab)
  tab.close()
  picture
}

test "every tool can be aimed, held and dragged by the keyboard, as by a pointer" {
  set_time_limit(32m)
  by_pointer = picture_after_every_tool(false)
  for k, color in picture_after_every_tool(true) {
    wanted = by_pointer[k]
    expect (color.r - wanted.r).abs() + (color.g - wanted.g).abs() + (color.b - wanted.b).abs() < 20
  }
}

test "a key that's let go behind the help, or in another window, puts its tool down" {
  set_time_limit(8m)
  is_in_help = each(true, false)
  tab = open_dish()
  tab.key_down("u")
  if is_in_help {
    tab.click("How it works")
    tab.key_up("u")
    tab.click("Close")
  } else {
    tab.hide()
    tab.show()
  }

  press_times(tab, "left", 8)
  wait(800ms)
  redraw(tab)
  expect is_red(look(tab, 0, 0)) and is_milk(look(tab, -0.25, 0))
}
