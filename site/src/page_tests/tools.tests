// What each tool is seen to do in the milk.
import test_tabs { BrowserTab, TestColor, css, open_tab, wait }
import ../test_helpers/pages { is_marked, open_dish, open_page, point, tap, use }
import ../test_helpers/pictures {
  count_near, is_blue, is_green, is_milk, is_orange, is_purple, is_red, is_yellow, look, redraw,
}

with test_tabs

test "each coloring lands where it's dropped, and a fresh dish is clean" {
  set_time_limit(8m)
  tab = open_dish()
  use(tab, "Red", 0.5, 0)
  use(tab, "Yellow", 0, 0.5)
  use(tab, "Blue", -0.5, 0)
  wait(900ms)
  redraw(tab)
  (cloth, rim) = (look(tab, -1.0, -1.0), look(tab, 0, 1.08))
  expect cloth.r < 70 and cloth.g > cloth.r + 25 and cloth.b > cloth.r + 25
  expect rim.b > rim.g + 40 and rim.r < 90
  expect is_red(look(tab, 0.5, 0)) and is_yellow(look(tab, 0, 0.5)) and is_blue(look(tab, -0.5, 0))
  expect is_milk(look(tab, 0, -0.5))

  // Cream is yellowish, and skim milk is bluish.
  expect look(tab, 0, 0).r > look(tab, 0, 0).b
  tab.click("Skim milk")
  wait(150ms)
  redraw(tab)

  // The fresh milk pushes the old picture ahead of it.
  expect is_milk(look(tab, 0.5, 0)) and count_near(tab, 0.68, 0, is_red) > 3
  wait(800ms)
  redraw(tab)
  expect count_near(tab, 0.68, 0, is_milk) == 144
  expect is_milk(look(tab, 0.5, 0)) and look(tab, 0, 0).r < look(tab, 0, 0).b
}

test "a dragged dropper draws a line, and a key makes a drop in the middle" {
  set_time_limit(8m)
  tab = open_dish()
  tab.click("Purple")
  point(tab, -0.4, 0.5)
  tab.pointer_down()
  point(tab, 0.4, 0.5)
  tab.pointer_up()
  tab.press("3")
  tab.press("m")
  wait(1s)
  redraw(tab)
  expect is_purple(look(tab, 0.1, 0.5)) and is_milk(look(tab, 0.1, 0.38))
  expect is_green(look(tab, 0, 0))
}

test "a tool is seen while it's held, and not once it has been lifted" {
  set_time_limit(8m)
  tab = open_dish()
  tab.click("Blue")
  point(tab, -0.3, 0.2)
  tab.pointer_down()
  wait(100ms)
  redraw(tab)

  // The dropper's bulb is up and to the right of its tip, and its shadow falls below that.
  expect is_blue(look(tab, 0.1, -0.1))
  expect 150 < look(tab, 0.19, 0.02).r < look(tab, 0.5, 0.3).r - 15
  tab.pointer_up()
  wait(800ms)
  redraw(tab)
  expect is_milk(look(tab, 0.1, -0.1))
}

test "a dab ripples even plain milk" {
  set_time_limit(8m)
  tab = open_dish()
  redraw(tab)
  flat = look(tab, 0.2, 0.3).g
  use(tab, "Swab", 0.4, 0.3)
  wait(150ms)
  redraw(tab)

  // This side of the swab is clear of its shadow.
  expect List
    .filled_by(12, k => look(tab, 0.2 + F64(k) * 0.012, 0.3))
    .any(color => color.g < flat - 8)
}

test "soap drives color away from the swab" {
  set_time_limit(8m)
  tab = open_dish()
  use(tab, "Red", 0.2, 0)
  wait(900ms)
  redraw(tab)
  expect is_milk(look(tab, 0.42, 0))

  use(tab, "Swab", 0, 0)
  wait(1600ms)
  redraw(tab)
  expect look(tab, 0.42, 0).g < 150 and is_milk(look(tab, -0.42, 0))
}

test "a dab carries color outward in a desktop's window, where the dyes have their finest mesh" {
  set_time_limit(32m)
  tab = open_page(width: 1600, height: 1100)
  room = tab.bounding_box(css("#stage"))
  expect min(room.width, room.height) / 2.2 >= 448
  tab.click("Swab")
  redraw(tab)
  expect is_red(look(tab, 0.165, 0)) and is_milk(look(tab, 0.31, 0))

  tap(tab, 0, 0)
  wait(500ms)
  redraw(tab)
  expect is_red(look(tab, 0.31, 0)) and is_milk(look(tab, 0.42, 0))
}

test "pepper is seen where it's shaken" {
  set_time_limit(8m)
  tab = open_dish()
  use(tab, "Pepper", 0.4, -0.2)
  wait(1200ms)
  redraw(tab)
  expect count_near(tab, 0.4, -0.2, color => color.g < 150) >= 3
  expect count_near(tab, -0.2, 0.4, color => color.g < 150) == 0
}

test "a boat is seen where it's launched, and then sails away" {
  set_time_limit(8m)
  tab = open_dish()
  use(tab, "Boat", -0.6, 0)
  wait(200ms)
  redraw(tab)
  expect is_orange(look(tab, -0.6, 0))
  wait(1300ms)
  redraw(tab)
  expect is_milk(look(tab, -0.6, 0))
  expect count_near(tab, -0.35, -0.25, is_orange) >= 4
}

test "a boat cuts a pale trail through a drop that's in its way" {
  set_time_limit(8m)
  tab = open_dish()
  tab.click("Red")
  point(tab, -0.4, -0.15)
  tab.pointer_down()
  wait(1500ms)
  tab.pointer_up()
  wait(500ms)
  redraw(tab)
  expect across_the_drop(tab).all(is_red)

  use(tab, "Boat", -0.6, 0)
  wait(1500ms)
  redraw(tab)
  expect across_the_drop(tab).any(is_red) and across_the_drop(tab).any(color => color.g > 130)
}

fn across_the_drop(tab: BrowserTab) -> List<TestColor> {
  List.filled_by(19, k => look(tab, -0.49 + F64(k) * 0.01, -0.15))
}

test "a fresh dish puts a dropper in your hand" {
  tab = open_tab("/")
  expect is_marked(tab, "Swab")
  tab.click("Skim milk")
  expect is_marked(tab, "Red")
}

test "pouring keeps a dropper's color, and swaps any other tool for red" {
  tab = open_tab("/")
  for button in ["Blue", "Skim milk"] { tab.click(button) }
  expect is_marked(tab, "Blue")
  for button in ["Pepper", "Cream"] { tab.click(button) }
  expect is_marked(tab, "Red")
}
