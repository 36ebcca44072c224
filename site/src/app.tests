import test_tabs { BrowserTab, TestColor, becomes_true, css, open_tab, wait }
import ./test_helpers/pages {
  counts, gauge, hold_in_milk, is_centered_on, is_marked, marked_milk, open_dish, open_page,
  pixel_at, point, press_times, slide_in_milk, tap, use,
}
import ./test_helpers/pictures {
  across_the_dish, count_near, is_blue, is_green, is_milk, is_orange, is_purple, is_red, is_yellow,
  look, redraw,
}
import ./test_helpers/remarks { no_soap_yet, off_it_goes }

with test_tabs

test "each coloring lands where it's dropped, and a fresh dish is clean" {
  set_time_limit(8m)
  tab = open_dish()
  use(tab, "Red", 0.5, 0)
  use(tab, "Yellow", 0, 0.5)
  use(tab, "Blue", -0.5, 0)
  wait(900ms)
  redraw(tab)
  (cloth, rim) = (look(tab, -1.0, -1.0), look(tab, 0, 1.08))
  expect cloth.r < 70 and cloth.g > cloth.r + 25 and cloth.b > cloth.r + 25
  expect rim.b > rim.g + 40 and rim.r < 90
  expect is_red(look(tab, 0.5, 0)) and is_yellow(look(tab, 0, 0.5)) and is_blue(look(tab, -0.5, 0))
  expect is_milk(look(tab, 0, -0.5))

  // Cream is yellowish, and skim milk is bluish.
  expect look(tab, 0, 0).r > look(tab, 0, 0).b
  tab.click("Skim milk")
  wait(150ms)
  redraw(tab)

  // The fresh milk pushes the old picture ahead of it.
  expect is_milk(look(tab, 0.5, 0)) and count_near(tab, 0.68, 0, is_red) > 3
  wait(800ms)
  redraw(tab)
  expect count_near(tab, 0.68, 0, is_milk) == 144
  expect is_milk(look(tab, 0.5, 0)) and look(tab, 0, 0).r < look(tab, 0, 0).b
}

test "a dragged dropper draws a line, and a key makes a drop in the middle" {
  set_time_limit(8m)
  tab = open_dish()
  tab.click("Purple")
  point(tab, -0.4, 0.5)
  tab.pointer_down()
  point(tab, 0.4, 0.5)
  tab.pointer_up()
  tab.press("3")
  tab.press("m")
  wait(1s)
  redraw(tab)
  expect is_purple(look(tab, 0.1, 0.5)) and is_milk(look(tab, 0.1, 0.38))
  expect is_green(look(tab, 0, 0))
}

test "the keyboard can draw a line, which ends where its key is let go" {
  set_time_limit(8m)
  tab = open_dish()
  press_times(tab, "left", 6)
  press_times(tab, "down", 10)
  tab.key_down("u")
  press_times(tab, "right", 10)
  tab.key_up("u")
  press_times(tab, "up", 20)
  wait(1s)
  redraw(tab)
  expect is_red(look(tab, -0.25, 0.5)) and is_red(look(tab, 0.15, 0.5))
  expect is_milk(look(tab, 0, 0)) and is_milk(look(tab, 0.2, 0))
}

// Holds each tool for a moment at a place of its own, and drags it down across the first drops.
fn picture_after_every_tool(with_keys: Bool) -> List<TestColor> {
  tab = open_page()
  if with_keys { press_times(tab, "left", 12) }
  for k, tool in ["Green", "Toothpick", "Pepper", "Boat", "Swab"] {
    tab.click(tool)
    x = F64(k) * 0.3 - 0.6
    if with_keys {
      press_times(tab, "up", 4)
      tab.key_down("u")
      wait(200ms)
      press_times(tab, "down", 4)
      tab.key_up("u")
      press_times(tab, "right", 6)
    } else {
      point(tab, x, -0.2)
      tab.pointer_down()
      wait(200ms)
      point(tab, x, 0)
      tab.pointer_up()
    }
  }

  wait(300ms)
  redraw(tab)
  picture = across_the_dish(tab)
  tab.close()
  picture
}

test "every tool can be aimed, held and dragged by the keyboard, as by a pointer" {
  set_time_limit(32m)
  by_pointer = picture_after_every_tool(false)
  for k, color in picture_after_every_tool(true) {
    wanted = by_pointer[k]
    expect (color.r - wanted.r).abs() + (color.g - wanted.g).abs() + (color.b - wanted.b).abs() < 20
  }
}

test "the ring shows where the keyboard is aiming, stays in the dish and gives way to a pointer" {
  set_time_limit(8m)
  tab = open_page()
  expect tab.count(css(".ring")) == 0
  tab.key_down("up")
  for _ in 0..30 { tab.key_repeat("up") }
  tab.key_up("up")
  expect is_centered_on(tab.bounding_box(css(".ring")), pixel_at(tab, 0, -0.9))

  tap(tab, 0, 0)
  expect tab.count(css(".ring")) == 0
}

test "a key that's let go behind the help, or in another window, puts its tool down" {
  set_time_limit(8m)
  is_in_help = each(true, false)
  tab = open_dish()
  tab.key_down("u")
  if is_in_help {
    tab.click("How it works")
    tab.key_up("u")
    tab.click("Close")
  } else {
    tab.hide()
    tab.show()
  }

  press_times(tab, "left", 8)
  wait(800ms)
  redraw(tab)
  expect is_red(look(tab, 0, 0)) and is_milk(look(tab, -0.25, 0))
}

test "a dab ripples even plain milk" {
  set_time_limit(8m)
  tab = open_dish()
  redraw(tab)
  flat = look(tab, 0.2, 0.3).g
  use(tab, "Swab", 0.4, 0.3)
  wait(150ms)
  redraw(tab)

  // This side of the swab is clear of its shadow.
  expect List
    .filled_by(12, k => look(tab, 0.2 + F64(k) * 0.012, 0.3))
    .any(color => color.g < flat - 8)
}

test "soap drives color away from the swab" {
  set_time_limit(8m)
  tab = open_dish()
  use(tab, "Red", 0.2, 0)
  wait(900ms)
  redraw(tab)
  expect is_milk(look(tab, 0.42, 0))

  use(tab, "Swab", 0, 0)
  wait(1600ms)
  redraw(tab)
  expect look(tab, 0.42, 0).g < 150 and is_milk(look(tab, -0.42, 0))
}

test "a tool is seen while it's held, and not once it has been lifted" {
  set_time_limit(8m)
  tab = open_dish()
  tab.click("Blue")
  point(tab, -0.3, 0.2)
  tab.pointer_down()
  wait(100ms)
  redraw(tab)

  // The dropper's bulb is up and to the right of its tip, and its shadow falls below that.
  expect is_blue(look(tab, 0.1, -0.1))
  expect 150 < look(tab, 0.19, 0.02).r < look(tab, 0.5, 0.3).r - 15
  tab.pointer_up()
  wait(800ms)
  redraw(tab)
  expect is_milk(look(tab, 0.1, -0.1))
}

// If the right button opens a menu while the left is held, Chromium never sends a pointerup.
test "a tool is put down however the browser ends the press" {
  set_time_limit(8m)
  ending = each("pointerup", "pointercancel", "lostpointercapture")
  tab = open_dish()
  tab.click("Red")
  point(tab, -0.2, 0.3)
  tab.pointer_down()
  tab.fire_event(css("canvas"), ending)
  point(tab, 0.2, 0.3)
  wait(800ms)
  redraw(tab)
  expect is_red(look(tab, -0.2, 0.3)) and is_milk(look(tab, 0.17, 0.33))
}

test "either of two fingers goes on drawing after the other has been lifted" {
  set_time_limit(8m)
  (lifted, drawing) = each((1, 2), (2, 1))
  tab = open_dish()
  tab.click("Red")
  for finger in [1, 2] {
    hold_in_milk(tab, -0.2, if finger == drawing { 0.4 } else { -0.4 }, finger: finger)
  }

  tab.finger_up(finger: lifted)
  slide_in_milk(tab, 0.2, 0.4, finger: drawing)
  wait(800ms)
  redraw(tab)
  expect is_red(look(tab, -0.2, -0.4)) and is_milk(look(tab, 0.1, -0.4))
  expect is_red(look(tab, -0.2, 0.4)) and is_red(look(tab, 0.1, 0.4))
}

test "pepper is seen where it's shaken" {
  set_time_limit(8m)
  tab = open_dish()
  use(tab, "Pepper", 0.4, -0.2)
  wait(1200ms)
  redraw(tab)
  expect count_near(tab, 0.4, -0.2, color => color.g < 150) >= 3
  expect count_near(tab, -0.2, 0.4, color => color.g < 150) == 0
}

test "a boat is seen where it's launched, and then sails away" {
  set_time_limit(8m)
  tab = open_dish()
  use(tab, "Boat", -0.6, 0)
  wait(200ms)
  redraw(tab)
  expect is_orange(look(tab, -0.6, 0))
  wait(1300ms)
  redraw(tab)
  expect is_milk(look(tab, -0.6, 0))
  expect count_near(tab, -0.35, -0.25, is_orange) >= 4
}

test "the other views show the dye that's underneath, and the soap" {
  set_time_limit(8m)
  tab = open_dish()
  tab.click("Blue")
  point(tab, -0.5, 0.3)
  tab.pointer_down()
  wait(300ms)
  tab.pointer_up()
  use(tab, "Swab", 0.4, -0.4)
  wait(500ms)

  // A drop spreads wider below than on top.
  redraw(tab)
  on_top = count_near(tab, -0.55, 0.35, color => color.r < 150)
  expect is_milk(look(tab, 0.3, -0.35))
  tab.click("Under")
  redraw(tab)
  expect count_near(tab, -0.55, 0.35, color => color.r < 150) > on_top + 5

  tab.click("Soap")
  redraw(tab)
  soapy = look(tab, 0.3, -0.35)
  expect soapy.g > soapy.r + 60 and soapy.g > soapy.b and is_milk(look(tab, -0.53, 0.33))
}

test "the page opens on a dotted dish, and dabs it by itself" {
  set_time_limit(8m)
  tab = open_page()
  redraw(tab)
  expect is_red(look(tab, 0.165, 0)) and is_yellow(look(tab, 0.174, 0.227))
  expect is_milk(look(tab, 0, 0)) and gauge(tab) == [0, 0, 0, 100]

  wait(1100ms)
  redraw(tab)
  swab_tip = look(tab, 0.01, 0)
  expect swab_tip.g > swab_tip.r + 60 and gauge(tab)[0] > 80 and counts(tab) == ["Dabs: 1"]
}

test "a dab carries color outward in a desktop's window, where the dyes have their finest mesh" {
  set_time_limit(32m)
  tab = open_page(width: 1600, height: 1100)
  room = tab.bounding_box(css("#stage"))
  expect min(room.width, room.height) / 2.2 >= 448
  tab.click("Swab")
  redraw(tab)
  expect is_red(look(tab, 0.165, 0)) and is_milk(look(tab, 0.31, 0))

  tap(tab, 0, 0)
  wait(500ms)
  redraw(tab)
  expect is_red(look(tab, 0.31, 0)) and is_milk(look(tab, 0.42, 0))
}

test "a touch stops the show, and a button starts it again" {
  set_time_limit(8m)
  tab = open_page()
  expect tab.is_visible("My turn")
  use(tab, "Red", 0.8, 0)
  wait(1200ms)
  expect gauge(tab) == [0, 0, 0, 100] and is_marked(tab, "Cream")

  tab.click("Show me")
  wait(100ms)
  expect is_marked(tab, "Skim milk")
  tap(tab, 0, 0)
  expect tab.is_visible("Show me")
}

test "keys choose tools and views, and open the explanation" {
  tab = open_tab("/")
  for (key, label) in [("b", "Boat"), ("4", "Blue"), ("k", "Skim milk"), ("l", "Under")] {
    expect tab.attribute(label, "aria-pressed") == "false"
    tab.press(key)
    expect is_marked(tab, label)
  }

  expect tab.is_visible("Tap for a drop, or drag to draw a line.")
  tab.press("?")
  expect tab.is_visible("Why do the colors move?")
  expect tab.has_text(css(".help ul"), "Press \"Both\"") and tab.has_text(css(".help ul"), "dabs")
  tab.click("Close")
  expect not tab.is_visible("Why do the colors move?")
}

test "a key that's held down dabs once" {
  set_time_limit(8m)
  tab = open_page()
  tab.click("Skim milk")
  tab.click("Swab")
  tab.key_down("m")
  for _ in 0..15 { tab.key_repeat("m") }
  tab.key_up("m")
  wait(1500ms)
  expect 95 <= gauge(tab)[3] < 100
}

test "no shortcut's repeat changes what the page shows" {
  key = each(keys.commands.map(command => command.keys))
  tab = open_tab("/")
  tab.key_down(key)
  pressed = (tab.screen(), tab.texts(css("[aria-pressed=true]")))
  tab.key_repeat(key)
  expect (tab.screen(), tab.texts(css("[aria-pressed=true]"))) == pressed
}

test "a fresh dish puts a dropper in your hand" {
  tab = open_tab("/")
  expect is_marked(tab, "Swab")
  tab.click("Skim milk")
  expect is_marked(tab, "Red")
}

test "pouring keeps a dropper's color, and swaps any other tool for red" {
  tab = open_tab("/")
  for button in ["Blue", "Skim milk"] { tab.click(button) }
  expect is_marked(tab, "Blue")
  for button in ["Pepper", "Cream"] { tab.click(button) }
  expect is_marked(tab, "Red")
}

test "the show goes on through a change of view, and a click on the cloth" {
  set_time_limit(8m)
  tab = open_page()
  for view_name in ["Under", "Soap", "Top"] {
    tab.press("l")
    expect tab.texts(css(".segmented [aria-pressed=true]")) == [view_name]
    expect tab.is_visible("My turn")
  }

  tap(tab, -1, -1)
  expect becomes_true(2s, () => counts(tab) == ["Dabs: 1"]) and tab.is_visible("My turn")
}

test "the right button dabs nothing, and doesn't make the dish a person's own" {
  set_time_limit(8m)
  tab = open_page()
  for button in ["Cream", "Swab"] { tab.click(button) }
  tab.right_click(css("canvas"))
  wait(300ms)
  expect counts(tab) == ["Dabs: 0"] and gauge(tab) == [0, 0, 0, 100]
  tab.click("Skim milk")
  expect tab.is_disabled("Bring it back")

  // The left button does dab there.
  tab.click("Swab")
  tab.click(css("canvas"))
  wait(50ms)
  expect counts(tab) == ["Dabs: 1"]
}

test "a tap on the dish's wall lands in the milk beside it" {
  set_time_limit(8m)
  tab = open_page()
  tab.click("Cream")
  wait(1s)
  use(tab, "Red", -1.05, 0)
  wait(1s)
  redraw(tab)
  expect is_red(look(tab, -0.9, 0)) and is_milk(look(tab, -0.75, 0))
}

test "the dish comes back after the GPU has been taken away" {
  set_time_limit(8m)
  tab = open_page()
  tab.lose_gpu(missing_for: 1s)
  wait(2200ms)
  redraw(tab)
  expect is_red(look(tab, 0.165, 0)) and tab.count(css("[role=alert]")) == 0
}

test "the opening's drops come back in the milk that was lost, with nothing counted or set aside" {
  set_time_limit(8m)
  tab = open_page()
  for key in ["c", "m", "k", "s", "m"] { tab.press(key) }
  wait(50ms)
  expect counts(tab) == ["Dabs: 1"] and tab.is_enabled("Bring it back")

  tab.lose_gpu(missing_for: 1s)
  wait(2200ms)
  redraw(tab)
  expect is_red(look(tab, 0.165, 0)) and is_yellow(look(tab, 0.174, 0.227))
  expect look(tab, 0, 0).r < look(tab, 0, 0).b and marked_milk(tab) == ["Skim milk"]
  expect counts(tab) == ["Dabs: 0"] and tab.is_disabled("Bring it back")
}

test "while the GPU is away there's no dish to gauge or to touch" {
  set_time_limit(8m)
  tab = open_page()
  use(tab, "Swab", 0, 0)
  wait(300ms)
  expect gauge(tab)[0] > 80

  tab.lose_gpu(missing_for: 1s)
  wait(300ms)
  while_away = gauge(tab)
  tap(tab, 0, 0)
  wait(2200ms)
  expect (while_away, gauge(tab)) == ([0, 0, 0, 100], [0, 0, 0, 100])
}

test "no tool that's used while the GPU is away leaves a mark on the next dish" {
  set_time_limit(8m)
  tab = open_page()
  tab.click("My turn")
  redraw(tab)
  untouched = across_the_dish(tab)

  tab.lose_gpu(missing_for: 1s)
  wait(100ms)
  for k, tool in ["Swab", "Pepper", "Boat", "Toothpick", "Blue"] {
    use(tab, tool, F64(k) * 0.4 - 0.8, 0)
    tab.press("m")
  }

  wait(2400ms)
  redraw(tab)
  expect across_the_dish(tab) == untouched
}

test "a boat cuts a pale trail through a drop that's in its way" {
  set_time_limit(8m)
  tab = open_dish()
  tab.click("Red")
  point(tab, -0.4, -0.15)
  tab.pointer_down()
  wait(1500ms)
  tab.pointer_up()
  wait(500ms)
  redraw(tab)
  expect across_the_drop(tab).all(is_red)

  use(tab, "Boat", -0.6, 0)
  wait(1500ms)
  redraw(tab)
  expect across_the_drop(tab).any(is_red) and across_the_drop(tab).any(color => color.g > 130)
}

fn across_the_drop(tab: BrowserTab) -> List<TestColor> {
  List.filled_by(19, k => look(tab, -0.49 + F64(k) * 0.01, -0.15))
}

test "a wiped picture is brought back, and changes places with another of a person's own" {
  set_time_limit(16m)
  tab = open_page()
  tab.click("Cream")
  use(tab, "Red", 0.5, 0)
  wait(300ms)
  tab.click("Skim milk")
  use(tab, "Blue", -0.5, 0)
  wait(300ms)

  // The skim milk is still spreading.
  tab.press("z")
  redraw(tab)
  expect is_red(look(tab, 0.5, 0)) and is_milk(look(tab, -0.5, 0)) and marked_milk(tab) == ["Cream"]
  tab.press("z")
  redraw(tab)
  expect is_milk(look(tab, 0.5, 0)) and is_blue(look(tab, -0.5, 0))

  tab.click("Cream")
  tab.resize(760, 460)
  wait(50ms)
  tab.click("Bring it back")
  redraw(tab)
  expect is_milk(look(tab, 0.5, 0)) and is_blue(look(tab, -0.5, 0))
  expect marked_milk(tab) == ["Skim milk"] and tab.is_disabled("Bring it back")

  // The button had the focus when it was disabled, which mustn't stop the keys.
  tab.press("c")
  expect marked_milk(tab) == ["Cream"] and tab.is_enabled("Bring it back")
}

test "bringing a dish back stops the show, and leaves the tool and the view alone" {
  set_time_limit(8m)
  tab = open_page()
  for key in ["c", "m", "t", "l", "d"] { tab.press(key) }
  wait(50ms)
  expect marked_milk(tab) == ["Skim milk"] and tab.is_visible("My turn")

  tab.press("z")
  wait(50ms)
  expect tab.texts(css("[aria-pressed=true]")) == ["Toothpick", "Cream", "Under"]
  expect tab.is_visible("Show me") and tab.is_disabled("Bring it back")
}

test "the gauge follows a dish at once, and a swab that's held doesn't" {
  set_time_limit(8m)
  tab = open_page()
  for key in ["c", "m", "k", "s"] { tab.press(key) }
  point(tab, 0, 0)
  tab.pointer_down()
  wait(250ms)
  expect gauge(tab)[0] > 80

  tab.press("z")
  point(tab, 0.3, 0)
  for pause in [34ms, 250ms] {
    wait(pause)
    expect gauge(tab) == [0, 0, 0, 100]
    expect tab.is_visible(no_soap_yet)
  }

  tab.pointer_up()
  tab.press("z")
  wait(34ms)
  expect gauge(tab)[0] > 80
  expect tab.is_visible(off_it_goes)
}

test "a pour can be undone before the next frame" {
  set_time_limit(8m)
  tab = open_page()
  tab.press("m")
  wait(50ms)
  for key in ["k", "z"] { tab.press(key) }
  wait(34ms)
  expect marked_milk(tab) == ["Cream"] and gauge(tab)[0] > 80 and tab.is_disabled("Bring it back")
}

test "there's nothing to bring back until a person's dish is poured away, or after a lost GPU" {
  set_time_limit(8m)
  tab = open_page()
  tab.press("z")
  wait(34ms)
  expect tab.is_disabled("Bring it back") and tab.is_visible("My turn")
  press_times(tab, "d", 2)
  wait(34ms)
  expect marked_milk(tab) == ["Skim milk"] and tab.is_disabled("Bring it back")

  use(tab, "Red", 0, 0)
  tab.click("Cream")
  wait(34ms)
  expect tab.is_enabled("Bring it back")

  tab.lose_gpu(missing_for: 1s)
  wait(100ms)
  expect tab.is_disabled("Bring it back")
  for key in ["m", "k", "z"] { tab.press(key) }
  expect tab.is_disabled("Bring it back")
  wait(2100ms)
  expect marked_milk(tab) == ["Skim milk"] and tab.is_disabled("Bring it back")

  for key in ["m", "c"] { tab.press(key) }
  expect tab.is_enabled("Bring it back")
}

test "a browser with no GPU is told what's missing" {
  tab = open_tab("/")
  expect tab.is_visible("This page needs a browser that has WebGPU.")
}
