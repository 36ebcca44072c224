// A pair of dishes on the page.
import test_tabs { BrowserTab, css, wait }
import ../test_helpers/pages {
  caption_names, counts, gauge, hold_in_milk, is_centered_on, marked_milk, open_page, open_pair,
  pixel_at, point, slide_in_milk, tap,
}
import ../test_helpers/pictures { is_blue, is_milk, is_red, look, redraw }

with test_tabs

test "Both pours two clean dishes, and a drop in either lands in each" {
  set_time_limit(16m)
  tab = open_page(width: 1280, height: 720)
  button = tab.bounding_box("Both")
  tab.click("Both")
  wait(50ms)
  [skim, cream] = tab.bounding_boxes(css(".dish")) else panic("a pair has two dishes")
  expect skim.width == cream.width >= 380 and skim.x + skim.width < cream.x
  expect caption_names(tab) == ["Skim milk", "Cream"] and counts(tab) == ["Dabs: 0", "Dabs: 0"]
  expect gauge(tab) == [0, 0, 0, 100, 0, 0, 0, 100] and marked_milk(tab) == ["Both"]
  expect tab.bounding_box("Both") == button

  tap(tab, 0.5, 0, dish: 1)

  // This is the cloth between the two.
  tap(tab, 1.12, -0.6)
  wait(900ms)
  redraw(tab)
  for dish in 0..2 {
    expect is_red(look(tab, 0.5, 0, dish: dish))
    for (x, y) in [(0.165, 0.0), (-0.5, 0.0), (0.79, -0.42), (-0.79, -0.42)] {
      expect is_milk(look(tab, x, y, dish: dish))
    }

    rim = look(tab, 0, 1.08, dish: dish)
    expect rim.b > rim.g + 40 and rim.r < 90
  }

  // Skim milk is bluish, and cream is yellowish.
  expect look(tab, 0, 0).r < look(tab, 0, 0).b
  expect look(tab, 0, 0, dish: 1).r > look(tab, 0, 0, dish: 1).b
}

test "a drag stops at the side of the dish where it began, even if it crosses the other" {
  set_time_limit(16m)
  (from, to, way) = each((0, 1, 1.0), (1, 0, -1.0))
  tab = open_pair(width: 1280, height: 720)
  tab.click("Blue")
  point(tab, 0, 0, dish: from)
  tab.pointer_down()
  for x in [-0.8, -0.33, 0.0] {
    wait(100ms)
    point(tab, x * way, 0, dish: to)
  }

  tab.pointer_up()
  wait(900ms)
  redraw(tab)
  for dish in 0..2 {
    for k in 0..9 {
      expect is_blue(look(tab, F64(k) * 0.11 * way, 0, dish: dish))
    }

    expect is_milk(look(tab, -0.33 * way, 0, dish: dish))
  }
}

test "a finger in each dish draws in both, and the ring and the view are in both" {
  set_time_limit(16m)
  tab = open_pair()
  for dish in 0..2 {
    hold_in_milk(tab, -0.3, F64(dish) - 0.5, finger: dish + 1, dish: dish)
  }

  for dish in 0..2 {
    slide_in_milk(tab, 0.3, F64(dish) - 0.5, finger: dish + 1, dish: dish)
  }

  for finger in [1, 2] { tab.finger_up(finger: finger) }
  tab.press("up")
  wait(1s)
  redraw(tab)
  for dish, ring in tab.bounding_boxes(css(".ring")) {
    expect is_red(look(tab, 0, -0.5, dish: dish)) and is_red(look(tab, 0, 0.5, dish: dish))
    expect is_centered_on(ring, pixel_at(tab, 0, -0.05, dish: dish))
  }

  expect tab.count(css(".ring")) == 2
  tab.click("Soap")
  redraw(tab)
  expect is_milk(look(tab, 0, 0.5)) and is_milk(look(tab, 0, 0.5, dish: 1))
}

// Dabs a pair on a small phone. The phone is then turned, at once or at the end.
fn pair_on_a_phone(turns_at_once: Bool) -> BrowserTab {
  tab = open_pair(width: 320, height: 568)
  for key in ["s", "m"] { tab.press(key) }
  wait(2s)
  if turns_at_once { tab.resize(844, 390) }
  wait(300ms)
  tab.resize(844, 390)
  tab
}

test "a pair is the same once its phone is turned, and a tap still lands where it's aimed" {
  set_time_limit(32m)
  unturned = pair_on_a_phone(false)
  figures = gauge(unturned)
  unturned.close()
  tab = pair_on_a_phone(true)
  expect gauge(tab) == figures and figures.size == 8 and figures[3] < figures[7]

  for dish in 0..2 {
    tab.click("Red")
    tap(tab, 0.5, F64(dish) * 0.8 - 0.4, dish: dish)
    wait(200ms)
    redraw(tab)
    expect is_red(look(tab, 0.48, F64(dish) * 0.8 - 0.38, dish: dish))
  }
}
