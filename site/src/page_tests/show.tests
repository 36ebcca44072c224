// How the show starts and stops on the page.
import test_tabs { becomes_true, css, wait }
import ../test_helpers/pages { counts, gauge, is_marked, open_page, tap, use }
import ../test_helpers/pictures { is_milk, is_red, is_yellow, look, redraw }

with test_tabs

test "the page opens on a dotted dish, and dabs it by itself" {
  set_time_limit(8m)
  tab = open_page()
  redraw(tab)
  expect is_red(look(tab, 0.165, 0)) and is_yellow(look(tab, 0.174, 0.227))
  expect is_milk(look(tab, 0, 0)) and gauge(tab) == [0, 0, 0, 100]

  wait(1100ms)
  redraw(tab)
  swab_tip = look(tab, 0.01, 0)
  expect swab_tip.g > swab_tip.r + 60 and gauge(tab)[0] > 80 and counts(tab) == ["Dabs: 1"]
}

test "a touch stops the show, and a button starts it again" {
  set_time_limit(8m)
  tab = open_page()
  expect tab.is_visible("My turn")
  use(tab, "Red", 0.8, 0)
  wait(1200ms)
  expect gauge(tab) == [0, 0, 0, 100] and is_marked(tab, "Cream")

  tab.click("Show me")
  wait(100ms)
  expect is_marked(tab, "Skim milk")
  tap(tab, 0, 0)
  expect tab.is_visible("Show me")
}

test "the show goes on through a change of view, and a click on the cloth" {
  set_time_limit(8m)
  tab = open_page()
  for view_name in ["Under", "Soap", "Top"] {
    tab.press("l")
    expect tab.texts(css(".segmented [aria-pressed=true]")) == [view_name]
    expect tab.is_visible("My turn")
  }

  tap(tab, -1, -1)
  expect becomes_true(2s, () => counts(tab) == ["Dabs: 1"]) and tab.is_visible("My turn")
}
