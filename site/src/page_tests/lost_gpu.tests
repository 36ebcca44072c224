// What the page does without a GPU, and when it gets one back.
import test_tabs { css, open_tab, wait }
import ../test_helpers/pages {
  caption_names, counts, gauge, marked_milk, open_page, open_pair, tap, use,
}
import ../test_helpers/pictures { across_the_dish, is_red, is_yellow, look, redraw }

with test_tabs

test "a browser with no GPU is told what's missing" {
  tab = open_tab("/")
  expect tab.is_visible("This page needs a browser that has WebGPU.")
}

test "the dish comes back after the GPU has been taken away" {
  set_time_limit(8m)
  tab = open_page()
  tab.lose_gpu(missing_for: 1s)
  wait(2200ms)
  redraw(tab)
  expect is_red(look(tab, 0.165, 0)) and tab.count(css("[role=alert]")) == 0
}

test "the opening's drops come back in the milk that was lost, with nothing counted or set aside" {
  set_time_limit(8m)
  tab = open_page()
  for key in ["c", "m", "k", "s", "m"] { tab.press(key) }
  wait(50ms)
  expect counts(tab) == ["Dabs: 1"] and tab.is_enabled("Bring it back")

  tab.lose_gpu(missing_for: 1s)
  wait(2200ms)
  redraw(tab)
  expect is_red(look(tab, 0.165, 0)) and is_yellow(look(tab, 0.174, 0.227))
  expect look(tab, 0, 0).r < look(tab, 0, 0).b and marked_milk(tab) == ["Skim milk"]
  expect counts(tab) == ["Dabs: 0"] and tab.is_disabled("Bring it back")
}

test "while the GPU is away there's no dish to gauge or to touch" {
  set_time_limit(8m)
  tab = open_page()
  use(tab, "Swab", 0, 0)
  wait(300ms)
  expect gauge(tab)[0] > 80

  tab.lose_gpu(missing_for: 1s)
  wait(300ms)
  while_away = gauge(tab)
  tap(tab, 0, 0)
  wait(2200ms)
  expect (while_away, gauge(tab)) == ([0, 0, 0, 100], [0, 0, 0, 100])
}

test "no tool that's used while the GPU is away leaves a mark on the next dish" {
  set_time_limit(8m)
  tab = open_page()
  tab.click("My turn")
  redraw(tab)
  untouched = across_the_dish(tab)

  tab.lose_gpu(missing_for: 1s)
  wait(100ms)
  for k, tool in ["Swab", "Pepper", "Boat", "Toothpick", "Blue"] {
    use(tab, tool, F64(k) * 0.4 - 0.8, 0)
    tab.press("m")
  }

  wait(2400ms)
  redraw(tab)
  expect across_the_dish(tab) == untouched
}

test "a pair is lost with the GPU, and the opening dish comes back alone, in cream" {
  set_time_limit(8m)
  tab = open_pair(width: 320, height: 568)
  for key in ["m", "s", "m"] { tab.press(key) }
  tab.resize(844, 390)
  wait(50ms)
  expect counts(tab) == ["Dabs: 1", "Dabs: 1"]

  tab.lose_gpu(missing_for: 1s)
  wait(2200ms)
  redraw(tab)
  expect tab.count(css(".dish")) == 1 and marked_milk(tab) == ["Cream"]
  expect is_red(look(tab, 0.165, 0)) and counts(tab) == ["Dabs: 0"]
  expect look(tab, 0, 0).r > look(tab, 0, 0).b
}

test "a pair that's asked for while the GPU is away is poured when it's back" {
  set_time_limit(8m)
  tab = open_page()
  tab.lose_gpu(missing_for: 1s)
  wait(100ms)
  tab.press("v")
  wait(2200ms)
  expect marked_milk(tab) == ["Both"] and caption_names(tab) == ["Skim milk", "Cream"]
}

test "drops are lost with the GPU, and none are kept for its return" {
  set_time_limit(8m)
  tab = open_page()
  tab.press("o")
  wait(50ms)
  tab.lose_gpu(missing_for: 1s)
  wait(100ms)
  if each(false, true) { tab.press("o") }
  wait(2400ms)

  // A drop would have made the opening dish a person's own.
  tab.press("k")
  expect tab.is_disabled("Bring it back")
  for key in ["o", "c"] { tab.press(key) }
  expect tab.is_enabled("Bring it back")
}
