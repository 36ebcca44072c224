// The "Dot it" button and its key, on the page.
import test_tabs { BrowserTab, TestColor, becomes_true, css, open_tab, wait }
import ../experiments { first_drops }
import ../test_helpers/pages { counts, gauge, is_marked, marked_milk, marked_tool, open_page, tap }
import ../test_helpers/pictures { drops_seen, is_blue, is_milk, is_red, is_yellow, look, redraw }
import ../test_helpers/remarks { no_soap_yet }

with test_tabs

fn is_plain(tab: BrowserTab) -> Bool {
  first_drops().all(((_, at)) => is_milk(look(tab, F64(at.x), F64(at.y))))
}

fn innermost(tab: BrowserTab) -> TestColor { look(tab, 0.165, 0) }

fn outermost(tab: BrowserTab) -> TestColor { look(tab, -0.028, 0.611) }

test "Dot it picks up the swab, and its drops fall from the middle outward" {
  set_time_limit(16m)
  tab = open_page()
  tab.click("Cream")
  tab.click("Dot it")
  expect marked_tool(tab) == ["Swab"]
  wait(466ms)
  redraw(tab)
  expect is_red(innermost(tab)) and is_milk(outermost(tab))

  wait(3466ms)
  redraw(tab)
  expect drops_seen(tab) == 20 and is_blue(outermost(tab))
  expect counts(tab) == ["Dabs: 0"] and gauge(tab) == [0, 0, 0, 100]
  expect tab.is_visible(no_soap_yet)
}

test "O dots both dishes of a pair" {
  set_time_limit(16m)
  tab = open_page(width: 844, height: 560)
  for key in ["v", "o"] { tab.press(key) }
  wait(3966ms)
  redraw(tab)
  expect drops_seen(tab) == 20 and drops_seen(tab, dish: 1) == 20
  expect counts(tab) == ["Dabs: 0", "Dabs: 0"]
}

// A dropper that's still at work, or on its way out, changes some of these from frame to frame.
fn across_the_milk(tab: BrowserTab) -> List<TestColor> {
  List.filled_by(15 * 15, k => look(tab, F64(k % 15) * 0.1 - 0.7, F64(k / 15) * 0.1 - 0.7))
}

test "a second press does nothing while the drops are falling, and works once they've fallen" {
  set_time_limit(16m)
  tab = open_page()
  for key in ["c", "o"] { tab.press(key) }
  wait(2s)
  for key in ["t", "o"] { tab.press(key) }
  expect marked_tool(tab) == ["Toothpick"]
  wait(1966ms)
  redraw(tab)
  picture = across_the_milk(tab)
  wait(200ms)
  redraw(tab)
  expect drops_seen(tab) == 20 and across_the_milk(tab) == picture

  tab.press("o")
  wait(200ms)
  redraw(tab)
  expect marked_tool(tab) == ["Swab"] and across_the_milk(tab) != picture
}

test "tools, touches and views work as usual while the drops go on falling" {
  set_time_limit(16m)
  tab = open_page()
  for key in ["k", "o"] { tab.press(key) }
  wait(1s)
  tab.click("Yellow")
  tap(tab, -0.6, 0.55)
  for view_name in ["Under", "Top"] {
    tab.click(view_name)
    wait(100ms)
    expect is_marked(tab, view_name)
  }

  wait(2766ms)
  redraw(tab)
  expect drops_seen(tab) == 20 and is_yellow(look(tab, -0.6, 0.55))
  expect is_marked(tab, "Yellow") and marked_tool(tab).is_empty()
}

test "the drops join what's in the dish, and a dab needn't wait for them" {
  set_time_limit(8m)
  tab = open_page()
  tab.press("o")
  redraw(tab)
  expect is_blue(outermost(tab))
  tap(tab, 0, 0)
  wait(300ms)
  expect counts(tab) == ["Dabs: 1"] and gauge(tab)[0] > 80
}

test "Dot it stops the show, and makes the show's dish a person's own" {
  set_time_limit(16m)
  tab = open_page()
  expect becomes_true(2s, () => counts(tab) == ["Dabs: 1"])
  tab.click("Dot it")
  expect tab.is_visible("Show me")
  wait(4s)
  expect counts(tab) == ["Dabs: 1"] and tab.is_disabled("Bring it back")

  tab.click("Skim milk")
  wait(950ms)
  redraw(tab)
  expect is_plain(tab) and tab.is_enabled("Bring it back")
}

test "no more drops fall once their dish is poured away, even if it's brought back" {
  set_time_limit(16m)
  tab = open_page()
  for key in ["c", "o"] { tab.press(key) }
  wait(400ms)
  tab.press("k")
  wait(950ms)
  redraw(tab)
  expect is_plain(tab)

  tab.press("z")
  wait(600ms)
  redraw(tab)
  expect marked_milk(tab) == ["Cream"] and drops_seen(tab) == 3
}

test "no drop falls into a dish that's brought back, and that dish can be dotted at once" {
  set_time_limit(16m)
  tab = open_page()
  for key in ["c", "t", "m", "k", "o"] { tab.press(key) }
  wait(100ms)
  tab.press("z")
  wait(500ms)
  redraw(tab)
  expect marked_milk(tab) == ["Cream"] and is_plain(tab)

  // All of these come before the next frame.
  for key in ["z", "o", "z", "o"] { tab.press(key) }
  wait(466ms)
  redraw(tab)
  expect marked_milk(tab) == ["Cream"] and is_red(innermost(tab))
}

test "the show gets none of the drops that were still to fall" {
  set_time_limit(8m)
  tab = open_page()
  for key in ["o", "d"] { tab.press(key) }
  wait(950ms)
  redraw(tab)
  expect marked_milk(tab) == ["Skim milk"] and is_plain(tab) and tab.is_enabled("Bring it back")
}

test "the help suggests Dot it, and lists its key" {
  tab = open_tab("/")
  tab.press("?")
  expect tab.has_text(css(".help ul"), "Press \"Dot it\"")
  tab.click("Keys")
  labels = tab.texts(css(".help dt"))
  expect labels.find("Dot it") is some(row) and tab.texts(css(".help dd"))[row] == "O"
}
