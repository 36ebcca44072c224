// The "Dot it" button and its key, on the page.
import test_tabs { BrowserTab, TestColor, becomes_true, css, open_tab, wait }
import ./experiments { first_drops }
import ./test_helpers/pages { counts, gauge, is_marked, marked_milk, open_page, tap }
import ./test_helpers/pictures { is_blue, is_green, is_milk, is_purple, is_red, is_yellow, look, redraw }
import ./test_helpers/remarks { no_soap_yet }
import ./tools { Coloring }

with test_tabs

fn looks_like(color: TestColor, coloring: Coloring) -> Bool {
  match coloring {
    :red => is_red(color)
    :yellow => is_yellow(color)
    :green => is_green(color)
    :blue => is_blue(color)
    :purple => is_purple(color)
  }
}

// How many of the twenty places have their colors.
fn drops_seen(tab: BrowserTab, dish: Int = 0) -> Int {
  first_drops()
    .count(((coloring, at)) => looks_like(look(tab, F64(at.x), F64(at.y), dish: dish), coloring))
}

fn is_plain(tab: BrowserTab) -> Bool {
  first_drops().all(((_, at)) => is_milk(look(tab, F64(at.x), F64(at.y))))
}

fn innermost(tab: BrowserTab) -> TestColor { look(tab, 0.165, 0) }

fn outermost(tab: BrowserTab) -> TestColor { look(tab, -0.028, 0.611) }

fn marked_tool(tab: BrowserTab) -> List<Text> { tab.texts(css(".tools [aria-pressed=true]")) }

test "Dot it picks up the swab, and its drops fall from the middle outward" {
  set_time_limit(16m)
  tab = open_page()
  tab.click("Cream")
  tab.click("Dot it")
  expect marked_tool(tab) == ["Swab"]
  wait(466ms)
  redraw(tab)
  expect is_red(innermost(tab)) and is_milk(outermost(tab))

  wait(3466ms)
  redraw(tab)
  expect drops_seen(tab) == 20 and is_blue(outermost(tab))
  expect counts(tab) == ["Dabs: 0"] and gauge(tab) == [0, 0, 0, 100]
  expect tab.is_visible(no_soap_yet)
}

// The mouse goes there in one step, and clicks whatever it finds.
fn click_dot_it_after_resting_on(tab: BrowserTab, coloring: Coloring) {
  tab.hover(coloring.label)
  wait(1s)
  expect tab.is_visible("{coloring.label} coloring")
  box = tab.bounding_box("Dot it")
  tab.point_at(css("main"), box.x + box.width / 2, box.y + box.height / 2)
  tab.pointer_down()
  tab.pointer_up()
}

test "Dot it takes the first click, while Green's tooltip is over it" {
  set_time_limit(32m)
  tab = open_page(width: 1280, height: 720)
  tab.click("Cream")
  click_dot_it_after_resting_on(tab, :green)
  expect marked_tool(tab) == ["Swab"]
  wait(3966ms)
  redraw(tab)
  expect drops_seen(tab) == 20
}

test "Dot it takes the first click after any color's tooltip" {
  set_time_limit(2m)
  (width, height) = each((1280, 720), (600, 400))
  tab = open_tab("/")
  tab.resize(width, height)
  for coloring in Coloring.all {
    tab.click("Cream")
    expect marked_tool(tab).is_empty()
    click_dot_it_after_resting_on(tab, coloring)
    expect marked_tool(tab) == ["Swab"]
  }
}

test "O dots both dishes of a pair" {
  set_time_limit(16m)
  tab = open_page(width: 844, height: 560)
  for key in ["v", "o"] { tab.press(key) }
  wait(3966ms)
  redraw(tab)
  expect drops_seen(tab) == 20 and drops_seen(tab, dish: 1) == 20
  expect counts(tab) == ["Dabs: 0", "Dabs: 0"]
}

// A dropper that's still at work, or on its way out, changes some of these from frame to frame.
fn across_the_milk(tab: BrowserTab) -> List<TestColor> {
  List.filled_by(15 * 15, k => look(tab, F64(k % 15) * 0.1 - 0.7, F64(k / 15) * 0.1 - 0.7))
}

test "a second press does nothing while the drops are falling, and works once they've fallen" {
  set_time_limit(16m)
  tab = open_page()
  for key in ["c", "o"] { tab.press(key) }
  wait(2s)
  for key in ["t", "o"] { tab.press(key) }
  expect marked_tool(tab) == ["Toothpick"]
  wait(1966ms)
  redraw(tab)
  picture = across_the_milk(tab)
  wait(200ms)
  redraw(tab)
  expect drops_seen(tab) == 20 and across_the_milk(tab) == picture

  tab.press("o")
  wait(200ms)
  redraw(tab)
  expect marked_tool(tab) == ["Swab"] and across_the_milk(tab) != picture
}

test "tools, touches and views work as usual while the drops go on falling" {
  set_time_limit(16m)
  tab = open_page()
  for key in ["k", "o"] { tab.press(key) }
  wait(1s)
  tab.click("Yellow")
  tap(tab, -0.6, 0.55)
  for view_name in ["Under", "Top"] {
    tab.click(view_name)
    wait(100ms)
    expect is_marked(tab, view_name)
  }

  wait(2766ms)
  redraw(tab)
  expect drops_seen(tab) == 20 and is_yellow(look(tab, -0.6, 0.55))
  expect is_marked(tab, "Yellow") and marked_tool(tab).is_empty()
}

test "the drops join what's in the dish, and a dab needn't wait for them" {
  set_time_limit(8m)
  tab = open_page()
  tab.press("o")
  redraw(tab)
  expect is_blue(outermost(tab))
  tap(tab, 0, 0)
  wait(300ms)
  expect counts(tab) == ["Dabs: 1"] and gauge(tab)[0] > 80
}

test "Dot it stops the show, and makes the show's dish a person's own" {
  set_time_limit(16m)
  tab = open_page()
  expect becomes_true(2s, () => counts(tab) == ["Dabs: 1"])
  tab.click("Dot it")
  expect tab.is_visible("Show me")
  wait(4s)
  expect counts(tab) == ["Dabs: 1"] and tab.is_disabled("Bring it back")

  tab.click("Skim milk")
  wait(950ms)
  redraw(tab)
  expect is_plain(tab) and tab.is_enabled("Bring it back")
}

test "no more drops fall once their dish is poured away, even if it's brought back" {
  set_time_limit(16m)
  tab = open_page()
  for key in ["c", "o"] { tab.press(key) }
  wait(400ms)
  tab.press("k")
  wait(950ms)
  redraw(tab)
  expect is_plain(tab)

  tab.press("z")
  wait(600ms)
  redraw(tab)
  expect marked_milk(tab) == ["Cream"] and drops_seen(tab) == 3
}

test "no drop falls into a dish that's brought back, and that dish can be dotted at once" {
  set_time_limit(16m)
  tab = open_page()
  for key in ["c", "t", "m", "k", "o"] { tab.press(key) }
  wait(100ms)
  tab.press("z")
  wait(500ms)
  redraw(tab)
  expect marked_milk(tab) == ["Cream"] and is_plain(tab)

  // All of these come before the next frame.
  for key in ["z", "o", "z", "o"] { tab.press(key) }
  wait(466ms)
  redraw(tab)
  expect marked_milk(tab) == ["Cream"] and is_red(innermost(tab))
}

test "the show gets none of the drops that were still to fall" {
  set_time_limit(8m)
  tab = open_page()
  for key in ["o", "d"] { tab.press(key) }
  wait(950ms)
  redraw(tab)
  expect marked_milk(tab) == ["Skim milk"] and is_plain(tab) and tab.is_enabled("Bring it back")
}

test "drops are lost with the GPU, and none are kept for its return" {
  set_time_limit(8m)
  tab = open_page()
  tab.press("o")
  wait(50ms)
  tab.lose_gpu(missing_for: 1s)
  wait(100ms)
  if each(false, true) { tab.press("o") }
  wait(2400ms)

  // A drop would have made the opening dish a person's own.
  tab.press("k")
  expect tab.is_disabled("Bring it back")
  for key in ["o", "c"] { tab.press(key) }
  expect tab.is_enabled("Bring it back")
}

test "the help suggests Dot it, and lists its key" {
  tab = open_tab("/")
  tab.press("?")
  expect tab.has_text(css(".help ul"), "Press \"Dot it\"")
  tab.click("Keys")
  labels = tab.texts(css(".help dt"))
  expect labels.find("Dot it") is some(row) and tab.texts(css(".help dd"))[row] == "O"
}
