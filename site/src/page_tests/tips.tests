// The buttons' tooltips.
import test_tabs { BoundingBox, BrowserTab, css, open_tab, role, wait }
import ../test_helpers/pages { marked_tool, open_page }
import ../test_helpers/pictures { drops_seen, redraw }
import ../tools { Coloring }

with test_tabs

const with_tips: List<Text> = [
  "Red", "Yellow", "Green", "Blue", "Purple", "Dot it", "How it works", "Top", "Under", "Soap",
]

fn show_tip(tab: BrowserTab, button: Str, by_key: Bool) -> BoundingBox {
  tab.hover(css("h1"))
  if by_key {
    tab.press_in(role(:button, button), "tab")
    tab.press("shift+tab")
  } else {
    tab.hover(role(:button, button))
  }

  wait(400ms)
  tab.bounding_box(role(:tooltip))
}

fn has_tip_over(tab: BrowserTab, box: BoundingBox) -> Bool {
  tab.is_visible(role(:tooltip)) and tab.bounding_box(role(:tooltip)).overlaps(box)
}

test "no tooltip takes the mouse from a button, or stays over the one that it's on" {
  set_time_limit(8m)
  (width, height) = each((1280, 720), (600, 400), (320, 568))
  by_key = each(false, true)
  tab = open_tab("/")
  tab.resize(width, height)
  expect tab.count(css("[data-tip]")) == with_tips.size
  var covered = 0
  for owner in with_tips {
    tip = show_tip(tab, owner, by_key)
    for box in tab.bounding_boxes(css("button")).filter(box => box.overlaps(tip)) {
      _ = show_tip(tab, owner, by_key)
      x = (max(box.x, tip.x) + min(box.x + box.width, tip.x + tip.width)) / 2
      y = (max(box.y, tip.y) + min(box.y + box.height, tip.y + tip.height)) / 2
      tab.point_at(css("main"), x, y)
      expect tab.count(css("button:hover")) == 1
      wait(50ms)
      expect not has_tip_over(tab, box)
      covered += 1
    }
  }

  expect covered > 0
}

test "a key shows a tooltip wherever the mouse is resting, unless that would cover its button" {
  set_time_limit(2m)
  tab = open_tab("/")
  for (under_mouse, is_shown) in [("Cream", true), ("Dot it", false), ("Green", true)] {
    tab.hover(under_mouse)
    wait(400ms)
    tab.press_in("Yellow", "tab")
    wait(400ms)
    expect (under_mouse, tab.is_visible("Green coloring")) == (under_mouse, is_shown)
  }
}

// The mouse goes there in one step, and clicks whatever it finds.
fn click_dot_it_after_resting_on(tab: BrowserTab, coloring: Coloring) {
  tab.hover(coloring.label)
  wait(1s)
  expect tab.is_visible("{coloring.label} coloring")
  box = tab.bounding_box("Dot it")
  tab.point_at(css("main"), box.x + box.width / 2, box.y + box.height / 2)
  tab.pointer_down()
  tab.pointer_up()
}

test "Dot it takes the first click, while Green's tooltip is over it" {
  set_time_limit(32m)
  tab = open_page(width: 1280, height: 720)
  tab.click("Cream")
  click_dot_it_after_resting_on(tab, :green)
  expect marked_tool(tab) == ["Swab"]
  wait(3966ms)
  redraw(tab)
  expect drops_seen(tab) == 20
}

test "Dot it takes the first click after any color's tooltip" {
  set_time_limit(2m)
  (width, height) = each((1280, 720), (600, 400))
  tab = open_tab("/")
  tab.resize(width, height)
  for coloring in Coloring.all {
    tab.click("Cream")
    expect marked_tool(tab).is_empty()
    click_dot_it_after_resting_on(tab, coloring)
    expect marked_tool(tab) == ["Swab"]
  }
}
