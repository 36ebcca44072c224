// How the cards fit on a touch screen.
import test_tabs { BrowserTab, css, wait }
import ./viewer { needs_no_scrolling, open_page }

with test_tabs

fn narrowest_dish(tab: BrowserTab) -> F64 {
  tab.bounding_boxes(css(".dish")).map(dish => dish.width).min() else panic("there's no dish")
}

// After each one's size come the least widths of a lone dish and of a pair's.
const phones: List<(Int, Int, F64, F64)> = [
  (568, 320, 203.2, 103.2),
  (667, 375, 302.2, 177.1),
  (844, 390, 377.2, 235.6),
  (932, 430, 417.2, 279.6),
]

test "on a phone that's held sideways every button is whole, and no card scrolls" {
  set_time_limit(8m)
  tab = open_page(has_touch: true)
  for button in ["Both", "Cream", "Show me"] {
    tab.tap(button)
    wait(50ms)
    for (width, height, lone, paired) in phones {
      tab.resize(width, height)
      expect needs_no_scrolling(tab)
      expect narrowest_dish(tab) >= if button == "Both" { paired } else { lone }
    }
  }
}

test "upright, a small phone with a touch screen has room for a pair" {
  set_time_limit(8m)
  tab = open_page(width: 320, height: 568, has_touch: true)
  tab.tap("Both")
  wait(50ms)
  expect tab.count(css(".dish")) == 2 and narrowest_dish(tab) >= 130 and needs_no_scrolling(tab)
}
