// How the cards fit on a touch screen.
import test_tabs { BoundingBox, BrowserTab, css, wait }
import ./test_helpers/pages { holds, needs_no_scrolling, open_page }

with test_tabs

fn narrowest_dish(tab: BrowserTab) -> F64 {
  tab.bounding_boxes(css(".dish")).map(dish => dish.width).min() else panic("there's no dish")
}

// After each one's size come the least widths of a lone dish and of a pair's.
const phones: List<(Int, Int, F64, F64)> = [
  (568, 320, 203.2, 103.2),
  (667, 375, 302.2, 177.1),
  (844, 390, 377.2, 235.6),
  (932, 430, 417.2, 279.6),
]

test "on a phone that's held sideways every button is whole, and no card scrolls" {
  set_time_limit(8m)
  tab = open_page(has_touch: true)
  for button in ["Both", "Cream", "Show me"] {
    tab.tap(button)
    wait(50ms)
    for (width, height, lone, paired) in phones {
      tab.resize(width, height)
      expect needs_no_scrolling(tab)
      expect narrowest_dish(tab) >= if button == "Both" { paired } else { lone }
    }
  }
}

test "upright, a small phone with a touch screen has room for a pair" {
  set_time_limit(8m)
  tab = open_page(width: 320, height: 568, has_touch: true)
  tab.tap("Both")
  wait(50ms)
  expect tab.count(css(".dish")) == 2 and narrowest_dish(tab) >= 130 and needs_no_scrolling(tab)
}

data Layout { window: (Int, Int), cut_off: List<Text>, buttons: List<BoundingBox> }

const cards: List<Text> = [".tool-card", ".milk-card", ".caption", ".help"]

fn fits(tab: BrowserTab, card: Str) -> Bool {
  if tab.count(css(card)) == 0 { return true }
  boxes = tab.bounding_boxes(css(card))
  tab.bounding_boxes(css("{card} > *")).all(part => boxes.any(box => holds(box, part)))
    and not tab.overflows_horizontally(css(card))
}

// Most of these are sizes at which the style sheet changes, where the cards are at their tightest.
const lengths = [320, 340, 390, 480, 481, 568, 700, 701, 760, 844, 1400]

fn layouts(tab: BrowserTab) -> List<Layout> {
  var all = List<Layout>()
  for width in lengths {
    for height in lengths {
      if max(width, height) < 568 { continue }
      tab.resize(width, height)
      all.push(Layout {
        window: (width, height),
        cut_off: cards.filter(card => not fits(tab, card)),
        buttons: tab.bounding_boxes(css("button")),
      })
    }
  }

  all
}

// A pair has the show stopped, and a lone dish has it running and the help open.
fn layouts_of(is_pair: Bool, has_touch: Bool) -> List<Layout> {
  tab = open_page(has_touch: has_touch)
  tab.press(if is_pair { "v" } else { "?" })
  wait(50ms)
  all = layouts(tab)
  tab.close()
  all
}

test "whatever fits with a mouse fits with a touch screen, and no button is smaller" {
  set_time_limit(16m)
  is_pair = each(true, false)
  with_mouse = layouts_of(is_pair, false)
  for k, touched in layouts_of(is_pair, true) {
    wanted = with_mouse[k]
    cut_off = touched.cut_off.filter(card => not wanted.cut_off.has(card))
    shrunk = List.filled_by(wanted.buttons.size, button => button).filter(button => {
      (least, box) = (wanted.buttons[button], touched.buttons[button])
      box.width < least.width - 0.1 or box.height < least.height - 0.1
    })

    expect (touched.window, cut_off, shrunk) == (wanted.window, [], [])
  }
}
