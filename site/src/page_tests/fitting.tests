// How the dishes and the cards fit in each window, with a mouse and with a touch screen.
import test_tabs { BoundingBox, BrowserTab, becomes_true, css, open_tab, wait }
import ../test_helpers/pages { caption_names, counts, gauge, holds, open_page, open_pair }
import ../test_helpers/remarks { fat_is_full, off_it_goes }

with test_tabs

const cards: List<Text> = [".tool-card", ".milk-card", ".caption", ".help"]

// Whether all that's on a card can be seen without scrolling it.
fn fits(tab: BrowserTab, card: Str) -> Bool {
  if tab.count(css(card)) == 0 { return true }
  boxes = tab.bounding_boxes(css(card))
  parts = tab.bounding_boxes(css("{card} > *, {card} :is(button, .hint, .count > *)"))
  parts.all(part => boxes.any(box => holds(box, part)))
    and not tab.overflows_horizontally(css(card))
}

fn cut_off(tab: BrowserTab) -> List<Text> { cards.filter(card => not fits(tab, card)) }

// A button or a hint that was on none of the cards wouldn't have been looked at.
fn needs_no_scrolling(tab: BrowserTab) -> Bool {
  on_a_card = ":is({cards.join(", ")}) *"
  cut_off(tab).is_empty() and tab.count(css(":is(button, .hint):not({on_a_card})")) == 0
}

fn is_on_screen(box: BoundingBox, width: Int, height: Int) -> Bool {
  holds(BoundingBox { x: 0, y: 0, width: F64(width), height: F64(height) }, box)
}

fn narrowest_dish(tab: BrowserTab) -> F64 {
  tab.bounding_boxes(css(".dish")).map(dish => dish.width).min() else panic("there's no dish")
}

// ## A lone dish

test "the cards leave the dish most of a phone's screen, either way up" {
  (width, height) = each((390, 760), (780, 360))
  tab = open_tab("/")
  tab.resize(width, height)
  room = tab.bounding_box(css("#stage"))
  expect min(room.width, room.height) > 330
  expect needs_no_scrolling(tab)
  for card in tab.bounding_boxes(css(".tool-card, .milk-card")) {
    expect is_on_screen(card, width, height)
  }
}

test "the dish is big enough to play in, between the browser's bars on a small phone" {
  tab = open_tab("/")
  tab.resize(375, 553)
  room = tab.bounding_box(css("#stage"))
  expect min(room.width, room.height) > 220
}

test "a small phone shows the button that brings a dish back, and all the rest, with no scrolling" {
  (width, height) = each((320, 568), (568, 320))
  tab = open_tab("/")
  tab.resize(width, height)
  expect tab.is_visible("Bring it back") and needs_no_scrolling(tab)
  expect is_on_screen(tab.bounding_box(css(".milk-card")), width, height)
}

test "in a window of any shape the dish has room, and the cards are on screen and clear of it" {
  set_time_limit(3m)
  tab = open_tab("/")
  lengths = [256, 320, 400, 480, 490, 580, 701, 900, 1400]
  for width in lengths {
    for height in lengths {
      tab.resize(width, height)
      room = tab.bounding_box(css("#stage"))
      expect min(room.width, room.height) > F64(min(width, height)) * 0.39
      expect tab.bounding_box(css("h2", text: "Pour a fresh dish")).height > 10
      for card in tab.bounding_boxes(css(".tool-card, .milk-card")) {
        expect is_on_screen(card, width, height) and not card.overlaps(room)
      }
    }
  }
}

test "in a narrow window each hint and remark is whole, and the dish stays where it is" {
  set_time_limit(8m)
  tab = open_page(width: each(256, 320), height: 568)
  room = tab.bounding_box(css("#stage"))
  for key in ["d", "1", "p", "b", "t", "s", "m"] {
    tab.press(key)
    if key == "m" {
      wait(300ms)
      expect tab.is_visible(off_it_goes)
    }

    expect not tab.overflows_horizontally(css(".hint, .hint p, .tool-card, .milk-card"))
    expect tab.count(css(".hint p")) == 2 and tab.bounding_box(css("#stage")) == room
  }
}

test "a lone dish says when it was full, which moves nothing on a small phone" {
  set_time_limit(16m)
  tab = open_page(width: 320, height: 568)
  room = tab.bounding_box(css("#stage"))
  for key in ["k", "s"] { tab.press(key) }
  for _ in 0..16 { tab.press("a") }
  expect becomes_true(10s, () => { tab.is_visible(fat_is_full) })

  expect counts(tab) == ["Dabs: 16", "Full after 16 dabs"]
  expect tab.bounding_box(css("#stage")) == room and needs_no_scrolling(tab)
  tab.resize(568, 320)
  expect needs_no_scrolling(tab)
}

// ## A pair

test "a small phone has room for a pair and its gauges, and shows Dot it beside the colors" {
  set_time_limit(8m)
  tab = open_pair(width: 320, height: 568)
  expect tab.bounding_boxes(css(".dish")).map(dish => dish.width >= 130) == [true, true]
  expect caption_names(tab) == ["Skim milk", "Cream"] and counts(tab) == ["Dabs: 0", "Dabs: 0"]
  expect tab.texts(css(".fat .number")) == ["100%", "100%"]
  for (width, height) in [(320, 568), (568, 320)] {
    tab.resize(width, height)
    expect tab.is_visible("Dot it") and needs_no_scrolling(tab)
    (button, colors) = (tab.bounding_box("Dot it"), tab.bounding_box(css(".colorings")))
    expect not button.overlaps(colors)
    expect button.x < colors.x + colors.width + 8 and button.y < colors.y + colors.height + 8
  }
}

// The gauges are at their tallest here, since the skim milk's says "Full after".
test "each dish has its own gauge, and in any window they're whole and clear of the cards" {
  set_time_limit(32m)
  tab = open_pair()
  before = tab.bounding_boxes(css(".dish"))
  tab.press("s")
  for _ in 0..16 { tab.press("a") }
  expect becomes_true(10s, () => tab.is_visible(fat_is_full))
  expect counts(tab) == ["Dabs: 16", "Full after 16 dabs", "Dabs: 16"]
  tab.press("m")
  wait(300ms)
  expect counts(tab) == ["Dabs: 17", "Full after 16 dabs", "Dabs: 17"]
  expect tab.texts(css(".caption [role=status]")) == [fat_is_full, off_it_goes]
  expect gauge(tab)[3] <= 3 and gauge(tab)[7] > 40 and tab.bounding_boxes(css(".dish")) == before

  lengths = [256, 320, 390, 480, 568, 667, 720, 844, 1280, 1920]
  for width in lengths {
    for height in lengths {
      tab.resize(width, height)
      things = tab.bounding_boxes(css(".dish, .caption, .tool-card, .milk-card"))
      for k, thing in things {
        expect is_on_screen(thing, width, height)
          and not things[..k].any(other => other.overlaps(thing))
      }

      [skim, cream] = tab.bounding_boxes(css(".dish")) else panic("a pair has two dishes")
      expect (skim.width - cream.width).abs() < 0.1 and skim.x <= cream.x and skim.y <= cream.y

      // They're no smaller than they would be the other way round, even with no gauges.
      room = tab.bounding_box(css("#stage"))
      expect skim.width > min(room.width, room.height) / 2 - 4.1
      expect counts(tab).size == 3 and caption_names(tab).size == 2
      expect tab.texts(css(".fat .number")).size == 2
      expect not tab.overflows_horizontally(css(".caption"))
      if min(width, height) >= 320 and max(width, height) >= 568 { expect needs_no_scrolling(tab) }
    }
  }

  // What it's full after goes and returns with it.
  for key in ["k", "z"] {
    tab.press(key)
    wait(50ms)
  }

  expect counts(tab) == ["Dabs: 17", "Full after 16 dabs", "Dabs: 17"]
}

// ## A touch screen

// After each one's size come the least widths of a lone dish and of a pair's.
const phones: List<(Int, Int, F64, F64)> = [
  (568, 320, 203.2, 103.2),
  (667, 375, 302.2, 177.1),
  (844, 390, 377.2, 235.6),
  (932, 430, 417.2, 279.6),
]

test "on a phone that's held sideways every button is whole, and no card scrolls" {
  set_time_limit(8m)
  tab = open_page(has_touch: true)
  for button in ["Both", "Cream", "Show me"] {
    tab.tap(button)
    wait(50ms)
    for (width, height, lone, paired) in phones {
      tab.resize(width, height)
      expect needs_no_scrolling(tab)
      expect narrowest_dish(tab) >= if button == "Both" { paired } else { lone }
    }
  }
}

test "upright, a small phone with a touch screen has room for a pair" {
  set_time_limit(8m)
  tab = open_page(width: 320, height: 568, has_touch: true)
  tab.tap("Both")
  wait(50ms)
  expect tab.count(css(".dish")) == 2 and narrowest_dish(tab) >= 130 and needs_no_scrolling(tab)
}

data Layout { window: (Int, Int), cut_off: List<Text>, buttons: List<BoundingBox> }

// Most of these are sizes at which the style sheet changes, where the cards are at their tightest.
const tightest = [320, 340, 390, 480, 481, 568, 700, 701, 760, 844, 1400]

fn layouts(tab: BrowserTab) -> List<Layout> {
  var all = List<Layout>()
  for width in tightest {
    for height in tightest {
      if max(width, height) < 568 { continue }
      tab.resize(width, height)
      all.push(Layout {
        window: (width, height),
        cut_off: cut_off(tab),
        buttons: tab.bounding_boxes(css("button")),
      })
    }
  }

  all
}

// A pair has the show stopped, and a lone dish has it running and the help open.
fn layouts_of(is_pair: Bool, has_touch: Bool) -> List<Layout> {
  tab = open_page(has_touch: has_touch)
  tab.press(if is_pair { "v" } else { "?" })
  wait(50ms)
  all = layouts(tab)
  tab.close()
  all
}

test "whatever fits with a mouse fits with a touch screen, and no button is smaller" {
  set_time_limit(16m)
  is_pair = each(true, false)
  with_mouse = layouts_of(is_pair, false)
  for k, touched in layouts_of(is_pair, true) {
    wanted = with_mouse[k]
    newly_cut_off = touched.cut_off.filter(card => not wanted.cut_off.has(card))
    shrunk = List.filled_by(wanted.buttons.size, button => button).filter(button => {
      (least, box) = (wanted.buttons[button], touched.buttons[button])
      box.width < least.width - 0.1 or box.height < least.height - 0.1
    })

    expect (touched.window, newly_cut_off, shrunk) == (wanted.window, [], [])
  }
}
