// How the page's tests handle the dish and look at it.
import test_tabs { BoundingBox, BrowserTab, TestColor, css, open_blank_tab, wait }

// Drawing is slow in a test, so it's left off until there's something to look at.
pub fn open_page(width: Int = 720, height: Int = 420, has_touch: Bool = false) -> BrowserTab {
  tab = open_blank_tab()
  tab.add_gpu()
  if has_touch { tab.add_touch_screen() }
  tab.resize(width, height)
  tab.visit("/")
  wait(50ms)
  tab.set_gpu_drawing(false)
  tab
}

pub fn open_dish() -> BrowserTab {
  tab = open_page()
  tab.click("Cream")
  wait(950ms)
  tab
}

pub fn redraw(tab: BrowserTab) {
  tab.set_gpu_drawing(true)
  wait(34ms)
  tab.set_gpu_drawing(false)
}

// x and y are measured from the middle of the dish, whose rim is 1.1 away. A pair's cream is
// dish 1.
pub fn pixel_at(tab: BrowserTab, x: F64, y: F64, dish: Int = 0) -> (F64, F64) {
  room = tab.bounding_box(css("#dish-{dish}"))
  scale = min(room.width, room.height) / 2.2
  (room.x + room.width / 2 + x * scale, room.y + room.height / 2 + y * scale)
}

pub fn look(tab: BrowserTab, x: F64, y: F64, dish: Int = 0) -> TestColor {
  (across, down) = pixel_at(tab, x, y, dish: dish)
  tab.color_at(css("canvas"), across, down)
}

pub fn is_milk(color: TestColor) -> Bool { min(color.r, min(color.g, color.b)) > 215 }

pub fn is_red(color: TestColor) -> Bool { color.r > 200 and color.g < 110 and color.b < 130 }

pub fn is_yellow(color: TestColor) -> Bool { color.r > 220 and color.g > 170 and color.b < 110 }

pub fn is_blue(color: TestColor) -> Bool { color.r < 100 and color.g < 180 and color.b > 190 }

pub fn point(tab: BrowserTab, x: F64, y: F64, dish: Int = 0) {
  (across, down) = pixel_at(tab, x, y, dish: dish)
  tab.point_at(css("canvas"), across, down)
}

pub fn tap(tab: BrowserTab, x: F64, y: F64, dish: Int = 0) {
  point(tab, x, y, dish: dish)
  tab.pointer_down()
  tab.pointer_up()
}

pub fn use(tab: BrowserTab, tool: Str, x: F64, y: F64) {
  tab.click(tool)
  tap(tab, x, y)
}

// How many of the places on a small grid around (x, y) pass a test.
pub fn count_near(tab: BrowserTab, x: F64, y: F64, test: fn(TestColor) -> Bool) -> Int {
  var count = 0
  for k in 0..144 {
    if test(look(tab, x + F64(k % 12 - 6) * 0.025, y + F64(k / 12 - 6) * 0.025)) { count += 1 }
  }

  count
}

pub fn is_orange(color: TestColor) -> Bool { color.r > color.g + 50 and color.g > color.b + 25 }

pub fn gauge(tab: BrowserTab) -> List<Int> {
  tab.texts(css(".gauge dd, .gauge .number")).filter_map(text => text.strip_suffix("%")?.to_int())
}

// What each dish says of its dabs.
pub fn counts(tab: BrowserTab) -> List<Text> { tab.texts(css(".count > *")) }

pub fn marked_milk(tab: BrowserTab) -> List<Text> { tab.texts(css(".milks [aria-pressed=true]")) }

pub fn holds(box: BoundingBox, part: BoundingBox) -> Bool {
  box.x - 0.1 <= part.x
    and part.x + part.width <= box.x + box.width + 0.1
    and box.y - 0.1 <= part.y
    and part.y + part.height <= box.y + box.height + 0.1
}

// Whether all that's on each card can be seen without scrolling.
pub fn needs_no_scrolling(tab: BrowserTab) -> Bool {
  cards = tab.bounding_boxes(css(".tool-card, .milk-card, .caption"))
  parts = tab.bounding_boxes(css("button, .hint, .caption > *, .count > *"))
  parts.all(part => cards.any(card => holds(card, part)))
    and not tab.overflows_horizontally(css(".tool-card, .milk-card, .caption"))
}
