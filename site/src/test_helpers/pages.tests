// Helpers for tests that open the page, handle it and read its words.
import test_tabs { BoundingBox, BrowserTab, css, open_blank_tab, wait }

// Drawing is slow in a test, so it's left off until there's something to look at.
pub fn open_page(width: Int = 720, height: Int = 420, has_touch: Bool = false) -> BrowserTab {
  tab = open_blank_tab()
  tab.add_gpu()
  if has_touch { tab.add_touch_screen() }
  tab.resize(width, height)
  tab.visit("/")
  wait(50ms)
  tab.set_gpu_drawing(false)
  tab
}

pub fn open_dish() -> BrowserTab {
  tab = open_page()
  tab.click("Cream")
  wait(950ms)
  tab
}

pub fn open_pair(width: Int = 844, height: Int = 390) -> BrowserTab {
  tab = open_page(width: width, height: height)
  tab.click("Both")
  wait(50ms)
  tab
}

// x and y are measured from the middle of the dish, whose rim is 1.1 away. A pair's cream is
// dish 1.
pub fn pixel_at(tab: BrowserTab, x: F64, y: F64, dish: Int = 0) -> (F64, F64) {
  room = tab.bounding_box(css("#dish-{dish}"))
  scale = min(room.width, room.height) / 2.2
  (room.x + room.width / 2 + x * scale, room.y + room.height / 2 + y * scale)
}

pub fn point(tab: BrowserTab, x: F64, y: F64, dish: Int = 0) {
  (across, down) = pixel_at(tab, x, y, dish: dish)
  tab.point_at(css("canvas"), across, down)
}

pub fn tap(tab: BrowserTab, x: F64, y: F64, dish: Int = 0) {
  point(tab, x, y, dish: dish)
  tab.pointer_down()
  tab.pointer_up()
}

pub fn use(tab: BrowserTab, tool: Str, x: F64, y: F64) {
  tab.click(tool)
  tap(tab, x, y)
}

pub fn hold_in_milk(tab: BrowserTab, x: F64, y: F64, finger: Int = 1, dish: Int = 0) {
  (across, down) = pixel_at(tab, x, y, dish: dish)
  tab.finger_down(css("canvas"), across, down, finger: finger)
}

pub fn slide_in_milk(tab: BrowserTab, x: F64, y: F64, finger: Int = 1, dish: Int = 0) {
  (across, down) = pixel_at(tab, x, y, dish: dish)
  tab.finger_move(css("canvas"), across, down, finger: finger)
}

pub fn press_times(tab: BrowserTab, key: Str, times: Int) {
  for _ in 0..times { tab.press(key) }
}

// The percentages on each gauge in turn: on top, underneath, caught by fat and fat left.
pub fn gauge(tab: BrowserTab) -> List<Int> {
  tab.texts(css(".gauge dd, .gauge .number")).filter_map(text => text.strip_suffix("%")?.to_int())
}

// What each dish says of its dabs.
pub fn counts(tab: BrowserTab) -> List<Text> { tab.texts(css(".count > *")) }

pub fn caption_names(tab: BrowserTab) -> List<Text> { tab.texts(css(".caption header h2")) }

pub fn is_marked(tab: BrowserTab, button: Str) -> Bool {
  tab.attribute(button, "aria-pressed") == "true"
}

pub fn marked_tool(tab: BrowserTab) -> List<Text> { tab.texts(css(".tools [aria-pressed=true]")) }

pub fn marked_milk(tab: BrowserTab) -> List<Text> { tab.texts(css(".milks [aria-pressed=true]")) }

pub fn is_centered_on(box: BoundingBox, pixel: (F64, F64)) -> Bool {
  (box.x + box.width / 2 - pixel.0).abs() < 1 and (box.y + box.height / 2 - pixel.1).abs() < 1
}

pub fn holds(box: BoundingBox, part: BoundingBox) -> Bool {
  box.x <= part.x
    and part.x + part.width <= box.x + box.width
    and box.y <= part.y
    and part.y + part.height <= box.y + box.height
}
