import test_tabs { BrowserTab, TestColor, css, open_blank_tab, open_tab, wait }

with test_tabs

// Drawing is slow in a test, so it's left off until there's something to look at.
fn open_page() -> BrowserTab {
  tab = open_blank_tab()
  tab.add_gpu()
  tab.resize(720, 420)
  tab.visit("/")
  wait(50ms)
  tab.set_gpu_drawing(false)
  tab
}

fn open_dish() -> BrowserTab {
  tab = open_page()
  tab.click("Cream")
  wait(950ms)
  tab
}

fn redraw(tab: BrowserTab) {
  tab.set_gpu_drawing(true)
  wait(34ms)
  tab.set_gpu_drawing(false)
}

// x and y are measured from the middle of the dish, whose rim is 1.1 away.
fn pixel_at(tab: BrowserTab, x: F64, y: F64) -> (F64, F64) {
  room = tab.bounding_box(css("#stage"))
  scale = min(room.width, room.height) / 2.2
  (room.x + room.width / 2 + x * scale, room.y + room.height / 2 + y * scale)
}

fn look(tab: BrowserTab, x: F64, y: F64) -> TestColor {
  (across, down) = pixel_at(tab, x, y)
  tab.color_at(css("canvas"), across, down)
}

fn is_milk(color: TestColor) -> Bool { min(color.r, min(color.g, color.b)) > 215 }
fn is_red(color: TestColor) -> Bool { color.r > 200 and color.g < 110 and color.b < 130 }
fn is_yellow(color: TestColor) -> Bool { color.r > 220 and color.g > 170 and color.b < 110 }
fn is_blue(color: TestColor) -> Bool { color.r < 100 and color.g < 180 and color.b > 190 }

fn point(tab: BrowserTab, x: F64, y: F64) {
  (across, down) = pixel_at(tab, x, y)
  tab.point_at(css("canvas"), across, down)
}

fn tap(tab: BrowserTab, x: F64, y: F64) {
  point(tab, x, y)
  tab.pointer_down()
  tab.pointer_up()
}

fn use(tab: BrowserTab, tool: Str, x: F64, y: F64) {
  tab.click(tool)
  tap(tab, x, y)
}

test "each coloring lands where it's dropped, and a fresh dish is clean" {
  set_time_limit(8m)
  tab = open_dish()
  use(tab, "Red", 0.5, 0)
  use(tab, "Yellow", 0, 0.5)
  use(tab, "Blue", -0.5, 0)
  wait(900ms)
  redraw(tab)
  (cloth, rim) = (look(tab, -1.0, -1.0), look(tab, 0, 1.08))
  expect cloth.r < 70 and cloth.g > cloth.r + 25 and cloth.b > cloth.r + 25
  expect rim.b > rim.g + 40 and rim.r < 90
  expect is_red(look(tab, 0.5, 0)) and is_yellow(look(tab, 0, 0.5)) and is_blue(look(tab, -0.5, 0))
  expect is_milk(look(tab, 0, -0.5))

  // Cream is yellowish, and skim milk is bluish.
  expect look(tab, 0, 0).r > look(tab, 0, 0).b
  tab.click("Skim milk")
  wait(150ms)
  redraw(tab)

  // The fresh milk pushes the old picture ahead of it.
  expect is_milk(look(tab, 0.5, 0)) and count_near(tab, 0.68, 0, is_red) > 3
  wait(800ms)
  redraw(tab)
  expect count_near(tab, 0.68, 0, is_milk) == 144
  expect is_milk(look(tab, 0.5, 0)) and look(tab, 0, 0).r < look(tab, 0, 0).b
}

test "soap drives color away from the swab" {
  set_time_limit(8m)
  tab = open_dish()
  use(tab, "Red", 0.2, 0)
  wait(900ms)
  redraw(tab)
  expect is_milk(look(tab, 0.42, 0))

  use(tab, "Swab", 0, 0)
  wait(1600ms)
  redraw(tab)
  expect look(tab, 0.42, 0).g < 150 and is_milk(look(tab, -0.42, 0))
}

test "a tool is seen while it's held, and not once it has been lifted" {
  set_time_limit(8m)
  tab = open_dish()
  tab.click("Blue")
  point(tab, -0.3, 0.2)
  tab.pointer_down()
  wait(100ms)
  redraw(tab)

  // The dropper's bulb is up and to the right of its tip, and its shadow falls below that.
  expect is_blue(look(tab, 0.1, -0.1))
  expect 150 < look(tab, 0.19, 0.02).r < look(tab, 0.5, 0.3).r - 15
  tab.pointer_up()
  wait(800ms)
  redraw(tab)
  expect is_milk(look(tab, 0.1, -0.1))
}

// How many of the places on a small grid around (x, y) pass a test.
fn count_near(tab: BrowserTab, x: F64, y: F64, test: fn(TestColor) -> Bool) -> Int {
  var count = 0
  for k in 0..144 {
    if test(look(tab, x + F64(k % 12 - 6) * 0.025, y + F64(k / 12 - 6) * 0.025)) { count += 1 }
  }

  count
}

test "pepper is seen where it's shaken" {
  set_time_limit(8m)
  tab = open_dish()
  use(tab, "Pepper", 0.4, -0.2)
  wait(1200ms)
  redraw(tab)
  expect count_near(tab, 0.4, -0.2, color => color.g < 150) >= 3
  expect count_near(tab, -0.2, 0.4, color => color.g < 150) == 0
}

fn is_orange(color: TestColor) -> Bool { color.r > color.g + 50 and color.g > color.b + 25 }

test "a boat is seen where it's launched, and then sails away" {
  set_time_limit(8m)
  tab = open_dish()
  use(tab, "Boat", -0.6, 0)
  wait(200ms)
  redraw(tab)
  expect is_orange(look(tab, -0.6, 0))
  wait(1300ms)
  redraw(tab)
  expect is_milk(look(tab, -0.6, 0))
  expect count_near(tab, -0.35, -0.25, is_orange) >= 4
}

fn gauge(tab: BrowserTab) -> List<Int> {
  tab.texts(css(".gauge dd, .gauge .number")).filter_map(text => text.strip_suffix("%")?.to_int())
}

test "the gauge follows the soap from the surface to the fat" {
  set_time_limit(8m)
  tab = open_dish()
  expect gauge(tab) == [0, 0, 0, 100]
  expect tab.is_visible("There's no soap yet, so the surface pulls evenly.")

  use(tab, "Swab", 0, 0)
  wait(400ms)
  [surface, below, bound, _] = gauge(tab) else panic("the gauge has four figures")
  expect surface > 85 and below > bound and surface + below + bound == 100
  expect tab.is_visible("Clean milk pulls harder than soapy milk, so off it goes!")

  wait(2500ms)
  [later_surface, later_below, later_bound, fat_left] =
    gauge(tab) else panic("the gauge has four figures")
  expect later_surface < 50 and later_bound > later_below and 95 <= fat_left < 100
}

test "the other views show the dye that's underneath, and the soap" {
  set_time_limit(8m)
  tab = open_dish()
  tab.click("Blue")
  point(tab, -0.5, 0.3)
  tab.pointer_down()
  wait(300ms)
  tab.pointer_up()
  use(tab, "Swab", 0.4, -0.4)
  wait(500ms)

  // A drop spreads wider below than on top.
  redraw(tab)
  on_top = count_near(tab, -0.55, 0.35, color => color.r < 150)
  expect is_milk(look(tab, 0.3, -0.35))
  tab.click("Under")
  redraw(tab)
  expect count_near(tab, -0.55, 0.35, color => color.r < 150) > on_top + 5

  tab.click("Soap")
  redraw(tab)
  soapy = look(tab, 0.3, -0.35)
  expect soapy.g > soapy.r + 60 and soapy.g > soapy.b and is_milk(look(tab, -0.53, 0.33))
}

test "the page opens on a dotted dish, and dabs it by itself" {
  set_time_limit(8m)
  tab = open_page()
  redraw(tab)
  expect is_red(look(tab, 0.165, 0)) and is_yellow(look(tab, 0.174, 0.227))
  expect is_milk(look(tab, 0, 0)) and gauge(tab) == [0, 0, 0, 100]

  wait(1100ms)
  redraw(tab)
  swab_tip = look(tab, 0.01, 0)
  expect swab_tip.g > swab_tip.r + 60 and gauge(tab)[0] > 80
}

test "a touch stops the demo, and a button starts it again" {
  set_time_limit(8m)
  tab = open_page()
  expect tab.is_visible("My turn")
  use(tab, "Red", 0.8, 0)
  wait(1200ms)
  expect gauge(tab) == [0, 0, 0, 100] and tab.attribute("Cream", "aria-pressed") == "true"

  tab.click("Show me")
  wait(100ms)
  expect tab.attribute("Skim milk", "aria-pressed") == "true"
  tap(tab, 0, 0)
  expect tab.is_visible("Show me")
}

test "keys choose tools and views, and open the explanation" {
  tab = open_tab("/")
  for (key, label) in [("b", "Boat"), ("4", "Blue"), ("k", "Skim milk"), ("l", "Under")] {
    expect tab.attribute(label, "aria-pressed") == "false"
    tab.press(key)
    expect tab.attribute(label, "aria-pressed") == "true"
  }

  expect tab.is_visible("Tap for a drop, or drag to draw a line.")
  tab.press("?")
  expect tab.is_visible("Why do the colors move?")
  tab.click("Close")
  expect not tab.is_visible("Why do the colors move?")
}

test "a fresh dish puts a dropper in your hand" {
  tab = open_tab("/")
  expect tab.attribute("Swab", "aria-pressed") == "true"
  tab.click("Skim milk")
  expect tab.attribute("Red", "aria-pressed") == "true"
}

test "the cards leave the dish most of a phone's screen, either way up" {
  (width, height) = each((390, 760), (780, 360))
  tab = open_tab("/")
  tab.resize(width, height)
  room = tab.bounding_box(css("#stage"))
  expect min(room.width, room.height) > 330
  for card in [".kit", ".notes"] {
    box = tab.bounding_box(css(card))
    expect box.x >= 0
      and box.x + box.width <= F64(width)
      and not tab.overflows_horizontally(css(card))
    expect box.y >= 0 and box.y + box.height <= F64(height)
  }
}

test "the dish comes back after the GPU has been taken away" {
  set_time_limit(8m)
  tab = open_page()
  tab.lose_gpu(missing_for: 1s)
  wait(2200ms)
  redraw(tab)
  expect is_red(look(tab, 0.165, 0)) and tab.count(css("[role=alert]")) == 0
}

test "a browser with no GPU is told what's missing" {
  tab = open_tab("/")
  expect tab.is_visible("This page needs a browser that has WebGPU.")
}
