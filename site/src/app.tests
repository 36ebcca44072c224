import test_tabs { BrowserTab, TestColor, css, open_blank_tab, open_tab, wait }

with test_tabs

// Drawing is slow in a test, so it's left off until there's something to look at.
fn open_dish() -> BrowserTab {
  tab = open_blank_tab()
  tab.add_gpu()
  tab.resize(480, 300)
  tab.visit("/")
  wait(50ms)
  tab.set_gpu_drawing(false)
  tab
}

fn redraw(tab: BrowserTab) {
  tab.set_gpu_drawing(true)
  wait(34ms)
  tab.set_gpu_drawing(false)
}

// x and y are measured from the middle of the dish, whose rim is 1.1 away.
fn pixel_at(tab: BrowserTab, x: F64, y: F64) -> (F64, F64) {
  room = tab.bounding_box(css("#stage"))
  scale = min(room.width, room.height) / 2.2
  (room.x + room.width / 2 + x * scale, room.y + room.height / 2 + y * scale)
}

fn look(tab: BrowserTab, x: F64, y: F64) -> TestColor {
  (across, down) = pixel_at(tab, x, y)
  tab.color_at(css("canvas"), across, down)
}

fn is_milk(color: TestColor) -> Bool { min(color.r, min(color.g, color.b)) > 215 }
fn is_red(color: TestColor) -> Bool { color.r > 200 and color.g < 110 and color.b < 130 }
fn is_yellow(color: TestColor) -> Bool { color.r > 220 and color.g > 170 and color.b < 110 }
fn is_blue(color: TestColor) -> Bool { color.r < 100 and color.g < 180 and color.b > 190 }

test "the dish stands on its cloth, with drops of color in the milk" {
  set_time_limit(2m)
  tab = open_dish()
  redraw(tab)
  (cloth, rim) = (look(tab, -1.0, -1.0), look(tab, 0, 1.08))
  expect cloth.r < 70 and cloth.g > cloth.r + 25 and cloth.b > cloth.r + 25
  expect rim.b > rim.g + 40 and rim.r < 90
  expect is_milk(look(tab, 0.8, 0))
  expect is_red(look(tab, 0.15, 0)) and is_yellow(look(tab, -0.16, 0.14))
  expect is_blue(look(tab, 0.02, -0.26))
}

test "a browser with no GPU is told what's missing" {
  tab = open_tab("/")
  expect tab.is_visible("This page needs a browser that has WebGPU.")
}
