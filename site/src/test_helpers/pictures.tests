// Helpers for tests that look at what the page has drawn.
import test_tabs { BrowserTab, TestColor, css, wait }
import ../experiments { first_drops }
import ../tools { Coloring }
import ./pages { pixel_at }

pub fn redraw(tab: BrowserTab) {
  tab.set_gpu_drawing(true)
  wait(34ms)
  tab.set_gpu_drawing(false)
}

pub fn look(tab: BrowserTab, x: F64, y: F64, dish: Int = 0) -> TestColor {
  (across, down) = pixel_at(tab, x, y, dish: dish)
  tab.color_at(css("canvas"), across, down)
}

// How many of the places on a small grid around (x, y) pass a test.
pub fn count_near(tab: BrowserTab, x: F64, y: F64, test: fn(TestColor) -> Bool) -> Int {
  var count = 0
  for k in 0..144 {
    if test(look(tab, x + F64(k % 12 - 6) * 0.025, y + F64(k / 12 - 6) * 0.025)) { count += 1 }
  }

  count
}

pub fn across_the_dish(tab: BrowserTab) -> List<TestColor> {
  List.filled_by(41, k => look(tab, F64(k) * 0.04 - 0.8, 0))
}

pub fn is_milk(color: TestColor) -> Bool { min(color.r, min(color.g, color.b)) > 215 }

pub fn is_red(color: TestColor) -> Bool { color.r > 200 and color.g < 110 and color.b < 130 }

pub fn is_yellow(color: TestColor) -> Bool { color.r > 220 and color.g > 170 and color.b < 110 }

pub fn is_green(color: TestColor) -> Bool { color.g > color.r + 80 and color.g > color.b + 50 }

pub fn is_blue(color: TestColor) -> Bool { color.r < 100 and color.g < 180 and color.b > 190 }

pub fn is_purple(color: TestColor) -> Bool { color.b > color.r + 40 and color.r > color.g + 40 }

pub fn is_orange(color: TestColor) -> Bool { color.r > color.g + 50 and color.g > color.b + 25 }

fn looks_like(color: TestColor, coloring: Coloring) -> Bool {
  match coloring {
    :red => is_red(color)
    :yellow => is_yellow(color)
    :green => is_green(color)
    :blue => is_blue(color)
    :purple => is_purple(color)
  }
}

// How many of the opening's twenty places have their colors.
pub fn drops_seen(tab: BrowserTab, dish: Int = 0) -> Int {
  first_drops()
    .count(((coloring, at)) => looks_like(look(tab, F64(at.x), F64(at.y), dish: dish), coloring))
}
