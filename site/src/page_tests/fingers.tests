// Fingers on the cards, while others are busy.
import test_tabs { BrowserTab, css, open_blank_tab, role, wait }
import ../test_helpers/pages {
  counts, hold_in_milk, holds, is_marked, marked_milk, open_page, slide_in_milk,
}
import ../test_helpers/pictures { count_near, is_blue, is_milk, is_red, look, redraw }

with test_tabs

fn hold(tab: BrowserTab, target: Str, finger: Int = 1) {
  box = tab.bounding_box(target)
  tab.finger_down(target, box.width / 2, box.height / 2, finger: finger)
}

// Slides a finger to this far from the middle of the target.
fn slide(tab: BrowserTab, target: Str, x: F64, y: F64, finger: Int = 1) {
  box = tab.bounding_box(target)
  tab.finger_move(target, box.width / 2 + x, box.height / 2 + y, finger: finger)
}

fn second_tap(tab: BrowserTab, button: Str) {
  hold(tab, button, finger: 2)
  tab.finger_up(finger: 2)
}

test "a second finger changes the view and the tool, and the first keeps its swab" {
  set_time_limit(16m)
  tab = open_page(has_touch: true)
  for button in ["Cream", "Swab"] { tab.tap(button) }
  hold_in_milk(tab, 0, 0)
  for button in ["Soap", "Blue"] { second_tap(tab, button) }
  expect is_marked(tab, "Soap") and is_marked(tab, "Blue")

  wait(2500ms)
  second_tap(tab, "Top")
  redraw(tab)
  expect counts(tab) == ["Dabs: 2"] and is_marked(tab, "Top")
  expect count_near(tab, 0, 0, is_blue) == 0 and count_near(tab, -0.7, 0, is_milk) == 144

  hold_in_milk(tab, -0.8, 0, finger: 2)
  tab.finger_up(finger: 2)
  wait(300ms)
  redraw(tab)
  expect count_near(tab, -0.8, 0, is_blue) > 0
}

test "a second finger brings a dish back, which takes the first one's swab away" {
  set_time_limit(16m)
  tab = open_page(has_touch: true)
  tab.tap("Cream")
  hold_in_milk(tab, 0.5, 0)
  tab.finger_up()
  wait(400ms)
  for button in ["Skim milk", "Swab"] { tab.tap(button) }
  hold_in_milk(tab, 0, 0)
  wait(500ms)
  second_tap(tab, "Bring it back")
  wait(3s)
  redraw(tab)
  expect marked_milk(tab) == ["Cream"] and is_red(look(tab, 0.5, 0)) and counts(tab) == ["Dabs: 0"]

  tab.finger_up()
  tab.tap("Bring it back")
  wait(50ms)
  expect marked_milk(tab) == ["Skim milk"] and counts(tab) == ["Dabs: 1"]
}

test "a finger that slides off a button presses nothing, and a lone tap acts once" {
  set_time_limit(8m)
  tab = open_page(has_touch: true)
  tab.tap("Cream")
  hold_in_milk(tab, 0, 0)
  hold(tab, "Skim milk", finger: 2)
  slide(tab, "Skim milk", 0, 120, finger: 2)
  tab.finger_up(finger: 2)
  expect marked_milk(tab) == ["Cream"]

  tab.finger_up()
  tab.tap("Show me")
  expect tab.is_visible("My turn")
}

// The buttons need no GPU, and are much quicker without one.
fn open_cards(width: Int = 844, height: Int = 600) -> BrowserTab {
  tab = open_blank_tab()
  tab.add_touch_screen()
  tab.resize(width, height)
  tab.visit("/")
  tab
}

// Each of these changes what the page shows. A second press of "Keys" or of the show's button
// would change it back.
const presses: List<Text> = [
  "Pepper", "Boat", "Toothpick", "Swab", "Red", "Yellow", "Green", "Blue", "Purple", "Dot it",
  "Skim milk", "Both", "Cream", "Under", "Soap", "Top", "Show me", "My turn", "How it works",
  "Keys", "Keys", "Close",
]

fn screens_after_each_press(tab: BrowserTab, press: fn(Str)) -> List<Text> {
  var screens = List<Text>()
  for button in presses {
    press(button)
    screens.push(tab.screen())
  }

  tab.close()
  screens
}

type OtherFinger = away | in_the_milk | stirring | on_a_card | slid_on_a_card | on_a_button

fn keep_busy(tab: BrowserTab, other: OtherFinger) {
  match other {
    :away => {}
    :in_the_milk | :stirring => hold_in_milk(tab, 0, 0)
    :on_a_card | :slid_on_a_card => hold(tab, css("h1"))
    :on_a_button => hold(tab, "Under")
  }

  if other is :stirring { slide(tab, css("canvas"), 60, 60) }
  if other is :slid_on_a_card { slide(tab, css("h1"), 0, 24) }
}

test "a tap on any button does just what a click does, whatever another finger is doing" {
  set_time_limit(8m)
  with_mouse = open_cards()
  with_mouse.click("My turn")

  // The one that's left out is "Bring it back", which needs a dish.
  expect with_mouse.count(css("button:enabled")) == Set.of(presses).size - 3
  clicked = screens_after_each_press(with_mouse, button => with_mouse.click(button))

  for other in OtherFinger.all {
    tab = open_cards()
    tab.tap("My turn")
    keep_busy(tab, other)
    expect (other, screens_after_each_press(tab, button => second_tap(tab, button)))
      == (other, clicked)
  }
}

test "a tap takes the focus, and the keyboard's tooltip with it" {
  set_time_limit(2m)
  tab = open_cards()
  tab.press_in("Yellow", "tab")
  wait(400ms)
  expect tab.is_visible("Green coloring")
  tab.tap("Blue")
  wait(400ms)
  expect tab.is_focused("Blue") and not tab.is_visible(role(:tooltip))
}

test "two taps that overlap both work, whichever ends first" {
  set_time_limit(2m)
  tab = open_cards()
  hold(tab, "Boat")
  hold(tab, "Soap", finger: 2)
  for finger in each([1, 2], [2, 1]) { tab.finger_up(finger: finger) }
  expect tab.texts(css("[aria-pressed=true]")) == ["Boat", "Cream", "Soap"]
}

test "a tap works even if another finger changes the button's label in the middle of it" {
  set_time_limit(2m)
  tab = open_cards()
  hold(tab, "My turn")
  hold_in_milk(tab, 0, 0, finger: 2)
  expect tab.is_visible("Show me")
  tab.finger_up()
  expect tab.is_visible("My turn")
}

test "a tap may wobble, but not slide away or be interrupted" {
  set_time_limit(2m)
  tab = open_cards()
  if each(false, true) { hold_in_milk(tab, 0, 0, finger: 2) }
  hold(tab, "Boat")
  slide(tab, "Boat", 6, -6)
  tab.finger_up()
  expect is_marked(tab, "Boat")

  // The first ends on the next button, and the second comes back to its own.
  for path in [[-80.0], [60.0, 0.0]] {
    hold(tab, "Pepper")
    for x in path { slide(tab, "Pepper", x, 0) }
    tab.finger_up()
    expect is_marked(tab, "Boat")
  }

  // This one only just leaves it.
  tab.finger_down("Pepper", 40, 3)
  tab.finger_move("Pepper", 40, -7)
  tab.finger_up()
  hold(tab, "Pepper")
  tab.cancel_touch()
  expect is_marked(tab, "Boat")
}

test "a finger that scrolls a card presses nothing, and another can still tap" {
  set_time_limit(2m)
  tab = open_cards(width: 640, height: 200)
  top = tab.bounding_box(css("h1")).y
  hold(tab, "Toothpick")
  slide(tab, "Toothpick", 0, -40)
  expect tab.bounding_box(css("h1")).y < top
  second_tap(tab, "Under")
  tab.finger_up()
  expect is_marked(tab, "Swab") and is_marked(tab, "Under")

  // Some phones begin to scroll after a shorter slide than this one does.
  hold(tab, "Toothpick")
  tab.scroll_by("Boat", 0, -4)
  tab.finger_up()
  expect is_marked(tab, "Swab")
}

fn second_dab(tab: BrowserTab) {
  hold_in_milk(tab, 0, 0, finger: 2)
  tab.finger_up(finger: 2)
  wait(50ms)
}

const creams_gauge = ".caption[aria-label=Cream]"

test "a thumb that has slid on a gauge or on the tools doesn't block the milk" {
  set_time_limit(8m)
  tab = open_page(width: 390, height: 660, has_touch: true)
  for button in ["Both", "Swab"] { tab.tap(button) }
  wait(50ms)
  for (card, count) in [(css(creams_gauge), "Dabs: 1"), (css("h1"), "Dabs: 2")] {
    hold(tab, card)
    slide(tab, card, 0, 24)
    second_dab(tab)
    expect counts(tab) == [count, count]
    tab.finger_up()
  }
}

test "a finger scrolls the help to the end of its keys, and doesn't touch the dish" {
  set_time_limit(8m)
  tab = open_page(width: 320, height: 568, has_touch: true)
  for button in ["Cream", "Swab", "How it works", "Keys"] { tab.tap(button) }
  expect not shows_last_key(tab)
  for _ in 0..4 {
    tab.finger_down(css(".help"), 140, 450)
    tab.finger_move(css(".help"), 140, 50)
    tab.finger_up()
  }

  expect shows_last_key(tab)
  tab.press("escape")
  wait(50ms)
  expect counts(tab) == ["Dabs: 0"]
}

fn shows_last_key(tab: BrowserTab) -> Bool {
  holds(tab.bounding_box(css(".help")), tab.bounding_box(css(".help dt", text: "How it works")))
}

fn dabs(tab: BrowserTab) -> Int {
  counts(tab)[0].strip_prefix("Dabs: ")?.to_int() else panic("the gauge has no count")
}

// Each has slid by this much, from the middle of its card or of something on it.
const slides: List<(F64, F64)> = [(0.0, 0.0), (0.0, 24.0), (0.0, -24.0), (40.0, 0.0), (-24.0, 9.0)]

test "no finger on a card with nothing to scroll blocks the milk, wherever it slides" {
  set_time_limit(16m)
  (width, height) = each((390, 660), (667, 375))
  tab = open_page(width: width, height: height, has_touch: true)
  for button in ["Both", "Swab"] { tab.tap(button) }
  wait(50ms)
  for place in [css(".tool-card"), css(".milk-card"), css(creams_gauge), "Boat", "Bring it back"] {
    box = tab.bounding_box(place)
    (across, down) = (box.x + box.width / 2, box.y + box.height / 2)
    for (x, y) in slides {
      before = dabs(tab)
      tab.finger_down(css("main"), across, down)
      tab.finger_move(css("main"), across + x, down + y)
      second_dab(tab)
      tab.cancel_touch()
      expect (place, x, y, dabs(tab)) == (place, x, y, before + 1)
    }
  }
}

type Thumb = comes_later | outlasts_another | outlasts_its_card

test "a thumb that slides on a card never ends a line that a finger is drawing" {
  set_time_limit(16m)
  thumb = each(Thumb.all)
  tab = open_page(has_touch: true)
  tab.tap("Both")
  wait(50ms)
  if thumb is :comes_later { hold_in_milk(tab, -0.2, 0, finger: 2) }
  hold(tab, css(creams_gauge))
  match thumb {
    :comes_later => {}
    :outlasts_another => second_tap(tab, "Red")
    :outlasts_its_card => second_tap(tab, "Cream")
  }

  wait(50ms)
  slide(tab, css("canvas"), 0, 60)
  if thumb is not :comes_later { hold_in_milk(tab, -0.2, 0, finger: 2) }
  slide_in_milk(tab, 0.2, 0, finger: 2)
  wait(900ms)
  redraw(tab)
  expect is_red(look(tab, -0.2, 0)) and is_red(look(tab, 0.1, 0))
}

test "a card that doesn't fit scrolls by finger, down or across" {
  set_time_limit(2m)
  (width, height, x, y) = each((640, 200, 0.0, -40.0), (400, 320, -40.0, 0.0))
  tab = open_cards(width: width, height: height)
  before = tab.bounding_box(css("h1"))
  hold(tab, "Pepper")
  slide(tab, "Pepper", x, y)
  tab.finger_up()
  after = tab.bounding_box(css("h1"))
  expect (after.x < before.x, after.y < before.y) == (x < 0, y < 0)
}
