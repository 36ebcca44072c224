// What fingers do on the cards. A browser takes all the fingers on a screen for one gesture. It
// clicks nothing while there are two, and keeps them all from the milk once one begins to scroll.
// So the page follows each finger itself, and leaves the browser only the scrolling that's needed.
import browser

// A finger that strays more pixels than this is sliding, and not tapping.
const wobble = 15.0

// Every card has this mark, which is also what style.css gives a card's look to.
const cards = "[data-card]"

// A finger that came down on a button, when its card was at `scroll`.
data Tap { button: HTMLElement, x: F64, y: F64, scroll: (F64, F64) }

var taps = Map<Int, Tap>()

// Listens for the fingers on everything that's in `page`.
pub fn follow(page: HTMLElement) {
  page.on_touchstart(event => land(event), passive: false)
  page.on_touchmove(event => move(event))
  page.on_touchend(event => lift(event), passive: false)
  page.on_touchcancel(event => {
    for finger in event.changed_touches { _ = @taps.swap_remove(finger.identifier) }
  })
}

fn button_of(target: EventTarget?) -> HTMLElement? {
  target?.as<Element>()?.closest("button, summary")?.as<HTMLElement>()
}

fn scroll_around(button: HTMLElement) -> (F64, F64) {
  card = button.closest("{cards}, dialog") else return (0.0, 0.0)
  (card.scroll_left, card.scroll_top)
}

// A page that was zoomed from the help needs its cards to pan it, and to zoom out again.
fn has_anything_to_scroll(card: Element) -> Bool {
  card.scroll_height > card.client_height
    or card.scroll_width > card.client_width
    or (window.visual_viewport is some(seen) and seen.scale > 1)
}

fn land(event: TouchEvent) {
  // This has to be settled now, since the card may be gone by the time that the finger slides.
  if event.target_element?.closest(cards) is some(card) and not has_anything_to_scroll(card) {
    if event.cancelable { event.prevent_default() }
  }

  for finger in event.changed_touches {
    // A browser uses its numbers again, and the last finger's lifting may not have been heard.
    _ = @taps.swap_remove(finger.identifier)
    button = button_of(finger.target) else continue
    @taps[finger.identifier] = Tap {
      button,
      x: finger.client_x,
      y: finger.client_y,
      scroll: scroll_around(button),
    }
  }
}

fn move(event: TouchEvent) {
  for finger in event.changed_touches {
    if @taps.get(finger.identifier) is some(tap) and tap.is_spoiled_by(finger) {
      _ = @taps.swap_remove(finger.identifier)
    }
  }
}

fn lift(event: TouchEvent) {
  // Otherwise the browser would click too, after a finger that was alone.
  if event.cancelable and button_of(event.target) is not none { event.prevent_default() }
  for finger in event.changed_touches {
    tap = @taps.swap_remove(finger.identifier) else continue
    if not tap.is_spoiled_by(finger) { click(tap.button) }
  }
}

fn Tap.is_spoiled_by(self, finger: Touch) -> Bool {
  (x, y) = (finger.client_x, finger.client_y)

  // A browser gives a button the fingers that only just miss it, and those can't slide off it.
  has_slid_off = is_over(@button, @x, @y) and not is_over(@button, x, y)
  has_slid_off or (x - @x).hypot(y - @y) > wobble or scroll_around(@button) != @scroll
}

fn is_over(button: HTMLElement, x: F64, y: F64) -> Bool {
  box = button.get_bounding_client_rect()
  box.left <= x <= box.right and box.top <= y <= box.bottom
}

// A click runs the button's own handler, so it has to be awaited, which only an action can do for a
// listener. Two fingers may lift in one event, and neither's click may skip or stop the other's.
action click(button: HTMLElement) {
  overlap if running

  button.focus(prevent_scroll: true, focus_visible: false)
  await button.click()
}
