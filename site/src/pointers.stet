// What a mouse, a pen or a finger does on the canvas.
import shading { Vec2 }
import ./bench
import ./keys
import ./layout

// The dish in which each pointer that's down began its drag.
var dragged_dishes = Map<Int, Size>()

pub fn press(event: PointerEvent) {
  keys.hide_ring()
  if event.button != 0 { return }
  dish = nearest_dish(event)
  @dragged_dishes[event.id] = dish
  bench.press(:pointer(event.id), place_of(event, dish))
}

// If the drag's dish has gone, then so has its tool.
pub fn drag(event: PointerEvent) {
  dish = @dragged_dishes.get(event.id) else return
  if dish < layout.dish_count { bench.move(:pointer(event.id), place_of(event, dish)) }
}

pub fn release(event: PointerEvent) {
  _ = @dragged_dishes.swap_remove(event.id)
  bench.release(:pointer(event.id))
}

fn nearest_dish(event: PointerEvent) -> Size {
  if layout.is_pair and place_of(event, 1).length() < place_of(event, 0).length() { 1 } else { 0 }
}

fn place_of(event: PointerEvent, dish: Size) -> Vec2 {
  layout.placement(dish).place_of(layout.pixels(event.x, event.y))
}
