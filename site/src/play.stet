// The main loop. It owns the world, which lasts for as long as the GPU does.
import browser
import graphics
import ./bench
import ./device
import ./experiments { first_drops }
import ./layout
import ./mesh { Mesh }
import ./milk_choice { MilkChoice }
import ./pace { Pace }
import ./picture
import ./readings
import ./world { World }

var screen: HTMLCanvasElement? = none

pub fn draw_on(canvas: HTMLCanvasElement) { @screen = canvas }

task run_frames {
  run while device.has_gpu == true and @screen is some(canvas)

  var pace = Pace(await Window.next_frame())
  graphics.resize_to_display(canvas)
  var world = first_world(bench.start_world(), layout.fine_mesh(canvas))
  loop {
    steps = pace.take_steps(await Window.next_frame())
    has_changed_tray = await advance(edit world, steps, canvas)
    await update_page(edit world, has_changed_tray)
    graphics.resize_to_display(canvas)
    picture.draw(canvas, world, layout.placements(), bench.layer)
  }
}

pub fn first_world(choice: MilkChoice, fine: Mesh) -> World {
  claim result.is_sound()

  var world = World(choice, fine)
  for (coloring, place) in first_drops() { world.add_drop(coloring, place) }
  world
}

// Takes each step after the inputs that were waiting for it. Returns whether any changed the tray.
fn advance(edit world: World, steps: Size, canvas: HTMLCanvasElement) -> Bool {
  claim if old world.is_sound() { world.is_sound() }

  var has_changed_tray = false
  for _ in 0..steps {
    for input in bench.take_inputs() {
      fine = if input is :pour(choice) { some(await layout.mesh_for(choice, canvas)) } else { none }
      world.handle(input, fine: fine)
      if input.changes_tray() { has_changed_tray = true }
    }

    world.step()
  }

  has_changed_tray
}

// Brings the gauges and the layout up to date with the tray that's about to be drawn.
fn update_page(edit world: World, has_changed_tray: Bool) {
  claim if old world.is_sound() { world.is_sound() }

  // The picture waits for this count, so that no dish is seen beside another's gauge.
  if has_changed_tray { await readings.recount(world.shown) }
  world.note(readings.tallies)
  readings.put_on_gauges(world.shown)
  layout.make_room_for(world.shown.dishes.size)
  if has_changed_tray { await next_draw() }
  readings.poll(world.shown)
}
