// The page: it passes input to the world, steps it 60 times a second, and draws it on each frame.
import browser
import gpu
import graphics
import shading { Vec2 }
import ./bench
import ./controls
import ./dye
import ./experiments { first_drops }
import ./fingers
import ./gauge { Caption, Gauge }
import ./help
import ./keys
import ./layout
import ./liquid { step_seconds }
import ./mesh { Mesh }
import ./milk_choice { MilkChoice }
import ./picture
import ./readings
import ./soap
import ./tips
import ./world { World }

// Only the first dish gets drops that didn't come from a dropper.
claim never uses World.add_drop except [first_world]

// There's no other way for dye or soap to get in, so the claims of a step cover the rest.
claim never uses dye.Dye.top_up except [World.step, first_world]
claim never uses soap.Soap.add except [World.step]

var screen: HTMLCanvasElement? = none
var has_gpu: Bool? = none

// The dish in which each pointer that's down began its drag.
var dragged_dishes = Map<Int, Size>()

// A browser may take its GPU away, as after a long sleep, and then have none for a while.
task find_gpu {
  loop {
    @has_gpu = await gpu.start()
    if @has_gpu == true {
      await gpu.lost()
      bench.lose_world()
      readings.forget()
      layout.make_room_for(1)
      @has_gpu = none
    }

    await sleep(2s)
  }
}

fn place_of(event: PointerEvent, dish: Size) -> Vec2 {
  layout.placement(dish).place_of(layout.pixels(event.x, event.y))
}

fn press(event: PointerEvent) {
  dish = if layout.is_pair and place_of(event, 1).length() < place_of(event, 0).length() {
    1
  } else {
    0
  }

  @dragged_dishes[event.id] = dish
  bench.press(:pointer(event.id), place_of(event, dish))
}

// If the drag's dish has gone, then so has its tool.
fn drag(event: PointerEvent) {
  dish = @dragged_dishes.get(event.id) else return
  if dish < layout.dish_count { bench.move(:pointer(event.id), place_of(event, dish)) }
}

fn release(event: PointerEvent) {
  _ = @dragged_dishes.swap_remove(event.id)
  bench.release(:pointer(event.id))
}

fn first_world(choice: MilkChoice, fine: Mesh) -> World {
  claim result.is_sound()

  var world = World(choice, fine)
  for (coloring, place) in first_drops() { world.add_drop(coloring, place) }
  world
}

task play {
  run while @has_gpu == true and @screen is some(canvas)

  var last_frame = await Window.next_frame(), unspent = step_seconds / 4
  graphics.resize_to_display(canvas)
  var world = first_world(bench.start_world(), layout.fine_mesh(canvas))
  loop {
    now = await Window.next_frame()

    // Steps are all the same length. A slow GPU gets slow motion, rather than ever more to do.
    unspent = min(unspent + F32(now - last_frame) / 1000, 2.25 * step_seconds)
    last_frame = now
    var has_changed_tray = false
    while unspent >= step_seconds {
      for input in bench.take_inputs() {
        fine = if input is :pour(choice) {
          some(await layout.mesh_for(choice, canvas))
        } else {
          none
        }

        world.handle(input, fine: fine)
        if input.changes_tray() { has_changed_tray = true }
      }

      world.step()
      unspent -= step_seconds
    }

    // The picture waits for this reading, so that no dish is seen beside another's gauge.
    if has_changed_tray { await readings.recount(world.shown) }
    world.note(readings.tallies)
    readings.put_on_gauges(world.shown)
    layout.make_room_for(world.shown.dishes.size)
    if has_changed_tray { await next_draw() }
    readings.poll(world.shown)
    graphics.resize_to_display(canvas)
    picture.draw(canvas, world, layout.placements(), bench.layer)
  }
}

view Page() {
  <main
    class="light"
    on.mount={fingers.follow(element)}
    on.keydown={keys.press(event)}
    on.keyup={keys.release(event)}
  >
    <canvas
      role="img"
      aria-label={
        if layout.is_pair {
          "A dish of skim milk and a dish of cream"
        } else {
          "A dish of milk with drops of food coloring in it"
        }
      }
      on.mount={@screen = element}
      on.pointerdown={
        keys.hide_ring()
        if event.button == 0 { press(event) }
      }
      on.pointermove={drag(event)}
      on.pointerup={release(event)}
      on.pointercancel={release(event)}
      on.lostpointercapture={release(event)}
      // Chromium forgets the style's touch-action when the first of two fingers is lifted.
      on.touchmove={event.prevent_default()}
    ></canvas>
    <section class="tool-card">
      <h1>"Soap in the Milk"</h1>
      <controls.Tools/>
      <div class="actions">
        <controls.ShowButton/>
        <help.HelpButton/>
      </div>
    </section>
    <div id="stage">
      <div class="dishes" class.pair={layout.is_pair}>
        for k in 0..layout.dish_count {
          <div id="dish-{k}" class="dish">
            if @has_gpu != false { <keys.Ring/> }
          </div>
          if layout.is_pair {
            <div class="margin">
              if readings.shown.get(k) is some(reading) { <Caption reading={reading}/> }
            </div>
          }
        }
      </div>
      if @has_gpu == false {
        <p class="alert">"This page needs a browser that has WebGPU."</p>
      }
    </div>
    <section class="milk-card">
      <controls.MilkButtons/>
      <controls.BringBackButton/>
      <controls.LayerButtons/>
      if not layout.is_pair {
        // In a very narrow window the last dish's figures would take room from a fresh one.
        <Gauge reading={if layout.is_on_trial { none } else { readings.shown.first() }}/>
      }
    </section>
    <help.Help/>
    <tips.Tips/>
  </main>
}
