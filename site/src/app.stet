// The page: it passes input to the world, steps it 60 times a second, and draws it on each frame.
import browser
import gpu
import graphics
import page
import shading { Vec2, vec2 }
import widgets/tooltips
import ./bench
import ./controls
import ./dish { step_seconds }
import ./dye
import ./experiments { first_drops }
import ./gauge { Gauge }
import ./help
import ./keys
import ./mesh { Mesh }
import ./picture
import ./serving { Serving }
import ./soap
import ./stage { Stage }
import ./tally { Tally, count_rows }
import ./tray { Reading }
import ./world { World }

// Only the first dish gets drops that didn't come from a dropper.
claim never uses World.add_drop except [first_world]

// There's no other way for dye or soap to get in, so the claims of a step cover the rest.
claim never uses dye.Dye.top_up except [World.step, first_world]
claim never uses soap.Soap.add except [World.step]

var screen: HTMLCanvasElement? = none
var has_gpu: Bool? = none

// The latest count of the soap, which the next frame puts on the gauge.
var tally = Tally {}
var reading = Reading { milk: :cream }

// A browser may take its GPU away, as after a long sleep, and then have none for a while.
task find_gpu {
  loop {
    @has_gpu = await gpu.start()
    if @has_gpu == true {
      await gpu.lost()
      bench.lose_world()
      read_gauge.stop()
      (@has_gpu, @tally, @reading) = (none, Tally {}, Reading { milk: :cream })
    }

    await sleep(2s)
  }
}

// The style sheet decides how much room the dish has.
fn measure_stage() -> Stage {
  window = page.rect("canvas") else panic("the page has no canvas")
  room = page.rect("#stage") else panic("the page has no stage")
  Stage(
    pixels(window.width, window.height),
    pixels(room.x, room.y),
    pixels(room.width, room.height),
  )
}

fn pixels(x: F64, y: F64) -> Vec2 { vec2(F32(x), F32(y)) }

fn place_of(event: PointerEvent) -> Vec2 { measure_stage().place_of(pixels(event.x, event.y)) }

fn first_world(serving: Serving, fine: Mesh) -> World {
  claim result.is_sound()

  var world = World(serving, fine)
  for (coloring, place) in first_drops() { world.add_drop(coloring, place) }
  world
}

task play {
  run while @has_gpu == true and @screen is some(canvas)

  var last_frame = await Window.next_frame(), unspent = step_seconds / 4
  graphics.resize_to_display(canvas)
  var world = first_world(bench.serving, measure_stage().fine_mesh(canvas.width))
  bench.start_world()
  loop {
    now = await Window.next_frame()

    // Steps are all the same length. A slow GPU gets slow motion, rather than ever more to do.
    unspent = min(unspent + F32(now - last_frame) / 1000, 2.25 * step_seconds)
    last_frame = now
    stage = measure_stage()
    world.next_mesh = stage.fine_mesh(canvas.width)
    var has_changed_dish = false
    while unspent >= step_seconds {
      for input in bench.take_inputs() {
        world.handle(input)
        if input is :pour(_) | :bring_back { has_changed_dish = true }
      }

      world.step()
      unspent -= step_seconds
    }

    // The picture waits for this reading, so that no dish is seen beside another's gauge.
    if has_changed_dish {
      read_gauge.stop()
      @tally = Tally.of(await count_rows(world.shown.dishfuls[0].dish.soap).read())
    }

    world.note([@tally])
    @reading = world.shown.readings([@tally])[0]
    if not read_gauge.running { read_gauge(count_rows(world.shown.dishfuls[0].dish.soap)) }
    graphics.resize_to_display(canvas)
    picture.draw(canvas, world, stage, bench.layer)
  }
}

// The pause keeps the figures from changing faster than anyone could read them.
action read_gauge(rows: gpu.Buffer<Tally>) {
  skip if running

  @tally = Tally.of(await rows.read())
  await sleep(200ms)
}

view Page() {
  <main class="light" on.keydown={keys.press(event)} on.keyup={keys.release(event)}>
    <canvas
      role="img"
      aria-label="A dish of milk with drops of food coloring in it"
      on.mount={@screen = element}
      on.pointerdown={
        keys.hide_ring()
        if event.button == 0 { bench.press(:pointer(event.id), place_of(event)) }
      }
      on.pointermove={bench.move(:pointer(event.id), place_of(event))}
      on.pointerup={bench.release(:pointer(event.id))}
      on.pointercancel={bench.release(:pointer(event.id))}
      on.lostpointercapture={bench.release(:pointer(event.id))}
      // Chromium forgets the style's touch-action when the first of two fingers is lifted.
      on.touchmove={event.prevent_default()}
    ></canvas>
    <section class="kit">
      <h1>"Soap in the Milk"</h1>
      <controls.Tools/>
      <div class="actions">
        <controls.DemoButton/>
        <help.HelpButton/>
      </div>
    </section>
    <div id="stage">
      if @has_gpu == false {
        <p class="alert">"This page needs a browser that has WebGPU."</p>
      } else {
        <keys.Ring/>
      }
    </div>
    <section class="notes">
      <controls.MilkChoice/>
      <controls.BringBackButton/>
      <controls.LayerChoice/>
      <Gauge reading={@reading}/>
    </section>
    <help.Help/>
    <tooltips.Tooltips/>
  </main>
}
