// The page: it passes input to the world, steps it 60 times a second, and draws it on each frame.
import browser
import gpu
import graphics
import page
import shading { Vec2, vec2 }
import ./bench
import ./controls
import ./dye
import ./experiments { first_drops }
import ./fingers
import ./gauge { Caption, Gauge }
import ./help
import ./keys
import ./liquid { step_seconds }
import ./mesh { Mesh }
import ./milk_choice { MilkChoice }
import ./picture
import ./placement { Placement }
import ./soap
import ./tally { Tally, count_rows }
import ./tips
import ./tray { Reading }
import ./world { World }

// Only the first dish gets drops that didn't come from a dropper.
claim never uses World.add_drop except [first_world]

// There's no other way for dye or soap to get in, so the claims of a step cover the rest.
claim never uses dye.Dye.top_up except [World.step, first_world]
claim never uses soap.Soap.add except [World.step]

var screen: HTMLCanvasElement? = none
var has_gpu: Bool? = none

// The latest count of the soap in each dish, which the next frame puts on its gauge.
var tallies: List<Tally> = [Tally {}]

// There's one for each dish in the picture, so these also decide how the page is laid out.
var readings = fresh_readings(:cream)
live is_pair = @readings.size > 1

// The dish in which each pointer that's down began its drag.
var dragged_dishes = Map<Int, Size>()

// A browser may take its GPU away, as after a long sleep, and then have none for a while.
task find_gpu {
  loop {
    @has_gpu = await gpu.start()
    if @has_gpu == true {
      await gpu.lost()
      bench.lose_world()
      read_gauge.stop()
      (@has_gpu, @tallies, @readings) = (none, [Tally {}], fresh_readings(:cream))
    }

    await sleep(2s)
  }
}

fn fresh_readings(choice: MilkChoice) -> List<Reading> {
  choice.milks().map(milk => Reading { milk })
}

// The style sheet decides how much room each dish has.
fn measure_placements() -> List<Placement> {
  List.filled_by(@readings.size, k => measure_placement(k))
}

fn measure_placement(dish: Size) -> Placement {
  window = page.rect("canvas") else panic("the page has no canvas")
  room = page.rect("#dish-{dish}") else panic("the page has no room for a dish")
  Placement(
    pixels(window.width, window.height),
    pixels(room.x, room.y),
    pixels(room.width, room.height),
  )
}

// A fresh dish's mesh goes by the size that it's about to have. So this tries out that layout,
// which the browser gets no chance to show.
fn mesh_for(choice: MilkChoice, canvas: HTMLCanvasElement) -> Mesh {
  seen = replace(edit @readings, fresh_readings(choice))
  await next_draw()
  mesh = measure_placement(0).fine_mesh(canvas.width)
  @readings = seen
  await next_draw()
  mesh
}

fn pixels(x: F64, y: F64) -> Vec2 { vec2(F32(x), F32(y)) }

fn place_of(event: PointerEvent, dish: Size) -> Vec2 {
  measure_placement(dish).place_of(pixels(event.x, event.y))
}

fn press(event: PointerEvent) {
  dish = if @is_pair and place_of(event, 1).length() < place_of(event, 0).length() { 1 } else { 0 }
  @dragged_dishes[event.id] = dish
  bench.press(:pointer(event.id), place_of(event, dish))
}

// If the drag's dish has gone, then so has its tool.
fn drag(event: PointerEvent) {
  dish = @dragged_dishes.get(event.id) else return
  if dish < @readings.size { bench.move(:pointer(event.id), place_of(event, dish)) }
}

fn release(event: PointerEvent) {
  _ = @dragged_dishes.swap_remove(event.id)
  bench.release(:pointer(event.id))
}

fn first_world(choice: MilkChoice, fine: Mesh) -> World {
  claim result.is_sound()

  var world = World(choice, fine)
  for (coloring, place) in first_drops() { world.add_drop(coloring, place) }
  world
}

task play {
  run while @has_gpu == true and @screen is some(canvas)

  var last_frame = await Window.next_frame(), unspent = step_seconds / 4
  graphics.resize_to_display(canvas)
  var world = first_world(bench.start_world(), measure_placement(0).fine_mesh(canvas.width))
  loop {
    now = await Window.next_frame()

    // Steps are all the same length. A slow GPU gets slow motion, rather than ever more to do.
    unspent = min(unspent + F32(now - last_frame) / 1000, 2.25 * step_seconds)
    last_frame = now
    var has_changed_tray = false
    while unspent >= step_seconds {
      for input in bench.take_inputs() {
        fine = if input is :pour(choice) { some(await mesh_for(choice, canvas)) } else { none }
        world.handle(input, fine: fine)
        if input.changes_tray() { has_changed_tray = true }
      }

      world.step()
      unspent -= step_seconds
    }

    // The picture waits for this reading, so that no dish is seen beside another's gauge.
    if has_changed_tray {
      read_gauge.stop()
      @tallies = await add_up(count_soap(world))
    }

    world.note(@tallies)
    @readings = world.shown.readings(@tallies)
    if has_changed_tray { await next_draw() }
    if not read_gauge.running { read_gauge(count_soap(world)) }
    graphics.resize_to_display(canvas)
    picture.draw(canvas, world, measure_placements(), bench.layer)
  }
}

fn count_soap(world: World) -> List<gpu.Buffer<Tally>> {
  world.shown.dishes.map(dish => count_rows(dish.liquid.soap))
}

fn add_up(counts: [gpu.Buffer<Tally>]) -> List<Tally> {
  var sums = List<Tally>()
  for rows in counts { sums.push(Tally.of(await rows.read())) }
  sums
}

// The pause keeps the figures from changing faster than anyone could read them.
action read_gauge(counts: List<gpu.Buffer<Tally>>) {
  skip if running

  @tallies = await add_up(counts)
  await sleep(200ms)
}

view Page() {
  <main
    class="light"
    on.mount={fingers.follow(element)}
    on.keydown={keys.press(event)}
    on.keyup={keys.release(event)}
  >
    <canvas
      role="img"
      aria-label={
        if @is_pair {
          "A dish of skim milk and a dish of cream"
        } else {
          "A dish of milk with drops of food coloring in it"
        }
      }
      on.mount={@screen = element}
      on.pointerdown={
        keys.hide_ring()
        if event.button == 0 { press(event) }
      }
      on.pointermove={drag(event)}
      on.pointerup={release(event)}
      on.pointercancel={release(event)}
      on.lostpointercapture={release(event)}
      // Chromium forgets the style's touch-action when the first of two fingers is lifted.
      on.touchmove={event.prevent_default()}
    ></canvas>
    <section class="tool-card">
      <h1>"Soap in the Milk"</h1>
      <controls.Tools/>
      <div class="actions">
        <controls.ShowButton/>
        <help.HelpButton/>
      </div>
    </section>
    <div id="stage">
      <div class="dishes" class.pair={@is_pair}>
        for k, reading in @readings key k {
          <div id="dish-{k}" class="dish">
            if @has_gpu != false { <keys.Ring/> }
          </div>
          if @is_pair { <div class="margin"><Caption reading={reading}/></div> }
        }
      </div>
      if @has_gpu == false {
        <p class="alert">"This page needs a browser that has WebGPU."</p>
      }
    </div>
    <section class="milk-card">
      <controls.MilkButtons/>
      <controls.BringBackButton/>
      <controls.LayerButtons/>
      if not @is_pair { <Gauge reading={@readings[0]}/> }
    </section>
    <help.Help/>
    <tips.Tips/>
  </main>
}
