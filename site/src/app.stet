// The page: a canvas that fills the window, and over it the stage and a card to each side of that.
import browser
import ./controls
import ./device
import ./dye
import ./fingers
import ./gauge { Caption, LoneGauge }
import ./help
import ./keys
import ./layout
import ./play { first_world }
import ./pointers
import ./readings
import ./soap
import ./tips
import ./world { World }

// These are here so that they cover the whole page. Only the first dish gets drops that didn't come
// from a dropper.
claim never uses World.add_drop except [first_world]

// There's no other way for dye or soap to get in, so the claims of a step cover the rest.
claim never uses dye.Dye.top_up except [World.step, first_world]
claim never uses soap.Soap.add except [World.step]

view Page() {
  <main
    class="light"
    on.mount={fingers.follow(element)}
    on.keydown={keys.press(event)}
    on.keyup={keys.release(event)}
  >
    <Canvas/>
    <ToolCard/>
    <Stage/>
    <MilkCard/>
    <help.Help/>
    <tips.Tips/>
  </main>
}

view Canvas() {
  <canvas
    role="img"
    aria-label={
      if layout.is_pair {
        "A dish of skim milk and a dish of cream"
      } else {
        "A dish of milk with drops of food coloring in it"
      }
    }
    on.mount={play.draw_on(element)}
    on.pointerdown={pointers.press(event)}
    on.pointermove={pointers.drag(event)}
    on.pointerup={pointers.release(event)}
    on.pointercancel={pointers.release(event)}
    on.lostpointercapture={pointers.release(event)}
    // Chromium forgets the style's touch-action when the first of two fingers is lifted.
    on.touchmove={event.prevent_default()}
  ></canvas>
}

view ToolCard() {
  <section class="tool-card" data-card>
    <h1>"Soap in the Milk"</h1>
    <controls.Tools/>
    <div class="actions">
      <controls.ShowButton/>
      <help.HelpButton/>
    </div>
  </section>
}

// The room that the cards leave. Each dish is drawn on the canvas, behind its empty square here.
view Stage() {
  <div id="stage">
    <div class="dishes" class.pair={layout.is_pair}>
      for k in 0..layout.dish_count {
        <div id="dish-{k}" class="dish">
          if device.has_gpu != false { <keys.Ring/> }
        </div>
        if layout.is_pair {
          <div class="margin">
            if readings.shown.get(k) is some(reading) { <Caption reading={reading}/> }
          </div>
        }
      }
    </div>
    if device.has_gpu == false {
      <p class="alert">"This page needs a browser that has WebGPU."</p>
    }
  </div>
}

view MilkCard() {
  <section class="milk-card" data-card>
    <controls.MilkButtons/>
    <controls.BringBackButton/>
    <controls.LayerButtons/>
    if not layout.is_pair {
      // In a very narrow window, the last dish's figures would take room from one that's on trial.
      <LoneGauge reading={if layout.is_on_trial { none } else { readings.shown.first() }}/>
    }
  </section>
}
