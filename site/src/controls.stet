// The buttons on the cards beside the dish.
import icons { Icon }
import ./bench
import ./hints { Hint }
import ./milk_choice { MilkChoice }
import ./paint/layers { Layer }
import ./tools { Coloring, Tool }

table hint(tool: Tool) -> Str {
  :swab       => "Touch the milk with soap, and watch the colors run."
  :dropper(_) => "Tap for a drop, or drag to draw a line."
  :pepper     => "Shake some on, and then chase it with soap."
  :boat       => "Tap to launch one. Dab it with soap when it stops."
  :toothpick  => "Drag it through the colors to marble them."
}

const watching_hint = "Watch a while, or touch the milk to try it yourself."

const all_hints: List<Text> = [Tool.swab, :dropper(:red), :pepper, :boat, :toothpick].map(
  tool => Text(hint(tool))
) + [watching_hint]

pub view Tools() {
  <div class="tools" role="group" aria-label="Tools">
    <ToolButton tool={:swab} label="Swab" icon={icons.bubbles}/>
    <ToolButton tool={:pepper} label="Pepper" icon={icons.grip}/>
    <ToolButton tool={:boat} label="Boat" icon={icons.sailboat}/>
    <ToolButton tool={:toothpick} label="Toothpick" icon={icons.spline}/>
  </div>
  <div class="colors">
    <Colorings/>
    <button class="dot-it" data-tip="A rainbow of twenty drops" on.click={bench.dot()}>
      <Icon name={icons.droplets}/>
      <span>"Dot it"</span>
    </button>
  </div>
  <Hint all={all_hints}>
    <p>
      if bench.is_show_running { {watching_hint} } else { {hint(bench.tool)} }
    </p>
  </Hint>
}

view Colorings() {
  <div class="colorings" role="group" aria-label="Food coloring">
    for coloring in Coloring.all {
      <button
        class="plain coloring-{coloring.name}"
        aria-label={coloring.label}
        aria-pressed={bench.tool == :dropper(coloring)}
        data-tip="{coloring.label} coloring"
        on.click={bench.pick_up(:dropper(coloring))}
      >
        <Icon name={icons.droplet}/>
      </button>
    }
  </div>
}

view ToolButton(tool: Tool, label: Str, icon: icons.Drawing) {
  <button aria-pressed={bench.tool == tool} on.click={bench.pick_up(tool)}>
    <Icon name={icon}/>
    <span>{label}</span>
  </button>
}

pub view MilkButtons() {
  <div class="pouring">
    <h2>"Pour a fresh dish"</h2>
    <div class="milks" role="group" aria-label="Pour a fresh dish">
      for choice in MilkChoice.all {
        <button aria-pressed={bench.milk_choice == choice} on.click={bench.pour(choice)}>
          {choice.label}
        </button>
      }
    </div>
  </div>
}

pub view BringBackButton() {
  <button class="bring-back" disabled={not bench.can_bring_back} on.click={bench.bring_back()}>
    <Icon name={icons.undo_2}/>
    <span>"Bring it back"</span>
  </button>
}

pub view LayerButtons() {
  <div class="looking">
    <h2>"Look at"</h2>
    <div class="segmented" role="group" aria-label="Look at">
      for layer in Layer.all {
        <button
          aria-pressed={bench.layer == layer}
          data-tip={layer.description}
          on.click={bench.look_at(layer)}
        >
          {layer.label}
        </button>
      }
    </div>
  </div>
}

pub view ShowButton() {
  <button class="show" on.click={bench.toggle_show()}>
    if bench.is_show_running {
      <Icon name={icons.hand}/>
      <span>"My turn"</span>
    } else {
      <Icon name={icons.play}/>
      <span>"Show me"</span>
    }
  </button>
}
