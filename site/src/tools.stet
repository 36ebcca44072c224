// The things that an experimenter can pick up.
import shading { Vec3, vec3 }
import ./liquid { steps_per_second }

// A recipe has the strengths of the three dyes: red, yellow and blue.
pub table Coloring | label: Str | recipe: Vec3 {
  red              | "Red"      | vec3(1.7, 0, 0)
  yellow           | "Yellow"   | vec3(0, 1.7, 0)
  green            | "Green"    | vec3(0, 1.1, 1.2)
  blue             | "Blue"     | vec3(0, 0, 1.7)
  purple           | "Purple"   | vec3(1.2, 0, 1.2)
}

pub type Tool = swab | dropper(Coloring) | pepper | boat | toothpick

// A dab lasts a second.
pub const dab_steps = steps_per_second

// How many steps a tool stays at work for, after even the quickest tap.
pub table least_steps(tool: Tool) -> Size {
  :swab       => dab_steps
  :dropper(_) => 17
  :pepper     => 35
  :boat       => 0
  :toothpick  => 9
}
