// The things that an experimenter can pick up.
import shading { Vec3, vec3 }

// A recipe has the strengths of the three dyes: red, yellow and blue.
pub table Coloring | label: Str | recipe: Vec3 {
  red              | "Red"      | vec3(1.7, 0, 0)
  yellow           | "Yellow"   | vec3(0, 1.7, 0)
  green            | "Green"    | vec3(0, 1.1, 1.2)
  blue             | "Blue"     | vec3(0, 0, 1.7)
  purple           | "Purple"   | vec3(1.2, 0, 1.2)
}

pub type Tool = swab | dropper(Coloring) | pepper | boat | toothpick

// How long a tool stays at work after even the quickest tap.
pub table least_seconds(tool: Tool) -> F32 {
  :swab       => 1.0
  :dropper(_) => 0.3
  :pepper     => 0.6
  :boat       => 0.0
  :toothpick  => 0.15
}
