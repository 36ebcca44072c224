// The ways to look at the dish. Each gives three strengths for every cell, and a color for those.
import graphics { Frame, Texture }
import shading {
  Rgb, Vec3, floor, fract, saturate, smoothstep, sqrt, srgb, transparent, vec2, vec3,
}
import ../amounts { Cell, depth }
import ../liquid { Liquid, full_color }
import ../mesh { Mesh }
import ../soap { Soap }
import ../tension { saturated }
import ./pigments

pub table Layer | label: Str | description: Str {
  top           | "Top"      | "The colors on top"
  under         | "Under"    | "The colors hidden underneath"
  soap          | "Soap"     | "The soap, in the gauge's colors"
}

// Copies the strengths into a texture, so that the GPU can blend between cells.
pub fn Layer.render(self, edit frame: Frame, liquid: Liquid) -> Texture {
  if self is :soap {
    soap = liquid.soap
    return render_cells(edit frame, soap.mesh, cell => soap_strengths(soap, cell))
  }

  (red, yellow, blue) = (liquid.red.cells, liquid.yellow.cells, liquid.blue.cells)
  render_cells(edit frame, liquid.red.mesh, cell => {
    vec3(
      @strength(red.items()[cell]),
      @strength(yellow.items()[cell]),
      @strength(blue.items()[cell]),
    )
  })
}

fn render_cells(edit frame: Frame, mesh: Mesh, strengths: pure fn(Size) -> Vec3) -> Texture {
  frame.render_to_texture(mesh.side, mesh.side, transparent, (edit pass) => {
    pass.fill(pixel => Rgb.of(strengths(mesh.cell_at(pixel.uv * 2 - vec2(1, 1)))))
  })
}

// Milk is nearly opaque, so from above only a hint of the lower layer shows through.
fn Layer.strength(self, cell: Cell) -> F32 {
  (top, below) = (F32(cell.top) / full_color, F32(cell.below) / F32(depth) / full_color)
  if self is :under { below } else { top + below * 0.01 }
}

// The soap that's on the surface, below it and bound to fat.
fn soap_strengths(soap: Soap, cell: Size) -> Vec3 {
  (loose, bound) = (soap.loose.items()[cell], soap.bound.items()[cell])
  vec3(
    F32(loose.top) / F32(saturated),
    F32(loose.below) / F32(saturated),
    F32(bound) / F32(soap.chemistry.fat),
  )
}

const deep_shade = srgb(0xd3dde8)

// The gauge is the key to these three colors, so they have to match its own in style.css.
const surface_soap = srgb(0x2fcf98)
const sunken_soap = srgb(0x2f7fb0)
const bound_soap = srgb(0xf0b445)

pub fn Layer.color(self, strengths: Vec3, milk: Rgb) -> Rgb {
  match self {
    :top => milk * pigments.tint(strengths)
    :under => deep_shade * pigments.tint(strengths)
    :soap => soap_color(strengths.map(strength => sqrt(saturate(strength))), milk)
  }
}

// The surface's soap is drawn in terraces, like the hills on a map, and it pulls straight down
// them.
fn soap_color(shown: Vec3, milk: Rgb) -> Rgb {
  beneath = milk.mix(bound_soap, shown.z).mix(sunken_soap, smoothstep(0.1, 0.8, shown.y) * 0.8)
  terraces = shown.x * 14
  level = (floor(terraces) + smoothstep(0.85, 1, fract(terraces))) / 14
  beneath.mix(surface_soap, smoothstep(0.03, 0.45, level)) * (1 - level * level * 0.65)
}
