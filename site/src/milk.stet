// What the dish can be filled with.
import shading { Rgb, srgb }
import ./soap { Chemistry }
import ./tension { saturated }

// `drag` is how quickly a current dies away, for each second. `thickness` is how much of its speed
// a cell shares with its neighbors in a tick, which smooths out the smallest eddies. `lumps` is how
// many patches of good and poor grip fit along the dish's radius, which sets the size of the curls.
pub table Milk | label: Str  | drag: F32 | thickness: F32 | lumps: F32 {
  skim         | "Skim milk" | 0.35      | 0.02           | 6.0
  cream        | "Cream"     | 0.6       | 0.035          | 8.5
}

pub fn Milk.chemistry(self) -> Chemistry {
  match self {
    :skim => Chemistry { fat: saturated / 2, sinking: 35, surfacing: 25, binding: 100 }
    :cream => Chemistry { fat: saturated * 3, sinking: 50, surfacing: 25, binding: 200 }
  }
}

pub fn Milk.color(self) -> Rgb {
  match self {
    :skim => srgb(0xf3f7fa)
    :cream => srgb(0xfdf8ea)
  }
}
