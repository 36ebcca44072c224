// What the dish can be filled with.
import shading { Rgb, srgb }
import ./soap { Chemistry }
import ./tension { saturated }

// `drag` is how quickly a current dies away, for each second. `lumps` is how many thick and thin
// patches fit along the dish's radius, which sets the size of the curls at the edge of a burst.
pub table Milk | label: Str  | drag: F32 | lumps: F32 {
  skim         | "Skim milk" | 0.35      | 5.5
  cream        | "Cream"     | 0.6       | 8.5
}

pub fn Milk.chemistry(self) -> Chemistry {
  match self {
    :skim => Chemistry { fat: saturated / 2, sinking: 35, surfacing: 25, binding: 100 }
    :cream => Chemistry { fat: saturated * 3, sinking: 50, surfacing: 25, binding: 200 }
  }
}

pub fn Milk.color(self) -> Rgb {
  match self {
    :skim => srgb(0xf3f7fa)
    :cream => srgb(0xfdf8ea)
  }
}
