// What the dish can be filled with.
import ./soap { Chemistry }
import ./tension { saturated }

// `drag` is how quickly a current dies away, for each second. `lumps` is how many thick and thin
// patches fit along the dish's radius, which sets the size of the curls at the edge of a burst.
pub table Milk | label: Str  | drag: F32 | lumps: F32 {
  skim         | "Skim milk" | 0.8       | 8.0
  cream        | "Cream"     | 1.3       | 12.0
}

pub fn Milk.chemistry(self) -> Chemistry {
  match self {
    :skim => Chemistry { fat: saturated / 2, sinking: 80, surfacing: 40, binding: 200 }
    :cream => Chemistry { fat: saturated * 5, sinking: 110, surfacing: 40, binding: 600 }
  }
}
