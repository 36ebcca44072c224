// What can be poured: a dish of one milk, or a pair of dishes.
import ./milk { Milk }

pub table Serving | label: Str {
  skim            | Milk.skim.label
  cream           | Milk.cream.label
  both            | "Both"
}

// The milk in each dish, from the left or from the top.
pub fn Serving.milks(self) -> List<Milk> {
  match self {
    :skim => [:skim]
    :cream => [:cream]
    :both => [:skim, :cream]
  }
}
