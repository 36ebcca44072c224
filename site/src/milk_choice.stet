// What can be chosen for a fresh tray: one dish of either milk, or a pair with both.
import ./milk { Milk }

pub table MilkChoice | label: Str {
  skim               | Milk.skim.label
  cream              | Milk.cream.label
  both               | "Both"
}

// The milk in each dish, from the left or from the top.
pub fn MilkChoice.milks(self) -> List<Milk> {
  match self {
    :skim => [:skim]
    :cream => [:cream]
    :both => [:skim, :cream]
  }
}
