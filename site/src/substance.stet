// The things that are conserved, and the tools that may add each. Only claims use these.
import ./liquid { Liquid }
import ./tools { Tool }

pub type Substance = red | yellow | blue | soap

// This doesn't look at the recipes, so that a slip in one of those is noticed.
pub spec fn Substance.is_carried_by(self, tool: Tool) -> Bool {
  match self {
    :red => tool is :dropper(:red | :purple)
    :yellow => tool is :dropper(:yellow | :green)
    :blue => tool is :dropper(:blue | :green | :purple)
    :soap => tool is :swab
  }
}

spec fn Substance.amount_in(self, liquid: Liquid) -> Int {
  match self {
    :red => liquid.red.amount()
    :yellow => liquid.yellow.amount()
    :blue => liquid.blue.amount()
    :soap => liquid.soap.amount()
  }
}

// Whether there's just as much as before, or more where something could have added it.
pub spec fn Substance.is_kept(self, before: Liquid, after: Liquid, has_source: Bool) -> Bool {
  gain = @amount_in(after) - @amount_in(before)
  gain == 0 or (gain > 0 and has_source)
}
