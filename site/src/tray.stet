// What's poured at one time, and then goes away and comes back as one.
import ./dishful { Dishful }
import ./tally { Tally }

pub data Tray { dishful: Dishful, dabs: Size = 0 }

// All that the page says of one dish.
pub data Reading { tally: Tally = Tally {}, dabs: Size = 0, full_after: Size? = none }

pub fn Tray.note(edit self, tally: Tally) {
  if tally.phase() is :spent and @dishful.full_after is none { @dishful.full_after = @dabs }
}

pub fn Tray.reading(self, tally: Tally) -> Reading {
  Reading { tally, dabs: @dabs, full_after: @dishful.full_after }
}
