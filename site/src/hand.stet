// Who is holding a tool. Each finger or mouse is a pointer, and the show has many hands.
// `dotting` taps drops in for a person, and so leaves their other hands free.
pub type Hand = pointer(Int) | keyboard | dotting | show(Int)

pub fn Hand.is_a_persons(self) -> Bool { self is not :show(_) }
