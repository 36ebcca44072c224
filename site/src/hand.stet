// Who is holding a tool. Each finger or mouse is a pointer, and the show has many hands.
pub type Hand = pointer(Int) | keyboard | show(Int)

pub fn Hand.is_a_persons(self) -> Bool { self is not :show(_) }
