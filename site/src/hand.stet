// Who is holding a tool. Each finger or mouse is a pointer, and the show has many hands.
pub type Hand = pointer(Int) | keyboard | show(Int)
