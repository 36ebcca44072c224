// Dye and soap are counted in whole units, so that rounding can't create or lose any.

// The most that one layer of one cell can hold.
pub const capacity = 1 << 28

// The share that stands for all of an amount.
pub const whole = 1 << 14

// The layer below is this many times as deep as the top one, and so that many times as slow.
pub const depth = 3

pub type Amount = i32 where 0 <= it <= capacity
pub type Share = i32 where 0 <= it <= whole

// What one cell holds of one substance, in the top layer and in the deeper one below it.
pub data Cell { top: Amount = 0, below: Amount = 0 }

pub fn Cell.both(self) -> i32 { @top + @below }

pub spec fn total(cells: [Cell]) -> Int { cells.sum(cell => cell.both()) }

// It's worked out in two halves, because a GPU is slow with products of more than 32 bits.
pub fn portion(amount: Amount, share: Share) -> Amount {
  claim result == amount * share / whole

  amount / whole * share + amount % whole * share / whole
}

// Moves as much of `wanted` as one place can give and the other can hold.
pub fn transfer(edit from: Amount, edit to: Amount, wanted: Amount) {
  claim from + to == old from + old to
  claim to - old to == min(wanted, min(old from, capacity - old to))

  moved = min(wanted, min(from, capacity - to))
  from -= moved
  to += moved
}

pub fn to_amount(units: F32) -> Amount { i32(units.to_int_clamped(0, capacity)) }

pub fn to_share(fraction: F32) -> Share { i32((fraction * F32(whole)).to_int_clamped(0, whole)) }
