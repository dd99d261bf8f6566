// The game's counts of ticks and of charge.

// This is the only panic that a tick can have. A clock would take billions of years to reach it.
pub fn count_overflowed() -> never { panic("a count has outgrown an Int") }

pub fn raise(edit count: Int, amount: Int = 1) {
  count = count.checked_add(amount) else count_overflowed()
}
