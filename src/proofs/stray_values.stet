// Why the complaints about stray lines don't depend on how a card's codes are spelled.
part of strays

pub proof fn values_are_ignored(
  one: [Field],
  other: [Field],
  held_back: Str?,
  first: [Mistake],
  second: [Mistake],
) {
  require one.size == other.size
  require every at in 0..one.size {
    one[at].line == other[at].line
      and one[at].hidden_break == other[at].hidden_break
      and is_stray(one, at) == is_stray(other, at)
  }

  require are_complaints(first, one, held_back, one.size)
  require are_complaints(second, other, held_back, other.size)
  claim first == second

  same_positions(one, other, one.size)
}

proof fn same_positions(one: [Field], other: [Field], end: Int) {
  require every at in 0..end { is_stray(one, at) == is_stray(other, at) }
  decreases end
  claim positions(one, end) == positions(other, end)

  if end > 1 { same_positions(one, other, end - 1) }
}
