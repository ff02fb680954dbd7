// What `with_strays` says about the lines that come after a line of cuts.
part of card_file

// As in any file, each line's number is greater than those before it.
pub spec fn are_numbered_in_order(lines: [Field]) -> Bool {
  every later in 0..lines.size {
    every earlier in 0..later { lines[earlier].line < lines[later].line }
  }
}

// A line's value makes no difference to these complaints.
pub proof fn strays_ignore_values(one: CardLines, other: CardLines, first: Mistake, end: Int) {
  require 1 <= end <= one.size == other.size
  require every at in 0..one.size {
    one[at].line == other[at].line
      and one[at].hidden_break == other[at].hidden_break
      and is_stray(one, at, first) == is_stray(other, at, first)
  }

  decreases end
  claim strays_before(one, first, end) == strays_before(other, first, end)

  if end > 1 {
    strays_ignore_values(one, other, first, end - 1)
    prove range_list(1, end) == range_list(1, end - 1) + [end - 1]
  }
}
