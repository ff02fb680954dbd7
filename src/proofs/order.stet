// Why comparing each entry with the next, in order of code, settles how every two entries compare.
part of table

// These are all of the table's codes, from the lowest up, and their lengths.
spec fn lists_entries(table: Table, codes: [Code], lengths: [Length]) -> Bool {
  codes.size == lengths.size
    and (every high in 0..codes.size {
      every low in 0..high { codes[low] < codes[high] }
    })
    and (every code, _ in table.depths { codes.has(code) })
    and every at, code in codes {
      table.depths.get(code) is some(entry) and entry.length == lengths[at]
    }
}

// The lengths before `end` all go the way that the first two do.
spec fn is_run(lengths: [Length], end: Int) -> Bool {
  end <= lengths.size and every high in 0..end {
    every low in 0..high {
      follows(lengths[low], lengths[high], lengths[0] < lengths[1])
    }
  }
}

proof fn run_is_in_order(table: Table, codes: [Code], lengths: [Length], end: Int, last: Int) {
  require lists_entries(table, codes, lengths), 0 <= end, is_run(lengths, end)
  require end == codes.size or last < codes[end]
  claim table.is_in_order_up_to(last)
}

proof fn turn_breaks_order(table: Table, codes: [Code], lengths: [Length], at: Int) {
  require lists_entries(table, codes, lengths), 1 <= at < codes.size
  require not follows(lengths[at - 1], lengths[at], lengths[0] < lengths[1])
  claim not table.is_in_order_up_to(codes[at]) and not table.is_in_order()

  // The first two entries rule out one way.
  prove table.depths.has(codes[0]) and table.depths.has(codes[1])

  // The two at the turn rule out the other.
  prove table.depths.has(codes[at - 1]) and table.depths.has(codes[at])
}
