// Only Unicode's first two planes have letters with a case.
test "no character makes another order by changing its case" {
  for code in 0..0x20000 {
    typed = "{Char.of(u32(code)) else continue}"
    for other in [unicode.upper(typed), unicode.lower(typed), unicode.lower_simple(typed)] {
      if other != typed { expect order_key(other) == order_key(typed) }
    }
  }
}

fn has_property(code: Int, ranges: [Int]) -> Bool {
  ranges.chunks(2).any(range => range[0] <= code <= range[1])
}

test "a character makes another order just when it can be seen" {
  unseen = ["White_Space", "Default_Ignorable_Code_Point", "Control"].flat_map(name => {
    unicode.property_ranges(name) else panic("Unicode has these properties")
  })

  // Of the other planes, only the fifteenth has characters that can't be seen.
  plain = order_key("PO200")
  for codes in [(0, 0x20000), (0xe0000, 0xe2000)] {
    for code in codes.0..codes.1 {
      typed = "PO{Char.of(u32(code)) else continue}200"
      expect (order_key(typed) == plain) == has_property(code, unseen)
    }
  }
}
