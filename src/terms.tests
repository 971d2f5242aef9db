// Only Unicode's first two planes have letters with a case.
test "no character makes another order by changing its case" {
  for code in 0..0x20000 {
    typed = "{Char.of(u32(code)) else continue}"
    for other in [unicode.upper(typed), unicode.lower(typed), unicode.lower_simple(typed)] {
      if other != typed { expect order_key(other) == order_key(typed) }
    }
  }
}
