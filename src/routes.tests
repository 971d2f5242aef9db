import unicode
import ./orders { order_key }

fn can_be_proposed(order: Str) -> Bool {
  rest = `"currency":"EUR","workshop":"","arbitrator":"","claims":{"a":{"kind":"other","amount":1}}`
  json.try_decode<Proposal>("\{\"order\":{json.quote(order)},{rest}}") is not none
}

test "an order may have any character but those that break a line or control a terminal" {
  for code in 0..0x20000 {
    c = Char.of(u32(code)) else continue
    is_harmful =
      c != '\t' and unicode.category(c) is :control | :line_separator | :paragraph_separator
    for order in ["{c}PO", "P{c}O", "PO{c}"] { expect can_be_proposed(order) == not is_harmful }
  }
}

test "an order is refused if nothing in it would tell it from a blank one" {
  for codes in [(0, 0x20000), (0xe0000, 0xe2000)] {
    for code in codes.0..codes.1 {
      order = " {Char.of(u32(code)) else continue}\t"
      expect can_be_proposed(order) == (order_key(order) != order_key(" "))
    }
  }
}
