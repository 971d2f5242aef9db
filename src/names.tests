import server/saved_state
import ./state { database }

// Whether server/members takes these for one name, or none if it wouldn't allow the first.
fn is_one_member(a: Str, b: Str) -> Bool? {
  var tx = saved_state.fake_tx("", Moment.epoch())
  _ = members.add_account(edit tx, a, members.no_password(), database) catch _ { return none }
  tx.members.by_name(b) is not none
}

// server/members keeps these apart from s, k and their like. `case_key` doesn't.
const folds_to_ascii: [Char] = ['ſ', 'ẛ', '\u{212a}', '\u{37e}', '\u{1fef}']

test "two spellings share an invitation just when they would be one member" {
  for number in 0..0x2_0000 {
    c = Char.of(u32(number)) else continue
    name = "x{c}"
    for other in [
      "x{unicode.upper_char(c)}",
      unicode.lower(name),
      unicode.fold_full(name),
      unicode.nfd(name),
    ] {
      if other == name { continue }
      is_one = is_one_member(name, other) else continue
      expect (case_key(name) == case_key(other)) == (is_one or folds_to_ascii.has(c))
    }
  }
}

test "two spellings are one name just when server/members says so, or they differ in an i" {
  for number in 0..0x2_0000 {
    c = Char.of(u32(number)) else continue
    name = "x{c}"
    for other in [
      "x{unicode.upper_char(c)}",
      unicode.lower(name),
      unicode.fold_full(name),
      unicode.nfd(name),
    ] {
      if other == name { continue }
      is_one = is_one_member(name, other) else continue
      is_i = c is 'i' | 'I' | 'ı' | 'İ'
      expect (member_key(name) == member_key(other)) == (is_one or is_i)

      // A name that nobody has is looked up by its key, which mustn't be another name.
      expect member_key(member_key(name)) == member_key(name)
    }
  }
}
