import server/saved_state
import ./state { database }

// Whether server/members takes these for one name, or none if it wouldn't allow the first.
fn is_one_member(a: Str, b: Str) -> Bool? {
  var tx = saved_state.fake_tx("", Moment.epoch())
  _ = members.add_account(edit tx, a, members.no_password(), database) catch _ { return none }
  tx.members.by_name(b) is not none
}

// A name and a spelling of it in another case or form. `c` is the character that they differ in.
data Pair { c: Char, name: Text, other: Text, is_one_member: Bool }

// Returns the pairs for every character that server/members allows in a name. Only Unicode's first
// two planes have letters with a case.
fn all_pairs() -> List<Pair> {
  var pairs = List<Pair>()
  for number in 0..0x2_0000 {
    c = Char.of(u32(number)) else continue
    name = "x{c}"
    for other in [
      "x{unicode.upper_char(c)}",
      unicode.lower(name),
      unicode.fold_full(name),
      unicode.nfd(name),
    ] {
      if other == name { continue }
      pairs.push(Pair { c, name, other, is_one_member: is_one_member(name, other) else continue })
    }
  }

  pairs
}

// This doesn't use `rare_forms`, or a slip there would change the test too. The rare form may be in
// either spelling, since ẛ can also be typed as ſ and a dot.
fn Pair.has_rare_form(self) -> Bool {
  (@name + @other).chars.any(c => c is 'ſ' | '\u{212a}' | '\u{37e}' | '\u{1fef}')
}

test "two spellings share an invitation just when they would be one member" {
  for pair in all_pairs() {
    expect (case_key(pair.name) == case_key(pair.other))
      == (pair.is_one_member or pair.has_rare_form())
  }
}

test "two spellings are one name just when server/members says so, or they differ in an i" {
  for pair in all_pairs() {
    key = member_key(pair.name)
    is_i = pair.c is 'i' | 'I' | 'ı' | 'İ'
    expect (key == member_key(pair.other)) == (pair.is_one_member or is_i)

    // A login with a name that nobody has is tried under its key, which mustn't be another name.
    expect member_key(key) == key
  }
}
