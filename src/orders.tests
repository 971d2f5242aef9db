// Only Unicode's first two planes have letters with a case.
test "no character makes another order by changing its case" {
  for code in 0..0x20000 {
    typed = "{Char.of(u32(code)) else continue}"
    for other in [unicode.upper(typed), unicode.lower(typed), unicode.lower_simple(typed)] {
      if other != typed { expect order_key(other) == order_key(typed) }
    }
  }
}

fn has_property(code: Int, ranges: [Int]) -> Bool {
  ranges.chunks(2).any(range => range[0] <= code <= range[1])
}

test "a character makes another order just when it can be seen" {
  by_property = ["White_Space", "Default_Ignorable_Code_Point", "Control"].flat_map(name => {
    unicode.property_ranges(name) else panic("Unicode has these properties")
  })

  formats = unicode.category_ranges("Cf") else panic("Unicode has format characters")
  blanks = [0x2800, 0xfffc, 0x13441, 0x13442, 0x16fe4, 0x1d159].flat_map(code => [code, code])
  unseen = by_property + formats + blanks

  // Of the other planes, only the fifteenth has characters that can't be seen.
  plain = order_key("PO200")
  for codes in [(0, 0x20000), (0xe0000, 0xe2000)] {
    for code in codes.0..codes.1 {
      typed = "PO{Char.of(u32(code)) else continue}200"
      expect (order_key(typed) == plain) == has_property(code, unseen)
    }
  }
}

// The four i's, and letters whose capitals are spelled in other ways.
const letters = "iıIİîịįÍeÉßǰΐς"

// Marks that go above or below a letter. The first is the dot of an İ.
const marks = "\u{307}\u{301}\u{302}\u{323}\u{328}"

// `letter` picks one of `letters`, and each of `accents` one of `marks`.
data Accented { letter: u8, accents: List<u8> } where accents.size <= 3

fn pick(choices: Str, at: u8) -> Char { choices.char_list()[Int(at) % choices.char_count()] }

fn spell(word: [Accented]) -> Text {
  var text = ""
  for accented in word {
    text.push_char(pick(letters, accented.letter))
    for accent in accented.accents { text.push_char(pick(marks, accent)) }
  }

  text
}

test "however its accents are typed, an order is the same in either case, Turkish or not" (
  word: List<Accented>,
) {
  order = spell(word)
  for typed in [order, unicode.nfc(order), unicode.nfd(order)] {
    for other in [
      unicode.upper(typed),
      unicode.lower(typed),
      unicode.upper(typed.replace("i", "İ")),
      unicode.lower(typed.replace("I", "ı").replace("İ", "i")),
    ] {
      expect order_key(other) == order_key(order)
    }
  }
}

test "every accent makes another order, except for a dot on an i" {
  for letter in ["i", "I", "ı", "İ", "z", "iz"] {
    for mark in marks.chars {
      is_dotted_i = mark == '\u{307}' and not letter.ends_with("z")
      expect (order_key("{letter}{mark}") == order_key(letter)) == is_dotted_i
    }
  }
}
