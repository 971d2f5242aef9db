// The rule that i, I, ı and İ are one letter, which holds for both orders and members' names.
import unicode

// Turkish pairs ı with I and i with İ, so all four have to be one letter. Unicode's lower case of İ
// is an i with a dot added, which may stand anywhere among that i's accents.
pub fn without_dots_on_i(lowered: Str) -> Text {
  var plain = "", is_on_i = false
  for c in unicode.nfd(lowered.replace("ı", "i")).chars {
    if unicode.category(c) is not :nonspacing_mark { is_on_i = c == 'i' }
    if not (is_on_i and c == '\u{307}') { plain.push_char(c) }
  }

  plain
}
