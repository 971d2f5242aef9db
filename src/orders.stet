// Which references a proposal may give for an order, and which of them name the same one.
import unicode
import ./turkish_i { without_dots_on_i }

// A saved order may have any character, since earlier releases took them all.
pub type OrderReference = Text
  where not it.is_blank() and it.char_count() <= 80, "must have 1 to 80 characters"

// What a proposal may name.
pub type NewOrder = OrderReference
  where not it.chars.any(c => is_barred(c)), "can't have a line break or a control character",
    not it.chars.all(c => is_unseen(c)), "must have a character that can be seen"

// These could break the line that an order is printed on, or control a terminal. A tab does
// neither.
fn is_barred(c: Char) -> Bool {
  c != '\t' and unicode.category(c) is :control | :line_separator | :paragraph_separator
}

// Two references name the same order if they have the same key, which ignores case and all that
// can't be seen.
pub fn order_key(order: Str) -> Text {
  visible = unicode.split_where(order, c => is_unseen(c)).join("")
  without_dots_on_i(unicode.name_key(visible))
}

// These are drawn as nothing or as a gap, though Unicode calls them symbols, letters or marks: the
// blank Braille cell, the object replacement character, two Egyptian blanks, the Khitan filler and
// the null notehead.
const blanks: [Char] = ['\u{2800}', '\u{fffc}', '\u{13441}', '\u{13442}', '\u{16fe4}', '\u{1d159}']

fn is_unseen(c: Char) -> Bool {
  c.is_space()
    or unicode.is_default_ignorable(c)
    or unicode.category(c) is :control | :format
    or blanks.has(c)
}
