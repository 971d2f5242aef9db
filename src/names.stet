// Which spellings are one member's name. server/members tells the Turkish ı and İ from i, so a name
// that someone has typed goes through here before it gets there.
import error
import unicode
import server/members { Members }
import ./turkish_i { without_dots_on_i }

// Spellings that server/members takes for one name have to share a key, and it has no function for
// that. `unicode.name_key` won't do, since Weiß and Weiss are two members. Invitations are saved
// under this key, so it mustn't change.
pub fn case_key(name: Str) -> Text {
  unicode.nfc(unicode.fold_simple(unicode.nfc(without_joiners(name))))
}

fn without_joiners(name: Str) -> Text { name.replace("\u{200c}", "").replace("\u{200d}", "") }

// Makes the four i's of a `case_key` one letter. Simple folding has left İ as it was.
pub fn with_one_i(key: Str) -> Text { without_dots_on_i(key.replace("İ", "i")) }

// `case_key` turns these into s, k, ; and `, which server/members keeps them apart from.
const rare_forms: [Char] = ['ſ', '\u{212a}', '\u{37e}', '\u{1fef}']

// Two spellings are one member's name if they have the same key, which is itself a spelling of it.
fn member_key(name: Str) -> Text {
  if name.is_ascii() { return name.trim().lower_ascii() }  // This is only for speed.

  var key = "", run = ""
  for c in without_joiners(name).trim().chars {
    if rare_forms.has(c) {
      key.add(with_one_i(case_key(replace(edit run, ""))))
      key.push_char(c)
    } else {
      run.push_char(c)
    }
  }

  key + with_one_i(case_key(run))
}

// Returns the name of each member that this spelling fits. Earlier releases let there be several.
//
// It reads every member. An index of our own would have to be filled by a change at start-up, and a
// server with a full disk has to start without one.
pub fn fitting(roll: Members, name: Str) -> List<Text> {
  key = member_key(name)
  roll.list().items.filter(member => member_key(member.name) == key).map(member => member.name)
}

// Returns the spelling under which server/members finds whoever this name means.
pub fn respelled(roll: Members, name: Str) -> Text {
  if roll.by_name(name) is not none { return name }
  match fitting(roll, name) {
    // Wrong passwords are counted by spelling. A member's all count together, so these have to as
    // well, or a stranger could tell which names are taken.
    [] => member_key(name)
    [only] => only
    else => name
  }
}

// Call this in the change that adds a member. If another has their name, it fails with 409 `taken`,
// just as server/members does.
pub fn check_is_unshared(roll: Members, added: members.NewMember) {
  if fitting(roll, added.name).size > 1 {
    fail error.with_server_kind(error.conflict(code: "taken"), :name_taken)
  }
}
