// Which spellings are one name. server/members tells the Turkish ı and İ from i, so a name that
// someone has typed goes through here before it gets there.
//
// A name has three keys, each for one job. All of them ignore case, how an accent is typed, and
// Persian half spaces.
// - `case_key` is what an invitation is saved under. It tells the four i's apart.
// - `invitee_key` says which invitations are for one name. It makes the four i's one letter.
// - `member_key` says which members have one name. It does so too, but keeps `rare_forms` apart.
import error
import unicode
import server/members { Login, Member, Members }
import ./turkish_i { without_dots_on_i }

// ## Keys

// Spellings that server/members takes for one name have to share a key, and it has no function for
// that. `unicode.name_key` won't do, since Weiß and Weiss are two members. This key is saved, so it
// mustn't change.
pub fn case_key(name: Str) -> Text {
  unicode.nfc(unicode.fold_simple(unicode.nfc(without_joiners(name))))
}

fn without_joiners(name: Str) -> Text { name.replace("\u{200c}", "").replace("\u{200d}", "") }

pub fn invitee_key(name: Str) -> Text { with_one_i(case_key(name)) }

// Turns a `case_key` into an `invitee_key`. Simple folding has left İ as it was.
pub fn with_one_i(key: Str) -> Text { without_dots_on_i(key.replace("İ", "i")) }

// `case_key` turns these into s, k, ; and `, which server/members keeps them apart from.
const rare_forms: [Char] = ['ſ', '\u{212a}', '\u{37e}', '\u{1fef}']

// This key is itself a spelling of the name.
fn member_key(name: Str) -> Text {
  if name.is_ascii() { return name.trim().lower_ascii() }  // This is only for speed.

  var key = "", run = ""
  for c in without_joiners(name).trim().chars {
    if rare_forms.has(c) {
      key.add(invitee_key(replace(edit run, "")))
      key.push_char(c)
    } else {
      run.push_char(c)
    }
  }

  key + invitee_key(run)
}

// ## Finding a member

// Returns the name of each member that this spelling fits. Earlier releases let there be several.
//
// It reads every member. An index of our own would have to be filled by a change at start-up, and a
// server with a full disk has to start without one.
pub fn fitting(roll: Members, name: Str) -> List<Text> {
  key = member_key(name)
  roll.list().items.filter(member => member_key(member.name) == key).map(member => member.name)
}

// Whom a typed name means.
type Meaning =
  | exact(Member)  // server/members finds them by that spelling.
  | one(Text)      // It doesn't, and this is the name of the only member that it fits.
  | several        // It fits saved members who share a name, and so means none of them.
  | nobody

fn meaning_of(roll: Members, typed: Str) -> Meaning {
  if roll.by_name(typed) is some(member) { return :exact(member) }
  match fitting(roll, typed) {
    [] => :nobody
    [name] => :one(name)
    else => :several
  }
}

// Like `Members.by_name`, this finds nobody by an email address that isn't confirmed.
pub fn member_named(roll: Members, typed: Str) -> Member? {
  match meaning_of(roll, typed) {
    :exact(member) => member
    :one(name) => roll.by_name(name)
    :several | :nobody => none
  }
}

// Returns the login to give server/members for one that was typed.
pub fn login_for(roll: Members, take typed: Login) -> Login {
  match meaning_of(roll, typed.name) {
    :exact(_) | :several => typed
    :one(name) => Login(name, typed.password)

    // Wrong passwords are counted by spelling. A member's all count together, so these have to as
    // well, or a stranger could tell which names are taken.
    :nobody => Login(member_key(typed.name), typed.password)
  }
}

// Call this in the change that adds a member. If another has their name, it fails with 409 `taken`,
// just as server/members does.
pub fn check_is_unshared(roll: Members, added: members.NewMember) {
  if fitting(roll, added.name).size > 1 {
    fail error.with_server_kind(error.conflict(code: "taken"), :name_taken)
  }
}
