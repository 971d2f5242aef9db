// Which spellings find a member, and that none gets a second account.
import server/scenarios { as_user, start, wait }
import ./helpers {
  Parties, code_for, invite, join, log_in, password_of, refusal, sign_up, sign_up_parties,
  try_login, with_server,
}

test "a Turkish name is found in capitals, and can't be given out twice" with scenarios {
  with_server(() => {
    (olga, parties) = (log_in("olga"), sign_up_parties())
    joined = join("HALI", code_for("Halı"))
    expect joined.text_at("name") == "Halı"
    for name in ["HALI", "halı", "Hali"] {
      expect try_login(name, password_of("HALI")).text_at("id") == joined.text_at("id")
    }

    expect parties.workshop_named("HALI") == "Halı"
    hali = as_user("Halı").with_login(joined)
    expect hali.get("/disputes").int_at("disputes.size") == 1
    expect refusal(Parties { ..parties, workshop: hali, arbitrator: as_user("HALI") }.try_propose())
      == "400 same_member"
    for name in ["HALI", "halİ"] { expect refusal(invite(olga, name)) == "409 taken" }

    start(["OPERATOR_NAME=HALI"])
    expect try_login("HALI", "olga password").status() == 401
    expect try_login("HALI").int_at("role") == 0
    expect join("ipek", code_for("İpek")).text_at("name") == "İpek"

    (ended, code) = (code_for("Işık"), code_for("IŞIK"))
    expect refusal(join("Işık", ended)) == "403 not_invited"
    expect join("Işık", code).text_at("name") == "IŞIK"
    for name in ["Gül", "Gul"] { expect join(name, code_for(name)).text_at("name") == name }
  })
}

// Each row is one letter, in several spellings. The test knows a name by its rows.
const letters: [[Str; 6]] = [
  ["i", "I", "ı", "İ", "I\u{307}", "i\u{307}"],
  ["î", "Î", "i\u{302}", "ı\u{302}", "İ\u{302}", "I\u{302}"],
  ["ş", "Ş", "s\u{327}", "S\u{327}", "ş", "Ş"],
  ["s", "S", "s", "S", "s", "S"],
  ["ß", "ẞ", "ß", "ẞ", "ß", "ẞ"],
]

type LetterNumber = Int where 0 <= it < letters.size
type Form = Int where 0 <= it < 6

// A letter, and how it's typed at each of the five places that take a name.
data Letter { number: LetterNumber, forms: [Form; 5] }
type Word = List<Letter> where 1 <= it.size <= 3

fn spell(word: [Letter], place: Int) -> Text {
  word.map(letter => letters[letter.number][letter.forms[place]]).join("")
}

test "any spelling of a name finds its member, and none gets another account" (
  word: Word,
  other: Word,
) with scenarios {
  name = spell(word, 0)
  with_server(() => {
    parties = sign_up_parties()
    ended = code_for(spell(word, 4))
    code = code_for(name)
    expect refusal(join(spell(word, 4), ended)) == "403 not_invited"
    expect join(spell(word, 1), code, "wool and silk").text_at("name") == name

    invited = invite(log_in("olga"), spell(other, 0))
    if other.map(it => it.number) == word.map(it => it.number) {
      expect refusal(invited) == "409 taken"
    } else {
      expect join(spell(other, 1), invited.text_at("code"), "cotton and jute").status() == 200
    }

    for _ in 0..2 {
      expect try_login(spell(word, 2), "wool and silk").text_at("name") == name
      expect parties.workshop_named(spell(word, 3)) == name
      expect refusal(invite(log_in("olga"), spell(word, 4))) == "409 taken"
      start(["OPERATOR_NAME={spell(word, 4)}"])
    }
  })
}

test "a server starts on a full disk, and a failed save loses no spelling of a name"
    with scenarios {
  (fault, restarts) =
    each<(scenarios.DiskFault, Bool)>((:full, true), (:full, false), (:error, false))
  with_server(() => {
    parties = sign_up_parties()
    _ = sign_up("Halı")
    scenarios.set_disk_fault(fault)
    if restarts { start([]) }
    expect parties.try_propose().status() >= 500
    expect parties.dealer.get("/disputes").status() == 200

    scenarios.set_disk_fault(:ok)
    wait(1m)
    expect parties.workshop_named("HALI") == "Halı"
  })
}

// They're other characters to server/members, so a saved member may differ from another by one.
test "a rare form of an ASCII character makes another name" with scenarios {
  (plain, rare) = each(("s", "ſ"), ("k", "\u{212a}"), (";", "\u{37e}"), ("`", "\u{1fef}"))
  with_server(() => {
    parties = sign_up_parties()
    for form in [plain, rare] {
      expect parties.workshop_named("I{form}") == "400 unknown_member"
      expect join("ı{form}", code_for("ı{form}")).status() == 200
      expect parties.workshop_named("I{form}") == "ı{form}"
    }
  })
}

// If a name that nobody has were slowed in another way, a stranger could tell which are taken.
test "wrong passwords count together for all of a name's spellings, whether or not it's taken"
    with scenarios {
  is_taken = each(true, false)
  with_server(() => {
    if is_taken { _ = sign_up("Halı") }
    for _ in 0..6 { expect try_login("Halı", "a guess").status() == 401 }
    for name in ["HALI", "halİ", "hali\u{307}"] {
      began = Clock.now()
      expect try_login(name, "a guess").status() == 401
      expect Clock.now() - began > 1s
    }
  })
}
