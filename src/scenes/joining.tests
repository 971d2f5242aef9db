// Joining with a code, and what a stranger can do without one.
import json
import tasks
import unicode
import server/scenarios { anonymous, as_user, kill, start, wait }
import ./helpers {
  Parties, code_for, invite, join, join_body, log_in, password_of, refusal, sample, sign_up,
  sign_up_parties, try_login, with_server,
}

// ## Codes

test "a dealer can't join again under a name like the arbitrator's, and name that account"
    with scenarios {
  name = each("ard\u{430}", "ａｒｄａ", "arda.", "Ioom")
  with_server(() => {
    parties = sign_up_parties()
    joined = join(name, each(none, some(code_for("dirk"))))
    proposed = Parties { ..parties, arbitrator: as_user(name) }.try_propose()
    expect proposed.status() == 400 and proposed.text_at("error") == "unknown_member"
    expect refusal(joined) == "403 not_invited"
  })
}

test "a name that looks like an email address is refused, since no proposal could find it"
    with scenarios {
  name = each("loom@example.com", "Rugs @ Home")
  with_server(() => {
    expect refusal(invite(log_in("olga"), name)) == "400 bad_name"
    expect refusal(join(name, none)) == "403 not_invited"
    expect try_login(name).status() == 401
  })
}

const name_parts: [Str] = [
  "rug",
  "@",
  "example.com",
  " ",
  "-",
  "/",
  "7",
  "HALI",
  "İß",
  "e\u{301}",
  "فرش",
  "\u{200c}",
]

// Each picks one of `name_parts`.
type NamePicks = List<u8> where 1 <= it.size <= 4

test "whoever can join can be brought into a dispute by their name" (picks: NamePicks)
    with scenarios {
  name = picks.map(pick => name_parts[Int(pick) % name_parts.size]).join("")
  with_server(() => {
    parties = sign_up_parties()
    invited = invite(log_in("olga"), name)
    if invited.status() != 201 {
      expect refusal(invited) == "400 bad_name"
      expect not name.chars.all(c => unicode.is_letter(c) or c.is_digit())
      return
    }

    // For a name like "@", the usual password would be refused as too common.
    member = as_user(name).with_login(join(name, invited.text_at("code"), "wool and silk"))
    for (role, named) in [
      ("workshop", Parties { ..parties, workshop: member }),
      ("arbitrator", Parties { ..parties, arbitrator: member }),
    ] {
      expect member.get(named.propose()).text_at("role") == role
    }
  })
}

test "an invited name joins with its code, even after a crash, and only then can be named"
    with scenarios {
  with_server(() => {
    codes = ["dana", "loom", "arda"].map(name => code_for(name))
    kill()
    start([])
    parties = Parties {
      dealer: as_user("dana").with_login(join("dana", codes[0])),
      workshop: as_user("loom").with_login(join("loom", codes[1])),
      arbitrator: as_user("arda"),
    }

    expect refusal(parties.try_propose()) == "400 unknown_member"
    expect try_login("arda").status() == 401
    joined = join("ARDA", codes[2])
    expect joined.status() == 200 and joined.text_at("name") == "arda"
    expect parties.try_propose().status() == 201
  })
}

test "a join and a login can be sent as forms" with scenarios {
  with_server(() => {
    form = "name=dana&password=dana+password"
    for (path, body) in [("/join", "{form}&code={code_for("dana")}"), ("/login", form)] {
      dana = as_user("dana").with_login(anonymous().post(path, body, :form))
      expect dana.get("/disputes").status() == 200
    }
  })
}

test "an unknown field is ignored, and a join that's repeated with its key is refused"
    with scenarios {
  with_server(() => {
    invited = log_in("olga").post("/invitations", `{"name":"weft","note":"A weaver"}`)
    expect invited.status() == 201
    body = json.object()
      .put("name", "weft")
      .put("password", password_of("weft"))
      .put("code", invited.text_at("code"))
      .put("note", "A weaver")
      .finish()
    weft = anonymous().with_header("idempotency-key", "k")
    expect weft.post("/join", body).status() == 200
    expect refusal(weft.post("/join", body)) == "403 not_invited"
    expect try_login("weft").status() == 200
  })
}

test "a code works once, and a refused join doesn't use it up" with scenarios {
  with_server(() => {
    code = code_for("dirk")
    expect refusal(join("ard\u{430}", code)) == "403 not_invited"
    expect refusal(join("olga", code)) == "403 not_invited"
    expect refusal(join("dirk", code, "x")) == "400 bad_password"
    for body in ["", "\{}", "[]", `{"name":"dirk","password":"x","code":7}`, `{"name":"dirk"}`] {
      expect refusal(anonymous().post("/join", body)) == "403 not_invited"
    }

    expect join("dirk", code).status() == 200
    expect refusal(join("dirk", code, "another password")) == "403 not_invited"
    expect try_login("dirk").status() == 200
    expect try_login("dirk", "another password").status() == 401
  })
}

test "a new code ends the old one, and of two joins that send it at once, just one works"
    with scenarios {
  passwords = ["wool and silk", "cotton and jute"]
  with_server(() => {
    (ended, code) = (code_for(each("weft", "WEFT")), code_for("weft"))
    expect refusal(join("weft", ended)) == "403 not_invited"
    replies =
      simulate(only: [], () => tasks.map(passwords, password => join("weft", code, password)))
    expect replies.map(reply => reply.status()).sorted() == [200, 403]
    for at, reply in replies {
      if reply.status() == 403 { expect refusal(reply) == "403 not_invited" }
      expect (try_login("weft", passwords[at]).status() == 200) == (reply.status() == 200)
    }
  })
}

test "a code works for seven days, and the name can then be invited again" with scenarios {
  with_server(() => {
    (early, late) = (code_for("early"), code_for("late"))
    wait(7 * 24h - 1m)
    expect join("early", early).status() == 200
    wait(2m)
    expect refusal(join("late", late)) == "403 not_invited"
    expect join("late", code_for("late")).status() == 200
  })
}

test "whatever fails during a join, there's either the account or its unused code" with scenarios {
  with_server(() => {
    code = code_for("weft")
    first = simulate(() => join("weft", code))
    has_joined = try_login("weft").status() == 200
    if first.end is :status(200) { expect has_joined }
    expect join("weft", code, "cotton and jute").status() == if has_joined { 403 } else { 200 }
  })
}

test "of a join and a new invitation for its name sent at once, just one stands" with scenarios {
  with_server(() => {
    (olga, code) = (log_in("olga"), code_for("weft"))
    replies = simulate(only: [], () => tasks.map([true, false], is_join => {
      if is_join { join("weft", code) } else { invite(olga, "WEFT") }
    }))

    if replies[0].status() == 200 {
      expect refusal(replies[1]) == "409 taken"
    } else {
      expect refusal(replies[0]) == "403 not_invited"
      expect join("weft", replies[1].text_at("code")).text_at("name") == "WEFT"
    }
  })
}

test "repeating an invitation with its key doesn't end its code" with scenarios {
  with_server(() => {
    olga = log_in("olga").with_header("idempotency-key", "k")
    code = invite(olga, "weft").text_at("code")
    expect refusal(invite(olga, "weft")) == "409 already_done"
    expect join("weft", code).status() == 200
  })
}

test "a code doesn't open the account of an operator who has since been given its name"
    with scenarios {
  with_server(() => {
    code = code_for("oscar")
    start(["OPERATOR_NAME=Oscar"])
    expect refusal(join("oscar", code)) == "403 not_invited"
    expect try_login("oscar").status() == 401
  })
}

// ## Against a plain roll of members

// Each row is one name in two spellings. The test knows a name by its row, so it needs no rule for
// comparing them.
const spellings: [[Str; 2]] = [
  ["arda", "ARDA"],
  ["ard\u{430}", "Ard\u{410}"],
  ["Weiß", "WEIẞ"],
  ["weiss", "WEISS"],
  ["Zoé", "zoe\u{301}"],
  ["Işık", "IŞIK"],
  ["İpek", "ipek"],
  ["فرش\u{200c}ها", "فرشها"],
]

type NameNumber = Int where 0 <= it < spellings.size
data Spelled { number: NameNumber, is_first: Bool }

fn Spelled.text(self) -> Str {
  spellings[@number][if @is_first { 0 } else { 1 }]
}

// `issued` picks any code that has been given out, and `own` the last one for that name.
type CodePick = missing | made_up | issued(u8) | own

type JoiningStep =
  | invite(Spelled)
  | invite_as_member(Spelled)
  | join(Spelled, CodePick)
  | join_with_short_password(Spelled, CodePick)
  | four_days
  | crash

type JoiningSteps = List<JoiningStep> where it.size <= 16

data Issued { name: Spelled, code: Text, day: Int }
data Account { name: Text, password: Text }

// Who should be a member, by the rules alone.
data Roll { issued: List<Issued> = [], accounts: Map<NameNumber, Account> = Map(), day: Int = 0 }

fn Roll.last_issued(self, name: Spelled) -> Issued? {
  copy @issued.last_where(it => it.name.number == name.number)
}

fn Roll.join(edit self, name: Spelled, pick: CodePick, password: Str) {
  last = @last_issued(name)
  code: Text? = match pick {
    :missing => none
    :made_up => "0".repeat(64)
    :issued(at) => if @issued.is_empty() { none } else { @issued[Int(at) % @issued.size].code }
    :own => last?.code
  }

  reply = join(name.text(), code, password)
  if last is some(invited)
      and code == invited.code
      and @day < invited.day + 7
      and not @accounts.has(name.number) {
    if password.size < 8 {
      expect refusal(reply) == "400 bad_password"
    } else {
      expect reply.status() == 200 and reply.text_at("name") == invited.name.text()
      @accounts[name.number] = Account { name: invited.name.text(), password }
    }
  } else {
    expect reply.status() == 403 and reply.text_at("error") == "not_invited"
  }
}

test "a name has an account just when the operator invited it, and its code was used in time" (
  first: Spelled,
  steps: JoiningSteps,
) with scenarios {
  with_server(() => {
    (_, workshop) = (sign_up("dana"), sign_up("loom"))
    var roll = Roll {}
    for at, step in [JoiningStep.invite(first)] + steps {
      match step {
        :invite(name) => {
          reply = invite(log_in("olga"), name.text())
          if roll.accounts.has(name.number) {
            expect refusal(reply) == "409 taken"
          } else {
            roll.issued.push(Issued { name, code: reply.text_at("code"), day: roll.day })
          }
        }
        :invite_as_member(name) =>
          expect refusal(invite(log_in("dana"), name.text())) == "403 not_operator"
        :join(name, pick) => roll.join(name, pick, "password of step {at}")
        :join_with_short_password(name, pick) => roll.join(name, pick, "x")
        :four_days => {
          wait(4 * 24h)
          roll.day += 4
        }
        :crash => {
          kill()
          start([])
        }
      }
    }

    dealer = log_in("dana")  // Her first session may have run out.
    for number, names in spellings {
      proposed =
        Parties { dealer, workshop, arbitrator: as_user(names[1]) }.try_propose(sample("{number}"))
      if roll.accounts.get(number) is some(account) {
        expect proposed.text_at("arbitrator") == account.name
        expect try_login(names[0], account.password).status() == 200
      } else {
        expect refusal(proposed) == "400 unknown_member"
      }
    }
  })
}

// ## Strangers

test "a stranger can't get an account, and so can't store proposals" with scenarios {
  code: Str? = each(none, some(""), some("made-up"))
  with_server(() => {
    parties = sign_up_parties()
    joined = join("mallory", code)
    if joined.status() == 200 {
      _ = Parties { ..parties, dealer: as_user("mallory").with_login(joined) }.propose()
    }

    expect parties.workshop.get("/disputes").int_at("disputes.size") == 0
    expect refusal(joined) == "403 not_invited"
    expect try_login("mallory").status() == 401
    expect refusal(join("olga", code)) == "403 not_invited"
  })
}

// A member, the operator, someone who's invited, and a name that nobody has heard of.
const known_names: [Str] = ["dana", "olga", "weft", "mallory"]

type KnownName = Int where 0 <= it < known_names.size

// A stranger knows every name and id, but no password, token or code.
data Attempt { name: KnownName, code: Text?, is_form: Bool, has_key: Bool, has_forged_token: Bool }

test "whatever a stranger sends to any route, nothing is saved" (attempt: Attempt) with scenarios {
  with_server(() => {
    parties = sign_up_parties()
    id = parties.try_propose(sample("PO-2")).text_at("id")
    _ = invite(log_in("olga"), "weft")
    start([])  // Stopping saves when each session was last used.
    saved = scenarios.stored_rows()

    (name, code) = (known_names[attempt.name], attempt.code)
    var form = "name={name}&password=wool+and+silk", stranger = anonymous()
    if code is some(text) { form.add("&code={text.percent_encode()}") }
    if attempt.has_forged_token {
      stranger = stranger.with_header("authorization", "Bearer s_0")
    }

    if attempt.has_key { stranger = stranger.with_header("idempotency-key", "k") }
    for (method, pattern) in scenarios.served_routes() {
      path = pattern.replace(":id", id).replace(":round", "1")
      _ = stranger.call(method, path, parties.body_of(sample()))
      _ = if attempt.is_form {
        stranger.call(method, path, form, :form)
      } else {
        stranger.call(method, path, join_body(name, code, "wool and silk"))
      }
    }

    start([])
    expect scenarios.stored_rows() == saved
  })
}
