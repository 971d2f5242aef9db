// The server on the data folders that earlier releases wrote.
import json
import tasks
import server/scenarios { as_user, start, wait }
import ../main
import ../offer { Offer }
import ../samples { sample_offer }
import ../terms { Amount, ClaimName }
import ./helpers {
  Parties, argue, both_sides, code_for, forged_end, invite, join, late_only, log_in, offer_on_late,
  omar_settings, password_of, refusal, sample, seal, split_ruling, try_login, usual_ruling,
}

// Starts the server on an earlier release's data folder, two hours after its first row was saved.
fn with_saved(folder: [(Str, [u8])], scene: fn(Parties)) {
  paths = folder.map(((name, _)) => "data/{name}")
  files = List.filled_by(paths.size, at => (paths[at][..], folder[at].1))
  scenarios.run(main.main, autostart: false, files: files, () => {
    wait(2h)
    start([])
    scene(Parties { dealer: log_in("dana"), workshop: log_in("loom"), arbitrator: log_in("arda") })
  })
}

// Returns the path of the dealer's dispute whose order was typed just like this.
fn Parties.path_by_order(self, order: Str) -> Text {
  listing = @dealer.get("/disputes")
  for at in 0..listing.int_at("disputes.size") {
    if listing.text_at("disputes.{at}.order") == order {
      return "/disputes/{listing.text_at("disputes.{at}.id")}"
    }
  }

  panic("no dispute has that order")
}

fn Parties.expect_replies(self, lines: Str, updated: fn(Str) -> Text) {
  for line in lines.lines() {
    (name, request) = line.cut(' ')
    (path, reply) = (request else panic("a line has a path")).cut(' ')
    client = [@dealer, @workshop, @arbitrator].first_where(it => it.name == name)
      else panic("a line names one of the three")
    expect client.get(path).body == updated(reply else panic("a line has a reply"))
  }
}

// Adds `waiting_for` to a saved overview.
fn with_waiting_for(reply: Str) -> Text {
  if not reply.starts_with(`{"id":`) { return reply }
  overview = json.parse(reply)
  awaited = saved_waiting_for(overview.at("order").text(), overview.at("role").text())
  reply.replace(`,"opened_at":`, ",\"waiting_for\":{awaited},\"opened_at\":")
}

table saved_waiting_for(order: Str, role: Str) -> Str {
  "Proposed"            | _        => `["workshop","arbitrator"]`
  "Tied" or "Sealed"    | "dealer" => `["workshop"]`
  "Sealed" or "Hearing" | _        => both_sides
  "Half accepted" or "Arbitrating" or "Silent" or "Heard" | _ => `["arbitrator"]`
  else                             => `[]`
}

// ## Saved duplicates

// The data folder of a release that told orders apart by their inner spacing. dana has filed "late"
// against loom six times: PO 200 and PO200 are settled at 500, PO 400 and PO400 are proposed, and
// in PO 500 and PO500 she has sealed 400 in round 1.
const saved_duplicates = embed "../../test/saved_duplicates/"

test "saved duplicates keep their statements and offers, and can be carried on" with scenarios {
  with_saved(saved_duplicates, parties => {
    expect parties.dealer.get("/disputes").int_at("disputes.size") == 6
    for (order, statement) in [
      (
        "PO 200",
        `{"order":"PO 200","currency":"EUR","payer":"loom","payee":"dana","settled_at":"2027-03-01T09:00:00.123Z","lines":[{"name":"late","kind":"late_delivery","claimed":1000,"amount":500,"basis":{"negotiated_in_round":1}}],"total":500}`,
      ),
      (
        "PO200",
        `{"order":"PO200","currency":"EUR","payer":"loom","payee":"dana","settled_at":"2027-03-01T09:00:00.169Z","lines":[{"name":"late","kind":"late_delivery","claimed":1000,"amount":500,"basis":{"negotiated_in_round":1}}],"total":500}`,
      ),
    ] {
      expect parties.workshop.get("{parties.path_by_order(order)}/statement").body == statement
    }

    for order in ["PO 400", "PO400"] {
      expect parties.settle_late(parties.path_by_order(order)).int_at("total") == 500
    }

    // Of the two that are in round 1, an offer ends one, and deadlines and a ruling end the other.
    (sealed, ruled) = (parties.path_by_order("PO 500"), parties.path_by_order("PO500"))
    expect seal(parties.workshop, sealed, 1, offer_on_late(600)).int_at("settled.late.amount")
      == 500
    for _ in 1..=3 { wait(72h + 1m) }
    expect parties.arbitrator.post("{ruled}/ruling", `{"awards":{"late":"dealer"}}`).status() == 200
    expect parties.workshop.get("{ruled}/statement").int_at("total") == 400
  })
}

test "a claim with saved duplicates is refused until all of them are canceled" with scenarios {
  with_saved(saved_duplicates, parties => {
    expect refusal(parties.try_propose(late_only("P O200"))) == "409 already_filed"
    expect parties.workshop.post("{parties.path_by_order("PO 400")}/cancel", "").status() == 200
    expect refusal(parties.try_propose(late_only("PO 400"))) == "409 already_filed"

    other = parties.path_by_order("PO400")
    expect parties.workshop.post("{other}/accept", "").status() == 200
    if each(true, false) {
      expect parties.arbitrator.post("{other}/accept", "").int_at("stage.round") == 1
      expect refusal(parties.try_propose(late_only("PO 400"))) == "409 already_filed"
    } else {
      expect parties.arbitrator.post("{other}/cancel", "").status() == 200
      expect parties.try_propose(late_only("PO 400")).status() == 201
    }
  })
}

// ## Saved disputes at every stage

// The data folder of an earlier release, with ten disputes whose orders say how far each has got.
// Never write it again with newer code, since it stands for what's already on people's disks.
const saved_stages = embed "../../test/saved_stages/"

// What that release showed of them. Each line has a member's name, a path and the reply.
const saved_replies: Str = embed "../../test/saved_stages.replies"

fn Parties.expect_saved_replies(self) {
  @expect_replies(saved_replies, reply => with_waiting_for(with_hearing_and_ruling_fields(reply)))
}

// Adds what hearings and reserves brought to a reply: `arguments`, `ruled_by` and the two hours.
fn with_hearing_and_ruling_fields(reply: Str) -> Text {
  is_position_or_docket = reply.starts_with(`{"stage":`) or reply.starts_with(`{"final_figures":`)
  if is_position_or_docket { return reply[..reply.size - 1] + `,"arguments":{}}` }
  if reply.contains(`"payer":`) and reply.contains("final_figure_of") {
    return reply[..reply.size - 1] + `,"ruled_by":"arda"}`
  }

  reply.replace(`,"claims":`, `,"hearing_hours":0,"ruling_hours":336,"claims":`)
}

test "saved disputes at every stage read as they did, before and after a new write" with scenarios {
  with_saved(saved_stages, parties => {
    parties.expect_saved_replies()
    for client in [parties.dealer, parties.workshop, parties.arbitrator] {
      expect client.get("/disputes").int_at("disputes.size") == 10
    }

    expect parties.try_propose(late_only("PO-new")).status() == 201
    scenarios.power_loss()
    start([])
    parties.expect_saved_replies()
  })
}

// In "Tied", round 2 is open. The dealer has sealed in it, with the packages size + color and
// fringe + moths. The workshop's offer from round 1 ties color to fringe. Only moths is apart.
test "saved offers still bind their sides, and their packages still hold" with scenarios {
  with_saved(saved_stages, parties => {
    path = parties.path_by_order("Tied")
    amounts: Map<ClaimName, Amount> =
      Map.of_pairs([("size", 501), ("color", 500), ("fringe", 350), ("moths", 100)])
    untied = Offer { amounts, packages: [] }
    var lower = copy untied
    lower.amounts["moths"] = 99
    expect refusal(seal(parties.dealer, path, 2, untied)) == "409 already_sealed"
    expect refusal(seal(parties.workshop, path, 2, lower)) == "409 moves_away"
    expect refusal(seal(parties.workshop, path, 2, Offer {
      amounts,
      packages: [["size", "color"]],
    })) == "409 new_tie"

    wait(70h - 1m)
    expect parties.dealer.get(path).int_at("stage.round") == 2
    wait(2m)
    closed = parties.dealer.get("{path}/position")
    expect closed.int_at("stage.round") == 3 and closed.int_at("open.size") == 4

    expect seal(parties.workshop, path, 3, untied).status() == 200
    wait(72h)
    ended = parties.dealer.get("{path}/position")
    expect ended.json_at("open") == `["fringe","moths"]`
    expect ended.int_at("settled.size.amount") == 450
  })
}

test "saved disputes that are before the arbitrator can be ruled on, once" with scenarios {
  with_saved(saved_stages, parties => {
    awards = `{"awards":{"size":"dealer","color":"workshop","fringe":"dealer","moths":"workshop"}}`
    for (order, ruling, total) in [
      ("Arbitrating", awards, 999_999_999_999 + 400 + 520 + 300 + 200),
      ("Silent", split_ruling, 800 + 90),  // The dealer never sealed.
    ] {
      path = parties.path_by_order(order)
      expect parties.arbitrator.post("{path}/ruling", ruling).status() == 200
      expect parties.workshop.get("{path}/statement").int_at("total") == total
    }

    for order in ["Arbitrating", "Silent", "Awarded", "Negotiated"] {
      expect refusal(parties.arbitrator.post("{parties.path_by_order(order)}/ruling", awards))
        == "409 not_arbitrating"
    }
  })
}

test "saved proposals can be accepted, and only canceled claims filed again" with scenarios {
  with_saved(saved_stages, parties => {
    for order in ["Proposed", "Half accepted", "Tied", "Arbitrating", "Awarded", "Negotiated"] {
      expect refusal(parties.try_propose(sample(order, ["size"]))) == "409 already_filed"
    }

    for order in ["Canceled 1", "Canceled 2", "Canceled 3"] {
      expect refusal(parties.workshop.post("{parties.path_by_order(order)}/accept", ""))
        == "409 not_proposed"
      expect parties.try_propose(sample(order, ["size"])).status() == 201
    }

    expect parties.arbitrator.post("{parties.path_by_order("Proposed")}/accept", "")
        .json_at("stage")
      == `{"name":"proposed","waiting_for":["workshop"]}`
    half_accepted = parties.path_by_order("Half accepted")
    expect parties.arbitrator.post("{half_accepted}/accept", "").int_at("stage.round") == 1
  })
}

// ## Saved accounts and sessions

// The data folder of a release that let anyone join. In its one dispute, round 1 is open, and dana
// has sealed 400 on "late". These are the tokens that it gave her, loom and arda.
const saved_sessions = embed "../../test/saved_sessions/"

fn saved_tokens() -> Parties {
  Parties {
    dealer: as_user("dana")
      .with_header("authorization", "Bearer [REDACTED]"),
    workshop: as_user("loom")
      .with_header("authorization", "Bearer [REDACTED]"),
    arbitrator: as_user("arda")
      .with_header("authorization", "Bearer [REDACTED]"),
  }
}

test "saved tokens and passwords work, and their dispute carries on" with scenarios {
  with_saved(saved_sessions, by_password => {
    parties = each(by_password, saved_tokens())
    path = parties.path_by_order("PO-1")
    expect parties.arbitrator.get(path).int_at("stage.round") == 1
    expect seal(parties.workshop, path, 1, offer_on_late(600)).status() == 200
    expect parties.dealer.get("{path}/statement").int_at("total") == 500
    expect refusal(join("dirk", none)) == "403 not_invited"
  })
}

test "naming a saved member as the operator changes nothing" with scenarios {
  with_saved(saved_sessions, parties => {
    name = each("dana", "DANA")
    statement = "{parties.path_by_order("PO-1")}/statement"
    _ = seal(parties.workshop, parties.path_by_order("PO-1"), 1, offer_on_late(600))
    settled = parties.dealer.get(statement).body

    start(["OPERATOR_NAME={name}", "OPERATOR_PASSWORD=olga password"])
    expect try_login(name, "olga password").status() == 401
    expect refusal(invite(log_in("dana"), "dirk")) == "403 not_operator"

    start(["OPERATOR_NAME=olga"])
    expect join("dirk", code_for("dirk")).status() == 200
    expect parties.dealer.get(statement).body == settled
  })
}

// ## Saved disputes that have no hearing

// The data folder of a release with no hearings or reserves. Its three disputes have one round. In
// "Sealed" only dana has sealed, "Arbitrating" waits for arda, and in "Ruled" she has ruled. olga
// has invited weft, and oscar was then made a second operator.
const saved_arbitration = embed "../../test/saved_arbitration/"
const saved_code = "13d78b56662bd2304bda2b311da2dd2952dcc6adaf3880f682db6e1ccd686083"

test "saved disputes go straight to the arbitrator, who has no deadline" with scenarios {
  with_saved(saved_arbitration, parties => {
    (sealed, waiting) = (parties.path_by_order("Sealed"), parties.path_by_order("Arbitrating"))
    for path in [sealed, waiting, parties.path_by_order("Ruled")] {
      overview = parties.dealer.get(path)
      expect overview.int_at("hearing_hours") == 0 and not overview.contains("reserve")
    }

    closed = seal(parties.workshop, sealed, 1, sample_offer(30_000, 35_000, 10_000))
    expect closed.json_at("stage") == `{"name":"arbitrating"}`
    expect refusal(argue(parties.dealer, waiting)) == "409 hearing_not_open"

    wait(365 * 24h)
    for path in [sealed, waiting] {
      expect log_in("arda").post("{path}/ruling", usual_ruling).status() == 200
      expect log_in("dana").get("{path}/statement").int_at("total") == 130_000
    }
  })
}

test "a saved ruling keeps its statement, which now says who ruled" with scenarios {
  with_saved(saved_arbitration, parties => {
    expect parties.dealer.get("{parties.path_by_order("Ruled")}/statement").body
      == `{"order":"Ruled","currency":"EUR","payer":"loom","payee":"dana","settled_at":"2027-03-01T09:00:00.299Z","lines":[{"name":"late","kind":"late_delivery","claimed":50000,"amount":25000,"basis":{"negotiated_in_round":1}},{"name":"size","kind":"wrong_size","claimed":80000,"amount":35000,"basis":{"final_figure_of":"workshop"}},{"name":"color","kind":"faded_color","claimed":90000,"amount":70000,"basis":{"final_figure_of":"dealer"}}],"total":130000,"ruled_by":"arda"}`
  })
}

test "saved operators can invite until a new one replaces them all, and their codes work"
    with scenarios {
  with_saved(saved_arbitration, _ => {
    for name in ["olga", "oscar"] { expect invite(log_in(name), "warp").status() == 201 }
    start(omar_settings)
    for name in ["olga", "oscar"] {
      expect refusal(invite(log_in(name), "warp")) == "403 not_operator"
    }

    expect join("weft", saved_code).status() == 200
  })
}

// ## Saved hearings

// The data folder of a release whose overviews had no `waiting_for`, and what it showed. From
// oldest to newest, in "Sealed" only dana has sealed, in "Hearing" nobody has filed, in "Heard"
// both sides have, and in "Ruled" arda has ruled.
const saved_hearings = embed "../../test/saved_hearings/"
const saved_hearing_replies: Str = embed "../../test/saved_hearings.replies"

test "saved hearings, arguments and reasons read as they did, and say who's awaited"
    with scenarios {
  with_saved(saved_hearings, parties => {
    parties.expect_replies(saved_hearing_replies, reply => with_waiting_for(reply))
    listing = parties.dealer.get("/disputes")
    expect List.filled_by(4, at => listing.json_at("disputes.{at}.waiting_for"))
      == [`[]`, `["arbitrator"]`, both_sides, `["workshop"]`]
  })
}

// ## Saved spellings

// The data folder of a release that took any character in an order, and told a name's four i's
// apart, and what it showed. From oldest to newest, dana's PO 200 is settled twice, once with a
// blank Braille cell, her PO-117 is in round 1, and dirk has proposed `forged_end` and a NUL.
const saved_spellings = embed "../../test/saved_spellings/"
const saved_spelling_replies: Str = embed "../../test/saved_spellings.replies"

test "saved orders read as they were typed, and their disputes carry on" with scenarios {
  with_saved(saved_spellings, parties => {
    parties.expect_replies(saved_spelling_replies, reply => copy reply)
    expect refusal(parties.try_propose(late_only("PO200"))) == "409 already_filed"

    with_dirk = Parties { ..parties, dealer: log_in("dirk") }
    expect with_dirk.settle_late(with_dirk.path_by_order(forged_end)).text_at("order") == forged_end
  })
}

test "an earlier release's `next` still works" with scenarios {
  next = "Q00s3KcGaKE-CyTIgDI5N2JlNTI1MmQ2Yjc5ZjE3NmQyOGYxOTYzMjRiYTNi"
  with_saved(saved_spellings, parties => {
    page = parties.workshop.get("/disputes?from={next}")
    expect page.int_at("disputes.size") == 1 and page.text_at("disputes.0.order") == "PO 200"
  })
}

// That folder also has these members, and these unused codes.
const saved_members: [(Str, Str, Str)] = [
  ("Halı", "password 0 of three", "s_d62c737058a1beb2b6129e1692c8463a"),
  ("HALI", "password 1 of three", "s_acb5e199c330b034fb3286055a418262"),
  ("İpek", "password 2 of three", "s_5f45abd6d25e1eced4565f51818bf0e6"),
]

table saved_code_for(name: Str) -> Str {
  "Işık" => "1286fb80a2a81172eae654a0ffc3e223d88599e62ca97236f71efdfd51fc5c76"
  "ipek" => "37cc4c723e249332bb9424bc37bbf82e74ff7cc32a2d6e4525893e6e6f462225"
  "Sıla" => "13641e31f57567d40d370083438e2149797c2125669169628409285b890fb0e8"
  "SILA" => "22498498c95c4a6ea49f4eca9e6fdc6dbe9d82b56c8ac902492e76041fbae949"
  else   => ""
}

test "saved members who now share a name are found as they were, and by no further spelling"
    with scenarios {
  with_saved(saved_spellings, parties => {
    for at, (name, password, token) in saved_members {
      typed = ["halı", "hali", "ipek"][at]
      expect try_login(typed, password).text_at("name") == name
      expect parties.workshop_named(typed) == name
      listing = as_user(name).with_header("authorization", "Bearer {token}").get("/disputes")
      expect listing.int_at("disputes.size") == 1 and listing.text_at("disputes.0.workshop") == name
      expect try_login("HALİ", password).status() == 401
    }

    expect parties.workshop_named("HALİ") == "400 unknown_member"
    expect refusal(invite(log_in("olga"), "HALİ")) == "409 taken"

    start(["OPERATOR_NAME=HALİ", "OPERATOR_PASSWORD=olga password"])
    expect try_login("HALİ", "olga password").status() == 401
    expect invite(log_in("olga"), "weft").status() == 201
  })
}

test "a saved code still works, unless a member now has its name" with scenarios {
  with_saved(saved_spellings, _ => {
    expect join(each("Işık", "IŞIK"), saved_code_for("Işık")).text_at("name") == "Işık"
    for password in ["wool and silk", "x"] {
      expect refusal(join("ipek", saved_code_for("ipek"), password)) == "403 not_invited"
    }
  })
}

test "two saved codes for what's now one name make one account, even if they're sent at once"
    with scenarios {
  names = ["Sıla", "SILA"]
  with_saved(saved_spellings, _ => {
    replies = simulate(only: [], () => tasks.map(names, name => join("sila", saved_code_for(name))))
    expect replies.map(reply => reply.status()).sorted() == [200, 403]
    for at, reply in replies {
      if reply.status() == 403 { expect refusal(reply) == "403 not_invited" }
      if reply.status() == 200 {
        expect try_login("SİLA", password_of("sila")).text_at("name") == names[at]
      }
    }
  })
}

test "each of two saved codes for one name works, until the name is invited again" with scenarios {
  name = each("Sıla", "SILA")
  with_saved(saved_spellings, _ => {
    if each(true, false) {
      expect join(name, saved_code_for(name)).text_at("name") == name
    } else {
      code = code_for("sİla")
      expect refusal(join(name, saved_code_for(name))) == "403 not_invited"
      expect join(name, code).text_at("name") == "sİla"
    }
  })
}
