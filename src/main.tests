// These tests run the real server on a simulated network, disk and clock.
import json
import tasks
import server/access_test { Customer }
import server/request_search
import server/scenarios { Reply, TestClient, anonymous, as_user, kill, start, wait }
import server/two_worlds
import ./model { Bid, Extras, Model, Outcome, claim_names, packages_by }
import ./offer { Offer }
import ./samples { sample_offer }
import ./terms { Amount, ClaimName, Role, Side }
import ./scenes/helpers {
  Parties, Proposal, argue, both_sides, code_for, dealer_arguments, expect_no_case,
  expect_waiting_for, forged_end, invite, join, late_only, log_in, offer_on_late,
  offer_on_size_and_color, omar_settings, password_of, path_of, refusal, sample, seal, sign_up,
  sign_up_parties, sign_up_with_reserve, split_ruling, try_login, usual, usual_ruling, views_of,
  with_server, workshop_arguments,
}

// ## Saved duplicates

// The data folder of a release that told orders apart by their inner spacing. dana has filed "late"
// against loom six times: PO 200 and PO200 are settled at 500, PO 400 and PO400 are proposed, and
// in PO 500 and PO500 she has sealed 400 in round 1.
const saved_duplicates = embed "../test/saved_duplicates/"

fn with_saved_duplicates(scene: fn(Parties)) { with_saved(saved_duplicates, scene) }

// Starts the server on an earlier release's data folder, two hours after its first row was saved.
fn with_saved(folder: [(Str, [u8])], scene: fn(Parties)) {
  paths = folder.map(((name, _)) => "data/{name}")
  files = List.filled_by(paths.size, at => (paths[at][..], folder[at].1))
  scenarios.run(main, autostart: false, files: files, () => {
    wait(2h)
    start([])
    scene(Parties { dealer: log_in("dana"), workshop: log_in("loom"), arbitrator: log_in("arda") })
  })
}

// Returns the path of the dealer's dispute whose order was typed just like this.
fn Parties.path_by_order(self, order: Str) -> Text {
  listing = @dealer.get("/disputes")
  for at in 0..listing.int_at("disputes.size") {
    if listing.text_at("disputes.{at}.order") == order {
      return "/disputes/{listing.text_at("disputes.{at}.id")}"
    }
  }

  panic("no dispute has that order")
}

test "saved duplicates keep their statements and offers, and can be carried on" with scenarios {
  with_saved_duplicates(parties => {
    expect parties.dealer.get("/disputes").int_at("disputes.size") == 6
    for (order, statement) in [
      (
        "PO 200",
        `{"order":"PO 200","currency":"EUR","payer":"loom","payee":"dana","settled_at":"2027-03-01T09:00:00.123Z","lines":[{"name":"late","kind":"late_delivery","claimed":1000,"amount":500,"basis":{"negotiated_in_round":1}}],"total":500}`,
      ),
      (
        "PO200",
        `{"order":"PO200","currency":"EUR","payer":"loom","payee":"dana","settled_at":"2027-03-01T09:00:00.169Z","lines":[{"name":"late","kind":"late_delivery","claimed":1000,"amount":500,"basis":{"negotiated_in_round":1}}],"total":500}`,
      ),
    ] {
      expect parties.workshop.get("{parties.path_by_order(order)}/statement").body == statement
    }

    for order in ["PO 400", "PO400"] {
      expect parties.settle_late(parties.path_by_order(order)).int_at("total") == 500
    }

    // Of the two that are in round 1, an offer ends one, and deadlines and a ruling end the other.
    (sealed, ruled) = (parties.path_by_order("PO 500"), parties.path_by_order("PO500"))
    expect seal(parties.workshop, sealed, 1, offer_on_late(600)).int_at("settled.late.amount")
      == 500
    for _ in 1..=3 { wait(72h + 1m) }
    expect parties.arbitrator.post("{ruled}/ruling", `{"awards":{"late":"dealer"}}`).status() == 200
    expect parties.workshop.get("{ruled}/statement").int_at("total") == 400
  })
}

test "a claim with saved duplicates is refused until all of them are canceled" with scenarios {
  with_saved_duplicates(parties => {
    expect refusal(parties.try_propose(late_only("P O200"))) == "409 already_filed"
    expect parties.workshop.post("{parties.path_by_order("PO 400")}/cancel", "").status() == 200
    expect refusal(parties.try_propose(late_only("PO 400"))) == "409 already_filed"

    other = parties.path_by_order("PO400")
    expect parties.workshop.post("{other}/accept", "").status() == 200
    if each(true, false) {
      expect parties.arbitrator.post("{other}/accept", "").int_at("stage.round") == 1
      expect refusal(parties.try_propose(late_only("PO 400"))) == "409 already_filed"
    } else {
      expect parties.arbitrator.post("{other}/cancel", "").status() == 200
      expect parties.try_propose(late_only("PO 400")).status() == 201
    }
  })
}

// ## Saved disputes at every stage

// The data folder of an earlier release, with ten disputes whose orders say how far each has got.
// Never write it again with newer code, since it stands for what's already on people's disks.
const saved_stages = embed "../test/saved_stages/"

// What that release showed of them. Each line has a member's name, a path and the reply.
const saved_replies: Str = embed "../test/saved_stages.replies"

fn Parties.expect_saved_replies(self) {
  @expect_replies(saved_replies, reply => with_waiting_for(with_hearing_and_ruling_fields(reply)))
}

fn Parties.expect_replies(self, lines: Str, updated: fn(Str) -> Text) {
  for line in lines.lines() {
    (name, request) = line.cut(' ')
    (path, reply) = (request else panic("a line has a path")).cut(' ')
    client = [@dealer, @workshop, @arbitrator].first_where(it => it.name == name)
      else panic("a line names one of the three")
    expect client.get(path).body == updated(reply else panic("a line has a reply"))
  }
}

// Adds what hearings and reserves brought to a reply: `arguments`, `ruled_by` and the two hours.
fn with_hearing_and_ruling_fields(reply: Str) -> Text {
  is_position_or_docket = reply.starts_with(`{"stage":`) or reply.starts_with(`{"final_figures":`)
  if is_position_or_docket { return reply[..reply.size - 1] + `,"arguments":{}}` }
  if reply.contains(`"payer":`) and reply.contains("final_figure_of") {
    return reply[..reply.size - 1] + `,"ruled_by":"arda"}`
  }

  reply.replace(`,"claims":`, `,"hearing_hours":0,"ruling_hours":336,"claims":`)
}

// Adds `waiting_for` to a saved overview.
fn with_waiting_for(reply: Str) -> Text {
  if not reply.starts_with(`{"id":`) { return reply }
  overview = json.parse(reply)
  awaited = saved_waiting_for(overview.at("order").text(), overview.at("role").text())
  reply.replace(`,"opened_at":`, ",\"waiting_for\":{awaited},\"opened_at\":")
}

table saved_waiting_for(order: Str, role: Str) -> Str {
  "Proposed"            | _        => `["workshop","arbitrator"]`
  "Tied" or "Sealed"    | "dealer" => `["workshop"]`
  "Sealed" or "Hearing" | _        => both_sides
  "Half accepted" or "Arbitrating" or "Silent" or "Heard" | _ => `["arbitrator"]`
  else                             => `[]`
}

test "saved disputes at every stage read as they did, before and after a new write" with scenarios {
  with_saved(saved_stages, parties => {
    parties.expect_saved_replies()
    for client in [parties.dealer, parties.workshop, parties.arbitrator] {
      expect client.get("/disputes").int_at("disputes.size") == 10
    }

    expect parties.try_propose(late_only("PO-new")).status() == 201
    scenarios.power_loss()
    start([])
    parties.expect_saved_replies()
  })
}

// In "Tied", round 2 is open. The dealer has sealed in it, with the packages size + color and
// fringe + moths. The workshop's offer from round 1 ties color to fringe. Only moths is apart.
test "saved offers still bind their sides, and their packages still hold" with scenarios {
  with_saved(saved_stages, parties => {
    path = parties.path_by_order("Tied")
    amounts: Map<ClaimName, Amount> =
      Map.of_pairs([("size", 501), ("color", 500), ("fringe", 350), ("moths", 100)])
    untied = Offer { amounts, packages: [] }
    var lower = copy untied
    lower.amounts["moths"] = 99
    expect refusal(seal(parties.dealer, path, 2, untied)) == "409 already_sealed"
    expect refusal(seal(parties.workshop, path, 2, lower)) == "409 moves_away"
    expect refusal(seal(parties.workshop, path, 2, Offer {
      amounts,
      packages: [["size", "color"]],
    })) == "409 new_tie"

    wait(70h - 1m)
    expect parties.dealer.get(path).int_at("stage.round") == 2
    wait(2m)
    closed = parties.dealer.get("{path}/position")
    expect closed.int_at("stage.round") == 3 and closed.int_at("open.size") == 4

    expect seal(parties.workshop, path, 3, untied).status() == 200
    wait(72h)
    ended = parties.dealer.get("{path}/position")
    expect ended.json_at("open") == `["fringe","moths"]`
    expect ended.int_at("settled.size.amount") == 450
  })
}

test "saved disputes that are before the arbitrator can be ruled on, once" with scenarios {
  with_saved(saved_stages, parties => {
    awards = `{"awards":{"size":"dealer","color":"workshop","fringe":"dealer","moths":"workshop"}}`
    for (order, ruling, total) in [
      ("Arbitrating", awards, 999_999_999_999 + 400 + 520 + 300 + 200),
      ("Silent", split_ruling, 800 + 90),  // The dealer never sealed.
    ] {
      path = parties.path_by_order(order)
      expect parties.arbitrator.post("{path}/ruling", ruling).status() == 200
      expect parties.workshop.get("{path}/statement").int_at("total") == total
    }

    for order in ["Arbitrating", "Silent", "Awarded", "Negotiated"] {
      expect refusal(parties.arbitrator.post("{parties.path_by_order(order)}/ruling", awards))
        == "409 not_arbitrating"
    }
  })
}

test "saved proposals can be accepted, and only canceled claims filed again" with scenarios {
  with_saved(saved_stages, parties => {
    for order in ["Proposed", "Half accepted", "Tied", "Arbitrating", "Awarded", "Negotiated"] {
      expect refusal(parties.try_propose(sample(order, ["size"]))) == "409 already_filed"
    }

    for order in ["Canceled 1", "Canceled 2", "Canceled 3"] {
      expect refusal(parties.workshop.post("{parties.path_by_order(order)}/accept", ""))
        == "409 not_proposed"
      expect parties.try_propose(sample(order, ["size"])).status() == 201
    }

    expect parties.arbitrator.post("{parties.path_by_order("Proposed")}/accept", "")
        .json_at("stage")
      == `{"name":"proposed","waiting_for":["workshop"]}`
    half_accepted = parties.path_by_order("Half accepted")
    expect parties.arbitrator.post("{half_accepted}/accept", "").int_at("stage.round") == 1
  })
}

// ## Saved accounts and sessions

// The data folder of a release that let anyone join. In its one dispute, round 1 is open, and dana
// has sealed 400 on "late". These are the tokens that it gave her, loom and arda.
const saved_sessions = embed "../test/saved_sessions/"

fn saved_tokens() -> Parties {
  Parties {
    dealer: as_user("dana")
      .with_header("authorization", "Bearer [REDACTED]"),
    workshop: as_user("loom")
      .with_header("authorization", "Bearer [REDACTED]"),
    arbitrator: as_user("arda")
      .with_header("authorization", "Bearer [REDACTED]"),
  }
}

test "saved tokens and passwords work, and their dispute carries on" with scenarios {
  with_saved(saved_sessions, by_password => {
    parties = each(by_password, saved_tokens())
    path = parties.path_by_order("PO-1")
    expect parties.arbitrator.get(path).int_at("stage.round") == 1
    expect seal(parties.workshop, path, 1, offer_on_late(600)).status() == 200
    expect parties.dealer.get("{path}/statement").int_at("total") == 500
    expect refusal(join("dirk", none)) == "403 not_invited"
  })
}

test "naming a saved member as the operator changes nothing" with scenarios {
  with_saved(saved_sessions, parties => {
    name = each("dana", "DANA")
    statement = "{parties.path_by_order("PO-1")}/statement"
    _ = seal(parties.workshop, parties.path_by_order("PO-1"), 1, offer_on_late(600))
    settled = parties.dealer.get(statement).body

    start(["OPERATOR_NAME={name}", "OPERATOR_PASSWORD=olga password"])
    expect try_login(name, "olga password").status() == 401
    expect refusal(invite(log_in("dana"), "dirk")) == "403 not_operator"

    start(["OPERATOR_NAME=olga"])
    expect join("dirk", code_for("dirk")).status() == 200
    expect parties.dealer.get(statement).body == settled
  })
}

// ## Saved disputes that have no hearing

// The data folder of a release with no hearings or reserves. Its three disputes have one round. In
// "Sealed" only dana has sealed, "Arbitrating" waits for arda, and in "Ruled" she has ruled. olga
// has invited weft, and oscar was then made a second operator.
const saved_arbitration = embed "../test/saved_arbitration/"
const saved_code = "13d78b56662bd2304bda2b311da2dd2952dcc6adaf3880f682db6e1ccd686083"

test "saved disputes go straight to the arbitrator, who has no deadline" with scenarios {
  with_saved(saved_arbitration, parties => {
    (sealed, waiting) = (parties.path_by_order("Sealed"), parties.path_by_order("Arbitrating"))
    for path in [sealed, waiting, parties.path_by_order("Ruled")] {
      overview = parties.dealer.get(path)
      expect overview.int_at("hearing_hours") == 0 and not overview.contains("reserve")
    }

    closed = seal(parties.workshop, sealed, 1, sample_offer(30_000, 35_000, 10_000))
    expect closed.json_at("stage") == `{"name":"arbitrating"}`
    expect refusal(argue(parties.dealer, waiting)) == "409 hearing_not_open"

    wait(365 * 24h)
    for path in [sealed, waiting] {
      expect log_in("arda").post("{path}/ruling", usual_ruling).status() == 200
      expect log_in("dana").get("{path}/statement").int_at("total") == 130_000
    }
  })
}

test "a saved ruling keeps its statement, which now says who ruled" with scenarios {
  with_saved(saved_arbitration, parties => {
    expect parties.dealer.get("{parties.path_by_order("Ruled")}/statement").body
      == `{"order":"Ruled","currency":"EUR","payer":"loom","payee":"dana","settled_at":"2027-03-01T09:00:00.299Z","lines":[{"name":"late","kind":"late_delivery","claimed":50000,"amount":25000,"basis":{"negotiated_in_round":1}},{"name":"size","kind":"wrong_size","claimed":80000,"amount":35000,"basis":{"final_figure_of":"workshop"}},{"name":"color","kind":"faded_color","claimed":90000,"amount":70000,"basis":{"final_figure_of":"dealer"}}],"total":130000,"ruled_by":"arda"}`
  })
}

test "saved operators can invite until a new one replaces them all, and their codes work"
    with scenarios {
  with_saved(saved_arbitration, _ => {
    for name in ["olga", "oscar"] { expect invite(log_in(name), "warp").status() == 201 }
    start(omar_settings)
    for name in ["olga", "oscar"] {
      expect refusal(invite(log_in(name), "warp")) == "403 not_operator"
    }

    expect join("weft", saved_code).status() == 200
  })
}

// ## Saved hearings

// The data folder of a release whose overviews had no `waiting_for`, and what it showed. From
// oldest to newest, in "Sealed" only dana has sealed, in "Hearing" nobody has filed, in "Heard"
// both sides have, and in "Ruled" arda has ruled.
const saved_hearings = embed "../test/saved_hearings/"
const saved_hearing_replies: Str = embed "../test/saved_hearings.replies"

test "saved hearings, arguments and reasons read as they did, and say who's awaited"
    with scenarios {
  with_saved(saved_hearings, parties => {
    parties.expect_replies(saved_hearing_replies, reply => with_waiting_for(reply))
    listing = parties.dealer.get("/disputes")
    expect List.filled_by(4, at => listing.json_at("disputes.{at}.waiting_for"))
      == [`[]`, `["arbitrator"]`, both_sides, `["workshop"]`]
  })
}

// ## Saved spellings

// The data folder of a release that took any character in an order, and told a name's four i's
// apart, and what it showed. From oldest to newest, dana's PO 200 is settled twice, once with a
// blank Braille cell, her PO-117 is in round 1, and dirk has proposed `forged_end` and a NUL.
const saved_spellings = embed "../test/saved_spellings/"
const saved_spelling_replies: Str = embed "../test/saved_spellings.replies"

test "saved orders read as they were typed, and their disputes carry on" with scenarios {
  with_saved(saved_spellings, parties => {
    parties.expect_replies(saved_spelling_replies, reply => copy reply)
    expect refusal(parties.try_propose(late_only("PO200"))) == "409 already_filed"

    with_dirk = Parties { ..parties, dealer: log_in("dirk") }
    expect with_dirk.settle_late(with_dirk.path_by_order(forged_end)).text_at("order") == forged_end
  })
}

test "an earlier release's `next` still works" with scenarios {
  next = "Q00s3KcGaKE-CyTIgDI5N2JlNTI1MmQ2Yjc5ZjE3NmQyOGYxOTYzMjRiYTNi"
  with_saved(saved_spellings, parties => {
    page = parties.workshop.get("/disputes?from={next}")
    expect page.int_at("disputes.size") == 1 and page.text_at("disputes.0.order") == "PO 200"
  })
}

// That folder also has these members, and these unused codes.
const saved_members: [(Str, Str, Str)] = [
  ("Halı", "password 0 of three", "s_d62c737058a1beb2b6129e1692c8463a"),
  ("HALI", "password 1 of three", "s_acb5e199c330b034fb3286055a418262"),
  ("İpek", "password 2 of three", "s_5f45abd6d25e1eced4565f51818bf0e6"),
]

table saved_code_for(name: Str) -> Str {
  "Işık" => "1286fb80a2a81172eae654a0ffc3e223d88599e62ca97236f71efdfd51fc5c76"
  "ipek" => "37cc4c723e249332bb9424bc37bbf82e74ff7cc32a2d6e4525893e6e6f462225"
  "Sıla" => "13641e31f57567d40d370083438e2149797c2125669169628409285b890fb0e8"
  "SILA" => "22498498c95c4a6ea49f4eca9e6fdc6dbe9d82b56c8ac902492e76041fbae949"
  else   => ""
}

test "saved members who now share a name are found as they were, and by no further spelling"
    with scenarios {
  with_saved(saved_spellings, parties => {
    for at, (name, password, token) in saved_members {
      typed = ["halı", "hali", "ipek"][at]
      expect try_login(typed, password).text_at("name") == name
      expect parties.workshop_named(typed) == name
      listing = as_user(name).with_header("authorization", "Bearer {token}").get("/disputes")
      expect listing.int_at("disputes.size") == 1 and listing.text_at("disputes.0.workshop") == name
      expect try_login("HALİ", password).status() == 401
    }

    expect parties.workshop_named("HALİ") == "400 unknown_member"
    expect refusal(invite(log_in("olga"), "HALİ")) == "409 taken"

    start(["OPERATOR_NAME=HALİ", "OPERATOR_PASSWORD=olga password"])
    expect try_login("HALİ", "olga password").status() == 401
    expect invite(log_in("olga"), "weft").status() == 201
  })
}

test "a saved code still works, unless a member now has its name" with scenarios {
  with_saved(saved_spellings, _ => {
    expect join(each("Işık", "IŞIK"), saved_code_for("Işık")).text_at("name") == "Işık"
    for password in ["wool and silk", "x"] {
      expect refusal(join("ipek", saved_code_for("ipek"), password)) == "403 not_invited"
    }
  })
}

test "two saved codes for what's now one name make one account, even if they're sent at once"
    with scenarios {
  names = ["Sıla", "SILA"]
  with_saved(saved_spellings, _ => {
    replies = simulate(only: [], () => tasks.map(names, name => join("sila", saved_code_for(name))))
    expect replies.map(reply => reply.status()).sorted() == [200, 403]
    for at, reply in replies {
      if reply.status() == 403 { expect refusal(reply) == "403 not_invited" }
      if reply.status() == 200 {
        expect try_login("SİLA", password_of("sila")).text_at("name") == names[at]
      }
    }
  })
}

test "each of two saved codes for one name works, until the name is invited again" with scenarios {
  name = each("Sıla", "SILA")
  with_saved(saved_spellings, _ => {
    if each(true, false) {
      expect join(name, saved_code_for(name)).text_at("name") == name
    } else {
      code = code_for("sİla")
      expect refusal(join(name, saved_code_for(name))) == "403 not_invited"
      expect join(name, code).text_at("name") == "sİla"
    }
  })
}

// ## Sealing offers

test "a side seals one offer in the open round, and can read it back" with scenarios {
  with_server(() => {
    parties = sign_up_parties()
    offer = sample_offer(900, 800, 700, [["late", "size"]])
    expect refusal(seal(parties.dealer, parties.propose(sample("PO-0")), 1, offer))
      == "409 round_not_open"

    path = parties.begin()
    expect refusal(seal(parties.arbitrator, path, 1, offer)) == "403 not_a_side"
    expect refusal(seal(parties.dealer, path, 2, offer)) == "409 round_not_open"
    expect refusal(seal(parties.dealer, path, 1, sample_offer(1_001, 0, 0))) == "400 over_claimed"
    no_packages = `{"amounts":{"late":1,"size":1,"color":1}}`
    expect parties.dealer.post("{path}/rounds/1/offer", no_packages).status() == 400

    expect seal(parties.dealer, path, 1, offer).status() == 200
    expect refusal(seal(parties.dealer, path, 1, offer)) == "409 already_sealed"
    expect parties.dealer.get("{path}/position").json_at("sealed.offer") == json.encode(offer)
    expect refusal(parties.arbitrator.get("{path}/position")) == "403 not_a_side"
  })
}

// ## Closing rounds

test "a round closes once both sides have sealed, and what overlaps settles" with scenarios {
  with_server(() => {
    parties = sign_up_parties()
    path = parties.begin()
    _ = seal(parties.dealer, path, 1, sample_offer(400, 800, 700, [["size", "color"]]))
    closed = seal(parties.workshop, path, 1, sample_offer(600, 900, 100))
    expect closed.json_at("settled") == `{"late":{"amount":500,"basis":{"negotiated_in_round":1}}}`
    expect closed.json_at("open") == `["size","color"]` and closed.int_at("stage.round") == 2

    expect refusal(seal(parties.dealer, path, 1, offer_on_size_and_color(800, 700)))
      == "409 round_not_open"
    expect refusal(seal(parties.dealer, path, 2, sample_offer(0, 0, 0))) == "409 wrong_claims"
    expect refusal(seal(parties.dealer, path, 2, offer_on_size_and_color(801, 0)))
      == "409 moves_away"
    expect refusal(seal(parties.workshop, path, 2, offer_on_size_and_color(900, 99)))
      == "409 moves_away"
    tied = Offer { ..offer_on_size_and_color(900, 700), packages: [["size", "color"]] }
    expect refusal(seal(parties.workshop, path, 2, tied)) == "409 new_tie"

    _ = seal(parties.workshop, path, 2, offer_on_size_and_color(900, 700))
    ended = seal(parties.dealer, path, 2, Offer {
      ..tied,
      amounts: offer_on_size_and_color(800, 700).amounts,
    })

    expect ended.text_at("stage.name") == "settled" and ended.int_at("settled.size.amount") == 850
  })
}

test "at a deadline, a silent side's last offer stands, even after a crash" with scenarios {
  with_server(() => {
    parties = sign_up_parties()
    path = parties.begin()
    _ = seal(parties.workshop, path, 1, sample_offer(600, 100, 100))
    wait(24h + 1m)
    expect seal(parties.dealer, path, 2, sample_offer(400, 800, 700)).json_at("settled") == "\{}"

    kill()
    start([])
    wait(24h)
    position = parties.workshop.get("{path}/position")
    expect position.int_at("settled.late.amount") == 500 and position.int_at("stage.round") == 3
    wait(24h)
    expect parties.arbitrator.get(path).text_at("stage.name") == "arbitrating"
  })
}

// ## The hearing

test "leftover claims get a hearing of 72 hours, before the arbitrator has the case"
    with scenarios {
  with_server(() => {
    parties = sign_up_parties()
    path = parties.usual_dispute()
    overview = parties.arbitrator.get(path)
    expect overview.int_at("hearing_hours") == 72 and not overview.contains("reserve")
    expect overview.is_time_near("stage.closes_at", 72h)

    wait(72h - 1m)
    expect parties.stage(path) == "hearing"
    expect_no_case(parties.arbitrator, path)
    wait(2m)
    expect parties.arbitrator.post("{path}/ruling", usual_ruling).status() == 200
  })
}

test "there's no hearing if it has no hours, or nothing is left over" with scenarios {
  with_server(() => {
    parties = sign_up_parties()
    expect parties.stage(parties.usual_dispute(Proposal { ..usual(), hearing_hours: 0 }))
      == "arbitrating"

    for hours in [0, 2_160] {
      path =
        parties.half_sealed_usual_dispute(Proposal { ..usual("{hours}"), hearing_hours: hours })
      _ = seal(parties.workshop, path, 1, sample_offer(30_000, 40_000, 70_000))
      statement = parties.dealer.get("{path}/statement")
      expect statement.int_at("total") == 135_000 and not statement.contains("ruled_by")
    }
  })
}

test "a hearing has its full time after an outage at the last round's deadline" with scenarios {
  with_server(() => {
    parties = sign_up_parties()
    path = parties.half_sealed_usual_dispute()
    kill()
    wait(500h)
    start([])
    wait(1s)
    expect parties.stage(path) == "hearing"
    expect parties.dealer.get(path).is_time_near("stage.closes_at", 72h)
  })
}

test "each side files once, unseen, and the second filing closes the hearing" with scenarios {
  with_server(() => {
    parties = sign_up_parties()
    (dealer, workshop, arbitrator) = (parties.dealer, parties.workshop, parties.arbitrator)
    path = parties.usual_dispute()
    shown = [dealer, arbitrator].map(client => views_of(client, path))
    filed = argue(workshop, path, workshop_arguments)
    expect filed.status() == 200
      and filed.json_at("arguments") == "\{\"workshop\":{workshop_arguments}}"
    expect [dealer, arbitrator].map(client => views_of(client, path)) == shown
    expect_no_case(arbitrator, path)
    expect refusal(argue(workshop, path)) == "409 already_argued"

    kill()
    start([])
    expect argue(dealer, path, dealer_arguments).json_at("stage") == `{"name":"arbitrating"}`
    both = "\{\"dealer\":{dealer_arguments},\"workshop\":{workshop_arguments}}"
    docket = arbitrator.get("{path}/docket")
    expect docket.json_at("final_figures")
      == `{"size":{"dealer":40000,"workshop":35000},"color":{"dealer":70000,"workshop":10000}}`
    expect docket.json_at("arguments") == both
    for (client, hidden) in [(dealer, ["35000", "10000"]), (workshop, ["40000", "70000"])] {
      position = client.get("{path}/position")
      expect position.json_at("arguments") == both
        and not hidden.any(it => position.body.contains(it))
      expect refusal(argue(client, path)) == "409 hearing_not_open"
    }
  })
}

test "a refusal doesn't use up a filing, which may have nothing to add" with scenarios {
  with_server(() => {
    parties = sign_up_parties()
    (dealer, path) = (parties.dealer, parties.half_sealed_usual_dispute())
    expect refusal(argue(dealer, path)) == "409 hearing_not_open"
    _ = seal(parties.workshop, path, 1, sample_offer(30_000, 35_000, 10_000))

    for arguments in [`{"late":"Six weeks"}`, `{"size":"Short","moths":"Holes"}`] {
      expect refusal(argue(dealer, path, arguments)) == "409 wrong_claims"
    }

    for text in ["", "a".repeat(2_001)] {
      expect argue(dealer, path, json.object().put("size", text).finish()).status() == 400
    }

    for body in [`{}`, `{"arguments":null}`] {
      expect dealer.post("{path}/argument", body).status() == 400
    }

    expect refusal(argue(parties.arbitrator, path)) == "403 not_a_side"
    expect argue(sign_up("dirk"), path).status() == 404

    for client in [dealer, parties.workshop] { expect argue(client, path).status() == 200 }
    expect parties.stage(path) == "arbitrating"
    expect parties.arbitrator.get("{path}/docket").json_at("arguments")
      == `{"dealer":{},"workshop":{}}`
  })
}

test "at the hearing's deadline, a silent side is left out" with scenarios {
  with_server(() => {
    parties = sign_up_parties()
    path = parties.usual_dispute(Proposal { ..usual(), hearing_hours: 1 })
    _ = argue(parties.dealer, path, dealer_arguments)
    wait(59m)
    expect parties.stage(path) == "hearing"
    wait(2m)
    expect parties.stage(path) == "arbitrating"
    expect refusal(argue(parties.workshop, path)) == "409 hearing_not_open"
    for shown in [
      parties.arbitrator.get("{path}/docket"),
      parties.workshop.get("{path}/position"),
    ] {
      expect shown.json_at("arguments") == "\{\"dealer\":{dealer_arguments}}"
    }
  })
}

// ## Arbitration

test "the arbitrator picks one side's final figure for each leftover claim, once" with scenarios {
  with_server(() => {
    parties = sign_up_parties()
    (arbitrator, path) = (parties.arbitrator, parties.reach_arbitration())
    expect arbitrator.get("{path}/docket").json_at("final_figures")
      == `{"size":{"dealer":800,"workshop":200},"color":{"dealer":700,"workshop":300}}`
    expect refusal(seal(parties.dealer, path, 4, offer_on_size_and_color(0, 0)))
      == "409 round_not_open"
    for side in [parties.dealer, parties.workshop] {
      expect refusal(side.get("{path}/docket")) == "403 not_arbitrator"
      expect refusal(side.post("{path}/ruling", split_ruling)) == "403 not_arbitrator"
    }

    for awards in [
      `{"awards":{"size":"dealer"}}`,
      split_ruling.replace(`"size"`, `"late":"dealer","size"`),
    ] {
      expect refusal(arbitrator.post("{path}/ruling", awards)) == "409 wrong_awards"
    }

    expect arbitrator.post("{path}/ruling", split_ruling.replace(`"dealer"`, "500")).status() == 400
    expect arbitrator.post("{path}/ruling", split_ruling).text_at("stage.name") == "settled"
    expect refusal(arbitrator.post("{path}/ruling", split_ruling)) == "409 not_arbitrating"
    expect parties.dealer.get("{path}/position").json_at("settled.color")
      == `{"amount":300,"basis":{"final_figure_of":"workshop"}}`
  })
}

test "the arbitrator has no part until the rounds are over" with scenarios {
  with_server(() => {
    parties = sign_up_parties()
    path = parties.begin()
    expect refusal(parties.arbitrator.get("{path}/docket")) == "409 not_arbitrating"
    expect refusal(parties.arbitrator.post("{path}/ruling", split_ruling)) == "409 not_arbitrating"
  })
}

// ## The reserve

test "a reserve has to be a fourth member" with scenarios {
  with_server(() => {
    parties = sign_up_parties()
    for name in ["arda", "LOOM", "dana", "nobody", ""] {
      reply = Parties { ..parties, reserve: as_user(name) }.try_propose()
      expect refusal(reply)
        == if name is "nobody" | "" { "400 unknown_member" } else { "400 same_member" }
    }
  })
}

test "a reserve lists, cancels and accepts a proposal, and round 1 waits for them" with scenarios {
  with_server(() => {
    (parties, rhea) = sign_up_with_reserve()
    for verb in ["cancel", "accept"] {
      path = parties.propose(usual())
      listed = rhea.get("/disputes")
      expect listed.text_at("disputes.0.role") == "reserve"
        and listed.json_at("disputes.0") == rhea.get(path).body
      _ = parties.workshop.post("{path}/accept", "")
      accepted = parties.arbitrator.post("{path}/accept", "")
      expect accepted.text_at("reserve") == "rhea"
      expect accepted.json_at("stage") == `{"name":"proposed","waiting_for":["reserve"]}`

      answered = rhea.post("{path}/{verb}", "")
      if verb == "cancel" {
        expect answered.text_at("stage.by") == "reserve"
      } else {
        expect answered.int_at("stage.round") == 1
      }

      expect_no_case(rhea, path)
      for reply in [
        rhea.get("{path}/position"),
        rhea.get("{path}/statement"),
        seal(rhea, path, 1, sample_offer(0, 0, 0)),
        argue(rhea, path),
      ] {
        expect refusal(reply) == "403 not_a_side"
      }
    }
  })
}

test "an arbitrator who rules in time keeps the case from the reserve" with scenarios {
  with_server(() => {
    (parties, rhea) = sign_up_with_reserve()
    path = parties.usual_dispute()
    _ = argue(parties.dealer, path)
    wait(5h)
    expect argue(parties.workshop, path).is_time_near("stage.passes_at", 336h)
    expect rhea.get(path).int_at("ruling_hours") == 336

    wait(336h - 1m)
    expect_no_case(rhea, path)
    expect parties.arbitrator.post("{path}/ruling", usual_ruling).status() == 200
    wait(2m)
    expect parties.stage(path) == "settled"
    expect_no_case(rhea, path)
    expect parties.dealer.get("{path}/statement").text_at("ruled_by") == "arda"
  })
}

test "a silent arbitrator's case passes to the reserve, after its full time despite an outage"
    with scenarios {
  with_server(() => {
    (parties, rhea) = sign_up_with_reserve()
    path = parties.usual_dispute(Proposal { ..usual(), hearing_hours: 1, ruling_hours: 24 })
    _ = argue(parties.workshop, path, workshop_arguments)
    wait(30m)
    kill()
    wait(48h)
    start([])
    wait(1s)
    expect parties.dealer.get(path).is_time_near("stage.passes_at", 24h)

    wait(24h - 1m)
    docket = parties.arbitrator.get("{path}/docket")
    expect docket.json_at("arguments") == "\{\"workshop\":{workshop_arguments}}"
    wait(2m)
    expect parties.arbitrator.get(path).json_at("stage") == `{"name":"with_reserve"}`
    expect_no_case(parties.arbitrator, path)
    expect rhea.get("{path}/docket").body == docket.body
    expect parties.dealer.get("{path}/position").json_at("arguments") == docket.json_at("arguments")

    wait(365 * 24h)
    expect log_in("rhea").post("{path}/ruling", split_ruling).status() == 200
    statement = log_in("dana").get("{path}/statement")
    expect statement.int_at("total") == 75_000 and statement.text_at("ruled_by") == "rhea"
  })
}

test "without a reserve, the hours for ruling have no effect" with scenarios {
  with_server(() => {
    parties = sign_up_parties()
    path = parties.usual_dispute(Proposal { ..usual(), hearing_hours: 0, ruling_hours: 1 })
    wait(2h)
    expect parties.arbitrator.get(path).json_at("stage") == `{"name":"arbitrating"}`
    expect parties.arbitrator.post("{path}/ruling", usual_ruling).status() == 200
  })
}

// ## The statement

test "both sides get the same statement once every claim is settled" with scenarios {
  with_server(() => {
    parties = sign_up_parties()
    path = parties.reach_arbitration()
    expect refusal(parties.dealer.get("{path}/statement")) == "409 not_settled"
    settled_at = parties.arbitrator.post("{path}/ruling", split_ruling).text_at("stage.at")

    statement = parties.dealer.get("{path}/statement")
    expect statement.text_at("payer") == "loom" and statement.text_at("payee") == "dana"
    expect statement.text_at("order") == "PO-1" and statement.text_at("currency") == "EUR"
    expect statement.text_at("settled_at") == settled_at
    expect statement.json_at("lines.0")
      == `{"name":"late","kind":"late_delivery","claimed":1000,"amount":500,"basis":{"negotiated_in_round":1}}`
    expect statement.int_at("lines.size") == 3 and statement.int_at("total") == 500 + 800 + 300
    expect parties.workshop.get("{path}/statement").body == statement.body
    expect refusal(parties.arbitrator.get("{path}/statement")) == "403 not_a_side"
    expect refusal(parties.try_propose()) == "409 already_filed"
  })
}

fn ruling_with(reasons: Str) -> Text { usual_ruling.replace("}}", "},\"reasons\":{reasons}}") }

test "a ruling's reason is on its own line of the statement" with scenarios {
  with_server(() => {
    parties = sign_up_parties()
    (arbitrator, path) = (parties.arbitrator, parties.usual_dispute())
    _ = argue(parties.workshop, path, workshop_arguments)
    arguments = argue(parties.dealer, path, dealer_arguments).json_at("arguments")

    expect refusal(arbitrator.post("{path}/ruling", ruling_with(`{"late":"Six weeks"}`)))
      == "409 wrong_awards"
    for text in ["", "a".repeat(2_001)] {
      reasons = json.object().put("color", text).finish()
      expect arbitrator.post("{path}/ruling", ruling_with(reasons)).status() == 400
    }

    reasons = `{"color":"The sample is two shades darker"}`
    expect arbitrator.post("{path}/ruling", ruling_with(reasons)).status() == 200
    start([])
    for side in [parties.dealer, parties.workshop] {
      statement = side.get("{path}/statement")
      expect statement.int_at("total") == 130_000 and statement.text_at("ruled_by") == "arda"
      expect statement.text_at("lines.2.reason") == "The sample is two shades darker"
      expect not ["lines.0", "lines.1"].any(line => statement.json_at(line).contains("reason"))
      expect side.get("{path}/position").json_at("arguments") == arguments
    }
  })
}

// ## Whom a dispute is waiting for

test "a proposal waits for those who haven't accepted, and a canceled one for nobody"
    with scenarios {
  with_server(() => {
    (parties, _) = sign_up_with_reserve()
    proposed = parties.try_propose(usual())
    expect proposed.json_at("waiting_for") == `["workshop","arbitrator","reserve"]`
    path = path_of(proposed)
    expect parties.arbitrator.post("{path}/accept", "").json_at("waiting_for")
      == `["workshop","reserve"]`
    expect_waiting_for(parties.members(), path, `["workshop","reserve"]`)

    expect parties.workshop.post("{path}/cancel", "").json_at("waiting_for") == `[]`
    expect_waiting_for(parties.members(), path, `[]`)
    dirk = sign_up("dirk")
    expect dirk.get(path).status() == 404 and dirk.get("/disputes").json_at("disputes") == `[]`
  })
}

test "each round waits for a side until it seals, which only that side is shown" with scenarios {
  with_server(() => {
    parties = sign_up_parties()
    (dealer, workshop, arbitrator) = (parties.dealer, parties.workshop, parties.arbitrator)
    accepted = parties.accept(parties.propose(Proposal { ..usual(), rounds: 2 }))
    expect accepted.json_at("waiting_for") == both_sides
    path = path_of(accepted)
    expect seal(dealer, path, 1, sample_offer(20_000, 80_001, 70_000)).status() == 400
    expect_waiting_for(parties.members(), path, both_sides)

    _ = seal(dealer, path, 1, sample_offer(20_000, 40_000, 70_000))
    expect_waiting_for([dealer], path, `["workshop"]`)
    expect_waiting_for([workshop, arbitrator], path, both_sides)
    expect seal(workshop, path, 1, sample_offer(30_000, 35_000, 10_000)).int_at("stage.round") == 2
    expect_waiting_for(parties.members(), path, both_sides)

    _ = seal(workshop, path, 2, offer_on_size_and_color(36_000, 20_000))
    start([])
    expect_waiting_for([workshop], path, `["dealer"]`)
    expect_waiting_for([dealer, arbitrator], path, both_sides)
  })
}

test "an offer that stands from a round that timed out doesn't count in the next" with scenarios {
  with_server(() => {
    parties = sign_up_parties()
    path = parties.begin(Proposal { ..usual(), rounds: 2, round_hours: 1 })
    expect seal(parties.dealer, path, 1, sample_offer(20_000, 40_000, 70_000)).status() == 200
    wait(61m)
    expect parties.dealer.get(path).int_at("stage.round") == 2
    expect_waiting_for(parties.members(), path, both_sides)
  })
}

test "a hearing waits for a side until it files, which only that side is shown" with scenarios {
  with_server(() => {
    parties = sign_up_parties()
    (dealer, workshop, arbitrator) = (parties.dealer, parties.workshop, parties.arbitrator)
    path = parties.usual_dispute()
    expect refusal(argue(workshop, path, `{"late":"Six weeks"}`)) == "409 wrong_claims"
    expect_waiting_for(parties.members(), path, both_sides)

    _ = argue(workshop, path)
    expect_waiting_for([workshop], path, `["dealer"]`)
    expect_waiting_for([dealer, arbitrator], path, both_sides)

    _ = argue(dealer, path, `{"size":"20 cm short"}`)
    expect_waiting_for(parties.members(), path, `["arbitrator"]`)
    expect arbitrator.post("{path}/ruling", usual_ruling).json_at("waiting_for") == `[]`
  })
}

test "a dispute that settles in its rounds waits for nobody" with scenarios {
  with_server(() => {
    parties = sign_up_parties()
    path = parties.half_sealed_usual_dispute()
    _ = seal(parties.workshop, path, 1, sample_offer(30_000, 40_000, 70_000))
    expect parties.stage(path) == "settled"
    expect_waiting_for(parties.members(), path, `[]`)
  })
}

test "after a silent hearing, a dispute waits for the arbitrator and then the reserve"
    with scenarios {
  with_server(() => {
    (parties, rhea) = sign_up_with_reserve()
    path = parties.usual_dispute(Proposal { ..usual(), hearing_hours: 1, ruling_hours: 24 })
    wait(61m)
    expect_waiting_for(parties.members(), path, `["arbitrator"]`)
    wait(24h)
    expect_waiting_for(parties.members(), path, `["reserve"]`)
    expect rhea.post("{path}/ruling", usual_ruling).json_at("waiting_for") == `[]`
    expect_waiting_for(parties.members(), path, `[]`)
  })
}

// ## Secrets

// An outsider who seals too would close the round, which is meant to tell them something.
const sealing = "POST /disputes/:id/rounds/:round/offer"

// `two_worlds` can't make these requests up by itself.
fn try_other_writes(outsiders: [TestClient], path: Str) {
  for client in outsiders {
    _ = client.post("{path}/cancel", "")
    _ = argue(client, path, `{"late":"Six weeks"}`)
    _ = client.post("{path}/ruling", split_ruling)
  }
}

// A new route has to be added here, and to `Request` in privacy.stet, whose proofs list routes by
// hand.
test "the privacy proofs know of every route for disputes" with scenarios {
  with_server(() => {
    routes = scenarios.served_routes().map(((method, pattern)) => "{method} {pattern}")
    expect routes.filter(route => route.contains("/disputes")).sorted() == [
      "GET /disputes",
      "GET /disputes/:id",
      "GET /disputes/:id/docket",
      "GET /disputes/:id/position",
      "GET /disputes/:id/statement",
      "POST /disputes",
      "POST /disputes/:id/accept",
      "POST /disputes/:id/argument",
      "POST /disputes/:id/cancel",
      "POST /disputes/:id/rounds/:round/offer",
      "POST /disputes/:id/ruling",
    ]
  })
}

// The proofs leave out the handlers, and which of the caller's own disputes are on which page.
test "an outsider can't tell that a dispute exists, even by its own proposals and pages"
    with scenarios {
  two_worlds.run(with_server, worlds => {
    parties = sign_up_parties()
    rival = Parties { ..parties, dealer: sign_up("dirk") }
    _ = rival.propose(sample("PO-0"))
    hidden = worlds.secretly(owner: parties.dealer, outsiders: [rival.dealer, anonymous()], () => {
      parties.dealer.get(parties.reach_arbitration("PO-1"))
    })

    _ = rival.propose(sample("PO-1"))
    first_page = rival.dealer.get("/disputes?limit=1")
    worlds.also_get(["/disputes?limit=1&from={first_page.text_at("next")}"])
    try_other_writes([rival.dealer], path_of(hidden))
    _ = seal(rival.dealer, path_of(hidden), 1, offer_on_size_and_color(0, 0))
  })
}

test "refusing an offer shows nothing of the other side's" with scenarios {
  two_worlds.run(with_server, except: [sealing], worlds => {
    parties = sign_up_parties()
    (workshop, path) = (parties.workshop, parties.begin())
    _ = seal(workshop, path, 1, sample_offer(500, 500, 500))
    wait(24h + 1m)
    _ = worlds.secretly(owner: parties.dealer, outsiders: [workshop], () => {
      seal(parties.dealer, path, 2, sample_offer(400, 600, 900, [["late", "size"]]))
    })

    for (round, offer, refused) in [
      (1, sample_offer(500, 500, 500), "409 round_not_open"),
      (2, offer_on_size_and_color(500, 500), "409 wrong_claims"),
      (2, sample_offer(500, 500, 1_001), "400 over_claimed"),
      (2, sample_offer(500, 500, 500, [["late"]]), "400 bad_package"),
      (2, sample_offer(499, 500, 500), "409 moves_away"),
      (2, sample_offer(500, 500, 500, [["late", "size"]]), "409 new_tie"),
    ] {
      expect refusal(seal(workshop, path, round, offer)) == refused
    }

    try_other_writes([workshop], path)
  })
}

test "in an open round, nobody else can tell that a side has sealed" with scenarios {
  two_worlds.run(with_server, except: [sealing], worlds => {
    parties = sign_up_parties()
    path = parties.begin()
    _ = worlds.secretly(
      owner: parties.dealer,
      outsiders: [parties.workshop, parties.arbitrator],
      () => seal(parties.dealer, path, 1, sample_offer(900, 800, 700)),
    )
    try_other_writes([parties.workshop, parties.arbitrator], path)
  })
}

test "a closing doesn't show whether a claim was far apart, close, or held by a package"
    with scenarios {
  other = each(sample_offer(400, 501, 501), sample_offer(400, 0, 501, [["size", "color"]]))
  two_worlds.run(with_server, except: [sealing], worlds => {
    parties = sign_up_parties()
    path = parties.begin()
    _ = worlds.secretly_either(
      owner: parties.dealer,
      outsiders: [parties.workshop, parties.arbitrator],
      () => seal(parties.dealer, path, 1, sample_offer(400, 1_000, 1_000)),
      () => seal(parties.dealer, path, 1, other),
    )
    expect seal(parties.workshop, path, 1, sample_offer(500, 500, 500)).int_at("stage.round") == 2
    try_other_writes([parties.workshop, parties.arbitrator], path)
  })
}

test "in an open hearing, nobody else can tell that a side has filed" with scenarios {
  filer = each(0, 1)

  // The other side's filing would close the hearing, which is meant to tell.
  two_worlds.run(with_server, except: ["POST /disputes/:id/argument"], worlds => {
    parties = sign_up_parties()
    path = parties.usual_dispute()
    sides = [parties.dealer, parties.workshop]
    (owner, outsiders) = (sides[filer], [sides[1 - filer], parties.arbitrator])
    _ = worlds.secretly(
      owner: owner,
      outsiders: outsiders,
      () => argue(owner, path, dealer_arguments),
    )
    try_other_writes(outsiders, path)
  })
}

test "the arbitrator can't tell what was offered earlier, or what was negotiated" with scenarios {
  two_worlds.run(with_server, worlds => {
    parties = sign_up_parties()
    path = parties.begin()
    _ = worlds.secretly_either(
      owner: parties.dealer,
      outsiders: [parties.arbitrator],
      () => seal(parties.dealer, path, 1, sample_offer(400, 900, 900, [["size", "color"]])),
      () => seal(parties.dealer, path, 1, sample_offer(0, 800, 1_000)),
    )
    _ = seal(parties.workshop, path, 1, sample_offer(600, 100, 100))
    parties.finish_rounds(path)
    expect parties.arbitrator.get("{path}/docket").status() == 200
    try_other_writes([parties.arbitrator], path)
    expect parties.arbitrator.get(path).text_at("stage.name") == "settled"
  })
}

// ## Races and failures

// Both sides seal in the first round at once, and every claim overlaps around 500.
fn Parties.seal_together(self, path: Str) -> List<Reply> {
  tasks.map([(@dealer, 400), (@workshop, 600)], ((client, amount)) => {
    seal(client.with_header("idempotency-key", "k"), path, 1, sample_offer(amount, amount, amount))
  })
}

test "whatever fails, an acknowledged offer is kept, and a retry settles once" with scenarios {
  with_server(() => {
    parties = sign_up_parties()
    path = parties.begin()
    replies = simulate(() => parties.seal_together(path))
    for at, client in [parties.dealer, parties.workshop] {
      if replies[at].end is :status(200) {
        expect client.get("{path}/position").int_at("sealed.round") == 1
      }
    }

    expect parties.seal_together(path).all(reply => reply.status() == 200)
    expect parties.dealer.get("{path}/statement").int_at("total") == 1_500
  })
}

test "whatever fails at a deadline, the round closes once" with scenarios {
  with_server(() => {
    parties = sign_up_parties()
    path = parties.begin()
    wait(24h - 10s)
    simulate(() => wait(20s))
    wait(1h)
    expect parties.dealer.get(path).int_at("stage.round") == 2
  })
}

test "of two rulings sent at once, just one stands" with scenarios {
  with_server(() => {
    parties = sign_up_parties()
    path = parties.reach_arbitration()
    statuses = simulate(only: [], () => tasks.map(Side.all, side => {
      ruling = split_ruling.replace("workshop", side.name)
      parties.arbitrator.post("{path}/ruling", ruling).status()
    }))

    expect statuses.sorted() == [200, 409]
    expect parties.dealer.get("{path}/statement").int_at("lines.2.amount")
      == if statuses[0] == 200 { 700 } else { 300 }
  })
}

test "a proposal that's accepted and canceled at once ends up as just one of those" with scenarios {
  with_server(() => {
    parties = sign_up_parties()
    path = parties.propose()
    _ = parties.arbitrator.post("{path}/accept", "")
    calls = [(parties.workshop, "accept"), (parties.dealer, "cancel")]
    statuses = simulate(only: [], () => {
      tasks.map(calls, ((client, verb)) => client.post("{path}/{verb}", "").status())
    })

    expect statuses.sorted() == [200, 409]
    expect parties.dealer.get(path).text_at("stage.name")
      == if statuses[0] == 200 { "negotiating" } else { "canceled" }
  })
}

fn Parties.argue_together(self, path: Str) -> List<Reply> {
  tasks.map([(@dealer, dealer_arguments), (@workshop, workshop_arguments)], ((client, text)) => {
    argue(client.with_header("idempotency-key", "k"), path, text)
  })
}

test "whatever fails, an acknowledged argument is kept, and a retry closes the hearing"
    with scenarios {
  with_server(() => {
    parties = sign_up_parties()
    path = parties.usual_dispute()
    replies = simulate(() => parties.argue_together(path))
    for at, client in [parties.dealer, parties.workshop] {
      if replies[at].end is :status(200) {
        expect client.get("{path}/position").json_at("arguments.{Side.all[at].name}")
          == [dealer_arguments, workshop_arguments][at]
      }
    }

    expect parties.argue_together(path).all(reply => reply.status() == 200)
    expect parties.arbitrator.get("{path}/docket").json_at("arguments")
      == "\{\"dealer\":{dealer_arguments},\"workshop\":{workshop_arguments}}"
  })
}

test "of two arguments that a side sends at once, just one stands" with scenarios {
  texts = [dealer_arguments, workshop_arguments]
  with_server(() => {
    parties = sign_up_parties()
    path = parties.usual_dispute()
    statuses =
      simulate(only: [], () => tasks.map(texts, text => argue(parties.dealer, path, text).status()))
    expect statuses.sorted() == [200, 409]
    expect_waiting_for([parties.dealer], path, `["workshop"]`)
    expect parties.dealer.get("{path}/position").json_at("arguments.dealer")
      == texts[if statuses[0] == 200 { 0 } else { 1 }]
  })
}

test "if both arbitrators keep ruling as the case passes, just one ruling stands" with scenarios {
  early = each(0ms, 20ms, 1s)
  with_server(() => {
    (parties, rhea) = sign_up_with_reserve()
    path = parties.usual_dispute(Proposal { ..usual(), hearing_hours: 0, ruling_hours: 1 })
    passes_at = json.decode<Moment>(rhea.get(path).json_at("stage.passes_at"))
    wait(passes_at - early - Clock.now())
    counts = simulate(only: [], () => tasks.map([parties.arbitrator, rhea], client => {
      var count = 0
      for _ in 0..3 {
        if client.post("{path}/ruling", usual_ruling).status() == 200 { count += 1 }
        _ = tasks.sleep(2s)
      }

      count
    }))

    statement = parties.dealer.get("{path}/statement")
    is_in_time = json.decode<Moment>(statement.json_at("settled_at")) < passes_at
    expect counts == if is_in_time { [1, 0] } else { [0, 1] }
    expect statement.text_at("ruled_by") == if is_in_time { "arda" } else { "rhea" }
  })
}

test "a full disk doesn't leave the case with an arbitrator whose time is up" with scenarios {
  with_server(() => {
    (parties, rhea) = sign_up_with_reserve()
    path = parties.usual_dispute(Proposal { ..usual(), hearing_hours: 0, ruling_hours: 1 })
    scenarios.set_disk_fault(:full)
    wait(61m)
    expect parties.stage(path) == "arbitrating"
    expect refusal(parties.arbitrator.get("{path}/docket")) == "409 not_arbitrating"
    expect_waiting_for(parties.members(), path, `["arbitrator"]`)  // It goes by the stage.

    scenarios.set_disk_fault(:ok)
    wait(5m)
    expect rhea.post("{path}/ruling", usual_ruling).status() == 200
  })
}

// ## Against a model

// How far a side moves toward the other on one claim, in steps of 333. So two sides often meet
// exactly, and a midpoint is often between two units.
type Steps = Int where -1 <= it <= 2
type Label = Int where 0 <= it <= 2

// `tie` makes a package of each label but 0, whatever the side tied before. `split` cuts each of
// its last packages by label, and in a first offer cuts up one that has every claim.
type Tying = tie([Label; 6]) | split([Label; 6])

// A careful move never goes back or out of range, so that more disputes reach their later rounds.
data Move { steps: [Steps; 6], tying: Tying, is_careful: Bool = true }

// `argue` picks up to two claims, which may have settled.
type Action =
  | bid(Side, Move)
  | both_bid(Move, Move)
  | deadline
  | argue(Side, ClaimPicks)
  | ruling([Side; 6])
  | reserve_ruling([Side; 6])
  | crash

type ClaimNumber = Int where 0 <= it < 6
type ClaimPicks = List<ClaimNumber> where it.size <= 2
type Actions = List<Action> where it.size <= 14
type LaterActions = List<Action> where it.size <= 8

fn next_bid(model: Model, side: Side, move: Move) -> Bid {
  (start, step) = if side is :dealer { (999, -333) } else { (0, 333) }
  (last, open) = (model.bids[Int(side)], model.open())
  amounts = List.filled_by(6, at => {
    from = last.map(bid => bid.amounts[at]) else start
    steps = move.steps[at]
    if move.is_careful { (from + steps.abs() * step).clamp(0, 999) } else { from + steps * step }
  })

  packages = match move.tying {
    :tie(labels) => packages_by(open.filter(at => labels[at] != 0), at => labels[at])
    :split(labels) => (last.map(bid => copy bid.packages) else [open]).flat_map(tied => {
      packages_by(tied.filter(at => open.has(at)), at => labels[at])
    })
  }

  Bid { round: model.round, amounts, packages }
}

fn names_of(claims: [Int]) -> List<Text> { claims.map(at => copy claim_names[at]) }

fn Parties.bid(self, edit model: Model, path: Str, side: Side, move: Move) {
  bid = next_bid(model, side, move)
  amounts = Map.of(model.open(), at => (copy claim_names[at], bid.amounts[at]))
  packages = bid.packages.map(tied => names_of(tied))
  body = json.object().put("amounts", amounts).put("packages", packages).finish()
  client = if side is :dealer { @dealer } else { @workshop }
  status = client.post("{path}/rounds/{bid.round}/offer", body).status()
  expect if model.seal(Int(side), bid) { status == 200 } else { status is 400 | 409 }
}

fn rule(client: TestClient, edit model: Model, path: Str, sides: [Side]) {
  awards = Map.of(model.open(), at => (copy claim_names[at], copy sides[at].name))
  reply = client.post("{path}/ruling", json.object().put("awards", awards).finish())
  expect reply.status()
    == if model.rule(client.name, sides.map(side => Int(side))) { 200 } else { 409 }
}

fn remarks_by(side: Side, claims: [Int]) -> Map<Text, Text> {
  Map.of(names_of(claims), name => (name, "What the {side.name} says of {name}"))
}

// The JSON of what these sides have filed.
fn arguments_of(model: Model, sides: [Side]) -> Text {
  var arguments = json.object()
  for side in sides {
    if model.argued[Int(side)] is some(claims) {
      arguments = arguments.put(side.name, remarks_by(side, claims))
    }
  }

  arguments.finish()
}

fn Parties.play(self, edit model: Model, path: Str, action: Action) {
  match action {
    :bid(side, move) => @bid(edit model, path, side, move)
    :both_bid(dealers, workshops) => {
      @bid(edit model, path, :dealer, dealers)
      @bid(edit model, path, :workshop, workshops)
    }
    :deadline => {
      wait(24h + 1s)
      model.time_out()
    }
    :argue(side, picks) => {
      claims = List.filled_by(6, at => at).filter(at => picks.any(pick => pick == at))
      client = if side is :dealer { @dealer } else { @workshop }
      reply = argue(client, path, json.encode(remarks_by(side, claims)))
      if model.argue(Int(side), claims) is some(code) {
        expect refusal(reply) == "409 {code}"
      } else {
        expect reply.status() == 200
      }
    }
    :ruling(sides) => rule(@arbitrator, edit model, path, sides)
    :reserve_ruling(sides) => if @reserve is some(reserve) {
      rule(reserve, edit model, path, sides)
    }
    :crash => {
      kill()
      start([])
    }
  }

  @expect_views(model, path)
}

fn Parties.expect_views(self, model: Model, path: Str) {
  for at, client in @members() {
    expect_waiting_for([client], path, json.encode(model.waiting_for(Role.all[at].name)))
  }

  for (side, client) in [(Side.dealer, @dealer), (Side.workshop, @workshop)] {
    position = client.get("{path}/position")
    expect position.json_at("arguments")
      == arguments_of(model, Side.all.filter(it => it == side or model.is_heard))
    expect position.text_at("stage.name") == model.stage()
    if model.stage() == "negotiating" { expect position.int_at("stage.round") == model.round }
    expect position.json_at("open") == json.encode(names_of(model.open()))
    for at, settled in model.settled {
      if settled is some(outcome) {
        expect_outcome(position, "settled.{claim_names[at]}", outcome)
      }
    }
  }

  for client in [some(@arbitrator), @reserve].filter_map(it => it) {
    docket = client.get("{path}/docket")
    if not model.has_case(client.name) {
      expect refusal(docket) == "409 not_arbitrating"
      continue
    }

    expect docket.json_at("arguments") == arguments_of(model, Side.all)
    for at in model.open() {
      for side in Side.all {
        expect docket.int_at("final_figures.{claim_names[at]}.{side.name}")
          == model.figure(Int(side), at)
      }
    }
  }
}

fn expect_outcome(reply: Reply, field: Str, outcome: Outcome) {
  expect reply.int_at("{field}.amount") == outcome.amount
  match outcome.basis {
    :round(round) => expect reply.int_at("{field}.basis.negotiated_in_round") == round
    :award(side) => expect reply.text_at("{field}.basis.final_figure_of") == Side.all[side].name
  }
}

// Takes a new dispute through the actions and on to its statement, and returns how each claim
// ended. The `later` ones come once the rounds are over.
fn compare_with_model(
  claim_count: Int,
  actions: [Action],
  winners: [Side; 6],
  extras: Extras = Extras {},
  later: [Action] = [],
) -> List<Outcome> {
  parties = if extras.has_reserve { sign_up_with_reserve().0 } else { sign_up_parties() }
  hearing_hours = if extras.has_hearing { 24 } else { 0 }
  claims = claim_names[..claim_count]
  path = parties.begin(Proposal { ..sample("PO-1", claims), hearing_hours, ruling_hours: 24 })
  var model = Model(claim_count, extras)
  for action in actions { parties.play(edit model, path, action) }
  while model.stage() == "negotiating" { parties.play(edit model, path, :deadline) }
  for action in later { parties.play(edit model, path, action) }
  if model.stage() == "hearing" { parties.play(edit model, path, :deadline) }
  parties.play(edit model, path, :ruling(winners))
  parties.play(edit model, path, :reserve_ruling(winners))

  outcomes = model.settled.map(outcome => outcome else panic("a ruling settles what's left"))
  statement = parties.workshop.get("{path}/statement")
  for at, outcome in outcomes { expect_outcome(statement, "lines.{at}", outcome) }
  expect statement.int_at("total") == outcomes.sum(outcome => outcome.amount)
  if model.ruled_by is some(name) {
    expect statement.text_at("ruled_by") == name
  } else {
    expect not statement.contains("ruled_by")
  }

  outcomes
}

test "the server agrees with a plain model, through to the statement" (
  actions: Actions,
  later: LaterActions,
  winners: [Side; 6],
  has_hearing: Bool,
  has_reserve: Bool,
) with scenarios {
  (claim_count, extras) = (each(3, 6), Extras { has_hearing, has_reserve })
  with_server(() => {
    _ = compare_with_model(claim_count, actions, winners, extras, later)
  })
}

test "a chain of packages holds until the two sides have split it" with scenarios {
  still: [Steps; 6] = [0; 6]
  with_server(() => {
    actions: List<Action> = [
      // Only claim 5 is apart. It's tied to 4, 4 to 3, and 3 to the rest.
      :both_bid(
        Move { steps: [2, 2, 2, 2, 2, 0], tying: :tie([1, 1, 1, 1, 2, 2]) },
        Move { steps: [2; 6], tying: :tie([0, 0, 0, 1, 1, 0]) },
      ),
      // The dealer splits its four into two pairs, and the workshop's offer stands.
      :bid(:dealer, Move { steps: still, tying: :split([0, 0, 1, 1, 0, 0]) }),
      :deadline,
      // The workshop drops the link between the other pair and the last two.
      :bid(:workshop, Move { steps: still, tying: :tie([0; 6]) }),
    ]

    expect compare_with_model(6, actions, [:dealer; 6]).map(outcome => outcome.basis)
      == [:round(2), :round(2), :round(3), :round(3), :award(0), :award(0)]
  })
}

// ## Every route

// Send every route a request that works. Otherwise the search has to find one, for each of its
// seeds, which makes it many times slower.
fn set_up_customer(name: Str) -> Customer {
  (with_reserve, reserve) = sign_up_with_reserve(name)
  parties = Parties { ..with_reserve, reserve: none }
  _ = parties.propose(sample("{name} 1"))
  path = parties.begin(sample("{name} 2"))
  _ = seal(parties.dealer, path, 1, sample_offer(900, 800, 700, [["late", "size"]]))
  _ = parties.reach_arbitration("{name} 3")
  arguments = json.object().put("size", "{name} measured it").put("color", "{name} saw it").finish()
  _ = argue(parties.dealer, parties.usual_dispute(usual("{name} 5")), arguments)
  heard = with_reserve.usual_dispute(usual("{name} 6"))
  for side in [parties.dealer, parties.workshop] { _ = argue(side, heard, arguments) }
  _ = parties.arbitrator.get("{heard}/docket")
  ruled = parties.reach_arbitration("{name} 4")
  _ = parties.arbitrator.post("{ruled}/ruling", split_ruling)
  _ = views_of(parties.dealer, ruled)
  _ = parties.workshop.post("{parties.propose(sample("{name} 7"))}/cancel", "")
  _ = log_in("{name}dana").post("/logout", "")
  Customer {
    people: [parties.dealer, parties.workshop, parties.arbitrator, reserve],
    staff: [log_in("olga")],
    staff_only: ["/invitations"],
  }
}

test "each route keeps outsiders from a dispute" with scenarios {
  set_time_limit(5m)

  // A dealer may propose a dispute to any members whose names it knows, and a code works for
  // whoever has it.
  access_test.run(with_server, set_up_customer, [
    :shared_input("POST /disputes", "workshop"),
    :shared_input("POST /disputes", "arbitrator"),
    :shared_input("POST /disputes", "reserve"),
    :shared_input("POST /join", "code"),
  ])
}

test "no sequence of requests breaks a rule" (seed: request_search.Seed) with scenarios {
  set_time_limit(120s)
  request_search.run(with_server, seed, set_up_customer)
}
