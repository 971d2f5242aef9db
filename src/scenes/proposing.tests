// Proposing a dispute, and accepting or canceling it.
import json
import server/scenarios { anonymous, as_user, kill, start }
import ./helpers {
  Complaint, Parties, Proposal, expect_waiting_for, forged_end, late_only, refusal, sample, sign_up,
  sign_up_parties, with_server,
}

// ## Proposing

fn with_claim(name: Str, kind: Str, amount: Int) -> Proposal {
  var proposal = sample()
  proposal.claims[name] = Complaint { kind, amount }
  proposal
}

test "a proposal that doesn't make sense is refused" with scenarios {
  with_server(() => {
    parties = sign_up_parties()
    for named in [
      Parties { ..parties, workshop: as_user("nobody") },
      Parties { ..parties, workshop: as_user("DANA") },
      Parties { ..parties, arbitrator: parties.dealer },
      Parties { ..parties, arbitrator: parties.workshop },
    ] {
      expect named.try_propose().status() == 400
    }

    for proposal in [
      Proposal { ..sample(), currency: "euro" },
      Proposal { ..sample(), order: " " },
      with_claim("Late", "late_delivery", 1_000),
      with_claim("size", "moths", 1_000),
      with_claim("size", "wrong_size", -1),
      with_claim("size", "wrong_size", 1_000_000_000_001),
      Proposal { ..sample(), rounds: 0 },
      Proposal { ..sample(), round_hours: 0 },
      Proposal { ..sample(), hearing_hours: -1 },
      Proposal { ..sample(), hearing_hours: 2_161 },
      Proposal { ..sample(), ruling_hours: 0 },
      Proposal { ..sample(), ruling_hours: 2_161 },
    ] {
      expect parties.try_propose(proposal).status() == 400
    }

    // A Proposal can't hold a name twice, or a fraction.
    body = parties.body_of(sample())
    for damaged in [body.replace(`"late"`, `"size"`), body.replace("1000", "10.5")] {
      expect parties.dealer.post("/disputes", damaged).status() == 400
    }

    expect Parties { ..parties, dealer: anonymous() }.try_propose().status() == 401
    expect parties.try_propose().status() == 201
  })
}

test "an order can't have a control character but a tab, even if its claim is filed"
    with scenarios {
  with_server(() => {
    parties = sign_up_parties()
    _ = parties.settle_late(parties.propose(late_only("PO-117")))
    for order in [
      "PO-1177\u{8} \u{8}",
      "PO-117\u{1b}[m",
      "PO-117\n",
      "PO-118\u{7f}",
      "PO-118\u{9b}m",
      "PO-118\u{2028}",
      "\u{0}",
    ] {
      expect refusal(parties.try_propose(late_only(order))) == "400 bad_request"
    }

    with_dirk = Parties { ..parties, dealer: sign_up("dirk") }
    expect refusal(with_dirk.try_propose(late_only(forged_end))) == "400 bad_request"
    expect parties.workshop.get("/disputes").int_at("disputes.size") == 1

    expect refusal(parties.try_propose(late_only("PO-\t117"))) == "409 already_filed"
    var on_two_lines = sample("PO\t118")
    on_two_lines.claims["late"].details = "PO\t118\ncame in May"
    shown = parties.workshop.get(parties.propose(on_two_lines))
    expect shown.text_at("order") == "PO\t118"
    expect shown.text_at("claims.late.details") == "PO\t118\ncame in May"
  })
}

test "a proposal is saved with the terms that were sent" with scenarios {
  claims: Map<Text, Complaint> = Map.of_pairs([
    ("worn", Complaint { kind: "other", details: "Bald", amount: 7 }),
    ("dye", Complaint { kind: "faded_color", details: "", amount: 0 }),
  ])

  untimed = Proposal { order: "Po 9", currency: "TRY", claims }
  (proposal, rounds, round_hours) =
    each((untimed, 3, 72), (Proposal { ..untimed, rounds: 5, round_hours: 11 }, 5, 11))
  with_server(() => {
    parties = sign_up_parties()
    respelled = Parties { ..parties, workshop: as_user("LOOM"), arbitrator: as_user("Arda") }
    path = respelled.propose(proposal)
    kill()
    start([])

    shown = parties.workshop.get(path)
    expect ["order", "currency", "dealer", "workshop", "arbitrator"].map(it => shown.text_at(it))
      == ["Po 9", "TRY", "dana", "loom", "arda"]
    expect shown.json_at("claims") == json.encode(claims)
    expect shown.int_at("rounds") == rounds and shown.int_at("round_hours") == round_hours
  })
}

test "a dispute is shown to its three members, and to nobody else" with scenarios {
  with_server(() => {
    parties = sign_up_parties()
    path = parties.propose()
    expect parties.dealer.get(path).text_at("role") == "dealer"
    expect parties.workshop.get(path).text_at("role") == "workshop"
    expect parties.arbitrator.get(path).text_at("role") == "arbitrator"
    expect parties.workshop.get(path).int_at("claims.size.amount") == 1_000

    rival = sign_up("dirk")
    expect rival.get(path).status() == 404
    expect rival.get("/disputes").int_at("disputes.size") == 0
  })
}

// ## Agreeing to the terms

test "the first round opens once the workshop and the arbitrator accept" with scenarios {
  with_server(() => {
    parties = sign_up_parties()
    path = parties.propose()
    expect refusal(parties.dealer.post("{path}/accept", "")) == "409 not_awaited"
    expect parties.workshop.post("{path}/accept", "").json_at("stage")
      == `{"name":"proposed","waiting_for":["arbitrator"]}`
    expect refusal(parties.workshop.post("{path}/accept", "")) == "409 not_awaited"
    expect parties.arbitrator.post("{path}/accept", "").int_at("stage.round") == 1
    expect refusal(parties.workshop.post("{path}/cancel", "")) == "409 not_proposed"
  })
}

test "any member can cancel a proposal, and its claims can then be filed again" with scenarios {
  with_server(() => {
    parties = sign_up_parties()
    for client in [parties.dealer, parties.workshop, parties.arbitrator] {
      path = parties.propose()
      canceled = client.post("{path}/cancel", "")
      expect canceled.text_at("stage.by") == canceled.text_at("role")
      expect refusal(parties.workshop.post("{path}/accept", "")) == "409 not_proposed"
    }
  })
}

test "an accept or a cancel with a body that says anything is refused" with scenarios {
  with_server(() => {
    (parties, dirk) = (sign_up_parties(), sign_up("dirk"))
    (loom, path) = (parties.workshop, parties.propose())
    expect parties.arbitrator.post("{path}/accept", `{}`).status() == 200
    for (verb, no) in [
      ("accept", `{"accept": false, "rounds": 5}`),
      ("cancel", `{"cancel": false}`),
    ] {
      expect refusal(loom.post("{path}/{verb}", no)) == "400 unknown_name"
      for body in [no, "false", "[]", "no"] {
        expect loom.post("{path}/{verb}", body).status() == 400
        real = dirk.post("{path}/{verb}", body)
        made_up = dirk.post("/disputes/{"0".repeat(32)}/{verb}", body)
        expect real.status() == made_up.status() and real.body == made_up.body
      }
    }

    expect parties.stage(path) == "proposed"
    expect_waiting_for(parties.members(), path, `["workshop"]`)
    expect loom.post("{path}/accept", "").int_at("stage.round") == 1
    expect loom.post("{parties.propose(sample("PO-2"))}/cancel", "").text_at("stage.name")
      == "canceled"
  })
}

test "no write to a dispute ignores a field that it doesn't know" with scenarios {
  with_server(() => {
    parties = sign_up_parties()
    id = parties.try_propose().text_at("id")
    for (method, pattern) in scenarios.served_routes() {
      if method == "GET" or not pattern.starts_with("/disputes") { continue }
      path = pattern.replace(":id", id).replace(":round", "1")
      expect refusal(parties.workshop.call(method, path, `{"but":"no"}`)) == "400 unknown_name"
    }
  })
}

const body_parts: [Str] = [`{`, `}`, `{}`, " ", "\n", `"accept":`, "false", "null", "[]", "a=0"]

// Each picks one of `body_parts`.
type BodyPicks = List<u8> where it.size <= 4

test "an accept or a cancel goes through just when its body is missing or an empty object" (
  picks: BodyPicks,
  is_accept: Bool,
) with scenarios {
  body = picks.map(pick => body_parts[Int(pick) % body_parts.size]).join("")
  says_nothing = body.is_empty() or body.replace(" ", "").replace("\n", "") == `{}`
  with_server(() => {
    parties = sign_up_parties()
    for body_type in [scenarios.BodyType.json, :form, :text] {
      path = parties.propose(sample(body_type.name))
      proposed = parties.workshop.get(path).body
      reply = parties.workshop.post(
        "{path}/{if is_accept { "accept" } else { "cancel" }}",
        body,
        body_type,
      )
      expect reply.status() == if says_nothing { 200 } else { 400 }
      expect (parties.workshop.get(path).body != proposed) == says_nothing
    }
  })
}
