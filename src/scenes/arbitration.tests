// The ruling on the leftover claims, who makes it, and the statement that follows.
import json
import server/scenarios { as_user, kill, start, wait }
import ../samples { sample_offer }
import ./helpers {
  Parties, Proposal, argue, dealer_arguments, expect_no_case, log_in, offer_on_size_and_color,
  refusal, seal, sign_up_parties, sign_up_with_reserve, split_ruling, usual, usual_ruling,
  usual_ruling_with, with_server, workshop_arguments,
}

// ## The arbitrator

test "the arbitrator picks one side's final figure for each leftover claim, once" with scenarios {
  with_server(() => {
    parties = sign_up_parties()
    (arbitrator, path) = (parties.arbitrator, parties.reach_arbitration())
    expect arbitrator.get("{path}/docket").json_at("final_figures")
      == `{"size":{"dealer":800,"workshop":200},"color":{"dealer":700,"workshop":300}}`
    expect refusal(seal(parties.dealer, path, 4, offer_on_size_and_color(0, 0)))
      == "409 round_not_open"
    for side in [parties.dealer, parties.workshop] {
      expect refusal(side.get("{path}/docket")) == "403 not_arbitrator"
      expect refusal(side.post("{path}/ruling", split_ruling)) == "403 not_arbitrator"
    }

    for awards in [
      `{"awards":{"size":"dealer"}}`,
      split_ruling.replace(`"size"`, `"late":"dealer","size"`),
    ] {
      expect refusal(arbitrator.post("{path}/ruling", awards)) == "409 wrong_awards"
    }

    expect arbitrator.post("{path}/ruling", split_ruling.replace(`"dealer"`, "500")).status() == 400
    expect arbitrator.post("{path}/ruling", split_ruling).text_at("stage.name") == "settled"
    expect refusal(arbitrator.post("{path}/ruling", split_ruling)) == "409 not_arbitrating"
    expect parties.dealer.get("{path}/position").json_at("settled.color")
      == `{"amount":300,"basis":{"final_figure_of":"workshop"}}`
  })
}

test "the arbitrator has no part until the rounds are over" with scenarios {
  with_server(() => {
    parties = sign_up_parties()
    path = parties.begin()
    expect refusal(parties.arbitrator.get("{path}/docket")) == "409 not_arbitrating"
    expect refusal(parties.arbitrator.post("{path}/ruling", split_ruling)) == "409 not_arbitrating"
  })
}

test "figures that crossed inside a package go to the arbitrator as they are" with scenarios {
  with_server(() => {
    (parties, _) = sign_up_with_reserve()
    path = parties.usual_dispute()
    for side in [parties.dealer, parties.workshop] { _ = argue(side, path) }
    expect parties.arbitrator.get("{path}/docket").json_at("final_figures.size")
      == `{"dealer":40000,"workshop":45000}`

    expect parties.arbitrator.post("{path}/ruling", usual_ruling).status() == 200
    statement = parties.dealer.get("{path}/statement")
    expect List.filled_by(3, at => statement.int_at("lines.{at}.amount"))
      == [25_000, 45_000, 70_000]
    expect statement.int_at("total") == 140_000
  })
}

// ## The reserve

test "a reserve has to be a fourth member" with scenarios {
  with_server(() => {
    parties = sign_up_parties()
    for name in ["arda", "LOOM", "dana", "nobody", ""] {
      reply = Parties { ..parties, reserve: as_user(name) }.try_propose()
      expect refusal(reply)
        == if name is "nobody" | "" { "400 unknown_member" } else { "400 same_member" }
    }
  })
}

test "a reserve lists, cancels and accepts a proposal, and round 1 waits for them" with scenarios {
  with_server(() => {
    (parties, rhea) = sign_up_with_reserve()
    for verb in ["cancel", "accept"] {
      path = parties.propose(usual())
      listed = rhea.get("/disputes")
      expect listed.text_at("disputes.0.role") == "reserve"
        and listed.json_at("disputes.0") == rhea.get(path).body
      _ = parties.workshop.post("{path}/accept", "")
      accepted = parties.arbitrator.post("{path}/accept", "")
      expect accepted.text_at("reserve") == "rhea"
      expect accepted.json_at("stage") == `{"name":"proposed","waiting_for":["reserve"]}`

      answered = rhea.post("{path}/{verb}", "")
      if verb == "cancel" {
        expect answered.text_at("stage.by") == "reserve"
      } else {
        expect answered.int_at("stage.round") == 1
      }

      expect_no_case(rhea, path)
      for reply in [
        rhea.get("{path}/position"),
        rhea.get("{path}/statement"),
        seal(rhea, path, 1, sample_offer(0, 0, 0)),
        argue(rhea, path),
      ] {
        expect refusal(reply) == "403 not_a_side"
      }
    }
  })
}

test "an arbitrator who rules in time keeps the case from the reserve" with scenarios {
  with_server(() => {
    (parties, rhea) = sign_up_with_reserve()
    path = parties.usual_dispute()
    _ = argue(parties.dealer, path)
    wait(5h)
    expect argue(parties.workshop, path).is_time_near("stage.passes_at", 336h)
    expect rhea.get(path).int_at("ruling_hours") == 336

    wait(336h - 1m)
    expect_no_case(rhea, path)
    expect parties.arbitrator.post("{path}/ruling", usual_ruling).status() == 200
    wait(2m)
    expect parties.stage(path) == "settled"
    expect_no_case(rhea, path)
    expect parties.dealer.get("{path}/statement").text_at("ruled_by") == "arda"
  })
}

test "a silent arbitrator's case passes to the reserve, after its full time despite an outage"
    with scenarios {
  with_server(() => {
    (parties, rhea) = sign_up_with_reserve()
    path = parties.usual_dispute(Proposal { ..usual(), hearing_hours: 1, ruling_hours: 24 })
    _ = argue(parties.workshop, path, workshop_arguments)
    wait(30m)
    kill()
    wait(48h)
    start([])
    wait(1s)
    expect parties.dealer.get(path).is_time_near("stage.passes_at", 24h)

    wait(24h - 1m)
    docket = parties.arbitrator.get("{path}/docket")
    expect docket.json_at("arguments") == "\{\"workshop\":{workshop_arguments}}"
    wait(2m)
    expect parties.arbitrator.get(path).json_at("stage") == `{"name":"with_reserve"}`
    expect_no_case(parties.arbitrator, path)
    expect rhea.get("{path}/docket").body == docket.body
    expect parties.dealer.get("{path}/position").json_at("arguments") == docket.json_at("arguments")

    wait(365 * 24h)
    expect log_in("rhea").post("{path}/ruling", split_ruling).status() == 200
    statement = log_in("dana").get("{path}/statement")
    expect statement.int_at("total") == 75_000 and statement.text_at("ruled_by") == "rhea"
  })
}

test "without a reserve, the hours for ruling have no effect" with scenarios {
  with_server(() => {
    parties = sign_up_parties()
    path = parties.usual_dispute(Proposal { ..usual(), hearing_hours: 0, ruling_hours: 1 })
    wait(2h)
    expect parties.arbitrator.get(path).json_at("stage") == `{"name":"arbitrating"}`
    expect parties.arbitrator.post("{path}/ruling", usual_ruling).status() == 200
  })
}

// ## The statement

test "both sides get the same statement once every claim is settled" with scenarios {
  with_server(() => {
    parties = sign_up_parties()
    path = parties.reach_arbitration()
    expect refusal(parties.dealer.get("{path}/statement")) == "409 not_settled"
    settled_at = parties.arbitrator.post("{path}/ruling", split_ruling).text_at("stage.at")

    statement = parties.dealer.get("{path}/statement")
    expect statement.text_at("payer") == "loom" and statement.text_at("payee") == "dana"
    expect statement.text_at("order") == "PO-1" and statement.text_at("currency") == "EUR"
    expect statement.text_at("settled_at") == settled_at
    expect statement.json_at("lines.0")
      == `{"name":"late","kind":"late_delivery","claimed":1000,"amount":500,"basis":{"negotiated_in_round":1}}`
    expect statement.int_at("lines.size") == 3 and statement.int_at("total") == 500 + 800 + 300
    expect parties.workshop.get("{path}/statement").body == statement.body
    expect refusal(parties.arbitrator.get("{path}/statement")) == "403 not_a_side"
    expect refusal(parties.try_propose()) == "409 already_filed"
  })
}

test "a ruling's reason is on its own line of the statement" with scenarios {
  with_server(() => {
    parties = sign_up_parties()
    (arbitrator, path) = (parties.arbitrator, parties.usual_dispute())
    _ = argue(parties.workshop, path, workshop_arguments)
    arguments = argue(parties.dealer, path, dealer_arguments).json_at("arguments")

    expect refusal(arbitrator.post("{path}/ruling", usual_ruling_with(`{"late":"Six weeks"}`)))
      == "409 wrong_awards"
    for text in ["", "a".repeat(2_001)] {
      reasons = json.object().put("color", text).finish()
      expect arbitrator.post("{path}/ruling", usual_ruling_with(reasons)).status() == 400
    }

    reasons = `{"color":"The sample is two shades darker"}`
    expect arbitrator.post("{path}/ruling", usual_ruling_with(reasons)).status() == 200
    start([])
    for side in [parties.dealer, parties.workshop] {
      statement = side.get("{path}/statement")
      expect statement.int_at("total") == 140_000 and statement.text_at("ruled_by") == "arda"
      expect statement.text_at("lines.2.reason") == "The sample is two shades darker"
      expect not ["lines.0", "lines.1"].any(line => statement.json_at(line).contains("reason"))
      expect side.get("{path}/position").json_at("arguments") == arguments
    }
  })
}

test "an argument and a reason keep their control characters" with scenarios {
  text = "a\nb\u{1b}[m"
  remarks = json.object().put("size", text).finish()
  with_server(() => {
    (parties, _) = sign_up_with_reserve()
    path = parties.usual_dispute()
    _ = argue(parties.dealer, path, remarks)
    _ = argue(parties.workshop, path)
    expect parties.arbitrator.get("{path}/docket").text_at("arguments.dealer.size") == text
    expect parties.arbitrator.post("{path}/ruling", usual_ruling_with(remarks)).status() == 200
    expect parties.dealer.get("{path}/statement").text_at("lines.1.reason") == text
  })
}
