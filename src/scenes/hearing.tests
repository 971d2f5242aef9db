// The hearing, in which each side may argue the leftover claims.
import json
import server/scenarios { kill, start, wait }
import ../samples { sample_offer }
import ./helpers {
  Proposal, argue, dealer_arguments, expect_no_case, refusal, seal, sign_up, sign_up_parties, usual,
  usual_ruling, views_of, with_server, workshop_arguments,
}

test "leftover claims get a hearing of 72 hours, before the arbitrator has the case"
    with scenarios {
  with_server(() => {
    parties = sign_up_parties()
    path = parties.usual_dispute()
    overview = parties.arbitrator.get(path)
    expect overview.int_at("hearing_hours") == 72 and not overview.contains("reserve")
    expect overview.is_time_near("stage.closes_at", 72h)

    wait(72h - 1m)
    expect parties.stage(path) == "hearing"
    expect_no_case(parties.arbitrator, path)
    wait(2m)
    expect parties.arbitrator.post("{path}/ruling", usual_ruling).status() == 200
  })
}

test "there's no hearing if it has no hours, or nothing is left over" with scenarios {
  with_server(() => {
    parties = sign_up_parties()
    expect parties.stage(parties.usual_dispute(Proposal { ..usual(), hearing_hours: 0 }))
      == "arbitrating"

    for hours in [0, 2_160] {
      path =
        parties.half_sealed_usual_dispute(Proposal { ..usual("{hours}"), hearing_hours: hours })
      _ = seal(parties.workshop, path, 1, sample_offer(30_000, 40_000, 70_000))
      statement = parties.dealer.get("{path}/statement")
      expect statement.int_at("total") == 135_000 and not statement.contains("ruled_by")
    }
  })
}

test "a hearing has its full time after an outage at the last round's deadline" with scenarios {
  with_server(() => {
    parties = sign_up_parties()
    path = parties.half_sealed_usual_dispute()
    kill()
    wait(500h)
    start([])
    wait(1s)
    expect parties.stage(path) == "hearing"
    expect parties.dealer.get(path).is_time_near("stage.closes_at", 72h)
  })
}

test "each side files once, unseen, and the second filing closes the hearing" with scenarios {
  with_server(() => {
    parties = sign_up_parties()
    (dealer, workshop, arbitrator) = (parties.dealer, parties.workshop, parties.arbitrator)
    path = parties.usual_dispute()
    shown = [dealer, arbitrator].map(client => views_of(client, path))
    filed = argue(workshop, path, workshop_arguments)
    expect filed.status() == 200
      and filed.json_at("arguments") == "\{\"workshop\":{workshop_arguments}}"
    expect [dealer, arbitrator].map(client => views_of(client, path)) == shown
    expect_no_case(arbitrator, path)
    expect refusal(argue(workshop, path)) == "409 already_argued"

    kill()
    start([])
    expect argue(dealer, path, dealer_arguments).json_at("stage") == `{"name":"arbitrating"}`
    both = "\{\"dealer\":{dealer_arguments},\"workshop\":{workshop_arguments}}"
    docket = arbitrator.get("{path}/docket")
    expect docket.json_at("final_figures")
      == `{"size":{"dealer":40000,"workshop":45000},"color":{"dealer":70000,"workshop":10000}}`
    expect docket.json_at("arguments") == both
    for (client, hidden) in [(dealer, ["45000", "10000"]), (workshop, ["40000", "70000"])] {
      position = client.get("{path}/position")
      expect position.json_at("arguments") == both
        and not hidden.any(it => position.body.contains(it))
      expect refusal(argue(client, path)) == "409 hearing_not_open"
    }
  })
}

test "a refusal doesn't use up a filing, which may have nothing to add" with scenarios {
  with_server(() => {
    parties = sign_up_parties()
    (dealer, path) = (parties.dealer, parties.half_sealed_usual_dispute())
    expect refusal(argue(dealer, path)) == "409 hearing_not_open"
    _ = seal(parties.workshop, path, 1, sample_offer(30_000, 35_000, 10_000))

    for arguments in [`{"late":"Six weeks"}`, `{"size":"Short","moths":"Holes"}`] {
      expect refusal(argue(dealer, path, arguments)) == "409 wrong_claims"
    }

    for text in ["", "a".repeat(2_001)] {
      expect argue(dealer, path, json.object().put("size", text).finish()).status() == 400
    }

    for body in [`{}`, `{"arguments":null}`] {
      expect dealer.post("{path}/argument", body).status() == 400
    }

    expect refusal(argue(parties.arbitrator, path)) == "403 not_a_side"
    expect argue(sign_up("dirk"), path).status() == 404

    for client in [dealer, parties.workshop] { expect argue(client, path).status() == 200 }
    expect parties.stage(path) == "arbitrating"
    expect parties.arbitrator.get("{path}/docket").json_at("arguments")
      == `{"dealer":{},"workshop":{}}`
  })
}

test "at the hearing's deadline, a silent side is left out" with scenarios {
  with_server(() => {
    parties = sign_up_parties()
    path = parties.usual_dispute(Proposal { ..usual(), hearing_hours: 1 })
    _ = argue(parties.dealer, path, dealer_arguments)
    wait(59m)
    expect parties.stage(path) == "hearing"
    wait(2m)
    expect parties.stage(path) == "arbitrating"
    expect refusal(argue(parties.workshop, path)) == "409 hearing_not_open"
    for shown in [
      parties.arbitrator.get("{path}/docket"),
      parties.workshop.get("{path}/position"),
    ] {
      expect shown.json_at("arguments") == "\{\"dealer\":{dealer_arguments}}"
    }
  })
}
