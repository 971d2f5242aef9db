// Whom a dispute is waiting for, as each member is shown it.
import server/scenarios { start, wait }
import ../samples { sample_offer }
import ./helpers {
  Proposal, argue, both_sides, expect_waiting_for, offer_on_size_and_color, path_of, refusal, seal,
  sign_up, sign_up_parties, sign_up_with_reserve, usual, usual_ruling, with_server,
}

test "a proposal waits for those who haven't accepted, and a canceled one for nobody"
    with scenarios {
  with_server(() => {
    (parties, _) = sign_up_with_reserve()
    proposed = parties.try_propose(usual())
    expect proposed.json_at("waiting_for") == `["workshop","arbitrator","reserve"]`
    path = path_of(proposed)
    expect parties.arbitrator.post("{path}/accept", "").json_at("waiting_for")
      == `["workshop","reserve"]`
    expect_waiting_for(parties.members(), path, `["workshop","reserve"]`)

    expect parties.workshop.post("{path}/cancel", "").json_at("waiting_for") == `[]`
    expect_waiting_for(parties.members(), path, `[]`)
    dirk = sign_up("dirk")
    expect dirk.get(path).status() == 404 and dirk.get("/disputes").json_at("disputes") == `[]`
  })
}

test "each round waits for a side until it seals, which only that side is shown" with scenarios {
  with_server(() => {
    parties = sign_up_parties()
    (dealer, workshop, arbitrator) = (parties.dealer, parties.workshop, parties.arbitrator)
    accepted = parties.accept(parties.propose(Proposal { ..usual(), rounds: 2 }))
    expect accepted.json_at("waiting_for") == both_sides
    path = path_of(accepted)
    expect seal(dealer, path, 1, sample_offer(20_000, 80_001, 70_000)).status() == 400
    expect_waiting_for(parties.members(), path, both_sides)

    _ = seal(dealer, path, 1, sample_offer(20_000, 40_000, 70_000))
    expect_waiting_for([dealer], path, `["workshop"]`)
    expect_waiting_for([workshop, arbitrator], path, both_sides)
    expect seal(workshop, path, 1, sample_offer(30_000, 35_000, 10_000)).int_at("stage.round") == 2
    expect_waiting_for(parties.members(), path, both_sides)

    _ = seal(workshop, path, 2, offer_on_size_and_color(36_000, 20_000))
    start([])
    expect_waiting_for([workshop], path, `["dealer"]`)
    expect_waiting_for([dealer, arbitrator], path, both_sides)
  })
}

test "an offer that stands from a round that timed out doesn't count in the next" with scenarios {
  with_server(() => {
    parties = sign_up_parties()
    path = parties.begin(Proposal { ..usual(), rounds: 2, round_hours: 1 })
    expect seal(parties.dealer, path, 1, sample_offer(20_000, 40_000, 70_000)).status() == 200
    wait(61m)
    expect parties.dealer.get(path).int_at("stage.round") == 2
    expect_waiting_for(parties.members(), path, both_sides)
  })
}

test "a hearing waits for a side until it files, which only that side is shown" with scenarios {
  with_server(() => {
    parties = sign_up_parties()
    (dealer, workshop, arbitrator) = (parties.dealer, parties.workshop, parties.arbitrator)
    path = parties.usual_dispute()
    expect refusal(argue(workshop, path, `{"late":"Six weeks"}`)) == "409 wrong_claims"
    expect_waiting_for(parties.members(), path, both_sides)

    _ = argue(workshop, path)
    expect_waiting_for([workshop], path, `["dealer"]`)
    expect_waiting_for([dealer, arbitrator], path, both_sides)

    _ = argue(dealer, path, `{"size":"20 cm short"}`)
    expect_waiting_for(parties.members(), path, `["arbitrator"]`)
    expect arbitrator.post("{path}/ruling", usual_ruling).json_at("waiting_for") == `[]`
  })
}

test "a dispute that settles in its rounds waits for nobody" with scenarios {
  with_server(() => {
    parties = sign_up_parties()
    path = parties.half_sealed_usual_dispute()
    _ = seal(parties.workshop, path, 1, sample_offer(30_000, 40_000, 70_000))
    expect parties.stage(path) == "settled"
    expect_waiting_for(parties.members(), path, `[]`)
  })
}

test "after a silent hearing, a dispute waits for the arbitrator and then the reserve"
    with scenarios {
  with_server(() => {
    (parties, rhea) = sign_up_with_reserve()
    path = parties.usual_dispute(Proposal { ..usual(), hearing_hours: 1, ruling_hours: 24 })
    wait(61m)
    expect_waiting_for(parties.members(), path, `["arbitrator"]`)
    wait(24h)
    expect_waiting_for(parties.members(), path, `["reserve"]`)
    expect rhea.post("{path}/ruling", usual_ruling).json_at("waiting_for") == `[]`
    expect_waiting_for(parties.members(), path, `[]`)
  })
}
