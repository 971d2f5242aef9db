// Sealing offers, and closing rounds.
import json
import server/scenarios { kill, start, wait }
import ../offer { Offer }
import ../samples { sample_offer }
import ./helpers { offer_on_size_and_color, refusal, sample, seal, sign_up_parties, with_server }

test "a side seals one offer in the open round, and can read it back" with scenarios {
  with_server(() => {
    parties = sign_up_parties()
    offer = sample_offer(900, 800, 700, [["late", "size"]])
    expect refusal(seal(parties.dealer, parties.propose(sample("PO-0")), 1, offer))
      == "409 round_not_open"

    path = parties.begin()
    expect refusal(seal(parties.arbitrator, path, 1, offer)) == "403 not_a_side"
    expect refusal(seal(parties.dealer, path, 2, offer)) == "409 round_not_open"
    expect refusal(seal(parties.dealer, path, 1, sample_offer(1_001, 0, 0))) == "400 over_claimed"
    no_packages = `{"amounts":{"late":1,"size":1,"color":1}}`
    expect parties.dealer.post("{path}/rounds/1/offer", no_packages).status() == 400

    expect seal(parties.dealer, path, 1, offer).status() == 200
    expect refusal(seal(parties.dealer, path, 1, offer)) == "409 already_sealed"
    expect parties.dealer.get("{path}/position").json_at("sealed.offer") == json.encode(offer)
    expect refusal(parties.arbitrator.get("{path}/position")) == "403 not_a_side"
  })
}

test "a round closes once both sides have sealed, and what overlaps settles" with scenarios {
  with_server(() => {
    parties = sign_up_parties()
    path = parties.begin()
    _ = seal(parties.dealer, path, 1, sample_offer(400, 800, 700, [["size", "color"]]))
    closed = seal(parties.workshop, path, 1, sample_offer(600, 900, 100))
    expect closed.json_at("settled") == `{"late":{"amount":500,"basis":{"negotiated_in_round":1}}}`
    expect closed.json_at("open") == `["size","color"]` and closed.int_at("stage.round") == 2

    expect refusal(seal(parties.dealer, path, 1, offer_on_size_and_color(800, 700)))
      == "409 round_not_open"
    expect refusal(seal(parties.dealer, path, 2, sample_offer(0, 0, 0))) == "409 wrong_claims"
    expect refusal(seal(parties.dealer, path, 2, offer_on_size_and_color(801, 0)))
      == "409 moves_away"
    expect refusal(seal(parties.workshop, path, 2, offer_on_size_and_color(900, 99)))
      == "409 moves_away"
    tied = Offer { ..offer_on_size_and_color(900, 700), packages: [["size", "color"]] }
    expect refusal(seal(parties.workshop, path, 2, tied)) == "409 new_tie"

    _ = seal(parties.workshop, path, 2, offer_on_size_and_color(900, 700))
    ended = seal(parties.dealer, path, 2, Offer {
      ..tied,
      amounts: offer_on_size_and_color(800, 700).amounts,
    })

    expect ended.text_at("stage.name") == "settled" and ended.int_at("settled.size.amount") == 850
  })
}

test "at a deadline, a silent side's last offer stands, even after a crash" with scenarios {
  with_server(() => {
    parties = sign_up_parties()
    path = parties.begin()
    _ = seal(parties.workshop, path, 1, sample_offer(600, 100, 100))
    wait(24h + 1m)
    expect seal(parties.dealer, path, 2, sample_offer(400, 800, 700)).json_at("settled") == "\{}"

    kill()
    start([])
    wait(24h)
    position = parties.workshop.get("{path}/position")
    expect position.int_at("settled.late.amount") == 500 and position.int_at("stage.round") == 3
    wait(24h)
    expect parties.arbitrator.get(path).text_at("stage.name") == "arbitrating"
  })
}
