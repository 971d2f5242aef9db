// What outsiders, the other side and the arbitrators can't find out.
import server/scenarios { TestClient, anonymous, wait }
import server/two_worlds
import ../samples { sample_offer }
import ./helpers {
  Parties, argue, dealer_arguments, offer_on_size_and_color, path_of, refusal, sample, seal,
  sign_up, sign_up_parties, split_ruling, with_server,
}

// An outsider who seals too would close the round, which is meant to tell them something.
const sealing = "POST /disputes/:id/rounds/:round/offer"

// `two_worlds` can't make these requests up by itself.
fn try_other_writes(outsiders: [TestClient], path: Str) {
  for client in outsiders {
    _ = client.post("{path}/cancel", "")
    _ = argue(client, path, `{"late":"Six weeks"}`)
    _ = client.post("{path}/ruling", split_ruling)
  }
}

// A new route has to be added here, and to `Call` in privacy.stet, whose proofs list routes by
// hand.
test "the privacy proofs know of every route for disputes" with scenarios {
  with_server(() => {
    routes = scenarios.served_routes().map(((method, pattern)) => "{method} {pattern}")
    expect routes.filter(route => route.contains("/disputes")).sorted() == [
      "GET /disputes",
      "GET /disputes/:id",
      "GET /disputes/:id/docket",
      "GET /disputes/:id/position",
      "GET /disputes/:id/statement",
      "POST /disputes",
      "POST /disputes/:id/accept",
      "POST /disputes/:id/argument",
      "POST /disputes/:id/cancel",
      "POST /disputes/:id/rounds/:round/offer",
      "POST /disputes/:id/ruling",
    ]
  })
}

// The proofs leave out the handlers, and which of the caller's own disputes are on which page.
test "an outsider can't tell that a dispute exists, even by its own proposals and pages"
    with scenarios {
  two_worlds.run(with_server, worlds => {
    parties = sign_up_parties()
    rival = Parties { ..parties, dealer: sign_up("dirk") }
    _ = rival.propose(sample("PO-0"))
    hidden = worlds.secretly(owner: parties.dealer, outsiders: [rival.dealer, anonymous()], () => {
      parties.dealer.get(parties.reach_arbitration("PO-1"))
    })

    _ = rival.propose(sample("PO-1"))
    first_page = rival.dealer.get("/disputes?limit=1")
    worlds.also_get(["/disputes?limit=1&from={first_page.text_at("next")}"])
    try_other_writes([rival.dealer], path_of(hidden))
    _ = seal(rival.dealer, path_of(hidden), 1, offer_on_size_and_color(0, 0))
  })
}

test "refusing an offer shows nothing of the other side's" with scenarios {
  two_worlds.run(with_server, except: [sealing], worlds => {
    parties = sign_up_parties()
    (workshop, path) = (parties.workshop, parties.begin())
    _ = seal(workshop, path, 1, sample_offer(500, 500, 500))
    wait(24h + 1m)
    _ = worlds.secretly(owner: parties.dealer, outsiders: [workshop], () => {
      seal(parties.dealer, path, 2, sample_offer(400, 600, 900, [["late", "size"]]))
    })

    for (round, offer, refused) in [
      (1, sample_offer(500, 500, 500), "409 round_not_open"),
      (2, offer_on_size_and_color(500, 500), "409 wrong_claims"),
      (2, sample_offer(500, 500, 1_001), "400 over_claimed"),
      (2, sample_offer(500, 500, 500, [["late"]]), "400 bad_package"),
      (2, sample_offer(499, 500, 500), "409 moves_away"),
      (2, sample_offer(500, 500, 500, [["late", "size"]]), "409 new_tie"),
    ] {
      expect refusal(seal(workshop, path, round, offer)) == refused
    }

    try_other_writes([workshop], path)
  })
}

test "in an open round, nobody else can tell that a side has sealed" with scenarios {
  two_worlds.run(with_server, except: [sealing], worlds => {
    parties = sign_up_parties()
    path = parties.begin()
    _ = worlds.secretly(
      owner: parties.dealer,
      outsiders: [parties.workshop, parties.arbitrator],
      () => seal(parties.dealer, path, 1, sample_offer(900, 800, 700)),
    )
    try_other_writes([parties.workshop, parties.arbitrator], path)
  })
}

test "a closing doesn't show whether a claim was far apart, close, or held by a package"
    with scenarios {
  other = each(sample_offer(400, 501, 501), sample_offer(400, 0, 501, [["size", "color"]]))
  two_worlds.run(with_server, except: [sealing], worlds => {
    parties = sign_up_parties()
    path = parties.begin()
    _ = worlds.secretly_either(
      owner: parties.dealer,
      outsiders: [parties.workshop, parties.arbitrator],
      () => seal(parties.dealer, path, 1, sample_offer(400, 1_000, 1_000)),
      () => seal(parties.dealer, path, 1, other),
    )
    expect seal(parties.workshop, path, 1, sample_offer(500, 500, 500)).int_at("stage.round") == 2
    try_other_writes([parties.workshop, parties.arbitrator], path)
  })
}

test "in an open hearing, nobody else can tell that a side has filed" with scenarios {
  filer = each(0, 1)

  // The other side's filing would close the hearing, which is meant to tell.
  two_worlds.run(with_server, except: ["POST /disputes/:id/argument"], worlds => {
    parties = sign_up_parties()
    path = parties.usual_dispute()
    sides = [parties.dealer, parties.workshop]
    (owner, outsiders) = (sides[filer], [sides[1 - filer], parties.arbitrator])
    _ = worlds.secretly(
      owner: owner,
      outsiders: outsiders,
      () => argue(owner, path, dealer_arguments),
    )
    try_other_writes(outsiders, path)
  })
}

test "the arbitrator can't tell what was offered earlier, or what was negotiated" with scenarios {
  two_worlds.run(with_server, worlds => {
    parties = sign_up_parties()
    path = parties.begin()
    _ = worlds.secretly_either(
      owner: parties.dealer,
      outsiders: [parties.arbitrator],
      () => seal(parties.dealer, path, 1, sample_offer(400, 900, 900, [["size", "color"]])),
      () => seal(parties.dealer, path, 1, sample_offer(0, 800, 1_000)),
    )
    _ = seal(parties.workshop, path, 1, sample_offer(600, 100, 100))
    parties.finish_rounds(path)
    expect parties.arbitrator.get("{path}/docket").status() == 200
    try_other_writes([parties.arbitrator], path)
    expect parties.arbitrator.get(path).text_at("stage.name") == "settled"
  })
}
