// The scenes that try every route. Those about one subject are in scenes/, a file for each.
import json
import server/access_test { Customer }
import server/request_search
import server/scenarios
import ./samples { sample_offer }
import ./scenes/helpers {
  Parties, argue, log_in, sample, seal, sign_up_with_reserve, split_ruling, usual, views_of,
  with_server,
}

// Send every route a request that works. Otherwise the search has to find one, for each of its
// seeds, which makes it many times slower.
fn set_up_customer(name: Str) -> Customer {
  (with_reserve, reserve) = sign_up_with_reserve(name)
  parties = Parties { ..with_reserve, reserve: none }
  _ = parties.propose(sample("{name} 1"))
  path = parties.begin(sample("{name} 2"))
  _ = seal(parties.dealer, path, 1, sample_offer(900, 800, 700, [["late", "size"]]))
  _ = parties.reach_arbitration("{name} 3")
  arguments = json.object().put("size", "{name} measured it").put("color", "{name} saw it").finish()
  _ = argue(parties.dealer, parties.usual_dispute(usual("{name} 5")), arguments)
  heard = with_reserve.usual_dispute(usual("{name} 6"))
  for side in [parties.dealer, parties.workshop] { _ = argue(side, heard, arguments) }
  _ = parties.arbitrator.get("{heard}/docket")
  ruled = parties.reach_arbitration("{name} 4")
  _ = parties.arbitrator.post("{ruled}/ruling", split_ruling)
  _ = views_of(parties.dealer, ruled)
  _ = parties.workshop.post("{parties.propose(sample("{name} 7"))}/cancel", "")
  _ = log_in("{name}dana").post("/logout", "")
  Customer {
    people: [parties.dealer, parties.workshop, parties.arbitrator, reserve],
    staff: [log_in("olga")],
    staff_only: ["/invitations"],
  }
}

test "each route keeps outsiders from a dispute" with scenarios {
  set_time_limit(5m)

  // A dealer may propose a dispute to any members whose names it knows, and a code works for
  // whoever has it.
  access_test.run(with_server, set_up_customer, [
    :shared_input("POST /disputes", "workshop"),
    :shared_input("POST /disputes", "arbitrator"),
    :shared_input("POST /disputes", "reserve"),
    :shared_input("POST /join", "code"),
  ])
}

test "no sequence of requests breaks a rule" (seed: request_search.Seed) with scenarios {
  set_time_limit(120s)
  request_search.run(with_server, seed, set_up_customer)
}
