// These tests run the real server on a simulated network, disk and clock.
import json
import tasks
import server/access_test { Customer }
import server/request_search
import server/scenarios { Reply, TestClient, kill, start, wait }
import ./model { Bid, Extras, Model, Outcome, claim_names, packages_by }
import ./samples { sample_offer }
import ./terms { Role, Side }
import ./scenes/helpers {
  Parties, Proposal, argue, dealer_arguments, expect_waiting_for, log_in, refusal, sample, seal,
  sign_up_parties, sign_up_with_reserve, split_ruling, usual, usual_ruling, views_of, with_server,
  workshop_arguments,
}

// ## Races and failures

// Both sides seal in the first round at once, and every claim overlaps around 500.
fn Parties.seal_together(self, path: Str) -> List<Reply> {
  tasks.map([(@dealer, 400), (@workshop, 600)], ((client, amount)) => {
    seal(client.with_header("idempotency-key", "k"), path, 1, sample_offer(amount, amount, amount))
  })
}

test "whatever fails, an acknowledged offer is kept, and a retry settles once" with scenarios {
  with_server(() => {
    parties = sign_up_parties()
    path = parties.begin()
    replies = simulate(() => parties.seal_together(path))
    for at, client in [parties.dealer, parties.workshop] {
      if replies[at].end is :status(200) {
        expect client.get("{path}/position").int_at("sealed.round") == 1
      }
    }

    expect parties.seal_together(path).all(reply => reply.status() == 200)
    expect parties.dealer.get("{path}/statement").int_at("total") == 1_500
  })
}

test "whatever fails at a deadline, the round closes once" with scenarios {
  with_server(() => {
    parties = sign_up_parties()
    path = parties.begin()
    wait(24h - 10s)
    simulate(() => wait(20s))
    wait(1h)
    expect parties.dealer.get(path).int_at("stage.round") == 2
  })
}

test "of two rulings sent at once, just one stands" with scenarios {
  with_server(() => {
    parties = sign_up_parties()
    path = parties.reach_arbitration()
    statuses = simulate(only: [], () => tasks.map(Side.all, side => {
      ruling = split_ruling.replace("workshop", side.name)
      parties.arbitrator.post("{path}/ruling", ruling).status()
    }))

    expect statuses.sorted() == [200, 409]
    expect parties.dealer.get("{path}/statement").int_at("lines.2.amount")
      == if statuses[0] == 200 { 700 } else { 300 }
  })
}

test "a proposal that's accepted and canceled at once ends up as just one of those" with scenarios {
  with_server(() => {
    parties = sign_up_parties()
    path = parties.propose()
    _ = parties.arbitrator.post("{path}/accept", "")
    calls = [(parties.workshop, "accept"), (parties.dealer, "cancel")]
    statuses = simulate(only: [], () => {
      tasks.map(calls, ((client, verb)) => client.post("{path}/{verb}", "").status())
    })

    expect statuses.sorted() == [200, 409]
    expect parties.dealer.get(path).text_at("stage.name")
      == if statuses[0] == 200 { "negotiating" } else { "canceled" }
  })
}

fn Parties.argue_together(self, path: Str) -> List<Reply> {
  tasks.map([(@dealer, dealer_arguments), (@workshop, workshop_arguments)], ((client, text)) => {
    argue(client.with_header("idempotency-key", "k"), path, text)
  })
}

test "whatever fails, an acknowledged argument is kept, and a retry closes the hearing"
    with scenarios {
  with_server(() => {
    parties = sign_up_parties()
    path = parties.usual_dispute()
    replies = simulate(() => parties.argue_together(path))
    for at, client in [parties.dealer, parties.workshop] {
      if replies[at].end is :status(200) {
        expect client.get("{path}/position").json_at("arguments.{Side.all[at].name}")
          == [dealer_arguments, workshop_arguments][at]
      }
    }

    expect parties.argue_together(path).all(reply => reply.status() == 200)
    expect parties.arbitrator.get("{path}/docket").json_at("arguments")
      == "\{\"dealer\":{dealer_arguments},\"workshop\":{workshop_arguments}}"
  })
}

test "of two arguments that a side sends at once, just one stands" with scenarios {
  texts = [dealer_arguments, workshop_arguments]
  with_server(() => {
    parties = sign_up_parties()
    path = parties.usual_dispute()
    statuses =
      simulate(only: [], () => tasks.map(texts, text => argue(parties.dealer, path, text).status()))
    expect statuses.sorted() == [200, 409]
    expect_waiting_for([parties.dealer], path, `["workshop"]`)
    expect parties.dealer.get("{path}/position").json_at("arguments.dealer")
      == texts[if statuses[0] == 200 { 0 } else { 1 }]
  })
}

test "if both arbitrators keep ruling as the case passes, just one ruling stands" with scenarios {
  early = each(0ms, 20ms, 1s)
  with_server(() => {
    (parties, rhea) = sign_up_with_reserve()
    path = parties.usual_dispute(Proposal { ..usual(), hearing_hours: 0, ruling_hours: 1 })
    passes_at = json.decode<Moment>(rhea.get(path).json_at("stage.passes_at"))
    wait(passes_at - early - Clock.now())
    counts = simulate(only: [], () => tasks.map([parties.arbitrator, rhea], client => {
      var count = 0
      for _ in 0..3 {
        if client.post("{path}/ruling", usual_ruling).status() == 200 { count += 1 }
        _ = tasks.sleep(2s)
      }

      count
    }))

    statement = parties.dealer.get("{path}/statement")
    is_in_time = json.decode<Moment>(statement.json_at("settled_at")) < passes_at
    expect counts == if is_in_time { [1, 0] } else { [0, 1] }
    expect statement.text_at("ruled_by") == if is_in_time { "arda" } else { "rhea" }
  })
}

test "a full disk doesn't leave the case with an arbitrator whose time is up" with scenarios {
  with_server(() => {
    (parties, rhea) = sign_up_with_reserve()
    path = parties.usual_dispute(Proposal { ..usual(), hearing_hours: 0, ruling_hours: 1 })
    scenarios.set_disk_fault(:full)
    wait(61m)
    expect parties.stage(path) == "arbitrating"
    expect refusal(parties.arbitrator.get("{path}/docket")) == "409 not_arbitrating"
    expect_waiting_for(parties.members(), path, `["arbitrator"]`)  // It goes by the stage.

    scenarios.set_disk_fault(:ok)
    wait(5m)
    expect rhea.post("{path}/ruling", usual_ruling).status() == 200
  })
}

// ## Against a model

// How far a side moves toward the other on one claim, in steps of 333. So two sides often meet
// exactly, and a midpoint is often between two units.
type Steps = Int where -1 <= it <= 2
type Label = Int where 0 <= it <= 2

// `tie` makes a package of each label but 0, whatever the side tied before. `split` cuts each of
// its last packages by label, and in a first offer cuts up one that has every claim.
type Tying = tie([Label; 6]) | split([Label; 6])

// A careful move never goes back or out of range, so that more disputes reach their later rounds.
data Move { steps: [Steps; 6], tying: Tying, is_careful: Bool = true }

// `argue` picks up to two claims, which may have settled.
type Action =
  | bid(Side, Move)
  | both_bid(Move, Move)
  | deadline
  | argue(Side, ClaimPicks)
  | ruling([Side; 6])
  | reserve_ruling([Side; 6])
  | crash

type ClaimNumber = Int where 0 <= it < 6
type ClaimPicks = List<ClaimNumber> where it.size <= 2
type Actions = List<Action> where it.size <= 14
type LaterActions = List<Action> where it.size <= 8

fn next_bid(model: Model, side: Side, move: Move) -> Bid {
  (start, step) = if side is :dealer { (999, -333) } else { (0, 333) }
  (last, open) = (model.bids[Int(side)], model.open())
  amounts = List.filled_by(6, at => {
    from = last.map(bid => bid.amounts[at]) else start
    steps = move.steps[at]
    if move.is_careful { (from + steps.abs() * step).clamp(0, 999) } else { from + steps * step }
  })

  packages = match move.tying {
    :tie(labels) => packages_by(open.filter(at => labels[at] != 0), at => labels[at])
    :split(labels) => (last.map(bid => copy bid.packages) else [open]).flat_map(tied => {
      packages_by(tied.filter(at => open.has(at)), at => labels[at])
    })
  }

  Bid { round: model.round, amounts, packages }
}

fn names_of(claims: [Int]) -> List<Text> { claims.map(at => copy claim_names[at]) }

fn Parties.bid(self, edit model: Model, path: Str, side: Side, move: Move) {
  bid = next_bid(model, side, move)
  amounts = Map.of(model.open(), at => (copy claim_names[at], bid.amounts[at]))
  packages = bid.packages.map(tied => names_of(tied))
  body = json.object().put("amounts", amounts).put("packages", packages).finish()
  client = if side is :dealer { @dealer } else { @workshop }
  status = client.post("{path}/rounds/{bid.round}/offer", body).status()
  expect if model.seal(Int(side), bid) { status == 200 } else { status is 400 | 409 }
}

fn rule(client: TestClient, edit model: Model, path: Str, sides: [Side]) {
  awards = Map.of(model.open(), at => (copy claim_names[at], copy sides[at].name))
  reply = client.post("{path}/ruling", json.object().put("awards", awards).finish())
  expect reply.status()
    == if model.rule(client.name, sides.map(side => Int(side))) { 200 } else { 409 }
}

fn remarks_by(side: Side, claims: [Int]) -> Map<Text, Text> {
  Map.of(names_of(claims), name => (name, "What the {side.name} says of {name}"))
}

// The JSON of what these sides have filed.
fn arguments_of(model: Model, sides: [Side]) -> Text {
  var arguments = json.object()
  for side in sides {
    if model.argued[Int(side)] is some(claims) {
      arguments = arguments.put(side.name, remarks_by(side, claims))
    }
  }

  arguments.finish()
}

fn Parties.play(self, edit model: Model, path: Str, action: Action) {
  match action {
    :bid(side, move) => @bid(edit model, path, side, move)
    :both_bid(dealers, workshops) => {
      @bid(edit model, path, :dealer, dealers)
      @bid(edit model, path, :workshop, workshops)
    }
    :deadline => {
      wait(24h + 1s)
      model.time_out()
    }
    :argue(side, picks) => {
      claims = List.filled_by(6, at => at).filter(at => picks.any(pick => pick == at))
      client = if side is :dealer { @dealer } else { @workshop }
      reply = argue(client, path, json.encode(remarks_by(side, claims)))
      if model.argue(Int(side), claims) is some(code) {
        expect refusal(reply) == "409 {code}"
      } else {
        expect reply.status() == 200
      }
    }
    :ruling(sides) => rule(@arbitrator, edit model, path, sides)
    :reserve_ruling(sides) => if @reserve is some(reserve) {
      rule(reserve, edit model, path, sides)
    }
    :crash => {
      kill()
      start([])
    }
  }

  @expect_views(model, path)
}

fn Parties.expect_views(self, model: Model, path: Str) {
  for at, client in @members() {
    expect_waiting_for([client], path, json.encode(model.waiting_for(Role.all[at].name)))
  }

  for (side, client) in [(Side.dealer, @dealer), (Side.workshop, @workshop)] {
    position = client.get("{path}/position")
    expect position.json_at("arguments")
      == arguments_of(model, Side.all.filter(it => it == side or model.is_heard))
    expect position.text_at("stage.name") == model.stage()
    if model.stage() == "negotiating" { expect position.int_at("stage.round") == model.round }
    expect position.json_at("open") == json.encode(names_of(model.open()))
    for at, settled in model.settled {
      if settled is some(outcome) {
        expect_outcome(position, "settled.{claim_names[at]}", outcome)
      }
    }
  }

  for client in [some(@arbitrator), @reserve].filter_map(it => it) {
    docket = client.get("{path}/docket")
    if not model.has_case(client.name) {
      expect refusal(docket) == "409 not_arbitrating"
      continue
    }

    expect docket.json_at("arguments") == arguments_of(model, Side.all)
    for at in model.open() {
      for side in Side.all {
        expect docket.int_at("final_figures.{claim_names[at]}.{side.name}")
          == model.figure(Int(side), at)
      }
    }
  }
}

fn expect_outcome(reply: Reply, field: Str, outcome: Outcome) {
  expect reply.int_at("{field}.amount") == outcome.amount
  match outcome.basis {
    :round(round) => expect reply.int_at("{field}.basis.negotiated_in_round") == round
    :award(side) => expect reply.text_at("{field}.basis.final_figure_of") == Side.all[side].name
  }
}

// Takes a new dispute through the actions and on to its statement, and returns how each claim
// ended. The `later` ones come once the rounds are over.
fn compare_with_model(
  claim_count: Int,
  actions: [Action],
  winners: [Side; 6],
  extras: Extras = Extras {},
  later: [Action] = [],
) -> List<Outcome> {
  parties = if extras.has_reserve { sign_up_with_reserve().0 } else { sign_up_parties() }
  hearing_hours = if extras.has_hearing { 24 } else { 0 }
  claims = claim_names[..claim_count]
  path = parties.begin(Proposal { ..sample("PO-1", claims), hearing_hours, ruling_hours: 24 })
  var model = Model(claim_count, extras)
  for action in actions { parties.play(edit model, path, action) }
  while model.stage() == "negotiating" { parties.play(edit model, path, :deadline) }
  for action in later { parties.play(edit model, path, action) }
  if model.stage() == "hearing" { parties.play(edit model, path, :deadline) }
  parties.play(edit model, path, :ruling(winners))
  parties.play(edit model, path, :reserve_ruling(winners))

  outcomes = model.settled.map(outcome => outcome else panic("a ruling settles what's left"))
  statement = parties.workshop.get("{path}/statement")
  for at, outcome in outcomes { expect_outcome(statement, "lines.{at}", outcome) }
  expect statement.int_at("total") == outcomes.sum(outcome => outcome.amount)
  if model.ruled_by is some(name) {
    expect statement.text_at("ruled_by") == name
  } else {
    expect not statement.contains("ruled_by")
  }

  outcomes
}

test "the server agrees with a plain model, through to the statement" (
  actions: Actions,
  later: LaterActions,
  winners: [Side; 6],
  has_hearing: Bool,
  has_reserve: Bool,
) with scenarios {
  (claim_count, extras) = (each(3, 6), Extras { has_hearing, has_reserve })
  with_server(() => {
    _ = compare_with_model(claim_count, actions, winners, extras, later)
  })
}

test "a chain of packages holds until the two sides have split it" with scenarios {
  still: [Steps; 6] = [0; 6]
  with_server(() => {
    actions: List<Action> = [
      // Only claim 5 is apart. It's tied to 4, 4 to 3, and 3 to the rest.
      :both_bid(
        Move { steps: [2, 2, 2, 2, 2, 0], tying: :tie([1, 1, 1, 1, 2, 2]) },
        Move { steps: [2; 6], tying: :tie([0, 0, 0, 1, 1, 0]) },
      ),
      // The dealer splits its four into two pairs, and the workshop's offer stands.
      :bid(:dealer, Move { steps: still, tying: :split([0, 0, 1, 1, 0, 0]) }),
      :deadline,
      // The workshop drops the link between the other pair and the last two.
      :bid(:workshop, Move { steps: still, tying: :tie([0; 6]) }),
    ]

    expect compare_with_model(6, actions, [:dealer; 6]).map(outcome => outcome.basis)
      == [:round(2), :round(2), :round(3), :round(3), :award(0), :award(0)]
  })
}

// ## Every route

// Send every route a request that works. Otherwise the search has to find one, for each of its
// seeds, which makes it many times slower.
fn set_up_customer(name: Str) -> Customer {
  (with_reserve, reserve) = sign_up_with_reserve(name)
  parties = Parties { ..with_reserve, reserve: none }
  _ = parties.propose(sample("{name} 1"))
  path = parties.begin(sample("{name} 2"))
  _ = seal(parties.dealer, path, 1, sample_offer(900, 800, 700, [["late", "size"]]))
  _ = parties.reach_arbitration("{name} 3")
  arguments = json.object().put("size", "{name} measured it").put("color", "{name} saw it").finish()
  _ = argue(parties.dealer, parties.usual_dispute(usual("{name} 5")), arguments)
  heard = with_reserve.usual_dispute(usual("{name} 6"))
  for side in [parties.dealer, parties.workshop] { _ = argue(side, heard, arguments) }
  _ = parties.arbitrator.get("{heard}/docket")
  ruled = parties.reach_arbitration("{name} 4")
  _ = parties.arbitrator.post("{ruled}/ruling", split_ruling)
  _ = views_of(parties.dealer, ruled)
  _ = parties.workshop.post("{parties.propose(sample("{name} 7"))}/cancel", "")
  _ = log_in("{name}dana").post("/logout", "")
  Customer {
    people: [parties.dealer, parties.workshop, parties.arbitrator, reserve],
    staff: [log_in("olga")],
    staff_only: ["/invitations"],
  }
}

test "each route keeps outsiders from a dispute" with scenarios {
  set_time_limit(5m)

  // A dealer may propose a dispute to any members whose names it knows, and a code works for
  // whoever has it.
  access_test.run(with_server, set_up_customer, [
    :shared_input("POST /disputes", "workshop"),
    :shared_input("POST /disputes", "arbitrator"),
    :shared_input("POST /disputes", "reserve"),
    :shared_input("POST /join", "code"),
  ])
}

test "no sequence of requests breaks a rule" (seed: request_search.Seed) with scenarios {
  set_time_limit(120s)
  request_search.run(with_server, seed, set_up_customer)
}
