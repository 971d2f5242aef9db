// Generated disputes, which are played on both the server and the model in src/model.tests.
import json
import server/scenarios { Reply, TestClient, kill, start, wait }
import ../model { Bid, Extras, Model, Outcome, claim_names, packages_by }
import ../terms { Role, Side }
import ./helpers {
  Parties, Proposal, argue, expect_waiting_for, refusal, sample, sign_up_parties,
  sign_up_with_reserve, with_server,
}

// How far a side moves toward the other on one claim, in steps of 333. So two sides often meet
// exactly, and a midpoint is often between two units.
type Steps = Int where -1 <= it <= 2
type Label = Int where 0 <= it <= 2

// `tie` makes a package of each label but 0, whatever the side tied before. `split` cuts each of
// its last packages by label, and in a first offer cuts up one that has every claim.
type Tying = tie([Label; 6]) | split([Label; 6])

// A careful move never goes back or out of range, so that more disputes reach their later rounds.
data Move { steps: [Steps; 6], tying: Tying, is_careful: Bool = true }

// `argue` picks up to two claims, which may have settled.
type Action =
  | bid(Side, Move)
  | both_bid(Move, Move)
  | deadline
  | argue(Side, ClaimPicks)
  | ruling([Side; 6])
  | reserve_ruling([Side; 6])
  | crash

type ClaimNumber = Int where 0 <= it < 6
type ClaimPicks = List<ClaimNumber> where it.size <= 2
type Actions = List<Action> where it.size <= 14
type LaterActions = List<Action> where it.size <= 8

fn next_bid(model: Model, side: Side, move: Move) -> Bid {
  (start, step) = if side is :dealer { (999, -333) } else { (0, 333) }
  (last, open) = (model.bids[Int(side)], model.open())
  amounts = List.filled_by(6, at => {
    from = last.map(bid => bid.amounts[at]) else start
    steps = move.steps[at]
    if move.is_careful { (from + steps.abs() * step).clamp(0, 999) } else { from + steps * step }
  })

  packages = match move.tying {
    :tie(labels) => packages_by(open.filter(at => labels[at] != 0), at => labels[at])
    :split(labels) => (last.map(bid => copy bid.packages) else [open]).flat_map(tied => {
      packages_by(tied.filter(at => open.has(at)), at => labels[at])
    })
  }

  Bid { round: model.round, amounts, packages }
}

fn names_of(claims: [Int]) -> List<Text> { claims.map(at => copy claim_names[at]) }

fn Parties.bid(self, edit model: Model, path: Str, side: Side, move: Move) {
  bid = next_bid(model, side, move)
  amounts = Map.of(model.open(), at => (copy claim_names[at], bid.amounts[at]))
  packages = bid.packages.map(tied => names_of(tied))
  body = json.object().put("amounts", amounts).put("packages", packages).finish()
  client = if side is :dealer { @dealer } else { @workshop }
  status = client.post("{path}/rounds/{bid.round}/offer", body).status()
  expect if model.seal(Int(side), bid) { status == 200 } else { status is 400 | 409 }
}

fn rule(client: TestClient, edit model: Model, path: Str, sides: [Side]) {
  awards = Map.of(model.open(), at => (copy claim_names[at], copy sides[at].name))
  reply = client.post("{path}/ruling", json.object().put("awards", awards).finish())
  expect reply.status()
    == if model.rule(client.name, sides.map(side => Int(side))) { 200 } else { 409 }
}

fn remarks_by(side: Side, claims: [Int]) -> Map<Text, Text> {
  Map.of(names_of(claims), name => (name, "What the {side.name} says of {name}"))
}

// The JSON of what these sides have filed.
fn arguments_of(model: Model, sides: [Side]) -> Text {
  var arguments = json.object()
  for side in sides {
    if model.argued[Int(side)] is some(claims) {
      arguments = arguments.put(side.name, remarks_by(side, claims))
    }
  }

  arguments.finish()
}

fn Parties.play(self, edit model: Model, path: Str, action: Action) {
  match action {
    :bid(side, move) => @bid(edit model, path, side, move)
    :both_bid(dealers, workshops) => {
      @bid(edit model, path, :dealer, dealers)
      @bid(edit model, path, :workshop, workshops)
    }
    :deadline => {
      wait(24h + 1s)
      model.time_out()
    }
    :argue(side, picks) => {
      claims = List.filled_by(6, at => at).filter(at => picks.any(pick => pick == at))
      client = if side is :dealer { @dealer } else { @workshop }
      reply = argue(client, path, json.encode(remarks_by(side, claims)))
      if model.argue(Int(side), claims) is some(code) {
        expect refusal(reply) == "409 {code}"
      } else {
        expect reply.status() == 200
      }
    }
    :ruling(sides) => rule(@arbitrator, edit model, path, sides)
    :reserve_ruling(sides) => if @reserve is some(reserve) {
      rule(reserve, edit model, path, sides)
    }
    :crash => {
      kill()
      start([])
    }
  }

  @expect_views(model, path)
}

fn Parties.expect_views(self, model: Model, path: Str) {
  for at, client in @members() {
    expect_waiting_for([client], path, json.encode(model.waiting_for(Role.all[at].name)))
  }

  for (side, client) in [(Side.dealer, @dealer), (Side.workshop, @workshop)] {
    position = client.get("{path}/position")
    expect position.json_at("arguments")
      == arguments_of(model, Side.all.filter(it => it == side or model.is_heard))
    expect position.text_at("stage.name") == model.stage()
    if model.stage() == "negotiating" { expect position.int_at("stage.round") == model.round }
    expect position.json_at("open") == json.encode(names_of(model.open()))
    for at, settled in model.settled {
      if settled is some(outcome) {
        expect_outcome(position, "settled.{claim_names[at]}", outcome)
      }
    }
  }

  for client in [some(@arbitrator), @reserve].filter_map(it => it) {
    docket = client.get("{path}/docket")
    if not model.has_case(client.name) {
      expect refusal(docket) == "409 not_arbitrating"
      continue
    }

    expect docket.json_at("arguments") == arguments_of(model, Side.all)
    for at in model.open() {
      for side in Side.all {
        expect docket.int_at("final_figures.{claim_names[at]}.{side.name}")
          == model.figure(Int(side), at)
      }
    }
  }
}

fn expect_outcome(reply: Reply, field: Str, outcome: Outcome) {
  expect reply.int_at("{field}.amount") == outcome.amount
  match outcome.basis {
    :round(round) => expect reply.int_at("{field}.basis.negotiated_in_round") == round
    :award(side) => expect reply.text_at("{field}.basis.final_figure_of") == Side.all[side].name
  }
}

// Takes a new dispute through the actions and on to its statement, and returns how each claim
// ended. The `later` ones come once the rounds are over.
fn compare_with_model(
  claim_count: Int,
  actions: [Action],
  winners: [Side; 6],
  extras: Extras = Extras {},
  later: [Action] = [],
) -> List<Outcome> {
  parties = if extras.has_reserve { sign_up_with_reserve().0 } else { sign_up_parties() }
  hearing_hours = if extras.has_hearing { 24 } else { 0 }
  claims = claim_names[..claim_count]
  path = parties.begin(Proposal { ..sample("PO-1", claims), hearing_hours, ruling_hours: 24 })
  var model = Model(claim_count, extras)
  for action in actions { parties.play(edit model, path, action) }
  while model.stage() == "negotiating" { parties.play(edit model, path, :deadline) }
  for action in later { parties.play(edit model, path, action) }
  if model.stage() == "hearing" { parties.play(edit model, path, :deadline) }
  parties.play(edit model, path, :ruling(winners))
  parties.play(edit model, path, :reserve_ruling(winners))

  outcomes = model.settled.map(outcome => outcome else panic("a ruling settles what's left"))
  statement = parties.workshop.get("{path}/statement")
  for at, outcome in outcomes { expect_outcome(statement, "lines.{at}", outcome) }
  expect statement.int_at("total") == outcomes.sum(outcome => outcome.amount)
  if model.ruled_by is some(name) {
    expect statement.text_at("ruled_by") == name
  } else {
    expect not statement.contains("ruled_by")
  }

  outcomes
}

test "the server agrees with a plain model, through to the statement" (
  actions: Actions,
  later: LaterActions,
  winners: [Side; 6],
  has_hearing: Bool,
  has_reserve: Bool,
) with scenarios {
  (claim_count, extras) = (each(3, 6), Extras { has_hearing, has_reserve })
  with_server(() => {
    _ = compare_with_model(claim_count, actions, winners, extras, later)
  })
}

test "a chain of packages holds until the two sides have split it" with scenarios {
  still: [Steps; 6] = [0; 6]
  with_server(() => {
    actions: List<Action> = [
      // Only claim 5 is apart. It's tied to 4, 4 to 3, and 3 to the rest.
      :both_bid(
        Move { steps: [2, 2, 2, 2, 2, 0], tying: :tie([1, 1, 1, 1, 2, 2]) },
        Move { steps: [2; 6], tying: :tie([0, 0, 0, 1, 1, 0]) },
      ),
      // The dealer splits its four into two pairs, and the workshop's offer stands.
      :bid(:dealer, Move { steps: still, tying: :split([0, 0, 1, 1, 0, 0]) }),
      :deadline,
      // The workshop drops the link between the other pair and the last two.
      :bid(:workshop, Move { steps: still, tying: :tie([0; 6]) }),
    ]

    expect compare_with_model(6, actions, [:dealer; 6]).map(outcome => outcome.basis)
      == [:round(2), :round(2), :round(3), :round(3), :award(0), :award(0)]
  })
}
