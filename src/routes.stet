// The routes for disputes.
import codec
import error
import json { Json }
import server/http { Created, Reply, Request, Response, SignedIn }
import server/saved_state { Tx }
import server/verbs { Verbs }
import ./dispute { Docket, Overview, Position, Remarks, Ruling, Statement }
import ./names
import ./offer { Offer }
import ./orders { NewOrder }
import ./state { database }
import ./terms { Claims, Currency, HearingHours, Person, Round, RoundHours, RulingHours, Terms }

pub fn add_routes(edit router: http.Router<Text>) {
  // The most claims with the longest details fit, even if every character is escaped.
  router.with(http.Options { max_body: 400_000 }, group => group.write("POST /disputes", propose))
  router.read("GET /disputes", list)
  router.read("GET /disputes/:id", show)
  router.write("POST /disputes/:id/accept", accept)
  router.write("POST /disputes/:id/cancel", cancel)
  router.write("POST /disputes/:id/rounds/:round/offer", seal)
  router.read("GET /disputes/:id/position", show_position)
  router.read("GET /disputes/:id/docket", show_docket)
  router.read("GET /disputes/:id/statement", show_statement)

  // The longest text for every claim fits, even if each character is sent as two escapes.
  router.with(http.Options { max_body: 1_300_000 }, group => {
    group.write("POST /disputes/:id/argument", argue)
    group.write("POST /disputes/:id/ruling", rule)
  })
}

// `workshop`, `arbitrator` and `reserve` are members' names.
data Proposal is Json {
  order: NewOrder,
  currency: Currency,
  workshop: Text,
  arbitrator: Text,
  reserve: Text? = none,
  claims: Claims,
  rounds: Round = 3,
  round_hours: RoundHours = 72,
  hearing_hours: HearingHours = 72,
  ruling_hours: RulingHours = 336,
}

fn propose(caller: SignedIn<Text>, request: Request, proposal: Proposal) -> Response {
  // The store's own ids begin with a counter, which would show how many disputes others have.
  id = codec.hex(Random.bytes(16))
  database.write(request, caller, (state, tx) => {
    Created(state.propose(tx, id, terms_of(proposal, tx))).respond()
  })
}

fn terms_of(proposal: Proposal, tx: Tx) -> Terms {
  member = tx.members.get(tx.user_id) else panic("accounts are never removed")
  dealer = Person { id: tx.user_id, name: member.name }
  workshop = person_named(proposal.workshop, "workshop", tx)
  arbitrator = person_named(proposal.arbitrator, "arbitrator", tx)
  reserve = proposal.reserve.map(name => person_named(name, "reserve", tx))
  if dealer.id == workshop.id or dealer.id == arbitrator.id or workshop.id == arbitrator.id {
    fail error.bad_request("a dispute needs three different members", code: "same_member")
  }

  if reserve?.id == dealer.id or reserve?.id == workshop.id or reserve?.id == arbitrator.id {
    fail error.bad_request("the reserve has to be a fourth member", code: "same_member")
  }

  Proposal { order, currency, claims, rounds, round_hours, hearing_hours, ruling_hours, .. } =
    proposal
  Terms {
    order,
    currency,
    dealer,
    workshop,
    arbitrator,
    reserve,
    claims,
    rounds,
    round_hours,
    hearing_hours,
    ruling_hours,
  }
}

fn person_named(name: Str, field: Str, tx: Tx) -> Person {
  member = names.member_named(tx.members, name) else fail error.with_field(
    error.bad_request("nobody has that name", code: "unknown_member"),
    field,
  )

  Person { id: member.id, name: member.name }
}

type PageSize = Int where 1 <= it <= 200
data Paging is http.Query { from: Text = "", limit: PageSize = 50 }

data Listing { disputes: List<Overview>, next: Text? }
Listing is Json { writes_null = true }

fn list(caller: SignedIn<Text>, request: Request, paging: Paging) -> Listing {
  page = database.read(request, state => state.overviews(caller, paging.from, paging.limit))
  Listing { disputes: page.items, next: page.next }
}

fn show(caller: SignedIn<Text>, request: Request, id: Str) -> Overview {
  database.read(request, state => state.overview(caller, id))
}

// An accept or a cancel has nothing to say. A body that says something may mean "no", so it's
// refused.
data Empty is Json {}

// These are two views of one body, which is why the handlers take it twice. No body at all is fine,
// but isn't JSON, so `as_bytes` says whether there is one, and only then is `as_json` read.
fn check_is_empty(as_bytes: http.Body, as_json: http.Later<Empty>) {
  if not as_bytes.bytes.is_empty() { _ = as_json.read() }
}

fn accept(
  caller: SignedIn<Text>,
  request: Request,
  id: Str,
  body_as_bytes: http.Body,
  body_as_json: http.Later<Empty>,
) -> Response {
  check_is_empty(body_as_bytes, body_as_json)
  database.write(request, caller, (state, tx) => http.json_of(200, state.accept(tx, id)))
}

fn cancel(
  caller: SignedIn<Text>,
  request: Request,
  id: Str,
  body_as_bytes: http.Body,
  body_as_json: http.Later<Empty>,
) -> Response {
  check_is_empty(body_as_bytes, body_as_json)
  database.write(request, caller, (state, tx) => http.json_of(200, state.cancel(tx, id)))
}

fn seal(caller: SignedIn<Text>, request: Request, id: Str, round: Round, offer: Offer) -> Response {
  database.write(
    request,
    caller,
    (state, tx) => http.json_of(200, state.seal(tx, id, round, offer)),
  )
}

// `arguments` has no default, so that leaving it out can't use up a side's one filing.
data Argument is Json { arguments: Remarks }

fn argue(caller: SignedIn<Text>, request: Request, id: Str, argument: Argument) -> Response {
  database.write(request, caller, (state, tx) => {
    http.json_of(200, state.argue(tx, id, argument.arguments))
  })
}

fn show_position(caller: SignedIn<Text>, request: Request, id: Str) -> Position {
  database.read(request, state => state.position(caller, id))
}

fn show_docket(caller: SignedIn<Text>, request: Request, id: Str) -> Docket {
  now = Clock.now()
  database.read(request, state => state.docket(caller, id, now))
}

fn rule(caller: SignedIn<Text>, request: Request, id: Str, ruling: Ruling) -> Response {
  database.write(request, caller, (state, tx) => http.json_of(200, state.rule(tx, id, ruling)))
}

fn show_statement(caller: SignedIn<Text>, request: Request, id: Str) -> Statement {
  database.read(request, state => state.statement(caller, id))
}
