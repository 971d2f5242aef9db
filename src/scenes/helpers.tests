// What the scenes in this folder share. A scene runs the real server on a simulated network, disk
// and clock.
import format
import json { Json }
import server/scenarios { Reply, TestClient, anonymous, as_user }
import ../main
import ../offer { Offer }
import ../samples { sample_offer }
import ../terms { Amount }

// ## The server

pub fn with_server(scenario: fn()) {
  settings: [Str] = ["OPERATOR_NAME=olga", "OPERATOR_PASSWORD=olga password"]
  scenarios.run(main.main, settings: settings, scenario)
}

pub const omar_settings: List<Text> = ["OPERATOR_NAME=omar", "OPERATOR_PASSWORD=omar password"]

// Returns the status and the code, as in "409 taken".
pub fn refusal(reply: Reply) -> Text { "{reply.status()} {reply.text_at("error")}" }

// ## Members

pub fn invite(client: TestClient, name: Str) -> Reply {
  client.post("/invitations", json.object().put("name", name).finish())
}

pub fn code_for(name: Str) -> Text { invite(log_in("olga"), name).text_at("code") }

// A member's password, unless a test chooses another. It also suits olga and omar, and the parties
// in the saved data folders.
pub fn password_of(name: Str) -> Text { "{name} password" }

pub fn join_body(name: Str, code: Str?, password: Str? = none) -> Text {
  var body = json.object().put("name", name).put("password", password else password_of(name))
  if code is some(text) { body = body.put("code", text) }
  body.finish()
}

pub fn join(name: Str, code: Str?, password: Str? = none) -> Reply {
  anonymous().post("/join", join_body(name, code, password))
}

// Has olga invite this name, and joins with it.
pub fn sign_up(name: Str) -> TestClient { as_user(name).with_login(join(name, code_for(name))) }

pub fn try_login(name: Str, password: Str? = none) -> Reply {
  body = json.object().put("name", name).put("password", password else password_of(name))
  anonymous().post("/login", body.finish())
}

pub fn log_in(name: Str) -> TestClient { as_user(name).with_login(try_login(name)) }

pub data Parties {
  dealer: TestClient,
  workshop: TestClient,
  arbitrator: TestClient,
  reserve: TestClient? = none,
}

pub fn sign_up_parties(prefix: Str = "") -> Parties {
  Parties {
    dealer: sign_up("{prefix}dana"),
    workshop: sign_up("{prefix}loom"),
    arbitrator: sign_up("{prefix}arda"),
  }
}

pub fn sign_up_with_reserve(prefix: Str = "") -> (Parties, TestClient) {
  reserve = sign_up("{prefix}rhea")
  (Parties { ..sign_up_parties(prefix), reserve }, reserve)
}

// These are in the order of their roles, so the dealer is first.
pub fn Parties.members(self) -> List<TestClient> {
  [some(@dealer), some(@workshop), some(@arbitrator), @reserve].filter_map(it => it)
}

// ## Proposing

// A proposal, apart from who takes part. These types are looser than the server's, so that a test
// can send what it should refuse. A field that's none is left out, and gets the server's default.
pub data Proposal is Json {
  order: Text,
  currency: Text = "EUR",
  claims: Map<Text, Complaint>,
  rounds: Int? = none,
  round_hours: Int? = none,
  hearing_hours: Int? = none,
  ruling_hours: Int? = none,
}

pub data Complaint is Json { kind: Text, details: Text? = none, amount: Int }

table kind_of(claim_name: Str) -> Str {
  "late"  => "late_delivery"
  "size"  => "wrong_size"
  "color" => "faded_color"
  else    => "other"
}

// The sample dispute has claims of 1,000 each, three rounds of a day, and no hearing.
pub fn sample(order: Str = "PO-1", names: [Str] = ["late", "size", "color"]) -> Proposal {
  claims = Map.of(names, name => {
    (copy name, Complaint { kind: kind_of(name), details: "{order} is at fault", amount: 1_000 })
  })

  Proposal { order, claims, rounds: 3, round_hours: 24, hearing_hours: 0 }
}

pub fn late_only(order: Str) -> Proposal { sample(order, ["late"]) }

// The usual dispute has larger claims and one round. Its hours, and so its hearing, are the
// server's defaults.
pub fn usual(order: Str = "PO-1") -> Proposal {
  claims = Map.of([("late", 50_000), ("size", 80_000), ("color", 90_000)], ((name, amount)) => {
    (copy name, Complaint { kind: kind_of(name), amount })
  })

  Proposal { order, claims, rounds: 1 }
}

data ProposalBody is Json {
  workshop: Text,
  arbitrator: Text,
  reserve: Text?,
  proposal: format.Flat<Proposal>,
}

pub fn Parties.body_of(self, proposal: Proposal) -> Text {
  json.encode(ProposalBody {
    workshop: @workshop.name,
    arbitrator: @arbitrator.name,
    reserve: @reserve?.name,
    proposal: format.Flat(proposal),
  })
}

pub fn Parties.try_propose(self, proposal: Proposal = sample()) -> Reply {
  @dealer.post("/disputes", @body_of(proposal))
}

pub fn path_of(overview: Reply) -> Text { "/disputes/{overview.text_at("id")}" }

// Returns the new dispute's path.
pub fn Parties.propose(self, proposal: Proposal = sample()) -> Text {
  path_of(@try_propose(proposal))
}

// Returns the name of the member that a proposal takes this for, or the refusal.
pub fn Parties.workshop_named(self, name: Str) -> Text {
  proposed = Parties { ..self, workshop: as_user(name) }.try_propose(sample("PO-named"))
  if proposed.status() != 201 { return refusal(proposed) }
  expect @dealer.post("{path_of(proposed)}/cancel", "").status() == 200
  proposed.text_at("workshop")
}

// An order that would pass for the end of the list, if a script printed it as it is.
pub const forged_end = "PO-9\nnext: None\u{1b}_"

// ## Acting in a dispute

// Everyone who has to accepts. Returns the reply to the last of them, which opens round 1.
pub fn Parties.accept(self, path: Str) -> Reply {
  replies = @members()[1..].map(client => client.post("{path}/accept", ""))
  expect replies.all(reply => reply.status() == 200)
  replies[replies.size - 1]
}

pub fn seal(client: TestClient, path: Str, round: Int, offer: Offer) -> Reply {
  client.post("{path}/rounds/{round}/offer", json.encode(offer))
}

pub fn offer_on_late(amount: Amount) -> Offer {
  Offer { amounts: Map.of_pairs([("late", amount)]), packages: [] }
}

pub fn offer_on_size_and_color(size: Amount, color: Amount) -> Offer {
  Offer { amounts: Map.of_pairs([("size", size), ("color", color)]), packages: [] }
}

pub fn argue(client: TestClient, path: Str, arguments: Str = `{}`) -> Reply {
  client.post("{path}/argument", "\{\"arguments\":{arguments}}")
}

pub const dealer_arguments = `{"size":"20 cm short","color":"It has turned pink"}`
pub const workshop_arguments = `{"size":"Within the 3% that the order allows"}`

pub const split_ruling = `{"awards":{"size":"dealer","color":"workshop"}}`

const usual_awards = `{"size":"workshop","color":"dealer"}`
pub const usual_ruling = "\{\"awards\":{usual_awards}}"

pub fn usual_ruling_with(reasons: Str) -> Text {
  "\{\"awards\":{usual_awards},\"reasons\":{reasons}}"
}

// ## Taking a dispute to a stage

// Returns the path of a new dispute whose first round is open.
pub fn Parties.begin(self, proposal: Proposal = sample()) -> Text {
  path_of(@accept(@propose(proposal)))
}

// Returns the path of a sample dispute in which "late" has settled at 500, and the rest is left
// over.
pub fn Parties.reach_arbitration(self, order: Str = "PO-1") -> Text {
  path = @begin(sample(order))
  _ = seal(@dealer, path, 1, sample_offer(400, 900, 900, [["size", "color"]]))
  _ = seal(@workshop, path, 1, sample_offer(600, 100, 100))
  @finish_rounds(path)
  path
}

// Seals rounds 2 and 3 of a sample dispute, with offers on "size" and "color" that never meet.
pub fn Parties.finish_rounds(self, path: Str) {
  for round in 2..=3 {
    expect seal(@dealer, path, round, offer_on_size_and_color(800, 700)).status() == 200
    expect seal(@workshop, path, round, offer_on_size_and_color(200, 100 * round)).status() == 200
  }
}

// Takes a proposal of "late" alone to a settlement at 500, and returns the statement.
pub fn Parties.settle_late(self, path: Str) -> Reply {
  _ = @accept(path)
  expect seal(@dealer, path, 1, offer_on_late(400)).status() == 200
  expect seal(@workshop, path, 1, offer_on_late(600)).status() == 200
  @workshop.get("{path}/statement")
}

// Returns the path of a usual dispute in which only the dealer has sealed.
pub fn Parties.half_sealed_usual_dispute(self, proposal: Proposal = usual()) -> Text {
  path = @begin(proposal)
  offer = sample_offer(20_000, 40_000, 70_000, [["size", "color"]])
  expect seal(@dealer, path, 1, offer).status() == 200
  path
}

// Returns the path of a usual dispute in which "late" has settled at 25,000, and the rest is left
// over. The figures for "size" have crossed, but the dealer's package held it back.
pub fn Parties.usual_dispute(self, proposal: Proposal = usual()) -> Text {
  path = @half_sealed_usual_dispute(proposal)
  expect seal(@workshop, path, 1, sample_offer(30_000, 45_000, 10_000)).status() == 200
  path
}

// ## Reading a dispute

pub fn Parties.stage(self, path: Str) -> Text { @dealer.get(path).text_at("stage.name") }

// All that a member gets by reading about a dispute.
pub fn views_of(client: TestClient, path: Str) -> List<Text> {
  ["/disputes", path, "{path}/position", "{path}/docket", "{path}/statement"].map(
    it => client.get(it).body
  )
}

pub fn expect_no_case(client: TestClient, path: Str) {
  expect refusal(client.get("{path}/docket")) == "409 not_arbitrating"
  expect refusal(client.post("{path}/ruling", usual_ruling)) == "409 not_arbitrating"
}

pub const both_sides = `["dealer","workshop"]`

// Checks each member's overview, and their list, in which this has to be the newest dispute.
pub fn expect_waiting_for(clients: [TestClient], path: Str, roles: Str) {
  for client in clients {
    overview = client.get(path)
    expect overview.json_at("waiting_for") == roles
    expect client.get("/disputes").json_at("disputes.0") == overview.body
  }
}
