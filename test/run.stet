// Takes the largest dispute that the limits allow through the built server, which is killed three
// times on the way.
import exec
import json { Json }
import settings
import web

const password = "a long password"
const claim_count = 50
const rounds = 20
const most = 1_000_000_000_000

type Remarks = Map<Text, Text>

data Login is Json { name: Text, password: Text }
data Join is Json { name: Text, password: Text, code: Text }
data Invited is Json { code: Text }
data Joined is Json { token: Text }
data Claim is Json { kind: Text, details: Text, amount: Int }
data Overview is Json { id: Text, claims: Map<Text, Claim> }
data Listing is Json { disputes: List<Overview> }
data Offer is Json { amounts: Map<Text, Int>, packages: List<List<Text>> }
data Position is Json { open: List<Text>, arguments: Map<Text, Remarks> }
data Figures is Json { dealer: Int, workshop: Int }
data Docket is Json { final_figures: Map<Text, Figures>, arguments: Map<Text, Remarks> }
data Ruling is Json { awards: Map<Text, Text>, reasons: Remarks }
data Line is Json { name: Text, reason: Text }
data Statement is Json { lines: List<Line>, total: Int }

// Starts the server, and waits until it says that it's ready.
fn start() -> exec.Child {
  program = settings.program("PROGRAM") else panic("PROGRAM isn't set")
  options = exec.Start {
    output: :pipe,
    error: :inherit,
    settings: [
      exec.EnvVar { name: "OPERATOR_NAME", value: "olga" },
      exec.EnvVar { name: "OPERATOR_PASSWORD", value: password },
    ],
    overrides: exec.any_environment(),
  }

  :started(server) = exec.start(program, options) else panic("the server didn't start")
  if Exec.stream(server, :output)?.next() is none { panic("the server didn't start") }
  server
}

fn restart(take server: exec.Child) -> exec.Child {
  _ = exec.stop(server, :kill, 0s)
  start()
}

// Returns a client with the token that this request gets.
fn signed_in(path: Url, body: Str) -> web.Client {
  url = settings.url("URL") else panic("URL isn't set")
  var api = web.Client { site: web.site(url) }
  token = api.post_json<Joined>(path, body).token
  api.auth = web.bearer_from_secret(copy token, url)
  api
}

fn join(name: Str) -> web.Client {
  operator = signed_in("/login", json.encode(Login { name: "olga", password }))
  code = operator.post_json<Invited>("/invitations", json.object().put("name", name).finish()).code
  signed_in("/join", json.encode(Join { name, password, code }))
}

// Each of these characters is sent as two escapes, which is the longest that one can be.
fn escaped(body: Str) -> Text {
  body.replace("🧶", `\ud83e\uddf6`).replace("🧵", `\ud83e\uddf5`)
}

// The longest text for every claim. `mark` is where its other character is, so that authors differ.
fn longest_remarks(names: [Text], mark: Size) -> Remarks {
  Map.of(names, name => (name, "🧶".repeat(mark) + "🧵" + "🧶".repeat(1_999 - mark)))
}

fn propose(dealer: web.Client, names: [Text]) -> Text {
  complaint = Claim { kind: "other", details: "🧶".repeat(500), amount: most }
  proposal = json.object()
    .put("order", "🧶".repeat(80))
    .put("currency", "IRR")
    .put("workshop", "loom")
    .put("arbitrator", "arda")
    .put("claims", Map.of(names, name => (name, complaint)))
    .put("rounds", rounds)
    .put("round_hours", 2_160)
    .put("hearing_hours", 2_160)
    .finish()
  dealer.post_json<Overview>("/disputes", escaped(proposal)).id
}

// Ties the claims in pairs, beginning at `first`.
fn paired_offer(names: [Text], first: Int, amount: Int) -> Offer {
  var packages = List<List<Text>>()
  for at in first..(names.size - 1) by 2 { packages.push([names[at], names[at + 1]]) }
  Offer { amounts: Map.of(names, name => (name, amount)), packages }
}

fn argue(side: web.Client, id: Str, arguments: Remarks) {
  body = json.object().put("arguments", arguments).finish()
  _ = side.post_json<Position>("/disputes/{id}/argument", escaped(body))
}

fn main() {
  var server = start()
  (dealer, workshop, arbitrator) = (join("dana"), join("loom"), join("arda"))
  names = List.filled_by(claim_count, number => number.zero_pad(40))
  id = propose(dealer, names)
  _ = workshop.post_json<Overview>("/disputes/{id}/accept", "\{}")
  _ = arbitrator.post_json<Overview>("/disputes/{id}/accept", "\{}")

  // The two sides' packages make one chain, and only its last claim doesn't overlap.
  asked = paired_offer(names, 0, most)
  var offered = paired_offer(names, 1, most)
  offered.amounts[names[claim_count - 1]] = 0
  for round in 1..=rounds {
    _ = dealer.post_json<Position>("/disputes/{id}/rounds/{round}/offer", json.encode(asked))
    if round == 2 { server = restart(server) }
    closed =
      workshop.post_json<Position>("/disputes/{id}/rounds/{round}/offer", json.encode(offered))
    if closed.open != names { panic("part of the chain settled") }
  }

  arguments: Map<Text, Remarks> =
    Map.of_pairs([("dealer", longest_remarks(names, 0)), ("workshop", longest_remarks(names, 1))])
  argue(dealer, id, arguments["dealer"])
  server = restart(server)
  argue(workshop, id, arguments["workshop"])

  docket = arbitrator.get_json<Docket>("/disputes/{id}/docket")
  if docket.final_figures.keys() != names { panic("the docket is missing a claim") }
  position = dealer.get_json<Position>("/disputes/{id}/position")
  if docket.arguments != arguments or position.arguments != arguments {
    panic("an argument has changed")
  }

  ruling = Ruling {
    awards: Map.of(names, name => (name, "dealer")),
    reasons: longest_remarks(names, 2),
  }

  _ = arbitrator.post_json<Overview>("/disputes/{id}/ruling", escaped(json.encode(ruling)))

  server = restart(server)
  statement = workshop.get_json<Statement>("/disputes/{id}/statement")
  if statement.total != claim_count * most { panic("the total is wrong") }
  if Map.of(statement.lines, line => (line.name, line.reason)) != ruling.reasons {
    panic("a reason has changed")
  }

  if workshop.get_json<Listing>("/disputes").disputes.size != 1 {
    panic("the dispute isn't listed")
  }

  if exec.stop(server, :term, 10s) is not :exited(0) { panic("the server didn't stop cleanly") }
}
