// A slow, plain version of the spec, for a dispute of up to six claims of 1,000 over three rounds.
// It calls none of the program's code. Claims are numbered from 0, the dealer is 0 and the workshop
// 1.

pub const claim_names: [Str] = ["late", "size", "color", "fringe", "moths", "knots"]

pub data Bid { round: Int, amounts: List<Int>, packages: List<List<Int>> }

// `basis` is the round that a claim was negotiated in, or the side that it was awarded to.
pub data Outcome { amount: Int, basis: Basis }
pub type Basis = round(Int) | award(Int)

pub data Extras { has_hearing: Bool = false, has_reserve: Bool = false }

// `argued` has the claims that each side has argued, if it has filed.
pub data Model {
  extras: Extras,
  round: Int = 1,
  bids: List<Bid?> = [none, none],
  settled: List<Outcome?>,
  argued: List<List<Int>?> = [none, none],
  is_heard: Bool = false,
  has_passed: Bool = false,
  ruled_by: Text? = none,
}

pub fn Model.new(claim_count: Int, extras: Extras) -> Model {
  Model { extras, settled: List.filled(claim_count, none) }
}

pub fn Model.open(self) -> List<Int> {
  List.filled_by(@settled.size, at => at).filter(at => @settled[at] is none)
}

pub fn Model.stage(self) -> Str {
  if @open().is_empty() { return "settled" }
  if @round <= 3 { return "negotiating" }
  if @extras.has_hearing and not @is_heard { return "hearing" }
  if @has_passed { "with_reserve" } else { "arbitrating" }
}

pub fn Model.has_case(self, name: Str) -> Bool {
  (name == "arda" and @stage() == "arbitrating") or (name == "rhea" and @stage() == "with_reserve")
}

// The roles that have yet to act. Nobody is told that someone else has sealed or filed.
pub fn Model.waiting_for(self, viewer: Str) -> List<Text> {
  if @stage() == "settled" { return [] }
  if @stage() == "arbitrating" { return ["arbitrator"] }
  if @stage() == "with_reserve" { return ["reserve"] }
  var awaited = List<Text>()
  for side, role in ["dealer", "workshop"] {
    has_acted = if @stage() == "hearing" {
      @argued[side] is not none
    } else {
      @bids[side]?.round == @round
    }

    if not has_acted or role != viewer { awaited.push(role) }
  }

  awaited
}

// Whatever the stage, its time runs out.
pub fn Model.time_out(edit self) {
  match @stage() {
    "hearing" => @is_heard = true
    "arbitrating" => @has_passed = @extras.has_reserve
    else => @close()
  }
}

// Returns the code that the filing is refused with, if it is.
pub fn Model.argue(edit self, side: Int, claims: List<Int>) -> Text? {
  if @stage() != "hearing" { return "hearing_not_open" }
  if @argued[side] is not none { return "already_argued" }
  if claims.any(at => not @open().has(at)) { return "wrong_claims" }
  @argued[side] = claims
  @is_heard = @argued.all(filed => filed is not none)
  none
}

pub fn Model.figure(self, side: Int, at: Int) -> Int {
  if @bids[side] is some(bid) { bid.amounts[at] } else if side == 0 { 1_000 } else { 0 }
}

fn Bid.ties(self, a: Int, b: Int) -> Bool { @packages.any(tied => tied.has(a) and tied.has(b)) }

// Returns whether the bid is accepted.
pub fn Model.seal(edit self, side: Int, bid: Bid) -> Bool {
  if @stage() != "negotiating" { return false }
  open = @open()
  if open.any(at => not (0 <= bid.amounts[at] <= 1_000)) { return false }
  if @bids[side] is some(last) {
    direction = if side == 0 { -1 } else { 1 }
    if last.round == @round { return false }
    if open.any(a => open.any(b => bid.ties(a, b) and not last.ties(a, b))) { return false }
    if open.any(at => (bid.amounts[at] - last.amounts[at]) * direction < 0) { return false }
  }

  @bids[side] = bid
  if @bids.all(sealed => sealed?.round == @round) { @close() }
  true
}

// Tries every set of open claims, and settles the largest that suits both sides.
pub fn Model.close(edit self) {
  if @stage() != "negotiating" { return }
  round = @round
  @round += 1
  dealer = @bids[0] else return
  workshop = @bids[1] else return
  (open, packages) = (@open(), dealer.packages + workshop.packages)
  var best = List<Int>()
  for mask in 0..(1 << @settled.size) {
    chosen = open.filter(at => ((mask >> at) & 1) == 1)
    overlaps = chosen.all(at => dealer.amounts[at] <= workshop.amounts[at])
    if not overlaps or chosen.size <= best.size { continue }
    is_whole = packages.all(tied => {
      count = tied.count(at => chosen.has(at))
      count == 0 or count == tied.size
    })

    if is_whole { best = chosen }
  }

  for at in best {
    amount = (dealer.amounts[at] + workshop.amounts[at]) / 2
    @settled[at] = Outcome { amount, basis: :round(round) }
  }
}

// Returns whether the ruling is accepted.
pub fn Model.rule(edit self, name: Str, winners: [Int]) -> Bool {
  if not @has_case(name) { return false }
  @ruled_by = name
  for at in @open() {
    @settled[at] = Outcome { amount: @figure(winners[at], at), basis: :award(winners[at]) }
  }

  true
}

// Ties together those of the claims that have the same label.
pub fn packages_by(claims: [Int], label: fn(Int) -> Int) -> List<List<Int>> {
  claims.group_by(label).values().filter(tied => tied.size >= 2)
}
