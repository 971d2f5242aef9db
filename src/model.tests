// A slow, plain version of the spec, for a dispute of three claims of 1,000 over three rounds. It
// calls none of the program's code. Claims are numbered from 0, the dealer is 0 and the workshop 1.

pub const claim_names: [Str] = ["late", "size", "color"]

// `tied` is the side's one package, if it has one.
pub data Bid { round: Int, amounts: List<Int>, tied: List<Int> }

pub data Model {
  round: Int = 1,
  bids: List<Bid?> = [none, none],
  settled: List<Int?> = [none, none, none],
}

pub fn Model.open(self) -> List<Int> { [0, 1, 2].filter(at => @settled[at] is none) }

pub fn Model.stage(self) -> Str {
  if @open().is_empty() { "settled" } else if @round > 3 { "arbitrating" } else { "negotiating" }
}

pub fn Model.figure(self, side: Int, at: Int) -> Int {
  if @bids[side] is some(bid) { bid.amounts[at] } else if side == 0 { 1_000 } else { 0 }
}

// Returns whether the bid is accepted.
pub fn Model.seal(edit self, side: Int, bid: Bid) -> Bool {
  if @stage() != "negotiating" { return false }
  if @open().any(at => not (0 <= bid.amounts[at] <= 1_000)) { return false }
  if @bids[side] is some(last) {
    direction = if side == 0 { -1 } else { 1 }
    if last.round == @round or not bid.tied.all(at => last.tied.has(at)) { return false }
    if @open().any(at => (bid.amounts[at] - last.amounts[at]) * direction < 0) { return false }
  }

  @bids[side] = bid
  if @bids.all(sealed => sealed?.round == @round) { @close() }
  true
}

// Tries every set of open claims, and settles the largest that suits both sides.
pub fn Model.close(edit self) {
  if @stage() != "negotiating" { return }
  @round += 1
  dealer = @bids[0] else return
  workshop = @bids[1] else return
  var best = List<Int>()
  for mask in 0..8 {
    chosen = @open().filter(at => ((mask >> at) & 1) == 1)
    overlaps = chosen.all(at => dealer.amounts[at] <= workshop.amounts[at])
    is_whole = [dealer.tied, workshop.tied].all(tied => {
      count = tied.count(at => chosen.has(at))
      count == 0 or count == tied.size
    })

    if overlaps and is_whole and chosen.size > best.size { best = chosen }
  }

  for at in best {
    @settled[at] = (dealer.amounts[at] + workshop.amounts[at]) / 2
  }
}

// Returns whether the ruling is accepted.
pub fn Model.rule(edit self, winners: [Int]) -> Bool {
  if @stage() != "arbitrating" { return false }
  for at in @open() { @settled[at] = @figure(winners[at], at) }
  true
}
