// One dispute, from its proposal to its end. Nothing here uses a port.
part rules, upgrade, views

import json { Json }
import server/store
import ./closing { Deal }
import ./offer { Offer }
import ./refusal { Refusal }
import ./terms {
  Amount, Claim, ClaimName, Claims, Kind, Person, Role, Round, Side, Terms, names_just,
}

pub type Stage =
  | proposed(Proposed)
  | canceled(Canceled)
  | negotiating(OpenRound)
  | hearing(Hearing)
  | arbitrating(Arbitrating)
  | with_reserve
  | settled(Settled)

pub Stage is Json { tag = :member("name") }

pub data Proposed { waiting_for: List<Role> }
pub data Canceled { by: Role }
pub data OpenRound { round: Round, closes_at: Moment }
pub data Hearing { closes_at: Moment }
pub data Arbitrating { passes_at: Moment? }  // Without a reserve, it never passes.
pub data Settled { at: Moment }

// What the workshop owes the dealer for one claim.
pub data Settlement is Json { amount: Amount, basis: Basis }
pub type Basis = negotiated_in_round(Round) | final_figure_of(Side)
pub type Settlements = Map<ClaimName, Settlement>

// A side's latest offer, which stands until it seals another. Earlier ones aren't kept.
pub data Sealed is Json { round: Round, offer: Offer }

// What someone has written about some of the claims. It's passed on as written. It's Frozen so that
// copying a dispute takes no longer once a side has filed.
pub type Remarks = Frozen<Map<ClaimName, Remark>>
pub type Remark = Text where 1 <= it.char_count() <= 2_000, "must have 1 to 2,000 characters"

// What each side filed in the hearing. One that had nothing to add has empty remarks, and not none.
pub data Arguments is Json { dealer: Remarks? = none, workshop: Remarks? = none }

fn Arguments.of(self, side: Side) -> Remarks? {
  match side {
    :dealer => @dealer
    :workshop => @workshop
  }
}

// The arbitrator names a side for each claim, and has no way to name an amount.
pub data Ruling is Json { awards: Map<ClaimName, Side>, reasons: Remarks? = none }

pub type Dispute {
  pub readonly terms: Terms,
  pub readonly opened_at: Moment,
  pub readonly stage: Stage = :proposed(Proposed { waiting_for: [:workshop, :arbitrator] }),
  dealer_sealed: Sealed? = none,
  workshop_sealed: Sealed? = none,
  settlements: Settlements = Map(),
  arguments: Arguments = Arguments {},
  ruled_by: Person? = none,
  reasons: Remarks? = none,
}
  claim fits_claims(@dealer_sealed, @terms.claims, @settlements)
  claim fits_claims(@workshop_sealed, @terms.claims, @settlements)

  // A package settles whole or not at all.
  claim is_whole(@dealer_sealed, @settlements) and is_whole(@workshop_sealed, @settlements)

  // A canceled dispute's claims can be filed again, so it must never have settled any.
  claim if @stage is :proposed(_) | :canceled(_) { @settlements.is_empty() }
  claim if @stage is :settled(_) {
    every name, _ in @terms.claims { @settlements.has(name) }
  }
  claim every method { offers_only_concede(old self, self) }
  claim every method { keeps_settlements(old self, self) }
  claim every method { negotiates_within_limits(old self, self) }
  claim every method { negotiates_at_midpoints(old self, self) }
  claim every method { negotiates_only_at_closings(old self, self) }
  claim every method { closes_on_all_that_overlaps(old self, self) }
  claim every method except [rule] { settles_in_claims_order(old self, self) }
  claim every method except [rule] { makes_no_award(old self, self) }

pub fn Dispute.new(take terms: Terms, now: Moment) -> Dispute {
  var waiting_for: List<Role> = [:workshop, :arbitrator]
  if terms.reserve is not none { waiting_for.push(:reserve) }
  Dispute { terms, opened_at: now, stage: :proposed(Proposed { waiting_for }) }
}

// The first round opens once the workshop, the arbitrator and any reserve have all accepted.
pub fn Dispute.accept(edit self, role: Role, now: Moment) {
  claim succeeds == is_awaited(old @stage, role)
  claim if succeeds {
    not is_awaited(@stage, role)
      and (@stage is :negotiating(_) or any other: Role { is_awaited(@stage, other) })
  }

  :proposed(proposed) = @stage else fail Refusal.not_proposed
  if not proposed.waiting_for.has(role) { fail Refusal.not_awaited }

  waiting_for = proposed.waiting_for.filter(other => other != role)
  @stage = if waiting_for.is_empty() {
    round_opening(@terms, 1, now)
  } else {
    :proposed(Proposed { waiting_for })
  }
}

// Any of its members may back out until the first round opens, and nobody may after that.
pub fn Dispute.cancel(edit self, role: Role) {
  claim succeeds == (old @stage is :proposed(_))
  claim if succeeds { @stage == :canceled(Canceled { by: role }) }

  if @stage is not :proposed(_) { fail Refusal.not_proposed }
  @stage = :canceled(Canceled { by: role })
}

// The caller names the round, so that an offer which arrives late can't land in the next one.
pub fn Dispute.seal(edit self, side: Side, round: Round, take offer: Offer, now: Moment) {
  claim succeeds == may_seal(old self, side, round, old offer, now)
  claim if succeeds { has_sealed(self, side, round, old offer) }
  claim if succeeds { is_closed_if_both_sealed(self, round) }

  is_open = @stage is :negotiating(current) and current.round == round and now < current.closes_at
  if not is_open { fail Refusal.round_not_open }
  if @sealed_by(side)?.round == round { fail Refusal.already_sealed }
  if offer.misfit(@open_claims(), @terms.claims) is some(refusal) { fail refusal }
  if @sealed_by(side) is some(earlier)
      and offer.retreat_from(earlier.offer, side) is some(refusal) {
    fail refusal
  }

  match side {
    :dealer => @dealer_sealed = Sealed { round, offer }
    :workshop => @workshop_sealed = Sealed { round, offer }
  }

  if @dealer_sealed?.round == round and @workshop_sealed?.round == round { @close(round, now) }
}

// Files a side's one argument. The hearing closes once both sides have.
pub fn Dispute.argue(edit self, side: Side, take remarks: Remarks, now: Moment) {
  claim succeeds == may_argue(old self, side, old remarks, now)
  claim if succeeds { has_argued(self, side, old remarks) }
  claim if succeeds { is_heard_if_both_argued(self) }

  is_open = @stage is :hearing(hearing) and now < hearing.closes_at
  if not is_open { fail Refusal.hearing_not_open }
  if @arguments.of(side) is not none { fail Refusal.already_argued }
  if not @are_all_open(remarks) { fail Refusal.stray_argument }

  match side {
    :dealer => @arguments.dealer = remarks
    :workshop => @arguments.workshop = remarks
  }

  if @arguments.dealer is not none and @arguments.workshop is not none {
    @stage = arbitration_opening(@terms, now)
  }
}

fn Dispute.are_all_open(self, remarks: Remarks) -> Bool {
  remarks.value.all((name, _) => @terms.claims.has(name) and not @settlements.has(name))
}

// When the stage ends, even if someone hasn't acted in it.
pub fn Dispute.deadline(self) -> Moment? {
  match @stage {
    :negotiating(current) => current.closes_at
    :hearing(hearing) => hearing.closes_at
    :arbitrating(arbitrating) => arbitrating.passes_at
    :proposed(_) | :canceled(_) | :with_reserve | :settled(_) => none
  }
}

pub fn Dispute.close_if_due(edit self, now: Moment) {
  claim (@stage != old @stage) == is_due(old @stage, now)

  match @stage {
    :negotiating(current) if now >= current.closes_at => @close(current.round, now)
    :hearing(hearing) if now >= hearing.closes_at => @stage = arbitration_opening(@terms, now)
    :arbitrating(arbitrating) if arbitrating.has_passed(now) => @stage = :with_reserve
    else => {}
  }
}

// The next stage runs from now and not from the deadline, so an outage can't use it up.
fn Dispute.close(edit self, round: Round, now: Moment) {
  require @stage is :negotiating(current) and current.round == round

  if @dealer_sealed is some(dealer) and @workshop_sealed is some(workshop) {
    open = @open_claims()
    record(edit @settlements, open, closing.settle(open, dealer.offer, workshop.offer), round)
  }

  @stage = if @open_claims().is_empty() {
    :settled(Settled { at: now })
  } else {
    stage_after(@terms, round, now)
  }
}

// This goes in the claims' order, since the deal's own would show which claims overlapped and were
// then held back.
fn record(edit settlements: Settlements, open: [ClaimName], deal: Deal, round: Round) {
  proved require open.all_distinct(name => name)
    and every name in open { not settlements.has(name) }
  claim adds_in_order(old settlements, settlements, open)
  claim every name: ClaimName {
    settlements.get(name)
      == if open.has(name) and deal.get(name) is some(amount) {
        Settlement { amount, basis: :negotiated_in_round(round) }
      } else {
        (old settlements).get(name)
      }
  }

  for at, name in open {
    invariant settlements.keys()
      == (old settlements).keys() + open[..at].filter(done => deal.has(done))

    amount = deal.get(name) else continue
    settlements[name] = Settlement { amount, basis: :negotiated_in_round(round) }
  }

  proof filter_same(open, name => deal.has(name), name => settlements.has(name))
}

fn Arbitrating.has_passed(self, now: Moment) -> Bool {
  @passes_at is some(passes_at) and now >= passes_at
}

// The arbitrator loses the case by the clock, since the change of stage may be saved late.
fn Dispute.check_has_case(self, role: Role, now: Moment) {
  match role {
    :dealer | :workshop => fail Refusal.not_arbitrator
    :arbitrator => {
      has_case = @stage is :arbitrating(arbitrating) and not arbitrating.has_passed(now)
      if not has_case { fail Refusal.not_arbitrating }
    }
    :reserve => if @stage is not :with_reserve { fail Refusal.not_with_reserve }
  }
}

// One ruling covers every leftover claim, so it can't split a package.
pub fn Dispute.rule(edit self, role: Role, ruling: Ruling, now: Moment) {
  claim succeeds == may_rule(old self, role, ruling, now)
  claim if succeeds { @stage is :settled(_) and follows_ruling(self, ruling) }

  choices = @docket(role, now).final_figures
  if not names_just(ruling.awards, choices.keys()) { fail Refusal.wrong_awards }
  if ruling.reasons is some(reasons) and not @are_all_open(reasons) { fail Refusal.stray_reason }

  award(edit @settlements, choices, ruling)
  @ruled_by = if role is :reserve { @terms.reserve } else { @terms.arbitrator }
  @reasons = ruling.reasons
  @stage = :settled(Settled { at: now })
}

fn award(edit settlements: Settlements, choices: Map<ClaimName, FinalFigures>, ruling: Ruling) {
  claim every name: ClaimName {
    if choices.get(name) is some(figures) {
      settlements.get(name) is some(Settlement { amount, basis: :final_figure_of(side) })
        and ruling.awards.get(name) == side
        and amount == if side is :dealer { figures.dealer } else { figures.workshop }
    } else {
      settlements.get(name) == (old settlements).get(name)
    }
  }

  for name, figures in choices {
    side = ruling.awards[name]
    amount = if side is :dealer { figures.dealer } else { figures.workshop }
    settlements[name] = Settlement { amount, basis: :final_figure_of(side) }
  }
}

// A side that never sealed has conceded nothing.
fn Dispute.final_figure(self, side: Side, name: ClaimName) -> Amount {
  if @sealed_by(side) is some(sealed) { return sealed.offer.amounts[name] }
  match side {
    :dealer => @terms.claims[name].amount
    :workshop => 0
  }
}

fn Dispute.sealed_by(self, side: Side) -> Sealed? {
  match side {
    :dealer => @dealer_sealed
    :workshop => @workshop_sealed
  }
}

fn Dispute.open_claims(self) -> List<ClaimName> {
  claim every name: ClaimName {
    result.has(name) == (@terms.claims.has(name) and not @settlements.has(name))
  }

  @terms.claims.keys().filter(name => not @settlements.has(name))
}

// What follows a round that leaves claims open.
fn stage_after(terms: Terms, round: Round, now: Moment) -> Stage {
  if round < terms.rounds { return round_opening(terms, round + 1, now) }
  if terms.hearing_hours == 0 { return arbitration_opening(terms, now) }
  :hearing(Hearing { closes_at: now + 1h * terms.hearing_hours })
}

fn round_opening(terms: Terms, round: Round, now: Moment) -> Stage {
  :negotiating(OpenRound { round, closes_at: now + 1h * terms.round_hours })
}

fn arbitration_opening(terms: Terms, now: Moment) -> Stage {
  if terms.reserve is none { return :arbitrating(Arbitrating { passes_at: none }) }
  :arbitrating(Arbitrating { passes_at: now + 1h * terms.ruling_hours })
}
