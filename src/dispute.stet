// One dispute, from its proposal to its end. Nothing here uses a port.
part rules, views

import json { Json }
import server/store
import ./closing
import ./offer { Offer }
import ./refusal { Refusal }
import ./terms { Amount, Claim, ClaimName, Claims, Kind, Role, Round, Side, Terms, names_just }

pub type Stage =
  | proposed(Proposed)
  | canceled(Canceled)
  | negotiating(OpenRound)
  | arbitrating
  | settled(Settled)

pub Stage is Json { tag = :member("name") }

pub data Proposed { waiting_for: List<Role> }
pub data Canceled { by: Role }
pub data OpenRound { round: Round, closes_at: Moment }
pub data Settled { at: Moment }

// What the workshop owes the dealer for one claim.
pub data Settlement is Json { amount: Amount, basis: Basis }
pub type Basis = negotiated_in_round(Round) | final_figure_of(Side)

// A side's latest offer, which stands until it seals another. Earlier ones aren't kept.
pub data Sealed is Json { round: Round, offer: Offer }

// The arbitrator names a side for each claim, and has no way to name an amount.
pub data Ruling is Json { awards: Map<ClaimName, Side> }

pub type Dispute {
  pub readonly terms: Terms,
  pub readonly opened_at: Moment,
  pub readonly stage: Stage = :proposed(Proposed { waiting_for: [:workshop, :arbitrator] }),
  dealer_sealed: Sealed? = none,
  workshop_sealed: Sealed? = none,
  settlements: Map<ClaimName, Settlement> = Map(),
}

pub Dispute is store.Row

pub fn Dispute.new(take terms: Terms, now: Moment) -> Dispute { Dispute { terms, opened_at: now } }

// The first round opens once the workshop and the arbitrator have both accepted.
pub fn Dispute.accept(edit self, role: Role, now: Moment) {
  :proposed(proposed) = @stage else fail Refusal.not_proposed
  if not proposed.waiting_for.has(role) { fail Refusal.not_awaited }

  waiting_for = proposed.waiting_for.filter(other => other != role)
  @stage = if waiting_for.is_empty() {
    round_opening(@terms, 1, now)
  } else {
    :proposed(Proposed { waiting_for })
  }
}

// Any of the three may back out until the first round opens, and nobody may after that.
pub fn Dispute.cancel(edit self, role: Role) {
  if @stage is not :proposed(_) { fail Refusal.not_proposed }
  @stage = :canceled(Canceled { by: role })
}

// The caller names the round, so that an offer which arrives late can't land in the next one.
pub fn Dispute.seal(edit self, side: Side, round: Round, take offer: Offer, now: Moment) {
  is_open = @stage is :negotiating(open) and open.round == round and now < open.closes_at
  if not is_open { fail Refusal.round_not_open }
  if @sealed_by(side)?.round == round { fail Refusal.already_sealed }
  if offer.misfit(@open_claims(), @terms.claims) is some(refusal) { fail refusal }
  if @sealed_by(side) is some(earlier)
      and offer.retreat_from(earlier.offer, side) is some(refusal) {
    fail refusal
  }

  match side {
    :dealer => @dealer_sealed = Sealed { round, offer }
    :workshop => @workshop_sealed = Sealed { round, offer }
  }

  if @dealer_sealed?.round == round and @workshop_sealed?.round == round { @close(round, now) }
}

// When the open round closes, even if a side hasn't sealed in it.
pub fn Dispute.deadline(self) -> Moment? {
  if @stage is :negotiating(open) { open.closes_at } else { none }
}

pub fn Dispute.close_if_due(edit self, now: Moment) {
  if @stage is :negotiating(open) and now >= open.closes_at { @close(open.round, now) }
}

// The next round runs from now and not from the deadline, so an outage can't use up the rounds.
fn Dispute.close(edit self, round: Round, now: Moment) {
  if @dealer_sealed is some(dealer) and @workshop_sealed is some(workshop) {
    open = @open_claims()
    deal = closing.settle(open, dealer.offer, workshop.offer)

    // The deal's own order would show which claims overlapped and were then held back.
    for name in open {
      amount = deal.get(name) else continue
      @settlements[name] = Settlement { amount, basis: :negotiated_in_round(round) }
    }
  }

  @stage = if @open_claims().is_empty() {
    :settled(Settled { at: now })
  } else if round < @terms.rounds {
    round_opening(@terms, round + 1, now)
  } else {
    :arbitrating
  }
}

// One ruling covers every leftover claim, so it can't split a package.
pub fn Dispute.rule(edit self, ruling: Ruling, now: Moment) {
  if @stage is not :arbitrating { fail Refusal.not_arbitrating }
  open = @open_claims()
  if not names_just(ruling.awards, open) { fail Refusal.wrong_awards }

  for name in open {
    side = ruling.awards[name]
    @settlements[name] = Settlement {
      amount: @final_figure(side, name),
      basis: :final_figure_of(side),
    }
  }

  @stage = :settled(Settled { at: now })
}

// A side that never sealed has conceded nothing.
fn Dispute.final_figure(self, side: Side, name: ClaimName) -> Amount {
  if @sealed_by(side) is some(sealed) { return sealed.offer.amounts[name] }
  match side {
    :dealer => @terms.claims[name].amount
    :workshop => 0
  }
}

fn Dispute.sealed_by(self, side: Side) -> Sealed? {
  match side {
    :dealer => @dealer_sealed
    :workshop => @workshop_sealed
  }
}

fn Dispute.open_claims(self) -> List<ClaimName> {
  @terms.claims.keys().filter(name => not @settlements.has(name))
}

fn round_opening(terms: Terms, round: Round, now: Moment) -> Stage {
  :negotiating(OpenRound { round, closes_at: now + 1h * terms.round_hours })
}
