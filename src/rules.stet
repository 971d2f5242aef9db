// How a dispute may change. The store holds every change to these, whatever made it. They're
// written apart from the code that they judge, so that one slip can't change both.
//
// A change at the time `at` turned `was` into `became`.
part of dispute

// ## Stages

// The other rules compare a dispute with what it was, so none of them looks at a new one.
pub fn is_new_proposal(dispute: Dispute) -> Bool {
  is_awaited(dispute.stage, :workshop)
    and is_awaited(dispute.stage, :arbitrator)
    and is_awaited(dispute.stage, :reserve) == (dispute.terms.reserve is not none)
    and dispute.dealer_sealed is none
    and dispute.workshop_sealed is none
    and dispute.settlements.is_empty()
    and dispute.arguments.dealer is none
    and dispute.arguments.workshop is none
    and dispute.ruled_by is none
    and dispute.reasons is none
}

fn is_awaited(stage: Stage, role: Role) -> Bool {
  stage is :proposed(proposed) and proposed.waiting_for.has(role)
}

// No round or hearing is skipped, repeated or added, no deadline moves, and an ended dispute stays
// as it is.
pub fn stage_moves_forward(was: Dispute, became: Dispute) -> Bool {
  match (was.stage, became.stage) {
    (:proposed(_), :proposed(_)) =>
      Role.all.all(role => is_awaited(was.stage, role) or not is_awaited(became.stage, role))
    (:proposed(_), :canceled(_)) => true
    (:proposed(_), :negotiating(first)) => first.round == 1
    (:negotiating(earlier), :negotiating(later)) =>
      later == earlier or (later.round == earlier.round + 1 and later.round <= was.terms.rounds)
    (:negotiating(last), :hearing(_)) =>
      last.round >= was.terms.rounds and was.terms.hearing_hours > 0
    (:negotiating(last), :arbitrating(_)) =>
      last.round >= was.terms.rounds and was.terms.hearing_hours == 0
    (:hearing(_), :arbitrating(_)) => true
    (:arbitrating(ended), :with_reserve) => ended.passes_at is not none
    (:negotiating(_) | :arbitrating(_) | :with_reserve, :settled(_)) => true
    else => became.stage == was.stage
  }
}

// Nobody is bound by terms, or to an arbitrator, that someone else accepted for them.
pub fn members_answer_for_themselves(was: Dispute, became: Dispute, member_id: Str) -> Bool {
  if was.stage is not :proposed(_) { return true }
  if became.stage is :canceled(canceled) { return plays(was.terms, canceled.by, member_id) }
  Role.all.all(role => {
    is_awaited(was.stage, role) == is_awaited(became.stage, role)
      or plays(was.terms, role, member_id)
  })
}

fn plays(terms: Terms, role: Role, member_id: Str) -> Bool {
  match role {
    :dealer => member_id == terms.dealer.id
    :workshop => member_id == terms.workshop.id
    :arbitrator => member_id == terms.arbitrator.id
    :reserve => terms.reserve is some(reserve) and member_id == reserve.id
  }
}

// ## Rounds

// A side that could seal twice in a round could change its mind unseen, and one that could seal
// between rounds could change its final figure.
pub fn seals_once_in_a_round(was: Dispute, became: Dispute, at: Moment) -> Bool {
  is_sealed_in_turn(was.dealer_sealed, became.dealer_sealed, was.stage, at)
    and is_sealed_in_turn(was.workshop_sealed, became.workshop_sealed, was.stage, at)
}

fn is_sealed_in_turn(was: Sealed?, became: Sealed?, stage: Stage, at: Moment) -> Bool {
  if became == was { return true }
  :negotiating(current) = stage else return false
  at < current.closes_at and was?.round != current.round and became?.round == current.round
}

// Returns the round that a change closed, if it closed one.
fn closed_round(was: Dispute, became: Dispute) -> OpenRound? {
  if was.stage is :negotiating(current) and became.stage != was.stage { current } else { none }
}

// Neither side is cut off before it has sealed or had the round's full time.
pub fn rounds_get_their_time(was: Dispute, became: Dispute, at: Moment) -> Bool {
  closes_in_time = if closed_round(was, became) is some(closed) {
    at >= closed.closes_at
      or (became.dealer_sealed?.round == closed.round
        and became.workshop_sealed?.round == closed.round)
  } else {
    true
  }

  opens_in_full = if became.stage is :negotiating(opened) and became.stage != was.stage {
    opened.closes_at == at + 1h * was.terms.round_hours
  } else {
    true
  }

  closes_in_time and opens_in_full
}

// A settlement at any other time would tell a side that its offer had crossed, with no round spent.
pub fn negotiates_only_at_closings(was: Dispute, became: Dispute) -> Bool {
  became.settlements.all((name, settlement) => {
    :negotiated_in_round(round) = settlement.basis else return true
    was.settlements.has(name) or closed_round(was, became)?.round == round
  })
}

// ## The hearing

// Neither side is cut off before it has filed or had the hearing's full time.
pub fn hearing_gets_its_time(was: Dispute, became: Dispute, at: Moment) -> Bool {
  match (was.stage, became.stage) {
    (:hearing(_), :hearing(_)) => became.stage == was.stage
    (:hearing(closed), _) => at >= closed.closes_at
      or (became.arguments.dealer is not none and became.arguments.workshop is not none)
    (_, :hearing(opened)) => opened.closes_at == at + 1h * was.terms.hearing_hours
    else => true
  }
}

// An argument never changes, so it can't be an answer to the other side's.
pub fn sides_argue_once(was: Dispute, became: Dispute, member_id: Str, at: Moment) -> Bool {
  is_open = was.stage is :hearing(hearing) and at < hearing.closes_at
  dealer_may = is_open and was.arguments.dealer is none and member_id == was.terms.dealer.id
  workshop_may = is_open and was.arguments.workshop is none and member_id == was.terms.workshop.id
  (dealer_may or became.arguments.dealer == was.arguments.dealer)
    and (workshop_may or became.arguments.workshop == was.arguments.workshop)
}

// ## Who has the case

// The arbitrator has all of their time, counted from when the case really came before them.
pub fn arbitrator_gets_their_time(was: Dispute, became: Dispute, at: Moment) -> Bool {
  match (was.stage, became.stage) {
    (:arbitrating(_), :arbitrating(_)) => became.stage == was.stage
    (:arbitrating(ended), :with_reserve) => ended.passes_at is some(passes_at) and at >= passes_at
    (_, :arbitrating(begun)) => if was.terms.reserve is none {
      begun.passes_at is none
    } else {
      begun.passes_at == at + 1h * was.terms.ruling_hours
    }
    else => true
  }
}

// Returns the one role that may see the docket and rule at that time, if any may.
pub fn case_holder(stage: Stage, at: Moment) -> Role? {
  match stage {
    :arbitrating(Arbitrating { passes_at: some(passes_at) }) if at >= passes_at => none
    :arbitrating(_) => :arbitrator
    :with_reserve => :reserve
    else => none
  }
}

pub fn has_the_case(dispute: Dispute, member_id: Str, at: Moment) -> Bool {
  case_holder(dispute.stage, at) is some(role) and plays(dispute.terms, role, member_id)
}

// Nobody else ends an arbitration, and nobody is named for a ruling or reasons that aren't theirs.
pub fn holder_rules_in_own_name(was: Dispute, became: Dispute, member_id: Str, at: Moment) -> Bool {
  if was.stage is :arbitrating(_) | :with_reserve and became.stage is :settled(_) {
    ruler = if was.stage is :with_reserve { was.terms.reserve } else { was.terms.arbitrator }
    has_the_case(was, member_id, at) and became.ruled_by == ruler
  } else {
    became.ruled_by == was.ruled_by and became.reasons == was.reasons
  }
}

// ## Offers

pub fn only_sides_move_their_offers(was: Dispute, became: Dispute, member_id: Str) -> Bool {
  (became.dealer_sealed == was.dealer_sealed or member_id == was.terms.dealer.id)
    and (became.workshop_sealed == was.workshop_sealed or member_id == was.terms.workshop.id)
}

pub fn offers_only_concede(was: Dispute, became: Dispute) -> Bool {
  concedes(was.dealer_sealed, became.dealer_sealed, :dealer)
    and concedes(was.workshop_sealed, became.workshop_sealed, :workshop)
}

fn concedes(was: Sealed?, became: Sealed?, side: Side) -> Bool {
  earlier = (was else return true).offer
  later = (became else return false).offer
  moves_closer = every name, amount in later.amounts {
    earlier.amounts.get(name) is some(before)
      and if side is :dealer { amount <= before } else { amount >= before }
  }

  ties_nothing_new = later.packages.all(package => {
    earlier.packages.any(tied => package.all(name => tied.has(name)))
  })

  moves_closer and ties_nothing_new
}

// A side can't back out of an open claim by leaving it out, or tie one to a claim that isn't there.
fn fits_claims(sealed: Sealed?, claims: Claims, settlements: Settlements) -> Bool {
  offer = (sealed else return true).offer
  claims.all((name, _) => settlements.has(name) or offer.amounts.has(name))
    and offer.packages.all(package => package.all(name => claims.has(name)))
}

// ## Settlements

pub fn keeps_settlements(was: Dispute, became: Dispute) -> Bool {
  was.settlements.all((name, settlement) => became.settlements.get(name) == settlement)
}

pub fn negotiates_within_limits(was: Dispute, became: Dispute) -> Bool {
  became.settlements.all((name, settlement) => {
    was.settlements.has(name)
      or settlement.basis is :final_figure_of(_)
      or (limit(became.dealer_sealed, name) is some(least)
        and limit(became.workshop_sealed, name) is some(most)
        and least <= settlement.amount <= most)
  })
}

pub fn negotiates_at_midpoints(was: Dispute, became: Dispute) -> Bool {
  became.settlements.all((name, settlement) => {
    was.settlements.has(name)
      or settlement.basis is :final_figure_of(_)
      or (limit(became.dealer_sealed, name) is some(least)
        and limit(became.workshop_sealed, name) is some(most)
        and settlement.amount == (least + most) / 2)
  })
}

fn limit(sealed: Sealed?, name: ClaimName) -> Amount? { (try sealed).offer.amounts.get(name) }

pub fn keeps_packages_whole(became: Dispute) -> Bool {
  is_whole(became.dealer_sealed, became.settlements)
    and is_whole(became.workshop_sealed, became.settlements)
}

fn is_whole(sealed: Sealed?, settlements: Settlements) -> Bool {
  (sealed else return true).offer.packages.all(package => {
    package.all(name => settlements.has(name)) or package.all(name => not settlements.has(name))
  })
}

pub fn awards_final_figures(was: Dispute, became: Dispute, member_id: Str, at: Moment) -> Bool {
  may_award = has_the_case(was, member_id, at)
  became.settlements.all((name, settlement) => {
    :final_figure_of(side) = settlement.basis else return true
    was.settlements.has(name) or (may_award and last_word(was, side, name) == settlement.amount)
  })
}

fn last_word(dispute: Dispute, side: Side, name: ClaimName) -> Amount? {
  match (side, dispute.dealer_sealed, dispute.workshop_sealed) {
    (:dealer, some(sealed), _) | (:workshop, _, some(sealed)) => sealed.offer.amounts.get(name)
    (:dealer, none, _) => dispute.terms.claims.get(name)?.amount
    (:workshop, _, none) => 0
  }
}

// ## Rules that are only for proofs

// When a round ends, no claim stays open that the two offers and their packages would let settle.
pub spec fn closes_on_all_that_overlaps(was: Dispute, became: Dispute) -> Bool {
  has_closed = closed_round(was, became) is not none
  if has_closed
      and became.dealer_sealed is some(dealer)
      and became.workshop_sealed is some(workshop) {
    every deal: Deal {
      if closing.is_allowed(deal, was.open_claims(), dealer.offer, workshop.offer) {
        every name, _ in deal { became.settlements.has(name) }
      }
    }
  }
}

spec fn makes_no_award(was: Dispute, became: Dispute) -> Bool {
  every name, settlement in became.settlements {
    was.settlements.has(name) or settlement.basis is :negotiated_in_round(_)
  }
}

// New settlements follow the old, in the order that their claims were filed. So their order shows
// nothing of the offers, such as which claims overlapped and were then held back.
spec fn settles_in_claims_order(was: Dispute, became: Dispute) -> Bool {
  identical(became.settlements, was.settlements)
    or adds_in_order(was.settlements, became.settlements, was.open_claims())
}

spec fn adds_in_order(was: Settlements, became: Settlements, open: [ClaimName]) -> Bool {
  opaque
  became.keys() == was.keys() + open.filter(name => became.has(name))
}

// Two members never both have the case, even if their clocks disagree, and it's never a side's.
pub proof fn one_neutral_member_has_the_case(
  dispute: Dispute,
  a: Str,
  b: Str,
  a_time: Moment,
  b_time: Moment,
) {
  require has_the_case(dispute, a, a_time)

  claim if has_the_case(dispute, b, b_time) { a == b }
  claim a != dispute.terms.dealer.id and a != dispute.terms.workshop.id
}

// ## Who is awaited

spec fn has_yet_to_act(dispute: Dispute, role: Role) -> Bool {
  match (dispute.stage, role) {
    (:proposed(_), _) => is_awaited(dispute.stage, role)
    (:negotiating(current), :dealer) => dispute.dealer_sealed?.round != current.round
    (:negotiating(current), :workshop) => dispute.workshop_sealed?.round != current.round
    (:hearing(_), :dealer) => dispute.arguments.dealer is none
    (:hearing(_), :workshop) => dispute.arguments.workshop is none
    (:arbitrating(_), :arbitrator) | (:with_reserve, :reserve) => true
    else => false
  }
}

spec fn acts_in_secret(stage: Stage, role: Role) -> Bool {
  stage is :negotiating(_) | :hearing(_) and role is :dealer | :workshop
}

// ## What has to be accepted
// Code that refused every request would keep all of the rules above.

pub spec fn may_seal(dispute: Dispute, side: Side, round: Round, offer: Offer, at: Moment) -> Bool {
  earlier = if side is :dealer { dispute.dealer_sealed } else { dispute.workshop_sealed }
  dispute.stage is :negotiating(current)
    and current.round == round
    and at < current.closes_at
    and earlier?.round != round
    and offer.suits(dispute.open_claims(), dispute.terms.claims)
    and concedes(earlier, Sealed { round, offer }, side)
}

pub spec fn may_argue(dispute: Dispute, side: Side, remarks: Remarks, at: Moment) -> Bool {
  dispute.stage is :hearing(hearing)
    and at < hearing.closes_at
    and (if side is :dealer { dispute.arguments.dealer } else { dispute.arguments.workshop })
      is none
    and are_left_over(dispute, remarks)
}

spec fn are_left_over(dispute: Dispute, remarks: Remarks) -> Bool {
  every name, _ in remarks.value {
    dispute.terms.claims.has(name) and not dispute.settlements.has(name)
  }
}

pub spec fn is_due(stage: Stage, at: Moment) -> Bool {
  (stage is :negotiating(current) and at >= current.closes_at)
    or (stage is :hearing(hearing) and at >= hearing.closes_at)
    or (stage is :arbitrating(Arbitrating { passes_at: some(passes_at) }) and at >= passes_at)
}

pub spec fn may_rule(dispute: Dispute, role: Role, ruling: Ruling, at: Moment) -> Bool {
  case_holder(dispute.stage, at) == role
    and (every name: ClaimName {
      ruling.awards.has(name)
        == (dispute.terms.claims.has(name) and not dispute.settlements.has(name))
    })
    and if ruling.reasons is some(reasons) { are_left_over(dispute, reasons) }
}

// Each claim went to the side that the arbitrator named for it, with the reason that they gave.
pub spec fn follows_ruling(dispute: Dispute, ruling: Ruling) -> Bool {
  dispute.reasons == ruling.reasons and every name, side in ruling.awards {
    dispute.settlements.get(name)?.basis == :final_figure_of(side)
  }
}

pub spec fn has_sealed(dispute: Dispute, side: Side, round: Round, offer: Offer) -> Bool {
  (if side is :dealer { dispute.dealer_sealed } else { dispute.workshop_sealed })
    == Sealed { round, offer }
}

pub spec fn is_closed_if_both_sealed(dispute: Dispute, round: Round) -> Bool {
  if dispute.dealer_sealed?.round == round and dispute.workshop_sealed?.round == round {
    not (dispute.stage is :negotiating(current) and current.round == round)
  }
}

pub spec fn has_argued(dispute: Dispute, side: Side, remarks: Remarks) -> Bool {
  (if side is :dealer { dispute.arguments.dealer } else { dispute.arguments.workshop }) == remarks
}

pub spec fn is_heard_if_both_argued(dispute: Dispute) -> Bool {
  if dispute.arguments.dealer is not none and dispute.arguments.workshop is not none {
    dispute.stage is :arbitrating(_)
  }
}
