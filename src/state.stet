// The stored data, and the rules that every change to it has to follow. access.stet says who may
// see and do what.
part access, invitations, privacy

import error
import server/http { SignedIn }
import server/jobs
import server/saved_state { Tx }
import server/store
import ./dispute {
  Dispute, Docket, Overview, Position, Remarks, Ruling, has_argued, is_heard_if_both_argued,
  may_argue, sides_argue_once, Statement, arbitrator_gets_their_time, has_the_case,
  agree_on_both_arguments, holder_rules_in_own_name, awards_final_figures,
  closes_on_all_that_overlaps, dockets_agree, follows_ruling, has_sealed, hearing_gets_its_time,
  is_closed_if_both_sealed, is_due, is_new_proposal, keeps_packages_whole, keeps_settlements,
  look_alike_to_arbitrator, look_alike_to_side, may_rule, may_seal, members_answer_for_themselves,
  negotiates_at_midpoints, negotiates_only_at_closings, negotiates_within_limits,
  offers_only_concede, only_sides_move_their_offers, rounds_get_their_time, seals_once_in_a_round,
  stage_moves_forward,
}
import ./names { case_key, invitee_key, with_one_i }
import ./offer { Offer }
import ./orders { order_key }
import ./refusal { Refusal }
import ./terms { Role, Round, Side, Terms }

// A claim is known by its dealer, its workshop, its order and its name.
pub type ClaimIdentity = (Text, Text, Text, Text)

// The claims that a dispute keeps out of new proposals. A canceled one settled nothing, so it has
// none.
fn standing_claims(dispute: Dispute) -> List<ClaimIdentity> {
  // The rule against duplicates shares this with the code that it judges, so it must miss none.
  claim every name, _ in dispute.terms.claims {
    dispute.stage is :canceled(_)
      or result.has(
        (dispute.terms.dealer.id, dispute.terms.workshop.id, order_key(dispute.terms.order), name)
      )
  }

  // It never stands in another dealer's way.
  claim every identity in result { identity.0 == dispute.terms.dealer.id }

  if dispute.stage is :canceled(_) { return [] }
  terms = dispute.terms
  order = order_key(terms.order)
  terms.claims.keys().map(name => (terms.dealer.id, terms.workshop.id, order, name))
}

pub data DisputeIndexes {
  deadline: store.Due,
  dealer: store.Index<Text>,
  party: store.Index<(Text, Moment)>,  // by each member's id, and then when it was proposed
  // This isn't unique, since saved disputes may share a claim. `rules` keeps new ones from it.
  filed: store.Index<ClaimIdentity>,
}

pub DisputeIndexes is store.Indexes<Text, Dispute> {
  fn add_keys(edit self, _id: Text, dispute: Dispute) {
    claim every identity: ClaimIdentity {
      @filed.has(identity)
        == ((old self).filed.has(identity) or standing_claims(dispute).has(identity))
    }

    claim every member_id: Text {
      @dealer.has(member_id)
        == ((old self).dealer.has(member_id) or member_id == dispute.terms.dealer.id)
    }

    terms = dispute.terms
    @deadline.add(dispute.deadline())
    @dealer.add(terms.dealer.id)
    for party in [terms.dealer, terms.workshop, terms.arbitrator] {
      @party.add((party.id, dispute.opened_at))
    }

    if terms.reserve is some(reserve) { @party.add((reserve.id, dispute.opened_at)) }
    for identity in standing_claims(dispute) { @filed.add(identity) }
  }
}

pub type State {
  disputes: store.Table<Text, Dispute, store.InMemory, DisputeIndexes> = store.Table(),
  // Each is under its name's `case_key`.
  invitations: store.Table<Text, Invitation, store.InMemory, InvitationIndexes> = store.Table(),
}

pub State is store.Tables

pub const database = saved_state.Database<State>.new()

// Ends each stage whose time has run out, for as long as the server runs.
pub fn close_stages_when_due() {
  jobs.when_due(database, state => state.disputes.times(it => it.deadline), State.close_stage)
}

fn State.close_stage(edit self, edit tx: Tx, id: Str) {
  claim if (old self).disputes.row(id) is some(row) and is_due(row.stage, tx.now) {
    @disputes.row(id)?.stage != row.stage
  }

  var dispute = @disputes.get(id) else panic("a row that's due is there")
  dispute.close_if_due(tx.now)
  @disputes.put(id, dispute)
}

pub State is saved_state.Stored {
  keeps_members = true

  // This runs after every change, whichever route or job made it. If a rule is broken, nothing is
  // saved.
  fn rules(before: State, after: State, edit tx: Tx) {
    State { disputes, invitations } = after

    invited_by_operator = invitations.all_changes(before.invitations, (_, _, became) => {
      became is none or (tx.role >= operator_role and became?.expires_at == tx.now + 168h)
    })

    kept_invited_by_operator =
      tx.keeps_rule("only the operator invites, and for seven days", invited_by_operator)
    proved require kept_invited_by_operator

    used_by_invitee = invitations.all_changes(before.invitations, (key, was, became) => {
      is_replaced =
        tx.role >= operator_role and invitations.count_by(it => it.name, with_one_i(key)) > 0
      became is not none
        or is_replaced
        or (was is some(used)
          and tx.now < used.expires_at
          and tx.members.get(tx.user_id)?.name == used.name)
    })

    kept_used_by_invitee =
      tx.keeps_rule("an invitation is used only by that very name, in time", used_by_invitee)
    proved require kept_used_by_invitee

    proposed_by_dealer = disputes.all_changes(before.disputes, (_, was, became) => {
      was is not none or (became is some(dispute) and dispute.terms.dealer.id == tx.user_id)
    })

    kept_proposed_by_dealer =
      tx.keeps_rule("only its dealer proposes a dispute", proposed_by_dealer)
    proved require kept_proposed_by_dealer

    terms_are_fixed = disputes.all_changes(before.disputes, (_, was, became) => {
      was is none or became?.terms == was?.terms
    })

    kept_terms_are_fixed =
      tx.keeps_rule("a dispute is never removed, and its terms never change", terms_are_fixed)
    proved require kept_terms_are_fixed

    // Terms are fixed, so a dispute can only gain a claim by being proposed or brought back.
    filed_once = disputes.all_changes(before.disputes, (_, was, became) => {
      if was is some(earlier) and earlier.stage is not :canceled(_) { return true }
      dispute = became else return true
      standing_claims(dispute).all(identity => disputes.count_by(it => it.filed, identity) == 1)
    })

    kept_filed_once = tx.keeps_rule("a claim isn't filed again unless it was canceled", filed_once)
    proved require kept_filed_once

    moved_by_owner = all_edits(
      before,
      after,
      (was, became) => only_sides_move_their_offers(was, became, tx.user_id),
    )
    kept_moved_by_owner = tx.keeps_rule("only a side moves its own offer", moved_by_owner)
    proved require kept_moved_by_owner

    conceded = all_edits(before, after, (was, became) => offers_only_concede(was, became))
    kept_conceded = tx.keeps_rule("offers only move toward the other side", conceded)
    proved require kept_conceded

    within_limits = all_edits(before, after, (was, became) => negotiates_within_limits(was, became))
    kept_within_limits =
      tx.keeps_rule("a negotiated settlement is within both sides' limits", within_limits)
    proved require kept_within_limits

    at_midpoints = all_edits(before, after, (was, became) => negotiates_at_midpoints(was, became))
    kept_at_midpoints = tx.keeps_rule("a negotiated settlement is at the midpoint", at_midpoints)
    proved require kept_at_midpoints

    // This one is proved as a claim on Dispute.
    packages_whole = all_edits(before, after, (_, became) => keeps_packages_whole(became))
    tx.guard_rule("a package settles whole or not at all", packages_whole)

    settled_once = all_edits(before, after, (was, became) => keeps_settlements(was, became))
    kept_settled_once = tx.keeps_rule("a settlement never changes", settled_once)
    proved require kept_settled_once

    awarded_fairly = all_edits(
      before,
      after,
      (was, became) => awards_final_figures(was, became, tx.user_id, tx.now),
    )
    kept_awarded_fairly =
      tx.keeps_rule("an award is a side's final figure, chosen by the arbitrator", awarded_fairly)
    proved require kept_awarded_fairly

    begins_proposed = disputes.all_changes(before.disputes, (_, was, became) => {
      was is not none or (became is some(dispute) and is_new_proposal(dispute))
    })

    kept_begins_proposed = tx.keeps_rule("a dispute begins as a bare proposal", begins_proposed)
    proved require kept_begins_proposed

    moved_forward = all_edits(before, after, (was, became) => stage_moves_forward(was, became))
    kept_moved_forward = tx.keeps_rule("a stage only moves forward, by one step", moved_forward)
    proved require kept_moved_forward

    answered_in_person = all_edits(
      before,
      after,
      (was, became) => members_answer_for_themselves(was, became, tx.user_id),
    )
    kept_answered_in_person =
      tx.keeps_rule("a member accepts or cancels only for themselves", answered_in_person)
    proved require kept_answered_in_person

    sealed_once =
      all_edits(before, after, (was, became) => seals_once_in_a_round(was, became, tx.now))
    kept_sealed_once = tx.keeps_rule("a side seals once in a round, while it's open", sealed_once)
    proved require kept_sealed_once

    given_time =
      all_edits(before, after, (was, became) => rounds_get_their_time(was, became, tx.now))
    kept_given_time =
      tx.keeps_rule("a round runs its full time, unless both sides seal", given_time)
    proved require kept_given_time

    at_closings =
      all_edits(before, after, (was, became) => negotiates_only_at_closings(was, became))
    kept_at_closings =
      tx.keeps_rule("a negotiated settlement is made only at a closing", at_closings)
    proved require kept_at_closings

    heard = all_edits(before, after, (was, became) => hearing_gets_its_time(was, became, tx.now))
    kept_heard = tx.keeps_rule("a hearing runs its full time, unless both sides file", heard)
    proved require kept_heard

    argued_once =
      all_edits(before, after, (was, became) => sides_argue_once(was, became, tx.user_id, tx.now))
    kept_argued_once =
      tx.keeps_rule("a side files its own argument once, in the hearing", argued_once)
    proved require kept_argued_once

    passed_in_time =
      all_edits(before, after, (was, became) => arbitrator_gets_their_time(was, became, tx.now))
    kept_passed_in_time = tx.keeps_rule("the arbitrator gets their full time", passed_in_time)
    proved require kept_passed_in_time

    ruled_by_holder = all_edits(
      before,
      after,
      (was, became) => holder_rules_in_own_name(was, became, tx.user_id, tx.now),
    )
    kept_ruled_by_holder =
      tx.keeps_rule("only whoever has the case rules, in their own name", ruled_by_holder)
    proved require kept_ruled_by_holder

    // This rule is about every deal that could be made, so it's proved and never run.
    if not tx.skips_proof {
      proved require every id: Text {
        if before.disputes.row(id) is some(was) and disputes.row(id) is some(became) {
          closes_on_all_that_overlaps(was, became)
        }
      }
    }
  }
}

// Tests each dispute that a change edited, as it was and as it became.
fn all_edits(before: State, after: State, rule: fn(Dispute, Dispute) -> Bool) -> Bool {
  after.disputes.all_changes(before.disputes, (_, old_row, new_row) => {
    if old_row is some(was) and new_row is some(became) { rule(was, became) } else { true }
  })
}
