// What every change to the stored data is held to, by subject. `State.rules` calls each of these.
// Most rules about a dispute are worded in rules.stet.
part of state

// These are in the order of the subjects below.
import ./dispute { is_new_proposal }
import ./dispute { offers_only_concede, only_sides_move_their_offers, seals_once_in_a_round }
import ./dispute {
  keeps_packages_whole, keeps_settlements, negotiates_at_midpoints, negotiates_only_at_closings,
  negotiates_within_limits,
}
import ./dispute { members_answer_for_themselves, rounds_get_their_time, stage_moves_forward }
import ./dispute { hearing_gets_its_time, sides_argue_once }
import ./dispute { arbitrator_gets_their_time, awards_final_figures, holder_rules_in_own_name }

fn check_invitations(before: State, after: State, edit tx: Tx) {
  // This says 168h and not `invitation_lifetime`, or a slip there would change the rule along with
  // the code.
  invited_by_operator = after.invitations.all_changes(before.invitations, (_, _, became) => {
    became is none or (tx.role >= operator_role and became?.expires_at == tx.now + 168h)
  })

  kept_invited_by_operator =
    tx.keeps_rule("only the operator invites, and for seven days", invited_by_operator)
  proved require kept_invited_by_operator

  used_or_replaced = after.invitations.all_changes(before.invitations, (key, was, became) => {
    is_replaced =
      tx.role >= operator_role and after.invitations.count_by(it => it.name, with_one_i(key)) > 0
    became is not none
      or is_replaced
      or (was is some(used)
        and tx.now < used.expires_at
        and tx.members.get(tx.user_id)?.name == used.name)
  })

  kept_used_or_replaced = tx.keeps_rule(
    "an invitation ends only if that very name uses it in time, or the operator replaces it",
    used_or_replaced,
  )
  proved require kept_used_or_replaced
}

fn check_proposals(before: State, after: State, edit tx: Tx) {
  proposed_by_dealer = after.disputes.all_changes(before.disputes, (_, was, became) => {
    was is not none or (became is some(dispute) and dispute.terms.dealer.id == tx.user_id)
  })

  kept_proposed_by_dealer = tx.keeps_rule("only its dealer proposes a dispute", proposed_by_dealer)
  proved require kept_proposed_by_dealer

  begins_proposed = after.disputes.all_changes(before.disputes, (_, was, became) => {
    was is not none or (became is some(dispute) and is_new_proposal(dispute))
  })

  kept_begins_proposed = tx.keeps_rule("a dispute begins as a bare proposal", begins_proposed)
  proved require kept_begins_proposed

  terms_are_fixed = after.disputes.all_changes(before.disputes, (_, was, became) => {
    was is none or became?.terms == was?.terms
  })

  kept_terms_are_fixed =
    tx.keeps_rule("a dispute is never removed, and its terms never change", terms_are_fixed)
  proved require kept_terms_are_fixed

  // Terms are fixed, so a dispute can only gain a claim by being proposed or brought back.
  filed_once = after.disputes.all_changes(before.disputes, (_, was, became) => {
    if was is some(earlier) and earlier.stage is not :canceled(_) { return true }
    dispute = became else return true
    standing_claims(dispute).all(identity => after.disputes.count_by(it => it.filed, identity) == 1)
  })

  kept_filed_once = tx.keeps_rule("a claim isn't filed again unless it was canceled", filed_once)
  proved require kept_filed_once
}

fn check_offers(before: State, after: State, edit tx: Tx) {
  moved_by_owner = all_edits(before, after, (was, became) => {
    only_sides_move_their_offers(was, became, tx.user_id)
  })

  kept_moved_by_owner = tx.keeps_rule("only a side moves its own offer", moved_by_owner)
  proved require kept_moved_by_owner

  conceded = all_edits(before, after, offers_only_concede)
  kept_conceded = tx.keeps_rule("offers only move toward the other side", conceded)
  proved require kept_conceded

  sealed_once =
    all_edits(before, after, (was, became) => { seals_once_in_a_round(was, became, tx.now) })

  kept_sealed_once = tx.keeps_rule("a side seals once in a round, while it's open", sealed_once)
  proved require kept_sealed_once
}

fn check_settlements(before: State, after: State, edit tx: Tx) {
  within_limits = all_edits(before, after, negotiates_within_limits)
  kept_within_limits =
    tx.keeps_rule("a negotiated settlement is within both sides' limits", within_limits)
  proved require kept_within_limits

  at_midpoints = all_edits(before, after, negotiates_at_midpoints)
  kept_at_midpoints = tx.keeps_rule("a negotiated settlement is at the midpoint", at_midpoints)
  proved require kept_at_midpoints

  at_closings = all_edits(before, after, negotiates_only_at_closings)
  kept_at_closings = tx.keeps_rule("a negotiated settlement is made only at a closing", at_closings)
  proved require kept_at_closings

  // This one is proved as a claim on Dispute.
  packages_whole = all_edits(before, after, (_, became) => keeps_packages_whole(became))
  tx.guard_rule("a package settles whole or not at all", packages_whole)

  settled_once = all_edits(before, after, keeps_settlements)
  kept_settled_once = tx.keeps_rule("a settlement never changes", settled_once)
  proved require kept_settled_once
}

fn check_stages(before: State, after: State, edit tx: Tx) {
  moved_forward = all_edits(before, after, stage_moves_forward)
  kept_moved_forward = tx.keeps_rule("a stage only moves forward, by one step", moved_forward)
  proved require kept_moved_forward

  answered_in_person = all_edits(before, after, (was, became) => {
    members_answer_for_themselves(was, became, tx.user_id)
  })

  kept_answered_in_person =
    tx.keeps_rule("a member accepts or cancels only for themselves", answered_in_person)
  proved require kept_answered_in_person

  given_time =
    all_edits(before, after, (was, became) => { rounds_get_their_time(was, became, tx.now) })

  kept_given_time = tx.keeps_rule("a round runs its full time, unless both sides seal", given_time)
  proved require kept_given_time
}

fn check_hearings(before: State, after: State, edit tx: Tx) {
  heard = all_edits(before, after, (was, became) => { hearing_gets_its_time(was, became, tx.now) })

  kept_heard = tx.keeps_rule("a hearing runs its full time, unless both sides file", heard)
  proved require kept_heard

  argued_once =
    all_edits(before, after, (was, became) => { sides_argue_once(was, became, tx.user_id, tx.now) })

  kept_argued_once =
    tx.keeps_rule("a side files its own argument once, in the hearing", argued_once)
  proved require kept_argued_once
}

fn check_arbitration(before: State, after: State, edit tx: Tx) {
  passed_in_time =
    all_edits(before, after, (was, became) => { arbitrator_gets_their_time(was, became, tx.now) })

  kept_passed_in_time = tx.keeps_rule("the arbitrator gets their full time", passed_in_time)
  proved require kept_passed_in_time

  awarded_fairly = all_edits(before, after, (was, became) => {
    awards_final_figures(was, became, tx.user_id, tx.now)
  })

  kept_awarded_fairly = tx.keeps_rule(
    "an award is a side's final figure, chosen by whoever has the case",
    awarded_fairly,
  )
  proved require kept_awarded_fairly

  ruled_by_holder = all_edits(before, after, (was, became) => {
    holder_rules_in_own_name(was, became, tx.user_id, tx.now)
  })

  kept_ruled_by_holder =
    tx.keeps_rule("only whoever has the case rules, in their own name", ruled_by_holder)
  proved require kept_ruled_by_holder
}

// Tests each dispute that a change edited, as it was and as it became.
fn all_edits(before: State, after: State, rule: fn(Dispute, Dispute) -> Bool) -> Bool {
  after.disputes.all_changes(before.disputes, (_, old_row, new_row) => {
    if old_row is some(was) and new_row is some(became) { rule(was, became) } else { true }
  })
}
