// These tests break each rule in state_rules.stet on purpose. The routes never do, so nothing else
// would notice if a rule were weakened or removed.
import server/members
import ./dispute { Remark }
import ./samples {
  sample_dispute, sample_hearing, sample_last_round, sample_offer, sample_reserve_round,
  sample_terms, sample_terms_with_reserve,
}
import ./terms { Terms }

fn proposed(order: Str = "PO-1") -> Dispute {
  Dispute(Terms { ..sample_terms(), order }, Moment.epoch())
}

// Returns the first rule that this change breaks, if it breaks any.
fn rule_broken_by(before: State, take tx: Tx, change: fn(edit State)) -> Text? {
  var after = copy before
  change(edit after)
  saved_state.run_rules(before, after, edit tx)
  tx.broken_rule.map(rule => "{rule.text()}")
}

fn set_row<V: Copy + Owned, By: store.Indexes<Text, V>>(
  edit rows: store.Table<Text, V, store.InMemory, By>,
  key: Str,
  row: V?,
) {
  if row is some(value) { rows.put(key, value) } else { rows.remove(key) }
}

// Returns the rule that stops this member from changing a dispute from `was` to `became`, if any.
fn broken_rule(
  member_id: Str,
  was: Dispute?,
  became: Dispute?,
  others: [Dispute] = [],
  at: Moment = Moment.epoch(),
) -> Text? {
  var before = State {}
  for number, other in others { before.disputes.put("{number}", other) }
  set_row(edit before.disputes, "id", was)
  tx = saved_state.fake_tx(member_id, at)
  rule_broken_by(before, tx, (edit after) => set_row(edit after.disputes, "id", became))
}

test "only its dealer proposes a dispute" {
  expect broken_rule("dealer", none, proposed()) is none
  expect broken_rule("workshop", none, proposed()) == "only its dealer proposes a dispute"
}

test "a dispute is never removed, and its terms never change" {
  rule = "a dispute is never removed, and its terms never change"
  expect broken_rule("dealer", proposed(), none) == rule
  expect broken_rule("dealer", proposed(), proposed("PO-2")) == rule
}

test "a claim isn't filed again unless it was canceled" {
  rule = "a claim isn't filed again unless it was canceled"
  var canceled = proposed()
  canceled.cancel(:workshop)
  expect broken_rule("dealer", none, proposed(), [proposed("po-1")]) == rule
  expect broken_rule("dealer", none, proposed(), [canceled, sample_dispute()]) == rule
  expect broken_rule("dealer", canceled, proposed(), [proposed()]) == rule
  expect broken_rule("dealer", none, proposed(), [canceled, proposed("PO-2")]) is none

  // A duplicate that's already saved may go on.
  expect broken_rule("arbitrator", accepted_by(:workshop), sample_dispute(), [proposed()]) is none
}

fn accepted_by(role: Role) -> Dispute {
  var dispute = proposed()
  dispute.accept(role, Moment.epoch())
  dispute
}

test "a dispute begins as a bare proposal" {
  dispute = each(accepted_by(:workshop), accepted_by(:arbitrator), awarded_to(:dealer))
  expect broken_rule("dealer", none, dispute) == "a dispute begins as a bare proposal"
}

test "a stage only moves forward, by one step" {
  rule = "a stage only moves forward, by one step"
  expect broken_rule("workshop", accepted_by(:workshop), proposed()) == rule
  expect broken_rule("dealer", sample_dispute(), proposed()) == rule
  expect broken_rule("dealer", arbitrating(), sample_dispute()) == rule
  expect broken_rule("dealer", sample_dispute(), arbitrating()) == rule
}

test "a member accepts or cancels only for themselves" {
  member_id = each("dealer", "workshop", "arbitrator", "")
  var canceled = proposed()
  canceled.cancel(:dealer)
  for (actor, was, became) in [
    ("dealer", proposed(), canceled),
    ("workshop", proposed(), accepted_by(:workshop)),
    ("workshop", accepted_by(:arbitrator), sample_dispute()),
    ("arbitrator", accepted_by(:workshop), sample_dispute()),
  ] {
    expect broken_rule(member_id, was, became)
      == if member_id == actor { none } else { "a member accepts or cancels only for themselves" }
  }
}

test "a reserve is awaited too, and answers only for themselves" {
  was = Dispute(sample_terms_with_reserve(), Moment.epoch())
  var accepted = copy was, canceled = copy was
  accepted.accept(:reserve, Moment.epoch())
  canceled.cancel(:reserve)
  expect broken_rule("dealer", none, accepted) == "a dispute begins as a bare proposal"
  for became in [accepted, canceled] {
    expect broken_rule("reserve", was, became) is none
    expect broken_rule(each("dealer", "workshop", "arbitrator", ""), was, became)
      == "a member accepts or cancels only for themselves"
  }
}

// The sample dispute once one side has sealed in the first round.
fn sealed(side: Side, take offer: Offer) -> Dispute {
  var dispute = sample_dispute()
  dispute.seal(side, 1, offer, Moment.epoch())
  dispute
}

test "only a side moves its own offer" {
  (side, member_id) = (each(Side.all), each("dealer", "workshop", "arbitrator", ""))
  rule = broken_rule(member_id, sample_dispute(), sealed(side, sample_offer(5, 5, 5)))
  expect rule == if member_id == side.name { none } else { "only a side moves its own offer" }
}

const first_deadline = Moment.epoch() + 24h

// The sample dispute in round 2. One side has sealed in round 1, and perhaps again since.
fn in_round_two(side: Side, take first: Offer, take second: Offer? = none) -> Dispute {
  var dispute = sealed(side, first)
  dispute.close_if_due(first_deadline)
  if second is some(offer) { dispute.seal(side, 2, offer, first_deadline) }
  dispute
}

test "offers only move toward the other side" {
  rule = "offers only move toward the other side"
  (low, high) = (sample_offer(5, 5, 5), sample_offer(5, 6, 5))
  expect broken_rule("dealer", in_round_two(:dealer, high), in_round_two(:dealer, high, low))
    is none
  expect broken_rule("dealer", sealed(:dealer, low), sealed(:dealer, high)) == rule
  expect broken_rule("workshop", in_round_two(:workshop, low), in_round_two(:workshop, low, high))
    is none
  expect broken_rule("workshop", sealed(:workshop, high), sealed(:workshop, low)) == rule
  expect broken_rule("dealer", sealed(:dealer, low), sample_dispute()) == rule

  tied = sample_offer(5, 5, 5, [["late", "size"]])
  expect broken_rule("dealer", sealed(:dealer, low), sealed(:dealer, tied)) == rule
}

test "a side seals once in a round, while it's open" {
  rule = "a side seals once in a round, while it's open"
  side = each(Side.all)
  (first, closer) = (sample_offer(5, 5, 5), sample_offer(5, 5, if side is :dealer { 4 } else { 6 }))
  (was, became) = (sample_dispute(), sealed(side, first))
  expect broken_rule(side.name, was, became, at: first_deadline - 1ms) is none
  expect broken_rule(side.name, was, became, at: first_deadline) == rule
  expect broken_rule(side.name, became, sealed(side, closer)) == rule

  // Nor may it slip an offer into a round that has closed, or the one that the same change opens.
  expect broken_rule(side.name, in_round_two(side, first), in_round_two(side, closer)) == rule
  expect broken_rule(side.name, became, in_round_two(side, first, closer)) == rule
}

test "a round runs its full time, unless both sides seal" {
  rule = "a round runs its full time, unless both sides seal"
  offer = sample_offer(5, 5, 5)
  side = each(Side.all)
  expect broken_rule("", sealed(side, offer), in_round_two(side, offer), at: first_deadline) is none

  // Round 2 has its full time from neither of these.
  for at in [first_deadline - 1ms, first_deadline + 1ms] {
    expect broken_rule("", sealed(side, offer), in_round_two(side, offer), at: at) == rule
  }

  // The last round opens no other, so only its own deadline is at stake.
  var last_round = sample_dispute()
  for day in 1..=2 { last_round.close_if_due(Moment.epoch() + 24h * day) }
  expect broken_rule("", last_round, arbitrating(), at: Moment.epoch() + 72h) is none
  expect broken_rule("", last_round, arbitrating(), at: Moment.epoch() + 72h - 1ms) == rule
}

test "a hearing runs its full time, unless both sides file" {
  rule = "a hearing runs its full time, unless both sides file"
  expect broken_rule("workshop", sample_last_round(), sample_hearing()) is none
  expect broken_rule("workshop", sample_last_round(), sample_hearing(), at: Moment.epoch() + 1ms)
    == rule

  var closed = sample_hearing()
  closed.close_if_due(first_deadline)
  expect broken_rule("", sample_hearing(), closed, at: first_deadline) is none
  expect broken_rule("", sample_hearing(), closed, at: first_deadline - 1ms) == rule
}

fn argued(side: Side, text: Remark, take dispute: Dispute = sample_hearing()) -> Dispute {
  dispute.argue(side, Frozen.of(Map.of_pairs([("size", text)])), Moment.epoch())
  dispute
}

test "a hearing closes early on two arguments, and not on one" {
  (first, second) = each((Side.dealer, Side.workshop), (Side.workshop, Side.dealer))
  was = argued(first, "Too short")
  expect broken_rule(second.name, was, argued(second, "It isn't", was)) is none

  var closed = copy was
  closed.close_if_due(first_deadline)
  expect broken_rule(first.name, was, closed)
    == "a hearing runs its full time, unless both sides file"
}

test "a side files its own argument once, in the hearing" {
  rule = "a side files its own argument once, in the hearing"
  side = each(Side.all)
  (was, became) = (sample_hearing(), argued(side, "Too short"))
  for member_id in ["dealer", "workshop", "arbitrator", ""] {
    expect broken_rule(member_id, was, became, at: first_deadline - 1ms)
      == if member_id == side.name { none } else { rule }
  }

  expect broken_rule(side.name, was, became, at: first_deadline) == rule
  expect broken_rule(side.name, became, argued(side, "Too long")) == rule
  expect broken_rule(side.name, became, was) == rule
}

// The sample dispute before the arbitrator, with no offers sealed.
fn arbitrating() -> Dispute {
  var dispute = sample_dispute()
  for day in 1..=3 { dispute.close_if_due(Moment.epoch() + 24h * day) }
  dispute
}

// The dispute once every claim has been awarded to this side.
fn awarded_to(
  side: Side,
  take dispute: Dispute = arbitrating(),
  by: Role = :arbitrator,
) -> Dispute {
  awards = Map.of(dispute.terms.claims.keys(), name => (name, side))
  dispute.rule(by, Ruling { awards }, Moment.epoch())
  dispute
}

test "only the arbitrator makes an award" {
  expect broken_rule("arbitrator", arbitrating(), awarded_to(:dealer)) is none
  expect broken_rule(each("dealer", "workshop", ""), arbitrating(), awarded_to(:dealer))
    == "an award is a side's final figure, chosen by whoever has the case"
}

fn after_deadline(take dispute: Dispute, now: Moment) -> Dispute {
  dispute.close_if_due(now)
  dispute
}

test "the arbitrator gets their full time" {
  rule = "the arbitrator gets their full time"
  begun = after_deadline(sample_reserve_round(), Moment.epoch())
  expect broken_rule("", sample_reserve_round(), begun) is none
  expect broken_rule("", sample_reserve_round(), begun, at: Moment.epoch() + 1ms) == rule

  passed = after_deadline(begun, first_deadline)
  expect broken_rule("", begun, passed, at: first_deadline) is none
  expect broken_rule("", begun, passed, at: first_deadline - 1ms) == rule
}

test "with a reserve, only whoever has the case makes an award" {
  rule = "an award is a side's final figure, chosen by whoever has the case"
  member_id = each("dealer", "arbitrator", "reserve", "")
  begun = after_deadline(sample_reserve_round(), Moment.epoch())
  expect broken_rule(member_id, begun, awarded_to(:dealer, begun), at: first_deadline - 1ms)
    == if member_id == "arbitrator" { none } else { rule }
  expect broken_rule(member_id, begun, awarded_to(:dealer, begun), at: first_deadline) == rule

  passed = after_deadline(begun, first_deadline)
  expect broken_rule(
    member_id,
    passed,
    awarded_to(:dealer, passed, by: :reserve),
    at: first_deadline,
  ) == if member_id == "reserve" { none } else { rule }
}

test "only whoever has the case rules, in their own name" {
  begun = after_deadline(sample_reserve_round(), Moment.epoch())
  passed = after_deadline(begun, first_deadline)
  expect broken_rule("reserve", passed, awarded_to(:dealer, begun))
    == "only whoever has the case rules, in their own name"
}

test "not even the arbitrator can change a settlement" {
  rule = "a settlement never changes"
  expect broken_rule("arbitrator", awarded_to(:dealer), awarded_to(:workshop)) == rule
  expect broken_rule("arbitrator", awarded_to(:dealer), arbitrating()) == rule
}

test "a dealer may propose 1,000 disputes" {
  var state = State {}
  tx = saved_state.fake_tx("dealer", Moment.epoch())
  for number in 0..1_000 {
    _ = state.propose(tx, "{number}", proposed("PO-{number}").terms)
  }

  expect state.propose(tx, "more", proposed("PO-more").terms) fails error.Error { status: 409, .. }
}

// Returns the rule that stops a member from changing weft's invitation, if any does.
fn broken_invitation_rule(
  name: Str,
  role: Int,
  was: Invitation?,
  became: Invitation?,
  at: Moment = Moment.epoch(),
) -> Text? {
  var before = State {}, tx = saved_state.fake_tx("", at, role)
  member = members.add_account(edit tx, name, members.no_password(), database)
  saved_state.act_as(edit tx, member.id)
  set_row(edit before.invitations, "weft", was)
  rule_broken_by(before, tx, (edit after) => set_row(edit after.invitations, "weft", became))
}

fn invitation_for(time: Duration) -> Invitation {
  Invitation { name: "weft", code: [0; 32], expires_at: Moment.epoch() + time }
}

test "only the operator invites, and for seven days" {
  rule = "only the operator invites, and for seven days"
  earlier = each(none, some(invitation_for(1h)))
  expect broken_invitation_rule("olga", operator_role, earlier, invitation_for(168h)) is none
  expect broken_invitation_rule("olga", operator_role, earlier, invitation_for(169h)) == rule
  expect broken_invitation_rule("dana", 0, earlier, invitation_for(168h)) == rule
}

test "an invitation is used only by that very name, in time" {
  rule = "an invitation ends only if that very name uses it in time, or the operator replaces it"
  invitation = invitation_for(1h)
  expect broken_invitation_rule("weft", 0, invitation, none, invitation.expires_at - 1ms) is none
  expect broken_invitation_rule("weft", 0, invitation, none, invitation.expires_at) == rule
  expect broken_invitation_rule(each("WEFT", "weft."), 0, invitation, none) == rule
}

test "only the operator ends an invitation unused, by giving its name another" {
  var before = State {}
  before.invitations.put("weıt", Invitation { ..invitation_for(1h), name: "weıt" })
  for (role, replacement, is_allowed) in [
    (operator_role, "weit", true),
    (operator_role, "weft", false),
    (0, "weit", false),
  ] {
    broken = rule_broken_by(before, saved_state.fake_tx("", Moment.epoch(), role), (edit after) => {
      after.invitations.remove("weıt")
      after.invitations.put(replacement, Invitation { ..invitation_for(168h), name: replacement })
    })

    expect (broken is none) == is_allowed
  }
}
