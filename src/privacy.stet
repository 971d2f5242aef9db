// Proves that no reply depends on what its caller may not know. Each proof sends one request to two
// states that differ only in a secret, and compares the replies, refusals included. Nothing calls
// this code.
part of state

import ./dispute {
  agree_on_both_arguments, dockets_agree, look_alike_to_arbitrator, look_alike_to_side,
}

// Every route under /disputes/:id, with its inputs. Add a case for each new one.
pub type Call =
  | overview
  | position
  | docket
  | statement
  | accept
  | cancel
  | seal(Round, Offer)
  | argue(Remarks)
  | rule(Ruling)

// What a route replies, before it's turned into JSON.
type Answer =
  | overview(Overview)
  | position(Position)
  | docket(Docket)
  | statement(Statement)
  | refused(error.Error)

fn answer_to(state: State, caller: SignedIn<Text>, tx: Tx, id: Str, call: Call) -> Answer {
  var draft = copy state

  // allow(lost-edit): Only the answer is compared.
  draft.answer(caller, tx, id, call) catch refusal { :refused(refusal) }
}

fn State.answer(edit self, caller: SignedIn<Text>, tx: Tx, id: Str, call: Call) -> Answer {
  match call {
    :overview => :overview(@overview(caller, id))
    :position => :position(@position(caller, id))
    :docket => :docket(@docket(caller, id, tx.now))
    :statement => :statement(@statement(caller, id))
    :accept => :overview(@accept(tx, id))
    :cancel => :overview(@cancel(tx, id))
    :seal(round, offer) => :position(@seal(tx, id, round, offer))
    :argue(remarks) => :position(@argue(tx, id, remarks))
    :rule(ruling) => :overview(@rule(tx, id, ruling))
  }
}

fn State.without(self, id: Str) -> State {
  var rest = copy self
  rest.disputes.remove(id)
  rest
}

// This doesn't call `role_of`, or a mistake there would change the rule along with the code.
fn State.is_outsider(self, member_id: Str, id: Str) -> Bool {
  terms = (@disputes.get(id) else return false).terms
  member_id != terms.dealer.id
    and member_id != terms.workshop.id
    and member_id != terms.arbitrator.id
    and not (terms.reserve is some(reserve) and member_id == reserve.id)
}

// Whichever dispute an outsider asks about, they're told what they would be if this one didn't
// exist.
pub fn dispute_is_hidden_from_outsiders(
  state: State,
  hidden_id: Str,
  caller: SignedIn<Text>,
  tx: Tx,
  id: Str,
  call: Call,
) -> ProofOnly<Bool> fails nothing {
  claim result

  if tx.user_id != caller.id or not state.is_outsider(caller.id, hidden_id) {
    return proof_only(true)
  }

  first = answer_to(state, caller, tx, id, call)
  second = answer_to(state.without(hidden_id), caller, tx, id, call)
  proof_only(identical(first, second))
}

// Nor does it count toward their quota, or keep them from proposing a claim.
pub fn dispute_is_hidden_from_other_dealers(
  state: State,
  hidden_id: Str,
  tx: Tx,
  id: Str,
  terms: Terms,
) -> ProofOnly<Bool> fails nothing {
  claim result

  if terms.dealer.id != tx.user_id or not state.is_outsider(tx.user_id, hidden_id) {
    return proof_only(true)
  }

  rest = state.without(hidden_id)
  prove every identity: ClaimIdentity {
    if identity.0 == tx.user_id {
      state.disputes.rows_with(it => it.filed, identity).size()
        == rest.disputes.rows_with(it => it.filed, identity).size()
    }
  }

  prove state.disputes.rows_with(it => it.dealer, tx.user_id).size()
    == rest.disputes.rows_with(it => it.dealer, tx.user_id).size()
  first = answer_to_proposal(state, tx, id, terms)
  second = answer_to_proposal(rest, tx, id, terms)
  proof_only(identical(first, second))
}

fn answer_to_proposal(state: State, tx: Tx, id: Str, terms: Terms) -> Answer {
  var draft = copy state

  // allow(lost-edit): Only the answer is compared.
  Answer.overview(draft.propose(tx, id, terms)) catch refusal { :refused(refusal) }
}

fn State.replacing(self, id: Str, dispute: Dispute) -> State {
  var other = copy self
  other.disputes.put(id, dispute)
  other
}

spec fn look_alike_to_caller(a: Dispute, b: Dispute, member_id: Str) -> Bool {
  (member_id == a.terms.dealer.id and look_alike_to_side(a, b, :dealer))
    or (member_id == a.terms.workshop.id and look_alike_to_side(a, b, :workshop))
}

pub fn offer_and_argument_are_hidden_from_the_other_side(
  state: State,
  a: Dispute,
  b: Dispute,
  caller: SignedIn<Text>,
  tx: Tx,
  id: Str,
  call: Call,
) -> ProofOnly<Bool> fails nothing {
  claim result

  // Sealing and filing have the next two proofs.
  if tx.user_id != caller.id or call is :seal(_, _) | :argue(_) { return proof_only(true) }
  first = answer_to(state.replacing(id, a), caller, tx, id, call)
  second = answer_to(state.replacing(id, b), caller, tx, id, call)
  prove if call is :overview and look_alike_to_caller(a, b, caller.id) { identical(first, second) }

  prove if call is :position and look_alike_to_caller(a, b, caller.id) { identical(first, second) }

  prove if call is :statement and look_alike_to_caller(a, b, caller.id) { identical(first, second) }

  prove if look_alike_to_caller(a, b, caller.id) { identical(first, second) } by { cases call }
  proof_only(if look_alike_to_caller(a, b, caller.id) { identical(first, second) })
}

// Whether an offer is refused, and why, doesn't depend on the other side's. One that's accepted may
// close the round, which is meant to tell the side something.
pub fn refusing_an_offer_hides_the_other(
  state: State,
  a: Dispute,
  b: Dispute,
  caller: SignedIn<Text>,
  tx: Tx,
  id: Str,
  round: Round,
  offer: Offer,
) -> ProofOnly<Bool> fails nothing {
  claim result

  first = answer_to(state.replacing(id, a), caller, tx, id, :seal(round, offer))
  second = answer_to(state.replacing(id, b), caller, tx, id, :seal(round, offer))
  is_refused = first is :refused(_) or second is :refused(_)
  proof_only(if is_refused and look_alike_to_caller(a, b, tx.user_id) { identical(first, second) })
}

// Whether a filing is refused, and why, doesn't depend on the other side's. One that's accepted may
// close the hearing and so show the other's argument, but never its offer.
pub fn filing_an_argument_hides_the_other(
  state: State,
  a: Dispute,
  b: Dispute,
  caller: SignedIn<Text>,
  tx: Tx,
  id: Str,
  remarks: Remarks,
) -> ProofOnly<Bool> fails nothing {
  claim result

  first = answer_to(state.replacing(id, a), caller, tx, id, :argue(remarks))
  second = answer_to(state.replacing(id, b), caller, tx, id, :argue(remarks))
  is_refused = first is :refused(_) or second is :refused(_)
  proof_only(
    if (is_refused or agree_on_both_arguments(a, b)) and look_alike_to_caller(a, b, tx.user_id) {
      identical(first, second)
    }
  )
}

// This covers the order of the docket, and the refusal of a ruling that names the wrong claims.
pub fn earlier_offers_are_hidden_from_the_arbitrators(
  state: State,
  a: Dispute,
  b: Dispute,
  caller: SignedIn<Text>,
  tx: Tx,
  id: Str,
  call: Call,
  role: Role,
) -> ProofOnly<Bool> fails nothing {
  claim result

  is_arbitrator = role is :arbitrator and caller.id == a.terms.arbitrator.id
  is_reserve = role is :reserve and a.terms.reserve is some(reserve) and caller.id == reserve.id
  if tx.user_id != caller.id or not (is_arbitrator or is_reserve) { return proof_only(true) }
  proof if look_alike_to_arbitrator(a, b, role, tx.now) { dockets_agree(a, b, role, tx.now) }
  first = answer_to(state.replacing(id, a), caller, tx, id, call)
  second = answer_to(state.replacing(id, b), caller, tx, id, call)
  prove if call is :docket and look_alike_to_arbitrator(a, b, role, tx.now) {
    identical(first, second)
  }

  prove if call is :rule(_) and look_alike_to_arbitrator(a, b, role, tx.now) {
    identical(first, second)
  }

  prove if look_alike_to_arbitrator(a, b, role, tx.now) { identical(first, second) } by {
    cases call
  }

  proof_only(if look_alike_to_arbitrator(a, b, role, tx.now) { identical(first, second) })
}
