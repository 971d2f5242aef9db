// Proves that no reply depends on what its caller may not know. Each proof sends one request to two
// states that differ only in a secret, and compares the replies, refusals included. Nothing calls
// this code.
part of state

// Every route under /disputes/:id, with its inputs. Add a case for each new one.
pub type Request =
  | overview
  | position
  | docket
  | statement
  | accept
  | cancel
  | seal(Round, Offer)
  | rule(Ruling)

type Reply =
  | overview(Overview)
  | position(Position)
  | docket(Docket)
  | statement(Statement)
  | refused(error.Error)

fn reply_to(state: State, caller: SignedIn<Text>, tx: Tx, id: Str, request: Request) -> Reply {
  var draft = copy state

  // allow(lost-edit): Only the reply is compared.
  draft.answer(caller, tx, id, request) catch refusal { :refused(refusal) }
}

fn State.answer(edit self, caller: SignedIn<Text>, tx: Tx, id: Str, request: Request) -> Reply {
  match request {
    :overview => :overview(@overview(caller, id))
    :position => :position(@position(caller, id))
    :docket => :docket(@docket(caller, id))
    :statement => :statement(@statement(caller, id))
    :accept => :overview(@accept(tx, id))
    :cancel => :overview(@cancel(tx, id))
    :seal(round, offer) => :position(@seal(tx, id, round, offer))
    :rule(ruling) => :overview(@rule(tx, id, ruling))
  }
}

fn State.without(self, id: Str) -> State {
  var rest = copy self
  rest.disputes.remove(id)
  rest
}

// This doesn't call `role_of`, or a mistake there would change the rule along with the code.
fn State.is_outsider(self, member_id: Str, id: Str) -> Bool {
  terms = (@disputes.get(id) else return false).terms
  member_id != terms.dealer.id
    and member_id != terms.workshop.id
    and member_id != terms.arbitrator.id
}

// Whichever dispute an outsider asks about, they're told what they would be if this one didn't
// exist.
pub fn dispute_is_hidden_from_outsiders(
  state: State,
  hidden_id: Str,
  caller: SignedIn<Text>,
  tx: Tx,
  id: Str,
  request: Request,
) -> ProofOnly<Bool> fails nothing {
  claim result

  if tx.user_id != caller.id or not state.is_outsider(caller.id, hidden_id) {
    return proof_only(true)
  }

  first = reply_to(state, caller, tx, id, request)
  second = reply_to(state.without(hidden_id), caller, tx, id, request)
  proof_only(identical(first, second))
}

// Nor does it count toward their quota, or keep them from filing a claim.
pub fn dispute_is_hidden_from_other_dealers(
  state: State,
  hidden_id: Str,
  tx: Tx,
  id: Str,
  terms: Terms,
) -> ProofOnly<Bool> fails nothing {
  claim result

  if terms.dealer.id != tx.user_id or not state.is_outsider(tx.user_id, hidden_id) {
    return proof_only(true)
  }

  rest = state.without(hidden_id)
  prove every filing: Filing {
    if filing.0 == tx.user_id {
      state.disputes.rows_with(it => it.filed, filing).size()
        == rest.disputes.rows_with(it => it.filed, filing).size()
    }
  }

  prove state.disputes.rows_with(it => it.dealer, tx.user_id).size()
    == rest.disputes.rows_with(it => it.dealer, tx.user_id).size()
  first = reply_to_proposal(state, tx, id, terms)
  second = reply_to_proposal(rest, tx, id, terms)
  proof_only(identical(first, second))
}

fn reply_to_proposal(state: State, tx: Tx, id: Str, terms: Terms) -> Reply {
  var draft = copy state

  // allow(lost-edit): Only the reply is compared.
  Reply.overview(draft.open(tx, id, terms)) catch refusal { :refused(refusal) }
}
