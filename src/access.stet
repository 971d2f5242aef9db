// Who may see and do what. State's table is private, so a route never holds a whole Dispute, and
// can't choose whose view of one it gets.
part of state

import ./dispute {
  Docket, Overview, Position, Remarks, Ruling, Statement, follows_ruling, has_argued, has_sealed,
  has_the_case, is_closed_if_both_sealed, is_heard_if_both_argued, may_argue, may_rule, may_seal,
}

// To an outsider, a dispute doesn't exist.
fn State.find(self, member_id: Str, id: Str) -> (Dispute, Role) {
  dispute = error.found(@disputes.get(id))
  role = error.found(dispute.terms.role_of(member_id))
  (dispute, role)
}

fn side_of(role: Role) -> Side {
  match role {
    :dealer => :dealer
    :workshop => :workshop
    :arbitrator | :reserve => fail Refusal.not_a_side.to_error()
  }
}

// ## Reading

pub fn State.overview(self, caller: SignedIn<Text>, id: Str) -> Overview {
  claim succeeds == (@disputes.row(id)?.terms.role_of(caller.id) is not none)
  claim if succeeds { @is_overview_for(caller.id, id, result) }

  (dispute, role) = @find(caller.id, id)
  dispute.overview(id, role)
}

// One page of the caller's disputes, newest first.
pub fn State.overviews(
  self,
  caller: SignedIn<Text>,
  cursor: Str,
  limit: Int,
) -> store.Page<Overview> {
  claim if succeeds {
    every overview in result.items { @is_overview_for(caller.id, overview.id, overview) }
  }

  page = @disputes_of(caller.id).page(cursor, limit, (id, dispute) => {
    // This is a bug, and gets 500. It isn't a panic, since the claim can't see past one here.
    role =
      dispute.terms.role_of(caller.id) else fail error.other("a dispute is indexed by its members")
    dispute.overview(id, role)
  })

  @check_cursor(caller.id, cursor, page)
  page
}

type DisputeList = store.Iter<Text, Dispute, store.InMemory, store.ByIndex<(Text, Moment)>>

// Newest first.
fn State.disputes_of(self, member_id: Str) -> DisputeList {
  @disputes.all_by(it => it.party).under(member_id).reversed()
}

// The store gives the first page for a cursor that it didn't make for this list. A real one never
// leads back to the newest dispute, since it follows one and none is ever removed.
fn State.check_cursor(self, member_id: Str, cursor: Str, page: store.Page<Overview>) {
  if cursor.is_empty() { return }
  newest = @disputes_of(member_id).limit(1).keys()
  if page.items.first()?.id == newest.first() {
    fail error.bad_request("`from` has to be the `next` of an earlier page", code: "bad_cursor")
  }
}

pub fn State.position(self, caller: SignedIn<Text>, id: Str) -> Position {
  @position_of(caller.id, id)
}

// Every position that's sent comes from here.
fn State.position_of(self, member_id: Str, id: Str) -> Position {
  claim succeeds == (@disputes.row(id) is some(row) and is_side(member_id, row))
  claim if succeeds {
    @disputes.row(id) is some(row)
      and ((member_id == row.terms.dealer.id and result == row.position(:dealer))
        or (member_id == row.terms.workshop.id and result == row.position(:workshop)))
  }

  (dispute, role) = @find(member_id, id)
  dispute.position(side_of(role))
}

pub fn State.docket(self, caller: SignedIn<Text>, id: Str, now: Moment) -> Docket {
  claim succeeds == (@disputes.row(id) is some(row) and has_the_case(row, caller.id, now))
  claim if succeeds {
    @disputes.row(id) is some(row)
      and row.terms.role_of(caller.id) is some(role)
      and row.docket(role, now) returns docket
      and result == docket
  }

  (dispute, role) = @find(caller.id, id)
  dispute.docket(role, now) catch refusal { fail refusal.to_error() }
}

// Neither arbitrator gets one, since it has the negotiated amounts.
pub fn State.statement(self, caller: SignedIn<Text>, id: Str) -> Statement {
  claim succeeds
    == (@disputes.row(id) is some(row) and is_side(caller.id, row) and row.stage is :settled(_))
  claim if succeeds {
    @disputes.row(id) is some(row) and row.statement() returns statement and result == statement
  }

  (dispute, role) = @find(caller.id, id)
  _ = side_of(role)
  dispute.statement() catch refusal { fail refusal.to_error() }
}

// ## Changing

const max_disputes_per_dealer = 1_000

pub fn State.propose(edit self, tx: Tx, id: Str, take terms: Terms) -> Overview {
  require terms.dealer.id == tx.user_id

  claim if succeeds { @is_overview_for(tx.user_id, id, result) }

  if @disputes.count_by(it => it.dealer, tx.user_id) >= max_disputes_per_dealer {
    fail error.conflict("a dealer may open {max_disputes_per_dealer} disputes", code: "over_quota")
  }

  dispute = Dispute(terms, tx.now)
  if standing_claims(dispute).any(identity => @disputes.count_by(it => it.filed, identity) > 0) {
    fail error.conflict("one of these claims is already filed", code: "already_filed")
  }

  @disputes.insert(id, dispute)
  dispute.overview(id, :dealer)
}

pub fn State.accept(edit self, tx: Tx, id: Str) -> Overview {
  claim succeeds
    == ((old self).disputes.row(id) is some(row)
      and row.terms.role_of(tx.user_id) is some(role)
      and row.stage is :proposed(proposed)
      and proposed.waiting_for.has(role))
  claim if succeeds { @is_overview_for(tx.user_id, id, result) }

  (dispute, role) = @find(tx.user_id, id)
  @change(id, dispute, (edit draft) => draft.accept(role, tx.now)).overview(id, role)
}

pub fn State.cancel(edit self, tx: Tx, id: Str) -> Overview {
  claim succeeds
    == ((old self).disputes.row(id) is some(row)
      and row.terms.role_of(tx.user_id) is not none
      and row.stage is :proposed(_))
  claim if succeeds { @is_overview_for(tx.user_id, id, result) }

  (dispute, role) = @find(tx.user_id, id)
  @change(id, dispute, (edit draft) => draft.cancel(role)).overview(id, role)
}

pub fn State.seal(edit self, tx: Tx, id: Str, round: Round, offer: Offer) -> Position {
  claim succeeds
    == ((old self).disputes.row(id) is some(row)
      and side_played(tx.user_id, row) is some(side)
      and may_seal(row, side, round, offer, tx.now))
  claim if succeeds {
    @disputes.row(id) is some(row)
      and side_played(tx.user_id, row) is some(side)
      and has_sealed(row, side, round, offer)
      and is_closed_if_both_sealed(row, round)
      and result == row.position(side)
  }

  (dispute, role) = @find(tx.user_id, id)
  side = side_of(role)
  _ = @change(id, dispute, (edit draft) => draft.seal(side, round, offer, tx.now))
  @position_of(tx.user_id, id)
}

pub fn State.argue(edit self, tx: Tx, id: Str, remarks: Remarks) -> Position {
  claim succeeds
    == ((old self).disputes.row(id) is some(row)
      and side_played(tx.user_id, row) is some(side)
      and may_argue(row, side, remarks, tx.now))
  claim if succeeds {
    @disputes.row(id) is some(row)
      and side_played(tx.user_id, row) is some(side)
      and has_argued(row, side, remarks)
      and is_heard_if_both_argued(row)
      and result == row.position(side)
  }

  (dispute, role) = @find(tx.user_id, id)
  side = side_of(role)
  _ = @change(id, dispute, (edit draft) => draft.argue(side, remarks, tx.now))
  @position_of(tx.user_id, id)
}

pub fn State.rule(edit self, tx: Tx, id: Str, ruling: Ruling) -> Overview {
  claim succeeds
    == ((old self).disputes.row(id) is some(row)
      and row.terms.role_of(tx.user_id) is some(role)
      and may_rule(row, role, ruling, tx.now))
  claim if succeeds {
    @disputes.row(id) is some(row) and follows_ruling(row, ruling)
  }

  claim if succeeds { @is_overview_for(tx.user_id, id, result) }

  (dispute, role) = @find(tx.user_id, id)
  @change(id, dispute, (edit draft) => draft.rule(role, ruling, tx.now)).overview(id, role)
}

// Saves and returns the dispute as `act` leaves it, or turns a refusal into its response.
fn State.change(
  edit self,
  id: Str,
  take dispute: Dispute,
  act: fn(edit Dispute) fails Refusal,
) -> Dispute {
  act(edit dispute) catch refusal { fail refusal.to_error() }
  @disputes.put(id, dispute)
  dispute
}

// ## The terms that the claims use

spec fn is_side(member_id: Str, dispute: Dispute) -> Bool {
  member_id == dispute.terms.dealer.id or member_id == dispute.terms.workshop.id
}

spec fn side_played(member_id: Str, dispute: Dispute) -> Side? {
  if member_id == dispute.terms.dealer.id { return :dealer }
  if member_id == dispute.terms.workshop.id { :workshop } else { none }
}

spec fn State.is_overview_for(self, member_id: Str, id: Str, overview: Overview) -> Bool {
  @disputes.row(id) is some(row)
    and row.terms.role_of(member_id) is some(role)
    and overview == row.overview(id, role)
}
