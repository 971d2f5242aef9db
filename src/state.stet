// The stored data. state_rules.stet has the rules that every change to it has to follow, and
// access.stet says who may see and do what.
part access, invitations, privacy, state_rules

import error
import server/http { SignedIn }
import server/jobs
import server/saved_state { Tx }
import server/store
import ./dispute { Dispute, closes_on_all_that_overlaps, is_due }
import ./names { case_key, invitee_key, with_one_i }
import ./offer { Offer }
import ./orders { order_key }
import ./refusal { Refusal }
import ./terms { Role, Round, Side, Terms }

// A claim is known by its dealer, its workshop, its order and its name.
pub type ClaimIdentity = (Text, Text, Text, Text)

// The claims that a dispute keeps out of new proposals. A canceled one settled nothing, so it has
// none.
fn standing_claims(dispute: Dispute) -> List<ClaimIdentity> {
  // The rule against duplicates shares this with the code that it judges, so it must miss none.
  claim every name, _ in dispute.terms.claims {
    dispute.stage is :canceled(_)
      or result.has(
        (dispute.terms.dealer.id, dispute.terms.workshop.id, order_key(dispute.terms.order), name)
      )
  }

  // It never stands in another dealer's way.
  claim every identity in result { identity.0 == dispute.terms.dealer.id }

  if dispute.stage is :canceled(_) { return [] }
  terms = dispute.terms
  order = order_key(terms.order)
  terms.claims.keys().map(name => (terms.dealer.id, terms.workshop.id, order, name))
}

pub data DisputeIndexes {
  deadline: store.Due,
  dealer: store.Index<Text>,
  party: store.Index<(Text, Moment)>,  // by each member's id, and then when it was proposed
  // This isn't unique, since saved disputes may share a claim. `rules` keeps new ones from it.
  filed: store.Index<ClaimIdentity>,
}

pub DisputeIndexes is store.Indexes<Text, Dispute> {
  fn add_keys(edit self, _id: Text, dispute: Dispute) {
    claim every identity: ClaimIdentity {
      @filed.has(identity)
        == ((old self).filed.has(identity) or standing_claims(dispute).has(identity))
    }

    claim every member_id: Text {
      @dealer.has(member_id)
        == ((old self).dealer.has(member_id) or member_id == dispute.terms.dealer.id)
    }

    terms = dispute.terms
    @deadline.add(dispute.deadline())
    @dealer.add(terms.dealer.id)
    for party in [terms.dealer, terms.workshop, terms.arbitrator] {
      @party.add((party.id, dispute.opened_at))
    }

    if terms.reserve is some(reserve) { @party.add((reserve.id, dispute.opened_at)) }
    for identity in standing_claims(dispute) { @filed.add(identity) }
  }
}

pub type State {
  disputes: store.Table<Text, Dispute, store.InMemory, DisputeIndexes> = store.Table(),
  // Each is under its name's `case_key`.
  invitations: store.Table<Text, Invitation, store.InMemory, InvitationIndexes> = store.Table(),
}

pub State is store.Tables

pub const database = saved_state.Database<State>.new()

// Ends each stage whose time has run out, for as long as the server runs.
pub fn close_stages_when_due() {
  jobs.when_due(database, state => state.disputes.times(it => it.deadline), State.close_stage)
}

fn State.close_stage(edit self, edit tx: Tx, id: Str) {
  claim if (old self).disputes.row(id) is some(row) and is_due(row.stage, tx.now) {
    @disputes.row(id)?.stage != row.stage
  }

  var dispute = @disputes.get(id) else panic("a row that's due is there")
  dispute.close_if_due(tx.now)
  @disputes.put(id, dispute)
}

pub State is saved_state.Stored {
  keeps_members = true

  // This runs after every change, whichever route or job made it. If a rule is broken, nothing is
  // saved.
  fn rules(before: State, after: State, edit tx: Tx) {
    check_invitations(before, after, edit tx)
    check_proposals(before, after, edit tx)
    check_offers(before, after, edit tx)
    check_settlements(before, after, edit tx)
    check_stages(before, after, edit tx)
    check_hearings(before, after, edit tx)
    check_arbitration(before, after, edit tx)

    // This rule is about every deal that could be made, so it's proved and never run. It has to
    // stay here, since the prover passes the rules above on to each route only if this function has
    // a `proved require` of its own.
    if not tx.skips_proof {
      proved require every id: Text {
        if before.disputes.row(id) is some(was) and after.disputes.row(id) is some(became) {
          closes_on_all_that_overlaps(was, became)
        }
      }
    }
  }
}
