// The stored data, and the rules that every change to it has to follow.
import error
import unicode
import server/saved_state { Tx }
import server/store
import ./dispute { Dispute }

pub data DisputeIndexes {
  dealer: store.Index<Text>,
  // A claim is known by its dealer, its workshop, its order and its name.
  filed: store.Index<(Text, Text, Text, Text)>,
}

pub DisputeIndexes is store.Indexes<Text, Dispute> {
  fn add_keys(edit self, _id: Text, dispute: Dispute) {
    terms = dispute.terms
    @dealer.add(terms.dealer.id)
    order = unicode.name_key(terms.order)
    for name, _ in terms.claims {
      @filed.add_unique((terms.dealer.id, terms.workshop.id, order, name))
    }
  }
}

pub type State {
  disputes: store.Table<Text, Dispute, store.InMemory, DisputeIndexes> = store.Table(),
}

pub State is store.Tables

pub const database = saved_state.Database<State>.new()

const max_disputes_per_dealer = 1_000

pub fn State.add_dispute(edit self, id: Str, take dispute: Dispute) {
  if @disputes.count_by(it => it.dealer, dispute.terms.dealer.id) >= max_disputes_per_dealer {
    fail error.conflict("a dealer may open {max_disputes_per_dealer} disputes", code: "over_quota")
  }

  if @disputes.has_conflict(id, dispute) {
    fail error.conflict(
      "one of these claims is already filed for this order",
      code: "already_filed",
    )
  }

  @disputes.insert(id, dispute)
}

pub State is saved_state.Stored {
  keeps_members = true

  // This runs after every change, whichever route or job made it. If a rule is broken, nothing is
  // saved.
  fn rules(before: State, after: State, edit tx: Tx) {
    State { disputes } = after

    opened_by_dealer = disputes.all_changes(before.disputes, (_, was, now) => {
      was is not none or (now is some(dispute) and dispute.terms.dealer.id == tx.user_id)
    })

    tx.guard_rule("only its dealer opens a dispute", opened_by_dealer)

    terms_are_fixed = disputes.all_changes(before.disputes, (_, was, now) => {
      was is none or now?.terms == was?.terms
    })

    tx.guard_rule("a dispute is never removed, and its terms never change", terms_are_fixed)
  }
}
