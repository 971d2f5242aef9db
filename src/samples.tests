// Values that several files' tests start from.
import ./dispute { Dispute }
import ./offer { Offer, Package }
import ./terms { Amount, Claim, Person, Role, Terms }

// Three claims of 1,000 each, over three rounds of a day. Each member's id is their role's name.
pub fn sample_terms() -> Terms {
  Terms {
    order: "PO-1",
    currency: "EUR",
    dealer: Person { id: "dealer", name: "dana" },
    workshop: Person { id: "workshop", name: "loom" },
    arbitrator: Person { id: "arbitrator", name: "arda" },
    claims: Map.of_pairs([
      ("late", Claim { kind: :late_delivery, amount: 1_000 }),
      ("size", Claim { kind: :wrong_size, amount: 1_000 }),
      ("color", Claim { kind: :faded_color, amount: 1_000 }),
    ]),
    rounds: 3,
    round_hours: 24,
  }
}

pub fn sample_terms_with_reserve() -> Terms {
  Terms { ..sample_terms(), reserve: Person { id: "reserve", name: "rhea" }, ruling_hours: 24 }
}

// An offer on the sample's claims.
pub fn sample_offer(
  late: Amount,
  size: Amount,
  color: Amount,
  packages: List<Package> = [],
) -> Offer {
  Offer { amounts: Map.of_pairs([("late", late), ("size", size), ("color", color)]), packages }
}

// The sample dispute in its first round, which opened at the epoch.
pub fn sample_dispute() -> Dispute {
  var dispute = Dispute(sample_terms(), Moment.epoch())
  for role in [Role.workshop, :arbitrator] { dispute.accept(role, Moment.epoch()) }
  dispute
}

// The sample dispute with a hearing of a day, which opened at the epoch. "late" has settled.
pub fn sample_hearing() -> Dispute {
  var dispute = sample_last_round()
  dispute.seal(:workshop, 1, sample_offer(600, 100, 100), Moment.epoch())
  dispute
}

// That dispute just before, when only the dealer has sealed in its one round.
pub fn sample_last_round() -> Dispute {
  var dispute = Dispute(Terms { ..sample_terms(), rounds: 1, hearing_hours: 24 }, Moment.epoch())
  for role in [Role.workshop, :arbitrator] { dispute.accept(role, Moment.epoch()) }
  dispute.seal(:dealer, 1, sample_offer(400, 900, 900), Moment.epoch())
  dispute
}

// A dispute with a reserve, in which nobody has sealed. Its one round closes at the epoch.
pub fn sample_reserve_round() -> Dispute {
  opened_at = Moment.epoch() - 24h
  var dispute = Dispute(Terms { ..sample_terms_with_reserve(), rounds: 1 }, opened_at)
  for role in [Role.workshop, :arbitrator, :reserve] { dispute.accept(role, opened_at) }
  dispute
}
