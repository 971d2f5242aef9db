// Values that several files' tests start from.
import ./dispute { Dispute }
import ./offer { Offer, Package }
import ./terms { Amount, Claim, Person, Role, Terms }

// Three claims of 1,000 each, over three rounds of a day. Each member's id is their role's name.
pub fn sample_terms() -> Terms {
  Terms {
    order: "PO-1",
    currency: "EUR",
    dealer: Person { id: "dealer", name: "dana" },
    workshop: Person { id: "workshop", name: "loom" },
    arbitrator: Person { id: "arbitrator", name: "arda" },
    claims: Map.of_pairs([
      ("late", Claim { kind: :late_delivery, amount: 1_000 }),
      ("size", Claim { kind: :wrong_size, amount: 1_000 }),
      ("color", Claim { kind: :faded_color, amount: 1_000 }),
    ]),
    rounds: 3,
    round_hours: 24,
  }
}

// An offer on the sample's claims.
pub fn sample_offer(
  late: Amount,
  size: Amount,
  color: Amount,
  packages: List<Package> = [],
) -> Offer {
  Offer { amounts: Map.of_pairs([("late", late), ("size", size), ("color", color)]), packages }
}

// The sample dispute in its first round, which opened at the epoch.
pub fn sample_dispute() -> Dispute {
  var dispute = Dispute(sample_terms(), Moment.epoch())
  for role in [Role.workshop, :arbitrator] { dispute.accept(role, Moment.epoch()) }
  dispute
}
