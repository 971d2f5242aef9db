// What one side seals in a round.
import json { Json }
import ./refusal { Refusal }
import ./terms { Amount, ClaimName, Claims, Side, names_just }

// The dealer's amount is the least that it would take, and the workshop's is the most that it would
// pay. `packages` has no default, so that leaving it out can't untie anything by accident.
pub data Offer is Json { amounts: Map<ClaimName, Amount>, packages: List<Package> }

// Claims that settle together or not at all.
pub type Package = List<ClaimName>

// Says why an offer doesn't suit the claims that are open, if it doesn't.
pub fn Offer.misfit(self, open: [ClaimName], claims: Claims) -> Refusal? {
  if not names_just(@amounts, open) { return :wrong_claims }
  if @amounts.any((name, amount) => amount > claims[name].amount) { return :over_claimed }

  var tied = Set<ClaimName>()
  for package in @packages {
    if package.size < 2 or not package.all(name => open.has(name)) { return :bad_package }
    for name in package {
      if tied.has(name) { return :bad_package }
      tied.add(name)
    }
  }

  none
}

// Says how an offer moves away from the other side, if it does. Tying claims does too, since it
// puts a condition on an amount that had none.
pub fn Offer.retreat_from(self, earlier: Offer, side: Side) -> Refusal? {
  for name, amount in @amounts {
    was = earlier.amounts.get(name) else panic("a claim that's open now was open then")
    is_retreat = match side {
      :dealer => amount > was
      :workshop => amount < was
    }

    if is_retreat { return :moves_away }
  }

  for package in @packages {
    if not earlier.packages.any(tied => package.all(name => tied.has(name))) { return :new_tie }
  }

  none
}
