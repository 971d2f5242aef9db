// What one side seals in a round.
import json { Json }
import ./refusal { Refusal }
import ./terms { Amount, ClaimName, Claims, Side, names_just }

// The dealer's amount is the least that it would take, and the workshop's is the most that it would
// pay. `packages` has no default, so that leaving it out can't untie anything by accident.
pub data Offer is Json { amounts: Map<ClaimName, Amount>, packages: List<Package> }

// Claims that settle together or not at all.
pub type Package = List<ClaimName>

// Says why an offer doesn't suit the claims that are open, if it doesn't.
pub fn Offer.misfit(self, open: [ClaimName], claims: Claims) -> Refusal? {
  claim (result is none) == @suits(open, claims)

  if not names_just(@amounts, open) { return :wrong_claims }
  if @amounts.any((name, amount) => amount > claims[name].amount) { return :over_claimed }

  var tied = Set<ClaimName>()
  for at, package in @packages {
    invariant are_packages(@packages[..at], open)
    invariant every name: ClaimName {
      tied.has(name) == any done in @packages[..at] { done.has(name) }
    }

    if package.size < 2 or not package.all(name => open.has(name)) { return :bad_package }
    for place, name in package {
      invariant every other: ClaimName {
        tied.has(other)
          == (package[..place].has(other) or any done in @packages[..at] { done.has(other) })
      }

      invariant every i in 0..place {
        every j in 0..i { package[i] != package[j] }
          and every done in @packages[..at] { not done.has(package[i]) }
      }

      if tied.has(name) { return :bad_package }
      tied.add(name)
    }
  }

  none
}

// Says how an offer moves away from the other side, if it does. Tying claims does too, since it
// puts a condition on an amount that had none.
pub fn Offer.retreat_from(self, earlier: Offer, side: Side) -> Refusal? {
  for name, amount in @amounts {
    was = earlier.amounts.get(name) else panic("a claim that's open now was open then")
    is_retreat = match side {
      :dealer => amount > was
      :workshop => amount < was
    }

    if is_retreat { return :moves_away }
  }

  for package in @packages {
    if not earlier.packages.any(tied => package.all(name => tied.has(name))) { return :new_tie }
  }

  none
}

// ## The terms that the claims use

// There's an amount for just the open claims, and none is more than was claimed.
pub spec fn Offer.suits(self, open: [ClaimName], claims: Claims) -> Bool {
  (every name: ClaimName { @amounts.has(name) == open.has(name) })
    and (every name, amount in @amounts {
      claims.get(name) is some(claimed) and amount <= claimed.amount
    })
    and are_packages(@packages, open)
}

// Each has two or more open claims, and no claim is tied twice.
spec fn are_packages(packages: [Package], open: [ClaimName]) -> Bool {
  every at, package in packages {
    package.size >= 2 and every place, name in package {
      open.has(name)
        and (every earlier in 0..place { package[earlier] != name })
        and every earlier in 0..at { not packages[earlier].has(name) }
    }
  }
}
