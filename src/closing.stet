// What settles when a round closes, and for how much.
import ./offer { Offer, Package }
import ./terms { Amount, ClaimName }

// The claims that settle, each with its amount.
pub type Deal = Map<ClaimName, Amount>

// Returns the largest deal on the open claims that both sides' offers allow.
pub fn settle(open: [ClaimName], dealer: Offer, workshop: Offer) -> Deal {
  claim is_allowed(result, open, dealer, workshop)
  claim leaves_nothing_out(result, open, dealer, workshop)
  claim is_at_midpoints(result, dealer, workshop)
  claim terminates

  var deal = overlaps(open, dealer, workshop)

  // Holding back one package can split another that shares a claim with it, since the two sides tie
  // their claims separately. So this goes on until no package is split.
  loop {
    invariant is_within_limits(deal, open, dealer, workshop)
      and is_at_midpoints(deal, dealer, workshop)
    invariant leaves_nothing_out(deal, open, dealer, workshop)
    decreases deal.size

    name = held_back(dealer.packages, deal) else held_back(workshop.packages, deal) else return deal
    deal.swap_remove(name)
  }
}

// What would settle if there were no packages.
fn overlaps(open: [ClaimName], dealer: Offer, workshop: Offer) -> Deal {
  claim is_within_limits(result, open, dealer, workshop)
    and is_at_midpoints(result, dealer, workshop)
  claim every name in open {
    if dealer.amounts.get(name) is some(least) and workshop.amounts.get(name) is some(most) {
      result.has(name) == (least <= most)
    }
  }

  var deal = Deal()
  for name in open {
    least = dealer.amounts.get(name) else continue
    most = workshop.amounts.get(name) else continue
    if least <= most { deal[name] = (least + most) / 2 }
  }

  deal
}

// Finds a claim in the deal that's tied to one which isn't.
fn held_back(packages: [Package], deal: Deal) -> ClaimName? {
  claim if result is some(held) {
    deal.has(held) and any package in packages {
      package.has(held) and any other in package { not deal.has(other) }
    }
  } else {
    splits_none(deal, packages)
  }

  for package in packages {
    if package.all(name => deal.has(name)) { continue }
    if package.first_where(name => deal.has(name)) is some(held) { return held }
  }

  none
}

// ## The terms that the claims use

pub spec fn is_allowed(deal: Deal, open: [ClaimName], dealer: Offer, workshop: Offer) -> Bool {
  is_within_limits(deal, open, dealer, workshop)
    and splits_none(deal, dealer.packages)
    and splits_none(deal, workshop.packages)
}

spec fn is_within_limits(deal: Deal, open: [ClaimName], dealer: Offer, workshop: Offer) -> Bool {
  every name, amount in deal {
    open.has(name)
      and dealer.amounts.get(name) is some(least)
      and workshop.amounts.get(name) is some(most)
      and least <= amount <= most
  }
}

spec fn splits_none(deal: Deal, packages: [Package]) -> Bool {
  every package in packages {
    every a in package {
      every b in package { deal.has(a) == deal.has(b) }
    }
  }
}

// The deal has every claim that any allowed deal has.
spec fn leaves_nothing_out(deal: Deal, open: [ClaimName], dealer: Offer, workshop: Offer) -> Bool {
  every other: Deal {
    if is_allowed(other, open, dealer, workshop) {
      every name, _ in other { deal.has(name) }
    }
  }
}

// Both sides beat their limits by as much, except that the workshop keeps an odd unit.
spec fn is_at_midpoints(deal: Deal, dealer: Offer, workshop: Offer) -> Bool {
  every name, amount in deal {
    dealer.amounts.get(name) is some(least)
      and workshop.amounts.get(name) is some(most)
      and 0 <= (most - amount) - (amount - least) <= 1
  }
}
