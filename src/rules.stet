// How a dispute may change. The store holds every change to these, whatever made it. They're
// written apart from the code that they judge, so that one slip can't change both.
part of dispute

pub fn only_sides_move_their_offers(was: Dispute, now: Dispute, member_id: Str) -> Bool {
  (now.dealer_sealed == was.dealer_sealed or member_id == was.terms.dealer.id)
    and (now.workshop_sealed == was.workshop_sealed or member_id == was.terms.workshop.id)
}

pub fn offers_only_concede(was: Dispute, now: Dispute) -> Bool {
  concedes(was.dealer_sealed, now.dealer_sealed, :dealer)
    and concedes(was.workshop_sealed, now.workshop_sealed, :workshop)
}

fn concedes(was: Sealed?, now: Sealed?, side: Side) -> Bool {
  earlier = (was else return true).offer
  later = (now else return false).offer
  moves_closer = every name, amount in later.amounts {
    earlier.amounts.get(name) is some(before)
      and if side is :dealer { amount <= before } else { amount >= before }
  }

  ties_nothing_new = later.packages.all(package => {
    earlier.packages.any(tied => package.all(name => tied.has(name)))
  })

  moves_closer and ties_nothing_new
}
