import ./samples { sample_offer, sample_terms }

fn misfit(offer: Offer, open: [ClaimName] = ["late", "size", "color"]) -> Refusal? {
  offer.misfit(open, sample_terms().claims)
}

test "an offer has an amount for just the open claims, up to what was claimed" {
  expect misfit(sample_offer(0, 500, 1_000)) is none
  expect misfit(sample_offer(0, 500, 1_001)) == :over_claimed
  expect misfit(sample_offer(1, 1, 1), ["late", "size"]) == :wrong_claims
  expect misfit(Offer { amounts: Map.of_pairs([("late", 1)]), packages: [] }) == :wrong_claims
}

test "a package has two or more open claims, none of them tied twice" {
  expect misfit(sample_offer(1, 1, 1, [["late", "size", "color"]])) is none
  expect misfit(sample_offer(1, 1, 1, [[]])) == :bad_package
  expect misfit(sample_offer(1, 1, 1, [["late"]])) == :bad_package
  expect misfit(sample_offer(1, 1, 1, [["late", "late"]])) == :bad_package
  expect misfit(sample_offer(1, 1, 1, [["late", "moths"]])) == :bad_package
  expect misfit(sample_offer(1, 1, 1, [["late", "size"], ["size", "color"]])) == :bad_package
}

test "the dealer may only come down, and the workshop only go up" {
  earlier = sample_offer(5, 5, 5)
  expect earlier.retreat_from(earlier, each(Side.all)) is none
  expect sample_offer(5, 4, 0).retreat_from(earlier, :dealer) is none
  expect sample_offer(0, 0, 6).retreat_from(earlier, :dealer) == :moves_away
  expect sample_offer(5, 6, 9).retreat_from(earlier, :workshop) is none
  expect sample_offer(9, 9, 4).retreat_from(earlier, :workshop) == :moves_away
}

test "a package may be kept, split or dropped, but not grown" {
  side = each(Side.all)
  three = sample_offer(5, 5, 5, [["late", "size", "color"]])
  two = sample_offer(5, 5, 5, [["size", "late"]])
  untied = sample_offer(5, 5, 5)
  expect [three, two, untied].all(later => later.retreat_from(three, side) is none)
  expect three.retreat_from(two, side) == :new_tie
  expect two.retreat_from(untied, side) == :new_tie
  expect sample_offer(5, 5, 5, [["size", "color"]]).retreat_from(two, side) == :new_tie
}
