import ./samples { sample_offer }

const all: List<ClaimName> = ["late", "size", "color"]

test "what overlaps settles at the midpoint, rounded down" {
  deal = settle(all, sample_offer(400, 500, 600), sample_offer(601, 500, 599))
  expect deal == Map.of_pairs([("late", 500), ("size", 500)])
}

test "the smallest and largest amounts settle" {
  most = 1_000_000_000_000
  deal = settle(all, sample_offer(0, most, 0), sample_offer(0, most, most))
  expect deal == Map.of_pairs([("late", 0), ("size", most), ("color", most / 2)])
}

test "a claim that isn't open doesn't settle again" {
  expect settle(["size"], sample_offer(1, 1, 1), sample_offer(1, 1, 1)).keys() == ["size"]
  expect settle([], sample_offer(1, 1, 1), sample_offer(1, 1, 1)).is_empty()
}

test "either side's package is held back by one claim, however much the others overlap" {
  tied: List<Package> = [["late", "size"]]
  expect settle(all, sample_offer(0, 501, 5, tied), sample_offer(900, 500, 5)).keys() == ["color"]
  expect settle(all, sample_offer(0, 501, 5), sample_offer(900, 500, 5, tied)).keys() == ["color"]
  expect settle(all, sample_offer(0, 500, 6, tied), sample_offer(900, 500, 5)).size == 2
}

test "two sides' packages that share a claim stand or fall together" {
  workshop = sample_offer(5, 5, 5, [["size", "color"]])
  expect settle(all, sample_offer(5, 5, 6, [["late", "size"]]), workshop).is_empty()
  expect settle(all, sample_offer(6, 5, 5, [["late", "size"]]), workshop).is_empty()
  expect settle(all, sample_offer(5, 5, 5, [["late", "size"]]), workshop).size == 3
}
