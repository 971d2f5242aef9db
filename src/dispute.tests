import ./samples {
  sample_dispute, sample_hearing, sample_offer, sample_reserve_round, sample_terms,
}
import ./terms { HearingHours }

const start = Moment.epoch()
const arbitrating: Stage = :arbitrating(Arbitrating { passes_at: none })

test "a round takes no offer from its deadline on, even before it has been closed" {
  var dispute = sample_dispute()
  dispute.seal(:dealer, 1, sample_offer(5, 5, 5), start + 24h - 1ms)
  expect dispute.seal(:workshop, 1, sample_offer(5, 5, 5), start + 24h) fails Refusal.round_not_open
}

test "a round doesn't close early, and one that closes late leaves the next its full time" {
  var dispute = sample_dispute()
  dispute.close_if_due(start + 24h - 1ms)
  expect dispute == sample_dispute()
  dispute.close_if_due(start + 500h)
  expect dispute.stage == :negotiating(OpenRound { round: 2, closes_at: start + 524h })
}

test "nothing is negotiated for a side that never sealed" {
  var dispute = sample_dispute()
  dispute.seal(:dealer, 1, sample_offer(0, 0, 0), start)
  for day in 1..=3 { dispute.close_if_due(start + 24h * day) }
  expect dispute.settlements.is_empty() and dispute.stage == arbitrating
}

test "a side that never sealed has conceded nothing before the arbitrator" {
  var dispute = sample_dispute()
  for day in 1..=3 { dispute.close_if_due(start + 24h * day) }
  expect dispute.docket(:arbitrator, start).final_figures["late"]
    == FinalFigures { dealer: 1_000, workshop: 0 }
}

fn no_remarks() -> Remarks { Frozen.of(Map()) }

test "a hearing takes no argument from its deadline on, even before it has been closed" {
  var dispute = sample_hearing()
  dispute.argue(:dealer, no_remarks(), start + 24h - 1ms)
  expect dispute.argue(:workshop, no_remarks(), start + 24h) fails Refusal.hearing_not_open
}

test "the arbitrator loses the case at its deadline, even before it has been passed on" {
  var dispute = sample_reserve_round()
  dispute.close_if_due(start)
  docket = dispute.docket(:arbitrator, start + 24h - 1ms)
  expect dispute.docket(:arbitrator, start + 24h) fails Refusal.not_arbitrating
  dispute.close_if_due(start + 24h - 1ms)
  expect dispute.docket(:reserve, start + 24h) fails Refusal.not_with_reserve

  // Once it has, setting the clock back doesn't return it.
  dispute.close_if_due(start + 24h)
  expect dispute.docket(:reserve, start) == docket
  expect dispute.docket(:arbitrator, start) fails Refusal.not_arbitrating
}

// The workshop's position once its 500 for each of four claims has met the dealer's offer.
fn position_against(first: Amount) -> Text {
  names: List<ClaimName> = ["a", "b", "c", "d"]
  claims = Map.of(names, name => (name, Claim { kind: :other, amount: 1_000 }))
  var dispute = Dispute { ..sample_dispute(), terms: Terms { ..sample_terms(), claims } }
  amounts: Map<ClaimName, Amount> =
    Map.of_pairs([("a", first), ("b", 1_000), ("c", 500), ("d", 500)])
  dispute.seal(:dealer, 1, Offer { amounts, packages: [["a", "b"]] }, start)
  dispute.seal(
    :workshop,
    1,
    Offer { amounts: Map.of(names, name => (name, 500)), packages: [] },
    start,
  )
  json.encode(dispute.position(:workshop))
}

test "the order of the settlements doesn't show that a claim overlapped and was held back" {
  expect position_against(500) == position_against(501)
}

// ## The rules refuse what the code never does

fn in_round(round: Round, closes_at: Moment = start + 24h) -> Stage {
  :negotiating(OpenRound { round, closes_at })
}

test "a new dispute has no offer or argument in it" {
  proposal = Dispute(sample_terms(), start)
  sealed = Sealed { round: 1, offer: sample_offer(5, 5, 5) }
  expect is_new_proposal(proposal)
  expect not is_new_proposal(Dispute { ..proposal, dealer_sealed: sealed })
  expect not is_new_proposal(Dispute { ..proposal, workshop_sealed: sealed })
  for arguments in [Arguments { dealer: no_remarks() }, Arguments { workshop: no_remarks() }] {
    expect not is_new_proposal(Dispute { ..proposal, arguments })
  }
}

test "of every pair of stages, only a step forward is allowed" {
  hearing_hours: HearingHours = each(0, 24)
  terms = Terms { ..sample_terms(), hearing_hours }
  after_rounds: List<Text> = if hearing_hours == 0 {
    ["arbitrating", "arbitrating for a time"]
  } else {
    ["hearing", "hearing, put off"]
  }

  stages: List<(Str, Stage)> = [
    ("proposed", :proposed(Proposed { waiting_for: [:workshop, :arbitrator] })),
    ("half accepted", :proposed(Proposed { waiting_for: [:arbitrator] })),
    ("canceled", :canceled(Canceled { by: :dealer })),
    ("canceled by another", :canceled(Canceled { by: :workshop })),
    ("round 1", in_round(1)),
    ("round 2", in_round(2)),
    ("round 2, put off", in_round(2, start + 25h)),
    ("round 3", in_round(3)),
    ("round 4", in_round(4)),
    ("hearing", :hearing(Hearing { closes_at: start })),
    ("hearing, put off", :hearing(Hearing { closes_at: start + 1h })),
    ("arbitrating", arbitrating),
    ("arbitrating for a time", :arbitrating(Arbitrating { passes_at: start })),
    ("with reserve", :with_reserve),
    ("settled", :settled(Settled { at: start })),
    ("settled later", :settled(Settled { at: start + 1h })),
  ]

  next_steps: Map<Text, List<Text>> = Map.of_pairs([
    ("proposed", ["half accepted", "canceled", "canceled by another", "round 1"]),
    ("half accepted", ["canceled", "canceled by another", "round 1"]),
    ("round 1", ["round 2", "round 2, put off", "settled", "settled later"]),
    ("round 2", ["round 3", "settled", "settled later"]),
    ("round 2, put off", ["round 3", "settled", "settled later"]),
    ("round 3", after_rounds + ["settled", "settled later"]),
    ("round 4", after_rounds + ["settled", "settled later"]),
    ("hearing", ["arbitrating", "arbitrating for a time"]),
    ("hearing, put off", ["arbitrating", "arbitrating for a time"]),
    ("arbitrating", ["settled", "settled later"]),
    ("arbitrating for a time", ["with reserve", "settled", "settled later"]),
    ("with reserve", ["settled", "settled later"]),
  ])

  for (from, was) in stages {
    for (to, became) in stages {
      expect stage_moves_forward(
        Dispute { ..at_stage(was), terms },
        Dispute { ..at_stage(became), terms },
      ) == (from == to or next_steps.get(from)?.has(to) == true)
    }
  }
}

fn at_stage(stage: Stage) -> Dispute { Dispute { ..sample_dispute(), stage } }

// The dealer has sealed 400 for each claim and tied "late" to "size". The workshop has sealed 600.
fn with_settlements(amounts: [(ClaimName, Amount)]) -> Dispute {
  Dispute {
    ..sample_dispute(),
    dealer_sealed: Sealed { round: 1, offer: sample_offer(400, 400, 400, [["late", "size"]]) },
    workshop_sealed: Sealed { round: 1, offer: sample_offer(600, 600, 600) },
    settlements: Map.of(
      amounts,
      ((name, amount)) => (name, Settlement { amount, basis: :negotiated_in_round(1) }),
    ),
  }
}

test "a negotiated settlement is within both sides' limits" {
  amount: Amount = each(399, 400, 600, 601)
  became = with_settlements([("color", amount)])
  expect negotiates_within_limits(sample_dispute(), became) == (amount is 400 | 600)
  expect not negotiates_within_limits(sample_dispute(), Dispute { ..became, workshop_sealed: none })
}

test "a negotiated settlement is at the midpoint" {
  amount: Amount = each(400, 499, 500, 501, 600)
  became = with_settlements([("color", amount)])
  expect negotiates_at_midpoints(sample_dispute(), became) == (amount == 500)
  expect not negotiates_at_midpoints(sample_dispute(), Dispute { ..became, dealer_sealed: none })
}

test "a side can't seal before the first round, or after the last" {
  stage = each(Dispute(sample_terms(), start).stage, arbitrating)
  became = Dispute { ..with_settlements([]), stage }
  expect not seals_once_in_a_round(at_stage(stage), became, start)
}

test "one side's offer doesn't close a round" {
  both = Dispute { ..with_settlements([]), stage: in_round(2) }
  expect rounds_get_their_time(sample_dispute(), both, start)
  expect not rounds_get_their_time(sample_dispute(), Dispute { ..both, dealer_sealed: none }, start)
  expect not rounds_get_their_time(
    sample_dispute(),
    Dispute { ..both, workshop_sealed: none },
    start,
  )
}

test "a negotiated settlement is made only at the closing of the round that it names" {
  (was, became) = (each(in_round(1), in_round(2), arbitrating), each(1, 2, 3))
  settled = Dispute { ..with_settlements([("color", 500)]), stage: in_round(became) }
  expect negotiates_only_at_closings(at_stage(was), settled) == (was == in_round(1) and became != 1)
  expect negotiates_only_at_closings(Dispute { ..settled, stage: was }, settled)
}

test "outside a ruling, nobody is named for one, and its reasons don't change" {
  was = at_stage(each(in_round(1), arbitrating, Stage.settled(Settled { at: start })))
  for became in [
    Dispute { ..was, ruled_by: was.terms.arbitrator },
    Dispute { ..was, reasons: no_remarks() },
  ] {
    expect not holder_rules_in_own_name(was, became, "arbitrator", start)
  }
}

test "a package settles whole or not at all" {
  expect keeps_packages_whole(with_settlements([("color", 500)]))
  expect keeps_packages_whole(with_settlements([("late", 500), ("size", 500)]))
  expect not keeps_packages_whole(with_settlements([("late", 500)]))
}

test "a settlement never changes" {
  was = with_settlements([("color", 500)])
  expect keeps_settlements(was, with_settlements([("color", 500), ("late", 500), ("size", 500)]))
  expect not keeps_settlements(was, with_settlements([("color", 501)]))
  expect not keeps_settlements(was, with_settlements([]))
}

test "an award is a side's final figure, chosen by whoever has the case" {
  was = Dispute { ..with_settlements([]), stage: arbitrating }
  (side, amount) = (each(Side.all), each(400, 500, 600))
  var became = copy was
  became.settlements["color"] = Settlement { amount, basis: :final_figure_of(side) }
  is_figure = (side, amount) is (:dealer, 400) | (:workshop, 600)
  expect awards_final_figures(was, became, "arbitrator", start) == is_figure
  expect not awards_final_figures(was, became, each("dealer", "workshop", ""), start)
  expect not awards_final_figures(with_settlements([]), became, "arbitrator", start)
}
