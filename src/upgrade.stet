// How a dispute is saved, and how one from before hearings and reserves is read.
part of dispute

pub Dispute is store.Row {
  version = 2

  fn upgrade(take old: DisputeV1) -> Dispute {
    stage: Stage = match old.stage {
      :proposed(proposed) => :proposed(proposed)
      :canceled(canceled) => :canceled(canceled)
      :negotiating(current) => :negotiating(current)
      :arbitrating => :arbitrating(Arbitrating { passes_at: none })
      :settled(settled) => :settled(settled)
    }

    was_ruled_on = old.settlements.any((_, settlement) => settlement.basis is :final_figure_of(_))
    Dispute {
      terms: old.terms,
      opened_at: old.opened_at,
      stage,
      dealer_sealed: old.dealer_sealed,
      workshop_sealed: old.workshop_sealed,
      settlements: old.settlements,
      ruled_by: if was_ruled_on { old.terms.arbitrator } else { none },
    }
  }
}

// These two describe what's already on people's disks, so don't change them.
type StageV1 =
  | proposed(Proposed)
  | canceled(Canceled)
  | negotiating(OpenRound)
  | arbitrating
  | settled(Settled)

type DisputeV1 {
  terms: Terms,
  opened_at: Moment,
  stage: StageV1 = :proposed(Proposed { waiting_for: [:workshop, :arbitrator] }),
  dealer_sealed: Sealed? = none,
  workshop_sealed: Sealed? = none,
  settlements: Settlements = Map(),
}
  claim fits_claims(@dealer_sealed, @terms.claims, @settlements)
  claim fits_claims(@workshop_sealed, @terms.claims, @settlements)
  claim is_whole(@dealer_sealed, @settlements) and is_whole(@workshop_sealed, @settlements)
  claim if @stage is :proposed(_) | :canceled(_) { @settlements.is_empty() }
  claim if @stage is :settled(_) {
    every name, _ in @terms.claims { @settlements.has(name) }
  }

pub DisputeV1 is store.Row
