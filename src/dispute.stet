// One dispute, from its proposal to its end. Nothing here uses a port.
part views

import json { Json }
import server/store
import ./refusal { Refusal }
import ./terms { Claims, Role, Round, Terms }

pub type Stage = proposed(Proposed) | canceled(Canceled) | negotiating(OpenRound)
pub Stage is Json { tag = :member("name") }

pub data Proposed { waiting_for: List<Role> }
pub data Canceled { by: Role }
pub data OpenRound { round: Round, closes_at: Moment }

pub type Dispute {
  pub readonly terms: Terms,
  pub readonly opened_at: Moment,
  pub readonly stage: Stage = :proposed(Proposed { waiting_for: [:workshop, :arbitrator] }),
}

pub Dispute is store.Row

pub fn Dispute.new(take terms: Terms, now: Moment) -> Dispute { Dispute { terms, opened_at: now } }

// The first round opens once the workshop and the arbitrator have both accepted.
pub fn Dispute.accept(edit self, role: Role, now: Moment) {
  :proposed(proposed) = @stage else fail Refusal.not_proposed
  if not proposed.waiting_for.has(role) { fail Refusal.not_awaited }

  waiting_for = proposed.waiting_for.filter(other => other != role)
  @stage = if waiting_for.is_empty() {
    round_opening(@terms, 1, now)
  } else {
    :proposed(Proposed { waiting_for })
  }
}

// Any of the three may back out until the first round opens, and nobody may after that.
pub fn Dispute.cancel(edit self, role: Role) {
  if @stage is not :proposed(_) { fail Refusal.not_proposed }
  @stage = :canceled(Canceled { by: role })
}

fn round_opening(terms: Terms, round: Round, now: Moment) -> Stage {
  :negotiating(OpenRound { round, closes_at: now + 1h * terms.round_hours })
}
