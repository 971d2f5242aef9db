// One dispute, from its proposal to its end. Nothing here uses a port.
part views

import json { Json }
import server/store
import ./terms { Claims, Role, Terms }

pub type Dispute { pub readonly terms: Terms, pub readonly opened_at: Moment }
pub Dispute is store.Row

pub fn Dispute.new(take terms: Terms, now: Moment) -> Dispute { Dispute { terms, opened_at: now } }
