// What one side seals in a round.
import json { Json }
import ./terms { Amount, ClaimName }

// The dealer's amount is the least that it would take, and the workshop's is the most that it would
// pay. `packages` has no default, so that leaving it out can't untie anything by accident.
pub data Offer is Json { amounts: Map<ClaimName, Amount>, packages: List<Package> }

// Claims that settle together or not at all.
pub type Package = List<ClaimName>
