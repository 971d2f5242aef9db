// What a dispute is about, and who takes part. None of this changes once it's proposed.
import json { Json }
import ./orders { OrderReference }

// Money, in the smallest unit of the dispute's currency. With this limit, a dispute's total is
// still exact in a client that reads JSON numbers as floats.
pub type Amount = Int where 0 <= it <= 1_000_000_000_000

const capitals = ascii_set_where(c => c is 'A'..='Z')
const name_characters = ascii_set_where(c => c is 'a'..='z' | '0'..='9' | '-' | '_')

pub type Currency = Text
  where it.size == 3 and it.skip(0, capitals) == it.size, "must be three capitals, such as EUR"

pub type ClaimName = Text
  where 1 <= it.size <= 40 and it.skip(0, name_characters) == it.size,
    "must be 1 to 40 of a-z, 0-9, - and _"

pub type Details = Text where it.char_count() <= 500, "must have at most 500 characters"
pub type Kind = late_delivery | wrong_size | faded_color | other

// One complaint about the order. `amount` is what the dealer openly asks for it.
pub data Claim is Json { kind: Kind, details: Details = "", amount: Amount }

pub type Claims = Map<ClaimName, Claim> where 1 <= it.size <= 50, "must have 1 to 50 claims"
pub type Round = Int where 1 <= it <= 20
pub type RoundHours = Int where 1 <= it <= 2_160
pub type HearingHours = Int where 0 <= it <= 2_160
pub type RulingHours = Int where 1 <= it <= 2_160

pub type Role = dealer | workshop | arbitrator | reserve
pub type Side = dealer | workshop
pub data Person { id: Text, name: Text }

pub data Terms {
  order: OrderReference,
  currency: Currency,
  dealer: Person,
  workshop: Person,
  arbitrator: Person,
  claims: Claims,
  rounds: Round,
  round_hours: RoundHours,
  hearing_hours: HearingHours = 0,  // With 0 there's no hearing, as in disputes that predate them.
  reserve: Person? = none,
  ruling_hours: RulingHours = 336,  // It has no effect without a reserve.
}
  where dealer.id != workshop.id
    and dealer.id != arbitrator.id
    and workshop.id != arbitrator.id
    and reserve?.id != dealer.id
    and reserve?.id != workshop.id
    and reserve?.id != arbitrator.id

// Returns none for a member who has no part in the dispute.
pub fn Terms.role_of(self, member_id: Str) -> Role? {
  claim (result == :dealer) == (member_id == @dealer.id)
  claim (result == :workshop) == (member_id == @workshop.id)
  claim (result == :arbitrator) == (member_id == @arbitrator.id)
  claim (result == :reserve) == (@reserve is some(reserve) and member_id == reserve.id)

  if member_id == @dealer.id { return :dealer }
  if member_id == @workshop.id { return :workshop }
  if member_id == @arbitrator.id { return :arbitrator }
  if @reserve is some(reserve) and member_id == reserve.id { :reserve } else { none }
}

// Whether there's an entry for each of these claims, and for no other.
pub fn names_just<T: Any>(entries: Map<ClaimName, T>, names: [ClaimName]) -> Bool {
  names.all(name => entries.has(name)) and entries.all((name, _) => names.has(name))
}
