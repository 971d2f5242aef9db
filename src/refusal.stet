// Why a member can't do something to a dispute.
import error

pub table Refusal  | status: u16 | message: Literal {
  not_proposed     | 409         | "the dispute has already begun or been canceled"
  not_awaited      | 409         | "you have already agreed to these terms"
  not_a_side       | 403         | "only the dealer and the workshop may do this"
  round_not_open   | 409         | "that round isn't open"
  already_sealed   | 409         | "you have already sealed an offer in this round"
  wrong_claims     | 409         | "an offer needs an amount for each open claim, and for no other"
  over_claimed     | 400         | "an amount is more than what was claimed"
  bad_package      | 400         | "a package needs two or more open claims, and none may be tied twice"
  moves_away       | 409         | "an amount can only move toward the other side"
  new_tie          | 409         | "after your first offer, a package can only be kept, split or dropped"
  hearing_not_open | 409         | "the hearing isn't open"
  already_argued   | 409         | "you have already filed in this hearing"
  stray_argument   | 409         | "only a leftover claim can be argued"
  not_arbitrator   | 403         | "only the arbitrator may do this"
  not_arbitrating  | 409         | "the dispute isn't before the arbitrator"
  not_with_reserve | 409         | "the dispute isn't before the reserve"
  wrong_awards     | 409         | "a ruling needs a side for each leftover claim, and for no other"
  stray_reason     | 409         | "a reason can only be given for a leftover claim"
  not_settled      | 409         | "there's no statement until every claim is settled"
}

pub fn Refusal.to_error(self) -> error.Error {
  // Some refusals share a code, and differ only in their message.
  coded_as: Refusal = match self {
    :stray_argument => :wrong_claims
    :stray_reason => :wrong_awards
    :not_with_reserve => :not_arbitrating
    else => self
  }

  error.new(@status, "{@message}", code: "{coded_as}")
}
