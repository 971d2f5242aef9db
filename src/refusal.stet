// Why a member can't do something to a dispute.
import error

pub table Refusal | status: u16 | message: Literal {
  not_proposed    | 409         | "the dispute has already begun or been canceled"
  not_awaited     | 409         | "you have already agreed to these terms"
}

pub fn Refusal.to_error(self) -> error.Error { error.new(@status, "{@message}", code: "{self}") }
