// What a dispute's members are shown of it.
part of dispute

// What any of its members may see. Only `role` and `waiting_for` depend on who asks.
pub data Overview is Json {
  id: Text,
  role: Role,
  stage: Stage,
  waiting_for: List<Role>,
  opened_at: Moment,
  order: Text,
  currency: Text,
  dealer: Text,
  workshop: Text,
  arbitrator: Text,
  reserve: Text?,
  rounds: Int,
  round_hours: Int,
  hearing_hours: Int,
  ruling_hours: Int,
  claims: Claims,
}

pub fn Dispute.overview(self, id: Str, role: Role) -> Overview {
  claim result.role == role and result.stage == @stage
  claim result.waiting_for.has(role) == has_yet_to_act(self, role)

  // It's as exact about the others, except that it never says that a side has sealed or filed.
  claim every other: Role {
    if other != role {
      result.waiting_for.has(other)
        == (has_yet_to_act(self, other) or acts_in_secret(@stage, other))
    }
  }

  Overview {
    id,
    role,
    stage: @stage,
    waiting_for: @waiting_for(role),
    opened_at: @opened_at,
    order: @terms.order,
    currency: @terms.currency,
    dealer: @terms.dealer.name,
    workshop: @terms.workshop.name,
    arbitrator: @terms.arbitrator.name,
    reserve: @terms.reserve?.name,
    rounds: @terms.rounds,
    round_hours: @terms.round_hours,
    hearing_hours: @terms.hearing_hours,
    ruling_hours: @terms.ruling_hours,
    claims: @terms.claims,
  }
}

// Who has yet to act in this stage, as far as `viewer` may know.
fn Dispute.waiting_for(self, viewer: Role) -> List<Role> {
  match @stage {
    :proposed(proposed) => proposed.waiting_for
    :negotiating(current) => sides_awaited(viewer, side => @sealed_by(side)?.round == current.round)
    :hearing(_) => sides_awaited(viewer, side => @arguments.of(side) is not none)
    :arbitrating(_) => [:arbitrator]
    :with_reserve => [:reserve]
    :canceled(_) | :settled(_) => []
  }
}

// Only a side may know that it has sealed or filed, so to everyone else it's awaited until the
// stage closes.
fn sides_awaited(viewer: Role, has_acted: fn(Side) -> Bool) -> List<Role> {
  match viewer {
    :dealer if has_acted(:dealer) => [:workshop]
    :workshop if has_acted(:workshop) => [:dealer]
    else => [:dealer, :workshop]
  }
}

// Nobody misses their turn by trusting `waiting_for`. If it leaves them out, there's no acceptance,
// offer, filing or ruling that they could make.
pub proof fn whoever_can_act_is_told(dispute: Dispute, id: Str, role: Role, at: Moment) {
  require not dispute.overview(id, role).waiting_for.has(role)

  claim not is_awaited(dispute.stage, role)
  claim every ruling: Ruling { not may_rule(dispute, role, ruling, at) }
  claim every side: Side, round: Round, offer: Offer, remarks: Remarks {
    if (role, side) is (:dealer, :dealer) | (:workshop, :workshop) {
      not may_seal(dispute, side, round, offer, at) and not may_argue(dispute, side, remarks, at)
    }
  }
}

// Where one side stands. Of a claim that's open, it says nothing but that.
pub data Position is Json {
  stage: Stage,
  settled: Settlements,
  open: List<ClaimName>,
  sealed: Sealed?,
  arguments: Arguments,
}

pub fn Dispute.position(self, side: Side) -> Position {
  Position {
    stage: @stage,
    settled: @settlements,
    open: @open_claims(),
    sealed: @sealed_by(side),
    arguments: @arguments_shown_to(side),
  }
}

fn Dispute.arguments_shown_to(self, side: Side) -> Arguments {
  if @stage is :arbitrating(_) | :with_reserve | :settled(_) { return @arguments }
  match side {
    :dealer => Arguments { dealer: @arguments.dealer }
    :workshop => Arguments { workshop: @arguments.workshop }
  }
}

// What the arbitrator chooses between, for each leftover claim. It leaves out the negotiated
// settlements, since a midpoint says something about the offers that made it.
pub data Docket is Json { final_figures: Map<ClaimName, FinalFigures>, arguments: Arguments }
pub data FinalFigures { dealer: Amount, workshop: Amount }

pub fn Dispute.docket(self, role: Role, now: Moment) -> Docket {
  claim succeeds == (case_holder(@stage, now) == role)
  claim if succeeds { result.final_figures.keys() == @open_claims() }
  claim if succeeds { identical(result.arguments, @arguments) }
  claim if succeeds {
    every name: ClaimName {
      if result.final_figures.get(name) is some(figures) {
        @terms.claims.has(name)
          and not @settlements.has(name)
          and last_word(self, :dealer, name) == figures.dealer
          and last_word(self, :workshop, name) == figures.workshop
      } else {
        not @terms.claims.has(name) or @settlements.has(name)
      }
    }
  }

  @check_has_case(role, now)

  final_figures = Map.of(@open_claims(), name => {
    (
      name,
      FinalFigures {
        dealer: @final_figure(:dealer, name),
        workshop: @final_figure(:workshop, name),
      },
    )
  })

  Docket { final_figures, arguments: @arguments }
}

// What the workshop owes the dealer. Both sides get the same one.
pub data Statement is Json {
  order: Text,
  currency: Text,
  payer: Text,
  payee: Text,
  settled_at: Moment,
  lines: List<Line>,
  total: Int,
  ruled_by: Text?,
}

pub data Line {
  name: ClaimName,
  kind: Kind,
  claimed: Amount,
  amount: Amount,
  basis: Basis,
  reason: Remark?,
}

pub fn Dispute.statement(self) -> Statement {
  claim succeeds == (@stage is :settled(_))

  // Each claim is on it once, for what it was settled at, and the total is their sum.
  claim if succeeds {
    result.lines.map(line => line.name) == @terms.claims.keys()
      and result.lines.all(line => @settlements.get(line.name)?.amount == line.amount)
      and result.total == result.lines.sum(line => line.amount)
  }

  // A line says which complaint it's for, and how that was settled.
  claim if succeeds {
    every line in result.lines {
      @settlements.get(line.name)?.basis == line.basis
        and @reasons?.value.get(line.name) == line.reason
        and @terms.claims.get(line.name)?.kind == line.kind
        and @terms.claims.get(line.name)?.amount == line.claimed
    }
  }

  // The workshop pays the dealer, for this order and in its currency.
  claim if succeeds {
    result.payer == @terms.workshop.name
      and result.payee == @terms.dealer.name
      and result.order == @terms.order
      and result.currency == @terms.currency
      and result.ruled_by == @ruled_by?.name
      and @stage == :settled(Settled { at: result.settled_at })
  }

  :settled(settled) = @stage else fail Refusal.not_settled
  lines = @terms.claims.keys().map(name => {
    Claim { kind, amount: claimed, .. } = @terms.claims[name]
    Settlement { amount, basis } = @settlements[name]
    Line { name, kind, claimed, amount, basis, reason: @reasons?.value.get(name) }
  })

  Statement {
    order: @terms.order,
    currency: @terms.currency,
    payer: @terms.workshop.name,
    payee: @terms.dealer.name,
    settled_at: settled.at,
    lines,
    total: lines.sum(line => Int(line.amount)),
    ruled_by: @ruled_by?.name,
  }
}

// ## What each member may know
// privacy.stet proves that no reply to a member depends on anything else.

// All of a dispute's members know these. An overview may still differ, since its `waiting_for`
// tells a side whether it has sealed or filed.
spec fn agree_on_common_facts(a: Dispute, b: Dispute) -> Bool {
  identical(a.terms, b.terms) and a.opened_at == b.opened_at and a.stage == b.stage
}

// A side knows everything but the other's offer and, until the hearing has closed, the other's
// argument. It doesn't even know whether there is either.
pub spec fn look_alike_to_side(a: Dispute, b: Dispute, side: Side) -> Bool {
  agree_on_common_facts(a, b)
    and identical(a.settlements, b.settlements)
    and agree_on_ruling(a, b)
    and show_same_arguments_to(a, b, side)
    and match side {
      :dealer => identical(a.dealer_sealed, b.dealer_sealed)
      :workshop => identical(a.workshop_sealed, b.workshop_sealed)
    }
}

spec fn agree_on_ruling(a: Dispute, b: Dispute) -> Bool {
  a.ruled_by == b.ruled_by and identical(a.reasons, b.reasons)
}

// A side is shown its own argument, and the other's too once the hearing has closed.
spec fn show_same_arguments_to(a: Dispute, b: Dispute, side: Side) -> Bool {
  match (a.stage, side) {
    (:arbitrating(_) | :with_reserve | :settled(_), _) => identical(a.arguments, b.arguments)
    (_, :dealer) => identical(a.arguments.dealer, b.arguments.dealer)
    (_, :workshop) => identical(a.arguments.workshop, b.arguments.workshop)
  }
}

pub spec fn agree_on_both_arguments(a: Dispute, b: Dispute) -> Bool {
  identical(a.arguments, b.arguments)
}

// The arbitrator and the reserve know of no offer, argument or settlement, except for the leftover
// claims' final figures and the arguments, while they themselves have the case.
pub spec fn look_alike_to_arbitrator(a: Dispute, b: Dispute, role: Role, now: Moment) -> Bool {
  agree_on_common_facts(a, b)
    and if case_holder(a.stage, now) == role {
      agree_on_both_arguments(a, b) and every name, _ in a.terms.claims {
        a.settlements.has(name) == b.settlements.has(name)
          and if not a.settlements.has(name) {
            last_word(a, :dealer, name) == last_word(b, :dealer, name)
              and last_word(a, :workshop, name) == last_word(b, :workshop, name)
          }
      }
    }
}

// This and the next are steps in privacy.stet's proof about the arbitrators.
pub proof fn dockets_agree(a: Dispute, b: Dispute, role: Role, now: Moment) {
  require look_alike_to_arbitrator(a, b, role, now)

  claim if a.docket(role, now) returns first and b.docket(role, now) returns second {
    identical(first, second)
  }

  if case_holder(a.stage, now) == role {
    filter_same(
      a.terms.claims.keys(),
      name => not a.settlements.has(name),
      name => not b.settlements.has(name),
    )
    docket_hides_all_but_figures_and_arguments(a, b, role, now)
  }
}

pub proof fn docket_hides_all_but_figures_and_arguments(
  a: Dispute,
  b: Dispute,
  role: Role,
  now: Moment,
) {
  require a.open_claims() == b.open_claims(), identical(a.arguments, b.arguments)
  require every name in a.open_claims() {
    last_word(a, :dealer, name) == last_word(b, :dealer, name)
      and last_word(a, :workshop, name) == last_word(b, :workshop, name)
  }

  claim if a.docket(role, now) returns first and b.docket(role, now) returns second {
    identical(first, second)
  }

  maps_go_by_entries()
  prove if a.docket(role, now) returns first and b.docket(role, now) returns second {
    first.final_figures.keys() == second.final_figures.keys()
  }

  prove if a.docket(role, now) returns first and b.docket(role, now) returns second {
    every name: ClaimName {
      first.final_figures.get(name) == second.final_figures.get(name)
    }
  }
}

// ## What a view leaves out, though its reader may know it
// privacy.stet would let any reply show all that its reader may know. These say more of one view
// each, so nothing has to call them. Each takes two disputes that differ in what the view leaves
// out, and shows that it's the same for both.

// An overview has no amount or text from a settlement, an offer, an argument or a ruling, not even
// from the reader's own.
pub proof fn overview_hides_offers_and_settlements(a: Dispute, b: Dispute, id: Str, role: Role) {
  require identical(a.terms, b.terms), a.opened_at == b.opened_at, a.stage == b.stage
  require role is not (:dealer | :workshop) or has_yet_to_act(a, role) == has_yet_to_act(b, role)

  claim identical(a.overview(id, role), b.overview(id, role))
}

// Besides the other side's secrets, a position leaves out who ruled, their reasons, and when the
// dispute was proposed.
pub proof fn position_hides_the_other_offer_and_argument(a: Dispute, b: Dispute, side: Side) {
  require identical(a.terms, b.terms), a.stage == b.stage, identical(a.settlements, b.settlements)
  require side is not :dealer or identical(a.dealer_sealed, b.dealer_sealed)
  require side is not :workshop or identical(a.workshop_sealed, b.workshop_sealed)
  require show_same_arguments_to(a, b, side)

  claim identical(a.position(side), b.position(side))
}

// A statement depends on no offer or argument, not even the reader's own, except through the
// settlements.
pub proof fn statement_hides_offers(a: Dispute, b: Dispute) {
  require identical(a.terms, b.terms), a.stage == b.stage, identical(a.settlements, b.settlements)
  require agree_on_ruling(a, b)

  claim if a.statement() returns first and b.statement() returns second { first == second }
}
