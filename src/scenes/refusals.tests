// What a refusal says, beyond its code.
import server/scenarios { Reply, as_user }
import ./helpers {
  Parties, argue, offer_on_late, refusal, seal, sign_up_parties, sign_up_with_reserve, usual,
  usual_ruling_with, with_server,
}

fn with_message(reply: Reply) -> Text { "{refusal(reply)}: {reply.text_at("message")}" }

test "refusals that share a code keep their own messages" with scenarios {
  with_server(() => {
    (parties, rhea) = sign_up_with_reserve()
    (dana, arda) = (parties.dealer, parties.arbitrator)
    expect with_message(seal(dana, parties.begin(usual("PO-0")), 1, offer_on_late(20_000)))
      == "409 wrong_claims: an offer needs an amount for each open claim, and for no other"

    path = parties.usual_dispute()
    on_late = `{"late":"Six weeks"}`
    expect with_message(argue(dana, path, on_late))
      == "409 wrong_claims: only a leftover claim can be argued"
    expect with_message(arda.get("{path}/docket"))
      == "409 not_arbitrating: the dispute isn't before the arbitrator"
    expect with_message(rhea.get("{path}/docket"))
      == "409 not_arbitrating: the dispute isn't before the reserve"

    for side in [dana, parties.workshop] { _ = argue(side, path) }
    expect with_message(arda.post("{path}/ruling", `{"awards":{"size":"dealer"}}`))
      == "409 wrong_awards: a ruling needs a side for each leftover claim, and for no other"
    expect with_message(arda.post("{path}/ruling", usual_ruling_with(on_late)))
      == "409 wrong_awards: a reason can only be given for a leftover claim"
  })
}

test "a proposal's first unknown name is reported, ahead of a repeated member" with scenarios {
  with_server(() => {
    (parties, nobody) = (sign_up_parties(), as_user("nobody"))
    for (named, field) in [
      (Parties { ..parties, workshop: nobody, arbitrator: parties.dealer }, "workshop"),
      (Parties { ..parties, arbitrator: nobody, reserve: nobody }, "arbitrator"),
      (Parties { ..parties, arbitrator: parties.dealer, reserve: nobody }, "reserve"),
    ] {
      reply = named.try_propose()
      expect refusal(reply) == "400 unknown_member" and reply.text_at("field") == field
    }
  })
}
