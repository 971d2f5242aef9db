// Requests to a dispute that are repeated, or race each other, a deadline or a failure.
import json
import tasks
import server/scenarios { Reply, wait }
import ../samples { sample_offer }
import ../terms { Side }
import ./helpers {
  Parties, Proposal, argue, dealer_arguments, expect_waiting_for, refusal, seal, sign_up_parties,
  sign_up_with_reserve, split_ruling, usual, usual_ruling, with_server, workshop_arguments,
}

// Both sides seal in the first round at once, and every claim overlaps around 500.
fn Parties.seal_together(self, path: Str) -> List<Reply> {
  tasks.map([(@dealer, 400), (@workshop, 600)], ((client, amount)) => {
    seal(client.with_header("idempotency-key", "k"), path, 1, sample_offer(amount, amount, amount))
  })
}

test "whatever fails, an acknowledged offer is kept, and a retry settles once" with scenarios {
  with_server(() => {
    parties = sign_up_parties()
    path = parties.begin()
    replies = simulate(() => parties.seal_together(path))
    for at, client in [parties.dealer, parties.workshop] {
      if replies[at].end is :status(200) {
        expect client.get("{path}/position").int_at("sealed.round") == 1
      }
    }

    expect parties.seal_together(path).all(reply => reply.status() == 200)
    expect parties.dealer.get("{path}/statement").int_at("total") == 1_500
  })
}

test "a repeat gets its first reply for a day, and then runs again" with scenarios {
  with_server(() => {
    parties = sign_up_parties()
    keyed = Parties { ..parties, dealer: parties.dealer.with_header("idempotency-key", "k") }
    path = keyed.propose()
    wait(24h - 1m)
    expect keyed.propose() == path
    wait(2h)
    expect refusal(keyed.try_propose()) == "409 already_filed"
  })
}

test "whatever fails at a deadline, the round closes once" with scenarios {
  with_server(() => {
    parties = sign_up_parties()
    path = parties.begin()
    wait(24h - 10s)
    simulate(() => wait(20s))
    wait(1h)
    expect parties.dealer.get(path).int_at("stage.round") == 2
  })
}

test "of two rulings sent at once, just one stands" with scenarios {
  with_server(() => {
    parties = sign_up_parties()
    path = parties.reach_arbitration()
    statuses = simulate(only: [], () => tasks.map(Side.all, side => {
      ruling = split_ruling.replace("workshop", side.name)
      parties.arbitrator.post("{path}/ruling", ruling).status()
    }))

    expect statuses.sorted() == [200, 409]
    expect parties.dealer.get("{path}/statement").int_at("lines.2.amount")
      == if statuses[0] == 200 { 700 } else { 300 }
  })
}

test "a proposal that's accepted and canceled at once ends up as just one of those" with scenarios {
  with_server(() => {
    parties = sign_up_parties()
    path = parties.propose()
    _ = parties.arbitrator.post("{path}/accept", "")
    calls = [(parties.workshop, "accept"), (parties.dealer, "cancel")]
    statuses = simulate(only: [], () => {
      tasks.map(calls, ((client, verb)) => client.post("{path}/{verb}", "").status())
    })

    expect statuses.sorted() == [200, 409]
    expect parties.dealer.get(path).text_at("stage.name")
      == if statuses[0] == 200 { "negotiating" } else { "canceled" }
  })
}

fn Parties.argue_together(self, path: Str) -> List<Reply> {
  tasks.map([(@dealer, dealer_arguments), (@workshop, workshop_arguments)], ((client, text)) => {
    argue(client.with_header("idempotency-key", "k"), path, text)
  })
}

test "whatever fails, an acknowledged argument is kept, and a retry closes the hearing"
    with scenarios {
  with_server(() => {
    parties = sign_up_parties()
    path = parties.usual_dispute()
    replies = simulate(() => parties.argue_together(path))
    for at, client in [parties.dealer, parties.workshop] {
      if replies[at].end is :status(200) {
        expect client.get("{path}/position").json_at("arguments.{Side.all[at].name}")
          == [dealer_arguments, workshop_arguments][at]
      }
    }

    expect parties.argue_together(path).all(reply => reply.status() == 200)
    expect parties.arbitrator.get("{path}/docket").json_at("arguments")
      == "\{\"dealer\":{dealer_arguments},\"workshop\":{workshop_arguments}}"
  })
}

test "of two arguments that a side sends at once, just one stands" with scenarios {
  texts = [dealer_arguments, workshop_arguments]
  with_server(() => {
    parties = sign_up_parties()
    path = parties.usual_dispute()
    statuses =
      simulate(only: [], () => tasks.map(texts, text => argue(parties.dealer, path, text).status()))
    expect statuses.sorted() == [200, 409]
    expect_waiting_for([parties.dealer], path, `["workshop"]`)
    expect parties.dealer.get("{path}/position").json_at("arguments.dealer")
      == texts[if statuses[0] == 200 { 0 } else { 1 }]
  })
}

test "if both arbitrators keep ruling as the case passes, just one ruling stands" with scenarios {
  early = each(0ms, 20ms, 1s)
  with_server(() => {
    (parties, rhea) = sign_up_with_reserve()
    path = parties.usual_dispute(Proposal { ..usual(), hearing_hours: 0, ruling_hours: 1 })
    passes_at = json.decode<Moment>(rhea.get(path).json_at("stage.passes_at"))
    wait(passes_at - early - Clock.now())
    counts = simulate(only: [], () => tasks.map([parties.arbitrator, rhea], client => {
      var count = 0
      for _ in 0..3 {
        if client.post("{path}/ruling", usual_ruling).status() == 200 { count += 1 }
        _ = tasks.sleep(2s)
      }

      count
    }))

    statement = parties.dealer.get("{path}/statement")
    is_in_time = json.decode<Moment>(statement.json_at("settled_at")) < passes_at
    expect counts == if is_in_time { [1, 0] } else { [0, 1] }
    expect statement.text_at("ruled_by") == if is_in_time { "arda" } else { "rhea" }
  })
}

test "a full disk doesn't leave the case with an arbitrator whose time is up" with scenarios {
  with_server(() => {
    (parties, rhea) = sign_up_with_reserve()
    path = parties.usual_dispute(Proposal { ..usual(), hearing_hours: 0, ruling_hours: 1 })
    scenarios.set_disk_fault(:full)
    wait(61m)
    expect parties.stage(path) == "arbitrating"
    expect refusal(parties.arbitrator.get("{path}/docket")) == "409 not_arbitrating"
    expect_waiting_for(parties.members(), path, `["arbitrator"]`)  // It goes by the stage.

    scenarios.set_disk_fault(:ok)
    wait(5m)
    expect rhea.post("{path}/ruling", usual_ruling).status() == 200
  })
}
