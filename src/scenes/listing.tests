// A member's list of disputes, and its pages.
import json
import server/scenarios { Reply, start, wait }
import ./helpers { refusal, sample, sign_up, sign_up_parties, with_server }

fn orders_in(page: Reply) -> List<Text> {
  List.filled_by(page.int_at("disputes.size"), at => page.text_at("disputes.{at}.order"))
}

test "a member's disputes are listed in pages, newest first" with scenarios {
  with_server(() => {
    parties = sign_up_parties()
    for order in ["PO-1", "PO-2", "PO-3"] {
      _ = parties.propose(sample(order))
      wait(1s)
    }

    for client in [parties.dealer, parties.workshop, parties.arbitrator] {
      first = client.get("/disputes?limit=2")
      expect first.text_at("disputes.0.order") == "PO-3" and first.int_at("disputes.size") == 2
      second = client.get("/disputes?limit=2&from={first.text_at("next")}")
      expect second.text_at("disputes.0.order") == "PO-1" and second.json_at("next") == "null"
    }
  })
}

test "a page has 50 disputes, unless a limit of 1 to 200 is given" with scenarios {
  with_server(() => {
    parties = sign_up_parties()
    dana = parties.dealer
    for number in 0..51 { _ = parties.propose(sample("PO-{number}")) }
    first = dana.get("/disputes")
    expect first.int_at("disputes.size") == 50
    last = dana.get("/disputes?from={first.text_at("next")}")
    expect orders_in(last) == ["PO-0"] and last.json_at("next") == "null"

    for limit in [51, 200] {
      page = dana.get("/disputes?limit={limit}")
      expect page.int_at("disputes.size") == 51 and page.json_at("next") == "null"
    }

    for limit in [0, 201] {
      reply = dana.get("/disputes?limit={limit}")
      expect refusal(reply) == "400 bad_request" and reply.text_at("field") == "limit"
    }
  })
}

test "a `from` that isn't a real `next` is refused, and a real one outlasts a restart"
    with scenarios {
  with_server(() => {
    parties = sign_up_parties()
    dana = parties.dealer
    for order in ["PO-1", "PO-2", "PO-3"] { _ = parties.propose(sample(order)) }
    first = dana.get("/disputes?limit=2")
    expect orders_in(first) == ["PO-3", "PO-2"]
    next = first.text_at("next")
    _ = parties.propose(sample("PO-4"))
    start([])

    last = dana.get("/disputes?limit=2&from={next}")
    expect orders_in(last) == ["PO-1"] and last.json_at("next") == "null"
    for from in ["null", "None", next[..next.size - 3]] {
      expect refusal(dana.get("/disputes?from={from}")) == "400 bad_cursor"
    }

    expect refusal(sign_up("dirk").get("/disputes?from=null")) == "400 bad_cursor"
    expect orders_in(dana.get("/disputes?limit=2&from=")) == ["PO-4", "PO-3"]
  })
}

// What may become of a `next` on its way back.
type Mishap = cut_short(u8) | changed(u8) | extended(Text) | replaced(Text) | sent_by_workshop

type DisputeCount = Int where 0 <= it <= 5
type SmallPage = Int where 1 <= it <= 3

test "paging shows each dispute once and ends, and no other `from` gets a page" (
  count: DisputeCount,
  limit: SmallPage,
  mishap: Mishap,
  keeps_proposing: Bool,
) with scenarios {
  with_server(() => {
    parties = sign_up_parties()
    proposed = List.filled_by(count, at => "PO-{at}")
    for order in proposed { _ = parties.propose(sample(order)) }

    var listed = List<Text>(), from = ""
    loop {
      page = parties.dealer.get("/disputes?limit={limit}&from={from}")
      listed.append(orders_in(page))
      expect listed.size <= count
      next = json.decode<Text?>(page.json_at("next"))
      if keeps_proposing { _ = parties.propose(sample("Later {listed.size}")) }

      sent = next else "null"
      damaged = match mishap {
        :cut_short(by) => copy sent[..1 + Int(by) % (sent.size - 1)]
        :changed(pick) => {
          at = Int(pick) % sent.size
          "{sent[..at]}{if sent[at] == 'A' { "B" } else { "A" }}{sent[at + 1..]}"
        }
        :extended(more) => "{sent}A{more}"
        :replaced(other) => "x{other}"
        :sent_by_workshop => copy sent
      }

      client = if mishap is :sent_by_workshop { parties.workshop } else { parties.dealer }
      expect refusal(client.get("/disputes?from={damaged.percent_encode()}")) == "400 bad_cursor"
      from = next else break
    }

    expect listed == proposed.reversed()
  })
}
