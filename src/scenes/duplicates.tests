// A claim is filed once, however its order is typed.
import tasks
import unicode
import server/scenarios { kill, start }
import ./helpers {
  Parties, late_only, path_of, refusal, sample, sign_up, sign_up_parties, with_server,
}

test "a claim is filed once, however its order is spelled, even after a crash" with scenarios {
  with_server(() => {
    parties = sign_up_parties()
    _ = parties.propose()
    kill()
    start([])
    again = sample(each("PO-1", " po-1 "))
    expect refusal(parties.try_propose(again)) == "409 already_filed"

    // Other claims on that order are new, and so are another dealer's.
    expect parties.try_propose(sample(again.order, ["a", "b", "c"])).status() == 201
    expect Parties { ..parties, dealer: sign_up("dirk") }.try_propose(again).status() == 201
  })
}

test "a settled claim can't be filed again with other spacing, even after a crash" with scenarios {
  with_server(() => {
    parties = sign_up_parties()
    statement = parties.settle_late(parties.propose(late_only("PO 200")))
    expect statement.text_at("order") == "PO 200" and statement.int_at("total") == 500

    for _ in 0..2 {
      for order in ["PO200", "po  200", " P O 2 0 0 ", "PO\t200", "PO\u{a0}200"] {
        expect refusal(parties.try_propose(late_only(order))) == "409 already_filed"
      }

      kill()
      start([])
    }

    expect parties.dealer.get("/disputes").int_at("disputes.size") == 1
  })
}

test "a proposal with one claim that's already filed is refused whole" with scenarios {
  with_server(() => {
    parties = sign_up_parties()
    _ = parties.settle_late(parties.propose(late_only("PO 200")))
    expect refusal(parties.try_propose(sample("PO200", ["late", "size"]))) == "409 already_filed"
    size_alone = parties.try_propose(sample("PO200", ["size"]))
    expect size_alone.status() == 201 and size_alone.text_at("order") == "PO200"
  })
}

test "other punctuation, digits, dealers and workshops make other claims" with scenarios {
  with_server(() => {
    parties = sign_up_parties()
    for order in ["PO 200", "PO-200", "PO 0200"] {
      expect parties.try_propose(late_only(order)).status() == 201
    }

    expect Parties { ..parties, dealer: sign_up("dirk") }.try_propose(late_only("PO200")).status()
      == 201
    expect Parties { ..parties, workshop: sign_up("weft") }.try_propose(late_only("PO200")).status()
      == 201
  })
}

test "a canceled claim can be filed again with other spacing, once" with scenarios {
  with_server(() => {
    parties = sign_up_parties()
    expect parties.workshop.post("{parties.propose(late_only("PO 300"))}/cancel", "").status()
      == 200
    again = parties.try_propose(late_only("po300"))
    expect again.status() == 201 and again.text_at("order") == "po300"
    expect refusal(parties.try_propose(late_only("PO 300"))) == "409 already_filed"
  })
}

test "a claim can't be filed again in Turkish capitals" with scenarios {
  (order, in_capitals) = each(
    ("halı 7", "HALI 7"),
    ("kilim 7", "KİLİM 7"),
    ("millî 7", "MİLLİ\u{302} 7"),  // The accent was a character of its own when i became İ.
  )
  with_server(() => {
    parties = sign_up_parties()
    expect parties.try_propose(late_only(order)).status() == 201
    expect refusal(parties.try_propose(late_only(in_capitals))) == "409 already_filed"
  })
}

test "a settled claim can't be filed again with an invisible character in its order"
    with scenarios {
  with_server(() => {
    parties = sign_up_parties()
    _ = parties.settle_late(parties.propose(late_only("PO 200")))
    for order in ["PO 200\u{200e}", "PO\u{200b}200", "\u{feff}PO 200", "P\u{ad}O 200"] {
      expect refusal(parties.try_propose(late_only(order))) == "409 already_filed"
    }

    // Persian is typed with a space, a half space (U+200C) or neither before a suffix.
    expect parties.try_propose(late_only("فرش ها 7")).status() == 201
    expect refusal(parties.try_propose(late_only("فرش\u{200c}ها 7"))) == "409 already_filed"
  })
}

test "a settled claim can't be filed again with a blank character, even after a restart"
    with scenarios {
  blanks = "\u{fff9}\u{fffa}\u{fffb}\u{fffc}\u{13430}\u{13441}\u{13442}\u{16fe4}\u{1d159}"
  with_server(() => {
    parties = sign_up_parties()
    _ = parties.settle_late(parties.propose(late_only("PO 200")))
    for _ in 0..2 {
      for order in blanks.chars.map(blank => "PO 200{blank}") + ["PO\u{2800}200"] {
        expect refusal(parties.try_propose(late_only(order))) == "409 already_filed"
      }

      start([])
    }

    for order in ["\u{2800}", " \u{fff9}\u{200b}"] {
      expect refusal(parties.try_propose(late_only(order))) == "400 bad_request"
    }

    expect parties.try_propose(late_only("PO\u{2800}300")).text_at("order") == "PO\u{2800}300"
    expect refusal(parties.try_propose(late_only("po300"))) == "409 already_filed"
    expect parties.try_propose(late_only("PO-200")).status() == 201
  })
}

test "of two spellings of a claim filed at once, just one stands" with scenarios {
  with_server(() => {
    parties = sign_up_parties()
    statuses = simulate(only: [], () => {
      tasks.map(["PO 200", "PO200"], order => parties.try_propose(late_only(order)).status())
    })

    expect statuses.sorted() == [201, 409]
  })
}

// No two of these are the same order.
const orders: [Str] = ["po20", "po-20", "po020", "é20", "e20"]

// Every character that Unicode counts as white space.
const white_space = " \t\n\u{b}\u{c}\r\u{85}\u{a0}\u{1680}\u{2028}\u{2029}\u{202f}\u{205f}\u{3000}"
  + "\u{2000}\u{2001}\u{2002}\u{2003}\u{2004}\u{2005}\u{2006}\u{2007}\u{2008}\u{2009}\u{200a}"

// What pasting can bring along unseen: zero-width spaces and joiners, a soft hyphen, direction
// marks, a variation selector, control and format characters, and blanks that aren't white space.
const invisible = "\u{200b}\u{200c}\u{200d}\u{2060}\u{feff}\u{ad}\u{200e}\u{200f}\u{61c}\u{202a}"
  + "\u{202c}\u{2066}\u{2069}\u{fe0f}\u{0}\u{1f}\u{7f}"
  + "\u{600}\u{fff9}\u{13430}\u{2800}\u{fffc}\u{13441}\u{13442}\u{16fe4}\u{1d159}"

// Those of the above that a proposal is refused for.
const controls = "\n\u{b}\u{c}\r\u{85}\u{2028}\u{2029}\u{0}\u{1f}\u{7f}".char_list()

// How one character of an order is typed. Each of `blanks` picks a white space or an invisible
// character to put before it.
data Keystroke { blanks: List<u8>, is_capital: Bool } where blanks.size <= 2

// The keystroke after the order's last character adds only its blanks.
fn retype(order: Str, keystrokes: [Keystroke; 6]) -> Text {
  (characters, blanks) = (order.char_list(), (white_space + invisible).char_list())
  var typed = ""
  for at, keystroke in keystrokes[..characters.size + 1] {
    for pick in keystroke.blanks { typed.push_char(blanks[Int(pick) % blanks.size]) }
    character = characters.get(at) else break
    typed.push_char(if keystroke.is_capital { unicode.upper_char(character) } else { character })
  }

  typed
}

type OrderNumber = Int where 0 <= it < orders.size

table Complaints | names: List<Text> {
  late           | ["late"]
  size           | ["size"]
  both           | ["late", "size"]
}

// `cancel` picks one of the disputes that stand.
type ProposingStep = propose(OrderNumber, [Keystroke; 6], Complaints) | cancel(u8) | crash
type ProposingSteps = List<ProposingStep> where it.size <= 14

// The test knows an order by its number, so it needs no rule for comparing spellings.
data Standing { path: Text, order: OrderNumber, names: List<Text> }

test "however an order is typed, a claim is refused just when a standing dispute has it" (
  steps: ProposingSteps,
) with scenarios {
  with_server(() => {
    parties = sign_up_parties()
    var standing = List<Standing>()
    for step in steps {
      match step {
        :propose(order, keystrokes, complaints) => {
          (pasted, names) = (retype(orders[order], keystrokes), complaints.names)
          typed = unicode.split_where(pasted, c => controls.has(c)).join("")
          if pasted != typed {
            expect refusal(parties.try_propose(sample(pasted, names.map(name => name[..]))))
              == "400 bad_request"
          }

          reply = parties.try_propose(sample(typed, names.map(name => name[..])))
          if standing.any(it => it.order == order and names.any(name => it.names.has(name))) {
            expect refusal(reply) == "409 already_filed"
          } else {
            expect reply.status() == 201 and reply.text_at("order") == typed
            standing.push(Standing { path: path_of(reply), order, names })
          }
        }
        :cancel(pick) => if not standing.is_empty() {
          path = standing.remove(Int(pick) % standing.size).path
          expect parties.workshop.post("{path}/cancel", "").status() == 200
        }
        :crash => {
          kill()
          start([])
        }
      }
    }
  })
}
