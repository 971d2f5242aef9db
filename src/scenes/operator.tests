// How start-up makes and replaces the operator, and what the operator can't do.
import server/scenarios { anonymous, as_user, kill, start }
import ./helpers {
  Parties, code_for, invite, join, log_in, omar_settings, refusal, sign_up, sign_up_parties,
  split_ruling, try_login, with_server,
}

test "the operator stays the operator at a restart that names no new one" with scenarios {
  setting = each("OPERATOR_NAME=", "OPERATOR_PASSWORD=wool and silk")
  with_server(() => {
    kill()
    start([setting])
    expect invite(log_in("olga"), "dana").status() == 201
    expect try_login("olga", "wool and silk").status() == 401
  })
}

test "a new operator replaces the old one for good, whose codes and disputes still work"
    with scenarios {
  with_server(() => {
    olga = log_in("olga")
    path = Parties { ..sign_up_parties(), arbitrator: olga }.propose()
    code = code_for("weft")
    for settings in [omar_settings, ["OPERATOR_NAME=olga"], ["OPERATOR_NAME="]] {
      start(settings)
      for session in [olga, log_in("olga")] {
        expect refusal(invite(session, "warp")) == "403 not_operator"
      }

      expect invite(log_in("omar"), "warp").status() == 201
    }

    expect join("weft", code).status() == 200
    expect olga.post("{path}/accept", "").status() == 200
  })
}

test "naming a member as the operator doesn't replace the one that there is" with scenarios {
  with_server(() => {
    dana = sign_up("dana")
    start(["OPERATOR_NAME=dana"])
    expect refusal(invite(dana, "weft")) == "403 not_operator"
    expect invite(log_in("olga"), "weft").status() == 201
  })
}

test "a new operator whose password is too short doesn't replace the old one" with scenarios {
  with_server(() => {
    since = scenarios.checkpoint()
    start(["OPERATOR_NAME=omar", "OPERATOR_PASSWORD=short"])
    expect since.was_logged("OPERATOR_PASSWORD")
    health = anonymous().get("/healthz")
    expect health.status() == 200 and health.body == "ok"
    expect try_login("omar", "short").status() == 401
    expect invite(log_in("olga"), "warp").status() == 201
  })
}

test "whatever fails as an operator is replaced, there's just one" with scenarios {
  with_server(() => {
    simulate(() => start(omar_settings))
    start(["OPERATOR_NAME="])
    has_omar = try_login("omar").status() == 200
    expect invite(log_in("olga"), "weft").status() == if has_omar { 403 } else { 201 }
    if has_omar { expect invite(log_in("omar"), "weft").status() == 201 }
  })
}

test "a proposal can name the operator, even by an email address" with scenarios {
  name = "oscar@example.com"
  with_server(() => {
    parties = sign_up_parties()
    start(["OPERATOR_NAME={name}"])
    oscar = as_user(name).with_login(try_login(name, "olga password"))
    path = Parties { ..parties, arbitrator: oscar }.propose()
    expect oscar.get(path).text_at("role") == "arbitrator"
  })
}

test "the operator is an outsider to others' disputes, and an ordinary member of their own"
    with scenarios {
  with_server(() => {
    (olga, parties) = (log_in("olga"), sign_up_parties())
    path = parties.propose()
    for view in ["", "/position", "/docket", "/statement"] {
      expect olga.get("{path}{view}").status() == 404
    }

    expect olga.post("{path}/cancel", "").status() == 404
    expect olga.get("/disputes").int_at("disputes.size") == 0

    own = Parties { ..parties, arbitrator: olga }.reach_arbitration("PO-2")
    expect refusal(olga.get("{own}/position")) == "403 not_a_side"
    expect olga.post("{own}/ruling", split_ruling).status() == 200
  })
}
