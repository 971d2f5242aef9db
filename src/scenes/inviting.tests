// Who may invite, and which names can be invited.
import server/scenarios { anonymous }
import ./helpers { invite, log_in, refusal, sign_up, try_login, with_server }

test "the operator gets a new code for each invitation, which isn't saved or logged"
    with scenarios {
  with_server(() => {
    olga = log_in("olga")
    since = scenarios.checkpoint()
    var codes = Set<Text>()
    for at, name in ["dana", "Loom", "dana"] {
      invited = invite(olga.with_header("idempotency-key", "k{at}"), name)
      expect invited.status() == 201 and invited.text_at("name") == name
      code = invited.text_at("code")
      expect code.size == 64 and codes.add(code)
      expect scenarios.count_files_containing(code) == 0 and not since.was_logged(code)
    }
  })
}

test "nobody but the operator may invite, whatever the name" with scenarios {
  with_server(() => {
    dana = sign_up("dana")
    for name in ["ard\u{430}", "olga", ""] {
      expect refusal(invite(dana, name)) == "403 not_operator"
      expect invite(anonymous(), name).status() == 401
    }

    expect refusal(dana.post("/invitations", "")) == "403 not_operator"
  })
}

test "a name that's taken or isn't valid can't be invited" with scenarios {
  with_server(() => {
    (olga, loom) = (log_in("olga"), sign_up("loom"))
    for name in ["LOOM", "loom", "Olga"] { expect refusal(invite(olga, name)) == "409 taken" }
    expect loom.get("/disputes").status() == 200
    expect try_login("loom").status() == 200

    for name in [
      "weft@example.com",
      "Rugs @ Home",
      "",
      " weft",
      "a/b",
      "we\u{200b}ft",
      "w".repeat(65),
    ] {
      expect refusal(invite(olga, name)) == "400 bad_name"
    }

    expect refusal(olga.post("/invitations", "\{}")) == "400 bad_name"
  })
}
