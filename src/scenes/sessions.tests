// How long a token works.
import server/scenarios { TestClient, wait }
import ./helpers { log_in, sign_up, with_server }

fn is_signed_in(client: TestClient) -> Bool {
  status = client.get("/disputes").status()
  expect status is 200 | 401
  status == 200
}

test "logging out ends just that token" with scenarios {
  with_server(() => {
    (first, second) = (sign_up("dana"), log_in("dana"))
    expect second.post("/logout", "").status() == 204
    expect is_signed_in(first) and not is_signed_in(second)
  })
}

test "a member keeps 20 tokens, and a further login ends the one used least recently"
    with scenarios {
  uses_first = each(false, true)
  with_server(() => {
    var sessions: List<TestClient> = [sign_up("loom")]
    for _ in 0..19 { sessions.push(log_in("loom")) }
    if uses_first {
      wait(1h)
      expect is_signed_in(sessions[0])
    }

    sessions.push(log_in("loom"))
    ended = if uses_first { 1 } else { 0 }
    for at, session in sessions { expect is_signed_in(session) == (at != ended) }
  })
}

test "a token lasts 30 days, even if it's in use" with scenarios {
  with_server(() => {
    dana = sign_up("dana")
    wait(30 * 24h - 1m)
    expect is_signed_in(dana)
    wait(2m)
    expect not is_signed_in(dana)
  })
}
