// Joining, logging in and leaving.
import tasks
import server/scenarios { anonymous, day, wait }
import ../scenes { log_in, nudge, refusal, sign_up, under_key, with_ring, with_server }

with scenarios

test "a retried join finds its name taken, and a token lasts 30 days" {
  with_server(() => {
    (keyed, form) = (under_key(anonymous(), "k"), "name=ann&password=a+long+one")
    ann = anonymous().with_login(keyed.post("/join", form, :form))
    expect refusal(keyed.post("/join", form, :form)) == "409 taken"
    wait(day * 30 - 1h)
    expect ann.get("/record").status() == 200
    wait(2h)
    expect ann.get("/record").status() == 401
  })
}

test "an old session needs the password to delete the account" {
  with_server(() => {
    ann = sign_up("ann")
    wait(day)
    expect ann.delete("/me").status() == 403
    expect ann.call("DELETE", "/me", `{"password":"ann password"}`).status() == 204
  })
}

test "a refusal to leave isn't remembered, so she can log in and retry" {
  with_server(() => {
    ann = sign_up("ann")
    wait(11m)
    expect under_key(ann, "k").delete("/me").status() == 403
    expect under_key(log_in("ann"), "k").delete("/me").status() == 204
  })
}

test "a nudge that races her leaving gets its hint or 401" {
  with_ring((ann, path) => {
    replies = simulate(only: [:slow], () => tasks.map_index(2, i => {
      if i == 0 { nudge(ann, path) } else { ann.delete("/me") }
    }))

    if replies[0].status() != 401 {
      expect replies[0].json_at("suggestion.hints") == `["Gentle 1-across"]`
    }
  })
}
