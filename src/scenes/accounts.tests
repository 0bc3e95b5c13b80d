// Joining, logging in and leaving, and what needs no account.
import tasks
import server/scenarios { anonymous, day, wait }
import ../scenes {
  fill_in, grid_of, log_in, nudge, refusal, sign_up, under_key, with_ring, with_server,
}

with scenarios

test "a retried join finds its name taken, and a token lasts 30 days" {
  with_server(() => {
    (keyed, form) = (under_key(anonymous(), "k"), "name=ann&password=a+long+one")
    ann = anonymous().with_login(keyed.post("/join", form, :form))
    expect refusal(keyed.post("/join", form, :form)) == "409 taken"
    wait(day * 30 - 1h)
    expect ann.get("/record").status() == 200
    wait(2h)
    expect ann.get("/record").status() == 401
  })
}

test "an old session needs the password to delete the account" {
  with_server(() => {
    ann = sign_up("ann")
    wait(day)
    expect ann.delete("/me").status() == 403
    expect ann.call("DELETE", "/me", `{"password":"ann password"}`).status() == 204
  })
}

test "a refusal to leave isn't remembered, so she can log in and retry" {
  with_server(() => {
    ann = sign_up("ann")
    wait(11m)
    expect under_key(ann, "k").delete("/me").status() == 403
    expect under_key(log_in("ann"), "k").delete("/me").status() == 204
  })
}

test "a nudge that races her leaving gets its hint or 401" {
  with_ring((ann, path) => {
    replies = simulate(only: [:slow], () => tasks.map_index(2, i => {
      if i == 0 { nudge(ann, path) } else { ann.delete("/me") }
    }))

    if replies[0].status() != 401 {
      expect replies[0].json_at("suggestion.hints") == `["Gentle 1-across"]`
    }
  })
}

test "a puzzle outlasts its setter, and his name doesn't give a new member its report" {
  with_ring((ann, path) => {
    _ = fill_in(ann, path, "1-across", "CAT")
    expect log_in("sam").delete("/me").status() == 204
    wait(each(0s, 1m))  // A member's rows are deleted in the background.
    expect "/puzzles/{ann.get("/puzzles").text_at("puzzles.0.id")}" == path
    expect grid_of(fill_in(ann, path, "1-down", "COW")) == "CAT O#. W.."
    expect refusal(sign_up("sam").get("{path}/report")) == "403 not_setter"
  })
}

test "the health check needs no token" {
  with_server(() => { expect anonymous().get("/healthz").status() == 200 })
}
