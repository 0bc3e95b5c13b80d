// These tests try every route, and find a new one by themselves: who may send it, whether it can
// break a rule, and what it gives away. The tests of each subject are in scenes/.
import server/access_test { Customer }
import server/request_search
import server/scenarios { Reply, TestClient, anonymous }
import server/two_worlds
import ./grid { Row }
import ./samples
import ./scenes {
  ask_why, fill_in, log_in, nudge, pass_on, path_of, publish, show_square, sign_up, submit,
  take_hint, take_pass_back, undo, with_server,
}

with scenarios

// Creates a member who has set a puzzle and started on it.
fn set_up_customer(name: Str) -> Customer {
  (member, spare) = (sign_up(name), log_in(name))
  var sent = samples.ring()
  sent.title = "By {name}"
  sent.clues[0].clue = "A pet for {name}"
  path = publish(member, sent)
  try_everything(member, path)
  Customer { people: [member], leavers: [(spare, spare.new_request("POST", "/logout", ""))] }
}

fn try_everything(solver: TestClient, path: Str) {
  expect fill_in(solver, path, "2-down", "ZZZ").status() == 200
  expect undo(solver, path).status() == 200
  expect fill_in(solver, path, "3-across", "ZZZ").status() == 200
  expect take_hint(solver, path, "1-across", 1).status() == 200
  expect show_square(solver, path, "1-across", 1).status() == 200
  expect ask_why(solver, path).status() == 200
  expect nudge(solver, path).status() == 200
  for entry in ["1-down", "2-down"] { expect pass_on(solver, path, entry).status() == 200 }
  expect take_pass_back(solver, path, "1-down").status() == 200
}

// The setter has to be able to tell the worlds apart. He pencils in a note, since Ann is made to
// repeat his requests, and would rightly learn the secret if he entered it or had it revealed.
fn publish_chair(sam: TestClient, answer: Row, note: Str) -> Reply {
  reply = submit(sam, samples.clued([answer, "O#######", "W#######"]))
  _ = fill_in(sam, path_of(reply), "1-down", note)
  reply
}

// Any member may solve any puzzle. Its report is the one thing under its path that isn't shared.
test "each route keeps members apart" {
  set_time_limit(5m)
  access_test.run(with_server, set_up_customer, [:shared("/puzzles/* except /puzzles/:id/report")])
}

test "no sequence of requests breaks a rule" (seed: request_search.Seed) {
  request_search.run(with_server, seed, set_up_customer)
}

test "another solver can't tell what Ann has done" {
  set_time_limit(120s)
  two_worlds.run(with_server, worlds => {
    (ann, bo, path) = (sign_up("ann"), sign_up("bo"), publish(sign_up("sam"), samples.ring()))
    try_everything(bo, publish(bo, samples.ring()))
    _ = worlds.secretly(owner: ann, outsiders: [bo, anonymous()], () => {
      try_everything(ann, path)
      ann.get(path)
    })
  })
}

test "a setter can't tell which wrong letters Ann has entered" {
  set_time_limit(120s)
  two_worlds.run(with_server, worlds => {
    (ann, sam) = (sign_up("ann"), sign_up("sam"))
    path = publish(sam, samples.ring())
    try_everything(sam, path)
    _ = worlds.secretly_either(
      owner: ann,
      outsiders: [sam],
      () => fill_in(ann, path, "1-across", "DOG"),
      () => fill_in(ann, path, "1-across", "HEN"),
    )
  })
}

// The two grids agree only on the one square that she asks to see.
test "nothing that Ann is sent depends on a letter that she hasn't entered or asked to see" {
  set_time_limit(120s)
  two_worlds.run(
    with_server,
    worlds => {
      (ann, sam) = (sign_up("ann"), sign_up("sam"))
      published = worlds.secretly_either(
        owner: sam,
        outsiders: [ann, anonymous()],
        () => submit(sam, samples.ring()),
        () => submit(sam, samples.clued(["CUP", "A#I", "RUN"])),
      )

      path = path_of(published)
      _ = show_square(sam, path, "1-across", 2)
      _ = publish(ann, samples.ring())
      try_everything(ann, path)
    },
    except: ["PUT /puzzles/:id/entries/:entry/revealed/:position"],
  )
}

// No route is left out here. The grids differ only in the seventh square of 1-across, which none of
// the made-up requests names.
test "with every other square right or revealed, Ann can't tell what the last one is" {
  set_time_limit(120s)
  two_worlds.run(with_server, worlds => {
    (ann, sam) = (sign_up("ann"), sign_up("sam"))
    published = worlds.secretly_either(
      owner: sam,
      outsiders: [ann],
      () => publish_chair(sam, "CHAIRMAN", note: "Y.."),
      () => publish_chair(sam, "CHAIRMEN", note: "Z.."),
    )

    path = path_of(published)
    expect fill_in(ann, path, "1-down", "COW").status() == 200
    expect fill_in(ann, path, "1-across", "CHAIRM..").status() == 200
    expect take_hint(ann, path, "1-across", 1).status() == 200
    expect show_square(ann, path, "1-across", 8).text_at("grid.0") == "CHAIRM.N"
  })
}
