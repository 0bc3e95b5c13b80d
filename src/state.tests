// These tests break each rule in `State.rules` on purpose. The routes never do, so nothing else
// would notice if a rule were weakened or removed.
import server/members
import ./samples

// Returns whether the rules let `user_id` make this edit, once Sam has published the puzzle "p" and
// Ann has started it.
fn is_allowed(user_id: Str, make_edit: fn(edit State)) -> Bool {
  var before = State {}
  before.puzzles.insert("p", samples.ring_puzzle())
  save(edit before, "ann", anns_attempt())
  is_allowed_from(before, user_id, make_edit)
}

fn is_allowed_from(before: State, user_id: Str, make_edit: fn(edit State)) -> Bool {
  var after = copy before, tx = saved_state.fake_tx(user_id, Moment.epoch())
  make_edit(edit after)
  saved_state.run_rules(before, after, edit tx)
  tx.broken_rule is none
}

test "a published puzzle never changes" {
  another = Frozen.of(samples.clued(["OX"]).to_puzzle("sam"))
  expect not is_allowed("sam", state => state.puzzles.put("p", another))
  expect not is_allowed("sam", state => state.puzzles.remove("p"))
}

test "a puzzle belongs to the member who submitted it" {
  expect is_allowed("sam", state => state.puzzles.insert("q", samples.ring_puzzle()))
  expect not is_allowed("bo", state => state.puzzles.insert("q", samples.ring_puzzle()))
}

fn save(edit state: State, solver: Str, attempt: Attempt) {
  state.attempts.put((solver, "p"), Private(solver, attempt))
}

test "a solver can change only her own attempts" {
  fresh = samples.attempt_of(samples.ring_puzzle(), ["C"])
  expect is_allowed("bo", state => save(edit state, "bo", fresh))
  expect not is_allowed("cy", state => save(edit state, "bo", fresh))
  expect not is_allowed("cy", state => state.attempts.put(("cy", "p"), Private("bo", fresh)))
  expect not is_allowed("cy", state => state.attempts.put(("bo", "p"), Private("cy", fresh)))
}

test "a removed member's attempts are deleted, and nothing else is" {
  var state = State {}, tx = saved_state.fake_tx("sam", Moment.epoch())
  state.puzzles.insert("p", samples.ring_puzzle())
  for solver in ["sam", "bo"] { save(edit state, solver, Attempt(samples.ring_puzzle())) }
  state.remove_member(edit tx, "sam")
  expect state.attempts.all().keys() == [("bo", "p")] and state.puzzles.has("p")
}

fn anns_attempt() -> Attempt {
  puzzle = samples.ring_puzzle()
  var attempt = Attempt(puzzle)
  attempt.take_next_hint(puzzle.entries[0])
  attempt.reveal_square(puzzle, 0)
  attempt.tell_wrong(puzzle.entries[3])
  attempt
}

test "hints come one level at a time" {
  (puzzle, solver) = (samples.ring_puzzle(), each("ann", "bo"))
  var attempt = if solver == "ann" { anns_attempt() } else { Attempt(puzzle) }
  attempt.take_next_hint(puzzle.entries[1])
  expect is_allowed(solver, state => save(edit state, solver, attempt))
  attempt.take_next_hint(puzzle.entries[each(1, 2)])
  expect not is_allowed(solver, state => save(edit state, solver, attempt))
}

test "no kind of help can be given back" {
  (keeps_hint, keeps_square, keeps_told) = (each(true, false), each(true, false), each(true, false))
  puzzle = samples.ring_puzzle()
  var attempt = Attempt(puzzle)
  if keeps_hint { attempt.take_next_hint(puzzle.entries[0]) }
  if keeps_square { attempt.reveal_square(puzzle, 0) } else { attempt.write(0, 'C') }
  attempt.tell_wrong(puzzle.entries[if keeps_told { 3 } else { 2 }])
  expect is_allowed("ann", state => save(edit state, "ann", attempt))
    == (keeps_hint and keeps_square and keeps_told)
}

test "a pass ends when its entry's letters or hints change" {
  (puzzle, label) = (samples.ring_puzzle(), each(samples.down(1), samples.down(2)))
  var before = State {}, attempt = Attempt(puzzle)
  attempt.pass_on(label)
  before.puzzles.insert("p", puzzle)
  save(edit before, "ann", attempt)

  // Each of these changes 1-down alone.
  match each(0..3) {
    0 => attempt.write(3, 'X')
    1 => attempt.reveal_square(puzzle, 3)
    else => attempt.take_next_hint(puzzle.entries[1])
  }

  keeps_pass = each(false, true)
  if keeps_pass { attempt.pass_on(label) } else { attempt.end_pass(label) }
  expect is_allowed_from(before, "ann", state => save(edit state, "ann", attempt))
    == not (keeps_pass and label == samples.down(1))
}

test "a pass is remembered after it ends" {
  var before = State {}, attempt = anns_attempt()
  attempt.pass_on(samples.down(1))
  before.puzzles.insert("p", samples.ring_puzzle())
  save(edit before, "ann", attempt)
  attempt.end_pass(samples.down(1))
  expect is_allowed_from(before, "ann", state => save(edit state, "ann", attempt))
  expect not is_allowed_from(before, "ann", state => save(edit state, "ann", anns_attempt()))
}

test "an attempt is kept until its solver leaves" {
  var joining = saved_state.fake_tx("", Moment.epoch()), before = State {}
  ann = members.add_account(edit joining, "ann", members.no_password(), database).id
  before.puzzles.insert("p", samples.ring_puzzle())
  save(edit before, ann, anns_attempt())

  is_member = each(true, false)
  var after = copy before, tx = saved_state.fake_tx(ann, Moment.epoch())
  if is_member { swap(edit tx.members, edit joining.members) }
  after.attempts.remove((ann, "p"))
  saved_state.run_rules(before, after, edit tx)
  expect (tx.broken_rule is not none) == is_member
}

test "an attempt starts with a letter, help or a pass" {
  (row, passes) = (each("...", ".A."), each(false, true))
  var attempt = samples.attempt_of(samples.ring_puzzle(), [row])
  if passes { attempt.pass_on(samples.down(1)) }
  expect is_allowed("bo", state => save(edit state, "bo", attempt)) == (row == ".A." or passes)
}

test "a setter has at most 200,000 clues" {
  (puzzle, extra) = (samples.clued(List.filled(25, "X".repeat(25))).to_puzzle("cy"), each(0, 1))
  shared_puzzle = Frozen.of(puzzle)  // It has 50 clues.
  allowed = is_allowed("cy", state => {
    for i in 0..4_000 + extra { state.puzzles.insert("{i}", shared_puzzle) }
  })

  expect allowed == (extra == 0)
}

test "a solver has at most 10,000 attempts" {
  (puzzle, count) = (samples.ring_puzzle(), each(10_000, 10_001))
  var before = State {}
  for i in 0..count { before.puzzles.insert("{i}", puzzle) }
  allowed = is_allowed_from(before, "bo", state => {
    for i in 0..count {
      state.attempts.put(("bo", "{i}"), Private("bo", samples.attempt_of(puzzle, ["C"])))
    }
  })

  expect allowed == (count == 10_000)
}
