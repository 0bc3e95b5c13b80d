// A move that was refused gets that refusal again under its key, within README.md's limits.
import tasks
import server/scenarios { day, power_loss, start, wait }
import ../scenes {
  fill_in, grid_of, log_in, pass_on, passed, refusal, take_hint, under_key, undo, with_hard_ring,
  with_ring,
}

with scenarios

test "a refused undo that's retried doesn't erase a later write" {
  with_hard_ring((ann, path) => {
    keyed = under_key(ann, "a")
    expect refusal(undo(keyed, path)) == "409 nothing_to_undo"
    expect log_in("sam").get("{path}/report").int_at("solvers") == 0

    _ = fill_in(ann, path, "1-across", "CAT")
    expect refusal(undo(keyed, path)) == "409 nothing_to_undo"
    power_loss()
    start([])
    expect refusal(undo(keyed, path)) == "409 nothing_to_undo"
    expect grid_of(ann.get(path)) == "CAT .#. ..."
    expect grid_of(undo(under_key(ann, "new"), path)) == "... .#. ..."
  })
}

test "a refused hint or pass that's retried is refused again" {
  with_hard_ring((ann, path) => {
    hinting = under_key(ann, "b")
    expect refusal(take_hint(hinting, path, "1-across", 2)) == "409 hint_out_of_order"
    _ = take_hint(ann, path, "1-across", 1)
    expect refusal(take_hint(hinting, path, "1-across", 2)) == "409 hint_out_of_order"
    expect ann.get(path).int_at("entries.0.hints.size") == 1

    passing = under_key(ann, "c")
    _ = fill_in(ann, path, "1-across", "CAT")
    expect refusal(pass_on(passing, path, "1-across")) == "409 finished"
    _ = fill_in(ann, path, "1-across", "...")
    expect refusal(pass_on(passing, path, "1-across")) == "409 finished"
    expect passed(ann, path) == []
  })
}

test "a refusal is remembered for a day, and while it's the latest request under its key" {
  with_ring((ann, path) => {
    late = under_key(ann, "late")
    redone = under_key(ann, "redone")
    refused = under_key(ann, "refused")
    for keyed in [late, redone, refused] {
      expect refusal(undo(keyed, path)) == "409 nothing_to_undo"
    }

    expect grid_of(fill_in(redone, path, "1-across", "CAT")) == "CAT .#. ..."
    expect refusal(undo(redone, path)) == "409 key_reused"

    expect refusal(pass_on(refused, path, "1-across")) == "409 finished"
    expect grid_of(undo(refused, path)) == "... .#. ..."

    _ = fill_in(ann, path, "1-across", "CAT")
    wait(day + 1h)
    expect grid_of(undo(late, path)) == "... .#. ..."
  })
}

test "a member's refusals are remembered until she has used 5,000 keys" {
  set_time_limit(5m)
  with_ring((ann, path) => {
    for key in 1..=5_001 {
      expect refusal(undo(under_key(ann, "{key}"), path)) == "409 nothing_to_undo"
    }

    _ = fill_in(ann, path, "1-across", "CAT")
    expect refusal(undo(under_key(ann, "5000"), path)) == "409 nothing_to_undo"
    expect grid_of(undo(under_key(ann, "5001"), path)) == "... .#. ..."
  })
}

test "a refusal is still sent when the disk can't save it, but it isn't remembered" {
  with_ring((ann, path) => {
    keyed = under_key(ann, "k")
    scenarios.set_disk_fault(:full)
    expect refusal(undo(keyed, path)) == "409 nothing_to_undo"
    scenarios.set_disk_fault(:ok)
    wait(1m)
    _ = fill_in(ann, path, "1-across", "CAT")
    expect grid_of(undo(keyed, path)) == "... .#. ..."
  })
}

test "whatever else fails, an undo that she saw refused isn't made by a retry" {
  with_ring((ann, path) => {
    keyed = under_key(ann, "k")
    first = simulate(except: [:error], () => undo(keyed, path))
    _ = fill_in(ann, path, "1-across", "CAT")
    if first.end is :status(409) { expect refusal(undo(keyed, path)) == "409 nothing_to_undo" }
  })
}

test "an undo and its retry that race a write are both made or both refused" {
  with_ring((ann, path) => {
    keyed = under_key(ann, "k")
    replies = simulate(only: [], () => tasks.map_index(3, i => {
      if i == 1 { fill_in(ann, path, "1-across", "CAT") } else { undo(keyed, path) }
    }))

    expect replies[0].body == replies[2].body
    was_made = replies[0].status() == 200
    expect was_made or refusal(replies[0]) == "409 nothing_to_undo"
    expect grid_of(ann.get(path)) == if was_made { "... .#. ..." } else { "CAT .#. ..." }
  })
}
