// The data that earlier versions saved still loads. Each folder here has the files that the last
// version without some feature saved in a scene, and what it sent Ann.
import server/scenarios { anonymous, start }
import ../main
import ../scenes {
  fill_in, grid_of, log_in, pass_on, passed, refusal, suggested, take_hint, under_key, undo,
}

with scenarios

// Ann had written CAT in 1-across, taken hint 1 of 1-down and revealed square 2 of 3-across.
const files_before_passing = embed "before_passing/data/"
const view_before_passing: [u8] = embed "before_passing/view.json"

// Ann had written CAT in 1-across and taken hint 1 of 1-down. Bo had passed on 2-down.
const files_before_undo = embed "before_undo/data/"
const view_before_undo: [u8] = embed "before_undo/view.json"

// This version kept whole replies for retries. Ann had written B.. in 1-across, made these moves
// under the keys 0 to 4, and got these replies.
const files_before_short_replies = embed "before_short_replies/data/"
const replies_before_short_replies: [u8] = embed "before_short_replies/replies.txt"

const moves_before_short_replies: List<(Text, Text)> = [
  ("POST", "nudge"),
  ("PUT", "entries/1-across/hints/2"),
  ("POST", "stuck"),
  ("PUT", "entries/1-down/passed"),
  ("DELETE", "entries/1-down/passed"),
]

fn with_old_data(files: [(Str, [u8])], scene: fn()) {
  scenarios.run(main.main, autostart: false, () => {
    for (name, contents) in files { scenarios.write_file("data/{name}", contents) }
    start([])
    scene()
  })
}

test "data from before passing still loads, with her letters and her help" {
  with_old_data(files_before_passing, () => {
    // This is the session that she had then.
    ann = anonymous().with_header("authorization", "Bearer [REDACTED]")
    path = "/puzzles/0668a13e0934b02cb031cac548cdff98"
    expect ann.get(path).body
      == view_before_passing.utf8_lossy().replace(`"revealed"`, `"passed":false,"revealed"`)
    expect log_in("sam").get("{path}/report").int_at("solvers") == 1
    expect suggested(pass_on(ann, path, "1-down")) == "2-down"
  })
}

test "data from before undo still loads, with nothing to undo until she writes" {
  with_old_data(files_before_undo, () => {
    (ann, path) = (log_in("ann"), "/puzzles/0668a13e0953f0c6a21b6cb814e6fd44")
    expect ann.get(path).body == view_before_undo.utf8_lossy()
    expect passed(log_in("bo"), path) == ["2-down"]

    expect refusal(undo(ann, path)) == "409 nothing_to_undo"
    expect grid_of(fill_in(ann, path, "1-down", "BOW")) == "BAT O#. W.."
    expect grid_of(undo(ann, path)) == "CAT .#. ..."
  })
}

test "data with whole replies still loads, and a retry gets its reply" {
  with_old_data(files_before_short_replies, () => {
    (ann, path) = (log_in("ann"), "/puzzles/0668a13e0953f0c6a21b6cb814e6fd44")
    expect grid_of(ann.get(path)) == "B.. .#. ..."
    expect take_hint(ann, path, "1-across", 3).status() == 200
    latest = fill_in(ann, path, "1-across", "CAT")

    replies = replies_before_short_replies.utf8_lossy()
    for key, (method, route) in moves_before_short_replies {
      retry = under_key(ann, "{key}").call(method, "{path}/{route}", "")
      expect retry.status() == 200 and retry.body == replies.lines()[key]
    }

    expect ann.get(path).body == latest.body
  })
}
