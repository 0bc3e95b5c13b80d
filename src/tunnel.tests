// A ride on which any move may be sent again under its key, however much has happened since.
import json
import random { Rng }
import server/scenarios { Call, Reply, TestClient }
import ./model { Step }
import ./paper { Paper }
import ./scenes { publish_paper, sign_up, under_key }

pub type Tunnel { paper: Paper, solver: TestClient, path: Text, sent: List<(Call, Reply)> = [] }

pub fn Tunnel.new(paper: Paper) -> Tunnel {
  path = publish_paper(sign_up("sam"), paper)
  Tunnel { paper, solver: sign_up("ann"), path }
}

// Makes the move under a new key, and then retries any one of those so far.
pub fn Tunnel.play(edit self, step: Step, edit rng: Rng) {
  call = @call_for(step)
  @sent.push((call, call.send()))
  @retry(rng.below(@sent.size))
}

pub fn Tunnel.retry_all(self) {
  for at in 0..@sent.size { @retry(at) }
}

pub fn Tunnel.statuses(self) -> Set<Int> { Set.of(@sent.map(((_, reply)) => reply.status())) }

// Done or refused, it gets the first reply and changes nothing, not even what she can undo.
fn Tunnel.retry(self, at: Size) {
  ((call, first), saved) = (@sent[at], scenarios.stored_rows("attempts"))
  again = call.send()
  expect again.status() == first.status() and again.body == first.body
  expect scenarios.stored_rows("attempts") == saved
  expect not first.contains("x-already-done")
  expect again.contains("x-already-done") == (first.status() == 200)
}

fn Tunnel.call_for(self, step: Step) -> Call {
  word = @paper.words[step.word % @paper.words.size]
  (entry, keyed) = ("entries/{word.label}", under_key(@solver, "{@sent.size}"))
  (method, route): (Str, Text) = match step.action {
    :write(_) => ("PUT", entry)
    :undo => ("POST", "undo")
    :hint(level) => ("PUT", "{entry}/hints/{level}")
    :show(position) => ("PUT", "{entry}/revealed/{position}")
    :nudge => ("POST", "nudge")
    :ask_why => ("POST", "stuck")
    :pass => ("PUT", "{entry}/passed")
    :take_back => ("DELETE", "{entry}/passed")
  }

  :write(strokes) = step.action else return keyed.new_request(method, "{@path}/{route}", "")
  var letters = List.filled_by(word.squares.size, at => match strokes[at] {
    :right => @paper.answers[word.squares[at]]
    :wrong => 'Z'
    :blank => '.'
  })

  // There's just one puzzle here, so a word from yesterday's doesn't fit.
  if step.day is :yesterday { letters.push('Z') }
  body = json.object().put("letters", letters.utf8_lossy()).finish()
  keyed.new_request(method, "{@path}/{route}", body)
}
