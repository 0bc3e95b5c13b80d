// Two solvers who send the same requests, on puzzles whose answers differ in some secret squares.
import server/scenarios { Reply, TestClient }
import ./model { Step }
import ./paper { Paper }
import ./scenes {
  ask_why, fill_in, nudge, pass_on, publish_paper, show_square, sign_up, take_hint, take_pass_back,
  undo,
}

// `other_path` is a further puzzle, which they share. Its advice draws on their records.
pub type Twins {
  paper: Paper,
  secret: List<Int>,
  solvers: List<(TestClient, Text)>,
  other_path: Text,
}

// The second puzzle has a Q in each secret square, so the first mustn't have one.
pub fn Twins.new(paper: Paper, secret: [Int]) -> Twins {
  var twin = copy paper
  for square in secret { twin.answers[square] = 'Q' }
  sam = sign_up("sam")
  (ann, bo) = (sign_up("ann"), sign_up("bo"))
  solvers = [(ann, publish_paper(sam, paper)), (bo, publish_paper(sam, twin))]
  Twins { paper, secret, solvers, other_path: publish_paper(sam, paper) }
}

// Her right letters are the first puzzle's, so in a secret square they're wrong in the second.
// Requests that are meant to tell her that, or to show a secret square, aren't sent.
pub fn Twins.play(self, step: Step) {
  word = @paper.words[step.word % @paper.words.size]
  match step.action {
    :write(strokes) => {
      // One square stays wrong or empty, since she's told when a puzzle is solved.
      letters = List.filled_by(word.squares.size, at => match strokes[at] {
        :right if word.squares[at] != @secret[0] => @paper.answers[word.squares[at]]
        :right | :wrong => 'Z'
        :blank => '.'
      })

      @compare((solver, path) => fill_in(solver, path, word.label, letters.utf8_lossy()))
    }
    :undo => @compare(undo)
    :hint(level) => @compare((solver, path) => take_hint(solver, path, word.label, level))
    :show(position) => if not @secret.any(square => word.squares.get(position - 1) == square) {
      @compare((solver, path) => show_square(solver, path, word.label, position))
    }
    :nudge => {
      @compare(nudge)
      @compare((solver, _) => nudge(solver, @other_path))
    }
    :pass => @compare((solver, path) => pass_on(solver, path, word.label))
    :take_back => @compare((solver, path) => take_pass_back(solver, path, word.label))
    :ask_why => if not @has_guessed_a_secret() { @compare(ask_why) }
  }

  for route in ["", "/next", "/report"] { @compare((solver, path) => solver.get("{path}{route}")) }
  for target in ["/record", "{@other_path}/next"] { @compare((solver, _) => solver.get(target)) }
}

fn Twins.has_guessed_a_secret(self) -> Bool {
  (solver, path) = @solvers[0]
  shown = solver.get(path)
  @secret.any(square => {
    shown.text_at("grid.{square / @paper.width}")[square % @paper.width] == @paper.answers[square]
  })
}

fn Twins.compare(self, send: fn(TestClient, Str) -> Reply) {
  replies = @solvers.map(((solver, path)) => send(solver, path))
  expect replies[0].status() < 500
  expect replies[0].status() == replies[1].status() and replies[0].body == replies[1].body
}
