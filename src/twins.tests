// Two solvers who send the same requests, on puzzles whose answers differ in some secret squares.
import server/scenarios { Reply, TestClient }
import ./model { Step }
import ./paper { Paper }
import ./scenes { fill_in, pass_on, show_square, sign_up, take_hint, take_pass_back, undo }

// `other_path` is a further puzzle, which they share. Its advice draws on their records.
pub type Twins {
  paper: Paper,
  secret: List<Int>,
  solvers: List<(TestClient, Text)>,
  other_path: Text,
}

// The second puzzle has a Q in each secret square, so the first mustn't have one.
pub fn Twins.new(paper: Paper, secret: [Int]) -> Twins {
  var twin = copy paper
  for square in secret { twin.answers[square] = 'Q' }
  sam = sign_up("sam")
  solvers = [("ann", paper.submission()), ("bo", twin.submission())].map(((name, sent)) => {
    (sign_up(name), "/puzzles/{sam.post("/puzzles", sent).text_at("id")}")
  })

  other_path = "/puzzles/{sam.post("/puzzles", paper.submission()).text_at("id")}"
  Twins { paper, secret, solvers, other_path }
}

// Her right letters are the first puzzle's, so in a secret square they're wrong in the second.
// Requests that are meant to tell her that, or to show a secret square, aren't sent.
pub fn Twins.play(self, step: Step) {
  word = @paper.words[step.word % @paper.words.size]
  match step.action {
    :write(strokes) => {
      // One square stays wrong or empty, since she's told when a puzzle is solved.
      letters = List.filled_by(word.squares.size, at => match strokes[at] {
        :right if word.squares[at] != @secret[0] => @paper.answers[word.squares[at]]
        :right | :wrong => 'Z'
        :blank => '.'
      })

      @compare((solver, path) => fill_in(solver, path, word.label, letters.utf8_lossy()))
    }
    :undo => @compare(undo)
    :hint(level) => @compare((solver, path) => take_hint(solver, path, word.label, level))
    :show(position) => if not @secret.any(square => word.squares.get(position - 1) == square) {
      @compare((solver, path) => show_square(solver, path, word.label, position))
    }
    :nudge => {
      @compare((solver, path) => solver.post("{path}/nudge", ""))
      @compare((solver, _) => solver.post("{@other_path}/nudge", ""))
    }
    :pass => @compare((solver, path) => pass_on(solver, path, word.label))
    :take_back => @compare((solver, path) => take_pass_back(solver, path, word.label))
    :ask_why => if not @has_guessed_a_secret() {
      @compare((solver, path) => solver.post("{path}/stuck", ""))
    }
  }

  for route in ["", "/next", "/report"] { @compare((solver, path) => solver.get("{path}{route}")) }
  for target in ["/record", "{@other_path}/next"] { @compare((solver, _) => solver.get(target)) }
}

fn Twins.has_guessed_a_secret(self) -> Bool {
  (solver, path) = @solvers[0]
  shown = solver.get(path)
  @secret.any(square => {
    shown.text_at("grid.{square / @paper.width}")[square % @paper.width] == @paper.answers[square]
  })
}

fn Twins.compare(self, send: fn(TestClient, Str) -> Reply) {
  replies = @solvers.map(((solver, path)) => send(solver, path))
  expect replies[0].status() < 500
  expect replies[0].status() == replies[1].status() and replies[0].body == replies[1].body
}
