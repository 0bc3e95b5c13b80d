// Steps that the tests of the routes share.
import json
import server/scenarios { TestClient, anonymous, as_user }
import ./submission { Submission }

pub fn sign_up(name: Str) -> TestClient {
  as_user(name).with_login(anonymous().post("/join", "name={name}&password={name}+password", :form))
}

pub fn log_in(name: Str) -> TestClient {
  as_user(name)
    .with_login(anonymous().post("/login", "name={name}&password={name}+password", :form))
}

// Returns the new puzzle's path.
pub fn publish(setter: TestClient, sent: Submission) -> Text {
  "/puzzles/{setter.post("/puzzles", json.encode(sent)).text_at("id")}"
}
