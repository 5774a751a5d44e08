// Steps that the tests of the running server share. A scene begins on 2027-03-01.
import server/scenarios { TestClient, anonymous, as_user }

pub fn sign_up(name: Str) -> TestClient {
  as_user(name).with_login(anonymous().post("/join", "name={name}&password={name}+password", :form))
}

pub fn log_in(name: Str) -> TestClient {
  as_user(name)
    .with_login(anonymous().post("/login", "name={name}&password={name}+password", :form))
}

pub const spring = `{"name":"Spring","species":["skylark","coot"],`
  + `"early":{"first":"2027-02-20","last":"2027-03-03"},`
  + `"late":{"first":"2027-03-04","last":"2027-03-08"}}`

// Returns the new survey's path.
pub fn add_survey(organizer: TestClient) -> Text {
  "/surveys/{organizer.post("/surveys", spring).text_at("id")}"
}
