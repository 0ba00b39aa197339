// Steps that the scenes share.
import server/scenarios { Reply, TestClient, anonymous, as_user }

pub const server_settings: List<Text> = [
  "REGISTRAR_NAME=registrar",
  "REGISTRAR_PASSWORD=registrar password",
]

pub fn sign_up(name: Str) -> TestClient {
  as_user(name).with_login(anonymous().post("/join", "name={name}&password={name}+password", :form))
}

pub fn log_in(name: Str) -> TestClient {
  as_user(name)
    .with_login(anonymous().post("/login", "name={name}&password={name}+password", :form))
}

pub fn appoint(by: TestClient, name: Str, inspector: Bool, certifier: Bool) -> Reply {
  by.put("/officials/{name}", "\{\"inspector\":{inspector},\"certifier\":{certifier}}")
}
