// These tests run the real server on a simulated network, disk and clock.
import server/scenarios { TestClient, anonymous, as_user, kill, start }

with scenarios

fn with_server(scene: fn()) {
  scenarios.run(main, settings: ["ADMIN_NAME=admin", "ADMIN_PASSWORD=admin password"], scene)
}

fn log_in(name: Str) -> TestClient {
  as_user(name)
    .with_login(anonymous().post("/login", "name={name}&password={name}+password", :form))
}

test "the admin can log in, even after a crash, and nobody can sign up" {
  with_server(() => {
    kill()
    start([])
    _ = log_in("admin")
    expect anonymous().post("/login", "name=admin&password=a+wrong+one", :form).status() == 401
    expect anonymous().post("/join", "name=eve&password=eve+password", :form).status() == 404
  })
}
