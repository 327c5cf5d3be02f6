// Adding and removing users, and signing in.
import server/scenarios { TestClient, anonymous, kill, move_clock, start }
import ../main { with_server }
import ./team { add_user, log_in, new_user, with_team }

with scenarios

fn count_signed_in(tills: [TestClient]) -> Int {
  statuses = tills.map(till => till.get("/codes/WELCOME").status())
  expect statuses.all(status => status is 200 | 401)
  statuses.count(status => status == 200)
}

test "the admin can log in, even after a crash, and nobody can sign up" {
  with_server(() => {
    kill()
    start([])
    _ = log_in("admin")
    expect anonymous().post("/login", "name=admin&password=a+wrong+one", :form).status() == 401
    expect anonymous().post("/join", "name=eve&password=eve+password", :form).status() == 404
  })
}

test "only the admin adds and removes users" {
  with_server(() => {
    admin = log_in("admin")
    mona = add_user(admin, "mona", "manager")
    expect mona.post("/users", new_user("eve", "manager")).status() == 403
    expect mona.delete("/users/admin").status() == 403
    expect admin.post("/users", new_user("eve", "owner")).status() == 400
    expect admin.delete("/users/admin").status() == 409
    expect admin.delete("/users/eve").status() == 404
  })
}

test "a removed user is signed out, and their name stays taken" {
  with_server(() => {
    admin = log_in("admin")
    mark = add_user(admin, "mark", "marketer")
    expect admin.delete("/users/mark").status() == 204
    expect mark.post("/logout", "").status() == 401
    expect admin.post("/users", new_user("mark", "checkout")).status() == 409
  })
}

test "a user whose name is an email address is removed like any other" {
  with_server(() => {
    admin = log_in("admin")
    ann = add_user(admin, "ann@shop.example", "manager")
    expect admin.delete("/users/{each("ann@shop.example", "Ann%40Shop.Example")}").status() == 204
    expect ann.get("/batches").status() == 401
  })
}

test "a user can replace the password that the admin chose" {
  with_server(() => {
    mark = add_user(log_in("admin"), "mark", "marketer")
    change = `{"old_password":"mark password","password":"only mark knows"}`
    expect mark.put("/password", change).status() == 200
    expect anonymous().post("/login", "name=mark&password=mark+password", :form).status() == 401
    expect anonymous().post("/login", "name=mark&password=only+mark+knows", :form).status() == 200
  })
}

test "checkout's servers share an account, and each stays signed in until it's signed out" {
  with_team(team => {
    _ = team.issue(team.upload("WELCOME"))
    tills = List.filled_by(25, _ => log_in("till"))
    for till in tills { expect till.get("/codes/WELCOME").status() == 200 }

    expect tills[2].post("/logout", "").status() == 204
    for at, till in tills {
      expect till.get("/codes/WELCOME").status() == if at == 2 { 401 } else { 200 }
    }

    expect log_in("admin").delete("/users/till").status() == 204
    for till in tills { expect till.get("/codes/WELCOME").status() == 401 }
  })
}

test "an account holds 1,000 sign-ins, and one more pushes out an old one" {
  set_time_limit(120s)
  with_team(team => {
    _ = team.issue(team.upload("WELCOME"))
    tills = [team.checkout] + List.filled_by(999, _ => log_in("till"))
    kill()
    start([])
    expect count_signed_in(tills) == 1_000

    newest = log_in("till")
    expect count_signed_in(tills) == 999 and count_signed_in([newest]) == 1

    expect log_in("admin").delete("/users/till").status() == 204
    expect count_signed_in(tills + [newest]) == 0
  })
}

test "a sign-in lasts 30 days, even if it's in use" {
  with_team(team => {
    move_clock(24h * 30 - 1m)
    expect team.marketer.get("/batches").status() == 200
    move_clock(2m)
    expect team.marketer.get("/batches").status() == 401
  })
}
