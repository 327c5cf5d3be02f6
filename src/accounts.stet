// The accounts of the retailer's own people and systems. Nobody can sign themselves up.
import error
import json { Json }
import server/account
import server/http { Anyone, Created, NoLimit, Reply, Request, Response, SignedIn, Staff }
import server/members
import server/verbs { Verbs }
import ./state { Role, admin_rank, database }

pub fn add_routes(edit router: http.Router<Text>) {
  router.write("POST /logout", log_out)
  router.write("DELETE /users/:name", remove_user)

  // These hash a password, so they get a longer time limit.
  router.with(members.slow, group => {
    group.write("POST /login", log_in)
    group.write("PUT /password", change_password)
    group.with(http.Options { sensitive: true }, secret => secret.write("POST /users", add_user))
  })
}

// The admin is a manager who also looks after the accounts.
pub fn add_admin() {
  members.add_admin_from_env_with(
    "ADMIN_NAME",
    "ADMIN_PASSWORD",
    database,
    admin_rank,
    (draft, admin) => draft.state.roles.put(admin.id, :manager),
  )
}

// server/members limits the attempts itself.
fn log_in(_: Anyone<NoLimit>, request: Request) -> Response {
  members.log_in_by_name(request, database)
}

fn log_out(caller: SignedIn<Text>, request: Request) -> Response {
  members.log_out(request, caller, database)
}

data PasswordChange is Json { old_password: account.Password, password: account.Password }

fn change_password(caller: SignedIn<Text>, request: Request, change: PasswordChange) -> Response {
  members.new_password(
    request,
    caller,
    change.old_password,
    change.password,
    database,
    (_, member) => { member.to_response() },
  )
}

data NewUser is Json { name: Text, password: Text, role: Role }
data User is Json { name: Text, role: Role }

fn add_user(admin: Staff<Text>, request: Request, new: NewUser) -> Response {
  password = members.hash_password(new.password, database)
  database.write(request, admin, (state, tx) => {
    member = members.add_account(edit tx, new.name, password, database)
    state.roles.put(member.id, new.role)
    Created(User { name: member.name, role: new.role }).respond()
  })
}

// The account is disabled and not deleted, so that nobody else can take a name that's in the
// history of a batch or a code.
fn remove_user(admin: Staff<Text>, request: Request, name: Str) -> Response {
  database.write(request, admin, (state, tx) => {
    // `by_name` skips an unconfirmed email address, in case a stranger signed up with it. Here none
    // is ever confirmed, and only the admin gives out names.
    member = error.found(tx.members.any_by_name(name))
    if member.role >= admin_rank {
      fail error.conflict("An admin can't be removed.", code: "is_admin")
    }

    members.disable(edit tx, member.id, members.as_staff(admin), database)
    state.roles.remove(member.id)
    http.empty(204)
  })
}
