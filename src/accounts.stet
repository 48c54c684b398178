// The lab's accounts. Nobody signs up by themselves, and an account is disabled and never removed,
// so that the records of what a person did keep their name.
import error
import json { Json }
import server/account { Password }
import server/http { Anyone, Created, NoLimit, Reply, Request, Response, SignedIn }
import server/members { Member }
import server/verbs { Verbs }
import ./access { Admin }
import ./roles { Role }
import ./state { database }

pub fn add_routes(edit router: http.Router<Text>) {
  router.write("POST /logout", log_out)
  router.read("GET /users", list)
  router.write("PUT /users/:id", set_access)

  // These hash a password, so they get a longer time limit.
  router.with(members.slow, group => {
    group.write("POST /login", log_in)
    group.write("POST /users", add)
    group.write("PUT /me/password", change_password)
  })
}

data User is Json { id: Text, name: Text, role: Role, disabled: Bool }

fn user_of(member: Member) -> User {
  role = roles.of_rank(member.role)
  User { id: member.id, name: member.name, role, disabled: member.disabled }
}

pub fn name_of(people: members.Members, id: Str) -> Text {
  people.get(id)?.name else panic("accounts are never removed")
}

data Credentials is Json { name: Text, password: Password }

// server/members limits the rate of logins itself.
fn log_in(_: Anyone<NoLimit>, request: Request, given: Credentials) -> Response {
  login = members.Login(given.name, given.password)
  members.log_in(request, login, database, (_, member) => http.json_of(200, user_of(member)))
}

fn log_out(caller: SignedIn<Text>, request: Request) -> Response {
  members.log_out(request, caller, database)
}

data PasswordChange is Json { old_password: Password, new_password: Password }

fn change_password(caller: SignedIn<Text>, request: Request, change: PasswordChange) -> Response {
  members.new_password(
    request,
    caller,
    change.old_password,
    change.new_password,
    database,
    (_, member) => http.json_of(200, user_of(member)),
  )
}

data Users is Json { users: List<User> }

fn list(_: Admin) -> Users {
  Users { users: database.members().list().items.map(user_of) }
}

data NewUser is Json { name: Text, password: Text, role: Role }

fn add(admin: Admin, request: Request, new: NewUser) -> Response {
  password = members.hash_password(new.password, database)
  database.write(request, admin, (_, tx) => {
    member = members.add_account(edit tx, new.name, password, database)
    members.set_role(edit tx, member.id, new.role.rank, members.as_staff(admin), database)
    Created(User { id: member.id, name: member.name, role: new.role, disabled: false }).respond()
  })
}

data Access is Json { role: Role, disabled: Bool }

fn set_access(admin: Admin, request: Request, id: Str, wanted: Access) -> Response {
  database.write(request, admin, (_, tx) => {
    claim before members.disable(_, changed, _, _) { access.permission_over(_, changed) returned _ }
    claim before members.enable(_, changed, _, _) { access.permission_over(_, changed) returned _ }
    claim before members.set_role(_, changed, _, _, _) {
      access.permission_over(_, changed) returned _
    }

    member = error.found(tx.members.get(id))
    permission = access.permission_over(tx, id)
    if wanted.disabled {
      members.disable(edit tx, id, permission, database)
    } else {
      members.enable(edit tx, id, permission, database)
    }

    members.set_role(edit tx, id, wanted.role.rank, permission, database)
    tx.withhold_stored_responses(id)  // They may show what only the old role could see.
    http.json_of(200, User { id, name: member.name, role: wanted.role, disabled: wanted.disabled })
  })
}
