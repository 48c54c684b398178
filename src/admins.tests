// Tests of what admins may do to each other's accounts.
import json { Json }
import tasks
import server/scenarios { Reply, TestClient, start }
import ./lab { add_user, log_in, try_login, with_lab, with_server }

with scenarios

data Account { id: Text, name: Text, role: Text, disabled: Bool }
data Accounts is Json { users: List<Account> }

fn Account.is_admin(self) -> Bool { @role == "admin" and not @disabled }

fn accounts_seen_by(admin: TestClient) -> List<Account> {
  json.decode<Accounts>(admin.get("/users").body).users
}

fn id_of(name: Str) -> Text { try_login(name, "{name} password").text_at("id") }

fn put_access(client: TestClient, id: Str, role: Str, disabled: Bool) -> Reply {
  client.put("/users/{id}", json.object().put("role", role).put("disabled", disabled).finish())
}

test "an admin who leaves can be shut out, and let back in with a lower role" {
  with_server(() => {
    root = log_in("root")
    id = add_user(root, "ada", "admin").text_at("id")
    ada = log_in("ada")
    expect put_access(root, id, "admin", disabled: true).status() == 200
    expect ada.get("/files").status() == 401
    refusal = try_login("ada", "ada password")
    expect refusal.status() == 403 and refusal.text_at("error") == "shut_out"

    expect put_access(root, id, "researcher", disabled: false).status() == 200
    returned = log_in("ada")
    expect returned.get("/files").status() == 200 and returned.get("/users").status() == 403
  })
}

test "the first admin can be demoted for good, but no admin changes their own account" {
  with_server(() => {
    root = log_in("root")
    id = add_user(root, "bob", "admin").text_at("id")
    bob = log_in("bob")
    expect put_access(bob, id_of("root"), "curator", disabled: false).status() == 200
    expect root.get("/users").status() == 403

    for (role, disabled) in [("admin", true), ("curator", false), ("admin", false)] {
      refusal = put_access(bob, id, role, disabled)
      expect refusal.status() == 403 and refusal.text_at("error") == "outranked"
    }

    start([])
    expect try_login("root", "root password").text_at("role") == "curator"
  })
}

test "of two admins who shut each other out at the same time, one is left" {
  (role, disabled) = each(("admin", true), ("curator", false))
  with_server(() => {
    _ = add_user(log_in("root"), "ada", "admin")
    (admins, ids) = ([log_in("root"), log_in("ada")], [id_of("root"), id_of("ada")])
    statuses = simulate(only: [], () => {
      tasks.map_index(2, i => put_access(admins[i], ids[1 - i], role, disabled).status())
    })

    expect statuses.sorted() is [200, 401 | 403]
    winner = if statuses[0] == 200 { 0 } else { 1 }
    expect accounts_seen_by(admins[winner]).filter(it => it.is_admin()).map(it => it.id)
      == [ids[winner]]
  })
}

test "an admin who has lost access changes no account by a request that was under way" {
  (role, disabled) = each(("admin", true), ("curator", false))
  with_lab(lab => {
    id = add_user(lab.admin, "ada", "admin").text_at("id")
    (ada, tom) = (log_in("ada"), id_of("tom"))
    (_, _, accounts_then) = simulate(
      only: [],
      () => tasks.all(
        () => add_user(ada, "eve", "admin"),
        () => put_access(ada, tom, "admin", disabled: false),
        () => {
          expect put_access(lab.admin, id, role, disabled).status() == 200
          accounts_seen_by(lab.admin)
        },
      ),
    )

    expect accounts_seen_by(lab.admin) == accounts_then
  })
}

type Person = root | ada | bob
type Role = researcher | technician | curator | admin
type Step = set(by: Person, whose: Person, role: Role, disabled: Bool) | restart

// The status that NOTES.md gives a request to change that account.
fn expected_status(caller: Account, changed: Account) -> Int {
  if caller.disabled { return 401 }
  if caller.role == "admin" and caller.id != changed.id { 200 } else { 403 }
}

test "an admin may change every account but their own, and nobody else may change any" (
  steps: [Step; 12],
) {
  set_time_limit(2m)
  with_server(() => {
    var clients: List<TestClient> = [log_in("root")]
    for name in ["ada", "bob"] {
      expect add_user(clients[0], name, "admin").status() == 201
      clients.push(log_in(name))
    }

    var accounts = Person.all.map(person => {
      Account { id: id_of(person.name), name: person.name, role: "admin", disabled: false }
    })

    for step in steps {
      match step {
        :restart => start([])
        :set(by, whose, role, disabled) => {
          at = Int(whose)
          status = put_access(clients[Int(by)], accounts[at].id, role.name, disabled).status()
          expect status == expected_status(accounts[Int(by)], accounts[at])
          if status == 200 {
            if accounts[at].disabled and not disabled { clients[at] = log_in(whose.name) }
            accounts[at] = Account { ..accounts[at], role: role.name, disabled }
          }
        }
      }

      // There's always an admin, and they see just the changes that were accepted.
      expect accounts.any(account => account.is_admin())
      for at, account in accounts {
        if account.is_admin() { expect accounts_seen_by(clients[at]) == accounts }
      }
    }
  })
}
