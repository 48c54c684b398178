import server/scenarios { anonymous }
import ./lab { add_plate, add_user, try_login, with_lab }

test "only an admin manages accounts" with scenarios {
  with_lab(lab => {
    expect add_user(anonymous(), "eve", "admin").status() == 401
    expect add_user(lab.curator, "eve", "researcher").status() == 403
    expect lab.curator.get("/users").status() == 403
    expect add_user(lab.admin, "tom", "curator").status() == 409

    users = lab.admin.get("/users")
    expect users.int_at("users.size") == 4 and users.text_at("users.1.role") == "curator"
    path = "/users/{users.text_at("users.1.id")}"
    expect lab.curator.put(path, `{"role":"admin","disabled":false}`).status() == 403
  })
}

test "a lowered role or a disabled account takes effect at once" with scenarios {
  with_lab(lab => {
    path = "/users/{try_login("tom", "tom password").text_at("id")}"
    expect lab.admin.put(path, `{"role":"researcher","disabled":false}`).status() == 200
    expect add_plate(lab.tech, "P3").status() == 403

    expect lab.admin.put(path, `{"role":"technician","disabled":true}`).status() == 200
    expect lab.tech.get("/plates").status() == 401
    expect try_login("tom", "tom password").status() == 403

    expect lab.admin.put(path, `{"role":"technician","disabled":false}`).status() == 200
    expect try_login("tom", "tom password").text_at("role") == "technician"
  })
}

test "a new password replaces the one that the admin chose" with scenarios {
  with_lab(lab => {
    change = `{"old_password":"rita password","new_password":"only rita knows"}`
    expect lab.researcher.put("/me/password", change).status() == 200
    expect try_login("rita", "rita password").status() == 401
    expect try_login("rita", "only rita knows").status() == 200
  })
}

test "logging out ends the session" with scenarios {
  with_lab(lab => {
    expect lab.tech.post("/logout", "").status() == 204
    expect lab.tech.get("/plates").status() == 401
  })
}
