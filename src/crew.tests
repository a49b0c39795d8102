import server/scenarios
import ./main { hire, hired, signed_in, try_login, with_server }

with scenarios

test "the first admin signs in with the password from the settings" {
  with_server(() => {
    expect try_login("admin", "a guess").status() == 401
    expect try_login("nobody", "admin's password").status() == 401
    expect not try_login("admin", "admin's password").text_at("token").is_empty()
  })
}

test "only an admin adds members and lists them" {
  with_server(() => {
    sam = hired("sam", "supervisor")
    body = `{"name":"eve","password":"eve's password","role":"admin"}`
    expect scenarios.anonymous().post("/crew", body).status() == 401
    expect sam.post("/crew", body).status() == 403 and sam.get("/crew").status() == 403

    admin = signed_in("admin")
    expect admin.post("/crew", body.replace("eve", "SAM")).status() == 409
    crew = admin.get("/crew")
    expect crew.int_at("members.size") == 2
    expect crew.text_at("members.0.role") == "admin"
    expect crew.text_at("members.1.name") == "sam"
      and crew.text_at("members.1.role") == "supervisor"
  })
}

test "a member who is disabled is signed out, and stays out until they're enabled" {
  with_server(() => {
    (id, admin) = (hire("ed", "crew"), signed_in("admin"))
    ed = signed_in("ed")
    expect admin.patch("/crew/{id}", `{"is_disabled":true}`).status() == 204
    expect ed.post("/logout", "").status() == 401
    expect try_login("ed", "ed's password").status() == 403

    expect admin.patch("/crew/{id}", `{"is_disabled":false,"role":"supervisor"}`).status() == 204
    expect try_login("ed", "ed's password").text_at("role") == "supervisor"
  })
}

test "only an admin from ADMIN_NAME can change another admin" {
  with_server(() => {
    (ann, bo_id) = (hired("ann", "admin"), hire("bo", "admin"))
    expect ann.patch("/crew/{bo_id}", `{"role":"crew"}`).status() == 403
    expect ann.put("/crew/{bo_id}/password", `{"password":"known to ann"}`).status() == 403
    expect signed_in("admin").patch("/crew/{bo_id}", `{"role":"crew"}`).status() == 204
  })
}

test "a new password or a logout ends the session" {
  with_server(() => {
    id = hire("ed", "crew")
    ed = signed_in("ed")
    expect ed.put("/password", `{"old_password":"a guess","password":"only ed knows"}`).status()
      == 403
    changed = ed.put("/password", `{"old_password":"ed's password","password":"only ed knows"}`)
    expect ed.post("/logout", "").status() == 401
    expect ed.with_login(changed).post("/logout", "").status() == 204
    expect ed.with_login(changed).post("/logout", "").status() == 401

    expect signed_in("admin").put("/crew/{id}/password", `{"password":"a fresh start"}`).status()
      == 204
    expect try_login("ed", "only ed knows").status() == 401
    expect try_login("ed", "a fresh start").status() == 200
  })
}

test "an admin who is added later by ADMIN_NAME has the first admin's powers, and is as permanent" {
  with_server(() => {
    bo_id = hire("bo", "admin")
    scenarios.kill()
    scenarios.start(["ADMIN_NAME=boss", "ADMIN_PASSWORD=boss's password"])
    expect signed_in("boss").patch("/crew/{bo_id}", `{"is_disabled":true}`).status() == 204

    for (name, other) in [("admin", "boss"), ("boss", "admin")] {
      (admin, id) = (signed_in(name), try_login(other, "{other}'s password").text_at("id"))
      for change in [`{"is_disabled":true}`, `{"role":"crew"}`] {
        expect admin.patch("/crew/{id}", change).status() == 403
      }

      expect admin.put("/crew/{id}/password", `{"password":"known to both"}`).status() == 403
    }
  })
}

test "such an admin can't disable or demote themselves either" {
  with_server(() => {
    id = try_login("admin", "admin's password").text_at("id")
    change = each(`{"is_disabled":true}`, `{"role":"crew"}`)
    expect signed_in("admin").patch("/crew/{id}", change).status() == 403
  })
}

test "whatever an admin would change about a member, it's 404 just when there's no such member" {
  with_server(() => {
    (id, admin) = (hire("sam", "supervisor"), signed_in("admin"))
    for (member, status) in [
      (id, 204),
      ("sam", 404),
      ("{id}0", 404),
      ("9999", 404),
      ("nobody", 404),
    ] {
      for role in ["", `"role":null`, `"role":"crew"`] {
        for disabled in ["", `"is_disabled":null`, `"is_disabled":true`, `"is_disabled":false`] {
          body = "\{{[role, disabled].filter(field => not field.is_empty()).join(",")}}"
          expect (body, admin.patch("/crew/{member}", body).status()) == (body, status)
        }
      }

      expect admin.put("/crew/{member}/password", `{"password":"a fresh start"}`).status() == status
    }
  })
}
