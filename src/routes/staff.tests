import server/scenarios { anonymous, as_user }
import /src/scenes { hire, log_in, with_server }

with scenarios

test "an admin adds a member, changes their role and removes them" {
  with_server(() => {
    (admin, ann) = (log_in("admin"), hire("ann", "cook"))
    expect ann.get("/me").text_at("role") == "cook"
    id = ann.get("/me").text_at("id")

    expect ann.put("/staff/{id}/role", `{"role":"medic"}`).status() == 403
    expect admin.put("/staff/{id}/role", `{"role":"admin"}`).status() == 400
    expect admin.put("/staff/{id}/role", `{"role":"head_cook"}`).status() == 200
    expect ann.get("/me").text_at("role") == "head_cook"
    expect admin.get("/staff").int_at("items.size") == 2

    expect admin.delete("/staff/{id}").status() == 204
    expect ann.get("/me").status() == 401
    expect admin.get("/staff").int_at("items.size") == 1
  })
}

test "an admin can't take a role in the galley, or remove themselves" {
  with_server(() => {
    admin = log_in("admin")
    id = admin.get("/me").text_at("id")
    expect admin.put("/staff/{id}/role", `{"role":"medic"}`).status() == 403
    expect admin.delete("/staff/{id}").status() == 403
  })
}

test "a member replaces the password that the admin gave them" {
  with_server(() => {
    change = `{"old_password":"ann password","password":"only ann knows it"}`
    ann = as_user("ann").with_login(hire("ann", "cook").put("/me/password", change))
    expect ann.get("/me").status() == 200
    expect anonymous().post("/login", "name=ann&password=ann+password", :form).status() == 401
  })
}
