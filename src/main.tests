import server/scenarios { anonymous }
import ./scenes { log_in, with_server }

test "the first admin comes from the settings, and nobody can sign up" with scenarios {
  with_server(() => {
    _ = log_in("admin")
    expect anonymous().post("/login", "name=admin&password=a+wrong+guess", :form).status() == 401
    expect anonymous().post("/join", "name=ann&password=ann+password", :form).status() == 404
  })
}
