import server/scenarios { anonymous }
import /src/scenes { with_galley }

with scenarios

test "logging out ends one member's session, and a health check needs none" {
  with_galley(galley => {
    expect galley.steward.post("/logout", "").status() == 204
    expect galley.steward.get("/me").status() == 401
    expect galley.cook.get("/me").status() == 200
    expect anonymous().get("/healthz").status() == 200
  })
}
