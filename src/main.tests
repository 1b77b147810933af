// These tests run the real server beside an empty database, on a simulated network and clock.
import json
import keys { FakeKeys }
import server/db { Schema }
import server/scenarios { TestClient, anonymous, as_user }
import server/test_db

with scenarios

const admin_token: Str = "the admin's token for tests"

// The test database accepts any client, so its password is empty.
with Keys, KeyChecks =
  FakeKeys.with_keys([("DATABASE_URL", "".bytes), ("ADMIN_TOKEN", admin_token.bytes)])

fn with_server(scene: fn()) { test_db.run(main, database.Migrations.steps, scene) }

fn with_token(name: Str, token: Str) -> TestClient {
  as_user(name).with_header("authorization", "Bearer {token}")
}

fn admin() -> TestClient { with_token("admin", admin_token) }

fn add_centers(codes: [Str]) {
  for code in codes {
    expect admin().put("/centers/{code}", json.object().put("name", code).finish()).status() == 204
  }
}

fn add_manager(center: Str) -> TestClient {
  body = json.object().put("name", center).put("role", "manager").put("center", center).finish()
  id = admin().post("/accounts", body).int_at("id")
  with_token(center, admin().post("/accounts/{id}/token", "").text_at("token"))
}

// ## Centers

test "a center needs a planner, a plain code and a name" {
  with_server(() => {
    expect anonymous().put("/centers/bay", `{"name":"Bay"}`).status() == 401
    expect admin().put("/centers/Bay", `{"name":"Bay"}`).status() == 404
    expect admin().put("/centers/bay", `{"name":""}`).status() == 400
    expect admin().put("/centers/bay", `{"name":"Bay"}`).status() == 204
  })
}

// ## Accounts

test "a manager has a center, and a planner has none" {
  with_server(() => {
    add_centers(["bay"])
    for body in [
      `{"name":"Ann","role":"manager"}`,
      `{"name":"Ann","role":"manager","center":"hill"}`,
      `{"name":"Ann","role":"planner","center":"bay"}`,
    ] {
      expect admin().post("/accounts", body).status() == 400
    }

    id = admin().post("/accounts", `{"name":"Pat","role":"planner"}`).int_at("id")
    pat = with_token("pat", admin().post("/accounts/{id}/token", "").text_at("token"))
    expect pat.get("/accounts").json_at("items") == `[{"id":1,"name":"Pat","role":"planner"}]`
  })
}

test "only planners hand out tokens, and one ends when it's replaced or its account is deleted" {
  with_server(() => {
    add_centers(["bay", "hill"])
    (bay, hill) = (add_manager("bay"), add_manager("hill"))
    expect bay.post("/accounts/2/token", "").status() == 403
    expect hill.post("/accounts", `{"name":"Me","role":"planner"}`).status() == 403

    expect admin().post("/accounts/1/token", "").status() == 201
    expect admin().delete("/accounts/2").status() == 204
    expect bay.get("/accounts").status() == 401 and hill.get("/accounts").status() == 401
  })
}
