// Accounts and their tokens, through the routes.
import random
import sql { Sql }
import tasks
import server/scenarios { TestClient }
import ./main {
  add_centers, add_manager, add_planner, admin, issue_token, new_account, set_up_example, submit,
  with_server, with_stored_rows, with_token,
}

with scenarios

test "a manager has a center, and a planner has none" {
  with_server(() => {
    add_centers(["bay"])
    for body in [
      `{"name":"Ann","role":"manager"}`,
      `{"name":"Ann","role":"manager","center":"hill"}`,
      `{"name":"Ann","role":"planner","center":"bay"}`,
    ] {
      expect admin().post("/accounts", body).status() == 400
    }

    expect add_planner("Pat").get("/accounts").json_at("items")
      == `[{"id":1,"name":"Pat","role":"planner","token_issued_by":"admin"}]`
  })
}

test "only planners hand out tokens, and one ends when it's replaced or its account is deleted" {
  with_server(() => {
    add_centers(["bay", "hill"])
    (bay, hill) = (add_manager("bay"), add_manager("hill"))
    expect bay.post("/accounts/2/token", "").status() == 403
    expect hill.post("/accounts", `{"name":"Me","role":"planner"}`).status() == 403

    expect admin().post("/accounts/1/token", "").status() == 201
    expect admin().delete("/accounts/2").status() == 204
    expect bay.get("/accounts").status() == 401 and hill.get("/accounts").status() == 401
  })
}

test "a token outlasts the planner who issued it, until it's replaced" {
  with_server(() => {
    pat = add_planner("pat")
    id = new_account(pat, "Sam")
    sam = issue_token(pat, id)

    expect admin().delete("/accounts/1").status() == 204
    expect pat.get("/accounts").status() == 401 and sam.get("/accounts").status() == 200
    expect admin().post("/accounts/{id}/token", "").status() == 201
    expect sam.get("/accounts").status() == 401
  })
}

// ## Who issued a token

test "an account shows who issued its token, even after they're deleted" {
  with_server(() => {
    set_up_example()
    pat = add_planner("Pat")
    for center in ["bay", "hill"] { _ = new_account(pat, center, center) }

    seen = issue_token(pat, 2)
    expect admin().get("/accounts").json_at("items")
      == `[{"id":1,"name":"Pat","role":"planner","token_issued_by":"admin"},`
        + `{"id":2,"name":"bay","role":"manager","center":"bay","token_issued_by":"1"},`
        + `{"id":3,"name":"hill","role":"manager","center":"hill"}]`

    expect admin().delete("/accounts/1").status() == 204
    expect admin().get("/accounts").text_at("items.0.token_issued_by") == "1"
    expect submit(seen, "bay", 5).status() == 204

    _ = issue_token(admin(), 2)
    expect admin().get("/accounts").text_at("items.0.token_issued_by") == "admin"
    expect submit(seen, "bay", 5).status() == 401
  })
}

test "a token from before issuers were recorded has an unknown one, until it's replaced" {
  inserts: List<Sql> = [
    "insert into account (name, role, token_hash) values ('Pat', 'planner', sha256('old'))",
    "insert into account (name, role) values ('Sam', 'planner')",
  ]
  with_stored_rows(:before_issuers, inserts, () => {
    expect admin().get("/accounts").json_at("items")
      == `[{"id":1,"name":"Pat","role":"planner","token_issued_by":"unknown"},`
        + `{"id":2,"name":"Sam","role":"planner"}]`

    _ = issue_token(issue_token(admin(), 2), 1)
    expect admin().get("/accounts").text_at("items.0.token_issued_by") == "2"
  })
}

test "a token that an older copy of the server has replaced isn't put down to the last issuer" {
  inserts: List<Sql> = [
    """
      insert into account (name, role, issuer, issued_hash, token_hash)
      values ('Pat', 'planner', 'admin', sha256('first'), sha256('second'))
      """,
  ]
  with_stored_rows(:current, inserts, () => {
    expect admin().get("/accounts").text_at("items.0.token_issued_by") == "unknown"
  })
}

data Listed is json.Json { id: Int, token_issued_by: Text? }
data Listing is json.Json { items: List<Listed> }

// Planners add, delete and issue tokens to each other and themselves, and two may issue at once.
test "each token that works is listed under the planner who was shown it" (seed: u64) {
  set_time_limit(120s)
  with_server(() => {
    var rng = random.new(seed), ids = List<Int>()
    var shown = List<(Text, Int, TestClient)>()  // Who was shown each token, and whose it is.
    var callers: List<(Text, TestClient)> = [("admin", admin())]
    for _ in 0..15 {
      issuers = [callers[rng.below(callers.size)], callers[rng.below(callers.size)]]
      caller = issuers[0].1
      if ids.is_empty() or rng.below(4) == 0 {
        ids.push(new_account(caller, "Pat"))
      } else if rng.below(5) == 0 {
        expect caller.delete("/accounts/{ids.remove(rng.below(ids.size))}").status() == 204
      } else {
        id = ids[rng.below(ids.size)]
        replies =
          tasks.map_index(1 + rng.below(2), i => issuers[i].1.post("/accounts/{id}/token", ""))
        expect replies.any(reply => reply.status() == 201)
        for i, reply in replies {
          if reply.status() == 401 { continue }  // The other had just replaced this caller's token.
          shown.push((issuers[i].0, id, with_token("account {id}", reply.text_at("token"))))
        }
      }

      shown.retain(((_, _, holder)) => holder.get("/centers").status() == 200)
      expect json.decode<Listing>(admin().get("/accounts").body).items == ids.map(id => Listed {
        id,
        token_issued_by: shown.first_where(token => token.1 == id).map(token => token.0),
      })

      callers.truncate(1)
      for (_, id, holder) in shown { callers.push(("{id}", holder)) }
    }
  })
}
