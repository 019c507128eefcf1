import keys
import tasks
import server/scenarios { TestClient }
import ./database
import ./scenes { created, owner, server_keys, with_server, with_token, with_upgrade }

with scenarios
with Keys, keys.KeyChecks = server_keys()

test "the first owner isn't given a new token, since that couldn't end the one in the setting" {
  with_server(() => {
    reply = owner().post("/accounts/1/token", "")
    expect owner().get("/accounts").status() == 200
    expect reply.status() == 409
  })
}

test "a token that the first owner was given by an older build no longer works" {
  old_token: Sql = "update account set token_hash = sha256('an-old-token')"
  with_upgrade(database.end_first_owners_stored_token, [old_token], () => {
    expect with_token("old", "an-old-token").get("/sites").status() == 401
  })
}

// The first owner, another owner and a member of the crew.
type AccountId = Int where 1 <= it <= 3

test "of all the tokens that an account has had, just the latest works" (asked: [AccountId; 8]) {
  set_time_limit(5m)
  with_server(() => {
    for role in ["owner", "crew"] {
      _ = created(
        owner().post("/accounts", json.object().put("name", role).put("role", role).finish())
      )
    }

    var holders: List<List<TestClient>> = [[owner()], [], []]
    for id in asked {
      reply = owner().post("/accounts/{id}/token", "")
      if id != 1 { expect reply.status() == 201 }
      if reply.status() == 201 {
        holders[id - 1].push(with_token("{id}", reply.text_at("token")))
      }

      for clients in holders {
        for at, client in clients {
          expect client.get("/sites").status() == if at == clients.size - 1 { 200 } else { 401 }
        }
      }
    }
  })
}

test "a request that began before its token was ended does nothing afterward" {
  (role, path, body) = each(
    ("owner", "/accounts/2/token", `{}`),
    ("owner", "/accounts", `{"name":"spare","role":"owner"}`),
    ("crew", "/sites", `{"name":"Orchard"}`),
  )

  with_server(() => {
    // The library signs a request in again only if it has waited for three seconds.
    leaver = scenes.add_account("leaver", role).with_slow_body(2s)
    statuses = tasks.map_index(2, i => {
      if i == 0 { return leaver.post(path, body).status() }
      scenarios.wait(1s)
      owner().post("/accounts/2/token", "").status()
    })

    expect statuses == [401, 201]
  })
}
