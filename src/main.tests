import server/scenarios { anonymous }
import ./scenes { add_crew, owner, server_keys, with_server }

with scenarios
with Keys, KeyChecks = server_keys()

test "only the owner hands out tokens, and a new token ends the last one" {
  with_server(() => {
    ann = add_crew("ann")
    expect ann.get("/sites").status() == 200 and anonymous().get("/sites").status() == 401
    expect owner().get("/accounts").json_at("items.1") == `{"id":2,"name":"ann","role":"crew"}`
    expect ann.post("/accounts/2/token", "").status() == 403
    expect owner().post("/accounts/2/token", "").status() == 201
    expect ann.get("/sites").status() == 401
  })
}
