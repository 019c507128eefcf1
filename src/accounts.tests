import keys
import server/scenarios
import ./scenes { owner, server_keys, with_server }

with scenarios
with Keys, keys.KeyChecks = server_keys()

test "the first owner isn't given a new token, since that couldn't end the one in the setting" {
  with_server(() => {
    reply = owner().post("/accounts/1/token", "")
    expect owner().get("/accounts").status() == 200
    expect reply.status() == 409
  })
}
