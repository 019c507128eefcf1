import keys
import server/scenarios
import ./scenes { add_crew, created, server_keys, with_server }

with scenarios
with Keys, keys.KeyChecks = server_keys()

test "each site has a name of its own" {
  with_server(() => {
    ann = add_crew("ann")
    expect created(scenes.add_site(ann, "Orchard")) == 1
    expect scenes.add_site(ann, "Orchard").text_at("code") == "name_taken"
    expect scenes.add_site(ann, " ").status() == 400
    expect ann.get("/sites").json_at("items") == `[{"id":1,"name":"Orchard"}]`
  })
}
