import keys
import server/scenarios
import ./scenes {
  add_crew, bad_field, created, equipped_crew, owner, post_bloom, post_site, server_keys,
  with_server,
}

with scenarios
with Keys, keys.KeyChecks = server_keys()

test "each site has a name of its own" {
  with_server(() => {
    ann = add_crew("ann")
    expect created(post_site(ann, "Orchard")) == 1
    expect post_site(ann, "Orchard").text_at("code") == "name_taken"
    expect post_site(ann, " ").status() == 400
    expect ann.get("/sites").json_at("items") == `[{"id":1,"name":"Orchard"}]`
  })
}

test "a site has one bloom at a time" {
  with_server(() => {
    crew = equipped_crew()
    apple = created(post_bloom(crew, 1, "apple", 1, 10))
    expect post_bloom(crew, 1, "dandelion", 9, 10).text_at("code") == "blooms_overlap"
    expect post_bloom(crew, 1, "dandelion", 10, 20).status() == 201
    expect post_bloom(crew, 2, " White  Clover", 1, 10).status() == 201
    expect crew.get("/blooms?site_id=2").text_at("items.0.flower") == "white clover"

    expect owner().delete("/blooms/{apple}").status() == 204
    expect post_bloom(crew, 1, "dandelion", 9, 10).status() == 201
  })
}

test "a bloom needs a site, a flower and some time" {
  with_server(() => {
    crew = equipped_crew()
    expect bad_field(post_bloom(crew, 9, "apple", 1, 10)) == "site_id"
    expect bad_field(post_bloom(crew, 1, "\u{a0}", 1, 10)) == "flower"
    expect bad_field(post_bloom(crew, 1, "apple", 10, 10)) == "ends_at"
  })
}
