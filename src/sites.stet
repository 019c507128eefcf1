// The places where hives stand, and what blooms there.
import error
import json { Json }
import sql { Row }
import server/db { Page, Tx }
import server/http { Created }
import server/verbs { Verbs }
import ./access { Bearer, Member, Owner }
import ./api { Added, Name, Paging }

pub fn add_routes(edit router: http.Router<Bearer>) {
  router.read("GET /sites", list_sites)
  router.change("POST /sites", add_site)
  router.read("GET /blooms", list_blooms)
  router.change("POST /blooms", add_bloom)
  router.change("DELETE /blooms/:id", erase_bloom)
}

pub data Site is Json, Row { id: Int, name: Text }

fn list_sites(_: Member, paging: Paging) -> Page<Site> {
  db.page<Site>(access.sites(), "id", paging.page())
}

pub fn names(edit tx: Tx) -> Map<Int, Text> {
  Map.of(tx.all<Site>("select id, name from {access.sites()}"), site => (site.id, site.name))
}

data NewSite is Json { name: Name }

fn add_site(_: Member, edit tx: Tx, new: NewSite) -> Created<Added> {
  added = tx.execute_one<Added>("""
    insert into {access.sites()} (name) values ({new.name})
    on conflict (name) do nothing returning id
    """)
  Created(added else fail error.conflict("a site already has that name", code: "name_taken"))
}

// Fails with 400 unless a request's `site_id` is a site's.
pub fn check_site(edit tx: Tx, id: Int) {
  _ = error.check_field("site_id", tx.find<Site>(access.sites(), id), "isn't a site")
}

data BloomRecord is Json, Row {
  id: Int,
  site_id: Int,
  flower: Text,
  starts_at: Moment,
  ends_at: Moment,
}

pub data SiteFilter is http.Query { site_id: Int? = none }

fn list_blooms(_: Member, filter: SiteFilter, paging: Paging) -> Page<BloomRecord> {
  var blooms = access.blooms()
  if filter.site_id is some(site_id) { blooms = blooms.where("site_id = {site_id}") }
  db.page<BloomRecord>(blooms, "id", paging.page())
}

data NewBloom is Json { site_id: Int, flower: api.Flower, starts_at: Moment, ends_at: Moment }

fn add_bloom(_: Member, edit tx: Tx, new: NewBloom) -> Created<Added> {
  if new.ends_at <= new.starts_at {
    fail error.with_field(error.bad_request("must be after starts_at"), "ends_at")
  }

  check_site(edit tx, new.site_id)
  added = tx.execute_one<Added>("""
    insert into {access.blooms()} (site_id, flower, starts_at, ends_at)
    values ({new.site_id}, {api.flower_key(new.flower)}, {new.starts_at}, {new.ends_at})
    on conflict do nothing returning id
    """)
  Created(
    added
      else fail error.conflict("the site has another bloom at that time", code: "blooms_overlap")
  )
}

fn erase_bloom(_: Owner, edit tx: Tx, id: Int) {
  tx.must_change("delete from {access.blooms()} where id = {id}")
}
