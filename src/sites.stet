// The places where hives stand.
import error
import json { Json }
import sql { Row }
import server/db { Page, Tx }
import server/http { Created, SignedIn, Staff }
import server/verbs { Verbs }
import ./access
import ./api { Added, Name, Paging }

pub fn add_routes(edit router: http.Router<Text>) {
  router.read("GET /sites", list_sites)
  router.change("POST /sites", add_site)
}

pub data Site is Json, Row { id: Int, name: Text }

fn list_sites(_: SignedIn<Text>, paging: Paging) -> Page<Site> {
  db.page<Site>(access.sites(), "id", paging.page())
}

data NewSite is Json { name: Name }

fn add_site(_: SignedIn<Text>, edit tx: Tx, new: NewSite) -> Created<Added> {
  added = tx.execute_one<Added>("""
    insert into {access.sites()} (name) values ({new.name})
    on conflict (name) do nothing returning id
    """)
  Created(added else fail error.conflict("a site already has that name", code: "name_taken"))
}
