// Hives being fed.
import error
import json { Json }
import sql { Row }
import server/db { Page, Tx }
import server/http { Created }
import server/row
import server/verbs { Verbs }
import ./access { Bearer, Member }
import ./api { Added, Paging, Tag, Tags }
import ./equipment
import ./holds { Guarded }
import ./reach { Record }

pub fn add_routes(edit router: http.Router<Bearer>) {
  router.read("GET /feedings", list_feedings)
  router.with(holds.route_options, group => {
    group.change("POST /feedings", add_feeding)
    group.change("POST /feedings/:id/end", end_feeding)
    group.change("DELETE /feedings/:id", erase_feeding)
  })
}

pub type Feed = syrup | pollen
pub Feed is Json
pub Feed is Row

data Feeding is Json, Row {
  id: Int,
  feed: Feed,
  starts_at: Moment,
  ends_at: Moment?,
  hives: List<Text>,
  recorded_by: Int,
  ended_by: Int?,
}

data Filter is http.Query { hive: Tag? = none }

fn list_feedings(_: Member, filter: Filter, paging: Paging) -> Page<Feeding> {
  fed_hives = access.fed_hives()
  var feedings = access.feedings()
  if filter.hive is some(hive) {
    feedings = feedings.where(
      "id in (select fed_hive.feeding_id from {fed_hives} where fed_hive.hive = {hive})"
    )
  }

  rows: sql.Rows<Feeding> = """
    select feeding.*,
      array(select hive from {fed_hives} where feeding_id = feeding.id order by hive) as hives
    from {feedings}
    """
  db.page<Feeding>(rows, "id", paging.page())
}

// With no `ends_at`, the feeding goes on until it's ended.
data NewFeeding is Json { feed: Feed, starts_at: Moment, ends_at: Moment? = none, hives: Tags }
data FedHive is Row { feeding_id: Int, hive: Text }

fn add_feeding(caller: Member, edit tx: Tx, new: NewFeeding) -> Created<Added> {
  api.check_has_happened("starts_at", new.starts_at)
  if new.ends_at is some(ends_at) { check_end(new.starts_at, ends_at) }
  equipment.check_hives(edit tx, new.hives)
  record = Record { kind: :feeding, at: new.starts_at }
  Created(holds.guard(edit tx, caller, record, (same, guarded) => {
    save_feeding(caller, edit same, guarded, new)
  }))
}

fn save_feeding(caller: Member, edit tx: Tx, guarded: Guarded, new: NewFeeding) -> Added {
  ended_by = new.ends_at.map(_ => caller.account_id)
  added = row.required(tx.execute_one<Added>("""
    insert into {access.feedings_to_change(guarded)}
      (feed, starts_at, ends_at, recorded_by, ended_by)
    values ({new.feed}, {new.starts_at}, {new.ends_at}, {caller.account_id}, {ended_by})
    returning id
    """))
  _ = tx.insert_all(
    access.fed_hives(),
    new.hives.map(hive => FedHive { feeding_id: added.id, hive }),
  )
  added
}

data End is Json { ends_at: Moment }
data Timing is Row { id: Int, starts_at: Moment, ends_at: Moment?, ended_by: Int? }

fn end_feeding(caller: Member, edit tx: Tx, id: Int, end: End) {
  timing = error.found(tx.find<Timing>(access.feedings(), id))
  if timing.ends_at is not none and not caller.may_replace_ends() {
    fail error.conflict("that feeding already has an end", code: "already_ended")
  }

  check_end(timing.starts_at, end.ends_at)

  // An end that's moved later bears on drums from where it was.
  record = Record { kind: :feeding_end(id), at: min(end.ends_at, timing.ends_at else end.ends_at) }
  holds.guard(edit tx, caller, record, (same, guarded) => {
    ended = Timing { ..timing, ends_at: end.ends_at, ended_by: caller.account_id }
    same.save(access.feedings_to_change(guarded), timing, ended)
  })
}

fn check_end(starts_at: Moment, ends_at: Moment) {
  if ends_at < starts_at {
    fail error.with_field(error.bad_request("is before starts_at"), "ends_at")
  }
}

fn erase_feeding(caller: Member, edit tx: Tx, id: Int) {
  claim before Tx.must_change(_, _) { Member.check_may_erase(caller, id: id) returned _ }

  caller.check_may_erase(edit tx, access.feedings(), id)
  timing = row.required(tx.find<Timing>(access.feedings(), id))
  record = Record { kind: :erased_feeding(id), at: timing.starts_at }
  holds.guard(edit tx, caller, record, (same, guarded) => {
    same.must_change("delete from {access.feedings_to_change(guarded)} where id = {id}")
  })
}
