// Loads the parts of a `Field`, with just the records that bear on the time from `since` to
// `until`.
import sql { Row }
import server/db { Tx }
import ./access
import ./feedings { Feed }
import ./history { Arrival, Bloom, Feeding }

data HiveArrival is Row { hive: Text, arrival: Arrival }

// Each hive's arrivals begin with the one that was current at `since`.
pub fn load_arrivals(
  edit tx: Tx,
  hives: [Text],
  since: Moment,
  until: Moment,
) -> Map<Text, List<Arrival>> {
  arrivals = tx.all<HiveArrival>("""
    select arrival.hive, arrival.at, move.site_id
    from unnest({hives}::text[]) as wanted (hive)
    join {access.arrivals()} on arrival.hive = wanted.hive
    join {access.moves()} on move.id = arrival.move_id
    where arrival.at <= {until} and arrival.at >= coalesce(
      (select max(earlier.at) from {access.arrivals()} earlier
        where earlier.hive = wanted.hive and earlier.at <= {since}),
      '-infinity')
    """)

  var by_hive = Map<Text, List<Arrival>>()
  for each in arrivals { by_hive.get_or_insert(each.hive, []).push(each.arrival) }
  by_hive
}

data HiveFeeding is Row { hive: Text, feeding: Feeding }

pub fn load_syrup(
  edit tx: Tx,
  hives: [Text],
  since: Moment,
  until: Moment,
) -> Map<Text, List<Feeding>> {
  syrup = tx.all<HiveFeeding>("""
    select fed_hive.hive, feeding.id, feeding.starts_at, feeding.ends_at
    from {access.fed_hives()} join {access.feedings()} on feeding.id = fed_hive.feeding_id
    where fed_hive.hive = any({hives}) and feed = {Feed.syrup}
      and starts_at <= {until} and (ends_at is null or ends_at >= {since})
    order by feeding.id
    """)

  var by_hive = Map<Text, List<Feeding>>()
  for each in syrup { by_hive.get_or_insert(each.hive, []).push(each.feeding) }
  by_hive
}

data SiteBloom is Row { site_id: Int, bloom: Bloom }

pub fn load_blooms(
  edit tx: Tx,
  site_ids: [Int],
  since: Moment,
  until: Moment,
) -> Map<Int, List<Bloom>> {
  blooms = tx.all<SiteBloom>("""
    select site_id, flower, starts_at, ends_at from {access.blooms()}
    where site_id = any({site_ids}) and starts_at <= {until} and ends_at >= {since}
    """)

  var by_site = Map<Int, List<Bloom>>()
  for each in blooms { by_site.get_or_insert(each.site_id, []).push(each.bloom) }
  by_site
}
