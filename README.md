# Which Bloom Made This Honey

This is an HTTP service for a beekeeper who trucks hives from one bloom to the next. The boxes where the bees store honey often stay on through several stops, so it's hard to say what ends up in a drum. The service follows each box, and works out how much each site and bloom gave to every drum.

Crews record moves, box swaps, weights, feedings and extractions, in any order and however late. The owner sees which drums meet a buyer's floral requirement, and which sites repaid the trip. Honey that may have syrup in it is held until the owner has reviewed it. One server is for one business, and it keeps its data in Postgres.

## Trace your first drum
You need Stet, Postgres 14 or later, curl and openssl. From the project's top, build the server and start it on a new development database:

```sh
stet build
export OWNER_TOKEN=$(openssl rand -hex 16)
DATA=$(mktemp -d) kit/bin/with-database tmp/main > server.log 2>&1 &
curl -s --retry 30 --retry-delay 1 --retry-connrefused 127.0.0.1:8080/healthz
```

In the same shell, follow one box from an orchard to a clover field, and into a drum:

```sh
call() { curl -s "127.0.0.1:8080$@" -H "Authorization: Bearer $OWNER_TOKEN"; echo; }
post() { call "$1" -H 'Content-Type: application/json' -d "$2"; }

post /sites '{"name": "Orchard"}'
post /sites '{"name": "Meadow"}'
post /blooms '{"site_id": 1, "flower": "apple", "starts_at": "2026-05-01T00:00:00Z", "ends_at": "2026-05-15T00:00:00Z"}'
post /blooms '{"site_id": 2, "flower": "clover", "starts_at": "2026-05-10T00:00:00Z", "ends_at": "2026-07-01T00:00:00Z"}'
post /hives '{"tags": ["H1"]}'
post /boxes '{"tags": ["B1"], "empty_grams": 5000}'
post /moves '{"at": "2026-05-01T06:00:00Z", "site_id": 1, "hives": ["H1"]}'
post /swaps '{"at": "2026-05-01T06:00:00Z", "boxes": [{"box": "B1", "hive": "H1"}]}'
post /weighings '{"at": "2026-05-01T06:00:00Z", "box": "B1", "grams": 5000}'
post /moves '{"at": "2026-05-11T06:00:00Z", "site_id": 2, "hives": ["H1"]}'
post /weighings '{"at": "2026-06-10T06:00:00Z", "box": "B1", "grams": 21000}'
post /swaps '{"at": "2026-06-14T06:00:00Z", "boxes": [{"box": "B1", "hive": null}]}'
post /extractions '{"at": "2026-06-15T09:00:00Z", "boxes": ["B1"], "drums": [{"drum": "D1", "grams": 17000}]}'
call /drums/D1
```

The box gained 16,000 g in 10 days of apple and 30 days of clover, and the drum got 1,000 g more than any scale saw. So the last reply, with line breaks added, is:

```json
{"tag":"D1","grams":17000,"status":"clear","sources":[
  {"source":"site","site_id":2,"site":"Meadow","flower":"clover","grams":12000},
  {"source":"site","site_id":1,"site":"Orchard","flower":"apple","grams":4000},
  {"source":"unknown","grams":1000}],"extraction_ids":[1],"holds":[]}
```

Now ask the owner's two questions. The drum `meets` a buyer's requirement of 70% clover, and the Meadow has `repaid` a trip that cost $50:

```sh
post /requirements '{"buyer": "Acme", "flower": "clover", "min_percent": 70}'
call /requirements/1/drums
post /payments '{"at": "2026-05-11T06:00:00Z", "site_id": 2, "kind": "cost", "cents": 5000}'
call '/returns?bulk_cents_per_kg=450'
```

When you're done, stop the server with `kill $!`.

For real use, set `DATABASE_URL` and `OWNER_TOKEN`, and run the program by itself. It creates its own tables. `HOST` and `PORT` say where it listens, and `HOSTS` lists the names that it answers to.

## What's proved and what's only tested
Stet proves most of the calculations, for any records that they're given. Getting the right records from the database is only tested. No proof says that the records are true, or takes account of one that was erased. Nor do the proofs rule out a panic, which would fail the one request.

### Proved
**A box's honey**
- A box only has honey from a site where it stood on a hive, and from a flower that was in bloom there then.
- A box holds just the honey that its last weighing showed. Each weighing counts as no heavier than a later one before the extraction, and each gain is then divided by the time at each site and bloom, to within a gram.
- Honey that a box had at one weighing, and at all the later ones, never goes to a site or flower that it only reached afterward.
- A new box's first contents are unknown, and so is a gain with no time on a hive or at no recorded site. So is what a box holds at its first weighing after an extraction, if it has had an hour or less on hives.
- A box has no unknown honey if it began empty, wasn't found with honey in that hour, and was on a hive at a recorded site from then until its last weighing.

All but the first of those suppose that there are no ties: two swaps or weighings of a box at one instant, two moves of a hive, or two blooms at once at a site. The database refuses those.

**A drum's shares**
- A drum only has its boxes' sources, and unknown honey. Its reply shows all its honey from each site and flower, under the right names, and the shares add up to its weight.
- What an extraction's drums weigh beyond its boxes' weighed honey is unknown, and no site gets more than the boxes held of it. Extraction losses can still hide unmeasured honey.
- Each drum of an extraction gets the same mix, to within a gram for each of its drums.

**Holds**
- An extraction's drums have a hold exactly when one of its boxes was on a hive during syrup feeding. Syrup stops counting once the box has been extracted and then put back on a hive.
- A hold's fingerprint is made from its extraction, and from all the feedings that its boxes met and no others. Two extractions never have the same fingerprint.
- A rejected drum may not be sold. Any other may be sold exactly when it has no holds, or its last review names the fingerprints of them all. Its reply shows every hold.

**The owner's reports**
- A drum `meets` a requirement exactly when it may be sold and has at least that percentage of the flower. Neither unknown honey nor another flower's counts.
- A site is `repaid` exactly when it has costs, and its income and saleable honey cover them, at each flower's price. It `depends_on_review` exactly when it's short of them, and releasing its held honey would cover them.
- Of the honey that the report is given, all that was extracted in the period counts, and no other. It's saleable exactly when its drum may be sold.

**Estimates**
- A drum's estimate adds up to its weight, and has at least its measured share of each site and flower. The drum's reply shows the whole estimate.
- An estimate only has sites where one of the drum's boxes stood on a hive, and flowers that were in bloom there then.
- Estimating changes no measured share or hold, and never changes whether a drum may be sold.
- A drum is `likely` exactly when it may be sold and its estimate has at least the required percentage of the flower. A site is `likely_repaid` exactly when it has costs, and its income and estimated saleable honey cover them.

**Who may do what**
- The code that erases a move, swap, weighing, feeding or extraction first makes a check on the caller. That check looks up an account, and only lets that account or an owner through.
- Apart from those five erasures, every `PUT` and `DELETE` route is for an owner alone. So is every route that's named for accounts, reviews, requirements, payments, prices or returns.

### Only tested
- **Finding the records.** That includes when a box was last emptied or refilled, and which honey and last review are each drum's. For the returns, it includes the period's honey, the status of the drum that it's in, and the payments' totals.
- **Crews and holds.** Only an owner can make a held drum saleable, and a crew never erases honey from a held, released or rejected drum. The server checks those rules on each request that could break them.
- **Late records and reviews.** Adding an extraction lifts no hold, unless the box went on a hive in between. A review is saved with just the holds that the owner sent. New evidence changes a fingerprint, which rests on SHA-256.
- **How much an estimate gives each source.** That covers which spans are samples and how their weighings count, the flows, the expected honey, and giving each drum the same mix.
- **The rest of the returns report.** That covers the grams that are shown for each site, using the estimated honey for its estimate, and the estimated verdicts other than `likely_repaid`.
- **Callers.** The server tells who is calling and whether they're an owner, and a replaced token stops working. A crew never erases another account's record, and a refused erasure changes nothing. No reply to a crew depends on payments, prices or buyers.
- **Requests and replies.** A weight that's too low is refused, flowers' names match whatever their case and spaces, and replies are written as JSON.

The tests send examples and random records through the server, in any order and with erasures. They compare its replies with day-by-day models, in src/drawn_season.tests for shares and reports, src/drawn_estimates.tests for estimates, and src/drawn_holds.tests for holds, reviews and refusals. Other tests race two writes, and crash the server as it saves an extraction. The scripts in test/ run seasons of 10,000 hives through the built server.

`stet prove` checks the proofs, and `stet test --scripts` runs the tests. The scripts in slow/ try the slowest requests, and are run by hand, as the top of each one shows.

## How the shares are measured
1. What a box gains between two weighings is divided among the sites and blooms where it stood on a hive, by the time that it spent at each. A weighing counts as no heavier than the box's lightest later one, up to and including the instant of its next extraction. So a loss comes off the newest honey. Weighings are still listed as they were recorded.
2. An extraction stirs its boxes together, so each of its drums gets the same mix. What the drums weigh beyond the boxes' weighed honey is **unknown**. If they weigh less, every share shrinks in proportion. A box that wasn't weighed gives unknown honey, but extraction losses can hide some: each gram that's lost is a gram less shown as unknown.
3. If any of the boxes was on a hive during syrup feeding, all of those drums are **held** for the owner's review. The owner releases or rejects each drum by itself.
4. A box's syrup carries from one of its extractions to the next, and onward, until a recorded swap puts it on a hive. So an extraction that's recorded a drum at a time holds every drum.
5. Only an owner can make a held drum saleable. If a crew's erasure, or its late swap, extraction or end of a feeding, would turn one `clear` or `released`, it gets 409 with the code `lifts_hold` and a message that names the drum. Nothing of it is saved, and the owner has to send it.

So for measured shares, weigh a new box when it first goes on, and every box before it's extracted. Weighing at each move makes them sharper. If a box may have old honey in it when it goes back on, weigh it within an hour. A site has one bloom at a time, so where flowers overlap, record the main one or a name such as "wildflower".

## Estimates from samples
Crews needn't weigh every box. With `?estimate=true`, the boxes that were weighed speak for the rest, in an `estimate` that's kept apart from what was measured.

1. A box's **measured span** runs from a weighing or an extraction to its next weighing. Its gain is spread evenly over its time on a hive. Weighings count as they do for shares, so weight that's later lost is no gain. It's a **sample** unless the box was on a hive during syrup feeding at any instant of it, or it runs from an extraction and has an hour or less on hives.
2. A site's **flow** is the mean rate of gain of the samples that are on hives there at that moment. With no sample, it's zero.
3. An extraction's **expected honey** is the flow that its boxes met since they were last extracted, while on a hive and outside their own measured spans. It goes to the site and flower of that moment.
4. Expected honey replaces the extraction's unknown honey, and each drum gets the same mix. If there's too much, it shrinks in proportion, and if there's too little, the rest stays unknown.

### How crews should sample
- Pick a few boxes in every yard, such as one in ten. Choose ordinary hives, and not just the strongest.
- Weigh each as it goes on, at every move and before it's extracted. One weighing of a new box says nothing, so weigh the same boxes again before they leave the yard.
- Weigh them when a bloom starts or ends too, or its honey is spread over the whole stop.
- Syrup spoils a sample's whole span. Use hives that aren't being fed, or weigh again after the feeder has come off.
- Record the moves and swaps of every box, weighed or not.

## How crews correct a mistake
You can erase any move, swap, weighing, feeding or extraction that your account recorded, however long ago and with whichever token.

1. Find the record's `id`. It's in the reply that you got when you made it, and in its list, such as `GET /weighings?box=B1`.
2. Erase it, as with `DELETE /weighings/12`. You get 204, and shares and estimates follow at once.
3. Make the right record, which can be for the same instant. If you send an `Idempotency-Key`, use a new one.

The whole record goes, so name all of its hives, boxes or drums again. An extraction's drums go with it unless they have other honey. Their tags are then free, so only the drums that stay need `top_up`.

| If you get | Nothing has changed, because |
|-|-|
| 403 | Another account recorded it, as its `recorded_by` shows, so ask them or the owner. A feeding belongs to the account that recorded it, whoever ended it. Only an owner can erase a bloom, a requirement or a payment. |
| 404 | There's no such record, or it has already been erased. |
| 409 `lifts_hold` | A held drum would become saleable, as when you erase the syrup feeding that holds it. Ask the owner to do it. |
| 409 `needs_owner` | One of the extraction's drums is held, released or rejected, even if the extraction only topped it up. The message names the drum. Ask the owner to erase it. |

## Routes
Every route but `GET /healthz` needs a bearer token. Times are RFC 3339, weights are grams and money is cents. A `?` marks a field that may be left out.

| For crews and the owner | Body or reply |
|-|-|
| `POST /sites` | `name` |
| `POST /blooms` | `site_id, flower, starts_at, ends_at` |
| `POST /hives` | `tags` |
| `POST /boxes` | `tags, empty_grams`, which includes frames and comb |
| `POST /moves` | `at, site_id, hives` |
| `POST /swaps` | `at, boxes: [{box, hive}]`, where a null hive takes the box off |
| `POST /weighings` | `at, box, grams`, for the whole box. Under half its empty weight gets 400 |
| `POST /feedings` | `feed` (`syrup` or `pollen`), `hives, starts_at, ends_at?` |
| `POST /feedings/:id/end` | `ends_at`. If it already has an end, a crew gets 409, and an owner replaces it. A listed feeding's `ended_by` is the account that set its end, even if that came with the feeding |
| `POST /extractions` | `at, boxes, drums: [{drum, grams, top_up?}]`, where `grams` is the honey poured in |
| `DELETE /…/:id` | Erases a move, swap, weighing, feeding or extraction. A crew can only erase its own, and an extraction only if all its drums are `clear` |
| `GET /extractions/:id/boxes` | Each box's weighed sources, and its `syrup`: when it could have had any, including what carries from earlier extractions |
| `GET /drums`, `GET /drums/:tag` | A drum's `sources`, `holds` and `status`: `clear`, `held`, `released` or `rejected` |

| For the owner alone | Body or reply |
|-|-|
| `POST /accounts` | `name, role` (`crew` or `owner`) |
| `POST /accounts/:id/token` | A new `token`. The last one stops working, so this also locks out someone who has left. Account 1's token is `OWNER_TOKEN`, so to replace that, change the setting and restart |
| `POST /drums/:tag/reviews` | `decision` (`release` or `reject`), `note`, and the `fingerprints` from the drum's `holds` |
| `POST /requirements` | `buyer, flower, min_percent` |
| `GET /requirements/:id/drums` | Each drum's `verdict`: `meets`, `short`, `held` or `rejected` |
| `POST /payments` | `at, site_id, kind` (`cost`, or `income` such as a pollination fee), `cents, note?` |
| `PUT /prices`, `GET /prices` | `items: [{flower, cents_per_kg}]`, the whole price list |
| `GET /returns?bulk_cents_per_kg=` | Each site's honey, money and `verdict`: `repaid`, `depends_on_review`, `not_repaid` or `no_costs_recorded`. The bulk price is for honey with no price of its own. `from` and `until` choose a period |
| `PUT /boxes/:tag` | `empty_grams` |
| `DELETE /…/:id` | Erases a bloom, requirement or payment |

These take `?estimate=true`, which leaves the rest of the reply and its order as they are. `false` is the default, and any other value, even an empty one, gets 400.

| Route | What it gains |
|-|-|
| `GET /drums`, `GET /drums/:tag` | Each drum's `estimate: {sources}`, with measured and estimated honey added together |
| `GET /requirements/:id/drums` | Each item's `estimate: {flower_grams, verdict}`, with `likely` in place of `meets` |
| `GET /returns` | Each site's `estimate: {saleable_grams, held_grams, rejected_grams, honey_cents, net_cents, verdict}`, with `likely_repaid` in place of `repaid`, and the report's `estimated_unknown_grams` |

`GET` on a collection, such as `/moves`, lists up to 100 `items`. Pass its `next` as `?after=` for more. Blooms and payments can be filtered by `?site_id=`, moves and feedings by `?hive=`, and swaps and weighings by `?box=`. A write that's retried with the same `Idempotency-Key` header is saved once. An error has an `error` message, and may have a `code` and the `field` at fault.

## Limits

### Shares and estimates
- Which honey a box really lost is a guess. The newest is taken off, though the bees may have eaten the oldest.
- A weight that's wrongly low still counts as a loss, and what comes back goes to the box's later stops. Only a new one that's under half the empty weight is refused, so erase any other.
- A box has one empty weight for all time, so correcting it changes the shares of old drums too.
- A refilled box needs no starting weight. If it wasn't really emptied, or went on a hive unrecorded, its later stops get too much. If it has spent an hour or less on hives between its extraction and its next weighing, what it holds then is unknown. Only that first weighing has the hour, even if it's made in the shed.
- The earliest record of a split extraction gets the weighed honey, and the later ones' drums are unknown. So a run should be one record that names all its drums.
- An estimate is no better than its samples. One odd box can speak for a whole yard, and `likely` isn't `meets`.
- Honey from a stop with no samples may be put down to the stops that had them. That happens when those stops' samples expect more than their boxes really gave.

### Holds and erasures
- A crew is only refused for a drum that's held at the time. A wrong record that was made before the drum was held can't be caught this way, and nor can a wrong erasure. If a crew has ended a feeding too early, its `ended_by` shows who did, and the owner can end it again.
- Before an extraction, a crew can erase its own syrup feeding or swap, and nothing shows that it did.
- An extraction that's dated too early, even by a year, is accepted, and misses its boxes' later syrup.
- Once a box has gone back on a hive, the records can't tell old honey from new, so its next fill is judged afresh. Any syrup honey that was left in it isn't held.
- A crew can make a released drum `clear`, as by erasing its own feeding, since that lifts no hold. It may then erase that drum's extraction, and the owner's reviews go with the drum. A rejected drum can't be lost this way.
- An erased record leaves no trace in any list, and an erased drum's reviews go with it.
- Crews can read a review's note, so keep buyers and prices out of it.

### Requests
- An unknown query parameter is ignored. A returns report with `to=` in place of `until=` has no end to its period.
- An invisible character in a flower's name, such as a pasted zero-width space, can make it another flower.
- An erased record that's sent again under its old `Idempotency-Key` gets 201, and isn't saved.
- A crew's late record or erasure can take a minute or more behind hundreds of extractions, and others may wait for it.
- Estimates add about a second to a page of drums with 10,000 hives. But if a run of 2,000 boxes is recorded a drum at a time, its page takes over ten seconds, with or without them.
- There's no limit on the records behind an extraction, and a crew's record of a feeding is never refused for their number. With hundreds of syrup feedings on each of 2,000 boxes, their drum, its page of drums and its period's returns can get 507.

### Sizes that fail
With 10,000 hives in 250 yards, five stops each and boxes that are mixed before extraction, the returns report takes about 10 seconds a season with estimates. It has been tried on four such seasons at once. These are too large:

| What | Worked | Failed |
|-|-|-|
| One extraction's drums times its sources, where a source is one flower at one site. Its drums and its period's report get 507, so make such a run into smaller ones with boxes of their own | 3 million, or 1.3 million with estimates | 5 million, or 2 million with estimates, as in 500 drums with 4,000 sources |
| The weighings of all boxes during the time that an estimate covers. A drum or a report with estimates gets 507 | 800,000 | 1.2 million |
| The sources of every pour in a page of drums. It gets 507, so use a smaller `?limit=` | 500,000 with estimates | 2.5 million, or 1 million with estimates |
| The boxes named by a period's extractions, counting a box each time. The report gets 504 after ten minutes | 1.3 million, in 100 seconds | About 8 million, going by that rate |
