# Reviews

## 2027-01-08, at a0d4de3
**No bug found.** Some gaps could hurt a user, and are listed below for the owner.

### What I tried
All of it went through the built server, on Postgres.
- 415 random seasons from two crews and the owner, with erasures, top-ups, reviews and many ties, against a model of my own. Every refusal, status and total agreed, and so did the shares and estimates, to within rounding.
- 600 races across two copies of the server: an erasure against another, an extraction, a top-up or a rejection. Also 24 crews at once, and killing the server during an erasure.
- Strangers, other crews, old tokens, repeated requests, and odd ids, names, times and query strings.
- Seven seasons of 20,000 boxes with 1,260,000 weighings, which I loaded by SQL, and a run of 2,000 boxes recorded as 400 extractions.

### For the owner to decide
The worst comes first. Dates are in May 2026, and every box is 5,000 g empty.

1. **Should a crew be able to erase a held or rejected drum?** This is NOTES.md's second open question, but the gap is wider than that and README.md say: the feeding needn't be erased, or be the crew's.
   - A crew puts B on H on the 1st, the owner records syrup on H from the 3rd to the 5th, and the crew extracts B into D6 on the 22nd. The owner rejects D6. The crew erases its extraction and its swap, dates the swap the 11th, and records the drum as `d6`. That drum is `clear` and `meets` 70% clover. D6 gets 404, and no reply shows the rejection.
   - Two requests are enough: erase a held drum's extraction, and record it under another tag with the 2nd typed for the 22nd.
   - Even an honest correction of a rejected drum's tag brings it back as just `held`, without the owner's decision or note. And erasing a released drum deletes the owner's reviews of it.
2. **Should a crew be able to erase the evidence of syrup before the extraction?** With B on H from the 1st and syrup from the 3rd to the 5th, a crew erases its own feeding, or its own swap if the feeding is the owner's. It gets 204, B's drum is later `clear`, and nothing shows the owner that a record was erased. README.md names this.
3. **How soon must a refilled box be weighed?** README.md says that weighing it "as it goes back on" makes what it holds unknown. That's only so if the weighing is dated no later than the swap. S is extracted on the 10th, goes back on in clover on the 12th weighing 8,000 g, and weighs 9,000 g on the 21st. Weighed at the swap's instant, its 4,000 g drum has 1,000 g of clover and is `short` of 70%. Weighed a minute later, it's all clover and `meets`. That minute is a sample too, so an unweighed neighbor's estimate goes from 1,000 g of clover to 4,000 g.
4. **Should a mistyped tag stay held or rejected?** A crew types D4 for a held drum, erases it, and records the right tag. When another crew fills the real D4 with clean honey, it gets 409 `lifts_hold`, though `GET /drums/D4` gets 404. If the mistyped drum was rejected, the clean one is `rejected`, even if the owner records it. NOTES.md has this rule, but the owner can't list such tags.
5. **Is about a million weighings enough for estimates?** With all 20,000 boxes weighed nine times a season, estimates add 3 to 6 s to a drum, and `GET /returns` with estimates and no period gets 507 from the fifth season. With 70 hive scales read every 15 minutes for 180 days, a single drum's estimate gets 507, and there's no way to ask for less. Measured replies still work. README.md doesn't give this limit.
6. **May one crew's erasure stop everyone?** Erasing a one-hive feeding behind those 400 extractions took 31 to 34 s. With 50 extractions waiting for it, reads and weighings waited too, though with 10 they didn't. None failed.
7. **Should an unknown query parameter be refused?** `/returns` with `to=` in place of `until=` silently ignores that end of the period.
8. **Should invisible characters in a flower's name count?** A requirement for "clover" with a pasted zero-width space calls a drum of pure clover `short`.

These limits, which the owner has already accepted, behave as README.md says:
- Losses can hide unweighed honey. A box with 10,000 g of clover and an unweighed box that also stood in apple gave a 10,000 g drum of pure clover, which `meets`.
- A box that spent half its time at an unsampled orchard was estimated as pure clover.
- Syrup honey that's left in a box is `clear` once the box has been back on a hive for a day.
- A 1 g first record of a split extraction makes the other 19,999 g unknown.

## 2027-01-08, second review, at fe45414
**One bug found.** I looked where the review above didn't, and its eight questions still stand.

### Bug: one season's returns report gets 507 if the business has many yards
**Input.** 10,000 hives, which is the size that README.md gives, in yards of 40. It's one season, all sent through the routes, and day 0 is April 30, 2026.
- Each of the 250 yards makes five stops of 30 days, so there are 1,250 sites. Each site has two blooms of 15 days.
- On day 0 each hive gets two boxes, which are 5,000 g empty. One box in ten weighs 5,000 g then, and 4,000 g more at the end of each stop. Nothing is fed.
- The 20,000 boxes are shuffled, as if stacked in one shed. From day 151 they're extracted in ten daily runs of 2,000, and each run is one record of 133 drums of 300,000 g.
- The owner sends `GET /returns?bulk_cents_per_kg=400&estimate=true`.

**The right answer** is 200, with about 319,200 g estimated for each site, as it is with half as many yards. Which sites repaid the trip is one of SPEC.md's two questions. Every record is within the limits, and the crews sampled as README.md says. The only 507 that README.md names needs hundreds of feedings.

**What it did.** After about 15 s it gave 507, "this needs more than a request's memory limit of 268435456 bytes: ask for less at a time". It did so each time. A shorter period doesn't answer the question, since it sets only part of the season's honey against the costs. This isn't question 5 above, as there are only 12,000 weighings.

| Changed from that input | Measured | With estimates |
|-|-|-|
| Nothing | 200 | **507** |
| Every box is weighed, on days 0 and 150 only | **507** | **507**, even for five days of extractions |
| Two seasons, and no period | **507** | **507** |
| Runs of 300 boxes | 200 | **507** |
| 6,000 hives in yards of 24, and runs of 1,500 | 200 | **507** |
| 5,000 hives | 200 | 200 |
| Boxes aren't shuffled, even over three seasons | 200 | 200 |

Single drums and pages of drums still worked, and no record was lost.

### What else I tried
All of it went through the built server, and showed no bug.
- Upgrading a database from 3b64c7a, with held, released, rejected and topped-up drums. Also a dump and restore, and seven Postgres settings, such as another time zone and date style.
- 2,000 payments and top-ups, retried under their keys while the database's connections were being cut. Each was saved once. Also one key from two crews, on two routes, and 32 times from 16 callers at once.
- 150 races of a release against a crew's late feeding, which all left the drum held, and 64 price lists from 8 callers at once.
- Full pages of the largest moves, swaps, feedings and extractions, and paging through tags such as `-`, `007` and `null`.
- Misspelled and repeated fields, the years 0 and 9999, flowers in other scripts, and a crew's `HEAD` requests and odd paths to the owner's routes.

### For the owner to decide
The worst comes first. Dates are in 2026. Each box is 5,000 g empty, goes on in apple on May 1 at that weight, and moves to clover on May 11.

1. **Should a weight that falls and comes back change a box's flowers?** It follows README.md's rule, since a loss comes out of every source and a gain goes to the current one. But the more often a box is weighed, the more of its honey goes to its last stop, and this shows as measured.
   - A box weighs 15,000 g on May 11, and gains nothing in clover. For 30 days it weighs 15,500 g each evening and 15,000 g each night. Its 10,000 g of apple honey is shown as 7,687 g of clover, and `meets` 70%.
   - On a hive scale that's read every 15 minutes, and is off by at most 20 g, the same box is 8,575 g of clover.
   - One dropped digit is enough. A box weighs 13,000 g on May 11 and 12, and 15,000 g on the 21st, so it's 20% clover. With 1,300 g typed on the 12th, it's pure clover and `meets`. A weight that far under the empty box's gets no warning.
2. **Should a crew be able to end the owner's feeding in the past, with no trace?** The owner records syrup from April 25 with no end. Before the extraction, a crew ends it on April 26, and the drum is `clear`. The feeding still shows only the owner's `recorded_by`, and the owner's own end gets 409. README.md names wrong records, but this one doesn't say who made it.
3. **Should an extraction be accepted before its box was ever on a hive?** A box meets syrup on May 3, and a crew types 2025 for its extraction on May 22. That gets 201, and the drum is `clear`, with all its honey unknown.
4. **Should a new empty weight change old drums?** A drum `meets` 70% clover with 7,000 g of 10,000 g. If the box later gets lighter frames, and the owner sets it to 4,000 g, that drum has 6,364 g and is `short`. A box can't have one empty weight until a date, and another after it.
5. **Should a repeat of an erased record get 201?** A crew erases a weighing, and sends it again under its first `Idempotency-Key`. It gets 201 with the erased id, and nothing is saved. README.md does say to use a new key.
6. **May crews read a review's note?** `GET /drums/:tag` shows it to them, and README.md doesn't warn an owner who might write a buyer or a price there.
