# Notes

## Open questions
1. Should a crew be able to make a released drum `clear`? It still can, as by erasing its own feeding, since that lifts no hold. It may then erase that clear drum's extraction, and the owner's reviews go with the drum. A rejected drum can't be lost this way.

## Rules that must always hold
1. A drum's source shares add up to its weight, to the gram.
2. What an extraction's drums weigh beyond its boxes' weighed honey is shown as unknown, and is never credited to a site outside an estimate, which is kept apart from what was measured. Extraction losses can hide some unmeasured honey.
3. A box earns nothing from a site that it never visited.
4. Honey from a box that was on a hive during syrup feeding is held until the owner has reviewed it, however late the feeding is recorded, and however many records its extraction is split into.
5. Adding an extraction of a box never lifts a drum's hold, unless that box was put on a hive between the added extraction and the drum's.
6. A buyer is never offered a drum that's held, rejected or short of their flower.
7. A site has repaid the trip only if its income, with the honey that may be sold, covers its costs.
8. Only the owner can review a drum, see money, or erase a bloom, a requirement or a payment.
9. An account has at most one token that works. A request that's still arriving when its token is replaced does nothing.
10. Only an owner's request can make a held drum saleable, whatever crews send, in any order or at the same time.
11. A crew's request gets `lifts_hold` only if it would have made a held drum saleable, and it then changes nothing.
12. An estimate only reassigns unknown honey: a drum's estimated sources add up to its weight to the gram, and no site and flower has less than its measured share.
13. An estimate never credits a site that none of the drum's boxes visited, or a bloom that they all missed.
14. A held or rejected drum is never `likely`, and its honey never helps a site to be `likely_repaid`.
15. A crew never erases a move, swap, weighing, feeding or extraction that another account recorded.
16. An erasure that's refused changes nothing.
17. A crew never erases honey from a held, released or rejected drum, whatever else arrives at the same time.
18. Weight that a box gains, and is weighed as losing before its extraction, counts for no site.

## Other rules
- Shares, estimates and holds follow the records as they stand, so a late or erased record changes drums that are already filled. An owner's late swap or feeding's end lifts a hold if it shows that the honey wasn't exposed, or that the box was refilled. A late extraction can do so only as rule 5 allows.
- A crew may erase a move, swap, weighing, feeding or extraction whose `recorded_by` is its account, however old the record is and whichever token made it. A feeding belongs to the account that recorded it, whoever ended it.
- Extractions, and swaps and feedings that aren't dated after every extraction, are saved or erased one at a time, so one may wait for another.
- A request that would lift a hold, and is also wrong in another way, gets that other error, such as `needs_owner`.
- A release covers the extractions and the evidence that the owner saw. If those change and syrup is still in it, the drum is held again, even if an extraction was only erased and recorded anew. A rejection stands until the owner releases the drum.
- A feeding with no end goes on until it's ended, and only an owner can then replace its end. A feeding that was ended before `ended_by` was kept has none.
- A box that goes on or comes off at the very instant that a feeding starts or ends counts as exposed.
- A swap at the instant of an extraction comes after it, so it stops syrup from carrying out of that extraction, and not into it. If its new hive is being fed at that instant, that holds both this extraction and the box's next.
- A weighing at the instant of extraction is of the full box.
- If nobody recorded taking a box off before its extraction, it earns nothing more until its next swap, but its hive's syrup still holds it.
- What a new box holds at its first weighing is unknown. So is a gain while its hive had no recorded site, or between two weighings with no time on a hive.
- A box that weighs less than its empty weight is empty. A weighing is only refused by the empty weight at the time that it's sent, so correcting that weight removes none.
- A measured span is no sample if its box met syrup at any instant of it, ends included, and being on a hive is judged as it is for a hold. So if nobody recorded taking a box off before its extraction, its old hive's syrup counts until its next swap. Syrup from before the span doesn't count.
- A span that's no sample is still measured, so its own box gets no expected honey for that time.
- A sample's time on a hive with no recorded site takes its part of the gain, and adds to no site's flow.
- `estimate` is exactly `true` or `false`. Anything else, even an empty value, gets 400.
- A move takes no time: a hive stands at one site until it arrives at the next.
- Time at a site with no recorded bloom earns that site honey with no flower.
- Flowers' names are compared without case or extra spaces. Tags and sites' names are compared exactly.
- Hives and boxes have to be registered before a record names them. A drum's tag is only used again with `top_up`.
- A hive has one move at any instant, and a box has one swap, one weighing and one extraction. A second gets 409.
- A record more than five minutes in the future is refused, apart from a bloom and a feeding's end.
- Erasing an extraction also erases the drums that have no other honey, and their reviews. Their tags are then free.
- A period's returns count the payments and extractions from `from` up to, but not including, `until`. Honey that's still in boxes isn't counted, and a site's honey value is rounded down to a cent.
- A site that hasn't repaid the trip `depends_on_review` if releasing all its held honey would repay it.
- The returns report gets 504 after ten minutes, and any other read after 30 seconds. A shorter period, or a smaller `?limit=` on a list, takes less time.
- A swap, feeding or extraction has ten minutes to be saved or erased, since a crew's late one is checked against every later drum of its boxes. If that takes seconds and other writes keep getting in its way, they wait for it. Should hundreds be saved during one such check, Postgres can run out of room to track them, and the rest get 503 until it ends.
- `GET /healthz` says that the server is up, even if the database isn't.
- One record has at most 2,000 hives or boxes and 500 drums. A weight is at most ten tonnes, a payment 10,000,000,000 cents, a price 1,000,000 cents a kilogram and a request's body 512 KiB.
