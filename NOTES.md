# Notes

## Rules that must always hold
1. A drum's source shares add up to its weight, to the gram, and so does its estimate.
2. What an extraction's drums weigh beyond its boxes' weighed honey is shown as unknown, though extraction losses can hide some unmeasured honey. Only an estimate may credit it to a site. An estimate is kept apart from what was measured, and gives no site and flower less than its measured share.
3. A box earns nothing from a site that it never visited, or a bloom that it missed, even in an estimate.
4. Weight that a box gains, and is weighed as losing before its extraction, counts for no site.
5. Honey from a box that was on a hive during syrup feeding is held until the owner has reviewed it, however late the feeding is recorded, and however many records its extraction is split into. So adding an extraction of a box never lifts a drum's hold, unless that box was put on a hive between the added extraction and the drum's.
6. A buyer is never offered a drum that's held, rejected or short of their flower, and a held or rejected drum is never `likely`.
7. A site is `repaid` or `likely_repaid` only if its income, with the honey that may be sold, covers its costs.
8. Only an owner's request can make a held drum saleable, whatever crews send, in any order or at the same time. A crew's request gets `lifts_hold` only if it would have done that.
9. A crew never erases a record that another account made, or honey from a held, released or rejected drum, whatever else arrives at the same time.
10. A request that gets `lifts_hold`, or an erasure that's refused, changes nothing.
11. Only the owner can review a drum, see money, or erase a bloom, a requirement or a payment.
12. An account has at most one token that works. A request that's still arriving when its token is replaced does nothing.

## Other rules

### Records
- Hives and boxes have to be registered before a record names them. A drum's tag is only used again with `top_up`.
- Flowers' names are compared without case or extra spaces. Tags and sites' names are compared exactly.
- A hive has one move at any instant, and a box has one swap, one weighing and one extraction. A second gets 409.
- A record more than five minutes in the future is refused, apart from a bloom and a feeding's end.
- A feeding with no end goes on until it's ended. One that was ended before `ended_by` was kept has no `ended_by`.
- A weighing is only refused by the empty weight at the time that it's sent, so correcting that weight removes none.
- A request that would lift a hold, and is also wrong in another way, gets that other error, such as `needs_owner`.
- One record has at most 2,000 hives or boxes and 500 drums. A weight is at most ten tonnes, a payment 10,000,000,000 cents, a price 1,000,000 cents a kilogram and a request's body 512 KiB.

### Shares, estimates and returns
- Shares, estimates and holds follow the records as they stand, so a late record changes drums that are already filled.
- A move takes no time: a hive stands at one site until it arrives at the next.
- Time at a site with no recorded bloom earns that site honey with no flower.
- A box that weighs less than its empty weight is empty.
- A weighing at the instant of extraction is of the full box.
- If nobody recorded taking a box off before its extraction, it earns nothing more until its next swap. Until then, its old hive's syrup still holds its honey and spoils it as a sample.
- Syrup at either end of a measured span spoils it as a sample, and syrup from before the span doesn't.
- A span that's no sample is still measured, so its own box gets no expected honey for that time.
- A sample's time on a hive with no recorded site takes its part of the gain, and adds to no site's flow.
- A period's returns count the payments and extractions from `from` up to, but not including, `until`. Honey that's still in boxes isn't counted, and a site's honey value is rounded down to a cent.

### Holds
- A box that goes on or comes off at the very instant that a feeding starts or ends counts as exposed.
- A swap at the instant of an extraction comes after it, so it stops syrup from carrying out of that extraction, and not into it. If its new hive is being fed at that instant, that holds both this extraction and the box's next.
- An owner's late swap or feeding's end lifts a hold if it shows that the honey wasn't exposed, or that the box was refilled.
- A release covers the extractions and the evidence that the owner saw. If those change and syrup is still in it, the drum is held again, even if an extraction was only erased and recorded anew. A rejection stands until the owner releases the drum.

### Waiting
- Extractions, and swaps and feedings that aren't dated after every extraction, are saved or erased one at a time.
- A swap, feeding or extraction has ten minutes to be saved or erased, since a crew's late one is checked against every later drum of its boxes. Should hundreds of other writes be saved during one such check, Postgres can run out of room to track them, and the rest get 503 until it ends.
- Any read but the returns report gets 504 after 30 seconds. A smaller `?limit=` on a list takes less time.
- `GET /healthz` says that the server is up, even if the database isn't.
