# Notes

## Open questions
- **Does syrup follow a box past its extraction?** Here it doesn't. Extraction empties the box, and its next fill is judged afresh.
- **Can a review end a hold?** Here the owner may release or reject a held drum. "Always held" is read as "never sold unseen", and not as "never sold".
- **Should a sample speak for the boxes beside it?** Here it doesn't. A box that wasn't weighed gives unknown honey.
- **How much did an unweighed box give?** Only the drums' weight tells. Unknown is what they weigh beyond the weighed honey, so honey that's lost in extraction hides as much unknown honey. Weighing every box before extraction avoids that.
- **What if two flowers bloom at a site at once?** A weight can't tell them apart, so a site has one bloom at a time. Record the main one, or a name such as "wildflower".

## Rules that must always hold
1. A drum's source shares add up to its weight, to the gram.
2. Honey that nobody measured is shown as unknown, and is never credited to a site.
3. A box earns nothing from a site that it never visited.
4. Honey from a box that was on a hive during syrup feeding is held until the owner has reviewed it, however late the feeding is recorded.
5. A buyer is never offered a drum that's held, rejected or short of their flower.
6. A site has repaid the trip only if its income, with the honey that may be sold, covers its costs.
7. Only the owner can review a drum, erase a record or see money.

## Other rules
