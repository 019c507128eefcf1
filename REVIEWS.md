# Reviews

## 2027-01-08, at a0d4de3
**No bug found.** Some gaps could hurt a user, and are listed below for the owner.

### What I tried
All of it went through the built server, on Postgres.
- 415 random seasons from two crews and the owner, with erasures, top-ups, reviews and many ties, against a model of my own. Every refusal, status and total agreed, and so did the shares and estimates, to within rounding.
- 600 races across two copies of the server: an erasure against another, an extraction, a top-up or a rejection. Also 24 crews at once, and killing the server during an erasure.
- Strangers, other crews, old tokens, repeated requests, and odd ids, names, times and query strings.
- Seven seasons of 20,000 boxes with 1,260,000 weighings, which I loaded by SQL, and a run of 2,000 boxes recorded as 400 extractions.

### For the owner to decide
The worst comes first. Dates are in May 2026, and every box is 5,000 g empty.

1. **Should a crew be able to erase a held or rejected drum?** This is NOTES.md's second open question, but the gap is wider than that and README.md say: the feeding needn't be erased, or be the crew's.
   - A crew puts B on H on the 1st, the owner records syrup on H from the 3rd to the 5th, and the crew extracts B into D6 on the 22nd. The owner rejects D6. The crew erases its extraction and its swap, dates the swap the 11th, and records the drum as `d6`. That drum is `clear` and `meets` 70% clover. D6 gets 404, and no reply shows the rejection.
   - Two requests are enough: erase a held drum's extraction, and record it under another tag with the 2nd typed for the 22nd.
   - Even an honest correction of a rejected drum's tag brings it back as just `held`, without the owner's decision or note. And erasing a released drum deletes the owner's reviews of it.
2. **Should a crew be able to erase the evidence of syrup before the extraction?** With B on H from the 1st and syrup from the 3rd to the 5th, a crew erases its own feeding, or its own swap if the feeding is the owner's. It gets 204, B's drum is later `clear`, and nothing shows the owner that a record was erased. README.md names this.
3. **How soon must a refilled box be weighed?** README.md says that weighing it "as it goes back on" makes what it holds unknown. That's only so if the weighing is dated no later than the swap. S is extracted on the 10th, goes back on in clover on the 12th weighing 8,000 g, and weighs 9,000 g on the 21st. Weighed at the swap's instant, its 4,000 g drum has 1,000 g of clover and is `short` of 70%. Weighed a minute later, it's all clover and `meets`. That minute is a sample too, so an unweighed neighbor's estimate goes from 1,000 g of clover to 4,000 g.
4. **Should a mistyped tag stay held or rejected?** A crew types D4 for a held drum, erases it, and records the right tag. When another crew fills the real D4 with clean honey, it gets 409 `lifts_hold`, though `GET /drums/D4` gets 404. If the mistyped drum was rejected, the clean one is `rejected`, even if the owner records it. NOTES.md has this rule, but the owner can't list such tags.
5. **Is about a million weighings enough for estimates?** With all 20,000 boxes weighed nine times a season, estimates add 3 to 6 s to a drum, and `GET /returns` with estimates and no period gets 507 from the fifth season. With 70 hive scales read every 15 minutes for 180 days, a single drum's estimate gets 507, and there's no way to ask for less. Measured replies still work. README.md doesn't give this limit.
6. **May one crew's erasure stop everyone?** Erasing a one-hive feeding behind those 400 extractions took 31 to 34 s. With 50 extractions waiting for it, reads and weighings waited too, though with 10 they didn't. None failed.
7. **Should an unknown query parameter be refused?** `/returns` with `to=` in place of `until=` silently ignores that end of the period.
8. **Should invisible characters in a flower's name count?** A requirement for "clover" with a pasted zero-width space calls a drum of pure clover `short`.

These limits, which the owner has already accepted, behave as README.md says:
- Losses can hide unweighed honey. A box with 10,000 g of clover and an unweighed box that also stood in apple gave a 10,000 g drum of pure clover, which `meets`.
- A box that spent half its time at an unsampled orchard was estimated as pure clover.
- Syrup honey that's left in a box is `clear` once the box has been back on a hive for a day.
- A 1 g first record of a split extraction makes the other 19,999 g unknown.
