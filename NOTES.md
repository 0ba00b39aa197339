# Notes

## Open questions about the spec
None.

## Rules that must always hold
1. A batch never ranks above its lowest-graded ingredient, however often the cuttings were sold or mixed.
2. Every cutting comes from an inspected plot, and no harvest is accepted beyond what that plot could plausibly yield.
3. Each graft uses exactly one cutting of each kind, and no cutting is used twice.
4. Labels never outnumber surviving vines, and no number is issued twice. After a restore, that relies on the operator setting `LABELS_FROM`.
5. Nobody certifies a batch whose mother plot they own or inspected.
6. A certifier's order is lifted only by what it asked for or on appeal, and nobody hears an appeal against their own order.
7. Nobody else spends my cuttings, and other growers can't see my records.
8. A buyer is told the varieties of the mother plots, and gets just the cuttings that they asked for.
9. Whatever is declared or found is dated by the server's clock, so nothing can be backdated into another season. The only exception is a visit during April that corrects the ended season's.
10. However long a plot's or a batch's history is, an official's finding, downgrade or retest is still accepted. The exception is a full server, whose reserve is too small for a very long history, such as hundreds of long findings. That gets 507.
11. Nobody with a stake in a plot can record a finding that improves its cuttings' grades or makes a label valid.
12. No expired cutting is ever grafted, however it was sold or mixed.
13. Only members admitted at the time declare purchases.
14. Only valid labels are delivered, and no label is ever out in two deliveries at once.
15. A label that's out is never surrendered, and always counts against its batch's survivors.
16. An official's search by plot misses no lot, batch or delivery that comes from it, however the cuttings were sold or mixed.
17. Only its owner corrects a harvest, and the count that was first declared is never lost.
18. A correction changes the count of no other lot, and of no purchase, batch or series.
19. A search by plot gets 200 only for a registered plot.
20. No finding, downgrade or retest is refused for having a new idempotency key.
21. A corrected visit changes no other season's grades or yield, and lets nobody add cuttings to an ended season.

## Other rules
- A finding is never edited or removed. A new one corrects it.
- A plot never changes hands. A registrar may remove one only before its first finding, so one that was registered to the wrong owner can't be put right after that.
- An account can't be deleted, since the register has to say who did what.
- A pending purchase reserves nothing. The seller's stock is looked at when they confirm it.
- A pending purchase shows no variety, grade or `use_by`. The buyer only sees those in their new lot, when the sale is final.
- An admitted member who has a lot's id may ask to buy from it, and so learns that it exists and who owns it.
- A lot that's used up or expired still admits its owner as a buyer.
- A bundle's parts may differ in how their variety is typed, and it takes the first part's spelling.
- A harvest or a confirmed purchase can't be withdrawn, though a harvest's count can be corrected.
- A correction can't go below the cuttings that were already grafted, bundled or sold (rule 3). It can't raise a count once the season has ended (rule 9), or past the plot's yield (rule 2), and the season is looked at first.
- A lower count is accepted even if the season's total stays over the yield, or two harvests that are both too large could never be put right. Their cuttings stay unfit until the total fits.
- An expired harvest can still be lowered, since its batches' grades depend on it.
- Labels that are suspended or withdrawn can't be declared delivered, even if their vines left earlier, or their delivery was returned by mistake.
- A withdrawn label is valid again if its batch regains the grade. A surrendered one never is.
- A certifier can't take back their own order. The grower has to appeal.
- One negative test clears all of that season's earlier positives for its disease, and all of those from the 720 hours before it, even if they were saved before that was the rule.
- A count of survivors can be replaced at any time, by any number from the labels that haven't been handed back up to the grafts.
- Plots' references are compared as they're spelled, so AB12 and AB0012 are two plots, each with its own yield.
- Material doesn't step down a grade with each generation. A plot's grade is the grade that its cuttings may claim.
- An office with one certifier can't settle an appeal.
- Officials are trusted not to flood a plot or a batch. The registrar can dismiss one who does.
- A lost password can't be reset, and `REGISTRAR_PASSWORD` only sets a registrar's first one.
- A registrar can't be dismissed.
- A request that's of the wrong kind, mixes materials or confirms a settled purchase gets that 409, even if a lot has also expired. Otherwise its lots are looked at in turn, and the first that's expired or short gives the refusal.
- A delivery's `first` may be any integer. One that's no label's number, such as 0, gets 404 and not 400.
- Returned deliveries count toward a grower's 100,000.
- An empty `plot=` is an unknown plot, and an empty `status=` an unknown status. So is `surrendered`, which no delivery can be.
- An `idempotency-key` header that's empty, isn't UTF-8 or is sent twice is no key, and gets 400 `odd_key` even on a finding or an order.
