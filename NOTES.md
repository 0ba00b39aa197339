# Notes

## Open questions about the spec
None.

## Rules that must always hold
1. A batch never ranks above its lowest-graded ingredient, however often the cuttings were sold or mixed.
2. Every cutting comes from an inspected plot, and no harvest is accepted beyond what that plot could plausibly yield.
3. Each graft uses exactly one cutting of each kind. No cutting is used twice, and no expired one is ever grafted, however it was sold or mixed.
4. Labels never outnumber surviving vines, and no number is issued twice. After a restore, that relies on the operator setting `LABELS_FROM`.
5. Only valid labels are delivered. A label that's out is in just one delivery, is never surrendered, and always counts against its batch's survivors.
6. Nobody certifies a batch whose mother plot they own or inspected.
7. Nobody with a stake in a plot can record a finding that improves its cuttings' grades or makes a label valid.
8. A certifier's order is lifted only by what it asked for or on appeal, and nobody hears an appeal against their own order.
9. Nobody else spends my cuttings, and other growers can't see my records.
10. Only a member who's admitted at the time declares a purchase. A buyer is told the varieties of the mother plots, and gets just the cuttings that they asked for.
11. Only its owner corrects a harvest. The count that was first declared is never lost, and the count of no other lot, purchase, batch or series changes.
12. Whatever is declared or found is dated by the server's clock, so nothing can be backdated into another season. The only exception is a visit during April that corrects the ended season's. It changes no other season's grades or yield, and lets nobody add cuttings to an ended season.
13. An official's finding, downgrade or retest is never refused for having a new idempotency key, or for the length of a plot's or a batch's history. The exception is a full server, whose reserve is too small for a very long history, such as hundreds of long findings. That gets 507.
14. A search by plot gets 200 only for a registered plot. An official's then misses no lot, batch or delivery that comes from it, however the cuttings were sold or mixed.

## Other rules
Members and plots:

- An account can't be deleted, and a registrar can't be dismissed.
- A lost password can't be reset, and `REGISTRAR_PASSWORD` only sets a registrar's first one.
- A plot never changes hands, and a registrar may remove one only before its first finding.
- Plots' references are compared as they're spelled, so AB12 and AB0012 are two plots, each with its own yield.
- A finding is never edited or removed. A new one corrects it.
- Outside April, or if the ended season had no visit, a visit that `corrects` gets 409 `nothing_to_correct`, after any 403 or 404.
- Officials are trusted not to flood a plot or a batch. The registrar can dismiss one who does.

Cuttings:

- Material doesn't step down a grade with each generation. A plot's grade is the grade that its cuttings may claim.
- A harvest or a confirmed purchase can't be withdrawn.
- Sending the count that a harvest already has changes nothing. Otherwise a correction gets the first of these 409s that applies: `not_a_harvest` for a bundle or a bought lot, `fewer_than_used` below what was already grafted, bundled or sold, and for a higher count, `season_over` and then `implausible_yield`.
- A pending purchase reserves nothing, and shows no variety, grade or `use_by`. The seller's stock is looked at when they confirm it.
- A lot that's used up or expired still admits its owner as a buyer.
- A bundle's parts may differ in how their variety is typed, as in Merlot and MERLOT, and it takes the first part's spelling.
- A request that's of the wrong kind, mixes materials or confirms a settled purchase gets that 409, even if a lot has also expired. Otherwise its lots are looked at in turn, and the first that's expired or short gives the refusal.

Labels, orders and deliveries:

- A count of survivors can be replaced at any time, by any number from the labels that haven't been handed back up to the grafts.
- A withdrawn label is valid again if its batch regains the grade. A surrendered one never is.
- A surrender gets 409 `delivered` if all of the series' labels are out. Those that are returned later are surrendered too.
- The list of appeals starts with the batch that has waited longest.
- A certifier can't take back their own order, so an office with one certifier can't overturn any, or settle an appeal.
- A delivery that was returned by mistake can't be declared again while its labels are suspended or withdrawn.
- A delivery's `first` may be any integer. One that's no label's number, such as 0, gets 404 and not 400.
- Returned deliveries count toward a grower's 100,000.

Requests:

- Confirming, canceling, surrendering, returning and removing a plot can't be done in part. They take an empty body or `{}`, and any other gets 400, before any 404 or 409.
- A remark, a reason or the grounds of an appeal has up to 500 bytes, and can't be blank.
- `unknown_plot` comes after any 400 or 403. An empty `plot=` is an unknown plot, and an empty `status=` an unknown status. So is `surrendered`, which no delivery can be.
- An `idempotency-key` header that's empty, isn't UTF-8 or is sent twice is no key, and gets 400 `odd_key` even on a finding or an order.
