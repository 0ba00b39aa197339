# Reviews

## 9 January 2027, at 1f83679

**No bug found.** The gaps below are for the owner to decide.

### What was tried

All of this ran against the built server, except the dates, which ran in simulated scenes.

- Corrections at each bound, malformed counts, strangers and officials, a recount in between, repeats with an idempotency key before and after a restart, and the last minute of a season.
- 24 callers at once, sending about 12,000 corrections, bundles, sales, grafts, labels, deliveries, returns, surrenders and recounts, with three kills. No acknowledged lot, batch or delivery was lost, and every count, trace and paged search by plot then added up.
- Data saved by the first version (079055a) and by the one before corrections (96c3e61). It opened with the same answers, and could be corrected.
- Odd names, customers, label numbers, cursors and filters, and the README's example.
- A full 112 MB server, and its restart. The largest batch with 1,001 findings on each of its 100 plots, where the slowest request took 1.4 s. slow/recall.py.

### For the owner to decide, worst first

1. **Should a registrar be able to stop a member altogether?** Barring only stops purchases. A barred grower with 50 harvests bundled one cutting from each, over and over. After 18,307 bundles, in 7 seconds, a 112 MB server was full, and other people's harvests, deliveries and new labels got 507. No route stops that grower or removes the lots, and the quota of 100,000 is too high to help.
2. **Should a finding be correctable once its season has ended?** NOTES.md says that a new finding corrects an old one, but that only works until 31 March. At 23:58 that day an inspector recorded a visit with 0 vines in place of 10. The right visit, two minutes later, got 201, and the batch's labels stayed `withdrawn`. So did they after a positive test at 23:58 and a negative second analysis at midnight. Nothing can bring those labels back, since only an order can be appealed.
3. **May a certifier label vines whose cuttings they traded?** Cleo bought both lots from Ann and sold them to Bo, who grafted them. Cleo then issued his base labels, which were `valid`. The spec doesn't forbid it, but the same trade would bar an inspector from visiting those plots.
4. **Should a late correction be reversible?** This is the open question in NOTES.md. On 1 April, a harvest of 100 was lowered to 50. Putting it back to 100 got 409 `season_over`, so one slip loses those cuttings for good.
5. **Should a search for an unknown plot be refused?** It gives an empty list, as its ticket asked. So a recall by the plot's reference (`?plot=P1`), by its id in capitals, or with a space after the id, got 200 and no deliveries, though the plot had three. An official could take that for an all-clear.
6. **Is it acceptable that a full server refuses a positive test on a plot with a very long history?** README.md says that it can, and rule 10 in NOTES.md makes no exception. At 112 MB, a plot with 400 findings of 500-byte remarks took the test, and one with 800 got 507. In one run it still got 507 after a restart, when harvests and deliveries were accepted again.
7. **Is a day long enough to remember an idempotency key?** A harvest that was repeated after an hour got the first reply. Repeated after 26 hours, it made a second lot. A repeated `/join` got 409 `taken`, and a repeated `/password` got 401.
