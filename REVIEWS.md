# Reviews

The bugs and questions below have all been dealt with or settled. README.md and NOTES.md say what holds today.

## 9 January 2027, at 1f83679

**No bug found.** The gaps below are for the owner to decide.

### What was tried

All of this ran against the built server, except the dates, which ran in simulated scenes.

- Corrections at each bound, malformed counts, strangers and officials, a recount in between, repeats with an idempotency key before and after a restart, and the last minute of a season.
- 24 callers at once, sending about 12,000 corrections, bundles, sales, grafts, labels, deliveries, returns, surrenders and recounts, with three kills. No acknowledged lot, batch or delivery was lost, and every count, trace and paged search by plot then added up.
- Data saved by the first version (079055a) and by the one before corrections (96c3e61). It opened with the same answers, and could be corrected.
- Odd names, customers, label numbers, cursors and filters, and the README's example.
- A full 112 MB server, and its restart. The largest batch with 1,001 findings on each of its 100 plots, where the slowest request took 1.4 s. slow/recall.py.

### For the owner to decide, worst first

1. **Should a registrar be able to stop a member altogether?** Barring only stops purchases. A barred grower with 50 harvests bundled one cutting from each, over and over. After 18,307 bundles, in 7 seconds, a 112 MB server was full, and other people's harvests, deliveries and new labels got 507. No route stops that grower or removes the lots, and the quota of 100,000 is too high to help.
2. **Should a finding be correctable once its season has ended?** NOTES.md says that a new finding corrects an old one, but that only works until 31 March. At 23:58 that day an inspector recorded a visit with 0 vines in place of 10. The right visit, two minutes later, got 201, and the batch's labels stayed `withdrawn`. So did they after a positive test at 23:58 and a negative second analysis at midnight. Nothing can bring those labels back, since only an order can be appealed.
3. **May a certifier label vines whose cuttings they traded?** Cleo bought both lots from Ann and sold them to Bo, who grafted them. Cleo then issued his base labels, which were `valid`. The spec doesn't forbid it, but the same trade would bar an inspector from visiting those plots.
4. **Should a late correction be reversible?** This is the open question in NOTES.md. On 1 April, a harvest of 100 was lowered to 50. Putting it back to 100 got 409 `season_over`, so one slip loses those cuttings for good.
5. **Should a search for an unknown plot be refused?** It gives an empty list, as its ticket asked. So a recall by the plot's reference (`?plot=P1`), by its id in capitals, or with a space after the id, got 200 and no deliveries, though the plot had three. An official could take that for an all-clear.
6. **Is it acceptable that a full server refuses a positive test on a plot with a very long history?** README.md says that it can, and rule 10 in NOTES.md makes no exception. At 112 MB, a plot with 400 findings of 500-byte remarks took the test, and one with 800 got 507. In one run it still got 507 after a restart, when harvests and deliveries were accepted again.
7. **Is a day long enough to remember an idempotency key?** A harvest that was repeated after an hour got the first reply. Repeated after 26 hours, it made a second lot. A repeated `/join` got 409 `taken`, and a repeated `/password` got 401.

## 9 January 2027, second review, at 51b5341

**Two bugs found.** Both need an `idempotency-key` header and a server that's short of memory. Neither gave a wrong grade or did a write twice.

### Bugs, worst first

1. **A nearly full server refuses a busy official's positive test, downgrade or retest, and the labels stay valid.**
   - Input: start with `STET_MEMORY=112M`. Ann has a base batch with labels 1 to 40, whose plots have three findings each. Ines records 1,000 tests on other plots, and Cleo issues 1,000 series for another batch, each with its own `idempotency-key`. Bo grafts one vine at a time from two bundles of 50 origins until he gets 507, which takes about 9,400 batches. With new keys, Ines then records a positive fanleaf test on Ann's scion plot, and Cleo downgrades the batch to `unfit` and orders a retest.
   - Right answer: 201 each time, and label 1 is `withdrawn`. README.md says that findings, downgrades and retests use a reserve on a full server, and excepts only a plot with hundreds of long findings.
   - What it did: all three got 507 `memory`, as did Ines's retries, and label 1 stayed `valid`. Her test and the retest got 201 when they were sent without the header, but the refusal doesn't hint at that. Another inspector, who had used 900 keys, got 201 with one.
   - It starts before the server is full. After 8,600 of Bo's batches, Ines's positive test got 507 while Ann's harvest, with no key, got 201. It happened at 512 MB too.
2. **A repeated write doesn't always get the first reply.**
   - Input: on the same server, after 5,400 of Bo's batches, Ann grafts from two bundles of 5 origins each, with a key. She gets 201, and at once sends the same request again.
   - Right answer: the same 201, with the batch's id. README.md promises the first reply for a day, with no exception.
   - What it did: 409 `already_done`, with no id, though the server was little more than half full. A client that lost the first reply has to find the batch in its list. On an empty server, Ann's repeated harvest got the same 409 after the registrar set both of her duties to false, though she never had either.

### What was tried

All of this ran against the built server.

- Its files cut short, damaged, removed, and replaced while in use; a second server on the same folder, also through a link; and writes that fail for lack of disk. It refused damaged data or said in its log what it dropped, except as in question 1.
- A nearly full server with idempotency keys, and appeals, rulings, returns, surrenders, dismissals and changes of password on a full one.
- 4,000 answered retests of one batch, and 100,000 each of series, deliveries and batches with 100 origins. Nothing was refused. A page of 200 deliveries took 0.04 s after 100 retests, up to 4 s after 1,000, and 18 s after 4,000.
- Paging through appeals while ruling on them, and through series and purchases. Races between confirming and canceling, removing a plot and visiting it, two joins under one name, and four copies of one keyed request.
- Names that differ in case or accents, repeated JSON fields and query names, extreme order numbers, and a clock that was set a year ahead and then put right.

### For the owner to decide, worst first

1. **Should label numbers stay unique after a restore from a backup?** Labels 1 to 40 were issued for Merlot. The data was put back from a copy made just before, and the next series was 1 to 40 again, so the printed Merlot label 1 was then shown as a `valid` Syrah. A journal that was cut short after a kill also gave numbers out again, and lost a positive test, with one line in the log. Rule 4 makes no exception, no route skips numbers, and README.md doesn't mention backups.
2. **Should a registrar be able to put right an inspected plot?** AB12 was registered to Bo in place of Ann, and visited once. Removing it got 409 `inspected`, and registering it to Ann got 409 `reference_taken`. Registering it as AB012 worked, but then Bo and Ann each harvested the full 1,000 cuttings from the same 10 vines. NOTES.md settles each of these rules, but not what they allow together.
3. **Should a buyer see what they're buying before it's theirs?** A pending purchase shows no variety, grade or `use_by`, and the seller's lot gets 404. Bo asked for base cuttings, their plot tested positive, and Ann then confirmed. His lot was `unfit`, and canceling got 409 `settled`.
