# Grafted Vine Certification

An HTTP service that certifies batches of grafted vines. It follows each batch's scions and rootstocks back through sales and mixed bundles to inspected mother plots, checks the quantities on the way, and works out the highest grade that the batch can claim. It records who received the labeled vines, so that a sick plot can be traced to them. [NOTES.md](NOTES.md) has the rules that must always hold, and the choices that the spec left open.

## Running it

    stet build
    REGISTRAR_NAME=registrar REGISTRAR_PASSWORD='choose a long one' tmp/main

It listens on `HOST` and `PORT` (127.0.0.1:8080), and keeps its data in `DATA` (data/). This takes a batch from two plots to its labels:

```sh
api() { curl -s -X "$2" "127.0.0.1:8080$3" -H "Authorization: Bearer $1" --json "$4"; }
field() { python3 -c "import json, sys; print(json.load(sys.stdin)['$1'])"; }
enter() { curl -s "127.0.0.1:8080/$1" -d "name=$2" -d 'password=choose a long one' | field token; }

registrar=$(enter login registrar) ann=$(enter join ann) ines=$(enter join ines) cleo=$(enter join cleo)
api $registrar PUT /officials/ines '{"inspector": true, "certifier": false}'
api $registrar PUT /officials/cleo '{"inspector": false, "certifier": true}'

harvest() {
  plot=$(api $registrar POST /plots '{"owner_name": "ann", "reference": "'$1'", "kind": "'$2'",
    "variety": "'$3'", "registered_grade": "certified", "vines": 200}' | field id)
  api $ines POST /plots/$plot/visits '{"grade": "certified", "vines": 200}' >&2
  for disease in fanleaf leafroll; do
    api $ines POST /plots/$plot/tests '{"disease": "'$disease'", "outcome": "negative"}' >&2
  done
  api $ann POST /plots/$plot/harvests '{"count": 5000}' | field id
}
scions=$(harvest A1 scion Merlot) roots=$(harvest A2 rootstock SO4)

batch=$(api $ann POST /batches '{"scion_lot": "'$scions'", "rootstock_lot": "'$roots'", "grafts": 5000}' | field id)
api $ann PUT /batches/$batch/survivors '{"count": 3200}'
api $cleo POST /batches/$batch/series '{"grade": "certified", "count": 3200}'
curl -s 127.0.0.1:8080/labels/3200
```

### After restoring a backup

**Set `LABELS_FROM` above every label number that has been printed,** before you start the server on restored data. A backup knows nothing of the labels that were issued after it, so their numbers would otherwise go to other vines.

`LABELS_FROM` is from 1, the default, to 1,000,000,000,000. A new series starts there, or just after the highest label on record, whichever is higher. Skipped numbers are no labels, and get 404. The setting isn't saved, so keep it at least until a new series has been issued. Any other value, even an empty one, stops the start with a message, before the data is touched.

## Grades

From the lowest, they're `unfit` (no labels), `standard`, `certified`, `base` and `initial`. A season runs from 1 April to 31 March, in UTC. The cuttings that a plot bore in one season, which are an *origin*, get the lowest of these limits:

| Limit | What it allows |
|-|-|
| `register` | The plot's registered grade |
| `visit` | The grade at that season's last visit. With no visit, there can be no harvest |
| `quantity` | At most 100 scions or 60 rootstocks for each mother vine, counting those seen at that visit, up to the number registered. A harvest past that is refused, and a recount that puts the total past it makes the origin unfit |
| `fanleaf`, `leafroll` | A negative test from that season or later allows initial, one up to 2 seasons older base, and one up to 9 seasons older certified. Otherwise it's standard. A positive test makes it unfit, unless a negative one follows within 720 hours, in the same season as the test, or by the harvest's season |

A lot or a batch gets the lowest grade among its origins, and a batch no more than its downgrades allow. Grades are worked out at each request, so a new finding counts at once. A label is then `valid`, `suspended` while its batch awaits a retest, `withdrawn` if the batch has fallen below the label's grade, or `surrendered`.

Cuttings keep through the 30 September, in UTC, that follows the end of their season. A lot keeps as long as its oldest origin, and shows that date as `use_by`. After it, grafting from the lot, bundling it or confirming a sale of it gets 409 `expired`. Its grade doesn't change, and nor do the batches that were already grafted.

## Correcting a visit

A later visit replaces an earlier one of the same season. During April, in UTC, a visit with `corrects` true replaces the last visit of the season that has just ended. It shows that `season` and its true `at`, and isn't a visit of the new season, so it allows no harvest. Nor can an ended season's harvest be raised after it. Outside April, or if the ended season had no visit, it gets 409 `nothing_to_correct`, after any 403 or 404.

## Correcting a harvest

A harvest's owner can give it its true `count`. Its `left` and its season's total move by as much, and grades and labels follow at once. From then on it also shows `declared`, its first count, and `corrected_at`, the time of its latest correction. Sending the count that it already has changes nothing. These get 409, and the first that applies is given:

| Error | When |
|-|-|
| `not_a_harvest` | The lot was bought, or is a bundle |
| `fewer_than_used` | More cuttings than that were already grafted, bundled or sold |
| `season_over` | The count is higher, and the harvest's season has ended. So count a harvest by 31 March |
| `implausible_yield` | The count is higher, and the season's total would be past the plot's yield |

A lower count is accepted in any season, even if the total is still past the yield. The origin then stays unfit until its total fits.

**Growers: a harvest that's lowered after its season has ended can't be raised again,** even back to its first count. So check the count before you send it.

## Deliveries and recalls

A delivery is a run of valid labels from one series, which are then *out*. Its `status` follows theirs, as `valid`, `suspended` or `withdrawn`, until it's `returned`. Each series and batch shows how many of its labels are out as `delivered`.

**Growers: declare a delivery before the vines leave.** Labels that are suspended or withdrawn can't be declared delivered, so vines that left undeclared can't then be traced to their customer.

A surrender hands back only the labels that aren't out, and gets 409 `delivered` if they all are. The series then shows `surrendered`, but those that are out go on following their batch, and count against its survivors until they're returned.

The lists of lots, batches and deliveries take `?plot=`, which keeps the records that come from that plot in any season. Anything but exactly a registered plot's id, such as its reference, gets 404 `unknown_plot`, after any 400 or 403. Only the last page is short. The list of deliveries also takes `?status=`, and then a page may be short or empty and still have a `next`. So when a plot tests positive, an official asks for `/deliveries?all=true&plot=ID`, and a nursery for `/deliveries?plot=ID&status=withdrawn`. A search reads through the list, at about 50 ms for each 100,000 records.

## Routes

Every member is a grower. Growers see their own records, and officials (registrars, inspectors and certifiers) see everyone's. Anyone can join under any free name, even someone else's email address, so a registrar should ask a person for their account's name before giving it a plot or a duty.

| Who | Route | Body |
|-|-|-|
| Anyone | `POST /join`, `POST /login` | `name`, `password`. Send the reply's `token` as a bearer token |
| | `GET /labels/:number`, `GET /healthz` | |
| Registrar | `PUT /officials/:name` | `inspector`, `certifier` |
| | `PUT /buyers/:name` | `admitted`, which is true to admit them and false to bar them |
| | `POST /plots` | `owner_name`, `reference`, `kind` (`scion` or `rootstock`), `variety`, `registered_grade`, `vines` |
| | `DELETE /plots/:id` | |
| Inspector, but not the plot's owner | `POST /plots/:id/visits` | `grade`, `vines`, and an optional `remark` and `corrects` |
| | `POST /plots/:id/tests` | `disease`, `outcome` (`negative` or `positive`), and an optional `remark` |
| Grower | `POST /plots/:id/harvests` | `count` |
| | `PUT /lots/:id/count` | `count`, the true size of their harvest |
| | `POST /purchases`, if they're admitted | `lot` (an id that the seller gave you), `count` |
| | `POST /purchases/:id/confirm` by the seller, or `/cancel` by either side | |
| | `POST /bundles` | `parts`, each a `lot` and a `count`, of one kind and variety |
| | `POST /batches` | `scion_lot`, `rootstock_lot`, `grafts` |
| | `PUT /batches/:id/survivors` | `count` |
| | `POST /batches/:id/orders/:number/appeal` | `grounds`. Once for each order, within 30 days. The order stands meanwhile |
| | `POST /series/:first/surrender` | Hands back all of the series' labels that aren't out, so their vines can be labeled again |
| | `POST /deliveries` | `first` and `last`, which are both included, and `customer` |
| | `POST /deliveries/:id/return` | The whole delivery came back, or was declared by mistake. It stays on record |
| Impartial certifier | `POST /batches/:id/series` | `count`, and the batch's `grade` |
| | `POST /batches/:id/downgrades` | `grade` (any but `initial`), `reason`. It's recorded even if the batch is already that low |
| | `POST /batches/:id/retests` | `plot`, `disease`, `reason`. Labels wait for that plot's next test for that disease |
| | `POST /batches/:id/orders/:number/ruling` | `verdict` (`upheld` or `overturned`), `reason`. Not on their own order |
| Member | `GET /plots`, `/lots`, `/purchases`, `/batches`, `/deliveries`, and each with `/:id` | An official adds `?all=true` to list everyone's |
| | `GET /plots/:id/findings`, `/batches/:id/series`, `/members/:id`, `POST /logout` | |
| | `GET /labels/:number/trace` | Gives its grower or an official the label's `batch`, its `series`, and its `delivery` if it's out |
| | `POST /password` | `old_password`, and a `new_password` that meets the rules for joining. All of their sessions end, and the reply has a new `token` |
| Official | `GET /appeals` | The batches that await a ruling |

Confirming, canceling, surrendering, returning and removing a plot can't be done in part. They take an empty body or `{}`, and any other gets 400, before any 404 or 409.

Only an *admitted* member may declare a purchase, and anyone else gets 403 `not_admitted`. Until a registrar has admitted or barred them, a member is admitted just if they own a plot or a lot. Barring changes nothing else, so pending purchases can still be settled. An admitted member can still flood the server with purchases until they're barred, and those are never removed. Barring doesn't stop a flood of harvests, bundles or grafts.

An inspector has a *stake* in a plot once they've held a lot that comes from it, or have issued labels, given an order or ruled on an appeal for a batch that comes from it. From then on, their visits and negative tests there get 403 `conflict_of_interest`. Their positive tests are still accepted, and their earlier findings still count.

A certifier is *impartial* if they don't own the batch, and don't own and haven't inspected any of its mother plots. They may have bought and resold its cuttings.

A list has `items`, and a `next` to pass as `?from=` if there's more. A refusal looks like `{"error": "implausible_yield", "message": "…"}`.

A lot has at most 100,000,000 cuttings from 50 origins, and a bundle 50 parts. A grower has at most 100,000 each of lots, purchases, batches and deliveries. Nothing limits a plot's findings or a batch's orders.

Once three quarters of the memory limit (`STET_MEMORY`) is in use, writes get 507. Findings, downgrades, retests and `PUT /buyers/:name` then use a small reserve, which is too small for a plot with hundreds of long findings. Set a limit of at least 112 MB. Under that, a full server can't check a password, so only a registrar who's already logged in can bar a buyer.

## Repeating a write

A write to the register that repeats an `idempotency-key` header within a day gets the first reply, and isn't done again. After a day it's a new request. Within the day, it gets 409 `already_done` in place of that reply, and still isn't done again, if:

- The reply was over 2,000 bytes, and memory was at least half full when it was made. A batch with 10 origins is that large.
- The reply was over 1 MiB.
- A registrar has since set both of the sender's duties to false.

Look for the record in its list then.

There's room for 100,000 keys a day from each member, and past that a new one gets 429. Once memory is 70% full, there's only room for 1,000 from anyone but a registrar, and past that a new one gets 507.

**A finding, a downgrade or a retest is never refused for having a new key.** Past those limits, or if the memory or the disk is too full to take the key, the act is saved and the key is forgotten. The reply doesn't show that, and a repeat is then done again. A negative test that's done again would clear a positive one that came in between, so if a reply is lost on a busy or nearly full server, read the plot's findings before sending it again. Keys that were kept earlier go on working.

## What's proved

The proofs take the store, sign-in and other libraries on trust, and say nothing of a request that panics. They're about the register, which is the code in src/state/ and src/model/. That each route hands it the right request and caller, and copies its answer into JSON, is only tested.

### No route can save a change that breaks these

The rules are in src/state/rules.stet, and are also checked before each change is saved. They don't go back over records that were saved before a rule was added.

Harvests:

- A harvest is declared by the plot's owner, after a visit that season, and keeps the season's total within the yield.
- Only its owner corrects a harvest. The count of a bundle or a bought lot never changes.
- A corrected harvest always keeps its first count, as `declared`. No other lot has one.
- A correction edits no other lot, and no purchase, batch or series. Their grades and their labels' status can still change, since those follow the season's total.
- A correction moves its season's total by the same amount. It can raise the total only within the yield, and only during that season.

Cuttings:

- Each graft uses one scion and one rootstock. No cutting appears except by a harvest or its correction, and only a lot's owner uses it.
- A bundle or a bought lot is exactly as large as its parts.
- A lot or a batch lists every lot that it drew from, and has all of their origins.
- No cutting is grafted, bundled or handed to a buyer once its lot has expired.
- Cuttings keep their plot's variety through sales, bundles and grafts. A bundle's parts may differ in how it's typed, as in Merlot and MERLOT.
- A purchase is declared only by a member who's admitted at the time, and only a registrar admits or bars anyone.
- Cuttings change hands only when their seller confirms a purchase. The buyer then gets a new lot of just what they asked for.

Labels and deliveries:

- No label is issued above the grade of any of its batch's origins, above a standing downgrade, or while a retest is awaited.
- A batch's labels, less those surrendered, never outnumber its declared survivors. No number that's on record is issued twice. Numbers that a restore forgot are only safe below `LABELS_FROM`.
- A surrender is never undone. Labels that are out still count against the survivors after their series is surrendered.
- Only valid labels are delivered, by their grower and from one series. No label is ever out in two deliveries at once.
- A delivery is never removed or edited, except that its grower may return it once.
- A series' or a batch's `delivered` is the number of its labels that are out.

Officials and dates:

- Only a certifier who's impartial at the time issues labels, gives an order or rules on an appeal.
- Someone with a stake in a plot records no finding there but a positive test. That leaves all of its cuttings unfit, so it can't raise a grade or make a label valid.
- An order is in force from the start, and is never removed. Only the batch's grower appeals it, and only another certifier rules on it.
- A retest is answered only by a later test of that mother plot for that disease.
- Every finding, lot, purchase, batch, series, delivery, return, order, appeal and ruling keeps the server's time when it was made. A corrected harvest also has the server's time of its latest correction.
- A finding is in the season of its time, except for a visit during April, which may be in the ended season if that had one. No season gains cuttings once it has ended.

### The register accepts these

- An inspector's positive test on someone else's plot, however many findings it has. So too their visit or negative test, unless they have a stake in the plot. That includes a corrected visit during April, if the ended season had a visit.
- An impartial certifier's retest of a mother plot, or downgrade to any grade below initial, whatever the batch's grade or other orders.
- A grower's lowering of their harvest, as far as the cuttings that they've used, whatever the date or the findings.

Saving comes afterward. It isn't proved that no quota then gets in the way, and a full server may still answer 507, as described under Routes.

A series that's issued starts at `LABELS_FROM`, or just after the last label if that's higher. Reading the setting is only tested.

Any correction that's accepted saves the count that was sent, and moves `left` by the same amount. Sending the count that a harvest already has leaves the lot as it was. That a proper raise is accepted is only tested.

### The register's answers are right for what's stored

- An origin's grade is the lowest of the five limits under Grades, and each of those is as the table says. A lot or a batch is shown with its own origins, each with the limits for its own season.
- A visit, corrected or not, changes no other season's limits or yield.
- A lot's grade is the lowest of its origins' grades. A batch's is the lowest of those and its standing downgrades.
- A lot's `use_by` is the 30 September after the end of its oldest origin's season.
- A label shows its series' grade and date, and its batch's scion and rootstock varieties.
- A label is surrendered exactly when its series is and it isn't out. Any other label is valid exactly when it isn't above its batch's grade and no retest is awaited.
- A series shows the status of its labels that aren't out.
- A delivery shows its labels' grade, and their status unless it's returned. A list by status has only deliveries with that status.
- A trace gives the label's own batch and series, and the delivery that it's out in, if any. Only an official or its grower gets one. Anyone else gets the same refusal as for a missing label.
- A search by plot is answered only for a registered plot, and always for one, unless a grower asks for `all`.
- The filter for a search by plot matches just the records that have that plot among their origins, or for a delivery, among its batch's. That a list applies the filter to every record, and loses none between pages, is only tested.
- A grower's lists have only their own records. They can always read their own by id, and another grower's gets the same refusal as a missing one.

## What's checked at run time

The quotas, that a plot's reference is unique, and that a batch's survivors don't outnumber its grafts.

## What's only tested

- That a proper request is accepted and saves what was asked for. A plain model checks that for visits, corrected visits, tests, stakes, harvests, corrections, admissions, sales, bundles, grafts, orders, appeals, labels, surrenders, deliveries, returns, traces and searches by plot, over several seasons.
- The order of the five grades, which season a date is in, and that the appeal period is 30 days.
- That a lot or a batch has no origins besides those of its parts, that a list leaves nothing out, and that every issued label can be found and traced.
- That other growers learn nothing of my records in any other way, such as a write's refusal or a list's paging. They do see the limits of the origins of cuttings that they hold, can tell by a search that an id is a plot's, and if they're admitted, can tell from a lot's id that it exists and whose it is. Labels are public and numbered in turn, so anyone can work out each series' size, date, varieties and status, and which labels of a surrendered series are out, though not its grower or their customers.
- That no write to the register ignores a body that it has no use for.
- That a change of password ends every session, and that a refused one changes nothing.
- That a finding, a downgrade or a retest is saved when there's no room for its idempotency key, and that a repeat isn't done again when there was.
- Simultaneous requests, crashes and power failures while labels are issued, the largest batch, a recall among 100,000 batches and deliveries (slow/recall.py, which is run by hand), and that officials can act, and bar a buyer, when growers have filled the memory.

The test report says that no request worked with `all`. That test only counts growers' requests, and a grower's `?all=true` has to be refused. A scene checks the officials' lists. The report also says that no downgrade worked with `initial`, which has to be refused too, and that no visit worked with `corrects`, since that test runs in March. Other scenes and the plain model run in April.

The service can't tell whether declared survivors exist, whether every delivery was declared or a returned one really came back, whether its clock is right, or whether two accounts are one person.
