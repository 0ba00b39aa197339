# Grafted Vine Certification

A nursery makes a vine by grafting a fruiting cutting, the *scion*, onto a *rootstock* cutting. This HTTP service certifies such vines. It follows both cuttings back to inspected mother plots, checks the quantities on the way, and works out the highest grade that the vines can claim. It also records who received them, so that a sick plot can be traced to its customers.

## Who does what

1. A **registrar** appoints the inspectors and certifiers, admits buyers, and registers each mother *plot* to its owner. Registrars, inspectors and certifiers are the *officials*, who can read everyone's records.
2. An **inspector** visits plots and tests them for two diseases. Each visit or test is a *finding*.
3. A **grower**, which every member is, declares a harvest from their plot. That makes a *lot* of cuttings, which they may sell or mix with others into a *bundle*. They graft a lot of scions and a lot of rootstocks into a *batch* of vines, and later count its survivors. Growers can read only their own records.
4. A **certifier** issues a *series* of numbered labels for the survivors. They may instead give an *order*, which downgrades the batch or has a plot retested. The grower can appeal it to another certifier.
5. The grower declares each *delivery* of labeled vines to a customer. Those labels are then *out*, unless the delivery is returned.
6. **Anyone** can look up a label by its number.

## Running it

Build the server, and start it with its first registrar. It listens on `HOST` and `PORT` (127.0.0.1:8080), and keeps its data in `DATA` (data/).

    stet build
    REGISTRAR_NAME=registrar REGISTRAR_PASSWORD='choose a long one' tmp/main

Then run this in another terminal, to take a batch from two plots to its labels. It needs python3, curl 7.82 or later, and a server with no data yet.

```sh
api() { curl -s -w '\n' -X "$2" "127.0.0.1:8080$3" -H "Authorization: Bearer $1" --json "$4"; }
field() { python3 -c "import json, sys; print(json.load(sys.stdin)['$1'])"; }
enter() { curl -s "127.0.0.1:8080/$1" -d "name=$2" -d 'password=choose a long one' | field token; }

registrar=$(enter login registrar) ann=$(enter join ann) ines=$(enter join ines) cleo=$(enter join cleo)
api $registrar PUT /officials/ines '{"inspector": true, "certifier": false}'
api $registrar PUT /officials/cleo '{"inspector": false, "certifier": true}'

harvest() {
  plot=$(api $registrar POST /plots '{"owner_name": "ann", "reference": "'$1'", "kind": "'$2'",
    "variety": "'$3'", "registered_grade": "certified", "vines": 200}' | field id)
  api $ines POST /plots/$plot/visits '{"grade": "certified", "vines": 200}' >&2
  for disease in fanleaf leafroll; do
    api $ines POST /plots/$plot/tests '{"disease": "'$disease'", "outcome": "negative"}' >&2
  done
  api $ann POST /plots/$plot/harvests '{"count": 5000}' | field id
}
scions=$(harvest A1 scion Merlot) roots=$(harvest A2 rootstock SO4)

batch=$(api $ann POST /batches '{"scion_lot": "'$scions'", "rootstock_lot": "'$roots'", "grafts": 5000}' | field id)
api $ann PUT /batches/$batch/survivors '{"count": 3200}'
api $cleo POST /batches/$batch/series '{"grade": "certified", "count": 3200}'
curl -s -w '\n' 127.0.0.1:8080/labels/3200
```

It prints several replies on the way, and ends with the last label, where `issued_at` is the present time:

```json
{"number":3200,"grade":"certified","status":"valid","scion":"Merlot","rootstock":"SO4","issued_at":"…"}
```

## Grades and labels

From the lowest, the grades are `unfit` (no labels), `standard`, `certified`, `base` and `initial`. A *season* runs from 1 April to 31 March, and all dates are in UTC. The cuttings that a plot bore in one season are an *origin*, and get the lowest of these limits:

| Limit | What it allows |
|-|-|
| `register` | The plot's registered grade. |
| `visit` | The grade at that season's last visit. With no visit, there can be no harvest. |
| `quantity` | A *yield* of 100 scions or 60 rootstocks for each vine seen at that visit, up to the number registered. A harvest past that is refused, and a recount that puts the total past it makes the origin unfit. |
| `fanleaf`, `leafroll` | A negative test from that season or later allows initial, one up to 2 seasons older base, and one up to 9 seasons older certified. Otherwise it's standard. A positive test makes it unfit, unless a negative one follows within 720 hours, in the same season as the test, or by the harvest's season. |

A lot or a batch gets the lowest grade among its origins, and a batch no more than its downgrades allow. A new finding counts at once. A label is `valid`, `suspended` while its batch awaits a retest, `withdrawn` if the batch has fallen below the label's grade, or `surrendered` once its grower has handed it back.

Cuttings keep through the 30 September after their season ends. A lot shows its oldest origin's date as `use_by`. After that, grafting, bundling or confirming a sale from it gets 409 `expired`, but no grade changes.

A certifier has to be *impartial*: they don't own the batch, and don't own and haven't inspected any of its mother plots. They may have traded its cuttings.

An inspector has a *stake* in a plot once they've held a lot from it, or have labeled, given an order on or ruled on a batch from it. Their visits and negative tests there then get 403 `conflict_of_interest`. Their positive tests and earlier findings still count.

## What's proved

The proofs are about the register, which is the code in src/state/ and src/model/. They take the store, sign-in and other libraries on trust, and say nothing of a request that panics.

**No route can save a change that breaks these rules,** though records that were saved before a rule was added aren't checked against it:

- Only a plot's owner declares a harvest or corrects it. A season's total is the sum of its harvests, and rises only during that season, after a visit and within the yield. A correction keeps the first count, and edits no other lot, purchase, batch or series.
- Cuttings come only from harvests, and only their owner uses them, before they expire. Each graft uses one scion and one rootstock.
- A bundle or a bought lot is exactly as large as its parts, and its count never changes. A lot or a batch lists every lot that it drew from, and keeps their origins and variety.
- Only an admitted member declares a purchase, and only a registrar admits or bars anyone. Cuttings change hands only when their seller confirms, and the buyer gets just what they asked for.
- No label is issued above the grade of any of its batch's origins, above a standing downgrade, or while a retest is awaited. No number that's on record is issued twice.
- A batch's labels, less those surrendered, never outnumber its declared survivors. A surrender is never undone, and labels that are out always count.
- Only valid labels are delivered, by their grower and from one series, and none is out in two deliveries at once. A delivery changes only by being returned once, and `delivered` counts the labels that are out.
- Only a certifier who's impartial at the time issues labels, gives an order or rules on an appeal. An order is in force from the start, and is never removed. Only the batch's grower appeals it, and only another certifier rules on it.
- Someone with a stake in a plot records only positive tests there, which can't raise a grade or make a label valid.
- Every finding, declaration, series, order, appeal and ruling that shows a time has the server's. Only a visit during April can be put in the ended season.

**The register accepts these,** though a quota or a full server may still keep one from being saved:

- It accepts an inspector's finding on someone else's plot, however long its history, unless their stake forbids it. It accepts a corrected visit during April, if the ended season had a visit.
- It accepts an impartial certifier's retest of a mother plot, or downgrade to any grade below initial.
- It lets a grower lower their harvest as far as the cuttings that they've used, whatever the date or the findings. Any correction that it accepts saves the count that was sent, and moves `left` by as much.

**The register's answers are right for what's stored:**

- Each grade, limit, `use_by` date and status is as described above. A visit changes no other season's limits, and only a later test of that plot for that disease answers a retest.
- A label shows its series' grade and date, and its batch's varieties. A series starts at `LABELS_FROM`, or just after the last label if that's higher.
- A trace gives a label's own batch, series and delivery, and only to an official or its grower.
- A search is answered for just the registered plots, unless a grower asks for `all`. Its filter matches just the records that come from that plot. A list by status has only deliveries with that status.
- A grower's lists have only their own records. They can always read their own by id, and another grower's gets the same refusal as a missing one.

The quotas, that a plot's reference is unique, and that survivors don't outnumber grafts are checked at run time instead.

## What's only tested

- Each route hands the register the right request and caller, and copies its answer into JSON. Any proper request besides those above is accepted, and each saves what was asked for. A plain model checks that over several seasons.
- The order of the grades, the season of a date, the 30 days for an appeal and the reading of `LABELS_FROM` are right.
- A lot or a batch has no origins besides those of its parts. A list applies its filter to every record and leaves nothing out, even between pages. Every issued label can be found and traced.
- Other growers learn nothing of my records in any other way, such as a write's refusal, except as under Limits and warnings.
- No write to the register ignores a body. A change of password ends every session, and a refused one changes nothing.
- A repeat isn't done again if its idempotency key was kept, and a finding, downgrade or retest is saved even if it wasn't.
- The server copes with simultaneous requests, crashes and power failures while labels are issued, the largest batch, full memory, and a recall among 100,000 deliveries (slow/recall.py, run by hand).

## Limits and warnings

**Growers: declare a delivery before the vines leave.** Suspended or withdrawn labels can't be declared delivered, so vines that left undeclared can't then be traced.

**Growers: a harvest can't be raised once its season has ended,** even back to its first count. So count it by 31 March, and check a lower count before you send it.

**Registrars: ask a person for their account's name** before giving it a plot or a duty. Anyone can join under any free name, even someone else's email address.

**Operators: before starting on a restored backup, set `LABELS_FROM` above every label number that has been printed.** Otherwise the numbers that the backup forgot go to other vines. The setting is from 1, the default, to 1,000,000,000,000, and any other value, even an empty one, stops the start before the data is touched. It isn't saved, so keep it until a new series has been issued. Skipped numbers get 404.

**Operators: set a memory limit (`STET_MEMORY`) of at least 112 MB.** Once three quarters of it is in use, writes get 507. Findings, downgrades, retests and `PUT /buyers/:name` then use a reserve, which is too small for a plot with hundreds of long findings. Under 112 MB, a full server can't check a password, so only a registrar who's already logged in can bar a buyer.

**Inspectors: if a reply is lost on a busy or nearly full server, read the plot's findings before sending it again.** Its key may have been forgotten (see Repeating a write), and a negative test that's done again would clear a positive one that came in between.

A lot has at most 100,000,000 cuttings from 50 origins, and a bundle 50 parts. A grower has at most 100,000 each of lots, purchases, batches and deliveries. Nothing limits a plot's findings or a batch's orders. An admitted member can flood the server with purchases until they're barred, and those are never removed. Barring doesn't stop a flood of harvests, bundles or grafts.

Growers see the limits of the origins of cuttings that they hold, and can tell by a search that an id is a plot's. An admitted member can tell from a lot's id that it exists and whose it is. Labels are public and numbered in turn, so anyone can work out each series' size, date, varieties and status, and which labels of a surrendered series are out, though not its grower or their customers.

The service can't tell whether declared survivors exist, whether every delivery was declared or a returned one really came back, whether its clock is right, or whether two accounts are one person.

## Routes

A refusal looks like `{"error": "implausible_yield", "message": "…"}`. [NOTES.md](NOTES.md) has the finer rules, and those that must always hold.

| Who | Route | Body |
|-|-|-|
| Anyone | `POST /join`, `POST /login` | `name`, `password`. Send the reply's `token` as a bearer token. |
| | `GET /labels/:number`, `GET /healthz` | |
| Registrar | `PUT /officials/:name` | `inspector`, `certifier` |
| | `PUT /buyers/:name` | `admitted`, which is false to bar them |
| | `POST /plots` | `owner_name`, `reference`, `kind` (`scion` or `rootstock`), `variety`, `registered_grade`, `vines` |
| | `DELETE /plots/:id` | |
| Inspector, but not the plot's owner | `POST /plots/:id/visits` | `grade`, `vines`, and an optional `remark` and `corrects` |
| | `POST /plots/:id/tests` | `disease`, `outcome` (`negative` or `positive`), and an optional `remark` |
| Grower | `POST /plots/:id/harvests`, `PUT /lots/:id/count` | `count` |
| | `POST /purchases` | `lot` (an id that the seller gave you), `count` |
| | `POST /purchases/:id/confirm` by the seller, or `/cancel` by either side | |
| | `POST /bundles` | `parts`, each a `lot` and a `count`, of one kind and variety |
| | `POST /batches` | `scion_lot`, `rootstock_lot`, `grafts` |
| | `PUT /batches/:id/survivors` | `count` |
| | `POST /batches/:id/orders/:number/appeal` | `grounds`. Each order can be appealed once, within 30 days, and stands meanwhile. |
| | `POST /deliveries` | `first` and `last`, which are both included, and `customer` |
| | `POST /deliveries/:id/return`, `POST /series/:first/surrender` | |
| Impartial certifier | `POST /batches/:id/series` | `count`, and the batch's `grade` |
| | `POST /batches/:id/downgrades` | `grade` (any but `initial`), `reason`. It's recorded even if the batch is already that low. |
| | `POST /batches/:id/retests` | `plot`, `disease`, `reason` |
| | `POST /batches/:id/orders/:number/ruling` | `verdict` (`upheld` or `overturned`), `reason` |
| Member | `GET /plots`, `/lots`, `/purchases`, `/batches`, `/deliveries`, and each with `/:id` | |
| | `GET /plots/:id/findings`, `/batches/:id/series`, `/labels/:number/trace`, `/members/:id`, `POST /logout` | |
| | `POST /password` | `old_password`, and a `new_password` that meets the rules for joining. The reply has a new `token`. |
| Official | `GET /appeals`, for the batches that await a ruling | |

**Buying.** Until a registrar has admitted or barred them, a member is admitted just if they own a plot or a lot. Anyone else's purchase gets 403 `not_admitted`, but their pending ones can still be settled.

**Correcting a visit.** A later visit replaces an earlier one of the same season. During April, a visit with `corrects` true replaces the ended season's instead. It shows that `season` and its true `at`, and allows no harvest.

**Correcting a harvest.** `PUT /lots/:id/count` gives a harvest its true count, and grades and labels follow at once. It then shows its first count as `declared`, and the time of its latest correction as `corrected_at`. It can be lowered in any season, even if the total stays past the yield.

**Returns and surrenders.** A return is for a whole delivery that came back or was declared by mistake, and it stays on record as `returned`. Until then, its `status` follows its labels'. A surrender hands back the labels of a series that aren't out, so that their vines can be labeled again. The series then shows `surrendered`, but the labels that are out, which `delivered` counts, go on following their batch.

**Lists and recalls.** A list has `items`, and a `next` to pass as `?from=` if there's more. `?limit=` is from 1 to 200, and an official adds `?all=true` to list everyone's records. Lots, batches and deliveries take `?plot=`, which keeps those that come from that plot in any season. Anything but exactly a registered plot's id, such as its reference, gets 404 `unknown_plot`. Deliveries also take `?status=`, and only then may a page be short or empty and still have a `next`. So when a plot tests positive, an official asks for `/deliveries?all=true&plot=ID`, and a nursery for `/deliveries?plot=ID&status=withdrawn`. A search takes about 50 ms for each 100,000 records.

**Repeating a write.** A write to the register that repeats an `idempotency-key` header within a day isn't done again, and gets the first reply. It gets 409 `already_done` instead if that reply was over 1 MiB, or was over 2,000 bytes (as a batch with 10 origins is) when memory was half full, or if a registrar has since set both of the sender's duties to false. Look for the record in its list then.

Each member has room for 100,000 keys a day, and then a new one gets 429. Once memory is 70% full, anyone but a registrar has room for only 1,000, and then gets 507. A finding, downgrade or retest is never refused for its new key. Past those limits, or if the memory or the disk is too full for the key, the act is saved and the key is forgotten. The reply doesn't show that, and a repeat is done again. Keys that were kept earlier go on working.
