# Grafted Vine Certification

An HTTP service that certifies batches of grafted vines. It follows each batch's scions and rootstocks back through sales and mixed bundles to inspected mother plots, checks the quantities on the way, and works out the highest grade that the batch can claim. [NOTES.md](NOTES.md) has the questions that the spec leaves open.

## Running it

    stet build
    REGISTRAR_NAME=registrar REGISTRAR_PASSWORD='choose a long one' tmp/main

It listens on `HOST` and `PORT` (127.0.0.1:8080), and keeps its data in `DATA` (data/). This takes a batch from two plots to its labels:

```sh
api() { curl -s -X "$2" "127.0.0.1:8080$3" -H "Authorization: Bearer $1" --json "$4"; }
field() { python3 -c "import json, sys; print(json.load(sys.stdin)['$1'])"; }
enter() { curl -s "127.0.0.1:8080/$1" -d "name=$2" -d 'password=choose a long one' | field token; }

registrar=$(enter login registrar) ann=$(enter join ann) ines=$(enter join ines) cleo=$(enter join cleo)
api $registrar PUT /officials/ines '{"inspector": true, "certifier": false}'
api $registrar PUT /officials/cleo '{"inspector": false, "certifier": true}'

harvest() {
  plot=$(api $registrar POST /plots '{"owner_name": "ann", "reference": "'$1'", "kind": "'$2'",
    "variety": "'$3'", "registered_grade": "certified", "vines": 200}' | field id)
  api $ines POST /plots/$plot/visits '{"grade": "certified", "vines": 200}' >&2
  for disease in fanleaf leafroll; do
    api $ines POST /plots/$plot/tests '{"disease": "'$disease'", "outcome": "negative"}' >&2
  done
  api $ann POST /plots/$plot/harvests '{"count": 5000}' | field id
}
scions=$(harvest A1 scion Merlot) roots=$(harvest A2 rootstock SO4)

batch=$(api $ann POST /batches '{"scion_lot": "'$scions'", "rootstock_lot": "'$roots'", "grafts": 5000}' | field id)
api $ann PUT /batches/$batch/survivors '{"count": 3200}'
api $cleo POST /batches/$batch/series '{"grade": "certified", "count": 3200}'
curl -s 127.0.0.1:8080/labels/3200
```

## Grades

From the lowest, they're `unfit` (no labels), `standard`, `certified`, `base` and `initial`. A season runs from 1 April to 31 March. The cuttings that a plot bore in one season, which are an *origin*, get the lowest of these limits:

| Limit | What it allows |
|-|-|
| `register` | The plot's registered grade |
| `visit` | The grade at that season's last visit. With no visit, there can be no harvest |
| `quantity` | At most 100 scions or 60 rootstocks for each mother vine, counting those seen at that visit, up to the number registered. A harvest past that is refused, and a recount that puts the total past it makes the origin unfit |
| `fanleaf`, `leafroll` | A negative test from that season or later allows initial, one up to 2 seasons older base, and one up to 9 seasons older certified. Otherwise it's standard. A positive test makes it unfit, unless a negative one follows in the same season as the test, or by the harvest's season |

A lot or a batch gets the lowest grade among its origins, and a batch no more than its downgrades allow. Grades are worked out at each request, so a new finding counts at once. A label is then `valid`, `suspended` while its batch awaits a retest, `withdrawn` if the batch has fallen below the label's grade, or `surrendered`.

## Routes

Every member is a grower. Growers see their own records, and officials (registrars, inspectors and certifiers) see everyone's.

| Who | Route | Body |
|-|-|-|
| Anyone | `POST /join`, `POST /login` | `name`, `password`. Send the reply's `token` as a bearer token |
| | `GET /labels/:number`, `GET /healthz` | |
| Registrar | `PUT /officials/:name` | `inspector`, `certifier` |
| | `POST /plots` | `owner_name`, `reference`, `kind` (`scion` or `rootstock`), `variety`, `registered_grade`, `vines` |
| | `DELETE /plots/:id` | |
| Inspector, but not the plot's owner | `POST /plots/:id/visits` | `grade`, `vines`, and an optional `remark` |
| | `POST /plots/:id/tests` | `disease`, `outcome` (`negative` or `positive`), and an optional `remark` |
| Grower | `POST /plots/:id/harvests` | `count` |
| | `POST /purchases` | `lot` (an id that the seller gave you), `count` |
| | `POST /purchases/:id/confirm` by the seller, or `/cancel` by either side | |
| | `POST /bundles` | `parts`, each a `lot` and a `count`, of one kind and variety |
| | `POST /batches` | `scion_lot`, `rootstock_lot`, `grafts` |
| | `PUT /batches/:id/survivors` | `count` |
| | `POST /batches/:id/orders/:number/appeal` | `grounds`. Once for each order, within 30 days. The order stands meanwhile |
| | `POST /series/:first/surrender` | Hands back a whole series, so its vines can be labeled again |
| Certifier with no stake in the batch | `POST /batches/:id/series` | `count`, and the batch's `grade` |
| | `POST /batches/:id/downgrades` | `grade`, `reason` |
| | `POST /batches/:id/retests` | `plot`, `disease`, `reason`. Labels wait for that plot's next test for that disease |
| | `POST /batches/:id/orders/:number/ruling` | `verdict` (`upheld` or `overturned`), `reason`. Not on their own order |
| Member | `GET /plots`, `/lots`, `/purchases`, `/batches`, and each with `/:id` | An official adds `?all=true` to list everyone's |
| | `GET /plots/:id/findings`, `/batches/:id/series`, `/members/:id`, `POST /logout` | |
| Official | `GET /appeals` | The batches that await a ruling |

A list has `items`, and a `next` to pass as `?from=` if there's more. A refusal looks like `{"error": "implausible_yield", "message": "…"}`. A write that repeats an `idempotency-key` header gets the first reply, and isn't done again.

A lot has at most 100,000,000 cuttings from 50 origins, a bundle 50 parts, a plot 1,000 findings and a batch 100 orders. A grower has at most 100,000 each of lots, purchases and batches.

## What's proved

These hold for every route. The proofs take the store and sign-in on trust, and the rules in src/state/rules.stet are also checked before each change is saved.

- A lot or a batch has every origin of the lots that it was taken from. A batch's grade is the lowest of its origins' grades and its standing downgrades, and no label is issued above that grade, or found valid above it.
- An origin ranks no higher than its plot's registered grade or the season's last visit. It's unfit if it had no visit, is over its yield, or has a positive test that wasn't cleared.
- A harvest is declared by the plot's owner, after a visit that season, and keeps the season's total within the yield.
- Each graft uses one scion and one rootstock. No cutting appears except by a harvest, and only a lot's owner uses it.
- A batch's labels, less those surrendered, never outnumber its declared survivors. No number is issued twice.
- Whoever issues labels, gives an order or rules on an appeal is a certifier who doesn't own the batch, and doesn't own and hasn't inspected any of its mother plots.
- No label is issued while a retest is awaited. An order is never removed, only the batch's grower appeals it, and only another certifier rules on it.

That a bundle or a purchase is exactly as large as its parts, and the quotas, are checked at run time.

## What's only tested

- That a proper request is accepted, and that replies show what was stored. Harvests, sales, bundles, grafts, downgrades and labels are also compared with a plain model.
- Which season a date is in, and which grade a negative test's age allows.
- That growers can't see each other's records, and that bought cuttings go to the buyer.
- Simultaneous requests, crashes and power failures while labels are issued, and the largest batch.

The service can't tell whether declared survivors exist, or whether two accounts are one person.
