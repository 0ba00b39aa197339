// The helpers that more than one subject's scenes use.
import json
import time
import server/scenarios { Reply, TestClient, anonymous, as_user, checkpoint, day, wait }

// ## Clients

fn signed_in(path: Str, name: Str) -> TestClient {
  as_user(name).with_login(anonymous().post(path, "name={name}&password={name}+password", :form))
}

pub fn sign_up(name: Str) -> TestClient { signed_in("/join", name) }

pub fn log_in(name: Str) -> TestClient { signed_in("/login", name) }

pub fn with_key(by: TestClient, key: Int) -> TestClient {
  by.with_header("idempotency-key", "key-{key}")
}

// ## Requests
// Each sends one request, and returns its reply.

pub fn change_password(by: TestClient, old_password: Str, new_password: Str) -> Reply {
  body = json.object().put("old_password", old_password).put("new_password", new_password)
  by.post("/password", body.finish())
}

pub fn appoint(by: TestClient, name: Str, inspector: Bool, certifier: Bool) -> Reply {
  by.put("/officials/{name}", "\{\"inspector\":{inspector},\"certifier\":{certifier}}")
}

pub fn admit(by: TestClient, name: Str, admitted: Bool) -> Reply {
  by.put("/buyers/{name}", json.object().put("admitted", admitted).finish())
}

// Registers a plot of ten mother vines.
pub fn Office.register(
  self,
  owner: Str,
  reference: Str,
  kind: Str = "scion",
  grade: Str = "base",
  variety: Str = "Merlot",
) -> Reply {
  plot = json.object()
    .put("owner_name", owner)
    .put("reference", reference)
    .put("kind", kind)
    .put("variety", variety)
    .put("registered_grade", grade)
    .put("vines", 10)
  @registrar.post("/plots", plot.finish())
}

pub fn remove_plot(by: TestClient, plot: Str) -> Reply { by.delete("/plots/{plot}") }

// `corrects` and `remark` are left out of the request unless they're given.
pub fn visit(
  by: TestClient,
  plot: Str,
  grade: Str = "base",
  vines: Int = 10,
  corrects: Bool? = none,
  remark: Str? = none,
) -> Reply {
  var body = json.object().put("grade", grade).put("vines", vines)
  if corrects is some(given) { body = body.put("corrects", given) }
  if remark is some(given) { body = body.put("remark", given) }
  by.post("/plots/{plot}/visits", body.finish())
}

pub fn analyze(
  by: TestClient,
  plot: Str,
  disease: Str,
  outcome: Str,
  remark: Str? = none,
) -> Reply {
  var body = json.object().put("disease", disease).put("outcome", outcome)
  if remark is some(given) { body = body.put("remark", given) }
  by.post("/plots/{plot}/tests", body.finish())
}

fn counted(count: Int) -> Text { json.object().put("count", count).finish() }

pub fn harvest(by: TestClient, plot: Str, count: Int) -> Reply {
  by.post("/plots/{plot}/harvests", counted(count))
}

pub fn correct(by: TestClient, lot: Str, count: Int) -> Reply {
  by.put("/lots/{lot}/count", counted(count))
}

pub fn part(lot: Str, count: Int) -> Text {
  json.object().put("lot", lot).put("count", count).finish()
}

pub fn ask_to_buy(by: TestClient, lot: Str, count: Int) -> Reply {
  by.post("/purchases", part(lot, count))
}

pub fn confirm(by: TestClient, purchase: Str) -> Reply {
  by.post("/purchases/{purchase}/confirm", "")
}

pub fn cancel(by: TestClient, purchase: Str) -> Reply {
  by.post("/purchases/{purchase}/cancel", "")
}

pub fn bundle(by: TestClient, parts: [(Text, Int)]) -> Reply {
  items = parts.map(((lot, count)) => part(lot, count))
  by.post("/bundles", "\{\"parts\":[{items.join(",")}]}")
}

pub fn graft(by: TestClient, scion_lot: Str, rootstock_lot: Str, grafts: Int) -> Reply {
  body = json.object().put("scion_lot", scion_lot).put("rootstock_lot", rootstock_lot)
  by.post("/batches", body.put("grafts", grafts).finish())
}

pub fn survive(by: TestClient, batch: Str, count: Int) -> Reply {
  by.put("/batches/{batch}/survivors", counted(count))
}

pub fn issue(by: TestClient, batch: Str, count: Int, grade: Str = "base") -> Reply {
  by.post("/batches/{batch}/series", json.object().put("grade", grade).put("count", count).finish())
}

pub fn surrender(by: TestClient, first: Int) -> Reply { by.post("/series/{first}/surrender", "") }

pub fn downgrade(by: TestClient, batch: Str, grade: Str) -> Reply {
  body = json.object().put("grade", grade).put("reason", "weak unions")
  by.post("/batches/{batch}/downgrades", body.finish())
}

pub fn order_retest(by: TestClient, batch: Str, plot: Str, disease: Str = "fanleaf") -> Reply {
  body = json.object().put("plot", plot).put("disease", disease).put("reason", "yellow leaves")
  by.post("/batches/{batch}/retests", body.finish())
}

pub fn appeal(by: TestClient, batch: Str, number: Int) -> Reply {
  by.post("/batches/{batch}/orders/{number}/appeal", `{"grounds":"the vines are sound"}`)
}

pub fn rule(by: TestClient, batch: Str, number: Int, verdict: Str) -> Reply {
  body = json.object().put("verdict", verdict).put("reason", "seen on site")
  by.post("/batches/{batch}/orders/{number}/ruling", body.finish())
}

pub fn deliver(by: TestClient, first: Int, last: Int, customer: Str = "Château Lune") -> Reply {
  body = json.object().put("first", first).put("last", last).put("customer", customer)
  by.post("/deliveries", body.finish())
}

pub fn take_back(by: TestClient, delivery: Str) -> Reply {
  by.post("/deliveries/{delivery}/return", "")
}

// ## Reading replies

// The id of what a request created.
pub fn created(reply: Reply) -> Text {
  expect reply.status() == 201
  reply.text_at("id")
}

// A refusal's status and code, as in "409 reference_taken".
pub fn refusal(reply: Reply) -> Text { "{reply.status()} {reply.text_at("error")}" }

// A corrected lot's `count`, `left` and `declared`.
pub fn figures(shown: Reply) -> (Int, Int, Int) {
  expect shown.status() == 200
  (shown.int_at("count"), shown.int_at("left"), shown.int_at("declared"))
}

pub fn is_uncorrected(shown: Reply) -> Bool {
  shown.status() is 200 | 201 and not shown.contains("declared") and not shown.contains("corrected")
}

pub fn label_status(number: Int) -> Text { anonymous().get("/labels/{number}").text_at("status") }

// The statuses in a batch's list of series. Each series' first and last labels have to agree.
pub fn series_statuses(by: TestClient, batch: Str) -> List<Text> {
  listed = by.get("/batches/{batch}/series")
  List.filled_by(listed.int_at("items.size"), at => {
    status = listed.text_at("items.{at}.status")
    for end in ["first", "last"] {
      expect label_status(listed.int_at("items.{at}.{end}")) == status
    }

    status
  })
}

// The batch's `labeled` and `delivered`, which its grower's list has to agree with.
pub fn label_counts(grower: TestClient, batch: Str) -> (Int, Int) {
  (shown, listed) = (grower.get("/batches/{batch}"), grower.get("/batches"))
  for field in ["labeled", "delivered"] {
    expect listed.int_at("items.0.{field}") == shown.int_at(field)
  }

  (shown.int_at("labeled"), shown.int_at("delivered"))
}

pub fn trace_body(batch: Str, series: Int, delivery: Text?) -> Text {
  body = json.object().put("batch", batch).put("series", series)
  if delivery is some(id) { body.put("delivery", id).finish() } else { body.finish() }
}

// The ids on a list's first page, which has to be its only one.
pub fn only_page(by: TestClient, list: Str) -> List<Text> {
  page = by.get(list)
  expect not page.contains(`"next"`)
  List.filled_by(page.int_at("items.size"), at => page.text_at("items.{at}.id"))
}

// The ids in a list, read two at a time.
pub fn listed_ids(by: TestClient, list: Str, all: Bool, filter: Str = "") -> List<Text> {
  var ids = List<Text>(), from = ""
  loop {
    page = by.get("{list}?all={all}&limit=2&from={from}&{filter}")
    for at in 0..page.int_at("items.size") { ids.push(page.text_at("items.{at}.id")) }
    if not page.contains(`"next"`) { return ids }
    expect page.int_at("items.size") == 2 or filter.contains("status=")
    from = page.text_at("next")
  }
}

// ## Time
// A scene starts on 1 March 2027, which is in the season of 2026.

pub fn wait_until(moment: Str) {
  until = time.parse(moment) else panic("that isn't a time")
  wait(until - Moment.from_ms(checkpoint().at))
}

// Lets a day pass, and then expects the request's reply to show that day at `path`.
pub fn next_day(path: Str, request: fn() -> Reply) -> Reply {
  wait(day)
  reply = request()
  today = time.date(Moment.from_ms(checkpoint().at))
  expect reply.text_at(path).starts_with("{today}T")
  reply
}

// ## Setting a scene

pub data Office { registrar: TestClient, inspector: TestClient, certifier: TestClient }

pub fn open_office() -> Office {
  office = Office {
    registrar: log_in("registrar"),
    inspector: sign_up("ines"),
    certifier: sign_up("cleo"),
  }

  expect appoint(office.registrar, "ines", inspector: true, certifier: false).status() == 200
  expect appoint(office.registrar, "cleo", inspector: false, certifier: true).status() == 200
  office
}

// Logs the same officials in again, as they have to after a long wait.
pub fn return_to_office() -> Office {
  Office { registrar: log_in("registrar"), inspector: log_in("ines"), certifier: log_in("cleo") }
}

pub fn Office.add_certifier(self, name: Str, also_inspects: Bool = false) -> TestClient {
  client = sign_up(name)
  expect appoint(@registrar, name, inspector: also_inspects, certifier: true).status() == 200
  client
}

pub fn Office.add_buyer(self, name: Str) -> TestClient {
  client = sign_up(name)
  expect admit(@registrar, name, true).status() == 200
  client
}

// Registers a plot, and has it visited and tested, so that its cuttings get `grade`.
pub fn Office.sound_plot(
  self,
  owner: Str,
  reference: Str,
  kind: Str = "scion",
  grade: Str = "base",
  variety: Str = "Merlot",
) -> Text {
  id = created(@register(owner, reference, kind, grade, variety))
  expect visit(@inspector, id, grade).status() == 201
  for disease in ["fanleaf", "leafroll"] {
    expect analyze(@inspector, id, disease, "negative").status() == 201
  }

  id
}

// Returns the id of the buyer's new lot.
pub fn sell(seller: TestClient, buyer: TestClient, lot: Str, count: Int) -> Text {
  confirm(seller, created(ask_to_buy(buyer, lot, count))).text_at("new_lot")
}

// A grower with a base batch of 50 grafts, of which 40 survived. Each lot has 50 cuttings left.
pub data Nursery {
  grower: TestClient,
  scion_plot: Text,
  root_plot: Text,
  scions: Text,
  roots: Text,
  batch: Text,
}

pub fn Office.open_nursery(self, name: Str) -> Nursery {
  @open_nursery_for(sign_up(name), name.upper_ascii(), "base")
}

// The same at any grade, on two new plots whose references start with `prefix`.
pub fn Office.open_nursery_for(self, grower: TestClient, prefix: Str, grade: Str) -> Nursery {
  scion_plot = @sound_plot(grower.name, "{prefix}1", "scion", grade)
  root_plot = @sound_plot(grower.name, "{prefix}2", "rootstock", grade, "SO4")
  scions = created(harvest(grower, scion_plot, 100))
  roots = created(harvest(grower, root_plot, 100))
  batch = created(graft(grower, scions, roots, 50))
  expect survive(grower, batch, 40).status() == 200
  Nursery { grower, scion_plot, root_plot, scions, roots, batch }
}

// A nursery whose 40 survivors have one series of labels.
pub fn Office.open_labeled_nursery(self, name: Str) -> Nursery {
  nursery = @open_nursery(name)
  expect issue(@certifier, nursery.batch, 40).status() == 201
  nursery
}

// Ann has her nursery's old lots, which were cut on 1 March 2027, and new ones from 1 April.
pub data TwoHarvests { nursery: Nursery, new_scions: Text, new_roots: Text }

pub fn harvest_twice() -> TwoHarvests {
  nursery = open_office().open_nursery("ann")
  wait_until("2027-04-01T00:00:00Z")
  lots = [nursery.scion_plot, nursery.root_plot].map(plot => {
    expect visit(log_in("ines"), plot).status() == 201
    created(harvest(log_in("ann"), plot, 100))
  })

  TwoHarvests { nursery, new_scions: lots[0], new_roots: lots[1] }
}

// Ann has a base scion plot that can yield 1,000, a harvest from it, and 100 base rootstocks.
pub data Shed { office: Office, ann: TestClient, plot: Text, lot: Text, roots: Text }

pub fn open_shed(count: Int) -> Shed {
  (office, ann) = (open_office(), sign_up("ann"))
  roots = created(harvest(ann, office.sound_plot("ann", "A2", "rootstock", variety: "SO4"), 100))
  plot = office.sound_plot("ann", "A1")
  Shed { office, ann, plot, lot: created(harvest(ann, plot, count)), roots }
}
