#!/usr/bin/env python3
"""Takes the largest batch through the built server, and checks that it outlasts a kill.

The batch has 100,000,000 grafts from 100 plots, and 101 appealed orders, and goes out in a full page
of deliveries. FULL_PLOTS says how many of the plots get 1,001 findings. Nothing limits orders or
findings.
"""
import os

from client import Office, call, get, label_status, running_server, slowest

FULL_PLOTS = int(os.environ.get("FULL_PLOTS", "1"))
REMARK = "r" * 500
MOST = 100_000_000


def largest_part(office, kind, is_full=False):
    """Returns a part of a bundle, from a new plot of the largest size that has been tested."""
    path = "/plots/" + office.visited_plot(kind, 1_000_000, grade="base", variety="v" * 200, remark=REMARK)
    for at in range(999 if is_full else 2):
        test = {"disease": ["fanleaf", "leafroll"][at % 2], "outcome": "negative", "remark": REMARK}
        call(office.ines, "POST", path + "/tests", test)
    if is_full:
        call(office.ines, "POST", path + "/visits", {"grade": "base", "vines": 1_000_000, "remark": REMARK})
        assert len(get(office.ann, path + "/findings")["items"]) == 1001
    return {"lot": call(office.ann, "POST", path + "/harvests", {"count": 3_000_000})["id"], "count": MOST // 50}


def certify_largest_batch(office):
    """Returns the batch's id."""
    ann, cleo, dan = office.ann, office.cleo, office.join("dan", certifier=True)
    graft = {"grafts": MOST}
    for first, kind in [(0, "scion"), (50, "rootstock")]:
        parts = [largest_part(office, kind, is_full=first + at < FULL_PLOTS) for at in range(50)]
        too_many = [dict(parts[0], count=MOST // 50 + 1)] + parts[1:]
        assert call(ann, "POST", "/bundles", {"parts": too_many}, 409)["error"] == "quota"
        lot = call(ann, "POST", "/bundles", {"parts": parts})["id"]
        too_mixed = [{"lot": lot, "count": 1}, largest_part(office, kind)]
        assert call(ann, "POST", "/bundles", {"parts": too_mixed}, 409)["error"] == "quota"
        graft[kind + "_lot"] = lot

    batch = call(ann, "POST", "/batches", graft)
    assert (batch["grade"], len(batch["origins"])) == ("base", 100)
    path = "/batches/" + batch["id"]
    office.count_survivors(batch["id"], MOST)
    for number, origin in enumerate(batch["origins"] + batch["origins"][:1], 1):
        retest = {"plot": origin["plot"], "disease": "fanleaf", "reason": REMARK}
        call(cleo, "POST", path + "/retests", retest)
        call(ann, "POST", f"{path}/orders/{number}/appeal", {"grounds": REMARK})
        call(dan, "POST", f"{path}/orders/{number}/ruling", {"verdict": "overturned", "reason": REMARK})
    assert office.issue(batch["id"], MOST, "base")["last"] == MOST
    return batch["id"]


def correct_largest_harvest(ann):
    """Takes the harvest with the longest history to each of its bounds, and returns its path."""
    path = "/lots/" + get(ann, "/lots?limit=1")["items"][0]["id"]
    used = MOST // 50
    call(ann, "PUT", path + "/count", {"count": MOST + 1}, 400)
    assert call(ann, "PUT", path + "/count", {"count": used - 1}, 409)["error"] == "fewer_than_used"
    for count in [used, MOST]:
        lot = call(ann, "PUT", path + "/count", {"count": count}, 200)
        assert (lot["left"], lot["declared"], lot["grade"]) == (count - used, 3_000_000, "base")
    return path


def deliver_all_but_one(ann):
    whole = call(ann, "POST", "/deliveries", {"first": 1, "last": MOST, "customer": "c" * 200})
    assert call(ann, "POST", "/series/1/surrender", status=409)["error"] == "delivered"
    call(ann, "POST", f"/deliveries/{whole['id']}/return", status=200)
    for first in range(1, MOST, MOST // 200):
        delivery = {"first": max(first, 2), "last": first + MOST // 200 - 1, "customer": "c" * 200}
        call(ann, "POST", "/deliveries", delivery)
    assert call(ann, "POST", "/series/1/surrender", status=200)["delivered"] == MOST - 1


def label_last_vine(office, batch, first):
    """Labels the one vine that wasn't delivered, expecting that number, and hands the label back."""
    assert office.issue(batch, 1, "base")["first"] == first
    assert label_status(first) == "valid"
    call(office.ann, "POST", f"/series/{first}/surrender", status=200)


with running_server():
    office = Office()
    ann, batch = office.ann, certify_largest_batch(office)
    deliver_all_but_one(ann)
    lot_path = correct_largest_harvest(ann)
    saved, saved_lot = get(ann, f"/batches/{batch}"), get(ann, lot_path)

with running_server():
    assert get(ann, f"/batches/{batch}") == saved
    assert get(ann, lot_path) == saved_lot
    assert label_status(MOST) == "valid"
    get(None, f"/labels/{MOST + 1}", 404)
    assert label_status(1) == "surrendered"
    page = get(ann, "/deliveries?limit=200&plot=" + saved["origins"][-1]["plot"])
    assert [item["status"] for item in page["items"]] == ["returned"] + ["valid"] * 199
    assert get(ann, "/labels/2/trace")["delivery"] == page["items"][1]["id"]

with running_server(LABELS_FROM=str(10**12)):
    label_last_vine(office, batch, 10**12)

with running_server() as server:
    label_last_vine(office, batch, 10**12 + 1)
    server.terminate()
    assert server.wait(30) == 0, "the server didn't stop cleanly"

for route, seconds in slowest.items():
    print(f"{seconds * 1000:5.0f} ms at most for {route}")
