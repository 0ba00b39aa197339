#!/usr/bin/env python3
"""Takes the largest batch through the built server, and checks that it outlasts a kill.

The batch has 100,000,000 grafts from 100 plots, and 101 appealed orders, and goes out in a full page
of deliveries. FULL_PLOTS says how many of the plots get 1,001 findings. Nothing limits orders or
findings.
"""
import http.client
import json
import os
import subprocess
import time

FULL_PLOTS = int(os.environ.get("FULL_PLOTS", "1"))
PASSWORD = "a long password"
REMARK = "r" * 500
MOST = 100_000_000
slowest = {}


def start(**more):
    settings = dict(os.environ, REGISTRAR_NAME="registrar", REGISTRAR_PASSWORD=PASSWORD, **more)
    with open("server.log", "a") as log:
        server = subprocess.Popen([os.environ["PROGRAM"]], env=settings, stdout=subprocess.PIPE, stderr=log)
    assert server.stdout.readline(), "the server didn't start"
    return server


def call(token, method, path, body=None, status=201):
    headers = {"content-type": "application/json"}
    if token:
        headers["authorization"] = "Bearer " + token
    connection = http.client.HTTPConnection("127.0.0.1", int(os.environ["PORT"]), timeout=60)
    began = time.monotonic()
    connection.request(method, path, body and json.dumps(body), headers)
    response = connection.getresponse()
    text = response.read()
    connection.close()
    route = method + " " + "/".join(word for word in path.split("?")[0].split("/") if word.isalpha())
    slowest[route] = max(slowest.get(route, 0), time.monotonic() - began)
    assert response.status == status, (method, path, response.status, text[:300])
    return json.loads(text)


def join(registrar, name, inspector=False, certifier=False):
    token = call(None, "POST", "/join", {"name": name, "password": PASSWORD}, 200)["token"]
    call(registrar, "PUT", "/officials/" + name, {"inspector": inspector, "certifier": certifier}, 200)
    return token


def harvest(registrar, inspector, grower, number, kind):
    """Registers, inspects and harvests a plot, and returns a part of a bundle."""
    plot = {"owner_name": "ann", "reference": f"P{number}", "kind": kind, "variety": "v" * 200,
            "registered_grade": "base", "vines": 1_000_000}
    path = "/plots/" + call(registrar, "POST", "/plots", plot)["id"]
    visit = {"grade": "base", "vines": 1_000_000, "remark": REMARK}
    call(inspector, "POST", path + "/visits", visit)
    for at in range(999 if number < FULL_PLOTS else 2):
        test = {"disease": ["fanleaf", "leafroll"][at % 2], "outcome": "negative", "remark": REMARK}
        call(inspector, "POST", path + "/tests", test)
    if number < FULL_PLOTS:
        call(inspector, "POST", path + "/visits", visit)
        assert len(call(grower, "GET", path + "/findings", status=200)["items"]) == 1001
    return {"lot": call(grower, "POST", path + "/harvests", {"count": 3_000_000})["id"], "count": MOST // 50}


def certify_largest_batch():
    """Returns the grower's token, the certifier's and the batch's path."""
    registrar = call(None, "POST", "/login", {"name": "registrar", "password": PASSWORD}, 200)["token"]
    ann, ines = join(registrar, "ann"), join(registrar, "ines", inspector=True)
    cleo, dan = join(registrar, "cleo", certifier=True), join(registrar, "dan", certifier=True)

    graft = {"grafts": MOST}
    for first, kind in [(0, "scion"), (50, "rootstock")]:
        parts = [harvest(registrar, ines, ann, first + at, kind) for at in range(50)]
        too_many = [dict(parts[0], count=MOST // 50 + 1)] + parts[1:]
        assert call(ann, "POST", "/bundles", {"parts": too_many}, 409)["error"] == "quota"
        lot = call(ann, "POST", "/bundles", {"parts": parts})["id"]
        extra = harvest(registrar, ines, ann, 100 + first, kind)
        too_mixed = [{"lot": lot, "count": 1}, extra]
        assert call(ann, "POST", "/bundles", {"parts": too_mixed}, 409)["error"] == "quota"
        graft[kind + "_lot"] = lot

    batch = call(ann, "POST", "/batches", graft)
    assert (batch["grade"], len(batch["origins"])) == ("base", 100)
    path = "/batches/" + batch["id"]
    call(ann, "PUT", path + "/survivors", {"count": MOST}, 200)
    for number, origin in enumerate(batch["origins"] + batch["origins"][:1], 1):
        retest = {"plot": origin["plot"], "disease": "fanleaf", "reason": REMARK}
        call(cleo, "POST", path + "/retests", retest)
        call(ann, "POST", f"{path}/orders/{number}/appeal", {"grounds": REMARK})
        call(dan, "POST", f"{path}/orders/{number}/ruling", {"verdict": "overturned", "reason": REMARK})
    assert call(cleo, "POST", path + "/series", {"grade": "base", "count": MOST})["last"] == MOST
    return ann, cleo, path


def correct_largest_harvest(ann):
    """Takes the harvest with the longest history to each of its bounds, and returns its path."""
    path = "/lots/" + call(ann, "GET", "/lots?limit=1", status=200)["items"][0]["id"]
    used = MOST // 50
    call(ann, "PUT", path + "/count", {"count": MOST + 1}, 400)
    assert call(ann, "PUT", path + "/count", {"count": used - 1}, 409)["error"] == "fewer_than_used"
    for count in [used, MOST]:
        lot = call(ann, "PUT", path + "/count", {"count": count}, 200)
        assert (lot["left"], lot["declared"], lot["grade"]) == (count - used, 3_000_000, "base")
    return path


def deliver_all_but_one(ann):
    whole = call(ann, "POST", "/deliveries", {"first": 1, "last": MOST, "customer": "c" * 200})
    assert call(ann, "POST", "/series/1/surrender", status=409)["error"] == "delivered"
    call(ann, "POST", f"/deliveries/{whole['id']}/return", status=200)
    for first in range(1, MOST, MOST // 200):
        delivery = {"first": max(first, 2), "last": first + MOST // 200 - 1, "customer": "c" * 200}
        call(ann, "POST", "/deliveries", delivery)
    assert call(ann, "POST", "/series/1/surrender", status=200)["delivered"] == MOST - 1


server = start()
try:
    ann, cleo, path = certify_largest_batch()
    deliver_all_but_one(ann)
    lot_path = correct_largest_harvest(ann)
    saved, saved_lot = call(ann, "GET", path, status=200), call(ann, "GET", lot_path, status=200)
    server.kill()
    server.wait()
    server = start()
    assert call(ann, "GET", path, status=200) == saved
    assert call(ann, "GET", lot_path, status=200) == saved_lot
    assert call(None, "GET", f"/labels/{MOST}", status=200)["status"] == "valid"
    call(None, "GET", f"/labels/{MOST + 1}", status=404)
    assert call(None, "GET", "/labels/1", status=200)["status"] == "surrendered"
    page = call(ann, "GET", "/deliveries?limit=200&plot=" + saved["origins"][-1]["plot"], status=200)
    assert [item["status"] for item in page["items"]] == ["returned"] + ["valid"] * 199
    assert call(ann, "GET", "/labels/2/trace", status=200)["delivery"] == page["items"][1]["id"]

    # The one vine that wasn't delivered gets the highest first label, and then the one after it.
    for more, first in [({"LABELS_FROM": str(10**12)}, 10**12), ({}, 10**12 + 1)]:
        server.kill()
        server.wait()
        server = start(**more)
        assert call(cleo, "POST", path + "/series", {"grade": "base", "count": 1})["first"] == first
        assert call(None, "GET", f"/labels/{first}", status=200)["status"] == "valid"
        call(ann, "POST", f"/series/{first}/surrender", status=200)
    server.terminate()
    assert server.wait(30) == 0, "the server didn't stop cleanly"
finally:
    server.kill()

for route, seconds in slowest.items():
    print(f"{seconds * 1000:5.0f} ms at most for {route}")
