#!/usr/bin/env python3
"""Gives one grower 100,000 batches and 100,000 deliveries, and traces a sick plot to 10 of each.

It takes over a minute. Run it in an empty folder, with the built server in PROGRAM and a free PORT.
"""
import concurrent.futures
import http.client
import json
import os
import subprocess
import threading
import time

PASSWORD = "a long password"
QUOTA = 100_000
SICK = 10
local = threading.local()


def call(token, method, path, body=None, status=201):
    if not hasattr(local, "connection"):
        local.connection = http.client.HTTPConnection("127.0.0.1", int(os.environ["PORT"]), timeout=60)
    headers = {"content-type": "application/json"}
    if token:
        headers["authorization"] = "Bearer " + token
    local.connection.request(method, path, body and json.dumps(body).encode(), headers)
    response = local.connection.getresponse()
    text = response.read()
    assert response.status == status, (method, path[:100], response.status, text[:300])
    return json.loads(text)


def join(registrar, name, inspector=False, certifier=False):
    token = call(None, "POST", "/join", {"name": name, "password": PASSWORD}, 200)["token"]
    call(registrar, "PUT", "/officials/" + name, {"inspector": inspector, "certifier": certifier}, 200)
    return token


def harvest(registrar, inspector, grower, reference, kind):
    """Returns a new plot's id and its lot's."""
    plot = {"owner_name": "ann", "reference": reference, "kind": kind, "variety": kind,
            "registered_grade": "standard", "vines": 10_000}
    plot_id = call(registrar, "POST", "/plots", plot)["id"]
    call(inspector, "POST", f"/plots/{plot_id}/visits", {"grade": "standard", "vines": 10_000})
    return plot_id, call(grower, "POST", f"/plots/{plot_id}/harvests", {"count": 3 * QUOTA})["id"]


def only_page(token, path):
    began = time.monotonic()
    page = call(token, "GET", path, status=200)
    print(f"{(time.monotonic() - began) * 1000:5.0f} ms for {path[:60]}")
    assert "next" not in page
    return [item["id"] for item in page["items"]]


def recall():
    registrar = call(None, "POST", "/login", {"name": "registrar", "password": PASSWORD}, 200)["token"]
    ann = join(registrar, "ann")
    ines, cleo = join(registrar, "ines", inspector=True), join(registrar, "cleo", certifier=True)
    plot, sick_scions = harvest(registrar, ines, ann, "P", "scion")
    _, scions = harvest(registrar, ines, ann, "Q", "scion")
    _, roots = harvest(registrar, ines, ann, "R", "rootstock")

    def graft(lot, count):
        return call(ann, "POST", "/batches", {"scion_lot": lot, "rootstock_lot": roots, "grafts": count})["id"]

    def label(batch, count):
        call(ann, "PUT", f"/batches/{batch}/survivors", {"count": count}, 200)
        return call(cleo, "POST", f"/batches/{batch}/series", {"grade": "standard", "count": count})["first"]

    def deliver(number, status=201):
        return call(ann, "POST", "/deliveries", {"first": number, "last": number, "customer": "c" * 200}, status)

    def add_sound(number):
        graft(scions, 1)
        deliver(number)

    assert label(graft(scions, QUOTA), QUOTA) == 1
    deliver(QUOTA - 1)
    batches, deliveries, sound = [], [], range(1, QUOTA - SICK)
    with concurrent.futures.ThreadPoolExecutor(16) as pool:
        for at in range(SICK):
            list(pool.map(add_sound, sound[at::SICK]))
            batches.append(graft(sick_scions, 1))
            deliveries.append(deliver(label(batches[-1], 1))["id"])

    call(ines, "POST", f"/plots/{plot}/tests", {"disease": "fanleaf", "outcome": "positive"})
    for token, query in [(ines, "all=true&plot="), (ann, "plot=")]:
        assert only_page(token, f"/batches?{query}{plot}") == batches
        assert only_page(token, f"/deliveries?{query}{plot}") == deliveries
        assert only_page(token, f"/deliveries?status=withdrawn&{query}{plot}") == deliveries
        assert call(token, "GET", f"/deliveries?{query}{'x' * 8000}", status=404)["error"] == "unknown_plot"

    # A return is accepted at the quota, and doesn't make room.
    call(ann, "POST", f"/deliveries/{deliveries[0]}/return", status=200)
    assert "100,000" in deliver(QUOTA, 409)["message"]


settings = dict(os.environ, REGISTRAR_NAME="registrar", REGISTRAR_PASSWORD=PASSWORD)
with open("server.log", "w") as log:
    server = subprocess.Popen([os.environ["PROGRAM"]], env=settings, stdout=subprocess.PIPE, stderr=log)
try:
    assert server.stdout.readline(), "the server didn't start"
    recall()
finally:
    server.kill()
