#!/usr/bin/env python3
"""Fills the built server's memory, and checks that officials who have used 1,000 idempotency keys
can still act with a new one."""
import concurrent.futures
import http.client
import itertools
import json
import os
import subprocess
import threading

PASSWORD = "a long password"
local = threading.local()


def send(token, method, path, body=None, key=None):
    if not hasattr(local, "connection"):
        local.connection = http.client.HTTPConnection("127.0.0.1", int(os.environ["PORT"]), timeout=60)
    headers = {"content-type": "application/json"}
    if token:
        headers["authorization"] = "Bearer " + token
    if key:
        headers["idempotency-key"] = key
    local.connection.request(method, path, body and json.dumps(body).encode(), headers)
    response = local.connection.getresponse()
    return response.status, json.loads(response.read())


def call(token, method, path, body=None, status=201, key=None):
    got, reply = send(token, method, path, body, key)
    assert got == status, (method, path, got, reply)
    return reply


def join(registrar, name, inspector=False, certifier=False):
    token = call(None, "POST", "/join", {"name": name, "password": PASSWORD}, 200)["token"]
    call(registrar, "PUT", "/officials/" + name, {"inspector": inspector, "certifier": certifier}, 200)
    return token


def fanleaf(outcome):
    return {"disease": "fanleaf", "outcome": outcome}


def act_when_full():
    registrar = call(None, "POST", "/login", {"name": "registrar", "password": PASSWORD}, 200)["token"]
    growers = {name: join(registrar, name) for name in ["ann", "bo"]}
    ines, cleo = join(registrar, "ines", inspector=True), join(registrar, "cleo", certifier=True)
    references = itertools.count(1)

    def harvest(name, kind):
        """Returns a new plot's id and its lot's."""
        plot = {"owner_name": name, "reference": f"P{next(references)}", "kind": kind, "variety": kind,
                "registered_grade": "standard", "vines": 100}
        plot_id = call(registrar, "POST", "/plots", plot)["id"]
        call(ines, "POST", f"/plots/{plot_id}/visits", {"grade": "standard", "vines": 100})
        return plot_id, call(growers[name], "POST", f"/plots/{plot_id}/harvests", {"count": 2000})["id"]

    def graft(scions, roots, count):
        new = {"scion_lot": scions, "rootstock_lot": roots, "grafts": count}
        path = "/batches/" + call(growers["ann"], "POST", "/batches", new)["id"]
        call(growers["ann"], "PUT", path + "/survivors", {"count": count}, 200)
        return path

    (plot, scions), (_, roots) = harvest("ann", "scion"), harvest("ann", "rootstock")
    batch, other_batch = graft(scions, roots, 40), graft(scions, roots, 1000)
    call(cleo, "POST", batch + "/series", {"grade": "standard", "count": 40})

    mixed, other_plots = {"grafts": 1}, []
    for kind in ["scion", "rootstock"]:
        plots, lots = zip(*[harvest("bo", kind) for _ in range(50)])
        parts = [{"lot": lot, "count": 2000} for lot in lots]
        mixed[kind + "_lot"] = call(growers["bo"], "POST", "/bundles", {"parts": parts})["id"]
        other_plots += plots

    tests, visits = f"/plots/{plot}/tests", f"/plots/{plot}/visits"
    early = call(ines, "POST", tests, fanleaf("negative"), key="early")

    def use_keys(at):
        call(ines, "POST", f"/plots/{other_plots[at % 100]}/tests", fanleaf("negative"), key=f"used-{at}")
        call(cleo, "POST", other_batch + "/series", {"grade": "standard", "count": 1}, key=f"used-{at}")

    def graft_until_full(_=None):
        for _ in range(100_000):
            status, reply = send(growers["bo"], "POST", "/batches", mixed)
            if status == 507:
                return
            assert status == 201, (status, reply)
        raise AssertionError("the store didn't fill up")

    with concurrent.futures.ThreadPoolExecutor(4) as pool:
        list(pool.map(use_keys, range(1000)))
        list(pool.map(graft_until_full, range(4)))

    for at, (official, path, body, label_status) in enumerate([
        (cleo, batch + "/retests", {"plot": plot, "disease": "fanleaf", "reason": "yellow"}, "suspended"),
        (ines, tests, fanleaf("positive"), "withdrawn"),
        (ines, tests, fanleaf("negative"), "valid"),
        (ines, visits, {"grade": "unfit", "vines": 100}, "withdrawn"),
        (ines, visits, {"grade": "standard", "vines": 100}, "valid"),
        (cleo, batch + "/downgrades", {"grade": "unfit", "reason": "dead"}, "withdrawn"),
    ]):
        graft_until_full()  # The server may have freed a little in the meantime.
        call(official, "POST", path, body, key=f"new-{at}")
        assert call(None, "GET", "/labels/1", status=200)["status"] == label_status

    # A key that was kept still does its job, and nothing was saved twice.
    assert call(ines, "POST", tests, fanleaf("negative"), key="early") == early
    assert call(ines, "POST", tests, fanleaf("positive"), 409, key="early")["error"] == "key_reused"
    assert len(call(ines, "GET", f"/plots/{plot}/findings", status=200)["items"]) == 6
    assert len(call(cleo, "GET", batch, status=200)["orders"]) == 2


settings = dict(os.environ, REGISTRAR_NAME="registrar", REGISTRAR_PASSWORD=PASSWORD, STET_MEMORY="112M")
with open("server.log", "w") as log:
    server = subprocess.Popen([os.environ["PROGRAM"]], env=settings, stdout=subprocess.PIPE, stderr=log)
try:
    assert server.stdout.readline(), "the server didn't start"
    act_when_full()
finally:
    server.kill()
