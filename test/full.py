#!/usr/bin/env python3
"""Fills the built server's memory with purchases, and checks that officials can still act."""
import concurrent.futures
import http.client
import json
import os
import subprocess

PASSWORD = "a long password"


def connect():
    return http.client.HTTPConnection("127.0.0.1", int(os.environ["PORT"]), timeout=60)


def send(connection, token, method, path, body=None):
    headers = {"content-type": "application/json"}
    if token:
        headers["authorization"] = "Bearer " + token
    connection.request(method, path, body and json.dumps(body), headers)
    response = connection.getresponse()
    return response.status, json.loads(response.read())


def call(token, method, path, body=None, status=201):
    got, reply = send(connect(), token, method, path, body)
    assert got == status, (method, path, got, reply)
    return reply


def join(registrar, name, inspector=False, certifier=False):
    token = call(None, "POST", "/join", {"name": name, "password": PASSWORD}, 200)["token"]
    call(registrar, "PUT", "/officials/" + name, {"inspector": inspector, "certifier": certifier}, 200)
    return token


def harvest(registrar, inspector, grower, kind):
    """Returns a new plot's id and its lot's."""
    plot = {"owner_name": "ann", "reference": kind.upper(), "kind": kind, "variety": kind,
            "registered_grade": "standard", "vines": 10}
    plot_id = call(registrar, "POST", "/plots", plot)["id"]
    call(inspector, "POST", f"/plots/{plot_id}/visits", {"grade": "standard", "vines": 10})
    return plot_id, call(grower, "POST", f"/plots/{plot_id}/harvests", {"count": 10})["id"]


def buy_until_full(buyer, lot):
    connection = connect()
    for _ in range(100_000):
        status, reply = send(connection, buyer, "POST", "/purchases", {"lot": lot, "count": 1})
        if status == 507:
            return
        assert status == 201, (status, reply)
    raise AssertionError("the store didn't fill up")


def act_when_full():
    registrar = call(None, "POST", "/login", {"name": "registrar", "password": PASSWORD}, 200)["token"]
    ann, bo = join(registrar, "ann"), join(registrar, "bo")
    ines, cleo = join(registrar, "ines", inspector=True), join(registrar, "cleo", certifier=True)
    plot, scions = harvest(registrar, ines, ann, "scion")
    _, roots = harvest(registrar, ines, ann, "rootstock")
    graft = {"scion_lot": scions, "rootstock_lot": roots, "grafts": 10}
    batch = "/batches/" + call(ann, "POST", "/batches", graft)["id"]
    call(ann, "PUT", batch + "/survivors", {"count": 10}, 200)
    call(cleo, "POST", batch + "/series", {"grade": "standard", "count": 10})

    call(registrar, "PUT", "/buyers/bo", {"admitted": True}, 200)
    with concurrent.futures.ThreadPoolExecutor() as pool:
        list(pool.map(buy_until_full, [bo] * 8, [scions] * 8))

    for official, path, body, label_status in [
        (cleo, batch + "/retests", {"plot": plot, "disease": "fanleaf", "reason": "yellow"}, "suspended"),
        (ines, f"/plots/{plot}/tests", {"disease": "fanleaf", "outcome": "positive"}, "withdrawn"),
        (ines, f"/plots/{plot}/tests", {"disease": "fanleaf", "outcome": "negative"}, "valid"),
        (ines, f"/plots/{plot}/visits", {"grade": "unfit", "vines": 10}, "withdrawn"),
        (ines, f"/plots/{plot}/visits", {"grade": "standard", "vines": 10}, "valid"),
        (cleo, batch + "/downgrades", {"grade": "unfit", "reason": "dead"}, "withdrawn"),
    ]:
        buy_until_full(bo, scions)  # The server may have freed a little in the meantime.
        call(official, "POST", path, body)
        assert call(None, "GET", "/labels/1", status=200)["status"] == label_status

    for name, admitted in [("cleo", True), ("bo", False)]:
        buy_until_full(bo, scions)
        call(registrar, "PUT", "/buyers/" + name, {"admitted": admitted}, 200)
    assert call(bo, "POST", "/purchases", {"lot": scions, "count": 1}, 403)["error"] == "not_admitted"


settings = dict(os.environ, REGISTRAR_NAME="registrar", REGISTRAR_PASSWORD=PASSWORD, STET_MEMORY="24M")
with open("server.log", "w") as log:
    server = subprocess.Popen([os.environ["PROGRAM"]], env=settings, stdout=subprocess.PIPE, stderr=log)
try:
    assert server.stdout.readline(), "the server didn't start"
    act_when_full()
finally:
    server.kill()
