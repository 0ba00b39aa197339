"""Starts the built server and calls it, for the scripts here and in slow/."""
import contextlib
import http.client
import itertools
import json
import os
import subprocess
import threading
import time

PASSWORD = "a long password"
slowest = {}  # the longest that each route has taken, in seconds
_local = threading.local()
_references = itertools.count(1)


@contextlib.contextmanager
def running_server(**settings):
    """Runs PROGRAM with these settings on the current folder's data, and kills it afterward."""
    settings = {**os.environ, "REGISTRAR_NAME": "registrar", "REGISTRAR_PASSWORD": PASSWORD, **settings}
    with open("server.log", "a") as log:
        server = subprocess.Popen([os.environ["PROGRAM"]], env=settings, stdout=subprocess.PIPE, stderr=log)
    try:
        assert server.stdout.readline(), "the server didn't start"
        yield server
    finally:
        server.kill()
        server.wait()
        vars(_local).clear()  # This thread's connection died with the server.


def send(token, method, path, body=None, key=None):
    """Returns the reply's status and its JSON. Each thread keeps a connection of its own."""
    if not hasattr(_local, "connection"):
        _local.connection = http.client.HTTPConnection("127.0.0.1", int(os.environ["PORT"]), timeout=60)
    headers = {"content-type": "application/json"}
    if token:
        headers["authorization"] = "Bearer " + token
    if key:
        headers["idempotency-key"] = key
    began = time.monotonic()
    _local.connection.request(method, path, body and json.dumps(body).encode(), headers)
    response = _local.connection.getresponse()
    text = response.read()
    route = method + " " + "/".join(word for word in path.split("?")[0].split("/") if word.isalpha())
    slowest[route] = max(slowest.get(route, 0), time.monotonic() - began)
    return response.status, json.loads(text)


def call(token, method, path, body=None, status=201, key=None):
    """Returns the reply's JSON, which has to come with that status."""
    got, reply = send(token, method, path, body, key)
    assert got == status, (method, path[:100], got, str(reply)[:300])
    return reply


def get(token, path, status=200):
    return call(token, "GET", path, status=status)


def label_status(number):
    return get(None, f"/labels/{number}")["status"]


def post_until_full(token, path, body):
    for _ in range(100_000):
        status, reply = send(token, "POST", path, body)
        if status == 507:
            return
        assert status == 201, (status, reply)
    raise AssertionError("the store didn't fill up")


class Office:
    """The tokens of the registrar, the inspector Ines, the certifier Cleo and the grower Ann."""

    def __init__(self):
        self.registrar = call(None, "POST", "/login", {"name": "registrar", "password": PASSWORD}, 200)["token"]
        self.tokens = {}
        self.ann = self.join("ann")
        self.ines = self.join("ines", inspector=True)
        self.cleo = self.join("cleo", certifier=True)

    def join(self, name, inspector=False, certifier=False):
        """Returns the new member's token."""
        self.tokens[name] = call(None, "POST", "/join", {"name": name, "password": PASSWORD}, 200)["token"]
        call(self.registrar, "PUT", "/officials/" + name, {"inspector": inspector, "certifier": certifier}, 200)
        return self.tokens[name]

    def visited_plot(self, kind, vines, owner="ann", grade="standard", variety=None, remark=None):
        """Registers a plot and has it visited. Returns its id."""
        new = {"owner_name": owner, "reference": f"P{next(_references)}", "kind": kind,
               "variety": variety or kind, "registered_grade": grade, "vines": vines}
        plot = call(self.registrar, "POST", "/plots", new)["id"]
        call(self.ines, "POST", f"/plots/{plot}/visits", {"grade": grade, "vines": vines, "remark": remark})
        return plot

    def harvest(self, kind, count, vines, owner="ann"):
        """Harvests a new plot. Returns the plot's id and the lot's."""
        plot = self.visited_plot(kind, vines, owner)
        return plot, call(self.tokens[owner], "POST", f"/plots/{plot}/harvests", {"count": count})["id"]

    def graft(self, scions, roots, count):
        """Returns the id of Ann's new batch."""
        return call(self.ann, "POST", "/batches", {"scion_lot": scions, "rootstock_lot": roots, "grafts": count})["id"]

    def count_survivors(self, batch, count):
        call(self.ann, "PUT", f"/batches/{batch}/survivors", {"count": count}, 200)

    def issue(self, batch, count, grade="standard", key=None):
        """Returns the series that Cleo issues."""
        return call(self.cleo, "POST", f"/batches/{batch}/series", {"grade": grade, "count": count}, key=key)

    def urgent_acts(self, plot, vines, batch):
        """Six acts that even a full server has to save, on a standard batch and a mother plot of it.

        Each is the official, the path, the body and the status that it leaves the batch's labels in.
        """
        tests, visits, batch_path = f"/plots/{plot}/tests", f"/plots/{plot}/visits", f"/batches/{batch}"
        return [
            (self.cleo, batch_path + "/retests", {"plot": plot, "disease": "fanleaf", "reason": "yellow"}, "suspended"),
            (self.ines, tests, fanleaf("positive"), "withdrawn"),
            (self.ines, tests, fanleaf("negative"), "valid"),
            (self.ines, visits, {"grade": "unfit", "vines": vines}, "withdrawn"),
            (self.ines, visits, {"grade": "standard", "vines": vines}, "valid"),
            (self.cleo, batch_path + "/downgrades", {"grade": "unfit", "reason": "dead"}, "withdrawn"),
        ]


def fanleaf(outcome):
    return {"disease": "fanleaf", "outcome": outcome}
