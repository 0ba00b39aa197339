#!/usr/bin/env python3
"""Gives one grower 100,000 batches and 100,000 deliveries, and traces a sick plot to 10 of each.

It takes over a minute. Run it in an empty folder, with the built server in PROGRAM and a free PORT.
"""
import concurrent.futures
import pathlib
import sys
import time

sys.path.insert(0, str(pathlib.Path(__file__).resolve().parent.parent / "test"))
from client import Office, call, fanleaf, get, running_server

QUOTA = 100_000
SICK = 10


def only_page(token, path):
    began = time.monotonic()
    page = get(token, path)
    print(f"{(time.monotonic() - began) * 1000:5.0f} ms for {path[:60]}")
    assert "next" not in page
    return [item["id"] for item in page["items"]]


with running_server():
    office = Office()
    ann, ines = office.ann, office.ines
    plot, sick_scions = office.harvest("scion", 3 * QUOTA, vines=10_000)
    _, scions = office.harvest("scion", 3 * QUOTA, vines=10_000)
    _, roots = office.harvest("rootstock", 3 * QUOTA, vines=10_000)

    def label(batch, count):
        office.count_survivors(batch, count)
        return office.issue(batch, count)["first"]

    def deliver(number, status=201):
        return call(ann, "POST", "/deliveries", {"first": number, "last": number, "customer": "c" * 200}, status)

    def add_sound(number):
        office.graft(scions, roots, 1)
        deliver(number)

    assert label(office.graft(scions, roots, QUOTA), QUOTA) == 1
    deliver(QUOTA - 1)
    batches, deliveries, sound = [], [], range(1, QUOTA - SICK)
    with concurrent.futures.ThreadPoolExecutor(16) as pool:
        for at in range(SICK):
            list(pool.map(add_sound, sound[at::SICK]))
            batches.append(office.graft(sick_scions, roots, 1))
            deliveries.append(deliver(label(batches[-1], 1))["id"])

    call(ines, "POST", f"/plots/{plot}/tests", fanleaf("positive"))
    for token, query in [(ines, "all=true&plot="), (ann, "plot=")]:
        assert only_page(token, f"/batches?{query}{plot}") == batches
        assert only_page(token, f"/deliveries?{query}{plot}") == deliveries
        assert only_page(token, f"/deliveries?status=withdrawn&{query}{plot}") == deliveries
        assert get(token, f"/deliveries?{query}{'x' * 8000}", 404)["error"] == "unknown_plot"

    # A return is accepted at the quota, and doesn't make room.
    call(ann, "POST", f"/deliveries/{deliveries[0]}/return", status=200)
    assert "100,000" in deliver(QUOTA, 409)["message"]
