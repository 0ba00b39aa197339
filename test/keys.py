#!/usr/bin/env python3
"""Fills the built server's memory, and checks that officials who have used 1,000 idempotency keys
can still act with a new one."""
import concurrent.futures

from client import Office, call, fanleaf, get, label_status, post_until_full, running_server

with running_server(STET_MEMORY="112M"):
    office = Office()
    ines, bo = office.ines, office.join("bo")
    plot, scions = office.harvest("scion", 2000, vines=100)
    _, roots = office.harvest("rootstock", 2000, vines=100)
    batch, other_batch = office.graft(scions, roots, 40), office.graft(scions, roots, 1000)
    office.count_survivors(batch, 40)
    office.count_survivors(other_batch, 1000)
    office.issue(batch, 40)

    # Each of Bo's batches has 100 origins, so they soon fill the memory.
    mixed, other_plots = {"grafts": 1}, []
    for kind in ["scion", "rootstock"]:
        plots, lots = zip(*[office.harvest(kind, 2000, vines=100, owner="bo") for _ in range(50)])
        parts = [{"lot": lot, "count": 2000} for lot in lots]
        mixed[kind + "_lot"] = call(bo, "POST", "/bundles", {"parts": parts})["id"]
        other_plots += plots

    tests = f"/plots/{plot}/tests"
    early = call(ines, "POST", tests, fanleaf("negative"), key="early")

    def use_keys(at):
        call(ines, "POST", f"/plots/{other_plots[at % 100]}/tests", fanleaf("negative"), key=f"used-{at}")
        office.issue(other_batch, 1, key=f"used-{at}")

    def graft_until_full(_=None):
        post_until_full(bo, "/batches", mixed)

    with concurrent.futures.ThreadPoolExecutor(4) as pool:
        list(pool.map(use_keys, range(1000)))
        list(pool.map(graft_until_full, range(4)))

    for at, (official, path, body, status) in enumerate(office.urgent_acts(plot, 100, batch)):
        graft_until_full()  # The server may have freed a little in the meantime.
        call(official, "POST", path, body, key=f"new-{at}")
        assert label_status(1) == status

    # A key that was kept still does its job, and nothing was saved twice.
    assert call(ines, "POST", tests, fanleaf("negative"), key="early") == early
    assert call(ines, "POST", tests, fanleaf("positive"), 409, key="early")["error"] == "key_reused"
    assert len(get(ines, f"/plots/{plot}/findings")["items"]) == 6
    assert len(get(office.cleo, f"/batches/{batch}")["orders"]) == 2
