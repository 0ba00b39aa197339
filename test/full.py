#!/usr/bin/env python3
"""Fills the built server's memory with purchases, and checks that officials can still act."""
import concurrent.futures

from client import Office, call, label_status, post_until_full, running_server

with running_server(STET_MEMORY="24M"):
    office = Office()
    bo = office.join("bo")
    plot, scions = office.harvest("scion", 10, vines=10)
    _, roots = office.harvest("rootstock", 10, vines=10)
    batch = office.graft(scions, roots, 10)
    office.count_survivors(batch, 10)
    office.issue(batch, 10)
    call(office.registrar, "PUT", "/buyers/bo", {"admitted": True}, 200)
    purchase = {"lot": scions, "count": 1}

    def buy_until_full(_=None):
        post_until_full(bo, "/purchases", purchase)

    with concurrent.futures.ThreadPoolExecutor() as pool:
        list(pool.map(buy_until_full, range(8)))

    for official, path, body, status in office.urgent_acts(plot, 10, batch):
        buy_until_full()  # The server may have freed a little in the meantime.
        call(official, "POST", path, body)
        assert label_status(1) == status

    for name, admitted in [("cleo", True), ("bo", False)]:
        buy_until_full()
        call(office.registrar, "PUT", "/buyers/" + name, {"admitted": admitted}, 200)
    assert call(bo, "POST", "/purchases", purchase, 403)["error"] == "not_admitted"
