#!/usr/bin/env python3
"""Two copies of the server share a database, and every ticket is sent to both at once."""
from concurrent.futures import ThreadPoolExecutor

from service import running

TICKETS = 300

with running(0) as first, running(1) as second:
    engineer, hauler, surveyor = first.open_site()
    first.ok(engineer, "POST", "/sites/1/materials", {"name": "Clay", "soil_type": "clay"})
    for area in [
        {"name": "Cut", "kind": "excavation", "material_id": 1, "design_m3": 10000},
        {"name": "Pile", "kind": "stockpile", "material_id": 1},
        {"name": "Bank", "kind": "fill", "forbids": [], "design_m3": 4500},
    ]:
        first.ok(engineer, "POST", "/sites/1/areas", {**area, "x": 0, "y": 0})

    def send(attempt):
        ticket = attempt // 2
        source = 1 + ticket % 2
        load = {
            "ticket": f"T{ticket}",
            "from_area_id": source,
            "to_area_id": source + 1,
            "loose_m3": 13,
            "left_at": "2024-05-01T08:00:00Z",
            "arrived_at": "2024-05-01T08:20:00Z",
        }
        return [first, second][attempt % 2].call(hauler, "POST", "/sites/1/loads", load)[0]

    with ThreadPoolExecutor(16) as pool:
        statuses = list(pool.map(send, range(2 * TICKETS)))
    assert sorted(statuses) == [201] * TICKETS + [409] * TICKETS, statuses

    totals = second.ok(engineer, "GET", "/sites/1/totals")
    assert totals["hauled_m3"] == 13 * TICKETS, totals
    assert totals["excavated_m3"] == totals["placed_m3"] == 13 * TICKETS / 2, totals
    assert second.ok(engineer, "GET", "/sites/1/forecast")["surplus_loose_m3"] == 6500
