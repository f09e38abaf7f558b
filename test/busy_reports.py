#!/usr/bin/env python3
"""One copy of the server makes reports while another enters and voids loads and surveys.

The site has enough loads that a report takes many reads, and lasts for several writes. Each report
has to show the site as it was between two writes, no earlier than when it was asked for.
"""
import itertools
import os
import subprocess
from concurrent.futures import ThreadPoolExecutor

from service import running

LOADS, REPORTS = 40_000, 15
CUT, PILE = 1, 2
HAULED_AT = "2024-05-01T08:00:00Z"

RECORDS = f"""
insert into load (site_id, hauler_id, ticket, from_area_id, to_area_id, loose_m3, left_at, arrived_at)
select 1, 3, 'T' || n, {CUT}, {PILE}, 1, '{HAULED_AT}', '{HAULED_AT}' from generate_series(1, {LOADS}) n;
update site set load_count = {LOADS};
analyze load;
"""

with running(0) as reader, running(1) as writer:
    engineer, hauler, surveyor = writer.open_site()
    writer.ok(engineer, "POST", "/sites/1/materials", {"name": "Clay", "soil_type": "clay"})
    for area in [{"name": "Cut", "kind": "excavation", "design_m3": 1}, {"name": "Pile", "kind": "stockpile"}]:
        writer.ok(engineer, "POST", "/sites/1/areas", {**area, "material_id": 1, "x": 0, "y": 0})
    psql = ["psql", "-q", "-v", "ON_ERROR_STOP=1", os.environ["DATABASE_URL"]]
    subprocess.run(psql, input=RECORDS, text=True, check=True)

    # The site's live loads, their volume and the pile's survey, after each write that has begun.
    # All but the last have been answered.
    states = [(LOADS, LOADS, None)]

    def write(token, path, body=None, loads=0, volume=0, survey=None):
        states.append((states[-1][0] + loads, states[-1][1] + volume, survey))
        return writer.ok(token, "POST", "/sites/1" + path, body)

    def write_round(n):
        """The load that's voided is in a report's first read, and the new one in its last."""
        flight = {"area_id": PILE, "flown_at": "2024-04-01T08:00:00Z", "volume_m3": n}
        survey = write(surveyor, "/surveys", flight, survey=n)
        write(hauler, f"/loads/{n}/void", loads=-1, volume=-1, survey=n)
        trip = {"from_area_id": CUT, "to_area_id": PILE, "left_at": HAULED_AT, "arrived_at": HAULED_AT}
        write(hauler, "/loads", {**trip, "ticket": f"N{n}", "loose_m3": 3}, loads=1, volume=3, survey=n)
        write(surveyor, f"/surveys/{survey['id']}/void")

    def check_reports(path, shown, expected):
        """Returns how many reports had a write begin and end while they were being made."""
        overlaps = 0
        for _ in range(REPORTS):
            answered = max(len(states) - 2, 0)
            found = shown(reader.ok(engineer, "GET", "/sites/1" + path))
            possible = [expected(*state) for state in states[answered:]]
            assert found in possible, (path, found, possible)
            overlaps += len(possible) > 3
        return overlaps

    def pile(report):
        return report["items"][1]["surveyed_m3"], report["items"][1]["now_m3"]

    def open_period(report):
        return len(report["items"]), report["items"][-1]["loads"], report["items"][-1]["arrived_m3"]

    checks = [
        ("/totals", lambda report: (report["loads"], report["hauled_m3"]), lambda n, m3, _: (n, m3)),
        ("/progress", pile, lambda _, m3, survey: (survey, m3 + (survey or 0))),
        (f"/areas/{PILE}/periods", open_period, lambda n, m3, survey: (2 if survey else 1, n, m3)),
    ]
    with ThreadPoolExecutor(len(checks)) as pool:
        readers = [pool.submit(check_reports, *check) for check in checks]
        for n in itertools.count(1):
            write_round(n)
            if all(each.done() for each in readers):
                break
        assert all([each.result() for each in readers]), "a report never overlapped a write"
    print(len(states) - 1, "writes")
