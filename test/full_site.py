#!/usr/bin/env python3
"""Calls each route on a site with the most materials and areas, after DAYS days of work.

Its loads and surveys are added in SQL. They reach their limits at 200 days, which slow/ tries.
"""
import os
import random
import subprocess
import time

from service import running

MATERIALS, CUTS, FILLS = 50, 250, 250
DAYS = int(os.environ.get("DAYS", 20))
LOADS = 5000 * DAYS

# Each cut sends 20 loads of 12 m3 a day, which is 200 m3 of bank, and each fill gets 20 from
# different cuts, which pack to 160 m3. So the swell is 1.2 and the compaction is 0.8.
RECORDS = f"""
insert into load (site_id, hauler_id, ticket, from_area_id, to_area_id, loose_m3, left_at, arrived_at)
select 1, 3, 'T' || n, 1 + n % {CUTS}, {CUTS} + 1 + (n + n / {CUTS}) % {FILLS}, 12, at, at
from generate_series(0, {LOADS} - 1) n,
  lateral (select timestamptz '2024-01-01 08:00Z' + n / ({LOADS} / {DAYS}) * interval '24h' as at) t;
update site set load_count = {LOADS};
insert into survey (site_id, surveyor_id, area_id, flown_at, volume_m3)
select 1, 4, area, timestamptz '2024-01-01 18:00Z' + (day - 1) * interval '24h',
  day * case when area <= {CUTS} then 200 else 160 end
from generate_series(1, {CUTS + FILLS}) area, generate_series(1, {DAYS}) day;
analyze area, load, survey;
"""

with running() as server:
    engineer, hauler, surveyor = server.open_site()

    def timed(token, method, path, body=None, status=200):
        start = time.monotonic()
        answer, reply = server.call(token, method, "/sites/1" + path, body)
        print(f"{time.monotonic() - start:6.2f} s  {answer} {method} {path}", flush=True)
        assert answer == status, reply
        return reply

    for n in range(MATERIALS):
        server.ok(engineer, "POST", "/sites/1/materials", {"name": f"M{n}", "soil_type": "clay"})

    places = random.Random(1)
    fill = {"kind": "fill", "design_m3": 100_000, "forbids": ["peat"]}
    for n in range(CUTS + FILLS):
        cut = {"kind": "excavation", "design_m3": 130_000 + 10 * n, "material_id": 1 + n % MATERIALS}
        place = {"name": f"A{n}", "x": places.randrange(20_000), "y": places.randrange(20_000)}
        server.ok(engineer, "POST", "/sites/1/areas", {**place, **(cut if n < CUTS else fill)})

    psql = ["psql", "-q", "-v", "ON_ERROR_STOP=1", os.environ["DATABASE_URL"]]
    subprocess.run(psql, input=RECORDS, text=True, check=True)

    # A material has 1,000 m3 dug each day, and its estimates of 1.3 and 0.9 still count as 200 m3.
    swell = (1200 * DAYS + 200 * 1.3) / (1000 * DAYS + 200)
    compaction = (800 * DAYS + 200 * 0.9) / (1200 * DAYS / swell + 200)

    totals = timed(engineer, "GET", "/totals")
    assert (totals["loads"], totals["excavated_m3"]) == (LOADS, 12 * LOADS), totals
    for material in timed(engineer, "GET", "/factors")["items"]:
        fitted = material["fitted"]
        assert abs(fitted["swell"] - swell) < 0.0001, material
        assert abs(fitted["compaction"] - compaction) < 0.0001, material
    assert timed(engineer, "GET", "/progress")["items"][0]["remaining_m3"] == 130_000 - 200 * DAYS
    periods = timed(engineer, "GET", "/areas/500/periods")["items"]
    assert [period["loads"] for period in periods] == [20] * DAYS + [0]

    forecast = timed(engineer, "GET", "/forecast")
    assert (forecast["outcome"], forecast["warnings"]) == ("surplus", [])
    to_dig = sum(130_000 + 10 * n - 200 * DAYS for n in range(CUTS))
    spare = (to_dig - FILLS * (100_000 - 160 * DAYS) / compaction) * swell
    assert abs(forecast["surplus_loose_m3"] / spare - 1) < 0.01, (forecast["surplus_loose_m3"], spare)

    # With its last survey 1,000 m3 too high, every area is doubted.
    mistype = "update survey set volume_m3 = volume_m3 + 1000 where flown_at = (select max(flown_at) from survey)"
    subprocess.run(psql, input=mistype, text=True, check=True)
    warnings = timed(engineer, "GET", "/forecast")["warnings"]
    assert [(each["code"], each["area_id"]) for each in warnings] == [
        ("doubtful_survey", 1 + n) for n in range(CUTS + FILLS)
    ]

    # There's no tip, so a rate prices only the hauls.
    timed(engineer, "PUT", "/haul-rate", {"per_m3_km": 0.5})
    priced = timed(engineer, "GET", "/forecast")
    assert (priced["complete"], priced["warnings"]) == (False, warnings)
    assert priced["cost"] == sum(haul["cost"] for haul in priced["hauls"]) > 0

    for path in ["/loads", "/loads?area_id=500", "/loads?ticket=t4999", "/surveys", "/areas"]:
        assert timed(engineer, "GET", path)["items"]

    # The largest pages. A load of 12 m3 costs 0.6 of a cent for each metre.
    first = timed(engineer, "GET", "/loads?limit=500")
    second = timed(engineer, "GET", "/loads?limit=500&after=" + first["next"])
    for load in first["items"] + second["items"]:
        assert load["cost"] == (6 * load["distance_m"] + 5) // 10 / 100, load
    uncosted = [{name: load[name] for name in load if name != "cost"} for load in first["items"]]
    assert timed(hauler, "GET", "/loads?limit=500")["items"] == uncosted and len(uncosted) == 500

    bank = {**fill, "name": "Bank", "x": 0, "y": 0}
    timed(engineer, "PUT", "/areas/500", bank)
    assert timed(engineer, "PUT", "/areas/500", {**bank, "forbids": ["clay"]}, 409)["code"] == "forbidden_soil"
    assert timed(engineer, "PUT", "/areas/500", {**bank, "name": "A0"}, 409)["code"] == "name_taken"
    timed(engineer, "PUT", "/materials/1", {"name": "M0", "soil_type": "silt"})
    assert timed(engineer, "PUT", "/materials/1", {"name": "M0", "soil_type": "peat"}, 409)["code"] == "forbidden_soil"
    assert timed(engineer, "DELETE", "/areas/500", status=409)["code"] == "area_in_use"
    timed(hauler, "POST", "/loads/1/void", status=204)

    at = "2024-12-01T08:00:00Z"
    trip = {"from_area_id": 1, "to_area_id": 500, "left_at": at, "arrived_at": at}
    assert timed(engineer, "POST", "/areas", {**bank, "name": "More"}, 409)["code"] == "site_full"
    for token, path, one_more in [
        (hauler, "/loads", {**trip, "ticket": "X", "loose_m3": 12}),
        (surveyor, "/surveys", {"area_id": 1, "flown_at": at, "volume_m3": 1}),
    ]:
        if DAYS == 200:
            assert timed(token, "POST", path, one_more, 409)["code"] == "site_full"
        else:
            timed(token, "POST", path, one_more, 201)
