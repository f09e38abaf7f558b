#!/usr/bin/env python3
"""Asks for the priced forecast of sites with 500 areas, in the shapes that are hardest to plan.

Each reply is checked as the engineer would check it, from the figures that it shows. So are the
loads that are then sent along its lines.
"""
import math
import random
import time
from collections import Counter
from fractions import Fraction

from service import ADMIN, running

TYPES = ["topsoil", "peat", "clay", "silt", "sand", "gravel", "rock", "contaminated"]
rng, load_rng = random.Random(1), random.Random(2)


def scattered(kind):
    return rng.randrange(20_000), rng.randrange(20_000)


def along_a_road(kind):
    """The fills are beyond all the rest, so every source wants the same ones."""
    return rng.randrange(20_000) + 20_000 * (kind == "fill"), rng.randrange(50)


def far_corners(kind):
    return [(10_000_000 - rng.randrange(1000)) * (1 if kind in ["fill", "tip"] else -1) for _ in "xy"]


# The numbers of excavations, fills, suppliers and tips, where they are, the largest volume, the
# highest price and the rate.
SHAPES = [
    ((150, 200, 100, 50), scattered, 100_000, 20, "0.37"),
    ((249, 250, 0, 1), along_a_road, 100_000, 20, "0.37"),
    ((0, 250, 250, 0), along_a_road, 100_000, 1, "5"),
    ((125, 249, 125, 1), far_corners, 100_000_000, 10_000, "100"),
]


def new_area(kind, place, materials, most_m3, dearest):
    area = dict(zip("xy", place(kind)), kind=kind)
    price = lambda: rng.randrange(100 * dearest + 1) / 100
    if kind in ["excavation", "supplier"]:
        area["material_id"] = rng.choice(list(materials))
    if kind in ["excavation", "fill"]:
        area["design_m3"] = rng.randrange(most_m3 + 1)
    if kind in ["fill", "tip"]:
        area["forbids"] = rng.sample(TYPES, rng.randrange(2))
    if kind == "supplier":
        area.update(price=price(), stock_m3=rng.randrange(most_m3 + 1))
    if kind == "tip":
        area["fees"] = {each: price() for each in rng.sample(TYPES, 5) if each not in area["forbids"]}
    return area


def check(forecast, areas, materials, rate):
    def checked_cost(line, source, destination):
        source, destination = areas[source], areas[destination]
        soil_type = materials[source["material_id"]]["soil_type"]
        assert soil_type not in destination["forbids"], line
        charge = destination["fees"][soil_type] if "fees" in destination else source.get("price", 0)
        metres = math.dist(*[(area["x"], area["y"]) for area in [source, destination]])
        assert line["distance_m"] == round(metres), line
        exact = line["loose_m3"] * (Fraction(str(charge)) + Fraction(rate) * line["distance_m"] / 1000)
        assert line["cost"] == math.floor(exact + Fraction(1, 2)), line
        return line["cost"]

    total = sum(checked_cost(haul, haul["from_area_id"], haul["to_area_id"]) for haul in forecast["hauls"])
    tipped = [line for line in forecast["to_dispose"] if line["tip_id"]]
    total += sum(checked_cost(line, line["area_id"], line["tip_id"]) for line in tipped)
    sold = Counter()
    for purchase in forecast["to_buy"]:
        orders = {order["supplier_id"]: order["compacted_m3"] for order in purchase["orders"]}
        assert [order["supplier_id"] for order in purchase["orders"]] == sorted(orders)
        assert sum(orders.values()) + purchase["unsourced_m3"] == purchase["compacted_m3"]
        sold.update(orders)
        total += sum(checked_cost(order, order["supplier_id"], purchase["area_id"]) for order in purchase["orders"])
    for supplier, compacted in sold.items():
        factors = materials[areas[supplier]["material_id"]]["estimate"]
        loose = compacted * Fraction(str(factors["swell"])) / Fraction(str(factors["compaction"]))
        assert loose <= areas[supplier]["stock_m3"]
    assert forecast["cost"] == total
    unsourced = sum(purchase["unsourced_m3"] for purchase in forecast["to_buy"])
    assert forecast["complete"] == (tipped == forecast["to_dispose"] and unsourced == 0)


def trips_of(forecast):
    """Each line's source, destination and distance."""
    trips = [(haul["from_area_id"], haul["to_area_id"], haul["distance_m"]) for haul in forecast["hauls"]]
    trips += [(line["area_id"], line["tip_id"], line["distance_m"]) for line in forecast["to_dispose"] if line["tip_id"]]
    for purchase in forecast["to_buy"]:
        trips += [(order["supplier_id"], purchase["area_id"], order["distance_m"]) for order in purchase["orders"]]
    return trips


def check_load(load, areas, materials, rate):
    source, destination = areas[load["from_area_id"]], areas[load["to_area_id"]]
    soil_type = materials[source["material_id"]]["soil_type"]
    charges = [source.get("price", 0), destination["fees"][soil_type] if "fees" in destination else 0]
    per_m3 = Fraction(rate) * load["distance_m"] / 1000 + sum(Fraction(str(each)) for each in charges)
    cents = math.floor(100 * Fraction(str(load["loose_m3"])) * per_m3 + Fraction(1, 2))
    assert Fraction(str(load["cost"])) == Fraction(cents, 100), load


with running() as server:
    engineer, hauler, _ = server.open_site()
    for counts, place, most_m3, dearest, rate in SHAPES:
        site = "/sites/%d" % server.ok(ADMIN, "POST", "/sites", {"name": "Priced", "engineer_id": 2})["id"]
        materials, areas = {}, {}
        for n in range(50):
            estimate = {"swell": rng.randrange(90, 201) / 100, "compaction": rng.randrange(60, 151) / 100}
            body = {"name": f"M{n}", "soil_type": TYPES[n % len(TYPES)], "estimate": estimate}
            materials[server.ok(engineer, "POST", site + "/materials", body)["id"]] = body
        for kind, count in zip(["excavation", "fill", "supplier", "tip"], counts):
            for n in range(count):
                body = {"name": f"{kind} {n}", **new_area(kind, place, materials, most_m3, dearest)}
                areas[server.ok(engineer, "POST", site + "/areas", body)["id"]] = body
        server.ok(engineer, "PUT", site + "/haul-rate", {"per_m3_km": float(rate)})

        start = time.monotonic()
        forecast = server.ok(engineer, "GET", site + "/forecast")
        print(f"{time.monotonic() - start:6.2f} s  {counts} {place.__name__}", flush=True)
        check(forecast, areas, materials, rate)
        assert server.ok(engineer, "GET", site + "/forecast") == forecast

        server.ok(engineer, "PUT", site + "/members/3", {"job": "hauler"})
        trips, at = load_rng.sample(trips_of(forecast), 100), "2024-05-01T08:00:00Z"
        for n, (source, destination, _) in enumerate(trips):
            load = {"ticket": f"T{n}", "from_area_id": source, "to_area_id": destination, "left_at": at, "arrived_at": at}
            server.ok(hauler, "POST", site + "/loads", {**load, "loose_m3": load_rng.randrange(1, 100_001) / 100})
        loads = server.ok(engineer, "GET", site + "/loads?limit=100")["items"]
        assert [(load["from_area_id"], load["to_area_id"], load["distance_m"]) for load in loads] == trips
        for load in loads:
            check_load(load, areas, materials, rate)
