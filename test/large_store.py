#!/usr/bin/env python3
"""Plans large made-up stores with $PROGRAM, and checks each plan with plan_check.py."""
import random
import time

import plan_check

RACK_COLUMNS = (
    "climate width_mm depth_mm height_mm first_peg_mm peg_spacing_mm "
    "shelf_thickness_mm shelf_weight_g shelf_limit_g rack_limit_g"
).split()
RACK_KINDS = [
    ("cool", 1000, 400, 2200, 100, 25, 25, 3000, 60_000, 300_000),
    ("cool", 1800, 600, 2400, 80, 50, 30, 9000, 150_000, 600_000),
    ("cool", 1200, 500, 2000, 100, 38, 25, 5000, 80_000, 250_000),
    ("dry", 1200, 800, 2400, 100, 50, 40, 9000, 120_000, 500_000),
    ("cold", 900, 600, 1800, 60, 40, 20, 4000, 50_000, 200_000),
]


def make_racks(count):
    kinds = (RACK_KINDS[at % len(RACK_KINDS)] for at in range(count))
    return [{"id": f"R{at}", **dict(zip(RACK_COLUMNS, kind))} for at, kind in enumerate(kinds)]


def make_objects(count, grams_per_litre):
    rng, objects = random.Random(count), []
    while len(objects) < count:
        members = rng.choice([2, 3, 4, 6, 12]) if rng.random() < 0.04 else 1
        set_name = f"set {len(objects)}" if members > 1 else ""
        climate = rng.choices(["cool", "dry", "cold", "any"], [50, 20, 10, 20])[0]
        for _ in range(min(members, count - len(objects))):
            width, depth, height = (int(rng.triangular(60, most, 150)) for most in (600, 500, 700))
            litres = width * depth * height / 1e6
            objects.append({
                "id": f"N{len(objects)}", "width_mm": width, "depth_mm": depth, "height_mm": height,
                "weight_g": min(45_000, 50 + int(litres * rng.expovariate(1 / grams_per_litre))),
                "climate": climate, "set": set_name, "may_lie": rng.choice(["yes", "no", "no"]),
            })
    return objects


def plan_and_check(object_count, rack_count, grams_per_litre):
    """Returns the rows of the objects that were left unplaced."""
    objects, racks = make_objects(object_count, grams_per_litre), make_racks(rack_count)
    started = time.monotonic()
    rows = plan_check.plan_and_check(objects, racks, {})
    unplaced = [row for row in rows if not row["rack"]]
    racks_used = {row["rack"] for row in rows if row["rack"]}
    print(f"{object_count} objects in {len(racks_used)} of {rack_count} racks, "
          f"{len(unplaced)} unplaced, planned and checked in {time.monotonic() - started:.1f} s")
    return unplaced


def check_full_cold_room(object_count, cold_rack_count):
    """The other climates have racks to spare, so a short cold room shouldn't matter to them."""
    objects, racks = make_objects(object_count, grams_per_litre=150), make_racks(160)
    cold = [rack["id"] for rack in racks if rack["climate"] == "cold"]
    racks = [rack for rack in racks if rack["id"] not in cold[cold_rack_count:]]
    rows = plan_check.plan_and_check(objects, racks, {})
    assert any(not row["rack"] for row in rows)
    elsewhere = [row for row in rows if row["rack"] and row["rack"] not in cold]
    lying = sum(1 for row in elsewhere if row["pose"] not in ("upright", "turned"))
    assert lying == 0, f"{lying} lie in other climates, with {cold_rack_count} cold racks"
    assert len({row["rack"] for row in elsewhere}) <= 110  # There are 128.


if __name__ == "__main__":
    # This set needs 1,960 mm of height however it's arranged, and a cold rack has 1,740.
    left_out = plan_and_check(20_000, 800, grams_per_litre=150)
    assert {row["set"] for row in left_out} == {"set 652"}
    # These have too few racks. The first runs out of space, and the second of strength.
    assert 0 < len(plan_and_check(5_000, 180, grams_per_litre=150)) < 300
    assert 0 < len(plan_and_check(5_000, 200, grams_per_litre=800)) < 330
    for cold_rack_count in range(1, 13):
        check_full_cold_room(3_000 + cold_rack_count, cold_rack_count)
