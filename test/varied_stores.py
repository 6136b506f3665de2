#!/usr/bin/env python3
"""Plans small stores with every option and column, and checks each plan with plan_check.py."""
import random
from collections import Counter

import plan_check

OPTION_VALUES = {
    "clearance": [0, 10, 80, 200],
    "gap": [0, 5, 40, 100],
    "heavy-weight": [1, 4000, 10_000, 30_000],
    "heavy-height": [0, 300, 700, 5000],
}


def make_rack(rng, at):
    return {
        "id": f"R{at}", "climate": rng.choice(["cool", "cool", "dry"]),
        "width_mm": rng.randrange(600, 1500, 50), "depth_mm": rng.randrange(300, 700, 50),
        "height_mm": rng.randrange(600, 2500, 50), "first_peg_mm": rng.choice([0, 60, 100, 350]),
        "peg_spacing_mm": rng.choice([1, 25, 38, 50, 200]),
        "shelf_thickness_mm": rng.choice([0, 20, 25]), "shelf_weight_g": rng.choice([0, 4000]),
        "shelf_limit_g": rng.randrange(10_000, 90_000, 1000),
        "rack_limit_g": rng.randrange(30_000, 300_000, 1000),
        "pegs": rng.choice(["", rng.randint(1, 25)]),
        "shelves": rng.choice(["", rng.randint(0, 4)]),
    }


def make_object(rng, at):
    """Its sizes and weight are round numbers, so that limits are often met exactly."""
    width, depth, height = (rng.randrange(50, most, 10) for most in (500, 500, 800))
    return {
        "id": f"N{at}", "width_mm": width, "depth_mm": depth, "height_mm": height,
        "weight_g": rng.choice([1, 1, 1, 2, 3, 4, 10, 14, 15, 30]) * 1000,
        "climate": rng.choice(["cool", "cool", "dry", "any"]),
        "set": f"set {rng.randrange(4)}" if rng.random() < 0.2 else "",
        "may_lie": rng.choice(["yes", "no", ""]),
    }


def shuffle_columns(rng, rows):
    columns = rng.sample(list(rows[0]), len(rows[0]))
    return [{column: row[column] for column in columns} for row in rows]


def limits_reached(racks, rows):
    """Names what this plan put to the test."""
    reached = {row["pose"] for row in rows if row["rack"]}
    for rack in racks:
        on_rack = [row for row in rows if row["rack"] == rack["id"]]
        if any(int(row["peg"]) == rack["pegs"] > 1 for row in on_rack):
            reached.add("last peg")
        if any(int(row["shelf"]) == rack["shelves"] for row in on_rack):
            reached.add("last shelf")
    return reached


if __name__ == "__main__":
    reached, placed = Counter(), 0
    for seed in range(400):
        rng = random.Random(seed)
        racks = shuffle_columns(rng, [make_rack(rng, at) for at in range(rng.randint(1, 6))])
        objects = shuffle_columns(rng, [make_object(rng, at) for at in range(rng.randint(1, 60))])
        options = {
            name: rng.choice(values) for name, values in OPTION_VALUES.items() if rng.random() < 0.6
        }
        try:
            rows = plan_check.plan_and_check(objects, racks, options)
        except Exception:
            print(f"in store {seed}, with the options {options}")
            raise
        reached.update(limits_reached(racks, rows))
        placed += sum(1 for row in rows if row["rack"])

    # A program that placed nothing would keep every rule.
    print(f"{placed} objects placed, and the stores reached {dict(reached)}")
    assert placed >= 4900
    assert all(reached[name] >= 10 for name in [*plan_check.POSES, "last peg", "last shelf"])
