#!/usr/bin/env python3
"""Has objects leave and arrive, round after round, and checks each plan with plan_check.py."""
import random

import large_store
import plan_check


def racks_used(rows):
    return len({row["rack"] for row in rows if row["rack"]})


if __name__ == "__main__":
    rng, racks = random.Random(1), large_store.make_racks(160)
    supply = large_store.make_objects(2340 + 10 * 150, grams_per_litre=150)
    objects, supply = supply[:2340], supply[2340:]
    rows = plan_check.plan_and_check(objects, racks, {})
    at_first = racks_used(rows)
    for _ in range(10):
        staying = sorted(rng.sample(range(2340), 2340 - 150))
        objects, supply = [objects[at] for at in staying] + supply[:150], supply[150:]
        rows = plan_check.plan_and_check(objects, racks, {}, [rows[at] for at in staying])

    unplaced = sum(1 for row in rows if not row["rack"])
    print(f"from {at_first} racks to {racks_used(rows)}, with {unplaced} unplaced")

    # Without the openings it spreads over 142 racks.
    assert racks_used(rows) <= 120 and unplaced == 0
