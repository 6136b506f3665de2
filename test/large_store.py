#!/usr/bin/env python3
"""Plans large made-up stores with $PROGRAM, and checks the printed CSV against the rules.

The check is written from NOTES.md, and shares nothing with the program.
"""
import csv
import io
import os
import random
import subprocess
import time
from collections import defaultdict

CLEARANCE, GAP, HEAVY_WEIGHT, HEAVY_HEIGHT = 50, 20, 15_000, 1200

RACK_COLUMNS = (
    "climate width_mm depth_mm height_mm first_peg_mm peg_spacing_mm "
    "shelf_thickness_mm shelf_weight_g shelf_limit_g rack_limit_g"
).split()
RACK_KINDS = [
    ("cool", 1000, 400, 2200, 100, 25, 25, 3000, 60_000, 300_000),
    ("cool", 1800, 600, 2400, 80, 50, 30, 9000, 150_000, 600_000),
    ("cool", 1200, 500, 2000, 100, 38, 25, 5000, 80_000, 250_000),
    ("dry", 1200, 800, 2400, 100, 50, 40, 9000, 120_000, 500_000),
    ("cold", 900, 600, 1800, 60, 40, 20, 4000, 50_000, 200_000),
]

# Which of a box's own sizes runs across the shelf, into it and upward.
POSES = {
    "upright": "width depth height",
    "turned": "depth width height",
    "on_side": "height depth width",
    "on_side_turned": "depth height width",
    "on_back": "width height depth",
    "on_back_turned": "height width depth",
}


def make_racks(count):
    kinds = (RACK_KINDS[at % len(RACK_KINDS)] for at in range(count))
    return [{"id": f"R{at}", **dict(zip(RACK_COLUMNS, kind))} for at, kind in enumerate(kinds)]


def make_objects(count, grams_per_litre):
    rng, objects = random.Random(count), []
    while len(objects) < count:
        members = rng.choice([2, 3, 4, 6, 12]) if rng.random() < 0.04 else 1
        set_name = f"set {len(objects)}" if members > 1 else ""
        climate = rng.choices(["cool", "dry", "cold", "any"], [50, 20, 10, 20])[0]
        for _ in range(min(members, count - len(objects))):
            width, depth, height = (int(rng.triangular(60, most, 150)) for most in (600, 500, 700))
            litres = width * depth * height / 1e6
            objects.append({
                "id": f"N{len(objects)}", "width_mm": width, "depth_mm": depth, "height_mm": height,
                "weight_g": min(45_000, 50 + int(litres * rng.expovariate(1 / grams_per_litre))),
                "climate": climate, "set": set_name, "may_lie": rng.choice(["yes", "no", "no"]),
            })
    return objects


def save(path, rows):
    with open(path, "w", newline="") as file:
        writer = csv.DictWriter(file, rows[0].keys())
        writer.writeheader()
        writer.writerows(rows)


def check_rack(rack, boxes_by_peg):
    def peg_height(peg):
        return rack["first_peg_mm"] + (peg - 1) * rack["peg_spacing_mm"]

    pegs, rack_load, heaviest_below = sorted(boxes_by_peg), 0, float("inf")
    ceilings = [peg_height(peg) for peg in pegs[1:]] + [rack["height_mm"]]
    for level, (peg, ceiling) in enumerate(zip(pegs, ceilings), 1):
        assert peg >= 1
        surface, right = peg_height(peg) + rack["shelf_thickness_mm"], 0
        boxes = sorted(boxes_by_peg[peg], key=lambda pair: int(pair[0]["from_left_mm"]))
        for position, (row, box) in enumerate(boxes, 1):
            across, into, upward = (box[f"{size}_mm"] for size in POSES[row["pose"]].split())
            assert row["location"] == f"{rack['id']}/{level}/{position}", row
            assert row["pose"] in ("upright", "turned") or box["may_lie"] == "yes", row
            assert box["climate"] in ("any", rack["climate"]), row
            assert int(row["from_left_mm"]) >= right + GAP, row
            right = int(row["from_left_mm"]) + across
            assert right + GAP <= rack["width_mm"] and into <= rack["depth_mm"], row
            assert surface + upward + CLEARANCE <= ceiling, row
            assert box["weight_g"] < HEAVY_WEIGHT or surface <= HEAVY_HEIGHT, row
        weights = [box["weight_g"] for _, box in boxes]
        assert sum(weights) <= rack["shelf_limit_g"] and max(weights) <= heaviest_below, rack
        heaviest_below = max(weights)
        rack_load += sum(weights) + rack["shelf_weight_g"]
    assert rack_load <= rack["rack_limit_g"], rack


def plan_and_check(object_count, rack_count, grams_per_litre):
    """Returns the rows of the objects that were left unplaced."""
    objects, racks = make_objects(object_count, grams_per_litre), make_racks(rack_count)
    save("objects.csv", objects)
    save("racks.csv", racks)
    started = time.monotonic()
    command = [os.environ["PROGRAM"], "objects.csv", "racks.csv", "--print", "csv"]
    run = subprocess.run(command, capture_output=True, text=True)
    seconds = time.monotonic() - started

    rows = list(csv.DictReader(io.StringIO(run.stdout)))
    assert [row["id"] for row in rows] == [box["id"] for box in objects], run.stderr
    contents, racks_of_set = defaultdict(lambda: defaultdict(list)), defaultdict(set)
    for row, box in zip(rows, objects):
        assert (row["location"] == "UNPLACED") == bool(row["unplaced_because"]) == (not row["rack"])
        if row["rack"]:
            contents[row["rack"]][int(row["peg"])].append((row, box))
        if box["set"]:
            racks_of_set[box["set"]].add(row["rack"])
    assert all(len(names) == 1 for names in racks_of_set.values())
    racks_by_id = {rack["id"]: rack for rack in racks}
    for name, boxes_by_peg in contents.items():
        check_rack(racks_by_id[name], boxes_by_peg)

    unplaced = [row for row in rows if not row["rack"]]
    assert run.returncode == (1 if unplaced else 0), run.stderr
    print(f"{object_count} objects in {len(contents)} of {rack_count} racks, "
          f"{len(unplaced)} unplaced, in {seconds:.1f} s")
    return unplaced


if __name__ == "__main__":
    # This set needs 1,960 mm of height however it's arranged, and a cold rack has 1,740.
    left_out = plan_and_check(20_000, 800, grams_per_litre=150)
    assert {row["set"] for row in left_out} == {"set 652"}
    # These have too few racks. The first runs out of space, and the second of strength.
    assert 0 < len(plan_and_check(5_000, 180, grams_per_litre=150)) < 300
    assert 0 < len(plan_and_check(5_000, 200, grams_per_litre=800)) < 330
