"""Runs $PROGRAM on a store, and checks what it prints against the rules.

The check is written from README.md and NOTES.md, and shares nothing with the program.
"""
import csv
import io
import os
import subprocess
from collections import defaultdict

DEFAULTS = {"clearance": 50, "gap": 20, "heavy-weight": 15_000, "heavy-height": 1200}

# Which of a box's own sizes runs across the shelf, into it and upward.
POSES = {
    "upright": "width depth height",
    "turned": "depth width height",
    "on_side": "height depth width",
    "on_side_turned": "depth height width",
    "on_back": "width height depth",
    "on_back_turned": "height width depth",
}


def save(path, rows):
    with open(path, "w", newline="") as file:
        writer = csv.DictWriter(file, rows[0].keys())
        writer.writeheader()
        writer.writerows(rows)


def peg_height(rack, peg):
    return rack["first_peg_mm"] + (peg - 1) * rack["peg_spacing_mm"]


def has_peg(rack, peg):
    is_counted = rack.get("pegs", "") == "" or peg <= rack["pegs"]
    return peg >= 1 and is_counted and peg_height(rack, peg) < rack["height_mm"]


def has_shelves(rack, count):
    return rack.get("shelves", "") == "" or count <= rack["shelves"]


def check_rack(rack, boxes_by_peg, options):
    pegs, rack_load, heaviest_below = sorted(boxes_by_peg), 0, float("inf")
    ceilings = [peg_height(rack, peg) for peg in pegs[1:]] + [rack["height_mm"]]
    for level, (peg, ceiling) in enumerate(zip(pegs, ceilings), 1):
        assert has_peg(rack, peg) and has_shelves(rack, level), rack
        surface, right = peg_height(rack, peg) + rack["shelf_thickness_mm"], 0
        boxes = sorted(boxes_by_peg[peg], key=lambda pair: int(pair[0]["from_left_mm"]))
        for position, (row, box) in enumerate(boxes, 1):
            across, into, upward = (box[f"{size}_mm"] for size in POSES[row["pose"]].split())
            assert row["location"] == f"{rack['id']}/{level}/{position}", row
            assert (row["shelf"], row["position"]) == (str(level), str(position)), row
            assert row["pose"] in ("upright", "turned") or box["may_lie"] == "yes", row
            assert box["climate"] in ("any", rack["climate"]), row
            assert int(row["from_left_mm"]) >= right + options["gap"], row
            right = int(row["from_left_mm"]) + across
            assert right + options["gap"] <= rack["width_mm"] and into <= rack["depth_mm"], row
            assert surface + upward + options["clearance"] <= ceiling, row
            if box["weight_g"] >= options["heavy-weight"]:
                assert surface <= options["heavy-height"], row
        weights = [box["weight_g"] for _, box in boxes]
        assert sum(weights) <= rack["shelf_limit_g"] and max(weights) <= heaviest_below, rack
        heaviest_below = max(weights)
        rack_load += sum(weights) + rack["shelf_weight_g"]
    assert rack_load <= rack["rack_limit_g"], rack


def run_program(part, given_options):
    command = [os.environ["PROGRAM"], "objects.csv", "racks.csv", "--print", part]
    command += [f"--{name}={value}" for name, value in given_options.items()]
    return subprocess.run(command, capture_output=True, encoding="utf-8")


def plan_and_check(objects, racks, given_options):
    """Returns the rows of the printed CSV. An option that isn't given has its default."""
    options = DEFAULTS | given_options
    save("objects.csv", objects)
    save("racks.csv", racks)
    run = run_program("csv", given_options)

    rows = list(csv.DictReader(io.StringIO(run.stdout)))
    assert [row["id"] for row in rows] == [box["id"] for box in objects], run.stderr
    contents, racks_of_set = defaultdict(lambda: defaultdict(list)), defaultdict(set)
    for row, box in zip(rows, objects):
        assert (row["location"] == "UNPLACED") == bool(row["unplaced_because"]) == (not row["rack"])
        if row["rack"]:
            contents[row["rack"]][int(row["peg"])].append((row, box))
        if box["set"]:
            racks_of_set[box["set"]].add(row["rack"])
    assert all(len(names) == 1 for names in racks_of_set.values())
    racks_by_id = {rack["id"]: rack for rack in racks}
    for name, boxes_by_peg in contents.items():
        check_rack(racks_by_id[name], boxes_by_peg, options)

    assert run.returncode == (0 if all(row["rack"] for row in rows) else 1), run.stderr
    return rows
