"""Runs $PROGRAM on a store, checks its CSV against the rules, and its drawings against the CSV.

The check is written from README.md and NOTES.md, and shares nothing with the program.
"""
import csv
import io
import os
import re
import subprocess
from collections import defaultdict

DEFAULTS = {"clearance": 50, "gap": 20, "heavy-weight": 15_000, "heavy-height": 1200}
SET_RACK_FULL = "the rack that holds its set can't take the new members"
SITE_COLUMNS = ["location", "rack", "shelf", "position", "peg", "from_left_mm", "pose"]

# Which of a box's own sizes runs across the shelf, into it and upward.
POSES = {
    "upright": "width depth height",
    "turned": "depth width height",
    "on_side": "height depth width",
    "on_side_turned": "depth height width",
    "on_back": "width height depth",
    "on_back_turned": "height width depth",
}
POSE_WORDS = {
    "upright": "upright",
    "turned": "upright, turned",
    "on_side": "on its side",
    "on_side_turned": "on its side, turned",
    "on_back": "on its back",
    "on_back_turned": "on its back, turned",
}


def save(path, rows):
    with open(path, "w", newline="") as file:
        writer = csv.DictWriter(file, rows[0].keys())
        writer.writeheader()
        writer.writerows(rows)


def peg_height(rack, peg):
    return rack["first_peg_mm"] + (peg - 1) * rack["peg_spacing_mm"]


def has_peg(rack, peg):
    is_counted = rack.get("pegs", "") == "" or peg <= rack["pegs"]
    return peg >= 1 and is_counted and peg_height(rack, peg) < rack["height_mm"]


def has_shelves(rack, count):
    return rack.get("shelves", "") == "" or count <= rack["shelves"]


def posed_sizes(row, box):
    return [box[f"{size}_mm"] for size in POSES[row["pose"]].split()]


def check_rack(rack, boxes_by_peg, options, installed):
    pegs, rack_load, heaviest_below = sorted(boxes_by_peg), 0, float("inf")
    ceilings = [peg_height(rack, peg) for peg in pegs[1:]] + [rack["height_mm"]]
    shelf, has_new_shelf = 0, False
    for level, (peg, ceiling) in enumerate(zip(pegs, ceilings), 1):
        assert has_peg(rack, peg) and has_shelves(rack, level), rack
        surface, right = peg_height(rack, peg) + rack["shelf_thickness_mm"], 0
        boxes = sorted(boxes_by_peg[peg], key=lambda pair: int(pair[0]["from_left_mm"]))
        kept = [installed[box["id"]] for _, box in boxes if box["id"] in installed]
        assert not (kept and has_new_shelf), rack
        shelf, position = int(kept[0]["shelf"]) if kept else shelf + 1, 0
        widest_opening = 0
        for row, box in boxes:
            across, into, upward = posed_sizes(row, box)
            if before := installed.get(box["id"]):
                assert all(row[column] == before[column] for column in SITE_COLUMNS), row
                assert int(before["position"]) > position, row
                if int(before["position"]) > position + 1:
                    width = int(row["from_left_mm"]) - right - 2 * options["gap"]
                    widest_opening = max(widest_opening, width)
                position = int(before["position"])
            else:
                assert box["weight_g"] <= heaviest_below, row
                assert int(row["from_left_mm"]) == right + options["gap"], row
                assert across > widest_opening or box["set"], row
                position += 1
            assert row["location"] == f"{rack['id']}/{shelf}/{position}", row
            assert (row["shelf"], row["position"]) == (str(shelf), str(position)), row
            assert row["pose"] in ("upright", "turned") or box["may_lie"] == "yes", row
            assert box["climate"] in ("any", rack["climate"]), row
            assert int(row["from_left_mm"]) >= right + options["gap"], row
            right = int(row["from_left_mm"]) + across
            assert right + options["gap"] <= rack["width_mm"] and into <= rack["depth_mm"], row
            assert surface + upward + options["clearance"] <= ceiling, row
            if box["weight_g"] >= options["heavy-weight"]:
                assert surface <= options["heavy-height"], row
        weights = [box["weight_g"] for _, box in boxes]
        assert sum(weights) <= rack["shelf_limit_g"], rack
        heaviest_below = min(heaviest_below, max(weights))
        has_new_shelf |= not kept
        rack_load += sum(weights) + rack["shelf_weight_g"]
    assert rack_load <= rack["rack_limit_g"], rack


def room_in_words(width, height, load):
    return f"{width} wide x {height} high, {load:,} g" if min(width, height, load) > 0 else "none"


def expected_tables(rack, boxes_by_peg, options, marked):
    """Returns the heading of a rack's drawing, and then the cells of its shelves and its boxes."""
    gap, clearance, pegs = options["gap"], options["clearance"], sorted(boxes_by_peg)
    loads = {peg: sum(box["weight_g"] for _, box in boxes_by_peg[peg]) for peg in pegs}
    rack_load = sum(loads.values()) + len(pegs) * rack["shelf_weight_g"]
    spare_load = rack["rack_limit_g"] - rack_load
    heading = (f"Rack {rack['id']} ({rack['climate']}): {rack['width_mm']} wide x "
               f"{rack['depth_mm']} deep x {rack['height_mm']} high, "
               f"carrying {rack_load:,} of {rack['rack_limit_g']:,} g")

    def surface(peg):
        return peg_height(rack, peg) + rack["shelf_thickness_mm"]

    shelf_rows, box_rows, ceiling = [], [], rack["height_mm"]
    top = surface(pegs[-1]) + max(posed_sizes(*pair)[2] for pair in boxes_by_peg[pegs[-1]])
    future = pegs[-1]
    while peg_height(rack, future) < top + clearance:
        future += 1
    room = room_in_words(rack["width_mm"] - 2 * gap, ceiling - surface(future) - clearance,
                         min(rack["shelf_limit_g"], spare_load - rack["shelf_weight_g"]))
    if room != "none" and has_peg(rack, future) and has_shelves(rack, len(pegs) + 1):
        shelf_rows.append(["future", str(future), str(peg_height(rack, future)), room])

    for peg in reversed(pegs):
        for row, box in sorted(boxes_by_peg[peg], key=lambda pair: int(pair[0]["position"])):
            sizes = posed_sizes(row, box)
            right = int(row["from_left_mm"]) + sizes[0]
            box_rows.append([row["location"], box["id"], row["from_left_mm"],
                             " x ".join(map(str, sizes)), f"{box['weight_g']:,}",
                             POSE_WORDS[row["pose"]]] + ["new"] * (box["id"] in marked))
        room = room_in_words(rack["width_mm"] - right - 2 * gap, ceiling - surface(peg) - clearance,
                             min(rack["shelf_limit_g"] - loads[peg], spare_load))
        ceiling = peg_height(rack, peg)
        is_new = all(box["id"] in marked for _, box in boxes_by_peg[peg])
        shelf_rows.append([row["shelf"], str(peg), str(ceiling),
                           f"{loads[peg]:,} of {rack['shelf_limit_g']:,}", room] + ["new"] * is_new)
    return heading, shelf_rows, box_rows


def printed_tables(text):
    """Returns the same three things for each drawing in the text."""
    def cells(table):
        return [re.split("  +", line.strip()) for line in table.splitlines()[1:]]

    parts = text.split("\n\n")
    return [(part, cells(parts[at + 2]), cells(parts[at + 3]))
            for at, part in enumerate(parts) if part.startswith("Rack ")]


def run_program(part, given_options):
    command = [os.environ["PROGRAM"], "objects.csv", "racks.csv", "--print", part]
    command += [f"--{name}={value}" for name, value in given_options.items()]
    return subprocess.run(command, capture_output=True, encoding="utf-8")


def plan_and_check(objects, racks, given_options, earlier_rows=None):
    """Returns the rows of the printed CSV. An option that isn't given has its default.

    `earlier_rows` are those of an earlier CSV, to give as the installed file.
    """
    options = DEFAULTS | given_options
    installed, marked = {}, set()
    if earlier_rows:
        save("installed.csv", earlier_rows)
        given_options = given_options | {"installed": "installed.csv"}
        installed = {row["id"]: row for row in earlier_rows if row["rack"]}
        marked = {box["id"] for box in objects} - installed.keys()
    save("objects.csv", objects)
    save("racks.csv", racks)
    run = run_program("csv", given_options)

    rows = list(csv.DictReader(io.StringIO(run.stdout)))
    assert [row["id"] for row in rows] == [box["id"] for box in objects], run.stderr
    contents, racks_of_set = defaultdict(lambda: defaultdict(list)), defaultdict(set)
    homes = {}
    for row, box in zip(rows, objects):
        assert (row["location"] == "UNPLACED") == bool(row["unplaced_because"]) == (not row["rack"])
        if row["rack"]:
            contents[row["rack"]][int(row["peg"])].append((row, box))
        if box["id"] in installed:
            assert row["rack"], row
            if box["set"]:
                assert homes.setdefault(box["set"], row["rack"]) == row["rack"], row
        elif box["set"]:
            racks_of_set[box["set"]].add(row["rack"])
    assert all(len(names) == 1 for names in racks_of_set.values())
    for row, box in zip(rows, objects):
        home = homes.get(box["set"])
        assert row["rack"] in (home, "") or not home, row
        assert (row["unplaced_because"] == SET_RACK_FULL) == bool(home and not row["rack"]), row
    racks_by_id = {rack["id"]: rack for rack in racks}
    for name, boxes_by_peg in contents.items():
        check_rack(racks_by_id[name], boxes_by_peg, options, installed)

    drawings = printed_tables(run_program("drawings", given_options).stdout)
    racks_used = [rack for rack in racks if rack["id"] in contents]
    assert len(drawings) == len(racks_used)
    for rack, printed in zip(racks_used, drawings):
        expected = expected_tables(rack, contents[rack["id"]], options, marked)
        assert printed == expected, f"printed {printed}, but expected {expected}"
    if earlier_rows:
        gaining = {row["rack"] for row in rows if row["id"] in marked}
        work = [drawing for rack, drawing in zip(racks_used, drawings) if rack["id"] in gaining]
        assert printed_tables(run_program("work", given_options).stdout) == work

    assert run.returncode == (0 if all(row["rack"] for row in rows) else 1), run.stderr
    return rows
