#!/usr/bin/env python3
"""Adds to installed stores with $PROGRAM, and checks each plan with plan_check.py."""
import random
import resource

import large_store
import plan_check
import varied_stores


def grow_small_store(seed):
    """Returns how many objects were added, in three rounds in which others leave."""
    rng = random.Random(seed)
    racks = [varied_stores.make_rack(rng, at) for at in range(rng.randint(1, 6))]
    options = {name: rng.choice(values) for name, values in varied_stores.OPTION_VALUES.items()
               if rng.random() < 0.4}
    objects = [varied_stores.make_object(rng, at) for at in range(rng.randint(1, 25))]
    rows, added = plan_check.plan_and_check(objects, racks, options), 0
    for first_id in (100, 200, 300):
        staying = [0] + [at for at in range(1, len(rows)) if rng.random() < 0.75]
        objects, rows = [objects[at] for at in staying], [rows[at] for at in staying]
        arriving = range(first_id, first_id + rng.randint(0, 9))
        objects += [varied_stores.make_object(rng, at) for at in arriving]
        rng.shuffle(objects)
        added -= sum(1 for row in rows if row["rack"])
        rows = plan_check.plan_and_check(objects, racks, options, rows)
        added += sum(1 for row in rows if row["rack"])
    return added


def processor_seconds(options):
    """Takes the least of three runs, since other scripts are running too."""
    def once():
        before = resource.getrusage(resource.RUSAGE_CHILDREN).ru_utime
        plan_check.run_program("csv", options)
        return resource.getrusage(resource.RUSAGE_CHILDREN).ru_utime - before

    return min(once() for _ in range(3))


def grow_large_store():
    objects, racks = large_store.make_objects(20_100, 150), large_store.make_racks(850)
    rows = plan_check.plan_and_check(objects[:20_000], racks, {})
    rows = plan_check.plan_and_check(objects, racks, {}, rows)
    assert all(row["rack"] for row in rows[20_000:])
    adding, afresh = processor_seconds({"installed": "installed.csv"}), processor_seconds({})
    print(f"adding 100 objects to 20,000 took {adding:.2f} s, and planning afresh {afresh:.2f} s")
    assert adding <= afresh


if __name__ == "__main__":
    added = 0
    for seed in range(200):
        try:
            added += grow_small_store(seed)
        except Exception:
            print(f"in store {seed}")
            raise

    # A program that added nothing would keep every rule.
    print(f"{added} objects added")
    assert added >= 1300
    grow_large_store()
