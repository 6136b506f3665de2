import random
import ./planner
import ./samples { box }
import ./store { Object, Pose }

fn lines_of(store: Store) -> Map<Size, Int> {
  Map.of_pairs(List.filled_by(store.objects.size, at => (Size(at), at + 2)))
}

// Rack A has boxes 0 and 1 on its lower shelf and box 2 on its upper, and meets every limit
// exactly. Returns the faults after the change.
fn faults_after(change: fn(edit Store)) -> List<Text> {
  rack = Rack {
    ..samples.rack(),
    height: 675,
    peg_count: 7,
    shelf_count: 2,
    shelf_limit: 20_000,
    rack_limit: 44_000,
  }

  site = Site { rack: 0, shelf: 2, position: 3, peg: 1, left: 20, pose: :upright }
  objects = [
    Object { ..box(470, 225, 5000), installed: site },
    Object { ..box(470, 100, 15_000), installed: Site { ..site, position: 7, left: 510 } },
    Object { ..box(300, 200, 16_000), installed: Site { ..site, shelf: 5, peg: 7 } },
  ]

  var store = samples.store_of(objects, [rack, Rack { ..rack, id: "B" }])
  store.handling.heavy_height = 425
  change(edit store)
  faults(store, lines_of(store)).map(fault => "{fault.object} {fault.message}")
}

fn faults_after_moving(object: Size, change: fn(edit Site)) -> List<Text> {
  faults_after(store => if edit store.objects[object].installed is some(site) { change(edit site) })
}

test "numbers may skip, and a heavier box may be above lighter ones" {
  expect faults_after(_ => {}) == []
}

test "shelf numbers have to match pegs and rise with them, and positions have to rise" {
  shelves = "since shelf numbers have to match pegs one to one and rise with them"
  expect faults_after_moving(0, site => site.shelf = each(1, 3))
    == ["1 disagrees with line 2, {shelves}"]
  expect faults_after_moving(2, site => site.shelf = each(1, 2))
    == ["2 disagrees with line 3, {shelves}"]

  positions = "1 disagrees with line 2, since positions have to rise from the left"
  expect faults_after_moving(1, site => site.position = each(2, 3)) == [positions]
  expect faults_after_moving(0, site => site.left = 600) == [positions]
}

test "a box that breaks a rule by the least that it can is named, with the rule" {
  expect faults_after(store => store.racks[0].peg_count = 6)
    == ["2 is on peg 7, which the rack doesn't have"]
  expect faults_after(store => store.racks[0].shelf_count = 1)
    == ["2 is on one shelf too many, since the rack has 1 shelf"]
  expect faults_after_moving(2, site => site.pose = :on_side)
    == ["2 lies down, which isn't permitted"]
  expect faults_after(store => store.objects[1].climate = "cold")
    == ["1 needs the climate cold, but the rack's is cool"]
  expect faults_after(store => store.objects[1].depth += 1) == ["1 is too deep for the rack"]
  expect faults_after_moving(2, site => site.left -= 1) == ["2 lacks a gap of 20 mm on either side"]
  for at in [0, 1] {
    expect faults_after(store => store.objects[at].width += 1)
      == ["{at} lacks a gap of 20 mm on either side"]
  }

  for at in [0, 2] {
    expect faults_after(store => store.objects[at].height += 1)
      == ["{at} lacks a clearance of 50 mm above it"]
  }

  expect faults_after(store => store.handling.heavy_height -= 1)
    == ["2 is heavy, and is above the heavy height of 424 mm"]
}

test "an overload names the heaviest box in it" {
  expect faults_after(store => store.objects[0].weight += 1)
    == ["1 is on a shelf that carries 20,001 g, over its limit of 20,000 g"]
  expect faults_after(store => store.objects[2].weight += 1)
    == ["2 is in a rack that carries 44,001 g, over its limit of 44,000 g"]
}

test "a set in two racks is a fault in each" {
  found = faults_after(store => {
    for at in [1, 2] { store.objects[at].set = "tea" }
    if edit store.objects[2].installed is some(site) { site.rack = 1 }
  })

  expect found == [
    "1 is in the set tea, which also has members in rack B",
    "2 is in the set tea, which also has members in rack A",
  ]
}

test "what the planner placed has no faults, whichever boxes have left" (seed: u32) {
  store = samples.some_time_later(samples.crowded_store(seed), seed)
  expect faults(store, lines_of(store)) == []
}

test "whatever has changed, deleting the rows that are named gives a store that can be planned" (
  seed: u32,
) {
  var store = samples.some_time_later(samples.crowded_store(seed), seed), rng = random.new(seed)
  for edit object in store.objects {
    edit site = object.installed else continue
    match rng.below(20) {
      0 => site.rack = rng.below(store.racks.size)
      1 => site.shelf = 1 + rng.below(4)
      2 => site.position = 1 + rng.below(4)
      3 => site.peg = 1 + rng.below(20)
      4 => site.left = rng.below(18)
      5 => site.pose = Pose.all[rng.below(6)]
      6 => object.weight = 1 + rng.below(20)
      7 => object.height = 1 + rng.below(9)
      8 => object.set = "set 0"
      else => {}
    }
  }

  loop {
    found = faults(store, lines_of(store))
    if found.is_empty() { break }
    for fault in found { store.objects[fault.object].installed = none }
  }

  expect planner.make_plan(store).plan.locations.size == store.objects.size
}
