// The helpers that the tests in planner/ share, and the tests of a plan as a whole.
import ./samples { DrawnStore, box, store_of }
import ./store { Rack, Site }

fn in_set(object: Object) -> Object { Object { ..object, set: "tea" } }

// The object as it's installed upright in the first rack.
fn installed_at(
  object: Object,
  peg: Positive = 1,
  position: Positive = 1,
  left: Amount = 20,
) -> Object {
  Object { ..object, installed: Site { rack: 0, shelf: peg, position, peg, left, pose: :upright } }
}

// What comes of using one strategy for the whole store, and nothing more.
fn plain_search(store: Store, strategy: Strategy) -> List<Layout> {
  search(store, base_layouts(store), storable(find_groups(store)), strategy).layouts
}

fn shelves_of(layouts: [Layout]) -> List<List<Shelf>> { layouts.map(each => each.shelves()) }

fn checked_plan_of(store: Store, layouts: [Layout]) -> CheckedPlan {
  rules.check(store, finish(store, layouts, left_out_of(layouts, find_groups(store))))
}

// Lists each rack's shelves from the bottom, and the objects on each from the left.
fn outline(objects: [Object], racks: [Rack] = [samples.rack()]) -> Text {
  outline_of(make_plan(store_of(objects, racks)).plan.racks)
}

fn outline_of(racks: [List<Shelf>]) -> Text {
  "{racks.map(shelves => shelves.map(shelf => shelf.boxes.map(each => each.object)))}"
}

// Returns the words for how each object stands.
fn stances(objects: [Object], racks: [Rack]) -> List<Text> {
  plan = make_plan(store_of(objects, racks)).plan
  plan.locations.map(location => {
    :shelved(address) = location else return "unplaced"
    placed = plan.box_at(address) else panic("a checked plan has a box at each location")
    if placed.pose.is_upright { "stands" } else { "lies" }
  })
}

test "a store with no objects or no racks still has a plan" {
  expect outline([]) == "[[]]"
  expect make_plan(store_of([box(1, 1)], [])).plan.locations == [:unplaced(:no_room)]
}

test "an object that fits only a rack without shelves isn't told that the store is full" {
  racks = [Rack { ..samples.rack(), shelf_count: 0 }, Rack { ..samples.rack(), height: 700 }]
  plan = make_plan(store_of([box(100, 900)], racks)).plan
  :unplaced(reason) = plan.locations[0] else panic("the box has no shelf to stand on")
  expect reason.text == "the racks that suit it have no shelves"
}

test "every store gets a plan that passes the check" (drawn: DrawnStore) {
  store = drawn.store()
  expect make_plan(store).plan.locations.size == store.objects.size
}

test "every addition gets a plan that passes the check" (drawn: DrawnStore, seed: u32) {
  store = samples.some_time_later(drawn.store(), seed)
  expect make_plan(store).plan.locations.size == store.objects.size
}
