import ../samples { box, store_of }
import ./slow_search {
  could_be_stacked, expect_new_boxes_to_be_leftmost, expect_no_any_box_in_the_way,
}

test "a taller box takes an `any` box's place, and the shelf above moves up" {
  objects = [Object { ..box(900, 300, 3000), climate: none }, box(900, 300), box(900, 700, 2000)]
  rack = Rack { ..samples.rack(), height: 1300 }
  store = store_of(objects, [rack, Rack { ..rack, climate: "dry" }])
  groups = find_groups(store)
  var layouts = search(store, base_layouts(store), groups[..2], :in_order).layouts
  expect outline_of(shelves_of(layouts)) == "[[[0], [1]], []]"
  expect make_room(store, base_layouts(store), groups, edit layouts)
  expect outline_of(shelves_of(layouts)) == "[[[2], [1]], [[0]]]"
}

test "no object is left out that could replace an `any` box that an empty rack would take" (
  seed: u32,
) {
  store = samples.store_with_spare_racks(seed)
  expect_no_any_box_in_the_way(make_plan(store))
  expect_no_any_box_in_the_way(make_plan(samples.some_time_later(store, seed)))
}

// Few finished plans have had an exchange, so here spare racks come only once the others are full.
test "boxes are exchanged in openings too, and the others close up behind them" (seed: u32) {
  var store = samples.store_with_openings(seed)
  var layouts = plain_search(store, :in_order)
  for _ in 0..30 {
    spare = Rack { ..store.racks[0], shelf_count: 1 }
    store.racks.push(spare)
    layouts.push(Layout(spare, store.handling))
  }

  groups = storable(find_groups(store))
  while make_room(store, base_layouts(store), groups, edit layouts) {}
  checked = checked_plan_of(store, layouts)
  expect_no_any_box_in_the_way(checked)
  expect_new_boxes_to_be_leftmost(checked)
}

test "two boxes of one weight are placed if their rack takes them, in any order and poses" (
  seed: u32,
) {
  var rng = random.new(seed)
  for _ in 0..20 {
    weight = [1000, 20_000][rng.below(2)]
    set: Text? = if rng.below(4) == 0 { "pair" } else { none }
    objects = List.filled_by(2, _ => Object {
      ..box(300 + rng.below(660), 50 + rng.below(1200), weight),
      depth: 50 + rng.below(450),
      set,
      may_lie: rng.below(2) == 0,
    })

    rack = Rack { ..samples.rack(), height: 600 + rng.below(1800), peg_count: 2 + rng.below(30) }
    store = store_of(objects, [rack])
    if Pose.all.any(one => Pose.all.any(other => could_be_stacked(store, [one, other]))) {
      expect make_plan(store).plan.unplaced_count() == 0
    }
  }
}
