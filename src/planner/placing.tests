import ../samples { DrawnStore, box, store_of }
import ./slow_search { could_be_stacked, expect_new_boxes_to_be_leftmost, height_to_clear }

test "a box joins the shelf that's closest to its height, whichever rack that's in" {
  rack = Rack { ..samples.rack(), shelf_count: 1 }
  racks = ["a", "b", "c"].map(climate => Rack { ..rack, climate })

  // The climates put one box in each rack, and the last box may go anywhere.
  for (heights, expected) in [
    ([300, 600, 900], "[[[0, 3]], [[1]], [[2]]]"),
    ([900, 300, 600], "[[[0]], [[1, 3]], [[2]]]"),
    ([600, 900, 300], "[[[0]], [[1]], [[2, 3]]]"),
    ([900, 100, 600], "[[[0]], [[1]], [[2, 3]]]"),  // No shelf is raised while another has room.
    ([100, 150, 50], "[[[0]], [[1, 3]], [[2]]]"),   // If one has to be, it's raised the least.
    ([600, 600, 600], "[[[0, 3]], [[1]], [[2]]]"),  // The earlier rack wins a tie.
  ] {
    firsts = List.filled_by(3, at => Object { ..box(500, heights[at]), climate: racks[at].climate })
    expect outline(firsts + [Object { ..box(100, 250), climate: none }], racks) == expected
  }
}

test "a new box joins the installed shelf with the least height to spare" {
  old_boxes = [1, 20, 30, 34].map(peg => installed_at(box(400, 100), peg))
  expect outline(old_boxes + [box(100, 425)]) == "[[[0], [1, 4], [2], [3]]]"
  expect outline(old_boxes + [box(100, 426)]) == "[[[0, 4], [1], [2], [3]]]"
}

// Returns the height that a shelf has to spare over a box of this height.
fn spare_height(store: Store, rack: Rack, shelf: Shelf, height: Int) -> Int {
  tallest = shelf.boxes.map(each => store.objects[each.object].extent(each.pose).height).max()
  height_to_clear(store, rack, tallest else 0) - height_to_clear(store, rack, height)
}

type Height = Int where 1 <= it <= 6

test "no shelf in any rack would have wasted less height than the one that's chosen" (
  drawn: DrawnStore,
  height: Height,
  strategy: Strategy,
) {
  var store = drawn.store()
  var layouts = plain_search(store, strategy)
  before = shelves_of(layouts)

  // This box is so narrow and light that most shelves can take it, and none sinks for its weight.
  newcomer = store.objects.size
  store.objects.push(Object { id: "new", width: 1, depth: 1, height, weight: 1 })
  var wastes = List<Int>()
  for at, rack in store.racks {
    for level, shelf in before[at] {
      if room.on_shelf(store, rack, before[at], level) is some(free) and free.height >= height {
        spare = spare_height(store, rack, shelf, height)
        if spare >= 0 { wastes.push(spare) }
      }
    }
  }

  least = wastes.min() else return
  group = find_groups(store).last() else panic("the new box is a group")
  expect place(store, edit layouts, group, strategy)
  for at, layout in layouts {
    for level, shelf in layout.shelves() {
      if not shelf.boxes.any(each => each.object == newcomer) { continue }
      joined = before[at].find_where(each => each.boxes == shelf.boxes[..shelf.boxes.size - 1])
        else panic("the box joins a shelf")
      spare = spare_height(store, store.racks[at], before[at][joined], height)

      // A shelf that has room only once tied shelves change places may be better still.
      expect spare == least or (joined != level and 0 <= spare < least)
    }
  }
}

test "each new box is as far left as it can be, in the leftmost opening that could take it" (
  seed: u32,
  has_many_openings: Bool,
) {
  expect_new_boxes_to_be_leftmost(make_plan(samples.addition(seed, has_many_openings)))
}

test "fifty racks take fifty statues and fifty plinths of the same weight" {
  objects = List.filled(50, box(900, 1000, 20_000)) + List.filled(50, box(900, 200, 20_000))
  expect make_plan(store_of(objects, List.filled(50, samples.rack()))).plan.unplaced_count() == 0
}

test "a light box goes under a taller one of the same weight only if the pegs stop short" {
  objects = [box(900, 1000), box(900, 200)]
  expect outline(objects) == "[[[0], [1]]]"
  expect outline(objects, [Rack { ..samples.rack(), peg_count: 10 }]) == "[[[1], [0]]]"
}

test "a box is refused a shelf only if the rack's shelves fit in no order" (seed: u32) {
  var rng = random.new(seed)
  for _ in 0..10 {
    var store = store_of([], [Rack { ..samples.rack(), peg_count: 10 + rng.below(30) }])
    var layouts = base_layouts(store)
    for count in 1..=5 {
      weight = [1000, 2000, 20_000, 30_000][rng.below(4)]
      store.objects.push(box(900, 50 + rng.below(700), weight))
      is_placed = place(store, edit layouts, find_groups(store)[count - 1], :in_order)
      expect is_placed == could_be_stacked(store, List.filled(count, Pose.upright))
      expect rules.is_safe(store, store.racks[0], layouts[0].shelves())
      if not is_placed { break }
    }
  }
}

test "a box is turned if that takes less of the shelf, and the rack is deep enough" {
  long = Object { ..box(500, 100), depth: 200 }
  for depth in [499, 500] {
    plan = make_plan(store_of([long], [Rack { ..samples.rack(), depth }])).plan
    expect plan.racks[0][0].boxes[0].pose == if depth == 500 { :turned } else { :upright }
  }
}

test "a box is laid down only with permission, and only if it can't stand anywhere" {
  low = Rack { ..samples.rack(), height: 400 }
  column = Object { ..box(200, 900), may_lie: true }
  expect make_plan(store_of([column], [low])).plan.racks[0][0].boxes[0].pose == :on_side
  expect make_plan(store_of([column], [low, samples.rack()])).plan.racks[1][0].boxes[0].pose
    == :upright
  expect make_plan(store_of([box(200, 900)], [low])).plan.locations == [:unplaced(:must_lie)]
}

test "a box lies in whichever pose fits the room that's left" {
  pillar = Object { ..box(100, 500), may_lie: true }
  expect stances([box(960, 500, 20_000), pillar], [Rack { ..samples.rack(), height: 900 }])
    == ["stands", "lies"]
}

test "a box that lies gets the shelf that it would get if that were its right way up" (
  seed: u32,
  is_addition: Bool,
  strategy: Strategy,
) {
  var store = if is_addition {
    samples.store_with_openings(seed)
  } else {
    samples.crowded_store(seed)
  }

  for edit object in store.objects { object = Object { ..object, climate: none, set: none } }
  var layouts = base_layouts(store)
  for at, group in find_groups(store) {
    if group.racks.is_empty() { continue }
    var with_twin = copy layouts
    _ = fill(store, edit layouts, [group], strategy)
    [object] = group.objects() else panic("no object is in a set")
    item = items_in(layouts).first_where(each => each.object == object) else continue
    if item.pose.is_upright { continue }

    var twin = copy store
    Extent { width, depth, height } = item.extent
    twin.objects[object] = Object { ..store.objects[object], width, depth, height, may_lie: false }
    _ = fill(twin, edit with_twin, [find_groups(twin)[at]], strategy)
    expect outline_of(shelves_of(layouts)) == outline_of(shelves_of(with_twin))
  }
}
