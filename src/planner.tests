import ./samples { DrawnStore, box, store_of }
import ./store { Rack, Site }

// Lists each rack's shelves from the bottom, and the objects on each from the left.
fn outline(objects: [Object], racks: [Rack] = [samples.rack()]) -> Text {
  outline_of(make_plan(store_of(objects, racks)).plan.racks)
}

fn outline_of(racks: [List<Shelf>]) -> Text {
  "{racks.map(shelves => shelves.map(shelf => shelf.boxes.map(each => each.object)))}"
}

test "boxes of similar height share a shelf" {
  expect outline([box(400, 100), box(400, 500), box(400, 110), box(400, 480)])
    == "[[[1, 3], [2, 0]]]"
}

test "a box joins the shelf that's closest to its height, whichever rack that's in" {
  rack = Rack { ..samples.rack(), shelf_count: 1 }
  racks = ["a", "b", "c"].map(climate => Rack { ..rack, climate })

  // The climates put one box in each rack, and the last box may go anywhere.
  for (heights, expected) in [
    ([300, 600, 900], "[[[0, 3]], [[1]], [[2]]]"),
    ([900, 300, 600], "[[[0]], [[1, 3]], [[2]]]"),
    ([600, 900, 300], "[[[0]], [[1]], [[2, 3]]]"),
    ([900, 100, 600], "[[[0]], [[1]], [[2, 3]]]"),  // No shelf is raised while another has room.
    ([100, 150, 50], "[[[0]], [[1, 3]], [[2]]]"),   // If one has to be, it's raised the least.
    ([600, 600, 600], "[[[0, 3]], [[1]], [[2]]]"),  // The earlier rack wins a tie.
  ] {
    firsts = List.filled_by(3, at => Object { ..box(500, heights[at]), climate: racks[at].climate })
    expect outline(firsts + [Object { ..box(100, 250), climate: none }], racks) == expected
  }
}

test "tall and short boxes aren't mixed when they fill several racks" {
  rack = Rack { ..samples.rack(), shelf_count: 1 }
  objects = [box(600, 900), box(600, 200), box(300, 190), box(300, 890)]
  expect outline(objects, [rack, rack]) == "[[[0, 3]], [[1, 2]]]"
  expect outline(objects[..3], [rack, rack]) == "[[[0]], [[1, 2]]]"
}

// The height from a shelf's peg to the lowest peg that clears a box of this height.
fn height_to_clear(store: Store, rack: Rack, height: Int) -> Int {
  var rise = 0
  while rise < rack.shelf_thickness + height + store.handling.clearance { rise += rack.peg_spacing }

  rise
}

// Returns the height that a shelf has to spare over a box of this height.
fn spare_height(store: Store, rack: Rack, shelf: Shelf, height: Int) -> Int {
  tallest = shelf.boxes.map(each => store.objects[each.object].extent(each.pose).height).max()
  height_to_clear(store, rack, tallest else 0) - height_to_clear(store, rack, height)
}

type Height = Int where 1 <= it <= 6

test "no shelf in any rack would have wasted less height than the one that's chosen" (
  drawn: DrawnStore,
  height: Height,
  strategy: Strategy,
) {
  var store = drawn.store()
  var layouts = plain_search(store, strategy)
  before = shelves_of(layouts)

  // This box is so narrow and light that most shelves can take it, and none sinks for its weight.
  newcomer = store.objects.size
  store.objects.push(Object { id: "new", width: 1, depth: 1, height, weight: 1 })
  var wastes = List<Int>()
  for at, rack in store.racks {
    for level, shelf in before[at] {
      if room.on_shelf(store, rack, before[at], level) is some(free) and free.height >= height {
        spare = spare_height(store, rack, shelf, height)
        if spare >= 0 { wastes.push(spare) }
      }
    }
  }

  least = wastes.min() else return
  group = find_groups(store).last() else panic("the new box is a group")
  expect place(store, edit layouts, group, strategy)
  for at, layout in layouts {
    for level, shelf in layout.shelves() {
      if not shelf.boxes.any(each => each.object == newcomer) { continue }
      joined = before[at].find_where(each => each.boxes == shelf.boxes[..shelf.boxes.size - 1])
        else panic("the box joins a shelf")
      spare = spare_height(store, store.racks[at], before[at][joined], height)

      // A shelf that has room only once tied shelves change places may be better still.
      expect spare == least or (joined != level and 0 <= spare < least)
    }
  }
}

test "heavy boxes get the low shelves, even if they're short" {
  objects = [box(900, 1100), box(900, 100, 20_000), box(900, 100, 30_000), box(900, 100, 2000)]
  expect outline(objects) == "[[[2], [1], [3], [0]]]"
}

test "a box is turned if that takes less of the shelf, and the rack is deep enough" {
  long = Object { ..box(500, 100), depth: 200 }
  for depth in [499, 500] {
    plan = make_plan(store_of([long], [Rack { ..samples.rack(), depth }])).plan
    expect plan.racks[0][0].boxes[0].pose == if depth == 500 { :turned } else { :upright }
  }
}

test "the only cold rack is kept for the object that needs it" {
  rack = Rack { ..samples.rack(), shelf_count: 1 }
  objects = [Object { ..box(900, 500), climate: none }, Object { ..box(900, 100), climate: "cold" }]
  expect outline(objects, [Rack { ..rack, climate: "cold" }, rack]) == "[[[1]], [[0]]]"
}

test "racks without shelves don't cost an object the only rack that it can have" {
  rack = Rack { ..samples.rack(), shelf_count: 1 }
  bare = Rack { ..rack, height: 1100, shelf_count: 0 }
  objects = [box(900, 900), Object { ..box(900, 1000), climate: none }]
  expect outline(objects, [rack, Rack { ..rack, climate: "dry" }, bare, bare])
    == "[[[0]], [[1]], [], []]"
}

test "an object that fits only a rack without shelves isn't told that the store is full" {
  racks = [Rack { ..samples.rack(), shelf_count: 0 }, Rack { ..samples.rack(), height: 700 }]
  plan = make_plan(store_of([box(100, 900)], racks)).plan
  :unplaced(reason) = plan.locations[0] else panic("the box has no shelf to stand on")
  expect reason.text == "the racks that suit it have no shelves"
}

test "a set stands side by side" {
  objects = [
    Object { ..box(200, 300), set: "pair" },
    box(200, 200),
    Object { ..box(200, 100), set: "pair" },
  ]

  expect outline(objects) == "[[[0, 2, 1]]]"
}

test "a set that's too wide for a shelf has several in one rack, before others take them" {
  rack = Rack { ..samples.rack(), shelf_count: 2 }
  member = Object { ..box(600, 100), set: "pair" }
  expect outline([box(900, 500), member, member], [rack, rack]) == "[[[1], [2]], [[0]]]"
}

test "a set that's too large for any one rack is left out, and takes no room" {
  rack = Rack { ..samples.rack(), shelf_count: 1 }
  member = Object { ..box(600, 100), set: "pair" }
  objects = [member, member, box(900, 500)]
  expect outline(objects, [rack, rack]) == "[[[2]], []]"
  expect make_plan(store_of(objects, [rack, rack])).plan.locations[0] == :unplaced(:set_no_room)
}

test "a set that exactly fills a rack is placed, though tall to short would leave gaps" {
  rack = Rack { ..samples.rack(), width: 1020, shelf_count: 2 }
  objects = [480, 380, 280, 280, 280, 180].map(width => Object { ..box(width, 100), set: "six" })
  expect make_plan(store_of(objects, [rack])).plan.unplaced_count() == 0
}

test "a set with a member that fits nowhere is left out whole" {
  objects = [Object { ..box(200, 300), set: "pair" }, Object { ..box(2000, 100), set: "pair" }]
  expect make_plan(store_of(objects)).plan.locations
    == [:unplaced(:set_member), :unplaced(:too_large)]
}

test "a box is laid down only with permission, and only if it can't stand anywhere" {
  low = Rack { ..samples.rack(), height: 400 }
  column = Object { ..box(200, 900), may_lie: true }
  expect make_plan(store_of([column], [low])).plan.racks[0][0].boxes[0].pose == :on_side
  expect make_plan(store_of([column], [low, samples.rack()])).plan.racks[1][0].boxes[0].pose
    == :upright
  expect make_plan(store_of([box(200, 900)], [low])).plan.locations == [:unplaced(:must_lie)]
}

test "weight is spread if the first rack would reach its limit while it's half bare" {
  rack = Rack { ..samples.rack(), shelf_count: 2, shelf_weight: 0, rack_limit: 41_000 }
  heavy = box(900, 100, 20_000)
  light = box(900, 100, 2000)
  low = box(900, 50, 2000)
  expect outline([heavy, heavy, light], [rack, rack]) == "[[[0], [1]], [[2]]]"

  small = Rack { ..rack, shelf_count: 3, rack_limit: 40_000 }
  expect outline([heavy, heavy, light, light, low, low], [small, small])
    == "[[[0], [2], [4]], [[1], [3], [5]]]"
}

test "boxes that could stand are laid down if that gets more of them in" {
  rack = Rack { ..samples.rack(), height: 700 }
  tube = Object { ..box(900, 500), depth: 100, may_lie: true }
  expect make_plan(store_of([tube], [rack])).plan.racks[0][0].boxes[0].pose == :upright
  expect outline([tube, tube, tube], [rack]) == "[[[0], [1], [2]]]"
}

// Returns the words for how each object stands.
fn stances(objects: [Object], racks: [Rack]) -> List<Text> {
  plan = make_plan(store_of(objects, racks)).plan
  plan.locations.map(location => {
    :shelved(address) = location else return "unplaced"
    placed = plan.box_at(address) else panic("a checked plan has a box at each location")
    if placed.pose.is_upright { "stands" } else { "lies" }
  })
}

test "no box is laid down for nothing" {
  low = Rack { ..samples.rack(), height: 700 }
  slab = Object { ..box(300, 450), depth: 100, may_lie: true }  // It takes less room lying down.
  column = Object { ..box(200, 900), may_lie: true }            // It can't stand in the low rack.
  tube = Object { ..box(900, 500), depth: 100, may_lie: true }  // Three fit only if they lie.
  cube = Object { ..box(30, 30), depth: 30, may_lie: true }

  // Laying it down would place no more.
  expect stances([slab, box(960, 100)], [Rack { ..low, shelf_count: 1 }]) == ["stands", "unplaced"]

  // Others have to lie, in its set or outside it.
  wide = Rack { ..low, width: 1300 }
  mixed = [column, slab].map(each => Object { ..each, set: "pair" })
  expect stances(mixed, [wide]) == ["lies", "stands"]
  expect stances([tube, tube, tube, cube], [low]) == ["lies", "lies", "lies", "stands"]

  // Its set could stand in a later rack.
  pair = [column, box(100, 100)].map(each => Object { ..each, set: "pair" })
  expect stances(pair, [wide, samples.rack()]) == ["stands", "stands"]
}

test "a full cold room doesn't crowd another climate with objects that could go elsewhere" {
  low = Rack { ..samples.rack(), height: 700 }
  racks = [Rack { ..low, climate: "cold" }, low, Rack { ..low, climate: "dry" }]

  // Two share a rack only if they lie.
  tube = Object { ..box(900, 500), depth: 100, may_lie: true }
  film = Object { ..tube, climate: "cold" }
  crate = Object { ..box(900, 300), climate: none }  // It would fit over one that lies.
  expect stances([film, film, tube, crate], racks) == ["lies", "lies", "stands", "stands"]
}

// Fills racks with these shelves of objects, where object 0 lies on its side, and stands up what
// can stand. Returns the outline then, or none if nothing could.
fn outline_after_standing(
  objects: [Object],
  contents: [List<List<Size>>],
  rack: Rack = samples.rack(),
) -> Text? {
  store = store_of(objects, contents.map(_ => rack))
  var layouts =
    contents.map(shelves => Layout.of(store, rack, shelves.map(shelf => shelf_of(objects, shelf))))
  expect outline_of(shelves_of(layouts)) == "{contents}"
  has_stood_any = stand_up(store, find_groups(store), edit layouts)
  after = outline_of(shelves_of(layouts))
  expect has_stood_any or after == "{contents}"
  if has_stood_any { after } else { none }
}

// Only installed boxes are given their true places, since a Layout works out the others.
fn shelf_of(objects: [Object], contents: [Size]) -> Shelf {
  boxes = contents.map(at => Placement {
    object: at,
    pose: if at == 0 { :on_side } else { :upright },
    left: objects[at].installed?.left else 0,
  })

  Shelf { peg: contents.filter_map(at => objects[at].installed?.peg).first() else 1, boxes }
}

test "a box stands on its own shelf, or else where there's least height to spare, or on a new one" {
  vase = Object { ..box(100, 400), may_lie: true }
  objects = [vase, box(900, 1500), box(100, 900), box(100, 400), box(960, 50), box(960, 50)]
  expect outline_after_standing(objects, [[[0]], [[3], [4]]]) == "[[[0]], [[3], [4]]]"
  expect outline_after_standing(objects, [[[0], [1]], [], [[2], [4]], [[3], [5]]])
    == "[[[1]], [], [[2], [4]], [[3, 0], [5]]]"
  expect outline_after_standing(objects, [[[0], [1]], [], []]) == "[[[1]], [[0]], []]"
}

test "no shelf is moved to stand a box up, though a search or an exchange would move it" {
  vase = Object { ..box(100, 400), may_lie: true }

  // Raising the vase's shelf would leave room for the crate, but there's none over the crate.
  expect outline_after_standing([vase, box(100, 100), box(900, 1300)], [[[0, 1], [2]]]) is none
  expect stances([vase, box(100, 100), box(900, 1300)], [samples.rack()])[0] == "stands"
}

test "a box that's wider upright moves to the end of its shelf, though it's the heaviest there" {
  tray = Object { ..box(400, 100, 3000), may_lie: true }
  expect outline_after_standing([tray, box(100, 100), box(900, 100, 2000)], [[[0, 1], [2]]])
    == "[[[1, 0], [2]]]"
}

test "a box isn't stood up by splitting its set, or by leaving a light shelf under a heavier one" {
  vase = Object { ..box(100, 400, 3000), may_lie: true, set: "a" }
  cup = box(100, 100, 2000)
  crate = box(900, 1500, 2000)
  contents: List<List<List<Size>>> = [[[0, 1], [2]], []]
  expect outline_after_standing([vase, cup, crate], contents) == "[[[1], [2]], [[0]]]"
  expect outline_after_standing([vase, Object { ..cup, set: "a" }, crate], contents) is none
  expect outline_after_standing([vase, Object { ..cup, weight: 1999 }, crate], contents) is none
}

test "a box lies in whichever pose fits the room that's left" {
  pillar = Object { ..box(100, 500), may_lie: true }
  expect stances([box(960, 500, 20_000), pillar], [Rack { ..samples.rack(), height: 900 }])
    == ["stands", "lies"]
}

test "a box that didn't fit is tried again once the shelves have changed order" {
  // Box 2 would push box 1's shelf past the last peg, until box 3 brings that shelf down.
  objects = [box(960, 300, 2000), box(800, 100, 1000), box(900, 25, 2500), box(100, 20, 3000)]
  rack = Rack { ..samples.rack(), peg_count: 10 }
  expect outline(objects[..3], [rack]) == "[[[0], [1]]]"
  expect outline(objects, [rack]) == "[[[1, 3], [2], [0]]]"
}

test "a full store leaves out light things before heavy ones, and short before tall" {
  rack = Rack { ..samples.rack(), shelf_count: 1 }
  expect outline([box(900, 500, 14_999), box(900, 100, 15_000)], [rack]) == "[[[1]]]"
  expect outline([box(900, 100, 14_999), box(900, 500, 1000)], [rack]) == "[[[1]]]"
}

test "a store with no objects or no racks still has a plan" {
  expect outline([]) == "[[]]"
  expect make_plan(store_of([box(1, 1)], [])).plan.locations == [:unplaced(:no_room)]
}

test "every store gets a plan that passes the check" (drawn: DrawnStore) {
  store = drawn.store()
  expect make_plan(store).plan.locations.size == store.objects.size
}

// Returns the shelf with the object at each index, as far left as it can be, whether it fits or
// not.
fn insertions(store: Store, shelf: Shelf, object: Size, pose: Pose) -> List<Shelf> {
  edges = shelf.boxes.map(each => each.left + store.objects[each.object].extent(each.pose).width)
  List.filled_by(shelf.boxes.size + 1, at => {
    left = store.handling.gap + (if at > 0 { edges[at - 1] } else { 0 })
    Shelf {
      ..shelf,
      boxes: shelf.boxes[..at] + [Placement { object, pose, left }] + shelf.boxes[at..],
    }
  })
}

// Tries every pose before and after every box, and on a new top shelf at every peg.
fn could_be_added(checked: CheckedPlan, object: Size) -> Bool {
  store = checked.store
  for at, shelves in checked.plan.racks {
    for way in ways_to_add(store, store.racks[at], shelves, object) {
      var racks = copy checked.plan.racks
      racks[at] = way
      if passes_with(checked, racks) { return true }
    }
  }

  false
}

fn passes(store: Store, plan: Plan) -> Bool {
  _ = rules.check(store, plan) catch _ { return false }
  true
}

test "an object by itself isn't left out while there's a place for it" (
  drawn: DrawnStore,
  pick: u8,
) {
  checked = make_plan(drawn.store())
  var left_out = List<Size>()
  for at, object in checked.store.objects {
    if object.set is none and checked.plan.locations[at] is :unplaced(_) { left_out.push(at) }
  }

  if not left_out.is_empty() {
    expect not could_be_added(checked, left_out[Int(pick) % left_out.size])
  }
}

// Whether the plan would keep every rule if its racks had these shelves. A bare one is taken out.
fn passes_with(checked: CheckedPlan, take racks: List<List<Shelf>>) -> Bool {
  var locations = copy checked.plan.locations
  for edit shelves in racks { shelves.retain(shelf => not shelf.boxes.is_empty()) }
  for rack, shelves in racks {
    for shelf in 0..shelves.size {
      for position, each in shelves[shelf].boxes {
        locations[each.object] = :shelved(Address { rack, shelf, position })
      }
    }
  }

  passes(checked.store, Plan { racks, locations })
}

// Tries the box in its own place, before and after every other, and on a new top shelf at every
// peg.
fn could_stand(checked: CheckedPlan, from: Address, pose: Pose) -> Bool {
  store = checked.store
  var racks = copy checked.plan.racks
  racks[from.rack][from.shelf].boxes[from.position].pose = pose
  if passes_with(checked, racks) { return true }

  object = racks[from.rack][from.shelf].boxes.remove(from.position).object
  for at, rack in store.racks {
    left = rack.width - store.handling.gap - store.objects[object].extent(pose).width
    if left < 0 { continue }
    for shelf in 0..racks[at].size {
      for changed in insertions(store, racks[at][shelf], object, pose) {
        var trial = copy racks
        trial[at][shelf] = changed
        if passes_with(checked, trial) { return true }
      }
    }

    for peg in 1..=rack.height {
      var trial = copy racks
      trial[at].push(Shelf { peg, boxes: [Placement { object, pose, left }] })
      if passes_with(checked, trial) { return true }
    }
  }

  false
}

test "no box lies that could stand with every other box left where it is" (seed: u32) {
  expect_no_new_box_could_stand(make_plan(samples.crowded_store(seed)))
}

fn expect_no_new_box_could_stand(checked: CheckedPlan) {
  for at, location in checked.plan.locations {
    if not checked.store.objects[at].is_new() { continue }
    :shelved(address) = location else continue
    if checked.plan.box_at(address) is some(placed) and not placed.pose.is_upright {
      expect not could_stand(checked, address, :upright)
      expect not could_stand(checked, address, :turned)
    }
  }
}

// Returns the climates that an object and the rest of its set need.
fn needs(store: Store, object: Object) -> Set<Text> {
  members = store.objects.filter(other => object.set is not none and other.set == object.set)
  Set.of((members + [object]).filter_map(member => member.climate))
}

// A store of just one climate's racks, with the objects that need it or that the plan put there.
fn climate_alone(checked: CheckedPlan, climate: Text) -> Store {
  store = checked.store
  var objects = List<Object>()
  for at, object in store.objects {
    is_here =
      checked.plan.locations[at].rack() is some(rack) and store.racks[rack].climate == climate
    if is_here or needs(store, object).keys() == [climate] { objects.push(object) }
  }

  Store { ..store, objects, racks: store.racks.filter(rack => rack.climate == climate) }
}

// Lists a climate's boxes by their ids, so that the plans of different stores can be compared.
fn boxes_in(climate: Str, store: Store, racks: [List<Shelf>]) -> List<(Text, Pose)> {
  var boxes = List<(Text, Pose)>()
  for at, rack in store.racks {
    if rack.climate != climate { continue }
    for shelf in racks[at] {
      for each in shelf.boxes {
        id = store.objects[each.object].id
        boxes.push(("{id} in {rack.id}, peg {shelf.peg}, left {each.left}", each.pose))
      }
    }
  }

  boxes
}

// What comes of using one strategy for the whole store, and nothing more.
fn plain_search(store: Store, strategy: Strategy) -> List<Layout> {
  search(store, base_layouts(store), storable(find_groups(store)), strategy).layouts
}

fn shelves_of(layouts: [Layout]) -> List<List<Shelf>> { layouts.map(each => each.shelves()) }

fn checked_plan_of(store: Store, layouts: [Layout]) -> CheckedPlan {
  rules.check(store, finish(store, layouts, left_out_of(layouts, find_groups(store))))
}

fn poses_in(racks: [List<Shelf>]) -> List<Pose> {
  racks.flat_map(shelves => shelves.flat_map(shelf => shelf.boxes.map(each => each.pose)))
}

fn is_all_upright(store: Store, racks: [List<Shelf>]) -> Bool {
  poses_in(racks).count(pose => pose.is_upright) == store.objects.size
}

fn climates_of(store: Store) -> Set<Text> { Set.of(store.racks.map(rack => rack.climate)) }

test "if every object needs a climate, each is planned as it would be alone" (seed: u32) {
  var store = samples.crowded_store(seed)
  store.objects.retain(object => object.climate is not none)
  checked = make_plan(store)
  for climate in climates_of(store) {
    alone = make_plan(climate_alone(checked, climate))
    expect boxes_in(climate, store, checked.plan.racks)
      == boxes_in(climate, alone.store, alone.plan.racks)
  }
}

test "a store or a climate that fits upright with its racks in order is planned that way" (
  seed: u32,
) {
  store = samples.crowded_store(seed)
  checked = make_plan(store)
  whole = shelves_of(plain_search(store, :in_order))
  if is_all_upright(store, whole) { expect checked.plan.racks == whole }

  // If that search left nothing out for lack of room, a climate may keep its part of it.
  had_room = poses_in(whole).size == storable(find_groups(store)).sum(group => group.members.size)
  for climate in climates_of(store) {
    alone = climate_alone(checked, climate)
    in_order = shelves_of(plain_search(alone, :in_order))
    if not is_all_upright(alone, in_order) { continue }
    boxes = boxes_in(climate, store, checked.plan.racks)
    expect boxes.all(((_, pose)) => pose.is_upright)
    expect boxes == boxes_in(climate, alone, in_order)
      or (had_room and boxes == boxes_in(climate, store, whole))
  }
}

test "no one strategy for the whole store would place more objects" (seed: u32) {
  store = samples.crowded_store(seed)
  placed = poses_in(make_plan(store).plan.racks).size
  for strategy in Strategy.all {
    expect placed >= poses_in(shelves_of(plain_search(store, strategy))).size
  }
}

// The object as it's installed upright in the first rack.
fn installed_at(
  object: Object,
  peg: Positive = 1,
  position: Positive = 1,
  left: Amount = 20,
) -> Object {
  Object { ..object, installed: Site { rack: 0, shelf: peg, position, peg, left, pose: :upright } }
}

test "a new box joins the installed shelf with the least height to spare" {
  old_boxes = [1, 20, 30, 34].map(peg => installed_at(box(400, 100), peg))
  expect outline(old_boxes + [box(100, 425)]) == "[[[0], [1, 4], [2], [3]]]"
  expect outline(old_boxes + [box(100, 426)]) == "[[[0, 4], [1], [2], [3]]]"
}

test "an installed box that lies isn't stood up, though a new one is" {
  vase = Object { ..box(100, 400), may_lie: true }
  site = Site { rack: 0, shelf: 1, position: 1, peg: 1, left: 20, pose: :on_side }
  expect stances([Object { ..vase, installed: site }, vase], [samples.rack()]) == ["lies", "stands"]
}

test "every addition gets a plan that passes the check" (drawn: DrawnStore, seed: u32) {
  store = samples.some_time_later(drawn.store(), seed)
  expect make_plan(store).plan.locations.size == store.objects.size
}

test "a new object outside a set isn't left out while an opening or the growing room could take it" (
  seed: u32,
  has_many_openings: Bool,
) {
  checked = make_plan(samples.addition(seed, has_many_openings))
  for at, object in checked.store.objects {
    if object.set is none and checked.plan.locations[at] is :unplaced(_) {
      expect not could_be_added(checked, at)
    }
  }
}

test "no new box lies that could stand among the installed ones" (
  seed: u32,
  has_many_openings: Bool,
) {
  expect_no_new_box_could_stand(make_plan(samples.addition(seed, has_many_openings)))
}

fn in_set(object: Object) -> Object { Object { ..object, set: "tea" } }

test "new members go to the rack that holds their set, or are all told that it can't take them" {
  racks = [Rack { ..samples.rack(), shelf_count: 1 }, samples.rack()]
  pot = in_set(installed_at(box(600, 100), peg: 1))
  expect outline([pot, box(300, 300), in_set(box(300, 100))], racks) == "[[[0, 2]], [[1]]]"

  // The last is too wide for the room that's left, too large for any rack, or needs another
  // climate.
  last = each(box(300, 100), box(2000, 100), Object { ..box(1, 1), climate: "cold" })
  plan = make_plan(store_of([pot, in_set(box(300, 100)), in_set(last)], racks)).plan
  expect outline_of(plan.racks) == "[[[0]], []]"
  expect plan.locations[1..] == [:unplaced(:set_rack_full), :unplaced(:set_rack_full)]
}

test "a set's only new member lies in its set's rack, though it could stand in another" {
  racks = [Rack { ..samples.rack(), height: 400 }, samples.rack()]
  column = Object { ..box(100, 600), may_lie: true, climate: none }
  expect stances([in_set(installed_at(box(100, 100), peg: 1)), in_set(column)], racks)
    == ["stands", "lies"]
}

test "a set's new members try the shelves that aren't their best, before they're left out" {
  racks = [Rack { ..samples.rack(), shelf_count: 2 }]
  old_boxes: List<Object> = [
    in_set(installed_at(box(500, 100), peg: 1)),
    installed_at(box(500, 100), peg: 5),
  ]

  // The tall one can only go on top, and that takes the short one under it.
  weighty = [box(400, 500, 2000), box(400, 100, each(2000, 3000))].map(member => in_set(member))
  expect outline(old_boxes + weighty, racks) == "[[[0, 3], [1, 2]]]"

  // The lower shelf would suit the narrow one best, but only it has room for the wide one.
  roomy: List<Object> = [
    in_set(installed_at(box(300, 100), peg: 1)),
    installed_at(box(500, 900), peg: 5),
  ]
  pair = [box(400, 120), box(600, 100)].map(member => in_set(member))
  expect outline(roomy + pair, racks) == "[[[0, 3], [1, 2]]]"
}

test "a set's heavier new member leaves an opening to a lighter one that fits nowhere else" {
  racks = [Rack { ..samples.rack(), shelf_count: 1 }]
  pot = in_set(installed_at(box(500, 300), position: 2, left: 340))
  pair = [box(100, 300, 2000), box(300, 100)].map(member => in_set(member))
  expect outline([pot] + pair, racks) == "[[[2, 0, 1]]]"
}

fn has_own_numbers(store: Store, shelf: Shelf) -> Bool {
  Set.of(rules.position_numbers(store.objects, shelf)).size == shelf.boxes.size
}

// Returns the rack's shelves with the object added, in each way that keeps the rules and moves
// nothing.
fn ways_to_add(store: Store, rack: Rack, shelves: [Shelf], object: Size) -> List<List<Shelf>> {
  var ways = List<List<Shelf>>()
  for pose in Pose.all {
    for level, shelf in shelves {
      for changed in insertions(store, shelf, object, pose) {
        if not has_own_numbers(store, changed) { continue }
        var trial = copy shelves
        trial[level] = changed
        ways.push(trial)
      }
    }

    boxes: List<Placement> = [Placement { object, pose, left: store.handling.gap }]
    for peg in 1..=rack.height { ways.push(shelves + [Shelf { peg, boxes }]) }
  }

  ways.filter(way => rules.is_safe(store, rack, way))
}

test "two new members aren't left out while their set's rack could take both" (
  seed: u32,
  has_many_openings: Bool,
) {
  var store = samples.addition(seed, has_many_openings)
  store.objects = store.objects.map(object => Object { ..object, set: none })
  first = store.objects.find_where(object => not object.is_new()) else return
  store.objects[first].set = "tea"
  pair = store.objects
    .filter(object => object.is_new())
    .first_items(2)
    .map(object => in_set(Object { ..object, climate: none }))
  store.objects = pair + store.objects.filter(object => not object.is_new())
  plan = make_plan(store).plan
  if pair.size < 2 or plan.unplaced_count() == 0 { return }
  for at, rack in store.racks {
    if not plan.racks[at].any(
      shelf => shelf.boxes.any(each => store.objects[each.object].set == "tea")
    ) {
      continue
    }

    for (one, other) in [(0, 1), (1, 0)] {
      for way in ways_to_add(store, rack, plan.racks[at], one) {
        expect ways_to_add(store, rack, way, other).is_empty()
      }
    }
  }
}

// Returns whether a new box outside a set could move to an earlier opening on its shelf.
fn could_move_left(checked: CheckedPlan, from: Address) -> Bool {
  var racks = copy checked.plan.racks
  moved = racks[from.rack][from.shelf].boxes.remove(from.position)
  trials = insertions(checked.store, racks[from.rack][from.shelf], moved.object, moved.pose)
  for changed in trials[..from.position] {
    racks[from.rack][from.shelf] = changed
    if passes_with(checked, racks) { return true }
  }

  false
}

fn expect_new_boxes_to_be_leftmost(checked: CheckedPlan) {
  for at, object in checked.store.objects {
    :shelved(address) = checked.plan.locations[at] else continue
    if not object.is_new() { continue }
    shelf = checked.plan.racks[address.rack][address.shelf]
    placed = shelf.boxes[address.position]
    expect insertions(
      checked.store, shelf, at, placed.pose,
    )[address.position].boxes[address.position] == placed
    if object.set is none { expect not could_move_left(checked, address) }
  }
}

test "each new box is as far left as it can be, in the leftmost opening that could take it" (
  seed: u32,
  has_many_openings: Bool,
) {
  expect_new_boxes_to_be_leftmost(make_plan(samples.addition(seed, has_many_openings)))
}

// Few finished plans have had a box stood up, so this starts by laying down all that it can.
test "boxes are stood up in openings too, and the others close up behind them" (seed: u32) {
  store = samples.store_with_openings(seed)
  var layouts = plain_search(store, :laid)
  _ = stand_up(store, find_groups(store), edit layouts)
  checked = checked_plan_of(store, layouts)
  expect_no_new_box_could_stand(checked)
  expect_new_boxes_to_be_leftmost(checked)
}

test "a box that's wider upright moves to another opening, and the next box takes its place" {
  rack = Rack { ..samples.rack(), shelf_count: 1 }
  tray = Object { ..box(300, 100), may_lie: true }
  old_boxes = [
    installed_at(box(100, 400), position: 2, left: 140),
    installed_at(box(280, 400), position: 5, left: 700),
  ]
  expect outline_after_standing([tray, box(100, 100)] + old_boxes, [[[0, 2, 1, 3]]], rack)
    == "[[[1, 2, 0, 3]]]"
}

test "a member that's stood up stays beside its set, though an earlier opening could take it" {
  rack = Rack { ..samples.rack(), shelf_count: 1 }
  pair = [Object { ..box(150, 100), may_lie: true }, box(100, 100)].map(member => in_set(member))
  urn = installed_at(box(100, 400), position: 5, left: 190)
  expect outline_after_standing(pair + [urn], [[[2, 0, 1]]], rack) == "[[[2, 1, 0]]]"
}

test "a box that's too tall for its shelf stands in an opening of another, if it has a number" {
  vase = Object { ..box(100, 400), may_lie: true }
  for (position, expected) in [(2, some("[[[1], [0, 2]]]")), (1, none)] {
    cabinet = installed_at(box(840, 1500), peg: 5, position: position, left: 140)
    objects = [vase, installed_at(box(100, 100)), cabinet]
    expect outline_after_standing(objects, [[[1, 0], [2]]]) == expected
  }
}

test "fifty racks take fifty statues and fifty plinths of the same weight" {
  objects = List.filled(50, box(900, 1000, 20_000)) + List.filled(50, box(900, 200, 20_000))
  expect make_plan(store_of(objects, List.filled(50, samples.rack()))).plan.unplaced_count() == 0
}

test "a light box goes under a taller one of the same weight only if the pegs stop short" {
  objects = [box(900, 1000), box(900, 200)]
  expect outline(objects) == "[[[0], [1]]]"
  expect outline(objects, [Rack { ..samples.rack(), peg_count: 10 }]) == "[[[1], [0]]]"
}

// Gives each of these objects a shelf, from the bottom up, on the lowest peg that clears the last.
fn stack(store: Store, objects: [Size], poses: [Pose]) -> List<Shelf> {
  rack = store.racks[0]
  var shelves = List<Shelf>(), peg = 1
  for object in objects {
    pose = poses[object]
    shelves.push(Shelf { peg, boxes: [Placement { object, pose, left: store.handling.gap }] })
    peg += height_to_clear(store, rack, store.objects[object].extent(pose).height)
      / rack.peg_spacing
  }

  shelves
}

fn orders_of(count: Size) -> List<List<Size>> {
  if count == 0 { return [[]] }
  last: Size = count - 1
  orders_of(last).flat_map(order => List.filled_by(count, at => order[..at] + [last] + order[at..]))
}

// Whether the first rack takes all the objects in these poses, one above another in some order.
fn could_be_stacked(store: Store, poses: [Pose]) -> Bool {
  orders_of(poses.size)
    .any(order => rules.is_safe(store, store.racks[0], stack(store, order, poses)))
}

test "a box is refused a shelf only if the rack's shelves fit in no order" (seed: u32) {
  var rng = random.new(seed)
  for _ in 0..10 {
    var store = store_of([], [Rack { ..samples.rack(), peg_count: 10 + rng.below(30) }])
    var layouts = base_layouts(store)
    for count in 1..=5 {
      weight = [1000, 2000, 20_000, 30_000][rng.below(4)]
      store.objects.push(box(900, 50 + rng.below(700), weight))
      is_placed = place(store, edit layouts, find_groups(store)[count - 1], :in_order)
      expect is_placed == could_be_stacked(store, List.filled(count, Pose.upright))
      expect rules.is_safe(store, store.racks[0], layouts[0].shelves())
      if not is_placed { break }
    }
  }
}

test "two boxes of one weight are placed if their rack takes them, in any order and poses" (
  seed: u32,
) {
  var rng = random.new(seed)
  for _ in 0..20 {
    weight = [1000, 20_000][rng.below(2)]
    set: Text? = if rng.below(4) == 0 { "pair" } else { none }
    objects = List.filled_by(2, _ => Object {
      ..box(300 + rng.below(660), 50 + rng.below(1200), weight),
      depth: 50 + rng.below(450),
      set,
      may_lie: rng.below(2) == 0,
    })

    rack = Rack { ..samples.rack(), height: 600 + rng.below(1800), peg_count: 2 + rng.below(30) }
    store = store_of(objects, [rack])
    if Pose.all.any(one => Pose.all.any(other => could_be_stacked(store, [one, other]))) {
      expect make_plan(store).plan.unplaced_count() == 0
    }
  }
}

// Takes out each new `any` box that an empty rack could hold, and tries each unplaced object in
// every place in the rack that it has left.
fn expect_no_any_box_in_the_way(checked: CheckedPlan) {
  store = checked.store
  racks = checked.plan.racks
  for at, object in store.objects {
    :shelved(from) = checked.plan.locations[at] else continue
    if not object.is_new() or object.climate is not none or object.set is not none { continue }
    could_move = any spare, rack in store.racks {
      racks[spare].is_empty() and not ways_to_add(store, rack, [], at).is_empty()
    }

    if not could_move { continue }
    var shelves = copy racks[from.rack]
    _ = shelves[from.shelf].boxes.remove(from.position)
    held = shelves.filter(shelf => not shelf.boxes.is_empty())
    for other, location in checked.plan.locations {
      if location is :shelved(_) or store.objects[other].set is not none { continue }
      expect ways_to_add(store, store.racks[from.rack], shelves, other).is_empty()
      expect ways_to_add(store, store.racks[from.rack], held, other).is_empty()
    }
  }
}

test "no object is left out that could replace an `any` box that an empty rack would take" (
  seed: u32,
) {
  store = samples.store_with_spare_racks(seed)
  expect_no_any_box_in_the_way(make_plan(store))
  expect_no_any_box_in_the_way(make_plan(samples.some_time_later(store, seed)))
}

// Few finished plans have had an exchange, so here spare racks come only once the others are full.
test "boxes are exchanged in openings too, and the others close up behind them" (seed: u32) {
  var store = samples.store_with_openings(seed)
  var layouts = plain_search(store, :in_order)
  for _ in 0..30 {
    spare = Rack { ..store.racks[0], shelf_count: 1 }
    store.racks.push(spare)
    layouts.push(Layout(spare, store.handling))
  }

  groups = storable(find_groups(store))
  while make_room(store, base_layouts(store), groups, edit layouts) {}
  checked = checked_plan_of(store, layouts)
  expect_no_any_box_in_the_way(checked)
  expect_new_boxes_to_be_leftmost(checked)
}

test "a taller box takes an `any` box's place, and the shelf above moves up" {
  objects = [Object { ..box(900, 300, 3000), climate: none }, box(900, 300), box(900, 700, 2000)]
  rack = Rack { ..samples.rack(), height: 1300 }
  store = store_of(objects, [rack, Rack { ..rack, climate: "dry" }])
  groups = find_groups(store)
  var layouts = search(store, base_layouts(store), groups[..2], :in_order).layouts
  expect outline_of(shelves_of(layouts)) == "[[[0], [1]], []]"
  expect make_room(store, base_layouts(store), groups, edit layouts)
  expect outline_of(shelves_of(layouts)) == "[[[2], [1]], [[0]]]"
}

test "a box that lies gets the shelf that it would get if that were its right way up" (
  seed: u32,
  is_addition: Bool,
  strategy: Strategy,
) {
  var store = if is_addition {
    samples.store_with_openings(seed)
  } else {
    samples.crowded_store(seed)
  }

  for edit object in store.objects { object = Object { ..object, climate: none, set: none } }
  var layouts = base_layouts(store)
  for at, group in find_groups(store) {
    if group.racks.is_empty() { continue }
    var with_twin = copy layouts
    _ = fill(store, edit layouts, [group], strategy)
    [object] = group.objects() else panic("no object is in a set")
    item = items_in(layouts).first_where(each => each.object == object) else continue
    if item.pose.is_upright { continue }

    var twin = copy store
    Extent { width, depth, height } = item.extent
    twin.objects[object] = Object { ..store.objects[object], width, depth, height, may_lie: false }
    _ = fill(twin, edit with_twin, [find_groups(twin)[at]], strategy)
    expect outline_of(shelves_of(layouts)) == outline_of(shelves_of(with_twin))
  }
}
