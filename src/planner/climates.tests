import ../samples { box }

// Returns the climates that an object and the rest of its set need.
fn needs(store: Store, object: Object) -> Set<Text> {
  members = store.objects.filter(other => object.set is not none and other.set == object.set)
  Set.of((members + [object]).filter_map(member => member.climate))
}

fn climates_of(store: Store) -> Set<Text> { Set.of(store.racks.map(rack => rack.climate)) }

// A store of just one climate's racks, with the objects that need it or that the plan put there.
fn climate_alone(checked: CheckedPlan, climate: Text) -> Store {
  store = checked.store
  var objects = List<Object>()
  for at, object in store.objects {
    is_here =
      checked.plan.locations[at].rack() is some(rack) and store.racks[rack].climate == climate
    if is_here or needs(store, object).keys() == [climate] { objects.push(object) }
  }

  Store { ..store, objects, racks: store.racks.filter(rack => rack.climate == climate) }
}

// Lists a climate's boxes by their ids, so that the plans of different stores can be compared.
fn boxes_in(climate: Str, store: Store, racks: [List<Shelf>]) -> List<(Text, Pose)> {
  var boxes = List<(Text, Pose)>()
  for at, rack in store.racks {
    if rack.climate != climate { continue }
    for shelf in racks[at] {
      for each in shelf.boxes {
        id = store.objects[each.object].id
        boxes.push(("{id} in {rack.id}, peg {shelf.peg}, left {each.left}", each.pose))
      }
    }
  }

  boxes
}

fn poses_in(racks: [List<Shelf>]) -> List<Pose> {
  racks.flat_map(shelves => shelves.flat_map(shelf => shelf.boxes.map(each => each.pose)))
}

fn is_all_upright(store: Store, racks: [List<Shelf>]) -> Bool {
  poses_in(racks).count(pose => pose.is_upright) == store.objects.size
}

test "a full cold room doesn't crowd another climate with objects that could go elsewhere" {
  low = Rack { ..samples.rack(), height: 700 }
  racks = [Rack { ..low, climate: "cold" }, low, Rack { ..low, climate: "dry" }]

  // Two share a rack only if they lie.
  tube = Object { ..box(900, 500), depth: 100, may_lie: true }
  film = Object { ..tube, climate: "cold" }
  crate = Object { ..box(900, 300), climate: none }  // It would fit over one that lies.
  expect stances([film, film, tube, crate], racks) == ["lies", "lies", "stands", "stands"]
}

test "if every object needs a climate, each is planned as it would be alone" (seed: u32) {
  var store = samples.crowded_store(seed)
  store.objects.retain(object => object.climate is not none)
  checked = make_plan(store)
  for climate in climates_of(store) {
    alone = make_plan(climate_alone(checked, climate))
    expect boxes_in(climate, store, checked.plan.racks)
      == boxes_in(climate, alone.store, alone.plan.racks)
  }
}

test "a store or a climate that fits upright with its racks in order is planned that way" (
  seed: u32,
) {
  store = samples.crowded_store(seed)
  checked = make_plan(store)
  whole = shelves_of(plain_search(store, :in_order))
  if is_all_upright(store, whole) { expect checked.plan.racks == whole }

  // If that search left nothing out for lack of room, a climate may keep its part of it.
  had_room = poses_in(whole).size == storable(find_groups(store)).sum(group => group.members.size)
  for climate in climates_of(store) {
    alone = climate_alone(checked, climate)
    in_order = shelves_of(plain_search(alone, :in_order))
    if not is_all_upright(alone, in_order) { continue }
    boxes = boxes_in(climate, store, checked.plan.racks)
    expect boxes.all(((_, pose)) => pose.is_upright)
    expect boxes == boxes_in(climate, alone, in_order)
      or (had_room and boxes == boxes_in(climate, store, whole))
  }
}

test "no one strategy for the whole store would place more objects" (seed: u32) {
  store = samples.crowded_store(seed)
  placed = poses_in(make_plan(store).plan.racks).size
  for strategy in Strategy.all {
    expect placed >= poses_in(shelves_of(plain_search(store, strategy))).size
  }
}
