// Finds room in one rack for a set that can't stand side by side.
part of planner

// The retries are slow, so they're only for a set that would otherwise be left out.
fn place_apart(store: Store, edit layouts: [Layout], group: Group) -> Bool {
  for rack in group.racks {
    layouts[rack] = with_each_on_best_shelf(store, layouts[rack], group.members) else continue
    return true
  }

  if group.home is some(home) {
    group.suits(home) and retry_by_backtracking(store, edit layouts[home], group)
  } else {
    retry_by_shuffling(store, edit layouts, group)
  }
}

// Adds the members in this order, and never goes back on one.
fn with_each_on_best_shelf(store: Store, layout: Layout, members: [Member]) -> Layout? {
  // Most racks are full, and this saves copying those.
  _ = try posed_with_room(store, layout, members[0])

  var trial = copy layout
  for member in members {
    (item, spot) = try posed_with_room(store, trial, member)
    trial.add(spot.level, [item])
  }

  trial
}

// How many arrangements of the whole set `retry_by_shuffling` tries, over all the empty racks.
const max_shuffles = 500

// A set that nearly fills an empty rack may fit only in another order or other poses. The seed is
// fixed, so the same store always gets the same plan.
fn retry_by_shuffling(store: Store, edit layouts: [Layout], group: Group) -> Bool {
  var kinds = Set<Rack>()
  var racks = List<Size>()
  for rack in group.racks {
    if layouts[rack].is_empty() and kinds.add(Rack { ..store.racks[rack], id: "" }) {
      racks.push(rack)
    }
  }

  if racks.is_empty() or group.members.any(member => member.poses.is_empty()) { return false }
  var rng = random.new(1)
  for attempt in 0..max_shuffles {
    rack = racks[attempt % racks.size]
    members = shuffled(store, group.members, edit rng)
    layouts[rack] = with_each_on_best_shelf(store, layouts[rack], members) else continue
    return true
  }

  false
}

// Has each member favour one of its heights at random, and puts them roughly from tall to short.
fn shuffled(store: Store, members: [Member], edit rng: random.Rng) -> List<Member> {
  var keyed = List<(Int, Member)>()
  for member in members {
    object = store.objects[member.object]
    height = object.extent(member.poses[rng.below(member.poses.size)]).height
    poses = member.poses.sorted_by(pose => object.extent(pose).height != height)
    keyed.push((-height * (100 + rng.below(50)), Member { ..member, poses }))
  }

  keyed.sorted_by(pair => pair.0).map(pair => pair.1)
}

// How many times one backtracking search may put a box on a shelf, counting those that it undoes.
const max_moves = 500

// With `is_by_weight`, only members of the same weight are tried in another order.
type Backtracking { is_by_weight: Bool, moves_left: Int = max_moves }

// The new members of an installed set have only one rack, so they try its other shelves too.
fn retry_by_backtracking(store: Store, edit home: Layout, group: Group) -> Bool {
  // The heaviest goes first, since a new box may need a heavier one under it.
  members = group.members.sorted_by(member => -store.objects[member.object].weight)
  var by_weight = Backtracking { is_by_weight: true }
  if by_weight.add_all(store, edit home, members) { return true }

  // Each box takes the leftmost opening that it can, so a heavy one may have taken a lighter one's
  // only place.
  var in_any_order = Backtracking { is_by_weight: false }
  home.has_openings() and in_any_order.add_all(store, edit home, members)
}

// Tries each member in each pose on each shelf. If they can't all be added, it adds none.
fn Backtracking.add_all(edit self, store: Store, edit layout: Layout, members: [Member]) -> Bool {
  heaviest = members.first() else return true
  for at, member in members {
    is_lighter = store.objects[member.object].weight < store.objects[heaviest.object].weight
    if @is_by_weight and is_lighter { break }
    for item in member.poses.filter_map(pose => posed(store, layout, member.object, pose)) {
      for spot in layout.spots(layout.bulk_of([item])) {
        if @moves_left == 0 { return false }
        @moves_left -= 1
        var trial = copy layout
        trial.add(spot.level, [item])
        if @add_all(store, edit trial, members[..at] + members[at + 1..]) {
          layout = trial
          return true
        }
      }
    }
  }

  false
}
