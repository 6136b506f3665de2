// Finds room in one rack for a set that can't stand side by side.
part of planner

// Finds each member a spot of its own, in the first rack that has one for them all.
fn place_in_one_rack(store: Store, edit layouts: [Layout], group: Group) -> Bool {
  for rack in group.racks {
    if with_members(store, layouts[rack], group.members) is some(filled) {
      layouts[rack] = filled
      return true
    }
  }

  false
}

fn with_members(store: Store, layout: Layout, members: [Member]) -> Layout? {
  // Most racks are full, and this saves copying those.
  _ = try spot_for(store, layout, members[0])

  var trial = copy layout
  for member in members {
    (item, spot) = try spot_for(store, trial, member)
    trial.add(spot, [item])
  }

  trial
}

// How many other arrangements of a set to try before it's left out.
const rearrangements = 500

// A set that nearly fills a rack may fit only in another order or other poses. The seed is fixed,
// so the same store always gets the same plan.
fn place_in_empty_rack(store: Store, edit layouts: [Layout], group: Group) -> Bool {
  var kinds = Set<Rack>()
  var racks = List<Size>()
  for rack in group.racks {
    if layouts[rack].is_empty() and kinds.add(Rack { ..store.racks[rack], id: "" }) {
      racks.push(rack)
    }
  }

  if racks.is_empty() or group.members.any(member => member.poses.is_empty()) { return false }
  var rng = random.new(1)
  for attempt in 0..rearrangements {
    rack = racks[attempt % racks.size]
    layouts[rack] =
      with_members(store, layouts[rack], rearranged(store, group.members, edit rng)) else continue
    return true
  }

  false
}

// Has each member favour one of its heights at random, and puts them roughly from tall to short.
fn rearranged(store: Store, members: [Member], edit rng: random.Rng) -> List<Member> {
  var keyed = List<(Int, Member)>()
  for member in members {
    object = store.objects[member.object]
    height = object.extent(member.poses[rng.below(member.poses.size)]).height
    poses = member.poses.sorted_by(pose => object.extent(pose).height != height)
    keyed.push((-height * (100 + rng.below(50)), Member { ..member, poses }))
  }

  keyed.sorted_by(pair => pair.0).map(pair => pair.1)
}

// The new members of an installed set have only one rack, so they try harder to fit in it.
fn place_at_home(store: Store, edit layouts: [Layout], group: Group) -> Bool {
  rack = group.home else return false
  if not group.racks.has(rack) { return false }
  members = group.members.sorted_by(member => -store.objects[member.object].weight)

  // Each box takes the leftmost opening that it can, so a heavy one may take a lighter one's only
  // place.
  for is_by_weight in [true, false] {
    if not is_by_weight and not layouts[rack].has_openings() { break }
    var tries_left = rearrangements
    layouts[rack] = with_members_anywhere(
      store,
      layouts[rack],
      members,
      is_by_weight,
      edit tries_left,
    ) else continue
    return true
  }

  false
}

// Tries each member in each pose on each shelf. They come heaviest first, since a new box may need
// a heavier one under it. They're tried in every order, or with `is_by_weight` just those that tie.
fn with_members_anywhere(
  store: Store,
  layout: Layout,
  members: [Member],
  is_by_weight: Bool,
  edit tries_left: Int,
) -> Layout? {
  if members.is_empty() { return layout }
  for at, member in members {
    is_lighter = store.objects[member.object].weight < store.objects[members[0].object].weight
    if is_by_weight and is_lighter { break }
    for item in member.poses.filter_map(pose => posed(store, layout, member.object, pose)) {
      for spot in layout.spots(layout.bulk_of([item])) {
        if tries_left == 0 { return none }
        tries_left -= 1
        var trial = copy layout
        trial.add(spot, [item])
        others = members[..at] + members[at + 1..]
        if with_members_anywhere(store, trial, others, is_by_weight, edit tries_left)
            is some(filled) {
          return filled
        }
      }
    }
  }

  none
}
