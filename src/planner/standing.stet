// Lying down is a last resort for each new box. So after a search, each one that can stand with no
// other box moved is stood up, in its own place, in an opening or in the growing room of a rack.
//
// That's why this judges room on a rack's shelves as they stand, and doesn't use `Layout.exchange`
// or `Layout.best_spot`. A Layout closes up as soon as a box leaves, and moves shelves to make
// room, so it would stand other boxes than the rule does, and in other places.
part of planner

// The widest room on a shelf, which may be a new one. Its load is the most that a single box there
// may weigh. A rack's vacancies are kept until it changes, since every lying box looks at them.
type Vacancy { level: Size, is_new: Bool, room: Room }

// Returns whether any box was stood up.
fn stand_up(store: Store, groups: [Group], edit layouts: [Layout]) -> Bool {
  var lying = find_lying(store, groups, layouts)
  var vacancies = layouts.map(layout => vacancies_of(store, layout))
  lying_at_first = lying.size

  // A box that stands may leave room for one that was tried before it.
  loop {
    waiting = lying.size
    lying.retain(box => {
      rack = stand(store, edit layouts, vacancies, box) else return true
      for changed in [box.rack, rack] { vacancies[changed] = vacancies_of(store, layouts[changed]) }
      false
    })

    if lying.size == waiting { return lying.size < lying_at_first }
  }
}

// A box that lies in `rack`, with just its upright poses, and the racks that it may move to.
type Lying { member: Member, rack: Size, racks: Frozen<List<Size>> }

// Lists them in the order that they'd be placed, so that those of similar height share new shelves.
fn find_lying(store: Store, groups: [Group], layouts: [Layout]) -> List<Lying> {
  var racks_of_lying = Map<Size, Size>()
  for rack, layout in layouts {
    for item in layout.items() {
      if not item.pose.is_upright { racks_of_lying[item.object] = rack }
    }
  }

  var lying = List<Lying>()
  for group in groups {
    var members = group.upright().members
    for edit member in members {
      rack = racks_of_lying.get(member.object) else continue
      rank_poses(store, edit member, :in_order)
      racks: Frozen<List<Size>> = if group.is_single() { group.racks } else { Frozen.of([rack]) }

      lying.push(Lying { member, rack, racks })
    }
  }

  lying.retain(box => not box.member.poses.is_empty())
  lying.sorted_by(box => bulk_order(store, [box.member]))
}

type Destination { rank: (Bool, Int), rack: Size, level: Size, item: Item }

// Returns the rack that the box now stands in. The others then close up any gap that it has left.
fn stand(store: Store, edit layouts: [Layout], vacancies: [List<Vacancy>], box: Lying) -> Size? {
  home = store.racks[box.rack]
  var shelves = layouts[box.rack].shelves()
  level = layouts[box.rack].level_of(box.member.object)
  position = shelves[level].boxes.find_where(each => each.object == box.member.object)
    else panic("the box is on this shelf")
  if stood_on_own_shelf(store, home, shelves, level, position, box.member.poses) is some(stood) {
    layouts[box.rack] = Layout.of(store, home, stood)
    return box.rack
  }

  _ = shelves[level].boxes.remove(position)
  shelves.retain(shelf => not shelf.boxes.is_empty())

  // Its shelf may be left with only lighter boxes than a new one above, and then it has to stay.
  home_vacancies = try vacancies_in(store, home, shelves)

  var best: Destination? = none
  for rack in box.racks {
    for vacancy in if rack == box.rack { home_vacancies } else { vacancies[rack] } {
      item = vacancy.fitting(store, layouts[rack], box.member) else continue
      rank = vacancy.rank(item)
      if best is some(other) and other.rank <= rank { continue }
      best = Destination { rank, rack, level: vacancy.level, item }
    }
  }

  chosen = try best
  layouts[box.rack] = Layout.of(store, home, shelves)
  layouts[chosen.rack].add(chosen.level, [chosen.item])
  chosen.rack
}

// Returns a shelf's openings, and then its right-hand end.
fn free_widths(store: Store, rack: Rack, shelf: Shelf) -> List<Opening> {
  openings.on_shelf(store, shelf) + [openings.at_end(store, rack, shelf)]
}

// Tries the box in its own place, and then elsewhere on its shelf. The nearest room on its right
// comes first, since that may be beside its set.
fn stood_on_own_shelf(
  store: Store,
  rack: Rack,
  shelves: [Shelf],
  level: Size,
  position: Size,
  poses: [Pose],
) -> List<Shelf>? {
  box = shelves[level].boxes[position]
  for pose in poses {
    var trial = copy shelves
    trial[level].boxes[position].pose = pose
    if rules.is_safe(store, rack, trial) { return trial }

    _ = trial[level].boxes.remove(position)
    run = store.objects[box.object].extent(pose).width + store.handling.gap
    fitting = free_widths(store, rack, trial[level]).filter(each => each.can_take(run, 1))
    free = fitting.first_where(each => each.position >= position) else fitting.first() else continue
    trial[level].boxes.insert(free.position, Placement {
      object: box.object,
      pose,
      left: free.left,
    })

    if rules.is_safe(store, rack, trial) { return trial }
  }

  none
}

fn vacancies_of(store: Store, layout: Layout) -> List<Vacancy> {
  vacancies_in(store, layout.rack, layout.shelves()) else panic("a layout keeps the rules")
}

// Returns none if the shelves break a rule.
fn vacancies_in(store: Store, rack: Rack, shelves: [Shelf]) -> List<Vacancy>? {
  if not rules.is_safe(store, rack, shelves) { return none }
  var vacancies = List<Vacancy>()
  for level in 0..=shelves.size {
    is_new = level == shelves.size
    (peg, free) = if is_new {
      room.on_new_shelf(store, rack, shelves) else continue
    } else {
      runs = free_widths(store, rack, shelves[level]).map(each => each.run)
      widest = (runs.max() else panic("a shelf has an end")) - store.handling.gap
      (shelves[level].peg, room.of_width(store, rack, shelves, level, widest) else continue)
    }

    var most: Int = free.load
    for below in shelves[..level] { most = min(most, rules.heaviest_box(store.objects, below)) }
    if rack.surface(peg) > store.handling.heavy_height {
      most = min(most, store.handling.heavy_weight - 1)
    }

    load = Positive.of(most) else continue
    vacancies.push(Vacancy { level, is_new, room: Room { ..free, load } })
  }

  vacancies
}

// Returns the box in the first of its poses that fits here.
fn Vacancy.fitting(self, store: Store, layout: Layout, member: Member) -> Item? {
  if store.objects[member.object].weight > @room.load { return none }
  for pose in member.poses {
    item = posed(store, layout, member.object, pose) else continue
    if item.extent.width <= @room.width and item.extent.height <= @room.height { return item }
  }

  none
}

// The smallest is best, which is the shelf with the least height to spare. New shelves come last.
fn Vacancy.rank(self, item: Item) -> (Bool, Int) {
  (@is_new, if @is_new { 0 } else { @room.height - item.extent.height })
}
