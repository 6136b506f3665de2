// Plans each climate on its own merits, so that a shortage in one doesn't lay down or scatter the
// boxes in another.
part of planner

// `planned_for` has the indexes of the groups that its racks were last planned for.
type Climate { name: Text, racks: List<Size> = [], planned_for: List<Size> = [] }

fn find_climates(store: Store) -> List<Climate> {
  var climates = Map<Text, Climate>()
  for at, rack in store.racks {
    climates.get_or_insert(rack.climate, Climate { name: rack.climate }).racks.push(at)
  }

  climates.values()
}

fn arrange(store: Store, groups: [Group]) -> List<Layout> {
  // A search of the whole store is only needed to share out the groups that may go in any climate.
  // No later step places fewer objects than it did.
  has_choices = groups.any(group => group.climate(store) is none)
  whole = best_search(store, if has_choices { groups } else { [] })
  has_room_for_all = has_choices and whole.strategy is :in_order and whole.left_out.is_empty()

  var layouts = copy whole.layouts, climates = find_climates(store)
  for edit climate in climates {
    if not has_room_for_all {
      climate.plan_alone(store, groups, whole.strategy, edit layouts)
    } else if climate.lying_count(layouts) == 0 {
      // It's upright and in order already, so it keeps its plan.
      climate.planned_for = climate.given_groups(store, groups, layouts)
    }
  }

  // Each of these steps can make room for the others. They come to an end, since every round but
  // the last places more objects, or as many with fewer of them lying.
  loop {
    for edit climate in climates { climate.try_upright_in_order(store, groups, edit layouts) }
    waiting = left_out_of(layouts, groups)
    left_out = fill(store, edit layouts, waiting, :in_order)
    has_stood_any = stand_up(store, groups, edit layouts)
    if left_out.size == waiting.size and not has_stood_any { return layouts }
  }
}

// Gives the climate the plan that it would have alone, unless `strategy` gave it a better one.
fn Climate.plan_alone(
  edit self,
  store: Store,
  groups: [Group],
  strategy: Strategy,
  edit layouts: [Layout],
) {
  @planned_for = @given_groups(store, groups, layouts)
  alone = best_search(store, @confine(store, groups))
  if @rank(alone.layouts, alone.strategy) <= @rank(layouts, strategy) {
    @adopt(alone, edit layouts)
  }
}

// A climate that has gained or lost a group may now fit upright with its racks filled in order.
fn Climate.try_upright_in_order(edit self, store: Store, groups: [Group], edit layouts: [Layout]) {
  given = @given_groups(store, groups, layouts)
  if given == @planned_for { return }
  @planned_for = given
  alone = search(store, @confine(store, groups), :in_order)
  if @lying_count(alone.layouts) == 0 and @items(alone.layouts).size >= @items(layouts).size {
    @adopt(alone, edit layouts)
  }
}

// Returns the indexes of the groups that need this climate, or that have been put in it.
fn Climate.given_groups(self, store: Store, groups: [Group], layouts: [Layout]) -> List<Size> {
  held = Set.of(@items(layouts).map(item => item.object))
  var given = List<Size>()
  for at, group in groups {
    if held.has(group.members[0].object) or group.climate(store) == @name { given.push(at) }
  }

  given
}

// Returns the groups in `planned_for`, as they'd be if the store had only this climate's racks.
fn Climate.confine(self, store: Store, groups: [Group]) -> List<Group> {
  var shared_racks = SharedRacks()
  @planned_for.map(at => {
    racks = groups[at].racks.filter(rack => store.racks[rack].climate == @name)
    make_group(store, groups[at].objects(), racks, edit shared_racks)
  })
}

fn Climate.adopt(self, attempt: Attempt, edit layouts: [Layout]) {
  for rack in @racks { layouts[rack] = attempt.layouts[rack] }
}

// The smallest is best. Placing more objects comes before standing more of them upright.
fn Climate.rank(self, layouts: [Layout], strategy: Strategy) -> (Int, Int, Int) {
  (-@items(layouts).size, @lying_count(layouts), Int(strategy))
}

fn Climate.items(self, layouts: [Layout]) -> List<Item> {
  @racks.flat_map(rack => layouts[rack].items())
}

fn Climate.lying_count(self, layouts: [Layout]) -> Size {
  @items(layouts).count(item => not item.pose.is_upright)
}
