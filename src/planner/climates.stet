// Plans each climate on its own merits, so that a shortage in one doesn't lay down or scatter the
// boxes in another.
part of planner

// `planned_for` has the indexes of the groups that its racks were last planned for.
type Climate { name: Text, racks: List<Size> = [], planned_for: List<Size> = [] }

fn find_climates(store: Store) -> List<Climate> {
  var climates = Map<Text, Climate>()
  for at, rack in store.racks {
    climates.get_or_insert(rack.climate, Climate { name: rack.climate }).racks.push(at)
  }

  climates.values()
}

fn arrange(store: Store, base: [Layout], groups: [Group]) -> List<Layout> {
  unstarted = Attempt { strategy: :in_order, layouts: base, left_out: groups }
  if groups.all(group => group.climate(store) is not none) {
    return plan_climates(store, base, groups, unstarted)
  }

  // A search of the whole store shares out the groups that may go in any climate. But one that had
  // to lay boxes down or spread them may crowd a climate for nothing, so first try leaving those
  // groups until each climate has planned for its own.
  whole = best_search(store, base, groups)
  if whole.strategy is not :in_order {
    layouts = plan_climates(store, base, groups, unstarted)
    if rank_of(items_in(layouts)) <= rank_of(items_in(whole.layouts)) { return layouts }
  }

  plan_climates(store, base, groups, whole)
}

// The smallest is best. Placing more objects comes before standing more of them upright.
fn rank_of(items: [Item]) -> (Int, Int) {
  (-items.size, items.count(item => not item.pose.is_upright))
}

// No step here places fewer objects than the one before, so the result has as many as `start`.
fn plan_climates(store: Store, base: [Layout], groups: [Group], start: Attempt) -> List<Layout> {
  has_room_for_all = start.strategy is :in_order and start.left_out.is_empty()
  var layouts = copy start.layouts, climates = find_climates(store)
  for edit climate in climates {
    if not has_room_for_all {
      climate.plan_alone(store, base, groups, start.strategy, edit layouts)
    } else if climate.is_upright(layouts) {
      // It's upright and in order already, so it keeps its plan.
      climate.planned_for = climate.given_groups(store, groups, layouts)
    }
  }

  // Each of these steps can make room for the others. They come to an end, since every round but
  // the last places more objects, or as many with fewer of them lying.
  loop {
    for edit climate in climates {
      climate.try_upright_in_order(store, base, groups, edit layouts)
    }

    waiting = left_out_of(layouts, groups)
    left_out = fill(store, edit layouts, waiting, :in_order)
    has_stood_any = stand_up(store, groups, edit layouts)
    if left_out.size < waiting.size or has_stood_any { continue }
    if left_out.is_empty() or not make_room(store, base, groups, edit layouts) { return layouts }
  }
}

// Gives the climate the plan that it would have alone, unless `strategy` gave it a better one.
fn Climate.plan_alone(
  edit self,
  store: Store,
  base: [Layout],
  groups: [Group],
  strategy: Strategy,
  edit layouts: [Layout],
) {
  @planned_for = @given_groups(store, groups, layouts)
  alone = best_search(store, base, @confine(store, groups))
  rank_alone = (rank_of(@items(alone.layouts)), Int(alone.strategy))
  if rank_alone <= (rank_of(@items(layouts)), Int(strategy)) { @adopt(alone, edit layouts) }
}

// A climate that has gained or lost a group may now fit upright with its racks filled in order.
fn Climate.try_upright_in_order(
  edit self,
  store: Store,
  base: [Layout],
  groups: [Group],
  edit layouts: [Layout],
) {
  given = @given_groups(store, groups, layouts)
  if given == @planned_for { return }
  @planned_for = given
  alone = search(store, base, @confine(store, groups), :in_order)
  if @is_upright(alone.layouts) and @items(alone.layouts).size >= @items(layouts).size {
    @adopt(alone, edit layouts)
  }
}

// Returns the indexes of the groups that need this climate, or that have been put in it.
fn Climate.given_groups(self, store: Store, groups: [Group], layouts: [Layout]) -> List<Size> {
  held = Set.of(@items(layouts).map(item => item.object))
  var given = List<Size>()
  for at, group in groups {
    if group.is_among(held) or group.climate(store) == @name { given.push(at) }
  }

  given
}

// Returns the groups in `planned_for`, as they'd be if the store had only this climate's racks.
fn Climate.confine(self, store: Store, groups: [Group]) -> List<Group> {
  var shared_racks = SharedRacks()
  @planned_for.map(at => {
    racks = groups[at].racks.filter(rack => store.racks[rack].climate == @name)
    make_group(store, groups[at].objects(), racks, groups[at].home, edit shared_racks)
  })
}

fn Climate.adopt(self, attempt: Attempt, edit layouts: [Layout]) {
  for rack in @racks { layouts[rack] = attempt.layouts[rack] }
}

fn Climate.items(self, layouts: [Layout]) -> List<Item> {
  @racks.flat_map(rack => layouts[rack].items())
}

fn Climate.is_upright(self, layouts: [Layout]) -> Bool {
  @items(layouts).all(item => item.pose.is_upright)
}
