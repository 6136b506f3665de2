// A search places the hardest groups first and then goes from tall to short, so each shelf is
// started by its tallest box and filled with those that are closest in height.
part of planner

// The ways to search, in order of preference.
// - `spreads_weight` starts each shelf in the rack with the most load to spare, and not the first
//   with room. That leaves fewer racks empty, but fewer reach their limit while they're half bare.
// - `lays_freely` lays down any box that may lie, if it then takes less of the rack's front.
table Strategy    | spreads_weight: Bool | lays_freely: Bool {
  in_order        | false                | false
  spread          | true                 | false
  laid            | false                | true
  laid_and_spread | true                 | true
}

type Attempt { strategy: Strategy, layouts: List<Layout>, left_out: List<Group> }

fn Attempt.unplaced_count(self) -> Int { @left_out.sum(group => group.members.size) }

// Returns the attempt that places the most objects. The earlier strategy wins a tie.
fn best_search(store: Store, base: [Layout], groups: [Group]) -> Attempt {
  var best = search(store, base, groups, Strategy.all[0])
  for strategy in Strategy.all[1..] {
    if best.left_out.is_empty() { break }
    attempt = search(store, base, groups, strategy)
    if attempt.unplaced_count() < best.unplaced_count() { best = attempt }
  }

  best
}

fn search(store: Store, base: [Layout], take groups: List<Group>, strategy: Strategy) -> Attempt {
  var layouts = copy base
  left_out = fill(store, edit layouts, groups, strategy)
  Attempt { strategy, layouts, left_out }
}

// Returns the groups that there's no room for.
fn fill(
  store: Store,
  edit layouts: [Layout],
  take groups: List<Group>,
  strategy: Strategy,
) -> List<Group> {
  for edit group in groups {
    for edit member in group.members { rank_poses(store, edit member, strategy) }
    group.members.sort_by(member => bulk_order(store, [member]))
  }

  groups.sort_by(group => priority(store, group))

  // A box can change the order of a rack's shelves, and so make room for one that didn't fit
  // before.
  loop {
    waiting = groups.size
    groups.retain(group => not place(store, edit layouts, group, strategy))
    if groups.size == waiting { return groups }
  }
}

// The best pose takes the least of the rack's front. Unless boxes are laid freely, it's upright.
fn rank_poses(store: Store, edit member: Member, strategy: Strategy) {
  object = store.objects[member.object]
  member.poses.sort_by(pose => {
    extent = object.extent(pose)
    front = (extent.width + store.handling.gap) * (extent.height + store.handling.clearance)
    lies = not pose.is_upright
    (lies and not strategy.lays_freely, front, lies)
  })
}

// The smallest goes first. Groups with the fewest racks to choose from have first call on them.
// Then come sets that need several shelves, while there are still racks with that much room.
fn priority(store: Store, group: Group) -> (Int, Int, BulkOrder) {
  gap = store.handling.gap
  run = group.members.sum(member => member.extent(store).width + gap)
  load = group.members.sum(member => store.objects[member.object].weight)
  needs_shelves = group.members.size > 1
    and group.racks.all(
      at => store.racks[at].width < gap + run or store.racks[at].shelf_limit < load
    )
  (group.racks.size, if needs_shelves { -run } else { 0 }, bulk_order(store, group.members))
}

// Sorts heavy before light, then tall before short, and then wide before narrow.
type BulkOrder = (Bool, Int, Int)

fn bulk_order(store: Store, members: [Member]) -> BulkOrder {
  var heaviest = 0, tallest = 0, width = 0
  for member in members {
    extent = member.extent(store)
    heaviest = max(heaviest, store.objects[member.object].weight)
    tallest = max(tallest, extent.height)
    width += extent.width
  }

  (heaviest < store.handling.heavy_weight, -tallest, -width)
}
