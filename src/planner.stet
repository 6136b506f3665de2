// The search for a plan. It places the hardest things first and then goes from tall to short, so
// each shelf is started by its tallest box and filled with those that are closest in height. It
// places only the new objects, and `base` is always the racks with just what's installed.
part climates, making_room, standing

import random
import ./fit
import ./installed
import ./layout { Bulk, Item, Layout, Spot }
import ./openings { Opening }
import ./plan { Address, Location, Placement, Plan, Shelf }
import ./room { Room }
import ./rules { CheckedPlan }
import ./store { Amount, Extent, Object, Pose, Positive, Rack, Store }

// An object, with the poses to try for it, best first.
type Member { object: Size, poses: List<Pose> }

fn Member.extent(self, store: Store) -> Extent { store.objects[@object].extent(@poses[0]) }

// The new members of a set, or a new object that isn't in one. It's placed whole or not at all.
// `home` is the rack that holds the set's installed members, if it has any.
type Group { members: List<Member>, racks: Frozen<List<Size>>, home: Size? }

fn Group.objects(self) -> List<Size> { @members.map(member => member.object) }

// Returns none if any climate will do. A group that needs several has no racks.
fn Group.climate(self, store: Store) -> Str? {
  if @home is some(rack) { return store.racks[rack].climate }
  for member in @members {
    if store.objects[member.object].climate is some(climate) { return climate }
  }

  none
}

// Its racks are in rising order.
fn Group.suits(self, rack: Size) -> Bool {
  @racks.get(@racks.partition_point(each => each < rack)) == rack
}

fn Group.may_lie(self) -> Bool {
  @members.any(member => member.poses.any(pose => not pose.is_upright))
}

fn Group.upright(self) -> Group {
  members =
    @members.map(member => Member { ..member, poses: member.poses.filter(pose => pose.is_upright) })
  Group { members, racks: @racks, home: @home }
}

// Leaves a single box just the poses of this height, which differ by a quarter turn.
fn Group.with_height(self, store: Store, height: Positive) -> Group {
  require @members.size == 1

  object = @members[0].object
  poses = @members[0].poses.filter(pose => store.objects[object].extent(pose).height == height)
  Group { members: [Member { object, poses }], racks: @racks, home: @home }
}

// The ways to search, in order of preference.
// - `spreads_weight` starts each shelf in the rack with the most load to spare, and not the first
//   with room. That leaves fewer racks empty, but fewer reach their limit while they're half bare.
// - `lays_freely` lays down any box that may lie, if it then takes less of the rack's front.
table Strategy    | spreads_weight: Bool | lays_freely: Bool {
  in_order        | false                | false
  spread          | true                 | false
  laid            | false                | true
  laid_and_spread | true                 | true
}

type Attempt { strategy: Strategy, layouts: List<Layout>, left_out: List<Group> }

fn Attempt.unplaced_count(self) -> Int { @left_out.sum(group => group.members.size) }

// With no clock and no fresh random numbers, the same store always gets the same plan. What's
// installed has to keep the rules.
pub fn make_plan(take store: Store) -> CheckedPlan uses nothing {
  claim result.store == old store

  groups = find_groups(store)
  layouts = arrange(store, base_layouts(store), groups.filter(group => not group.racks.is_empty()))
  plan = finish(store, layouts, left_out_of(layouts, groups))
  rules.check(store, plan) catch rule { panic("the planner broke the rule {rule}") }
}

// Returns the attempt that places the most objects. The earlier strategy wins a tie.
fn best_search(store: Store, base: [Layout], groups: [Group]) -> Attempt {
  var best = search(store, base, groups, Strategy.all[0])
  for strategy in Strategy.all[1..] {
    if best.left_out.is_empty() { break }
    attempt = search(store, base, groups, strategy)
    if attempt.unplaced_count() < best.unplaced_count() { best = attempt }
  }

  best
}

fn search(store: Store, base: [Layout], take groups: List<Group>, strategy: Strategy) -> Attempt {
  var layouts = copy base
  left_out = fill(store, edit layouts, groups, strategy)
  Attempt { strategy, layouts, left_out }
}

fn base_layouts(store: Store) -> List<Layout> {
  shelves = installed.shelves(store)
  List.filled_by(store.racks.size, at => Layout.of(store, store.racks[at], shelves[at]))
}

// Returns the groups that there's no room for.
fn fill(
  store: Store,
  edit layouts: [Layout],
  take groups: List<Group>,
  strategy: Strategy,
) -> List<Group> {
  for edit group in groups {
    for edit member in group.members { rank_poses(store, edit member, strategy) }
    group.members.sort_by(member => bulk_order(store, [member]))
  }

  groups.sort_by(group => priority(store, group))

  // A box can change the order of a rack's shelves, and so make room for one that didn't fit
  // before.
  loop {
    waiting = groups.size
    groups.retain(group => not place(store, edit layouts, group, strategy))
    if groups.size == waiting { return groups }
  }
}

fn items_in(layouts: [Layout]) -> List<Item> { layouts.flat_map(layout => layout.items()) }

fn left_out_of(layouts: [Layout], groups: [Group]) -> List<Group> {
  placed = Set.of(items_in(layouts).map(item => item.object))
  groups.filter(group => not placed.has(group.members[0].object))
}

fn find_groups(store: Store) -> List<Group> {
  var lists = List<List<Size>>(), list_of_set = Map<Text, Size>(), homes = Map<Text, Size>()
  for at, object in store.objects {
    if object.installed is some(site) {
      if object.set is some(set) { homes[set] = site.rack }
      continue
    }

    list = if object.set is some(set) {
      list_of_set.get_or_insert(set, lists.size)
    } else {
      lists.size
    }

    if list == lists.size { lists.push([]) }
    lists[list].push(at)
  }

  var shared_racks = SharedRacks()
  lists.map(objects => {
    home: Size? = if store.objects[objects[0]].set is some(set) { homes.get(set) } else { none }
    var racks = fit.suitable_racks(store, objects)
    if home is some(only) { racks.retain(rack => rack == only) }
    make_group(store, objects, racks, home, edit shared_racks)
  })
}

// Thousands of groups can have the same racks, so they share one list of them.
type SharedRacks = Map<List<Size>, Frozen<List<Size>>>

fn make_group(
  store: Store,
  objects: [Size],
  racks: List<Size>,
  home: Size?,
  edit shared_racks: SharedRacks,
) -> Group {
  members = objects.map(object => Member { object, poses: usable_poses(store, object, racks) })
  Group { members, racks: shared_racks.get_or_insert_by(racks, () => Frozen.of(racks)), home }
}

fn usable_poses(store: Store, at: Size, racks: [Size]) -> List<Pose> {
  object = store.objects[at]
  fit.permitted_poses(object).filter(pose => {
    racks.any(rack => fit.fits_inside(store.racks[rack], store.handling, object.extent(pose)))
  })
}

// The best pose takes the least of the rack's front. Unless boxes are laid freely, it's upright.
fn rank_poses(store: Store, edit member: Member, strategy: Strategy) {
  object = store.objects[member.object]
  member.poses.sort_by(pose => {
    extent = object.extent(pose)
    front = (extent.width + store.handling.gap) * (extent.height + store.handling.clearance)
    lies = not pose.is_upright
    (lies and not strategy.lays_freely, front, lies)
  })
}

// The smallest goes first. Groups with the fewest racks to choose from have first call on them.
// Then come sets that need several shelves, while there are still racks with that much room.
fn priority(store: Store, group: Group) -> (Int, Int, BulkOrder) {
  gap = store.handling.gap
  run = group.members.sum(member => member.extent(store).width + gap)
  load = group.members.sum(member => store.objects[member.object].weight)
  needs_shelves = group.members.size > 1
    and group.racks.all(
      at => store.racks[at].width < gap + run or store.racks[at].shelf_limit < load
    )
  (group.racks.size, if needs_shelves { -run } else { 0 }, bulk_order(store, group.members))
}

// Sorts heavy before light, then tall before short, and then wide before narrow.
type BulkOrder = (Bool, Int, Int)

fn bulk_order(store: Store, members: [Member]) -> BulkOrder {
  var heaviest = 0, tallest = 0, width = 0
  for member in members {
    extent = member.extent(store)
    heaviest = max(heaviest, store.objects[member.object].weight)
    tallest = max(tallest, extent.height)
    width += extent.width
  }

  (heaviest < store.handling.heavy_weight, -tallest, -width)
}

fn place(store: Store, edit layouts: [Layout], group: Group, strategy: Strategy) -> Bool {
  if group.may_lie() and not strategy.lays_freely {
    if place(store, edit layouts, group.upright(), strategy) { return true }
  }

  if group.members.size == 1 { return place_single(store, edit layouts, group, strategy) }
  place_on_one_shelf(store, edit layouts, group, strategy)
    or place_in_one_rack(store, edit layouts, group)
    or place_in_empty_rack(store, edit layouts, group)
    or place_at_home(store, edit layouts, group)
}

// Settles which way up the box goes, and then gives it the best shelf of any rack for that.
fn place_single(store: Store, edit layouts: [Layout], group: Group, strategy: Strategy) -> Bool {
  choice = best_choice(store, layouts, group, strategy)
  if choice is some(best) and best.items[0].pose.is_upright {
    layouts[best.rack].add(best.spot, best.items)
    return true
  }

  // An upright box has now been tried everywhere. One that may lie has been tried in just one pose
  // in each rack, so the shelves weren't compared for any one height.
  if not group.may_lie() { return false }
  item =
    choice.map(best => best.items[0]) else first_with_room(store, layouts, group) else return false
  place_on_one_shelf(store, edit layouts, group.with_height(store, item.extent.height), strategy)
}

// Returns a single box in its best pose that has room, in the first rack where any has.
fn first_with_room(store: Store, layouts: [Layout], group: Group) -> Item? {
  for rack in group.racks {
    if spot_for(store, layouts[rack], group.members[0]) is some((item, _)) { return item }
  }

  none
}

// Returns none if the rack is too small for the object in this pose.
fn posed(store: Store, layout: Layout, object: Size, pose: Pose) -> Item? {
  extent = store.objects[object].extent(pose)
  if not fit.fits_inside(layout.rack, store.handling, extent) { return none }
  Item { object, pose, extent, weight: store.objects[object].weight }
}

fn best_posed(store: Store, layout: Layout, member: Member) -> Item? {
  for pose in member.poses {
    if posed(store, layout, member.object, pose) is some(item) { return item }
  }

  none
}

type Choice { rank: (Int, Int, Int), rack: Size, spot: Spot, items: List<Item> }

// Stands the whole group side by side, on the best shelf of any rack.
fn place_on_one_shelf(
  store: Store,
  edit layouts: [Layout],
  group: Group,
  strategy: Strategy,
) -> Bool {
  choice = best_choice(store, layouts, group, strategy) else return false
  layouts[choice.rack].add(choice.spot, choice.items)
  true
}

fn best_choice(store: Store, layouts: [Layout], group: Group, strategy: Strategy) -> Choice? {
  // No rack is passed over for one that wastes more height, whatever the strategy.
  claim every rack in group.racks {
    if side_by_side(store, layouts[rack], group) is some((spot, _)) {
      result is some(chosen) and chosen.spot.is_as_good_as(spot)
    }
  }

  claim if result is some(chosen) {
    group.racks.has(chosen.rack)
      and side_by_side(store, layouts[chosen.rack], group) == (chosen.spot, chosen.items)
  }

  var best: Choice? = none
  for rack in group.racks {
    // The move and the waste come first in a rank, so a strategy can only break ties.
    invariant if best is some(chosen) {
      chosen.rank.0 == Int(chosen.spot.move) and chosen.rank.1 == chosen.spot.waste
    }

    layout = layouts[rack]
    (spot, items) = side_by_side(store, layout, group) else continue
    spare_load = if strategy.spreads_weight { layout.rack.rack_limit - layout.load } else { 0 }
    rank = (Int(spot.move), spot.waste, -spare_load)
    if best is some(other) and other.rank <= rank { continue }
    best = Choice { rank, rack, spot, items }
  }

  best
}

// Returns this rack's best shelf for the whole group, and the poses that it would have there.
fn side_by_side(store: Store, layout: Layout, group: Group) -> (Spot, List<Item>)? {
  items = group.members.filter_map(member => best_posed(store, layout, member))
  if items.size < group.members.size { return none }
  (try layout.best_spot(layout.bulk_of(items)), items)
}

// Finds each member a spot of its own, in the first rack that has one for them all.
fn place_in_one_rack(store: Store, edit layouts: [Layout], group: Group) -> Bool {
  for rack in group.racks {
    if with_members(store, layouts[rack], group.members) is some(filled) {
      layouts[rack] = filled
      return true
    }
  }

  false
}

// How many other arrangements of a set to try before it's left out.
const rearrangements = 500

// A set that nearly fills a rack may fit only in another order or other poses. The seed is fixed,
// so the same store always gets the same plan.
fn place_in_empty_rack(store: Store, edit layouts: [Layout], group: Group) -> Bool {
  var kinds = Set<Rack>()
  var racks = List<Size>()
  for rack in group.racks {
    if layouts[rack].is_empty() and kinds.add(Rack { ..store.racks[rack], id: "" }) {
      racks.push(rack)
    }
  }

  if racks.is_empty() or group.members.any(member => member.poses.is_empty()) { return false }
  var rng = random.new(1)
  for attempt in 0..rearrangements {
    rack = racks[attempt % racks.size]
    layouts[rack] =
      with_members(store, layouts[rack], rearranged(store, group.members, edit rng)) else continue
    return true
  }

  false
}

// Has each member favour one of its heights at random, and puts them roughly from tall to short.
fn rearranged(store: Store, members: [Member], edit rng: random.Rng) -> List<Member> {
  var keyed = List<(Int, Member)>()
  for member in members {
    object = store.objects[member.object]
    height = object.extent(member.poses[rng.below(member.poses.size)]).height
    poses = member.poses.sorted_by(pose => object.extent(pose).height != height)
    keyed.push((-height * (100 + rng.below(50)), Member { ..member, poses }))
  }

  keyed.sorted_by(pair => pair.0).map(pair => pair.1)
}

// The new members of an installed set have only one rack, so they try harder to fit in it.
fn place_at_home(store: Store, edit layouts: [Layout], group: Group) -> Bool {
  rack = group.home else return false
  if not group.racks.has(rack) { return false }
  members = group.members.sorted_by(member => -store.objects[member.object].weight)

  // Each box takes the leftmost opening that it can, so a heavy one may take a lighter one's only
  // place.
  for is_by_weight in [true, false] {
    if not is_by_weight and not layouts[rack].has_openings() { break }
    var tries_left = rearrangements
    layouts[rack] = with_members_anywhere(
      store,
      layouts[rack],
      members,
      is_by_weight,
      edit tries_left,
    ) else continue
    return true
  }

  false
}

// Tries each member in each pose on each shelf. They come heaviest first, since a new box may need
// a heavier one under it. They're tried in every order, or with `is_by_weight` just those that tie.
fn with_members_anywhere(
  store: Store,
  layout: Layout,
  members: [Member],
  is_by_weight: Bool,
  edit tries_left: Int,
) -> Layout? {
  if members.is_empty() { return layout }
  for at, member in members {
    is_lighter = store.objects[member.object].weight < store.objects[members[0].object].weight
    if is_by_weight and is_lighter { break }
    for item in member.poses.filter_map(pose => posed(store, layout, member.object, pose)) {
      for spot in layout.spots(layout.bulk_of([item])) {
        if tries_left == 0 { return none }
        tries_left -= 1
        var trial = copy layout
        trial.add(spot, [item])
        others = members[..at] + members[at + 1..]
        if with_members_anywhere(store, trial, others, is_by_weight, edit tries_left)
            is some(filled) {
          return filled
        }
      }
    }
  }

  none
}

fn with_members(store: Store, layout: Layout, members: [Member]) -> Layout? {
  // Most racks are full, and this saves copying those.
  _ = try spot_for(store, layout, members[0])

  var trial = copy layout
  for member in members {
    (item, spot) = try spot_for(store, trial, member)
    trial.add(spot, [item])
  }

  trial
}

fn spot_for(store: Store, layout: Layout, member: Member) -> (Item, Spot)? {
  for pose in member.poses {
    item = posed(store, layout, member.object, pose) else continue
    if layout.best_spot(layout.bulk_of([item])) is some(spot) { return (item, spot) }
  }

  none
}

fn finish(store: Store, layouts: [Layout], unplaced: [Group]) -> Plan {
  racks = layouts.map(layout => layout.shelves())
  var locations = List<Location?>.filled(store.objects.size, none)
  for rack, shelves in racks {
    for shelf in 0..shelves.size {
      for position, box in shelves[shelf].boxes {
        locations[box.object] = :shelved(Address { rack, shelf, position })
      }
    }
  }

  for group in unplaced {
    objects = group.objects()
    if group.home is not none {
      for object in objects { locations[object] = :unplaced(:set_rack_full) }
      continue
    }

    for at, reason in fit.explain(store, objects) { locations[objects[at]] = :unplaced(reason) }
  }

  Plan { racks, locations: locations.map(each => each else panic("every group is placed or kept")) }
}
