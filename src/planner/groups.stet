// What the planner places: the new objects, in groups, with the racks and poses that could suit
// them.
part of planner

// An object, with the poses to try for it, best first.
type Member { object: Size, poses: List<Pose> }

fn Member.extent(self, store: Store) -> Extent { store.objects[@object].extent(@poses[0]) }

// The new members of a set, or a new object that isn't in one. It's placed whole or not at all.
// `home` is the rack that holds the set's installed members, if it has any.
type Group { members: List<Member>, racks: Frozen<List<Size>>, home: Size? }

fn Group.objects(self) -> List<Size> { @members.map(member => member.object) }

// Any one member tells, since a group is placed whole.
fn Group.is_among(self, placed: Set<Size>) -> Bool { placed.has(@members[0].object) }

// Returns none if any climate will do. A group that needs several has no racks.
fn Group.climate(self, store: Store) -> Str? {
  if @home is some(rack) { return store.racks[rack].climate }
  for member in @members {
    if store.objects[member.object].climate is some(climate) { return climate }
  }

  none
}

// Its racks are in rising order.
fn Group.suits(self, rack: Size) -> Bool {
  @racks.get(@racks.partition_point(each => each < rack)) == rack
}

fn Group.may_lie(self) -> Bool {
  @members.any(member => member.poses.any(pose => not pose.is_upright))
}

fn Group.upright(self) -> Group {
  members =
    @members.map(member => Member { ..member, poses: member.poses.filter(pose => pose.is_upright) })
  Group { members, racks: @racks, home: @home }
}

fn Group.is_single(self) -> Bool { @members.size == 1 }

// A group of one box, which may be the only new member of a set.
type Single = Group where it.members.size == 1

fn Single.box(self) -> read Member { @members[0] }

// Leaves the box just the poses of this height, which differ by a quarter turn.
fn Single.with_height(self, store: Store, height: Positive) -> Single {
  object = @box().object
  poses = @box().poses.filter(pose => store.objects[object].extent(pose).height == height)
  Group { members: [Member { object, poses }], racks: @racks, home: @home }
}

fn find_groups(store: Store) -> List<Group> {
  var lists = List<List<Size>>(), list_of_set = Map<Text, Size>(), homes = Map<Text, Size>()
  for at, object in store.objects {
    if object.installed is some(site) {
      if object.set is some(set) { homes[set] = site.rack }
      continue
    }

    list = if object.set is some(set) {
      list_of_set.get_or_insert(set, lists.size)
    } else {
      lists.size
    }

    if list == lists.size { lists.push([]) }
    lists[list].push(at)
  }

  var shared_racks = SharedRacks()
  lists.map(objects => {
    home: Size? = if store.objects[objects[0]].set is some(set) { homes.get(set) } else { none }
    var racks = fit.suitable_racks(store, objects)
    if home is some(only) { racks.retain(rack => rack == only) }
    make_group(store, objects, racks, home, edit shared_racks)
  })
}

// Leaves out the groups that suit no rack, which no search should be given.
fn storable(groups: [Group]) -> List<Group> { groups.filter(group => not group.racks.is_empty()) }

// Thousands of groups can have the same racks, so they share one list of them.
type SharedRacks = Map<List<Size>, Frozen<List<Size>>>

fn make_group(
  store: Store,
  objects: [Size],
  racks: List<Size>,
  home: Size?,
  edit shared_racks: SharedRacks,
) -> Group {
  members = objects.map(object => Member { object, poses: usable_poses(store, object, racks) })
  Group { members, racks: shared_racks.get_or_insert_by(racks, () => Frozen.of(racks)), home }
}

fn usable_poses(store: Store, at: Size, racks: [Size]) -> List<Pose> {
  object = store.objects[at]
  fit.permitted_poses(object).filter(pose => {
    racks.any(rack => fit.fits_inside(store.racks[rack], store.handling, object.extent(pose)))
  })
}
