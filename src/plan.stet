// A plan says where the shelves and the boxes go. Objects and racks are named by their indexes in
// the Store.
import ./store { Amount, Object, Pose, Positive }

// `left` is the distance from the rack's left upright to the box, which stands at the front edge.
pub data Placement { object: Size, pose: Pose, left: Amount }

// The boxes are in order from the left.
pub data Shelf { peg: Positive, boxes: List<Placement> }

// An installed shelf has at least one installed box.
pub fn Shelf.is_new(self, objects: [Object]) -> Bool {
  @boxes.all(box => objects[box.object].is_new())
}

pub data Address { rack: Size, shelf: Size, position: Size }

// Why an object is unplaced.
pub table Reason | text: Str {
  no_climate     | "no rack has its climate"
  too_large      | "too large for every rack in its climate"
  must_lie       | "fits only lying down, which isn't permitted"
  too_heavy      | "too heavy for every rack that it fits in"
  no_shelves     | "the racks that suit it have no shelves"
  no_room        | "no room is left for it"
  set_member     | "another member of its set can't go in any rack"
  set_climates   | "its set's members need different climates"
  set_no_room    | "no rack was found with room for its whole set"
  set_rack_full  | "the rack that holds its set can't take the new members"
}

pub type Location = shelved(Address) | unplaced(Reason)

// `racks` has each rack's shelves from the bottom up, and `locations` has each object's location.
pub data Plan { racks: List<List<Shelf>>, locations: List<Location> }

pub fn Location.rack(self) -> Size? {
  claim if self is :shelved(address) { result == address.rack } else { result is none }

  match self {
    :shelved(address) => address.rack
    :unplaced(_) => none
  }
}

pub fn Plan.box_at(self, address: Address) -> Placement? {
  shelves = try @racks.get(address.rack)
  shelf = try shelves.get(address.shelf)
  try shelf.boxes.get(address.position)
}

pub fn Plan.unplaced_count(self) -> Size { @locations.count(location => location is :unplaced(_)) }
