// What the collections manager supplies: the objects, the racks and the room that handlers need.
// Lengths are in millimetres, and weights are in grams.

// The spec sets no limit. This one is far beyond any store, and keeps sums and products exact.
pub const max_amount = 1_000_000_000

pub type Amount = Int where 0 <= it <= max_amount
pub type Positive = Int where 1 <= it <= max_amount

// An object in its box. The sizes are those of the box when it's the right way up.
pub data Object {
  id: Text,
  name: Text = "",
  width: Positive,
  depth: Positive,
  height: Positive,
  weight: Positive,
  climate: Text? = none,  // This is none if any climate will do.
  set: Text? = none,
  may_lie: Bool = false,
  installed: Site? = none,  // This is none if the object is new.
}

pub fn Object.is_new(self) -> Bool { @installed is none }

// Where an earlier plan put a box. `rack` is an index in the Store. `shelf` and `position` are the
// numbers in its location, which skip where others have left.
pub data Site {
  rack: Size,
  shelf: Ordinal,
  position: Ordinal,
  peg: Positive,
  left: Amount,
  pose: Pose,
}

// New shelves and boxes are numbered on from the installed ones, so these can pass `max_amount`.
pub type Ordinal = Int where 1 <= it <= 2 * max_amount

// One bay of shelving. Heights are measured from the floor, and a shelf's underside is level with
// its peg. Pegs are numbered from 1, at the bottom.
pub data Rack {
  id: Text,
  climate: Text,
  width: Positive,
  depth: Positive,
  height: Positive,
  first_peg: Amount,
  peg_spacing: Positive,
  peg_count: Positive? = none,  // This is none if the pegs go all the way up.
  shelf_count: Amount? = none,  // This is none if there are as many shelves as a plan needs.
  shelf_thickness: Amount,
  shelf_weight: Amount,
  shelf_limit: Amount,
  rack_limit: Amount,  // The shelves' own weight counts toward this.
}

pub data Handling {
  clearance: Amount,       // The free height above each box.
  gap: Amount,             // The free width on either side of each box. Neighbours share it.
  heavy_weight: Positive,  // A box of this weight or more is heavy.
  heavy_height: Amount,    // The highest shelf surface that a heavy box may stand on.
}

pub data Store { objects: List<Object>, racks: List<Rack>, handling: Handling }

// The ways that a box can stand. A turned box is given a quarter turn on the shelf.
pub table Pose   | is_upright: Bool | text: Str {
  upright        | true             | "upright"
  turned         | true             | "upright, turned"
  on_side        | false            | "on its side"
  on_side_turned | false            | "on its side, turned"
  on_back        | false            | "on its back"
  on_back_turned | false            | "on its back, turned"
}

// Installers go by these words, so a box that has to lie is never called upright, or the reverse.
claim every pose: Pose {
  pose.text.starts_with("upright") == (pose is :upright | :turned)
}

// `Object.extent` claims what each of these means.
claim every pose: Pose {
  pose.text is "upright" | "on its side" | "on its back"
    or pose.text is "upright, turned" | "on its side, turned" | "on its back, turned"
}

claim every a: Pose {
  every b: Pose { a == b or a.text != b.text }
}

// The space that a box takes up, as seen from the front of the rack.
pub data Extent { width: Positive, depth: Positive, height: Positive }

pub fn Object.extent(self, pose: Pose) -> Extent {
  claim if pose.is_upright { result.height == @height }

  claim if pose is :upright { result.width == @width and result.depth == @depth }
  claim if pose is :turned { result.width == @depth and result.depth == @width }

  claim if pose.text == "upright" { result.width == @width }
  claim if pose.text == "upright, turned" { result.width == @depth }

  // On its side, a box's width points up, and on its back its depth does.
  claim if pose.text.starts_with("on its side") { result.height == @width }
  claim if pose.text.starts_with("on its back") { result.height == @depth }

  // Until it's turned, it keeps the one size that tipping it over doesn't move.
  claim if pose.text == "on its side" { result.depth == @depth }
  claim if pose.text == "on its back" { result.width == @width }
  claim if pose.text == "on its side, turned" { result.width == @depth }
  claim if pose.text == "on its back, turned" { result.depth == @width }

  // No pose makes a box any smaller.
  claim result.width + result.depth + result.height == @width + @depth + @height
  claim result.width * result.depth * result.height == @width * @depth * @height

  match pose {
    :upright => Extent { width: @width, depth: @depth, height: @height }
    :turned => Extent { width: @depth, depth: @width, height: @height }
    :on_side => Extent { width: @height, depth: @depth, height: @width }
    :on_side_turned => Extent { width: @depth, depth: @height, height: @width }
    :on_back => Extent { width: @width, depth: @height, height: @depth }
    :on_back_turned => Extent { width: @height, depth: @width, height: @depth }
  }
}

pub fn Rack.peg_height(self, peg: Int) -> Int { @first_peg + (peg - 1) * @peg_spacing }

// Returns the height of the top of a shelf that sits on this peg.
pub fn Rack.surface(self, peg: Int) -> Int { @peg_height(peg) + @shelf_thickness }

pub fn Rack.has_peg(self, peg: Int) -> Bool {
  if @peg_count is some(count) and peg > count { return false }
  peg >= 1 and @peg_height(peg) < @height
}

// Returns how many pegs higher the next shelf has to be, over a shelf whose tallest box is this.
pub fn Rack.pegs_to_clear(self, tallest: Positive, clearance: Amount) -> Int {
  claim result * @peg_spacing >= @shelf_thickness + tallest + clearance

  // One peg fewer wouldn't do.
  claim (result - 1) * @peg_spacing < @shelf_thickness + tallest + clearance

  (@shelf_thickness + tallest + clearance).ceil_div(@peg_spacing)
}
