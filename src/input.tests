import ./samples
import ./sheets { BadFile }

pub const objects_heading = "id,width_mm,depth_mm,height_mm,weight_g,climate,set,may_lie\n"
pub const racks_heading = "id,climate,width_mm,depth_mm,height_mm,first_peg_mm,peg_spacing_mm,shelf_thickness_mm,shelf_weight_g,shelf_limit_g,rack_limit_g,pegs,shelves\n"

pub fn objects_in(sheet: Sheet<Object>) -> List<Object> {
  make_store(sheet.items, [], samples.handling).objects
}

pub fn racks_in(sheet: Sheet<UnmatchedRack>) -> List<Rack> { sheet.items.map(each => each.rack) }

fn describe(file: BadFile) -> List<Text> {
  file.mistakes.map(mistake => "{mistake.line}: {mistake.message}")
}

pub fn object_mistakes(text: Str) -> List<Text> {
  _ = read_objects(text) catch file { return describe(file) }
  []
}

pub fn rack_mistakes(rows: Str) -> List<Text> {
  _ = read_racks(racks_heading + rows) catch file { return describe(file) }
  []
}

test "objects are read as a spreadsheet saves them" {
  sheet = read_objects(
    "\u{feff}Climate; ID ;name;width_mm;depth_mm;height_mm;weight_g;may_lie;Donor\r\n"
      + " Cool ;1990.10;\"Jug;\nblue\";1;2;3; 4 ;YES;Ann\r\n;;;;;;;;\r\nANY;b;;5;6;7;8;;\r\n"
  )

  jug = Object {
    id: "1990.10",
    name: "Jug; blue",
    width: 1,
    depth: 2,
    height: 3,
    weight: 4,
    climate: "cool",
    may_lie: true,
  }

  expect objects_in(sheet) == [jug, Object { id: "b", width: 5, depth: 6, height: 7, weight: 8 }]
  expect sheet.ignored_columns == ["donor"]
}

test "racks are read, with or without a count of pegs and shelves" {
  rows = "A,Cool,1000,500,2000,100,50,25,4000,60000,250000,,\nB,cool,1000,500,2000,100,50,25,4000,60000,250000,30,4"
  expect racks_in(read_racks(racks_heading + rows))
    == [samples.rack(), Rack { ..samples.rack(), id: "B", peg_count: 30, shelf_count: 4 }]
}

test "only a yes is permission to lay a box down" {
  for (answer, may_lie) in [
    ("yes", true),
    (" Yes ", true),
    ("no", false),
    ("NO", false),
    ("", false),
  ] {
    expect objects_in(read_objects(objects_heading + "a,1,1,1,1,any,,{answer}"))[0].may_lie
      == may_lie
  }

  without_column = objects_heading.replace(",may_lie", "") + "a,1,1,1,1,any,"
  expect not objects_in(read_objects(without_column))[0].may_lie
}

fn or_blank(count: Int?) -> Text { count.map(number => "{number}") else "" }

test "every figure of a rack is read as it was written" (drawn: Rack) {
  rack = Rack { ..drawn, id: "A", climate: "cool", first_peg: drawn.first_peg % drawn.height }
  row = "A,cool,{rack.width},{rack.depth},{rack.height},{rack.first_peg},{rack.peg_spacing},"
    + "{rack.shelf_thickness},{rack.shelf_weight},{rack.shelf_limit},{rack.rack_limit},"
    + "{or_blank(rack.peg_count)},{or_blank(rack.shelf_count)}"
  expect racks_in(read_racks(racks_heading + row)) == [rack]
}

test "every row with a mistake is reported" {
  rows = "a,1,1,1,1,,,\nb,1,1,1,1,any,,maybe\na,1,1,1,1,any,,\n,1,1,1,1,any,,\nc\u{1b},1,1,1,1,any,,\nd,1\n"
  mistakes = object_mistakes(objects_heading + rows)
  expect mistakes[..5] == [
    "2: climate is blank",
    "3: may_lie has to be yes, no or blank",
    "4: the id a is also on line 2",
    "5: id is blank",
    "6: id has a control character in it",
  ]
  expect mistakes.size == 6 and mistakes[5].starts_with("7: ")
}

test "a rack needs a climate of its own and a peg inside it" {
  expect rack_mistakes(
    "A,any,1,1,9,0,1,0,0,0,0,,\nB,cool,1,1,9,9,1,0,0,0,0,,\nC,cool,1,1,9,8,1,0,0,0,0,,0"
  )
    == [
      "2: climate has to name the rack's climate, since \"any\" is for objects",
      "3: first_peg_mm has to be less than height_mm",
    ]
}
