// These tests run the real main on a simulated machine. This file has the helpers, and the tests of
// the options and of running at all. The others are in end_to_end/, by subject.
import server/scenarios { CommandResult, run_command, start_command, write_file }
import ./store { Object, Rack, max_amount }

pub const racks = """
  id,climate,width_mm,depth_mm,height_mm,first_peg_mm,peg_spacing_mm,shelf_thickness_mm,shelf_weight_g,shelf_limit_g,rack_limit_g
  A,cool,1000,500,2000,100,50,25,4000,60000,250000
  """

pub const objects = """
  id,name,width_mm,depth_mm,height_mm,weight_g,climate,set,may_lie
  1,Vase,600,400,400,2000,cool,,
  2,Anvil,500,300,200,40000,any,,no
  """

pub fn with_tool(scene: fn()) {
  scenarios.run(main, autostart: false, files: [("objects", objects), ("racks", racks)], scene)
}

const objects_heading = "id,width_mm,depth_mm,height_mm,weight_g,climate,set,may_lie"
pub const racks_heading = "{racks.lines()[0]},shelves"

pub fn rack_row(
  id: Str,
  climate: Str = "general",
  width: Int = 1000,
  depth: Int = 500,
  height: Int = 2000,
  shelf_limit: Int = 40_000,
  rack_limit: Int = 300_000,
  shelves: Int? = none,
) -> Text {
  "{id},{climate},{width},{depth},{height},100,50,20,5000,{shelf_limit},{rack_limit},"
    + (shelves.map(count => "{count}") else "")
}

pub const two_racks: List<Text> = [rack_row("G"), rack_row("H")]

pub const three_objects: List<Text> = ["a", "b", "c"].map(id => "{id},300,300,300,4000,general,,")

pub fn file_of(heading: Str, rows: [Text]) -> Text {
  "{heading}\n" + rows.map(row => "{row}\n").join("")
}

pub fn csv_of(rows: [Text]) -> Text {
  file_of("id,name,set,location,rack,shelf,position,peg,from_left_mm,pose,unplaced_because", rows)
}

// Saves these rows as objects.csv and racks.csv, and runs the tool on them. Like the helpers after
// it, this adds the heading rows.
pub fn run_plan(
  object_rows: [Text],
  rack_rows: [Text] = [rack_row("G")],
  options: Str = "--print csv",
  heading: Str = objects_heading,
) -> CommandResult {
  write_file("objects.csv", file_of(heading, object_rows))
  write_file("racks.csv", file_of(racks_heading, rack_rows))
  run_command("objects.csv racks.csv {options}")
}

pub fn add_to(
  installed_rows: [Text],
  object_rows: [Text],
  rack_rows: [Text] = [rack_row("G")],
  part: Str = "csv",
) -> CommandResult {
  write_file("installed.csv", csv_of(installed_rows))
  run_plan(object_rows, rack_rows, "--installed installed.csv --print {part}")
}

// Expects that adding to an installed store places everything, and prints these rows, which read
// back.
pub fn expect_addition(
  installed_rows: [Text],
  object_rows: [Text],
  rack_rows: [Text],
  expected: [Text],
) {
  expect add_to(installed_rows, object_rows, rack_rows)
    == CommandResult { stdout: csv_of(expected) }
  expect add_to(expected, object_rows, rack_rows) == CommandResult { stdout: csv_of(expected) }
}

// Returns the messages about an installed file of these rows, which has to be refused.
pub fn refusal_of(installed_rows: [Text], object_rows: [Text] = three_objects) -> List<Text> {
  result = add_to(installed_rows, object_rows, two_racks)
  expect result.exit_code == 2 and result.stdout == ""
  result.stderr.lines().map(line => copy line.trim_prefix("shelve: "))
}

test "each handling option is heeded" with scenarios {
  with_tool(() => {
    for (options, exit_code) in [
      ("--clearance 1475", 0),
      ("--clearance 1476", 1),
      ("--gap 200", 0),
      ("--gap 201", 1),
      ("--heavy-height 124 --heavy-weight 40001", 0),
      ("--heavy-height 124 --heavy-weight 40000", 1),
    ] {
      expect run_command("objects racks {options}").exit_code == exit_code
    }
  })
}

test "the four handling options shape one plan together" with scenarios {
  object_rows: List<Text> = [
    "a,400,500,300,6000,general,,",
    "b,450,500,300,1000,general,,",
    "c,900,500,200,5000,general,,",
    "d,900,500,100,4999,general,,",
  ]

  stdout = csv_of([
    "a,,,G/1/1,G,1,1,1,50,upright,",
    "b,,,G/1/2,G,1,2,1,500,upright,",
    "c,,,UNPLACED,,,,,,,no room is left for it",
    "d,,,G/2/1,G,2,1,10,50,upright,",
  ])

  options = "--print csv --clearance 100 --gap 50 --heavy-weight 5000 --heavy-height 500"
  with_tool(() => {
    expect run_plan(object_rows, [rack_row("G", height: 2400, shelf_limit: 80_000)], options)
      == CommandResult { exit_code: 1, stdout, stderr: "shelve: 1 object couldn't be placed\n" }
  })
}

test "unless the manager says otherwise, 15,000 g is heavy and 1,200 mm is low" with scenarios {
  with_tool(() => {
    for (weight, surface, exit_code) in [(14_999, 1201, 0), (15_000, 1200, 0), (15_000, 1201, 1)] {
      write_file("objects", objects.replace("40000", "{weight}"))
      write_file("racks", racks.replace("2000,100", "4000,{surface - 25}"))
      expect run_command("objects racks").exit_code == exit_code
    }
  })
}

test "a wrong command line is refused" with scenarios {
  with_tool(() => {
    for arguments in ["objects", "objects racks --clearance=-1", "objects racks --heavy-weight 0"] {
      result = run_command(arguments)
      expect result.exit_code == 2 and result.stdout == ""
    }
  })
}

test "a reader that goes away ends the tool with 141" with scenarios {
  with_tool(() => {
    process = start_command("objects racks")
    process.close_output()
    expect process.wait_for_exit(1m) == 141
  })
}

test "any store at all can be planned and printed" (store: Store, part: Part) {
  objects_to_plan = store.objects.map(object => Object { ..object, installed: none })
  expect not report(planner.make_plan(Store { ..store, objects: objects_to_plan }), part).is_empty()
}

test "the largest numbers don't overflow" {
  most = max_amount
  rack = Rack {
    id: "A",
    climate: "cool",
    width: most,
    depth: most,
    height: most,
    first_peg: 0,
    peg_spacing: each(1, most),
    shelf_thickness: 0,
    shelf_weight: 0,
    shelf_limit: most,
    rack_limit: most,
  }

  largest = Object { id: "a", width: most, depth: most, height: most, weight: most, may_lie: true }
  margin = each(0, most)
  handling = Handling { clearance: margin, gap: margin, heavy_weight: most, heavy_height: most }
  checked = planner.make_plan(Store { objects: [largest, largest], racks: [rack], handling })
  expect checked.plan.unplaced_count() == if margin == 0 { 1 } else { 2 }
  expect report(checked, :all).contains("UNPLACED")
}
