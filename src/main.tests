// These tests run the real main on a simulated machine.
import csv
import random
import unicode
import server/scenarios { CommandResult, run_command, start_command, write_file }
import ./store { Object, Rack, max_amount }

const racks = """
  id,climate,width_mm,depth_mm,height_mm,first_peg_mm,peg_spacing_mm,shelf_thickness_mm,shelf_weight_g,shelf_limit_g,rack_limit_g
  A,cool,1000,500,2000,100,50,25,4000,60000,250000
  """

const objects = """
  id,name,width_mm,depth_mm,height_mm,weight_g,climate,set,may_lie
  1,Vase,600,400,400,2000,cool,,
  2,Anvil,500,300,200,40000,any,,no
  """

fn with_tool(scene: fn()) {
  scenarios.run(main, autostart: false, files: [("objects", objects), ("racks", racks)], scene)
}

const objects_heading = "id,width_mm,depth_mm,height_mm,weight_g,climate,set,may_lie"
const racks_heading = "{racks.lines()[0]},shelves"

fn rack_row(
  id: Str,
  climate: Str = "general",
  width: Int = 1000,
  depth: Int = 500,
  height: Int = 2000,
  shelf_limit: Int = 40_000,
  rack_limit: Int = 300_000,
  shelves: Int? = none,
) -> Text {
  "{id},{climate},{width},{depth},{height},100,50,20,5000,{shelf_limit},{rack_limit},"
    + (shelves.map(count => "{count}") else "")
}

const two_racks: List<Text> = [rack_row("G"), rack_row("H")]

const three_objects: List<Text> = ["a", "b", "c"].map(id => "{id},300,300,300,4000,general,,")

fn file_of(heading: Str, rows: [Text]) -> Text {
  "{heading}\n" + rows.map(row => "{row}\n").join("")
}

fn csv_of(rows: [Text]) -> Text {
  file_of("id,name,set,location,rack,shelf,position,peg,from_left_mm,pose,unplaced_because", rows)
}

// Saves these rows as objects.csv and racks.csv, and runs the tool on them. Like the helpers after
// it, this adds the heading rows.
fn run_plan(
  object_rows: [Text],
  rack_rows: [Text] = [rack_row("G")],
  options: Str = "--print csv",
  heading: Str = objects_heading,
) -> CommandResult {
  write_file("objects.csv", file_of(heading, object_rows))
  write_file("racks.csv", file_of(racks_heading, rack_rows))
  run_command("objects.csv racks.csv {options}")
}

fn add_to(
  installed_rows: [Text],
  object_rows: [Text],
  rack_rows: [Text] = [rack_row("G")],
  part: Str = "csv",
) -> CommandResult {
  write_file("installed.csv", csv_of(installed_rows))
  run_plan(object_rows, rack_rows, "--installed installed.csv --print {part}")
}

// Expects that adding to an installed store places everything, and prints these rows, which read
// back.
fn expect_addition(
  installed_rows: [Text],
  object_rows: [Text],
  rack_rows: [Text],
  expected: [Text],
) {
  expect add_to(installed_rows, object_rows, rack_rows)
    == CommandResult { stdout: csv_of(expected) }
  expect add_to(expected, object_rows, rack_rows) == CommandResult { stdout: csv_of(expected) }
}

// Returns the messages about an installed file of these rows, which has to be refused.
fn refusal_of(installed_rows: [Text], object_rows: [Text] = three_objects) -> List<Text> {
  result = add_to(installed_rows, object_rows, two_racks)
  expect result.exit_code == 2 and result.stdout == ""
  result.stderr.lines().map(line => copy line.trim_prefix("shelve: "))
}

test "each object is listed with its location" with scenarios {
  expected = """
    Placed 2 of 2 objects, on 1 shelf in 1 of 1 rack.

    LOCATIONS (rack/shelf from the bottom/box from the left)

    Object  Location  Pose             Name   Set
    1       A/1/2     upright          Vase
    2       A/1/1     upright, turned  Anvil

    """

  with_tool(() => {
    write_file("racks", racks.replace("2000,100", "600,100"))
    expect run_command("objects racks --print locations") == CommandResult { stdout: expected }
  })
}

test "an object that's left out is listed with the reason, and changes the exit code"
    with scenarios {
  with_tool(() => {
    result = run_command("objects racks --heavy-height 100")
    expect result.exit_code == 1 and result.stderr == "shelve: 1 object couldn't be placed\n"
    expect result.stdout.contains("\n2       UNPLACED  ")
    expect result.stdout.contains("\n2       too heavy for every rack that it fits in  Anvil\n")
  })
}

test "the CSV has a row for each object, placed or not" with scenarios {
  with_tool(() => {
    write_file("objects", objects + "\n3,\"=Film, nitrate\",100,100,100,500,frozen,Reels,")
    result = run_command("objects racks --print csv")
    expect result.exit_code == 1
    expect csv.rows(result.stdout, ',').map(row => row.join("|")) == [
      "id|name|set|location|rack|shelf|position|peg|from_left_mm|pose|unplaced_because",
      "1|Vase||A/2/1|A|2|1|7|20|upright|",
      "2|Anvil||A/1/1|A|1|1|1|20|turned|",
      "3|'=Film, nitrate|Reels|UNPLACED|||||||no rack has its climate",
    ]
  })
}

test "each part can be printed alone, and none hides the unplaced" with scenarios {
  titles = ["INSTALLATION", "LOCATIONS", "GROWING", "UNPLACED"]
  with_tool(() => {
    for (option, expected) in [
      ("", "INSTALLATION LOCATIONS GROWING UNPLACED"),
      ("--print drawings", "INSTALLATION UNPLACED"),
      ("--print locations", "LOCATIONS UNPLACED"),
      ("--print room", "GROWING UNPLACED"),
    ] {
      output = run_command("objects racks --gap 201 {option}").stdout
      expect titles.filter(title => output.contains("\n{title}")).join(" ") == expected
    }
  })
}

test "each handling option is heeded" with scenarios {
  with_tool(() => {
    for (options, exit_code) in [
      ("--clearance 1475", 0),
      ("--clearance 1476", 1),
      ("--gap 200", 0),
      ("--gap 201", 1),
      ("--heavy-height 124 --heavy-weight 40001", 0),
      ("--heavy-height 124 --heavy-weight 40000", 1),
    ] {
      expect run_command("objects racks {options}").exit_code == exit_code
    }
  })
}

test "unless the manager says otherwise, 15,000 g is heavy and 1,200 mm is low" with scenarios {
  with_tool(() => {
    for (weight, surface, exit_code) in [(14_999, 1201, 0), (15_000, 1200, 0), (15_000, 1201, 1)] {
      write_file("objects", objects.replace("40000", "{weight}"))
      write_file("racks", racks.replace("2000,100", "4000,{surface - 25}"))
      expect run_command("objects racks").exit_code == exit_code
    }
  })
}

test "mistakes in both files are reported, and nothing is planned" with scenarios {
  with_tool(() => {
    write_file("objects", objects.replace("40000", "40kg"))
    expect run_command("objects missing") == CommandResult {
      exit_code: 2,
      stderr: "shelve: objects:3: weight_g is \"40kg\", but has to be a whole number from 1 to 1,000,000,000, in digits alone\n"
        + "shelve: missing: no such file or folder\n",
    }
  })
}

test "a misspelled column gets a warning" with scenarios {
  with_tool(() => {
    write_file("objects", objects.replace(",set,", ",sets,"))
    result = run_command("objects racks")
    expect result.exit_code == 0
      and result.stderr == "shelve: objects: ignoring these columns: sets\n"
  })
}

test "a column of sets that has lost its heading gets a warning" with scenarios {
  with_tool(() => {
    write_file("objects", objects.replace(",set,", ",,").replace("cool,,", "cool,Pair,"))
    result = run_command("objects racks")
    expect result.exit_code == 0
    expect result.stderr == "shelve: objects: ignoring these columns: column 8 (no heading)\n"
  })
}

const named_heading = "id,name,width_mm,depth_mm,height_mm,weight_g,climate"

test "ditto marks that join an unmeasured row to the next get a warning" with scenarios {
  with_tool(() => {
    result = run_plan([`b,",,,,,general`, `c,",300,300,300,9000,general`], heading: named_heading)
    expect result == CommandResult {
      stdout: csv_of([`"b",",,,,,general c,","","G/1/1","G","1","1","1","20","upright",""`]),
      stderr: "shelve: objects.csv: lines 2-3 are read as one row, since quotes join them\n",
    }
  })
}

test "a cell with a line break gets a warning in either file, and is still planned" with scenarios {
  with_tool(() => {
    object_rows: List<Text> = [
      "a,Jar,300,300,300,2000,general,",
      "b,Jug,200,200,200,1000,general,\"Cracked.\nLift from below.\"",
    ]

    stdout = csv_of(["a,Jar,,G/1/1,G,1,1,1,20,upright,", "b,Jug,,G/1/2,G,1,2,1,340,upright,"])
    stderr = "shelve: objects.csv: ignoring these columns: notes\n"
      + "shelve: objects.csv: lines 3-4 are read as one row, since quotes join them\n"
    heading = "{named_heading},notes"
    expect run_plan(object_rows, heading: heading) == CommandResult { stdout, stderr }
    expect run_plan(object_rows, [rack_row("\"G\n\n\"")], heading: heading) == CommandResult {
      stdout,
      stderr: stderr + "shelve: racks.csv: lines 2-4 are read as one row, since quotes join them\n",
    }
  })
}

// The kinds of row that quotes might join, by design or by accident.
table QuotedRow    | text: Str {
  plain            | "#,Jug,1,1,1,1,any"
  quoted           | "#,\"Jug, 12\"\"\",1,1,1,1,any"
  on_three_lines   | "#,\"Jug\n\nblue\",1,1,1,1,any"
  two_broken_cells | "#,\"Jug\nblue\",1,1,1,1,\"any\n\""
  ditto            | "#,\",1,1,1,1,any"
  unmeasured_ditto | "#,\",,,,,any"
  short_ditto      | "#,\",1,1"
  empty            | ""
  blank_on_two     | "\"\n\""
}

type QuotedRows = List<QuotedRow> where it.size <= 5

test "each run of lines that's read as one row is named, and no other" (
  rows: QuotedRows,
  is_heading_broken: Bool,
  is_from_windows: Bool,
) with scenarios {
  heading = named_heading.replace("name", if is_heading_broken { "\"name\n\"" } else { "name" })
  text =
    ([heading] + List.filled_by(rows.size, at => rows[at].text.replace("#", "o{at}"))).join("\n")

  // A row goes on to the next line for as long as it has an odd number of quotes.
  var expected = "", first = 1, quotes = 0
  for at, line in text.lines() {
    last = at + 1
    quotes += line.count("\"")
    if quotes % 2 == 1 { continue }
    if first < last {
      expected.add("shelve: objects.csv: lines {first}-{last} are read as one row, ")
      expected.add("since quotes join them\n")
    }

    first = last + 1
  }

  with_tool(() => {
    saved = text.replace("\n", if is_from_windows { "\r\n" } else { "\n" })
    saved_lines = saved.split('\n').map(line => copy line)
    result = run_plan(saved_lines[1..], heading: saved_lines[0])
    if result.exit_code == 2 {
      expect rows.any(row => row is :ditto | :unmeasured_ditto | :short_ditto)
    } else {
      expect result.stderr == expected
      expect result.exit_code == 0
    }
  })
}

test "direction marks are dropped, and other control characters are refused" with scenarios {
  with_tool(() => {
    marked = "\u{202a}1990.1\u{202c},\u{5db}\u{5d3}\u{200f},\u{200e}200,200,200,1000,general"
    expect run_plan([marked], [rack_row("\u{2066}G\u{2069}")], heading: named_heading)
      == CommandResult { stdout: csv_of(["1990.1,\u{5db}\u{5d3},,G/1/1,G,1,1,1,20,upright,"]) }

    jar = "a,Jar,200,200,200,1000,general"
    expect run_plan([jar, "a\u{200f},Jug,200,200,200,1000,general"], heading: named_heading)
      == CommandResult {
        exit_code: 2,
        stderr: "shelve: objects.csv:3: the id a is also on line 2\n",
      }

    expect run_plan([jar.replace("Jar", "Jar\u{1b}")], heading: named_heading) == CommandResult {
      exit_code: 2,
      stderr: "shelve: objects.csv:2: name has a control character in it\n",
    }
  })
}

const not_utf8 = "this line isn't UTF-8 text, so save the file as \"CSV UTF-8\""

test "a name that's saved in a Windows encoding is reported with its line" with scenarios {
  with_tool(() => {
    var contents = copy objects.replace("Anvil", "S?vres").bytes
    contents[contents.find('?') else panic("the name has one")] = 0xe8
    write_file("objects", contents)
    expect run_command("objects racks")
      == CommandResult { exit_code: 2, stderr: "shelve: objects:3: {not_utf8}\n" }
  })
}

// A Windows letter, half a character, a stray end of one, a surrogate and UTF-16's first bytes.
const bad_bytes: List<List<u8>> = [[0xe8, 'v'], [0xc3], [0xa8], [0xed, 0xa0, 0x80], [0xff, 0xfe]]

table GoodLine | text: Str {
  empty        | "\n"
  from_windows | "a,b\r\n"
  accented     | "\u{feff}S\u{e8}vres \u{fffd}\n"
  open_quote   | "a,\"b\n"
}

test "the first line that isn't UTF-8 is the one that's reported, in either file" (
  above: List<GoodLine>,
  kind: u8,
  is_repeated: Bool,
) with scenarios {
  bad = bad_bytes[Int(kind) % bad_bytes.size]
  var contents = concat([above.map(line => line.text).join(""), bad])
  if is_repeated { contents += concat(["\n", bad, "\n"]) }
  mistake = "{above.size + 1}: {not_utf8}\n"
  with_tool(() => {
    write_file("objects", contents)
    write_file("racks", contents)
    expect run_command("objects racks")
      == CommandResult { exit_code: 2, stderr: "shelve: objects:{mistake}shelve: racks:{mistake}" }
  })
}

const lying_heading = "id,width_mm,depth_mm,height_mm,weight_g,climate,may_lie"

// Expects that a vase stands in this rack, while two films have to lie to share a small cold one.
fn expect_vase_to_stand(climate: Str, rack: Str) {
  object_rows: List<Text> = [
    "vase,200,220,400,1000,{climate},yes",
    "f1,100,110,400,3000,cold,yes",
    "f2,100,110,400,2000,cold,yes",
  ]

  (id, _) = rack.cut(',')
  stdout = csv_of([
    "vase,,,{id}/1/1,{id},1,1,1,20,upright,",
    "f1,,,C/1/1,C,1,1,1,20,on_back,",
    "f2,,,C/2/1,C,2,1,5,20,on_back,",
  ])

  expect run_plan(
    object_rows,
    [rack, rack_row("C", "cold", width: 140, depth: 450, height: 600)],
    heading: lying_heading,
  ) == CommandResult { stdout }
}

test "a full cold room lays down nothing in another climate" with scenarios {
  with_tool(() => {
    for climate in ["general", "any"] { expect_vase_to_stand(climate, rack_row("G")) }
  })
}

test "a box with room to stand isn't laid down with the rest of its climate" with scenarios {
  with_tool(() => expect_vase_to_stand("cold", rack_row("W", "cold", shelf_limit: 1500)))
}

test "a cold room that's short of strength scatters nothing in another climate" with scenarios {
  object_rows: List<Text> = [
    "clock,300,300,300,4000,general,no",
    "hat,300,300,200,1000,general,no",
    "a,300,300,330,4000,cold,no",
    "b,300,300,280,4000,cold,no",
    "c,300,300,230,6000,cold,no",
    "d,300,300,180,6000,cold,no",
  ]

  rack_rows = ["G1", "G2"].map(id => rack_row(id, width: 400, depth: 400))
    + ["C1", "C2"].map(id => "{id},cold,400,400,2000,100,50,20,0,10000,10000,")

  stdout = csv_of([
    "clock,,,G1/1/1,G1,1,1,1,20,upright,",
    "hat,,,G1/2/1,G1,2,1,9,20,upright,",
    "a,,,C1/2/1,C1,2,1,7,20,upright,",
    "b,,,C2/2/1,C2,2,1,6,20,upright,",
    "c,,,C1/1/1,C1,1,1,1,20,upright,",
    "d,,,C2/1/1,C2,1,1,1,20,upright,",
  ])

  with_tool(() => {
    expect run_plan(object_rows, rack_rows, heading: lying_heading) == CommandResult { stdout }
  })
}

test "a wrong command line is refused" with scenarios {
  with_tool(() => {
    for arguments in ["objects", "objects racks --clearance=-1", "objects racks --heavy-weight 0"] {
      result = run_command(arguments)
      expect result.exit_code == 2 and result.stdout == ""
    }
  })
}

test "a reader that goes away ends the tool with 141" with scenarios {
  with_tool(() => {
    process = start_command("objects racks")
    process.close_output()
    expect process.wait_for_exit(1m) == 141
  })
}

test "any store at all can be planned and printed" (store: Store, part: Part) {
  objects_to_plan = store.objects.map(object => Object { ..object, installed: none })
  expect not report(planner.make_plan(Store { ..store, objects: objects_to_plan }), part).is_empty()
}

test "the largest numbers don't overflow" {
  most = max_amount
  rack = Rack {
    id: "A",
    climate: "cool",
    width: most,
    depth: most,
    height: most,
    first_peg: 0,
    peg_spacing: each(1, most),
    shelf_thickness: 0,
    shelf_weight: 0,
    shelf_limit: most,
    rack_limit: most,
  }

  largest = Object { id: "a", width: most, depth: most, height: most, weight: most, may_lie: true }
  margin = each(0, most)
  handling = Handling { clearance: margin, gap: margin, heavy_weight: most, heavy_height: most }
  checked = planner.make_plan(Store { objects: [largest, largest], racks: [rack], handling })
  expect checked.plan.unplaced_count() == if margin == 0 { 1 } else { 2 }
  expect report(checked, :all).contains("UNPLACED")
}

test "new boxes go beside the installed ones and on a new shelf, and an unplaced row is skipped"
    with scenarios {
  with_tool(() => {
    result = add_to(
      [
        "d,,,UNPLACED,,,,,,,no room is left for it",
        "a,,,G/1/1,G,1,1,1,20,upright,",
        "b,,,G/2/1,G,2,1,9,20,upright,",
      ],
      [
        "c,200,200,280,1000,general,,", "d,700,500,150,1500,general,,",
        "a,300,300,300,4000,general,,", "b,300,300,100,2000,general,,",
      ],
    )

    stdout = csv_of([
      "c,,,G/1/2,G,1,2,1,340,upright,", "d,,,G/3/1,G,3,1,13,20,upright,",
      "a,,,G/1/1,G,1,1,1,20,upright,", "b,,,G/2/1,G,2,1,9,20,upright,",
    ])
    expect result == CommandResult { stdout }
  })
}

test "nothing closes up after a box has left, and a new box needs one as heavy on each shelf under it"
    with scenarios {
  with_tool(() => {
    result = add_to(
      ["a,,,G/1/2,G,1,2,1,340,upright,", "b,,,G/3/1,G,3,1,13,20,upright,"],
      [
        "a,300,300,300,1000,general,,", "b,900,400,100,3000,general,,",
        "c,200,200,300,500,general,,", "d,700,500,100,800,general,,",
        "e,700,500,100,2000,general,,",
      ],
    )

    stdout = csv_of([
      "a,,,G/1/2,G,1,2,1,340,upright,",
      "b,,,G/3/1,G,3,1,13,20,upright,",
      "c,,,G/1/1,G,1,1,1,20,upright,",
      "d,,,G/4/1,G,4,1,17,20,upright,",
      "e,,,UNPLACED,,,,,,,no room is left for it",
    ])
    expect result
      == CommandResult { exit_code: 1, stdout, stderr: "shelve: 1 object couldn't be placed\n" }
  })
}

test "a new member goes to the rack that holds its set" with scenarios {
  with_tool(() => {
    result = add_to(
      ["jar,,,G/1/1,G,1,1,1,20,upright,", "pot,,tea,H/1/1,H,1,1,1,20,upright,"],
      [
        "jar,200,200,100,1000,general,,", "pot,300,300,300,2000,general,tea,",
        "cup,100,100,100,300,general,Tea,",
      ],
      two_racks,
    )

    stdout = csv_of([
      "jar,,,G/1/1,G,1,1,1,20,upright,", "pot,,tea,H/1/1,H,1,1,1,20,upright,",
      "cup,,tea,H/1/2,H,1,2,1,340,upright,",
    ])
    expect result == CommandResult { stdout }
  })
}

test "new members are all unplaced if their set's rack can't take them all" with scenarios {
  with_tool(() => {
    result = add_to(
      ["pot,,tea,H/1/1,H,1,1,1,20,upright,"],
      [
        "pot,600,400,300,2000,general,tea,", "lid,200,200,200,300,general,tea,",
        "tray,300,300,200,500,general,tea,",
      ],
      [rack_row("G"), rack_row("H", shelves: 1)],
    )

    stdout = csv_of([
      "pot,,tea,H/1/1,H,1,1,1,20,upright,",
      "lid,,tea,UNPLACED,,,,,,,the rack that holds its set can't take the new members",
      "tray,,tea,UNPLACED,,,,,,,the rack that holds its set can't take the new members",
    ])
    expect result
      == CommandResult { exit_code: 1, stdout, stderr: "shelve: 2 objects couldn't be placed\n" }
  })
}

test "an installed box stays lying, and a new one stands if it can" with scenarios {
  with_tool(() => {
    result = add_to(
      ["vase,,,G/1/1,G,1,1,1,20,on_side,", "map,,,G/2/1,G,2,1,7,20,upright,"],
      [
        "vase,200,220,400,1000,general,,yes", "map,960,400,100,500,general,,",
        "flask,100,110,400,400,general,,yes",
      ],
      [rack_row("G", shelves: 2), rack_row("H")],
    )

    stdout = csv_of([
      "vase,,,G/1/1,G,1,1,1,20,on_side,", "map,,,G/2/1,G,2,1,7,20,upright,",
      "flask,,,H/1/1,H,1,1,1,20,upright,",
    ])
    expect result == CommandResult { stdout }
  })
}

test "an id with a ' before a formula reads back, and installed boxes count toward the rack's load"
    with scenarios {
  with_tool(() => {
    result = add_to(
      [`"'=a","","","G/1/1","G","1","1","1","20","upright",""`],
      ["=a,300,300,300,14000,general,,", "b,200,200,200,1001,general,,"],
      [rack_row("G", rack_limit: 20_000), rack_row("H")],
    )

    stdout = csv_of([
      `"'=a","","","G/1/1","G","1","1","1","20","upright",""`,
      "b,,,H/1/1,H,1,1,1,20,upright,",
    ])
    expect result == CommandResult { stdout }
  })
}

test "an installed id that isn't among the objects is a mistake" with scenarios {
  with_tool(() => {
    result = add_to(
      ["a,,,G/1/1,G,1,1,1,20,upright,", "b,,,G/1/2,G,1,2,1,340,upright,"],
      ["a,300,300,300,4000,general,,"],
    )

    expect result == CommandResult {
      exit_code: 2,
      stderr: "shelve: installed.csv:3: the id b isn't among the objects\n",
    }
  })
}

test "an installed box that's heavy and high up is a mistake" with scenarios {
  with_tool(() => {
    result = add_to(
      ["a,,,G/1/1,G,1,1,1,20,upright,", "b,,,G/2/1,G,2,1,25,20,upright,"],
      ["a,300,300,1100,20000,general,,", "b,300,300,300,15000,general,,"],
    )

    expect result == CommandResult {
      exit_code: 2,
      stderr: "shelve: installed.csv:3: b in rack G is heavy, and is above the heavy height of 1200 mm\n",
    }
  })
}

test "each bad row of the installed file is reported, along with each rack at fault"
    with scenarios {
  with_tool(() => {
    expect refusal_of([
      "a,,,,G,1,1,1,20,upright,", "a,,,,H,1,1,1,20,upright,", "b,,,,g,1,1,1,20,upright,",
      "c,,,,H,1,1,1,20,flat,",
    ])
      == [
        "installed.csv:3: the id a is also on line 2",
        "installed.csv:4: the rack g isn't among the racks",
        "installed.csv:5: pose is \"flat\", but has to be one of upright, turned, on_side, on_side_turned, on_back, on_back_turned",
      ]

    expect refusal_of([
      "a,,,,H,1,1,1,19,upright,", "b,,,,G,0,1,1,20,upright,", "c,,,,G,1,1,39,20,upright,",
    ])
      == [
        "installed.csv:2: a in rack H lacks a gap of 20 mm on either side",
        "installed.csv:3: shelf is \"0\", but has to be a whole number from 1 to 1,000,000,000, in digits alone",
        "installed.csv:4: c in rack G is on peg 39, which the rack doesn't have",
      ]

    expect refusal_of(["a,,,,G,1,1,9,20,upright,", "b,,,,G,2,1,1,20,upright,"]) == [
      "installed.csv:3: b in rack G disagrees with line 2, since shelf numbers have to match pegs one to one and rise with them",
    ]
  })
}

test "a mistake in the objects hides none in the installed file's own cells" with scenarios {
  with_tool(() => {
    expect refusal_of(["a,,,,G,1,1,1,20,upright,", "b,,,,G,1,2,,340,upright,"], ["a,1,1,1,1,,,"])
      == ["objects.csv:2: climate is blank", "installed.csv:3: peg is blank"]
  })
}

test "ditto marks don't make an installed box pass for a new one" with scenarios {
  with_tool(() => {
    expect refusal_of([`a,",,,G,1,1,1,20,upright,`, `b,",,,G,1,2,1,340,upright,`])
      == ["installed.csv:2: a quote isn't closed until line 3, so several rows are read as one"]
  })
}

test "the installed file is read as the other two are, and an empty one is refused" with scenarios {
  with_tool(() => {
    expected = add_to(["b,,,,G,2,5,3,40,turned,"], three_objects)
    expect expected.stdout.contains("\nb,,,G/2/5,G,2,5,3,40,turned,\n") and expected.stderr == ""

    command = "objects.csv racks.csv --installed installed.csv --print csv"
    write_file(
      "installed.csv",
      "\u{feff}Pose; ID ;rack;shelf;position;peg;from_left_mm;moved by\r\n"
        + ";b;;;;;;\r\n;gone; ;x;;;;\r\nTurned; b\u{200b};\u{200e}G;2;5;3;40;\"Ann\r\nLee\"\r\n",
    )

    expect run_command(command) == CommandResult {
      stdout: expected.stdout,
      stderr: "shelve: installed.csv: ignoring these columns: moved by\n"
        + "shelve: installed.csv: lines 4-5 are read as one row, since quotes join them\n",
    }

    write_file("installed.csv", "")
    expect run_command(command) == CommandResult {
      exit_code: 2,
      stderr: "shelve: installed.csv:1: the heading row lacks id, rack, shelf, position, peg, from_left_mm, pose\n",
    }
  })
}

test "a number passes the limit only by being numbered on, and then it reads back" with scenarios {
  with_tool(() => {
    rows = add_to(["a,,,,G,1000000000,1000000000,1,339,upright,"], three_objects).stdout
      .lines()[1..]
      .map(line => copy line)
    expect rows[1].contains(",G/1000000000/1000000001,") and rows[2].contains(",G/1000000001/1,")
    expect add_to(rows, three_objects) == CommandResult { stdout: csv_of(rows) }
    for numbers in ["1000000001,1", "1,1000000001"] {
      expect refusal_of(["a,,,,G,{numbers},1,20,upright,"])
        == ["installed.csv:2: a in rack G has a shelf or position number over 1,000,000,000"]
    }
  })
}

test "every report but the CSV says what was kept and added" with scenarios {
  with_tool(() => {
    object_rows = three_objects + ["d,900,500,100,500,general,,", "e,1,1,1,1,cold,,"]
    for part in ["all", "drawings", "work", "locations", "room"] {
      text = add_to(["a,,,,G,1,1,1,20,upright,"], object_rows, part: part).stdout
      expect text.starts_with(
        "Placed 4 of 5 objects, on 2 shelves in 1 of 1 rack.\n"
          + "Kept 1 object, and added 3 objects and 1 shelf.\n\n"
      )

      expect text.count(" new\n") == if part is "locations" | "room" { 0 } else { 4 }
      expect text.contains("\nUNPLACED\n")
    }

    expect add_to([], three_objects, part: "work").stdout.contains("\nKept 0 objects, and added 3 ")
  })
}

test "the work is the drawings of just the racks that gain a box" with scenarios {
  with_tool(() => {
    rows: List<Text> = ["a,,,,G,1,1,1,680,upright,", "b,,,,H,1,1,1,20,upright,"]
    drawings = add_to(rows, three_objects, two_racks, "drawings").stdout
    (top, _) = drawings.cut_text("Rack G ")
    (_, some(second)) = drawings.cut_text("Rack H ") else panic("rack H is drawn")
    expect drawings.contains("Rack G ")
    expect add_to(rows, three_objects, two_racks, "work")
      == CommandResult { stdout: "{top}Rack H {second}" }

    afresh = run_command("objects.csv racks.csv --print work")
    expect afresh == run_command("objects.csv racks.csv --print drawings")
    expect not afresh.stdout.contains("new") and not afresh.stdout.contains("Kept")
  })
}

test "a new box fills the opening that a box of its width left" with scenarios {
  with_tool(
    () => expect_addition(
      ["a,,,G/1/1,G,1,1,1,20,upright,", "c,,,G/1/3,G,1,3,1,660,upright,"],
      [
        "a,300,300,300,4000,general,,", "c,300,300,300,3000,general,,",
        "n,300,300,300,1000,general,,",
      ],
      [rack_row("G")],
      [
        "a,,,G/1/1,G,1,1,1,20,upright,", "c,,,G/1/3,G,1,3,1,660,upright,",
        "n,,,G/1/2,G,1,2,1,340,upright,",
      ],
    )
  )
}

test "a box that's a millimetre too wide for an opening goes elsewhere" with scenarios {
  with_tool(
    () => expect_addition(
      ["a,,,G/1/1,G,1,1,1,20,upright,", "c,,,G/1/3,G,1,3,1,660,upright,"],
      [
        "a,300,300,300,4000,general,,", "c,300,300,300,3000,general,,",
        "n,301,301,300,1000,general,,",
      ],
      [rack_row("G")],
      [
        "a,,,G/1/1,G,1,1,1,20,upright,", "c,,,G/1/3,G,1,3,1,660,upright,",
        "n,,,G/2/1,G,2,1,9,20,upright,",
      ],
    )
  )
}

test "each box takes the leftmost opening that's wide enough" with scenarios {
  with_tool(
    () => expect_addition(
      ["b,,,G/1/2,G,1,2,1,190,upright,", "d,,,G/1/4,G,1,4,1,580,upright,"],
      [
        "b,100,100,300,4000,general,,", "d,100,100,300,3000,general,,",
        "wide,200,200,300,1000,general,,", "slim,100,100,300,2000,general,,",
      ],
      [rack_row("G")],
      [
        "b,,,G/1/2,G,1,2,1,190,upright,", "d,,,G/1/4,G,1,4,1,580,upright,",
        "wide,,,G/1/3,G,1,3,1,310,upright,", "slim,,,G/1/1,G,1,1,1,20,upright,",
      ],
    )
  )
}

test "what's left of an opening takes another box" with scenarios {
  with_tool(
    () => expect_addition(
      ["a,,,G/1/1,G,1,1,1,20,upright,", "e,,,G/1/5,G,1,5,1,780,upright,"],
      [
        "a,200,200,300,4000,general,,", "e,200,200,300,3000,general,,",
        "m,250,250,300,2000,general,,", "n,200,200,280,1000,general,,",
      ],
      [rack_row("G")],
      [
        "a,,,G/1/1,G,1,1,1,20,upright,", "e,,,G/1/5,G,1,5,1,780,upright,",
        "m,,,G/1/2,G,1,2,1,240,upright,", "n,,,G/1/3,G,1,3,1,510,upright,",
      ],
    )
  )
}

test "an opening takes no box that's too tall for it, or heavier than all on a shelf under it"
    with scenarios {
  with_tool(
    () => expect_addition(
      ["a,,,G/1/2,G,1,2,1,580,upright,", "b,,,G/2/2,G,2,2,5,580,upright,"],
      [
        "a,400,400,100,1000,general,,", "b,400,400,300,3000,general,,",
        "n,300,300,300,2000,general,,",
      ],
      [rack_row("G", shelves: 2), rack_row("H")],
      [
        "a,,,G/1/2,G,1,2,1,580,upright,", "b,,,G/2/2,G,2,2,5,580,upright,",
        "n,,,H/1/1,H,1,1,1,20,upright,",
      ],
    )
  )
}

test "an opening takes no box that would overload its shelf" with scenarios {
  with_tool(
    () => expect_addition(
      ["a,,,G/1/1,G,1,1,1,20,upright,", "c,,,G/1/3,G,1,3,1,660,upright,"],
      [
        "a,300,300,300,20000,general,,", "c,300,300,300,19000,general,,",
        "n,300,300,300,1001,general,,",
      ],
      [rack_row("G")],
      [
        "a,,,G/1/1,G,1,1,1,20,upright,", "c,,,G/1/3,G,1,3,1,660,upright,",
        "n,,,G/2/1,G,2,1,9,20,upright,",
      ],
    )
  )
}

test "a set's new member goes in an opening of its set's rack" with scenarios {
  with_tool(
    () => expect_addition(
      ["pot,,tea,G/1/1,G,1,1,1,20,upright,", "urn,,,G/1/3,G,1,3,1,680,upright,"],
      [
        "pot,400,400,300,2000,general,tea,", "urn,300,300,300,3000,general,,",
        "cup,200,200,100,300,general,tea,",
      ],
      [rack_row("G", shelves: 1), rack_row("H")],
      [
        "pot,,tea,G/1/1,G,1,1,1,20,upright,", "urn,,,G/1/3,G,1,3,1,680,upright,",
        "cup,,tea,G/1/2,G,1,2,1,440,upright,",
      ],
    )
  )
}

test "a box that may lie stands in an opening" with scenarios {
  with_tool(
    () => expect_addition(
      ["a,,,G/1/1,G,1,1,1,20,upright,", "b,,,G/2/2,G,2,2,5,480,upright,"],
      [
        "a,400,400,100,4000,general,,", "b,500,500,1500,3000,general,,",
        "flask,100,100,400,400,general,,yes",
      ],
      [rack_row("G", shelves: 2)],
      [
        "a,,,G/1/1,G,1,1,1,20,upright,", "b,,,G/2/2,G,2,2,5,480,upright,",
        "flask,,,G/2/1,G,2,1,5,20,upright,",
      ],
    )
  )
}

test "no box goes in an opening where it would share the next box's location" with scenarios {
  rows: List<Text> = ["a,,,G/1/1,G,1,1,1,20,upright,", "c,,,G/1/3,G,1,3,1,660,upright,"]
  with_tool(
    () => expect_addition(
      rows,
      ["a", "c", "m", "n"].map(id => "{id},100,100,300,1000,general,,"),
      [rack_row("G")],
      rows + ["m,,,G/1/2,G,1,2,1,140,upright,", "n,,,G/1/4,G,1,4,1,780,upright,"],
    )
  )
}

test "no box goes where it would stop a number over the limit from reading back" with scenarios {
  rows: List<Text> = [
    "a,,,G/1/1000000000,G,1,1000000000,1,20,upright,",
    "b,,,G/2/1000000001,G,2,1000000001,9,340,upright,",
  ]

  with_tool(
    () => expect_addition(
      rows,
      ["a,960,500,300,4000,general,,"] + three_objects[1..],
      [rack_row("G")],
      rows + ["c,,,G/2/1000000002,G,2,1000000002,9,660,upright,"],
    )
  )
}

test "new members stand side by side in one opening or at the end, and are parted only if they can't"
    with scenarios {
  rows: List<Text> = ["a,,tea,G/1/2,G,1,2,1,140,upright,", "b,,,G/1/5,G,1,5,1,500,upright,"]
  with_tool(() => {
    for (width_of_b, width_of_n, m, n) in [
      (100, 100, "G/1/3,G,1,3,1,260", "G/1/4,G,1,4,1,380"),
      (100, 101, "G/1/7,G,1,7,1,741", "G/1/6,G,1,6,1,620"),
      (480, 101, "G/1/1,G,1,1,1,20", "G/1/3,G,1,3,1,260"),
    ] {
      object_rows: List<Text> = [
        "a,100,100,300,1000,general,tea,",
        "b,{width_of_b},500,300,1000,general,,",
        "m,100,500,300,1000,general,tea,",
        "n,{width_of_n},500,300,1000,general,tea,",
      ]

      expected = rows + ["m,,tea,{m},upright,", "n,,tea,{n},upright,"]
      expect_addition(rows, object_rows, [rack_row("G", shelves: 1)], expected)
    }
  })
}

test "a plinth goes under its statue of the same weight, in a set or not" with scenarios {
  rack_rows = ["G", "H"].map(id => rack_row(id, height: 2400, shelf_limit: 80_000))
  with_tool(() => {
    for (set, rack_count) in [("Apollo", 2), ("", 1)] {
      object_rows: List<Text> = [
        "statue,900,500,1000,20000,general,{set},",
        "plinth,900,500,200,20000,general,{set},",
      ]

      stdout = csv_of([
        "statue,,{set},G/2/1,G,2,1,7,20,upright,",
        "plinth,,{set},G/1/1,G,1,1,1,20,upright,",
      ])

      expect run_plan(object_rows, rack_rows[..rack_count]) == CommandResult { stdout }
    }
  })
}

// Plans a jar, its lid and a chair. The chair takes the place over the jar unless the lid has it.
fn run_jar_and_lid(jar_set: Str, lid_set: Str, lid_climate: Str = "serin") -> CommandResult {
  object_rows: List<Text> = [
    "jar,900,500,1000,2000,serin,{jar_set},",
    "lid,900,500,200,1000,{lid_climate},{lid_set},",
    "chair,900,500,900,1500,serin,,",
  ]

  run_plan(
    object_rows,
    ["G", "H"].map(id => rack_row(id, "Serin", height: 2400, shelf_limit: 80_000)),
  )
}

test "Turkish and Greek capitals and curly apostrophes split no set or climate" with scenarios {
  with_tool(() => {
    for (first, second) in [
      ("İznik", "İZNİK"),
      ("Kırşehir", "KIRŞEHİR"),
      ("Αγγεία", "ΑΓΓΕΙΑ"),
      ("Queen's", "Queen’s"),
      ("Queen's Αγγεία", "QUEEN’S ΑΓΓΕΙΑ"),
    ] {
      stdout = csv_of([
        "jar,,{first},G/1/1,G,1,1,1,20,upright,",
        "lid,,{first},G/2/1,G,2,1,23,20,upright,",
        "chair,,,H/1/1,H,1,1,1,20,upright,",
      ])

      expect run_jar_and_lid(first, second) == CommandResult { stdout }
      expect run_jar_and_lid(first, second, "SERİN") == CommandResult { stdout }
    }
  })
}

test "an accent on a Latin letter makes another set" with scenarios {
  stdout = csv_of([
    "jar,,Rose,G/1/1,G,1,1,1,20,upright,",
    "lid,,Rosé,H/1/1,H,1,1,1,20,upright,",
    "chair,,,G/2/1,G,2,1,23,20,upright,",
  ])

  with_tool(() => {
    expect run_jar_and_lid("Rose", "Rosé") == CommandResult { stdout }
  })
}

test "a set that's installed in two racks under two spellings is refused" with scenarios {
  capitals = each("İZNİK", "IZNIK")
  object_rows: List<Text> = ["a,1,1,1,1,general,İznik,", "b,1,1,1,1,general,{capitals},"]
  with_tool(() => {
    expect refusal_of(["a,,,,G,1,1,1,20,upright,", "b,,,,H,1,1,1,20,upright,"], object_rows) == [
      "installed.csv:2: a in rack G is in the set İznik, which also has members in rack H",
      "installed.csv:3: b in rack H is in the set İznik, which also has members in rack G",
    ]
  })
}

// Each row has the ways to type one letter or mark in a name, and no two rows are the same one.
const letters: List<List<Text>> = [
  ["i", "I", "ı", "İ", "I\u{307}", "i\u{307}"],
  ["í", "Í", "i\u{301}", "ı\u{301}"],
  ["ï", "Ï"],
  ["e", "E"],
  ["é", "É", "e\u{301}"],
  ["ė", "Ė", "e\u{307}"],
  ["s", "S"],
  ["ş", "Ş"],
  ["a", "A"],
  ["α", "Α", "ά", "Ά", "α\u{301}", "ὰ", "ᾶ", "Ἄ"],
  ["ι", "Ι", "ί", "Ί", "ϊ", "Ϊ", "ΐ"],
  ["ρ", "Ρ", "ῥ"],
  ["σ", "ς", "Σ"],
  ["и", "И"],
  ["й", "Й", "и\u{306}"],
  ["'", "‘", "’"],
  ["`"],
  ["ʼ"],
]

fn spelled(name: [Int], edit rng: random.Rng) -> Text {
  name.map(letter => letters[letter][rng.below(letters[letter].size)]).join("")
}

test "names are one set and one climate just if they have the same letters" (seed: u32)
    with scenarios {
  // These differ in just their middle letter. Each has a rack, and several boxes that spell it
  // anew.
  var rng = random.new(seed)
  (first, last) = (rng.below(letters.size), rng.below(letters.size))
  var object_rows = List<Text>(), rack_rows = List<Text>()
  var expected = List<(Text, Text)>(), headings = List<Text>()
  for middle in 0..letters.size {
    name = [first, middle, last]
    climate = "x{spelled(name, edit rng)}"
    rack_rows.push(rack_row("R{middle}", climate))
    headings.push("\nRack R{middle} ({unicode.name_key(climate)}): ")
    sets = List.filled_by(4, _ => "x{spelled(name, edit rng)}")
    for set in sets {
      object_rows.push("o{object_rows.size},1,1,1,1,x{spelled(name, edit rng)},{set},")
      expected.push((sets[0], "R{middle}"))
    }
  }

  with_tool(() => {
    rows = csv.rows(run_plan(object_rows, rack_rows).stdout, ',')
    expect rows[1..].map(row => (row[2], row[4])) == expected

    // A climate is printed in lower case, with its accents and dots as the rack has them.
    drawings = run_command("objects.csv racks.csv --print drawings").stdout
    for heading in headings { expect drawings.contains(heading) }
  })
}

test "ids are different though they'd match as names" with scenarios {
  ids = ["i", "ı", "İ", "α", "ά", "a'", "a’"]
  with_tool(() => {
    rack_rows = ids.map(id => rack_row(id))
    expect run_plan(ids.map(id => "{id},1,1,1,1,any,,"), rack_rows).exit_code == 0
  })
}

test "the installers are told to take out the emptied shelf that a new box is drawn through"
    with scenarios {
  expected = """
    Placed 3 of 3 objects, on 2 shelves in 1 of 1 rack.
    Kept 2 objects, and added 1 object and 0 shelves.

    INSTALLATION DRAWINGS (from the front, with pegs counted from the bottom)
    First take out any empty shelf that a rack's drawing doesn't show.

    Rack G (general): 1000 wide x 500 deep x 700 high, carrying 16,000 of 300,000 g

    ╓┄┄┄┄┄┄┄┄┄┄┄┄┄┄┄┄┄┄┄┄┄┄┄┄┄┄┄┄┄┄┄┄┄┄┄┄┄┄┄┄┄┄┄┄┄┄┄┄┄┄┄┄┄┄┄┄┄┄┄┄╖
    ║                                                            ║
    ║                                                            ║
    ║                                                            ║
    ║ ┌────────────────────────────────────────────────────┐     ║
    ║ │                                                    │     ║
    ║ │                         1                          │     ║
    ║ │                                                    │     ║
    ║ │                                                    │     ║
    ╠════════════════════════════════════════════════════════════╣ shelf 3, peg 9
    ║                                                            ║
    ║                                                            ║
    ║                                                            ║
    ║                    ┌────────────────┐                      ║
    ║                    │                │                      ║
    ║                    │                │                      ║
    ║                    │                │                      ║
    ║                    │                │                      ║
    ║                    │                │                      ║
    ║                    │                │                      ║
    ║                    │       2        │                      ║
    ║                    │                │                      ║
    ║ ┌────────────────┐ │                │                      ║
    ║ │                │ │                │                      ║
    ║ │       1        │ │                │                      ║
    ║ │                │ │                │                      ║
    ║ │                │ │                │                      ║
    ╠════════════════════════════════════════════════════════════╣ shelf 1, peg 1
    ╨                                                            ╨

    Shelf  Peg  Peg height mm           Load g  Growing room                   Status
        3    9            500  1,000 of 80,000  40 wide x 130 high, 79,000 g
        1    1            100  5,000 of 80,000  320 wide x 330 high, 75,000 g

    Location  Object  From left mm  W x D x H mm     Weight g  Pose     Name  Status
    G/3/1     c                 20  900 x 500 x 100     1,000  upright
    G/1/1     a                 20  300 x 300 x 100     4,000  upright
    G/1/2     n                340  300 x 300 x 300     1,000  upright        new

    """

  installed_rows: List<Text> = ["a,,,,G,1,1,1,20,upright,", "c,,,,G,3,1,9,20,upright,"]
  object_rows: List<Text> = [
    "a,300,300,100,4000,general,,",
    "c,900,500,100,1000,general,,",
    "n,300,300,300,1000,general,,",
  ]

  rack_rows = [rack_row("G", height: 700, shelf_limit: 80_000)]
  with_tool(() => {
    expect add_to(installed_rows, object_rows, rack_rows, "work")
      == CommandResult { stdout: expected }
  })
}

const drawings_heading = "INSTALLATION DRAWINGS (from the front, with pegs counted from the bottom)"
const take_out_line = "First take out any empty shelf that a rack's drawing doesn't show."

test "all drawings for an installed store say to take out empty shelves, and no others do"
    with scenarios {
  // The file can't show that a top shelf was emptied, or a whole rack.
  kept = ["a,,,,G,1,1,1,20,upright,", "b,,,,G,2,1,9,20,upright,", "c,,,,G,4,1,25,20,upright,"]
  installed_rows = kept[..each(0..=kept.size)].map(row => copy row)
  part = each("all", "drawings", "work", "locations", "room", "csv")
  with_tool(() => {
    added = add_to(installed_rows, three_objects, part: part).stdout
    headings = added.count(drawings_heading)
    expect headings == if part is "all" | "drawings" | "work" { 1 } else { 0 }
    expect added.count("\n{drawings_heading}\n{take_out_line}\n") == headings
    expect added.count(take_out_line) == headings

    afresh = run_command("objects.csv racks.csv --print {part}").stdout
    expect afresh.count(drawings_heading) == headings and not afresh.contains(take_out_line)
  })
}

test "a crate that may go anywhere leaves the last cold place to a film" with scenarios {
  rack_rows = [
    rack_row("C1", "cold", height: 800, shelf_limit: 80_000),
    rack_row("C2", "cold", height: 700, shelf_limit: 80_000),
    rack_row("G", height: 2400, shelf_limit: 80_000),
  ]

  object_rows: List<Text> = [
    "crate,900,500,600,5000,{each("general", "any")},,",
    "film1,900,500,500,3000,cold,,",
    "film2,900,500,500,2000,cold,,",
  ]

  stdout = csv_of([
    "crate,,,G/1/1,G,1,1,1,20,upright,",
    "film1,,,C1/1/1,C1,1,1,1,20,upright,",
    "film2,,,C2/1/1,C2,1,1,1,20,upright,",
  ])

  with_tool(() => {
    expect run_plan(object_rows, rack_rows) == CommandResult { stdout }
  })
}

test "a flask that has to lie joins a shelf in a later rack, and isn't given a new one"
    with scenarios {
  rack_rows = [rack_row("G", height: 800), rack_row("H", depth: 700, height: 800)]

  object_rows: List<Text> = [
    "a,900,500,400,4000,general,,",
    "b,600,600,100,2000,general,,",
    "c,900,700,400,3000,general,,",
    "flask,100,100,400,400,general,,yes",
  ]

  rows: List<Text> = [
    "a,,,G/1/1,G,1,1,1,20,upright,",
    "b,,,H/2/2,H,2,2,11,380,upright,",
    "c,,,H/1/1,H,1,1,1,20,upright,",
  ]

  with_tool(() => {
    expect_addition(
      rows,
      object_rows,
      rack_rows,
      rows + ["flask,,,H/2/1,H,2,1,11,20,on_side_turned,"],
    )
    expect run_command("objects.csv racks.csv --print csv").stdout
      .ends_with("\nflask,,,H/2/2,H,2,2,11,640,on_side_turned,\n")
  })
}

test "the whole report has the drawings, the locations, the growing room and the unplaced"
    with scenarios {
  stdout = """
    Placed 2 of 3 objects, on 1 shelf in 1 of 2 racks.

    INSTALLATION DRAWINGS (from the front, with pegs counted from the bottom)

    Rack G (general): 1000 wide x 500 deep x 700 high, carrying 7,500 of 300,000 g

    ╓┄┄┄┄┄┄┄┄┄┄┄┄┄┄┄┄┄┄┄┄┄┄┄┄┄┄┄┄┄┄┄┄┄┄┄┄┄┄┄┄┄┄┄┄┄┄┄┄┄┄┄┄┄┄┄┄┄┄┄┄╖
    ║                                                            ║
    ║                                                            ║
    ║                                                            ║
    ║                                                            ║
    ║                                                            ║
    ║                                                            ║
    ║                                                            ║
    ║                                                            ║
    ║                                                            ║
    ║                                                            ║
    ║                                                            ║
    ║                                                            ║
    ║                                                            ║
    ║                                                            ║
    ║                                                            ║
    ║                                                            ║
    ║                                                            ║
    ║                                                            ║
    ║ ┌────────────────┐                                         ║
    ║ │                │                                         ║
    ║ │                │                                         ║
    ║ │                │                                         ║
    ║ │       1        │ ┌──────────────────────────────────┐    ║
    ║ │                │ │                                  │    ║
    ║ │                │ │                2                 │    ║
    ║ │                │ │                                  │    ║
    ║ │                │ │                                  │    ║
    ╠════════════════════════════════════════════════════════════╣ shelf 1, peg 1
    ╨                                                            ╨

     Shelf  Peg  Peg height mm           Load g  Growing room
    future    7            400                   960 wide x 230 high, 80,000 g
         1    1            100  2,500 of 80,000  20 wide x 530 high, 77,500 g

    Location  Object  From left mm  W x D x H mm     Weight g  Pose         Name
    G/1/1     bowl              20  300 x 300 x 200     2,000  upright
    G/1/2     roll             340  600 x 120 x 100       500  on its side

    LOCATIONS (rack/shelf from the bottom/box from the left)

    Object  Location  Pose         Name  Set
    bowl    G/1/1     upright
    roll    G/1/2     on its side
    film    UNPLACED

    GROWING ROOM

    Free width is on the planned shelves that can take more weight. Free height is over one more
    shelf on top of a rack. Both leave room for handling. Spare load is what's left of racks' limits.

    Rack  Climate  Free width mm  Widest gap mm  Free height mm  Spare load g
    G     general             20             20             230       292,500
    C     cold                 0              0             530       300,000

    Climate  Empty racks  Free width mm  Widest gap mm  Free height mm  Spare load g
    general  0 of 1                  20             20             230       292,500
    cold     1 of 1                   0              0             530       300,000

    UNPLACED

    Object  Why                      Name  Set
    film    no rack has its climate

    """

  object_rows: List<Text> = [
    "bowl,300,300,200,2000,general,,",
    "roll,100,120,600,500,general,,yes",
    "film,100,100,100,300,frozen,,",
  ]

  rack_rows = [
    rack_row("G", height: 700, shelf_limit: 80_000),
    rack_row("C", "cold", height: 700, shelf_limit: 80_000),
  ]

  with_tool(() => {
    expect run_plan(object_rows, rack_rows, options: "")
      == CommandResult { exit_code: 1, stdout, stderr: "shelve: 1 object couldn't be placed\n" }
  })
}

test "the four handling options shape one plan together" with scenarios {
  object_rows: List<Text> = [
    "a,400,500,300,6000,general,,",
    "b,450,500,300,1000,general,,",
    "c,900,500,200,5000,general,,",
    "d,900,500,100,4999,general,,",
  ]

  stdout = csv_of([
    "a,,,G/1/1,G,1,1,1,50,upright,",
    "b,,,G/1/2,G,1,2,1,500,upright,",
    "c,,,UNPLACED,,,,,,,no room is left for it",
    "d,,,G/2/1,G,2,1,10,50,upright,",
  ])

  options = "--print csv --clearance 100 --gap 50 --heavy-weight 5000 --heavy-height 500"
  with_tool(() => {
    expect run_plan(object_rows, [rack_row("G", height: 2400, shelf_limit: 80_000)], options)
      == CommandResult { exit_code: 1, stdout, stderr: "shelve: 1 object couldn't be placed\n" }
  })
}

test "each unplaced object is given its own reason" with scenarios {
  object_rows: List<Text> = [
    "film,100,100,100,300,frozen,,",
    "canoe,3000,400,400,9000,general,boat,",
    "bailer,100,100,100,300,general,boat,",
    "pole,100,100,900,500,general,,",
    "anvil,300,300,300,80001,general,,",
    "fan,100,100,100,100,dry,,",
    "album,100,100,100,500,general,photos,",
    "negative,100,100,100,50,cold,photos,",
    "chest1,900,500,400,4000,general,chests,",
    "chest2,900,500,400,3000,general,chests,",
  ]

  rack_rows = [
    rack_row("G", height: 700, shelf_limit: 80_000),
    rack_row("C", "cold", height: 2400, shelf_limit: 80_000),
    rack_row("D", "dry", height: 2400, shelf_limit: 80_000, shelves: 0),
  ]

  stdout = csv_of([
    "film,,,UNPLACED,,,,,,,no rack has its climate",
    "canoe,,boat,UNPLACED,,,,,,,too large for every rack in its climate",
    "bailer,,boat,UNPLACED,,,,,,,another member of its set can't go in any rack",
    `pole,,,UNPLACED,,,,,,,"fits only lying down, which isn't permitted"`,
    "anvil,,,UNPLACED,,,,,,,too heavy for every rack that it fits in",
    "fan,,,UNPLACED,,,,,,,the racks that suit it have no shelves",
    "album,,photos,UNPLACED,,,,,,,its set's members need different climates",
    "negative,,photos,UNPLACED,,,,,,,its set's members need different climates",
    "chest1,,chests,UNPLACED,,,,,,,no rack was found with room for its whole set",
    "chest2,,chests,UNPLACED,,,,,,,no rack was found with room for its whole set",
  ])

  with_tool(() => {
    expect run_plan(object_rows, rack_rows)
      == CommandResult { exit_code: 1, stdout, stderr: "shelve: 10 objects couldn't be placed\n" }
  })
}

test "each file may have its own separator, as a spreadsheet saves it" with scenarios {
  stdout = csv_of([
    "1990.10,,,G/1/1,G,1,1,1,20,upright,",
    "1990.11,,,G/1/2,G,1,2,1,340,turned,",
  ])

  with_tool(() => {
    write_file(
      "objects",
      "\u{feff}Climate; ID ;Condition;width_mm;depth_mm;height_mm;weight_g\r\n"
        + " General ;1990.10;Cracked;300;300;300;2000\r\n;;;;;;\r\nANY;1990.11;;400;200;250;1000\r\n",
    )

    write_file(
      "racks",
      file_of(racks_heading, [rack_row("G", height: 2400, shelf_limit: 80_000)]).replace(",", "\t"),
    )
    expect run_command("objects racks --print csv")
      == CommandResult { stdout, stderr: "shelve: objects: ignoring these columns: condition\n" }
  })
}

test "a drum with a rack to itself is laid flat, to let in a tray of the same weight"
    with scenarios {
  object_rows: List<Text> = [
    "drum,500,500,600,1000,general,,yes",
    "tray,900,500,200,1000,general,,",
  ]

  stdout = csv_of([
    "drum,,,G/1/1,G,1,1,1,20,on_side,",
    "tray,,,G/2/1,G,2,1,13,20,upright,",
  ])

  with_tool(() => {
    expect run_plan(object_rows, [rack_row("G", height: 1000, shelf_limit: 80_000)])
      == CommandResult { stdout }
  })
}

test "a box in an opening is listed with the number that was unused" with scenarios {
  stdout = """
    Placed 4 of 4 objects, on 1 shelf in 1 of 1 rack.
    Kept 2 objects, and added 2 objects and 0 shelves.

    LOCATIONS (rack/shelf from the bottom/box from the left)

    Object  Location  Pose     Name  Set
    a       G/1/1     upright
    c       G/1/3     upright
    m       G/1/2     upright
    n       G/1/4     upright

    """

  rows: List<Text> = ["a,,,,G,1,1,1,20,upright,", "c,,,,G,1,3,1,660,upright,"]
  object_rows: List<Text> = [
    "a,100,100,300,1000,general,,",
    "c,100,100,300,1000,general,,",
    "m,100,100,300,500,general,,",
    "n,100,100,290,400,general,,",
  ]

  with_tool(() => {
    expect add_to(
      rows,
      object_rows,
      [rack_row("G", height: 2400, shelf_limit: 80_000)],
      "locations",
    ) == CommandResult { stdout }
  })
}

test "a set's heavier new member goes to the end, and leaves the opening to a wider one"
    with scenarios {
  rack = rack_row("G", height: 500, shelf_limit: 80_000)
  pot = "pot,,tea,G/1/2,G,1,2,1,340,upright,"
  object_rows: List<Text> = [
    "pot,500,500,300,3000,general,tea,",
    "jug,100,500,300,2000,general,tea,",
    "tray,300,500,100,1000,general,tea,",
  ]

  expected: List<Text> = [
    pot,
    "jug,,tea,G/1/3,G,1,3,1,860,upright,",
    "tray,,tea,G/1/1,G,1,1,1,20,upright,",
  ]
  with_tool(() => expect_addition([pot], object_rows, [rack], expected))
}
