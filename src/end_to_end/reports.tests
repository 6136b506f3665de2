// What each --print shows.
import csv
import server/scenarios { CommandResult, run_command, write_file }
import ../main {
  add_to, csv_of, objects, rack_row, racks, run_plan, three_objects, two_racks, with_tool,
}

const drawings_heading = "INSTALLATION DRAWINGS (from the front, with pegs counted from the bottom)"
const take_out_line = "First take out any empty shelf that a rack's drawing doesn't show."

test "the whole report has the drawings, the locations, the growing room and the unplaced"
    with scenarios {
  stdout = """
    Placed 2 of 3 objects, on 1 shelf in 1 of 2 racks.

    INSTALLATION DRAWINGS (from the front, with pegs counted from the bottom)

    Rack G (general): 1000 wide x 500 deep x 700 high, carrying 7,500 of 300,000 g

    ╓┄┄┄┄┄┄┄┄┄┄┄┄┄┄┄┄┄┄┄┄┄┄┄┄┄┄┄┄┄┄┄┄┄┄┄┄┄┄┄┄┄┄┄┄┄┄┄┄┄┄┄┄┄┄┄┄┄┄┄┄╖
    ║                                                            ║
    ║                                                            ║
    ║                                                            ║
    ║                                                            ║
    ║                                                            ║
    ║                                                            ║
    ║                                                            ║
    ║                                                            ║
    ║                                                            ║
    ║                                                            ║
    ║                                                            ║
    ║                                                            ║
    ║                                                            ║
    ║                                                            ║
    ║                                                            ║
    ║                                                            ║
    ║                                                            ║
    ║                                                            ║
    ║ ┌────────────────┐                                         ║
    ║ │                │                                         ║
    ║ │                │                                         ║
    ║ │                │                                         ║
    ║ │       1        │ ┌──────────────────────────────────┐    ║
    ║ │                │ │                                  │    ║
    ║ │                │ │                2                 │    ║
    ║ │                │ │                                  │    ║
    ║ │                │ │                                  │    ║
    ╠════════════════════════════════════════════════════════════╣ shelf 1, peg 1
    ╨                                                            ╨

     Shelf  Peg  Peg height mm           Load g  Growing room
    future    7            400                   960 wide x 230 high, 80,000 g
         1    1            100  2,500 of 80,000  20 wide x 530 high, 77,500 g

    Location  Object  From left mm  W x D x H mm     Weight g  Pose         Name
    G/1/1     bowl              20  300 x 300 x 200     2,000  upright
    G/1/2     roll             340  600 x 120 x 100       500  on its side

    LOCATIONS (rack/shelf from the bottom/box from the left)

    Object  Location  Pose         Name  Set
    bowl    G/1/1     upright
    roll    G/1/2     on its side
    film    UNPLACED

    GROWING ROOM

    Free width is on the planned shelves that can take more weight. Free height is over one more
    shelf on top of a rack. Both leave room for handling. Spare load is what's left of racks' limits.

    Rack  Climate  Free width mm  Widest gap mm  Free height mm  Spare load g
    G     general             20             20             230       292,500
    C     cold                 0              0             530       300,000

    Climate  Empty racks  Free width mm  Widest gap mm  Free height mm  Spare load g
    general  0 of 1                  20             20             230       292,500
    cold     1 of 1                   0              0             530       300,000

    UNPLACED

    Object  Why                      Name  Set
    film    no rack has its climate

    """

  object_rows: List<Text> = [
    "bowl,300,300,200,2000,general,,",
    "roll,100,120,600,500,general,,yes",
    "film,100,100,100,300,frozen,,",
  ]

  rack_rows = [
    rack_row("G", height: 700, shelf_limit: 80_000),
    rack_row("C", "cold", height: 700, shelf_limit: 80_000),
  ]

  with_tool(() => {
    expect run_plan(object_rows, rack_rows, options: "")
      == CommandResult { exit_code: 1, stdout, stderr: "shelve: 1 object couldn't be placed\n" }
  })
}

test "each part can be printed alone, and none hides the unplaced" with scenarios {
  titles = ["INSTALLATION", "LOCATIONS", "GROWING", "UNPLACED"]
  with_tool(() => {
    for (option, expected) in [
      ("", "INSTALLATION LOCATIONS GROWING UNPLACED"),
      ("--print drawings", "INSTALLATION UNPLACED"),
      ("--print locations", "LOCATIONS UNPLACED"),
      ("--print room", "GROWING UNPLACED"),
    ] {
      output = run_command("objects racks --gap 201 {option}").stdout
      expect titles.filter(title => output.contains("\n{title}")).join(" ") == expected
    }
  })
}

test "each object is listed with its location" with scenarios {
  expected = """
    Placed 2 of 2 objects, on 1 shelf in 1 of 1 rack.

    LOCATIONS (rack/shelf from the bottom/box from the left)

    Object  Location  Pose             Name   Set
    1       A/1/2     upright          Vase
    2       A/1/1     upright, turned  Anvil

    """

  with_tool(() => {
    write_file("racks", racks.replace("2000,100", "600,100"))
    expect run_command("objects racks --print locations") == CommandResult { stdout: expected }
  })
}

test "the CSV has a row for each object, placed or not" with scenarios {
  with_tool(() => {
    write_file("objects", objects + "\n3,\"=Film, nitrate\",100,100,100,500,frozen,Reels,")
    result = run_command("objects racks --print csv")
    expect result.exit_code == 1
    expect csv.rows(result.stdout, ',').map(row => row.join("|")) == [
      "id|name|set|location|rack|shelf|position|peg|from_left_mm|pose|unplaced_because",
      "1|Vase||A/2/1|A|2|1|7|20|upright|",
      "2|Anvil||A/1/1|A|1|1|1|20|turned|",
      "3|'=Film, nitrate|Reels|UNPLACED|||||||no rack has its climate",
    ]
  })
}

test "an object that's left out is listed with the reason, and changes the exit code"
    with scenarios {
  with_tool(() => {
    result = run_command("objects racks --heavy-height 100")
    expect result.exit_code == 1 and result.stderr == "shelve: 1 object couldn't be placed\n"
    expect result.stdout.contains("\n2       UNPLACED  ")
    expect result.stdout.contains("\n2       too heavy for every rack that it fits in  Anvil\n")
  })
}

test "each unplaced object is given its own reason" with scenarios {
  object_rows: List<Text> = [
    "film,100,100,100,300,frozen,,",
    "canoe,3000,400,400,9000,general,boat,",
    "bailer,100,100,100,300,general,boat,",
    "pole,100,100,900,500,general,,",
    "anvil,300,300,300,80001,general,,",
    "fan,100,100,100,100,dry,,",
    "album,100,100,100,500,general,photos,",
    "negative,100,100,100,50,cold,photos,",
    "chest1,900,500,400,4000,general,chests,",
    "chest2,900,500,400,3000,general,chests,",
  ]

  rack_rows = [
    rack_row("G", height: 700, shelf_limit: 80_000),
    rack_row("C", "cold", height: 2400, shelf_limit: 80_000),
    rack_row("D", "dry", height: 2400, shelf_limit: 80_000, shelves: 0),
  ]

  stdout = csv_of([
    "film,,,UNPLACED,,,,,,,no rack has its climate",
    "canoe,,boat,UNPLACED,,,,,,,too large for every rack in its climate",
    "bailer,,boat,UNPLACED,,,,,,,another member of its set can't go in any rack",
    `pole,,,UNPLACED,,,,,,,"fits only lying down, which isn't permitted"`,
    "anvil,,,UNPLACED,,,,,,,too heavy for every rack that it fits in",
    "fan,,,UNPLACED,,,,,,,the racks that suit it have no shelves",
    "album,,photos,UNPLACED,,,,,,,its set's members need different climates",
    "negative,,photos,UNPLACED,,,,,,,its set's members need different climates",
    "chest1,,chests,UNPLACED,,,,,,,no rack was found with room for its whole set",
    "chest2,,chests,UNPLACED,,,,,,,no rack was found with room for its whole set",
  ])

  with_tool(() => {
    expect run_plan(object_rows, rack_rows)
      == CommandResult { exit_code: 1, stdout, stderr: "shelve: 10 objects couldn't be placed\n" }
  })
}

test "every report but the CSV says what was kept and added" with scenarios {
  with_tool(() => {
    object_rows = three_objects + ["d,900,500,100,500,general,,", "e,1,1,1,1,cold,,"]
    for part in ["all", "drawings", "work", "locations", "room"] {
      text = add_to(["a,,,,G,1,1,1,20,upright,"], object_rows, part: part).stdout
      expect text.starts_with(
        "Placed 4 of 5 objects, on 2 shelves in 1 of 1 rack.\n"
          + "Kept 1 object, and added 3 objects and 1 shelf.\n\n"
      )

      expect text.count(" new\n") == if part is "locations" | "room" { 0 } else { 4 }
      expect text.contains("\nUNPLACED\n")
    }

    expect add_to([], three_objects, part: "work").stdout.contains("\nKept 0 objects, and added 3 ")
  })
}

test "the work is the drawings of just the racks that gain a box" with scenarios {
  with_tool(() => {
    rows: List<Text> = ["a,,,,G,1,1,1,680,upright,", "b,,,,H,1,1,1,20,upright,"]
    drawings = add_to(rows, three_objects, two_racks, "drawings").stdout
    (top, _) = drawings.cut_text("Rack G ")
    (_, some(second)) = drawings.cut_text("Rack H ") else panic("rack H is drawn")
    expect drawings.contains("Rack G ")
    expect add_to(rows, three_objects, two_racks, "work")
      == CommandResult { stdout: "{top}Rack H {second}" }

    afresh = run_command("objects.csv racks.csv --print work")
    expect afresh == run_command("objects.csv racks.csv --print drawings")
    expect not afresh.stdout.contains("new") and not afresh.stdout.contains("Kept")
  })
}

test "all drawings for an installed store say to take out empty shelves, and no others do"
    with scenarios {
  // The file can't show that a top shelf was emptied, or a whole rack.
  kept = ["a,,,,G,1,1,1,20,upright,", "b,,,,G,2,1,9,20,upright,", "c,,,,G,4,1,25,20,upright,"]
  installed_rows = kept[..each(0..=kept.size)].map(row => copy row)
  part = each("all", "drawings", "work", "locations", "room", "csv")
  with_tool(() => {
    added = add_to(installed_rows, three_objects, part: part).stdout
    headings = added.count(drawings_heading)
    expect headings == if part is "all" | "drawings" | "work" { 1 } else { 0 }
    expect added.count("\n{drawings_heading}\n{take_out_line}\n") == headings
    expect added.count(take_out_line) == headings

    afresh = run_command("objects.csv racks.csv --print {part}").stdout
    expect afresh.count(drawings_heading) == headings and not afresh.contains(take_out_line)
  })
}

test "the installers are told to take out the emptied shelf that a new box is drawn through"
    with scenarios {
  expected = """
    Placed 3 of 3 objects, on 2 shelves in 1 of 1 rack.
    Kept 2 objects, and added 1 object and 0 shelves.

    INSTALLATION DRAWINGS (from the front, with pegs counted from the bottom)
    First take out any empty shelf that a rack's drawing doesn't show.

    Rack G (general): 1000 wide x 500 deep x 700 high, carrying 16,000 of 300,000 g

    ╓┄┄┄┄┄┄┄┄┄┄┄┄┄┄┄┄┄┄┄┄┄┄┄┄┄┄┄┄┄┄┄┄┄┄┄┄┄┄┄┄┄┄┄┄┄┄┄┄┄┄┄┄┄┄┄┄┄┄┄┄╖
    ║                                                            ║
    ║                                                            ║
    ║                                                            ║
    ║ ┌────────────────────────────────────────────────────┐     ║
    ║ │                                                    │     ║
    ║ │                         1                          │     ║
    ║ │                                                    │     ║
    ║ │                                                    │     ║
    ╠════════════════════════════════════════════════════════════╣ shelf 3, peg 9
    ║                                                            ║
    ║                                                            ║
    ║                                                            ║
    ║                    ┌────────────────┐                      ║
    ║                    │                │                      ║
    ║                    │                │                      ║
    ║                    │                │                      ║
    ║                    │                │                      ║
    ║                    │                │                      ║
    ║                    │                │                      ║
    ║                    │       2        │                      ║
    ║                    │                │                      ║
    ║ ┌────────────────┐ │                │                      ║
    ║ │                │ │                │                      ║
    ║ │       1        │ │                │                      ║
    ║ │                │ │                │                      ║
    ║ │                │ │                │                      ║
    ╠════════════════════════════════════════════════════════════╣ shelf 1, peg 1
    ╨                                                            ╨

    Shelf  Peg  Peg height mm           Load g  Growing room                   Status
        3    9            500  1,000 of 80,000  40 wide x 130 high, 79,000 g
        1    1            100  5,000 of 80,000  320 wide x 330 high, 75,000 g

    Location  Object  From left mm  W x D x H mm     Weight g  Pose     Name  Status
    G/3/1     c                 20  900 x 500 x 100     1,000  upright
    G/1/1     a                 20  300 x 300 x 100     4,000  upright
    G/1/2     n                340  300 x 300 x 300     1,000  upright        new

    """

  installed_rows: List<Text> = ["a,,,,G,1,1,1,20,upright,", "c,,,,G,3,1,9,20,upright,"]
  object_rows: List<Text> = [
    "a,300,300,100,4000,general,,",
    "c,900,500,100,1000,general,,",
    "n,300,300,300,1000,general,,",
  ]

  rack_rows = [rack_row("G", height: 700, shelf_limit: 80_000)]
  with_tool(() => {
    expect add_to(installed_rows, object_rows, rack_rows, "work")
      == CommandResult { stdout: expected }
  })
}
