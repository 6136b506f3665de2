// How the installed file is read, and when it is refused.
import server/scenarios { CommandResult, run_command, write_file }
import ../main { add_to, csv_of, refusal_of, three_objects, with_tool }

test "the installed file is read as the other two are, and an empty one is refused" with scenarios {
  with_tool(() => {
    expected = add_to(["b,,,,G,2,5,3,40,turned,"], three_objects)
    expect expected.stdout.contains("\nb,,,G/2/5,G,2,5,3,40,turned,\n") and expected.stderr == ""

    command = "objects.csv racks.csv --installed installed.csv --print csv"
    write_file(
      "installed.csv",
      "\u{feff}Pose; ID ;rack;shelf;position;peg;from_left_mm;moved by\r\n"
        + ";b;;;;;;\r\n;gone; ;x;;;;\r\nTurned; b\u{200b};\u{200e}G;2;5;3;40;\"Ann\r\nLee\"\r\n",
    )

    expect run_command(command) == CommandResult {
      stdout: expected.stdout,
      stderr: "shelve: installed.csv: ignoring these columns: moved by\n"
        + "shelve: installed.csv: lines 4-5 are read as one row, since quotes join them\n",
    }

    write_file("installed.csv", "")
    expect run_command(command) == CommandResult {
      exit_code: 2,
      stderr: "shelve: installed.csv:1: the heading row lacks id, rack, shelf, position, peg, from_left_mm, pose\n",
    }
  })
}

test "an installed id that isn't among the objects is a mistake" with scenarios {
  with_tool(() => {
    result = add_to(
      ["a,,,G/1/1,G,1,1,1,20,upright,", "b,,,G/1/2,G,1,2,1,340,upright,"],
      ["a,300,300,300,4000,general,,"],
    )

    expect result == CommandResult {
      exit_code: 2,
      stderr: "shelve: installed.csv:3: the id b isn't among the objects\n",
    }
  })
}

test "an installed box that's heavy and high up is a mistake" with scenarios {
  with_tool(() => {
    result = add_to(
      ["a,,,G/1/1,G,1,1,1,20,upright,", "b,,,G/2/1,G,2,1,25,20,upright,"],
      ["a,300,300,1100,20000,general,,", "b,300,300,300,15000,general,,"],
    )

    expect result == CommandResult {
      exit_code: 2,
      stderr: "shelve: installed.csv:3: b in rack G is heavy, and is above the heavy height of 1200 mm\n",
    }
  })
}

test "each bad row of the installed file is reported, along with each rack at fault"
    with scenarios {
  with_tool(() => {
    expect refusal_of([
      "a,,,,G,1,1,1,20,upright,", "a,,,,H,1,1,1,20,upright,", "b,,,,g,1,1,1,20,upright,",
      "c,,,,H,1,1,1,20,flat,",
    ])
      == [
        "installed.csv:3: the id a is also on line 2",
        "installed.csv:4: the rack g isn't among the racks",
        "installed.csv:5: pose is \"flat\", but has to be one of upright, turned, on_side, on_side_turned, on_back, on_back_turned",
      ]

    expect refusal_of([
      "a,,,,H,1,1,1,19,upright,", "b,,,,G,0,1,1,20,upright,", "c,,,,G,1,1,39,20,upright,",
    ])
      == [
        "installed.csv:2: a in rack H lacks a gap of 20 mm on either side",
        "installed.csv:3: shelf is \"0\", but has to be a whole number from 1 to 1,000,000,000, in digits alone",
        "installed.csv:4: c in rack G is on peg 39, which the rack doesn't have",
      ]

    expect refusal_of(["a,,,,G,1,1,9,20,upright,", "b,,,,G,2,1,1,20,upright,"]) == [
      "installed.csv:3: b in rack G disagrees with line 2, since shelf numbers have to match pegs one to one and rise with them",
    ]
  })
}

test "a mistake in the objects hides none in the installed file's own cells" with scenarios {
  with_tool(() => {
    expect refusal_of(["a,,,,G,1,1,1,20,upright,", "b,,,,G,1,2,,340,upright,"], ["a,1,1,1,1,,,"])
      == ["objects.csv:2: climate is blank", "installed.csv:3: peg is blank"]
  })
}

test "ditto marks don't make an installed box pass for a new one" with scenarios {
  with_tool(() => {
    expect refusal_of([`a,",,,G,1,1,1,20,upright,`, `b,",,,G,1,2,1,340,upright,`])
      == ["installed.csv:2: a quote isn't closed until line 3, so several rows are read as one"]
  })
}

test "a number passes the limit only by being numbered on, and then it reads back" with scenarios {
  with_tool(() => {
    rows = add_to(["a,,,,G,1000000000,1000000000,1,339,upright,"], three_objects).stdout
      .lines()[1..]
      .map(line => copy line)
    expect rows[1].contains(",G/1000000000/1000000001,") and rows[2].contains(",G/1000000001/1,")
    expect add_to(rows, three_objects) == CommandResult { stdout: csv_of(rows) }
    for numbers in ["1000000001,1", "1,1000000001"] {
      expect refusal_of(["a,,,,G,{numbers},1,20,upright,"])
        == ["installed.csv:2: a in rack G has a shelf or position number over 1,000,000,000"]
    }
  })
}
