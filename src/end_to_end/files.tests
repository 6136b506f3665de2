// Mistakes and warnings in the files of objects and racks.
import server/scenarios { CommandResult, run_command, write_file }
import ../main { csv_of, file_of, objects, rack_row, racks_heading, run_plan, with_tool }

const named_heading = "id,name,width_mm,depth_mm,height_mm,weight_g,climate"

const not_utf8 = "this line isn't UTF-8 text, so save the file as \"CSV UTF-8\""

test "each file may have its own separator, as a spreadsheet saves it" with scenarios {
  stdout = csv_of([
    "1990.10,,,G/1/1,G,1,1,1,20,upright,",
    "1990.11,,,G/1/2,G,1,2,1,340,turned,",
  ])

  with_tool(() => {
    write_file(
      "objects",
      "\u{feff}Climate; ID ;Condition;width_mm;depth_mm;height_mm;weight_g\r\n"
        + " General ;1990.10;Cracked;300;300;300;2000\r\n;;;;;;\r\nANY;1990.11;;400;200;250;1000\r\n",
    )

    write_file(
      "racks",
      file_of(racks_heading, [rack_row("G", height: 2400, shelf_limit: 80_000)]).replace(",", "\t"),
    )
    expect run_command("objects racks --print csv")
      == CommandResult { stdout, stderr: "shelve: objects: ignoring these columns: condition\n" }
  })
}

test "mistakes in both files are reported, and nothing is planned" with scenarios {
  with_tool(() => {
    write_file("objects", objects.replace("40000", "40kg"))
    expect run_command("objects missing") == CommandResult {
      exit_code: 2,
      stderr: "shelve: objects:3: weight_g is \"40kg\", but has to be a whole number from 1 to 1,000,000,000, in digits alone\n"
        + "shelve: missing: no such file or folder\n",
    }
  })
}

test "a misspelled column gets a warning" with scenarios {
  with_tool(() => {
    write_file("objects", objects.replace(",set,", ",sets,"))
    result = run_command("objects racks")
    expect result.exit_code == 0
      and result.stderr == "shelve: objects: ignoring these columns: sets\n"
  })
}

test "a column of sets that has lost its heading gets a warning" with scenarios {
  with_tool(() => {
    write_file("objects", objects.replace(",set,", ",,").replace("cool,,", "cool,Pair,"))
    result = run_command("objects racks")
    expect result.exit_code == 0
    expect result.stderr == "shelve: objects: ignoring these columns: column 8 (no heading)\n"
  })
}

test "ditto marks that join an unmeasured row to the next get a warning" with scenarios {
  with_tool(() => {
    result = run_plan([`b,",,,,,general`, `c,",300,300,300,9000,general`], heading: named_heading)
    expect result == CommandResult {
      stdout: csv_of([`"b",",,,,,general c,","","G/1/1","G","1","1","1","20","upright",""`]),
      stderr: "shelve: objects.csv: lines 2-3 are read as one row, since quotes join them\n",
    }
  })
}

test "a cell with a line break gets a warning in either file, and is still planned" with scenarios {
  with_tool(() => {
    object_rows: List<Text> = [
      "a,Jar,300,300,300,2000,general,",
      "b,Jug,200,200,200,1000,general,\"Cracked.\nLift from below.\"",
    ]

    stdout = csv_of(["a,Jar,,G/1/1,G,1,1,1,20,upright,", "b,Jug,,G/1/2,G,1,2,1,340,upright,"])
    stderr = "shelve: objects.csv: ignoring these columns: notes\n"
      + "shelve: objects.csv: lines 3-4 are read as one row, since quotes join them\n"
    heading = "{named_heading},notes"
    expect run_plan(object_rows, heading: heading) == CommandResult { stdout, stderr }
    expect run_plan(object_rows, [rack_row("\"G\n\n\"")], heading: heading) == CommandResult {
      stdout,
      stderr: stderr + "shelve: racks.csv: lines 2-4 are read as one row, since quotes join them\n",
    }
  })
}

// The kinds of row that quotes might join, by design or by accident.
table QuotedRow    | text: Str {
  plain            | "#,Jug,1,1,1,1,any"
  quoted           | "#,\"Jug, 12\"\"\",1,1,1,1,any"
  on_three_lines   | "#,\"Jug\n\nblue\",1,1,1,1,any"
  two_broken_cells | "#,\"Jug\nblue\",1,1,1,1,\"any\n\""
  ditto            | "#,\",1,1,1,1,any"
  unmeasured_ditto | "#,\",,,,,any"
  short_ditto      | "#,\",1,1"
  empty            | ""
  blank_on_two     | "\"\n\""
}

type QuotedRows = List<QuotedRow> where it.size <= 5

test "each run of lines that's read as one row is named, and no other" (
  rows: QuotedRows,
  is_heading_broken: Bool,
  is_from_windows: Bool,
) with scenarios {
  heading = named_heading.replace("name", if is_heading_broken { "\"name\n\"" } else { "name" })
  text =
    ([heading] + List.filled_by(rows.size, at => rows[at].text.replace("#", "o{at}"))).join("\n")

  // A row goes on to the next line for as long as it has an odd number of quotes.
  var expected = "", first = 1, quotes = 0
  for at, line in text.lines() {
    last = at + 1
    quotes += line.count("\"")
    if quotes % 2 == 1 { continue }
    if first < last {
      expected.add("shelve: objects.csv: lines {first}-{last} are read as one row, ")
      expected.add("since quotes join them\n")
    }

    first = last + 1
  }

  with_tool(() => {
    saved = text.replace("\n", if is_from_windows { "\r\n" } else { "\n" })
    saved_lines = saved.split('\n').map(line => copy line)
    result = run_plan(saved_lines[1..], heading: saved_lines[0])
    if result.exit_code == 2 {
      expect rows.any(row => row is :ditto | :unmeasured_ditto | :short_ditto)
    } else {
      expect result.stderr == expected
      expect result.exit_code == 0
    }
  })
}

test "direction marks are dropped, and other control characters are refused" with scenarios {
  with_tool(() => {
    marked = "\u{202a}1990.1\u{202c},\u{5db}\u{5d3}\u{200f},\u{200e}200,200,200,1000,general"
    expect run_plan([marked], [rack_row("\u{2066}G\u{2069}")], heading: named_heading)
      == CommandResult { stdout: csv_of(["1990.1,\u{5db}\u{5d3},,G/1/1,G,1,1,1,20,upright,"]) }

    jar = "a,Jar,200,200,200,1000,general"
    expect run_plan([jar, "a\u{200f},Jug,200,200,200,1000,general"], heading: named_heading)
      == CommandResult {
        exit_code: 2,
        stderr: "shelve: objects.csv:3: the id a is also on line 2\n",
      }

    expect run_plan([jar.replace("Jar", "Jar\u{1b}")], heading: named_heading) == CommandResult {
      exit_code: 2,
      stderr: "shelve: objects.csv:2: name has a control character in it\n",
    }
  })
}

test "a name that's saved in a Windows encoding is reported with its line" with scenarios {
  with_tool(() => {
    var contents = copy objects.replace("Anvil", "S?vres").bytes
    contents[contents.find('?') else panic("the name has one")] = 0xe8
    write_file("objects", contents)
    expect run_command("objects racks")
      == CommandResult { exit_code: 2, stderr: "shelve: objects:3: {not_utf8}\n" }
  })
}

// A Windows letter, half a character, a stray end of one, a surrogate and UTF-16's first bytes.
const bad_bytes: List<List<u8>> = [[0xe8, 'v'], [0xc3], [0xa8], [0xed, 0xa0, 0x80], [0xff, 0xfe]]

table GoodLine | text: Str {
  empty        | "\n"
  from_windows | "a,b\r\n"
  accented     | "\u{feff}S\u{e8}vres \u{fffd}\n"
  open_quote   | "a,\"b\n"
}

test "the first line that isn't UTF-8 is the one that's reported, in either file" (
  above: List<GoodLine>,
  kind: u8,
  is_repeated: Bool,
) with scenarios {
  bad = bad_bytes[Int(kind) % bad_bytes.size]
  var contents = concat([above.map(line => line.text).join(""), bad])
  if is_repeated { contents += concat(["\n", bad, "\n"]) }
  mistake = "{above.size + 1}: {not_utf8}\n"
  with_tool(() => {
    write_file("objects", contents)
    write_file("racks", contents)
    expect run_command("objects racks")
      == CommandResult { exit_code: 2, stderr: "shelve: objects:{mistake}shelve: racks:{mistake}" }
  })
}
