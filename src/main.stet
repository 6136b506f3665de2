// shelve OBJECTS RACKS [--installed FILE]
//
// This is the only module that reads files or prints.
import cli
import io
import ./drawing
import ./input
import ./installed_file
import ./listing
import ./planner
import ./room
import ./rules { CheckedPlan }
import ./sheets
import ./store { Amount, Handling, Positive, Store }

// Chooses shelf heights and a position for each object in a museum store. The files are CSV.
data Options {
  objects: cli.File,                // the boxed objects
  racks: cli.File,                  // the racks, in the order to fill them
  installed: cli.File?,             // an earlier --print csv, whose boxes stay where they are
  print: Part = :all,               // what to print
  clearance: Amount = 50,           // free height above each box
  gap: Amount = 20,                 // free width on either side of each box
  heavy_weight: Positive = 15_000,  // a box of this weight or more is heavy
  heavy_height: Amount = 1200,      // highest shelf for a heavy box
}

type Part = all | drawings | work | locations | room | csv

Options is cli.Cli {
  objects as "OBJECTS"
  racks as "RACKS"
  installed as "--installed FILE"
  print as "--print"
  clearance as "--clearance MM"
  gap as "--gap MM"
  heavy_weight as "--heavy-weight GRAMS"
  heavy_height as "--heavy-height MM"
}

table Outcome   | exit_code: u8 {
  all_placed    | 0
  some_unplaced | 1
  bad_input     | 2
  output_lost   | 3
}

fn complain(message: Str) { io.print_error("shelve: {message}") }

// Returns none if the file can't be used, after saying why.
fn load<T: Owned>(
  file: cli.File,
  parse: fn(Str) -> sheets.Sheet<T> fails sheets.BadFile,
) -> List<T>? {
  contents = io.read(file.path()) catch e {
    complain(e.unquoted())
    return none
  }

  sheet = parse(sheets.decode(contents)) catch bad_file {
    for mistake in bad_file.mistakes { complain("{file.text()}:{mistake.line}: {mistake.message}") }
    return none
  }

  if not sheet.ignored_columns.is_empty() {
    complain("{file.text()}: ignoring these columns: {sheet.ignored_columns.join(", ")}")
  }

  for row in sheet.multiline_rows {
    lines = "lines {row.first}-{row.last}"
    complain("{file.text()}: {lines} are read as one row, since quotes join them")
  }

  take sheet.items
}

fn load_store(options: Options) -> Store? {
  // Every file is read, so that one run reports the mistakes in them all.
  objects = load(options.objects, input.read_objects)
  racks = load(options.racks, input.read_racks)
  handling = Handling {
    clearance: options.clearance,
    gap: options.gap,
    heavy_weight: options.heavy_weight,
    heavy_height: options.heavy_height,
  }

  if options.installed is some(file) and (objects is none or racks is none) {
    _ = load(file, installed_file.read_alone)
  }

  var store = input.make_store(try objects, try racks, handling)
  if options.installed is some(file) {
    store.objects = try load(file, text => installed_file.read_into(store, text))
  }

  store
}

fn report(checked: CheckedPlan, part: Part, is_addition: Bool = false) -> Text {
  var sections: List<Text> = match part {
    :all => [drawing.report(checked, is_addition), listing.locations(checked), room.report(checked)]
    :drawings => [drawing.report(checked, is_addition)]
    :work => [drawing.report(checked, is_addition, only_changed: true)]
    :locations => [listing.locations(checked)]
    :room => [room.report(checked)]
    :csv => return listing.locations_csv(checked)
  }

  if checked.plan.unplaced_count() > 0 { sections.push(listing.unplaced(checked)) }
  var summary = listing.summary(checked)
  if is_addition { summary.add(listing.changes(checked)) }
  summary + "\n" + sections.join("\n")
}

fn run(options: Options) -> Outcome {
  store = load_store(options) else return :bad_input
  checked = planner.make_plan(store)
  is_addition = options.installed is not none
  io.with_stdout(add => add(report(checked, options.print, is_addition))) catch e {
    complain("the output is incomplete: {e.text()}")
    return :output_lost
  }

  unplaced_count = checked.plan.unplaced_count()
  if unplaced_count == 0 { return :all_placed }
  complain("{unplaced_count.with_noun("object")} couldn't be placed")
  :some_unplaced
}

fn main() -> u8 {
  options = cli.read<Options>("shelve") catch e { return cli.report(e) }
  run(options).exit_code
}
