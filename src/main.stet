// The command line, the files and the exit codes. The other modules use no ports.
import cli
import io
import system
import ./field { Plot }
import ./field_map { FieldMap }
import ./ground
import ./nearest
import ./ranking
import ./readings { Reading }
import ./repeats
import ./results
import ./layout
import ./slips
import ./typed
import ./walk

const exit_warned: u8 = 1
const exit_refused: u8 = 2
const exit_output_lost: u8 = 3

// Turns a wheat trial's typed field map into a field book.
type Command =
  // list the plots in walking order
  | book(map: cli.File, BookOptions)
  // show each plot's difference from its nearest checks
  | compare(map: cli.File, measurements: cli.File, CompareOptions)
  // rank the varieties, allowing for the ground
  | rank(map: cli.File, measurements: cli.File, RankOptions)

// The corner has no default, since a wrong one would give every measurement to the wrong plot.
data BookOptions {
  start: walk.Corner,            // the corner of the map where the walk starts
  along: walk.Along = :rows,     // what the walk goes back and forth along
  format: layout.Format = :csv,  // how to print it
}

data CompareOptions {
  start: walk.Corner,            // the corner of the map where the walk started
  along: walk.Along = :rows,     // what the walk went back and forth along
  nearest: nearest.Wanted = 3,   // how many check plots to average
  format: layout.Format = :csv,  // how to print it
}

data RankOptions {
  start: walk.Corner,            // the corner of the map where the walk started
  along: walk.Along = :rows,     // what the walk went back and forth along
  nearest: nearest.Wanted = 3,   // how many check plots to judge the ground by
  best: ranking.Best = :high,    // which end of the scale comes first
  format: layout.Format = :csv,  // how to print it
}

Command is cli.Cli
BookOptions is cli.Cli { start as "--from", along as "--along", format as "--format" }
CompareOptions is cli.Cli { start as "--from", along as "--along", format as "--format" }

RankOptions is cli.Cli {
  start as "--from", along as "--along", best as "--best", format as "--format"
}

// An input that can't be used. Nothing is printed but the message.
data Refusal { message: Text }

// Reads a typed file and parses it. A refusal names the file.
fn read_typed<T: Owned>(file: cli.File, parse: fn(Str) -> T fails typed.Mistake) -> T {
  bytes = io.read(file.path()) catch e { fail Refusal { message: e.unquoted() } }
  parse(typed.decode(bytes)) catch mistake { fail Refusal { message: "{file.text()}: {mistake}" } }
}

data WalkedMap { map: FieldMap, plots: List<Plot> }

fn read_map(file: cli.File, start: walk.Corner, along: walk.Along) -> WalkedMap {
  // The map is all that its file holds.
  claim before field_map.parse(text) {
    any io.read(from, _) returned bytes { from == file.path() and text == typed.decode(bytes) }
  }

  // The plots are the whole walk of that map, by the route that was asked for.
  claim if succeeds {
    last field_map.parse returned parsed
      and identical(parsed, result.map)
      and result.plots == walk.plots_in_order(parsed.field, walk.Route { start, along })
  }

  map = read_typed(file, field_map.parse)
  plots = walk.plots_in_order(map.field, walk.Route { start, along })
  WalkedMap { map, plots }
}

data MeasuredMap { map: FieldMap, readings: List<Reading> }

fn read_measured_map(
  map_file: cli.File,
  measurements: cli.File,
  start: walk.Corner,
  along: walk.Along,
) -> MeasuredMap {
  // The measurements are all that their file holds.
  claim before readings.parse(text, _) {
    any io.read(from, _) returned bytes {
      from == measurements.path() and text == typed.decode(bytes)
    }
  }

  // They were accepted for the walk of this same map.
  claim if succeeds {
    last read_map(map_file, start, along) returned walked
      and identical(walked.map, result.map)
      and last readings.parse(_, walked.plots) returned accepted
      and accepted == result.readings
  }

  walked = read_map(map_file, start, along)
  taken = read_typed(measurements, text => readings.parse(text, walked.plots))
  MeasuredMap { map: walked.map, readings: taken }
}

data Output { text: Text, warnings: List<Text> }

// The warnings are the map's slips, then its faults, then the command's own, and nothing else.
spec fn are_warnings_of(warnings: [Text], map: FieldMap, own: [Text]) -> Bool {
  warnings
    == slips.find_slips(map).map(slip => "{slip}")
      + repeats.find_faults(map.field).map(fault => "{fault}")
      + own
}

fn map_warnings(map: FieldMap) -> List<Text> {
  slips.find_slips(map).map(slip => "{slip}")
    + repeats.find_faults(map.field).map(fault => "{fault}")
}

fn book(map: cli.File, options: BookOptions) -> Output {
  // What's laid out is the map that was read, and the walk that was asked for.
  claim before layout.book(shown, plots, _) {
    last read_map(map, options.start, options.along) returned input
      and identical(input.map.field, shown)
      and plots == input.plots
  }

  claim if succeeds {
    last read_map returned input and are_warnings_of(result.warnings, input.map, [])
  }

  input = read_map(map, options.start, options.along)
  Output {
    text: layout.book(input.map.field, input.plots, options.format),
    warnings: map_warnings(input.map),
  }
}

fn compare(map: cli.File, measurements: cli.File, options: CompareOptions) -> Output {
  // What's laid out is the comparison that was asked for, of the files that were read.
  claim before layout.comparisons(shown, outcome, _) {
    last read_measured_map(map, measurements, options.start, options.along) returned input
      and identical(input.map.field, shown)
      and outcome == results.compare(shown, input.readings, options.nearest)
  }

  claim if succeeds {
    last read_measured_map returned input
      and are_warnings_of(
        result.warnings,
        input.map,
        results.compare(input.map.field, input.readings, options.nearest)
          .shortfalls()
          .map(shortfall => "{shortfall}"),
      )
  }

  input = read_measured_map(map, measurements, options.start, options.along)
  field = input.map.field
  compared = results.compare(field, input.readings, options.nearest)
  Output {
    text: layout.comparisons(field, compared, options.format),
    warnings: map_warnings(input.map) + compared.shortfalls().map(shortfall => "{shortfall}"),
  }
}

fn rank(map: cli.File, measurements: cli.File, options: RankOptions) -> Output {
  // What's laid out is the ranking that was asked for, of the files that were read.
  claim before layout.ranks(shown, workings, ranked, _) {
    last read_measured_map(map, measurements, options.start, options.along) returned input
      and identical(input.map.field, shown)
      and workings == ground.adjust(shown, input.readings, options.nearest)
      and ranked == ranking.rank(shown, workings, options.best)
  }

  claim if succeeds {
    last read_measured_map returned input
      and are_warnings_of(
        result.warnings,
        input.map,
        ground.find_shortfalls(input.map.field, input.readings, options.nearest)
          .map(shortfall => "{shortfall}"),
      )
  }

  // With no more check plots to adjust by than were asked for, there's a warning besides the map's.
  claim if succeeds {
    last read_measured_map returned input
      and if ground.count_surpluses(input.map.field, input.readings) <= options.nearest {
        not are_warnings_of(result.warnings, input.map, [])
      }
  }

  input = read_measured_map(map, measurements, options.start, options.along)
  field = input.map.field
  adjustment = ground.adjust(field, input.readings, options.nearest)
  standings = ranking.rank(field, adjustment, options.best)
  shortfalls = ground.find_shortfalls(field, input.readings, options.nearest)
  Output {
    text: layout.ranks(field, adjustment, standings, options.format),
    warnings: map_warnings(input.map) + shortfalls.map(shortfall => "{shortfall}"),
  }
}

fn run(command: Command) -> Output {
  match command {
    :book(map, options) => book(map, options)
    :compare(map, measurements, options) => compare(map, measurements, options)
    :rank(map, measurements, options) => rank(map, measurements, options)
  }
}

fn report(exit_code: u8, message: Str) -> u8 {
  io.report(exit_code, "fieldbook: {system.unquoted_line(message)}")
}

fn main() -> u8 {
  // No output is printed after a refusal.
  claim before io.with_stdout(_) { run returned _ }

  command = cli.read<Command>("fieldbook") catch e { return cli.report(e) }
  output = run(command) catch refusal { return report(exit_refused, refusal.message) }

  // The warnings go first, so that they're still seen if the output is piped into `head`.
  for warning in output.warnings { io.print_error("fieldbook: {warning}") }
  io.with_stdout(add => add(output.text)) catch e {
    return report(exit_output_lost, "the output is incomplete: {e.text()}")
  }

  if output.warnings.is_empty() { 0 } else { exit_warned }
}
