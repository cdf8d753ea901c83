// The command line, the files and the exit codes. The other modules use no ports.
import cli
import io
import system
import ./field_map { FieldMap }
import ./ground
import ./nearest
import ./ranking
import ./readings
import ./repeats
import ./results
import ./layout
import ./slips
import ./typed
import ./walk

const exit_warned: u8 = 1
const exit_refused: u8 = 2
const exit_output_lost: u8 = 3

// Turns a wheat trial's typed field map into a field book.
type Command =
  // list the plots in walking order
  | book(map: cli.File, BookOptions)
  // show each plot's difference from its nearest checks
  | compare(map: cli.File, measurements: cli.File, CompareOptions)
  // rank the varieties, allowing for the ground
  | rank(map: cli.File, measurements: cli.File, RankOptions)

// The corner has no default, since a wrong one would give every measurement to the wrong plot.
data BookOptions {
  start: walk.Corner,            // the corner of the map where the walk starts
  along: walk.Along = :rows,     // what the walk goes back and forth along
  format: layout.Format = :csv,  // how to print it
}

data CompareOptions {
  start: walk.Corner,            // the corner of the map where the walk started
  along: walk.Along = :rows,     // what the walk went back and forth along
  nearest: nearest.Wanted = 3,   // how many check plots to average
  format: layout.Format = :csv,  // how to print it
}

data RankOptions {
  start: walk.Corner,            // the corner of the map where the walk started
  along: walk.Along = :rows,     // what the walk went back and forth along
  nearest: nearest.Wanted = 3,   // how many check plots to judge the ground by
  best: ranking.Best = :high,    // which end of the scale comes first
  format: layout.Format = :csv,  // how to print it
}

Command is cli.Cli
BookOptions is cli.Cli { start as "--from", along as "--along", format as "--format" }
CompareOptions is cli.Cli { start as "--from", along as "--along", format as "--format" }

RankOptions is cli.Cli {
  start as "--from", along as "--along", best as "--best", format as "--format"
}

// An input that can't be used. Nothing is printed but the message.
data Refusal { message: Text }

// Reads a typed file and parses it. A refusal names the file.
fn read_typed<T: Owned>(file: cli.File, parse: fn(Str) -> T fails typed.Mistake) -> T {
  bytes = io.read(file.path()) catch e { fail Refusal { message: e.unquoted() } }
  parse(typed.decode(bytes)) catch mistake { fail Refusal { message: "{file.text()}: {mistake}" } }
}

data Output { text: Text, warnings: List<Text> }

spec fn warns_of(warnings: [Text], map: FieldMap) -> Bool {
  found = slips.find_slips(map)
  (every i, slip in found { warnings.get(i) == "{slip}" })
    and every i, fault in repeats.find_faults(map.field) {
      warnings.get(found.size + i) == "{fault}"
    }
}

spec fn warns_last_of(warnings: [Text], map: FieldMap, shortfalls: [ground.Shortfall]) -> Bool {
  earlier = slips.find_slips(map).size + repeats.find_faults(map.field).size
  warnings.size == earlier + shortfalls.size
    and every i, shortfall in shortfalls { warnings.get(earlier + i) == "{shortfall}" }
}

fn map_warnings(map: FieldMap) -> List<Text> {
  slips.find_slips(map).map(slip => "{slip}")
    + repeats.find_faults(map.field).map(fault => "{fault}")
}

fn book(map: cli.File, options: BookOptions) -> Output {
  spec route = walk.Route { start: options.start, along: options.along }

  // The map is all that its file holds.
  claim before field_map.parse(text) {
    any io.read(from, _) returned bytes { from == map.path() and text == typed.decode(bytes) }
  }

  // What's laid out is the whole walk of the map that was read, by the route that was asked for.
  claim before layout.book(shown, walked, _) {
    last field_map.parse returned parsed
      and identical(parsed.field, shown)
      and walked == walk.plots_in_order(shown, route)
  }

  // Each of that map's slips and faults gets a warning.
  claim if succeeds {
    last field_map.parse returned parsed and warns_of(result.warnings, parsed)
  }

  // There's no other warning.
  claim if succeeds {
    last field_map.parse returned parsed
      and result.warnings.size
        == slips.find_slips(parsed).size + repeats.find_faults(parsed.field).size
  }

  drawn = read_typed(map, field_map.parse)
  field = drawn.field
  plots = walk.plots_in_order(field, walk.Route { start: options.start, along: options.along })
  Output { text: layout.book(field, plots, options.format), warnings: map_warnings(drawn) }
}

fn compare(map: cli.File, measurements: cli.File, options: CompareOptions) -> Output {
  spec route = walk.Route { start: options.start, along: options.along }

  // The map is all that its file holds.
  claim before field_map.parse(text) {
    any io.read(from, _) returned bytes { from == map.path() and text == typed.decode(bytes) }
  }

  // The measurements are all that their file holds.
  claim before readings.parse(text, _) {
    any io.read(from, _) returned bytes {
      from == measurements.path() and text == typed.decode(bytes)
    }
  }

  // Results are laid out only for measurements that were accepted for that same walk.
  claim before layout.comparisons(shown, outcome, _) {
    last field_map.parse returned parsed
      and identical(parsed.field, shown)
      and any readings.parse(_, walked) returned accepted {
        walked == walk.plots_in_order(shown, route)
          and outcome == results.compare(shown, accepted, options.nearest)
      }
  }

  // Each of that map's slips and faults gets a warning.
  claim if succeeds {
    last field_map.parse returned parsed and warns_of(result.warnings, parsed)
  }

  drawn = read_typed(map, field_map.parse)
  field = drawn.field
  plots = walk.plots_in_order(field, walk.Route { start: options.start, along: options.along })
  taken = read_typed(measurements, text => readings.parse(text, plots))
  compared = results.compare(field, taken, options.nearest)

  var warnings = map_warnings(drawn)
  without_checks = compared.count_without_checks()
  if without_checks > 0 {
    count = without_checks.with_noun("plot has", "plots have")
    warnings.push("{count} no measured check to be compared with")
  }

  Output { text: layout.comparisons(field, compared, options.format), warnings }
}

fn rank(map: cli.File, measurements: cli.File, options: RankOptions) -> Output {
  spec route = walk.Route { start: options.start, along: options.along }

  // The map is all that its file holds.
  claim before field_map.parse(text) {
    any io.read(from, _) returned bytes { from == map.path() and text == typed.decode(bytes) }
  }

  // The measurements are all that their file holds.
  claim before readings.parse(text, _) {
    any io.read(from, _) returned bytes {
      from == measurements.path() and text == typed.decode(bytes)
    }
  }

  // What's laid out is the ranking that was asked for, of the measurements accepted for that walk.
  claim before layout.ranks(shown, workings, ranked, _) {
    last field_map.parse returned parsed
      and identical(parsed.field, shown)
      and any readings.parse(_, walked) returned accepted {
        walked == walk.plots_in_order(shown, route)
          and workings == ground.adjust(shown, accepted, options.nearest)
          and ranked == ranking.rank(shown, workings, options.best)
      }
  }

  // Each of that map's slips and faults gets a warning.
  claim if succeeds {
    last field_map.parse returned parsed and warns_of(result.warnings, parsed)
  }

  // The checks' shortfalls follow them, and there's no other warning.
  claim if succeeds {
    last field_map.parse returned parsed
      and last readings.parse returned accepted
      and warns_last_of(
        result.warnings,
        parsed,
        ground.find_shortfalls(parsed.field, accepted, options.nearest),
      )
  }

  // With no more check plots to adjust by than were asked for, there's a warning besides the map's.
  claim if succeeds {
    last field_map.parse returned parsed
      and last readings.parse returned accepted
      and if ground.count_surpluses(parsed.field, accepted) <= options.nearest {
        result.warnings.size
          > slips.find_slips(parsed).size + repeats.find_faults(parsed.field).size
      }
  }

  drawn = read_typed(map, field_map.parse)
  field = drawn.field
  plots = walk.plots_in_order(field, walk.Route { start: options.start, along: options.along })
  taken = read_typed(measurements, text => readings.parse(text, plots))
  adjustment = ground.adjust(field, taken, options.nearest)
  standings = ranking.rank(field, adjustment, options.best)
  shortfalls = ground.find_shortfalls(field, taken, options.nearest)
  Output {
    text: layout.ranks(field, adjustment, standings, options.format),
    warnings: map_warnings(drawn) + shortfalls.map(shortfall => "{shortfall}"),
  }
}

fn run(command: Command) -> Output {
  match command {
    :book(map, options) => book(map, options)
    :compare(map, measurements, options) => compare(map, measurements, options)
    :rank(map, measurements, options) => rank(map, measurements, options)
  }
}

fn report(exit_code: u8, message: Str) -> u8 {
  io.report(exit_code, "fieldbook: {system.unquoted_line(message)}")
}

fn main() -> u8 {
  // No output is printed after a refusal.
  claim before io.with_stdout(_) { run returned _ }

  command = cli.read<Command>("fieldbook") catch e { return cli.report(e) }
  output = run(command) catch refusal { return report(exit_refused, refusal.message) }

  // The warnings go first, so that they're still seen if the output is piped into `head`.
  for warning in output.warnings { io.print_error("fieldbook: {warning}") }
  io.with_stdout(add => add(output.text)) catch e {
    return report(exit_output_lost, "the output is incomplete: {e.text()}")
  }

  if output.warnings.is_empty() { 0 } else { exit_warned }
}
