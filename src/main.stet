// The command line, the files and the exit codes. The other modules use no ports.
import cli
import io
import system
import ./field_map
import ./readings
import ./repeats
import ./sheets
import ./typed
import ./walk

const exit_warned: u8 = 1
const exit_refused: u8 = 2
const exit_output_lost: u8 = 3

// Turns a wheat trial's typed field map into a field book.
type Command =
  | book(map: cli.File, Options)                             // list the plots in walking order
  | compare(map: cli.File, measurements: cli.File, Options)  // show each plot's results

data Options {
  start: walk.Corner,            // the corner of the map where the walk starts
  along: walk.Along = :rows,     // what the walk goes back and forth along
  format: sheets.Format = :csv,  // how to print it
}

Command is cli.Cli
Options is cli.Cli { start as "--from", along as "--along", format as "--format" }

fn Options.route(self) -> walk.Route { walk.Route { start: @start, along: @along } }

// An input that can't be used. Nothing is printed but the message.
data Refusal { message: Text }

// Reads a typed file and parses it. A refusal names the file.
fn read_typed<T: Owned>(file: cli.File, parse: fn(Str) -> T fails typed.Mistake) -> T {
  bytes = io.read(file.path()) catch e { fail Refusal { message: e.unquoted() } }
  parse(typed.decode(bytes)) catch mistake { fail Refusal { message: "{file.text()}: {mistake}" } }
}

data Output { sheet: Text, warnings: List<Text> }

fn run(command: Command) -> Output {
  match command {
    :book(map, options) => {
      field = read_typed(map, field_map.parse)
      Output {
        sheet: sheets.book(field, walk.plots_in_order(field, options.route()), options.format),
        warnings: repeats.find_faults(field).map(fault => "{fault}"),
      }
    }
    :compare(map, measurements, options) => {
      field = read_typed(map, field_map.parse)
      plots = walk.plots_in_order(field, options.route())
      taken = read_typed(measurements, text => readings.parse(text, plots))
      Output {
        sheet: sheets.results(field, taken, options.format),
        warnings: repeats.find_faults(field).map(fault => "{fault}"),
      }
    }
  }
}

fn report(exit_code: u8, message: Str) -> u8 {
  io.report(exit_code, "fieldbook: {system.unquoted_line(message)}")
}

fn main() -> u8 {
  command = cli.read<Command>("fieldbook") catch e { return cli.report(e) }
  output = run(command) catch refusal { return report(exit_refused, refusal.message) }

  // The warnings go first, so that they're still seen if the sheet is piped into `head`.
  for warning in output.warnings { io.print_error("fieldbook: {warning}") }
  io.with_stdout(add => add(output.sheet)) catch e {
    return report(exit_output_lost, "the output is incomplete: {e.text()}")
  }

  if output.warnings.is_empty() { 0 } else { exit_warned }
}
