// The command: reads a model, and prints its cut list.
import cli
import io
import ./cut_list
import ./model { Allowance }
import ./part
import ./report
import ./takeoff

// Turns a model of yacht furniture into a list of blanks to cut, in CSV.
data Options {
  model: cli.FileOrDash,             // the model in JSON, or - for standard input
  hull_allowance: Allowance = 20.0,  // extra wood on each edge that meets the hull
  margin: Allowance = 0.0,           // extra wood on all four sides of every blank
}

Options is cli.Cli {
  model as "MODEL", hull_allowance as "--hull-allowance MM", margin as "--margin MM"
}

fn read_input(file: cli.FileOrDash) -> List<u8> { io.reader_or_stdin(file.path()).read_all() }

fn convert(source: [u8], options: Options) -> Text {
  items = takeoff.items_of(model.read(source), options.hull_allowance)
  report.list(items, cut_list.make(items, part.tenths(options.margin)))
}

fn main() -> u8 {
  options = cli.read<Options>("cutlist") catch e { return cli.report(e) }
  source = read_input(options.model) catch e { return io.report(2, "cutlist: {e}") }
  list = convert(source, options) catch e { return io.report(1, "cutlist: {e}") }
  io.write_stdout(list) catch e { return io.report(3, "cutlist: the list is incomplete: {e}") }

  0
}
