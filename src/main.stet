// The command: reads a model, and prints its cut list.
import cli
import io
import ./cut_list
import ./model
import ./takeoff

// Turns a model of yacht furniture into a list of blanks to cut.
data Options {
  model: cli.FileOrDash,  // the model in JSON, or - for standard input
}

Options is cli.Cli { model as "MODEL" }

fn read_input(file: cli.FileOrDash) -> List<u8> { io.reader_or_stdin(file.path()).read_all() }

fn sizes(source: [u8]) -> Text {
  items = takeoff.items_of(model.read(source), 20.0)
  cut_list.make(items, 0)
    .map(line => "{line.quantity()} of {line.blank.length} x {line.blank.width}\n")
    .join("")
}

fn main() -> u8 {
  options = cli.read<Options>("cutlist") catch e { return cli.report(e) }
  source = read_input(options.model) catch e { return io.report(2, "cutlist: {e}") }
  list = sizes(source) catch e { return io.report(1, "cutlist: {e}") }
  io.write_stdout(list) catch e { return io.report(3, "cutlist: the list is incomplete: {e}") }

  0
}
