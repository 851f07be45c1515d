// The command: reads a model, and prints its cut list.
import cli
import io
import ./edges
import ./model
import ./slab

// Turns a model of yacht furniture into a list of blanks to cut.
data Options {
  model: cli.FileOrDash,  // the model in JSON, or - for standard input
}

Options is cli.Cli { model as "MODEL" }

fn read_input(file: cli.FileOrDash) -> List<u8> { io.reader_or_stdin(file.path()).read_all() }

fn sizes(source: [u8]) -> Text {
  cabinet = model.read(source)
  slabs = cabinet.panels.map(panel => slab.lay_flat(panel))
  var text = ""
  for at, finishes in edges.survey(slabs) {
    size = slabs[at].size()
    text.add("{slabs[at].panel.id}: {size.x.to_fixed(1)} x {size.y.to_fixed(1)} {finishes}\n")
  }

  text
}

fn main() -> u8 {
  options = cli.read<Options>("cutlist") catch e { return cli.report(e) }
  source = read_input(options.model) catch e { return io.report(2, "cutlist: {e}") }
  list = sizes(source) catch e { return io.report(1, "cutlist: {e}") }
  io.write_stdout(list) catch e { return io.report(3, "cutlist: the list is incomplete: {e}") }

  0
}
