// The command: reads a model, and prints its cut list.
import cli
import io
import system
import ./cut_list
import ./model { Allowance }
import ./part
import ./report
import ./takeoff

// Turns a model of yacht furniture into a list of blanks to cut, in CSV.
data Options {
  model: cli.FileOrDash,             // the model in JSON, or - for standard input
  hull_allowance: Allowance = 20.0,  // extra wood on each edge that meets the hull
  margin: Allowance = 0.0,           // extra wood on all four sides of a blank, within its sheet
  edges: Bool,                       // list every panel's edges, in place of the blanks
  cutouts: Bool,                     // list every cutout and what to saw, in place of the blanks
} where not (edges and cutouts), "give --edges or --cutouts, but not both"

Options is cli.Cli {
  model as "MODEL", hull_allowance as "--hull-allowance MM", margin as "--margin MM"
}

fn read_input(file: cli.FileOrDash) -> List<u8> { io.reader_or_stdin(file.path()).read_all() }

data Output { csv: Text, bevels: List<Text>, warnings: List<Text>, oversize: List<Text> }

fn convert(source: [u8], options: Options) -> Output {
  cabinet = model.read(source)
  found = takeoff.of(cabinet, options.hull_allowance)
  lines = cut_list.make(found.items, part.tenths(options.margin))
  csv = if options.edges {
    report.edge_table(found, lines)
  } else if options.cutouts {
    report.cutout_table(found, lines)
  } else {
    report.list(found.items, lines)
  }

  Output {
    csv,
    bevels: report.bevel_notes(found, lines),
    warnings: report.warnings(found, lines),
    oversize: report.oversize_notes(found.items, lines),
  }
}

// These don't go through the log, which ignores a write that fails.
fn write_notes(output: Output) -> Bool {
  lines = output.bevels.map(note => "cutlist: bevel: {system.unquoted_line(note)}\n")
    + output.warnings.map(note => "cutlist: check: {system.unquoted_line(note)}\n")
    + output.oversize.map(note => "cutlist: oversize: {system.unquoted_line(note)}\n")
  lines.is_empty() or Stderr.write(lines.join("")) is :done
}

fn main() -> u8 {
  options = cli.read<Options>("cutlist") catch e { return cli.report(e) }
  source = read_input(options.model) catch e { return io.report(2, "cutlist: {e}") }
  output = convert(source, options) catch e { return io.report(1, "cutlist: {e}") }
  are_notes_written = write_notes(output)
  io.write_stdout(output.csv) catch e {
    return io.report(3, "cutlist: the list is incomplete: {e}")
  }

  if are_notes_written { 0 } else { io.report(3, "cutlist: the bevel report is incomplete") }
}
