// Starting the command, and the examples. Its other tests are in command/, by subject.
import server/scenarios { CommandResult, run_command, write_file }
import ./fixtures { shelf }
import ./model { Panel }
import ./command/helpers { cutout_rows, listed, oversize, run_on, shelf_json, with_tool }

const readme: [u8] = embed "../README.md"
const bulkheads: [u8] = embed "../examples/bulkheads.json"
const locker: [u8] = embed "../examples/locker.json"
const galley: [u8] = embed "../examples/galley.json"
const step: [u8] = embed "../examples/step.json"

test "a model is read from a file or from standard input" with scenarios {
  with_tool(() => {
    expected = listed(["P1,1,teak,18,594,294,600,300,rectangle,bottom right top left,,,,shelf"])
    expect run_command("shelf.json") == expected
    expect run_command("-", input: shelf_json) == expected
  })
}

test "a missing file or a wrong option exits with 2" with scenarios {
  with_tool(() => {
    expect run_command("x")
      == CommandResult { exit_code: 2, stderr: "cutlist: \"x\": no such file or folder\n" }
    expect run_command("shelf.json --turn").exit_code == 2
  })
}

test "the locker has a mirrored pair, two identical pairs and a top" with scenarios {
  with_tool(() => {
    write_file("locker.json", locker)
    expect run_command("locker.json") == listed([
      "P1,1,teak ply,18,600,468,600,450,shaped,bottom,top,,P2,aft end",
      "P2,1,teak ply,18,600,468,600,450,shaped,top,bottom,,P1,forward end",
      "P3,1,teak ply,18,794,490,800,473,rectangle,bottom right left,top,,,top",
      "P4,2,okoume ply,12,764,274,764,280,rectangle,bottom top,,,,lower shelf | upper shelf",
      "P5,2,teak ply,18,587,393,593,399,rectangle,bottom right top left,,,,aft door | forward door",
    ])
  })
}

test "the README's example runs as it's shown" with scenarios {
  with_tool(() => {
    write_file("locker.json", locker)
    expect readme.contains(concat(["```json\n", locker, "```"]))
    expect readme.contains("```\n{run_command("locker.json").stdout}```")
  })
}

test "bevels are flagged in the list, and described on standard error" with scenarios {
  with_tool(() => {
    write_file("step.json", step)
    list = listed([
      "P1,1,teak,20,500,265,500,250,rectangle,right top left,,bottom top,,tread",
      "P2,1,teak,20,500,200,500,200,rectangle,right left,,top,,riser",
      "P3,1,teak,12,400,520,400,500,rectangle,right top left,bottom,,,sloping back",
    ])
    notes = [
      `P1 "tread" edge 1 is mitered to "riser" at 45 degrees from square, `
        + "with the good face 20 mm longer",
      `P1 "tread" edge 3 butts against "sloping back" at 36.9 degrees from square, `
        + "from 100 to 500 mm along it, with the back face 15 mm longer",
      `P2 "riser" edge 3 is mitered to "tread" at 45 degrees from square, `
        + "with the good face 20 mm longer",
    ]
    stderr = notes.map(note => "cutlist: bevel: {note}\n").join("")
    expect run_command("step.json") == CommandResult { ..list, stderr }
  })
}

test "odd names and empty models make valid CSV" with scenarios {
  with_tool(() => {
    expect run_on([]) == listed([])
    expect run_on([Panel { ..shelf, id: `a, "b"` }]).stdout.ends_with(`,"a, ""b"""` + "\n")
    expect run_on([Panel { ..shelf, id: "=1+1" }]).stdout.contains("'=1+1")
  })
}

// A damaged model may still be a valid one, but it must never cause a panic.
test "a damaged model is listed or refused" (position: u16, new_byte: u8?) {
  var source = copy each(locker, galley, bulkheads)
  at = Int(position) % source.size
  if new_byte is some(byte) { source[at] = byte } else { _ = source.remove(at) }
  cabinet = model.read(source) catch _ { return }
  found = takeoff.of(cabinet, 20.0) catch _ { return }
  lines = cut_list.make(found.items, 0)
  _ = report.bevel_notes(found, lines)
  _ = report.warnings(found, lines)
  _ = report.oversize_notes(found.items, lines)
  _ = report.cutout_table(found, lines)
  expect report.list(found.items, lines).starts_with("label,")
}

test "the galley is listed as the README shows" with scenarios {
  with_tool(() => {
    write_file("galley.json", galley)
    expect run_command("galley.json") == listed([
      "P1,1,teak ply,18,794,517,800,500,rectangle with 1 cutout,bottom right left,top,,,worktop",
      "P2,1,teak ply,12,794,882,800,882,rectangle with 1 cutout,right left cutout,,,,front",
      "P3,1,teak ply,12,800,297,800,300,rectangle,bottom,,,,shelf",
    ])
    expect run_command("galley.json --cutouts") == cutout_rows([
      "P1,worktop,1,rectangle,200,100,400,300,200,100,400,300",
      "P2,front,1,rectangle,60,100,400,500,57,97,406,506",
    ])
  })
}

test "the bulkheads are listed as the README shows" with scenarios {
  with_tool(() => {
    write_file("bulkheads.json", bulkheads)
    list = listed([
      "P1,1,teak,18,1910,1220,1900,1220,rectangle,,,,,aft bulkhead",
      "P2,1,teak,18,2510,1220,2500,1220,rectangle,,,,,main bulkhead",
    ])
    expect run_command("bulkheads.json --margin 5")
      == CommandResult { ..list, stderr: oversize("P2 is 2510 x 1220") }
  })
}
