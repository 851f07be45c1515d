// The sizes of the command's blanks, and how they're kept within a sheet.
import csv
import random
import server/scenarios { CommandResult, run_command }
import ../fixtures { Materials, box, level, modeled, pierced, rectangle, shelf, stacked, teak }
import ../model { Material, Panel, Triple }
import ./helpers {
  any_design, cutout_rows, listed, oversize, run_on, timber_yard, whole, with_tool,
}

test "the options set the allowances" with scenarios {
  with_tool(() => {
    expect run_on([Panel { ..shelf, hull_edges: [3] }], "- --hull-allowance 35 --margin 2.5")
      == listed(["P1,1,teak,18,599,337,600,300,rectangle,bottom right left,top,,,shelf"])
    expect run_command("shelf.json --margin=-1").exit_code == 2
    expect run_command("shelf.json --hull-allowance nan").exit_code == 2
  })
}

fn unlipped(id: Str, length: F64, width: F64) -> Panel {
  Panel { ..rectangle(id, length, width), hidden_edges: [1, 2, 3, 4] }
}

test "the allowances go on a skewed grain and a sharp tip too" with scenarios {
  panels = [
    Panel { ..shelf, hull_edges: [3] },
    Panel { ..unlipped("brace", 1000.0, 100.0), grain: [4, 3, 0] },
    Panel {
      ..level("bow shelf", [(0, 0), (600, 0), (0, 340)]),
      hull_edges: [1],
      hidden_edges: [2, 3],
    },
  ]
  with_tool(() => {
    expect run_on(stacked(panels), "- --hull-allowance 35 --margin 2.5") == listed([
      "P1,1,teak,18,599,337,600,300,rectangle,bottom right left,top,,,shelf",
      "P2,1,teak,18,865,685,860,680,shaped,,,,,brace",
      "P3,1,teak,18,640,380,600,340,shaped,,bottom,,,bow shelf",
    ])
  })
}

test "a tab near a corner keeps its hull allowance" with scenarios {
  tab: List<(F64, F64)> = [(580, 0), (580, -25), (590, -25), (590, 0)]
  panel = Panel {
    ..level("bulkhead", [(0.0, 0.0)] + tab + [(600.0, 0.0), (1000.0, 300.0), (0.0, 300.0)]),
    hull_edges: [1, 2, 3, 4, 5],
    hidden_edges: [6, 7, 8],
  }

  with_tool(() => {
    expect run_on([panel])
      == listed(["P1,1,teak,18,1000,345,1000,325,shaped,,bottom right left,,,bulkhead"])
  })
}

test "an extra corner doesn't widen a lipped rectangle's blank" with scenarios {
  split = level("split", [(0, 0), (2000, 0), (2000, 5), (2000, 1260), (0, 1260)])
  panels =
    [split, rectangle("plain", 2000.0, 1260.0)].map(panel => Panel { ..panel, material: "iroko" })
  with_tool(() => {
    expect run_on(stacked(panels), "-", timber_yard) == listed([
      "P1,2,iroko,18,1960,1220,2000,1260,rectangle,bottom right top left,,,,split | plain",
    ])
  })
}

// The edges between these corners are on the hull, and the rest are hidden.
fn bulkhead(id: Str, hull: [(F64, F64)]) -> Panel {
  Panel {
    ..level(id, [(0.0, 0.0)] + hull + [(0.0, 1220.0)]),
    hull_edges: List.filled_by(hull.size - 1, at => at + 2),
    hidden_edges: [1, hull.size + 1, hull.size + 2],
  }
}

test "short edges near a corner don't make a blank larger than its sheet" with scenarios {
  // This is part of a circle, and leaves the bottom edge at 40 degrees.
  curve = List.filled_by(101, at => {
    angle = (40.0 + 0.4 * F64(at)).to_radians()
    radius = 1220.0 / ((40.0).to_radians().cos() - (80.0).to_radians().cos())
    (-723.98 + radius * angle.sin(), radius * ((40.0).to_radians().cos() - angle.cos()))
  })

  centers = [(1990.0, 10.0), (1990.0, 1250.0), (10.0, 1250.0), (10.0, 10.0)]
  rounded = List.filled_by(28, at => {
    (center, angle) = (centers[at / 7], F64(at / 7 * 90 + at % 7 * 15 - 90).to_radians())
    (center.0 + 10.0 * angle.cos(), center.1 + 10.0 * angle.sin())
  })

  panels = [
    bulkhead("straight", [(600.0, 0.0), (605.0, 5.0), (1820.0, 1220.0)]),
    bulkhead("curved", curve),
    Panel { ..level("worktop", rounded), material: "iroko" },
  ]
  with_tool(() => {
    expect run_on(stacked(panels), "- --margin 5", timber_yard) == listed([
      "P1,1,teak,18,1859,1220,1820,1220,shaped,,bottom,,,straight",
      "P2,1,teak,18,1335,1220,1304.2,1220,shaped,,bottom right,,,curved",
      "P3,1,iroko,18,1970,1220,2000,1260,shaped,bottom right top left,,,,worktop",
    ])
  })
}

test "a blank gives up as much of its margin as its sheet has no room for" with scenarios {
  with_tool(() => {
    panels = [
      unlipped("bulkhead", 1900.0, 1220.0),
      unlipped("sole", 2440.0, 1220.0),
      unlipped("berth side", 2436.0, 400.0),
      unlipped("settee back", 2430.0, 500.0),
      rectangle("shelf", 600.0, 300.0),
      Panel { ..unlipped("liner", 1900.0, 1220.0), material: "ply" },
    ]
    expect run_on(stacked(panels), "- --margin 5", timber_yard) == listed([
      "P1,1,teak,18,1910,1220,1900,1220,rectangle,,,,,bulkhead",
      "P2,1,teak,18,2440,1220,2440,1220,rectangle,,,,,sole",
      "P3,1,teak,18,2440,410,2436,400,rectangle,,,,,berth side",
      "P4,1,teak,18,2440,510,2430,500,rectangle,,,,,settee back",
      "P5,1,teak,18,604,304,600,300,rectangle,bottom right top left,,,,shelf",
      "P6,1,ply,18,1910,1230,1900,1220,rectangle,,,,,liner",
    ])
  })
}

test "a part has to fit its own material's sheet only without its lipping" with scenarios {
  with_tool(() => {
    panels = [
      rectangle("table", 1500.0, 1226.0),
      Panel { ..unlipped("berth top", 3100.0, 1225.0), material: "okoume" },
      Panel { ..rectangle("partition", 2000.0, 1532.0), material: "okoume", hidden_edges: [1] },
    ]
    expect run_on(stacked(panels), "- --margin 5", timber_yard) == listed([
      "P1,1,teak,18,1504,1220,1500,1226,rectangle,bottom right top left,,,,table",
      "P2,1,okoume,18,3100,1235,3100,1225,rectangle,,,,,berth top",
      "P3,1,okoume,18,2006,1530,2000,1532,rectangle,right top left,,,,partition",
    ])
  })
}

// The lining leans at 45 degrees, so the shelf needs 18 mm more width than it's drawn.
fn beveled_shelf(width: Int, hull_edges: [Int] = []) -> List<Panel> {
  lining: List<Triple> = [[0, 200, 200], [500, 200, 200], [500, -200, -200], [0, -200, -200]]
  [
    Panel { ..rectangle("shelf", 500.0, F64(width)), hull_edges },
    modeled("lining", 12, [0, 1, -1], [1, 0, 0], lining),
  ]
}

test "none of a bevel's wood is given up to fit a sheet" with scenarios {
  with_tool(() => {
    for (width, blank) in [(1205, "504,1220"), (1206, "504,1231")] {
      result = run_on(beveled_shelf(width), "- --margin 5", teak(sheet: [2440, 1220]))
      expect result.stdout.lines()[1]
        == "P1,1,teak,18,{blank},500,{width},rectangle,right top left,,bottom,,shelf"
      expect result.stderr.ends_with(oversize("P1 is 504 x 1231")) == (width == 1206)
    }
  })
}

test "a part that's longer than its sheet keeps its margin that way, with a note" with scenarios {
  with_tool(() => {
    list = listed([
      "P1,1,teak,18,604,304,600,300,rectangle,bottom right top left,,,,shelf",
      "P2,1,teak,18,2510,1220,2500,1220,rectangle,,,,,bulkhead",
    ])
    panels = [rectangle("shelf", 600.0, 300.0), unlipped("bulkhead", 2500.0, 1220.0)]
    expect run_on(stacked(panels), "- --margin 5", timber_yard)
      == CommandResult { ..list, stderr: oversize("P2 is 2510 x 1220") }
  })
}

test "a line gets one note if any of its panels is too large" with scenarios {
  with_tool(() => {
    leaves = [rectangle("port leaf", 1500.0, 1226.0), rectangle("starboard leaf", 1500.0, 1226.1)]
    list = listed([
      "P1,2,teak,18,1504,1231,1500,1226,rectangle,bottom right top left,,,,port leaf | starboard leaf",
    ])
    expect run_on(stacked(leaves), "- --margin 5", timber_yard)
      == CommandResult { ..list, stderr: oversize("P1 is 1504 x 1231") }
  })
}

test "a blank isn't turned to fit its sheet" with scenarios {
  with_tool(() => {
    door = rectangle("door", 1500.0, 1000.0)
    list = listed([
      "P1,1,teak,18,1494,994,1500,1000,rectangle,bottom right top left,,,,door",
      "P2,1,teak,18,994,1494,1000,1500,rectangle,bottom right top left,,,,wide front",
    ])
    panels = [door, Panel { ..door, id: "wide front", grain: [0.0, 1.0, 0.0] }]
    expect run_on(stacked(panels), "-", timber_yard)
      == CommandResult { ..list, stderr: oversize("P2 is 994 x 1494") }
  })
}

test "a blank that's too large both ways gets one note, with any table" with scenarios {
  with_tool(() => {
    worktop = pierced(rectangle("worktop", 2600.0, 1300.0), box((200.0, 600.0), (100.0, 400.0)))
    stderr = oversize("P1 is 2594 x 1294")
    table = cutout_rows(["P1,worktop,1,rectangle,200,100,400,300,197,97,406,306"])
    expect run_on([worktop], "- --cutouts", timber_yard) == CommandResult { ..table, stderr }
    expect run_on([worktop], "- --edges", timber_yard)
      == CommandResult { ..run_on([worktop], "- --edges"), stderr }
  })
}

test "oversize notes come in the list's order, after the bevels and warnings" with scenarios {
  with_tool(() => {
    // A hull edge gets a warning in place of its bevel.
    on_hull = beveled_shelf(300, hull_edges: [1])
    for (panels, width, kind) in [(beveled_shelf(300), 315, "bevel"), (on_hull, 317, "check")] {
      without = run_on(panels)
      expect without.stderr.starts_with("cutlist: {kind}: P1")
      notes = ["P1 is 494 x {width}", "P2 is 494 x 560"].map(
        line => "cutlist: oversize: {line}, but a sheet of \"teak\" is 500 x 300\n"
      )
      expect run_on(panels, materials: teak(sheet: [500, 300]))
        == CommandResult { ..without, stderr: without.stderr + notes.join("") }
    }
  })
}

test "a material's name can't break its note over two lines" with scenarios {
  with_tool(() => {
    name = "a \"b\"\nc"
    materials: Materials = [(name, Material { good_faces: 1, trim: 3.0, sheet: [500, 300] })]
    expect run_on([Panel { ..shelf, material: name }], "-", materials).stderr
      == `cutlist: oversize: P1 is 594 x 294, but a sheet of "a \"b\"\nc" is 500 x 300` + "\n"
  })
}

fn cells_of(result: CommandResult) -> List<List<Text>> { csv.rows(result.stdout, ',') }

// This works out what to expect from the lists that the same model gets with no sheet.
test "a sheet takes only margin, and every blank that's still larger has a note" (seed: u32)
    with scenarios {
  var rng = random.new(seed)
  designs = List.filled_by(3, _ => Panel { ..any_design(edit rng), material: "teak" })
  panels = stacked(List.filled_by(5, at => {
    Panel { ..designs[rng.below(3)], id: "{at}", hull_edges: [1 + at % 2] }
  }))

  arguments = "- --margin {F64(rng.below(100)) / 10.0}"
  with_tool(() => {
    (bare, before) = (cells_of(run_on(panels)), cells_of(run_on(panels, arguments)))

    // Each of the sheet's sizes is close to one of the blanks'.
    sheet =
      [4, 5].map(column => whole(bare[1 + rng.below(bare.size - 1)][column]) + rng.below(9) - 2)
    var rows = copy before, stderr = ""
    for at in 1..rows.size {
      var is_oversize = false
      for way, limit in sheet {
        if whole(bare[at][4 + way]) > limit {
          is_oversize = true
        } else if whole(before[at][4 + way]) > limit {
          rows[at][4 + way] = "{limit}"
        }
      }

      if is_oversize {
        stderr.add("cutlist: oversize: P{at} is {rows[at][4]} x {rows[at][5]}, ")
        stderr.add("but a sheet of \"teak\" is {sheet[0]} x {sheet[1]}\n")
      }
    }

    result = run_on(panels, arguments, teak(sheet: [sheet[0], sheet[1]]))
    expect (result.exit_code, cells_of(result), result.stderr) == (0, rows, stderr)
  })
}
