// Cutouts in the list, and the table that --cutouts writes.
import random
import vectors { vec3 }
import server/scenarios { CommandResult, run_command }
import ../fixtures { box, level, modeled, moved, pierced, rectangle, turned }
import ../model { Panel, Triple }
import ./helpers { any_end, cutout_rows, listed, no_trim, run_on, with_ply, with_tool }

test "a cutout changes no blank, and is named only for edges that it has" with scenarios {
  wedge = Panel { ..level("a", [(0.0, 0.0), (800.0, 0.0), (0.0, 600.0)]), hidden_edges: [1, 2, 3] }
  sink = pierced(wedge, box((50.0, 250.0), (50.0, 250.0)), hidden: true)
  with_tool(() => {
    expect run_on([sink]) == listed(["P1,1,teak,18,800,600,800,600,shaped with 1 cutout,,,,,a"])
    expect run_on([pierced(sink, box((300.0, 320.0), (50.0, 70.0)))])
      == listed(["P1,1,teak,18,800,600,800,600,shaped with 2 cutouts,cutout,,,,a"])
  })
}

// All that's written about a model's edges and joints.
fn joints_in(panels: [Panel]) -> List<Text> {
  result = run_on(panels, "- --edges", no_trim)
  expect result.exit_code == 0
  (result.stdout + result.stderr).lines().map(line => "{line}")
}

// A slit from the top's far end makes its opening a notch, whose rules are older.
test "a cutout gets and gives the finishes, bevels and warnings of a notch" (seed: u32)
    with scenarios {
  var rng = random.new(seed)
  with_tool(() => {
    for _ in 0..10 {
      // The opening's edge at x = 0 is the one that the other panel ends at, or passes.
      (low, high) = (10.0 - 60.0 * rng.float(), 20.0 + 100.0 * rng.float())
      opening: List<(F64, F64)> = [
        (600.0, 15.0),
        (600.0, low),
        (0.0, low),
        (0.0, high),
        (600.0, high),
        (600.0, 16.0),
      ]
      around: List<(F64, F64)> = [
        (900.0, 16.0),
        (900.0, 300.0),
        (-500.0, 300.0),
        (-500.0, -300.0),
        (900.0, -300.0),
        (900.0, 15.0),
      ]
      pair = [pierced(level("top", around), opening), level("top", around + opening)]
      fold = if rng.below(4) == 0 { 90.0 * F64(rng.below(4)) } else { 360.0 * rng.float() }
      folded = turned(any_end(edit rng, "b"), vec3(0.0, 1.0, 0.0), fold)
      other = moved(folded, vec3(0.0, 0.0, if rng.below(2) == 0 { 0.0 } else { -18.0 }))

      // Only edges 6 and 12 differ, since they either close the slit or run along it.
      found = pair.map(top => joints_in([top, other]).filter(line => {
        not line.starts_with("P1,top,6,") and not line.starts_with("P1,top,12,")
      }))

      expect found[0] == found[1]
    }
  })
}

test "--cutouts gives each opening, both finished and as it's sawn" with scenarios {
  var worktop = Panel { ..rectangle("worktop", 1200.0, 600.0), hull_edges: [3], hidden_edges: [11] }
  worktop = pierced(worktop, box((100.0, 500.0), (120.0, 480.0)), hidden: true)
  worktop = pierced(worktop, box((800.0, 1100.5), (150.0, 450.0)))
  worktop = pierced(worktop, [
    (710.0, 50.0),
    (730.0, 50.0),
    (740.0, 60.0),
    (740.0, 80.0),
    (730.0, 90.0),
    (710.0, 90.0),
    (700.0, 80.0),
    (700.0, 60.0),
  ])
  flat = pierced(rectangle("front", 600.0, 700.0), box((50.0, 450.0), (300.0, 600.0)))
  front = Panel { ..flat, material: "ply", thickness: 12.0, grain: [0.0, 1.0, 0.0] }
  panels = [
    moved(worktop, vec3(0.0, 0.0, 900.0)),
    moved(rectangle("plain", 300.0, 200.0), vec3(0.0, 0.0, 2000.0)),
    moved(turned(front, vec3(1.0, 0.0, 0.0), 90.0), vec3(0.0, -50.0, 0.0)),
  ]
  with_tool(() => {
    expect run_on(panels, "- --cutouts", with_ply) == cutout_rows([
      "P1,worktop,1,rectangle,100,120,400,360,100,120,400,360",
      "P1,worktop,2,rectangle,800,150,300.5,300,797,147,306.5,303",
      "P1,worktop,3,shaped,700,50,40,40,697,47,46,46",
      "P3,front,1,rectangle,300,150,300,400,298,148,304,404",
    ])
  })
}

test "a cutout's beveled edge is sawn at its longest face" with scenarios {
  top = rectangle("top", 800.0, 500.0)
  corners: List<Triple> = [[200, 0, 100], [600, 0, 100], [600, 300, -200], [200, 300, -200]]
  chute = modeled("chute", 12, [0, -1, -1], [1, 0, 0], corners)
  stderr = `cutlist: bevel: P1 "top" edge 5 butts against "chute" at 45 degrees from square, `
    + "with the back face 18 mm longer\n"
  with_tool(() => {
    for (far, row) in [
      (400.0, "P1,top,1,rectangle,200,100,400,300,197,118,406,285"),
      (110.0, "P1,top,1,rectangle,200,100,400,10,,,,"),
    ] {
      result = run_on([pierced(top, box((200.0, 600.0), (100.0, far))), chute], "- --cutouts")
      expect result.stdout == cutout_rows([row]).stdout and result.stderr.starts_with(stderr)
      if far == 400.0 {
        expect result == CommandResult { ..cutout_rows([row]), stderr }
      }
    }

    hatch = pierced(top, box((200.0, 600.0), (100.0, 400.0)))
    expect run_on([hatch, chute]).stdout.lines()[1]
      == "P1,1,teak,18,794,494,800,500,rectangle with 1 cutout,bottom right top left cutout,,cutout,,top"
  })
}

test "--cutouts goes by line, and gives each panel as it lies itself" with scenarios {
  door = pierced(rectangle("a", 600.0, 300.0), box((40.0, 70.0), (200.0, 240.0)))
  tilted =
    pierced(rectangle("b", 600.0, 300.0), [(50.0, 50.0), (90.0, 51.0), (90.0, 90.0), (50.0, 90.0)])
  turned_around = Panel { ..door, id: "c", grain: [-1.0, 0.0, 0.0] }
  panels = [door, moved(tilted, vec3(0.0, 0.0, 50.0)), moved(turned_around, vec3(0.0, 0.0, 100.0))]
  with_tool(() => {
    expect run_on(panels, "- --cutouts --margin 5", no_trim) == cutout_rows([
      "P1,a,1,rectangle,40,200,30,40,40,200,30,40",
      "P1,c,1,rectangle,530,60,30,40,530,60,30,40",
      "P2,b,1,shaped,50,50,40,40,50,50,40,40",
    ])
  })
}

test "--cutouts may have just its header, and can't go with --edges" with scenarios {
  with_tool(() => {
    expect run_command("shelf.json --cutouts") == cutout_rows([])
    both = run_command("shelf.json --cutouts --edges")
    expect both.exit_code == 2 and both.stdout == "" and both.stderr.contains("not both")
  })
}
