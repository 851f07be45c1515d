// Which panels the command puts on one line, and how it describes their shape.
import csv
import random
import vectors { vec3 }
import server/scenarios { CommandResult }
import ../fixtures {
  Materials, Placement, box, level, mirrored, modeled, moved, rectangle, shelf, stacked,
}
import ../model { Material, Panel, Triple }
import ../slab { spatial }
import ./helpers {
  any_design, expect_joint, listed, locker_front, run_on, timber_yard, whole, with_ply, with_tool,
}

test "one sloping side makes a part shaped, whichever it is" with scenarios {
  with_tool(() => {
    for at in 0..4 {
      for axis in 0..2 {
        var panel = rectangle("a", 600.0, 300.0)
        panel.outline[at][axis] = (panel.outline[at][axis] - 1.0).abs()
        expect run_on([panel]).stdout.contains(",600,300,shaped,")
      }
    }
  })
}

test "a deeply notched left and right get a line each, and so do a U and a C" with scenarios {
  port_side: List<(F64, F64)> = [
    (0, 0),
    (500, 0),
    (500, 200),
    (300, 200),
    (300, 100),
    (200, 100),
    (200, 300),
    (400, 300),
    (400, 400),
    (100, 400),
    (100, 200),
    (0, 200),
  ]
  u: List<(F64, F64)> = [
    (0, 0),
    (1200, 0),
    (1200, 600),
    (900, 600),
    (900, 300),
    (600, 300),
    (600, 600),
    (0, 600),
  ]
  c: List<(F64, F64)> = [
    (0, 0),
    (1200, 0),
    (1200, 300),
    (600, 300),
    (600, 450),
    (1200, 450),
    (1200, 600),
    (0, 600),
  ]
  panels = [
    level("port", port_side),
    level("starboard", port_side.map(((x, y)) => (500.0 - x, y))),
    level("u", u),
    level("c", c),
    level("u again", u[..1] + [(450.0, 0.0)] + u[1..]),
  ]
  with_tool(() => {
    expect run_on(stacked(panels)) == listed([
      "P1,1,teak,18,494,394,500,400,shaped,bottom right top left,,,P2,port",
      "P2,1,teak,18,494,394,500,400,shaped,bottom right top left,,,P1,starboard",
      "P3,2,teak,18,1194,594,1200,600,shaped,bottom right top left,,,,u | u again",
      "P4,1,teak,18,1194,594,1200,600,shaped,bottom right top left,,,,c",
    ])
  })
}

test "openings make port and starboard fronts a mirrored pair" with scenarios {
  (port, starboard) = (box((60.0, 460.0), (80.0, 440.0)), box((840.0, 440.0), (80.0, 440.0)))
  fronts = [
    locker_front("port", "teak", [port, box((600.0, 800.0), (300.0, 440.0))]),
    locker_front("starboard", "teak", [starboard, box((300.0, 100.0), (300.0, 440.0))]),
    locker_front("port aft", "teak", [
      box((300.0, 100.0), (60.0, 200.0)),
      box((440.0, 840.0), (60.0, 420.0)),
    ]),
    locker_front("galley", "teak", [port, box((601.0, 801.0), (300.0, 440.0))]),
    locker_front("plain", "teak", []),
    locker_front("port liner", "ply", [port]),
    locker_front("starboard liner", "ply", [starboard]),
  ]
  with_two = "teak,12,894,494,900,500,rectangle with 2 cutouts,bottom right top left cutout"
  with_tool(() => {
    expect run_on(stacked(fronts), "-", with_ply) == listed([
      "P1,2,{with_two},,,P2,port | port aft",
      "P2,1,{with_two},,,P1,starboard",
      "P3,1,{with_two},,,,galley",
      "P4,1,teak,12,894,494,900,500,rectangle,bottom right top left,,,,plain",
      "P5,2,ply,12,896,496,900,500,rectangle with 1 cutout,bottom right top left cutout,,,,"
        + "port liner | starboard liner",
    ])
  })
}

// It leans at 45 degrees against a shelf's edge 3, and runs between two xs.
fn lining_board(id: Str, from: F64, to: F64) -> Panel {
  corners: List<Triple> = [[from, 200, -100], [to, 200, -100], [to, 400, 100], [from, 400, 100]]
  modeled(id, 12, [0, -1, 1], [1, 0, 0], corners)
}

test "shelves against a lining of three boards share a line" with scenarios {
  shelves = [("a", 0.0), ("b", 700.0), ("c", 1400.0)].map(((id, x)) => {
    Panel { ..moved(shelf, vec3(x, 0.0, 0.0)), id }
  })

  boards = [(1, 0.0, 400.0), (2, 400.0, 1600.0), (3, 1600.0, 2000.0)].map(((number, from, to)) => {
    lining_board("lining {number}", from, to)
  })

  notes = [
    ("a", 2, "from 0 to 200 mm along it, "),
    ("a", 1, "from 200 to 600 mm along it, "),
    ("b", 2, ""),
    ("c", 3, "from 0 to 400 mm along it, "),
    ("c", 2, "from 400 to 600 mm along it, "),
  ].map(((id, board, place)) => {
    "P1 \"{id}\" edge 3 butts against \"lining {board}\" at 45 degrees from square, "
      + "{place}with the good face 18 mm longer"
  })

  expect_joint(
    shelves + boards,
    [
      "P1,3,teak,18,594,297,600,300,rectangle,bottom right left,,top,,a | b | c",
      "P2,1,teak,12,397,277,400,282.8,rectangle,bottom top left,,,P4,lining 1",
      "P3,1,teak,12,1200,277,1200,282.8,rectangle,bottom top,,,,lining 2",
      "P4,1,teak,12,397,277,400,282.8,rectangle,bottom right top,,,P2,lining 3",
    ],
    notes,
  )
}

test "a hairline gap in a lining doesn't split a line, and one of 2 mm does" with scenarios {
  shelves = [("a", 0.0), ("b", 1000.0), ("c", 2000.0)].map(((id, x)) => {
    Panel { ..moved(shelf, vec3(x, 0.0, 0.0)), id }
  })

  boards = [
    ("whole", 0.0, 600.0),
    ("close 1", 1000.0, 1299.8),
    ("close 2", 1300.2, 1600.0),
    ("open 1", 2000.0, 2299.0),
    ("open 2", 2301.0, 2600.0),
  ].map(((id, from, to)) => Panel { ..lining_board(id, from, to), material: "ply" })
  with_tool(() => {
    result = run_on(shelves + boards, "-", timber_yard)
    expect CommandResult { ..result, stderr: "" } == listed([
      "P1,2,teak,18,594,297,600,300,rectangle,bottom right left,,top,,a | b",
      "P2,1,teak,18,594,297,600,300,rectangle,bottom right top left,,top,,c",
      "P3,1,ply,12,600,283,600,282.8,rectangle,bottom right top left,,,,whole",
      "P4,2,ply,12,300,283,299.8,282.8,rectangle,bottom top left,,,,close 1 | close 2",
      "P5,2,ply,12,299,283,299,282.8,rectangle,bottom right top left,,,,open 1 | open 2",
    ])
    expect result.stderr.contains(
      `P1 "b" edge 3 butts against "close 1" at 45 degrees from square, from 300.2 to 600 mm`
    )
  })
}

test "with two good faces, only beveled mirror images get a line each" with scenarios {
  shelves = [("port", 0.0), ("starboard", 1000.0)].map(((hand, x)) => {
    moved(Panel { ..shelf, id: "{hand} shelf" }, vec3(x, 0.0, 0.0))
  })

  linings = [("port", 0.0, 200.0), ("starboard", 1400.0, 1600.0)].map(((hand, from, to)) => {
    corners: List<Triple> = [[from, -100, -100], [to, -100, -100], [to, 100, 100], [from, 100, 100]]
    modeled("{hand} lining", 12, [0, 1, -1], [1, 0, 0], corners)
  })

  knees = [
    level("port knee", [(0, 0), (500, 0), (0, 200)]),
    level("starboard knee", [(1600, 0), (1100, 0), (1600, 200)]),
  ].map(knee => moved(knee, vec3(0.0, 0.0, 500.0)))
  panels = (shelves + linings + knees).map(panel => Panel { ..panel, material: "ply" })
  with_tool(() => {
    result = run_on(panels, "-", timber_yard)
    expect CommandResult { ..result, stderr: "" } == listed([
      "P1,1,ply,18,600,318,600,300,rectangle,bottom right top left,,bottom,P2,port shelf",
      "P2,1,ply,18,600,318,600,300,rectangle,bottom right top left,,bottom,P1,starboard shelf",
      "P3,2,ply,12,200,283,200,282.8,rectangle,bottom right top left,,,,port lining | starboard lining",
      "P4,2,ply,18,500,200,500,200,shaped,bottom top left,,,,port knee | starboard knee",
    ])
    expect result.stderr.contains(
      `P2 "starboard shelf" edge 1 butts against "starboard lining" at 45 degrees from square, `
        + "from 400 to 600 mm along it"
    )
  })
}

// How far a panel's corners spread in a direction.
fn spread(panel: Panel, direction: slab.Spatial) -> F64 {
  distances = panel.outline.map(corner => spatial(corner).dot(direction))
  (distances.max() else panic("it has corners")) - (distances.min() else panic("it has corners"))
}

type Design = Int where 0 <= it <= 1
data Instance { design: Design, is_mirrored: Bool, placement: Placement }
type Copies = List<Instance> where it.size <= 12

data Row {
  label: Text,
  quantity: Int,
  material: Text,
  length: F64,
  width: F64,
  mirror_of: Text,
  panels: List<Int>,
}

// Reads back the list for a model whose ids are numbers.
fn rows_for(panels: [Panel], materials: Materials) -> List<Row> {
  var rows = List<Row>()
  with_tool(() => {
    result = run_on(panels, "-", materials)
    expect result == CommandResult { stdout: result.stdout }
    rows = csv.rows(result.stdout, ',')[1..].map(cells => Row {
      label: cells[0],
      quantity: whole(cells[1]),
      material: cells[2],
      length: F64(whole(cells[4])),
      width: F64(whole(cells[5])),
      mirror_of: cells[12],
      panels: cells[13].split('|').map(id => whole(id.trim())),
    })
  })

  rows
}

// This goes from JSON to CSV, and works out what to expect from the panels as they lie in space.
test "the written list keeps the spec's rules, for any shapes" (seed: u32, copies: Copies)
    with scenarios {
  var rng = random.new(seed)
  designs = [any_design(edit rng), any_design(edit rng)]
  panels = List.filled_by(copies.size, at => {
    design = Panel { ..designs[copies[at].design], id: "{at}" }
    handed = if copies[at].is_mirrored { mirrored(design, vec3(0.6, 0.0, 0.8)) } else { design }
    moved(copies[at].placement.of(handed), vec3(70_000.0 * F64(at), 0.0, 0.0))
  })

  materials: Materials = [
    ("one face", Material { good_faces: 1, trim: 0.0 }),
    ("two faces", Material { good_faces: 2, trim: 0.0 }),
  ]
  rows = rows_for(panels, materials)
  expect rows.flat_map(row => row.panels).sorted() == List.filled_by(panels.size, at => at)
  for row in rows {
    expect row.quantity == row.panels.size
    for at in row.panels {
      (panel, grain) = (panels[at], spatial(panels[at].grain))
      (length, width) = (spread(panel, grain), spread(panel, spatial(panel.facing).cross(grain)))
      expect row.material == panel.material
      expect length - 0.15 <= row.length <= length + 1.25
      expect width - 0.15 <= row.width <= width + 1.25

      is_handed = panel.material == "one face"
      for other in rows {
        for partner in other.panels {
          is_same_design = copies[at].design == copies[partner].design
          is_pair =
            is_same_design and is_handed and copies[at].is_mirrored != copies[partner].is_mirrored
          expect (row.label == other.label) == (is_same_design and not is_pair)
          expect (row.mirror_of == other.label) == is_pair
        }
      }
    }
  }
}
