// Which edges the command lists as hidden or shown, and the table that --edges writes.
import vectors { vec3 }
import server/scenarios { CommandResult }
import ../fixtures { block, box, level, modeled, moved, pierced, rectangle, shelf, with_cutout }
import ../model { Panel, Triple }
import ./helpers { expect_joint, listed, run_on, with_tool }

test "--edges gives each edge as the model numbers it, seen from the good face" with scenarios {
  with_tool(() => {
    soffit = Panel { ..shelf, facing: [0, 0, -1], hull_edges: [3] }
    stdout = """
      label,panel,edge,from_x,from_y,to_x,to_y,finish,beveled
      P1,shelf,1,0,300,600,300,shown,no
      P1,shelf,2,600,300,600,0,shown,no
      P1,shelf,3,600,0,0,0,hull,no
      P1,shelf,4,0,0,0,300,shown,no

      """
    expect run_on([soffit], "- --edges") == CommandResult { stdout }
  })
}

test "--edges leaves out a repeated corner, and a hull mark outranks a hidden one" with scenarios {
  soffit = Panel {
    ..level("soffit", [(0, 0), (600, 0), (600, 300), (0, 200), (0, 0)]),
    facing: [0, 0, -1],
    hull_edges: [3],
    hidden_edges: [1, 3],
  }

  stdout = """
    label,panel,edge,from_x,from_y,to_x,to_y,finish,beveled
    P1,soffit,1,0,300,600,300,hidden,no
    P1,soffit,2,600,300,600,0,shown,no
    P1,soffit,3,600,0,0,100,hull,no
    P1,soffit,4,0,100,0,300,shown,no

    """
  with_tool(() => {
    expect run_on([soffit], "- --edges") == CommandResult { stdout }
  })
}

test "--edges lists a cutout's edges, which a divider or a mark can hide" with scenarios {
  slotted = pierced(rectangle("top", 800.0, 500.0), box((100.0, 118.0), (100.0, 400.0)))
  top = Panel {
    ..pierced(slotted, [(300.0, 100.0), (300.0, 400.0), (700.0, 400.0), (700.0, 100.0)]),
    hull_edges: [3],
    hidden_edges: [10],
  }

  divider = block("divider", vec3(100.0, 100.0, -200.0), vec3(118.0, 400.0, 150.0), 0)
  stdout = """
    label,panel,edge,from_x,from_y,to_x,to_y,finish,beveled
    P1,top,1,0,0,800,0,shown,no
    P1,top,2,800,0,800,500,shown,no
    P1,top,3,800,500,0,500,hull,no
    P1,top,4,0,500,0,0,shown,no
    P1,top,5,100,100,118,100,hidden,no
    P1,top,6,118,100,118,400,hidden,no
    P1,top,7,118,400,100,400,hidden,no
    P1,top,8,100,400,100,100,hidden,no
    P1,top,9,300,100,300,400,shown,no
    P1,top,10,300,400,700,400,hidden,no
    P1,top,11,700,400,700,100,shown,no
    P1,top,12,700,100,300,100,shown,no
    P2,divider,1,0,0,300,0,shown,no
    P2,divider,2,300,0,300,350,shown,no
    P2,divider,3,300,350,0,350,shown,no
    P2,divider,4,0,350,0,0,shown,no

    """
  with_tool(() => {
    expect run_on([top, divider], "- --edges") == CommandResult { stdout }
  })
}

test "a shelf behind an opening is lipped, even if only part of its edge is" with scenarios {
  opening: List<Triple> = [[100, 0, 300], [500, 0, 300], [500, 0, 600], [100, 0, 600]]
  front = modeled(
    "front",
    12,
    [0, -1, 0],
    [0, 0, 1],
    [[0, 0, 0], [600, 0, 0], [600, 0, 700], [0, 0, 700]],
  )
  shelves = [("low", 150), ("flush", 300), ("middle", 450), ("high", 605)].map(((name, z)) => {
    Panel { ..moved(shelf, vec3(0.0, 12.0, F64(z))), id: "{name} shelf", hidden_edges: [2, 3, 4] }
  })

  door = Panel { ..modeled("door", 12, [0, -1, 0], [0, 0, 1], opening), opens: true }
  panels = [with_cutout(front, opening), door] + shelves
  expect_joint(
    panels,
    [
      "P1,1,teak,12,694,594,700,600,rectangle with 1 cutout,bottom right top left cutout,,,,front",
      "P2,1,teak,12,294,394,300,400,rectangle,bottom right top left,,,,door",
      "P3,2,teak,18,600,300,600,300,rectangle,,,,,low shelf | flush shelf",
      "P4,2,teak,18,600,297,600,300,rectangle,bottom,,,,middle shelf | high shelf",
    ],
    [],
  )
}

test "a top's edge that's mitered to a door shows" with scenarios {
  door = modeled(
    "door",
    18,
    [0, -1, 0],
    [1, 0, 0],
    [[0, 0, 0], [500, 0, 0], [500, 0, -400], [0, 0, -400]],
  )
  expect_joint(
    [
      modeled(
        "top",
        18,
        [0, 0, 1],
        [1, 0, 0],
        [[0, 0, 0], [500, 0, 0], [500, 300, 0], [0, 300, 0]],
      ),
      Panel { ..door, opens: true },
    ],
    [
      "P1,1,teak,18,494,297,500,300,rectangle,bottom right top left,,bottom,,top",
      "P2,1,teak,18,494,397,500,400,rectangle,bottom right top left,,top,,door",
    ],
    [
      `P1 "top" edge 1 is mitered to "door" at 45 degrees from square, `
        + "with the good face 18 mm longer",
      `P2 "door" edge 1 is mitered to "top" at 45 degrees from square, `
        + "with the good face 18 mm longer",
    ],
  )
}

// A shelf between two ends that have these corners, as (y, z), and in front of a back.
fn locker_with(back: Panel, end: [(F64, F64)]) -> List<Panel> {
  ends = [("aft", 0.0, 1.0), ("fwd", 600.0, -1.0)].map(((id, x, facing)) => {
    modeled(id, 18, [facing, 0, 0], [0, 0, 1], end.map(((y, z)) => [x, y, z]))
  })

  [shelf, back, ends[0], ends[1]]
}

test "a shelf's ends are hidden where its bevel takes off what would stick out" with scenarios {
  outline: List<Triple> = [[-18, 200, -200], [618, 200, -200], [618, 400, 200], [-18, 400, 200]]
  back = modeled("back", 6, [0, -2, 1], [1, 0, 0], outline)
  expect_joint(
    locker_with(back, [(0, -200), (200, -200), (400, 200), (0, 200)]),
    [
      "P1,1,teak,18,600,297,600,300,rectangle,bottom,,top,,shelf",
      "P2,1,teak,6,630,442,636,447.2,rectangle,bottom right top left,,,,back",
      "P3,1,teak,18,394,396,400,400,shaped,right top left,,,P4,aft",
      "P4,1,teak,18,394,396,400,400,shaped,bottom right left,,,P3,fwd",
    ],
    [
      `P1 "shelf" edge 3 butts against "back" at 26.6 degrees from square, `
        + "with the good face 9 mm longer",
    ],
  )
}

test "a shelf's ends show where its bevel runs past the panels that cover them" with scenarios {
  outline: List<Triple> = [[-18, 500, -200], [618, 500, -200], [618, 100, 200], [-18, 100, 200]]
  back = modeled("back", 12, [0, -1, -1], [1, 0, 0], outline)
  expect_joint(
    locker_with(back, [(0, -400), (300, -400), (300, 0), (0, 0)]),
    [
      "P1,1,teak,18,594,315,600,300,rectangle,bottom right left,,top,,shelf",
      "P2,1,teak,12,630,560,636,565.7,rectangle,bottom right top left,,,,back",
      "P3,2,teak,18,394,294,400,300,rectangle,bottom right top left,,,,aft | fwd",
    ],
    [
      `P1 "shelf" edge 3 butts against "back" at 45 degrees from square, `
        + "with the back face 18 mm longer",
    ],
  )
}

test "a corner cupboard's mitered sides are hidden by a flush top and base" with scenarios {
  panels = [
    modeled("a", 18, [0, -1, 0], [0, 0, 1], [[0, 0, 0], [400, 0, 0], [400, 0, 700], [0, 0, 700]]),
    modeled(
      "b",
      18,
      [1, 1, 0],
      [0, 0, 1],
      [[400, 0, 0], [0, 400, 0], [0, 400, 700], [400, 0, 700]],
    ),
    modeled("c", 18, [-1, 0, 0], [0, 0, 1], [[0, 400, 0], [0, 0, 0], [0, 0, 700], [0, 400, 700]]),
    modeled("top", 18, [0, 0, 1], [1, 0, 0], [[0, 0, 718], [400, 0, 718], [0, 400, 718]]),
    modeled("base", 18, [0, 0, -1], [1, 0, 0], [[0, 0, -18], [400, 0, -18], [0, 400, -18]]),
  ]
  with_tool(() => {
    result = run_on(panels)
    expect CommandResult { ..result, stderr: "" } == listed([
      "P1,1,teak,18,700,400,700,400,rectangle,,,bottom top,P3,a",
      "P2,1,teak,18,700,566,700,565.7,rectangle,,,bottom top,,b",
      "P3,1,teak,18,700,400,700,400,rectangle,,,bottom top,P1,c",
      "P4,1,teak,18,390,390,400,400,shaped,bottom top left,,,P5,top",
      "P5,1,teak,18,390,390,400,400,shaped,bottom top left,,,P4,base",
    ])
    expect (result.stderr.lines().size, result.stderr.count("67.5 degrees")) == (6, 4)
  })
}

test "a panel covers an edge as it's drawn, even with wood that its miter removes" with scenarios {
  expect_joint(
    [
      Panel { ..moved(shelf, vec3(0.0, 0.0, 400.0)), id: "top", thickness: 12.0 },
      modeled(
        "side",
        25,
        [-1, 0, 0],
        [0, 0, 1],
        [[0, 0, 0], [0, 300, 0], [0, 300, 400], [0, 0, 400]],
      ),
      modeled(
        "back",
        6,
        [0, -1, 0],
        [1, 0, 0],
        [[25, 280, 0], [600, 280, 0], [600, 280, 388], [25, 280, 388]],
      ),
    ],
    [
      "P1,1,teak,12,597,294,600,300,rectangle,bottom right top,,left,,top",
      "P2,1,teak,25,397,294,400,300,rectangle,bottom right top left,,right,,side",
      "P3,1,teak,6,572,385,575,388,rectangle,bottom right,,,,back",
    ],
    [
      `P1 "top" edge 4 is mitered to "side" at 45 degrees from square, `
        + "with the good face 12 mm longer",
      `P2 "side" edge 3 is mitered to "top" at 45 degrees from square, `
        + "with the good face 25 mm longer",
    ],
  )
}
