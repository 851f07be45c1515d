// The bevels that the command lists and reports.
import vectors { vec3 }
import server/scenarios
import ../fixtures { leaning, level, modeled, moved, rectangle, with_cutout }
import ../model { Panel, Triple }
import ./helpers { cutout_rows, expect_joint, run_on, with_tool }

test "a bevel on half of a side is in both tables" with scenarios {
  with_tool(() => {
    split = level("a", [(0.0, 0.0), (600.0, 0.0), (600.0, 150.0), (600.0, 300.0), (0.0, 300.0)])
    panels = [
      split,
      leaning(0.0, "upright", ys: (0.0, 150.0)),
      leaning(15.0, "leaning", ys: (150.0, 300.0)),
    ]
    expect run_on(panels).stdout.lines()[1]
      == "P1,1,teak,18,602,294,600,300,rectangle,bottom top left,,right,,a"
    expect run_on(panels, "- --edges").stdout.lines()[2..4].join("\n")
      == "P1,a,2,600,0,600,150,hidden,no\nP1,a,3,600,150,600,300,hidden,yes"
  })
}

test "each panel's bevel is placed from the start of its edge, as the model runs" with scenarios {
  with_tool(() => {
    counterclockwise = rectangle("a", 600.0, 300.0)
    clockwise = Panel { ..counterclockwise, outline: counterclockwise.outline.reversed() }
    for (panel, from, to, place) in [
      (counterclockwise, 1.0, 300.0, "1 to 300"),
      (counterclockwise, 0.0, 299.0, "0 to 299"),
      (clockwise, 50.0, 200.0, "100 to 250"),
    ] {
      panels = [
        panel,
        Panel { ..moved(panel, vec3(0.0, 1000.0, 0.0)), id: "b" },
        leaning(45.0, "w", ys: (from, to)),
        leaning(45.0, "x", ys: (from + 1000.0, to + 1000.0)),
      ]
      expect run_on(panels).stderr
        == [("a", "w"), ("b", "x")]
          .map(((id, other)) => {
            "cutlist: bevel: P1 \"{id}\" edge 2 butts against \"{other}\" at 45 degrees from square, "
              + "from {place} mm along it, with the back face 18 mm longer\n"
          })
          .join("")
    }
  })
}

test "a top that's flush with a leaning front is square, and lipped all around" with scenarios {
  expect_joint(
    [
      modeled(
        "front",
        12,
        [0, -1, -1],
        [1, 0, 0],
        [[0, 0, 0], [500, 0, 0], [500, -300, 300], [0, -300, 300]],
      ),
      modeled(
        "top",
        18,
        [0, 0, 1],
        [1, 0, 0],
        [[0, -300, 318], [500, -300, 318], [500, 0, 318], [0, 0, 318]],
      ),
    ],
    [
      "P1,1,teak,12,494,422,500,424.3,rectangle,bottom right left,,top,,front",
      "P2,1,teak,18,494,294,500,300,rectangle,bottom right top left,,,,top",
    ],
    [
      `P1 "front" edge 3 butts against "top" at 45 degrees from square, `
        + "with the good face 12 mm longer",
    ],
  )
}

test "a top with its good face down is square over a thin, flared back" with scenarios {
  expect_joint(
    [
      modeled(
        "top",
        18,
        [0, 0, -1],
        [1, 0, 0],
        [[0, -300, 400], [500, -300, 400], [500, 100, 400], [0, 100, 400]],
      ),
      modeled(
        "back",
        9,
        [0, -4, -3],
        [1, 0, 0],
        [[0, 0, 0], [500, 0, 0], [500, -300, 400], [0, -300, 400]],
      ),
    ],
    [
      "P1,1,teak,18,494,394,500,400,rectangle,bottom right top left,,,,top",
      "P2,1,teak,9,494,497,500,500,rectangle,bottom right left,,top,,back",
    ],
    [
      `P2 "back" edge 3 butts against "top" at 36.9 degrees from square, `
        + "with the good face 6.7 mm longer",
    ],
  )
}

test "a corner cupboard's sides are square, and its front is beveled to both" with scenarios {
  expect_joint(
    [
      modeled(
        "long side",
        18,
        [1, 0, 0],
        [0, 0, 1],
        [[0, -18, 0], [0, 400, 0], [0, 400, 600], [0, -18, 600]],
      ),
      modeled(
        "short side",
        18,
        [0, 1, 0],
        [0, 0, 1],
        [[0, 0, 0], [400, 0, 0], [400, 0, 600], [0, 0, 600]],
      ),
      modeled(
        "front",
        12,
        [1, 1, 0],
        [0, 0, 1],
        [[400, 0, 0], [0, 400, 0], [0, 400, 600], [400, 0, 600]],
      ),
    ],
    [
      "P1,1,teak,18,594,412,600,418,rectangle,bottom right top left,,,,long side",
      "P2,1,teak,18,594,397,600,400,rectangle,right top left,,,,short side",
      "P3,1,teak,12,594,566,600,565.7,rectangle,right left,,bottom top,,front",
    ],
    [
      `P3 "front" edge 2 butts against "long side" at 45 degrees from square, `
        + "with the good face 12 mm longer",
      `P3 "front" edge 4 butts against "short side" at 45 degrees from square, `
        + "with the good face 12 mm longer",
    ],
  )
}

test "a top is square over a front that leans by 53 degrees" with scenarios {
  expect_joint(
    [
      modeled(
        "front",
        12,
        [0, -3, -4],
        [1, 0, 0],
        [[0, 0, 0], [500, 0, 0], [500, -400, 300], [0, -400, 300]],
      ),
      modeled(
        "top",
        18,
        [0, 0, 1],
        [1, 0, 0],
        [[0, -400, 318], [500, -400, 318], [500, -100, 318], [0, -100, 318]],
      ),
    ],
    [
      "P1,1,teak,12,494,497,500,500,rectangle,bottom right left,,top,,front",
      "P2,1,teak,18,494,294,500,300,rectangle,bottom right top left,,,,top",
    ],
    [
      `P1 "front" edge 3 butts against "top" at 53.1 degrees from square, `
        + "with the good face 16 mm longer",
    ],
  )
}

test "a top that overhangs a leaning front a little is square" with scenarios {
  expect_joint(
    [
      modeled(
        "front",
        12,
        [0, -1, -1],
        [1, 0, 0],
        [[0, 0, 0], [500, 0, 0], [500, -300, 300], [0, -300, 300]],
      ),
      modeled(
        "top",
        25,
        [0, 0, 1],
        [1, 0, 0],
        [[0, -305, 325], [500, -305, 325], [500, 0, 325], [0, 0, 325]],
      ),
    ],
    [
      "P1,1,teak,12,494,422,500,424.3,rectangle,bottom right left,,top,,front",
      "P2,1,teak,25,494,299,500,305,rectangle,bottom right top left,,,,top",
    ],
    [
      `P1 "front" edge 3 butts against "top" at 45 degrees from square, `
        + "with the good face 12 mm longer",
    ],
  )
}

test "a shelf is beveled against a wall that meets only part of its thickness" with scenarios {
  expect_joint(
    [
      modeled(
        "shelf",
        18,
        [0, 0, 1],
        [1, 0, 0],
        [[0, 0, 0], [500, 0, 0], [500, 300, 0], [0, 300, 0]],
      ),
      modeled(
        "wall",
        12,
        [0, 4, 3],
        [1, 0, 0],
        [[0, 150, -218], [500, 150, -218], [500, -4.5, -12], [0, -4.5, -12]],
      ),
    ],
    [
      "P1,1,teak,18,494,311,500,300,rectangle,bottom right top left,,bottom,,shelf",
      "P2,1,teak,12,494,252,500,257.5,rectangle,bottom right top left,,,,wall",
    ],
    [
      `P1 "shelf" edge 1 butts against "wall" at 36.9 degrees from square, `
        + "with the good face 13.5 mm longer",
    ],
  )
}

test "both slots of a slanted halving joint are beveled" with scenarios {
  expect_joint(
    [
      modeled(
        "rib",
        12,
        [0, -1, 0],
        [1, 0, 0],
        [
          [-200, 0, 0],
          [215, 0, 0],
          [215, 0, 200],
          [15, 0, 200],
          [15, 0, 100],
          [0, 0, 100],
          [0, 0, 200],
          [-200, 0, 200],
        ],
      ),
      modeled(
        "rail",
        12,
        [-4, 3, 0],
        [3, 4, 0],
        [
          [-120, -160, 200],
          [129, 172, 200],
          [129, 172, 0],
          [9, 12, 0],
          [9, 12, 100],
          [0, 0, 100],
          [0, 0, 0],
          [-120, -160, 0],
        ],
      ),
    ],
    ["P1,2,teak,12,409,194,415,200,shaped,bottom right top left,,right left,,rib | rail"],
    [
      `P1 "rib" edge 4 butts against "rail" at 36.9 degrees from square, `
        + "with the good face 9 mm longer",
      `P1 "rib" edge 6 butts against "rail" at 36.9 degrees from square, `
        + "with the back face 9 mm longer",
      `P1 "rail" edge 4 butts against "rib" at 36.9 degrees from square, `
        + "with the good face 9 mm longer",
      `P1 "rail" edge 6 butts against "rib" at 36.9 degrees from square, `
        + "with the back face 9 mm longer",
    ],
  )
}

test "a top that's mitered to a fascia is also beveled where it meets a lining" with scenarios {
  expect_joint(
    [
      modeled(
        "top",
        18,
        [0, 0, 1],
        [1, 0, 0],
        [[0, 0, 18], [500, 0, 18], [500, 300, 18], [0, 300, 18]],
      ),
      modeled(
        "fascia",
        18,
        [0, -1, 0],
        [1, 0, 0],
        [[0, 0, 18], [200, 0, 18], [200, 0, -82], [0, 0, -82]],
      ),
      modeled(
        "lining",
        12,
        [0, 1, 1],
        [1, 0, 0],
        [[250, 200, -200], [500, 200, -200], [500, -200, 200], [250, -200, 200]],
      ),
    ],
    [
      "P1,1,teak,18,494,315,500,300,rectangle,bottom right top left,,bottom,,top",
      "P2,1,teak,18,194,97,200,100,rectangle,bottom right left,,top,,fascia",
      "P3,1,teak,12,244,560,250,565.7,rectangle,bottom right top left,,,,lining",
    ],
    [
      `P1 "top" edge 1 is mitered to "fascia" at 45 degrees from square, `
        + "from 0 to 200 mm along it, with the good face 18 mm longer",
      `P1 "top" edge 1 butts against "lining" at 45 degrees from square, `
        + "from 250 to 500 mm along it, with the good face 18 mm longer",
      `P2 "fascia" edge 1 is mitered to "top" at 45 degrees from square, `
        + "with the good face 18 mm longer",
    ],
  )
}

test "a shelf is beveled against a lining that leans by 0.7 degrees" with scenarios {
  expect_joint(
    [
      modeled(
        "lining",
        12,
        [0, 0.999925, 0.012217],
        [1, 0, 0],
        [
          [0, 2.443, -199.985],
          [500, 2.443, -199.985],
          [500, -2.443, 199.985],
          [0, -2.443, 199.985],
        ],
      ),
      modeled(
        "shelf",
        18,
        [0, 0, 1],
        [1, 0, 0],
        [[0, 0, 18], [500, 0, 18], [500, 300, 18], [0, 300, 18]],
      ),
    ],
    [
      "P1,1,teak,12,494,394,500,400,rectangle,bottom right top left,,,,lining",
      "P2,1,teak,18,494,298,500,300,rectangle,right top left,,bottom,,shelf",
    ],
    [
      `P2 "shelf" edge 1 butts against "lining" at 0.7 degrees from square, `
        + "with the good face 0.2 mm longer",
    ],
  )
}

test "a shelf is beveled to either side of an opening, and not across it" with scenarios {
  corners: List<Triple> = [[0, 200, -200], [600, 200, -200], [600, -200, 200], [0, -200, 200]]
  opening: List<Triple> = [[100, 100, -100], [450, 100, -100], [450, -100, 100], [100, -100, 100]]
  expect_joint(
    [
      with_cutout(modeled("front", 12, [0, 1, 1], [1, 0, 0], corners), opening),
      modeled(
        "shelf",
        18,
        [0, 0, -1],
        [1, 0, 0],
        [[0, 0, 0], [600, 0, 0], [600, 300, 0], [0, 300, 0]],
      ),
    ],
    [
      "P1,1,teak,12,594,560,600,565.7,rectangle with 1 cutout,bottom right top left cutout,,,,front",
      "P2,1,teak,18,594,315,600,300,rectangle,bottom right top left,,top,,shelf",
    ],
    [
      `P2 "shelf" edge 1 butts against "front" at 45 degrees from square, `
        + "from 450 to 600 mm along it, with the back face 18 mm longer",
      `P2 "shelf" edge 1 butts against "front" at 45 degrees from square, `
        + "from 0 to 100 mm along it, with the back face 18 mm longer",
    ],
  )
}

test "an opening or a notch that ends level with a mitered top gets no miter" with scenarios {
  tops = [("top", 0.0), ("lintel", 1000.0)].map(((id, y)) => {
    moved(rectangle(id, 600.0, 400.0), vec3(0.0, y, 500.0))
  })

  front = with_cutout(
    modeled(
      "front",
      18,
      [0, -1, 0],
      [1, 0, 0],
      [[0, 0, 0], [600, 0, 0], [600, 0, 500], [0, 0, 500]],
    ),
    [[100, 0, 100], [500, 0, 100], [500, 0, 482], [100, 0, 482]],
  )
  notched: List<Triple> = [
    [0, 1000, 0],
    [100, 1000, 0],
    [100, 1000, 482],
    [500, 1000, 482],
    [500, 1000, 0],
    [600, 1000, 0],
    [600, 1000, 500],
    [0, 1000, 500],
  ]
  panels = [tops[0], front, tops[1], modeled("doorway", 18, [0, -1, 0], [1, 0, 0], notched)]
  miters = [
    `P1 "top" edge 1 is mitered to "front"`,
    `P1 "lintel" edge 1 is mitered to "doorway"`,
    `P2 "front" edge 3 is mitered to "top"`,
    `P3 "doorway" edge 7 is mitered to "lintel"`,
  ]
  notes = miters.map(miter => "{miter} at 45 degrees from square, with the good face 18 mm longer")
  expect_joint(
    panels,
    [
      "P1,2,teak,18,594,397,600,400,rectangle,right top left,,bottom,,top | lintel",
      "P2,1,teak,18,594,497,600,500,rectangle with 1 cutout,bottom right left cutout,,top,,front",
      "P3,1,teak,18,594,497,600,500,shaped,bottom right left,,top,,doorway",
    ],
    notes,
  )
  with_tool(() => {
    expect run_on(panels, "- --cutouts").stdout
      == cutout_rows(["P2,front,1,rectangle,100,100,400,382,97,97,406,388"]).stdout
  })
}
