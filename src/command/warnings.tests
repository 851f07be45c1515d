// The warnings of slanted joints that get no bevel.
import random
import vectors { vec3 }
import server/scenarios
import ../edges { Treatment }
import ../fixtures { Placement, leaning, mirrored, modeled, moved, rectangle, turned }
import ../model { Panel }
import ../slab { Slab }
import ./helpers { any_end, any_slip, expect_joint, no_trim, run_on, with_tool }

test "a shelf that's drawn 2 mm out of line with a lining gets a warning" with scenarios {
  expect_joint(
    [
      modeled(
        "lining",
        12,
        [0, 1, 1],
        [1, 0, 0],
        [[0, 200, -200], [500, 200, -200], [500, -200, 200], [0, -200, 200]],
      ),
      modeled(
        "shelf",
        18,
        [0, 0, 1],
        [1, 0, 0],
        [[0, 0, 18], [500, 2, 18], [500, 300, 18], [0, 300, 18]],
      ),
    ],
    [
      "P1,1,teak,12,494,560,500,565.7,rectangle,bottom right top left,,,,lining",
      "P2,1,teak,18,494,294,500,300,shaped,bottom right top left,,,,shelf",
    ],
    [],
    [`P2 "shelf" edge 1 meets "lining" at 45 degrees from square, a slope of 18 mm`],
  )
}

fn level_board(id: Str) -> Panel {
  modeled(id, 18, [0, 0, 1], [1, 0, 0], [[0, 0, 18], [500, 0, 18], [500, 300, 18], [0, 300, 18]])
}

test "a lining that reaches only 3 mm up a shelf's edge gets a warning" with scenarios {
  expect_joint(
    [
      modeled(
        "lining",
        12,
        [0, 1, 1],
        [1, 0, 0],
        [[0, 200, -200], [500, 200, -200], [500, -3, 3], [0, -3, 3]],
      ),
      level_board("shelf"),
    ],
    [
      "P1,1,teak,12,494,282,500,287.1,rectangle,bottom right top left,,,,lining",
      "P2,1,teak,18,494,294,500,300,rectangle,bottom right top left,,,,shelf",
    ],
    [],
    [`P2 "shelf" edge 1 meets "lining" at 45 degrees from square, a slope of 18 mm`],
  )
}

test "a back that's centered on a seat's edge at a slant gets a warning on both" with scenarios {
  expect_joint(
    [
      modeled(
        "back",
        12,
        [0, 0.5, 0.866025],
        [1, 0, 0],
        [[0, 3, 14.196], [500, 3, 14.196], [500, -343.41, 214.196], [0, -343.41, 214.196]],
      ),
      level_board("seat"),
    ],
    [
      "P1,1,teak,12,494,394,500,400,rectangle,bottom right top left,,,,back",
      "P2,1,teak,18,494,294,500,300,rectangle,bottom right top left,,,,seat",
    ],
    [],
    [
      `P1 "back" edge 1 meets "seat" at 60 degrees from square, a slope of 20.8 mm`,
      `P2 "seat" edge 1 meets "back" at 60 degrees from square, a slope of 31.2 mm`,
    ],
  )
}

test "a front that's drawn 1 mm too far into a flush top gets a warning on both" with scenarios {
  expect_joint(
    [
      modeled(
        "front",
        12,
        [0, -0.866025, -0.5],
        [1, 0, 0],
        [[0, 200, -346.41], [500, 200, -346.41], [500, -0.5, 0.866], [0, -0.5, 0.866]],
      ),
      level_board("top"),
    ],
    [
      "P1,1,teak,12,494,395,500,401,rectangle,bottom right top left,,,,front",
      "P2,1,teak,18,494,294,500,300,rectangle,bottom right top left,,,,top",
    ],
    [],
    [
      `P1 "front" edge 3 meets "top" at 30 degrees from square, a slope of 6.9 mm`,
      `P2 "top" edge 1 meets "front" at 30 degrees from square, a slope of 10.4 mm`,
    ],
  )
}

test "a hull edge against a sloping lining gets its allowance and a warning" with scenarios {
  expect_joint(
    [
      modeled(
        "lining",
        12,
        [0, 0.5, 0.866025],
        [1, 0, 0],
        [[0, 173.205, -100], [500, 173.205, -100], [500, -173.205, 100], [0, -173.205, 100]],
      ),
      Panel { ..level_board("shelf"), hull_edges: [1] },
    ],
    [
      "P1,1,teak,12,494,394,500,400,rectangle,bottom right top left,,,,lining",
      "P2,1,teak,18,494,317,500,300,rectangle,right top left,bottom,,,shelf",
    ],
    [],
    [`P2 "shelf" edge 1 meets "lining" at 60 degrees from square, a slope of 31.2 mm`],
  )
}

test "warnings follow the bevels, by line, panel, edge and then the other panel" with scenarios {
  with_tool(() => {
    // The walls are a millimeter clear, apart from "exact". The shelves' outlines run clockwise.
    plain = rectangle("a", 600.0, 300.0)
    first = Panel { ..plain, outline: plain.outline.reversed() }
    clear = vec3(1.0, 0.0, 0.0)
    panels = [
      first,
      Panel { ..moved(first, vec3(0.0, 1000.0, 0.0)), id: "thin", thickness: 9.0 },
      Panel { ..moved(first, vec3(0.0, 2000.0, 0.0)), id: "b\n" },
      moved(leaning(30.0, "z", ys: (200.0, 2300.0)), clear),
      moved(leaning(45.0, "y", ys: (0.0, 100.0)), clear),
      moved(mirrored(leaning(15.0, "x", ys: (0.0, 300.0)), clear), vec3(599.0, 0.0, 0.0)),
      moved(Panel { ..first, id: "last" }, vec3(0.0, 3000.0, 0.0)),
      leaning(45.0, "exact", ys: (3000.0, 3300.0)),
    ]

    notes = run_on(panels, each("-", "- --edges")).stderr.lines()
    expect notes.map(note => note.cut_text(" at ").0).join("\n")
      == [
        `cutlist: bevel: P6 "last" edge 2 butts against "exact"`,
        `cutlist: check: P1 "a" edge 2 meets "z"`,
        `cutlist: check: P1 "a" edge 2 meets "y"`,
        `cutlist: check: P1 "a" edge 4 meets "x"`,
        `cutlist: check: P1 "b\n" edge 2 meets "z"`,
        `cutlist: check: P2 "thin" edge 2 meets "z"`,
      ].join("\n")
  })
}

// Whether the edge or the other slab has a bevel this far along the joint.
fn is_beveled_at(
  own: Slab,
  index: Size,
  distance: F64,
  other: Slab,
  found: [List<Treatment>],
) -> Bool {
  joint = own.facing.cross(other.facing)
  side = own.sides[index]
  here = own.point_in_space(side.start + side.direction() * distance, 0.0).dot(joint)
  for at, theirs in other.sides {
    for bevel in found[1][at].bevels {
      ends = [bevel.stretch.from, bevel.stretch.to].map(along => {
        other.point_in_space(theirs.start + theirs.direction() * along, 0.0).dot(joint)
      })

      if min(ends[0], ends[1]) <= here <= max(ends[0], ends[1]) { return true }
    }
  }

  found[0][index].bevels.any(bevel => bevel.stretch.from <= distance <= bevel.stretch.to)
}

// The rule for a warning, tried every quarter of a millimeter along an edge. `found` has this
// slab's treatments and then the other's. Returns none if it's too close to call.
fn needs_warning(own: Slab, index: Size, other: Slab, found: [List<Treatment>]) -> Bool? {
  side = own.sides[index]
  from_square = own.facing.dot(other.facing).abs().asin().to_degrees()
  from_parallel =
    own.direction_in_space(side.direction()).dot(other.facing).abs().asin().to_degrees()
  spare = min(min(from_square - 0.5, 85.0 - from_square), 5.0 - from_parallel)
  if spare < -0.01 { return false }
  if spare < 0.01 { return none }

  var surely = 0.0, maybe = 0.0, distance = 0.125
  while distance < side.length() {
    gap = fixtures.distance_through(other, own, side.start + side.direction() * distance)
    if gap <= 1.55 and not is_beveled_at(own, index, distance, other, found) {
      maybe += 0.25
      if gap <= 1.5 { surely += 0.25 }
    }

    distance += 0.25 * max((4.0 * (gap - 1.6)).floor(), 1.0)
  }

  if surely > 10.75 { true } else if maybe < 9.25 { false } else { none }
}

test "an edge gets a warning just where it meets a panel at a slant with no bevel" (
  seed: u32,
  placement: Placement,
) with scenarios {
  var rng = random.new(seed)
  with_tool(() => {
    for _ in 0..10 {
      fold = if rng.below(8) == 0 { 90.0 + any_slip(edit rng, 1.0) } else { 360.0 * rng.float() }
      folded = turned(any_end(edit rng, "b"), vec3(0.0, 1.0, 0.0), fold)
      skew = if rng.below(4) == 0 { 8.0 * rng.float() } else { 0.0 }
      pair = [any_end(edit rng, "a"), turned(folded, vec3(0.0, 0.0, 1.0), skew)].map(panel => {
        placement.of(panel)
      })

      result = run_on(pair, materials: no_trim)  // Trim would leave nothing of the narrowest.
      expect result.exit_code == 0
      expect run_on(pair.reversed(), materials: no_trim).stderr.count("check:")
        == result.stderr.count("check:")
      slabs = pair.map(panel => slab.lay_flat(panel))
      found = edges.survey(slabs)
      for (own, other) in [(0, 1), (1, 0)] {
        for index in 0..slabs[own].sides.size {
          is_needed =
            needs_warning(slabs[own], index, slabs[other], [found[own], found[other]]) else continue
          warning = "\"{pair[own].id}\" edge {slabs[own].edge_number(index)} meets "
          expect result.stderr.count(warning) == if is_needed { 1 } else { 0 }
        }
      }
    }
  })
}
