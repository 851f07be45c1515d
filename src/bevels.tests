import random
import vectors { vec3 }
import ./edges { Finish }
import ./fixtures { Placement, block, leaning, level, mirrored, moved, rectangle, shelf, turned }
import ./joints {
  Lean, edge_of, first_item, first_length, folded, is_in_bay, leaning_between, seamed_wall,
  stepped_wall, stretches_against,
}
import ./matching
import ./model { Panel }
import ./part

fn first_part(panels: [Panel]) -> part.Part { first_item(panels).part }

test "the blank reaches the wall on both faces" {
  // At 45 degrees, one face is longer than the other by the shelf's thickness.
  expect first_length([shelf, leaning(45.0)]) == 618
  expect first_length([shelf, leaning(-45.0)]) == 600
  expect first_length([shelf, leaning(-45.0, x: 618.0)]) == 618
  expect first_length([shelf, leaning(-45.0, x: 609.0)]) == 609
}

test "an edge against two walls reaches the one that leans more" {
  // 18 mm of thickness adds 0.9 mm at 3 degrees, and 14.6 mm at 39.
  (near, far) = each((3.0, 39.0), (39.0, 3.0))
  walls = [leaning(near, ys: (0.0, 150.0)), leaning(far, ys: (150.0, 300.0))]
  expect edge_of([shelf] + walls, 0, 1) == (:hidden, [near, far])
  expect first_length([shelf] + walls) == 615
}

test "half of a straight side keeps its bevel, wherever the outline starts" {
  corners: List<(F64, F64)> = [
    (0.0, 0.0),
    (600.0, 0.0),
    (600.0, 150.0),
    (600.0, 300.0),
    (0.0, 300.0),
  ]
  first = each(0..5)
  split = level("shelf", corners[first..] + corners[..first])
  (near, far) = each((0.0, 15.0), (15.0, 0.0))
  walls = [leaning(near, ys: (0.0, 150.0)), leaning(far, ys: (150.0, 300.0))]
  measured = first_part([split] + walls)
  expect measured.edges.count(edge => edge.finish == :hidden) == 2
  expect measured.edges.filter(edge => not edge.bevels.is_empty()).map(edge => edge.start.y)
    == [if near > 0.0 { 0 } else { 1500 }]
}

test "a bevel is found on an edge that shows in part, or that meets a door" {
  expect edge_of([shelf, leaning(15.0, ys: (0.0, 100.0))], 0, 1) == (:shown, [15.0])
  expect edge_of([shelf, Panel { ..leaning(15.0), opens: true }], 0, 1) == (:shown, [15.0])
}

test "the wood that a bevel adds hides the edge below it" {
  // This runs up to the wall beneath the shelf, so its top edge passes under the wedge.
  support = Panel {
    ..block("support", vec3(0.0, 100.0, -100.0), vec3(600.0, 118.0, -18.0), 1),
    outline: [
      [0.0, 118.0, -18.0],
      [618.0, 118.0, -18.0],
      [700.0, 118.0, -100.0],
      [0.0, 118.0, -100.0],
    ],
  }

  expect edge_of([support, shelf, leaning(45.0)], 0, 0) == (:hidden, [])
  expect edge_of([support, shelf], 0, 0) == (:shown, [])
}

test "parts are identical only if their bevels are" {
  beveled = first_part([shelf, leaning(15.0)])
  expect matching.is_identical(beveled, beveled)
  for degrees in [0.0, 20.0, -15.0] {
    expect not matching.is_identical(beveled, first_part([shelf, leaning(degrees)]))
  }
}

test "beveled mirror images are a pair, even with two good faces" {
  panels = [shelf, leaning(15.0, ys: (0.0, 100.0))]
  image = first_part(panels.map(panel => mirrored(panel, vec3(0.0, 1.0, 0.0))))
  expect matching.is_mirror_image(first_part(panels), image)
  expect not matching.is_identical(first_part(panels), image)
}

test "a beveled edge shows if the wall stops partway through its thickness" (placement: Placement) {
  degrees = each(-60.0, -15.0, 15.0, 60.0)
  (low, high, finish) = each(
    (-200.0, -6.0, Finish.shown),
    (-12.0, 200.0, Finish.shown),
    (-200.0, 0.0, Finish.hidden),
    (-18.0, 200.0, Finish.hidden),
  )
  panels = [shelf, leaning_between(degrees, low, high)].map(panel => placement.of(panel))
  expect edge_of(panels, 0, 1) == (finish, [degrees])
}

test "bevels are in order along their edge, and may be a millimeter long" {
  far = leaning(30.0, ys: (200.0, 300.0))
  expect edge_of([shelf, far, leaning(15.0, ys: (0.0, 1.0))], 0, 1) == (:shown, [15.0, 30.0])
}

// Walls of any slant and height, whose planes all pass through or near the shelf's edge 2.
fn any_walls(edit rng: random.Rng) -> List<Panel> {
  var walls = List<Panel>()
  for _ in 0..1 + rng.below(3) {
    (degrees, low) = (170.0 * rng.float() - 85.0, 40.0 * rng.float() - 35.0)
    wall = leaning_between(degrees, low, low + 2.0 + 40.0 * rng.float())
    offset = vec3(0.0, 200.0 * rng.float() - 100.0, 22.0 * rng.float() - 11.0)
    walls.push(Panel { ..moved(wall, offset), id: "wall {walls.size}" })
  }

  walls
}

test "turning a model changes no edge's finish or bevels" (seed: u32) {
  var rng = random.new(seed)
  for _ in 0..20 {
    panels = [shelf] + any_walls(edit rng)
    angle = 360.0 * rng.float()
    askew = panels.map(panel => turned(panel, vec3(0.48, 0.6, 0.64), angle))
    for at in 0..panels.size {
      for index in 0..4 {
        expect edge_of(askew, at, index) == edge_of(panels, at, index)
      }
    }
  }
}

test "a shelf isn't mitered to a wall that has a seam or a kink level with its top" {
  degrees = each(15.0, 30.0)
  panels = [shelf, seamed_wall(15.0, 0.0, 0.0)[0], seamed_wall(degrees, 0.0, 0.0)[1]]
  expect edge_of(panels, 0, 1) == (:hidden, [15.0])
  expect first_length(panels) == 605
}

test "a shelf at a wall's seam or kink stops at the boards below, and is mitered to nothing" (
  lower: Lean,
  upper: Lean,
  placement: Placement,
) {
  width = each(300.0, 100.0)
  below = seamed_wall(F64(lower), 0.0, 0.0)[0]
  board = Panel {
    ..below,
    outline: below.outline.map(corner => [corner[0], min(corner[1], width), corner[2]]),
  }

  boards = List.filled_by(
    if width == 300.0 { 1 } else { 3 },
    at => moved(board, vec3(0.0, width * F64(at), 0.0)),
  )
  above = seamed_wall(F64(each(lower, upper)), 0.0, 0.0)[1]
  panels = ([shelf, above] + boards).map(panel => placement.of(panel))
  expect edge_of(panels, 0, 1) == (:hidden, boards.map(_ => F64(lower)))
}

test "an edge that's mitered to part of a wall is beveled where the rest runs past" {
  wall = stepped_wall(15.0, 0.0, [(0.0, 200.0), (-200.0, 200.0), (-200.0, 200.0)])
  expect stretches_against(wall) == [(Joint.miter, 0.0, 100.0), (Joint.butt, 100.0, 300.0)]
}

// How far a wall carries on past the line where it touches the shelf, and the joint that this
// makes.
table Overlap | millimeters: F64 | joint: Joint? {
  corner      | 0.0              | :miter
  slight      | 2.0              | none
  third       | 6.0              | :butt
  two_thirds  | 12.0             | :butt
  whole       | 200.0            | :butt
}

test "each stretch of an edge gets the joint that the wall has there" (
  lean: Lean,
  overlaps: [Overlap; 3],
) {
  wall = each(
    stepped_wall(F64(lean), 0.0, overlaps.map(overlap => (-overlap.millimeters, 200.0))),
    stepped_wall(-F64(lean), -18.0, overlaps.map(overlap => (-200.0, overlap.millimeters - 18.0))),
  )

  found = stretches_against(wall)
  for bay, overlap in overlaps {
    joints =
      found.filter(((_, from, to)) => is_in_bay(Stretch { from, to }, bay)).map(each => each.0)
    expect joints.size <= 1 and joints.first() == overlap.joint
  }
}

// Two facets of a lining, whose faces meet level with the shelf's underside, at its edge 2. The
// shelf is drawn to touch the upper one with its top, so it pokes into that.
fn kinked_lining(lower: F64, upper: F64) -> List<Panel> {
  [seamed_wall(-lower, -18.0, -18.0)[0], seamed_wall(-upper, -18.0, -18.0)[1]].map(facet => {
    moved(facet, vec3(-18.0 * upper.to_radians().tan(), 0.0, 0.0))
  })
}

test "a facet that's mitered to the next isn't also beveled against a shelf at the kink" {
  panels = [shelf] + kinked_lining(36.0, 14.0)
  expect edge_of(panels, 0, 1) == (:hidden, [-14.0])
  expect List.filled_by(4, index => edge_of(panels, 1, index).1).join([]).size == 1
}

test "a lining's facets are cut only to each other, at any kink behind a shelf" (
  lower: Lean,
  upper: Lean,
  placement: Placement,
) {
  drawn = [shelf] + kinked_lining(F64(lower), F64(upper))
  flipped = drawn.map(panel => mirrored(panel, vec3(0.0, 0.0, 1.0)))
  panels = each(drawn, flipped).map(panel => placement.of(panel))
  found = edges.survey(panels.map(panel => slab.lay_flat(panel)))
  expect found[0].flat_map(edge => edge.bevels).any(bevel => bevel.other == 2)
  for facet in [1, 2] {
    expect found[facet].flat_map(edge => edge.bevels).all(bevel => bevel.other != 0)
  }
}

test "each of several panels along one edge gives its own stretch its own joint" (
  joints: [(Joint, Lean); 3],
  placement: Placement,
) {
  others = List.filled_by(3, bay => {
    (joint, lean) = joints[bay]
    other = match joint {
      :butt => leaning(F64(lean), x: 0.0, ys: (0.0, 80.0))
      :miter => turned(rectangle("fold", 200.0, 80.0), vec3(0.0, 1.0, 0.0), 2.0 * F64(lean))
    }

    Panel { ..moved(other, vec3(600.0, 100.0 * F64(bay), 0.0)), id: "{bay}" }
  })

  panels = ([shelf] + others).map(panel => placement.of(panel))
  found = edges.survey(panels.map(panel => slab.lay_flat(panel)))[0][1].bevels
  expect found.map(bevel => (bevel.other - 1, bevel.joint, bevel.stretch.length().round()))
    == List.filled_by(3, bay => (bay, joints[bay].0, 80.0))
}

test "a door hides nothing, whatever joint it makes" (lean: Lean, placement: Placement) {
  degrees = each(-1.0, 0.0, 1.0) * F64(lean)
  other = each(leaning(degrees), folded(2.0 * degrees))
  (opens, finish) = each((false, Finish.hidden), (true, Finish.shown))
  panels = [shelf, Panel { ..other, opens }].map(panel => placement.of(panel))
  expect edge_of(panels, 0, 1).0 == finish
}

test "bevels run from 0.5 to 85 degrees, for butts and for miters" (placement: Placement) {
  (size, count) = each((0.48, 0), (0.52, 1), (84.98, 1), (85.02, 0))
  degrees = each(-size, size)
  other = each(leaning(degrees), folded(2.0 * degrees))
  expect edge_of([placement.of(shelf), placement.of(other)], 0, 1).1.size == count
}

// The shelf against a lining whose boards each run between two ys, at an angle. It has an extra
// corner at each of `splits` along that edge.
fn against_boards(boards: [(F64, F64, F64)], splits: [F64], placement: Placement) -> part.Part {
  corners =
    [(0.0, 0.0), (600.0, 0.0)] + splits.map(y => (600.0, y)) + [(600.0, 300.0), (0.0, 300.0)]
  lining = List.filled_by(boards.size, at => {
    (from, to, degrees) = boards[at]
    leaning(degrees, "{at}", ys: (from, to))
  })

  // The mark keeps a wide gap from changing the finish, so that only the bevels differ.
  marked = Panel {
    ..level("shelf", corners),
    hidden_edges: List.filled_by(splits.size + 1, at => at + 2),
  }

  first_part(([marked] + lining).map(panel => placement.of(panel)))
}

test "parts match by how their bevels are cut, whatever they're cut against" (
  seed: u32,
  lean: Lean,
  here: Placement,
  there: Placement,
) {
  var rng = random.new(seed)
  degrees = each(-1.0, 1.0) * F64(lean)
  whole = against_boards([(0.0, 300.0, degrees)], [], here)

  // The boards touch, and an extra corner may be at a seam or anywhere else.
  var boards = List<(F64, F64, F64)>(), splits = List<F64>(), from = 0.0
  for bay in 1..=1 + rng.below(4) {
    seam = 60.0 * F64(bay) + 30.0 * rng.float()
    gap = [0.0, 0.2, 0.45][rng.below(3)]
    boards.push((from, seam, degrees))
    if rng.below(2) == 0 { splits.push(seam + [gap / 2.0, -10.0][rng.below(2)]) }
    from = seam + gap
  }

  same = against_boards(boards + [(from, 300.0, degrees)], splits, there)
  expect matching.is_identical(whole, same) and matching.is_identical(same, whole)

  // The last board is clear of the one before, stops short or leans more.
  for last in [(from + 1.0, 300.0, degrees), (from, 299.0, degrees), (from, 300.0, degrees + 3.0)] {
    other = against_boards(boards + [last], splits, there)
    expect not matching.is_identical(whole, other) and not matching.is_identical(other, whole)
  }
}
