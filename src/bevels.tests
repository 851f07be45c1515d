import random
import vectors { vec2, vec3 }
import ./edges { Finish }
import ./faces
import ./fixtures { Placement, block, leaning, level, mirrored, moved, rectangle, shelf, turned }
import ./joints { Drawing, Lean, Slant, edge_of, first_item, first_length, folded }
import ./matching
import ./model { Panel }
import ./part
import ./probe

fn first_part(panels: [Panel]) -> part.Part { first_item(panels).part }

test "an edge against a leaning wall is hidden and beveled" (placement: Placement) {
  degrees = each(-60.0, -15.0, 1.0, 15.0, 80.0)
  panels = [shelf, leaning(degrees)].map(panel => placement.of(panel))
  expect edge_of(panels, 0, 1) == (:hidden, [degrees])
  for index in [0, 2, 3] { expect edge_of(panels, 0, index) == (:shown, []) }
  for index in 0..4 { expect edge_of(panels, 1, index) == (:shown, []) }
}

test "a square joint, a gap and a groove need no bevel" (placement: Placement) {
  (wall, finish) = each(
    (leaning(0.0), Finish.hidden),
    (leaning(15.0, x: 601.0), Finish.shown),
    (leaning(15.0, x: 592.0), Finish.hidden),
    (leaning(-15.0, x: 599.0), Finish.hidden),
  )
  expect edge_of([placement.of(shelf), placement.of(wall)], 0, 1) == (finish, [])
}

test "the blank reaches the wall on both faces" {
  // At 45 degrees, one face is longer than the other by the shelf's thickness.
  expect first_length([shelf, leaning(45.0)]) == 618
  expect first_length([shelf, leaning(-45.0)]) == 600
  expect first_length([shelf, leaning(-45.0, x: 618.0)]) == 618
  expect first_length([shelf, leaning(-45.0, x: 609.0)]) == 609
}

test "an edge against two walls reaches the one that leans more" {
  // 18 mm of thickness adds 0.9 mm at 3 degrees, and 14.6 mm at 39.
  (near, far) = each((3.0, 39.0), (39.0, 3.0))
  walls = [leaning(near, ys: (0.0, 150.0)), leaning(far, ys: (150.0, 300.0))]
  expect edge_of([shelf] + walls, 0, 1) == (:hidden, [near, far])
  expect first_length([shelf] + walls) == 615
}

test "half of a straight side keeps its bevel, wherever the outline starts" {
  corners: List<(F64, F64)> = [
    (0.0, 0.0),
    (600.0, 0.0),
    (600.0, 150.0),
    (600.0, 300.0),
    (0.0, 300.0),
  ]
  first = each(0..5)
  split = level("shelf", corners[first..] + corners[..first])
  (near, far) = each((0.0, 15.0), (15.0, 0.0))
  walls = [leaning(near, ys: (0.0, 150.0)), leaning(far, ys: (150.0, 300.0))]
  measured = first_part([split] + walls)
  expect measured.edges.count(edge => edge.finish == :hidden) == 2
  expect measured.edges.filter(edge => not edge.bevels.is_empty()).map(edge => edge.start.y)
    == [if near > 0.0 { 0 } else { 1500 }]
}

test "a bevel is found on an edge that shows in part, or that meets a door" {
  expect edge_of([shelf, leaning(15.0, ys: (0.0, 100.0))], 0, 1) == (:shown, [15.0])
  expect edge_of([shelf, Panel { ..leaning(15.0), opens: true }], 0, 1) == (:shown, [15.0])
}

test "the wood that a bevel adds hides the edge below it" {
  // This runs up to the wall beneath the shelf, so its top edge passes under the wedge.
  support = Panel {
    ..block("support", vec3(0.0, 100.0, -100.0), vec3(600.0, 118.0, -18.0), 1),
    outline: [
      [0.0, 118.0, -18.0],
      [618.0, 118.0, -18.0],
      [700.0, 118.0, -100.0],
      [0.0, 118.0, -100.0],
    ],
  }

  expect edge_of([support, shelf, leaning(45.0)], 0, 0) == (:hidden, [])
  expect edge_of([support, shelf], 0, 0) == (:shown, [])
}

test "parts are identical only if their bevels are" {
  beveled = first_part([shelf, leaning(15.0)])
  expect matching.is_identical(beveled, beveled)
  for degrees in [0.0, 20.0, -15.0] {
    expect not matching.is_identical(beveled, first_part([shelf, leaning(degrees)]))
  }
}

test "beveled mirror images are a pair, even with two good faces" {
  panels = [shelf, leaning(15.0, ys: (0.0, 100.0))]
  image = first_part(panels.map(panel => mirrored(panel, vec3(0.0, 1.0, 0.0))))
  expect matching.is_mirror_image(first_part(panels), image)
  expect not matching.is_identical(first_part(panels), image)
}

// A leaning wall whose face crosses the middle of the shelf's edge, and runs between these heights.
fn leaning_between(degrees: F64, low: F64, high: F64) -> Panel {
  leaning(degrees, crossing: -9.0, heights: (low, high))
}

test "a beveled edge shows if the wall stops partway through its thickness" (placement: Placement) {
  degrees = each(-60.0, -15.0, 15.0, 60.0)
  (low, high, finish) = each(
    (-200.0, -6.0, Finish.shown),
    (-12.0, 200.0, Finish.shown),
    (-200.0, 0.0, Finish.hidden),
    (-18.0, 200.0, Finish.hidden),
  )
  panels = [shelf, leaning_between(degrees, low, high)].map(panel => placement.of(panel))
  expect edge_of(panels, 0, 1) == (finish, [degrees])
}

test "a bevel is found though the middle of the edge meets a seam" (placement: Placement) {
  degrees = each(-15.0, 15.0)
  (below, above) = (leaning_between(degrees, -200.0, -9.1), leaning_between(degrees, -8.9, 200.0))
  panels = [shelf, below, above].map(panel => placement.of(panel))
  expect edge_of(panels, 0, 1) == (:hidden, [degrees, degrees])
}

test "a bevel is found against a wall that meets a third of the edge's thickness" {
  (degrees, low, high) = each((-15.0, -200.0, -12.0), (15.0, -6.0, 200.0))
  expect edge_of([shelf, leaning_between(degrees, low, high)], 0, 1) == (:shown, [degrees])
}

test "a wall that the edge doesn't run along gives it no bevel" {
  // Seen from above, one end of the wall's face is a millimeter off the line of the edge.
  skewed = turned(leaning(15.0, x: 0.0), vec3(0.0, 0.0, 1.0), each(-0.2, 0.2))
  expect edge_of([shelf, moved(skewed, vec3(each(599.0, 600.0), 0.0, 0.0))], 0, 1).1 == []
}

test "the blank reaches the far end of a wall that's slightly out of line" {
  // The bevel adds 4.8 mm, and one end of the wall is 0.4 mm farther away.
  skewed = turned(leaning(15.0, x: 0.0), vec3(0.0, 0.0, 1.0), -0.08)
  expect first_length([shelf, moved(skewed, vec3(600.0, 0.0, 0.0))]) == 606
}

test "a leaning wall as thin as a veneer still bevels and hides an edge" {
  expect edge_of([shelf, leaning(15.0, thickness: 0.4)], 0, 1) == (:hidden, [15.0])
}

test "bevels are in order along their edge, and may be a millimeter long" {
  far = leaning(30.0, ys: (200.0, 300.0))
  expect edge_of([shelf, far, leaning(15.0, ys: (0.0, 1.0))], 0, 1) == (:shown, [15.0, 30.0])
}

// The wedge is on the shelf's edge 2, so the model can test a point in the model's own axes.
test "a probe is in a bevel's wedge just where its points are" (seed: u32) {
  var rng = random.new(seed)
  flat = slab.lay_flat(shelf)
  (front, back) = (40.0 * rng.float() - 10.0, 40.0 * rng.float() - 10.0)
  bevel = Bevel { other: 1, joint: :butt, stretch: Stretch { from: 10.0, to: 30.0 }, front, back }
  cut = faces.of(flat, [[], [bevel], [], []])
  for _ in 0..20 {
    ends = List.filled_by(2, _ => {
      vec3(590.0 + 40.0 * rng.float(), 40.0 * rng.float(), 10.0 - 38.0 * rng.float())
    })

    length = (ends[1] - ends[0]).length()
    line = probe.Probe { start: ends[0], direction: (ends[1] - ends[0]) / length, length }
    found = faces.wedges_along(line, flat, cut).first()
    for step in 1..20 {
      distance = length * F64(step) / 20.0
      point = line.start + line.direction * distance
      face = 600.0 + front + (back - front) * -point.z / 18.0
      is_in_wedge = 600.0 <= point.x <= face and 10.0 <= point.y <= 30.0 and -18.0 <= point.z <= 0.0
      expect (found is some(inside) and inside.from <= distance <= inside.to) == is_in_wedge
    }
  }
}

type Millimeters = Int where 3 <= it <= 40
type Eighths = Int where 0 <= it <= 8

// A top and a front that make a corner along the y axis, with this angle between their inner faces.
// A reach is how far a panel is drawn beyond the line where those faces meet.
data Corner { degrees: F64, top: F64, front: F64 }

// The reach at which an edge touches the other panel's inner face with its outer face alone.
fn Corner.deepest(self, thickness: F64) -> F64 { thickness / @degrees.to_radians().tan() }

// The reach at which a panel is flush with the outer face of one this thick that stops against it.
fn Corner.flush_with(self, thickness: F64) -> F64 { thickness / @degrees.to_radians().sin() }

// The top and then the front. Each has a reach for each 100 mm of the corner.
fn Corner.panels(self, top_reaches: [F64], front_reaches: [F64]) -> List<Panel> {
  [
    mirrored(stepped("top", @top, top_reaches), vec3(0.0, 0.0, 1.0)),
    turned(stepped("front", @front, front_reaches), vec3(0.0, 1.0, 0.0), -@degrees),
  ]
}

// Its sides spread out toward its foot, so it's wider behind its edge than along it.
fn stepped(id: Str, thickness: F64, reaches: [F64]) -> Panel {
  var corners: List<(F64, F64)> = [(-900.0, -200.0)]
  for bay, reach in reaches {
    if reaches.get(bay - 1) != reach { corners.push((reach, 100.0 * F64(bay))) }
    if reaches.get(bay + 1) != reach { corners.push((reach, 100.0 * F64(bay + 1))) }
  }

  corners.push((-900.0, 100.0 * F64(reaches.size) + 200.0))
  Panel { ..level(id, corners), thickness }
}

fn is_in_bay(stretch: Stretch, bay: Int) -> Bool {
  stretch.from < 100.0 * F64(bay) + 50.0 < stretch.to
}

test "only the panel that stops at the other's face is beveled" (
  slant: Slant,
  top: Millimeters,
  front: Millimeters,
  depth: Eighths,
  drawing: Drawing,
) {
  corner = Corner { degrees: 90.0 + each(-1.0, 1.0) * F64(slant), top: F64(top), front: F64(front) }
  top_reach = corner.flush_with(corner.front) + each(0.0, 1.0, 5.0, 50.0)
  front_reach = corner.deepest(corner.front) * F64(each(depth, 8)) / 8.0

  // Outer corners that meet are a miter, as when a thick front pokes right through a thin top.
  (cos, sin) = (corner.degrees.to_radians().cos(), corner.degrees.to_radians().sin())
  front_corner = vec2(cos, sin) * front_reach + vec2(sin, -cos) * corner.front
  if (front_corner - vec2(top_reach, corner.top)).length() < 0.55 { return }

  // A wider top has one of the front's sloping sides under it too.
  pair = corner.panels(List.filled(each(1, 3), top_reach), [front_reach])
  drawing.survey(pair, (passing, stopping) => {
    expect passing.treatments.all(edge => edge.finish == :shown)
    expect passing.bevels().is_empty()
    found = stopping.bevels()
    expect found.map(bevel => (bevel.joint, bevel.angle(stopping.slab).abs().round()))
      == [(Joint.butt, F64(slant))]
    expect found[0].stretch.length().round() == 100.0
  })
}

// Up to 8, a panel is drawn to touch the other's inner face. At 9 it runs well past the other.
type Step = Int where 1 <= it <= 9
type SharpAngle = Int where 6 <= it <= 60
type Board = Int where 9 <= it <= 25

fn Corner.reach(self, step: Step, thickness: F64, other: F64) -> F64 {
  if step == 9 { return @deepest(thickness) + @flush_with(other) + 20.0 }
  @deepest(thickness) * F64(step) / 8.0
}

test "no stretch of a joint is beveled on both panels, and no joint is left without" (
  degrees: SharpAngle,
  top: Board,
  front: Board,
  steps: [(Step, Step); 3],
  drawing: Drawing,
) {
  corner = Corner { degrees: F64(degrees), top: F64(top), front: F64(each(front, top)) }
  is_top_straight = each(false, true)
  top_steps = steps.map(step => if is_top_straight { steps[0].0 } else { step.0 })
  top_reaches = top_steps.map(step => corner.reach(step, corner.top, corner.front))
  front_reaches = steps.map(step => corner.reach(step.1, corner.front, corner.top))
  drawing.survey(corner.panels(top_reaches, front_reaches), (first, second) => {
    (on_top, on_front) = (first.spans(drawing), second.spans(drawing))
    for span in on_top {
      expect on_front.all(other => {
        min(span.bevel.to, other.bevel.to) - max(span.bevel.from, other.bevel.from) <= 0.5
      })
    }

    for bay in 0..3 {
      // The share of each panel's end that the other's face is opposite, if it stops there at all.
      top_met = if top_steps[bay] == 9 {
        0.0
      } else {
        front_reaches[bay] / corner.flush_with(corner.top)
      }

      front_met = if steps[bay].1 == 9 {
        0.0
      } else {
        top_reaches[bay] / corner.flush_with(corner.front)
      }

      if top_met >= 1.0 { expect on_top.any(span => is_in_bay(span.bevel, bay)) }
      if front_met >= 1.0 { expect on_front.any(span => is_in_bay(span.bevel, bay)) }
      if max(top_met, front_met) > 0.3 {
        expect (on_top + on_front).any(span => is_in_bay(span.edge, bay))
      }
    }
  })
}

test "a wall that meets a third of an edge bevels it, though it steps up at the edge's end" (
  drawing: Drawing,
) {
  corner = Corner { degrees: 75.0, top: 18.0, front: 12.0 }
  pair = corner.panels([0.0], [6.0, 50.0])
  drawing.survey([moved(pair[0], vec3(0.0, each(0.0, 0.2), 0.0)), pair[1]], (top, wall) => {
    expect top.bevels().map(bevel => bevel.stretch.length().round()) == [100.0]
    expect wall.bevels().is_empty()
  })
}

type LargeEighths = Int where 5 <= it <= 8

test "if neither panel runs right past, the one that falls farther short stops" (
  degrees: SharpAngle,
  top: Board,
  front: Board,
  depths: (LargeEighths, LargeEighths),
  drawing: Drawing,
) {
  corner = Corner { degrees: F64(degrees), top: F64(top), front: F64(front) }
  top_reach = corner.deepest(corner.top) * F64(depths.0) / 8.0
  front_reach = corner.deepest(corner.front) * F64(depths.1) / 8.0
  top_short = corner.flush_with(corner.front) - top_reach
  front_short = corner.flush_with(corner.top) - front_reach
  is_contested = top_reach > 0.3 * corner.flush_with(corner.front)
    and front_reach > 0.3 * corner.flush_with(corner.top)
  if not is_contested or (top_short - front_short).abs() < 0.2 { return }

  drawing.survey(corner.panels([top_reach], [front_reach]), (first, second) => {
    expect (first.bevels().size, second.bevels().size)
      == if top_short > front_short { (1, 0) } else { (0, 1) }
  })
}

test "in a tie, the panel whose id sorts first stops" (degrees: SharpAngle, drawing: Drawing) {
  corner = Corner { degrees: F64(degrees), top: 18.0, front: 18.0 }
  reach = corner.deepest(18.0)
  pair = corner.panels(List.filled(each(1, 3), reach), [reach])
  (id, counts) = each(("counter", (1, 0)), ("top", (0, 1)))
  drawing.survey([Panel { ..pair[0], id }, pair[1]], (top, front) => {
    expect (top.bevels().size, front.bevels().size) == counts
  })
}

test "a straight edge is beveled just where the other panel steps up past it" (drawing: Drawing) {
  corner = Corner { degrees: each(45.0, 35.0), top: 18.0, front: 12.0 }
  stop = corner.deepest(12.0)
  pair = corner.panels(List.filled(3, corner.flush_with(12.0)), [stop, 80.0, stop])
  drawing.survey(pair, (top, front) => {
    (on_top, on_front) = (top.spans(drawing), front.spans(drawing))
    expect on_top.map(span => (span.bevel.from.round(), span.bevel.to.round())) == [(100.0, 200.0)]
    expect on_front.map(span => (span.bevel.from.round(), span.bevel.to.round())).sorted()
      == [(0.0, 100.0), (200.0, 300.0)]
  })
}

test "slots that are cut past halfway are both beveled, but not level with each other" (
  drawing: Drawing,
) {
  // The slots are as wide as the other panel at this slant, and overlap from y = 90 to 110.
  slotted = Panel {
    ..level("rib", [
      (-200.0, 0.0),
      (0.0, 0.0),
      (0.0, 110.0),
      (24.0, 110.0),
      (24.0, 0.0),
      (200.0, 0.0),
      (200.0, 200.0),
      (-200.0, 200.0),
    ]),
    thickness: 12.0,
  }

  // At 15, the slots' sides poke into each other where they overlap.
  reach = each(12.0, 15.0)
  rib = moved(mirrored(slotted, vec3(0.0, 0.0, 1.0)), vec3(reach, 0.0, 0.0))
  flipped = moved(mirrored(slotted, vec3(0.0, 1.0, 0.0)), vec3(reach, 200.0, 0.0))
  rail = Panel { ..turned(flipped, vec3(0.0, 1.0, 0.0), -30.0), id: "rail" }
  drawing.survey([rib, rail], (first, second) => {
    (on_rib, on_rail) = (first.spans(drawing), second.spans(drawing))
    expect (on_rib.size, on_rail.size) == (2, 2)
    expect on_rib.all(span => span.bevel.from < 0.5 and span.bevel.to > 89.5)
    expect on_rail.all(span => span.bevel.from < 110.5 and span.bevel.to > 199.5)
    expect on_rib.all(span => on_rail.all(other => span.bevel.to - other.bevel.from <= 0.5))
  })
}

test "a hull edge takes away a bevel only from a panel that runs right past" (drawing: Drawing) {
  corner = Corner { degrees: 45.0, top: 18.0, front: 12.0 }
  (top_reach, count) = each((corner.flush_with(12.0), 0), (12.0, 1))
  pair = corner.panels([top_reach], [12.0])
  drawing.survey([pair[0], Panel { ..pair[1], hull_edges: [2] }], (top, front) => {
    expect (top.bevels().size, front.bevels().size) == (count, 0)
  })
}

test "a top is square where a split edge is over only the front's sloping side" (drawing: Drawing) {
  corner = Corner { degrees: 45.0, top: 18.0, front: 12.0 }
  flush = corner.flush_with(12.0)
  pair = corner.panels([flush, flush], [12.0])
  var top = copy pair[0]
  top.outline.insert(2, [flush, 100.0, 0.0])  // This is level with the end of the front's edge.
  drawing.survey([top, pair[1]], (passing, stopping) => {
    expect (passing.bevels().size, stopping.bevels().size) == (0, 1)
  })
}

test "one panel is still beveled if both are within half a millimeter of running past" (
  drawing: Drawing,
) {
  corner = Corner { degrees: 7.0, top: 6.0, front: 6.0 }
  reach = corner.deepest(6.0)
  var pair = corner.panels([reach, reach], [reach, reach])
  for edit panel in pair {
    middle = slab.spatial(panel.outline[1]).mix(slab.spatial(panel.outline[2]), 0.5)
    panel.outline.insert(2, fixtures.triple(middle))
  }

  drawing.survey(pair, (top, front) => {
    expect (top.bevels().size, front.bevels().size) == (0, 2)
  })
}

test "a shelf stops at a wall that has a seam behind it" (placement: Placement) {
  degrees = each(-60.0, 60.0)
  (below, above) = (leaning_between(degrees, -200.0, -9.0), leaning_between(degrees, -9.0, 200.0))
  panels = [shelf, below, above].map(panel => placement.of(panel))
  expect edge_of(panels, 0, 1) == (:hidden, [degrees, degrees])
  wall = each(1, 2)
  for index in 0..4 { expect edge_of(panels, wall, index).1 == [] }
}

test "neither a door nor a panel at another angle carries a front on past its top" (
  placement: Placement,
) {
  corner = Corner { degrees: 45.0, top: 18.0, front: 12.0 }
  pair = corner.panels([corner.flush_with(12.0)], [12.0])
  above = Panel { ..moved(rectangle("door", 200.0, 100.0), vec3(12.0, 0.0, 0.0)), thickness: 12.0 }
  third = each(
    Panel { ..turned(above, vec3(0.0, 1.0, 0.0), -45.0), opens: true },
    block("post", vec3(0.0, 0.0, 2.0), vec3(30.0, 100.0, 200.0), 0),
  )
  panels = (pair + [third]).map(panel => placement.of(panel))
  treatments = edges.survey(panels.map(panel => slab.lay_flat(panel)))
  expect treatments[0].flat_map(edge => edge.bevels).all(bevel => bevel.other == 2)
  expect treatments[1].flat_map(edge => edge.bevels).any(bevel => bevel.other == 0)
}

// Its edge is 300 mm long, less a quarter circle at each end that's drawn as `pieces` short edges.
fn rounded(id: Str, thickness: F64, reach: F64, radius: F64, pieces: Int) -> Panel {
  arc = List.filled_by(pieces + 1, at => {
    angle = (90.0 * F64(at) / F64(pieces)).to_radians()
    (reach - radius * (1.0 - angle.sin()), radius * (1.0 - angle.cos()))
  })

  var corners = arc + arc.reversed().map(((x, y)) => (x, 300.0 - y))
  corners.extend([(-400.0, 300.0), (-400.0, 0.0)])
  Panel { ..level(id, corners), thickness }
}

type Pieces = Int where 2 <= it <= 32

test "rounded corners don't give a flush top a bevel" (
  radius: Millimeters,
  pieces: Pieces,
  drawing: Drawing,
) {
  corner = Corner { degrees: each(30.0, 45.0), top: 18.0, front: 12.0 }
  top = rounded("top", 18.0, corner.flush_with(12.0), F64(radius), pieces)
  front = rounded("front", 12.0, corner.deepest(12.0), F64(radius), pieces)
  pair = [mirrored(top, vec3(0.0, 0.0, 1.0)), turned(front, vec3(0.0, 1.0, 0.0), -corner.degrees)]
  drawing.survey(pair, (passing, stopping) => {
    expect passing.bevels().is_empty()
    expect stopping.bevels().any(bevel => bevel.stretch.length() > 200.0)
  })
}

// A leaning wall in two pieces, with a seam at this height. Its face crosses the shelf's edge at
// the height `crossing`.
fn seamed_wall(degrees: F64, seam: F64, crossing: F64) -> List<Panel> {
  [
    leaning(degrees, "below", crossing: crossing, heights: (-200.0, seam)),
    leaning(degrees, "above", crossing: crossing, heights: (seam, 200.0)),
  ]
}

test "a shelf is beveled against a wall that has a seam just below its top" {
  panels = [shelf] + seamed_wall(30.0, -3.0, 0.0)
  expect edge_of(panels, 0, 1) == (:hidden, [30.0])
  expect first_length(panels) == 611
}

test "a shelf isn't beveled against a ramp on the other side of a bulkhead" {
  ramp =
    turned(moved(rectangle("ramp", 400.0, 300.0), vec3(20.0, 0.0, 0.0)), vec3(0.0, 1.0, 0.0), -10.0)
  panels = [shelf, leaning(0.0), moved(ramp, vec3(600.0, 0.0, -18.0))]
  yaw = each(0.0, 30.0)
  expect edge_of(panels.map(panel => turned(panel, vec3(0.0, 0.0, 1.0), yaw)), 0, 1)
    == (:hidden, [])
}

type ThroughShelf = Int where -18 <= it <= 0

test "sawing a wall in two bevels neither piece, and changes nothing for a shelf" (
  slant: Slant,
  crossing: ThroughShelf,
  placement: Placement,
) {
  degrees = each(-1.0, 1.0) * F64(slant)
  is_turned = each(false, true)

  // A shelf that's drawn right through to the wall's outer face may be mitered there.
  poke = F64(if degrees > 0.0 { -crossing } else { 18 + crossing }) * F64(slant).to_radians().sin()
  if (poke - 12.0).abs() < 0.55 { return }

  for seam in -32..=14 {
    drawn = [shelf] + seamed_wall(degrees, F64(seam), F64(crossing))
    panels = if is_turned { drawn.map(panel => placement.of(panel)) } else { drawn }
    slabs = panels.map(panel => slab.lay_flat(panel))
    found = edges.survey(slabs)
    angles = found[0][1].bevels.map(bevel => bevel.angle(slabs[0]).round())
    expect found[0][1].finish == :hidden
    expect angles.size > 0 and angles.all(angle => angle == degrees)
    expect (found[1] + found[2]).all(edge => edge.bevels.is_empty())
  }
}

// Walls of any slant and height, whose planes all pass through or near the shelf's edge 2.
fn any_walls(edit rng: random.Rng) -> List<Panel> {
  var walls = List<Panel>()
  for _ in 0..1 + rng.below(3) {
    (degrees, low) = (170.0 * rng.float() - 85.0, 40.0 * rng.float() - 35.0)
    wall = leaning_between(degrees, low, low + 2.0 + 40.0 * rng.float())
    offset = vec3(0.0, 200.0 * rng.float() - 100.0, 22.0 * rng.float() - 11.0)
    walls.push(Panel { ..moved(wall, offset), id: "wall {walls.size}" })
  }

  walls
}

test "turning a model changes no edge's finish or bevels" (seed: u32) {
  var rng = random.new(seed)
  for _ in 0..20 {
    panels = [shelf] + any_walls(edit rng)
    angle = 360.0 * rng.float()
    askew = panels.map(panel => turned(panel, vec3(0.48, 0.6, 0.64), angle))
    for at in 0..panels.size {
      for index in 0..4 {
        expect edge_of(askew, at, index) == edge_of(panels, at, index)
      }
    }
  }
}

test "a wall's seam isn't beveled against a shelf that's drawn poking into it" {
  panels = [shelf] + seamed_wall(30.0, -3.0, -18.0)
  expect edge_of(panels, 0, 1) == (:hidden, [30.0])
  for index in 0..4 { expect edge_of(panels, 2, index).1 == [] }
}

test "a shelf isn't mitered to a wall that has a seam or a kink level with its top" {
  degrees = each(15.0, 30.0)
  panels = [shelf, seamed_wall(15.0, 0.0, 0.0)[0], seamed_wall(degrees, 0.0, 0.0)[1]]
  expect edge_of(panels, 0, 1) == (:hidden, [15.0])
  expect first_length(panels) == 605
}

test "a shelf at a wall's seam or kink stops at the boards below, and is mitered to nothing" (
  lower: Lean,
  upper: Lean,
  placement: Placement,
) {
  width = each(300.0, 100.0)
  below = seamed_wall(F64(lower), 0.0, 0.0)[0]
  board = Panel {
    ..below,
    outline: below.outline.map(corner => [corner[0], min(corner[1], width), corner[2]]),
  }

  boards = List.filled_by(
    if width == 300.0 { 1 } else { 3 },
    at => moved(board, vec3(0.0, width * F64(at), 0.0)),
  )
  above = seamed_wall(F64(each(lower, upper)), 0.0, 0.0)[1]
  panels = ([shelf, above] + boards).map(panel => placement.of(panel))
  expect edge_of(panels, 0, 1) == (:hidden, boards.map(_ => F64(lower)))
}

// A wall like `leaning`'s, whose face crosses the shelf's edge at a height of `crossing`. In each
// 100 mm of the edge, it runs between one pair of heights.
fn stepped_wall(degrees: F64, crossing: F64, heights: [(F64, F64)]) -> Panel {
  var (foot, top) = (List<(F64, F64)>(), List<(F64, F64)>())
  for bay, (low, high) in heights {
    for y in [100.0 * F64(bay), 100.0 * F64(bay + 1)] {
      foot.push((y, low))
      top.push((y, high))
    }
  }

  var corners = foot + top.reversed()
  corners.dedup()
  lean = degrees.to_radians().tan()
  Panel {
    ..leaning(degrees),
    outline: corners.map(((y, z)) => [600.0 - (z - crossing) * lean, y, z]),
    facing: [-1.0, 0.0, -lean],
  }
}

// The joint and the whole millimeters of each bevel on the shelf's edge 2.
fn stretches_against(wall: Panel) -> List<(Joint, F64, F64)> {
  edges.survey([shelf, wall].map(panel => slab.lay_flat(panel)))[0][1].bevels.map(bevel => {
    (bevel.joint, bevel.stretch.from.round(), bevel.stretch.to.round())
  })
}

test "a bevel carries on where a wall steps down to a third of the edge's thickness" {
  wall = stepped_wall(-15.0, -18.0, [(-200.0, 100.0), (-200.0, -12.0), (-200.0, -12.0)])
  expect stretches_against(wall) == [(Joint.butt, 0.0, 300.0)]
}

test "an edge that's mitered to part of a wall is beveled where the rest runs past" {
  wall = stepped_wall(15.0, 0.0, [(0.0, 200.0), (-200.0, 200.0), (-200.0, 200.0)])
  expect stretches_against(wall) == [(Joint.miter, 0.0, 100.0), (Joint.butt, 100.0, 300.0)]
}

// How far a wall carries on past the line where it touches the shelf, and the joint that this
// makes.
table Overlap | millimeters: F64 | joint: Joint? {
  corner      | 0.0              | :miter
  slight      | 2.0              | none
  third       | 6.0              | :butt
  two_thirds  | 12.0             | :butt
  whole       | 200.0            | :butt
}

test "each stretch of an edge gets the joint that the wall has there" (
  lean: Lean,
  overlaps: [Overlap; 3],
) {
  wall = each(
    stepped_wall(F64(lean), 0.0, overlaps.map(overlap => (-overlap.millimeters, 200.0))),
    stepped_wall(-F64(lean), -18.0, overlaps.map(overlap => (-200.0, overlap.millimeters - 18.0))),
  )

  found = stretches_against(wall)
  for bay, overlap in overlaps {
    joints =
      found.filter(((_, from, to)) => is_in_bay(Stretch { from, to }, bay)).map(each => each.0)
    expect joints.size <= 1 and joints.first() == overlap.joint
  }
}

test "a long edge is beveled against a narrow wall that's a hair out of line" {
  // Across its own 60 mm, the wall is 0.05 mm out.
  wall = moved(
    turned(leaning(15.0, x: 0.0, ys: (0.0, 60.0)), vec3(0.0, 0.0, 1.0), 0.05),
    vec3(600.0, 0.0, 0.0),
  )
  expect edge_of([rectangle("shelf", 600.0, 2000.0), wall], 0, 1) == (:shown, [15.0])
}

test "an edge is beveled against a wall that's 0.3 mm into one end of it and clear of the other" {
  wall = moved(turned(leaning(15.0, x: 0.0), vec3(0.0, 0.0, 1.0), -0.115), vec3(599.7, 0.0, 0.0))
  expect edge_of([shelf, wall], 0, 1) == (:hidden, [15.0])
}

type Width = Int where 120 <= it <= 2000
type Misfit = Int where -45 <= it <= 45  // In hundredths of a millimeter.

test "a leaning wall bevels an edge wherever both of its own ends touch that edge" (
  lean: Lean,
  width: Width,
  start: Width,
  misfits: (Misfit, Misfit),
  placement: Placement,
) {
  (near, far) = (F64(misfits.0) / 100.0, F64(misfits.1) / 100.0)
  skew = (near - far).atan2(F64(width)).to_degrees()
  degrees = each(-1.0, 1.0) * (F64(lean) + 5.0)
  wall = moved(
    turned(leaning(degrees, x: 0.0, ys: (0.0, F64(width))), vec3(0.0, 0.0, 1.0), skew),
    vec3(600.0 + near, F64(start), 0.0),
  )
  panels = [rectangle("shelf", 600.0, 4100.0), wall].map(panel => placement.of(panel))
  slabs = panels.map(panel => slab.lay_flat(panel))
  found = edges.survey(slabs)[0][1].bevels
  expect found.map(bevel => bevel.angle(slabs[0]).round()) == [degrees]
  expect (found[0].stretch.length() - F64(width)).abs() < 0.5
  expect (found[0].front - max(near, far)).abs() < 0.05
}

// Two facets of a lining, whose faces meet level with the shelf's underside, at its edge 2. The
// shelf is drawn to touch the upper one with its top, so it pokes into that.
fn kinked_lining(lower: F64, upper: F64) -> List<Panel> {
  [seamed_wall(-lower, -18.0, -18.0)[0], seamed_wall(-upper, -18.0, -18.0)[1]].map(facet => {
    moved(facet, vec3(-18.0 * upper.to_radians().tan(), 0.0, 0.0))
  })
}

test "a facet that's mitered to the next isn't also beveled against a shelf at the kink" {
  panels = [shelf] + kinked_lining(36.0, 14.0)
  expect edge_of(panels, 0, 1) == (:hidden, [-14.0])
  expect List.filled_by(4, index => edge_of(panels, 1, index).1).join([]).size == 1
}

test "a lining's facets are cut only to each other, at any kink behind a shelf" (
  lower: Lean,
  upper: Lean,
  placement: Placement,
) {
  drawn = [shelf] + kinked_lining(F64(lower), F64(upper))
  flipped = drawn.map(panel => mirrored(panel, vec3(0.0, 0.0, 1.0)))
  panels = each(drawn, flipped).map(panel => placement.of(panel))
  found = edges.survey(panels.map(panel => slab.lay_flat(panel)))
  expect found[0].flat_map(edge => edge.bevels).any(bevel => bevel.other == 2)
  for facet in [1, 2] {
    expect found[facet].flat_map(edge => edge.bevels).all(bevel => bevel.other != 0)
  }
}

test "a narrow strip isn't beveled against a face that's clear of its other edge" {
  // The face's plane crosses the strip's edge 2 near its back, and its top 100 mm from there.
  strip = moved(rectangle("strip", 20.0, 300.0), vec3(580.0, 0.0, 0.0))
  wall = moved(leaning_between(80.0, -9.0, 50.0), vec3(0.0, 0.0, -8.0))
  beyond = moved(wall, vec3(-30.0, 0.0, 30.0 / (80.0).to_radians().tan()))
  yaw = each(0.0, 30.0)
  panels = [strip, beyond].map(panel => turned(panel, vec3(0.0, 0.0, 1.0), yaw))
  expect edge_of(panels, 0, 1) == (:shown, [])
}

test "each of several panels along one edge gives its own stretch its own joint" (
  joints: [(Joint, Lean); 3],
  placement: Placement,
) {
  others = List.filled_by(3, bay => {
    (joint, lean) = joints[bay]
    other = match joint {
      :butt => leaning(F64(lean), x: 0.0, ys: (0.0, 80.0))
      :miter => turned(rectangle("fold", 200.0, 80.0), vec3(0.0, 1.0, 0.0), 2.0 * F64(lean))
    }

    Panel { ..moved(other, vec3(600.0, 100.0 * F64(bay), 0.0)), id: "{bay}" }
  })

  panels = ([shelf] + others).map(panel => placement.of(panel))
  found = edges.survey(panels.map(panel => slab.lay_flat(panel)))[0][1].bevels
  expect found.map(bevel => (bevel.other - 1, bevel.joint, bevel.stretch.length().round()))
    == List.filled_by(3, bay => (bay, joints[bay].0, 80.0))
}

test "a door hides nothing, whatever joint it makes" (lean: Lean, placement: Placement) {
  degrees = each(-1.0, 0.0, 1.0) * F64(lean)
  other = each(leaning(degrees), folded(2.0 * degrees))
  (opens, finish) = each((false, Finish.hidden), (true, Finish.shown))
  panels = [shelf, Panel { ..other, opens }].map(panel => placement.of(panel))
  expect edge_of(panels, 0, 1).0 == finish
}

test "bevels run from 0.5 to 85 degrees, for butts and for miters" (placement: Placement) {
  (size, count) = each((0.48, 0), (0.52, 1), (84.98, 1), (85.02, 0))
  degrees = each(-size, size)
  other = each(leaning(degrees), folded(2.0 * degrees))
  expect edge_of([placement.of(shelf), placement.of(other)], 0, 1).1.size == count
}

// The shelf against a lining whose boards each run between two ys, at an angle. It has an extra
// corner at each of `splits` along that edge.
fn against_boards(boards: [(F64, F64, F64)], splits: [F64], placement: Placement) -> part.Part {
  corners =
    [(0.0, 0.0), (600.0, 0.0)] + splits.map(y => (600.0, y)) + [(600.0, 300.0), (0.0, 300.0)]
  lining = List.filled_by(boards.size, at => {
    (from, to, degrees) = boards[at]
    leaning(degrees, "{at}", ys: (from, to))
  })

  // The mark keeps a wide gap from changing the finish, so that only the bevels differ.
  marked = Panel {
    ..level("shelf", corners),
    hidden_edges: List.filled_by(splits.size + 1, at => at + 2),
  }

  first_part(([marked] + lining).map(panel => placement.of(panel)))
}

test "parts match by how their bevels are cut, whatever they're cut against" (
  seed: u32,
  lean: Lean,
  here: Placement,
  there: Placement,
) {
  var rng = random.new(seed)
  degrees = each(-1.0, 1.0) * F64(lean)
  whole = against_boards([(0.0, 300.0, degrees)], [], here)

  // The boards touch, and an extra corner may be at a seam or anywhere else.
  var boards = List<(F64, F64, F64)>(), splits = List<F64>(), from = 0.0
  for bay in 1..=1 + rng.below(4) {
    seam = 60.0 * F64(bay) + 30.0 * rng.float()
    gap = [0.0, 0.2, 0.45][rng.below(3)]
    boards.push((from, seam, degrees))
    if rng.below(2) == 0 { splits.push(seam + [gap / 2.0, -10.0][rng.below(2)]) }
    from = seam + gap
  }

  same = against_boards(boards + [(from, 300.0, degrees)], splits, there)
  expect matching.is_identical(whole, same) and matching.is_identical(same, whole)

  // The last board is clear of the one before, stops short or leans more.
  for last in [(from + 1.0, 300.0, degrees), (from, 299.0, degrees), (from, 300.0, degrees + 3.0)] {
    other = against_boards(boards + [last], splits, there)
    expect not matching.is_identical(whole, other) and not matching.is_identical(other, whole)
  }
}
