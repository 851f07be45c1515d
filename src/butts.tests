import vectors { vec2, vec3 }
import ./bevels { Joint }
import ./edges { Finish }
import ./fixtures { Placement, block, leaning, level, mirrored, moved, rectangle, shelf, turned }
import ./joints {
  Drawing, Lean, Slant, edge_of, first_length, is_in_bay, leaning_between, seamed_wall,
  stepped_wall, stretches_against,
}
import ./model { Panel }

test "an edge against a leaning wall is hidden and beveled" (placement: Placement) {
  degrees = each(-60.0, -15.0, 1.0, 15.0, 80.0)
  panels = [shelf, leaning(degrees)].map(panel => placement.of(panel))
  expect edge_of(panels, 0, 1) == (:hidden, [degrees])
  for index in [0, 2, 3] { expect edge_of(panels, 0, index) == (:shown, []) }
  for index in 0..4 { expect edge_of(panels, 1, index) == (:shown, []) }
}

test "a square joint, a gap and a groove need no bevel" (placement: Placement) {
  (wall, finish) = each(
    (leaning(0.0), Finish.hidden),
    (leaning(15.0, x: 601.0), Finish.shown),
    (leaning(15.0, x: 592.0), Finish.hidden),
    (leaning(-15.0, x: 599.0), Finish.hidden),
  )
  expect edge_of([placement.of(shelf), placement.of(wall)], 0, 1) == (finish, [])
}

test "a bevel is found though the middle of the edge meets a seam" (placement: Placement) {
  degrees = each(-15.0, 15.0)
  (below, above) = (leaning_between(degrees, -200.0, -9.1), leaning_between(degrees, -8.9, 200.0))
  panels = [shelf, below, above].map(panel => placement.of(panel))
  expect edge_of(panels, 0, 1) == (:hidden, [degrees, degrees])
}

test "a bevel is found against a wall that meets a third of the edge's thickness" {
  (degrees, low, high) = each((-15.0, -200.0, -12.0), (15.0, -6.0, 200.0))
  expect edge_of([shelf, leaning_between(degrees, low, high)], 0, 1) == (:shown, [degrees])
}

test "a wall that the edge doesn't run along gives it no bevel" {
  // Seen from above, one end of the wall's face is a millimeter off the line of the edge.
  skewed = turned(leaning(15.0, x: 0.0), vec3(0.0, 0.0, 1.0), each(-0.2, 0.2))
  expect edge_of([shelf, moved(skewed, vec3(each(599.0, 600.0), 0.0, 0.0))], 0, 1).1 == []
}

test "the blank reaches the far end of a wall that's slightly out of line" {
  // The bevel adds 4.8 mm, and one end of the wall is 0.4 mm farther away.
  skewed = turned(leaning(15.0, x: 0.0), vec3(0.0, 0.0, 1.0), -0.08)
  expect first_length([shelf, moved(skewed, vec3(600.0, 0.0, 0.0))]) == 606
}

test "a leaning wall as thin as a veneer still bevels and hides an edge" {
  expect edge_of([shelf, leaning(15.0, thickness: 0.4)], 0, 1) == (:hidden, [15.0])
}

test "a bevel carries on where a wall steps down to a third of the edge's thickness" {
  wall = stepped_wall(-15.0, -18.0, [(-200.0, 100.0), (-200.0, -12.0), (-200.0, -12.0)])
  expect stretches_against(wall) == [(Joint.butt, 0.0, 300.0)]
}

test "a long edge is beveled against a narrow wall that's a hair out of line" {
  // Across its own 60 mm, the wall is 0.05 mm out.
  wall = moved(
    turned(leaning(15.0, x: 0.0, ys: (0.0, 60.0)), vec3(0.0, 0.0, 1.0), 0.05),
    vec3(600.0, 0.0, 0.0),
  )
  expect edge_of([rectangle("shelf", 600.0, 2000.0), wall], 0, 1) == (:shown, [15.0])
}

test "an edge is beveled against a wall that's 0.3 mm into one end of it and clear of the other" {
  wall = moved(turned(leaning(15.0, x: 0.0), vec3(0.0, 0.0, 1.0), -0.115), vec3(599.7, 0.0, 0.0))
  expect edge_of([shelf, wall], 0, 1) == (:hidden, [15.0])
}

type Width = Int where 120 <= it <= 2000
type Misfit = Int where -45 <= it <= 45  // In hundredths of a millimeter.

test "a leaning wall bevels an edge wherever both of its own ends touch that edge" (
  lean: Lean,
  width: Width,
  start: Width,
  misfits: (Misfit, Misfit),
  placement: Placement,
) {
  (near, far) = (F64(misfits.0) / 100.0, F64(misfits.1) / 100.0)
  skew = (near - far).atan2(F64(width)).to_degrees()
  degrees = each(-1.0, 1.0) * (F64(lean) + 5.0)
  wall = moved(
    turned(leaning(degrees, x: 0.0, ys: (0.0, F64(width))), vec3(0.0, 0.0, 1.0), skew),
    vec3(600.0 + near, F64(start), 0.0),
  )
  panels = [rectangle("shelf", 600.0, 4100.0), wall].map(panel => placement.of(panel))
  slabs = panels.map(panel => slab.lay_flat(panel))
  found = edges.survey(slabs)[0][1].bevels
  expect found.map(bevel => bevel.angle(slabs[0]).round()) == [degrees]
  expect (found[0].stretch.length() - F64(width)).abs() < 0.5
  expect (found[0].front - max(near, far)).abs() < 0.05
}

test "a narrow strip isn't beveled against a face that's clear of its other edge" {
  // The face's plane crosses the strip's edge 2 near its back, and its top 100 mm from there.
  strip = moved(rectangle("strip", 20.0, 300.0), vec3(580.0, 0.0, 0.0))
  wall = moved(leaning_between(80.0, -9.0, 50.0), vec3(0.0, 0.0, -8.0))
  beyond = moved(wall, vec3(-30.0, 0.0, 30.0 / (80.0).to_radians().tan()))
  yaw = each(0.0, 30.0)
  panels = [strip, beyond].map(panel => turned(panel, vec3(0.0, 0.0, 1.0), yaw))
  expect edge_of(panels, 0, 1) == (:shown, [])
}

test "a shelf isn't beveled against a ramp on the other side of a bulkhead" {
  ramp =
    turned(moved(rectangle("ramp", 400.0, 300.0), vec3(20.0, 0.0, 0.0)), vec3(0.0, 1.0, 0.0), -10.0)
  panels = [shelf, leaning(0.0), moved(ramp, vec3(600.0, 0.0, -18.0))]
  yaw = each(0.0, 30.0)
  expect edge_of(panels.map(panel => turned(panel, vec3(0.0, 0.0, 1.0), yaw)), 0, 1)
    == (:hidden, [])
}

type Millimeters = Int where 3 <= it <= 40
type Eighths = Int where 0 <= it <= 8

// A top and a front that make a corner along the y axis, with this angle between their inner faces.
// A reach is how far a panel is drawn beyond the line where those faces meet.
data Corner { degrees: F64, top: F64, front: F64 }

// The reach at which an edge touches the other panel's inner face with its outer face alone.
fn Corner.deepest(self, thickness: F64) -> F64 { thickness / @degrees.to_radians().tan() }

// The reach at which a panel is flush with the outer face of one this thick that stops against it.
fn Corner.flush_with(self, thickness: F64) -> F64 { thickness / @degrees.to_radians().sin() }

// The top and then the front. Each has a reach for each 100 mm of the corner.
fn Corner.panels(self, top_reaches: [F64], front_reaches: [F64]) -> List<Panel> {
  [
    mirrored(stepped("top", @top, top_reaches), vec3(0.0, 0.0, 1.0)),
    turned(stepped("front", @front, front_reaches), vec3(0.0, 1.0, 0.0), -@degrees),
  ]
}

// Its sides spread out toward its foot, so it's wider behind its edge than along it.
fn stepped(id: Str, thickness: F64, reaches: [F64]) -> Panel {
  var corners: List<(F64, F64)> = [(-900.0, -200.0)]
  for bay, reach in reaches {
    if reaches.get(bay - 1) != reach { corners.push((reach, 100.0 * F64(bay))) }
    if reaches.get(bay + 1) != reach { corners.push((reach, 100.0 * F64(bay + 1))) }
  }

  corners.push((-900.0, 100.0 * F64(reaches.size) + 200.0))
  Panel { ..level(id, corners), thickness }
}

// Up to 8, a panel is drawn to touch the other's inner face. At 9 it runs well past the other.
type Step = Int where 1 <= it <= 9
type SharpAngle = Int where 6 <= it <= 60
type Board = Int where 9 <= it <= 25

fn Corner.reach(self, step: Step, thickness: F64, other: F64) -> F64 {
  if step == 9 { return @deepest(thickness) + @flush_with(other) + 20.0 }
  @deepest(thickness) * F64(step) / 8.0
}

test "only the panel that stops at the other's face is beveled" (
  slant: Slant,
  top: Millimeters,
  front: Millimeters,
  depth: Eighths,
  drawing: Drawing,
) {
  corner = Corner { degrees: 90.0 + each(-1.0, 1.0) * F64(slant), top: F64(top), front: F64(front) }
  top_reach = corner.flush_with(corner.front) + each(0.0, 1.0, 5.0, 50.0)
  front_reach = corner.deepest(corner.front) * F64(each(depth, 8)) / 8.0

  // Outer corners that meet are a miter, as when a thick front pokes right through a thin top.
  (cos, sin) = (corner.degrees.to_radians().cos(), corner.degrees.to_radians().sin())
  front_corner = vec2(cos, sin) * front_reach + vec2(sin, -cos) * corner.front
  if (front_corner - vec2(top_reach, corner.top)).length() < 0.55 { return }

  // A wider top has one of the front's sloping sides under it too.
  pair = corner.panels(List.filled(each(1, 3), top_reach), [front_reach])
  drawing.survey(pair, (passing, stopping) => {
    expect passing.treatments.all(edge => edge.finish == :shown)
    expect passing.bevels().is_empty()
    found = stopping.bevels()
    expect found.map(bevel => (bevel.joint, bevel.angle(stopping.slab).abs().round()))
      == [(Joint.butt, F64(slant))]
    expect found[0].stretch.length().round() == 100.0
  })
}

test "no stretch of a joint is beveled on both panels, and no joint is left without" (
  degrees: SharpAngle,
  top: Board,
  front: Board,
  steps: [(Step, Step); 3],
  drawing: Drawing,
) {
  corner = Corner { degrees: F64(degrees), top: F64(top), front: F64(each(front, top)) }
  is_top_straight = each(false, true)
  top_steps = steps.map(step => if is_top_straight { steps[0].0 } else { step.0 })
  top_reaches = top_steps.map(step => corner.reach(step, corner.top, corner.front))
  front_reaches = steps.map(step => corner.reach(step.1, corner.front, corner.top))
  drawing.survey(corner.panels(top_reaches, front_reaches), (first, second) => {
    (on_top, on_front) = (first.spans(drawing), second.spans(drawing))
    for span in on_top {
      expect on_front.all(other => {
        min(span.bevel.to, other.bevel.to) - max(span.bevel.from, other.bevel.from) <= 0.5
      })
    }

    for bay in 0..3 {
      // The share of each panel's end that the other's face is opposite, if it stops there at all.
      top_met = if top_steps[bay] == 9 {
        0.0
      } else {
        front_reaches[bay] / corner.flush_with(corner.top)
      }

      front_met = if steps[bay].1 == 9 {
        0.0
      } else {
        top_reaches[bay] / corner.flush_with(corner.front)
      }

      if top_met >= 1.0 { expect on_top.any(span => is_in_bay(span.bevel, bay)) }
      if front_met >= 1.0 { expect on_front.any(span => is_in_bay(span.bevel, bay)) }
      if max(top_met, front_met) > 0.3 {
        expect (on_top + on_front).any(span => is_in_bay(span.edge, bay))
      }
    }
  })
}

test "a wall that meets a third of an edge bevels it, though it steps up at the edge's end" (
  drawing: Drawing,
) {
  corner = Corner { degrees: 75.0, top: 18.0, front: 12.0 }
  pair = corner.panels([0.0], [6.0, 50.0])
  drawing.survey([moved(pair[0], vec3(0.0, each(0.0, 0.2), 0.0)), pair[1]], (top, wall) => {
    expect top.bevels().map(bevel => bevel.stretch.length().round()) == [100.0]
    expect wall.bevels().is_empty()
  })
}

type LargeEighths = Int where 5 <= it <= 8

test "if neither panel runs right past, the one that falls farther short stops" (
  degrees: SharpAngle,
  top: Board,
  front: Board,
  depths: (LargeEighths, LargeEighths),
  drawing: Drawing,
) {
  corner = Corner { degrees: F64(degrees), top: F64(top), front: F64(front) }
  top_reach = corner.deepest(corner.top) * F64(depths.0) / 8.0
  front_reach = corner.deepest(corner.front) * F64(depths.1) / 8.0
  top_short = corner.flush_with(corner.front) - top_reach
  front_short = corner.flush_with(corner.top) - front_reach
  is_contested = top_reach > 0.3 * corner.flush_with(corner.front)
    and front_reach > 0.3 * corner.flush_with(corner.top)
  if not is_contested or (top_short - front_short).abs() < 0.2 { return }

  drawing.survey(corner.panels([top_reach], [front_reach]), (first, second) => {
    expect (first.bevels().size, second.bevels().size)
      == if top_short > front_short { (1, 0) } else { (0, 1) }
  })
}

test "in a tie, the panel whose id sorts first stops" (degrees: SharpAngle, drawing: Drawing) {
  corner = Corner { degrees: F64(degrees), top: 18.0, front: 18.0 }
  reach = corner.deepest(18.0)
  pair = corner.panels(List.filled(each(1, 3), reach), [reach])
  (id, counts) = each(("counter", (1, 0)), ("top", (0, 1)))
  drawing.survey([Panel { ..pair[0], id }, pair[1]], (top, front) => {
    expect (top.bevels().size, front.bevels().size) == counts
  })
}

test "a straight edge is beveled just where the other panel steps up past it" (drawing: Drawing) {
  corner = Corner { degrees: each(45.0, 35.0), top: 18.0, front: 12.0 }
  stop = corner.deepest(12.0)
  pair = corner.panels(List.filled(3, corner.flush_with(12.0)), [stop, 80.0, stop])
  drawing.survey(pair, (top, front) => {
    (on_top, on_front) = (top.spans(drawing), front.spans(drawing))
    expect on_top.map(span => (span.bevel.from.round(), span.bevel.to.round())) == [(100.0, 200.0)]
    expect on_front.map(span => (span.bevel.from.round(), span.bevel.to.round())).sorted()
      == [(0.0, 100.0), (200.0, 300.0)]
  })
}

test "slots that are cut past halfway are both beveled, but not level with each other" (
  drawing: Drawing,
) {
  // The slots are as wide as the other panel at this slant, and overlap from y = 90 to 110.
  slotted = Panel {
    ..level("rib", [
      (-200.0, 0.0),
      (0.0, 0.0),
      (0.0, 110.0),
      (24.0, 110.0),
      (24.0, 0.0),
      (200.0, 0.0),
      (200.0, 200.0),
      (-200.0, 200.0),
    ]),
    thickness: 12.0,
  }

  // At 15, the slots' sides poke into each other where they overlap.
  reach = each(12.0, 15.0)
  rib = moved(mirrored(slotted, vec3(0.0, 0.0, 1.0)), vec3(reach, 0.0, 0.0))
  flipped = moved(mirrored(slotted, vec3(0.0, 1.0, 0.0)), vec3(reach, 200.0, 0.0))
  rail = Panel { ..turned(flipped, vec3(0.0, 1.0, 0.0), -30.0), id: "rail" }
  drawing.survey([rib, rail], (first, second) => {
    (on_rib, on_rail) = (first.spans(drawing), second.spans(drawing))
    expect (on_rib.size, on_rail.size) == (2, 2)
    expect on_rib.all(span => span.bevel.from < 0.5 and span.bevel.to > 89.5)
    expect on_rail.all(span => span.bevel.from < 110.5 and span.bevel.to > 199.5)
    expect on_rib.all(span => on_rail.all(other => span.bevel.to - other.bevel.from <= 0.5))
  })
}

test "a hull edge takes away a bevel only from a panel that runs right past" (drawing: Drawing) {
  corner = Corner { degrees: 45.0, top: 18.0, front: 12.0 }
  (top_reach, count) = each((corner.flush_with(12.0), 0), (12.0, 1))
  pair = corner.panels([top_reach], [12.0])
  drawing.survey([pair[0], Panel { ..pair[1], hull_edges: [2] }], (top, front) => {
    expect (top.bevels().size, front.bevels().size) == (count, 0)
  })
}

test "a top is square where a split edge is over only the front's sloping side" (drawing: Drawing) {
  corner = Corner { degrees: 45.0, top: 18.0, front: 12.0 }
  flush = corner.flush_with(12.0)
  pair = corner.panels([flush, flush], [12.0])
  var top = copy pair[0]
  top.outline.insert(2, [flush, 100.0, 0.0])  // This is level with the end of the front's edge.
  drawing.survey([top, pair[1]], (passing, stopping) => {
    expect (passing.bevels().size, stopping.bevels().size) == (0, 1)
  })
}

test "one panel is still beveled if both are within half a millimeter of running past" (
  drawing: Drawing,
) {
  corner = Corner { degrees: 7.0, top: 6.0, front: 6.0 }
  reach = corner.deepest(6.0)
  var pair = corner.panels([reach, reach], [reach, reach])
  for edit panel in pair {
    middle = slab.spatial(panel.outline[1]).mix(slab.spatial(panel.outline[2]), 0.5)
    panel.outline.insert(2, fixtures.triple(middle))
  }

  drawing.survey(pair, (top, front) => {
    expect (top.bevels().size, front.bevels().size) == (0, 2)
  })
}

// Its edge is 300 mm long, less a quarter circle at each end that's drawn as `pieces` short edges.
fn rounded(id: Str, thickness: F64, reach: F64, radius: F64, pieces: Int) -> Panel {
  arc = List.filled_by(pieces + 1, at => {
    angle = (90.0 * F64(at) / F64(pieces)).to_radians()
    (reach - radius * (1.0 - angle.sin()), radius * (1.0 - angle.cos()))
  })

  var corners = arc + arc.reversed().map(((x, y)) => (x, 300.0 - y))
  corners.extend([(-400.0, 300.0), (-400.0, 0.0)])
  Panel { ..level(id, corners), thickness }
}

type Pieces = Int where 2 <= it <= 32

test "rounded corners don't give a flush top a bevel" (
  radius: Millimeters,
  pieces: Pieces,
  drawing: Drawing,
) {
  corner = Corner { degrees: each(30.0, 45.0), top: 18.0, front: 12.0 }
  top = rounded("top", 18.0, corner.flush_with(12.0), F64(radius), pieces)
  front = rounded("front", 12.0, corner.deepest(12.0), F64(radius), pieces)
  pair = [mirrored(top, vec3(0.0, 0.0, 1.0)), turned(front, vec3(0.0, 1.0, 0.0), -corner.degrees)]
  drawing.survey(pair, (passing, stopping) => {
    expect passing.bevels().is_empty()
    expect stopping.bevels().any(bevel => bevel.stretch.length() > 200.0)
  })
}

test "a shelf stops at a wall that has a seam behind it" (placement: Placement) {
  degrees = each(-60.0, 60.0)
  (below, above) = (leaning_between(degrees, -200.0, -9.0), leaning_between(degrees, -9.0, 200.0))
  panels = [shelf, below, above].map(panel => placement.of(panel))
  expect edge_of(panels, 0, 1) == (:hidden, [degrees, degrees])
  wall = each(1, 2)
  for index in 0..4 { expect edge_of(panels, wall, index).1 == [] }
}

test "neither a door nor a panel at another angle carries a front on past its top" (
  placement: Placement,
) {
  corner = Corner { degrees: 45.0, top: 18.0, front: 12.0 }
  pair = corner.panels([corner.flush_with(12.0)], [12.0])
  above = Panel { ..moved(rectangle("door", 200.0, 100.0), vec3(12.0, 0.0, 0.0)), thickness: 12.0 }
  third = each(
    Panel { ..turned(above, vec3(0.0, 1.0, 0.0), -45.0), opens: true },
    block("post", vec3(0.0, 0.0, 2.0), vec3(30.0, 100.0, 200.0), 0),
  )
  panels = (pair + [third]).map(panel => placement.of(panel))
  treatments = edges.survey(panels.map(panel => slab.lay_flat(panel)))
  expect treatments[0].flat_map(edge => edge.bevels).all(bevel => bevel.other == 2)
  expect treatments[1].flat_map(edge => edge.bevels).any(bevel => bevel.other == 0)
}

test "a shelf is beveled against a wall that has a seam just below its top" {
  panels = [shelf] + seamed_wall(30.0, -3.0, 0.0)
  expect edge_of(panels, 0, 1) == (:hidden, [30.0])
  expect first_length(panels) == 611
}

type ThroughShelf = Int where -18 <= it <= 0

test "sawing a wall in two bevels neither piece, and changes nothing for a shelf" (
  slant: Slant,
  crossing: ThroughShelf,
  placement: Placement,
) {
  degrees = each(-1.0, 1.0) * F64(slant)
  is_turned = each(false, true)

  // A shelf that's drawn right through to the wall's outer face may be mitered there.
  poke = F64(if degrees > 0.0 { -crossing } else { 18 + crossing }) * F64(slant).to_radians().sin()
  if (poke - 12.0).abs() < 0.55 { return }

  for seam in -32..=14 {
    drawn = [shelf] + seamed_wall(degrees, F64(seam), F64(crossing))
    panels = if is_turned { drawn.map(panel => placement.of(panel)) } else { drawn }
    slabs = panels.map(panel => slab.lay_flat(panel))
    found = edges.survey(slabs)
    angles = found[0][1].bevels.map(bevel => bevel.angle(slabs[0]).round())
    expect found[0][1].finish == :hidden
    expect angles.size > 0 and angles.all(angle => angle == degrees)
    expect (found[1] + found[2]).all(edge => edge.bevels.is_empty())
  }
}

test "a wall's seam isn't beveled against a shelf that's drawn poking into it" {
  panels = [shelf] + seamed_wall(30.0, -3.0, -18.0)
  expect edge_of(panels, 0, 1) == (:hidden, [30.0])
  for index in 0..4 { expect edge_of(panels, 2, index).1 == [] }
}
