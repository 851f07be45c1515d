import ./fixtures { Placement, box, level, pierced, rectangle, shelf }

fn is_near(point: Flat, x: F64, y: F64) -> Bool { (point - vec2(x, y)).length() < 0.05 }

test "a panel lies flat the same way wherever it is" (placement: Placement) {
  panel = placement.of(level("a", [(0.0, 0.0), (600.0, 0.0), (500.0, 300.0), (0.0, 200.0)]))
  sides = lay_flat(panel).sides
  expect is_near(sides[0].start, 0.0, 0.0) and is_near(sides[1].start, 600.0, 0.0)
  expect is_near(sides[2].start, 500.0, 300.0) and is_near(sides[3].start, 0.0, 200.0)
}

test "the length follows the grain, though another way would be smaller" (degrees: u8) {
  (cos, sin) = (F64(degrees).to_radians().cos(), F64(degrees).to_radians().sin())
  panel = Panel { ..rectangle("a", 1000.0, 100.0), grain: [cos, sin, 0.0] }
  length = 1000.0 * cos.abs() + 100.0 * sin.abs()
  width = 1000.0 * sin.abs() + 100.0 * cos.abs()
  expect is_near(lay_flat(panel).size(), length, width)
}

test "a panel is seen from its good face, and its edges keep their numbers" {
  wedge = level("a", [(0.0, 0.0), (600.0, 0.0), (0.0, 300.0)])
  panel = Panel { ..wedge, facing: [0.0, 0.0, -1.0] }
  slab = lay_flat(panel)
  expect is_near(slab.sides[0].start, 0.0, 300.0) and is_near(slab.sides[0].end, 0.0, 0.0)
  expect is_near(slab.sides[2].start, 600.0, 300.0)
  expect [slab.edge_number(0), slab.edge_number(1), slab.edge_number(2)] == [3, 2, 1]
}

test "an outline may end where it began" {
  panel = level("a", [(0.0, 0.0), (600.0, 0.0), (0.0, 300.0), (0.0, 0.0)])
  expect lay_flat(panel).sides.size == 3
}

fn problem_of(panel: Panel) -> model.Problem? {
  _ = lay_flat(panel) catch BadPanel(e) { return e.problem }
  none
}

test "grain and facing may lean by up to 60 degrees, whatever their length" {
  (length, degrees) = (each(1e-15, 1.0, 1e6), each(59.0, 61.0))
  (cos, sin) = (length * degrees.to_radians().cos(), length * degrees.to_radians().sin())
  leaning_grain = Panel { ..shelf, grain: [0.0, cos, sin] }
  leaning_facing = Panel { ..shelf, facing: [sin, 0.0, cos] }
  if degrees < 60.0 {
    expect is_near(lay_flat(leaning_grain).size(), 300.0, 600.0)
    expect is_near(lay_flat(leaning_facing).size(), 600.0, 300.0)
  } else {
    expect problem_of(leaning_grain) == :unclear_grain
    expect problem_of(leaning_facing) == :unclear_facing
  }
}

test "a panel that can't be laid flat is refused" {
  expect problem_of(level("a", [])) == :no_area
  expect problem_of(level("a", [(0.0, 0.0), (1.0, 1.0), (2.0, 2.0)])) == :no_area
  expect problem_of(rectangle("a", 600.0, 0.01)) == :no_area
  expect problem_of(level("a", [(0.0, 0.0), (9.0, 0.0), (9.0, 0.0), (0.0, 9.0)])) == :empty_edge(2)
  expect problem_of(level("a", [(0.0, 0.0), (9.0, 0.0), (0.0, 5.0), (5.0, 5.0)])) == :crosses_itself
  expect problem_of(level("a", [(0.0, 0.0), (9.0, 0.0), (5.0, 0.0), (5.0, 5.0)])) == :crosses_itself

  var warped = copy shelf
  warped.outline[2][2] = 5.0
  expect problem_of(warped) == :not_flat

  // Lifting one corner puts the four half as far apart, measured from the plane that fits them
  // best.
  warped.outline[2][2] = 1.1
  expect problem_of(warped) == :not_flat
  warped.outline[2][2] = 0.9
  expect problem_of(warped) is none
  expect problem_of(Panel { ..shelf, facing: [1.0, 0.0, 0.1] }) == :unclear_facing
  expect problem_of(Panel { ..shelf, facing: [0.0, 0.0, 0.0] }) == :unclear_facing
  expect problem_of(Panel { ..shelf, grain: [0.1, 0.0, 1.0] }) == :unclear_grain
  expect problem_of(Panel { ..shelf, grain: [0.0, 0.0, 0.0] }) == :unclear_grain
  expect problem_of(Panel { ..shelf, grain: [2e-162, 0.0, 0.0] }) == :unclear_grain
  expect problem_of(Panel { ..shelf, hull_edges: [5] }) == :no_such_edge(5)
  expect problem_of(Panel { ..shelf, hidden_edges: [0] }) == :no_such_edge(0)
}

const door: Panel = pierced(rectangle("a", 600.0, 300.0), box((50.0, 70.0), (50.0, 70.0)))

test "a cutout's edges are numbered on, and have the wood on their left" (placement: Placement) {
  var corners: List<(F64, F64)> = [(200.0, 100.0), (400.0, 100.0), (200.0, 250.0)]
  if each(false, true) { corners.reverse() }
  var panel = pierced(door, corners)
  if each(false, true) { panel.outline.reverse() }
  if each(false, true) { panel.cutouts[0].outline.push(panel.cutouts[0].outline[0]) }

  placed = placement.of(panel)
  slab = lay_flat(placed)
  order = slab.sides_in_model_order()
  expect order.map(index => slab.edge_number(index)) == List.filled_by(11, at => at + 1)
  expect is_near(slab.size(), 600.0, 300.0)
  for at, index in order[8..] {
    side = slab.sides[index]
    from = if slab.is_reversed(index) { side.end } else { side.start }
    expect is_near(from, corners[at].0, corners[at].1)
    expect (vec2(250.0, 150.0) - side.start).dot(side.outward()) > 0.0
  }
}

test "a cutout that wouldn't do as an outline is refused" {
  (corners, problem): (List<(F64, F64)>, model.Problem) = each(
    ([], :no_area),
    ([(100.0, 100.0), (110.0, 110.0), (120.0, 120.0)], :no_area),
    (box((100.0, 200.0), (100.0, 100.01)), :no_area),
    ([(100.0, 100.0), (109.0, 100.0), (109.0, 100.0), (100.0, 109.0)], :empty_edge(10)),
    ([(100.0, 100.0), (109.0, 100.0), (100.0, 105.0), (105.0, 105.0)], :crosses_itself),
  )
  expect problem_of(pierced(door, corners)) == :in_cutout(2, problem)
}

test "a cutout has to be flat, and within 0.5 mm of the good face" (turn: u16) {
  (heights, problem): ([F64; 4], model.Problem?) = each(
    ([0.5, 0.5, 0.5, 0.5], none),
    ([-0.5, -0.5, -0.5, -0.5], none),
    ([0.5, 0.5, 0.5, 0.51], :in_cutout(1, :off_face)),
    ([-18.0, -18.0, -18.0, -18.0], :in_cutout(1, :off_face)),
    ([0.3, -0.3, 0.3, -0.3], :in_cutout(1, :not_flat)),
  )
  var panel = copy door
  for at, height in heights { panel.cutouts[0].outline[at][2] = height }
  expect problem_of(fixtures.turned(panel, vec3(0.48, 0.6, 0.64), F64(turn))) == problem
}

test "a cutout's edge may be marked as hidden, but not as hull" {
  panel = pierced(door, box((100.0, 200.0), (100.0, 200.0)), hidden: true)
  expect problem_of(Panel { ..panel, hull_edges: [4], hidden_edges: [5, 12] }) is none
  expect problem_of(Panel { ..panel, hidden_edges: [13] }) == :no_such_edge(13)
  (number, cutout) = each((5, 1), (8, 1), (9, 2), (12, 2))
  expect problem_of(Panel { ..panel, hull_edges: [number] })
    == :in_cutout(cutout, :cutout_on_hull(number))
}
