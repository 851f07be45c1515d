import ./fixtures { Placement, level, rectangle }
import ./model { BadPanel }

fn is_near(point: Flat, x: F64, y: F64) -> Bool { (point - vec2(x, y)).length() < 0.05 }

test "a panel lies flat the same way wherever it is" (placement: Placement) {
  panel = placement.of(level("a", [(0.0, 0.0), (600.0, 0.0), (500.0, 300.0), (0.0, 200.0)]))
  sides = lay_flat(panel).sides
  expect is_near(sides[0].start, 0.0, 0.0) and is_near(sides[1].start, 600.0, 0.0)
  expect is_near(sides[2].start, 500.0, 300.0) and is_near(sides[3].start, 0.0, 200.0)
}

test "the length follows the grain, though another way would be smaller" (degrees: u8) {
  (cos, sin) = (F64(degrees).to_radians().cos(), F64(degrees).to_radians().sin())
  panel = Panel { ..rectangle("a", 1000.0, 100.0), grain: [cos, sin, 0.0] }
  length = 1000.0 * cos.abs() + 100.0 * sin.abs()
  width = 1000.0 * sin.abs() + 100.0 * cos.abs()
  expect is_near(lay_flat(panel).size(), length, width)
}

test "a panel is seen from its good face, and its edges keep their numbers" {
  wedge = level("a", [(0.0, 0.0), (600.0, 0.0), (0.0, 300.0)])
  panel = Panel { ..wedge, facing: [0.0, 0.0, -1.0] }
  slab = lay_flat(panel)
  expect is_near(slab.sides[0].start, 0.0, 300.0) and is_near(slab.sides[0].end, 0.0, 0.0)
  expect is_near(slab.sides[2].start, 600.0, 300.0)
  expect [slab.edge_number(0), slab.edge_number(1), slab.edge_number(2)] == [3, 2, 1]
}

test "an outline may end where it began" {
  panel = level("a", [(0.0, 0.0), (600.0, 0.0), (0.0, 300.0), (0.0, 0.0)])
  expect lay_flat(panel).sides.size == 3
}

fn problem_of(panel: Panel) -> model.Problem? {
  _ = lay_flat(panel) catch BadPanel(e) { return e.problem }
  none
}

test "grain and facing may lean by up to 60 degrees, whatever their length" {
  (length, degrees) = (each(1e-15, 1.0, 1e6), each(59.0, 61.0))
  (cos, sin) = (length * degrees.to_radians().cos(), length * degrees.to_radians().sin())
  shelf = rectangle("a", 600.0, 300.0)
  leaning_grain = Panel { ..shelf, grain: [0.0, cos, sin] }
  leaning_facing = Panel { ..shelf, facing: [sin, 0.0, cos] }
  if degrees < 60.0 {
    expect is_near(lay_flat(leaning_grain).size(), 300.0, 600.0)
    expect is_near(lay_flat(leaning_facing).size(), 600.0, 300.0)
  } else {
    expect problem_of(leaning_grain) == :unclear_grain
    expect problem_of(leaning_facing) == :unclear_facing
  }
}

test "a panel that can't be laid flat is refused" {
  expect problem_of(level("a", [])) == :no_area
  expect problem_of(level("a", [(0.0, 0.0), (1.0, 1.0), (2.0, 2.0)])) == :no_area
  expect problem_of(rectangle("a", 600.0, 0.01)) == :no_area
  expect problem_of(level("a", [(0.0, 0.0), (9.0, 0.0), (9.0, 0.0), (0.0, 9.0)])) == :empty_edge(2)
  expect problem_of(level("a", [(0.0, 0.0), (9.0, 0.0), (0.0, 5.0), (5.0, 5.0)])) == :crosses_itself
  expect problem_of(level("a", [(0.0, 0.0), (9.0, 0.0), (5.0, 0.0), (5.0, 5.0)])) == :crosses_itself

  shelf = rectangle("a", 600.0, 300.0)
  var warped = copy shelf
  warped.outline[2][2] = 5.0
  expect problem_of(warped) == :not_flat

  // Lifting one corner puts the four half as far apart, measured from the plane that fits them
  // best.
  warped.outline[2][2] = 1.1
  expect problem_of(warped) == :not_flat
  warped.outline[2][2] = 0.9
  expect problem_of(warped) is none
  expect problem_of(Panel { ..shelf, facing: [1.0, 0.0, 0.1] }) == :unclear_facing
  expect problem_of(Panel { ..shelf, facing: [0.0, 0.0, 0.0] }) == :unclear_facing
  expect problem_of(Panel { ..shelf, grain: [0.1, 0.0, 1.0] }) == :unclear_grain
  expect problem_of(Panel { ..shelf, grain: [0.0, 0.0, 0.0] }) == :unclear_grain
  expect problem_of(Panel { ..shelf, grain: [2e-162, 0.0, 0.0] }) == :unclear_grain
  expect problem_of(Panel { ..shelf, hull_edges: [5] }) == :no_such_edge(5)
  expect problem_of(Panel { ..shelf, hidden_edges: [0] }) == :no_such_edge(0)
}
