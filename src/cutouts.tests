import random
import vectors { vec2, vec3 }
import ./fixtures { Placement, box, leaning, level, model_of, pierced, rectangle, teak, turned }
import ./model { BadPanel, Panel, Problem }
import ./takeoff

fn problem_of(panels: [Panel], trim: model.Allowance = 0.0) -> Problem? {
  _ = takeoff.of(model_of(panels, teak(trim: trim)), 20.0) catch BadPanel(e) { return e.problem }
  none
}

const front: Panel = rectangle("front", 900.0, 500.0)

test "a cutout has to be inside the outline" (placement: Placement) {
  notched = level("end", [
    (0.0, 0.0),
    (600.0, 0.0),
    (600.0, 200.0),
    (300.0, 200.0),
    (300.0, 500.0),
    (0.0, 500.0),
  ])
  corners: List<(F64, F64)> = each(
    [(100.0, 100.0), (500.0, 100.0), (250.0, 450.0)],  // Its corners are inside, but an edge isn't.
    box((400.0, 500.0), (300.0, 400.0)),
    box((-10.0, 610.0), (-10.0, 510.0)),
    box((500.0, 700.0), (50.0, 100.0)),
  )
  expect problem_of([placement.of(pierced(notched, corners))]) == :in_cutout(1, :not_inside)
}

test "a cutout that touches the outline or another is refused" {
  expect problem_of([pierced(front, box((0.0, 50.0), (50.0, 100.0)))]) == :in_cutout(1, :not_inside)
  first = pierced(front, box((100.0, 200.0), (100.0, 200.0)))
  expect problem_of([pierced(first, box((200.0, 300.0), each((100.0, 200.0), (200.0, 300.0))))])
    == :in_cutout(2, :overlaps)
}

test "of two cutouts that clash, the later is named" (placement: Placement) {
  var pair = [
    box((100.0, 400.0), (200.0, 300.0)),
    each(
      box((100.0, 400.0), (200.0, 300.0)),
      box((150.0, 200.0), (220.0, 280.0)),
      box((200.0, 300.0), (100.0, 400.0)),  // They cross, and neither has a corner in the other.
    ),
  ]
  if each(false, true) { pair.reverse() }
  between = box((700.0, 800.0), (100.0, 200.0))
  panel = pierced(pierced(pierced(front, pair[0]), between), pair[1])
  expect problem_of([placement.of(panel)]) == :in_cutout(3, :overlaps)
}

test "a cutout may stand in the crook of another" (placement: Placement) {
  crook = pierced(front, [(100.0, 100.0), (400.0, 100.0), (150.0, 150.0), (100.0, 400.0)])
  expect problem_of([placement.of(pierced(crook, box((200.0, 300.0), (200.0, 300.0))))]) is none
}

fn is_too_thin(panels: [Panel], cutout: Int) -> Bool {
  problem = problem_of(panels, 3.0) else return false
  expect problem is :in_cutout(number, :thin_wood(_, _)) and number == cutout
  true
}

test "1 mm of wood is enough beside the outline, once any trim is off each edge" (turn: u16) {
  (hidden, hull_edges, hidden_edges, least): (Bool, List<Int>, List<Int>, F64) = each(
    (false, [], [], 7.0),
    (true, [], [], 4.0),
    (false, [], [4], 4.0),
    (false, [4], [], 4.0),  // The hull's allowance will be planed away.
    (true, [], [4], 1.0),
  )
  for gap in [least, least - 0.01] {
    marked = Panel { ..front, hull_edges, hidden_edges }
    panel = pierced(marked, box((gap, 100.0), (100.0, 200.0)), hidden)
    expect is_too_thin([turned(panel, vec3(0.48, 0.6, 0.64), F64(turn))], 1) == (gap < least)
  }
}

test "no trim comes off an edge that's covered or beveled" {
  // The cutout's nearest edge is at x = 896, and the wall stands against the outline's at 900.
  panel = pierced(front, box((800.0, 896.0), (100.0, 200.0)))
  (degrees, width, expected) = each((0.0, 500.0, false), (0.0, 50.0, true), (20.0, 50.0, false))
  wall = leaning(degrees, x: 900.0, ys: (0.0, width))
  expect is_too_thin([panel, wall], 1) == expected
}

test "a narrow cutout is sound, and so is a narrow tongue within one" {
  slit = box((100.0, 100.5), (100.0, 200.0))
  tongued = box((200.0, 300.0), (100.0, 200.0))
    + [(200.0, 151.0), (250.0, 151.0), (250.0, 150.0), (200.0, 150.0)]
  expect problem_of([pierced(pierced(front, slit), tongued)], 3.0) is none
}

// Each box is from 1 to 12 mm along each side, and they're crowded together on a millimeter grid.
test "boxes are refused just where the gaps between them say so" (seed: u32, turn: u16) {
  var rng = random.new(seed)
  for _ in 0..20 {
    var panel = copy front
    var boxes = List<(Bounds, F64)>()
    var overlapping: Int? = none
    var thin: Int? = none
    for at in 0..2 + rng.below(3) {
      low = vec2(F64(100 + rng.below(50)), F64(100 + rng.below(50)))
      high = low + vec2(F64(1 + rng.below(12)), F64(1 + rng.below(12)))
      trim = if rng.below(2) == 0 { 0.0 } else { 3.0 }
      panel = pierced(panel, box((low.x, high.x), (low.y, high.y)), hidden: trim == 0.0)
      for (other, its_trim) in boxes {
        gap = (low - other.high).max(other.low - high).max(vec2(0.0, 0.0)).length()
        if gap == 0.0 { overlapping = overlapping else at + 1 }
        if gap - trim - its_trim < 1.0 { thin = thin else at + 1 }
      }

      boxes.push((Bounds { low, high }, trim))
    }

    placed = [turned(panel, vec3(0.48, 0.6, 0.64), F64(turn))]
    if overlapping is some(number) {
      expect problem_of(placed, 3.0) == :in_cutout(number, :overlaps)
    } else {
      expect is_too_thin(placed, thin else 0) == (thin is not none)
    }
  }
}
