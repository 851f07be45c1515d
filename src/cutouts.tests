import ./fixtures { Placement, box, level, pierced, rectangle, turned }
import ./model { BadPanel, Material, Model, Panel, Problem }
import ./takeoff

fn problem_of(panels: [Panel], trim: model.Allowance = 0.0) -> Problem? {
  materials = Map<Text, Material>.of_pairs([("teak", Material { good_faces: 1, trim })])
  _ = takeoff.of(Model { materials, panels }, 20.0) catch BadPanel(e) { return e.problem }
  none
}

const front: Panel = rectangle("front", 900.0, 500.0)

test "a cutout has to be inside the outline" (placement: Placement) {
  notched = level("end", [
    (0.0, 0.0),
    (600.0, 0.0),
    (600.0, 200.0),
    (300.0, 200.0),
    (300.0, 500.0),
    (0.0, 500.0),
  ])
  corners: List<(F64, F64)> = each(
    [(100.0, 100.0), (500.0, 100.0), (250.0, 450.0)],  // Its corners are inside, but an edge isn't.
    box((400.0, 500.0), (300.0, 400.0)),
    box((-10.0, 610.0), (-10.0, 510.0)),
    box((500.0, 700.0), (50.0, 100.0)),
  )
  expect problem_of([placement.of(pierced(notched, corners))]) == :in_cutout(1, :not_inside)
}

test "a cutout that touches the outline or another is refused" {
  expect problem_of([pierced(front, box((0.0, 50.0), (50.0, 100.0)))]) == :in_cutout(1, :not_inside)
  first = pierced(front, box((100.0, 200.0), (100.0, 200.0)))
  expect problem_of([pierced(first, box((200.0, 300.0), each((100.0, 200.0), (200.0, 300.0))))])
    == :in_cutout(2, :overlaps)
}

test "of two cutouts that clash, the later is named" (placement: Placement) {
  var pair = [
    box((100.0, 400.0), (200.0, 300.0)),
    each(
      box((100.0, 400.0), (200.0, 300.0)),
      box((150.0, 200.0), (220.0, 280.0)),
      box((200.0, 300.0), (100.0, 400.0)),  // They cross, and neither has a corner in the other.
    ),
  ]
  if each(false, true) { pair.reverse() }
  between = box((700.0, 800.0), (100.0, 200.0))
  panel = pierced(pierced(pierced(front, pair[0]), between), pair[1])
  expect problem_of([placement.of(panel)]) == :in_cutout(3, :overlaps)
}

test "a cutout may stand in the crook of another" (placement: Placement) {
  crook = pierced(front, [(100.0, 100.0), (400.0, 100.0), (150.0, 150.0), (100.0, 400.0)])
  expect problem_of([placement.of(pierced(crook, box((200.0, 300.0), (200.0, 300.0))))]) is none
}
