import vectors { vec3 }
import ./edges
import ./fixtures { Placement, level, mirrored, rectangle }
import ./model { GoodFaces, Material, Panel }
import ./slab

fn part_of(panel: Panel, good_faces: GoodFaces) -> Part {
  slabs = [slab.lay_flat(panel)]
  part.measure(slabs[0], Material { good_faces, trim: 0.0 }, edges.survey(slabs)[0])
}

fn are_identical(a: Panel, b: Panel, good_faces: GoodFaces = 1) -> Bool {
  is_identical(part_of(a, good_faces), part_of(b, good_faces))
}

const wedge: Panel = level("a", [(0.0, 0.0), (600.0, 0.0), (512.35, 300.0), (0.0, 200.05)])
const shelf: Panel = rectangle("a", 600.0, 300.0)

test "a part is the same wherever it is, and wherever its outline starts" (
  here: Placement,
  there: Placement,
  is_clockwise: Bool,
) {
  first = each(0..4)
  var outline = wedge.outline[first..] + wedge.outline[..first]
  if is_clockwise { outline.reverse() }
  expect are_identical(here.of(wedge), there.of(Panel { ..wedge, outline }))
}

test "a mirror image is identical only with two good faces" (here: Placement, there: Placement) {
  image =
    there.of(mirrored(wedge, each(vec3(1.0, 0.0, 0.0), vec3(0.0, 1.0, 0.0), vec3(0.0, 0.0, 1.0))))
  expect is_mirror_image(part_of(here.of(wedge), 1), part_of(image, 1))
  expect not are_identical(here.of(wedge), image, 1)
  expect are_identical(here.of(wedge), image, 2)
}

test "edges alone can give a rectangle a hand" {
  left = Panel { ..shelf, hidden_edges: [3], hull_edges: [2] }
  right = Panel { ..shelf, hidden_edges: [3], hull_edges: [4] }
  expect not are_identical(left, right, 1) and are_identical(left, right, 2)
}

test "a half turn matches a part, but not a mirror image with one good face" {
  expect are_identical(wedge, Panel { ..wedge, grain: [-1.0, 0.0, 0.0] })

  port_side = Panel { ..shelf, hidden_edges: [1] }
  starboard_side = mirrored(port_side, vec3(0.0, 1.0, 0.0))
  expect not are_identical(port_side, starboard_side, 1)
  expect are_identical(port_side, starboard_side, 2)
}

test "a panel with no hand is identical to its mirror image" {
  expect are_identical(shelf, mirrored(shelf, vec3(0.0, 1.0, 0.0)))
}

test "a quarter turn never matches, even for a square" {
  square = Panel { ..rectangle("a", 300.0, 300.0), hidden_edges: [1] }
  expect not are_identical(square, Panel { ..square, grain: [0.0, 1.0, 0.0] }, 2)
  expect not are_identical(shelf, rectangle("a", 300.0, 600.0), 2)
}

test "material, thickness, size and edges all have to agree" {
  expect are_identical(shelf, rectangle("b", 600.2, 300.0))
  expect not are_identical(shelf, rectangle("b", 600.3, 300.0))
  expect not are_identical(shelf, Panel { ..shelf, material: "oak" })
  expect not are_identical(shelf, Panel { ..shelf, thickness: 18.1 })
  expect not are_identical(Panel { ..shelf, hidden_edges: [1] }, Panel { ..shelf, hull_edges: [1] })
}

// Two panels that lie in one place give an edge the same bevel twice.
test "a bevel that's found twice doesn't stand in for a different one" {
  var twice = part_of(shelf, 1), different = part_of(shelf, 1)
  edge = twice.edges[0]
  slope = Slope { start: edge.start, end: edge.end, front: 0, back: 50 }
  twice.edges[0].bevels = [slope, slope]
  different.edges[0].bevels = [slope, Slope { ..slope, back: 150 }]
  expect not is_identical(twice, different) and not is_identical(different, twice)
}

test "a corner partway along a straight edge is ignored, unless the finish changes there" {
  split = level("b", [
    (250.0, 0.0),
    (600.0, 0.0),
    (600.0, 100.0),
    (600.0, 300.0),
    (0.0, 300.0),
    (0.0, 0.0),
  ])
  expect are_identical(shelf, split)
  expect not are_identical(shelf, Panel { ..split, hidden_edges: [3] })
}

test "a corner partway along any side of a shaped part is ignored" {
  corners: List<(F64, F64)> = [(0.0, 0.0), (600.0, 100.0), (400.0, 300.0), (0.0, 300.0)]
  at = each(0..4)
  (start, end) = (corners[at], corners[(at + 1) % 4])
  var split = copy corners
  split.insert(at + 1, ((start.0 + end.0) / 2.0, (start.1 + end.1) / 2.0))
  expect are_identical(level("a", corners), level("b", split))
}
