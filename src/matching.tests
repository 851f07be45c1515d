import math { tau }
import random
import vectors { vec2, vec3 }
import ./edges
import ./fixtures { Placement, level, mirrored, rectangle }
import ./model { GoodFaces, Material, Panel }
import ./slab

fn part_of(panel: Panel, good_faces: GoodFaces) -> Part {
  slabs = [slab.lay_flat(panel)]
  part.measure(slabs[0], Material { good_faces, trim: 0.0 }, edges.survey(slabs)[0])
}

fn are_identical(a: Panel, b: Panel, good_faces: GoodFaces = 1) -> Bool {
  is_identical(part_of(a, good_faces), part_of(b, good_faces))
}

const wedge: Panel = level("a", [(0.0, 0.0), (600.0, 0.0), (512.35, 300.0), (0.0, 200.05)])
const shelf: Panel = rectangle("a", 600.0, 300.0)

test "a part is the same wherever it is, and wherever its outline starts" (
  here: Placement,
  there: Placement,
  is_clockwise: Bool,
) {
  first = each(0..4)
  var outline = wedge.outline[first..] + wedge.outline[..first]
  if is_clockwise { outline.reverse() }
  expect are_identical(here.of(wedge), there.of(Panel { ..wedge, outline }))
}

test "a mirror image is identical only with two good faces" (here: Placement, there: Placement) {
  image =
    there.of(mirrored(wedge, each(vec3(1.0, 0.0, 0.0), vec3(0.0, 1.0, 0.0), vec3(0.0, 0.0, 1.0))))
  expect is_mirror_image(part_of(here.of(wedge), 1), part_of(image, 1))
  expect not are_identical(here.of(wedge), image, 1)
  expect are_identical(here.of(wedge), image, 2)
}

test "edges alone can give a rectangle a hand" {
  left = Panel { ..shelf, hidden_edges: [3], hull_edges: [2] }
  right = Panel { ..shelf, hidden_edges: [3], hull_edges: [4] }
  expect not are_identical(left, right, 1) and are_identical(left, right, 2)
}

test "a half turn matches a part, but not a mirror image with one good face" {
  expect are_identical(wedge, Panel { ..wedge, grain: [-1.0, 0.0, 0.0] })

  port_side = Panel { ..shelf, hidden_edges: [1] }
  starboard_side = mirrored(port_side, vec3(0.0, 1.0, 0.0))
  expect not are_identical(port_side, starboard_side, 1)
  expect are_identical(port_side, starboard_side, 2)
}

test "a panel with no hand is identical to its mirror image" {
  expect are_identical(shelf, mirrored(shelf, vec3(0.0, 1.0, 0.0)))
}

test "a quarter turn never matches, even for a square" {
  square = Panel { ..rectangle("a", 300.0, 300.0), hidden_edges: [1] }
  expect not are_identical(square, Panel { ..square, grain: [0.0, 1.0, 0.0] }, 2)
  expect not are_identical(shelf, rectangle("a", 300.0, 600.0), 2)
}

test "material, thickness, size and edges all have to agree" {
  expect are_identical(shelf, rectangle("b", 600.2, 300.0))
  expect not are_identical(shelf, rectangle("b", 600.3, 300.0))
  expect not are_identical(shelf, Panel { ..shelf, material: "oak" })
  expect not are_identical(shelf, Panel { ..shelf, thickness: 18.1 })
  expect not are_identical(Panel { ..shelf, hidden_edges: [1] }, Panel { ..shelf, hull_edges: [1] })
}

// Two panels that lie in one place give an edge the same bevel twice.
test "a bevel that's found twice doesn't stand in for a different one" {
  var twice = part_of(shelf, 1), different = part_of(shelf, 1)
  edge = twice.edges[0]
  slope = Slope { start: edge.start, end: edge.end, front: 0, back: 50 }
  twice.edges[0].bevels = [slope, slope]
  different.edges[0].bevels = [slope, Slope { ..slope, back: 150 }]
  expect not is_identical(twice, different) and not is_identical(different, twice)
}

test "a corner partway along a straight edge is ignored, unless the finish changes there" {
  split = level("b", [
    (250.0, 0.0),
    (600.0, 0.0),
    (600.0, 100.0),
    (600.0, 300.0),
    (0.0, 300.0),
    (0.0, 0.0),
  ])
  expect are_identical(shelf, split)
  expect not are_identical(shelf, Panel { ..split, hidden_edges: [3] })
}

test "a corner partway along any side of a shaped part is ignored" {
  corners: List<(F64, F64)> = [(0.0, 0.0), (600.0, 100.0), (400.0, 300.0), (0.0, 300.0)]
  at = each(0..4)
  (start, end) = (corners[at], corners[(at + 1) % 4])
  var split = copy corners
  split.insert(at + 1, ((start.0 + end.0) / 2.0, (start.1 + end.1) / 2.0))
  expect are_identical(level("a", corners), level("b", split))
}

// A lopsided shape whose sides are each straight, or bowed a little or a lot.
fn any_curved_shape(edit rng: random.Rng) -> Panel {
  tips = List.filled_by(5, at => {
    angle = tau * (F64(at) + 0.5 * rng.float()) / 5.0
    vec2(angle.cos(), angle.sin()) * (400.0 + 200.0 * rng.float())
  })

  var corners = List<(F64, F64)>()
  for at, tip in tips {
    next = tips[(at + 1) % 5]
    (pieces, bow) = (1 + rng.below(40), [0.0, 0.3, 3.0, 30.0][rng.below(4)] * rng.float())
    for piece in 0..pieces {
      share = F64(piece) / F64(pieces)
      corner =
        tip.mix(next, share) + (tip + next).normalize_or_zero() * bow * (tau * share / 2.0).sin()
      corners.push((corner.x, corner.y))
    }
  }

  level("a", corners)
}

// The same shape with more corners along its edges, from another start and either way around.
fn redrawn(panel: Panel, edit rng: random.Rng) -> Panel {
  var outline = List<model.Triple>()
  for at, corner in panel.outline {
    outline.push(corner)
    if rng.below(4) == 0 {
      next = slab.spatial(panel.outline[(at + 1) % panel.outline.size])
      outline.push(fixtures.triple(slab.spatial(corner).mix(next, 0.1 + 0.8 * rng.float())))
    }
  }

  first = rng.below(outline.size)
  outline = outline[first..] + outline[..first]
  Panel { ..panel, outline: if rng.below(2) == 0 { outline } else { outline.reversed() } }
}

test "parts match by their shape alone, however it's drawn" (
  seed: u32,
  here: Placement,
  there: Placement,
) {
  var rng = random.new(seed)
  shape = any_curved_shape(edit rng)
  measured = part_of(here.of(shape), 1)
  same = redrawn(shape, edit rng)
  expect is_identical(measured, part_of(there.of(same), 1))

  image = part_of(there.of(mirrored(same, vec3(0.0, 1.0, 0.0))), 1)
  expect is_mirror_image(measured, image) and not is_identical(measured, image)

  // One edge has another finish, or one corner is a millimeter nearer the middle.
  at = rng.below(same.outline.size)
  var dented = copy same
  corner = slab.spatial(same.outline[at])
  dented.outline[at] = fixtures.triple(corner - corner.normalize_or_zero())
  for changed in [dented, Panel { ..same, hidden_edges: [at + 1] }] {
    other = part_of(there.of(changed), 1)
    expect not is_identical(measured, other) and not is_identical(other, measured)
  }
}

type Pieces = Int where 2 <= it <= 60

// It's the same end for end, so only the way that its grain runs tells it from its mirror image.
test "an arched pair with one good face is never identical" (
  pieces: Pieces,
  rise: Pieces,
  here: Placement,
  there: Placement,
) {
  arch = List.filled_by(pieces + 1, at => {
    share = F64(at) / F64(pieces)
    (601.0 * (1.0 - share), 300.0 + F64(rise) * (tau * share / 2.0).sin())
  })

  port_side = level("a", [(0.0, 0.0), (601.0, 0.0)] + arch)
  expect not are_identical(here.of(port_side), there.of(mirrored(port_side, vec3(0.0, 1.0, 0.0))))
}
