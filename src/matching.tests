import math { tau }
import random
import vectors { vec2, vec3 }
import ./edges
import ./fixtures { Placement, box, level, mirrored, pierced, rectangle, shelf }
import ./model { GoodFaces, Material, Panel }
import ./slab

fn part_of(panel: Panel, good_faces: GoodFaces) -> Part {
  slabs = [slab.lay_flat(panel)]
  part.measure(slabs[0], Material { good_faces, trim: 0.0 }, edges.survey(slabs)[0])
}

fn are_identical(a: Panel, b: Panel, good_faces: GoodFaces = 1) -> Bool {
  is_identical(part_of(a, good_faces), part_of(b, good_faces))
}

const wedge: Panel = level("a", [(0.0, 0.0), (600.0, 0.0), (512.35, 300.0), (0.0, 200.05)])

test "a part is the same wherever it is, and wherever its outline starts" (
  here: Placement,
  there: Placement,
  is_clockwise: Bool,
) {
  first = each(0..4)
  var outline = wedge.outline[first..] + wedge.outline[..first]
  if is_clockwise { outline.reverse() }
  expect are_identical(here.of(wedge), there.of(Panel { ..wedge, outline }))
}

test "a mirror image is identical only with two good faces" (here: Placement, there: Placement) {
  image =
    there.of(mirrored(wedge, each(vec3(1.0, 0.0, 0.0), vec3(0.0, 1.0, 0.0), vec3(0.0, 0.0, 1.0))))
  expect is_mirror_image(part_of(here.of(wedge), 1), part_of(image, 1))
  expect not are_identical(here.of(wedge), image, 1)
  expect are_identical(here.of(wedge), image, 2)
}

test "edges alone can give a rectangle a hand" {
  left = Panel { ..shelf, hidden_edges: [3], hull_edges: [2] }
  right = Panel { ..shelf, hidden_edges: [3], hull_edges: [4] }
  expect not are_identical(left, right, 1) and are_identical(left, right, 2)
}

test "a half turn matches a part, but not a mirror image with one good face" {
  expect are_identical(wedge, Panel { ..wedge, grain: [-1.0, 0.0, 0.0] })

  port_side = Panel { ..shelf, hidden_edges: [1] }
  starboard_side = mirrored(port_side, vec3(0.0, 1.0, 0.0))
  expect not are_identical(port_side, starboard_side, 1)
  expect are_identical(port_side, starboard_side, 2)
}

test "a panel with no hand is identical to its mirror image" {
  expect are_identical(shelf, mirrored(shelf, vec3(0.0, 1.0, 0.0)))
}

test "a quarter turn never matches, even for a square" {
  square = Panel { ..rectangle("a", 300.0, 300.0), hidden_edges: [1] }
  expect not are_identical(square, Panel { ..square, grain: [0.0, 1.0, 0.0] }, 2)
  expect not are_identical(shelf, rectangle("a", 300.0, 600.0), 2)
}

test "material, thickness, size and edges all have to agree" {
  expect are_identical(shelf, rectangle("b", 600.2, 300.0))
  expect not are_identical(shelf, rectangle("b", 600.3, 300.0))
  expect not are_identical(shelf, Panel { ..shelf, material: "oak" })
  expect not are_identical(shelf, Panel { ..shelf, thickness: 18.1 })
  expect not are_identical(Panel { ..shelf, hidden_edges: [1] }, Panel { ..shelf, hull_edges: [1] })
}

// Two panels that lie in one place give an edge the same bevel twice.
test "a bevel that's found twice doesn't stand in for a different one" {
  var twice = part_of(shelf, 1), different = part_of(shelf, 1)
  edge = twice.edges[0]
  slope = Slope { start: edge.start, end: edge.end, front: 0, back: 50 }
  twice.edges[0].bevels = [slope, slope]
  different.edges[0].bevels = [slope, Slope { ..slope, back: 150 }]
  expect not is_identical(twice, different) and not is_identical(different, twice)
}

test "a corner partway along a straight edge is ignored, unless the finish changes there" {
  split = level("b", [
    (250.0, 0.0),
    (600.0, 0.0),
    (600.0, 100.0),
    (600.0, 300.0),
    (0.0, 300.0),
    (0.0, 0.0),
  ])
  expect are_identical(shelf, split)
  expect not are_identical(shelf, Panel { ..split, hidden_edges: [3] })
}

test "a corner partway along any side of a shaped part is ignored" {
  corners: List<(F64, F64)> = [(0.0, 0.0), (600.0, 100.0), (400.0, 300.0), (0.0, 300.0)]
  at = each(0..4)
  (start, end) = (corners[at], corners[(at + 1) % 4])
  var split = copy corners
  split.insert(at + 1, ((start.0 + end.0) / 2.0, (start.1 + end.1) / 2.0))
  expect are_identical(level("a", corners), level("b", split))
}

// A lopsided shape whose sides are each straight, or bowed a little or a lot.
fn any_curved_shape(edit rng: random.Rng) -> Panel {
  tips = List.filled_by(5, at => {
    angle = tau * (F64(at) + 0.5 * rng.float()) / 5.0
    vec2(angle.cos(), angle.sin()) * (400.0 + 200.0 * rng.float())
  })

  var corners = List<(F64, F64)>()
  for at, tip in tips {
    next = tips[(at + 1) % 5]
    (pieces, bow) = (1 + rng.below(40), [0.0, 0.3, 3.0, 30.0][rng.below(4)] * rng.float())
    for piece in 0..pieces {
      share = F64(piece) / F64(pieces)
      corner =
        tip.mix(next, share) + (tip + next).normalize_or_zero() * bow * (tau * share / 2.0).sin()
      corners.push((corner.x, corner.y))
    }
  }

  level("a", corners)
}

// The same shape with more corners along its edges, from another start and either way around.
fn redrawn(panel: Panel, edit rng: random.Rng) -> Panel {
  var outline = List<model.Triple>()
  for at, corner in panel.outline {
    outline.push(corner)
    if rng.below(4) == 0 {
      next = slab.spatial(panel.outline[(at + 1) % panel.outline.size])
      outline.push(fixtures.triple(slab.spatial(corner).mix(next, 0.1 + 0.8 * rng.float())))
    }
  }

  first = rng.below(outline.size)
  outline = outline[first..] + outline[..first]
  Panel { ..panel, outline: if rng.below(2) == 0 { outline } else { outline.reversed() } }
}

test "parts match by their shape alone, however it's drawn" (
  seed: u32,
  here: Placement,
  there: Placement,
) {
  var rng = random.new(seed)
  shape = any_curved_shape(edit rng)
  measured = part_of(here.of(shape), 1)
  same = redrawn(shape, edit rng)
  expect is_identical(measured, part_of(there.of(same), 1))

  image = part_of(there.of(mirrored(same, vec3(0.0, 1.0, 0.0))), 1)
  expect is_mirror_image(measured, image) and not is_identical(measured, image)

  // One edge has another finish, or one corner is a millimeter nearer the middle.
  at = rng.below(same.outline.size)
  var dented = copy same
  corner = slab.spatial(same.outline[at])
  dented.outline[at] = fixtures.triple(corner - corner.normalize_or_zero())
  for changed in [dented, Panel { ..same, hidden_edges: [at + 1] }] {
    other = part_of(there.of(changed), 1)
    expect not is_identical(measured, other) and not is_identical(other, measured)
  }
}

type Pieces = Int where 2 <= it <= 60

// It's the same end for end, so only the way that its grain runs tells it from its mirror image.
test "an arched pair with one good face is never identical" (
  pieces: Pieces,
  rise: Pieces,
  here: Placement,
  there: Placement,
) {
  arch = List.filled_by(pieces + 1, at => {
    share = F64(at) / F64(pieces)
    (601.0 * (1.0 - share), 300.0 + F64(rise) * (tau * share / 2.0).sin())
  })

  port_side = level("a", [(0.0, 0.0), (601.0, 0.0)] + arch)
  expect not are_identical(here.of(port_side), there.of(mirrored(port_side, vec3(0.0, 1.0, 0.0))))
}

const door: Panel = pierced(shelf, box((40.0, 70.0), (200.0, 240.0)))

test "a cutout gives a plain rectangle a hand" (here: Placement, there: Placement) {
  image = there.of(mirrored(door, each(vec3(1.0, 0.0, 0.0), vec3(0.0, 1.0, 0.0))))
  expect is_mirror_image(part_of(here.of(door), 1), part_of(image, 1))
  expect not are_identical(here.of(door), image, 1) and are_identical(here.of(door), image, 2)
  expect are_identical(here.of(door), there.of(Panel { ..door, grain: [-1.0, 0.0, 0.0] }))
}

test "a cutout's size, place and finish all have to agree" {
  expect are_identical(door, pierced(shelf, box((40.2, 70.2), (200.0, 240.0))))
  expect are_identical(
    Panel { ..door, hidden_edges: [5, 6, 7, 8] },
    pierced(shelf, box((40.0, 70.0), (200.0, 240.0)), hidden: true),
  )

  other = each(
    shelf,
    pierced(shelf, box((40.3, 70.3), (200.0, 240.0))),
    pierced(shelf, box((40.0, 70.0), (200.0, 240.3))),
    pierced(door, box((400.0, 430.0), (200.0, 240.0))),
    Panel { ..door, hidden_edges: [7] },
  )
  expect not are_identical(door, other, 2) and not are_identical(other, door, 2)
}

test "an outline and its cutouts have to match lying the same way" {
  // The outlines match only as they lie, and the cutouts only when one is turned or reflected.
  marked = Panel { ..door, hidden_edges: [1], hull_edges: [2] }
  (x, y) = each(
    ((530.0, 560.0), (60.0, 100.0)),
    ((530.0, 560.0), (200.0, 240.0)),
    ((40.0, 70.0), (60.0, 100.0)),
  )
  other = Panel { ..marked, cutouts: pierced(shelf, box(x, y)).cutouts }
  expect not are_identical(marked, other, 2)
  expect not is_mirror_image(part_of(marked, 1), part_of(other, 1))
}

// Both pairs fill the same box, and each opening shares a part of its outline with the other pair.
test "two openings side by side don't match two that are one above the other" {
  [whole, first, second] = [(50.0, 250.0), (50.0, 150.0), (180.0, 250.0)]
  expect not are_identical(
    pierced(pierced(shelf, box(first, whole)), box(second, whole)),
    pierced(pierced(shelf, box(whole, first)), box(whole, second)),
    2,
  )
}

// These fill the same box, and differ only in the side that the notch is in.
test "a U-shaped opening doesn't match a C-shaped one" {
  upright = box((50.0, 250.0), (50.0, 250.0))[..3]
    + [(200.0, 250.0), (200.0, 150.0), (150.0, 150.0), (150.0, 250.0), (50.0, 250.0)]
  expect not are_identical(
    pierced(shelf, upright),
    pierced(shelf, upright.map(((x, y)) => (y, x))),
    2,
  )
}

test "a slanted cutout may be 0.2 mm out each way, and no more" (x: u8, y: u8) {
  corners: List<(F64, F64)> = [(50.0, 20.0), (400.0, 21.0 + F64(y) / 10.0), (51.0 + F64(x), 280.0)]
  (right, up) = (each(-1.0, 0.0, 1.0), each(-1.0, 1.0))
  for out in [0.2, 0.3] {
    shifted = corners.map(corner => (corner.0 + out * right, corner.1 + out * up))
    expect are_identical(pierced(shelf, corners), pierced(shelf, shifted)) == (out == 0.2)
  }
}

test "a part with a bevel in a cutout is never turned over" {
  var pair = [door, mirrored(door, vec3(0.0, 1.0, 0.0))].map(panel => part_of(panel, 2))
  for edit each in pair {
    for edit edge in each.cutouts[0] {
      edge.bevels = [Slope { start: edge.start, end: edge.end, front: 0, back: 50 }]
    }
  }

  expect is_mirror_image(pair[0], pair[1]) and not is_identical(pair[0], pair[1])
  expect not is_identical(pair[0], part_of(door, 2))
}

test "cutouts match in any order, however they're drawn" (
  seed: u32,
  here: Placement,
  there: Placement,
) {
  var rng = random.new(seed)
  shapes = List.filled_by(1 + rng.below(4), at => {
    fixtures.moved(any_curved_shape(edit rng), vec3(700.0 + 1400.0 * F64(at), 700.0, 0.0))
  })

  sheet = rectangle("a", 6000.0, 1400.0)
  drawn = Panel { ..sheet, cutouts: shapes.map(shape => model.Cutout { outline: shape.outline }) }
  var cutouts = shapes.map(shape => model.Cutout { outline: redrawn(shape, edit rng).outline })
  rng.shuffle(edit cutouts)
  var same = Panel { ..sheet, cutouts }
  measured = part_of(here.of(drawn), 1)
  expect is_identical(measured, part_of(there.of(same), 1))

  image = part_of(there.of(mirrored(same, vec3(0.0, 1.0, 0.0))), 1)
  expect is_mirror_image(measured, image) and not is_identical(measured, image)

  for edit corner in same.cutouts[rng.below(shapes.size)].outline { corner[0] += 1.0 }
  shifted = part_of(there.of(same), 1)
  expect not is_identical(measured, shifted) and not is_identical(shifted, measured)
}
